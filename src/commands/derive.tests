// What `derive` prints, and what it refuses.
import server/scenarios { CommandResult, run_command, start_command }
import ../main { advice_of_about, duffing, fundamental, heading, refused, with_tool }

test "derive prints the coefficients" with scenarios {
  stdout = """
    # x'' + x + eps x^3 = 0, through eps^1
    # omega = sum of omega[n] eps^n, and omega^2 = sum of omega^2[n] eps^n
    # x = sum of x[n,k] eps^n cos(k tau), where tau = omega t
    amplitude: initial  # A is x at tau = 0

    omega[0] = 1
    omega^2[0] = 1
    x[0,1] = A

    omega[1] = 3/8 A^2
    omega^2[1] = 3/4 A^2
    x[1,1] = -1/32 A^3
    x[1,3] = 1/32 A^3

    """
  with_tool(() => {
    expect run_command("derive {duffing} --order 1") == CommandResult { stdout }
  })
}

test "derive takes a stiffness, a convention and a number for A" with scenarios {
  stdout = """
    {heading("x'' + 2 x + eps x^3 = 0", 1, fundamental, stiffness: "2")}
    frequency: relative
    A = -1/2

    omega[0] = 1
    omega^2[0] = 1
    x[0,1] = -1/2

    omega[1] = 3/64
    omega^2[1] = 3/32
    x[1,3] = -1/512

    """
  with_tool(() => {
    expect run_command(`derive "x'' + 2x = -eps x^3" -n 1 --amplitude fundamental --at -1/2`)
      == CommandResult { stdout }
  })
}

test "derive refuses what it can't use" with scenarios {
  with_tool(() => {
    expect run_command(`derive "x'' + x + y = 0" -n 1`)
      == refused("the equation, column 11: expected a number, x'', x, eps or (")
    expect run_command(`derive "x'' + x + x^3 = 0" -n 1`) == refused(
      "the equation: every term but those in x'' and x needs a factor of eps, {advice_of_about}"
    )
    expect run_command("derive {duffing} -n 1 --at 1/0") == refused("--at: division by zero")
    expect run_command("derive {duffing} -n -1").exit_code == 2
    expect run_command("derive {duffing}").exit_code == 2
    expect run_command("--help").stdout.contains("usage")
  })
}

test "a reader that goes away ends the tool with 141" with scenarios {
  with_tool(() => {
    process = start_command("derive {duffing} -n 1")
    process.close_output()
    expect process.wait_for_exit(1m) == 141
  })
}
