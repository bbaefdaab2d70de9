// These tests run the real main on a simulated machine.
import server/scenarios { CommandResult, run_command, start_command }

const duffing = `"x'' + x + eps x^3 = 0"`

fn with_tool(scene: fn()) { scenarios.run(main, autostart: false, scene) }

fn refused(message: Str) -> CommandResult {
  CommandResult { exit_code: 2, stderr: "lindstedt: {message}\n" }
}

test "derive prints the coefficients" with scenarios {
  stdout = """
    # x'' + x + eps x^3 = 0, through eps^1
    # omega = sum of omega[n] eps^n, and omega^2 = sum of omega^2[n] eps^n
    # x = sum of x[n,k] eps^n cos(k tau), where tau = omega t
    amplitude: initial  # A is x at tau = 0

    omega[0] = 1
    omega^2[0] = 1
    x[0,1] = A

    omega[1] = 3/8 A^2
    omega^2[1] = 3/4 A^2
    x[1,1] = -1/32 A^3
    x[1,3] = 1/32 A^3

    """
  with_tool(() => {
    expect run_command("derive {duffing} --order 1") == CommandResult { stdout }
  })
}

test "derive takes a stiffness, a convention and a number for A" with scenarios {
  stdout = """
    # x'' + 2 x + eps x^3 = 0, through eps^1
    # omega = sqrt(2) * sum of omega[n] eps^n, and omega^2 = 2 * sum of omega^2[n] eps^n
    # x = sum of x[n,k] eps^n cos(k tau), where tau = omega t
    amplitude: fundamental  # A is the whole coefficient of cos(tau)
    A = -1/2

    omega[0] = 1
    omega^2[0] = 1
    x[0,1] = -1/2

    omega[1] = 3/64
    omega^2[1] = 3/32
    x[1,3] = -1/512

    """
  with_tool(() => {
    expect run_command(`derive "x'' + 2x = -eps x^3" -n 1 --amplitude fundamental --at -1/2`)
      == CommandResult { stdout }
  })
}

test "derive refuses what it can't use" with scenarios {
  with_tool(() => {
    expect run_command(`derive "x'' + x + y = 0" -n 1`)
      == refused("the equation, column 11: expected a number, x'', x, eps or (")
    expect run_command(`derive "x'' + x + x^3 = 0" -n 1`)
      == refused("the equation: every term but those in x'' and x needs a factor of eps")
    expect run_command("derive {duffing} -n 1 --at 1/0") == refused("--at: division by zero")
    expect run_command("derive {duffing} -n -1").exit_code == 2
    expect run_command("derive {duffing}").exit_code == 2
    expect run_command("--help").stdout.contains("usage")
  })
}

test "a reader that goes away ends the tool with 141" with scenarios {
  with_tool(() => {
    process = start_command("derive {duffing} -n 1")
    process.close_output()
    expect process.wait_for_exit(1m) == 141
  })
}
