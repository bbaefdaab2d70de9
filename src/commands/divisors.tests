// How far a divisor reaches.
import server/scenarios { CommandResult, run_command }
import ../main {
  duffing, fundamental_about, heading, initial_about, refused, unclear_factor, unclear_parentheses,
  with_tool,
}

test "3/2(4) is refused, with its place, wherever a formula is read" with scenarios {
  with_tool(() => {
    input = "amplitude: initial\nomega[0] = 1\nomega[1] = 3/2(4) A^2\n"
    expect run_command("compare {duffing} -", input: input)
      == refused("the table: line 3, column 15: {unclear_parentheses}")
    expect run_command("compare {duffing} -", input: "A = 3/2 (4)")
      == refused("the table: line 1, column 9: {unclear_parentheses}")
    expect run_command(`derive "x'' + x + 3/2(4) eps x^3 = 0" -n 1`)
      == refused("the equation, column 14: {unclear_parentheses}")
    expect run_command("derive {duffing} -n 1 --at 3/2(4)")
      == refused("--at, column 4: {unclear_parentheses}")
  })
}

test "without C, and in a number or a table, / still divides by just the next factor"
    with scenarios {
  input = "amplitude: initial\nabout: 0/2^3/4\nomega[2] = 3/2^2/2A^2\nx[1,1] = 2/2(A)\n"
  with_tool(() => {
    expect run_command(`derive "x'' + x + eps/2x^3 + eps/2^2/2(x) = 0" -n 1 --at 1/2^2/2`)
      == run_command(`derive "x'' + x + 1/2 eps x^3 + 1/8 eps x = 0" -n 1 --at 1/8`)
    expect run_command(`derive "x'' + x = 1" -n 1 --about 8/2^2/2`).exit_code == 0
    expect run_command(`compare "x'' + x + x^3 = 0" -`, input: input).exit_code == 0
  })
}

test "about a point, a paper's / is refused, and not misread" with scenarios {
  input = "amplitude: initial\nabout: 1\nomega[1] = 1/2\n"
  with_tool(() => {
    expect run_command(`compare "x'' = 1/x^3 - 1/x^2 - eps/2x^4" -`, input: input)
      == refused("the equation, column 28: {unclear_factor}")
    expect run_command(`compare "x'' = 1/x^3 - 1/x^2 - eps/(2x^4)" -`, input: input).exit_code == 0
    expect run_command(`derive "x'' + x/(1 + x^2)^3/2 = 0" --about 0 --order 2`) == refused(
      "the equation, column 20: this `/` may or may not be part of the exponent, which has to be a whole number, so write `*` or more parentheses"
    )
  })
}

test "about a point, a / that leaves no doubt is read" with scenarios {
  equation = "x'' = 1/x^3 - 1/x^2 - eps/(2x^4) + eps/2 x^2 - eps (1 + x)^3/48"
  stdout = """
    {heading(equation, 3, initial_about, has_period: true)}
    about: 1
    A = -1/6

    omega[0] = 1
    omega^2[0] = 1
    period[0] = 1
    x[0,0] = 1

    omega[1] = -7/8
    omega^2[1] = -7/4
    period[1] = 7/8
    x[1,0] = -1/6

    omega[2] = 85/384
    omega^2[2] = 29/24
    period[2] = 209/384
    x[2,0] = -3/8
    x[2,1] = 3/8

    omega[3] = 42355/27648
    omega^2[3] = 4625/1728
    period[3] = -34543/27648
    x[3,0] = -109/144
    x[3,1] = 109/144

    """
  with_tool(() => {
    expect run_command("derive \"{equation}\" --about 1 --at -1/6 --order 3 --period")
      == CommandResult { stdout }
  })
}

test "about a point, parentheses let a / follow an exponent" with scenarios {
  command = `derive "x'' + x/((1 + x)^3)/2 + x/(1 + x)^2/(2) + 1/2 (x^2 + x^3) = 0" --about 0 --order 2 --amplitude fundamental`
  stdout = """
    {heading("x'' + x/((1 + x)^3)/2 + x/(1 + x)^2/(2) + 1/2 (x^2 + x^3) = 0", 2, fundamental_about)}
    about: 0

    omega[0] = 1
    omega^2[0] = 1

    omega[1] = 0
    omega^2[1] = 0
    x[1,1] = A

    omega[2] = 5/24 A^2
    omega^2[2] = 5/12 A^2
    x[2,0] = A^2
    x[2,2] = -1/3 A^2

    """
  with_tool(() => { expect run_command(command) == CommandResult { stdout } })
}
