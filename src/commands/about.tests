// Motion about a point C.
import server/scenarios { CommandResult, run_command, write_file }
import ../convention { Convention }
import ../main {
  duffing, findings, heading, initial_about, radius, refused, round_trip, swing_about,
  unclear_factor, unclear_parentheses, with_tool,
}

test "derive gives r/a in powers of the eccentricity" with scenarios {
  stdout = """
    {heading("x'' = (1 - eps^2)/x^3 - 1/x^2", 4, initial_about)}
    about: 1
    A = -1

    omega[0] = 1
    omega^2[0] = 1
    x[0,0] = 1

    omega[1] = 0
    omega^2[1] = 0
    x[1,1] = -1

    omega[2] = 0
    omega^2[2] = 0
    x[2,0] = 1/2
    x[2,2] = -1/2

    omega[3] = 0
    omega^2[3] = 0
    x[3,1] = 3/8
    x[3,3] = -3/8

    omega[4] = 0
    omega^2[4] = 0
    x[4,2] = 1/3
    x[4,4] = -1/3

    """
  with_tool(() => {
    expect run_command("derive {radius} --about 1 --order 4 --at -1") == CommandResult { stdout }
  })
}

test "derive gives the perihelion's advance" with scenarios {
  stdout = """
    {heading("x'' + x = 1 + eps x^2", 3, initial_about)}
    about: 1

    omega[0] = 1
    omega^2[0] = 1
    x[0,0] = 1

    omega[1] = -1
    omega^2[1] = -2
    x[1,0] = 1
    x[1,1] = -1 + A

    omega[2] = -3/2
    omega^2[2] = -2
    x[2,0] = 2
    x[2,1] = -2

    omega[3] = -7/2
    omega^2[3] = -4
    x[3,0] = 11/2 - A + 1/2 A^2
    x[3,1] = -16/3 + 2/3 A - 1/3 A^2
    x[3,2] = -1/6 + 1/3 A - 1/6 A^2

    """
  with_tool(() => {
    expect run_command(`derive "x'' + x = 1 + eps x^2" --about 1 --order 3`)
      == CommandResult { stdout }
  })
}

test "the heading has the equation as typed, on one line, and C in lowest terms" with scenarios {
  equation = " x''  = 2/x^3 - 1/x^2\n  - eps/x^4 "
  stdout = """
    {heading("x'' = 2/x^3 - 1/x^2 - eps/x^4", 2, swing_about, stiffness: "1/8")}
    frequency: relative
    about: 2

    omega[0] = 1
    omega^2[0] = 1
    x[0,0] = 2

    omega[1] = 1/4
    omega^2[1] = 1/2
    x[1,0] = -1/2
    x[1,1] = A

    omega[2] = 3/32 - 3/8 A^2
    omega^2[2] = 1/4 - 3/4 A^2
    x[2,0] = -1/8 + 3/4 A^2
    x[2,2] = -1/4 A^2

    """
  with_tool(() => {
    expect run_command("derive \"{equation}\" --about 4/2 --order 2 --amplitude swing")
      == CommandResult { stdout }
  })
}

test "at order 0, x is just C" with scenarios {
  with_tool(() => {
    expect findings(run_command(`derive "x'' + 2 x + 1 = eps" --about -1/2 -n 0`))
      == "omega[0] = 1\nomega^2[0] = 1\nx[0,0] = -1/2\n"
    expect findings(run_command("derive {duffing} --about 0 -n 0"))
      == "omega[0] = 1\nomega^2[0] = 1\n"
  })
}

test "a motion that starts at its own rest point still has a frequency" with scenarios {
  with_tool(() => {
    result = run_command(`derive "x'' + x = 1 + eps x^2" --about 1 -n 1 --at 1`)
    expect findings(result).ends_with("omega[1] = -1\nomega^2[1] = -2\nx[1,0] = 1\n")
  })
}

test "derive refuses what it can't take about a point" with scenarios {
  with_tool(() => {
    expect run_command("derive {radius} --about 0 --order 2")
      == refused("the equation, column 19: division by zero at x = 0 with eps = 0")
    expect run_command("derive {radius} --about 2 --order 2") == refused(
      "the equation: the point that it's taken about isn't a rest point, since with eps = 0 the force there isn't 0"
    )
    expect run_command(`derive "x'' = 1 - 1/x" --about 1 --order 2`) == refused(
      "the equation: with eps = 0 it has to oscillate about that point, but the force's linear part doesn't pull back"
    )
    expect run_command(`derive "x'' + 1/x^2 (x - 1) = 0" --about 1 --order 2`)
      == refused("the equation, column 13: {unclear_factor}")
    expect run_command("derive {radius} -n 1 --about 1/0") == refused("--about: division by zero")
    expect run_command("derive {radius} -n 1 --about eps")
      == refused("--about: expected a number or (")
    expect run_command("derive {radius} -n 1 --about 4/2(2)")
      == refused("--about, column 4: {unclear_parentheses}")
  })
}

test "compare finds the slips in a table of r/a" with scenarios {
  contents = """
    # r/a in powers of e
    amplitude: swing
    about: 1
    A = -1
    x[0,0] = 1
    x[2,0] = 1/2
    x[1,1] = -1
    x[3,1] = 3/8
    x[5,1] = -5/192
    x[2,2] = -1/2
    x[4,2] = 1/3
    x[6,2] = -1/16
    x[3,3] = -3/8
    x[5,3] = 45/182
    x[4,4] = -1/3
    x[6,4] = -2/5
    x[5,5] = -125/384
    x[6,6] = -27/80

    """
  stdout = """
    {heading("x'' = (1 - eps^2)/x^3 - 1/x^2", 6, swing_about)}
    about: 1
    A = -1

    line 14: x[5,3]
      table:   45/182
      derived: 45/128

    line 16: x[6,4]
      table:   -2/5
      derived: 2/5

    Compared 14 entries through eps^6: 2 wrong, first at line 14, x[5,3].

    """
  with_tool(() => {
    write_file("radius.txt", contents)
    expect run_command("compare {radius} radius.txt") == CommandResult { exit_code: 1, stdout }
  })
}

test "units and other conventions are taken about the table's C, even from its last line"
    with scenarios {
  command = `compare "x'' = 4/x^3 - 1/x^2" -`
  input = """
    amplitude: initial
    frequency: absolute
    omega[0] = 1/8
    x[0,0] = 4
    omega[1] = 0
    x[1,1] = A
    omega[2] = -3/256 A^2
    x[2,0] = 3/8 A^2
    x[2,2] = -1/8 A^2
    omega[3] = 0
    about: 4

    """
  stdout = """
    {heading("x'' = 4/x^3 - 1/x^2", 3, initial_about)}
    frequency: absolute
    about: 4

    line 10: omega[3]
      table:   0
      derived: 3/512 A^3

    Compared 8 entries through eps^3: 1 wrong, first at line 10, omega[3].
    Not in the table: 1 nonzero coefficient, first x[2,1] = -1/4 A^2.
    The stated convention may be mistaken: with `amplitude: fundamental`, 0 entries would be wrong.
    The stated convention may be mistaken: with `amplitude: swing`, 0 entries would be wrong.

    """
  with_tool(() => {
    expect run_command(command, input: input) == CommandResult { exit_code: 1, stdout }
    expect run_command(command, input: input.replace("frequency: absolute", "")).stderr
      .contains("what units omega is in")
  })
}

test "compare reaches order 20 of r/a" with scenarios {
  input = """
    about: 1
    amplitude: initial
    A = -1
    omega[20] = 0
    x[20,2] = 1/1448500838400
    x[20,20] = -61035156250/14849255421

    """
  stdout = """
    {heading("x'' = (1 - eps^2)/x^3 - 1/x^2", 20, initial_about)}
    about: 1
    A = -1

    Compared 3 entries through eps^20: no disagreement.
    Not in the table: 8 nonzero coefficients, first x[20,4] = -4/29469825.

    """
  with_tool(() => {
    expect run_command("compare {radius} -", input: input) == CommandResult { stdout }
  })
}

test "compare accepts what derive prints about a point" with scenarios {
  (equation, center) =
    each((radius, "1"), (duffing, "0"), ("\"x''\u{c}= 2/x^3\r+ 1/x^2\n- eps/x^4\"", "-2"))
  options =
    "-n {each(0, 3)} --amplitude {each(Convention.all).name} {each("", "--at 0", "--at -1/2")}"
  with_tool(() => {
    derived = run_command("derive {equation} --about {center} {options}").stdout
    _ = round_trip(equation, derived)
  })
}
