// The series of the period.
import server/scenarios { CommandResult, run_command, write_file }
import ../convention { Convention }
import ../main {
  duffing, fundamental, fundamental_about, heading, initial, initial_about, refused, round_trip,
  stiff, swing_about, with_tool,
}

test "--period prints the period after each order's frequency" with scenarios {
  command = `derive "x'' + x + eps x^3 = 0" --order 3 --period`
  stdout = """
    {heading("x'' + x + eps x^3 = 0", 3, initial, has_period: true)}

    omega[0] = 1
    omega^2[0] = 1
    period[0] = 1
    x[0,1] = A

    omega[1] = 3/8 A^2
    omega^2[1] = 3/4 A^2
    period[1] = -3/8 A^2
    x[1,1] = -1/32 A^3
    x[1,3] = 1/32 A^3

    omega[2] = -21/256 A^4
    omega^2[2] = -3/128 A^4
    period[2] = 57/256 A^4
    x[2,1] = 23/1024 A^5
    x[2,3] = -3/128 A^5
    x[2,5] = 1/1024 A^5

    omega[3] = 81/2048 A^6
    omega^2[3] = 9/512 A^6
    period[3] = -315/2048 A^6
    x[3,1] = -547/32768 A^7
    x[3,3] = 297/16384 A^7
    x[3,5] = -3/2048 A^7
    x[3,7] = 1/32768 A^7

    """
  with_tool(() => { expect run_command(command) == CommandResult { stdout } })
}

test "at order 0, the period is the linear one" with scenarios {
  command = `derive "x'' + 4 x + eps x^3 = 0" --order 0 --period`
  stdout = """
    {heading("x'' + 4 x + eps x^3 = 0", 0, initial, stiffness: "4", has_period: true)}
    frequency: relative

    omega[0] = 1
    omega^2[0] = 1
    period[0] = 1
    x[0,1] = A

    """
  with_tool(() => { expect run_command(command) == CommandResult { stdout } })
}

test "the period's heading has the same root as omega's" with scenarios {
  command = `derive "x'' + 2 x + eps x^2 = 0" --order 3 --period`
  stdout = """
    {heading("x'' + 2 x + eps x^2 = 0", 3, initial, stiffness: "2", has_period: true)}
    frequency: relative

    omega[0] = 1
    omega^2[0] = 1
    period[0] = 1
    x[0,1] = A

    omega[1] = 0
    omega^2[1] = 0
    period[1] = 0
    x[1,0] = -1/4 A^2
    x[1,1] = 1/6 A^2
    x[1,2] = 1/12 A^2

    omega[2] = -5/48 A^2
    omega^2[2] = -5/24 A^2
    period[2] = 5/48 A^2
    x[2,0] = -1/12 A^3
    x[2,1] = 29/576 A^3
    x[2,2] = 1/36 A^3
    x[2,3] = 1/192 A^3

    omega[3] = -5/144 A^3
    omega^2[3] = -5/72 A^3
    period[3] = 5/144 A^3
    x[3,0] = -25/384 A^4
    x[3,1] = 119/3456 A^4
    x[3,2] = 1/36 A^4
    x[3,3] = 1/384 A^4
    x[3,4] = 1/3456 A^4

    """
  with_tool(() => { expect run_command(command) == CommandResult { stdout } })
}

test "a pendulum's period is printed even where it's 0" with scenarios {
  command = `derive "x'' + x - x^3/6 + x^5/120 - x^7/5040 = 0" --period --about 0 --at 1 --order 6`
  stdout = """
    {heading("x'' + x - x^3/6 + x^5/120 - x^7/5040 = 0", 6, initial_about, has_period: true)}
    about: 0
    A = 1

    omega[0] = 1
    omega^2[0] = 1
    period[0] = 1

    omega[1] = 0
    omega^2[1] = 0
    period[1] = 0
    x[1,1] = 1

    omega[2] = -1/16
    omega^2[2] = -1/8
    period[2] = 1/16

    omega[3] = 0
    omega^2[3] = 0
    period[3] = 0
    x[3,1] = 1/192
    x[3,3] = -1/192

    omega[4] = 1/3072
    omega^2[4] = 7/1536
    period[4] = 11/3072

    omega[5] = 0
    omega^2[5] = 0
    period[5] = 0
    x[5,1] = 17/61440
    x[5,3] = -1/3072
    x[5,5] = 1/20480

    omega[6] = -23/737280
    omega^2[6] = -19/184320
    period[6] = 173/737280

    """
  with_tool(() => { expect run_command(command) == CommandResult { stdout } })
}

test "a constant force moves a motion that starts at 0, and shifts its period" with scenarios {
  command = `derive "x'' + x + eps/2x^3 = eps" --order 4 --at 0 --period`
  stdout = """
    {heading("x'' + x - eps + 1/2 eps x^3 = 0", 4, initial, has_period: true)}
    A = 0

    omega[0] = 1
    omega^2[0] = 1
    period[0] = 1

    omega[1] = 0
    omega^2[1] = 0
    period[1] = 0
    x[1,0] = 1
    x[1,1] = -1

    omega[2] = 0
    omega^2[2] = 0
    period[2] = 0

    omega[3] = 15/16
    omega^2[3] = 15/8
    period[3] = -15/16

    omega[4] = 0
    omega^2[4] = 0
    period[4] = 0
    x[4,0] = -5/4
    x[4,1] = 65/64
    x[4,2] = 1/4
    x[4,3] = -1/64

    """
  with_tool(() => { expect run_command(command) == CommandResult { stdout } })
}

test "the period is taken with a convention, a C and a number for A" with scenarios {
  command = `derive "x'' = 4/x^3 - 1/x^2" --about 4 --amplitude swing --at 1/2 --order 4 --period`
  stdout = """
    {heading("x'' = 4/x^3 - 1/x^2", 4, swing_about, stiffness: "1/64", has_period: true)}
    frequency: relative
    about: 4
    A = 1/2

    omega[0] = 1
    omega^2[0] = 1
    period[0] = 1
    x[0,0] = 4

    omega[1] = 0
    omega^2[1] = 0
    period[1] = 0
    x[1,1] = 1/2

    omega[2] = -3/128
    omega^2[2] = -3/64
    period[2] = 3/128
    x[2,0] = 3/32
    x[2,2] = -1/32

    omega[3] = 0
    omega^2[3] = 0
    period[3] = 0
    x[3,1] = -3/1024
    x[3,3] = 3/1024

    omega[4] = 27/32768
    omega^2[4] = 9/4096
    period[4] = -9/32768
    x[4,0] = -3/2048
    x[4,2] = 5/6144
    x[4,4] = -1/3072

    """
  with_tool(() => { expect run_command(command) == CommandResult { stdout } })
}

test "an orbit's period doesn't depend on its eccentricity" with scenarios {
  command = `derive "x'' = (1 - eps^2)/x^3 - 1/x^2" --about 1 --at -1 --order 2 --period`
  stdout = """
    {heading("x'' = (1 - eps^2)/x^3 - 1/x^2", 2, initial_about, has_period: true)}
    about: 1
    A = -1

    omega[0] = 1
    omega^2[0] = 1
    period[0] = 1
    x[0,0] = 1

    omega[1] = 0
    omega^2[1] = 0
    period[1] = 0
    x[1,1] = -1

    omega[2] = 0
    omega^2[2] = 0
    period[2] = 0
    x[2,0] = 1/2
    x[2,2] = -1/2

    """
  with_tool(() => { expect run_command(command) == CommandResult { stdout } })
}

test "the period gives the perihelion's advance" with scenarios {
  command = `derive "x'' + x = 1 + eps x^2" --about 1 --amplitude fundamental --period --order 3`
  stdout = """
    {heading("x'' + x = 1 + eps x^2", 3, fundamental_about, has_period: true)}
    about: 1

    omega[0] = 1
    omega^2[0] = 1
    period[0] = 1
    x[0,0] = 1

    omega[1] = -1
    omega^2[1] = -2
    period[1] = 1
    x[1,0] = 1
    x[1,1] = A

    omega[2] = -3/2
    omega^2[2] = -2
    period[2] = 5/2
    x[2,0] = 2

    omega[3] = -7/2
    omega^2[3] = -4
    period[3] = 15/2
    x[3,0] = 5 + 1/2 A^2
    x[3,2] = -1/6 A^2

    """
  with_tool(() => { expect run_command(command) == CommandResult { stdout } })
}

test "the perihelion's advance depends on the eccentricity" with scenarios {
  command = `derive "x'' + x = eps (1 + x)^2" --order 2 --amplitude fundamental --period`
  stdout = """
    {heading("x'' + x - eps - 2 eps x - eps x^2 = 0", 2, fundamental, has_period: true)}

    omega[0] = 1
    omega^2[0] = 1
    period[0] = 1
    x[0,1] = A

    omega[1] = -1
    omega^2[1] = -2
    period[1] = 1
    x[1,0] = 1 + 1/2 A^2
    x[1,2] = -1/6 A^2

    omega[2] = -3/2 - 5/12 A^2
    omega^2[2] = -2 - 5/6 A^2
    period[2] = 5/2 + 5/12 A^2
    x[2,0] = 2 + A^2
    x[2,2] = -1/3 A^2
    x[2,3] = 1/48 A^3

    """
  with_tool(() => { expect run_command(command) == CommandResult { stdout } })
}

test "--period only adds lines, and compare accepts them" with scenarios {
  (equation, about) = each(
    (duffing, ""),
    (`"3 x'' + 2 x + eps (1 + x)^2 = 0"`, ""),
    (`"x'' = 4/x^3 - 1/x^2 - eps/x^4"`, "--about 4"),
  )
  options = "-n {each(0, 3)} --amplitude {each(Convention.all).name} {each("", "--at -1/2")}"
  with_tool(() => {
    plain = run_command("derive {equation} {about} {options}").stdout
    derived = run_command("derive {equation} {about} {options} --period").stdout
    expect derived.lines().filter(line => not line.contains("period")) == plain.lines()
    _ = round_trip(equation, derived)
  })
}

test "--period takes no value, and is only for derive" with scenarios {
  with_tool(() => {
    expect run_command("derive {duffing} -n 1 --period{each(" 1", "=1")}").exit_code == 2
    expect run_command(
      "compare {duffing} - --period",
      input: "amplitude: swing\nx[0,1] = A",
    ).exit_code == 2
  })
}

test "compare finds a slip in a table of periods, and a dropped row" with scenarios {
  input = "amplitude: initial\nperiod[0] = 1\nperiod[2] = 75/256 A^4\nperiod[3] = -315/2048 A^6\n"
  stdout = """
    {heading("x'' + x + eps x^3 = 0", 3, initial, has_period: true)}

    line 3: period[2]
      table:   75/256 A^4
      derived: 57/256 A^4

    Compared 3 entries through eps^3: 1 wrong, first at line 3, period[2].
    Not in the table: 1 nonzero coefficient, first period[1] = -3/8 A^2.

    """
  with_tool(() => {
    expect run_command("compare {duffing} -", input: input)
      == CommandResult { exit_code: 1, stdout }
  })
}

test "other conventions are tried on a table of periods, with its number for A" with scenarios {
  contents = """
    amplitude: initial
    A = 1/2
    period[0] = 1
    period[1] = -3/32
    period[2] = 1451/12288
    period[6] = 3356657542483/66795331387392

    """
  stdout = """
    {heading("x'' + x + eps x^2 + eps x^3 = 0", 6, initial, has_period: true)}
    A = 1/2

    line 5: period[2]
      table:   1451/12288
      derived: 1067/12288

    line 6: period[6]
      table:   3356657542483/66795331387392
      derived: 544281093587/66795331387392

    Compared 4 entries through eps^6: 2 wrong, first at line 5, period[2].
    Not in the table: 3 nonzero coefficients, first period[3] = -47315/1179648.
    The stated convention may be mistaken: with `amplitude: swing`, 0 entries would be wrong.

    """
  with_tool(() => {
    write_file("periods.txt", contents)
    expect run_command(`compare "x'' + x + eps (x^2 + x^3) = 0" periods.txt`)
      == CommandResult { exit_code: 1, stdout }
  })
}

test "a period that may be in other units is refused, and not marked wrong" with scenarios {
  input = "amplitude: initial\nperiod[0] = 1/2\n{each("", "frequency: absolute")}"
  with_tool(() => {
    expect run_command("compare {stiff} -", input: input) == refused(
      "the table: period[n] is in units of the linear period, so give it in a table that says `frequency: relative`"
    )
  })
}
