// The units of the frequency.
import server/scenarios { CommandResult, run_command, write_file }
import ../main { fundamental, heading, initial, refused, round_trip, stiff, with_tool }

test "derive states its units, and compare repeats its heading" with scenarios {
  stdout = """
    {heading("x'' + 4 x + eps x^3 = 0", 1, initial, stiffness: "4")}
    frequency: relative
    A = 1/2

    omega[0] = 1
    omega^2[0] = 1
    x[0,1] = 1/2

    omega[1] = 3/128
    omega^2[1] = 3/64
    x[1,1] = -1/1024
    x[1,3] = 1/1024

    """
  with_tool(() => {
    expect run_command("derive {stiff} --order 1 --at 1/2") == CommandResult { stdout }
    expect round_trip(stiff, stdout) == "Compared 7 entries through eps^1: no disagreement.\n"
  })
}

test "a table of true frequencies is accepted once it states its units" with scenarios {
  input = "amplitude: initial\nomega[0] = 2\nomega[1] = 3/16 A^2\nomega[2] = -21/2048 A^4\n"
  stdout = """
    {heading("x'' + 4 x + eps x^3 = 0", 2, initial)}
    frequency: absolute

    Compared 3 entries through eps^2: no disagreement.

    """
  with_tool(() => {
    expect run_command("compare {stiff} -", input: input) == refused(
      "the table: it doesn't say what units omega is in, so add a line `frequency: relative` for units of the linear frequency, or `frequency: absolute` for the true frequency"
    )
    expect run_command("compare {stiff} -", input: "{input}frequency: absolute\n")
      == CommandResult { stdout }
  })
}

test "every value in the report is in the table's units" with scenarios {
  contents = """
    frequency: absolute
    amplitude: initial
    omega[0] = 2/3
    omega^2[1] = 1/12 A^2
    omega[2] = -7/2048 A^4
    x[1,1] = -1/128 A^3
    x[1,3] = 1/128 A^3
    omega[3] = 81/131072 A^6
    """
  stdout = """
    {heading("9 x'' + 4 x + eps x^3 = 0", 3, initial)}
    frequency: absolute

    line 8: omega[3]
      table:   81/131072 A^6
      derived: 27/65536 A^6

    Compared 6 entries through eps^3: 1 wrong, first at line 8, omega[3].
    Not in the table: 1 nonzero coefficient, first omega[1] = 1/16 A^2.

    """
  with_tool(() => {
    write_file("old.txt", contents)
    expect run_command(`compare "9 x'' + 4 x + eps x^3 = 0" old.txt`)
      == CommandResult { exit_code: 1, stdout }
  })
}

test "other conventions are tried in the table's units" with scenarios {
  (units, entry) = each(("relative", "-15/4096 A^4"), ("absolute", "-15/2048 A^4"))
  input = "amplitude: initial\nfrequency: {units}\nomega[2] = {entry}"
  with_tool(() => {
    expect run_command("compare {stiff} -", input: input).stdout
      .ends_with("with `amplitude: fundamental`, 0 entries would be wrong.\n")
  })
}

test "where omega is irrational, an absolute table has to give its square" with scenarios {
  command = `compare "x'' + 2 x + eps x^3 = 0" -`
  squares = """
    amplitude: fundamental
    frequency: absolute
    omega^2[0] = 2
    omega^2[1] = 1/4 (3 A^2)
    omega^2[2] = 3/(16(16)) A^4
    omega[3] = 1/100 A^6
    """
  rounded = "amplitude: initial\nfrequency: absolute\nomega[0] = 99/70\nx[0,1] = A\n"
  stdout = """
    {heading("x'' + 2 x + eps x^3 = 0", 2, fundamental)}
    frequency: absolute

    Compared 3 entries through eps^2: no disagreement.
    Not compared: 1 entry of a higher order.

    """
  with_tool(() => {
    expect run_command("{command} --order 2", input: squares) == CommandResult { stdout }
    expect run_command(command, input: each(squares, rounded)) == refused(
      "the table: the linear frequency isn't a fraction, so with `frequency: absolute`, give omega^2[n] in place of omega[n]"
    )
  })
}

test "a table needs no units unless a frequency is compared" with scenarios {
  input = "amplitude: initial\nx[0,1] = A\n{each("omega", "omega^2")}[1] = A\n"
  stdout = """
    {heading("x'' + 4 x + eps x^3 = 0", 0, initial, stiffness: "4")}

    Compared 1 entry through eps^0: no disagreement.
    Not compared: 1 entry of a higher order.

    """
  with_tool(() => {
    expect run_command("compare {stiff} - --order 0", input: input) == CommandResult { stdout }
    expect run_command("compare {stiff} - --order 1", input: input).exit_code == 2
  })
}

test "units change nothing where the linear frequency is 1" with scenarios {
  command = `compare "3 x'' + 3 x + eps x^3 = 0" -`
  input = "amplitude: initial\nomega[0] = 1\nomega[2] = A\nomega^2[1] = 1/4 A^2\n"
  with_tool(() => {
    expect run_command(command, input: "{input}frequency: {each("relative", "absolute")}")
      == run_command(command, input: input)
  })
}
