// What `compare` reports, and which tables it refuses.
import server/scenarios { CommandResult, run_command, write_file }
import ../main {
  decimal, duffing, findings, heading, initial, refused, round_trip, stiff, unstated_value,
  with_tool,
}

test "compare locates the first disagreement" with scenarios {
  input = "amplitude: initial\nx[2,5] = A^5/1042\nomega[1] = 3/8 A^2\nomega[2] = 21/256 A^4\n"
  stdout = """
    {heading("x'' + x + eps x^3 = 0", 2, initial)}

    line 4: omega[2]
      table:   21/256 A^4
      derived: -21/256 A^4

    line 2: x[2,5]
      table:   A^5/1042
      derived: 1/1024 A^5

    Compared 3 entries through eps^2: 2 wrong, first at line 4, omega[2].
    Not in the table: 2 nonzero coefficients, first x[2,1] = 23/1024 A^5.

    """
  with_tool(() => {
    expect run_command("compare {duffing} -", input: input)
      == CommandResult { exit_code: 1, stdout }

    partial = run_command("compare {duffing} - --order 1", input: input)
    expect partial.exit_code == 0
    expect findings(partial)
      == "Compared 1 entry through eps^1: no disagreement.\nNot compared: 2 entries of a higher order.\n"
  })
}

test "compare points out a convention that fits better" with scenarios {
  with_tool(() => {
    result = run_command("compare {duffing} -", input: "amplitude: initial\nomega[2] = -15/256 A^4")
    expect result.exit_code == 1
    expect result.stdout.ends_with(
      "The stated convention may be mistaken: with `amplitude: fundamental`, 0 entries would be wrong.\n"
    )
  })
}

test "compare accepts what derive prints" with scenarios {
  equation = each(duffing, stiff, `"3 x'' + 2 x + eps x^3 = 0"`)
  with_tool(() => {
    derived = run_command("derive {equation} -n 3 --amplitude fundamental --at 2").stdout
    expect round_trip(equation, derived) == "Compared 15 entries through eps^3: no disagreement.\n"
  })
}

test "compare reaches order 25 of a force of several terms, with a number for A" with scenarios {
  input = """
    amplitude: initial
    A = 1
    omega[0] = 1
    omega[1] = 11/16
    omega[2] = -14119/15360
    x[1,1] = 221/480
    x[2,1] = -1302941/3686400
    omega[25] = 115291505077704993376733710253662334018851468963998559800970129722934163287350267731/41712582969678045750644637281692549390515830784000000000000000000000000
    x[25,101] = -1755702867191/18910281958072970276600117700216144747791559710211029386158974900895744

    """
  stdout = """
    {heading("x'' + x + eps x^2 + eps x^3 + eps x^4 + eps x^5 = 0", 25, initial)}
    A = 1

    line 9: x[25,101]
      table:   -1755702867191/18910281958072970276600117700216144747791559710211029386158974900895744
      derived: 1755702867191/18910281958072970276600117700216144747791559710211029386158974900895744

    Compared 7 entries through eps^25: 1 wrong, first at line 9, x[25,101].
    Not in the table: 1,369 nonzero coefficients, first x[1,0] = -7/8.

    """
  with_tool(() => {
    expect run_command(`compare "x'' + x + eps (x^2 + x^3 + x^4 + x^5) = 0" -`, input: input)
      == CommandResult { exit_code: 1, stdout }
  })
}

test "compare marks nothing wrong in a table that it can't use" with scenarios {
  with_tool(() => {
    expect run_command("compare {duffing} -", input: "omega[1] = A\n") == refused(
      "the table: it doesn't say what A means, so add a line `amplitude: NAME`, with one of initial, fundamental, swing"
    )
    expect run_command("compare {duffing} -", input: "amplitude: swing\nomega[1] = 3/8\n")
      == refused(unstated_value)
    expect run_command("compare {duffing} -", input: "omega[1] = 0.375\n")
      == refused("the table: line 1, column 12: {decimal}")
    expect run_command("compare {duffing} old") == refused(`"old": no such file or folder`)
  })
}

test "the message for an unknown line lists every kind of line" with scenarios {
  with_tool(() => {
    write_file("table.txt", "amplitude: initial\ncenter: 0\nomega[0] = 1\n")
    expect run_command("compare {duffing} table.txt") == refused(
      "the table: line 2, column 1: expected amplitude, frequency, about, A, omega[n], omega^2[n], period[n] or x[n,k]"
    )
  })
}

test "a table that's right for A = 0 is refused until it says so" with scenarios {
  command = `compare "x'' + x + eps x^3 = eps" -`
  input = "amplitude: initial\nomega[0] = 1\nomega[1] = 0\nx[1,0] = 1\n"
  with_tool(() => {
    expect run_command(command, input: input) == refused(unstated_value)
    expect run_command(command, input: "{input}A = 0").exit_code == 0
  })
}

test "0 A counts as using A" with scenarios {
  command = `compare "x'' + x + eps x^2 = 0" -`
  entries = "omega[1] = 0 A\nomega[2] = -5/12\n"
  stdout = """
    {heading("x'' + x + eps x^2 = 0", 2, initial)}

    line 3: omega[2]
      table:   -5/12
      derived: -5/12 A^2

    Compared 2 entries through eps^2: 1 wrong, first at line 3, omega[2].

    """
  with_tool(() => {
    expect run_command(command, input: "amplitude: initial\n{entries}")
      == CommandResult { exit_code: 1, stdout }
    expect run_command(command, input: "amplitude: initial\nA = 1\n{entries}")
      == refused("the table: line 3: the table gives A a value, so an entry has to be a number")
  })
}
