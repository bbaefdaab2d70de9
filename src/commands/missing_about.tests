// Which fault is reported, where an equation may only lack its C.
import server/scenarios { run_command, start_command, write_file }
import ../main { advice_of_about, decimal, hidden_entry, radius, refused, with_tool }

test "an orbit with no C is pointed to --about and about:" with scenarios {
  (equation, fault) = each(
    (radius, "the equation, column 19: only a number can be a divisor"),
    (
      `"x'' + x = 1 + eps x^2"`,
      "the equation: every term but those in x'' and x needs a factor of eps",
    ),
  )
  message = "{fault}, {advice_of_about}"
  with_tool(() => {
    expect run_command("derive {equation} -n 1") == refused(message)
    expect run_command("compare {equation} -", input: "amplitude: swing\nx[0,0] = 1")
      == refused(message)
    expect run_command("compare {equation} old")
      == refused("{message}; also, \"old\": no such file or folder")
    expect run_command("compare {equation} -", input: "about 1").stderr
      .contains("{message}; also, the table: line 1, column 7")
  })
}

test "a misspelled about: line is reported beside the advice to add one" with scenarios {
  input = "amplitude: swing\nabout 1\nx[0,0] = 1\n"
  with_tool(() => {
    expect run_command("compare {radius} -", input: input) == refused(
      "the equation, column 19: only a number can be a divisor, {advice_of_about}; also, the table: line 2, column 7: expected `:`"
    )
  })
}

test "a table's own fault is reported, if its equation needs the table's C" with scenarios {
  command = "compare {each(radius, `"x'' = 1 - x^2"`, `"x'' + x = 1"`)} -"
  with_tool(() => {
    expect run_command(command, input: "x[0,0] = 1.0\rabout: 1")
      == refused("the table: line 1, column 10: {decimal}")
    expect run_command(command, input: "\u{feff}about: 1/0")
      == refused("the table: line 1, column 10: division by zero")
    expect run_command(command, input: "amplitude: swing\n# page 2\u{c}about: 1\nx[0,0] = 1")
      == refused("the table: line 2: {hidden_entry}")
  })
}

test "a table's fault is reported where C might mend the equation, even with no advice to give one"
    with scenarios {
  input = "amplitude: initial\nx[0,0] = 1.0\nabout: 1\n"
  with_tool(() => {
    expect run_command(`compare "x'' = 1 - x^2" -`, input: input)
      == refused("the table: line 2, column 10: {decimal}")
  })
}

test "without a C, the equation's fault is reported before the table's" with scenarios {
  (equation, message) = each(
    ("x'' - x = 0", "the equation: with eps = 0 it has to oscillate, as x'' + x = 0 does"),
    ("x'' + x/(1 + eps) = 0", "the equation, column 9: only a number can be a divisor"),
    ("x + 1 = 0", "the equation: it has no x'' term"),
  )
  with_tool(() => {
    write_file("broken", "# about: 1\nx[0,1] = 0.5")
    write_file("sound", "amplitude: swing\nx[0,1] = A")
    expect run_command("compare \"{equation}\" {each("missing", "broken", "sound")}")
      == refused(message)
  })
}

test "an equation that no C could mend is refused without waiting for the table" with scenarios {
  with_tool(() => {
    expect start_command(`compare "x'' + y = 0" -`).wait_for_exit(1m) == 2
  })
}
