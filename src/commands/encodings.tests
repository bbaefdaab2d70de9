// A table's line breaks, and bytes that aren't UTF-8.
import server/scenarios { run_command, write_file }
import ../main { duffing, findings, hidden_entry, refused, with_tool }

test "compare finds a wrong entry after a comment that ends with a carriage return" with scenarios {
  with_tool(() => {
    input = "amplitude: initial\nomega[1] = 3/8 A^2 # x\romega[2]=1 A\r"
    result = run_command("compare {duffing} -", input: input)
    expect result.exit_code == 1
    expect result.stdout.ends_with(
      "Compared 2 entries through eps^2: 1 wrong, first at line 3, omega[2].\n"
    )
  })
}

test "a line break in Latin-1 can't hide a wrong entry" with scenarios {
  with_tool(() => {
    write_file("table", concat(["amplitude: initial\nomega[0] = 1 # seen", [0x85], "omega[1] = A"]))
    expect run_command("compare {duffing} table") == refused("the table: line 2: {hidden_entry}")
  })
}

test "a form feed can't hide a second convention" with scenarios {
  with_tool(() => {
    input = "amplitude: initial\n# page 2\u{c}amplitude: fundamental\nomega[2] = -15/256 A^4\n"
    expect run_command("compare {duffing} -", input: input)
      == refused("the table: line 2: {hidden_entry}")
  })
}

test "no line is passed over, whatever break is before it, in UTF-8 or Latin-1" with scenarios {
  mark = each('\n', '\r', '\u{b}', '\u{c}', '\u{85}', '\u{2028}', '\u{2029}')
  comment = each("#", "# Poincaré", "# one\u{85}# two")
  line = each(
    "amplitude : swing",
    "frequency : absolute",
    "about : 1",
    "A=1",
    " omega[1] = A",
    "omega^2[1] = 0.75",
    "period[1] = A",
    "x[1, 3] = A # ?",
  )
  text = "amplitude: initial\nfrequency: relative\nx[0,1] = A\n{comment}{mark}{line}\n"
  is_latin_1 = Int(mark) < 256 and each(false, true)
  contents = if is_latin_1 { text.char_list().map(c => u8(Int(c))) } else { copy text.bytes }

  // The table is right without that line, and wrong or unusable with it.
  with_tool(() => {
    write_file("table", contents)
    expect run_command("compare {duffing} table").exit_code is 1 | 2
  })
}

test "a comment isn't refused for bytes that only resemble a line break" with scenarios {
  comment = each(
    concat(["# 1 + ", [0x85], " + O(eps^3), with A = x(0)"]),  // An ellipsis, on Windows.
    concat(["# and so on", [0x85]]),
    concat(["# v", [0xe9], "rifi", [0xe9], " omega[1] = A"]),
    concat(["# 2\u{22c5}omega[1] = omega^2[1]"]),  // In UTF-8, this dot ends with the byte 0x85.
  )
  with_tool(() => {
    write_file("table", concat(["amplitude: initial\n", comment, "\nx[0,1] = A\n"]))
    expect findings(run_command("compare {duffing} table"))
      == "Compared 1 entry through eps^0: no disagreement.\n"
  })
}

test "a byte that isn't UTF-8 is allowed only in a comment" with scenarios {
  with_tool(() => {
    write_file("comment", concat(["amplitude: initial\nomega[0] = 1 # Poincar", [0xe9]]))
    write_file("entry", concat(["amplitude: initial\nomega[0] = 1", [0xbd]]))
    expect run_command("compare {duffing} comment").exit_code == 0
    expect run_command("compare {duffing} entry").exit_code == 2
  })
}
