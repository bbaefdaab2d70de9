// These tests run the real main on a simulated machine.
import server/scenarios { CommandResult, run_command, start_command, write_file }

const duffing = `"x'' + x + eps x^3 = 0"`
const stiff = `"x'' + 4 x + eps x^3 = 0"`
const radius = `"x'' = (1 - eps^2)/x^3 - 1/x^2"`

// These messages are written out, and not taken from the code, so that a change to one would show.
const decimal = "write a decimal as a fraction, such as 3/8"
const hidden_entry = "an unusual line break in the comment may hide an entry, so use a line feed"

const unclear_parentheses =
  "these parentheses may or may not be part of the divisor, so write `*` or more parentheses"

const unclear_factor =
  "this factor may or may not be part of the divisor, so write `*` or more parentheses"

const unstated_value =
  "the table: its entries leave out A, so add their powers of A, or a line such as `A = 1`"

const advice_of_about =
  "unless the motion is taken about a point, with `--about C` or a table's line `about: C`"

fn with_tool(scene: fn()) { scenarios.run(main, autostart: false, scene) }

fn refused(message: Str) -> CommandResult {
  CommandResult { exit_code: 2, stderr: "lindstedt: {message}\n" }
}

// What follows `amplitude:` in a heading.
const initial = "initial  # A is x at tau = 0"
const fundamental = "fundamental  # A is the whole coefficient of cos(tau)"
const initial_about = "initial  # eps A is x - x[0,0] at tau = 0"
const fundamental_about = "fundamental  # eps A is the whole coefficient of cos(tau)"
const swing_about = "swing  # eps A is half the difference between x at tau = 0 and at tau = pi"

// The start of a heading, through its `amplitude:` line. `stiffness` is given if it's to be shown.
fn heading(
  title: Str,
  order: Int,
  amplitude: Str,
  stiffness: Str? = none,
  has_period: Bool = false,
) -> Text {
  (root, square, over_root) = if stiffness is some(number) {
    ("sqrt({number}) * ", "{number} * ", " / sqrt({number})")
  } else {
    ("", "", "")
  }

  period = if has_period { "# period = 2 pi{over_root} * sum of period[n] eps^n\n" } else { "" }
  """
    # {title}, through eps^{order}
    # omega = {root}sum of omega[n] eps^n, and omega^2 = {square}sum of omega^2[n] eps^n
    {period}# x = sum of x[n,k] eps^n cos(k tau), where tau = omega t
    amplitude: {amplitude}
    """
}

// Returns what follows the heading.
fn findings(result: CommandResult) -> Text { result.stdout.cut_text("\n\n").1 else "" }

// Gives `compare` what `derive` printed, and expects the same heading and no disagreement. Returns
// what follows the heading.
fn round_trip(equation: Str, derived: Str) -> Text {
  write_file("derived.txt", derived)
  result = run_command("compare {equation} derived.txt")
  verdict = findings(result)
  expect result == CommandResult { stdout: "{derived.cut_text("\n\n").0}\n\n{verdict}" }
  expect verdict.ends_with(": no disagreement.\n")
  verdict
}

test "derive prints the coefficients" with scenarios {
  stdout = """
    # x'' + x + eps x^3 = 0, through eps^1
    # omega = sum of omega[n] eps^n, and omega^2 = sum of omega^2[n] eps^n
    # x = sum of x[n,k] eps^n cos(k tau), where tau = omega t
    amplitude: initial  # A is x at tau = 0

    omega[0] = 1
    omega^2[0] = 1
    x[0,1] = A

    omega[1] = 3/8 A^2
    omega^2[1] = 3/4 A^2
    x[1,1] = -1/32 A^3
    x[1,3] = 1/32 A^3

    """
  with_tool(() => {
    expect run_command("derive {duffing} --order 1") == CommandResult { stdout }
  })
}

test "derive takes a stiffness, a convention and a number for A" with scenarios {
  stdout = """
    {heading("x'' + 2 x + eps x^3 = 0", 1, fundamental, stiffness: "2")}
    frequency: relative
    A = -1/2

    omega[0] = 1
    omega^2[0] = 1
    x[0,1] = -1/2

    omega[1] = 3/64
    omega^2[1] = 3/32
    x[1,3] = -1/512

    """
  with_tool(() => {
    expect run_command(`derive "x'' + 2x = -eps x^3" -n 1 --amplitude fundamental --at -1/2`)
      == CommandResult { stdout }
  })
}

test "derive refuses what it can't use" with scenarios {
  with_tool(() => {
    expect run_command(`derive "x'' + x + y = 0" -n 1`)
      == refused("the equation, column 11: expected a number, x'', x, eps or (")
    expect run_command(`derive "x'' + x + x^3 = 0" -n 1`) == refused(
      "the equation: every term but those in x'' and x needs a factor of eps, {advice_of_about}"
    )
    expect run_command("derive {duffing} -n 1 --at 1/0") == refused("--at: division by zero")
    expect run_command("derive {duffing} -n -1").exit_code == 2
    expect run_command("derive {duffing}").exit_code == 2
    expect run_command("--help").stdout.contains("usage")
  })
}

test "compare locates the first disagreement" with scenarios {
  input = "amplitude: initial\nx[2,5] = A^5/1042\nomega[1] = 3/8 A^2\nomega[2] = 21/256 A^4\n"
  stdout = """
    {heading("x'' + x + eps x^3 = 0", 2, initial)}

    line 4: omega[2]
      table:   21/256 A^4
      derived: -21/256 A^4

    line 2: x[2,5]
      table:   A^5/1042
      derived: 1/1024 A^5

    Compared 3 entries through eps^2: 2 wrong, first at line 4, omega[2].
    Not in the table: 2 nonzero coefficients, first x[2,1] = 23/1024 A^5.

    """
  with_tool(() => {
    expect run_command("compare {duffing} -", input: input)
      == CommandResult { exit_code: 1, stdout }

    partial = run_command("compare {duffing} - --order 1", input: input)
    expect partial.exit_code == 0
    expect findings(partial)
      == "Compared 1 entry through eps^1: no disagreement.\nNot compared: 2 entries of a higher order.\n"
  })
}

test "compare points out a convention that fits better" with scenarios {
  with_tool(() => {
    result = run_command("compare {duffing} -", input: "amplitude: initial\nomega[2] = -15/256 A^4")
    expect result.exit_code == 1
    expect result.stdout.ends_with(
      "The stated convention may be mistaken: with `amplitude: fundamental`, 0 entries would be wrong.\n"
    )
  })
}

test "a table of true frequencies is accepted once it states its units" with scenarios {
  input = "amplitude: initial\nomega[0] = 2\nomega[1] = 3/16 A^2\nomega[2] = -21/2048 A^4\n"
  stdout = """
    {heading("x'' + 4 x + eps x^3 = 0", 2, initial)}
    frequency: absolute

    Compared 3 entries through eps^2: no disagreement.

    """
  with_tool(() => {
    expect run_command("compare {stiff} -", input: input) == refused(
      "the table: it doesn't say what units omega is in, so add a line `frequency: relative` for units of the linear frequency, or `frequency: absolute` for the true frequency"
    )
    expect run_command("compare {stiff} -", input: "{input}frequency: absolute\n")
      == CommandResult { stdout }
  })
}

test "every value in the report is in the table's units" with scenarios {
  contents = """
    frequency: absolute
    amplitude: initial
    omega[0] = 2/3
    omega^2[1] = 1/12 A^2
    omega[2] = -7/2048 A^4
    x[1,1] = -1/128 A^3
    x[1,3] = 1/128 A^3
    omega[3] = 81/131072 A^6
    """
  stdout = """
    {heading("9 x'' + 4 x + eps x^3 = 0", 3, initial)}
    frequency: absolute

    line 8: omega[3]
      table:   81/131072 A^6
      derived: 27/65536 A^6

    Compared 6 entries through eps^3: 1 wrong, first at line 8, omega[3].
    Not in the table: 1 nonzero coefficient, first omega[1] = 1/16 A^2.

    """
  with_tool(() => {
    write_file("old.txt", contents)
    expect run_command(`compare "9 x'' + 4 x + eps x^3 = 0" old.txt`)
      == CommandResult { exit_code: 1, stdout }
  })
}

test "other conventions are tried in the table's units" with scenarios {
  (units, entry) = each(("relative", "-15/4096 A^4"), ("absolute", "-15/2048 A^4"))
  input = "amplitude: initial\nfrequency: {units}\nomega[2] = {entry}"
  with_tool(() => {
    expect run_command("compare {stiff} -", input: input).stdout
      .ends_with("with `amplitude: fundamental`, 0 entries would be wrong.\n")
  })
}

test "where omega is irrational, an absolute table has to give its square" with scenarios {
  command = `compare "x'' + 2 x + eps x^3 = 0" -`
  squares = """
    amplitude: fundamental
    frequency: absolute
    omega^2[0] = 2
    omega^2[1] = 1/4 (3 A^2)
    omega^2[2] = 3/(16(16)) A^4
    omega[3] = 1/100 A^6
    """
  rounded = "amplitude: initial\nfrequency: absolute\nomega[0] = 99/70\nx[0,1] = A\n"
  stdout = """
    {heading("x'' + 2 x + eps x^3 = 0", 2, fundamental)}
    frequency: absolute

    Compared 3 entries through eps^2: no disagreement.
    Not compared: 1 entry of a higher order.

    """
  with_tool(() => {
    expect run_command("{command} --order 2", input: squares) == CommandResult { stdout }
    expect run_command(command, input: each(squares, rounded)) == refused(
      "the table: the linear frequency isn't a fraction, so with `frequency: absolute`, give omega^2[n] in place of omega[n]"
    )
  })
}

test "a table needs no units unless a frequency is compared" with scenarios {
  input = "amplitude: initial\nx[0,1] = A\n{each("omega", "omega^2")}[1] = A\n"
  stdout = """
    {heading("x'' + 4 x + eps x^3 = 0", 0, initial, stiffness: "4")}

    Compared 1 entry through eps^0: no disagreement.
    Not compared: 1 entry of a higher order.

    """
  with_tool(() => {
    expect run_command("compare {stiff} - --order 0", input: input) == CommandResult { stdout }
    expect run_command("compare {stiff} - --order 1", input: input).exit_code == 2
  })
}

test "units change nothing where the linear frequency is 1" with scenarios {
  command = `compare "3 x'' + 3 x + eps x^3 = 0" -`
  input = "amplitude: initial\nomega[0] = 1\nomega[2] = A\nomega^2[1] = 1/4 A^2\n"
  with_tool(() => {
    expect run_command(command, input: "{input}frequency: {each("relative", "absolute")}")
      == run_command(command, input: input)
  })
}

test "derive states its units, and compare repeats its heading" with scenarios {
  stdout = """
    {heading("x'' + 4 x + eps x^3 = 0", 1, initial, stiffness: "4")}
    frequency: relative
    A = 1/2

    omega[0] = 1
    omega^2[0] = 1
    x[0,1] = 1/2

    omega[1] = 3/128
    omega^2[1] = 3/64
    x[1,1] = -1/1024
    x[1,3] = 1/1024

    """
  with_tool(() => {
    expect run_command("derive {stiff} --order 1 --at 1/2") == CommandResult { stdout }
    expect round_trip(stiff, stdout) == "Compared 7 entries through eps^1: no disagreement.\n"
  })
}

test "3/2(4) is refused, with its place, wherever a formula is read" with scenarios {
  with_tool(() => {
    input = "amplitude: initial\nomega[0] = 1\nomega[1] = 3/2(4) A^2\n"
    expect run_command("compare {duffing} -", input: input)
      == refused("the table: line 3, column 15: {unclear_parentheses}")
    expect run_command("compare {duffing} -", input: "A = 3/2 (4)")
      == refused("the table: line 1, column 9: {unclear_parentheses}")
    expect run_command(`derive "x'' + x + 3/2(4) eps x^3 = 0" -n 1`)
      == refused("the equation, column 14: {unclear_parentheses}")
    expect run_command("derive {duffing} -n 1 --at 3/2(4)")
      == refused("--at, column 4: {unclear_parentheses}")
  })
}

type NearLimit = u32 where 24 <= it <= 27
type NearLimits = List<NearLimit> where 1 <= it.size <= 4

test "an order above 25 is pointed out unless --order is given, and the report is the same" (
  orders: NearLimits,
  has_slip: Bool,
) with scenarios {
  // This series is quick to derive, and its x has nothing beyond order 0.
  command = `compare "x'' + x + eps x = 0" -`
  var input = "amplitude: initial\nomega[0] = {if has_slip { 2 } else { 1 }}\n"
  var highest: u32 = 0, line = 0
  for index, order in orders {
    input.add("x[{order},{9 - index}] = 0\n")
    if order > highest { (highest, line) = (order, index + 3) }
  }

  warning = "lindstedt: the table: line {line} has order {highest}, which may take a long time to derive; --order skips higher entries\n"
  with_tool(() => {
    quiet = run_command("{command} --order 27", input: input)
    expect quiet.stderr == "" and quiet.exit_code == if has_slip { 1 } else { 0 }
    expect run_command(command, input: input)
      == CommandResult { ..quiet, stderr: if highest > 25 { warning } else { "" } }
  })
}

test "a table is refused for its units at once, however high its order" with scenarios {
  input = "amplitude: initial\nomega[2000] = A\n{each("", "frequency: absolute")}"
  with_tool(() => {
    result = run_command(`compare "x'' + 2 x + eps x^3 = 0" -`, input: input)
    expect result.exit_code == 2 and result.stderr.lines().size == 1
    expect result.stderr.contains("`frequency: absolute`")
  })
}

test "the warning of a high order stays out of the report" with scenarios {
  input = "amplitude: initial\nfrequency: absolute\nomega^2[30] = 0\n"
  stdout = """
    {heading("x'' + x + eps x = 0", 30, initial)}

    Compared 1 entry through eps^30: no disagreement.

    """
  with_tool(() => {
    result = run_command(`compare "x'' + x + eps x = 0" -`, input: input)
    expect result.exit_code == 0 and result.stdout == stdout and result.stderr.contains("--order")
  })
}

test "compare accepts what derive prints" with scenarios {
  equation = each(duffing, stiff, `"3 x'' + 2 x + eps x^3 = 0"`)
  with_tool(() => {
    derived = run_command("derive {equation} -n 3 --amplitude fundamental --at 2").stdout
    expect round_trip(equation, derived) == "Compared 15 entries through eps^3: no disagreement.\n"
  })
}

test "compare finds a wrong entry after a comment that ends with a carriage return" with scenarios {
  with_tool(() => {
    input = "amplitude: initial\nomega[1] = 3/8 A^2 # x\romega[2]=1 A\r"
    result = run_command("compare {duffing} -", input: input)
    expect result.exit_code == 1
    expect result.stdout.ends_with(
      "Compared 2 entries through eps^2: 1 wrong, first at line 3, omega[2].\n"
    )
  })
}

test "a line break in Latin-1 can't hide a wrong entry" with scenarios {
  with_tool(() => {
    write_file("table", concat(["amplitude: initial\nomega[0] = 1 # seen", [0x85], "omega[1] = A"]))
    expect run_command("compare {duffing} table") == refused("the table: line 2: {hidden_entry}")
  })
}

test "a form feed can't hide a second convention" with scenarios {
  with_tool(() => {
    input = "amplitude: initial\n# page 2\u{c}amplitude: fundamental\nomega[2] = -15/256 A^4\n"
    expect run_command("compare {duffing} -", input: input)
      == refused("the table: line 2: {hidden_entry}")
  })
}

test "no line is passed over, whatever break is before it, in UTF-8 or Latin-1" with scenarios {
  mark = each('\n', '\r', '\u{b}', '\u{c}', '\u{85}', '\u{2028}', '\u{2029}')
  comment = each("#", "# Poincaré", "# one\u{85}# two")
  line = each(
    "amplitude : swing",
    "frequency : absolute",
    "about : 1",
    "A=1",
    " omega[1] = A",
    "omega^2[1] = 0.75",
    "period[1] = A",
    "x[1, 3] = A # ?",
  )
  text = "amplitude: initial\nfrequency: relative\nx[0,1] = A\n{comment}{mark}{line}\n"
  is_latin_1 = Int(mark) < 256 and each(false, true)
  contents = if is_latin_1 { text.char_list().map(c => u8(Int(c))) } else { copy text.bytes }

  // The table is right without that line, and wrong or unusable with it.
  with_tool(() => {
    write_file("table", contents)
    expect run_command("compare {duffing} table").exit_code is 1 | 2
  })
}

test "a comment isn't refused for bytes that only resemble a line break" with scenarios {
  comment = each(
    concat(["# 1 + ", [0x85], " + O(eps^3), with A = x(0)"]),  // An ellipsis, on Windows.
    concat(["# and so on", [0x85]]),
    concat(["# v", [0xe9], "rifi", [0xe9], " omega[1] = A"]),
    concat(["# 2\u{22c5}omega[1] = omega^2[1]"]),  // In UTF-8, this dot ends with the byte 0x85.
  )
  with_tool(() => {
    write_file("table", concat(["amplitude: initial\n", comment, "\nx[0,1] = A\n"]))
    expect findings(run_command("compare {duffing} table"))
      == "Compared 1 entry through eps^0: no disagreement.\n"
  })
}

test "a byte that isn't UTF-8 is allowed only in a comment" with scenarios {
  with_tool(() => {
    write_file("comment", concat(["amplitude: initial\nomega[0] = 1 # Poincar", [0xe9]]))
    write_file("entry", concat(["amplitude: initial\nomega[0] = 1", [0xbd]]))
    expect run_command("compare {duffing} comment").exit_code == 0
    expect run_command("compare {duffing} entry").exit_code == 2
  })
}

test "compare marks nothing wrong in a table that it can't use" with scenarios {
  with_tool(() => {
    expect run_command("compare {duffing} -", input: "omega[1] = A\n") == refused(
      "the table: it doesn't say what A means, so add a line `amplitude: NAME`, with one of initial, fundamental, swing"
    )
    expect run_command("compare {duffing} -", input: "amplitude: swing\nomega[1] = 3/8\n")
      == refused(unstated_value)
    expect run_command("compare {duffing} -", input: "omega[1] = 0.375\n")
      == refused("the table: line 1, column 12: {decimal}")
    expect run_command("compare {duffing} old") == refused(`"old": no such file or folder`)
  })
}

test "the message for an unknown line lists every kind of line" with scenarios {
  with_tool(() => {
    write_file("table.txt", "amplitude: initial\ncenter: 0\nomega[0] = 1\n")
    expect run_command("compare {duffing} table.txt") == refused(
      "the table: line 2, column 1: expected amplitude, frequency, about, A, omega[n], omega^2[n], period[n] or x[n,k]"
    )
  })
}

test "a reader that goes away ends the tool with 141" with scenarios {
  with_tool(() => {
    process = start_command("derive {duffing} -n 1")
    process.close_output()
    expect process.wait_for_exit(1m) == 141
  })
}

test "derive gives r/a in powers of the eccentricity" with scenarios {
  stdout = """
    {heading("x'' = (1 - eps^2)/x^3 - 1/x^2", 4, initial_about)}
    about: 1
    A = -1

    omega[0] = 1
    omega^2[0] = 1
    x[0,0] = 1

    omega[1] = 0
    omega^2[1] = 0
    x[1,1] = -1

    omega[2] = 0
    omega^2[2] = 0
    x[2,0] = 1/2
    x[2,2] = -1/2

    omega[3] = 0
    omega^2[3] = 0
    x[3,1] = 3/8
    x[3,3] = -3/8

    omega[4] = 0
    omega^2[4] = 0
    x[4,2] = 1/3
    x[4,4] = -1/3

    """
  with_tool(() => {
    expect run_command("derive {radius} --about 1 --order 4 --at -1") == CommandResult { stdout }
  })
}

test "derive gives the perihelion's advance" with scenarios {
  stdout = """
    {heading("x'' + x = 1 + eps x^2", 3, initial_about)}
    about: 1

    omega[0] = 1
    omega^2[0] = 1
    x[0,0] = 1

    omega[1] = -1
    omega^2[1] = -2
    x[1,0] = 1
    x[1,1] = -1 + A

    omega[2] = -3/2
    omega^2[2] = -2
    x[2,0] = 2
    x[2,1] = -2

    omega[3] = -7/2
    omega^2[3] = -4
    x[3,0] = 11/2 - A + 1/2 A^2
    x[3,1] = -16/3 + 2/3 A - 1/3 A^2
    x[3,2] = -1/6 + 1/3 A - 1/6 A^2

    """
  with_tool(() => {
    expect run_command(`derive "x'' + x = 1 + eps x^2" --about 1 --order 3`)
      == CommandResult { stdout }
  })
}

test "the heading has the equation as typed, on one line, and C in lowest terms" with scenarios {
  equation = " x''  = 2/x^3 - 1/x^2\n  - eps/x^4 "
  stdout = """
    {heading("x'' = 2/x^3 - 1/x^2 - eps/x^4", 2, swing_about, stiffness: "1/8")}
    frequency: relative
    about: 2

    omega[0] = 1
    omega^2[0] = 1
    x[0,0] = 2

    omega[1] = 1/4
    omega^2[1] = 1/2
    x[1,0] = -1/2
    x[1,1] = A

    omega[2] = 3/32 - 3/8 A^2
    omega^2[2] = 1/4 - 3/4 A^2
    x[2,0] = -1/8 + 3/4 A^2
    x[2,2] = -1/4 A^2

    """
  with_tool(() => {
    expect run_command("derive \"{equation}\" --about 4/2 --order 2 --amplitude swing")
      == CommandResult { stdout }
  })
}

test "at order 0, x is just C" with scenarios {
  with_tool(() => {
    expect findings(run_command(`derive "x'' + 2 x + 1 = eps" --about -1/2 -n 0`))
      == "omega[0] = 1\nomega^2[0] = 1\nx[0,0] = -1/2\n"
    expect findings(run_command("derive {duffing} --about 0 -n 0"))
      == "omega[0] = 1\nomega^2[0] = 1\n"
  })
}

test "a motion that starts at its own rest point still has a frequency" with scenarios {
  with_tool(() => {
    result = run_command(`derive "x'' + x = 1 + eps x^2" --about 1 -n 1 --at 1`)
    expect findings(result).ends_with("omega[1] = -1\nomega^2[1] = -2\nx[1,0] = 1\n")
  })
}

test "derive refuses what it can't take about a point" with scenarios {
  with_tool(() => {
    expect run_command("derive {radius} --about 0 --order 2")
      == refused("the equation, column 19: division by zero at x = 0 with eps = 0")
    expect run_command("derive {radius} --about 2 --order 2") == refused(
      "the equation: the point that it's taken about isn't a rest point, since with eps = 0 the force there isn't 0"
    )
    expect run_command(`derive "x'' = 1 - 1/x" --about 1 --order 2`) == refused(
      "the equation: with eps = 0 it has to oscillate about that point, but the force's linear part doesn't pull back"
    )
    expect run_command(`derive "x'' + 1/x^2 (x - 1) = 0" --about 1 --order 2`)
      == refused("the equation, column 13: {unclear_factor}")
    expect run_command("derive {radius} -n 1 --about 1/0") == refused("--about: division by zero")
    expect run_command("derive {radius} -n 1 --about eps")
      == refused("--about: expected a number or (")
    expect run_command("derive {radius} -n 1 --about 4/2(2)")
      == refused("--about, column 4: {unclear_parentheses}")
  })
}

test "compare finds the slips in a table of r/a" with scenarios {
  contents = """
    # r/a in powers of e
    amplitude: swing
    about: 1
    A = -1
    x[0,0] = 1
    x[2,0] = 1/2
    x[1,1] = -1
    x[3,1] = 3/8
    x[5,1] = -5/192
    x[2,2] = -1/2
    x[4,2] = 1/3
    x[6,2] = -1/16
    x[3,3] = -3/8
    x[5,3] = 45/182
    x[4,4] = -1/3
    x[6,4] = -2/5
    x[5,5] = -125/384
    x[6,6] = -27/80

    """
  stdout = """
    {heading("x'' = (1 - eps^2)/x^3 - 1/x^2", 6, swing_about)}
    about: 1
    A = -1

    line 14: x[5,3]
      table:   45/182
      derived: 45/128

    line 16: x[6,4]
      table:   -2/5
      derived: 2/5

    Compared 14 entries through eps^6: 2 wrong, first at line 14, x[5,3].

    """
  with_tool(() => {
    write_file("radius.txt", contents)
    expect run_command("compare {radius} radius.txt") == CommandResult { exit_code: 1, stdout }
  })
}

test "units and other conventions are taken about the table's C, even from its last line"
    with scenarios {
  command = `compare "x'' = 4/x^3 - 1/x^2" -`
  input = """
    amplitude: initial
    frequency: absolute
    omega[0] = 1/8
    x[0,0] = 4
    omega[1] = 0
    x[1,1] = A
    omega[2] = -3/256 A^2
    x[2,0] = 3/8 A^2
    x[2,2] = -1/8 A^2
    omega[3] = 0
    about: 4

    """
  stdout = """
    {heading("x'' = 4/x^3 - 1/x^2", 3, initial_about)}
    frequency: absolute
    about: 4

    line 10: omega[3]
      table:   0
      derived: 3/512 A^3

    Compared 8 entries through eps^3: 1 wrong, first at line 10, omega[3].
    Not in the table: 1 nonzero coefficient, first x[2,1] = -1/4 A^2.
    The stated convention may be mistaken: with `amplitude: fundamental`, 0 entries would be wrong.
    The stated convention may be mistaken: with `amplitude: swing`, 0 entries would be wrong.

    """
  with_tool(() => {
    expect run_command(command, input: input) == CommandResult { exit_code: 1, stdout }
    expect run_command(command, input: input.replace("frequency: absolute", "")).stderr
      .contains("what units omega is in")
  })
}

test "compare reaches order 20 of r/a" with scenarios {
  input = """
    about: 1
    amplitude: initial
    A = -1
    omega[20] = 0
    x[20,2] = 1/1448500838400
    x[20,20] = -61035156250/14849255421

    """
  stdout = """
    {heading("x'' = (1 - eps^2)/x^3 - 1/x^2", 20, initial_about)}
    about: 1
    A = -1

    Compared 3 entries through eps^20: no disagreement.
    Not in the table: 8 nonzero coefficients, first x[20,4] = -4/29469825.

    """
  with_tool(() => {
    expect run_command("compare {radius} -", input: input) == CommandResult { stdout }
  })
}

test "compare accepts what derive prints about a point" with scenarios {
  (equation, center) =
    each((radius, "1"), (duffing, "0"), ("\"x''\u{c}= 2/x^3\r+ 1/x^2\n- eps/x^4\"", "-2"))
  options =
    "-n {each(0, 3)} --amplitude {each(Convention.all).name} {each("", "--at 0", "--at -1/2")}"
  with_tool(() => {
    derived = run_command("derive {equation} --about {center} {options}").stdout
    _ = round_trip(equation, derived)
  })
}

test "a table's own fault is reported, if its equation needs the table's C" with scenarios {
  command = "compare {each(radius, `"x'' = 1 - x^2"`, `"x'' + x = 1"`)} -"
  with_tool(() => {
    expect run_command(command, input: "x[0,0] = 1.0\rabout: 1")
      == refused("the table: line 1, column 10: {decimal}")
    expect run_command(command, input: "\u{feff}about: 1/0")
      == refused("the table: line 1, column 10: division by zero")
    expect run_command(command, input: "amplitude: swing\n# page 2\u{c}about: 1\nx[0,0] = 1")
      == refused("the table: line 2: {hidden_entry}")
  })
}

test "without a C, the equation's fault is reported before the table's" with scenarios {
  (equation, message) = each(
    ("x'' - x = 0", "the equation: with eps = 0 it has to oscillate, as x'' + x = 0 does"),
    ("x'' + x/(1 + eps) = 0", "the equation, column 9: only a number can be a divisor"),
    ("x + 1 = 0", "the equation: it has no x'' term"),
  )
  with_tool(() => {
    write_file("broken", "# about: 1\nx[0,1] = 0.5")
    write_file("sound", "amplitude: swing\nx[0,1] = A")
    expect run_command("compare \"{equation}\" {each("missing", "broken", "sound")}")
      == refused(message)
  })
}

test "an equation that no C could mend is refused without waiting for the table" with scenarios {
  with_tool(() => {
    expect start_command(`compare "x'' + y = 0" -`).wait_for_exit(1m) == 2
  })
}

test "an orbit with no C is pointed to --about and about:" with scenarios {
  (equation, fault) = each(
    (radius, "the equation, column 19: only a number can be a divisor"),
    (
      `"x'' + x = 1 + eps x^2"`,
      "the equation: every term but those in x'' and x needs a factor of eps",
    ),
  )
  message = "{fault}, {advice_of_about}"
  with_tool(() => {
    expect run_command("derive {equation} -n 1") == refused(message)
    expect run_command("compare {equation} -", input: "amplitude: swing\nx[0,0] = 1")
      == refused(message)
    expect run_command("compare {equation} old")
      == refused("{message}; also, \"old\": no such file or folder")
    expect run_command("compare {equation} -", input: "about 1").stderr
      .contains("{message}; also, the table: line 1, column 7")
  })
}

test "compare finds a slip in a table of periods, and a dropped row" with scenarios {
  input = "amplitude: initial\nperiod[0] = 1\nperiod[2] = 75/256 A^4\nperiod[3] = -315/2048 A^6\n"
  stdout = """
    {heading("x'' + x + eps x^3 = 0", 3, initial, has_period: true)}

    line 3: period[2]
      table:   75/256 A^4
      derived: 57/256 A^4

    Compared 3 entries through eps^3: 1 wrong, first at line 3, period[2].
    Not in the table: 1 nonzero coefficient, first period[1] = -3/8 A^2.

    """
  with_tool(() => {
    expect run_command("compare {duffing} -", input: input)
      == CommandResult { exit_code: 1, stdout }
  })
}

test "a period that may be in other units is refused, and not marked wrong" with scenarios {
  input = "amplitude: initial\nperiod[0] = 1/2\n{each("", "frequency: absolute")}"
  with_tool(() => {
    expect run_command("compare {stiff} -", input: input) == refused(
      "the table: period[n] is in units of the linear period, so give it in a table that says `frequency: relative`"
    )
  })
}

test "--period prints the period after each order's frequency" with scenarios {
  command = `derive "x'' + x + eps x^3 = 0" --order 3 --period`
  stdout = """
    {heading("x'' + x + eps x^3 = 0", 3, initial, has_period: true)}

    omega[0] = 1
    omega^2[0] = 1
    period[0] = 1
    x[0,1] = A

    omega[1] = 3/8 A^2
    omega^2[1] = 3/4 A^2
    period[1] = -3/8 A^2
    x[1,1] = -1/32 A^3
    x[1,3] = 1/32 A^3

    omega[2] = -21/256 A^4
    omega^2[2] = -3/128 A^4
    period[2] = 57/256 A^4
    x[2,1] = 23/1024 A^5
    x[2,3] = -3/128 A^5
    x[2,5] = 1/1024 A^5

    omega[3] = 81/2048 A^6
    omega^2[3] = 9/512 A^6
    period[3] = -315/2048 A^6
    x[3,1] = -547/32768 A^7
    x[3,3] = 297/16384 A^7
    x[3,5] = -3/2048 A^7
    x[3,7] = 1/32768 A^7

    """
  with_tool(() => { expect run_command(command) == CommandResult { stdout } })
}

test "the period gives the perihelion's advance" with scenarios {
  command = `derive "x'' + x = 1 + eps x^2" --about 1 --amplitude fundamental --period --order 3`
  stdout = """
    {heading("x'' + x = 1 + eps x^2", 3, fundamental_about, has_period: true)}
    about: 1

    omega[0] = 1
    omega^2[0] = 1
    period[0] = 1
    x[0,0] = 1

    omega[1] = -1
    omega^2[1] = -2
    period[1] = 1
    x[1,0] = 1
    x[1,1] = A

    omega[2] = -3/2
    omega^2[2] = -2
    period[2] = 5/2
    x[2,0] = 2

    omega[3] = -7/2
    omega^2[3] = -4
    period[3] = 15/2
    x[3,0] = 5 + 1/2 A^2
    x[3,2] = -1/6 A^2

    """
  with_tool(() => { expect run_command(command) == CommandResult { stdout } })
}

test "a pendulum's period is printed even where it's 0" with scenarios {
  command = `derive "x'' + x - x^3/6 + x^5/120 - x^7/5040 = 0" --period --about 0 --at 1 --order 6`
  stdout = """
    {heading("x'' + x - x^3/6 + x^5/120 - x^7/5040 = 0", 6, initial_about, has_period: true)}
    about: 0
    A = 1

    omega[0] = 1
    omega^2[0] = 1
    period[0] = 1

    omega[1] = 0
    omega^2[1] = 0
    period[1] = 0
    x[1,1] = 1

    omega[2] = -1/16
    omega^2[2] = -1/8
    period[2] = 1/16

    omega[3] = 0
    omega^2[3] = 0
    period[3] = 0
    x[3,1] = 1/192
    x[3,3] = -1/192

    omega[4] = 1/3072
    omega^2[4] = 7/1536
    period[4] = 11/3072

    omega[5] = 0
    omega^2[5] = 0
    period[5] = 0
    x[5,1] = 17/61440
    x[5,3] = -1/3072
    x[5,5] = 1/20480

    omega[6] = -23/737280
    omega^2[6] = -19/184320
    period[6] = 173/737280

    """
  with_tool(() => { expect run_command(command) == CommandResult { stdout } })
}

test "the period's heading has the same root as omega's" with scenarios {
  command = `derive "x'' + 2 x + eps x^2 = 0" --order 3 --period`
  stdout = """
    {heading("x'' + 2 x + eps x^2 = 0", 3, initial, stiffness: "2", has_period: true)}
    frequency: relative

    omega[0] = 1
    omega^2[0] = 1
    period[0] = 1
    x[0,1] = A

    omega[1] = 0
    omega^2[1] = 0
    period[1] = 0
    x[1,0] = -1/4 A^2
    x[1,1] = 1/6 A^2
    x[1,2] = 1/12 A^2

    omega[2] = -5/48 A^2
    omega^2[2] = -5/24 A^2
    period[2] = 5/48 A^2
    x[2,0] = -1/12 A^3
    x[2,1] = 29/576 A^3
    x[2,2] = 1/36 A^3
    x[2,3] = 1/192 A^3

    omega[3] = -5/144 A^3
    omega^2[3] = -5/72 A^3
    period[3] = 5/144 A^3
    x[3,0] = -25/384 A^4
    x[3,1] = 119/3456 A^4
    x[3,2] = 1/36 A^4
    x[3,3] = 1/384 A^4
    x[3,4] = 1/3456 A^4

    """
  with_tool(() => { expect run_command(command) == CommandResult { stdout } })
}

test "the period is taken with a convention, a C and a number for A" with scenarios {
  command = `derive "x'' = 4/x^3 - 1/x^2" --about 4 --amplitude swing --at 1/2 --order 4 --period`
  stdout = """
    {heading("x'' = 4/x^3 - 1/x^2", 4, swing_about, stiffness: "1/64", has_period: true)}
    frequency: relative
    about: 4
    A = 1/2

    omega[0] = 1
    omega^2[0] = 1
    period[0] = 1
    x[0,0] = 4

    omega[1] = 0
    omega^2[1] = 0
    period[1] = 0
    x[1,1] = 1/2

    omega[2] = -3/128
    omega^2[2] = -3/64
    period[2] = 3/128
    x[2,0] = 3/32
    x[2,2] = -1/32

    omega[3] = 0
    omega^2[3] = 0
    period[3] = 0
    x[3,1] = -3/1024
    x[3,3] = 3/1024

    omega[4] = 27/32768
    omega^2[4] = 9/4096
    period[4] = -9/32768
    x[4,0] = -3/2048
    x[4,2] = 5/6144
    x[4,4] = -1/3072

    """
  with_tool(() => { expect run_command(command) == CommandResult { stdout } })
}

test "an orbit's period doesn't depend on its eccentricity" with scenarios {
  command = `derive "x'' = (1 - eps^2)/x^3 - 1/x^2" --about 1 --at -1 --order 2 --period`
  stdout = """
    {heading("x'' = (1 - eps^2)/x^3 - 1/x^2", 2, initial_about, has_period: true)}
    about: 1
    A = -1

    omega[0] = 1
    omega^2[0] = 1
    period[0] = 1
    x[0,0] = 1

    omega[1] = 0
    omega^2[1] = 0
    period[1] = 0
    x[1,1] = -1

    omega[2] = 0
    omega^2[2] = 0
    period[2] = 0
    x[2,0] = 1/2
    x[2,2] = -1/2

    """
  with_tool(() => { expect run_command(command) == CommandResult { stdout } })
}

test "at order 0, the period is the linear one" with scenarios {
  command = `derive "x'' + 4 x + eps x^3 = 0" --order 0 --period`
  stdout = """
    {heading("x'' + 4 x + eps x^3 = 0", 0, initial, stiffness: "4", has_period: true)}
    frequency: relative

    omega[0] = 1
    omega^2[0] = 1
    period[0] = 1
    x[0,1] = A

    """
  with_tool(() => { expect run_command(command) == CommandResult { stdout } })
}

test "--period only adds lines, and compare accepts them" with scenarios {
  (equation, about) = each(
    (duffing, ""),
    (`"3 x'' + 2 x + eps (1 + x)^2 = 0"`, ""),
    (`"x'' = 4/x^3 - 1/x^2 - eps/x^4"`, "--about 4"),
  )
  options = "-n {each(0, 3)} --amplitude {each(Convention.all).name} {each("", "--at -1/2")}"
  with_tool(() => {
    plain = run_command("derive {equation} {about} {options}").stdout
    derived = run_command("derive {equation} {about} {options} --period").stdout
    expect derived.lines().filter(line => not line.contains("period")) == plain.lines()
    _ = round_trip(equation, derived)
  })
}

test "--period takes no value, and is only for derive" with scenarios {
  with_tool(() => {
    expect run_command("derive {duffing} -n 1 --period{each(" 1", "=1")}").exit_code == 2
    expect run_command(
      "compare {duffing} - --period",
      input: "amplitude: swing\nx[0,1] = A",
    ).exit_code == 2
  })
}

test "about a point, a paper's / is refused, and not misread" with scenarios {
  input = "amplitude: initial\nabout: 1\nomega[1] = 1/2\n"
  with_tool(() => {
    expect run_command(`compare "x'' = 1/x^3 - 1/x^2 - eps/2x^4" -`, input: input)
      == refused("the equation, column 28: {unclear_factor}")
    expect run_command(`compare "x'' = 1/x^3 - 1/x^2 - eps/(2x^4)" -`, input: input).exit_code == 0
    expect run_command(`derive "x'' + x/(1 + x^2)^3/2 = 0" --about 0 --order 2`) == refused(
      "the equation, column 20: this `/` may or may not be part of the exponent, which has to be a whole number, so write `*` or more parentheses"
    )
  })
}

test "about a point, a / that leaves no doubt is read" with scenarios {
  equation = "x'' = 1/x^3 - 1/x^2 - eps/(2x^4) + eps/2 x^2 - eps (1 + x)^3/48"
  stdout = """
    {heading(equation, 3, initial_about, has_period: true)}
    about: 1
    A = -1/6

    omega[0] = 1
    omega^2[0] = 1
    period[0] = 1
    x[0,0] = 1

    omega[1] = -7/8
    omega^2[1] = -7/4
    period[1] = 7/8
    x[1,0] = -1/6

    omega[2] = 85/384
    omega^2[2] = 29/24
    period[2] = 209/384
    x[2,0] = -3/8
    x[2,1] = 3/8

    omega[3] = 42355/27648
    omega^2[3] = 4625/1728
    period[3] = -34543/27648
    x[3,0] = -109/144
    x[3,1] = 109/144

    """
  with_tool(() => {
    expect run_command("derive \"{equation}\" --about 1 --at -1/6 --order 3 --period")
      == CommandResult { stdout }
  })
}

test "without C, and in a number or a table, / still divides by just the next factor"
    with scenarios {
  input = "amplitude: initial\nabout: 0/2^3/4\nomega[2] = 3/2^2/2A^2\nx[1,1] = 2/2(A)\n"
  with_tool(() => {
    expect run_command(`derive "x'' + x + eps/2x^3 + eps/2^2/2(x) = 0" -n 1 --at 1/2^2/2`)
      == run_command(`derive "x'' + x + 1/2 eps x^3 + 1/8 eps x = 0" -n 1 --at 1/8`)
    expect run_command(`derive "x'' + x = 1" -n 1 --about 8/2^2/2`).exit_code == 0
    expect run_command(`compare "x'' + x + x^3 = 0" -`, input: input).exit_code == 0
  })
}

test "a table that's right for A = 0 is refused until it says so" with scenarios {
  command = `compare "x'' + x + eps x^3 = eps" -`
  input = "amplitude: initial\nomega[0] = 1\nomega[1] = 0\nx[1,0] = 1\n"
  with_tool(() => {
    expect run_command(command, input: input) == refused(unstated_value)
    expect run_command(command, input: "{input}A = 0").exit_code == 0
  })
}

test "0 A counts as using A" with scenarios {
  command = `compare "x'' + x + eps x^2 = 0" -`
  entries = "omega[1] = 0 A\nomega[2] = -5/12\n"
  stdout = """
    {heading("x'' + x + eps x^2 = 0", 2, initial)}

    line 3: omega[2]
      table:   -5/12
      derived: -5/12 A^2

    Compared 2 entries through eps^2: 1 wrong, first at line 3, omega[2].

    """
  with_tool(() => {
    expect run_command(command, input: "amplitude: initial\n{entries}")
      == CommandResult { exit_code: 1, stdout }
    expect run_command(command, input: "amplitude: initial\nA = 1\n{entries}")
      == refused("the table: line 3: the table gives A a value, so an entry has to be a number")
  })
}

const beyond_limit = "beyond the limit of 1000"

fn refused_order(line: Int, order: Int) -> CommandResult {
  refused("the table: line {line} has order {order}, {beyond_limit}; --order skips higher entries")
}

test "a miscopied order is refused at once" with scenarios {
  input = "amplitude: initial\nabout: 1\nperiod[20000000] = 1\n"
  with_tool(() => {
    expect run_command(`compare "x'' + x = 1 + eps x^2" -`, input: input)
      == refused_order(3, 20000000)
  })
}

test "derive refuses an order beyond 1000, after any other fault" with scenarios {
  order = each(1001, 4294967295)
  options = "-n {order} {each("", "--about 0")}"
  with_tool(() => {
    expect run_command("derive {duffing} {options}")
      == refused("--order: {order} is {beyond_limit}")
    expect run_command("derive {duffing} {options} --at 1/0") == refused("--at: division by zero")
    expect run_command(`derive "x'' - x = 0" ` + options).stderr.contains("has to oscillate")
  })
}

test "only the entries to compare count toward the limit on the order" with scenarios {
  command = "compare {duffing} -"
  short = "amplitude: initial\nomega[0] = 1\n{each("", "about: 0")}\n"
  input = "{short}x[1001,1] = 0\nx[6000,1] = 0\nomega[6000] = 0\n"
  with_tool(() => {
    expect run_command(command, input: input) == refused_order(5, 6000)
    expect run_command("{command} --order 6000", input: input) == refused_order(5, 6000)
    expect run_command("{command} --order 1001", input: input) == refused_order(4, 1001)
    expect run_command("{command} --order 1000", input: input).exit_code == 0
    expect run_command("{command} --order 5000", input: short) == run_command(command, input: short)
  })
}

test "compare reaches order 25 of a force of several terms, with a number for A" with scenarios {
  input = """
    amplitude: initial
    A = 1
    omega[0] = 1
    omega[1] = 11/16
    omega[2] = -14119/15360
    x[1,1] = 221/480
    x[2,1] = -1302941/3686400
    omega[25] = 115291505077704993376733710253662334018851468963998559800970129722934163287350267731/41712582969678045750644637281692549390515830784000000000000000000000000
    x[25,101] = -1755702867191/18910281958072970276600117700216144747791559710211029386158974900895744

    """
  stdout = """
    {heading("x'' + x + eps x^2 + eps x^3 + eps x^4 + eps x^5 = 0", 25, initial)}
    A = 1

    line 9: x[25,101]
      table:   -1755702867191/18910281958072970276600117700216144747791559710211029386158974900895744
      derived: 1755702867191/18910281958072970276600117700216144747791559710211029386158974900895744

    Compared 7 entries through eps^25: 1 wrong, first at line 9, x[25,101].
    Not in the table: 1,369 nonzero coefficients, first x[1,0] = -7/8.

    """
  with_tool(() => {
    expect run_command(`compare "x'' + x + eps (x^2 + x^3 + x^4 + x^5) = 0" -`, input: input)
      == CommandResult { exit_code: 1, stdout }
  })
}

test "a misspelled about: line is reported beside the advice to add one" with scenarios {
  input = "amplitude: swing\nabout 1\nx[0,0] = 1\n"
  with_tool(() => {
    expect run_command("compare {radius} -", input: input) == refused(
      "the equation, column 19: only a number can be a divisor, {advice_of_about}; also, the table: line 2, column 7: expected `:`"
    )
  })
}

test "a table's fault is reported where C might mend the equation, even with no advice to give one"
    with scenarios {
  input = "amplitude: initial\nx[0,0] = 1.0\nabout: 1\n"
  with_tool(() => {
    expect run_command(`compare "x'' = 1 - x^2" -`, input: input)
      == refused("the table: line 2, column 10: {decimal}")
  })
}

test "a constant force moves a motion that starts at 0, and shifts its period" with scenarios {
  command = `derive "x'' + x + eps/2x^3 = eps" --order 4 --at 0 --period`
  stdout = """
    {heading("x'' + x - eps + 1/2 eps x^3 = 0", 4, initial, has_period: true)}
    A = 0

    omega[0] = 1
    omega^2[0] = 1
    period[0] = 1

    omega[1] = 0
    omega^2[1] = 0
    period[1] = 0
    x[1,0] = 1
    x[1,1] = -1

    omega[2] = 0
    omega^2[2] = 0
    period[2] = 0

    omega[3] = 15/16
    omega^2[3] = 15/8
    period[3] = -15/16

    omega[4] = 0
    omega^2[4] = 0
    period[4] = 0
    x[4,0] = -5/4
    x[4,1] = 65/64
    x[4,2] = 1/4
    x[4,3] = -1/64

    """
  with_tool(() => { expect run_command(command) == CommandResult { stdout } })
}

test "about a point, parentheses let a / follow an exponent" with scenarios {
  command = `derive "x'' + x/((1 + x)^3)/2 + x/(1 + x)^2/(2) + 1/2 (x^2 + x^3) = 0" --about 0 --order 2 --amplitude fundamental`
  stdout = """
    {heading("x'' + x/((1 + x)^3)/2 + x/(1 + x)^2/(2) + 1/2 (x^2 + x^3) = 0", 2, fundamental_about)}
    about: 0

    omega[0] = 1
    omega^2[0] = 1

    omega[1] = 0
    omega^2[1] = 0
    x[1,1] = A

    omega[2] = 5/24 A^2
    omega^2[2] = 5/12 A^2
    x[2,0] = A^2
    x[2,2] = -1/3 A^2

    """
  with_tool(() => { expect run_command(command) == CommandResult { stdout } })
}

test "a period or a miscopied order that --order skips has no effect" with scenarios {
  input = "amplitude: initial\nx[0,1] = A\nx[1,3] = 1/128 A^3\nperiod[2] = 0\nx[2000,1] = 0\n"
  stdout = """
    {heading("x'' + 4 x + eps x^3 = 0", 1, initial, stiffness: "4")}

    Compared 2 entries through eps^1: no disagreement.
    Not compared: 2 entries of a higher order.
    Not in the table: 1 nonzero coefficient, first x[1,1] = -1/128 A^3.

    """
  with_tool(() => {
    expect run_command("compare {stiff} - --order 1", input: input) == CommandResult { stdout }
  })
}

test "other conventions are tried on a table of periods, with its number for A" with scenarios {
  contents = """
    amplitude: initial
    A = 1/2
    period[0] = 1
    period[1] = -3/32
    period[2] = 1451/12288
    period[6] = 3356657542483/66795331387392

    """
  stdout = """
    {heading("x'' + x + eps x^2 + eps x^3 = 0", 6, initial, has_period: true)}
    A = 1/2

    line 5: period[2]
      table:   1451/12288
      derived: 1067/12288

    line 6: period[6]
      table:   3356657542483/66795331387392
      derived: 544281093587/66795331387392

    Compared 4 entries through eps^6: 2 wrong, first at line 5, period[2].
    Not in the table: 3 nonzero coefficients, first period[3] = -47315/1179648.
    The stated convention may be mistaken: with `amplitude: swing`, 0 entries would be wrong.

    """
  with_tool(() => {
    write_file("periods.txt", contents)
    expect run_command(`compare "x'' + x + eps (x^2 + x^3) = 0" periods.txt`)
      == CommandResult { exit_code: 1, stdout }
  })
}

test "the perihelion's advance depends on the eccentricity" with scenarios {
  command = `derive "x'' + x = eps (1 + x)^2" --order 2 --amplitude fundamental --period`
  stdout = """
    {heading("x'' + x - eps - 2 eps x - eps x^2 = 0", 2, fundamental, has_period: true)}

    omega[0] = 1
    omega^2[0] = 1
    period[0] = 1
    x[0,1] = A

    omega[1] = -1
    omega^2[1] = -2
    period[1] = 1
    x[1,0] = 1 + 1/2 A^2
    x[1,2] = -1/6 A^2

    omega[2] = -3/2 - 5/12 A^2
    omega^2[2] = -2 - 5/6 A^2
    period[2] = 5/2 + 5/12 A^2
    x[2,0] = 2 + A^2
    x[2,2] = -1/3 A^2
    x[2,3] = 1/48 A^3

    """
  with_tool(() => { expect run_command(command) == CommandResult { stdout } })
}
