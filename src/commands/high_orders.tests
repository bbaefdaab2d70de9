// The warning of a high order, and the limit on it.
import server/scenarios { CommandResult, run_command }
import ../main { duffing, heading, initial, refused, stiff, with_tool }

type NearLimit = u32 where 24 <= it <= 27
type NearLimits = List<NearLimit> where 1 <= it.size <= 4

const beyond_limit = "beyond the limit of 1000"

fn refused_order(line: Int, order: Int) -> CommandResult {
  refused("the table: line {line} has order {order}, {beyond_limit}; --order skips higher entries")
}

test "an order above 25 is pointed out unless --order is given, and the report is the same" (
  orders: NearLimits,
  has_slip: Bool,
) with scenarios {
  // This series is quick to derive, and its x has nothing beyond order 0.
  command = `compare "x'' + x + eps x = 0" -`
  var input = "amplitude: initial\nomega[0] = {if has_slip { 2 } else { 1 }}\n"
  var highest: u32 = 0, line = 0
  for index, order in orders {
    input.add("x[{order},{9 - index}] = 0\n")
    if order > highest { (highest, line) = (order, index + 3) }
  }

  warning = "lindstedt: the table: line {line} has order {highest}, which may take a long time to derive; --order skips higher entries\n"
  with_tool(() => {
    quiet = run_command("{command} --order 27", input: input)
    expect quiet.stderr == "" and quiet.exit_code == if has_slip { 1 } else { 0 }
    expect run_command(command, input: input)
      == CommandResult { ..quiet, stderr: if highest > 25 { warning } else { "" } }
  })
}

test "the warning of a high order stays out of the report" with scenarios {
  input = "amplitude: initial\nfrequency: absolute\nomega^2[30] = 0\n"
  stdout = """
    {heading("x'' + x + eps x = 0", 30, initial)}

    Compared 1 entry through eps^30: no disagreement.

    """
  with_tool(() => {
    result = run_command(`compare "x'' + x + eps x = 0" -`, input: input)
    expect result.exit_code == 0 and result.stdout == stdout and result.stderr.contains("--order")
  })
}

test "a table is refused for its units at once, however high its order" with scenarios {
  input = "amplitude: initial\nomega[2000] = A\n{each("", "frequency: absolute")}"
  with_tool(() => {
    result = run_command(`compare "x'' + 2 x + eps x^3 = 0" -`, input: input)
    expect result.exit_code == 2 and result.stderr.lines().size == 1
    expect result.stderr.contains("`frequency: absolute`")
  })
}

test "a miscopied order is refused at once" with scenarios {
  input = "amplitude: initial\nabout: 1\nperiod[20000000] = 1\n"
  with_tool(() => {
    expect run_command(`compare "x'' + x = 1 + eps x^2" -`, input: input)
      == refused_order(3, 20000000)
  })
}

test "derive refuses an order beyond 1000, after any other fault" with scenarios {
  order = each(1001, 4294967295)
  options = "-n {order} {each("", "--about 0")}"
  with_tool(() => {
    expect run_command("derive {duffing} {options}")
      == refused("--order: {order} is {beyond_limit}")
    expect run_command("derive {duffing} {options} --at 1/0") == refused("--at: division by zero")
    expect run_command(`derive "x'' - x = 0" ` + options).stderr.contains("has to oscillate")
  })
}

test "only the entries to compare count toward the limit on the order" with scenarios {
  command = "compare {duffing} -"
  short = "amplitude: initial\nomega[0] = 1\n{each("", "about: 0")}\n"
  input = "{short}x[1001,1] = 0\nx[6000,1] = 0\nomega[6000] = 0\n"
  with_tool(() => {
    expect run_command(command, input: input) == refused_order(5, 6000)
    expect run_command("{command} --order 6000", input: input) == refused_order(5, 6000)
    expect run_command("{command} --order 1001", input: input) == refused_order(4, 1001)
    expect run_command("{command} --order 1000", input: input).exit_code == 0
    expect run_command("{command} --order 5000", input: short) == run_command(command, input: short)
  })
}

test "a period or a miscopied order that --order skips has no effect" with scenarios {
  input = "amplitude: initial\nx[0,1] = A\nx[1,3] = 1/128 A^3\nperiod[2] = 0\nx[2000,1] = 0\n"
  stdout = """
    {heading("x'' + 4 x + eps x^3 = 0", 1, initial, stiffness: "4")}

    Compared 2 entries through eps^1: no disagreement.
    Not compared: 2 entries of a higher order.
    Not in the table: 1 nonzero coefficient, first x[1,1] = -1/128 A^3.

    """
  with_tool(() => {
    expect run_command("compare {stiff} - --order 1", input: input) == CommandResult { stdout }
  })
}
