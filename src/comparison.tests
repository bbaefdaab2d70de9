import ./coefficients { Amplitude }
import ./convention { Convention }
import ./fraction { ratio }

const duffing = "x'' + x + eps x^3 = 0"

fn compared(lines: [Text], order: u32? = none) -> Comparison {
  compare(oscillator.parse(duffing), existing.parse(lines.join("\n")), order)
}

fn wrong_lines(lines: [Text]) -> List<Int> { compared(lines).wrong.map(entry => entry.line) }

test "the same entry is right or wrong by the convention that's stated" {
  expect wrong_lines(["amplitude: fundamental", "omega[2] = -15/256 A^4"]) == []
  expect wrong_lines(["amplitude: initial", "omega[2] = -15/256 A^4"]) == [2]
}

test "values are compared, and not how they're written" {
  expect wrong_lines(["amplitude: initial", "x[2,3] = -24 A^5/2^10", "x[2,2] = 0"]) == []
}

test "a wrong sign, a wrong power of A and a term that shouldn't exist are all wrong" {
  entry = each("x[1,3] = -1/32 A^3", "x[1,3] = 1/32 A^2", "x[1,9] = A", "x[1,3] = 0")
  expect wrong_lines(["amplitude: initial", entry, "x[0,1] = A"]) == [2]
}

test "the first disagreement is the earliest in the derivation, wherever it's listed" {
  lines: List<Text> = [
    "x[10,1] = A", "x[2,5] = A", "x[2,0] = A", "omega^2[2] = A", "omega[2] = A", "x[1,3] = A",
  ]
  expect wrong_lines(lines + ["amplitude: initial"]) == [6, 5, 4, 3, 2, 1]
}

test "bare fractions are compared only once A has a value" {
  expect compared(["amplitude: initial", "omega[1] = 3/8"]) fails Problem.unstated_value
  expect wrong_lines(["amplitude: initial", "omega[1] = 3/8", "A = 1"]) == []
  expect wrong_lines(["amplitude: initial", "omega[1] = 3/8", "A = 2"]) == [2]
  expect wrong_lines(["amplitude: initial", "omega[0] = 2"]) == [2]
  expect compared(["amplitude: initial", "x[1,3] = 0"]) fails Problem.unstated_value
  expect compared(["amplitude: initial", "omega[0] = 1", "x[1,3] = 0"], 0).wrong.is_empty()
}

test "a bare 0 that is right for some value of A isn't marked wrong" {
  // omega[1] is 3/2 - 3/2 A^2.
  entered = oscillator.parse("x'' + x + eps (3 x - 4 x^3) = 0")
  bare = "amplitude: initial\nomega[0] = 1\nomega[1] = 0"
  expect compare(entered, existing.parse("{bare}\nA = 1"), none).wrong.is_empty()
  expect compare(entered, existing.parse(bare), none) fails Problem.unstated_value
}

test "a right entry is never marked wrong because its table leaves out the value of A" {
  force = "{each(-3, 0, 1)} + {each(-3, 0, 3)} x + {each(0, 3)} x^2 + {each(-4, 0, 1)} x^3"
  entered = oscillator.parse("x'' + x + eps ({force}) = 0")
  convention = each(Convention.all)
  value = each(ratio(0, 1), ratio(1, 1), ratio(2, 1), ratio(-1, 2))
  right = coefficients.derive(entered, Amplitude { convention, value }, :relative, 2)

  // The labels come from the series in A, so they include the entries that vanish at this value.
  for label, _ in coefficients.derive(entered, Amplitude { convention }, :relative, 2).values {
    theirs = existing.parse("amplitude: {convention.name}\n{label} = {right.get(label)}")
    result = compare(entered, theirs, none) catch :unstated_value { continue }
    expect result.wrong.is_empty()
  }
}

test "a table uses A just if A is written in the value of some entry, compared or not" {
  (spelling, uses_amplitude) = each(
    ("0", false),
    ("0 # A", false),
    ("A", true),
    ("0 A", true),
    ("A - A", true),
    ("A^0", true),
    ("(A + 1)^2 - A (A + 2)", true),
    ("0/(A - A + 1)", true),
  )
  lines: List<Text> = [
    "amplitude: initial  # A is x at tau = 0",
    "omega[1] = 3/8",
    "x[{each(1, 2)},2] = {spelling}",
  ]
  if uses_amplitude {
    expect compared(lines, 1).wrong[0].line == 2
    expect compared(lines + ["A = 1"], 1) fails existing.Problem.fixed_amplitude(3)
  } else {
    expect compared(lines, 1) fails Problem.unstated_value
    expect compared(lines + ["A = 1"], 1).wrong.is_empty()
  }
}

type Small = Int where 1 <= it <= 4

test "a frequency is judged only in the units that its table states" (
  top: Small,
  bottom: Small,
  convention: Convention,
  is_absolute: Bool,
  picks: List<u8>,
) {
  // These are the same motion but for its speed, which `frequency` multiplies.
  frequency = ratio(top, bottom)
  force = "x + eps (1 + x)^3"
  unhurried = coefficients.derive(
    oscillator.parse("x'' + {force} = 0"),
    Amplitude { convention },
    :relative,
    3,
  )
  entered = oscillator.parse("{bottom}^2 x'' + {top}^2 ({force}) = 0")

  spoiled = Set.of(picks.map(pick => Int(pick) % unhurried.values.size))
  var lines = List<Text>()
  for label, value in unhurried.values {
    factor = match label.quantity {
      :omega if is_absolute => "({frequency})"
      :omega_squared if is_absolute => "({frequency})^2"
      else => "1"
    }

    slip = if spoiled.has(lines.size) { " + A/10^40" } else { "" }
    lines.push("{label} = {factor} * ({value}){slip}")
  }

  lines.push("amplitude: {convention.name}")
  slips = spoiled.keys().sorted().map(index => index + 1)
  unstated = existing.parse(lines.join("\n"))
  if top == bottom {
    expect compare(entered, unstated, none).wrong.map(entry => entry.line) == slips
  } else {
    expect compare(entered, unstated, none) fails Problem.unstated_units
  }

  lines.push("frequency: {if is_absolute { "absolute" } else { "relative" }}")
  result = compare(entered, existing.parse(lines.join("\n")), none)
  expect result.wrong.map(entry => entry.line) == slips
}

test "entries beyond the order are skipped" {
  lines: List<Text> = ["amplitude: initial", "omega[1] = 3/8 A^2", "omega[4000000000] = A"]
  result = compared(lines, 3)
  expect result.wrong.is_empty() and result.compared == 1 and result.skipped == 1
  expect compared(lines, 0) fails Problem.nothing_to_compare
}

test "exactly the entries that were spoiled are found" (
  convention: Convention,
  has_period: Bool,
  picks: List<u8>,
) {
  derived = coefficients.derive(
    oscillator.parse(duffing),
    Amplitude { convention },
    :relative,
    4,
    has_period,
  )
  spoiled = Set.of(picks.map(pick => Int(pick) % derived.values.size))
  var lines = List<Text>()
  for label, value in derived.values {
    lines.push("{label} = {value}" + if spoiled.has(lines.size) { " + A/10^40" } else { "" })
  }

  lines.push("amplitude: {convention.name}")
  expect wrong_lines(lines) == spoiled.keys().sorted().map(index => index + 1)
}

fn alternatives(lines: [Text]) -> List<Alternative> {
  compared(lines).alternatives(existing.parse(lines.join("\n")))
}

fn omissions(lines: [Text]) -> List<Text> {
  compared(lines).omissions(existing.parse(lines.join("\n"))).map(label => "{label}")
}

test "another convention is suggested only if it fits better" {
  stated = "amplitude: initial"
  fundamental = "omega[2] = -15/256 A^4"
  expect alternatives([stated, fundamental, "x[3,7] = A"])
    == [Alternative { convention: :fundamental, wrong: 1 }]
  expect alternatives([stated, fundamental, "x[1,1] = -1/32 A^3"]) == []
  expect alternatives([stated, "omega[2] = -12/256 A^4"]) == []
  expect alternatives([stated, "omega[2] = -21/256 A^4"]) == []
}

test "an early slip doesn't hide a convention that fits better" {
  slip = "omega[1] = 3/7 A^2"
  fundamental: List<Text> = ["omega[2] = -15/256 A^4", "x[2,3] = -21/1024 A^5"]
  expect alternatives(fundamental + ["amplitude: initial", slip])
    == [Alternative { convention: :fundamental, wrong: 1 }]
}

test "the conventions that are suggested are just those that would leave fewer entries wrong" (
  stated: Convention,
  used: Convention,
  has_period: Bool,
  copied: List<(u8, Bool)>,
) {
  entered = oscillator.parse("x'' + x + eps (x^2 + x^3) = 0")
  rows = coefficients.derive(
    entered,
    Amplitude { convention: used },
    :relative,
    4,
    has_period,
  ).values.entry_list()
  var text = "x[0,1] = A\n"
  for index, has_slip in Map.of(copied, ((pick, has_slip)) => (Int(pick) % rows.size, has_slip)) {
    row = rows[index]
    if row.key.order == 0 { continue }
    text.add("{row.key} = {row.value}{if has_slip { " + A" } else { "" }}\n")
  }

  // This is what its maintainer would see on changing the table's first line.
  tables = Convention.all.map(convention => existing.parse("amplitude: {convention.name}\n{text}"))
  outcomes = tables.map(theirs => Alternative {
    convention: theirs.amplitude.convention,
    wrong: compare(entered, theirs, none).wrong.size,
  })

  theirs = tables[Int(stated)]
  result = compare(entered, theirs, none)
  expect result.alternatives(theirs) == outcomes.filter(each => each.wrong < result.wrong.size)
}

test "a dropped row is pointed out, but not a series or an order that the table doesn't cover" {
  stated = "amplitude: initial"
  expect omissions([stated, "omega[1] = A", "omega[3] = A"]) == ["omega[2]"]
  expect omissions([stated, "omega[3] = A", "x[1,3] = A"]) == ["x[1,1]"]
  expect omissions([stated, "omega[2] = A", "omega[3] = A"]) == []
}

test "a wrong period comes after the frequency of its order, and before x" {
  lines: List<Text> = [
    "omega[2] = A", "x[1,0] = A", "period[1] = A", "omega^2[1] = A", "omega[1] = A",
  ]
  expect wrong_lines(lines + ["amplitude: initial"]) == [5, 4, 3, 2, 1]
}

test "bare periods are compared only once A has a value" {
  expect compared(["amplitude: initial", "period[1] = -3/8"]) fails Problem.unstated_value
  expect wrong_lines(["amplitude: initial", "period[1] = -3/8", "A = 1"]) == []
}

test "a period is judged only where it's known to be in units of the linear one" {
  (stiffness, units) = (each(1, 2, 4), each("", "frequency: relative", "frequency: absolute"))
  entered = oscillator.parse("x'' + {stiffness} (x + eps x^3) = 0")
  theirs =
    existing.parse("x[0,1] = A\nperiod[1] = -3/8 A^2\nperiod[2] = 0\namplitude: initial\n{units}")
  if stiffness == 1 or units == "frequency: relative" {
    expect compare(entered, theirs, none).wrong.map(entry => entry.line) == [3]
  } else {
    expect compare(entered, theirs, none) fails Problem.period_units
  }

  skipping = compare(entered, theirs, 0)
  expect skipping.skipped == 2 and not skipping.derived.heading().contains("period")
}
