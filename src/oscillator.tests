import ./fraction { ratio }

test "the mass and the stiffness are divided out" {
  oscillator = parse("2 x'' = -3 x + eps^2 x^5")
  expect oscillator.title == "2 x'' + 3 x - eps^2 x^5 = 0"
  expect oscillator.stiffness == ratio(3, 2)
  expect oscillator.perturbations(2)
    == [Perturbation { coefficient: ratio(-1, 3), order: 2, power: 5 }]
}

expect parse("-x = x''").stiffness == ratio(1, 1)
expect parse("-18 x'' = 8 x").linear_frequency == ratio(2, 3)
expect parse("x'' + 2 x = 0").linear_frequency is none
expect parse("x'' + x = eps (1 + x)^2").perturbations(1).size == 3

expect parse("x + eps x^3 = 0") fails Problem.no_acceleration
expect parse("x'' + x = x''") fails Problem.no_acceleration
expect parse("(1 + eps) x'' + x = 0") fails Problem.varying_mass
expect parse("x''^2 + x = 0") fails Problem.varying_mass
expect parse("x'' + eps x^3 = 0") fails Problem.no_oscillation
expect parse("x'' - x + eps x^3 = 0") fails Problem.no_oscillation
expect parse("x'' + x + x^3 = 0") fails Problem.not_small
expect parse("x'' + x = 1") fails Problem.not_small
expect parse("x'' + x + eps x^3") fails scan.ParseError { column: 18, .. }
expect parse("x'' + x + eps x' = 0") fails scan.ParseError { column: 15, .. }
expect parse("x'' + x + eps A = 0") fails scan.ParseError { column: 15, .. }
expect parse("x'' + x = 0 = 0") fails scan.ParseError { column: 13, .. }

fn about(text: Str, center: Int) -> Oscillator { parse(text, whole(center)) }

test "a force is shifted, expanded and renumbered" {
  // With x = 2 + eps y, this is y'' + 1/8 (y + 1/2 - eps y - 3/2 eps y^2 + ...) = 0.
  oscillator = about(" x''  = 2/x^3 - 1/x^2\r\n\t-\u{c}eps/x^4 ", 2)
  expect oscillator.title == "x'' = 2/x^3 - 1/x^2 - eps/x^4"
  expect oscillator.stiffness == ratio(1, 8) and oscillator.rest_point == ratio(-1, 2)
  expect oscillator.perturbations(1).sorted_by(term => term.power) == [
    Perturbation { coefficient: ratio(1, 2), order: 0, power: 0 },
    Perturbation { coefficient: ratio(-1, 1), order: 1, power: 1 },
    Perturbation { coefficient: ratio(-3, 2), order: 1, power: 2 },
  ]
}

expect about("x'' = 4/x^3 - 1/x^2", 4).linear_frequency == ratio(1, 8)
expect about("x'' - x + x^3 = 0", -1).stiffness == whole(2)
expect about("x'' = 1/x^4294967295 - 1/x^4294967294", 1).stiffness == whole(1)

test "about a point, x'' may be anywhere, so long as it ends up times a number" {
  text = each(
    "2 x'' = 1/x - 1",
    "1/x - 1 = 2 x''",
    "3 x'' + 1 = x'' + 1/x",
    "(4 x'' - 2/x + 2)/2 = 0",
    "(2 x x'' - 1)/x + 1 = 0",
    "2 x'' + x''/x = (x'' + 1)/x - 1",
  )
  expect about(text, 1).stiffness == ratio(1, 2)
}

test "about a point, x'' still can't be multiplied by a variable, however high its order" {
  term = each(
    "x x''",
    "x''/x",
    "x''/(1 + eps^99)",
    "x'' (1 + (x - 1)^9)",
    "x'' + (x''/x)^2",
    "x'' + x''^2",
  )
  expect about("{term} = 1/x - 1", 1) fails Problem.varying_mass
}

expect about("x''/x = x''/x + 1 - x", 1) fails Problem.no_acceleration
expect about("1/x = 1", 1) fails Problem.no_acceleration
expect about("(x''/x^65536)^65536 = 1 - x", 1) fails Problem.large_exponent

test "a zero divisor is refused first, then a force at the point, and then one that doesn't pull" {
  expect about("x'' = 1 + x + eps/(x - 2)", 2) fails scan.ParseError { column: 19, .. }
  expect about("x'' + x = eps^2/eps", 0) fails scan.ParseError { column: 17, .. }
  expect about("x''/0 + x = 0", 0) fails scan.ParseError { column: 5, .. }
  expect about("x'' = 1 + x + eps/(x - 2)", 1) fails Problem.not_at_rest
  expect about("x'' = 1 + x + eps/(x - 2)", -1) fails Problem.no_pull
  expect about(
    each("x'' + x^3 = 0", "x'' + eps x = 0", "x'' = 0", "-x'' + x = 0"),
    0,
  ) fails Problem.no_pull
}
