import ./fraction { ratio }

test "the mass and the stiffness are divided out" {
  oscillator = parse("2 x'' = -3 x + eps^2 x^5")
  expect oscillator.title == "2 x'' + 3 x - eps^2 x^5 = 0"
  expect oscillator.stiffness == ratio(3, 2)
  expect oscillator.perturbations
    == [Perturbation { coefficient: ratio(-1, 3), order: 2, power: 5 }]
}

expect parse("-x = x''").stiffness == ratio(1, 1)
expect parse("-18 x'' = 8 x").linear_frequency == ratio(2, 3)
expect parse("x'' + 2 x = 0").linear_frequency is none
expect parse("x'' + x = eps (1 + x)^2").perturbations.size == 3

expect parse("x + eps x^3 = 0") fails Problem.no_acceleration
expect parse("x'' + x = x''") fails Problem.no_acceleration
expect parse("(1 + eps) x'' + x = 0") fails Problem.varying_mass
expect parse("x''^2 + x = 0") fails Problem.varying_mass
expect parse("x'' + eps x^3 = 0") fails Problem.no_oscillation
expect parse("x'' - x + eps x^3 = 0") fails Problem.no_oscillation
expect parse("x'' + x + x^3 = 0") fails Problem.not_small
expect parse("x'' + x = 1") fails Problem.not_small
expect parse("x'' + x + eps x^3") fails scan.ParseError { column: 18, .. }
expect parse("x'' + x + eps x' = 0") fails scan.ParseError { column: 15, .. }
expect parse("x'' + x + eps A = 0") fails scan.ParseError { column: 15, .. }
expect parse("x'' + x = 0 = 0") fails scan.ParseError { column: 13, .. }
