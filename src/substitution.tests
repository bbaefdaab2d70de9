import scan
import ./cosines { by_harmonic }
import ./formula

type Order = u32 where 1 <= it <= 3
type Power = Int where 0 <= it <= 5
type Positive = Int where 1 <= it <= 9
data Force { top: i8, bottom: Positive, order: Order, power: Power }

const mixed = "2 x'' + 3 x + eps (1 + x^2) - eps^2 x^3 = 0"

test "any oscillator's series passes" (
  mass: Positive,
  spring: Positive,
  forces: [Force; 3],
  convention: Convention,
) {
  terms = forces.map(f => "{f.top}/{f.bottom} eps^{f.order} x^{f.power}").join(" + ")
  entered = oscillator.parse("{mass} x'' + {spring} x = {terms}")
  expect is_solution(lindstedt.solve(entered, convention, 4), entered, 4)
}

test "any one wrong coefficient is caught" {
  entered = oscillator.parse(mixed)
  var solution = lindstedt.solve(entered, each(Convention.all), 3)
  edit series = match each(0..3) {
    0 => solution.x
    1 => solution.omega
    else => solution.omega_squared
  }

  n = each(0..4)
  series[n] = series[n].add(cosines.single(ratio(1, 1000), Mode { harmonic: each(0..4), power: 1 }))
  expect not is_solution(solution, entered, 3)
}

test "a series under another convention is caught" {
  entered = oscillator.parse(mixed)
  (used, stated) = (each(Convention.all), each(Convention.all))
  relabeled = Solution { ..lindstedt.solve(entered, used, 3), convention: stated }
  expect is_solution(relabeled, entered, 3) == (used == stated)
}

test "a series that is too short, or solves another equation, is caught" {
  entered = oscillator.parse(mixed)
  solution = solve_and_check(entered, :initial, 2)
  expect not is_solution(solution, entered, 3)
  expect not is_solution(solution, oscillator.parse("{mixed} + eps^2 x"), 2)
  expect is_solution(solution, oscillator.parse("{mixed} + eps^3 x"), 2)
}

// Substitutes x = 1 + eps A cos(tau) and x'' = eps, through eps^2.
fn substituted(text: Str) -> Text {
  (zero, one) = (cosines.zero(), cosines.constant(whole(1)))
  x: List<Cosines> = [one, cosines.single(whole(1), Mode { harmonic: 1, power: 1 }), zero]
  var input = scan.new(text)
  value = formula.read_expression(edit input, [:acceleration, :x, :eps])
  substitute(value, Motion { x, acceleration: [zero, one, zero] })
    .map(order => by_harmonic(order))
    .join("; ")
}

expect substituted("1/x") == "0: 1; 1: -A; 0: 1/2 A^2, 2: 1/2 A^2"
expect substituted("(2/x)^2 - 4/x^2") == "; ; "
expect substituted("x/(x - 3 + eps)*(x - 3 + eps)") == substituted("x")
expect substituted("x x'' + x''^2") == "; 0: 1; 0: 1, 1: A"

type Small = Int where -3 <= it <= 3
type Low = u32 where it <= 3

test "any series about a point passes, and a higher order changes none of it" (
  center: Small,
  stiffness: Positive,
  numbers: [Small; 5],
  convention: Convention,
  order: Low,
) {
  [a, b, c, d, e] = numbers
  u = "(x - {center}/2)"
  force =
    "({stiffness} {u} + {a} eps + {b} {u}^2)/(1 + {c} {u} + {d} eps) + {e} eps (x/(1 + x^2))^2"
  entered = oscillator.parse("2 x'' + {force} = 0", ratio(center, 2))
  (low, high) =
    (lindstedt.solve(entered, convention, order), lindstedt.solve(entered, convention, 4))
  expect is_solution(low, entered, order) and is_solution(high, entered, 4)
  for n in 0..=order {
    expect low.x[n].has_same_value(high.x[n]) and low.omega[n].has_same_value(high.omega[n])
  }
}

const orbit = "x'' = 2/x^3 - 1/x^2 - eps/x^4"

test "about a point, any one wrong coefficient of x is caught" {
  entered = oscillator.parse(orbit, whole(2))
  var solution = lindstedt.solve(entered, each(Convention.all), 2)
  slip = cosines.single(ratio(1, 1000), Mode { harmonic: each(0..4), power: each(0, 1) })
  n = each(0..3)
  solution.x[n] = solution.x[n].add(slip)
  expect not is_solution(solution, entered, 2)
}

test "about a point, a wrong last omega is caught, even with a square to match" {
  (entered, order) = (oscillator.parse(orbit, whole(2)), each<u32>(1, 2, 3))
  var solution = lindstedt.solve(entered, each(Convention.all), order)
  solution.omega[order] = solution.omega[order].add(cosines.constant(ratio(1, 1000)))
  solution.omega_squared = product(solution.omega, solution.omega)
  expect not is_solution(solution, entered, order)
}

test "a series about another rest point, or with another convention, is caught" {
  wells = "x'' - x + x^3 = 0"
  entered = oscillator.parse(wells, whole(1))
  solution = solve_and_check(entered, :initial, 3)
  expect not is_solution(solution, oscillator.parse(wells, whole(-1)), 3)
  expect not is_solution(
    Solution { ..solution, convention: each(:swing, :fundamental) },
    entered,
    3,
  )
}

// Each of these has a number for A. In the last three, the motion starts at its own rest point.
fn each_with_number() -> (Oscillator, Fraction) {
  (plain, about) = (oscillator.parse(mixed), oscillator.parse(orbit, whole(2)))
  still = oscillator.parse("x'' + x + eps (x + x^2) = 0")
  each(
    (plain, whole(1)),
    (about, whole(1)),
    (plain, whole(0)),
    (about, ratio(-1, 2)),
    (still, whole(0)),
  )
}

test "with a number for A, a wrong omega is caught, even where nothing moves" {
  (entered, number) = each_with_number()
  var solution = solve_and_check(entered, :initial, 4, number)
  expect solution.form is not :general

  n = each(1..=4)
  solution.omega[n] = solution.omega[n].add(cosines.constant(ratio(1, 1000)))
  solution.omega_squared = product(solution.omega, solution.omega)
  expect not is_solution(solution, entered, 4)
}

test "a series for another number is caught" {
  (entered, number) = each_with_number()
  solution = solve_and_check(entered, :initial, 4, number)
  form = each(Form.general, Form.fixed(whole(2)), Form.near(whole(2)))
  expect not is_solution(Solution { ..solution, form }, entered, 4)
}

test "a series that doesn't move is caught, since it would pass with any omega" {
  (zero, one) = (cosines.zero(), cosines.constant(whole(1)))
  still = Solution {
    convention: :initial,
    form: :fixed(whole(0)),
    omega: [one, zero],
    omega_squared: [one, zero],
    x: [zero, zero],
  }

  expect not is_solution(still, oscillator.parse("x'' + x + eps x = 0"), 1)
}

test "any equation that's accepted is nearly linear" {
  expect is_nearly_linear(
    each(
      oscillator.parse(mixed),
      oscillator.parse("-x = x''"),
      oscillator.parse(orbit, whole(2)),
      oscillator.parse("2 x'' + x''/x = (x'' + 1)/x - 1 + eps", whole(1)),
      oscillator.parse("(3 x x'' - 1)/x + 1 = 0", whole(1)),
    )
  )
}
