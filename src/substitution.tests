import scan
import ./formula

type Order = u32 where 1 <= it <= 3
type Power = Int where 0 <= it <= 5
type Positive = Int where 1 <= it <= 9
data Force { top: i8, bottom: Positive, order: Order, power: Power }

const mixed = "2 x'' + 3 x + eps (1 + x^2) - eps^2 x^3 = 0"

test "any oscillator's series passes" (
  mass: Positive,
  spring: Positive,
  forces: [Force; 3],
  convention: Convention,
) {
  terms = forces.map(f => "{f.top}/{f.bottom} eps^{f.order} x^{f.power}").join(" + ")
  entered = oscillator.parse("{mass} x'' + {spring} x = {terms}")
  expect is_solution(lindstedt.solve(entered, convention, 4), entered, 4)
}

test "any one wrong coefficient is caught" {
  entered = oscillator.parse(mixed)
  var solution = lindstedt.solve(entered, each(Convention.all), 3)
  edit series = match each(0..3) {
    0 => solution.x
    1 => solution.omega
    else => solution.omega_squared
  }

  n = each(0..4)
  series[n] = series[n].add(cosines.single(ratio(1, 1000), Mode { harmonic: each(0..4), power: 1 }))
  expect not is_solution(solution, entered, 3)
}

test "a series under another convention is caught" {
  entered = oscillator.parse(mixed)
  (used, stated) = (each(Convention.all), each(Convention.all))
  relabeled = Solution { ..lindstedt.solve(entered, used, 3), convention: stated }
  expect is_solution(relabeled, entered, 3) == (used == stated)
}

test "a series that is too short, or solves another equation, is caught" {
  entered = oscillator.parse(mixed)
  solution = solve_and_check(entered, :initial, 2)
  expect not is_solution(solution, entered, 3)
  expect not is_solution(solution, oscillator.parse("{mixed} + eps^2 x"), 2)
  expect is_solution(solution, oscillator.parse("{mixed} + eps^3 x"), 2)
}

// Substitutes x = 1 + eps A cos(tau) and x'' = eps, through eps^2.
fn substituted(text: Str) -> Text {
  (zero, one) = (cosines.zero(), cosines.constant(whole(1)))
  x: List<Cosines> = [one, cosines.single(whole(1), Mode { harmonic: 1, power: 1 }), zero]
  var input = scan.new(text)
  value = formula.read_expression(edit input, [:acceleration, :x, :eps])
  substitute(value, Motion { x, acceleration: [zero, one, zero] })
    .map(order => order.harmonics().map(k => "{k}: {order.polynomial(k)}").join(", "))
    .join("; ")
}

expect substituted("1/x") == "0: 1; 1: -A; 0: 1/2 A^2, 2: 1/2 A^2"
expect substituted("(2/x)^2 - 4/x^2") == "; ; "
expect substituted("x/(x - 3 + eps)*(x - 3 + eps)") == substituted("x")
expect substituted("x x'' + x''^2") == "; 0: 1; 0: 1, 1: A"
