// The expected values are the textbook ones, or come from a closed form that the test names.
import ./cosines { by_harmonic }

const duffing = "x'' + x + eps x^3 = 0"

fn solved(equation: Str, convention: Convention, order: u32) -> Solution {
  solve(oscillator.parse(equation), convention, order)
}

fn shown(series: [Cosines]) -> Text {
  series.map(each => "{each.at_start().polynomial(0)}").join(", ")
}

test "Duffing's oscillator, released from x = A" {
  solution = solved(duffing, :initial, 4)
  expect shown(solution.omega) == "1, 3/8 A^2, -21/256 A^4, 81/2048 A^6, -6549/262144 A^8"
  expect by_harmonic(solution.x[1]) == "1: -1/32 A^3, 3: 1/32 A^3"
  expect by_harmonic(solution.x[2]) == "1: 23/1024 A^5, 3: -3/128 A^5, 5: 1/1024 A^5"
}

test "Duffing's oscillator, with A as its fundamental" {
  solution = solved(duffing, :fundamental, 2)
  expect shown(solution.omega) == "1, 3/8 A^2, -15/256 A^4"
  expect shown(solution.omega_squared) == "1, 3/4 A^2, 3/128 A^4"
  expect by_harmonic(solution.x[2]) == "3: -21/1024 A^5, 5: 1/1024 A^5"
}

test "a quadratic force moves the center" {
  solution = solved("x'' + x + eps x^2 = 0", :initial, 3)

  // omega is 1 - 5/12 eps^2 a^2, where the fundamental a is A + eps A^2 / 3.
  expect shown(solution.omega) == "1, 0, -5/12 A^2, -5/18 A^3"
  expect by_harmonic(solution.x[1]) == "0: -1/2 A^2, 1: 1/3 A^2, 2: 1/6 A^2"
}

test "a pendulum" {
  solution = solved("x'' + x - eps x^3/6 + eps^2 x^5/120 - eps^3 x^7/5040 = 0", :initial, 3)
  expect shown(solution.omega) == "1, -1/16 A^2, 1/3072 A^4, -23/737280 A^6"
}

test "a stiffer spring has omega = sqrt(1 + eps)" {
  solution = solved("x'' + 4 x + 4 eps x = 0", each(Convention.all), 4)
  expect shown(solution.omega) == "1, 1/2, -1/8, 1/16, -5/128"
  expect solution.x[1..].all(x => x.is_zero())
}

test "a constant force gives x = eps + (A - eps) cos(tau)" {
  expect by_harmonic(solved("x'' + x = eps", :initial, 2).x[1]) == "0: 1, 1: -1"
  expect by_harmonic(solved("x'' + x = eps", each(:swing, :fundamental), 2).x[1]) == "0: 1"
}

test "a number is put in early only where that saves time" {
  mixed = oscillator.parse("x'' + x + eps (x^2 + x^3) = 0")
  (convention, short, long) = (each(Convention.all), ratio(7, 10), ratio(7, 10).pow(1000))
  expect solve(mixed, convention, 8, short).form == :fixed(short)
  expect solve(mixed, convention, 8, whole(0)).form == :near(whole(0))
  expect solve(mixed, convention, 8, long).form is :general
  expect solve(oscillator.parse(duffing), convention, 8, short).form is :general
}

test "the number that starts a motion at rest depends on the convention" {
  // The constant force moves the center by 2 eps, which only `initial` counts.
  entered = oscillator.parse("x'' + x = 3 + eps (x^2 - 7)", whole(3))
  (convention, number) = (each(Convention.all), each(0, 2))
  expect (solve(entered, convention, 2, whole(number)).form is :near(_))
    == (number == if convention is :initial { 2 } else { 0 })
}

test "order 0 is the linear oscillator" {
  solution = solved(duffing, each(Convention.all), 0)
  expect shown(solution.omega) == "1" and solution.x.map(x => by_harmonic(x)) == ["1: A"]
}

fn solved_about(equation: Str, center: Int, convention: Convention, order: u32) -> Solution {
  solve(oscillator.parse(equation, whole(center)), convention, order)
}

test "an orbit keeps Kepler's third law" {
  // Its semimajor axis is 1/(1 - e^2), and half the swing is e/(1 - e^2). So with s for that, the
  // axis is 1 + s^2 - s^4 + ..., and omega^2 is its power -3.
  solution = solved_about("x'' = 1/x^3 - 1/x^2", 1, :swing, 4)
  expect shown(solution.omega_squared[..5]) == "1, 0, -3 A^2, 0, 9 A^4"
}

test "a force of order eps at the point gives x = 3 + eps (2 + (A - 2) cos(tau))" {
  equation = "x'' + x = 3 + 2 eps"
  expect solved_about(equation, 3, :initial, 1).x.map(x => by_harmonic(x))
    == ["0: 3", "0: 2, 1: -2 + A", ""]
  expect solved_about(equation, 3, each(:swing, :fundamental), 1).x.map(x => by_harmonic(x))
    == ["0: 3", "0: 2, 1: A", ""]
}

test "a nearly circular orbit's omega is (1 - 4 eps)^(1/4)" {
  solution = solved_about("x'' + x = 1 + eps x^2", 1, :swing, 4)
  expect solution.omega[..5].map(omega => "{omega.number(0, whole(0))}")
    == ["1", "-1", "-3/2", "-7/2", "-77/8"]
}

test "about 0, a large cubic force is Duffing's with eps^2 for eps" {
  solution = solved_about("x'' + x + x^3 = 0", 0, :initial, 4)
  expect shown(solution.omega[..5]) == "1, 0, 3/8 A^2, 0, -21/256 A^4"
  expect by_harmonic(solution.x[3]) == "1: -1/32 A^3, 3: 1/32 A^3"
}
