// What the claims mean by a solution. The check in substitution.stet is proved to accept no other.
import ./convention { Convention }
import ./cosines { Cosines, Point }
import ./expansion
import ./expression { Expression }
import ./fraction { Fraction }
import ./lindstedt { Form, Solution }
import ./oscillator { Equation, Oscillator }
import ./polynomial { Monomial }
import ./rational { Rational, integer, quotient }

// The coefficients of a series in eps, at one value of A and of tau.
pub spec fn values(series: [Cosines], at: Point) -> [Rational] {
  series.map(each => each.value(at))
}

// What a convention takes the amplitude of `x` to be, for this value of A.
pub spec fn amplitude_of(x: Cosines, convention: Convention, amplitude: Int) -> Rational {
  start = x.value(Point { amplitude, cosine: 1 })
  match convention {
    :initial => start
    :fundamental => x.height(1, integer(amplitude))
    :swing => start.minus(x.value(Point { amplitude, cosine: -1 })).times(quotient(1, 2))
  }
}

// The coefficient of eps^n in the amplitude that a form stands for.
pub spec fn stated_amplitude(form: Form, n: Int, at: Point) -> Rational {
  match form {
    :general if n == 0 => integer(at.amplitude)
    :fixed(number) | :near(number) if n == 0 => number.value()
    :near(_) if n == 1 => integer(at.amplitude)
    else => integer(0)
  }
}

// The amplitude is as stated for any eps, so the higher orders add nothing to it. About C, x is
// just C at order 0, and the amplitude of the rest is eps times the stated one.
pub spec fn keeps_amplitude(solution: Solution, about: Fraction?, at: Point) -> Bool {
  every n, x in solution.x {
    if n == 0 and about is some(center) {
      x.value(at) == center.value()
    } else {
      amplitude_of(x, solution.convention, at.amplitude)
        == stated_amplitude(solution.form, if about is none { n } else { n - 1 }, at)
    }
  }
}

// omega starts at 1, omega^2 is its square, and neither changes with tau.
pub spec fn keeps_frequency(solution: Solution, at: Point) -> Bool {
  omega = values(solution.omega, at)
  omega.first() == integer(1)
    and values(solution.omega_squared, at) == expansion.product(omega, omega)
    and every each in solution.omega { each.is_steady_at(at) }
    and every each in solution.omega_squared { each.is_steady_at(at) }
}

// The period has as many orders as omega, its product with omega is 1 through all of them, and it
// doesn't change with tau.
pub spec fn is_period(period: [Cosines], omega: [Cosines], at: Point) -> Bool {
  period.size == omega.size
    and expansion.product(values(omega, at), values(period, at)) == expansion.one(omega.size)
    and every each in period { each.is_steady_at(at) }
}

// The series of x'', which the equation takes with respect to t. That's the stiffness times omega^2
// times the second derivative with respect to tau.
pub spec fn acceleration(oscillator: Oscillator, solution: Solution, at: Point) -> [Rational] {
  expansion.product(
    values(solution.omega_squared, at),
    solution.x.map(x => x.acceleration(at).times(oscillator.stiffness.value())),
  )
}

// The coefficient of eps^n in one monomial of an equation.
pub spec fn monomial_at(
  monomial: Monomial,
  x: [Rational],
  acceleration: [Rational],
  n: Int,
) -> Rational {
  series = expansion.product(
    expansion.power(acceleration, monomial.acceleration),
    expansion.power(x, monomial.x),
  )
  series.get(n - monomial.eps) else integer(0)
}

// The coefficient of eps^n in the sum of a polynomial's terms.
pub spec fn polynomial_at(
  terms: [MapEntry<Monomial, Fraction>],
  x: [Rational],
  acceleration: [Rational],
  n: Int,
) -> Rational {
  term = terms.last() else return integer(0)
  polynomial_at(terms[..terms.size - 1], x, acceleration, n)
    .plus(monomial_at(term.key, x, acceleration, n).times(term.value.value()))
}

// The series of an expression. It's none if a divisor is 0 where eps is.
pub spec fn series_of(value: Expression, x: [Rational], acceleration: [Rational]) -> [Rational]? {
  match value {
    :expanded(expanded) =>
      range_list(0, x.size).map(n => polynomial_at(expanded.terms.entry_list(), x, acceleration, n))
    :sum(terms) => sum_of(terms, x, acceleration)
    :product(factors) => product_of(factors, x, acceleration)
    :power(base, exponent) => expansion.power(try series_of(base, x, acceleration), exponent)
    :inverse(inner, _) => {
      divisor = try series_of(inner, x, acceleration)
      if divisor.first() == integer(0) { return none }
      expansion.inverse(divisor, divisor.size)
    }
  }
}

pub spec fn sum_of(terms: [Expression], x: [Rational], acceleration: [Rational]) -> [Rational]? {
  if terms.size == 0 { return expansion.zero(x.size) }
  earlier = try sum_of(terms[..terms.size - 1], x, acceleration)
  expansion.sum(earlier, try series_of(terms[terms.size - 1], x, acceleration))
}

pub spec fn product_of(
  factors: [Expression],
  x: [Rational],
  acceleration: [Rational],
) -> [Rational]? {
  if factors.size == 0 { return expansion.one(x.size) }
  earlier = try product_of(factors[..factors.size - 1], x, acceleration)
  expansion.product(earlier, try series_of(factors[factors.size - 1], x, acceleration))
}

pub spec fn left_side(equation: Equation, x: [Rational], acceleration: [Rational]) -> [Rational]? {
  match equation {
    :polynomial(terms) => series_of(:expanded(terms), x, acceleration)
    :about(_, left) => series_of(left, x, acceleration)
  }
}

// What's left at each order, once the solution is substituted into the equation.
pub spec fn error(oscillator: Oscillator, solution: Solution, at: Point) -> [Rational]? {
  left_side(oscillator.equation, values(solution.x, at), acceleration(oscillator, solution, at))
}

// The first order of x that the amplitude is in.
pub spec fn first_order(oscillator: Oscillator) -> Int {
  if oscillator.equation is :about(_, _) { 1 } else { 0 }
}

// How many orders after that the motion begins.
pub spec fn delay(form: Form) -> Int {
  if form is :near(_) { 1 } else { 0 }
}

// x stands still below the order `lead`, and there it has a cos(tau). That's multiplied by a number
// other than 0 if A is fixed, and otherwise by A plus a number.
pub spec fn starts_moving(solution: Solution, lead: Int) -> Bool {
  x = solution.x.get(lead) else return false
  offset = x.height(1, integer(0))
  every n in 0..lead { solution.x[n].is_still() }
    and (solution.form is not :fixed(_) or offset != integer(0))
    and every at: Point {
      x.height(1, integer(at.amplitude))
        == if solution.form is :fixed(_) { offset } else { offset.plus(integer(at.amplitude)) }
    }
}

// The series solves the equation through this order, and has the stated amplitude. Any omega[order]
// would pass unless it acted on something that moves, so the series goes that many orders beyond
// the first one that does.
pub spec fn solves(solution: Solution, oscillator: Oscillator, order: Int) -> Bool {
  lead = first_order(oscillator) + delay(solution.form)
  size = lead + order + 1
  solution.x.size == size
    and solution.omega.size == size
    and solution.omega_squared.size == size
    and starts_moving(solution, lead)
    and every at: Point {
      keeps_amplitude(solution, oscillator.about(), at) and keeps_frequency(solution, at)
    }
    and every at: Point { error(oscillator, solution, at) == expansion.zero(size) }
}

// The part of an equation that's linear in the motion: `force + mass (y'' + stiffness y)`.
pub spec data LinearPart { force: Rational, mass: Rational }

// This takes the point's two numbers as y and y''.
pub spec fn has_linear_part(oscillator: Oscillator, part: LinearPart, at: Point) -> Bool {
  (y, acceleration) = (integer(at.amplitude), integer(at.cosine))
  pull = acceleration.plus(y.times(oscillator.stiffness.value()))
  value = part.force.plus(pull.times(part.mass))
  if oscillator.equation is :about(center, _) {
    left_side(oscillator.equation, [center.value(), y], [integer(0), acceleration])
      == [integer(0), value]
  } else {
    left_side(oscillator.equation, [y], [acceleration]) == [value]
  }
}

// Whether a term has a factor of eps, or else is just x'' or x.
pub spec fn is_small_or_linear(monomial: Monomial) -> Bool {
  monomial.eps > 0 or monomial.acceleration + monomial.x == 1
}

// The equation is a linear oscillator with this stiffness, but for terms that are smaller. That's
// what leaves it only one solution for each amplitude.
pub spec fn is_nearly_linear(oscillator: Oscillator) -> Bool {
  oscillator.stiffness.value() != integer(0)
    and (oscillator.equation is not :polynomial(value)
      or every term in value.terms.entry_list() { is_small_or_linear(term.key) })
    and any part: LinearPart {
      part.mass != integer(0) and every at: Point { has_linear_part(oscillator, part, at) }
    }
}
