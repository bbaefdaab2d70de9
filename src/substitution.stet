// Checks a solution by substituting it into the equation as it was entered. This shares the
// arithmetic of series with the solver, and on purpose nothing else.
import ./convention { Convention }
import ./cosines { Cosines, Mode, Point }
import ./exactness { monomial_at, polynomial_at, values }
import ./expansion { product_at }
import ./expression { Expression }
import ./fraction { Fraction, ratio, whole }
import ./lindstedt { Form, Solution }
import ./oscillator { Equation, Oscillator }
import ./polynomial { Monomial, Polynomial }
import ./rational { integer }

// Returns the coefficient of eps^n in the product of two series in eps.
fn product_term(a: [Cosines], b: [Cosines], n: Size) -> Cosines {
  claim every at: Point {
    result.value(at) == product_at(values(a, at), values(b, at), n)
  } by {
    rational.has_identities(result.value(at))
  }

  var sum = cosines.zero()
  prove every at: Point {
    sum.value(at).plus(product_at(values(a, at), values(b, at), n))
      == product_at(values(a, at), values(b, at), n)
  } by {
    rational.has_identities(product_at(values(a, at), values(b, at), n))
  }

  for i in 0..n + 1 {
    invariant i <= a.size
    invariant every at: Point {
      sum.value(at).plus(product_at(values(a, at)[i..], values(b, at), n - i))
        == product_at(values(a, at), values(b, at), n)
    }

    term = a[i].mul(b[n - i])
    prove every at: Point {
      sum.value(at)
          .plus(term.value(at))
          .plus(product_at(values(a, at)[i + 1..], values(b, at), n - i - 1))
        == product_at(values(a, at), values(b, at), n)
    } by {
      rational.sums_regroup(
        sum.value(at),
        term.value(at),
        product_at(values(a, at)[i + 1..], values(b, at), n - i - 1),
      )
    }

    sum = sum.add(term)
  }

  sum
}

// Multiplies two series in eps that have the same number of orders, and keeps that many.
fn product(a: [Cosines], b: [Cosines]) -> List<Cosines> {
  claim result.size == a.size
  claim every at: Point {
    values(result, at) == expansion.product(values(a, at), values(b, at))
  }

  List.filled_by(a.size, n => product_term(a, b, n))
}

// Adds two series in eps that have the same number of orders.
fn add(a: [Cosines], b: [Cosines]) -> List<Cosines> {
  claim result.size == a.size
  claim every at: Point {
    values(result, at) == expansion.sum(values(a, at), values(b, at))
  }

  List.filled_by(a.size, n => a[n].add(b[n]))
}

fn power(x: [Cosines], exponent: u32) -> List<Cosines> {
  claim result.size == x.size
  claim every at: Point {
    values(result, at) == expansion.power(values(x, at), exponent)
  } by {
    expansion.first_power(values(x, at))
    expansion.exponents_add(values(x, at), exponent / 2, exponent / 2)
    expansion.exponents_add(values(x, at), exponent / 2 * 2, 1)
  }

  if exponent == 0 {
    return List.filled_by(x.size, n => cosines.constant(whole(if n == 0 { 1 } else { 0 })))
  }

  if exponent == 1 { return copy x }
  root = power(x, exponent / 2)
  square = product(root, root)
  if exponent % 2 == 0 { square } else { product(square, x) }
}

// Panics unless the series begins with a number other than 0.
pub fn inverse(divisor: [Cosines]) -> List<Cosines> {
  claim result.size == divisor.size
  claim every at: Point {
    values(divisor, at).first() != integer(0)
      and values(result, at) == expansion.inverse(values(divisor, at), divisor.size)
  }

  first = divisor[0].number(0, whole(0))
  if first.is_zero() or not divisor[0].has_same_value(cosines.constant(first)) {
    panic("a divisor is a number other than 0 where eps is 0")
  }

  var series: List<Cosines> = [cosines.constant(first.inverse())]
  for n in 1..divisor.size {
    invariant series.size == n
    invariant every at: Point {
      values(series, at) == expansion.inverse(values(divisor, at), n)
    }

    next = product_term(divisor[1..], series, n - 1).scale(first.inverse()).neg()

    // This is the next step of the long division. Saying so makes the proof much quicker.
    prove every at: Point {
      expansion.inverse(values(divisor, at), n + 1) == values(series, at) + [next.value(at)]
    } by {
      prove values(divisor[1..], at) == values(divisor, at)[1..]
      prove values(divisor, at)[0] == first.value()
    }

    series.push(next)
  }

  series
}

// The series that are put in place of x and x''.
data Motion { x: [Cosines], acceleration: List<Cosines> } where acceleration.size == x.size

// Returns the series of one monomial, but for its factor of eps.
fn substitute_monomial(monomial: Monomial, motion: Motion) -> List<Cosines> {
  require monomial.eps < motion.x.size
  claim result.size >= motion.x.size - monomial.eps
  claim every at: Point {
    every n in 0..motion.x.size - monomial.eps {
      result[n].value(at) == monomial_at(
        monomial,
        values(motion.x, at),
        values(motion.acceleration, at),
        n + monomial.eps,
      )
    }
  } by {
    expansion.one_times(expansion.power(values(motion.x, at), monomial.x))
    expansion.first_power(expansion.power(values(motion.acceleration, at), monomial.acceleration))
    expansion.power_of_prefix(values(motion.x, at), motion.x.size - monomial.eps, monomial.x)
    prove values(motion.x[..motion.x.size - monomial.eps], at)
      == values(motion.x, at)[..motion.x.size - monomial.eps]
  }

  x = motion.x
  if monomial.acceleration == 0 { return power(x[..x.size - monomial.eps], monomial.x) }
  inertia = power(motion.acceleration, monomial.acceleration)
  if monomial.x == 0 { inertia } else { product(inertia, power(x, monomial.x)) }
}

fn substitute_polynomial(value: Polynomial, motion: Motion) -> List<Cosines> {
  claim result.size == motion.x.size
  claim every at: Point {
    every n, error in result {
      error.value(at) == polynomial_at(
        value.terms.entry_list(),
        values(motion.x, at),
        values(motion.acceleration, at),
        n,
      )
    }
  }

  terms = value.terms.entry_list()
  var left = List.filled(motion.x.size, cosines.zero())
  for done, term in terms {
    invariant left.size == motion.x.size
    invariant every at: Point {
      every n, error in left {
        error.value(at)
          == polynomial_at(terms[..done], values(motion.x, at), values(motion.acceleration, at), n)
      }
    }

    shift = term.key.eps
    series = if shift < left.size { substitute_monomial(term.key, motion) } else { List<Cosines>() }

    next = List.filled_by(left.size, n => if n < shift {
      left[n]
    } else {
      left[n].add(series[n - shift].scale(term.value))
    })

    prove every at: Point {
      every n, error in next {
        error.value(at) == left[n].value(at).plus(
          monomial_at(term.key, values(motion.x, at), values(motion.acceleration, at), n)
            .times(term.value.value())
        )
      }
    } by {
      rational.has_identities(term.value.value())
      prove every each in left { each.value(at).plus(integer(0)) == each.value(at) } by {
        rational.has_identities(each.value(at))
      }
    }

    left = next
  }

  left
}

fn substitute(value: Expression, motion: Motion) -> List<Cosines> {
  claim result.size == motion.x.size
  claim every at: Point {
    exactness.series_of(value, values(motion.x, at), values(motion.acceleration, at))
      == values(result, at)
  }

  match value {
    :expanded(expanded) => substitute_polynomial(expanded, motion)
    :sum(terms) => substitute_sum(terms, motion)
    :product(factors) => substitute_product(factors, motion)
    :power(base, exponent) => power(substitute(base, motion), exponent)
    :inverse(divisor, _) => inverse(substitute(divisor, motion))
  }
}

fn substitute_sum(terms: [Expression], motion: Motion) -> List<Cosines> {
  claim result.size == motion.x.size
  claim every at: Point {
    exactness.sum_of(terms, values(motion.x, at), values(motion.acceleration, at))
      == values(result, at)
  }

  var total = List.filled(motion.x.size, cosines.zero())
  for done, term in terms {
    invariant every at: Point {
      exactness.sum_of(terms[..done], values(motion.x, at), values(motion.acceleration, at))
        == values(total, at)
    }

    total = add(total, substitute(term, motion))
  }

  total
}

fn substitute_product(factors: [Expression], motion: Motion) -> List<Cosines> {
  claim result.size == motion.x.size
  claim every at: Point {
    exactness.product_of(factors, values(motion.x, at), values(motion.acceleration, at))
      == values(result, at)
  }

  var total = power(motion.x, 0)
  for factor in factors { total = product(total, substitute(factor, motion)) }

  total
}

fn left_side(equation: Equation, motion: Motion) -> List<Cosines> {
  claim result.size == motion.x.size
  claim every at: Point {
    exactness.left_side(equation, values(motion.x, at), values(motion.acceleration, at))
      == values(result, at)
  }

  match equation {
    :polynomial(terms) => substitute_polynomial(terms, motion)
    :about(_, left) => substitute(left, motion)
  }
}

// Returns what's left of the equation at each order.
fn residual(oscillator: Oscillator, solution: Solution) -> List<Cosines> {
  proved require solution.omega_squared.size == solution.x.size
  claim result.size == solution.x.size
  claim every at: Point {
    exactness.error(oscillator, solution, at) == values(result, at)
  }

  x = solution.x
  scaled = x.map(each => each.second_derivative().scale(oscillator.stiffness))
  prove every at: Point {
    values(scaled, at) == x.map(each => each.acceleration(at).times(oscillator.stiffness.value()))
  }

  left_side(oscillator.equation, Motion {
    x,
    acceleration: product(solution.omega_squared, scaled),
  })
}

fn measure_amplitude(x: Cosines, convention: Convention) -> Cosines {
  claim every at: Point {
    result.value(at) == exactness.amplitude_of(x, convention, at.amplitude)
  }

  match convention {
    :initial => x.at_start()
    :fundamental => x.coefficient(1)
    :swing => x.at_start().sub(x.half_turn_later().at_start()).scale(ratio(1, 2))
  }
}

// Returns A.
fn variable() -> Cosines {
  claim every at: Point { result.value(at) == integer(at.amplitude) } by {
    rational.has_identities(integer(at.amplitude))
  }

  cosines.single(whole(1), Mode { harmonic: 0, power: 1 })
}

// Returns the coefficient of eps^n in the amplitude that a form stands for.
fn wanted_amplitude(form: Form, n: Size) -> Cosines {
  claim every at: Point { result.value(at) == exactness.stated_amplitude(form, n, at) }

  match (form, n) {
    (:general, 0) | (:near(_), 1) => variable()
    (:fixed(number) | :near(number), 0) => cosines.constant(number)
    else => cosines.zero()
  }
}

// The motion starts at rest without a check, since a cosine's slope at 0 is 0.
fn has_stated_amplitude(solution: Solution, about: Fraction?) -> Bool {
  claim every at: Point {
    if result { exactness.keeps_amplitude(solution, about, at) }
  }

  if about is some(center) and not solution.x[0].has_same_value(cosines.constant(center)) {
    return false
  }

  first = if about is none { 0 } else { 1 }
  amplitudes = solution.x[first..].map(x => measure_amplitude(x, solution.convention))
  every n, each in amplitudes { each.has_same_value(wanted_amplitude(solution.form, n)) }
}

fn has_steady_frequency(solution: Solution) -> Bool {
  proved require solution.omega_squared.size == solution.omega.size
  claim every at: Point {
    if result { exactness.keeps_frequency(solution, at) }
  }

  square = product(solution.omega, solution.omega)
  solution.omega[0].has_same_value(cosines.constant(whole(1)))
    and solution.omega.all(each => each.is_steady())
    and solution.omega_squared.all(each => each.is_steady())
    and every n, each in square { each.has_same_value(solution.omega_squared[n]) }
}

fn starts_moving(solution: Solution, lead: Size) -> Bool {
  claim if result { exactness.starts_moving(solution, lead) }

  x = solution.x[lead]
  offset = x.number(1, whole(0))
  if not solution.x[..lead].all(each => each.is_steady()) { return false }
  if solution.form is :fixed(_) {
    not offset.is_zero() and x.coefficient(1).has_same_value(cosines.constant(offset))
  } else {
    x.coefficient(1).has_same_value(cosines.constant(offset).add(variable()))
  }
}

pub fn is_solution(solution: Solution, oscillator: Oscillator, order: u32) -> Bool {
  claim if result { exactness.solves(solution, oscillator, order) }

  first = if oscillator.about() is none { 0 } else { 1 }
  lead = first + if solution.form is :near(_) { 1 } else { 0 }
  size = lead + Int(order) + 1
  solution.x.size == size
    and solution.omega.size == size
    and solution.omega_squared.size == size
    and starts_moving(solution, lead)
    and has_stated_amplitude(solution, oscillator.about())
    and has_steady_frequency(solution)
    and residual(oscillator, solution).all(error => error.is_zero())
}

// Substitutes A for y and cos(tau) for y'', as two variables, to see the equation's linear part.
fn is_nearly_linear(oscillator: Oscillator) -> Bool {
  claim if result { exactness.is_nearly_linear(oscillator) }

  if oscillator.stiffness.is_zero() { return false }
  var x: List<Cosines> = [variable()]
  var acceleration: List<Cosines> = [cosines.single(whole(1), Mode { harmonic: 1, power: 0 })]
  pull = acceleration[0].add(x[0].scale(oscillator.stiffness))
  prove every at: Point { acceleration[0].value(at) == integer(at.cosine) } by {
    rational.has_identities(integer(at.cosine))
  }

  match oscillator.equation {
    :polynomial(value) => if not value.terms.entry_list()
        .all(term => is_small_or_linear(term.key)) {
      return false
    }
    :about(center, _) => {
      x.insert(0, cosines.constant(center))
      acceleration.insert(0, cosines.zero())
    }
  }

  motion = Motion { x, acceleration }
  left = left_side(oscillator.equation, motion)
  last = left[left.size - 1]
  (force, mass) = (last.number(0, whole(0)), last.number(1, whole(0)))
  if mass.is_zero() or not left[..left.size - 1].all(each => each.is_zero()) { return false }
  if not last.has_same_value(cosines.constant(force).add(pull.scale(mass))) { return false }

  spec part = exactness.LinearPart { force: force.value(), mass: mass.value() }
  prove every at: Point { exactness.has_linear_part(oscillator, part, at) } by {
    if oscillator.equation is :about(center, _) {
      prove values(x, at) == [center.value(), integer(at.amplitude)]
      prove values(motion.acceleration, at) == [integer(0), integer(at.cosine)]
      prove values(left, at) == [integer(0), last.value(at)]
    } else {
      prove values(x, at) == [integer(at.amplitude)]
      prove values(motion.acceleration, at) == [integer(at.cosine)]
      prove values(left, at) == [last.value(at)]
    }
  }

  true
}

fn is_small_or_linear(monomial: Monomial) -> Bool {
  monomial.eps > 0 or (monomial.acceleration, monomial.x) is (1, 0) | (0, 1)
}

// Solves the equation, and gives out the solution only if it passes the check.
pub fn solve_and_check(
  oscillator: Oscillator,
  convention: Convention,
  order: u32,
  value: Fraction? = none,
) -> Solution {
  proved require order <= lindstedt.max_order
  claim result.convention == convention and result.form.serves(value)
  claim exactness.solves(result, oscillator, order)
  claim value is none or exactness.is_nearly_linear(oscillator)

  // A series for one number is the general one's only because there's no other solution.
  if value is not none and not is_nearly_linear(oscillator) {
    panic("the equation is a linear oscillator, but for terms that are smaller")
  }

  solution = lindstedt.solve(oscillator, convention, order, value)
  if not is_solution(solution, oscillator, order) { panic("the series doesn't solve the equation") }
  solution
}
