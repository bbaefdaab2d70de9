// Checks a solution by substituting it into the equation as it was entered. This shares the
// arithmetic of series with the solver, and on purpose nothing else.
import ./convention { Convention }
import ./cosines { Cosines, Mode, Point }
import ./exactness { monomial_at, polynomial_at, values }
import ./expansion { product_at }
import ./expression { Expression }
import ./fraction { Fraction, ratio, whole }
import ./lindstedt { Form, Solution }
import ./oscillator { Oscillator }
import ./polynomial { Monomial, Polynomial }
import ./rational { integer }

// Returns the coefficient of eps^n in the product of two series in eps.
fn product_term(a: [Cosines], b: [Cosines], n: Size) -> Cosines {
  claim every at: Point {
    result.value(at) == product_at(values(a, at), values(b, at), n)
  } by {
    rational.has_identities(result.value(at))
  }

  var sum = cosines.zero()
  prove every at: Point {
    sum.value(at).plus(product_at(values(a, at), values(b, at), n))
      == product_at(values(a, at), values(b, at), n)
  } by {
    rational.has_identities(product_at(values(a, at), values(b, at), n))
  }

  for i in 0..n + 1 {
    invariant i <= a.size
    invariant every at: Point {
      sum.value(at).plus(product_at(values(a, at)[i..], values(b, at), n - i))
        == product_at(values(a, at), values(b, at), n)
    }

    term = a[i].mul(b[n - i])
    prove every at: Point {
      sum.value(at)
          .plus(term.value(at))
          .plus(product_at(values(a, at)[i + 1..], values(b, at), n - i - 1))
        == product_at(values(a, at), values(b, at), n)
    } by {
      rational.sums_regroup(
        sum.value(at),
        term.value(at),
        product_at(values(a, at)[i + 1..], values(b, at), n - i - 1),
      )
    }

    sum = sum.add(term)
  }

  sum
}

// Multiplies two series in eps that have the same number of orders, and keeps that many.
fn product(a: [Cosines], b: [Cosines]) -> List<Cosines> {
  claim result.size == a.size
  claim every at: Point {
    values(result, at) == expansion.product(values(a, at), values(b, at))
  }

  List.filled_by(a.size, n => product_term(a, b, n))
}

// Adds two series in eps that have the same number of orders.
fn add(a: [Cosines], b: [Cosines]) -> List<Cosines> {
  claim result.size == a.size
  claim every at: Point {
    values(result, at) == expansion.sum(values(a, at), values(b, at))
  }

  List.filled_by(a.size, n => a[n].add(b[n]))
}

fn power(x: [Cosines], exponent: u32) -> List<Cosines> {
  claim result.size == x.size
  claim every at: Point {
    values(result, at) == expansion.power(values(x, at), exponent)
  } by {
    expansion.first_power(values(x, at))
    expansion.exponents_add(values(x, at), exponent / 2, exponent / 2)
    expansion.exponents_add(values(x, at), exponent / 2 * 2, 1)
  }

  if exponent == 0 {
    return List.filled_by(x.size, n => cosines.constant(whole(if n == 0 { 1 } else { 0 })))
  }

  if exponent == 1 { return copy x }
  root = power(x, exponent / 2)
  square = product(root, root)
  if exponent % 2 == 0 { square } else { product(square, x) }
}

// Panics unless the series begins with a number other than 0.
pub fn inverse(divisor: [Cosines]) -> List<Cosines> {
  claim result.size == divisor.size
  claim every at: Point {
    values(divisor, at).first() != integer(0)
      and values(result, at) == expansion.inverse(values(divisor, at), divisor.size)
  }

  first = divisor[0].number(0, whole(0))
  if first.is_zero() or not divisor[0].has_same_value(cosines.constant(first)) {
    panic("a divisor is a number other than 0 where eps is 0")
  }

  var series: List<Cosines> = [cosines.constant(first.inverse())]
  for n in 1..divisor.size {
    invariant series.size == n
    invariant every at: Point {
      values(series, at) == expansion.inverse(values(divisor, at), n)
    }

    series.push(product_term(divisor[1..], series, n - 1).scale(first.inverse()).neg())
  }

  series
}

// The series that are put in place of x and x''.
data Motion { x: [Cosines], acceleration: List<Cosines> } where acceleration.size == x.size

// Returns the series of one monomial, but for its factor of eps.
fn substitute_monomial(monomial: Monomial, motion: Motion) -> List<Cosines> {
  require monomial.eps < motion.x.size
  claim result.size >= motion.x.size - monomial.eps
  claim every at: Point {
    every n in 0..motion.x.size - monomial.eps {
      result[n].value(at) == monomial_at(
        monomial,
        values(motion.x, at),
        values(motion.acceleration, at),
        n + monomial.eps,
      )
    }
  } by {
    expansion.one_times(expansion.power(values(motion.x, at), monomial.x))
    expansion.first_power(expansion.power(values(motion.acceleration, at), monomial.acceleration))
    expansion.power_of_prefix(values(motion.x, at), motion.x.size - monomial.eps, monomial.x)
    prove values(motion.x[..motion.x.size - monomial.eps], at)
      == values(motion.x, at)[..motion.x.size - monomial.eps]
  }

  x = motion.x
  if monomial.acceleration == 0 { return power(x[..x.size - monomial.eps], monomial.x) }
  inertia = power(motion.acceleration, monomial.acceleration)
  if monomial.x == 0 { inertia } else { product(inertia, power(x, monomial.x)) }
}

fn substitute_polynomial(value: Polynomial, motion: Motion) -> List<Cosines> {
  claim result.size == motion.x.size
  claim every at: Point {
    every n, error in result {
      error.value(at) == polynomial_at(
        value.terms.entry_list(),
        values(motion.x, at),
        values(motion.acceleration, at),
        n,
      )
    }
  }

  terms = value.terms.entry_list()
  var left = List.filled(motion.x.size, cosines.zero())
  for done, term in terms {
    invariant left.size == motion.x.size
    invariant every at: Point {
      every n, error in left {
        error.value(at)
          == polynomial_at(terms[..done], values(motion.x, at), values(motion.acceleration, at), n)
      }
    }

    shift = term.key.eps
    series = if shift < left.size { substitute_monomial(term.key, motion) } else { List<Cosines>() }

    next = List.filled_by(left.size, n => if n < shift {
      left[n]
    } else {
      left[n].add(series[n - shift].scale(term.value))
    })

    prove every at: Point {
      every n, error in next {
        error.value(at) == left[n].value(at).plus(
          monomial_at(term.key, values(motion.x, at), values(motion.acceleration, at), n)
            .times(term.value.value())
        )
      }
    } by {
      rational.has_identities(term.value.value())
      prove every each in left { each.value(at).plus(integer(0)) == each.value(at) } by {
        rational.has_identities(each.value(at))
      }
    }

    left = next
  }

  left
}

fn substitute(value: Expression, motion: Motion) -> List<Cosines> {
  claim result.size == motion.x.size
  claim every at: Point {
    exactness.series_of(value, values(motion.x, at), values(motion.acceleration, at))
      == values(result, at)
  }

  match value {
    :expanded(expanded) => substitute_polynomial(expanded, motion)
    :sum(terms) => substitute_sum(terms, motion)
    :product(factors) => substitute_product(factors, motion)
    :power(base, exponent) => power(substitute(base, motion), exponent)
    :inverse(divisor, _) => inverse(substitute(divisor, motion))
  }
}

fn substitute_sum(terms: [Expression], motion: Motion) -> List<Cosines> {
  claim result.size == motion.x.size
  claim every at: Point {
    exactness.sum_of(terms, values(motion.x, at), values(motion.acceleration, at))
      == values(result, at)
  }

  var total = List.filled(motion.x.size, cosines.zero())
  for done, term in terms {
    invariant every at: Point {
      exactness.sum_of(terms[..done], values(motion.x, at), values(motion.acceleration, at))
        == values(total, at)
    }

    total = add(total, substitute(term, motion))
  }

  total
}

fn substitute_product(factors: [Expression], motion: Motion) -> List<Cosines> {
  claim result.size == motion.x.size
  claim every at: Point {
    exactness.product_of(factors, values(motion.x, at), values(motion.acceleration, at))
      == values(result, at)
  }

  var total = power(motion.x, 0)
  for factor in factors { total = product(total, substitute(factor, motion)) }

  total
}

// Returns what's left of the equation at each order.
fn residual(oscillator: Oscillator, solution: Solution) -> List<Cosines> {
  proved require solution.omega_squared.size == solution.x.size
  claim result.size == solution.x.size
  claim every at: Point {
    exactness.error(oscillator, solution, at) == values(result, at)
  }

  x = solution.x
  scaled = x.map(each => each.second_derivative().scale(oscillator.stiffness))
  prove every at: Point {
    values(scaled, at) == x.map(each => each.acceleration(at).times(oscillator.stiffness.value()))
  }

  motion = Motion { x, acceleration: product(solution.omega_squared, scaled) }
  match oscillator.equation {
    :polynomial(terms) => substitute_polynomial(terms, motion)
    :about(_, left) => substitute(left, motion)
  }
}

fn measure_amplitude(x: Cosines, convention: Convention) -> Cosines {
  claim every at: Point {
    result.value(at) == exactness.amplitude_of(x, convention, at.amplitude)
  }

  match convention {
    :initial => x.at_start()
    :fundamental => x.coefficient(1)
    :swing => x.at_start().sub(x.half_turn_later().at_start()).scale(ratio(1, 2))
  }
}

// Returns the coefficient of eps^n in the amplitude that a form stands for.
fn wanted_amplitude(form: Form, n: Size) -> Cosines {
  claim every at: Point { result.value(at) == exactness.stated_amplitude(form, n, at) } by {
    rational.has_identities(integer(at.amplitude))
  }

  match (form, n) {
    (:general, 0) | (:near(_), 1) => cosines.single(whole(1), Mode { harmonic: 0, power: 1 })
    (:fixed(number) | :near(number), 0) => cosines.constant(number)
    else => cosines.zero()
  }
}

// The motion starts at rest without a check, since a cosine's slope at 0 is 0.
fn has_stated_amplitude(solution: Solution, about: Fraction?) -> Bool {
  claim every at: Point {
    if result { exactness.keeps_amplitude(solution, about, at) }
  }

  if about is some(center) and not solution.x[0].has_same_value(cosines.constant(center)) {
    return false
  }

  first = if about is none { 0 } else { 1 }
  amplitudes = solution.x[first..].map(x => measure_amplitude(x, solution.convention))
  every n, each in amplitudes { each.has_same_value(wanted_amplitude(solution.form, n)) }
}

fn has_steady_frequency(solution: Solution) -> Bool {
  proved require solution.omega_squared.size == solution.omega.size
  claim every at: Point {
    if result { exactness.keeps_frequency(solution, at) }
  }

  square = product(solution.omega, solution.omega)
  solution.omega[0].has_same_value(cosines.constant(whole(1)))
    and solution.omega.all(each => each.is_steady())
    and solution.omega_squared.all(each => each.is_steady())
    and every n, each in square { each.has_same_value(solution.omega_squared[n]) }
}

pub fn is_solution(solution: Solution, oscillator: Oscillator, order: u32) -> Bool {
  claim if result { exactness.solves(solution, oscillator, order) }

  first = if oscillator.about() is none { 0 } else { 1 }
  size = first + Int(order) + if solution.form is :near(_) { 2 } else { 1 }
  solution.x.size == size
    and solution.omega.size == size
    and solution.omega_squared.size == size
    and (solution.form is not :fixed(_) or not solution.x[first].number(1, whole(0)).is_zero())
    and has_stated_amplitude(solution, oscillator.about())
    and has_steady_frequency(solution)
    and residual(oscillator, solution).all(error => error.is_zero())
}

// Solves the equation, and gives out the solution only if it passes the check.
pub fn solve_and_check(
  oscillator: Oscillator,
  convention: Convention,
  order: u32,
  value: Fraction? = none,
) -> Solution {
  proved require order <= lindstedt.max_order
  claim result.convention == convention and result.form.serves(value)
  claim exactness.solves(result, oscillator, order)

  solution = lindstedt.solve(oscillator, convention, order, value)
  if not is_solution(solution, oscillator, order) { panic("the series doesn't solve the equation") }
  solution
}
