// Checks a solution by substituting it into the equation as it was entered. This shares the
// arithmetic of series with the solver, and on purpose nothing else.
import ./convention { Convention }
import ./cosines { Cosines, Mode, Point }
import ./expansion { product_at }
import ./fraction { ratio, whole }
import ./lindstedt { Solution }
import ./oscillator { Oscillator }
import ./rational { Rational, integer, quotient }

pub spec fn values(series: [Cosines], at: Point) -> [Rational] {
  series.map(each => each.value(at))
}

// What a convention takes the amplitude of `x` to be, for this value of A.
pub spec fn amplitude_of(x: Cosines, convention: Convention, amplitude: Int) -> Rational {
  start = x.value(Point { amplitude, cosine: 1 })
  match convention {
    :initial => start
    :fundamental => x.height(1, integer(amplitude))
    :swing => start.minus(x.value(Point { amplitude, cosine: -1 })).times(quotient(1, 2))
  }
}

// The amplitude is A for any eps, so the higher orders add nothing to it.
pub spec fn keeps_amplitude(solution: Solution, at: Point) -> Bool {
  every n, x in solution.x {
    amplitude_of(x, solution.convention, at.amplitude)
      == integer(if n == 0 { at.amplitude } else { 0 })
  }
}

// Returns the coefficient of eps^n in the product of two series in eps.
fn product_term(a: [Cosines], b: [Cosines], n: Size) -> Cosines {
  claim every at: Point {
    result.value(at) == product_at(values(a, at), values(b, at), n)
  } by {
    rational.has_identities(result.value(at))
  }

  var sum = cosines.zero()
  prove every at: Point {
    sum.value(at).plus(product_at(values(a, at), values(b, at), n))
      == product_at(values(a, at), values(b, at), n)
  } by {
    rational.has_identities(product_at(values(a, at), values(b, at), n))
  }

  for i in 0..n + 1 {
    invariant i <= a.size
    invariant every at: Point {
      sum.value(at).plus(product_at(values(a, at)[i..], values(b, at), n - i))
        == product_at(values(a, at), values(b, at), n)
    }

    term = a[i].mul(b[n - i])
    prove every at: Point {
      sum.value(at)
          .plus(term.value(at))
          .plus(product_at(values(a, at)[i + 1..], values(b, at), n - i - 1))
        == product_at(values(a, at), values(b, at), n)
    } by {
      rational.sums_regroup(
        sum.value(at),
        term.value(at),
        product_at(values(a, at)[i + 1..], values(b, at), n - i - 1),
      )
    }

    sum = sum.add(term)
  }

  sum
}

// Multiplies two series in eps that have the same number of orders, and keeps that many.
fn product(a: [Cosines], b: [Cosines]) -> List<Cosines> {
  claim result.size == a.size
  claim every at: Point {
    values(result, at) == expansion.product(values(a, at), values(b, at))
  }

  List.filled_by(a.size, n => product_term(a, b, n))
}

fn power(x: [Cosines], exponent: u32) -> List<Cosines> {
  claim result.size == x.size
  claim every at: Point {
    values(result, at) == expansion.power(values(x, at), exponent)
  } by {
    expansion.first_power(values(x, at))
    expansion.exponents_add(values(x, at), exponent / 2, exponent / 2)
    expansion.exponents_add(values(x, at), exponent / 2 * 2, 1)
  }

  if exponent == 0 {
    return List.filled_by(x.size, n => cosines.constant(whole(if n == 0 { 1 } else { 0 })))
  }

  if exponent == 1 { return copy x }
  root = power(x, exponent / 2)
  square = product(root, root)
  if exponent % 2 == 0 { square } else { product(square, x) }
}

// Returns what's left of the equation at each order.
fn residual(oscillator: Oscillator, solution: Solution) -> List<Cosines> {
  x = solution.x
  var left = List.filled(x.size, cosines.zero())
  for monomial, coefficient in oscillator.equation.terms {
    if monomial.eps >= x.size { continue }
    series = if monomial.acceleration > 0 {
      product(
        solution.omega_squared,
        x.map(each => each.second_derivative().scale(oscillator.stiffness)),
      )
    } else {
      power(x[..x.size - monomial.eps], monomial.x)
    }

    for n, each in series {
      left[n + monomial.eps] = left[n + monomial.eps].add(each.scale(coefficient))
    }
  }

  left
}

fn measure_amplitude(x: Cosines, convention: Convention) -> Cosines {
  claim every at: Point {
    result.value(at) == amplitude_of(x, convention, at.amplitude)
  }

  match convention {
    :initial => x.at_start()
    :fundamental => x.coefficient(1)
    :swing => x.at_start().sub(x.half_turn_later().at_start()).scale(ratio(1, 2))
  }
}

// The motion starts at rest without a check, since a cosine's slope at 0 is 0.
fn has_stated_amplitude(solution: Solution) -> Bool {
  claim every at: Point {
    if result { keeps_amplitude(solution, at) }
  } by {
    rational.has_identities(integer(at.amplitude))
  }

  amplitudes = solution.x.map(x => measure_amplitude(x, solution.convention))
  amplitudes[0].has_same_value(cosines.single(whole(1), Mode { harmonic: 0, power: 1 }))
    and amplitudes[1..].all(each => each.is_zero())
}

fn has_steady_frequency(solution: Solution) -> Bool {
  if solution.omega[0] != cosines.constant(whole(1)) { return false }
  for n, square in product(solution.omega, solution.omega) {
    if solution.omega[n].harmonics().any(k => k != 0) { return false }
    if not square.has_same_value(solution.omega_squared[n]) { return false }
  }

  true
}

pub fn is_solution(solution: Solution, oscillator: Oscillator, order: u32) -> Bool {
  size = Int(order) + 1
  solution.x.size == size
    and solution.omega.size == size
    and solution.omega_squared.size == size
    and has_stated_amplitude(solution)
    and has_steady_frequency(solution)
    and residual(oscillator, solution).all(error => error.is_zero())
}

// Solves the equation, and gives out the solution only if it passes the check.
pub fn solve_and_check(oscillator: Oscillator, convention: Convention, order: u32) -> Solution {
  claim result.convention == convention and is_solution(result, oscillator, order)
  claim every at: Point { keeps_amplitude(result, at) }

  solution = lindstedt.solve(oscillator, convention, order)
  if not is_solution(solution, oscillator, order) { panic("the series doesn't solve the equation") }
  solution
}
