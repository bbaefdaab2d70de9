// Checks a solution by substituting it into the equation as it was entered. This shares the
// arithmetic of series with the solver, and on purpose nothing else.
import ./convention { Convention }
import ./cosines { Cosines, Mode, Point }
import ./exactness { acceleration, error_at, monomial_at, values }
import ./expansion { product_at }
import ./fraction { ratio, whole }
import ./lindstedt { Solution }
import ./oscillator { Oscillator }
import ./polynomial { Monomial }
import ./rational { integer }

// Returns the coefficient of eps^n in the product of two series in eps.
fn product_term(a: [Cosines], b: [Cosines], n: Size) -> Cosines {
  claim every at: Point {
    result.value(at) == product_at(values(a, at), values(b, at), n)
  } by {
    rational.has_identities(result.value(at))
  }

  var sum = cosines.zero()
  prove every at: Point {
    sum.value(at).plus(product_at(values(a, at), values(b, at), n))
      == product_at(values(a, at), values(b, at), n)
  } by {
    rational.has_identities(product_at(values(a, at), values(b, at), n))
  }

  for i in 0..n + 1 {
    invariant i <= a.size
    invariant every at: Point {
      sum.value(at).plus(product_at(values(a, at)[i..], values(b, at), n - i))
        == product_at(values(a, at), values(b, at), n)
    }

    term = a[i].mul(b[n - i])
    prove every at: Point {
      sum.value(at)
          .plus(term.value(at))
          .plus(product_at(values(a, at)[i + 1..], values(b, at), n - i - 1))
        == product_at(values(a, at), values(b, at), n)
    } by {
      rational.sums_regroup(
        sum.value(at),
        term.value(at),
        product_at(values(a, at)[i + 1..], values(b, at), n - i - 1),
      )
    }

    sum = sum.add(term)
  }

  sum
}

// Multiplies two series in eps that have the same number of orders, and keeps that many.
fn product(a: [Cosines], b: [Cosines]) -> List<Cosines> {
  claim result.size == a.size
  claim every at: Point {
    values(result, at) == expansion.product(values(a, at), values(b, at))
  }

  List.filled_by(a.size, n => product_term(a, b, n))
}

fn power(x: [Cosines], exponent: u32) -> List<Cosines> {
  claim result.size == x.size
  claim every at: Point {
    values(result, at) == expansion.power(values(x, at), exponent)
  } by {
    expansion.first_power(values(x, at))
    expansion.exponents_add(values(x, at), exponent / 2, exponent / 2)
    expansion.exponents_add(values(x, at), exponent / 2 * 2, 1)
  }

  if exponent == 0 {
    return List.filled_by(x.size, n => cosines.constant(whole(if n == 0 { 1 } else { 0 })))
  }

  if exponent == 1 { return copy x }
  root = power(x, exponent / 2)
  square = product(root, root)
  if exponent % 2 == 0 { square } else { product(square, x) }
}

// Returns the series of one monomial, but for its factor of eps.
fn substitute(monomial: Monomial, oscillator: Oscillator, solution: Solution) -> List<Cosines> {
  require monomial.eps < solution.x.size
  proved require solution.omega_squared.size == solution.x.size
  claim result.size >= solution.x.size - monomial.eps
  claim every at: Point {
    every n in 0..solution.x.size - monomial.eps {
      result[n].value(at) == monomial_at(
        monomial,
        values(solution.x, at),
        acceleration(oscillator, solution, at),
        n + monomial.eps,
      )
    }
  } by {
    expansion.power_of_prefix(values(solution.x, at), solution.x.size - monomial.eps, monomial.x)
    prove values(solution.x[..solution.x.size - monomial.eps], at)
      == values(solution.x, at)[..solution.x.size - monomial.eps]
  }

  x = solution.x
  if monomial.acceleration == 0 { return power(x[..x.size - monomial.eps], monomial.x) }
  scaled = x.map(each => each.second_derivative().scale(oscillator.stiffness))
  prove every at: Point {
    values(scaled, at) == x.map(each => each.acceleration(at).times(oscillator.stiffness.value()))
  }

  product(solution.omega_squared, scaled)
}

// Returns what's left of the equation at each order.
fn residual(oscillator: Oscillator, solution: Solution) -> List<Cosines> {
  proved require solution.omega_squared.size == solution.x.size
  claim result.size == solution.x.size
  claim every at: Point {
    every n, error in result {
      error.value(at) == exactness.error(oscillator, solution, at, n)
    }
  }

  terms = oscillator.equation.terms.entry_list()
  var left = List.filled(solution.x.size, cosines.zero())
  for done, term in terms {
    invariant left.size == solution.x.size
    invariant every at: Point {
      every n, error in left {
        error.value(at) == error_at(
          terms[..done],
          values(solution.x, at),
          acceleration(oscillator, solution, at),
          n,
        )
      }
    }

    shift = term.key.eps
    series = if shift < left.size {
      substitute(term.key, oscillator, solution)
    } else {
      List<Cosines>()
    }

    next = List.filled_by(left.size, n => if n < shift {
      left[n]
    } else {
      left[n].add(series[n - shift].scale(term.value))
    })

    prove every at: Point {
      every n, error in next {
        error.value(at) == left[n].value(at).plus(
          monomial_at(term.key, values(solution.x, at), acceleration(oscillator, solution, at), n)
            .times(term.value.value())
        )
      }
    } by {
      rational.has_identities(term.value.value())
      prove every each in left { each.value(at).plus(integer(0)) == each.value(at) } by {
        rational.has_identities(each.value(at))
      }
    }

    left = next
  }

  left
}

fn measure_amplitude(x: Cosines, convention: Convention) -> Cosines {
  claim every at: Point {
    result.value(at) == exactness.amplitude_of(x, convention, at.amplitude)
  }

  match convention {
    :initial => x.at_start()
    :fundamental => x.coefficient(1)
    :swing => x.at_start().sub(x.half_turn_later().at_start()).scale(ratio(1, 2))
  }
}

// The motion starts at rest without a check, since a cosine's slope at 0 is 0.
fn has_stated_amplitude(solution: Solution) -> Bool {
  claim every at: Point {
    if result { exactness.keeps_amplitude(solution, at) }
  } by {
    rational.has_identities(integer(at.amplitude))
  }

  amplitudes = solution.x.map(x => measure_amplitude(x, solution.convention))
  amplitudes[0].has_same_value(cosines.single(whole(1), Mode { harmonic: 0, power: 1 }))
    and amplitudes[1..].all(each => each.is_zero())
}

fn has_steady_frequency(solution: Solution) -> Bool {
  proved require solution.omega_squared.size == solution.omega.size
  claim every at: Point {
    if result { exactness.keeps_frequency(solution, at) }
  }

  square = product(solution.omega, solution.omega)
  solution.omega[0].has_same_value(cosines.constant(whole(1)))
    and solution.omega.all(each => each.is_steady())
    and solution.omega_squared.all(each => each.is_steady())
    and every n, each in square { each.has_same_value(solution.omega_squared[n]) }
}

pub fn is_solution(solution: Solution, oscillator: Oscillator, order: u32) -> Bool {
  claim if result { exactness.solves(solution, oscillator, order) }

  size = Int(order) + 1
  solution.x.size == size
    and solution.omega.size == size
    and solution.omega_squared.size == size
    and has_stated_amplitude(solution)
    and has_steady_frequency(solution)
    and residual(oscillator, solution).all(error => error.is_zero())
}

// Solves the equation, and gives out the solution only if it passes the check.
pub fn solve_and_check(oscillator: Oscillator, convention: Convention, order: u32) -> Solution {
  claim result.convention == convention and exactness.solves(result, oscillator, order)

  solution = lindstedt.solve(oscillator, convention, order)
  if not is_solution(solution, oscillator, order) { panic("the series doesn't solve the equation") }
  solution
}
