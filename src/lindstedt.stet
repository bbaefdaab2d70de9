// The Lindstedt method.
//
// With tau = omega t, and omega measured in units of the linear oscillator's frequency, the
// equation is `omega^2 x'' + x + the perturbations = 0`, where each prime is now d/dtau. Its part
// in eps^n is
//
//     x[n]'' + x[n] = forcing + omega^2[n] B cos(tau)
//
// where B cos(tau) is the part of x[0] that moves, and the forcing depends only on lower orders.
// Any cos(tau) on the right would resonate, and put `tau sin(tau)` in x[n], so omega^2[n] is chosen
// to cancel it.
//
// About a point C, all of that is done for (x - C) / eps. B is then A, less any part of the
// amplitude that a constant force accounts for.
import ./convention { Convention }
import ./cosines { Cosines, Mode }
import ./fraction { Fraction, ratio, whole }
import ./oscillator { Oscillator, Perturbation }

// A higher order has probably been miscopied, and deriving it could use up the memory.
pub const max_order = 1000

// Item n of each list is the coefficient of eps^n.
pub data Solution {
  convention: Convention,
  omega: List<Cosines>,
  omega_squared: List<Cosines>,
  x: List<Cosines>,
  period: List<Cosines> = [],  // This is only filled in where it's wanted.
}

// The series of x^2, x^3 and so on, each as far as it has been needed.
type Powers { series: Map<u32, List<Cosines>> = Map() }

// Returns the coefficient of eps^order in x^power. `x` has to be known through that order.
fn Powers.get(edit self, x: [Cosines], power: u32, order: Size) -> Cosines {
  if power == 0 {
    return if order == 0 { cosines.constant(whole(1)) } else { cosines.zero() }
  }

  if power == 1 { return x[order] }

  half = power / 2
  known = @series.get_or_insert(power, []).size
  for n in known..=order {
    var sum = cosines.zero()
    for i in 0..=n {
      sum = sum.add(@get(x, half, i).mul(@get(x, power - half, n - i)))
    }

    @series[power].push(sum)
  }

  @series[power][order]
}

fn cosine(coefficient: Fraction, harmonic: Size) -> Cosines {
  cosines.single(coefficient, Mode { harmonic, power: 0 })
}

// Returns the forcing of the first order that `known` doesn't have.
fn next_forcing(perturbations: [Perturbation], known: Solution, edit powers: Powers) -> Cosines {
  n = known.x.size
  var forcing = cosines.zero()
  for i in 1..n {
    forcing = forcing.sub(known.omega_squared[i].mul(known.x[n - i].second_derivative()))
  }

  for term in perturbations {
    if term.order > n { continue }
    forcing = forcing.sub(powers.get(known.x, term.power, n - term.order).scale(term.coefficient))
  }

  forcing
}

// Solves `x'' + x = forcing`, once the forcing's cos(tau) is canceled. Any multiple of cos(tau) may
// be added to a solution, and this adds the one that leaves the amplitude as it was.
fn response(forcing: Cosines, convention: Convention) -> Cosines {
  var x = cosines.zero(), amplitude = cosines.zero()
  for k in forcing.harmonics() {
    if k == 1 { continue }
    coefficient = forcing.coefficient(k).scale(ratio(1, 1 - k * k))
    x = x.add(coefficient.mul(cosine(whole(1), k)))
    if convention.counts(k) { amplitude = amplitude.add(coefficient) }
  }

  x.sub(amplitude.mul(cosine(whole(1), 1)))
}

// Returns the next coefficient of omega, from the same one of its square.
fn next_omega(omega: [Cosines], square: Cosines) -> Cosines {
  var rest = square
  for i in 1..omega.size { rest = rest.sub(omega[i].mul(omega[omega.size - i])) }
  rest.scale(ratio(1, 2))
}

fn Solution.push_frequency(edit self, take square: Cosines) {
  @omega.push(next_omega(@omega, square))
  @omega_squared.push(square)
}

// About a point, omega[n] first acts on the equation at eps^(n + 1). So the result then goes one
// order further, for the check to substitute, and that order isn't to be shown.
pub fn solve(oscillator: Oscillator, convention: Convention, order: u32) -> Solution {
  proved require order <= max_order
  claim result.convention == convention

  perturbations = oscillator.perturbations(order)
  var powers = Powers {}
  var solution = Solution {
    convention,
    omega: [cosines.constant(whole(1))],
    omega_squared: [cosines.constant(whole(1))],
    x: [],
  }

  shift = response(next_forcing(perturbations, solution, edit powers), convention)
  solution.x.push(shift.add(cosines.single(whole(1), Mode { harmonic: 1, power: 1 })))
  resting_amplitude = shift.number(1, whole(0)).neg()  // B is 0 for this value of A.

  for _ in 0..order {
    forcing = next_forcing(perturbations, solution, edit powers)

    // Under each convention, the true solution's frequency is a polynomial in A at every order.
    correction = forcing.coefficient(1).divide_by_amplitude_minus(resting_amplitude)
      else panic("the resonant term is a multiple of B")
    solution.push_frequency(correction.neg())
    solution.x.push(response(forcing, convention))
  }

  if oscillator.about is some(center) {
    // The frequency's new order is a placeholder. It only multiplies C'', so any value would do.
    solution.x.insert(0, cosines.constant(center))
    solution.push_frequency(cosines.zero())
  }

  solution
}
