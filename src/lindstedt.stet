// The Lindstedt method.
//
// With tau = omega t, and omega measured in units of the linear oscillator's frequency, the
// equation is `omega^2 x'' + x + the perturbations = 0`, where each prime is now d/dtau. Its part
// in eps^n is
//
//     x[n]'' + x[n] = forcing + omega^2[n] B cos(tau)
//
// where B cos(tau) is the part of x[0] that moves, and the forcing depends only on lower orders.
// Any cos(tau) on the right would resonate, and put `tau sin(tau)` in x[n], so omega^2[n] is chosen
// to cancel it.
//
// About a point C, all of that is done for (x - C) / eps. B is then A, less any part of the
// amplitude that a constant force accounts for.
//
// A number for A can be put in at the start, so that no powers of A have to be carried. But if it
// makes B 0, nothing resonates, and any frequency would do. The amplitude is then taken as that
// number plus eps A, so that x[1] is the first order to move, and plays the part of x[0] above.
import ./convention { Convention }
import ./cosines { Cosines, Mode }
import ./fraction { Fraction, ratio, whole }
import ./oscillator { Oscillator, Perturbation }

// A higher order has probably been miscopied, and deriving it could use up the memory.
pub const max_order = 1000

// What a series has for its amplitude.
pub type Form =
  | general          // The variable A.
  | fixed(Fraction)  // This number.
  | near(Fraction)   // This number plus eps A, which is the number itself where A is 0.

// Whether a series of this form gives the coefficients for this value of A, or for none.
pub spec fn Form.serves(self, value: Fraction?) -> Bool {
  match self {
    :general => true
    :fixed(number) | :near(number) => value is some(wanted) and wanted.value() == number.value()
  }
}

// The first order that moves.
fn Form.lead(self) -> u32 {
  if self is :near(_) { 1 } else { 0 }
}

// The coefficient of eps^n in the amplitude, times cos(tau). There's none after the lead.
fn Form.wave(self, n: Size) -> Cosines? {
  match (self, n) {
    (:fixed(number) | :near(number), 0) => cosine(number, 1)
    (:general, 0) | (:near(_), 1) => cosines.single(whole(1), Mode { harmonic: 1, power: 1 })
    else => none
  }
}

// Item n of each list is the coefficient of eps^n.
pub data Solution {
  convention: Convention,
  form: Form,
  omega: List<Cosines>,
  omega_squared: List<Cosines>,
  x: List<Cosines>,
}

// The series of x^2, x^3 and so on, each as far as it has been needed.
type Powers { series: Map<u32, List<Cosines>> = Map() }

// Returns the coefficient of eps^order in x^power. `x` has to be known through that order.
fn Powers.get(edit self, x: [Cosines], power: u32, order: Size) -> Cosines {
  if power == 0 {
    return if order == 0 { cosines.constant(whole(1)) } else { cosines.zero() }
  }

  if power == 1 { return x[order] }

  half = power / 2
  known = @series.get_or_insert(power, []).size
  for n in known..=order {
    var sum = cosines.zero()
    for i in 0..=n {
      sum = sum.add(@get(x, half, i).mul(@get(x, power - half, n - i)))
    }

    @series[power].push(sum)
  }

  @series[power][order]
}

fn cosine(coefficient: Fraction, harmonic: Size) -> Cosines {
  cosines.single(coefficient, Mode { harmonic, power: 0 })
}

// Returns the forcing of the first order that `known` doesn't have.
fn next_forcing(perturbations: [Perturbation], known: Solution, edit powers: Powers) -> Cosines {
  n = known.x.size
  var forcing = cosines.zero()
  for i in 1..known.omega_squared.size {
    forcing = forcing.sub(known.omega_squared[i].mul(known.x[n - i].second_derivative()))
  }

  for term in perturbations {
    if term.order > n { continue }
    forcing = forcing.sub(powers.get(known.x, term.power, n - term.order).scale(term.coefficient))
  }

  forcing
}

// Solves `x'' + x = forcing`, once the forcing's cos(tau) is canceled. Any multiple of cos(tau) may
// be added to a solution, and this adds the one that leaves the amplitude as it was.
fn response(forcing: Cosines, convention: Convention) -> Cosines {
  var x = cosines.zero(), amplitude = cosines.zero()
  for k in forcing.harmonics() {
    if k == 1 { continue }
    coefficient = forcing.coefficient(k).scale(ratio(1, 1 - k * k))
    x = x.add(coefficient.mul(cosine(whole(1), k)))
    if convention.counts(k) { amplitude = amplitude.add(coefficient) }
  }

  x.sub(amplitude.mul(cosine(whole(1), 1)))
}

// Returns the next coefficient of omega, from the same one of its square.
fn next_omega(omega: [Cosines], square: Cosines) -> Cosines {
  var rest = square
  for i in 1..omega.size { rest = rest.sub(omega[i].mul(omega[omega.size - i])) }
  rest.scale(ratio(1, 2))
}

fn Solution.push_frequency(edit self, take square: Cosines) {
  @omega.push(next_omega(@omega, square))
  @omega_squared.push(square)
}

fn unsolved(convention: Convention, form: Form) -> Solution {
  one = cosines.constant(whole(1))
  Solution { convention, form, omega: [one], omega_squared: [one], x: [] }
}

// Divides the coefficient of a resonant term by B.
fn Solution.divide_by_motion(self, resonant: Cosines) -> Cosines {
  offset = @x[@form.lead()].number(1, whole(0))  // B is this, plus A if the series has an A.
  if @form is :fixed(_) { return resonant.scale(offset.inverse()) }

  // Under each convention, the true solution's frequency is a polynomial in A at every order.
  resonant.divide_by_amplitude_minus(offset.neg())
    else panic("the resonant term is a multiple of B")
}

// Finds the next order of x, and the order of the frequency that keeps it from resonating.
fn Solution.add_order(edit self, perturbations: [Perturbation], edit powers: Powers) {
  forcing = next_forcing(perturbations, self, edit powers)
  x = response(forcing, @convention)
  if @form.wave(@x.size) is some(wave) {
    @x.push(x.add(wave))
  } else {
    @push_frequency(@divide_by_motion(forcing.coefficient(1)).neg())
    @x.push(x)
  }
}

// Whether this number for A makes B 0. It does if it's the amplitude of standing still.
fn is_at_rest(oscillator: Oscillator, convention: Convention, number: Fraction) -> Bool {
  number.has_same_value(if convention.counts(0) { oscillator.rest_point } else { whole(0) })
}

// Carrying one more term takes about as long as carrying this many more bits, as timed.
const bits_per_term = 3000

// Whether it would save time to start again with a number for A, given the general series so far.
// That leaves one term for each harmonic, but longer numbers. So it doesn't pay where a harmonic
// has just one power of A, as for `eps x^3`, or where the number is very long.
fn is_quicker_fixed(x: [Cosines], number: Fraction, order: u32) -> Bool {
  n = x.size - 1
  if n > order / 2 { return false }  // Too much would be done twice.

  degree = x[n].terms.map(term => term.mode.power).max() else return false
  bits = number.numerator.magnitude.bit_length() + number.denominator.magnitude.bit_length()
  added_bits = bits * degree * (order + 1) / x.size  // The degree grows in step with the order.

  // The extra half is a margin, for what's done twice.
  x[n].terms.size * bits_per_term > x[n].harmonics().size * (bits_per_term * 3 / 2 + added_bits)
}

// Finds x through eps^last, in this form.
fn solve_in(
  form: Form,
  perturbations: [Perturbation],
  convention: Convention,
  last: u32,
) -> Solution {
  claim result.convention == convention and identical(result.form, form)

  var solution = unsolved(convention, form), powers = Powers {}
  while solution.x.size <= last { solution.add_order(perturbations, edit powers) }
  solution
}

// Finds the general series, but returns none as soon as it would be quicker with `number` for A.
fn try_general(
  perturbations: [Perturbation],
  convention: Convention,
  order: u32,
  number: Fraction,
) -> Solution? {
  claim if result is some(found) { found.convention == convention and found.form is :general }

  var solution = unsolved(convention, :general), powers = Powers {}
  while solution.x.size <= order {
    solution.add_order(perturbations, edit powers)
    if is_quicker_fixed(solution.x, number, order) { return none }
  }

  solution
}

fn solve_in_quickest_form(
  oscillator: Oscillator,
  convention: Convention,
  order: u32,
  value: Fraction?,
) -> Solution {
  number = value else return solve_in(:general, oscillator.perturbations(order), convention, order)
  if is_at_rest(oscillator, convention, number) {
    return solve_in(:near(number), oscillator.perturbations(order + 1), convention, order + 1)
  }

  perturbations = oscillator.perturbations(order)
  try_general(perturbations, convention, order, number)
    else solve_in(:fixed(number), perturbations, convention, order)
}

// The check multiplies series of one size, and x may have more orders than omega. The placeholders
// only multiply orders of x that don't move, so any value would do.
fn Solution.pad_frequency(edit self) {
  while @omega.size < @x.size { @push_frequency(cosines.zero()) }
}

// Returns a series that serves for `value`, in whichever form is quickest.
//
// About a point, omega[n] first acts on the equation at eps^(n + 1), and in the form `near` it acts
// one order later again. So the result goes that much further, for the check to substitute, and
// those orders aren't to be shown.
pub fn solve(
  oscillator: Oscillator,
  convention: Convention,
  order: u32,
  value: Fraction? = none,
) -> Solution {
  proved require order <= 1000  // This is written out, so that a slip in max_order would show.
  claim result.convention == convention and result.form.serves(value)

  var solution = solve_in_quickest_form(oscillator, convention, order, value)
  if oscillator.about() is some(center) { solution.x.insert(0, cosines.constant(center)) }
  solution.pad_frequency()
  solution
}
