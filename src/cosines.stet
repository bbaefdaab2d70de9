// Exact trigonometric series: finite sums of terms such as `3/8 A^2 cos(4 tau)`.
//
// There's no way to write a term such as `tau sin(tau)` here, so no series can grow with time.
part proofs/cosines

import big { Integer }
import ./fraction { Fraction, common_factor, divide_exactly, whole }
import ./polynomial { Monomial, Polynomial }
import ./rational { Rational, integer, quotient }

// Stands for `A^power cos(harmonic tau)`.
pub data Mode { harmonic: Size, power: Size }

pub data Term { mode: Mode, numerator: Integer }

// The terms share one denominator, so that a product's inner loop needs only whole numbers. No two
// of them have the same mode, and none is 0.
pub type Cosines { pub readonly terms: List<Term>, pub readonly denominator: Integer }
  claim @denominator.value() > 0

// The claims say what a series is worth at each whole value of A and of cos(tau). A series is a
// polynomial in those two, so series that agree at all such points are the same for any A and tau.
pub spec data Point { amplitude: Int, cosine: Int }

// Gives cos(k tau) from c = cos(tau), by Chebyshev's recurrence.
pub spec fn cosine(k: Int, c: Int) -> Int {
  if k <= 0 { 1 } else if k == 1 { c } else { 2 * c * cosine(k - 1, c) - cosine(k - 2, c) }
}

pub spec fn Mode.value(self, at: Point) -> Int {
  big.power(at.amplitude, @power) * cosine(@harmonic, at.cosine)
}

pub spec fn Term.value(self, at: Point) -> Int { @numerator.value() * @mode.value(at) }
pub spec fn total(terms: [Term], at: Point) -> Int { terms.sum(term => term.value(at)) }

pub spec fn Cosines.value(self, at: Point) -> Rational {
  quotient(total(@terms, at), @denominator.value())
}

// These differentiate that recurrence by the product rule. The first derivative of cos(k tau) is
// `-sin(tau) slope(k, c)`, and the second is `curvature(k, c)`, since sin(tau)^2 is 1 - c^2.
spec fn slope(k: Int, c: Int) -> Int {
  if k <= 0 {
    0
  } else if k == 1 {
    1
  } else {
    2 * (cosine(k - 1, c) + c * slope(k - 1, c)) - slope(k - 2, c)
  }
}

pub spec fn curvature(k: Int, c: Int) -> Int {
  if k <= 0 { return 0 }
  if k == 1 { return -c }
  2 * (-c * cosine(k - 1, c) + 2 * (1 - c * c) * slope(k - 1, c) + c * curvature(k - 1, c))
    - curvature(k - 2, c)
}

pub spec fn Term.height(self, at: Point) -> Int {
  @numerator.value() * big.power(at.amplitude, @mode.power)
}

// The second derivative with respect to tau.
pub spec fn Cosines.acceleration(self, at: Point) -> Rational {
  top = @terms.sum(term => term.height(at) * curvature(term.mode.harmonic, at.cosine))
  quotient(top, @denominator.value())
}

// The number that multiplies `A^power cos(harmonic tau)`.
pub spec fn Cosines.weight(self, harmonic: Int, power: Int) -> Rational {
  quotient(numerator_of(@terms, harmonic, power), @denominator.value())
}

spec fn numerator_of(terms: [Term], harmonic: Int, power: Int) -> Int {
  terms.sum(term => if term.mode.harmonic == harmonic and term.mode.power == power {
    term.numerator.value()
  } else {
    0
  })
}

// What multiplies `cos(harmonic tau)`, for this value of A.
pub spec fn Cosines.height(self, harmonic: Int, amplitude: Rational) -> Rational {
  height_of(@terms, @denominator.value(), harmonic, amplitude)
}

pub spec fn height_of(
  terms: [Term],
  denominator: Int,
  harmonic: Int,
  amplitude: Rational,
) -> Rational {
  term = terms.last() else return integer(0)
  earlier = height_of(terms[..terms.size - 1], denominator, harmonic, amplitude)
  if term.mode.harmonic != harmonic { return earlier }
  earlier.plus(
    quotient(term.numerator.value(), denominator).times(amplitude.power(term.mode.power))
  )
}

// Whether the series is worth just its constant part, which doesn't change with tau.
pub spec fn Cosines.is_steady_at(self, at: Point) -> Bool {
  @value(at) == @height(0, integer(at.amplitude))
}

// Whether it has no harmonic but 0, for any A.
pub spec fn Cosines.is_still(self) -> Bool {
  every term in @terms { term.mode.harmonic == 0 }
}

// Adds up terms, and merges those that have the same mode.
type Collector { terms: List<Term> = [], positions: Map<Mode, Size> = Map() }
  claim every mode, index in @positions { index < @terms.size and @terms[index].mode == mode }

fn Collector.add(edit self, mode: Mode, amount: Integer) {
  claim every at: Point {
    total(@terms, at) == total(old @terms, at) + amount.value() * mode.value(at)
  }

  if @positions.get(mode) is some(index) {
    @terms[index].numerator = @terms[index].numerator.add(amount)
  } else {
    @positions[mode] = @terms.size
    @terms.push(Term { mode, numerator: amount })
  }
}

fn Collector.add_scaled(edit self, terms: [Term], factor: Integer) {
  claim every at: Point {
    total(@terms, at) == total(old @terms, at) + factor.value() * total(terms, at)
  }

  for n, term in terms {
    prove every at: Point {
      total(terms[..n + 1], at) == total(terms[..n], at) + term.value(at)
    }

    @add(term.mode, term.numerator.mul(factor))
  }
}

// Adds twice the product, by 2 cos(j) cos(k) = cos(j + k) + cos(j - k).
fn Collector.add_double_product(edit self, left: Term, right: Term) {
  claim every at: Point {
    total(@terms, at) == total(old @terms, at) + 2 * left.value(at) * right.value(at)
  }

  amount = left.numerator.mul(right.numerator)
  power = left.mode.power + right.mode.power
  high = Mode { harmonic: left.mode.harmonic + right.mode.harmonic, power }
  low = Mode { harmonic: (left.mode.harmonic - right.mode.harmonic).abs(), power }
  prove every at: Point {
    2 * left.value(at) * right.value(at)
      == amount.value() * high.value(at) + amount.value() * low.value(at)
  } by {
    product_of_modes(left.mode, right.mode, high, low, at)
  }

  @add(high, amount)
  @add(low, amount)
}

fn Collector.add_double_products(edit self, left: Term, terms: [Term]) {
  claim every at: Point {
    total(@terms, at) == total(old @terms, at) + 2 * left.value(at) * total(terms, at)
  }

  for right in terms { @add_double_product(left, right) }
}

// Drops the terms that are 0, and cancels what the rest have in common with the denominator.
fn reduced(terms: [Term], denominator: Integer) -> Cosines {
  proved require denominator.value() > 0
  claim every at: Point {
    result.value(at) == quotient(total(terms, at), denominator.value())
  } by {
    rational.same_quotient(
      total(result.terms, at),
      result.denominator.value(),
      total(terms, at),
      denominator.value(),
    )
  }

  var factor = denominator
  for term in terms { factor = common_factor(term.numerator, factor) }

  var kept = List<Term>()
  for n, term in terms {
    invariant every at: Point { total(kept, at) * factor.value() == total(terms[..n], at) }

    prove every at: Point {
      total(terms[..n + 1], at) == total(terms[..n], at) + term.value(at)
    }

    if not term.numerator.is_zero() {
      kept.push(Term { mode: term.mode, numerator: divide_exactly(term.numerator, factor) })
    }
  }

  Cosines { terms: kept, denominator: divide_exactly(denominator, factor) }
}

pub fn zero() -> Cosines {
  claim every at: Point { result.value(at) == integer(0) }

  Cosines { terms: [], denominator: Integer.from_int(1) }
}

pub fn single(coefficient: Fraction, mode: Mode) -> Cosines {
  claim every at: Point {
    result.value(at) == coefficient.value().times(integer(mode.value(at)))
  } by {
    rational.multiply_quotients(
      coefficient.numerator.value(),
      coefficient.denominator.value(),
      mode.value(at),
      1,
    )
  }

  reduced([Term { mode, numerator: coefficient.numerator }], coefficient.denominator)
}

pub fn constant(value: Fraction) -> Cosines {
  claim every at: Point { result.value(at) == value.value() }

  single(value, Mode { harmonic: 0, power: 0 })
}

pub fn Cosines.is_zero(self) -> Bool {
  claim if result {
    every at: Point { @value(at) == integer(0) }
  }

  @terms.is_empty()
}

pub fn Cosines.add(self, other: Cosines) -> Cosines {
  claim every at: Point { result.value(at) == @value(at).plus(other.value(at)) } by {
    rational.has_identities(result.value(at))
  }

  if @is_zero() { return copy other }
  if other.is_zero() { return copy self }

  common = common_factor(@denominator, other.denominator)
  own_factor = divide_exactly(other.denominator, common)
  var sum = Collector {}
  sum.add_scaled(@terms, own_factor)
  sum.add_scaled(other.terms, divide_exactly(@denominator, common))
  denominator = @denominator.mul(own_factor)
  prove every at: Point {
    quotient(total(sum.terms, at), denominator.value()) == @value(at).plus(other.value(at))
  } by {
    is_sum(self, other, at, total(sum.terms, at), denominator.value())
  }

  reduced(sum.terms, denominator)
}

pub fn Cosines.mul(self, other: Cosines) -> Cosines {
  claim every at: Point { result.value(at) == @value(at).times(other.value(at)) } by {
    doubled_product(self, other, at)
    rational.zero_product(@value(at), other.value(at))
  }

  if @is_zero() or other.is_zero() { return zero() }

  var product = Collector {}
  for n, term in @terms {
    invariant every at: Point {
      total(product.terms, at) == 2 * total(@terms[..n], at) * total(other.terms, at)
    }

    product.add_double_products(term, other.terms)
  }

  reduced(product.terms, @denominator.mul(other.denominator).mul_int(2))
}

pub fn Cosines.scale(self, factor: Fraction) -> Cosines {
  claim every at: Point { result.value(at) == @value(at).times(factor.value()) }

  @mul(constant(factor))
}

pub fn Cosines.neg(self) -> Cosines {
  claim every at: Point { result.value(at) == @value(at).times(integer(-1)) } by {
    rational.multiply_quotients(total(@terms, at), @denominator.value(), -1, 1)
  }

  var negated = Collector {}
  negated.add_scaled(@terms, Integer.from_int(-1))
  Cosines { terms: negated.terms, denominator: @denominator }
}

pub fn Cosines.sub(self, other: Cosines) -> Cosines {
  claim every at: Point { result.value(at) == @value(at).minus(other.value(at)) }

  @add(other.neg())
}

pub fn Cosines.has_same_value(self, other: Cosines) -> Bool {
  claim every at: Point {
    if result { @value(at) == other.value(at) }
  } by {
    rational.no_difference(@value(at), other.value(at))
  }

  @sub(other).is_zero()
}

// Differentiates twice with respect to tau.
pub fn Cosines.second_derivative(self) -> Cosines {
  claim every at: Point { result.value(at) == @acceleration(at) }

  terms = @terms.map(term => {
    k = term.mode.harmonic
    Term { mode: term.mode, numerator: term.numerator.mul_int(k).mul_int(-k) }
  })

  prove every at: Point {
    total(terms, at)
      == @terms.sum(term => term.height(at) * curvature(term.mode.harmonic, at.cosine))
  } by {
    prove every i, term in @terms {
      terms[i].value(at) == term.height(at) * curvature(term.mode.harmonic, at.cosine)
    } by {
      curvature_by_cosine(term.mode.harmonic, at.cosine)
    }
  }

  reduced(terms, @denominator)
}

// Replaces tau with tau + pi, which negates the odd harmonics.
pub fn Cosines.half_turn_later(self) -> Cosines {
  claim every at: Point {
    result.value(at) == @value(Point { ..at, cosine: -at.cosine })
  }

  terms = @terms.map(term => if term.mode.harmonic % 2 == 0 {
    term
  } else {
    Term { ..term, numerator: term.numerator.neg() }
  })

  prove every at: Point {
    total(terms, at) == total(@terms, Point { ..at, cosine: -at.cosine })
  } by {
    prove every term in @terms {
      cosine(term.mode.harmonic, -at.cosine)
        == if term.mode.harmonic % 2 == 0 {
          cosine(term.mode.harmonic, at.cosine)
        } else {
          -cosine(term.mode.harmonic, at.cosine)
        }
    } by {
      half_turn(term.mode.harmonic, at.cosine)
    }
  }

  Cosines { terms, denominator: @denominator }
}

// Divides a series that doesn't depend on tau by `A - root`. Returns none if there's a remainder.
pub fn Cosines.divide_by_amplitude_minus(self, root: Fraction) -> Cosines? {
  require @is_steady()

  dividend = @polynomial(0)
  degree = @terms.map(term => term.mode.power).max() else return zero()
  var result = zero(), carry = whole(0)
  for power in reverse 0..=degree {
    if not carry.is_zero() {
      result = result.add(single(carry, Mode { harmonic: 0, power }))
    }

    carry = carry.mul(root).add(dividend.coefficient(Monomial { amplitude: u32(power) }))
  }

  if carry.is_zero() { result } else { none }
}

// Lists the harmonics that have a term, lowest first.
pub fn Cosines.harmonics(self) -> List<Size> {
  claim every term in @terms { result.has(term.mode.harmonic) }

  var harmonics = @terms.map(term => term.mode.harmonic).sorted()
  harmonics.dedup()
  harmonics
}

pub fn Cosines.is_steady(self) -> Bool {
  claim result == @is_still()
  claim every at: Point {
    if result { @is_steady_at(at) }
  } by {
    whole_height(@terms, @denominator.value(), 0, at)
    if result { steady_total(@terms, at) }
  }

  @terms.all(term => term.mode.harmonic == 0)
}

// Returns the coefficient of `cos(harmonic tau)`, which depends on A but not on tau.
pub fn Cosines.coefficient(self, harmonic: Size) -> Cosines {
  claim every at: Point { result.value(at) == @height(harmonic, integer(at.amplitude)) } by {
    whole_height(@terms, @denominator.value(), harmonic, at)
  }

  terms = @terms
    .filter(term => term.mode.harmonic == harmonic)
    .map(term => Term { ..term, mode: Mode { ..term.mode, harmonic: 0 } })
  prove every at: Point {
    total(terms, at)
      == @terms.sum(term => if term.mode.harmonic == harmonic { term.height(at) } else { 0 })
  }

  reduced(terms, @denominator)
}

// Returns the same coefficient as a polynomial in A.
pub fn Cosines.polynomial(self, harmonic: Size) -> Polynomial {
  claim every monomial: Monomial {
    result.weight(monomial)
      == if monomial.is_power_of_amplitude() {
        @weight(harmonic, monomial.amplitude)
      } else {
        integer(0)
      }
  }

  var sum = polynomial.zero()
  proof rational.same_quotient(0, 1, 0, @denominator.value())
  for n, term in @terms {
    invariant every monomial: Monomial {
      sum.weight(monomial)
        == if monomial.is_power_of_amplitude() {
          quotient(numerator_of(@terms[..n], harmonic, monomial.amplitude), @denominator.value())
        } else {
          integer(0)
        }
    }

    if term.mode.harmonic != harmonic { continue }
    proof rational.add_alike(
      numerator_of(@terms[..n], harmonic, term.mode.power),
      term.numerator.value(),
      @denominator.value(),
    )
    sum.add_term(Fraction(term.numerator, @denominator), Monomial {
      amplitude: u32(term.mode.power),
    })
  }

  sum
}

// Returns the same coefficient with a number in place of A.
pub fn Cosines.number(self, harmonic: Size, amplitude: Fraction) -> Fraction {
  claim result.value() == @height(harmonic, amplitude.value())

  var sum = whole(0)
  for n, term in @terms {
    invariant sum.value()
      == height_of(@terms[..n], @denominator.value(), harmonic, amplitude.value())

    if term.mode.harmonic != harmonic { continue }
    sum = sum.add(Fraction(term.numerator, @denominator).mul(amplitude.pow(term.mode.power)))
  }

  sum
}

// Returns the value at tau = 0, which depends only on A.
pub fn Cosines.at_start(self) -> Cosines {
  claim every at: Point { result.value(at) == @value(Point { ..at, cosine: 1 }) }

  var sum = Collector {}
  for n, term in @terms {
    invariant every at: Point {
      total(sum.terms, at) == total(@terms[..n], Point { ..at, cosine: 1 })
    }

    prove every at: Point {
      total(@terms[..n + 1], at) == total(@terms[..n], at) + term.value(at)
    }

    proof starts_at_one(term.mode.harmonic)
    sum.add(Mode { ..term.mode, harmonic: 0 }, term.numerator)
  }

  reduced(sum.terms, @denominator)
}
