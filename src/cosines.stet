// Exact trigonometric series: finite sums of terms such as `3/8 A^2 cos(4 tau)`.
//
// There's no way to write a term such as `tau sin(tau)` here, so no series can grow with time.
part proofs/cosines

import big { Integer }
import ./fraction { Fraction, common_factor, divide_exactly }
import ./polynomial { Monomial, Polynomial }

// Stands for `A^power cos(harmonic tau)`.
pub data Mode { harmonic: Size, power: Size }

pub data Term { mode: Mode, numerator: Integer }

// The terms share one denominator, so that a product's inner loop needs only whole numbers. No two
// of them have the same mode, and none is 0.
pub type Cosines { pub readonly terms: List<Term>, pub readonly denominator: Integer }
  claim @denominator.value() > 0

// The claims say what a series is worth at each whole value of A and of cos(tau). A series is a
// polynomial in those two, so series that agree at all such points are the same for any A and tau.
pub data Point { amplitude: Int, cosine: Int }

// Gives cos(k tau) from c = cos(tau), by Chebyshev's recurrence.
pub spec fn cosine(k: Int, c: Int) -> Int {
  if k <= 0 { 1 } else if k == 1 { c } else { 2 * c * cosine(k - 1, c) - cosine(k - 2, c) }
}

pub spec fn Mode.value(self, at: Point) -> Int {
  big.power(at.amplitude, @power) * cosine(@harmonic, at.cosine)
}

pub spec fn Term.value(self, at: Point) -> Int { @numerator.value() * @mode.value(at) }
pub spec fn total(terms: [Term], at: Point) -> Int { terms.sum(term => term.value(at)) }

// Whether the series is worth `top / bottom` at this point.
pub spec fn Cosines.equals(self, at: Point, top: Int, bottom: Int) -> Bool {
  total(@terms, at) * bottom == top * @denominator.value()
}

// Adds up terms, and merges those that have the same mode.
type Collector { terms: List<Term> = [], positions: Map<Mode, Size> = Map() }
  claim every mode, index in @positions { index < @terms.size and @terms[index].mode == mode }

fn Collector.add(edit self, mode: Mode, amount: Integer) {
  claim every at: Point {
    total(@terms, at) == total(old @terms, at) + amount.value() * mode.value(at)
  }

  if @positions.get(mode) is some(index) {
    @terms[index].numerator = @terms[index].numerator.add(amount)
  } else {
    @positions[mode] = @terms.size
    @terms.push(Term { mode, numerator: amount })
  }
}

fn Collector.add_scaled(edit self, terms: [Term], factor: Integer) {
  claim every at: Point {
    total(@terms, at) == total(old @terms, at) + factor.value() * total(terms, at)
  }

  for n, term in terms {
    prove every at: Point {
      total(terms[..n + 1], at) == total(terms[..n], at) + term.value(at)
    }

    @add(term.mode, term.numerator.mul(factor))
  }
}

// Adds twice the product, by 2 cos(j) cos(k) = cos(j + k) + cos(j - k).
fn Collector.add_double_product(edit self, left: Term, right: Term) {
  claim every at: Point {
    total(@terms, at) == total(old @terms, at) + 2 * left.value(at) * right.value(at)
  }

  amount = left.numerator.mul(right.numerator)
  power = left.mode.power + right.mode.power
  high = Mode { harmonic: left.mode.harmonic + right.mode.harmonic, power }
  low = Mode { harmonic: (left.mode.harmonic - right.mode.harmonic).abs(), power }
  prove every at: Point {
    2 * left.value(at) * right.value(at)
      == amount.value() * high.value(at) + amount.value() * low.value(at)
  } by {
    product_of_modes(left.mode, right.mode, high, low, at)
  }

  @add(high, amount)
  @add(low, amount)
}

fn Collector.add_double_products(edit self, left: Term, terms: [Term]) {
  claim every at: Point {
    total(@terms, at) == total(old @terms, at) + 2 * left.value(at) * total(terms, at)
  }

  for right in terms { @add_double_product(left, right) }
}

// Drops the terms that are 0, and cancels what the rest have in common with the denominator.
fn reduced(terms: [Term], denominator: Integer) -> Cosines {
  proved require denominator.value() > 0
  claim every at: Point { result.equals(at, total(terms, at), denominator.value()) }

  var factor = denominator
  for term in terms { factor = common_factor(term.numerator, factor) }

  var kept = List<Term>()
  for n, term in terms {
    invariant every at: Point { total(kept, at) * factor.value() == total(terms[..n], at) }

    prove every at: Point {
      total(terms[..n + 1], at) == total(terms[..n], at) + term.value(at)
    }

    if not term.numerator.is_zero() {
      kept.push(Term { mode: term.mode, numerator: divide_exactly(term.numerator, factor) })
    }
  }

  Cosines { terms: kept, denominator: divide_exactly(denominator, factor) }
}

pub fn zero() -> Cosines { Cosines { terms: [], denominator: Integer.from_int(1) } }

pub fn single(coefficient: Fraction, mode: Mode) -> Cosines {
  claim every at: Point {
    result.equals(
      at,
      coefficient.numerator.value() * mode.value(at),
      coefficient.denominator.value(),
    )
  }

  reduced([Term { mode, numerator: coefficient.numerator }], coefficient.denominator)
}

pub fn constant(value: Fraction) -> Cosines { single(value, Mode { harmonic: 0, power: 0 }) }

pub fn Cosines.is_zero(self) -> Bool { @terms.is_empty() }

pub fn Cosines.add(self, other: Cosines) -> Cosines {
  claim every at: Point {
    result.equals(
      at,
      total(@terms, at) * other.denominator.value() + total(other.terms, at) * @denominator.value(),
      @denominator.value() * other.denominator.value(),
    )
  }

  common = common_factor(@denominator, other.denominator)
  own_factor = divide_exactly(other.denominator, common)
  var sum = Collector {}
  sum.add_scaled(@terms, own_factor)
  sum.add_scaled(other.terms, divide_exactly(@denominator, common))
  reduced(sum.terms, @denominator.mul(own_factor))
}

pub fn Cosines.mul(self, other: Cosines) -> Cosines {
  claim every at: Point {
    result.equals(
      at,
      total(@terms, at) * total(other.terms, at),
      @denominator.value() * other.denominator.value(),
    )
  }

  var product = Collector {}
  for n, term in @terms {
    invariant every at: Point {
      total(product.terms, at) == 2 * total(@terms[..n], at) * total(other.terms, at)
    }

    product.add_double_products(term, other.terms)
  }

  reduced(product.terms, @denominator.mul(other.denominator).mul_int(2))
}

pub fn Cosines.scale(self, factor: Fraction) -> Cosines {
  claim every at: Point {
    result.equals(
      at,
      total(@terms, at) * factor.numerator.value(),
      @denominator.value() * factor.denominator.value(),
    )
  }

  @mul(constant(factor))
}

pub fn Cosines.neg(self) -> Cosines {
  claim result.denominator.value() == @denominator.value()
  claim every at: Point { total(result.terms, at) == -total(@terms, at) }

  var negated = Collector {}
  negated.add_scaled(@terms, Integer.from_int(-1))
  Cosines { terms: negated.terms, denominator: @denominator }
}

pub fn Cosines.sub(self, other: Cosines) -> Cosines {
  claim every at: Point {
    result.equals(
      at,
      total(@terms, at) * other.denominator.value() - total(other.terms, at) * @denominator.value(),
      @denominator.value() * other.denominator.value(),
    )
  }

  @add(other.neg())
}

// Differentiates twice with respect to tau.
pub fn Cosines.second_derivative(self) -> Cosines {
  terms = @terms.map(term => {
    k = term.mode.harmonic
    Term { mode: term.mode, numerator: term.numerator.mul_int(k).mul_int(-k) }
  })

  reduced(terms, @denominator)
}

// Replaces tau with tau + pi, which negates the odd harmonics.
pub fn Cosines.half_turn_later(self) -> Cosines {
  terms = @terms.map(term => if term.mode.harmonic % 2 == 0 {
    term
  } else {
    Term { ..term, numerator: term.numerator.neg() }
  })

  Cosines { terms, denominator: @denominator }
}

// Returns none if a term has no factor of A.
pub fn Cosines.divide_by_amplitude(self) -> Cosines? {
  var terms = List<Term>()
  for term in @terms {
    power = try Size.of(term.mode.power - 1)
    terms.push(Term { ..term, mode: Mode { ..term.mode, power } })
  }

  Cosines { terms, denominator: @denominator }
}

// Lists the harmonics that have a term, lowest first.
pub fn Cosines.harmonics(self) -> List<Size> {
  var harmonics = @terms.map(term => term.mode.harmonic).sorted()
  harmonics.dedup()
  harmonics
}

// Returns the coefficient of `cos(harmonic tau)`, which depends on A but not on tau.
pub fn Cosines.coefficient(self, harmonic: Size) -> Cosines {
  terms = @terms
    .filter(term => term.mode.harmonic == harmonic)
    .map(term => Term { ..term, mode: Mode { ..term.mode, harmonic: 0 } })
  reduced(terms, @denominator)
}

// Returns the value at tau = 0.
pub fn Cosines.at_start(self) -> Polynomial {
  var value = polynomial.zero()
  for term in @terms {
    value.add_term(Fraction(term.numerator, @denominator), Monomial {
      amplitude: u32(term.mode.power),
    })
  }

  value
}
