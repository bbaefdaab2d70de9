// Exact trigonometric series: finite sums of terms such as `3/8 A^2 cos(4 tau)`.
//
// There's no way to write a term such as `tau sin(tau)` here, so no series can grow with time.
import big { Integer }
import ./fraction { Fraction, common_factor, divide_exactly }
import ./polynomial { Monomial, Polynomial }

// Stands for `A^power cos(harmonic tau)`.
pub data Mode { harmonic: Size, power: Size }

pub data Term { mode: Mode, numerator: Integer }

// The terms share one denominator, so that a product's inner loop needs only whole numbers. No two
// of them have the same mode, and none is 0.
pub type Cosines { pub readonly terms: List<Term>, pub readonly denominator: Integer }

// Adds up terms, and merges those that have the same mode.
type Collector { terms: List<Term> = [], positions: Map<Mode, Size> = Map() }

fn Collector.add(edit self, mode: Mode, amount: Integer) {
  if @positions.get(mode) is some(at) {
    @terms[at].numerator = @terms[at].numerator.add(amount)
  } else {
    @positions[mode] = @terms.size
    @terms.push(Term { mode, numerator: amount })
  }
}

fn Collector.add_scaled(edit self, terms: [Term], factor: Integer) {
  for term in terms { @add(term.mode, term.numerator.mul(factor)) }
}

// Adds twice the product, by 2 cos(j) cos(k) = cos(j + k) + cos(j - k).
fn Collector.add_double_product(edit self, left: Term, terms: [Term]) {
  for right in terms {
    amount = left.numerator.mul(right.numerator)
    power = left.mode.power + right.mode.power
    @add(Mode { harmonic: left.mode.harmonic + right.mode.harmonic, power }, amount)
    @add(Mode { harmonic: (left.mode.harmonic - right.mode.harmonic).abs(), power }, amount)
  }
}

// Drops the terms that are 0, and cancels what the rest have in common with the denominator.
fn reduced(terms: [Term], denominator: Integer) -> Cosines {
  var factor = denominator
  for term in terms { factor = common_factor(term.numerator, factor) }

  var kept = List<Term>()
  for term in terms {
    if not term.numerator.is_zero() {
      kept.push(Term { mode: term.mode, numerator: divide_exactly(term.numerator, factor) })
    }
  }

  Cosines { terms: kept, denominator: divide_exactly(denominator, factor) }
}

pub fn zero() -> Cosines { Cosines { terms: [], denominator: Integer.from_int(1) } }

pub fn single(coefficient: Fraction, mode: Mode) -> Cosines {
  reduced([Term { mode, numerator: coefficient.numerator }], coefficient.denominator)
}

pub fn constant(value: Fraction) -> Cosines { single(value, Mode { harmonic: 0, power: 0 }) }

pub fn Cosines.is_zero(self) -> Bool { @terms.is_empty() }

pub fn Cosines.add(self, other: Cosines) -> Cosines {
  common = common_factor(@denominator, other.denominator)
  own_factor = divide_exactly(other.denominator, common)
  var sum = Collector {}
  sum.add_scaled(@terms, own_factor)
  sum.add_scaled(other.terms, divide_exactly(@denominator, common))
  reduced(sum.terms, @denominator.mul(own_factor))
}

pub fn Cosines.mul(self, other: Cosines) -> Cosines {
  var product = Collector {}
  for term in @terms { product.add_double_product(term, other.terms) }
  reduced(product.terms, @denominator.mul(other.denominator).mul_int(2))
}

pub fn Cosines.scale(self, factor: Fraction) -> Cosines { @mul(constant(factor)) }

pub fn Cosines.sub(self, other: Cosines) -> Cosines { @add(other.scale(fraction.whole(-1))) }

// Differentiates twice with respect to tau.
pub fn Cosines.second_derivative(self) -> Cosines {
  terms = @terms.map(term => {
    k = term.mode.harmonic
    Term { mode: term.mode, numerator: term.numerator.mul_int(k).mul_int(-k) }
  })

  reduced(terms, @denominator)
}

// Replaces tau with tau + pi, which negates the odd harmonics.
pub fn Cosines.half_turn_later(self) -> Cosines {
  terms = @terms.map(term => if term.mode.harmonic % 2 == 0 {
    term
  } else {
    Term { ..term, numerator: term.numerator.neg() }
  })

  Cosines { terms, denominator: @denominator }
}

// Returns none if a term has no factor of A.
pub fn Cosines.divide_by_amplitude(self) -> Cosines? {
  var terms = List<Term>()
  for term in @terms {
    power = try Size.of(term.mode.power - 1)
    terms.push(Term { ..term, mode: Mode { ..term.mode, power } })
  }

  Cosines { terms, denominator: @denominator }
}

// Lists the harmonics that have a term, lowest first.
pub fn Cosines.harmonics(self) -> List<Size> {
  var harmonics = @terms.map(term => term.mode.harmonic).sorted()
  harmonics.dedup()
  harmonics
}

// Returns the coefficient of `cos(harmonic tau)`, which depends on A but not on tau.
pub fn Cosines.coefficient(self, harmonic: Size) -> Cosines {
  terms = @terms
    .filter(term => term.mode.harmonic == harmonic)
    .map(term => Term { ..term, mode: Mode { ..term.mode, harmonic: 0 } })
  reduced(terms, @denominator)
}

// Returns the value at tau = 0.
pub fn Cosines.at_start(self) -> Polynomial {
  var value = polynomial.zero()
  for term in @terms {
    value.add_term(Fraction(term.numerator, @denominator), Monomial {
      amplitude: u32(term.mode.power),
    })
  }

  value
}
