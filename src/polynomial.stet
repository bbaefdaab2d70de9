// Polynomials with exact coefficients, as a user writes them: an equation, or a table's entry.
import ./fraction { Fraction, whole }
import ./rational { Rational, integer }

pub table Variable | symbol: Str {
  acceleration     | "x''"
  eps              | "eps"
  x                | "x"
  amplitude        | "A"
}

// A product of variables, given by the exponent of each.
pub data Monomial { acceleration: u32 = 0, eps: u32 = 0, x: u32 = 0, amplitude: u32 = 0 }

pub spec fn Monomial.is_power_of_amplitude(self) -> Bool {
  @acceleration == 0 and @eps == 0 and @x == 0
}

pub data ExponentTooLarge {}

pub type Polynomial { pub readonly terms: Map<Monomial, Fraction> }
  claim every _, coefficient in @terms { coefficient.value() != integer(0) }

// The number that multiplies a monomial.
pub spec fn Polynomial.weight(self, monomial: Monomial) -> Rational {
  if @terms.get(monomial) is some(coefficient) { coefficient.value() } else { integer(0) }
}

pub fn Variable.monomial(self) -> Monomial {
  match self {
    :acceleration => Monomial { acceleration: 1 }
    :eps => Monomial { eps: 1 }
    :x => Monomial { x: 1 }
    :amplitude => Monomial { amplitude: 1 }
  }
}

fn Monomial.exponent(self, variable: Variable) -> u32 {
  match variable {
    :acceleration => @acceleration
    :eps => @eps
    :x => @x
    :amplitude => @amplitude
  }
}

fn add_exponents(a: u32, b: u32) -> u32 { a.checked_add(b) else fail ExponentTooLarge {} }

fn Monomial.mul(self, other: Monomial) -> Monomial {
  Monomial {
    acceleration: add_exponents(@acceleration, other.acceleration),
    eps: add_exponents(@eps, other.eps),
    x: add_exponents(@x, other.x),
    amplitude: add_exponents(@amplitude, other.amplitude),
  }
}

pub fn zero() -> Polynomial { Polynomial { terms: Map() } }

pub fn constant(value: Fraction) -> Polynomial { term(value, Monomial {}) }

pub fn term(coefficient: Fraction, monomial: Monomial) -> Polynomial {
  claim every other: Monomial {
    result.weight(other) == if other == monomial { coefficient.value() } else { integer(0) }
  }

  proof rational.has_identities(coefficient.value())
  var polynomial = zero()
  polynomial.add_term(coefficient, monomial)
  polynomial
}

pub fn Polynomial.is_zero(self) -> Bool { @terms.is_empty() }

pub fn Polynomial.has_same_value(self, other: Polynomial) -> Bool {
  claim result == every monomial: Monomial { @weight(monomial) == other.weight(monomial) }

  @is_part_of(other) and other.is_part_of(self)
}

fn Polynomial.is_part_of(self, other: Polynomial) -> Bool {
  claim result == every monomial, _ in @terms { @weight(monomial) == other.weight(monomial) }

  @terms.all((monomial, coefficient) => coefficient.has_same_value(other.coefficient(monomial)))
}

pub fn Polynomial.coefficient(self, monomial: Monomial) -> Fraction {
  claim result.value() == @weight(monomial)

  @terms.get(monomial) else whole(0)
}

pub fn Polynomial.has_variable(self) -> Bool {
  claim result
    == any monomial, _ in @terms { monomial != Monomial {} and @weight(monomial) != integer(0) }

  @terms.any((monomial, _) => monomial != Monomial {})
}

// Returns none if the value depends on a variable.
pub fn Polynomial.to_constant(self) -> Fraction? {
  if @has_variable() { return none }
  @coefficient(Monomial {})
}

pub fn Polynomial.add_term(edit self, coefficient: Fraction, monomial: Monomial) {
  claim @weight(monomial) == (old self).weight(monomial).plus(coefficient.value())
  claim every other: Monomial {
    other == monomial or @weight(other) == (old self).weight(other)
  }

  proof rational.has_identities(coefficient.value())
  sum = if @terms.get(monomial) is some(had) { had.add(coefficient) } else { coefficient }
  if sum.is_zero() { _ = @terms.swap_remove(monomial) } else { @terms[monomial] = sum }
}

pub fn Polynomial.add(take self, other: Polynomial) -> Polynomial {
  var sum = self
  for monomial, coefficient in other.terms { sum.add_term(coefficient, monomial) }
  sum
}

pub fn Polynomial.scale(self, factor: Fraction) -> Polynomial {
  claim every monomial: Monomial {
    result.weight(monomial) == @weight(monomial).times(factor.value())
  }

  proof rational.has_identities(factor.value())
  var scaled = zero()
  for monomial, coefficient in @terms {
    invariant every other: Monomial {
      scaled.weight(other)
        == if _rest.has(other) { integer(0) } else { @weight(other).times(factor.value()) }
    }

    proof rational.has_identities(coefficient.value().times(factor.value()))
    scaled.add_term(coefficient.mul(factor), monomial)
  }

  scaled
}

pub fn Polynomial.neg(self) -> Polynomial { @scale(whole(-1)) }

pub fn Polynomial.mul(self, other: Polynomial) -> Polynomial {
  var product = zero()
  for left, a in @terms {
    for right, b in other.terms { product.add_term(a.mul(b), left.mul(right)) }
  }

  product
}

pub fn Polynomial.pow(self, exponent: u32) -> Polynomial {
  if exponent == 0 { return constant(whole(1)) }
  root = @pow(exponent / 2)
  square = root.mul(root)
  if exponent % 2 == 0 { square } else { square.mul(self) }
}

// Writes a term without its sign, as in "3/8 A^2".
fn unsigned_term(coefficient: Fraction, monomial: Monomial) -> Text {
  size = if coefficient.is_negative() { coefficient.neg() } else { coefficient }
  var factors = List<Text>()
  if size != whole(1) or monomial == Monomial {} { factors.push("{size}") }
  for variable in Variable.all {
    match monomial.exponent(variable) {
      0 => {}
      1 => factors.push(variable.symbol)
      exponent => factors.push("{variable.symbol}^{exponent}")
    }
  }

  factors.join(" ")
}

pub Polynomial is Shown {
  fn text(self) -> Text {
    if @is_zero() { return "0" }
    var text = ""
    for monomial in @terms.keys().sorted_by(m => (-Int(m.acceleration), m.eps, m.x, m.amplitude)) {
      coefficient = @coefficient(monomial)
      if not text.is_empty() {
        text.add(if coefficient.is_negative() { " - " } else { " + " })
      } else if coefficient.is_negative() {
        text.add("-")
      }

      text.add(unsigned_term(coefficient, monomial))
    }

    text
  }
}
