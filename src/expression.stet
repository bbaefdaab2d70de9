// A formula that may divide by its variables. A quotient has no finite expansion, so it's kept as
// it was written, and only the parts that are polynomials are multiplied out.
import ./fraction { Fraction, whole }
import ./polynomial { Polynomial }

// A sum or a product is a list, so that only parentheses make an expression deep.
pub type Expression =
  | expanded(Polynomial)
  | sum(List<Expression>)
  | product(List<Expression>)
  | power(Expression, u32)
  | inverse(Expression, offset: Size)  // The offset is where the divisor begins in its text.

pub fn Expression.add(take self, take other: Expression) -> Expression {
  match take self {
    :expanded(left) => if other is :expanded(right) {
      :expanded(left.add(right))
    } else {
      :sum([:expanded(left), other])
    }
    :sum(terms) => :sum(terms + [other])
    first => :sum([first, other])
  }
}

pub fn Expression.mul(take self, take other: Expression) -> Expression {
  if self is :expanded(left) and other is :expanded(right) { return :expanded(left.mul(right)) }
  match take self {
    :product(factors) => :product(factors + [other])
    first => :product([first, other])
  }
}

pub fn Expression.pow(take self, exponent: u32) -> Expression {
  if self is :expanded(base) { :expanded(base.pow(exponent)) } else { :power(self, exponent) }
}

pub fn Expression.scale(take self, factor: Fraction) -> Expression {
  match take self {
    :expanded(value) => :expanded(value.scale(factor))
    :sum(terms) => :sum(terms.map(term => (copy term).scale(factor)))
    :product(factors) => :product(factors + [:expanded(polynomial.constant(factor))])
    first => :product([first, :expanded(polynomial.constant(factor))])
  }
}

pub fn Expression.neg(take self) -> Expression { @scale(whole(-1)) }

// Returns none unless it's a polynomial with no variable.
pub fn Expression.to_constant(self) -> Fraction? {
  if self is :expanded(value) { value.to_constant() } else { none }
}

pub fn Expression.has_acceleration(self) -> Bool {
  match self {
    :expanded(value) => value.terms.any((monomial, _) => monomial.acceleration > 0)
    :sum(parts) | :product(parts) => parts.any(part => part.has_acceleration())
    :power(inner, _) | :inverse(inner, _) => inner.has_acceleration()
  }
}

// Leaves out the terms of a sum that don't mention x''.
pub fn Expression.terms_in_acceleration(self) -> Expression {
  :sum(terms) = self else return copy self
  :sum(terms.filter_map(term => if term.has_acceleration() {
    some(term.terms_in_acceleration())
  } else {
    none
  }))
}

// Returns a numerator and a denominator, which may have a common factor.
pub fn Expression.to_quotient(self) -> (Polynomial, Polynomial) {
  one = polynomial.constant(whole(1))
  match self {
    :expanded(value) => (value, one)
    :sum(terms) => {
      var top = polynomial.zero(), bottom = one
      for term in terms {
        (a, b) = term.to_quotient()
        (top, bottom) = (top.mul(b).add(a.mul(bottom)), bottom.mul(b))
      }

      (top, bottom)
    }
    :product(factors) => {
      var top = one, bottom = one
      for factor in factors {
        (a, b) = factor.to_quotient()
        (top, bottom) = (top.mul(a), bottom.mul(b))
      }

      (top, bottom)
    }
    :power(base, exponent) => {
      (top, bottom) = base.to_quotient()
      (top.pow(exponent), bottom.pow(exponent))
    }
    :inverse(divisor, _) => {
      (top, bottom) = divisor.to_quotient()
      (bottom, top)
    }
  }
}
