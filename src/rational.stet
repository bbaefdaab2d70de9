// The rational numbers, for claims. They're slow and plain, and no part of the program runs them.
part proofs/rational, proofs/rational_laws

import big

// A rational number has just one form, so `==` compares values. `same_quotient` proves that.
pub spec type Rational { pub readonly top: Int, pub readonly bottom: Int }
  claim @bottom > 0 and are_coprime(@top, @bottom)

// Returns `top / bottom`, or 0 if `bottom` isn't positive.
pub spec fn quotient(top: Int, bottom: Int) -> Rational {
  opaque

  claim if bottom > 0 { result.top * bottom == top * result.bottom }

  lowest_terms(top, bottom)
}

pub spec fn integer(n: Int) -> Rational { quotient(n, 1) }

pub spec fn Rational.plus(self, other: Rational) -> Rational {
  opaque
  quotient(@top * other.bottom + other.top * @bottom, @bottom * other.bottom)
}

pub spec fn Rational.times(self, other: Rational) -> Rational {
  opaque
  quotient(@top * other.top, @bottom * other.bottom)
}

pub spec fn Rational.minus(self, other: Rational) -> Rational { @plus(other.times(integer(-1))) }

// The inverse of 0 is taken to be 0.
pub spec fn Rational.inverse(self) -> Rational {
  if @top < 0 { quotient(-@bottom, -@top) } else { quotient(@bottom, @top) }
}

pub spec fn Rational.power(self, exponent: Int) -> Rational {
  if exponent <= 0 { integer(1) } else { @times(@power(exponent - 1)) }
}

pub proof fn same_quotient(a: Int, b: Int, c: Int, d: Int) {
  require b > 0, d > 0

  claim (quotient(a, b) == quotient(c, d)) == (a * d == c * b)

  x = quotient(a, b)
  y = quotient(c, d)
  if a * d == c * b { cancel(x.top * y.bottom, y.top * x.bottom, b * d) }
}

pub proof fn add_quotients(a: Int, b: Int, c: Int, d: Int) {
  require b > 0, d > 0

  claim quotient(a, b).plus(quotient(c, d)) == quotient(a * d + c * b, b * d)

  x = quotient(a, b)
  y = quotient(c, d)
  same_quotient(x.top * y.bottom + y.top * x.bottom, x.bottom * y.bottom, a * d + c * b, b * d)
}

pub proof fn multiply_quotients(a: Int, b: Int, c: Int, d: Int) {
  require b > 0, d > 0

  claim quotient(a, b).times(quotient(c, d)) == quotient(a * c, b * d)

  x = quotient(a, b)
  y = quotient(c, d)
  same_quotient(x.top * y.top, x.bottom * y.bottom, a * c, b * d)
}

pub proof fn invert_quotient(a: Int, b: Int, c: Int, d: Int) {
  require b > 0, d > 0, a * c == b * d

  claim quotient(a, b).inverse() == quotient(c, d)

  x = quotient(a, b)
  if x.top < 0 {
    same_quotient(-x.bottom, -x.top, c, d)
  } else {
    same_quotient(x.bottom, x.top, c, d)
  }
}

pub proof fn inverse_cancels(x: Rational) {
  require x != integer(0)
  claim x.times(x.inverse()) == integer(1)

  has_identities(x)
  (top, bottom) = if x.top < 0 { (-x.bottom, -x.top) } else { (x.bottom, x.top) }
  multiply_quotients(x.top, x.bottom, top, bottom)
  same_quotient(x.top * top, x.bottom * bottom, 1, 1)
}

pub proof fn negative_cancels(x: Rational) {
  claim x.times(integer(-1)).plus(x) == integer(0)

  has_identities(x)
  multiply_quotients(x.top, x.bottom, -1, 1)
  add_alike(-x.top, x.top, x.bottom)
  same_quotient(0, x.bottom, 0, 1)
}

pub proof fn power_of_quotient(a: Int, b: Int, exponent: Int) {
  require b > 0

  claim quotient(a, b).power(exponent) == quotient(big.power(a, exponent), big.power(b, exponent))

  decreases exponent

  if exponent > 0 {
    power_of_quotient(a, b, exponent - 1)
    multiply_quotients(a, b, big.power(a, exponent - 1), big.power(b, exponent - 1))
  }
}

pub proof fn add_alike(a: Int, b: Int, bottom: Int) {
  require bottom > 0
  claim quotient(a, bottom).plus(quotient(b, bottom)) == quotient(a + b, bottom)

  add_quotients(a, bottom, b, bottom)
  same_quotient(a * bottom + b * bottom, bottom * bottom, a + b, bottom)
}

pub proof fn has_identities(x: Rational) {
  claim x == quotient(x.top, x.bottom)
  claim integer(0).plus(x) == x and x.plus(integer(0)) == x
  claim integer(1).times(x) == x and x.times(integer(1)) == x
  claim integer(0).times(x) == integer(0) and x.times(integer(0)) == integer(0)

  has_one_form(x, quotient(x.top, x.bottom))
  add_quotients(0, 1, x.top, x.bottom)
  multiply_quotients(1, 1, x.top, x.bottom)
  multiply_quotients(0, 1, x.top, x.bottom)
  same_quotient(0, x.bottom, 0, 1)
}

pub proof fn no_difference(x: Rational, y: Rational) {
  claim if x.minus(y) == integer(0) { x == y }

  has_identities(x)
  has_identities(y)
  multiply_quotients(y.top, y.bottom, -1, 1)
  add_quotients(x.top, x.bottom, -y.top, y.bottom)
  same_quotient(x.top * y.bottom - y.top * x.bottom, x.bottom * y.bottom, 0, 1)
}

pub proof fn sums_regroup(x: Rational, y: Rational, z: Rational) {
  claim x.plus(y) == y.plus(x) and x.plus(y).plus(z) == x.plus(y.plus(z))

  has_identities(x)
  has_identities(z)
  add_quotients(x.top * y.bottom + y.top * x.bottom, x.bottom * y.bottom, z.top, z.bottom)
  add_quotients(x.top, x.bottom, y.top * z.bottom + z.top * y.bottom, y.bottom * z.bottom)
}

pub proof fn products_regroup(x: Rational, y: Rational, z: Rational) {
  claim x.times(y) == y.times(x) and x.times(y).times(z) == x.times(y.times(z))

  has_identities(x)
  has_identities(z)
  multiply_quotients(x.top * y.top, x.bottom * y.bottom, z.top, z.bottom)
  multiply_quotients(x.top, x.bottom, y.top * z.top, y.bottom * z.bottom)
}

pub proof fn distributes(x: Rational, y: Rational, z: Rational) {
  claim x.times(y.plus(z)) == x.times(y).plus(x.times(z))

  has_identities(x)
  (top, bottom) = (y.top * z.bottom + z.top * y.bottom, y.bottom * z.bottom)
  multiply_quotients(x.top, x.bottom, top, bottom)
  add_quotients(x.top * y.top, x.bottom * y.bottom, x.top * z.top, x.bottom * z.bottom)
  same_quotient(
    x.top * top,
    x.bottom * bottom,
    x.top * top * x.bottom,
    x.bottom * bottom * x.bottom,
  )
}
