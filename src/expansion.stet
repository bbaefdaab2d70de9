// Series in eps, for claims. Item n of a list is the coefficient of eps^n.
part proofs/expansion, proofs/expansion_laws

import ./rational { Rational, integer }

// The coefficient of eps^n in a product: `a[0] b[n] + a[1] b[n - 1] + ... + a[n] b[0]`.
pub spec fn product_at(a: [Rational], b: [Rational], n: Int) -> Rational {
  if n < 0 or a.size == 0 or n >= b.size { return integer(0) }
  a[0].times(b[n]).plus(product_at(a[1..], b, n - 1))
}

// Adds two series that have the same number of orders.
pub spec fn sum(a: [Rational], b: [Rational]) -> [Rational] {
  range_list(0, a.size).map(n => a[n].plus(b.get(n) else integer(0)))
}

// Multiplies two series that have the same number of orders, and keeps that many.
pub spec fn product(a: [Rational], b: [Rational]) -> [Rational] {
  range_list(0, a.size).map(n => product_at(a, b, n))
}

pub spec fn zero(size: Int) -> [Rational] { range_list(0, size).map(_ => integer(0)) }

pub spec fn one(size: Int) -> [Rational] {
  range_list(0, size).map(n => integer(if n == 0 { 1 } else { 0 }))
}

// The series `value eps^order`.
pub spec fn single(value: Rational, order: Int, size: Int) -> [Rational] {
  range_list(0, size).map(n => if n == order { value } else { integer(0) })
}

pub spec fn power(x: [Rational], exponent: Int) -> [Rational] {
  claim result.size == x.size

  if exponent <= 0 { one(x.size) } else { product(x, power(x, exponent - 1)) }
}

// The first `size` orders of 1/a, by long division.
pub spec fn inverse(a: [Rational], size: Int) -> [Rational] {
  claim result.size == if a.size == 0 { 0 } else { max(size, 0) }

  if size <= 0 or a.size == 0 { return [] }
  if size == 1 { return [a[0].inverse()] }
  earlier = inverse(a, size - 1)
  earlier + [product_at(a[1..], earlier, size - 2).times(a[0].inverse()).times(integer(-1))]
}

// The check divides just as `inverse` does, so this says what it's for: dividing is exact.
pub proof fn inverse_cancels(a: [Rational]) {
  require a.size > 0, a[0] != integer(0)
  claim product(a, inverse(a, a.size)) == one(a.size)

  prove every n in 0..a.size {
    product_at(a, inverse(a, a.size), n) == integer(if n == 0 { 1 } else { 0 })
  } by {
    inverse_cancels_at(a, n)
  }
}
