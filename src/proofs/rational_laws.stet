// Rules for rearranging and canceling, which follow from those in rational.stet.
part of rational

pub proof fn swap_middle(a: Rational, b: Rational, c: Rational, d: Rational) {
  claim a.plus(b).plus(c.plus(d)) == a.plus(c).plus(b.plus(d))

  sums_regroup(a, b, c.plus(d))
  sums_regroup(b, c, d)
  sums_regroup(c, b, d)
  sums_regroup(a, c, b.plus(d))
}

pub proof fn factors_swap(a: Rational, b: Rational, c: Rational) {
  claim a.times(b.times(c)) == b.times(a.times(c))

  products_regroup(a, b, c)
  products_regroup(b, a, c)
}

pub proof fn distributes_right(a: Rational, b: Rational, c: Rational) {
  claim a.plus(b).times(c) == a.times(c).plus(b.times(c))

  distributes(c, a, b)
}

pub proof fn difference_restores(x: Rational, y: Rational) {
  claim x == y.plus(x.minus(y))
  claim (x.minus(y) == integer(0)) == (x == y)

  negative = y.times(integer(-1))
  sums_regroup(x, negative, y)
  negative_cancels(y)
  has_identities(x)
  has_identities(y)
}

pub proof fn term_cancels(x: Rational, a: Rational, b: Rational) {
  require x.plus(a) == x.plus(b)
  claim a == b

  negative_cancels(x)
  sums_regroup(x.times(integer(-1)), x, a)
  sums_regroup(x.times(integer(-1)), x, b)
  has_identities(a)
  has_identities(b)
}

pub proof fn factor_cancels(x: Rational, a: Rational, b: Rational) {
  require x != integer(0), x.times(a) == x.times(b)
  claim a == b

  inverse_cancels(x)
  products_regroup(x.inverse(), x, a)
  products_regroup(x.inverse(), x, b)
  has_identities(a)
  has_identities(b)
}

pub proof fn zero_product(x: Rational, y: Rational) {
  claim (x.times(y) == integer(0)) == (x == integer(0) or y == integer(0))

  has_identities(x)
  has_identities(y)
  if x != integer(0) and x.times(y) == integer(0) { factor_cancels(x, y, integer(0)) }
}

pub proof fn whole_numbers(a: Int, b: Int) {
  claim integer(a).plus(integer(b)) == integer(a + b)
  claim integer(a).times(integer(b)) == integer(a * b)
  claim (integer(a) == integer(b)) == (a == b)
}

pub proof fn differs_from_larger(x: Rational, n: Int) {
  require n > x.top.abs()
  claim integer(n) != x
}
