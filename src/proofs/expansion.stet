// Why a power of a series can be found by squaring, from just its low orders, and why long division
// gives an inverse.
part of expansion

proof fn zero_times(a: [Rational], b: [Rational], n: Int) {
  require every item in a { item == integer(0) }
  claim product_at(a, b, n) == integer(0)
  decreases a.size

  if 0 <= n < b.size and a.size > 0 {
    zero_times(a[1..], b, n - 1)
    rational.has_identities(b[n])
  }
}

pub proof fn one_times(x: [Rational]) {
  claim product(one(x.size), x) == x

  prove every n in 0..x.size { product_at(one(x.size), x, n) == x[n] } by {
    zero_times(one(x.size)[1..], x, n - 1)
    rational.has_identities(x[n])
  }
}

proof fn times_one(x: [Rational], size: Int, n: Int) {
  require 0 <= n < x.size, n < size
  claim product_at(x, one(size), n) == x[n]
  decreases n

  rational.has_identities(x[0])
  rational.has_identities(x[n])
  if n > 0 { times_one(x[1..], size, n - 1) }
}

pub proof fn first_power(x: [Rational]) {
  claim power(x, 1) == x

  prove every n in 0..x.size { product_at(x, one(x.size), n) == x[n] } by {
    times_one(x, x.size, n)
  }
}

proof fn product_is_linear(
  sum: [Rational],
  factor: Rational,
  a: [Rational],
  b: [Rational],
  c: [Rational],
  n: Int,
) {
  require n < sum.size, n < a.size, n < b.size, n < c.size
  require every i in 0..=n { sum[i] == factor.times(a[i]).plus(b[i]) }
  claim product_at(sum, c, n) == factor.times(product_at(a, c, n)).plus(product_at(b, c, n))
  decreases n + 1

  if n < 0 {
    rational.has_identities(factor)
    rational.has_identities(integer(0))
  } else {
    product_is_linear(sum[1..], factor, a[1..], b[1..], c, n - 1)
    (rest_a, rest_b) = (product_at(a[1..], c, n - 1), product_at(b[1..], c, n - 1))
    (first_a, first_b) = (factor.times(a[0].times(c[n])), b[0].times(c[n]))
    prove sum[0].times(c[n]) == first_a.plus(first_b) by {
      rational.distributes(c[n], factor.times(a[0]), b[0])
      rational.products_regroup(factor, a[0], c[n])
    }

    rational.distributes(factor, a[0].times(c[n]), rest_a)
    rational.swap_middle(first_a, first_b, factor.times(rest_a), rest_b)
  }
}

proof fn product_regroups(a: [Rational], b: [Rational], c: [Rational], n: Int) {
  require n < a.size, a.size <= b.size, b.size <= c.size
  claim product_at(product(a, b), c, n) == product_at(a, product(b, c), n)
  decreases n + 1

  if n >= 0 {
    product_regroups(a[1..], b, c, n - 1)
    product_is_linear(product(a, b)[1..], a[0], b[1..], product(a[1..], b), c, n - 1)
    rest = product_at(b[1..], c, n - 1)
    rational.has_identities(a[0].times(b[0]))
    prove product(a, b)[0] == a[0].times(b[0])
    prove product(b, c)[n] == b[0].times(c[n]).plus(rest)
    rational.products_regroup(a[0], b[0], c[n])
    rational.distributes(a[0], b[0].times(c[n]), rest)
    rational.sums_regroup(
      a[0].times(b[0].times(c[n])),
      a[0].times(rest),
      product_at(a[1..], product(b, c), n - 1),
    )
  }
}

pub proof fn exponents_add(x: [Rational], p: Int, q: Int) {
  require p >= 0, q >= 0
  claim product(power(x, p), power(x, q)) == power(x, p + q)
  decreases p

  if p == 0 {
    one_times(power(x, q))
  } else {
    exponents_add(x, p - 1, q)
    prove every n in 0..x.size {
      product_at(power(x, p), power(x, q), n) == product_at(x, power(x, p + q - 1), n)
    } by {
      product_regroups(x, power(x, p - 1), power(x, q), n)
    }
  }
}

proof fn product_of_prefixes(
  a: [Rational],
  b: [Rational],
  long_a: [Rational],
  long_b: [Rational],
  n: Int,
) {
  require n < a.size, n < b.size, a.is_prefix_of(long_a), b.is_prefix_of(long_b)
  claim product_at(a, b, n) == product_at(long_a, long_b, n)
  decreases n + 1

  if n >= 0 { product_of_prefixes(a[1..], b, long_a[1..], long_b, n - 1) }
}

pub proof fn power_of_prefix(x: [Rational], size: Int, exponent: Int) {
  require 0 <= size <= x.size
  claim power(x[..size], exponent) == power(x, exponent)[..size]
  decreases exponent

  if exponent > 0 {
    power_of_prefix(x, size, exponent - 1)
    (short, long) = (power(x[..size], exponent - 1), power(x, exponent - 1))
    prove every n in 0..size { product_at(x[..size], short, n) == product_at(x, long, n) } by {
      product_of_prefixes(x[..size], short, x, long, n)
    }
  }
}

proof fn inverse_grows(a: [Rational], size: Int, longer: Int) {
  require a.size > 0, 0 <= size <= longer
  claim inverse(a, size).is_prefix_of(inverse(a, longer))
  decreases longer

  if size < longer { inverse_grows(a, size, longer - 1) }
}

proof fn inverse_cancels_at(a: [Rational], n: Int) {
  require 0 <= n < a.size, a[0] != integer(0)
  claim product_at(a, inverse(a, a.size), n) == integer(if n == 0 { 1 } else { 0 })

  b = inverse(a, a.size)
  inverse_grows(a, n, a.size)
  inverse_grows(a, n + 1, a.size)
  rational.inverse_cancels(a[0])
  rational.has_identities(integer(1))
  if n > 0 {
    rest = product_at(a[1..], b, n - 1)
    prove a[0].times(b[n]) == rest.times(integer(-1)) by {
      rational.products_regroup(a[0], rest.times(a[0].inverse()), integer(-1))
      rational.products_regroup(rest, a[0].inverse(), a[0])
      rational.has_identities(rest)
    }

    rational.negative_cancels(rest)
  }
}
