// Series of one size obey the usual rules of algebra.
part of expansion

proof fn product_from_the_end(a: [Rational], b: [Rational], n: Int) {
  require 0 <= n < a.size, n < b.size
  claim product_at(a, b, n) == a[n].times(b[0]).plus(product_at(a, b[1..], n - 1))
  decreases n

  if n > 0 {
    product_from_the_end(a[1..], b, n - 1)
    (first, last, middle) = (a[0].times(b[n]), a[n].times(b[0]), product_at(a[1..], b[1..], n - 2))
    rational.sums_regroup(first, last, middle)
    rational.sums_regroup(last, first, middle)
  }
}

proof fn product_commutes_at(a: [Rational], b: [Rational], n: Int) {
  require n < a.size, n < b.size
  claim product_at(a, b, n) == product_at(b, a, n)
  decreases n + 1

  if n >= 0 {
    product_commutes_at(a[1..], b, n - 1)
    product_from_the_end(b, a, n)
  }
}

pub proof fn products_regroup(a: [Rational], b: [Rational], c: [Rational]) {
  require a.size == b.size, b.size == c.size
  claim product(a, b) == product(b, a)
  claim product(product(a, b), c) == product(a, product(b, c))

  prove every n in 0..a.size { product_at(a, b, n) == product_at(b, a, n) } by {
    product_commutes_at(a, b, n)
  }

  prove every n in 0..a.size {
    product_at(product(a, b), c, n) == product_at(a, product(b, c), n)
  } by {
    product_regroups(a, b, c, n)
  }
}

pub proof fn sums_regroup(a: [Rational], b: [Rational], c: [Rational]) {
  require a.size == b.size, b.size == c.size
  claim sum(a, b) == sum(b, a)
  claim sum(sum(a, b), c) == sum(a, sum(b, c))

  prove every n in 0..a.size {
    a[n].plus(b[n]) == b[n].plus(a[n]) and a[n].plus(b[n]).plus(c[n]) == a[n].plus(b[n].plus(c[n]))
  } by {
    rational.sums_regroup(a[n], b[n], c[n])
  }
}

pub proof fn distributes(a: [Rational], b: [Rational], c: [Rational]) {
  require a.size == b.size, b.size == c.size
  claim product(sum(a, b), c) == sum(product(a, c), product(b, c))
  claim product(c, sum(a, b)) == sum(product(c, a), product(c, b))

  prove every each in a { integer(1).times(each) == each } by { rational.has_identities(each) }
  prove every n in 0..a.size {
    product_at(sum(a, b), c, n) == product_at(a, c, n).plus(product_at(b, c, n))
  } by {
    product_is_linear(sum(a, b), integer(1), a, b, c, n)
    rational.has_identities(product_at(a, c, n))
  }

  products_regroup(sum(a, b), c, c)
  products_regroup(a, c, c)
  products_regroup(b, c, c)
}

pub proof fn has_identities(a: [Rational]) {
  claim sum(a, zero(a.size)) == a and sum(zero(a.size), a) == a
  claim product(a, one(a.size)) == a and product(one(a.size), a) == a
  claim product(a, zero(a.size)) == zero(a.size) and product(zero(a.size), a) == zero(a.size)

  prove every n in 0..a.size {
    a[n].plus(integer(0)) == a[n]
      and integer(0).plus(a[n]) == a[n]
      and product_at(zero(a.size), a, n) == integer(0)
  } by {
    rational.has_identities(a[n])
    zero_times(zero(a.size), a, n)
  }

  one_times(a)
  products_regroup(a, one(a.size), a)
}

proof fn single_times_at(a: [Rational], order: Int, x: [Rational], n: Int) {
  require order >= 0, n < a.size, n < x.size
  require every i in 0..a.size { i == order or a[i] == integer(0) }
  claim product_at(a, x, n) == if n < order { integer(0) } else { a[order].times(x[n - order]) }
  decreases n + 1

  if n >= 0 {
    rational.has_identities(x[n])
    rational.has_identities(a[0].times(x[n]))
    rational.has_identities(product_at(a[1..], x, n - 1))
    if order == 0 {
      zero_times(a[1..], x, n - 1)
    } else {
      single_times_at(a[1..], order - 1, x, n - 1)
    }
  }
}

pub proof fn single_times(value: Rational, order: Int, x: [Rational]) {
  require order >= 0
  claim every n in 0..x.size {
    product(single(value, order, x.size), x)[n]
      == if n < order { integer(0) } else { value.times(x[n - order]) }
  } by {
    single_times_at(single(value, order, x.size), order, x, n)
  }
}

pub proof fn product_of_prefix(a: [Rational], b: [Rational], size: Int) {
  require 0 <= size <= a.size, a.size == b.size
  claim product(a[..size], b[..size]) == product(a, b)[..size]
}

// Whether two series are the same below this order.
pub spec fn agree_below(a: [Rational], b: [Rational], order: Int) -> Bool {
  order <= a.size and order <= b.size and every i in 0..order { a[i] == b[i] }
}

proof fn first_factor_changes(
  a: [Rational],
  b: [Rational],
  x: [Rational],
  y: [Rational],
  n: Int,
  lead: Int,
  change: Rational,
) {
  require lead >= 0, n < a.size, n < b.size, agree_below(x, y, n + 1), agree_below(a, b, n - lead)
  require every i in 0..min(lead, n + 1) { x[i] == integer(0) }
  require n < lead or a[n - lead] == b[n - lead].plus(change)
  claim product_at(a, x, n)
    == product_at(b, y, n).plus(if n < lead { integer(0) } else { change.times(x[lead]) })
  decreases n + 1

  if n >= 0 {
    first_factor_changes(a[1..], b[1..], x, y, n - 1, lead, change)
    (first, rest) = (b[0].times(y[n]), product_at(b[1..], y, n - 1))
    rational.has_identities(rest)
    if n < lead {
      rational.has_identities(a[0])
      rational.has_identities(b[0])
    } else if n == lead {
      rational.distributes_right(b[0], change, x[n])
      rational.sums_regroup(first, change.times(x[n]), rest)
      rational.sums_regroup(first, rest, change.times(x[n]))
    } else {
      rational.sums_regroup(first, rest, change.times(x[lead]))
    }
  }
}

// How order n of a product changes, where x first changes at order n, by `of_x`. As x is 0 below
// its lead, the first order of `a` that matters is n - lead, which changes by `of_a`.
pub proof fn product_changes(
  a: [Rational],
  b: [Rational],
  x: [Rational],
  y: [Rational],
  n: Int,
  lead: Int,
  of_a: Rational,
  of_x: Rational,
) {
  require lead >= 0, 0 <= n < a.size, n < b.size, n < x.size, n < y.size
  require agree_below(a, b, max(n - lead, 1)), n <= lead or a[n - lead] == b[n - lead].plus(of_a)
  require agree_below(x, y, n), x[n] == y[n].plus(of_x)
  require every i in 0..min(lead, n) { x[i] == integer(0) }
  claim product_at(a, x, n) == product_at(b, y, n)
    .plus(a[0].times(of_x).plus(if n <= lead { integer(0) } else { of_a.times(x[lead]) }))

  first_factor_changes(a[1..], b[1..], x, y, n - 1, lead, of_a)
  rational.distributes(a[0], y[n], of_x)
  rational.swap_middle(
    a[0].times(y[n]),
    a[0].times(of_x),
    product_at(b[1..], y, n - 1),
    if n <= lead { integer(0) } else { of_a.times(x[lead]) },
  )
}

pub proof fn starts_with_product(a: [Rational], b: [Rational]) {
  require a.size > 0, b.size > 0
  claim product(a, b)[0] == a[0].times(b[0])

  rational.has_identities(a[0].times(b[0]))
}

// Multiplying one factor by eps does the same to the product.
pub proof fn product_is_delayed(a: [Rational], delayed: [Rational], b: [Rational], n: Int) {
  require 0 <= n < a.size, n < delayed.size, n <= b.size
  require delayed[0] == integer(0), every i in 1..=n { delayed[i] == b[i - 1] }
  claim product_at(a, delayed, n) == product_at(a, b, n - 1)

  rational.has_identities(a[n])
  rational.has_identities(product_at(a, b, n - 1))
}

pub proof fn has_one_inverse(a: [Rational], b: [Rational], c: [Rational]) {
  require b.size == a.size, c.size == a.size
  require product(a, b) == one(a.size), product(a, c) == one(a.size)
  claim b == c

  products_regroup(b, a, c)
  has_identities(b)
  has_identities(c)
}

// Only one square root begins with 1.
pub proof fn has_one_root(a: [Rational], b: [Rational], size: Int) {
  require size >= 1, agree_below(product(a, a), product(b, b), size)
  require a[0] == integer(1), b[0] == integer(1)
  claim agree_below(a, b, size)
  decreases size

  if size > 1 {
    (n, change) = (size - 1, a[size - 1].minus(b[size - 1]))
    has_one_root(a, b, n)
    rational.difference_restores(a[n], b[n])
    rational.has_identities(change)
    product_changes(a, b, a, b, n, 0, change, change)
    prove product(a, a)[n] == product(b, b)[n]
    rational.has_identities(product_at(b, b, n))
    rational.term_cancels(product_at(b, b, n), change.plus(change), integer(0))
    rational.distributes(change, integer(1), integer(1))
    rational.whole_numbers(1, 1)
    rational.whole_numbers(2, 0)
    rational.zero_product(change, integer(2))
  }
}
