// A row lists the coefficients of cos(k tau), from k = 0. Its values settle all of them.
import ../cosines { cosine }
import ../rational { Rational, integer, quotient }
import ./identity { Whole }

// The row's value where cos(tau) is c.
pub spec fn mix(row: [Rational], c: Int) -> Rational {
  last = row.last() else return integer(0)
  mix(row[..row.size - 1], c).plus(integer(cosine(row.size - 1, c)).times(last))
}

// The row of its second derivative.
pub spec fn bent(row: [Rational]) -> [Rational] {
  range_list(0, row.size).map(k => integer(-k * k).times(row[k]))
}

// `a + factor b`.
pub spec fn combined(a: [Rational], factor: Rational, b: [Rational]) -> [Rational] {
  range_list(0, a.size).map(k => a[k].plus(factor.times(b.get(k) else integer(0))))
}

// `a - b`.
pub spec fn difference(a: [Rational], b: [Rational]) -> [Rational] {
  range_list(0, a.size).map(k => a[k].minus(b.get(k) else integer(0)))
}

pub proof fn mix_is_linear(
  row: [Rational],
  a: [Rational],
  factor: Rational,
  b: [Rational],
  c: Int,
) {
  require a.size == row.size, b.size == row.size
  require every k in 0..row.size { row[k] == a[k].plus(factor.times(b[k])) }
  claim mix(row, c) == mix(a, c).plus(factor.times(mix(b, c)))
  decreases row.size

  if row.size == 0 {
    rational.has_identities(factor)
    rational.has_identities(integer(0))
  } else {
    k = row.size - 1
    weight = integer(cosine(k, c))
    mix_is_linear(row[..k], a[..k], factor, b[..k], c)
    rational.distributes(weight, a[k], factor.times(b[k]))
    rational.factors_swap(weight, factor, b[k])
    rational.distributes(factor, mix(b[..k], c), weight.times(b[k]))
    rational.swap_middle(
      mix(a[..k], c),
      factor.times(mix(b[..k], c)),
      weight.times(a[k]),
      factor.times(weight.times(b[k])),
    )
  }
}

// A row and its second derivative each differ from another's by those of the difference.
pub proof fn mix_differs(a: [Rational], b: [Rational], c: Int) {
  require a.size == b.size
  claim mix(a, c) == mix(b, c).plus(mix(difference(a, b), c))
  claim mix(bent(a), c) == mix(bent(b), c).plus(mix(bent(difference(a, b)), c))

  change = difference(a, b)
  prove every k in 0..a.size {
    a[k] == b[k].plus(integer(1).times(change[k]))
      and bent(a)[k] == bent(b)[k].plus(integer(1).times(bent(change)[k]))
  } by {
    rational.difference_restores(a[k], b[k])
    rational.distributes(integer(-k * k), b[k], change[k])
    rational.has_identities(change[k])
    rational.has_identities(bent(change)[k])
  }

  mix_is_linear(a, b, integer(1), change, c)
  mix_is_linear(bent(a), bent(b), integer(1), bent(change), c)
  rational.has_identities(mix(change, c))
  rational.has_identities(mix(bent(change), c))
}

// For a row that has no more than one harmonic.
pub proof fn mix_of_one(row: [Rational], harmonic: Int, c: Int) {
  require harmonic >= 0, every k in 0..row.size { k == harmonic or row[k] == integer(0) }
  claim mix(row, c)
    == if harmonic < row.size {
      integer(cosine(harmonic, c)).times(row[harmonic])
    } else {
      integer(0)
    }

  decreases row.size

  if row.size > 0 {
    k = row.size - 1
    mix_of_one(row[..k], harmonic, c)
    rational.has_identities(integer(cosine(k, c)))
    rational.has_identities(integer(cosine(k, c)).times(row[k]))
    rational.has_identities(mix(row[..k], c))
  }
}

// For a large c, each harmonic outgrows all those below it.
proof fn cosine_grows(k: Int, c: Int) {
  require k >= 0, c >= 1
  claim cosine(k, c) >= 1 and cosine(k + 1, c) >= c * cosine(k, c)
  decreases k

  if k > 0 { cosine_grows(k - 1, c) }
}

// These three write a row's value as a quotient of whole numbers, and limit the top one.
spec fn bottom_of(row: [Rational]) -> Int {
  claim result > 0

  last = row.last() else return 1
  bottom_of(row[..row.size - 1]) * last.bottom
}

spec fn top_of(row: [Rational], c: Int) -> Int {
  last = row.last() else return 0
  earlier = row[..row.size - 1]
  top_of(earlier, c) * last.bottom + cosine(earlier.size, c) * last.top * bottom_of(earlier)
}

spec fn limit_of(row: [Rational]) -> Int {
  claim result >= 0

  last = row.last() else return 0
  earlier = row[..row.size - 1]
  limit_of(earlier) * last.bottom + last.top.abs() * bottom_of(earlier)
}

proof fn mix_is_quotient(row: [Rational], c: Int) {
  claim mix(row, c) == quotient(top_of(row, c), bottom_of(row))
  decreases row.size

  if row.last() is some(last) {
    earlier = row[..row.size - 1]
    weight = cosine(earlier.size, c)
    mix_is_quotient(earlier, c)
    rational.has_identities(last)
    rational.multiply_quotients(weight, 1, last.top, last.bottom)
    rational.add_quotients(top_of(earlier, c), bottom_of(earlier), weight * last.top, last.bottom)
  }
}

// The limit is in units of the next harmonic over c.
proof fn top_is_limited(row: [Rational], c: Int) {
  require c >= 1
  claim c * top_of(row, c).abs() <= limit_of(row) * cosine(row.size, c)
  decreases row.size

  if row.last() is some(last) {
    earlier = row[..row.size - 1]
    top_is_limited(earlier, c)
    cosine_grows(earlier.size, c)
    (top, weight) = (top_of(earlier, c), cosine(earlier.size, c))
    prove (top * last.bottom).abs() <= limit_of(earlier) * weight * last.bottom
    prove top_of(row, c).abs() <= limit_of(row) * weight
  }
}

proof fn cannot_cancel(top: Int, bottom: Int, limit: Int, weight: Int, multiple: Int) {
  require bottom > 0, limit >= 0, weight >= 1, multiple != 0
  require (limit * bottom + 1) * top.abs() <= limit * weight
  claim top * bottom + weight * multiple != 0

  prove top.abs() * bottom < weight  // The lower harmonics are too small to cancel the highest.
}

proof fn vanishing_row(row: [Rational]) {
  require every c: Whole { mix(row, c.value) == integer(0) }
  claim every k in 0..row.size { row[k] == integer(0) }
  decreases row.size

  if row.last() is some(last) {
    earlier = row[..row.size - 1]
    large = Whole { value: limit_of(earlier) * last.bottom + 1 }
    prove last == integer(0) by {
      prove mix(row, large.value) == integer(0)
      mix_is_quotient(row, large.value)
      top_is_limited(earlier, large.value)
      cosine_grows(earlier.size, large.value)
      if last.top != 0 {
        cannot_cancel(
          top_of(earlier, large.value),
          last.bottom,
          limit_of(earlier),
          cosine(earlier.size, large.value),
          last.top * bottom_of(earlier),
        )
      }

      rational.has_identities(last)
      rational.same_quotient(0, last.bottom, 0, 1)
    }

    prove every c: Whole { mix(earlier, c.value) == integer(0) } by {
      rational.has_identities(integer(cosine(earlier.size, c.value)))
      rational.has_identities(mix(earlier, c.value))
    }

    vanishing_row(earlier)
  }
}

pub proof fn values_settle_row(a: [Rational], b: [Rational]) {
  require a.size == b.size, every c: Whole { mix(a, c.value) == mix(b, c.value) }
  claim a == b

  prove every c: Whole { mix(difference(a, b), c.value) == integer(0) } by {
    mix_differs(a, b, c.value)
    rational.has_identities(mix(b, c.value))
    rational.term_cancels(mix(b, c.value), mix(difference(a, b), c.value), integer(0))
  }

  vanishing_row(difference(a, b))
  prove every k in 0..a.size { a[k] == b[k] } by { rational.difference_restores(a[k], b[k]) }
}
