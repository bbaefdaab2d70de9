// Clears an equation's divisors, which leaves a polynomial in x and x''.
import ../exactness { monomial_at, polynomial_at, product_of, series_of, sum_of }
import ../expansion { one, product, sum, zero }
import ../expression { Expression }
import ../fraction { Fraction }
import ../polynomial { Monomial }
import ../rational { Rational, integer }
import ./tree { Tree, number }

pub spec fn raised(base: Tree, exponent: Int) -> Tree {
  if exponent <= 0 { number(integer(1)) } else { :times(base, raised(base, exponent - 1)) }
}

proof fn raises(base: Tree, exponent: Int, u: [Rational], v: [Rational]) {
  require u.size == v.size
  claim raised(base, exponent).series(u, v) == expansion.power(base.series(u, v), exponent)
  decreases exponent

  if exponent > 0 { raises(base, exponent - 1, u, v) }
}

// A monomial, but for its factor of eps.
pub spec fn powers(monomial: Monomial) -> Tree {
  :times(raised(:second, monomial.acceleration), raised(:first, monomial.x))
}

pub proof fn has_powers(monomial: Monomial, u: [Rational], v: [Rational]) {
  require u.size == v.size
  claim powers(monomial).series(u, v)
    == product(expansion.power(v, monomial.acceleration), expansion.power(u, monomial.x))

  raises(:second, monomial.acceleration, u, v)
  raises(:first, monomial.x, u, v)  // The same for x.
}

pub spec fn from_terms(terms: [MapEntry<Monomial, Fraction>]) -> Tree {
  term = terms.last() else return number(integer(0))
  earlier = from_terms(terms[..terms.size - 1])
  :plus(earlier, :times(:term(term.value.value(), term.key.eps), powers(term.key)))
}

pub proof fn has_terms(
  terms: [MapEntry<Monomial, Fraction>],
  u: [Rational],
  v: [Rational],
  n: Int,
) {
  require u.size == v.size, 0 <= n < u.size
  claim from_terms(terms).series(u, v)[n] == polynomial_at(terms, u, v, n)
  decreases terms.size

  if terms.last() is some(term) {
    has_terms(terms[..terms.size - 1], u, v, n)
    has_powers(term.key, u, v)
    expansion.single_times(term.value.value(), term.key.eps, powers(term.key).series(u, v))
    rational.has_identities(term.value.value())
    rational.products_regroup(term.value.value(), monomial_at(term.key, u, v, n), integer(0))
  }
}

pub spec data Quotient { top: Tree, bottom: Tree }

spec fn whole(top: Tree) -> Quotient { Quotient { top, bottom: number(integer(1)) } }

spec fn Quotient.plus(self, other: Quotient) -> Quotient {
  Quotient {
    top: :plus(:times(@top, other.bottom), :times(other.top, @bottom)),
    bottom: :times(@bottom, other.bottom),
  }
}

spec fn Quotient.times(self, other: Quotient) -> Quotient {
  Quotient { top: :times(@top, other.top), bottom: :times(@bottom, other.bottom) }
}

spec fn Quotient.power(self, exponent: Int) -> Quotient {
  if exponent <= 0 { whole(number(integer(1))) } else { @times(@power(exponent - 1)) }
}

pub spec fn from_expression(value: Expression) -> Quotient {
  match value {
    :expanded(expanded) => whole(from_terms(expanded.terms.entry_list()))
    :sum(terms) => from_sum(terms)
    :product(factors) => from_product(factors)
    :power(base, exponent) => from_expression(base).power(exponent)
    :inverse(divisor, _) => Quotient {
      top: from_expression(divisor).bottom,
      bottom: from_expression(divisor).top,
    }
  }
}

spec fn from_sum(terms: [Expression]) -> Quotient {
  if terms.size == 0 { return whole(number(integer(0))) }
  from_sum(terms[..terms.size - 1]).plus(from_expression(terms[terms.size - 1]))
}

spec fn from_product(factors: [Expression]) -> Quotient {
  if factors.size == 0 { return whole(number(integer(1))) }
  from_product(factors[..factors.size - 1]).times(from_expression(factors[factors.size - 1]))
}

// Whether the quotient has this series, and a bottom that isn't 0 where eps is.
pub spec fn Quotient.equals(self, series: [Rational], u: [Rational], v: [Rational]) -> Bool {
  u.size == v.size
    and u.size > 0
    and series.size == u.size
    and @bottom.series(u, v)[0] != integer(0)
    and product(series, @bottom.series(u, v)) == @top.series(u, v)
}

proof fn is_whole(top: Tree, u: [Rational], v: [Rational]) {
  require u.size == v.size, u.size > 0
  claim whole(top).equals(top.series(u, v), u, v)

  prove number(integer(1)).series(u, v) == one(u.size)

  expansion.has_identities(top.series(u, v))
}

proof fn combines(
  p: Quotient,
  a: [Rational],
  q: Quotient,
  b: [Rational],
  u: [Rational],
  v: [Rational],
) {
  require p.equals(a, u, v), q.equals(b, u, v)
  claim p.plus(q).equals(sum(a, b), u, v) and p.times(q).equals(product(a, b), u, v)

  (c, d) = (p.bottom.series(u, v), q.bottom.series(u, v))
  expansion.starts_with_product(c, d)
  rational.zero_product(c[0], d[0])
  prove product(b, product(c, d)) == product(product(b, d), c) by {
    expansion.products_regroup(c, d, d)
    expansion.products_regroup(b, d, c)
  }

  prove product(sum(a, b), product(c, d)) == p.plus(q).top.series(u, v) by {
    expansion.distributes(a, b, product(c, d))
    expansion.products_regroup(a, c, d)
  }

  prove product(product(a, b), product(c, d)) == product(product(a, c), product(b, d)) by {
    expansion.products_regroup(a, b, product(c, d))
    expansion.products_regroup(product(b, d), c, c)
    expansion.products_regroup(a, c, product(b, d))
  }
}

proof fn keeps_power(p: Quotient, a: [Rational], exponent: Int, u: [Rational], v: [Rational]) {
  require p.equals(a, u, v)
  claim p.power(exponent).equals(expansion.power(a, exponent), u, v)
  decreases exponent

  if exponent <= 0 {
    is_whole(number(integer(1)), u, v)
  } else {
    keeps_power(p, a, exponent - 1, u, v)
    combines(p, a, p.power(exponent - 1), expansion.power(a, exponent - 1), u, v)
  }
}

proof fn inverts(p: Quotient, a: [Rational], u: [Rational], v: [Rational]) {
  require p.equals(a, u, v), a[0] != integer(0)
  claim Quotient { top: p.bottom, bottom: p.top }.equals(expansion.inverse(a, a.size), u, v)

  bottom = p.bottom.series(u, v)
  expansion.starts_with_product(a, bottom)
  rational.zero_product(a[0], bottom[0])
  expansion.inverse_cancels(a)
  expansion.products_regroup(expansion.inverse(a, a.size), a, bottom)
  expansion.has_identities(bottom)
}

pub proof fn clears(value: Expression, u: [Rational], v: [Rational]) {
  require u.size == v.size, u.size > 0
  claim if series_of(value, u, v) is some(series) { from_expression(value).equals(series, u, v) }

  if value is :expanded(expanded) {
    terms = expanded.terms.entry_list()
    prove every n in 0..u.size {
      from_terms(terms).series(u, v)[n] == polynomial_at(terms, u, v, n)
    } by {
      has_terms(terms, u, v, n)
    }

    prove series_of(value, u, v) == from_terms(terms).series(u, v)
    is_whole(from_terms(terms), u, v)
  }

  if value is :sum(terms) { clears_sum(terms, u, v) }
  if value is :product(factors) { clears_product(factors, u, v) }
  if value is :power(base, exponent) and series_of(base, u, v) is some(series) {
    clears(base, u, v)
    keeps_power(from_expression(base), series, exponent, u, v)
  }

  if value is :inverse(divisor, _) and series_of(divisor, u, v) is some(series) {
    clears(divisor, u, v)
    if series[0] != integer(0) { inverts(from_expression(divisor), series, u, v) }
  }
}

proof fn clears_sum(terms: [Expression], u: [Rational], v: [Rational]) {
  require u.size == v.size, u.size > 0
  claim if sum_of(terms, u, v) is some(series) { from_sum(terms).equals(series, u, v) }

  if terms.size > 0 {
    (earlier, last) = (terms[..terms.size - 1], terms[terms.size - 1])
    clears_sum(earlier, u, v)
    clears(last, u, v)
    if sum_of(earlier, u, v) is some(a) and series_of(last, u, v) is some(b) {
      combines(from_sum(earlier), a, from_expression(last), b, u, v)
    }
  }
}

proof fn clears_product(factors: [Expression], u: [Rational], v: [Rational]) {
  require u.size == v.size, u.size > 0
  claim if product_of(factors, u, v) is some(series) { from_product(factors).equals(series, u, v) }

  if factors.size == 0 {
    is_whole(number(integer(1)), u, v)
  } else {
    (earlier, last) = (factors[..factors.size - 1], factors[factors.size - 1])
    clears_product(earlier, u, v)
    clears(last, u, v)
    if product_of(earlier, u, v) is some(a) and series_of(last, u, v) is some(b) {
      combines(from_product(earlier), a, from_expression(last), b, u, v)
    }
  }
}
