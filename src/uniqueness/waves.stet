// Writes a solution's series as polynomials in A, so that any series can be put in for A.
import ../cosines { Cosines, Point, Term, cosine, height_of }
import ../expansion { product, single }
import ../rational { Rational, integer, quotient }
import ./identity { constant }
import ./clearing { raised }
import ./rows { bent, mix }
import ./tree { Tree, number }

spec fn terms_wave(terms: [Term], denominator: Int, k: Int, order: Int) -> Tree {
  term = terms.last() else return number(integer(0))
  earlier = terms_wave(terms[..terms.size - 1], denominator, k, order)
  if term.mode.harmonic != k { return earlier }
  factor: Tree = :term(quotient(term.numerator.value(), denominator), order)
  :plus(earlier, :times(factor, raised(:first, term.mode.power)))
}

// What multiplies cos(k tau).
pub spec fn wave(series: [Cosines], k: Int) -> Tree {
  last = series.last() else return number(integer(0))
  order = series.size - 1
  :plus(wave(series[..order], k), terms_wave(last.terms, last.denominator.value(), k, order))
}

proof fn raises_number(amplitude: Rational, exponent: Int, size: Int) {
  require size >= 0
  claim raised(:first, exponent).at(constant(amplitude, size))
    == constant(amplitude.power(exponent), size)
  decreases exponent

  if exponent > 0 {
    raises_number(amplitude, exponent - 1, size)
    expansion.single_times(amplitude, 0, constant(amplitude.power(exponent - 1), size))
    rational.has_identities(amplitude)
  }
}

proof fn terms_wave_at(
  terms: [Term],
  denominator: Int,
  k: Int,
  order: Int,
  amplitude: Rational,
  size: Int,
  n: Int,
) {
  require order >= 0, 0 <= n < size
  claim terms_wave(terms, denominator, k, order).at(constant(amplitude, size))[n]
    == if n == order { height_of(terms, denominator, k, amplitude) } else { integer(0) }
  decreases terms.size

  if terms.last() is some(term) {
    factor = quotient(term.numerator.value(), denominator)
    terms_wave_at(terms[..terms.size - 1], denominator, k, order, amplitude, size, n)
    raises_number(amplitude, term.mode.power, size)
    expansion.single_times(factor, order, constant(amplitude.power(term.mode.power), size))
    rational.has_identities(factor)
    rational.has_identities(integer(0))
  }
}

// With a number for A, a wave lists its harmonic's heights.
pub proof fn wave_at(series: [Cosines], k: Int, amplitude: Rational, size: Int, n: Int) {
  require 0 <= n < size
  claim wave(series, k).at(constant(amplitude, size))[n]
    == if n < series.size { series[n].height(k, amplitude) } else { integer(0) }
  decreases series.size

  if series.last() is some(last) {
    order = series.size - 1
    wave_at(series[..order], k, amplitude, size, n)
    terms_wave_at(last.terms, last.denominator.value(), k, order, amplitude, size, n)
    rational.has_identities(if n <= order { series[n].height(k, amplitude) } else { integer(0) })
  }
}

// The first `count` harmonics at order n, for this amplitude.
pub spec fn row(series: [Cosines], count: Int, amplitude: [Rational], n: Int) -> [Rational] {
  range_list(0, count).map(k => wave(series, k).at(amplitude).get(n) else integer(0))
}

// The sum of those harmonics where cos(tau) is c, or else of their second derivatives.
pub spec fn blend(series: [Cosines], count: Int, c: Int, is_bent: Bool) -> Tree {
  if count <= 0 { return number(integer(0)) }
  k = count - 1
  height: Tree = if is_bent {
    :times(number(integer(-k * k)), wave(series, k))
  } else {
    wave(series, k)
  }

  :plus(blend(series, k, c, is_bent), :times(number(integer(cosine(k, c))), height))
}

pub proof fn blend_at(series: [Cosines], count: Int, c: Int, amplitude: [Rational], n: Int) {
  require count >= 0, 0 <= n < amplitude.size

  spec heights = row(series, count, amplitude, n)
  claim blend(series, count, c, false).at(amplitude)[n] == mix(heights, c)
  claim blend(series, count, c, true).at(amplitude)[n] == mix(bent(heights), c)

  decreases count

  if count > 0 {
    k = count - 1
    (own, weight) = (wave(series, k).at(amplitude), integer(cosine(k, c)))
    blend_at(series, k, c, amplitude, n)
    prove heights[..k] == row(series, k, amplitude, n)
    prove bent(heights)[..k] == bent(row(series, k, amplitude, n))
    expansion.single_times(weight, 0, own)
    expansion.single_times(integer(-k * k), 0, own)
    expansion.single_times(weight, 0, product(single(integer(-k * k), 0, own.size), own))
  }
}

// Whether every harmonic is below `count`.
pub spec fn fits(series: [Cosines], count: Int) -> Bool {
  every each in series {
    every term in each.terms { term.mode.harmonic < count }
  }
}

spec fn terms_width(terms: [Term]) -> Int {
  claim result >= 0 and every term in terms { term.mode.harmonic < result }

  last = terms.last() else return 0
  max(terms_width(terms[..terms.size - 1]), last.mode.harmonic + 1)
}

pub spec fn width(series: [Cosines]) -> Int {
  claim result >= 0 and fits(series, result)

  last = series.last() else return 0
  max(width(series[..series.size - 1]), terms_width(last.terms))
}

// The part of the terms' total that comes from the harmonics below `count`.
spec fn lower_total(terms: [Term], count: Int, at: Point, is_bent: Bool) -> Int {
  terms.sum(term => if term.mode.harmonic < count {
    term.height(at) * factor_of(term.mode.harmonic, at.cosine, is_bent)
  } else {
    0
  })
}

spec fn factor_of(k: Int, c: Int, is_bent: Bool) -> Int {
  if is_bent { -k * k * cosine(k, c) } else { cosine(k, c) }
}

spec fn harmonic_total(terms: [Term], k: Int, at: Point) -> Int {
  terms.sum(term => if term.mode.harmonic == k { term.height(at) } else { 0 })
}

proof fn total_grows(terms: [Term], k: Int, at: Point, is_bent: Bool) {
  claim lower_total(terms, k + 1, at, is_bent)
    == lower_total(terms, k, at, is_bent)
      + factor_of(k, at.cosine, is_bent) * harmonic_total(terms, k, at)
  decreases terms.size

  if terms.size > 0 { total_grows(terms[..terms.size - 1], k, at, is_bent) }
}

proof fn mixes_to_total(x: Cosines, heights: [Rational], at: Point) {
  require every k in 0..heights.size { heights[k] == x.height(k, integer(at.amplitude)) }

  spec bottom = x.denominator.value()
  claim mix(heights, at.cosine) == quotient(lower_total(x.terms, heights.size, at, false), bottom)
  claim mix(bent(heights), at.cosine)
    == quotient(lower_total(x.terms, heights.size, at, true), bottom)

  decreases heights.size

  if heights.size == 0 {
    rational.same_quotient(0, bottom, 0, 1)
  } else {
    k = heights.size - 1
    (top, weight) = (harmonic_total(x.terms, k, at), cosine(k, at.cosine))
    mixes_to_total(x, heights[..k], at)
    prove bent(heights)[..k] == bent(heights[..k])
    cosines.whole_height(x.terms, bottom, k, at)
    prove heights[k] == quotient(top, bottom)
    total_grows(x.terms, k, at, false)
    total_grows(x.terms, k, at, true)
    rational.multiply_quotients(weight, 1, top, bottom)
    rational.multiply_quotients(-k * k, 1, top, bottom)
    rational.multiply_quotients(weight, 1, -k * k * top, bottom)
    rational.add_alike(lower_total(x.terms, k, at, false), weight * top, bottom)
    rational.add_alike(lower_total(x.terms, k, at, true), weight * (-k * k * top), bottom)
  }
}

proof fn has_whole_total(terms: [Term], count: Int, at: Point) {
  require every term in terms { term.mode.harmonic < count }
  claim lower_total(terms, count, at, false) == cosines.total(terms, at)
  claim lower_total(terms, count, at, true)
    == terms.sum(term => term.height(at) * cosines.curvature(term.mode.harmonic, at.cosine))
  decreases terms.size

  if terms.last() is some(last) {
    has_whole_total(terms[..terms.size - 1], count, at)
    cosines.curvature_by_cosine(last.mode.harmonic, at.cosine)
  }
}

// With a whole number for A, a blend has the values that the check speaks of.
pub proof fn blend_at_point(series: [Cosines], count: Int, at: Point, size: Int, n: Int) {
  require count >= 0, fits(series, count), 0 <= n < size, n < series.size

  spec amplitude = constant(integer(at.amplitude), size)
  claim blend(series, count, at.cosine, false).at(amplitude)[n] == series[n].value(at)
  claim blend(series, count, at.cosine, true).at(amplitude)[n] == series[n].acceleration(at)

  heights = row(series, count, amplitude, n)
  prove every k in 0..count { heights[k] == series[n].height(k, integer(at.amplitude)) } by {
    wave_at(series, k, integer(at.amplitude), size, n)
  }

  blend_at(series, count, at.cosine, amplitude, n)
  mixes_to_total(series[n], heights, at)
  has_whole_total(series[n].terms, count, at)
}
