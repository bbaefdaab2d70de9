// Why the arithmetic of series is exact.
part of cosines

// The rule that the code multiplies by follows from the recurrence, by induction on k.
proof fn product_to_sum(j: Int, k: Int, c: Int) {
  require 0 <= k <= j
  claim 2 * cosine(j, c) * cosine(k, c) == cosine(j + k, c) + cosine(j - k, c)
  decreases k

  if k >= 2 {
    product_to_sum(j, k - 1, c)
    product_to_sum(j, k - 2, c)
  }
}

proof fn product_of_modes(left: Mode, right: Mode, high: Mode, low: Mode, at: Point) {
  require high.power == left.power + right.power, low.power == high.power
  require high.harmonic == left.harmonic + right.harmonic
  require low.harmonic == (left.harmonic - right.harmonic).abs()
  claim 2 * left.value(at) * right.value(at) == high.value(at) + low.value(at)

  big.exponents_add(at.amplitude, left.power, right.power)
  if left.harmonic >= right.harmonic {
    product_to_sum(left.harmonic, right.harmonic, at.cosine)
  } else {
    product_to_sum(right.harmonic, left.harmonic, at.cosine)
  }
}

proof fn is_sum(left: Cosines, right: Cosines, at: Point, top: Int, bottom: Int) {
  spec (a, b) = (total(left.terms, at), left.denominator.value())
  spec (c, d) = (total(right.terms, at), right.denominator.value())

  require bottom > 0, top * (b * d) == (a * d + c * b) * bottom

  claim quotient(top, bottom) == left.value(at).plus(right.value(at))

  rational.add_quotients(a, b, c, d)
  rational.same_quotient(top, bottom, a * d + c * b, b * d)
}

proof fn doubled_product(left: Cosines, right: Cosines, at: Point) {
  spec (a, b) = (total(left.terms, at), left.denominator.value())
  spec (c, d) = (total(right.terms, at), right.denominator.value())
  claim quotient(2 * a * c, b * d * 2) == left.value(at).times(right.value(at))

  rational.multiply_quotients(a, b, c, d)
  rational.same_quotient(2 * a * c, b * d * 2, a * c, b * d)
}

proof fn slope_by_cosines(k: Int, c: Int) {
  require k >= 0
  claim (1 - c * c) * slope(k, c) == k * (c * cosine(k, c) - cosine(k + 1, c))
  decreases k

  if k >= 2 {
    slope_by_cosines(k - 1, c)
    slope_by_cosines(k - 2, c)
  }
}

pub proof fn curvature_by_cosine(k: Int, c: Int) {
  require k >= 0

  claim curvature(k, c) == -k * k * cosine(k, c)

  decreases k

  if k >= 2 {
    curvature_by_cosine(k - 1, c)
    curvature_by_cosine(k - 2, c)
    slope_by_cosines(k - 1, c)
  }
}

proof fn half_turn(k: Int, c: Int) {
  require k >= 0
  claim cosine(k, -c) == if k % 2 == 0 { cosine(k, c) } else { -cosine(k, c) }
  decreases k

  if k >= 2 {
    half_turn(k - 1, c)
    half_turn(k - 2, c)
  }
}

// For a whole value of A, the terms can be added up before they're divided.
pub proof fn whole_height(terms: [Term], denominator: Int, harmonic: Int, at: Point) {
  require denominator > 0
  claim height_of(terms, denominator, harmonic, integer(at.amplitude)) == quotient(
    terms.sum(term => if term.mode.harmonic == harmonic { term.height(at) } else { 0 }),
    denominator,
  )
  decreases terms.size

  if terms.last() is some(last) {
    earlier = terms[..terms.size - 1]
    whole_height(earlier, denominator, harmonic, at)
    rational.power_of_quotient(at.amplitude, 1, last.mode.power)
    prove big.power(1, last.mode.power) == 1
    rational.multiply_quotients(
      last.numerator.value(),
      denominator,
      big.power(at.amplitude, last.mode.power),
      1,
    )
    rational.add_alike(
      earlier.sum(term => if term.mode.harmonic == harmonic { term.height(at) } else { 0 }),
      last.height(at),
      denominator,
    )
  }
}

proof fn starts_at_one(k: Int) {
  claim cosine(k, 1) == 1
  decreases k

  if k >= 2 {
    starts_at_one(k - 1)
    starts_at_one(k - 2)
  }
}

proof fn steady_total(terms: [Term], at: Point) {
  require every term in terms { term.mode.harmonic == 0 }
  claim total(terms, at)
    == terms.sum(term => if term.mode.harmonic == 0 { term.height(at) } else { 0 })

  prove every term in terms { term.value(at) == term.height(at) }
}

pub proof fn lacks_harmonic(series: Cosines, harmonic: Int) {
  require every term in series.terms { term.mode.harmonic != harmonic }
  claim every power: u32 { series.weight(harmonic, power) == integer(0) }
  claim every amplitude: Rational { series.height(harmonic, amplitude) == integer(0) }

  rational.same_quotient(0, series.denominator.value(), 0, 1)
  prove every amplitude: Rational { series.height(harmonic, amplitude) == integer(0) } by {
    no_height(series.terms, series.denominator.value(), harmonic, amplitude)
  }
}

proof fn no_height(terms: [Term], denominator: Int, harmonic: Int, amplitude: Rational) {
  require every term in terms { term.mode.harmonic != harmonic }
  claim height_of(terms, denominator, harmonic, amplitude) == integer(0)
}

pub proof fn stands_still(series: Cosines, at: Point) {
  require series.is_still()
  claim series.is_steady_at(at) and series.acceleration(at) == integer(0)

  whole_height(series.terms, series.denominator.value(), 0, at)
  steady_total(series.terms, at)
  prove every term in series.terms {
    term.height(at) * curvature(term.mode.harmonic, at.cosine) == 0
  }

  rational.same_quotient(0, series.denominator.value(), 0, 1)
}
