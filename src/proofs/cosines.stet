// Why the arithmetic of series is exact.
part of cosines

proof fn product_to_sum(j: Int, k: Int, c: Int) {
  require 0 <= k <= j
  claim 2 * cosine(j, c) * cosine(k, c) == cosine(j + k, c) + cosine(j - k, c)
  decreases k

  if k >= 2 {
    product_to_sum(j, k - 1, c)
    product_to_sum(j, k - 2, c)
    prove cosine(k, c) == 2 * c * cosine(k - 1, c) - cosine(k - 2, c)
    prove cosine(j + k, c) == 2 * c * cosine(j + k - 1, c) - cosine(j + k - 2, c)
    prove cosine(j - k + 2, c) == 2 * c * cosine(j - k + 1, c) - cosine(j - k, c)
    big.multiply_both_sides(
      2 * c,
      2 * cosine(j, c) * cosine(k - 1, c),
      cosine(j + k - 1, c) + cosine(j - k + 1, c),
    )
    big.multiply_both_sides(
      2 * cosine(j, c),
      cosine(k, c),
      2 * c * cosine(k - 1, c) - cosine(k - 2, c),
    )
  }
}

proof fn product_of_modes(left: Mode, right: Mode, high: Mode, low: Mode, at: Point) {
  require high.power == left.power + right.power, low.power == high.power
  require high.harmonic == left.harmonic + right.harmonic
  require low.harmonic == (left.harmonic - right.harmonic).abs()
  claim 2 * left.value(at) * right.value(at) == high.value(at) + low.value(at)

  big.exponents_add(at.amplitude, left.power, right.power)
  if left.harmonic >= right.harmonic {
    product_to_sum(left.harmonic, right.harmonic, at.cosine)
  } else {
    product_to_sum(right.harmonic, left.harmonic, at.cosine)
  }
}

proof fn total_step(terms: [Term], n: Int, at: Point) {
  require 0 <= n < terms.size
  claim total(terms[..n + 1], at) == total(terms[..n], at) + terms[n].value(at)
}
