// Why the arithmetic of series is exact.
part of cosines

// The rule that the code multiplies by follows from the recurrence, by induction on k.
proof fn product_to_sum(j: Int, k: Int, c: Int) {
  require 0 <= k <= j
  claim 2 * cosine(j, c) * cosine(k, c) == cosine(j + k, c) + cosine(j - k, c)
  decreases k

  if k >= 2 {
    product_to_sum(j, k - 1, c)
    product_to_sum(j, k - 2, c)
  }
}

proof fn product_of_modes(left: Mode, right: Mode, high: Mode, low: Mode, at: Point) {
  require high.power == left.power + right.power, low.power == high.power
  require high.harmonic == left.harmonic + right.harmonic
  require low.harmonic == (left.harmonic - right.harmonic).abs()
  claim 2 * left.value(at) * right.value(at) == high.value(at) + low.value(at)

  big.exponents_add(at.amplitude, left.power, right.power)
  if left.harmonic >= right.harmonic {
    product_to_sum(left.harmonic, right.harmonic, at.cosine)
  } else {
    product_to_sum(right.harmonic, left.harmonic, at.cosine)
  }
}
