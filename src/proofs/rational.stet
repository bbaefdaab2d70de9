// Why a rational number has one form.
part of rational

spec data Weights { left: Int, right: Int }

// Two numbers have no common factor exactly when some multiples of them add up to 1.
spec fn combines_to_one(a: Int, b: Int, weights: Weights) -> Bool {
  a * weights.left + b * weights.right == 1
}

spec fn are_coprime(a: Int, b: Int) -> Bool {
  any weights: Weights { combines_to_one(a, b, weights) }
}

spec data Canceled { a: Int, b: Int, factor: Int, weights: Weights }

// Divides two numbers by their greatest common divisor, by Euclid's algorithm.
spec fn euclid(a: Int, b: Int) -> Canceled {
  require b > 0
  claim result.factor > 0 and a == result.a * result.factor and b == result.b * result.factor
  claim combines_to_one(result.a, result.b, result.weights)
  decreases b

  times = if a % b < 0 { a / b - 1 } else { a / b }
  rest = a - times * b
  if rest == 0 {
    return Canceled { a: times, b: 1, factor: b, weights: Weights { left: 0, right: 1 } }
  }

  next = euclid(b, rest)
  weights = Weights {
    left: next.weights.right,
    right: next.weights.left - times * next.weights.right,
  }

  Canceled { a: times * next.a + next.b, b: next.a, factor: next.factor, weights }
}

spec fn lowest_terms(top: Int, bottom: Int) -> Rational {
  claim if bottom > 0 { result.top * bottom == top * result.bottom }

  canceled = if bottom > 0 { euclid(top, bottom) } else { euclid(0, 1) }
  Rational { top: canceled.a, bottom: canceled.b }
}

proof fn cancel(a: Int, b: Int, factor: Int) {
  require factor > 0, a * factor == b * factor
  claim a == b
}

proof fn has_least_bottom(x: Rational, y: Rational) {
  require x.top * y.bottom == y.top * x.bottom
  claim x.bottom <= y.bottom

  // The other denominator is a multiple of this one.
  prove every weights: Weights {
    if combines_to_one(x.top, x.bottom, weights) { x.bottom <= y.bottom }
  } by {
    multiple = y.top * weights.left + y.bottom * weights.right
    prove y.bottom == x.bottom * multiple  // Since x.top y.bottom is y.top x.bottom.
    prove multiple >= 1                    // Both denominators are positive.
  }
}

proof fn has_one_form(x: Rational, y: Rational) {
  require x.top * y.bottom == y.top * x.bottom
  claim x == y

  // Neither denominator is above the other.
  has_least_bottom(x, y)
  has_least_bottom(y, x)  // The same, the other way around.
}
