import ./fraction { ratio, whole }

type Small = Int where 0 <= it <= 4
type Divisor = Int where 1 <= it <= 12
data Sample { top: i8, bottom: Divisor, harmonic: Small, power: Small }

fn series(samples: [Sample]) -> Cosines {
  var sum = zero()
  for each in samples {
    mode = Mode { harmonic: each.harmonic, power: each.power }
    sum = sum.add(single(ratio(each.top, each.bottom), mode))
  }

  sum
}

// Lists each harmonic with its coefficient. Other modules' tests use this too.
pub fn by_harmonic(series: Cosines) -> Text {
  series.harmonics().map(k => "{k}: {series.coefficient(k).polynomial(0)}").join(", ")
}

test "powers of a cosine" {
  x = single(whole(1), Mode { harmonic: 1, power: 1 })
  expect by_harmonic(x.mul(x)) == "0: 1/2 A^2, 2: 1/2 A^2"
  expect by_harmonic(x.mul(x).mul(x)) == "1: 3/4 A^3, 3: 1/4 A^3"
  expect by_harmonic(x.mul(x).second_derivative()) == "2: -2 A^2"
  expect x.mul(x).coefficient(1).is_zero()
}

test "a series minus itself has no terms" (samples: List<Sample>) {
  expect series(samples).sub(series(samples)) == zero()
}

test "multiplication distributes over addition" (
  a: List<Sample>,
  b: List<Sample>,
  c: List<Sample>,
) {
  (x, y, z) = (series(a), series(b), series(c))
  expect by_harmonic(x.mul(y.add(z))) == by_harmonic(y.mul(x).add(z.mul(x)))
}

test "a coefficient with several powers of A, and a number in its place" {
  x = series([
    Sample { top: 1, bottom: 2, harmonic: 3, power: 0 },
    Sample { top: 7, bottom: 1, harmonic: 1, power: 1 },
    Sample { top: -9, bottom: 4, harmonic: 3, power: 3 },
  ])
  expect "{x.polynomial(3)}" == "1/2 - 9/4 A^3"
  expect x.number(3, ratio(-2, 3)) == ratio(7, 6)
  expect x.number(3, whole(0)) == ratio(1, 2)
  expect x.polynomial(2).is_zero() and x.number(2, whole(5)).is_zero()
}

test "dividing by A - root undoes multiplying by it" (samples: List<Sample>, top: i8) {
  (steady, root) = (series(samples).at_start(), ratio(top, 3))
  multiple = steady.mul(single(whole(1), Mode { harmonic: 0, power: 1 }).sub(constant(root)))
  expect multiple.divide_by_amplitude_minus(root) is some(found)
    and by_harmonic(found) == by_harmonic(steady)
  expect multiple.add(constant(whole(1))).divide_by_amplitude_minus(root) is none
}
