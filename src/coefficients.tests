import ./fraction { ratio, whole }

// The tests' values of the period are the textbook ones, or come from a closed form that they name.
fn periods(entered: Oscillator, amplitude: Amplitude, order: u32) -> List<Text> {
  derive(entered, amplitude, :relative, order, has_period: true).values
    .filter_map((label, value) => if label.quantity is :period { some("{value}") } else { none })
}

test "the period of Duffing's oscillator" {
  expect periods(oscillator.parse("x'' + x + eps x^3 = 0"), Amplitude { convention: :initial }, 3)
    == ["1", "-3/8 A^2", "57/256 A^4", "-315/2048 A^6"]
}

test "a stiffer spring's period is 1/sqrt(1 + eps), in units of the linear one" {
  entered = oscillator.parse("x'' + 2 x + 2 eps x = 0")
  expect periods(entered, Amplitude { convention: each(Convention.all) }, 4)
    == ["1", "-1/2", "3/8", "-5/16", "35/128"]
}

test "a circular orbit takes (1 - 4 eps)^(-1/4) turns from one perihelion to the next" {
  entered = oscillator.parse("x'' + x = 1 + eps x^2", whole(1))
  expect periods(entered, Amplitude { convention: :swing, value: whole(0) }, 4)
    == ["1", "1", "5/2", "15/2", "195/8"]
}

type Small = Int where -3 <= it <= 3
type Positive = Int where 1 <= it <= 9
type Low = u32 where it <= 4

test "the period times omega is 1, and asking for it only adds lines" (
  stiffness: Positive,
  numbers: [Small; 4],
  is_about_point: Bool,
  convention: Convention,
  at: Small?,
  order: Low,
) {
  [a, b, c, d] = numbers
  entered = if is_about_point {
    oscillator.parse("x'' + ({stiffness} (x - 1) + {a} eps)/x^2 + {b} (x - 1)^2 = 0", whole(1))
  } else {
    oscillator.parse("x'' + {stiffness} x + eps ({a} + {b} x + {c} x^2 + {d} x^3) = 0")
  }

  amplitude = Amplitude { convention, value: at.map(top => ratio(top, 2)) }
  derived = derive(entered, amplitude, :relative, order, has_period: true)
  for n in 0..=order {
    var sum = polynomial.zero()
    for i in 0..=n {
      omega = derived.values[Label { order: i, quantity: :omega }]
      sum = sum.add(omega.mul(derived.values[Label { order: n - i, quantity: :period }]))
    }

    expect "{sum}" == if n == 0 { "1" } else { "0" }
  }

  with_period = "{derived}"
  without = "{derive(entered, amplitude, :relative, order)}"
  expect with_period.lines().filter(line => not line.contains("period")) == without.lines()
  expect with_period.lines().size == without.lines().size + order + 2
}

// Works out a polynomial in A plainly, by multiplying.
fn put_in(general: Polynomial, number: Fraction) -> Fraction {
  var sum = whole(0)
  for monomial, coefficient in general.terms {
    var term = coefficient
    for _ in 0..monomial.amplitude { term = term.mul(number) }
    sum = sum.add(term)
  }

  sum
}

test "with any number for A, each entry is the general one with that number put in" (
  numbers: [Small; 4],
  is_about_point: Bool,
  convention: Convention,
  top: Small,
  order: Low,
) {
  [a, b, c, d] = numbers
  entered = if is_about_point {
    oscillator.parse("x'' + (2 (x - 1) + {a} eps)/x^2 + {b} (x - 1)^2 + {c} eps^2 x = 0", whole(1))
  } else {
    oscillator.parse("x'' + 2 x + eps ({a} + {b} x + {c} x^2 + {d} x^3) = 0")
  }

  general = derive(entered, Amplitude { convention }, :relative, order, has_period: true)

  // At the last two, the motion may start at its own rest point, where any frequency would fit it.
  for number in [ratio(top, 3), ratio(1_000_000_007, 999_999_937), whole(0), ratio(-a, 2)] {
    var expected = List<Text>()
    for label, value in general.values {
      worth = put_in(value, number)
      if label.quantity is not :x(_) or not worth.is_zero() { expected.push("{label} = {worth}") }
    }

    amplitude = Amplitude { convention, value: number }
    derived = derive(entered, amplitude, :relative, order, has_period: true)
    expect derived.values.map((label, value) => "{label} = {value}") == expected
  }
}
