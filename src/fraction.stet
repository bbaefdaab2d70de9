// Exact fractions of any size.
import big { Integer }
import ./rational { Rational, quotient }

// A fraction in lowest terms. That's only tested, so decide by `has_same_value` and not by `==`.
pub type Fraction { pub readonly numerator: Integer, pub readonly denominator: Integer }
  claim @denominator.value() > 0

pub Fraction is Shown {
  fn text(self) -> Text {
    if @is_whole() { "{@numerator}" } else { "{@numerator}/{@denominator}" }
  }
}

// Returns the greatest common divisor, which is positive unless both numbers are 0.
pub fn common_factor(a: Integer, b: Integer) -> Integer {
  claim result.value() >= 0

  a.magnitude.gcd(b.magnitude).to_integer()
}

// The library's gcd isn't proved, so this checks that nothing is left over.
pub fn divide_exactly(number: Integer, factor: Integer) -> Integer {
  claim factor.value() != 0 and result.value() * factor.value() == number.value()

  division = number.div_rem_truncated(factor) else panic("a common factor is never 0")
  if not division.remainder.is_zero() { panic("a common factor leaves no remainder") }
  division.quotient
}

pub fn Fraction.new(numerator: Integer, denominator: Integer) -> Fraction {
  require not denominator.is_zero()
  claim result.equals(numerator.value(), denominator.value())
  claim if denominator.value() > 0 {
    result.value() == quotient(numerator.value(), denominator.value())
  }

  common = common_factor(numerator, denominator)
  factor = if denominator.negative { common.neg() } else { common }
  top = divide_exactly(numerator, factor)
  bottom = divide_exactly(denominator, factor)
  proof if denominator.value() > 0 {
    rational.same_quotient(top.value(), bottom.value(), numerator.value(), denominator.value())
  }

  Fraction { numerator: top, denominator: bottom }
}

// Whether this fraction is `top / bottom`.
pub spec fn Fraction.equals(self, top: Int, bottom: Int) -> Bool {
  @numerator.value() * bottom == top * @denominator.value()
}

pub spec fn Fraction.value(self) -> Rational { quotient(@numerator.value(), @denominator.value()) }

pub fn whole(n: Int) -> Fraction {
  claim result.value() == rational.integer(n)

  ratio(n, 1)
}

pub fn ratio(numerator: Int, denominator: Int) -> Fraction {
  claim if denominator > 0 { result.value() == quotient(numerator, denominator) }

  Fraction(Integer.from_int(numerator), Integer.from_int(denominator))
}

pub fn Fraction.has_same_value(self, other: Fraction) -> Bool {
  claim result == (@value() == other.value())

  proof rational.same_quotient(
    @numerator.value(),
    @denominator.value(),
    other.numerator.value(),
    other.denominator.value(),
  )
  @numerator.mul(other.denominator).compare(other.numerator.mul(@denominator)) == 0
}

pub fn Fraction.is_zero(self) -> Bool {
  claim result == (@value() == rational.integer(0))

  proof rational.same_quotient(@numerator.value(), @denominator.value(), 0, 1)
  @numerator.is_zero()
}

pub fn Fraction.is_negative(self) -> Bool { @numerator.negative }
fn Fraction.is_whole(self) -> Bool { @denominator == Integer.from_int(1) }

pub fn Fraction.neg(self) -> Fraction {
  claim result.equals(-@numerator.value(), @denominator.value())

  Fraction { numerator: @numerator.neg(), denominator: @denominator }
}

pub fn Fraction.add(self, other: Fraction) -> Fraction {
  claim result.equals(
    @numerator.value() * other.denominator.value() + other.numerator.value() * @denominator.value(),
    @denominator.value() * other.denominator.value(),
  )
  claim result.value() == @value().plus(other.value())

  proof rational.add_quotients(
    @numerator.value(),
    @denominator.value(),
    other.numerator.value(),
    other.denominator.value(),
  )
  numerator = @numerator.mul(other.denominator).add(other.numerator.mul(@denominator))
  Fraction(numerator, @denominator.mul(other.denominator))
}

pub fn Fraction.mul(self, other: Fraction) -> Fraction {
  claim result.equals(
    @numerator.value() * other.numerator.value(),
    @denominator.value() * other.denominator.value(),
  )
  claim result.value() == @value().times(other.value())

  proof rational.multiply_quotients(
    @numerator.value(),
    @denominator.value(),
    other.numerator.value(),
    other.denominator.value(),
  )
  Fraction(@numerator.mul(other.numerator), @denominator.mul(other.denominator))
}

pub fn Fraction.inverse(self) -> Fraction {
  require not @is_zero()
  claim result.equals(@denominator.value(), @numerator.value())
  claim result.value() == @value().inverse() by {
    rational.invert_quotient(
      @numerator.value(),
      @denominator.value(),
      result.numerator.value(),
      result.denominator.value(),
    )
  }

  Fraction(@denominator, @numerator)
}

pub fn Fraction.pow(self, exponent: Size) -> Fraction {
  claim result.value() == @value().power(exponent)

  proof rational.power_of_quotient(@numerator.value(), @denominator.value(), exponent)
  Fraction(@numerator.pow(exponent), @denominator.pow(exponent))
}

// Returns none if the root isn't a fraction. The library's root is rounded and isn't proved, so
// this squares it again.
pub fn Fraction.square_root(self) -> Fraction? {
  claim if result is some(root) { root.is_square_root_of(self) }

  root =
    Fraction(@numerator.magnitude.sqrt().to_integer(), @denominator.magnitude.sqrt().to_integer())
  if root.mul(root).has_same_value(self) { root } else { none }
}

pub spec fn Fraction.is_square_root_of(self, square: Fraction) -> Bool {
  @numerator.value() >= 0 and @value().times(@value()) == square.value()
}
