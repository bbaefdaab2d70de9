type NonZero = i16 where it != 0

expect "{ratio(6, -4)}" == "-3/2"
expect "{ratio(-6, -3)}" == "2"
expect "{ratio(0, -7)}" == "0"
expect ratio(1, 6).add(ratio(1, 3)) == ratio(1, 2)
expect ratio(-2, 3).inverse() == ratio(-3, 2)
expect whole(0).pow(0) == whole(1)
expect "{ratio(-2, 3).pow(65)}" == "-36893488147419103232/10301051460877537453973547267843"

test "equal values are equal fractions" (top: i16, bottom: NonZero, factor: NonZero) {
  expect ratio(Int(top) * factor, Int(bottom) * factor) == ratio(top, bottom)
}

test "a value doesn't depend on being in lowest terms" {
  two_fourths = Fraction { numerator: Integer.from_int(2), denominator: Integer.from_int(4) }
  expect two_fourths.has_same_value(ratio(1, 2)) and not two_fourths.has_same_value(ratio(-1, 2))
}

expect ratio(8, 18).square_root() == ratio(2, 3)
expect each(whole(2), ratio(4, 3), ratio(3, 4), whole(-4)).square_root() is none

test "a square has its root at any length, and its neighbor has none" (
  top: NonZero,
  bottom: NonZero,
  exponent: u8,
) {
  root = ratio(Int(top).abs(), Int(bottom).abs()).pow(exponent)
  square = root.mul(root)
  expect square.square_root() == root
  expect square.add(Fraction(Integer.from_int(1), square.denominator)).square_root() is none
}
