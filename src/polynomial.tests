import ./fraction { ratio }

fn x_plus(n: Int) -> Polynomial {
  term(whole(1), Variable.x.monomial()).add(constant(whole(n)))
}

expect "{zero()}" == "0"
expect "{x_plus(-1).pow(3)}" == "-1 + 3 x - 3 x^2 + x^3"
expect "{term(ratio(-21, 256), Monomial { amplitude: 4 })}" == "-21/256 A^4"
expect "{term(whole(-1), Monomial { eps: 1, x: 2 })}" == "-eps x^2"
expect x_plus(1).to_constant() is none
expect zero().to_constant() == whole(0)

test "terms that cancel leave no trace" {
  expect x_plus(1).mul(x_plus(-1)) == constant(whole(-1)).add(x_plus(0).pow(2))
  expect x_plus(5).add(x_plus(5).neg()) == zero()
}

test "an exponent never wraps" {
  expect x_plus(0).pow(65536).pow(65536) fails ExponentTooLarge {}
}
