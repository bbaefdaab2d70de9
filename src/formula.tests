import ./fraction { ratio }
import ./polynomial { Monomial }
import ./taylor

const unclear_divisor = DivisorFault.unclear_parentheses.message
const unclear_factor = DivisorFault.unclear_factor.message

// Returns what was read, or else the column and the message of its fault.
fn or_fault(read_text: fn() -> Text fails scan.ParseError | BadDivisor) -> Text {
  read_text() catch e {
    match e {
      scan.ParseError(error) => "{error.column}: {error.message}"
      BadDivisor(bad) => "{bad.column}: {bad.fault.message}"
    }
  }
}

fn expanded(text: Str) -> Text { or_fault(() => "{parse(text, [:x, :eps])}") }

expect expanded("eps*(1 + x)^2") == "eps + 2 eps x + eps x^2"
expect expanded("x - eps x^3/6") == "x - 1/6 eps x^3"
expect expanded("-x^2") == "-x^2"
expect expanded("1 - 2 - 3 + -4") == "-8"
expect expanded("12/2/3") == "2"
expect expanded("3/2^3x") == "3/8 x"
expect expanded("2(x)(eps)") == "2 eps x"
expect expanded("3/2*(4)") == "6"
expect expanded("3/(2(4))") == "3/8"
expect expanded("3(4)") == "12"
expect expanded("1/2 (x + x^2)") == "1/2 x + 1/2 x^2"
expect expanded("1/2 (x)^2 (4)") == "2 x^2"

expect expanded("") == "1: expected a number, x, eps or ("
expect expanded("x + A") == "5: expected a number, x, eps or ("
expect expanded("eps x'") == "5: expected a number, x, eps or ("
expect expanded("1/1 024") == "5: expected an operator before this number"
expect expanded("x + 0.375") == "5: write a decimal as a fraction, such as 3/8"
expect expanded("1/(x - x)") == "3: division by zero"
expect expanded(each("1/x", "x/(1 + eps)")) == "3: only a number can be a divisor"
expect parse("1/x", [:x]) fails BadDivisor { fault: :depends_on_x, .. }
expect parse("x/(1 + eps)", [:x, :eps]) fails BadDivisor { fault: :not_a_number, .. }
expect expanded("3/2(4)^4294967295 x") == "4: {unclear_divisor}"
expect expanded("1/2 (x + 3/2(4))") == "13: {unclear_divisor}"
expect expanded("3/2(0.5)") == "5: write a decimal as a fraction, such as 3/8"
expect expanded("3/0(4)") == "3: division by zero"
expect expanded("x^-1") == "3: expected a whole number from 0 to 4294967295"
expect expanded("x^4294967296") == "3: expected a whole number from 0 to 4294967295"
expect expanded("x^4294967295 x") == "15: an exponent is above 4294967295"
expect expanded(each("(", "1/2(").repeat(5000)).ends_with("the parentheses are nested too deeply")
expect parse("(x", [:x]) fails scan.ParseError { column: 3, .. }
expect parse("x^2^3", [:x]) fails scan.ParseError { column: 4, .. }

test "a number can have any length" {
  number = "7".repeat(6000)
  expect expanded(number) == number
}

test "what is printed reads back the same" (terms: List<(i16, u8, Monomial)>) {
  var value = polynomial.zero()
  for (top, bottom, monomial) in terms { value.add_term(ratio(top, Int(bottom) + 1), monomial) }
  expect parse("{value}", Variable.all) == value
}

type Small = Int where -3 <= it <= 3
type Exponent = u32 where it <= 3
type Operand = x | eps | number(u8)

type Step =
  | plus(Operand)
  | minus(Operand)
  | subtract_from(Operand)
  | times(Operand)
  | beside
  | over(u8)
  | negate
  | raise(Exponent)

type Steps = List<Step> where it.size <= 5

// Multiplies plainly, so that the test shares no powers with the code.
fn raised(base: Fraction, exponent: u32) -> Fraction {
  var product = whole(1)
  for _ in 0..exponent { product = product.mul(base) }
  product
}

fn spelled(operand: Operand, x: Fraction, eps: Fraction) -> (Text, Fraction) {
  match operand {
    :x => ("x", x)
    :eps => ("eps", eps)
    :number(n) => ("{n}", whole(n))
  }
}

test "a formula is worth the same once it's expanded" (steps: Steps, x_top: Small, eps_top: Small) {
  (x, eps) = (ratio(x_top, 5), ratio(eps_top, 7))
  var text = "x + eps", worth = x.add(eps)
  for step in steps {
    (text, worth) = match step {
      :plus(operand) => {
        (word, value) = spelled(operand, x, eps)
        ("{text} + {word}", worth.add(value))
      }
      :minus(operand) => {
        (word, value) = spelled(operand, x, eps)
        ("{text} - {word}", worth.add(value.neg()))
      }
      :subtract_from(operand) => {
        (word, value) = spelled(operand, x, eps)
        ("{word} - ({text})", value.add(worth.neg()))
      }
      :times(operand) => {
        (word, value) = spelled(operand, x, eps)
        ("({text})*{word}", worth.mul(value))
      }
      :beside => ("1/2 x ({text})", ratio(1, 2).mul(x).mul(worth))
      :over(n) => ("({text})/{Int(n) + 1}", worth.mul(ratio(1, Int(n) + 1)))
      :negate => ("-({text})", worth.neg())
      :raise(exponent) => ("({text})^{exponent}", raised(worth, exponent))
    }
  }

  var sum = whole(0)
  for monomial, coefficient in parse(text, [:x, :eps]).terms {
    sum = sum.add(coefficient.mul(raised(x, monomial.x)).mul(raised(eps, monomial.eps)))
  }

  expect sum == worth
}

// `worth` is the factor's value at x = 3.
table Factor      | spelling: Str | worth: Int {
  number          | "2"           | 2
  power           | "2^2"         | 4
  enclosed        | "(4)"         | 4
  nested          | "( (3)(2) )"  | 6
  raised_sum      | "(1 - 3)^3"   | -8
  variable        | "x"           | 3
  raised_variable | "x ^ 2"       | 9
  enclosed_power  | "(x^2)"       | 9
  variable_sum    | "((2) + x)"   | 5
  canceled        | "(x - x + 7)" | 7
}

table Joint | symbol: Str {
  times     | "*"
  over      | "/"
  beside    | ""
}

test "a product is refused just where a reader can't tell how far a divisor reaches" (
  factors: List<(Joint, Factor, Bool)>,
) {
  var text = "3", worth = whole(3), is_dividing = false
  for (joint, factor, is_spaced) in factors {
    is_number = not factor.spelling.has('x')
    is_enclosed = factor.spelling.starts_with("(")

    // Other rules refuse these, and two names side by side would be one.
    if joint is :over and not is_number { continue }
    if joint is :beside and is_number and not is_enclosed { continue }
    if is_spaced or text.ends_with("x") { text.add(" \t") }
    if joint is :beside and is_number and is_dividing {
      column = text.size + 1
      text.add(factor.spelling)
      expect expanded(text).starts_with("{column}: these parentheses may or may not be part of")
      return
    }

    is_dividing = joint is :over
    text.add(joint.symbol + factor.spelling)
    worth = worth.mul(if is_dividing { ratio(1, factor.worth) } else { whole(factor.worth) })
  }

  var sum = whole(0)
  for monomial, coefficient in parse(text, [:x]).terms {
    sum = sum.add(coefficient.mul(raised(whole(3), monomial.x)))
  }

  expect sum == worth
}

fn divided(text: Str) -> Text {
  or_fault(() => {
    var input = scan.new(text)
    value = read_expression(edit input, [:acceleration, :x, :eps])
    expect input.skip_to_token() is none
    (top, bottom) = value.to_quotient() catch _ { panic("these exponents are small") }
    "{top} over {bottom}"
  })
}

expect divided("(1 - eps^2)/x^3 - 1/x^2") == "x^2 - x^3 - eps^2 x^2 over x^5"
expect divided("1/2 x^2") == "1/2 x^2 over 1"
expect divided("1/2 (1 + 1/x)") == "1/2 + 1/2 x over x"
expect divided("1/x*(1 + x)") == "1 + x over x"
expect divided("1/(x (1 + x))") == "1 over x + x^2"
expect divided("1/x/2 eps") == "1/2 eps over x"
expect divided("-(1/x) (2/(1 + eps))^2") == "-4 over x + 2 eps x + eps^2 x"
expect divided("1/(1 - 1/x)") == "x over -1 + x"
expect divided("x''/(x'' - x'' + 2)") == "1/2 x'' over 1"

expect divided("3/2(4)/x") == "4: {unclear_divisor}"
expect divided("1/x^-1") == "5: expected a whole number from 0 to 4294967295"
expect divided("1/(x^4294967295 x)") == "18: an exponent is above 4294967295"
expect divided("1/(".repeat(5000)).ends_with("the parentheses are nested too deeply")

expect divided(each("1/x''", "1/(1 + x''/x)"))
  == "3: x'' can only be multiplied by a number, and can't be in a divisor"

test "a divisor that mentions a variable needs an operator before the next factor" {
  start = "1/{each("x", "eps^2", "(1 + x)", "(1/x)^2", "(x - x + 2)")}{each(" ", " \t ")}"
  factor = each("x", "eps", "2", "(4)", "(1 + x)")
  expect divided(start + factor) == "{start.size + 1}: {unclear_factor}"
  expect divided("{start}*{factor}").contains(" over ")
}

expect divided(each("1/x^2x", "1/x^2(x)")) == "6: {unclear_factor}"
expect expanded("1/(x - x + 2) x") == "1/2 x"

table Gap    | text: Str {
  touching   | ""
  space      | " "
  tab        | "\t"
  line_break | "\r\n"
}

// Whether a paper may mean something else by what follows this divisor.
fn is_in_doubt(divisor: Factor, gap: Gap, joint: Joint, next: Factor) -> Bool {
  match joint {
    :times => false
    :over => divisor is :power | :raised_sum | :raised_variable and next is :number | :power
    :beside => gap is :touching or divisor.spelling.has('x') or not next.spelling.has('x')
  }
}

test "about a point, a product is refused just where a paper may mean something else" (
  factors: List<(Gap, Joint, Gap, Factor)>,
) {
  var text = "3", worth = whole(3)
  var divisor: Factor? = none
  for (gap, joint, later_gap, factor) in factors {
    // Another rule refuses a number with no operator, and two names side by side would be one.
    if joint is :beside and factor is :number | :power { continue }
    if joint is :beside and gap is :touching and text.ends_with("x") and factor.spelling[0] == 'x' {
      continue
    }

    text.add(gap.text)
    column = text.cut_last('\n').1?.size else text.size
    if joint is not :beside { text.add(joint.symbol + later_gap.text) }
    text.add(factor.spelling)
    if divisor is some(last) and is_in_doubt(last, gap, joint, factor) {
      expect divided(text).starts_with("{column + 1}: ")
      expect divided(text).ends_with("so write `*` or more parentheses")
      return
    }

    divisor = if joint is :over { factor } else { none }
    worth = worth.mul(if joint is :over { ratio(1, factor.worth) } else { whole(factor.worth) })
  }

  var input = scan.new(text)
  expect taylor.expand(read_expression(edit input, [:x]), whole(3), 0)[0].to_constant() == worth
  expect input.is_at_end()
}
