// Reads a formula, such as `x + eps*(x^2 - x^3/6)` or `-21/256 A^4`, as a polynomial.
import big { Integer }
import scan { Scanner }
import system
import ./fraction { Fraction, whole }
import ./polynomial { ExponentTooLarge, Monomial, Polynomial, Variable }

const digits = ascii_set("0123456789")
const name_bytes = ascii_set_where(c => c is 'a'..='z' | 'A'..='Z' | '\'')

pub const unclear_divisor =
  "these parentheses may or may not be part of the divisor, so write `*` or more parentheses"

// Reads the whole text as one formula.
pub fn parse(text: Str, variables: [Variable]) -> Polynomial {
  var input = scan.new(text)
  value = read(edit input, variables)
  input.expect_end()
  value
}

// Reads the whole text as a formula that has no variables.
pub fn parse_number(text: Str) -> Fraction { parse(text, []).coefficient(Monomial {}) }

// Reads as much as belongs to one formula, which may use only these variables.
pub fn read(edit input: Scanner, variables: [Variable]) -> Polynomial {
  read_sum(edit input, variables) catch e {
    match e {
      scan.ParseError(error) => fail error
      ExponentTooLarge(_) => fail input.error("an exponent is above {u32.max_value()}")
      TooDeep(_) => fail input.error("the parentheses are nested too deeply")
    }
  }
}

// Reads an exponent, an order or a harmonic.
pub fn read_count(edit input: Scanner) -> u32 {
  _ = input.skip_to_token()
  start = input.offset()
  number = input.eat_while(digits).to_int()
  if number is some(n) and u32.of(n) is some(count) { return count }
  fail input.error_at(start, "expected a whole number from 0 to {u32.max_value()}")
}

fn read_sum(edit input: Scanner, variables: [Variable]) -> Polynomial {
  max_depth 1000  // Far more than any formula needs, and well within the stack.

  var sum = read_signed(edit input, variables)
  loop {
    if input.eat_token("+") {
      sum = sum.add(read_signed(edit input, variables))
    } else if input.eat_token("-") {
      sum = sum.add(read_signed(edit input, variables).neg())
    } else {
      return sum
    }
  }
}

fn read_signed(edit input: Scanner, variables: [Variable]) -> Polynomial {
  if input.eat_token("-") { return read_product(edit input, variables).neg() }
  _ = input.eat_token("+")
  read_product(edit input, variables)
}

// The `*` may be left out, but not before a number, or "1 024" would be read as 24.
fn read_product(edit input: Scanner, variables: [Variable]) -> Polynomial {
  var product = read_power(edit input, variables)
  loop {
    next = input.skip_to_token() else return product
    if input.eat("/") {
      product = product.scale(read_divisor(edit input, variables).inverse())
      if input.skip_to_token() == '(' {
        product = product.mul(read_after_divisor(edit input, variables))
      }
    } else if input.eat("*") or next == '(' or next.is_letter() {
      product = product.mul(read_power(edit input, variables))
    } else if next.is_digit() {
      fail input.error("expected an operator before this number")
    } else {
      return product
    }
  }
}

fn read_divisor(edit input: Scanner, variables: [Variable]) -> Fraction {
  _ = input.skip_to_token()
  start = input.offset()
  divisor = read_power(edit input, variables).to_constant()
    else fail input.error_at(start, "only a number can be a divisor")
  if divisor.is_zero() { fail input.error_at(start, "division by zero") }
  divisor
}

// Reads parentheses that follow a divisor with no operator between. An old table may mean 3/8 by
// `3/2(4)`, but only a number can be a divisor, so a variable settles it, even one that cancels.
fn read_after_divisor(edit input: Scanner, variables: [Variable]) -> Polynomial {
  start = input.offset()
  base = read_factor(edit input, variables)
  mentions_variable = input.text_since(start).bytes.any(byte => byte.is_letter())
  if not mentions_variable { fail input.error_at(start, unclear_divisor) }
  read_exponent(edit input, base)
}

fn read_power(edit input: Scanner, variables: [Variable]) -> Polynomial {
  base = read_factor(edit input, variables)
  read_exponent(edit input, base)
}

// Raises `base` to the exponent that comes next, if one does.
fn read_exponent(edit input: Scanner, take base: Polynomial) -> Polynomial {
  if input.eat_token("^") { base.pow(read_count(edit input)) } else { base }
}

fn read_factor(edit input: Scanner, variables: [Variable]) -> Polynomial {
  if input.eat_token("(") {
    inner = read_sum(edit input, variables)
    input.expect_token(")")
    return inner
  }

  start = input.offset()
  number = Integer.parse_decimal(input.eat_while(digits), system.no_limit)

  // A decimal has usually been rounded, so it can't be taken as exact.
  if input.eat(".") {
    fail input.error_at(start, "write a decimal as a fraction, such as 3/8")
  }

  if number is some(n) { return polynomial.constant(Fraction(n, Integer.from_int(1))) }

  name = input.eat_while(name_bytes)
  variable = variables.first_where(each => each.symbol == name)
    else fail input.error_at(start, expected_factor(variables))
  polynomial.term(whole(1), variable.monomial())
}

fn expected_factor(variables: [Variable]) -> Text {
  var message = "expected a number"
  for variable in variables { message.add(", {variable.symbol}") }
  message + " or ("
}
