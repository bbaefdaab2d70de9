// Reads a formula, such as `x + eps*(x^2 - x^3/6)` or `-21/256 A^4`, as a polynomial. With
// `read_expression`, it may also divide by its variables, as `(1 - eps^2)/x^3` does.
import big { Integer }
import scan { Scanner }
import system
import ./expression { Expression }
import ./fraction { Fraction, whole }
import ./polynomial { ExponentTooLarge, Monomial, Polynomial, Variable }

const digits = ascii_set("0123456789")
const name_bytes = ascii_set_where(c => c is 'a'..='z' | 'A'..='Z' | '\'')

pub table DivisorFault | message: Str {
  zero                 | "division by zero"
  depends_on_x         | "only a number can be a divisor"
  not_a_number         | "only a number can be a divisor"
  acceleration         | "x'' can only be multiplied by a number, and can't be in a divisor"
  unclear_parentheses  | "these parentheses may or may not be part of the divisor, so write `*` or more parentheses"
  unclear_factor       | "this factor may or may not be part of the divisor, so write `*` or more parentheses"
  unclear_exponent     | "this `/` may or may not be part of the exponent, which has to be a whole number, so write `*` or more parentheses"
}

// Any other mistake in a formula is a scan.ParseError.
pub data BadDivisor { column: Int, fault: DivisorFault }

fn bad_divisor(input: Scanner, offset: Size, fault: DivisorFault) -> BadDivisor {
  BadDivisor { column: scan.position(input.text, offset).column, fault }
}

// What a formula may hold.
data Grammar { variables: [Variable], divides_by_variables: Bool }

// Reads the whole text as one formula.
pub fn parse(text: Str, variables: [Variable]) -> Polynomial {
  var input = scan.new(text)
  value = read(edit input, variables)
  input.expect_end()
  value
}

// Reads the whole text as a formula that has no variables.
pub fn parse_number(text: Str) -> Fraction { parse(text, []).coefficient(Monomial {}) }

// Reads as much as belongs to one formula, which may use only these variables.
pub fn read(edit input: Scanner, variables: [Variable]) -> Polynomial {
  grammar = Grammar { variables, divides_by_variables: false }
  :expanded(value) = take read_formula(edit input, grammar)
    else panic("a formula that divides only by numbers is a polynomial")
  value
}

// The same, but a divisor may be any formula without x''. Whether it's 0 is left to the caller.
pub fn read_expression(edit input: Scanner, variables: [Variable]) -> Expression {
  read_formula(edit input, Grammar { variables, divides_by_variables: true })
}

fn read_formula(edit input: Scanner, grammar: Grammar) -> Expression {
  read_sum(edit input, grammar) catch e {
    match e {
      scan.ParseError(error) => fail error
      BadDivisor(bad) => fail bad
      ExponentTooLarge(_) => fail input.error("an exponent is above {u32.max_value()}")
      TooDeep(_) => fail input.error("the parentheses are nested too deeply")
    }
  }
}

// Reads an exponent, an order or a harmonic.
pub fn read_count(edit input: Scanner) -> u32 {
  _ = input.skip_to_token()
  start = input.offset()
  number = input.eat_while(digits).to_int()
  if number is some(n) and u32.of(n) is some(count) { return count }
  fail input.error_at(start, "expected a whole number from 0 to {u32.max_value()}")
}

fn read_sum(edit input: Scanner, grammar: Grammar) -> Expression {
  max_depth 1000  // Far more than any formula needs, and well within the stack.

  var sum = read_signed(edit input, grammar)
  loop {
    if input.eat_token("+") {
      sum = sum.add(read_signed(edit input, grammar))
    } else if input.eat_token("-") {
      sum = sum.add(read_signed(edit input, grammar).neg())
    } else {
      return sum
    }
  }
}

fn read_signed(edit input: Scanner, grammar: Grammar) -> Expression {
  if input.eat_token("-") { return read_product(edit input, grammar).neg() }
  _ = input.eat_token("+")
  read_product(edit input, grammar)
}

// The `*` may be left out, but not before a number, or "1 024" would be read as 24.
fn read_product(edit input: Scanner, grammar: Grammar) -> Expression {
  var product = read_power(edit input, grammar)
  loop {
    next = input.skip_to_token() else return product
    if input.eat("/") {
      product = read_quotient(edit input, grammar, product)
      if input.skip_to_token() == '(' {
        product = product.mul(read_after_divisor(edit input, grammar))
      }
    } else if input.eat("*") or next == '(' or next.is_letter() {
      product = product.mul(read_power(edit input, grammar))
    } else if next.is_digit() {
      fail input.error("expected an operator before this number")
    } else {
      return product
    }
  }
}

// Reads a divisor, and divides `dividend` by it.
fn read_quotient(edit input: Scanner, grammar: Grammar, take dividend: Expression) -> Expression {
  _ = input.skip_to_token()
  start = input.offset()
  divisor = read_power(edit input, grammar)
  if grammar.divides_by_variables {
    _ = input.skip_to_token()
    if doubt_after(input.text_since(start), input.rest) is some(doubt) {
      fail bad_divisor(input, input.offset(), doubt)
    }
  }

  if divisor.to_constant() is some(value) and not value.is_zero() {
    return dividend.scale(value.inverse())
  }

  if not grammar.divides_by_variables { fail bad_divisor(input, start, why_not_divisor(divisor)) }

  if divisor.has_acceleration() { fail bad_divisor(input, start, :acceleration) }

  dividend.mul(:inverse(divisor, start))
}

// Says why a paper may mean a divisor to reach into the text that follows it, as in `1/x (1 + x)`,
// `eps/2x^4` and `1/x^5/2`. `divisor` includes any white space between them.
fn doubt_after(divisor: Str, rest: Str) -> DivisorFault? {
  next = try rest.get(0)
  is_touching = divisor.trim_end() == divisor
  has_exponent = divisor.trim_end().trim_end_chars(digits).trim_end().ends_with("^")
  match next {
    '(' | '0'..='9' | 'a'..='z' | 'A'..='Z' if mentions_variable(divisor) => :unclear_factor
    'a'..='z' | 'A'..='Z' if is_touching => :unclear_factor
    '(' if is_touching => :unclear_parentheses
    '/' if has_exponent and rest[1..].trim_start().get(0) is some('0'..='9') => :unclear_exponent
    else => none
  }
}

// For a divisor that isn't a number other than 0.
fn why_not_divisor(divisor: Expression) -> DivisorFault {
  if divisor.to_constant() is not none { return :zero }
  has_x = divisor is :expanded(value) and value.terms.any((monomial, _) => monomial.x > 0)
  if has_x { :depends_on_x } else { :not_a_number }
}

fn mentions_variable(text: Str) -> Bool { text.bytes.any(byte => byte.is_letter()) }

// Reads parentheses that follow a divisor with no operator between. An old table may mean 3/8 by
// `3/2(4)`, but a variable settles it, as in `1/2 (x + x^2)`, even one that cancels.
fn read_after_divisor(edit input: Scanner, grammar: Grammar) -> Expression {
  start = input.offset()
  base = read_factor(edit input, grammar)
  if not mentions_variable(input.text_since(start)) {
    fail bad_divisor(input, start, :unclear_parentheses)
  }

  read_exponent(edit input, base)
}

fn read_power(edit input: Scanner, grammar: Grammar) -> Expression {
  base = read_factor(edit input, grammar)
  read_exponent(edit input, base)
}

// Raises `base` to the exponent that comes next, if one does.
fn read_exponent(edit input: Scanner, take base: Expression) -> Expression {
  if input.eat_token("^") { base.pow(read_count(edit input)) } else { base }
}

fn read_factor(edit input: Scanner, grammar: Grammar) -> Expression {
  if input.eat_token("(") {
    inner = read_sum(edit input, grammar)
    input.expect_token(")")
    return inner
  }

  start = input.offset()
  number = Integer.parse_decimal(input.eat_while(digits), system.no_limit)

  // A decimal has usually been rounded, so it can't be taken as exact.
  if input.eat(".") {
    fail input.error_at(start, "write a decimal as a fraction, such as 3/8")
  }

  if number is some(n) {
    return :expanded(polynomial.constant(Fraction(n, Integer.from_int(1))))
  }

  name = input.eat_while(name_bytes)
  variable = grammar.variables.first_where(each => each.symbol == name)
    else fail input.error_at(start, expected_factor(grammar.variables))
  :expanded(polynomial.term(whole(1), variable.monomial()))
}

fn expected_factor(variables: [Variable]) -> Text {
  var message = "expected a number"
  for variable in variables { message.add(", {variable.symbol}") }
  message + " or ("
}
