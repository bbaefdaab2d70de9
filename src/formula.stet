// Reads a formula, such as `x + eps*(x^2 - x^3/6)` or `-21/256 A^4`, as a polynomial. With
// `read_expression`, it may also divide by its variables, as `(1 - eps^2)/x^3` does.
import big { Integer }
import scan { Scanner }
import system
import ./expression { Expression }
import ./fraction { Fraction, whole }
import ./polynomial { ExponentTooLarge, Monomial, Polynomial, Variable }

const digits = ascii_set("0123456789")
const name_bytes = ascii_set_where(c => c is 'a'..='z' | 'A'..='Z' | '\'')

pub table DivisorFault | message: Str {
  zero                 | "division by zero"
  depends_on_x         | "only a number can be a divisor"
  not_a_number         | "only a number can be a divisor"
  acceleration         | "x'' can only be multiplied by a number, and can't be in a divisor"
  unclear_parentheses  | "these parentheses may or may not be part of the divisor, so write `*` or more parentheses"
  touching_parentheses | "these parentheses may or may not be part of the divisor, so write `*` or more parentheses"
  unclear_factor       | "this factor may or may not be part of the divisor, so write `*` or more parentheses"
  unclear_exponent     | "this `/` may or may not be part of the exponent, which has to be a whole number, so write `*` or more parentheses"
}

// Any other mistake in a formula is a scan.ParseError.
pub data BadDivisor { column: Int, fault: DivisorFault }

fn bad_divisor(input: Scanner, offset: Size, fault: DivisorFault) -> BadDivisor {
  BadDivisor { column: scan.position(input.text, offset).column, fault }
}

// A polynomial divides only by numbers. An equation about a point may divide by any formula, but a
// heading can't show how that was read, so less doubt is allowed about where a divisor ends.
type Dialect = polynomial | about_point

// What a formula may hold.
data Grammar { variables: [Variable], dialect: Dialect }

data Divisor {
  value: Expression,
  start: Size,
  has_variable: Bool,  // One is written in it, even if it cancels.
  has_exponent: Bool,
  is_touching: Bool,  // No white space follows it.
}

// Reads the whole text as one formula.
pub fn parse(text: Str, variables: [Variable]) -> Polynomial {
  var input = scan.new(text)
  value = read(edit input, variables)
  input.expect_end()
  value
}

// Reads the whole text as a formula that has no variables.
pub fn parse_number(text: Str) -> Fraction { parse(text, []).coefficient(Monomial {}) }

// Reads as much as belongs to one formula, which may use only these variables.
pub fn read(edit input: Scanner, variables: [Variable]) -> Polynomial {
  grammar = Grammar { variables, dialect: :polynomial }
  :expanded(value) = take read_formula(edit input, grammar)
    else panic("a formula that divides only by numbers is a polynomial")
  value
}

// The same, but a divisor may be any formula without x''. Whether it's 0 is left to the caller.
pub fn read_expression(edit input: Scanner, variables: [Variable]) -> Expression {
  read_formula(edit input, Grammar { variables, dialect: :about_point })
}

fn read_formula(edit input: Scanner, grammar: Grammar) -> Expression {
  read_sum(edit input, grammar) catch e {
    match e {
      scan.ParseError(error) => fail error
      BadDivisor(bad) => fail bad
      ExponentTooLarge(_) => fail input.error("an exponent is above {u32.max_value()}")
      TooDeep(_) => fail input.error("the parentheses are nested too deeply")
    }
  }
}

// Reads an exponent, an order or a harmonic.
pub fn read_count(edit input: Scanner) -> u32 {
  _ = input.skip_to_token()
  start = input.offset()
  number = input.eat_while(digits).to_int()
  if number is some(n) and u32.of(n) is some(count) { return count }
  fail input.error_at(start, "expected a whole number from 0 to {u32.max_value()}")
}

fn read_sum(edit input: Scanner, grammar: Grammar) -> Expression {
  max_depth 1000  // Far more than any formula needs, and well within the stack.

  var sum = read_signed(edit input, grammar)
  loop {
    if input.eat_token("+") {
      sum = sum.add(read_signed(edit input, grammar))
    } else if input.eat_token("-") {
      sum = sum.add(read_signed(edit input, grammar).neg())
    } else {
      return sum
    }
  }
}

fn read_signed(edit input: Scanner, grammar: Grammar) -> Expression {
  if input.eat_token("-") { return read_product(edit input, grammar).neg() }
  _ = input.eat_token("+")
  read_product(edit input, grammar)
}

// The `*` may be left out, but not before a number, or "1 024" would be read as 24.
fn read_product(edit input: Scanner, grammar: Grammar) -> Expression {
  var product = read_power(edit input, grammar)
  loop {
    next = input.skip_to_token() else return product
    if input.eat("/") {
      product = read_quotient(edit input, grammar, product)
    } else if input.eat("*") or next == '(' or next.is_letter() {
      product = product.mul(read_power(edit input, grammar))
    } else if next.is_digit() {
      fail input.error("expected an operator before this number")
    } else {
      return product
    }
  }
}

// Reads a divisor, and divides `dividend` by it.
fn read_quotient(edit input: Scanner, grammar: Grammar, take dividend: Expression) -> Expression {
  divisor = read_divisor(edit input, grammar)
  if grammar.dialect is :polynomial and why_not_number(divisor.value) is some(fault) {
    fail bad_divisor(input, divisor.start, fault)
  }

  if doubt_after(divisor, input.rest, grammar.dialect) is some(doubt) {
    end = input.offset()
    if doubt is :unclear_parentheses {
      _ = read_factor(edit input, grammar)  // A mistake inside them is reported first.
    }

    fail bad_divisor(input, end, doubt)
  }

  if divisor.value.to_constant() is some(number) and not number.is_zero() {
    return dividend.scale(number.inverse())
  }

  if divisor.value.has_acceleration() { fail bad_divisor(input, divisor.start, :acceleration) }
  dividend.mul(:inverse(divisor.value, divisor.start))
}

fn read_divisor(edit input: Scanner, grammar: Grammar) -> Divisor {
  _ = input.skip_to_token()
  start = input.offset()
  var value = read_factor(edit input, grammar)
  has_exponent = input.eat_token("^")
  if has_exponent { value = value.pow(read_count(edit input)) }
  _ = input.skip_to_token()
  written = input.text_since(start)
  has_variable = written.bytes.any(byte => byte.is_letter())
  Divisor { value, start, has_variable, has_exponent, is_touching: written.trim_end() == written }
}

// Returns none for a number other than 0.
fn why_not_number(divisor: Expression) -> DivisorFault? {
  if divisor.to_constant() is some(number) {
    return if number.is_zero() { :zero } else { none }
  }

  has_x = divisor is :expanded(value) and value.terms.any((monomial, _) => monomial.x > 0)
  if has_x { :depends_on_x } else { :not_a_number }
}

// A divisor is just the next factor. This says why its writer may have meant it to reach into the
// text that follows.
fn doubt_after(divisor: Divisor, rest: Str, dialect: Dialect) -> DivisorFault? {
  next = try rest.get(0)
  if dialect is :about_point {
    is_factor = next == '(' or next.is_letter() or next.is_digit()
    is_over_digit = next == '/' and rest[1..].trim_start().get(0) is some('0'..='9')
    if divisor.has_variable and is_factor { return :unclear_factor }         // 1/x (1 + x)
    if divisor.is_touching and next.is_letter() { return :unclear_factor }   // eps/2x^4
    if divisor.is_touching and next == '(' { return :touching_parentheses }  // 1/2(1 + x)
    if divisor.has_exponent and is_over_digit { return :unclear_exponent }   // 1/x^5/2
  }

  // An old table may mean 3/8 by `3/2(4)`. A variable settles it, as in `1/2 (x + x^2)`, even one
  // that cancels.
  if next == '(' and not encloses_variable(rest) { :unclear_parentheses } else { none }
}

// Whether the parentheses that begin the text mention a variable.
fn encloses_variable(text: Str) -> Bool {
  var depth = 0
  for byte in text.bytes {
    if byte.is_letter() { return true }
    if byte == '(' { depth += 1 }
    if byte == ')' { depth -= 1 }
    if depth == 0 { break }
  }

  false
}

fn read_power(edit input: Scanner, grammar: Grammar) -> Expression {
  base = read_factor(edit input, grammar)
  if input.eat_token("^") { base.pow(read_count(edit input)) } else { base }
}

fn read_factor(edit input: Scanner, grammar: Grammar) -> Expression {
  if input.eat_token("(") {
    inner = read_sum(edit input, grammar)
    input.expect_token(")")
    return inner
  }

  start = input.offset()
  number = Integer.parse_decimal(input.eat_while(digits), system.no_limit)

  // A decimal has usually been rounded, so it can't be taken as exact.
  if input.eat(".") {
    fail input.error_at(start, "write a decimal as a fraction, such as 3/8")
  }

  if number is some(n) {
    return :expanded(polynomial.constant(Fraction(n, Integer.from_int(1))))
  }

  name = input.eat_while(name_bytes)
  variable = grammar.variables.first_where(each => each.symbol == name)
    else fail input.error_at(start, expected_factor(grammar.variables))
  :expanded(polynomial.term(whole(1), variable.monomial()))
}

fn expected_factor(variables: [Variable]) -> Text {
  var message = "expected a number"
  for variable in variables { message.add(", {variable.symbol}") }
  message + " or ("
}
