// A slightly nonlinear oscillator, read from its equation of motion.
import scan { Scanner }
import ./expression { Expression }
import ./formula
import ./fraction { Fraction, whole }
import ./polynomial { Monomial, Polynomial, Variable }
import ./taylor

const variables: [Variable; 3] = [:acceleration, :x, :eps]
const inertia = Monomial { acceleration: 1 }
const linear = Monomial { x: 1 }

// A term of the restoring force, `coefficient eps^order y^power`. It's small, or else constant.
pub data Perturbation { coefficient: Fraction, order: u32, power: u32 }
  where order >= 1 or power == 0

// What was entered, with everything moved to the left side.
pub type Equation = polynomial(Polynomial) | about(center: Fraction, left: Expression)

// The equation is `y'' + stiffness (y + the perturbations) = 0`, once it's divided by the mass. For
// a motion about C, x is `C + eps y`, and otherwise x is just y.
pub type Oscillator {
  pub readonly equation: Equation,
  pub readonly title: Text,  // The equation as a heading shows it.
  pub readonly stiffness: Fraction,
  pub readonly rest_point: Fraction,         // The y at which it can stand still, where eps is 0.
  pub readonly linear_frequency: Fraction?,  // This is none if it isn't a fraction.
}
  claim @linear_frequency is not some(root) or root.is_square_root_of(@stiffness)

// The point C, if the motion is taken about one.
pub fn Oscillator.about(self) -> Fraction? {
  if @equation is :about(center, _) { center } else { none }
}

// Whether it matters what units omega is in. It does unless the linear frequency is 1.
pub fn Oscillator.needs_units(self) -> Bool { not @stiffness.has_same_value(whole(1)) }

pub table Problem | message: Str {
  no_acceleration | "it has no x'' term"
  varying_mass    | "x'' can only be multiplied by a number"
  no_oscillation  | "with eps = 0 it has to oscillate, as x'' + x = 0 does"
  not_at_rest     | "the point that it's taken about isn't a rest point, since with eps = 0 the force there isn't 0"
  no_pull         | "with eps = 0 it has to oscillate about that point, but the force's linear part doesn't pull back"
  large_exponent  | "an exponent is too large, once the terms in x'' are multiplied out"
  not_small       | "every term but those in x'' and x needs a factor of eps"
}

// Reads an equation such as `x'' + x + eps x^3 = 0`. Only one that's taken about a point may have a
// large term or a divisor such as x^2.
pub fn parse(text: Str, about: Fraction? = none) -> Oscillator {
  claim if succeeds { identical(result.about(), about) }

  equation = read_equation(text, about)
  ((stiffness, rest_point), title) = match equation {
    :polynomial(terms) => ((polynomial_stiffness(terms), whole(0)), "{terms} = 0")
    :about(center, left) => (linear_part_about(center, left, text), text.words().list().join(" "))
  }

  Oscillator { equation, title, stiffness, rest_point, linear_frequency: stiffness.square_root() }
}

fn read_equation(text: Str, about: Fraction?) -> Equation {
  if about is some(center) {
    (left, right) = read_sides(text, formula.read_expression)
    :about(center, left.add(right.neg()))
  } else {
    (left, right) = read_sides(text, formula.read)
    :polynomial(left.add(right.neg()))
  }
}

fn read_sides<T>(
  text: Str,
  read_side: fn(edit Scanner, [Variable]) -> T fails scan.ParseError | formula.BadDivisor,
) -> (T, T) {
  var input = scan.new(text)
  left = read_side(edit input, variables)
  input.expect_token("=")
  right = read_side(edit input, variables)
  input.expect_end()
  (left, right)
}

// Refuses an equation that isn't a linear oscillator plus terms in eps.
fn polynomial_stiffness(terms: Polynomial) -> Fraction {
  mass = mass_of(:expanded(terms))
  spring = terms.terms.get(linear) else fail Problem.no_oscillation
  stiffness = spring.mul(mass.inverse())
  if stiffness.is_negative() { fail Problem.no_oscillation }
  if terms.terms.any(
    (monomial, _) => monomial.eps == 0 and monomial != inertia and monomial != linear
  ) {
    fail Problem.not_small
  }

  stiffness
}

// Returns the stiffness and the rest point, and refuses an equation that doesn't oscillate about C.
// `text` is what it was read from.
fn linear_part_about(center: Fraction, left: Expression, text: Str) -> (Fraction, Fraction) {
  force = taylor.expand(left, center, 1) catch e {
    fail scan.new(text).error_at(e.offset, "division by zero at x = {center} with eps = 0")
  }

  mass = mass_of(left)
  if not force[0].is_zero() { fail Problem.not_at_rest }
  spring = force[1].coefficient(linear)
  stiffness = spring.mul(mass.inverse())
  if stiffness.is_zero() or stiffness.is_negative() { fail Problem.no_pull }
  (stiffness, force[1].coefficient(Monomial {}).mul(spring.inverse()).neg())
}

// Returns the number that multiplies x'', once the equation is multiplied out. No divisor may be 0.
fn mass_of(equation: Expression) -> Fraction {
  (top, bottom) = equation.terms_in_acceleration().to_quotient() catch _ {
    fail Problem.large_exponent
  }

  var factor = polynomial.zero()
  for monomial, value in top.terms {
    if monomial.acceleration > 1 { fail Problem.varying_mass }
    if monomial.acceleration == 1 {
      factor.add_term(value, Monomial { ..monomial, acceleration: 0 })
    }
  }

  if factor.is_zero() { fail Problem.no_acceleration }
  sample = bottom.terms.entry_list()[0]
  mass = factor.coefficient(sample.key).mul(sample.value.inverse())
  if not factor.has_same_value(bottom.scale(mass)) { fail Problem.varying_mass }
  mass
}

// Returns the left side in terms of y, with every term through eps^order but perhaps that in y''.
fn Oscillator.left_side(self, order: u32) -> Polynomial {
  match @equation {
    :polynomial(terms) => terms
    :about(center, left) => left_side_about(center, left, order)
  }
}

fn left_side_about(center: Fraction, left: Expression, order: u32) -> Polynomial {
  // The force at C is 0, so the whole equation can be divided by eps.
  force = taylor.expand(left, center, Int(order) + 1) catch _ {
    panic("no divisor is 0, or the equation would have been refused")
  }

  var side = polynomial.zero()
  for n, part in force[1..] {
    for monomial, value in part.terms { side.add_term(value, Monomial { ..monomial, eps: u32(n) }) }
  }

  side
}

// Lists the perturbations, at least through eps^order.
pub fn Oscillator.perturbations(self, order: u32) -> List<Perturbation> {
  side = @left_side(order)
  unit = side.coefficient(linear).inverse()
  side.terms.filter_map((monomial, value) => {
    if monomial == inertia or monomial == linear { return none }
    Perturbation { coefficient: value.mul(unit), order: monomial.eps, power: monomial.x }
  })
}
