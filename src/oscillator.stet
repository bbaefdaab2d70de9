// A slightly nonlinear oscillator, read from its equation of motion.
import scan
import ./expression { Expression }
import ./formula
import ./fraction { Fraction, whole }
import ./polynomial { Monomial, Polynomial }

// A term of the small restoring force, `coefficient eps^order x^power`.
pub data Perturbation { coefficient: Fraction, order: u32, power: u32 } where order >= 1

// The equation is `x'' + stiffness (x + the perturbations) = 0`, once it's divided by the mass.
pub type Oscillator {
  pub readonly equation: Expression,  // What was entered, with everything moved to the left side.
  pub readonly title: Text,           // The equation as a heading shows it.
  pub readonly stiffness: Fraction,
  pub readonly linear_frequency: Fraction?,  // This is none if it isn't a fraction.
  pub readonly perturbations: List<Perturbation>,
}
  claim @linear_frequency is not some(root) or root.is_square_root_of(@stiffness)

// Whether it matters what units omega is in. It does unless the linear frequency is 1.
pub fn Oscillator.needs_units(self) -> Bool { not @stiffness.has_same_value(whole(1)) }

pub table Problem | message: Str {
  no_acceleration | "it has no x'' term"
  varying_mass    | "x'' can only be multiplied by a number"
  no_oscillation  | "with eps = 0 it has to oscillate, as x'' + x = 0 does"
  not_small       | "every term but those in x'' and x needs a factor of eps"
}

pub Problem is Shown {
  fn text(self) -> Text { @message }
}

// Reads an equation such as `x'' + x + eps x^3 = 0`.
pub fn parse(text: Str) -> Oscillator {
  var input = scan.new(text)
  left = formula.read(edit input, [:acceleration, :x, :eps])
  input.expect_token("=")
  right = formula.read(edit input, [:acceleration, :x, :eps])
  input.expect_end()
  from_equation(left.add(right.neg()))
}

fn from_equation(take equation: Polynomial) -> Oscillator {
  inertia = Monomial { acceleration: 1 }
  linear = Monomial { x: 1 }
  if equation.terms.any((monomial, _) => monomial.acceleration > 0 and monomial != inertia) {
    fail Problem.varying_mass
  }

  mass = equation.terms.get(inertia) else fail Problem.no_acceleration
  spring = equation.terms.get(linear) else fail Problem.no_oscillation
  stiffness = spring.mul(mass.inverse())
  if stiffness.is_negative() { fail Problem.no_oscillation }

  var perturbations = List<Perturbation>()
  for monomial, value in equation.terms {
    if monomial == inertia or monomial == linear { continue }
    if monomial.eps == 0 { fail Problem.not_small }
    coefficient = value.mul(spring.inverse())
    perturbations.push(Perturbation { coefficient, order: monomial.eps, power: monomial.x })
  }

  title = "{equation} = 0"
  Oscillator {
    equation: :expanded(equation),
    title,
    stiffness,
    linear_frequency: stiffness.square_root(),
    perturbations,
  }
}
