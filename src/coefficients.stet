// A checked solution, laid out as a table of coefficients.
import ./convention { Convention }
import ./cosines { Cosines }
import ./fraction { Fraction, whole }
import ./oscillator { Oscillator }
import ./polynomial { Monomial, Polynomial }
import ./rational { Rational, integer }
import ./substitution

// What A means, and the number that was put in its place, if one was.
pub data Amplitude { convention: Convention, value: Fraction? = none }

pub type Quantity = omega | omega_squared | x(harmonic: Size)

pub fn Quantity.series(self) -> Str {
  match self {
    :omega => "omega"
    :omega_squared => "omega^2"
    :x(_) => "x"
  }
}

// Names one coefficient of eps^order.
pub data Label { order: u32, quantity: Quantity }

// Sorts labels in the order that a derivation finds them, since a slip spoils what follows it.
pub fn Label.rank(self) -> (u32, Int) {
  match @quantity {
    :omega => (@order, -2)
    :omega_squared => (@order, -1)
    :x(harmonic) => (@order, harmonic)
  }
}

pub Label is Shown {
  fn text(self) -> Text {
    harmonic = if @quantity is :x(k) { ",{k}" } else { "" }
    "{@quantity.series()}[{@order}{harmonic}]"
  }
}

// Every coefficient through `order`. Those of x that are 0 are left out.
pub type Coefficients {
  pub readonly oscillator: Oscillator,
  pub readonly amplitude: Amplitude,
  pub readonly order: u32,
  pub readonly values: Map<Label, Polynomial>,
}

// What a monomial is multiplied by, in the table's entry for one harmonic of a series.
pub spec fn Amplitude.weight(self, series: Cosines, harmonic: Int, monomial: Monomial) -> Rational {
  if not monomial.is_power_of_amplitude() { return integer(0) }
  number = @value else return series.weight(harmonic, monomial.amplitude)
  if monomial.amplitude == 0 { series.height(harmonic, number.value()) } else { integer(0) }
}

fn Amplitude.evaluate(self, series: Cosines, harmonic: Size) -> Polynomial {
  claim every monomial: Monomial {
    result.weight(monomial) == @weight(series, harmonic, monomial)
  }

  number = @value else return series.polynomial(harmonic)
  polynomial.constant(series.number(harmonic, number))
}

pub fn derive(oscillator: Oscillator, amplitude: Amplitude, order: u32) -> Coefficients {
  claim result.amplitude == amplitude and result.order == order
  claim before substitution.solve_and_check(_, convention, _) { convention == amplitude.convention }

  solution = substitution.solve_and_check(oscillator, amplitude.convention, order)
  var values = Map<Label, Polynomial>()
  for n in 0..=order {
    values[Label { order: n, quantity: :omega }] = amplitude.evaluate(solution.omega[n], 0)
    values[Label { order: n, quantity: :omega_squared }] =
      amplitude.evaluate(solution.omega_squared[n], 0)
    for k in solution.x[n].harmonics() {
      value = amplitude.evaluate(solution.x[n], k)
      if not value.is_zero() { values[Label { order: n, quantity: :x(k) }] = value }
    }
  }

  Coefficients { oscillator, amplitude, order, values }
}

pub spec fn Coefficients.weight(self, label: Label, monomial: Monomial) -> Rational {
  if @values.get(label) is some(value) { value.weight(monomial) } else { integer(0) }
}

pub fn Coefficients.get(self, label: Label) -> Polynomial {
  require label.order <= @order
  claim every monomial: Monomial { result.weight(monomial) == @weight(label, monomial) }

  @values.get(label) else polynomial.zero()
}

// Says what the coefficients mean, in comments, and states the amplitude.
pub fn Coefficients.heading(self) -> Text {
  stiffness = @oscillator.stiffness
  unit = if stiffness == whole(1) { "" } else { "sqrt({stiffness}) * " }
  square_unit = if stiffness == whole(1) { "" } else { "{stiffness} * " }
  var text = """
    # {@oscillator.equation} = 0, through eps^{@order}
    # omega = {unit}sum of omega[n] eps^n, and omega^2 = {square_unit}sum of omega^2[n] eps^n
    # x = sum of x[n,k] eps^n cos(k tau), where tau = omega t
    amplitude: {@amplitude.convention.name}  # {@amplitude.convention.meaning}

    """
  if @amplitude.value is some(number) { text.add("A = {number}\n") }
  text
}

pub Coefficients is Shown {
  fn text(self) -> Text {
    var text = @heading()
    for label, value in @values {
      if label.quantity is :omega { text.add("\n") }
      text.add("{label} = {value}\n")
    }

    text
  }
}
