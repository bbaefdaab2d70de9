// A checked solution, laid out as a table of coefficients.
import ./convention { Convention }
import ./cosines { Cosines, Point }
import ./exactness
import ./fraction { Fraction, whole }
import ./lindstedt { Form, Solution }
import ./oscillator { Oscillator }
import ./period { period_from }
import ./polynomial { Monomial, Polynomial }
import ./rational { Rational, integer }
import ./substitution
import ./uniqueness { Rivals }

// What A means, and the number that was put in its place, if one was.
pub data Amplitude { convention: Convention, value: Fraction? = none }

// Whether omega is in units of the linear frequency, or is the true frequency. The period is
// always in units of the linear one.
pub type Units = relative | absolute

pub type Quantity = omega | omega_squared | period | x(harmonic: Size)

pub fn Quantity.series(self) -> Str {
  match self {
    :omega => "omega"
    :omega_squared => "omega^2"
    :period => "period"
    :x(_) => "x"
  }
}

// Whether the quantity's coefficients are irrational in these units, so that no table can hold
// them.
pub fn Quantity.is_irrational(self, oscillator: Oscillator, units: Units?) -> Bool {
  self is :omega and units is some(:absolute) and oscillator.linear_frequency is none
}

// Names one coefficient of eps^order.
pub data Label { order: u32, quantity: Quantity }

// Sorts labels in the order that a derivation finds them, since a slip spoils what follows it.
pub fn Label.rank(self) -> (u32, Int) {
  match @quantity {
    :omega => (@order, -3)
    :omega_squared => (@order, -2)
    :period => (@order, -1)
    :x(harmonic) => (@order, harmonic)
  }
}

pub Label is Shown {
  fn text(self) -> Text {
    harmonic = if @quantity is :x(k) { ",{k}" } else { "" }
    "{@quantity.series()}[{@order}{harmonic}]"
  }
}

// Every coefficient through `order`, in `units`. Those of x that are 0 are left out, and so are any
// that are irrational.
pub type Coefficients {
  pub readonly oscillator: Oscillator,
  pub readonly amplitude: Amplitude,
  // This is none for a table that states none. Values are then relative.
  pub readonly units: Units?,
  pub readonly order: u32,
  pub readonly period: List<Cosines>?,  // This is none unless it was asked for.
  pub readonly values: Map<Label, Polynomial>,
  pub readonly solution: ProofOnly<Solution>,
}
  // Whatever is printed or compared comes from a solution of this oscillator, under this
  // convention, and for this value of A.
  claim exactness.solves(@solution, @oscillator, @order)
  claim @solution.convention == @amplitude.convention and @solution.form.serves(@amplitude.value)
  claim @amplitude.value is none or exactness.is_nearly_linear(@oscillator)
  // The period, times omega, is exactly 1 through the order.
  claim if @period is some(series) {
    every at: Point {
      exactness.is_period(series, @solution.omega[..@order + 1], at)
    }
  }
  claim @order <= lindstedt.max_order
  claim every label, _ in @values { label.order <= @order }
  claim every label: Label {
    label.order > @order
      or holds_entry(@values, @solution, @period, @oscillator, @amplitude, @units, label)
  }

pub fn Coefficients.has_period(self) -> Bool { @period is not none }

// What a monomial is multiplied by, in the table's entry for one harmonic of a series. Unless the
// series is general, its amplitude is already the number, where its own A is 0.
pub spec fn Amplitude.weight(
  self,
  form: Form,
  series: Cosines,
  harmonic: Int,
  monomial: Monomial,
) -> Rational {
  if not monomial.is_power_of_amplitude() { return integer(0) }
  number = @value else return series.weight(harmonic, monomial.amplitude)
  if monomial.amplitude != 0 { return integer(0) }
  series.height(harmonic, if form is :general { number.value() } else { integer(0) })
}

// The same, for the entry that a label names, in relative units.
pub spec fn true_weight(
  solution: Solution,
  period: List<Cosines>?,
  amplitude: Amplitude,
  label: Label,
  monomial: Monomial,
) -> Rational {
  (series, harmonic) = match label.quantity {
    :omega => (solution.omega, 0)
    :omega_squared => (solution.omega_squared, 0)
    :period => (period else [], 0)
    :x(k) => (solution.x, Int(k))
  }

  term = series.get(label.order) else return integer(0)
  amplitude.weight(solution.form, term, harmonic, monomial)
}

// Converts a relative value. The result means nothing for a quantity that's irrational.
pub spec fn in_units(
  relative: Rational,
  quantity: Quantity,
  oscillator: Oscillator,
  units: Units?,
) -> Rational {
  if units is not some(:absolute) { return relative }
  match quantity {
    :omega => {
      frequency = oscillator.linear_frequency else return integer(0)
      relative.times(frequency.value())
    }
    :omega_squared => relative.times(oscillator.stiffness.value())
    :period | :x(_) => relative
  }
}

// The entry has its true value, or else is left out and is 0.
spec fn holds_entry(
  values: Map<Label, Polynomial>,
  solution: Solution,
  period: List<Cosines>?,
  oscillator: Oscillator,
  amplitude: Amplitude,
  units: Units?,
  label: Label,
) -> Bool {
  every monomial: Monomial {
    relative = true_weight(solution, period, amplitude, label, monomial)
    in_units(relative, label.quantity, oscillator, units)
      == if values.get(label) is some(value) { value.weight(monomial) } else { integer(0) }
  }
}

fn Amplitude.evaluate(self, form: Form, series: Cosines, harmonic: Size) -> Polynomial {
  claim every monomial: Monomial {
    result.weight(monomial) == @weight(form, series, harmonic, monomial)
  }

  number = @value else return series.polynomial(harmonic)
  polynomial.constant(series.number(harmonic, if form is :general { number } else { whole(0) }))
}

// Adds the entries of the first order that `values` doesn't have.
fn add_order(
  edit values: Map<Label, Polynomial>,
  solution: Solution,
  period: List<Cosines>?,
  oscillator: Oscillator,
  amplitude: Amplitude,
  units: Units?,
  order: u32,
) {
  proved require every label, _ in values { label.order < order }
  claim every label, _ in values { label.order <= order }
  claim every label: Label {
    if label.order == order {
      holds_entry(values, solution, period, oscillator, amplitude, units, label)
    } else {
      identical(values.get(label), (old values).get(label))
    }
  }

  form = solution.form
  omega = amplitude.evaluate(form, solution.omega[order], 0)
  square = amplitude.evaluate(form, solution.omega_squared[order], 0)
  if units is some(:absolute) {
    if oscillator.linear_frequency is some(frequency) {
      values[Label { order, quantity: :omega }] = omega.scale(frequency)
    }

    values[Label { order, quantity: :omega_squared }] = square.scale(oscillator.stiffness)
  } else {
    values[Label { order, quantity: :omega }] = omega
    values[Label { order, quantity: :omega_squared }] = square
  }

  if period is some(series) {
    values[Label { order, quantity: :period }] = amplitude.evaluate(form, series[order], 0)
  }

  x = solution.x[order]
  harmonics = x.harmonics()
  for done, k in harmonics {
    invariant every label: Label {
      if label.order != order {
        identical(values.get(label), (old values).get(label))
      } else if label.quantity is :x(harmonic) and not harmonics[..done].has(harmonic) {
        not values.has(label)
      } else {
        holds_entry(values, solution, period, oscillator, amplitude, units, label)
      }
    }

    value = amplitude.evaluate(form, x, k)
    if not value.is_zero() { values[Label { order, quantity: :x(k) }] = value }
  }

  prove every k: Size {
    if not harmonics.has(k) {
      every monomial: Monomial { amplitude.weight(form, x, k, monomial) == integer(0) }
    }
  } by {
    cosines.lacks_harmonic(x, k)
  }
}

pub fn derive(
  oscillator: Oscillator,
  amplitude: Amplitude,
  units: Units?,
  order: u32,
  has_period: Bool = false,
) -> Coefficients {
  proved require order <= lindstedt.max_order
  claim identical(result.oscillator, oscillator)
  claim result.amplitude == amplitude and result.units == units and result.order == order
  claim result.has_period() == has_period

  solution = substitution.solve_and_check(oscillator, amplitude.convention, order, amplitude.value)
  period = if has_period { some(period_from(solution.omega[..Int(order) + 1])) } else { none }

  var values = Map<Label, Polynomial>()
  for n in 0..=order {
    add_order(edit values, solution, period, oscillator, amplitude, units, n)
  }

  Coefficients {
    oscillator,
    amplitude,
    units,
    order,
    period,
    values,
    solution: proof_only(solution),
  }
}

pub spec fn Coefficients.weight(self, label: Label, monomial: Monomial) -> Rational {
  relative = true_weight(@solution, @period, @amplitude, label, monomial)
  in_units(relative, label.quantity, @oscillator, @units)
}

// With a number for A, each entry is the general one with that number put in.
pub proof fn puts_number_in(
  numbered: Coefficients,
  general: Coefficients,
  label: Label,
  monomial: Monomial,
) {
  require numbered.amplitude.value is not none, general.amplitude.value is none
  require numbered.amplitude.convention == general.amplitude.convention
  require identical(numbered.oscillator, general.oscillator), numbered.units == general.units
  require numbered.order == general.order, label.order <= general.order
  require label.quantity is not :period or (numbered.has_period() and general.has_period())

  spec put_in = true_weight(general.solution, general.period, numbered.amplitude, label, monomial)
  claim numbered.weight(label, monomial)
    == in_units(put_in, label.quantity, general.oscillator, general.units)

  if numbered.amplitude.value is some(number) {
    rivals = Rivals {
      oscillator: general.oscillator,
      order: general.order,
      number,
      solution: numbered.solution,
      general: general.solution,
    }

    uniqueness.same_frequency(rivals, label.order)
    if label.quantity is :x(k) { uniqueness.same_motion(rivals, label.order, k) }
    if numbered.period is some(own) and general.period is some(other) {
      uniqueness.same_period(rivals, own, other, label.order)
    }
  }
}

pub fn Coefficients.get(self, label: Label) -> Polynomial {
  require label.order <= @order, not label.quantity.is_irrational(@oscillator, @units)
  require @has_period() or label.quantity is not :period
  claim every monomial: Monomial { result.weight(monomial) == @weight(label, monomial) }
  claim @amplitude.value is none or not result.has_variable()

  proof rational.has_identities(@oscillator.stiffness.value())
  proof if @oscillator.linear_frequency is some(frequency) {
    rational.has_identities(frequency.value())
  }

  @values.get(label) else polynomial.zero()
}

// Says what the coefficients mean, in comments, and states the amplitude, the units and any C.
pub fn Coefficients.heading(self) -> Text {
  stiffness = @oscillator.stiffness
  has_factors = @oscillator.needs_units() and @units is not some(:absolute)
  unit = if has_factors { "sqrt({stiffness}) * " } else { "" }
  square_unit = if has_factors { "{stiffness} * " } else { "" }
  meaning = @amplitude.convention.meaning(@oscillator.about() is not none)
  var text = """
    # {@oscillator.title}, through eps^{@order}
    # omega = {unit}sum of omega[n] eps^n, and omega^2 = {square_unit}sum of omega^2[n] eps^n

    """
  if @has_period() {
    divisor = if @oscillator.needs_units() { " / sqrt({stiffness})" } else { "" }
    text.add("# period = 2 pi{divisor} * sum of period[n] eps^n\n")
  }

  text += """
    # x = sum of x[n,k] eps^n cos(k tau), where tau = omega t
    amplitude: {@amplitude.convention.name}  # {meaning}

    """
  if @oscillator.needs_units() and @units is some(units) { text.add("frequency: {units.name}\n") }
  if @oscillator.about() is some(center) { text.add("about: {center}\n") }
  if @amplitude.value is some(number) { text.add("A = {number}\n") }
  text
}

pub Coefficients is Shown {
  fn text(self) -> Text {
    var text = @heading()
    for label, value in @values {
      if label.quantity is :omega { text.add("\n") }
      text.add("{label} = {value}\n")
    }

    text
  }
}
