// What the check shows of a solution at whole values of A holds for any A, even one that's a
// series.
import ../convention { Convention }
import ../cosines { Cosines, Point }
import ../exactness { delay, first_order, values }
import ../expansion { product, product_at, zero }
import ../lindstedt { Form, Solution }
import ../oscillator { Oscillator }
import ../rational { Rational, integer, quotient }
import ./identity { Whole, constant }
import ./linear { cleared, shifted }
import ./rows { mix }
import ./tree { Tree, number }
import ./waves { blend, wave }

// A solution through `order`, whose harmonics are all below `count`.
pub spec data Model { oscillator: Oscillator, solution: Solution, order: Int, count: Int }

pub spec fn Model.is_sound(self) -> Bool {
  @order >= 0
    and @count >= 2
    and exactness.solves(@solution, @oscillator, @order)
    and waves.fits(@y(), @count)
}

pub spec fn Model.y(self) -> [Cosines] {
  @solution.x[min(first_order(@oscillator), @solution.x.size)..]
}

pub spec fn Model.row(self, amplitude: [Rational], n: Int) -> [Rational] {
  waves.row(@y(), @count, amplitude, n)
}

pub spec fn Model.square(self) -> Tree { wave(@solution.omega_squared, 0) }

// These are y, stiffness times its second derivative by tau, and y'', where cos(tau) is c.
pub spec fn Model.position(self, c: Int) -> Tree { blend(@y(), @count, c, false) }

pub spec fn Model.bend(self, c: Int) -> Tree {
  :times(number(@oscillator.stiffness.value()), blend(@y(), @count, c, true))
}

pub spec fn Model.acceleration(self, c: Int) -> Tree { :times(@square(), @bend(c)) }

pub spec fn Model.residual(self, c: Int) -> Tree {
  cleared(@oscillator).of(@position(c), @acceleration(c))
}

// The values of a series that doesn't change with tau.
pub spec fn heights(series: [Cosines], amplitude: Rational) -> [Rational] {
  series.map(each => each.height(0, amplitude))
}

pub proof fn has_heights(series: [Cosines], amplitude: Rational) {
  claim wave(series, 0).at(constant(amplitude, series.size)) == heights(series, amplitude)

  prove every n in 0..series.size {
    wave(series, 0).at(constant(amplitude, series.size))[n] == heights(series, amplitude)[n]
  } by {
    waves.wave_at(series, 0, amplitude, series.size, n)
  }
}

// Spells out what `solves` says of one point.
pub proof fn holds_at(model: Model, at: Point) {
  require model.is_sound()

  spec (solution, amplitude) = (model.solution, integer(at.amplitude))
  spec omega = heights(solution.omega, amplitude)
  claim exactness.keeps_amplitude(solution, model.oscillator.about(), at)
  claim exactness.error(model.oscillator, solution, at) == zero(solution.x.size)
  claim values(solution.omega, at) == omega and omega[0] == integer(1)
  claim values(solution.omega_squared, at) == heights(solution.omega_squared, amplitude)
  claim heights(solution.omega_squared, amplitude) == product(omega, omega)

  prove exactness.keeps_frequency(solution, at)
}

proof fn has_motion_at(model: Model, at: Point, n: Int) {
  spec (x, first) = (model.solution.x, first_order(model.oscillator))

  require model.is_sound(), first <= n < x.size

  spec amplitude = constant(integer(at.amplitude), x.size)
  claim model.position(at.cosine).at(amplitude)[n - first] == x[n].value(at)
  claim model.bend(at.cosine).at(amplitude)[n - first]
    == x[n].acceleration(at).times(model.oscillator.stiffness.value())

  stiffness = model.oscillator.stiffness.value()
  waves.blend_at_point(model.y(), model.count, at, x.size, n - first)
  expansion.single_times(stiffness, 0, blend(model.y(), model.count, at.cosine, true).at(amplitude))
  rational.products_regroup(stiffness, x[n].acceleration(at), stiffness)
}

proof fn is_solved_at(model: Model, at: Point) {
  require model.is_sound()

  spec size = model.solution.x.size
  claim model.residual(at.cosine).at(constant(integer(at.amplitude), size)) == zero(size)

  (oscillator, solution, c) = (model.oscillator, model.solution, at.cosine)
  (first, amplitude) = (first_order(oscillator), constant(integer(at.amplitude), size))
  (y, bend) = (model.position(c).at(amplitude), model.bend(c).at(amplitude))
  (x, square) = (values(solution.x, at), values(solution.omega_squared, at))
  own_bend = solution.x.map(each => each.acceleration(at).times(oscillator.stiffness.value()))
  holds_at(model, at)
  has_heights(solution.omega_squared, integer(at.amplitude))
  prove model.acceleration(c).at(amplitude) == product(square, bend)
  prove exactness.acceleration(oscillator, solution, at) == product(square, own_bend)
  prove every n in first..size { x[n] == y[n - first] and own_bend[n] == bend[n - first] } by {
    has_motion_at(model, at, n)
  }

  if oscillator.equation is :about(center, _) {
    prove x[0] == center.value()
    cosines.stands_still(solution.x[0], at)
    rational.has_identities(oscillator.stiffness.value())
    prove every n in 0..size {
      product_at(square, own_bend, n) == product_at(square, bend, n - 1)
    } by {
      expansion.product_is_delayed(square, own_bend, bend, n)
    }
  } else {
    prove own_bend == bend
  }

  linear.stays_solved(oscillator, x, product(square, own_bend), y, product(square, bend))
  tree.composes(cleared(oscillator), model.position(c), model.acceleration(c), amplitude, amplitude)
}

pub proof fn is_solved(model: Model, c: Int) {
  require model.is_sound()

  spec size = model.solution.x.size
  claim identity.vanishes(model.residual(c), 0, size)

  prove every whole: Whole {
    model.residual(c).at(constant(integer(whole.value), size)) == zero(size)
  } by {
    is_solved_at(model, Point { amplitude: whole.value, cosine: c })
  }
}

// The amplitude that a form stands for.
pub spec fn stated(form: Form) -> Tree {
  match form {
    :general => :first
    :fixed(value) => number(value.value())
    :near(value) => shifted(value.value(), :first)
  }
}

// What a convention takes a row's amplitude to be.
pub spec fn measure(row: [Rational], convention: Convention) -> Rational {
  match convention {
    :initial => mix(row, 1)
    :fundamental => row.get(1) else integer(0)
    :swing => mix(row, 1).minus(mix(row, -1)).times(quotient(1, 2))
  }
}

spec fn Model.measured(self) -> Tree {
  swing: Tree = :plus(@position(1), :times(number(integer(-1)), @position(-1)))
  match @solution.convention {
    :initial => @position(1)
    :fundamental => wave(@y(), 1)
    :swing => :times(number(quotient(1, 2)), swing)
  }
}

proof fn measures(model: Model, amplitude: [Rational], n: Int) {
  require model.count >= 2, 0 <= n < amplitude.size
  claim model.measured().at(amplitude)[n]
    == measure(model.row(amplitude, n), model.solution.convention)

  (start, turned) = (model.position(1).at(amplitude), model.position(-1).at(amplitude))
  waves.blend_at(model.y(), model.count, 1, amplitude, n)
  waves.blend_at(model.y(), model.count, -1, amplitude, n)
  if model.solution.convention is :swing {
    swing = expansion.sum(start, product(constant(integer(-1), amplitude.size), turned))
    expansion.single_times(integer(-1), 0, turned)
    expansion.single_times(quotient(1, 2), 0, swing)
    rational.products_regroup(integer(-1), turned[n], turned[n])
    rational.products_regroup(quotient(1, 2), swing[n], swing[n])
  }
}

proof fn has_amplitude_at(model: Model, whole: Int, n: Int) {
  require model.is_sound(), 0 <= n < model.y().size

  spec amplitude = constant(integer(whole), model.y().size)
  claim model.measured().at(amplitude)[n] == stated(model.solution.form).at(amplitude)[n]

  (y, solution) = (model.y(), model.solution)
  (start, turned) = (Point { amplitude: whole, cosine: 1 }, Point { amplitude: whole, cosine: -1 })
  prove model.measured().at(amplitude)[n]
      == exactness.amplitude_of(y[n], solution.convention, whole) by {
    measures(model, amplitude, n)
    waves.blend_at(y, model.count, 1, amplitude, n)
    waves.blend_at(y, model.count, -1, amplitude, n)
    waves.blend_at_point(y, model.count, start, y.size, n)
    waves.blend_at_point(y, model.count, turned, y.size, n)
    waves.wave_at(y, 1, integer(whole), y.size, n)
  }

  prove stated(solution.form).at(amplitude)[n]
      == exactness.stated_amplitude(solution.form, n, start) by {
    if solution.form is :near(value) { linear.shifts(value.value(), :first, amplitude, amplitude) }
  }

  holds_at(model, start)
  prove y[n] == solution.x[n + first_order(model.oscillator)]
}

pub proof fn has_amplitude(model: Model, amplitude: [Rational], n: Int) {
  require model.is_sound(), 0 <= n < model.y().size, model.y().size <= amplitude.size
  claim measure(model.row(amplitude, n), model.solution.convention)
    == stated(model.solution.form).at(amplitude)[n]

  (size, wanted) = (model.y().size, stated(model.solution.form))
  prove every whole: Whole {
    model.measured().at(constant(integer(whole.value), size))
      == wanted.at(constant(integer(whole.value), size))
  } by {
    prove every i in 0..size {
      model.measured().at(constant(integer(whole.value), size))[i]
        == wanted.at(constant(integer(whole.value), size))[i]
    } by {
      has_amplitude_at(model, whole.value, i)
    }
  }

  identity.coincide_everywhere(model.measured(), wanted, 0, size, amplitude)
  measures(model, amplitude, n)
}

// A height that's `base` at each whole A, or else `base + A`, is the same at any other.
pub proof fn height_extends(x: Cosines, k: Int, base: Rational, adds_a: Bool, amplitude: Rational) {
  require every whole: Whole {
    x.height(k, integer(whole.value)) == if adds_a { base.plus(integer(whole.value)) } else { base }
  }

  claim x.height(k, amplitude) == if adds_a { base.plus(amplitude) } else { base }

  wanted: Tree = if adds_a { :plus(number(base), :first) } else { number(base) }
  prove every whole: Whole {
    wave([x], k).at(constant(integer(whole.value), 1))
      == wanted.at(constant(integer(whole.value), 1))
  } by {
    waves.wave_at([x], k, integer(whole.value), 1, 0)
  }

  identity.coincide_everywhere(wave([x], k), wanted, 0, 1, constant(amplitude, 1))
  waves.wave_at([x], k, amplitude, 1, 0)
}

// So is a product of two series that don't change with tau.
pub proof fn product_extends(a: [Cosines], b: [Cosines], wanted: Tree, amplitude: Rational) {
  require a.size == b.size
  require every whole: Whole {
    product(heights(a, integer(whole.value)), heights(b, integer(whole.value)))
      == wanted.at(constant(integer(whole.value), a.size))
  }

  claim product(heights(a, amplitude), heights(b, amplitude))
    == wanted.at(constant(amplitude, a.size))

  both: Tree = :times(wave(a, 0), wave(b, 0))
  prove every whole: Whole {
    both.at(constant(integer(whole.value), a.size))
      == wanted.at(constant(integer(whole.value), a.size))
  } by {
    has_heights(a, integer(whole.value))
    has_heights(b, integer(whole.value))
  }

  identity.coincide_everywhere(both, wanted, 0, a.size, constant(amplitude, a.size))
  has_heights(a, amplitude)
  has_heights(b, amplitude)
}

pub proof fn has_frequency(model: Model, amplitude: Rational) {
  require model.is_sound()

  spec omega = heights(model.solution.omega, amplitude)
  claim omega[0] == integer(1)
  claim heights(model.solution.omega_squared, amplitude) == product(omega, omega)

  solution = model.solution
  prove every whole: Whole {
    solution.omega[0].height(0, integer(whole.value)) == integer(1)
      and product(
        heights(solution.omega, integer(whole.value)),
        heights(solution.omega, integer(whole.value)),
      ) == model.square().at(constant(integer(whole.value), solution.omega.size))
  } by {
    holds_at(model, Point { amplitude: whole.value, cosine: 1 })
    has_heights(solution.omega_squared, integer(whole.value))
  }

  height_extends(solution.omega[0], 0, integer(1), false, amplitude)
  product_extends(solution.omega, solution.omega, model.square(), amplitude)
}

pub proof fn square_starts_at_one(model: Model, amplitude: [Rational]) {
  require model.is_sound(), amplitude.size > 0
  claim model.square().at(amplitude)[0] == integer(1)

  (omega, start) = (heights(model.solution.omega, amplitude[0]), constant(amplitude[0], 1))
  has_frequency(model, amplitude[0])
  expansion.starts_with_product(omega, omega)
  tree.keeps_agreement(model.square(), amplitude, amplitude, start, start, 1)
  waves.wave_at(model.solution.omega_squared, 0, amplitude[0], 1, 0)
}

// What multiplies cos(tau) where the motion begins, if A is 0.
pub spec fn Model.offset(self) -> Rational {
  x = @y().get(delay(@solution.form)) else return integer(0)
  x.height(1, integer(0))
}

proof fn moves_at(solution: Solution, lead: Int, at: Point) {
  require 0 <= lead < solution.x.size, exactness.starts_moving(solution, lead)

  spec offset = solution.x[lead].height(1, integer(0))
  claim solution.x[lead].height(1, integer(at.amplitude))
    == if solution.form is :fixed(_) { offset } else { offset.plus(integer(at.amplitude)) }
}

pub proof fn starts_moving(model: Model, value: Rational, size: Int) {
  spec (form, lead) = (model.solution.form, delay(model.solution.form))

  require model.is_sound(), size > lead

  spec amplitude = constant(value, size)
  claim lead == 0 or every k in 1..model.count { model.row(amplitude, 0)[k] == integer(0) }
  claim model.row(amplitude, lead)[1]
    == if form is :fixed(_) { model.offset() } else { model.offset().plus(value) }
  claim form is not :fixed(_) or model.offset() != integer(0)

  (y, first) = (model.y(), first_order(model.oscillator))
  prove y[lead] == model.solution.x[first + lead]
  prove every whole: Whole {
    y[lead].height(1, integer(whole.value))
      == if form is :fixed(_) { model.offset() } else { model.offset().plus(integer(whole.value)) }
  } by {
    moves_at(model.solution, first + lead, Point { amplitude: whole.value, cosine: 1 })
  }

  height_extends(y[lead], 1, model.offset(), form is not :fixed(_), value)
  waves.wave_at(y, 1, value, size, lead)
  if lead == 1 {
    prove y[0].is_still()
    prove every k in 1..model.count { model.row(amplitude, 0)[k] == integer(0) } by {
      waves.wave_at(y, k, value, size, 0)
      cosines.lacks_harmonic(y[0], k)
    }
  }
}
