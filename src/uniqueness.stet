// An equation has only one solution for each amplitude. So a series for one value of A, however it
// was found, is the general series with that value put in.
//
// None of this is ever run. The argument is in uniqueness/, and is best read in this order:
// - tree.stet and identity.stet: polynomials that agree at whole numbers agree everywhere.
// - clearing.stet and linear.stet: each order of the motion comes into the equation linearly.
// - rows.stet and waves.stet: a series is settled by its values, one harmonic at a time.
// - model.stet: so a checked series is a solution for any amplitude, even one that depends on eps.
// - pair.stet: two solutions with the same amplitude agree, order by order.
import ./cosines { Cosines, Point }
import ./exactness { first_order, is_period, solves }
import ./expansion { agree_below, one, product }
import ./fraction { Fraction }
import ./lindstedt { Form, Solution }
import ./oscillator { Oscillator }
import ./rational { Rational, integer }
import ./uniqueness/identity { Whole, constant }
import ./uniqueness/linear
import ./uniqueness/model { heights }
import ./uniqueness/pair { Pair }
import ./uniqueness/tree
import ./uniqueness/waves

// Two solutions of one equation under one convention. The first serves for A = `number`.
pub spec data Rivals {
  oscillator: Oscillator,
  order: Int,
  number: Fraction,
  solution: Solution,
  general: Solution,
}

pub spec fn Rivals.are_checked(self) -> Bool {
  @order >= 0
    and exactness.is_nearly_linear(@oscillator)
    and solves(@solution, @oscillator, @order)
    and solves(@general, @oscillator, @order)
    and @solution.convention == @general.convention
    and @solution.form.serves(@number)
    and @general.form is :general
}

// Whether a term of each has the same height, where the amplitude is the number.
pub spec fn Rivals.agree_on(self, own: Cosines, general: Cosines, harmonic: Int) -> Bool {
  own.height(harmonic, @own_a()) == general.height(harmonic, @number.value())
}

// Unless a series is general, its amplitude is already the number, where its own A is 0.
pub spec fn Rivals.own_a(self) -> Rational {
  if @solution.form is :general { @number.value() } else { integer(0) }
}

spec fn Rivals.pair(self, harmonic: Int) -> Pair {
  count = max(max(2, harmonic + 1), max(waves.width(@solution.x), waves.width(@general.x)))
  Pair {
    oscillator: @oscillator,
    order: @order,
    count,
    solution: @solution,
    general_solution: @general,
  }
}

proof fn make_a_pair(rivals: Rivals, harmonic: Int) {
  require rivals.are_checked()

  spec (both, t) = (rivals.pair(harmonic), rivals.own_a())
  claim both.is_sound()
  claim both.general_a(t) == constant(rivals.number.value(), rivals.solution.x.size)

  if rivals.solution.form is :near(value) {
    linear.shifts(value.value(), :first, both.own_a(t), both.own_a(t))
  }
}

// About a point, order 0 of x is just C.
proof fn has_center(
  solution: Solution,
  oscillator: Oscillator,
  order: Int,
  k: Int,
  amplitude: Rational,
) {
  require order >= 0, solves(solution, oscillator, order)
  claim if oscillator.equation is :about(center, _) {
    solution.x[0].height(k, amplitude) == if k == 0 { center.value() } else { integer(0) }
  }

  if oscillator.equation is :about(center, _) {
    x = solution.x[0]
    if k == 0 {
      prove every whole: Whole { x.height(0, integer(whole.value)) == center.value() } by {
        at = Point { amplitude: whole.value, cosine: 1 }
        prove exactness.keeps_amplitude(solution, oscillator.about(), at)
        cosines.stands_still(x, at)
      }

      model.height_extends(x, 0, center.value(), false, amplitude)
    } else {
      cosines.lacks_harmonic(x, k)
    }
  }
}

pub proof fn same_motion(rivals: Rivals, n: Int, k: Int) {
  require rivals.are_checked(), 0 <= n <= rivals.order, k >= 0
  claim rivals.agree_on(rivals.solution.x[n], rivals.general.x[n], k)

  (both, t, number) = (rivals.pair(k), rivals.own_a(), rivals.number.value())
  (size, shifted) = (rivals.solution.x.size, n - first_order(rivals.oscillator))
  if shifted < 0 {
    has_center(rivals.solution, rivals.oscillator, rivals.order, k, t)
    has_center(rivals.general, rivals.oscillator, rivals.order, k, number)
  } else {
    make_a_pair(rivals, k)
    pair.agrees(both, t)
    prove both.own().row(both.own_a(t), shifted)[k]
      == both.general().row(both.general_a(t), shifted)[k]
    waves.wave_at(both.own().y(), k, t, size, shifted)
    waves.wave_at(both.general().y(), k, number, size, shifted)
    prove both.own().y()[shifted] == rivals.solution.x[n]
    prove both.general().y()[shifted] == rivals.general.x[n]
  }
}

proof fn same_square(rivals: Rivals, n: Int) {
  require rivals.are_checked(), 0 <= n <= rivals.order
  claim rivals.agree_on(rivals.solution.omega_squared[n], rivals.general.omega_squared[n], 0)

  (both, t, size) = (rivals.pair(0), rivals.own_a(), rivals.solution.x.size)
  make_a_pair(rivals, 0)
  pair.agrees(both, t)
  waves.wave_at(rivals.solution.omega_squared, 0, t, size, n)
  waves.wave_at(rivals.general.omega_squared, 0, rivals.number.value(), size, n)
}

pub proof fn same_frequency(rivals: Rivals, n: Int) {
  require rivals.are_checked(), 0 <= n <= rivals.order
  claim rivals.agree_on(rivals.solution.omega_squared[n], rivals.general.omega_squared[n], 0)
  claim rivals.agree_on(rivals.solution.omega[n], rivals.general.omega[n], 0)

  (both, t, number) = (rivals.pair(0), rivals.own_a(), rivals.number.value())
  (a, b) = (heights(rivals.solution.omega, t), heights(rivals.general.omega, number))
  make_a_pair(rivals, 0)  // Both are sound, so each omega is the root of its square.
  model.has_frequency(both.own(), t)
  model.has_frequency(both.general(), number)
  prove every i in 0..=n {
    heights(rivals.solution.omega_squared, t)[i] == heights(rivals.general.omega_squared, number)[i]
  } by {
    same_square(rivals, i)
  }

  expansion.has_one_root(a, b, n + 1)
  prove a[n] == b[n]
}

proof fn period_cancels(period: [Cosines], omega: [Cosines], amplitude: Rational) {
  require every at: Point { is_period(period, omega, at) }
  require every whole: Whole {
    exactness.values(omega, Point { amplitude: whole.value, cosine: 1 })
      == heights(omega, integer(whole.value))
  }

  claim period.size == omega.size
  claim product(heights(omega, amplitude), heights(period, amplitude)) == one(omega.size)

  prove every whole: Whole {
    product(heights(omega, integer(whole.value)), heights(period, integer(whole.value)))
      == tree.number(integer(1)).at(constant(integer(whole.value), omega.size))
  } by {
    at = Point { amplitude: whole.value, cosine: 1 }
    prove exactness.values(period, at) == heights(period, integer(whole.value))
  }

  model.product_extends(omega, period, tree.number(integer(1)), amplitude)
}

proof fn has_period(side: model.Model, period: [Cosines], amplitude: Rational) {
  require side.is_sound()

  spec omega = side.solution.omega[..side.order + 1]

  require every at: Point { is_period(period, omega, at) }

  claim period.size == omega.size and heights(omega, amplitude)[0] == integer(1)
  claim product(heights(omega, amplitude), heights(period, amplitude)) == one(omega.size)

  period_cancels(period, omega, amplitude)
  model.has_frequency(side, amplitude)
}

pub proof fn same_period(rivals: Rivals, period: [Cosines], general_period: [Cosines], n: Int) {
  require rivals.are_checked(), 0 <= n <= rivals.order

  spec (omega, general_omega) =
    (rivals.solution.omega[..rivals.order + 1], rivals.general.omega[..rivals.order + 1])

  require every at: Point { is_period(period, omega, at) }
  require every at: Point { is_period(general_period, general_omega, at) }

  claim n < period.size and n < general_period.size
  claim rivals.agree_on(period[n], general_period[n], 0)

  (both, t, number) = (rivals.pair(0), rivals.own_a(), rivals.number.value())
  (a, b) = (heights(omega, t), heights(general_omega, number))
  has_period(both.own(), period, t)
  has_period(both.general(), general_period, number)
  prove every i in 0..a.size { a[i] == b[i] } by { same_frequency(rivals, i) }
  expansion.has_one_inverse(a, heights(period, t), heights(general_period, number))
  prove heights(period, t)[n] == heights(general_period, number)[n]
}
