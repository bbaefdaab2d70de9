// Holds a solution in any form against a general one, in which A is replaced by the amplitude that
// the form stands for. They agree order by order, for the reason that the Lindstedt method works:
// cos(tau) settles the frequency, the equation the other harmonics, and the amplitude what's left.
import ../convention { Convention }
import ../cosines { cosine }
import ../exactness { delay, first_order }
import ../expansion { agree_below, product_at }
import ../lindstedt { Solution }
import ../oscillator { Oscillator }
import ../rational { Rational, integer, quotient }
import ./identity { Whole, constant }
import ./linear { Change, cleared }
import ./model { Model, measure, stated }
import ./rows { bent, combined, difference, mix }
import ./tree { Tree }
import ./waves

pub spec data Pair {
  oscillator: Oscillator,
  order: Int,
  count: Int,
  solution: Solution,
  general_solution: Solution,
}

pub spec fn Pair.own(self) -> Model {
  Model { oscillator: @oscillator, solution: @solution, order: @order, count: @count }
}

pub spec fn Pair.general(self) -> Model { Model { ..@own(), solution: @general_solution } }

pub spec fn Pair.is_sound(self) -> Bool {
  exactness.is_nearly_linear(@oscillator)
    and @own().is_sound()
    and @general().is_sound()
    and @general_solution.form is :general
    and @general_solution.convention == @solution.convention
}

spec fn Pair.lead(self) -> Int { delay(@solution.form) }

// What each side has for A, where the solution's own A is t.
pub spec fn Pair.own_a(self, t: Rational) -> [Rational] { constant(t, @solution.x.size) }
pub spec fn Pair.general_a(self, t: Rational) -> [Rational] { stated(@solution.form).at(@own_a(t)) }

pub spec fn Pair.rows_agree(self, t: Rational, below: Int) -> Bool {
  every n in 0..below { @own().row(@own_a(t), n) == @general().row(@general_a(t), n) }
}

pub spec fn Pair.squares_agree(self, t: Rational, below: Int) -> Bool {
  agree_below(@own().square().at(@own_a(t)), @general().square().at(@general_a(t)), below)
}

// Whether the two agree in all that order n of the equation takes from lower orders.
spec fn Pair.is_ready(self, t: Rational, n: Int) -> Bool {
  @rows_agree(t, n) and @squares_agree(t, max(n - @lead(), 1))
}

// The differences in the two things that order n settles: y, and one order of omega^2.
spec fn Pair.slip(self, t: Rational, n: Int) -> [Rational] {
  difference(@own().row(@own_a(t), n), @general().row(@general_a(t), n))
}

spec fn Pair.drift(self, t: Rational, n: Int) -> Rational {
  if n <= @lead() or n >= @solution.x.size { return integer(0) }
  @own()
    .square()
    .at(@own_a(t))[n - @lead()]
    .minus(@general().square().at(@general_a(t))[n - @lead()])
}

// What those add to y'', in units of the stiffness, and to `y'' + y`.
spec fn Pair.added_bend(self, t: Rational, n: Int) -> [Rational] {
  combined(bent(@slip(t, n)), @drift(t, n), bent(@own().row(@own_a(t), @lead())))
}

spec fn Pair.gap(self, t: Rational, n: Int) -> [Rational] {
  combined(@slip(t, n), integer(1), @added_bend(t, n))
}

proof fn has_motion(side: Model, amplitude: [Rational], c: Int, n: Int) {
  require side.count >= 0, 0 <= n < amplitude.size
  claim side.position(c).at(amplitude)[n] == mix(side.row(amplitude, n), c)
  claim side.bend(c).at(amplitude)[n]
    == side.oscillator.stiffness.value().times(mix(bent(side.row(amplitude, n)), c))

  waves.blend_at(side.y(), side.count, c, amplitude, n)
  expansion.single_times(
    side.oscillator.stiffness.value(),
    0,
    waves.blend(side.y(), side.count, c, true).at(amplitude),
  )
}

proof fn stands_still(pair: Pair, t: Rational, c: Int) {
  require pair.is_sound(), pair.lead() == 1
  claim pair.own().bend(c).at(pair.own_a(t))[0] == integer(0)

  row = pair.own().row(pair.own_a(t), 0)
  model.starts_moving(pair.own(), t, pair.solution.x.size)
  prove every k in 0..row.size { bent(row)[k] == integer(0) } by {
    rational.zero_product(integer(-k * k), row[k])
  }

  rows.mix_of_one(bent(row), row.size, c)
  has_motion(pair.own(), pair.own_a(t), c, 0)
  rational.has_identities(pair.oscillator.stiffness.value())
}

proof fn motions_agree(pair: Pair, t: Rational, c: Int, n: Int) {
  require pair.count >= 0, 0 <= n <= pair.solution.x.size, pair.rows_agree(t, n)

  spec (own, general, a, b) = (pair.own(), pair.general(), pair.own_a(t), pair.general_a(t))
  claim agree_below(own.position(c).at(a), general.position(c).at(b), n)
  claim agree_below(own.bend(c).at(a), general.bend(c).at(b), n)

  prove every i in 0..n {
    own.position(c).at(a)[i] == general.position(c).at(b)[i]
      and own.bend(c).at(a)[i] == general.bend(c).at(b)[i]
  } by {
    has_motion(own, a, c, i)
    has_motion(general, b, c, i)
  }
}

proof fn acceleration_changes(pair: Pair, t: Rational, c: Int, n: Int) {
  require pair.is_sound(), 0 <= n < pair.solution.x.size, pair.is_ready(t, n)
  claim pair.own().acceleration(c).at(pair.own_a(t))[n]
    == pair.general()
      .acceleration(c)
      .at(pair.general_a(t))[n]
      .plus(pair.oscillator.stiffness.value().times(mix(pair.added_bend(t, n), c)))

  (own, general, a, b) = (pair.own(), pair.general(), pair.own_a(t), pair.general_a(t))
  (stiffness, lead, drift) = (pair.oscillator.stiffness.value(), pair.lead(), pair.drift(t, n))
  (slipped, leading) = (mix(bent(pair.slip(t, n)), c), mix(bent(own.row(a, lead)), c))
  (square, general_square) = (own.square().at(a), general.square().at(b))
  (bend, general_bend) = (own.bend(c).at(a), general.bend(c).at(b))
  prove bend[n] == general_bend[n].plus(stiffness.times(slipped)) by {
    has_motion(own, a, c, n)
    has_motion(general, b, c, n)
    rows.mix_differs(own.row(a, n), general.row(b, n), c)
    rational.distributes(stiffness, mix(bent(general.row(b, n)), c), slipped)
  }

  prove own.acceleration(c).at(a)[n] == product_at(square, bend, n)
  prove general.acceleration(c).at(b)[n] == product_at(general_square, general_bend, n)
  motions_agree(pair, t, c, n)
  if lead == 1 { stands_still(pair, t, c) }
  if n > lead {
    rational.difference_restores(square[n - lead], general_square[n - lead])
  }

  expansion.product_changes(
    square,
    general_square,
    bend,
    general_bend,
    n,
    lead,
    drift,
    stiffness.times(slipped),
  )
  prove square[0].times(stiffness.times(slipped))
        .plus(if n <= lead { integer(0) } else { drift.times(bend[lead]) })
      == stiffness.times(mix(pair.added_bend(t, n), c)) by {
    model.square_starts_at_one(own, a)
    has_motion(own, a, c, lead)
    rows.mix_is_linear(
      pair.added_bend(t, n),
      bent(pair.slip(t, n)),
      drift,
      bent(own.row(a, lead)),
      c,
    )
    rational.distributes(stiffness, slipped, drift.times(leading))
    rational.factors_swap(stiffness, drift, leading)
    rational.has_identities(stiffness.times(slipped))
    rational.has_identities(bend[lead])
  }
}

// Below the first slip and the first drift, y'' is the same.
proof fn acceleration_agrees(pair: Pair, t: Rational, c: Int, n: Int) {
  require pair.is_sound(), 0 <= n < pair.solution.x.size, pair.is_ready(t, n + 1)
  claim pair.own().acceleration(c).at(pair.own_a(t))[n]
    == pair.general().acceleration(c).at(pair.general_a(t))[n]

  (own, general, a, b) = (pair.own(), pair.general(), pair.own_a(t), pair.general_a(t))
  (square, general_square) = (own.square().at(a), general.square().at(b))
  (bend, general_bend, lead) = (own.bend(c).at(a), general.bend(c).at(b), pair.lead())
  motions_agree(pair, t, c, n + 1)
  if lead == 1 { stands_still(pair, t, c) }
  if n > lead { rational.has_identities(general_square[n - lead]) }
  rational.has_identities(general_bend[n])
  expansion.product_changes(
    square,
    general_square,
    bend,
    general_bend,
    n,
    lead,
    integer(0),
    integer(0),
  )
  rational.has_identities(square[0])
  rational.has_identities(bend[lead])
  rational.has_identities(integer(0))
  rational.has_identities(product_at(general_square, general_bend, n))
}

// What the general solution leaves of the equation, where order n of y first acts.
spec fn Pair.error(self, t: Rational, c: Int, n: Int) -> Rational {
  @general().residual(c).at(@general_a(t)).get(n + first_order(@oscillator)) else integer(0)
}

proof fn balances(pair: Pair, t: Rational, c: Int, n: Int) {
  require pair.is_sound(), 0 <= n <= pair.order + pair.lead(), pair.is_ready(t, n)

  spec gain = linear.gain(pair.oscillator, true)
  claim gain != integer(0)
  claim pair.error(t, c, n).plus(gain.times(mix(pair.gap(t, n), c))) == integer(0)

  (own, general, a, b) = (pair.own(), pair.general(), pair.own_a(t), pair.general_a(t))
  bend = mix(pair.added_bend(t, n), c)
  change = Change {
    y: own.position(c).at(a),
    acceleration: own.acceleration(c).at(a),
    old_y: general.position(c).at(b),
    old_acceleration: general.acceleration(c).at(b),
    n,
    of_y: mix(pair.slip(t, n), c),
    of_acceleration: pair.oscillator.stiffness.value().times(bend),
  }

  prove change.holds() by {
    motions_agree(pair, t, c, n)
    has_motion(own, a, c, n)
    has_motion(general, b, c, n)
    rows.mix_differs(own.row(a, n), general.row(b, n), c)
    acceleration_changes(pair, t, c, n)
    prove every i in 0..n { change.acceleration[i] == change.old_acceleration[i] } by {
      acceleration_agrees(pair, t, c, i)
    }
  }

  prove mix(pair.gap(t, n), c) == change.of_y.plus(bend) by {
    rows.mix_is_linear(pair.gap(t, n), pair.slip(t, n), integer(1), pair.added_bend(t, n), c)
    rational.has_identities(bend)
  }

  linear.acts_linearly(pair.oscillator, change, bend)
  tree.composes(cleared(pair.oscillator), own.position(c), own.acceleration(c), a, a)
  tree.composes(cleared(pair.oscillator), general.position(c), general.acceleration(c), b, b)
  model.is_solved(own, c)
  identity.vanishes_everywhere(own.residual(c), 0, a.size, a)
  (left, order) = (cleared(pair.oscillator), n + first_order(pair.oscillator))
  prove own.residual(c).at(a)[order] == integer(0)
  prove left.series(change.y, change.acceleration)[order] == integer(0)
}

// Through the order, the general solution leaves no error.
proof fn has_no_gap(pair: Pair, t: Rational, n: Int) {
  require pair.is_sound(), 0 <= n <= pair.order, pair.is_ready(t, n)
  claim pair.gap(t, n) == expansion.zero(pair.count)

  (gain, nothing) = (linear.gain(pair.oscillator, true), expansion.zero(pair.count))
  prove every c: Whole { mix(pair.gap(t, n), c.value) == mix(nothing, c.value) } by {
    balances(pair, t, c.value, n)
    model.is_solved(pair.general(), c.value)
    identity.vanishes_everywhere(
      pair.general().residual(c.value),
      0,
      pair.general_solution.x.size,
      pair.general_a(t),
    )
    rational.has_identities(gain.times(mix(pair.gap(t, n), c.value)))
    rational.zero_product(gain, mix(pair.gap(t, n), c.value))
    rows.mix_of_one(nothing, pair.count, c.value)
  }

  rows.values_settle_row(pair.gap(t, n), nothing)
}

proof fn has_fixed_error(pair: Pair, t: Rational, other: Rational, c: Int) {
  require pair.is_sound(), pair.lead() == 1
  claim pair.error(t, c, pair.order + 1) == pair.error(other, c, pair.order + 1)

  (residual, size) = (pair.general().residual(c), pair.general_solution.x.size)
  if pair.solution.form is :near(value) {
    linear.shifts(value.value(), :first, pair.own_a(t), pair.own_a(t))
    linear.shifts(value.value(), :first, pair.own_a(other), pair.own_a(other))
  }

  model.is_solved(pair.general(), c)
  identity.next_order_is_fixed(residual, 0, size, pair.general_a(t))
  identity.next_order_is_fixed(residual, 0, size, pair.general_a(other))
}

// Near a number, the last frequency acts one order beyond the general solution. That does leave an
// error there, but the same one for any t.
proof fn has_fixed_gap(pair: Pair, t: Rational, other: Rational) {
  spec n = pair.order + 1

  require pair.is_sound(), pair.lead() == 1, pair.is_ready(t, n), pair.is_ready(other, n)

  claim pair.gap(t, n) == pair.gap(other, n)

  gain = linear.gain(pair.oscillator, true)
  prove every c: Whole {
    mix(pair.gap(t, n), c.value) == mix(pair.gap(other, n), c.value)
  } by {
    (one, another) = (mix(pair.gap(t, n), c.value), mix(pair.gap(other, n), c.value))
    balances(pair, t, c.value, n)
    balances(pair, other, c.value, n)
    has_fixed_error(pair, t, other, c.value)
    rational.term_cancels(pair.error(t, c.value, n), gain.times(one), gain.times(another))
    rational.factor_cancels(gain, one, another)
  }

  rows.values_settle_row(pair.gap(t, n), pair.gap(other, n))
}

// A slip in cos(tau) adds nothing, so only a drift can leave a gap there.
proof fn resonates(pair: Pair, t: Rational, n: Int) {
  require pair.count >= 2

  spec motion = pair.own().row(pair.own_a(t), pair.lead())[1]
  claim (pair.gap(t, n)[1] == integer(0))
    == (pair.drift(t, n) == integer(0) or motion == integer(0))

  (slip, pull) = (pair.slip(t, n)[1], pair.drift(t, n).times(integer(-1).times(motion)))
  prove pair.gap(t, n)[1] == pull by {
    prove pair.added_bend(t, n)[1] == integer(-1).times(slip).plus(pull)
    rational.has_identities(pair.added_bend(t, n)[1])
    rational.sums_regroup(slip, integer(-1).times(slip), pull)
    rational.products_regroup(integer(-1), slip, slip)
    rational.negative_cancels(slip)
    rational.has_identities(pull)
  }

  rational.zero_product(integer(-1), motion)
}

// The one value of t at which the motion may have no cos(tau).
spec fn Pair.rest(self) -> Rational { @own().offset().times(integer(-1)) }

proof fn has_no_drift(pair: Pair, t: Rational, n: Int) {
  require pair.is_sound(), pair.lead() < n <= pair.order + pair.lead(), t != pair.rest()
  require pair.is_ready(t, n), pair.is_ready(pair.rest(), n)
  claim pair.squares_agree(t, n - pair.lead() + 1)

  (offset, rest, size) = (pair.own().offset(), pair.rest(), pair.solution.x.size)
  rational.negative_cancels(offset)
  rational.sums_regroup(offset, rest, rest)
  prove pair.gap(t, n)[1] == integer(0) by {
    if n <= pair.order {
      has_no_gap(pair, t, n)
    } else {
      has_fixed_gap(pair, t, rest)
      model.starts_moving(pair.own(), rest, size)
      resonates(pair, rest, n)
    }
  }

  prove pair.drift(t, n) == integer(0) by {
    if offset.plus(t) == integer(0) { rational.term_cancels(offset, t, rest) }
    model.starts_moving(pair.own(), t, size)
    resonates(pair, t, n)
  }

  rational.difference_restores(
    pair.own().square().at(pair.own_a(t))[n - pair.lead()],
    pair.general().square().at(pair.general_a(t))[n - pair.lead()],
  )
}

// The frequencies are polynomials in t, so they agree at that value too.
proof fn settles_frequency(pair: Pair, t: Rational, n: Int) {
  require pair.is_sound(), 0 <= n <= pair.order + pair.lead()
  require every other: Rational { pair.is_ready(other, n) }
  claim pair.squares_agree(t, max(n - pair.lead() + 1, 1))

  if n > pair.lead() {
    (amplitude, start) = (stated(pair.solution.form), pair.rest().top.abs() + 1)
    (own, general) = (pair.own().square(), pair.general().square().of(amplitude, amplitude))
    size = n - pair.lead() + 1
    prove every whole: Whole {
      if whole.value >= start {
        own.at(constant(integer(whole.value), size))
          == general.at(constant(integer(whole.value), size))
      }
    } by {
      large = integer(whole.value)
      rational.differs_from_larger(pair.rest(), whole.value)  // So the motion has a cos(tau).
      has_no_drift(pair, large, n)
      tree.composes(
        pair.general().square(),
        amplitude,
        amplitude,
        pair.own_a(large),
        pair.own_a(large),
      )
      identity.coincide_at(own, general, large, size, pair.solution.x.size)
    }

    identity.coincide_everywhere(own, general, start, size, pair.own_a(t))
    tree.composes(pair.general().square(), amplitude, amplitude, pair.own_a(t), pair.own_a(t))
  }
}

// With no drift, a slip in any other harmonic would leave a gap of 1 - k^2 times itself.
proof fn settles_harmonic(pair: Pair, t: Rational, n: Int, k: Int) {
  require 0 <= k < pair.count, k != 1
  require pair.drift(t, n) == integer(0), pair.gap(t, n)[k] == integer(0)
  claim pair.slip(t, n)[k] == integer(0)

  slip = pair.slip(t, n)[k]
  prove pair.added_bend(t, n)[k] == integer(-k * k).times(slip) by {
    rational.has_identities(bent(pair.own().row(pair.own_a(t), pair.lead()))[k])
    rational.has_identities(integer(-k * k).times(slip))
  }

  rational.has_identities(pair.added_bend(t, n)[k])
  rational.has_identities(slip)
  rational.distributes_right(integer(1), integer(-k * k), slip)
  rational.whole_numbers(1, -k * k)
  rational.whole_numbers(1 - k * k, 0)
  rational.zero_product(integer(1 - k * k), slip)
}

// Under each convention, cos(tau) adds its own coefficient to the amplitude.
proof fn measures_slip(a: [Rational], b: [Rational], convention: Convention) {
  require a.size == b.size, a.size >= 2
  require every k in 0..a.size { k == 1 or difference(a, b)[k] == integer(0) }
  claim measure(a, convention) == measure(b, convention).plus(difference(a, b)[1])

  slip = difference(a, b)[1]
  rational.difference_restores(a[1], b[1])
  rational.has_identities(slip)
  rows.mix_differs(a, b, 1)
  rows.mix_of_one(difference(a, b), 1, 1)
  if convention is :swing {
    (start, turned, minus, half) = (mix(b, 1), mix(b, -1), integer(-1), quotient(1, 2))
    rows.mix_differs(a, b, -1)
    rows.mix_of_one(difference(a, b), 1, -1)
    prove mix(a, -1).times(minus) == turned.times(minus).plus(slip) by {
      rational.distributes_right(turned, minus.times(slip), minus)
      rational.products_regroup(slip, minus, minus)
    }

    prove slip.plus(slip).times(half) == slip by {
      rational.distributes_right(slip, slip, half)
      rational.distributes(slip, half, half)
      rational.add_alike(1, 1, 2)
      rational.same_quotient(2, 2, 1, 1)
    }

    rational.swap_middle(start, slip, turned.times(minus), slip)
    rational.distributes_right(start.minus(turned), slip.plus(slip), half)
  }
}

proof fn settles_row(pair: Pair, t: Rational, n: Int) {
  require pair.is_sound(), 0 <= n <= pair.order, pair.rows_agree(t, n)
  require pair.squares_agree(t, max(n - pair.lead() + 1, 1))
  claim pair.rows_agree(t, n + 1)

  (own, general, a, b) = (pair.own(), pair.general(), pair.own_a(t), pair.general_a(t))
  (row, general_row, slip) = (own.row(a, n), general.row(b, n), pair.slip(t, n))
  has_no_gap(pair, t, n)
  if n > pair.lead() {
    rational.difference_restores(
      own.square().at(a)[n - pair.lead()],
      general.square().at(b)[n - pair.lead()],
    )
  }

  prove every k in 0..pair.count { k == 1 or slip[k] == integer(0) } by {
    if k != 1 { settles_harmonic(pair, t, n, k) }
  }

  prove slip[1] == integer(0) by {
    amplitude = measure(general_row, pair.solution.convention)
    measures_slip(row, general_row, pair.solution.convention)
    model.has_amplitude(own, a, n)  // Both have the amplitude that the form stands for.
    model.has_amplitude(general, b, n)
    rational.has_identities(amplitude)
    rational.term_cancels(amplitude, slip[1], integer(0))
  }

  prove every k in 0..pair.count { row[k] == general_row[k] } by {
    prove slip[k] == integer(0)
    rational.difference_restores(row[k], general_row[k])
  }
}

proof fn gets_ready(pair: Pair, n: Int) {
  require pair.is_sound(), 0 <= n <= pair.order + 1
  claim every t: Rational { pair.is_ready(t, n) }
  decreases n

  if n == 0 {
    prove every t: Rational { pair.is_ready(t, n) } by {
      model.square_starts_at_one(pair.own(), pair.own_a(t))
      model.square_starts_at_one(pair.general(), pair.general_a(t))  // So they start alike.
    }
  } else {
    gets_ready(pair, n - 1)
    prove every t: Rational { pair.is_ready(t, n) } by {
      settles_frequency(pair, t, n - 1)
      settles_row(pair, t, n - 1)
    }
  }
}

pub proof fn agrees(pair: Pair, t: Rational) {
  require pair.is_sound()
  claim pair.rows_agree(t, pair.order + 1) and pair.squares_agree(t, pair.order + 1)

  gets_ready(pair, pair.order + 1)
  if pair.lead() == 1 { settles_frequency(pair, t, pair.order + 1) }
}
