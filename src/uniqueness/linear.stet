// An equation in terms of y, where x is `C + eps y` about a point, and is otherwise just y.
// Whatever the lower orders are, each order of y comes into it as a multiple of
// `y'' + stiffness y`.
import ../cosines { Point }
import ../exactness { LinearPart, first_order, is_nearly_linear, monomial_at, polynomial_at }
import ../expansion { agree_below, product, zero }
import ../fraction { Fraction }
import ../oscillator { Oscillator }
import ../polynomial { Monomial }
import ../rational { Rational, integer }
import ./clearing { from_expression, from_terms }
import ./tree { Tree, number }

// `start + eps y`.
pub spec fn shifted(start: Rational, y: Tree) -> Tree {
  :plus(number(start), :times(:term(integer(1), 1), y))
}

pub proof fn shifts(start: Rational, y: Tree, u: [Rational], v: [Rational]) {
  require u.size == v.size
  claim every n in 0..u.size {
    shifted(start, y).series(u, v)[n] == if n == 0 { start } else { y.series(u, v)[n - 1] }
  } by {
    expansion.single_times(integer(1), 1, y.series(u, v))
    rational.has_identities(if n == 0 { start } else { y.series(u, v)[n - 1] })
  }
}

// The left side with no divisors, as a polynomial in y and y''.
pub spec fn cleared(oscillator: Oscillator) -> Tree {
  match oscillator.equation {
    :polynomial(value) => from_terms(value.terms.entry_list())
    :about(center, left) =>
      from_expression(left).top.of(shifted(center.value(), :first), shifted(integer(0), :second))
  }
}

// A motion that solves the equation still does once that's cleared.
pub proof fn stays_solved(
  oscillator: Oscillator,
  x: [Rational],
  acceleration: [Rational],
  y: [Rational],
  of_y: [Rational],
) {
  spec first = first_order(oscillator)

  require x.size > 0, acceleration.size == x.size, y.size == x.size, of_y.size == x.size
  require every n in first..x.size { x[n] == y[n - first] and acceleration[n] == of_y[n - first] }
  require oscillator.equation is not :about(center, _)
    or (x[0] == center.value() and acceleration[0] == integer(0))
  require exactness.left_side(oscillator.equation, x, acceleration) == zero(x.size)

  claim cleared(oscillator).series(y, of_y) == zero(x.size)

  if oscillator.equation is :polynomial(value) {
    prove x == y and acceleration == of_y
    prove every n in 0..x.size { cleared(oscillator).series(y, of_y)[n] == zero(x.size)[n] } by {
      clearing.has_terms(value.terms.entry_list(), x, acceleration, n)
    }
  }

  if oscillator.equation is :about(center, left) {
    (position, inertia) = (shifted(center.value(), :first), shifted(integer(0), :second))
    shifts(center.value(), :first, y, of_y)
    shifts(integer(0), :second, y, of_y)
    prove position.series(y, of_y) == x and inertia.series(y, of_y) == acceleration
    tree.composes(from_expression(left).top, position, inertia, y, of_y)
    clearing.clears(left, x, acceleration)
    expansion.has_identities(from_expression(left).bottom.series(x, acceleration))
  }
}

// What y is multiplied by in the cleared equation, or else what y'' is.
pub spec fn gain(oscillator: Oscillator, of_position: Bool) -> Rational {
  match oscillator.equation {
    :polynomial(value) => linear_weight(value.terms.entry_list(), of_position)
    :about(center, left) => from_expression(left).top.slope(center.value(), integer(0), of_position)
  }
}

spec fn linear_weight(terms: [MapEntry<Monomial, Fraction>], of_position: Bool) -> Rational {
  term = terms.last() else return integer(0)
  counts = term.key.eps == 0 and (term.key.x == 1) == of_position
  linear_weight(terms[..terms.size - 1], of_position)
    .plus(if counts { term.value.value() } else { integer(0) })
}

// Two motions that first differ at order n, where y differs by `of_y` and y'' by `of_acceleration`.
pub spec data Change {
  y: [Rational],
  acceleration: [Rational],
  old_y: [Rational],
  old_acceleration: [Rational],
  n: Int,
  of_y: Rational,
  of_acceleration: Rational,
}

pub spec fn Change.holds(self) -> Bool {
  0 <= @n < @y.size
    and @acceleration.size == @y.size
    and @old_y.size == @y.size
    and @old_acceleration.size == @y.size
    and agree_below(@y, @old_y, @n)
    and agree_below(@acceleration, @old_acceleration, @n)
    and @y[@n] == @old_y[@n].plus(@of_y)
    and @acceleration[@n] == @old_acceleration[@n].plus(@of_acceleration)
}

spec fn Change.weighed(self, spring: Rational, mass: Rational) -> Rational {
  spring.times(@of_y).plus(mass.times(@of_acceleration))
}

proof fn monomial_changes(monomial: Monomial, change: Change) {
  require change.holds(), exactness.is_small_or_linear(monomial)

  spec (u, v, n) = (change.y, change.acceleration, change.n)
  spec (old_u, old_v) = (change.old_y, change.old_acceleration)
  claim if monomial.eps > 0 {
    monomial_at(monomial, u, v, n) == monomial_at(monomial, old_u, old_v, n)
  } else {
    monomial_at(monomial, u, v, n) == (if monomial.x == 1 { u[n] } else { v[n] })
      and monomial_at(monomial, old_u, old_v, n)
        == if monomial.x == 1 { old_u[n] } else { old_v[n] }
  }

  if monomial.eps > 0 {
    tree.keeps_agreement(clearing.powers(monomial), u, v, old_u, old_v, n)
    clearing.has_powers(monomial, u, v)
  } else if monomial.x == 1 {
    expansion.first_power(old_u)
    expansion.has_identities(u)
  } else {
    expansion.first_power(v)
  }
}

proof fn terms_change(terms: [MapEntry<Monomial, Fraction>], change: Change) {
  require change.holds(), every term in terms { exactness.is_small_or_linear(term.key) }
  claim polynomial_at(terms, change.y, change.acceleration, change.n)
    == polynomial_at(terms, change.old_y, change.old_acceleration, change.n)
      .plus(change.weighed(linear_weight(terms, true), linear_weight(terms, false)))
  decreases terms.size

  rational.has_identities(change.of_y)
  rational.has_identities(change.of_acceleration)
  rational.has_identities(integer(0))
  if terms.last() is some(term) {
    (earlier, value) = (terms[..terms.size - 1], term.value.value())
    terms_change(earlier, change)
    (spring, mass) = (linear_weight(earlier, true), linear_weight(earlier, false))
    more_spring = if term.key.eps == 0 and term.key.x == 1 { value } else { integer(0) }
    more_mass = if term.key.eps == 0 and term.key.x != 1 { value } else { integer(0) }
    before = monomial_at(term.key, change.old_y, change.old_acceleration, change.n)
    prove monomial_at(term.key, change.y, change.acceleration, change.n).times(value)
        == before.times(value).plus(change.weighed(more_spring, more_mass)) by {
      monomial_changes(term.key, change)
      step = if term.key.x == 1 { change.of_y } else { change.of_acceleration }
      rational.distributes_right(before, step, value)
      rational.products_regroup(step, value, value)
      rational.has_identities(step.times(value))
      rational.has_identities(before.times(value))
    }

    prove change.weighed(spring.plus(more_spring), mass.plus(more_mass))
        == change.weighed(spring, mass).plus(change.weighed(more_spring, more_mass)) by {
      rational.distributes_right(spring, more_spring, change.of_y)
      rational.distributes_right(mass, more_mass, change.of_acceleration)
      rational.swap_middle(
        spring.times(change.of_y),
        more_spring.times(change.of_y),
        mass.times(change.of_acceleration),
        more_mass.times(change.of_acceleration),
      )
    }

    rational.swap_middle(
      polynomial_at(earlier, change.old_y, change.old_acceleration, change.n),
      change.weighed(spring, mass),
      before.times(value),
      change.weighed(more_spring, more_mass),
    )
  }
}

proof fn changes_by_gains(oscillator: Oscillator, change: Change) {
  spec n = change.n + first_order(oscillator)

  require is_nearly_linear(oscillator), change.holds(), n < change.y.size

  claim cleared(oscillator).series(change.y, change.acceleration)[n]
    == cleared(oscillator)
      .series(change.old_y, change.old_acceleration)[n]
      .plus(change.weighed(gain(oscillator, true), gain(oscillator, false)))

  (u, v, old_u, old_v) = (change.y, change.acceleration, change.old_y, change.old_acceleration)
  if oscillator.equation is :polynomial(value) {
    clearing.has_terms(value.terms.entry_list(), u, v, n)
    terms_change(value.terms.entry_list(), change)
  }

  if oscillator.equation is :about(center, left) {
    (position, inertia) = (shifted(center.value(), :first), shifted(integer(0), :second))
    shifts(center.value(), :first, u, v)
    shifts(center.value(), :first, old_u, old_v)
    shifts(integer(0), :second, u, v)
    shifts(integer(0), :second, old_u, old_v)
    tree.composes(from_expression(left).top, position, inertia, u, v)
    tree.composes(from_expression(left).top, position, inertia, old_u, old_v)
    tree.changes_linearly(
      from_expression(left).top,
      position.series(u, v),
      inertia.series(u, v),
      position.series(old_u, old_v),
      inertia.series(old_u, old_v),
      n,
      change.of_y,
      change.of_acceleration,
    )
  }
}

// What clearing the divisors multiplied the equation by, where eps is 0.
spec fn multiplier(oscillator: Oscillator) -> Rational {
  :about(center, left) = oscillator.equation else return integer(1)
  from_expression(left).bottom.series([center.value()], [integer(0)])[0]
}

// The cleared equation at its first order, with numbers for y and y''.
spec fn probed(oscillator: Oscillator, y: Rational, acceleration: Rational) -> Rational {
  cleared(oscillator).series([y, integer(0)], [acceleration, integer(0)])[first_order(oscillator)]
}

proof fn probes(oscillator: Oscillator, part: LinearPart, at: Point) {
  require exactness.has_linear_part(oscillator, part, at)

  spec (y, acceleration) = (integer(at.amplitude), integer(at.cosine))
  spec pull = acceleration.plus(y.times(oscillator.stiffness.value()))
  spec value = part.force.plus(pull.times(part.mass))
  claim multiplier(oscillator) != integer(0)
  claim probed(oscillator, y, acceleration) == value.times(multiplier(oscillator))

  (u, v) = ([y, integer(0)], [acceleration, integer(0)])
  if oscillator.equation is :polynomial(terms) {
    tree.keeps_agreement(cleared(oscillator), u, v, [y], [acceleration], 1)
    clearing.has_terms(terms.terms.entry_list(), [y], [acceleration], 0)
    rational.has_identities(value)
    rational.whole_numbers(1, 0)
  }

  if oscillator.equation is :about(center, left) {
    (position, inertia) = (shifted(center.value(), :first), shifted(integer(0), :second))
    (x, of_x) = ([center.value(), y], [integer(0), acceleration])
    shifts(center.value(), :first, u, v)
    shifts(integer(0), :second, u, v)
    prove position.series(u, v) == x and inertia.series(u, v) == of_x
    tree.composes(from_expression(left).top, position, inertia, u, v)
    clearing.clears(left, x, of_x)
    tree.keeps_agreement(from_expression(left).bottom, x, of_x, [center.value()], [integer(0)], 1)
    prove [integer(0), value] == expansion.single(value, 1, 2)
    expansion.single_times(value, 1, from_expression(left).bottom.series(x, of_x))
  }
}

proof fn weighs_point(oscillator: Oscillator, part: LinearPart, at: Point) {
  require is_nearly_linear(oscillator),
    every each: Point { exactness.has_linear_part(oscillator, part, each) }

  spec (y, acceleration) = (integer(at.amplitude), integer(at.cosine))
  spec pull = acceleration.plus(y.times(oscillator.stiffness.value()))
  claim multiplier(oscillator) != integer(0)
  claim gain(oscillator, true).times(y).plus(gain(oscillator, false).times(acceleration))
    == pull.times(part.mass.times(multiplier(oscillator)))

  (nothing, factor) = (integer(0), multiplier(oscillator))
  change = Change {
    y: [y, nothing],
    acceleration: [acceleration, nothing],
    old_y: [nothing, nothing],
    old_acceleration: [nothing, nothing],
    n: 0,
    of_y: y,
    of_acceleration: acceleration,
  }

  rational.has_identities(y)
  rational.has_identities(acceleration)
  changes_by_gains(oscillator, change)
  prove probed(oscillator, nothing, nothing) == part.force.times(factor) by {
    probes(oscillator, part, Point { amplitude: 0, cosine: 0 })
    rational.has_identities(oscillator.stiffness.value())
    rational.has_identities(nothing)
    rational.has_identities(part.mass)
    rational.has_identities(part.force)
  }

  probes(oscillator, part, at)
  rational.distributes_right(part.force, pull.times(part.mass), factor)
  rational.products_regroup(pull, part.mass, factor)
  rational.term_cancels(
    part.force.times(factor),
    change.weighed(gain(oscillator, true), gain(oscillator, false)),
    pull.times(part.mass.times(factor)),
  )
}

pub proof fn has_gain(oscillator: Oscillator) {
  require is_nearly_linear(oscillator)

  spec (spring, mass) = (gain(oscillator, true), gain(oscillator, false))
  spec stiffness = oscillator.stiffness.value()
  claim mass != integer(0) and spring == stiffness.times(mass)

  prove every part: LinearPart {
    if part.mass != integer(0)
        and every at: Point { exactness.has_linear_part(oscillator, part, at) } {
      mass != integer(0) and spring == stiffness.times(mass)
    }
  } by {
    weighs_point(oscillator, part, Point { amplitude: 1, cosine: 0 })
    weighs_point(oscillator, part, Point { amplitude: 0, cosine: 1 })
    rational.has_identities(spring)
    rational.has_identities(mass)
    rational.has_identities(stiffness)
    rational.has_identities(integer(1))
    rational.has_identities(part.mass.times(multiplier(oscillator)))
    rational.zero_product(part.mass, multiplier(oscillator))
  }
}

// `bend` is the change in y'', in units of the stiffness.
pub proof fn acts_linearly(oscillator: Oscillator, change: Change, bend: Rational) {
  spec n = change.n + first_order(oscillator)

  require is_nearly_linear(oscillator), change.holds(), n < change.y.size
  require change.of_acceleration == oscillator.stiffness.value().times(bend)

  claim gain(oscillator, true) != integer(0)
  claim cleared(oscillator).series(change.y, change.acceleration)[n]
    == cleared(oscillator)
      .series(change.old_y, change.old_acceleration)[n]
      .plus(gain(oscillator, true).times(change.of_y.plus(bend)))

  (mass, stiffness) = (gain(oscillator, false), oscillator.stiffness.value())
  changes_by_gains(oscillator, change)
  has_gain(oscillator)
  rational.zero_product(stiffness, mass)
  rational.products_regroup(mass, stiffness, bend)
  rational.distributes(gain(oscillator, true), change.of_y, bend)
}
