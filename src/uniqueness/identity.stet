// Polynomials in A that agree at every large whole number agree at any A, even one that's a series.
// That carries the check, which is about whole values of A, over to the others.
import ../expansion { agree_below, product, single, sum, zero }
import ../rational { Rational, integer }
import ./tree { Tree, number }

pub spec data Whole { value: Int }

// The series that's just this number.
pub spec fn constant(value: Rational, size: Int) -> [Rational] { single(value, 0, size) }

// Whether the first `size` orders are 0, at each whole A from `start` on.
pub spec fn vanishes(f: Tree, start: Int, size: Int) -> Bool {
  every whole: Whole {
    whole.value < start or f.at(constant(integer(whole.value), size)) == zero(size)
  }
}

// Whether the first `size` orders are the same, at each whole A from `start` on.
pub spec fn coincide(f: Tree, g: Tree, start: Int, size: Int) -> Bool {
  every whole: Whole {
    whole.value < start
      or f.at(constant(integer(whole.value), size)) == g.at(constant(integer(whole.value), size))
  }
}

// At least the degree. It's -1 only for a polynomial that's 0.
spec fn degree(f: Tree) -> Int {
  claim result >= -1

  match f {
    :term(value, _) => if value == integer(0) { -1 } else { 0 }
    :first | :second => 1
    :plus(left, right) => max(degree(left), degree(right))
    :times(left, right) => if degree(left) < 0 or degree(right) < 0 {
      -1
    } else {
      degree(left) + degree(right)
    }
  }
}

// The quotient of f by A - root.
spec fn divided(f: Tree, root: Rational) -> Tree {
  match f {
    :term(_, _) => number(integer(0))
    :first | :second => number(integer(1))
    :plus(left, right) => :plus(divided(left, root), divided(right, root))
    :times(left, right) => :plus(
      :times(left.of(number(root), number(root)), divided(right, root)),
      :times(divided(left, root), right),
    )
  }
}

proof fn degree_falls(f: Tree, root: Rational) {
  claim degree(f.of(number(root), number(root))) <= min(degree(f), 0)
  claim degree(divided(f, root)) <= max(degree(f) - 1, -1)

  if f is :plus(left, right) | :times(left, right) {
    degree_falls(left, root)
    degree_falls(right, root)
  }
}

proof fn has_no_degree(f: Tree, amplitude: [Rational]) {
  claim if degree(f) < 0 { f.at(amplitude) == zero(amplitude.size) }

  if f is :plus(left, right) | :times(left, right) {
    has_no_degree(left, amplitude)
    has_no_degree(right, amplitude)
    expansion.has_identities(left.at(amplitude))
    expansion.has_identities(right.at(amplitude))
  }
}

// (f + step p) + (g + step q), and (f + step p) (g + step q), with the multiples of `step`
// collected.
proof fn collects(f: [Rational], p: [Rational], g: [Rational], q: [Rational], step: [Rational]) {
  require f.size == step.size, p.size == step.size, g.size == step.size, q.size == step.size

  spec (left, right) = (sum(f, product(step, p)), sum(g, product(step, q)))
  claim sum(left, right) == sum(sum(f, g), product(step, sum(p, q)))
  claim product(left, right)
    == sum(product(f, g), product(step, sum(product(f, q), product(p, right))))

  prove sum(left, right) == sum(sum(f, g), product(step, sum(p, q))) by {
    expansion.distributes(p, q, step)
    expansion.sums_regroup(f, product(step, p), right)
    expansion.sums_regroup(product(step, p), g, product(step, q))
    expansion.sums_regroup(g, product(step, p), product(step, q))
    expansion.sums_regroup(f, g, product(step, sum(p, q)))
  }

  (of_left, of_right) = (product(step, product(p, right)), product(step, product(f, q)))
  prove product(f, right) == sum(product(f, g), of_right) by {
    expansion.distributes(g, product(step, q), f)
    expansion.products_regroup(f, step, q)
    expansion.products_regroup(step, f, q)
  }

  prove product(left, right) == sum(product(f, right), of_left) by {
    expansion.distributes(f, product(step, p), right)
    expansion.products_regroup(step, p, right)
  }

  expansion.sums_regroup(product(f, g), of_right, of_left)
  expansion.distributes(product(f, q), product(p, right), step)
}

// f(A) is f(root) + (A - root) times the quotient.
proof fn divides(f: Tree, root: Rational, amplitude: [Rational], step: [Rational]) {
  spec base = constant(root, amplitude.size)

  require step.size == amplitude.size, amplitude == sum(base, step)

  claim f.at(amplitude) == sum(f.at(base), product(step, divided(f, root).at(amplitude)))

  if f is :plus(left, right) | :times(left, right) {
    divides(left, root, amplitude, step)
    divides(right, root, amplitude, step)
    tree.composes(left, number(root), number(root), amplitude, amplitude)
    (p, q) = (divided(left, root).at(amplitude), divided(right, root).at(amplitude))
    collects(left.at(base), p, right.at(base), q, step)
  } else {
    prove constant(integer(0), step.size) == zero(step.size)
    prove constant(integer(1), step.size) == expansion.one(step.size)
    expansion.has_identities(step)
    expansion.has_identities(f.at(base))
  }
}

// A - root.
spec fn less(amplitude: [Rational], root: Rational) -> [Rational] {
  range_list(0, amplitude.size)
    .map(n => if n == 0 { amplitude[0].minus(root) } else { amplitude[n] })
}

proof fn divides_at(f: Tree, root: Rational, amplitude: [Rational]) {
  spec (base, step) = (constant(root, amplitude.size), less(amplitude, root))
  claim f.at(amplitude) == sum(f.at(base), product(step, divided(f, root).at(amplitude)))

  prove every n in 0..amplitude.size { amplitude[n] == base[n].plus(step[n]) } by {
    rational.difference_restores(amplitude[n], root)
    rational.has_identities(amplitude[n])
  }

  divides(f, root, amplitude, step)
}

proof fn quotient_vanishes_at(f: Tree, root: Rational, other: Rational, size: Int) {
  require size >= 0, other != root
  require f.at(constant(root, size)) == zero(size), f.at(constant(other, size)) == zero(size)
  claim divided(f, root).at(constant(other, size)) == zero(size)

  (quotient, gap) = (divided(f, root).at(constant(other, size)), other.minus(root))
  divides_at(f, root, constant(other, size))
  prove less(constant(other, size), root) == single(gap, 0, size)
  expansion.has_identities(product(single(gap, 0, size), quotient))
  expansion.single_times(gap, 0, quotient)
  rational.difference_restores(other, root)
  prove every n in 0..size { quotient[n] == integer(0) } by {
    rational.zero_product(gap, quotient[n])
  }
}

proof fn quotient_vanishes(f: Tree, root: Rational, start: Int, size: Int) {
  require size >= 0, vanishes(f, start, size), f.at(constant(root, size)) == zero(size)

  spec later = max(start, root.top.abs() + 1)
  claim vanishes(divided(f, root), later, size)

  prove every whole: Whole {
    if whole.value >= later {
      divided(f, root).at(constant(integer(whole.value), size)) == zero(size)
    }
  } by {
    rational.differs_from_larger(root, whole.value)  // So A - root can be canceled.
    quotient_vanishes_at(f, root, integer(whole.value), size)
  }
}

proof fn vanishes_exactly(f: Tree, start: Int, amplitude: [Rational]) {
  require vanishes(f, start, amplitude.size)
  claim f.at(amplitude) == zero(amplitude.size)
  decreases degree(f) + 1

  has_no_degree(f, amplitude)
  if degree(f) >= 0 {
    root = integer(start)
    quotient_vanishes(f, root, start, amplitude.size)
    degree_falls(f, root)
    vanishes_exactly(divided(f, root), max(start, root.top.abs() + 1), amplitude)
    divides_at(f, root, amplitude)
    expansion.has_identities(less(amplitude, root))
    expansion.has_identities(zero(amplitude.size))
  }
}

pub proof fn vanishes_everywhere(f: Tree, start: Int, size: Int, amplitude: [Rational]) {
  require 0 <= size <= amplitude.size, vanishes(f, start, size)
  claim every n in 0..size { f.at(amplitude)[n] == integer(0) }

  vanishes_exactly(f, start, amplitude[..size])
  tree.has_prefix(f, amplitude, amplitude, size)
}

spec fn difference(f: Tree, g: Tree) -> Tree { :plus(f, :times(number(integer(-1)), g)) }

proof fn difference_is_zero(f: Tree, g: Tree, amplitude: [Rational]) {
  claim every n in 0..amplitude.size {
    (difference(f, g).at(amplitude)[n] == integer(0)) == (f.at(amplitude)[n] == g.at(amplitude)[n])
  } by {
    expansion.single_times(integer(-1), 0, g.at(amplitude))
    rational.difference_restores(f.at(amplitude)[n], g.at(amplitude)[n])
  }
}

pub proof fn coincide_everywhere(f: Tree, g: Tree, start: Int, size: Int, amplitude: [Rational]) {
  require 0 <= size <= amplitude.size, coincide(f, g, start, size)
  claim agree_below(f.at(amplitude), g.at(amplitude), size)

  prove every whole: Whole {
    if whole.value >= start {
      difference(f, g).at(constant(integer(whole.value), size)) == zero(size)
    }
  } by {
    difference_is_zero(f, g, constant(integer(whole.value), size))
  }

  vanishes_everywhere(difference(f, g), start, size, amplitude)
  difference_is_zero(f, g, amplitude)
}

// The first order that isn't known to vanish depends on nothing but order 0 of the amplitude.
pub proof fn next_order_is_fixed(f: Tree, start: Int, n: Int, amplitude: [Rational]) {
  require 0 <= n < amplitude.size, vanishes(f, start, n)
  claim f.at(amplitude)[n] == f.at(constant(amplitude[0], amplitude.size))[n]

  (root, size) = (amplitude[0], amplitude.size)
  (step, quotient) = (less(amplitude, root), divided(f, root).at(amplitude))
  vanishes_exactly(f, start, constant(root, n))
  quotient_vanishes(f, root, start, n)
  vanishes_everywhere(divided(f, root), max(start, root.top.abs() + 1), n, amplitude)
  prove product(step, quotient)[n] == integer(0) by {
    rational.difference_restores(root, root)
    rational.has_identities(quotient[n])
    expansion.has_identities(step)
    expansion.product_changes(step, step, quotient, zero(size), n, n, integer(0), quotient[n])
  }

  divides_at(f, root, amplitude)
  rational.has_identities(f.at(constant(root, size))[n])
}

// Agreement at a number doesn't depend on how many more orders there are.
pub proof fn coincide_at(f: Tree, g: Tree, value: Rational, size: Int, longer: Int) {
  require 0 <= size <= longer
  require agree_below(f.at(constant(value, longer)), g.at(constant(value, longer)), size)
  claim f.at(constant(value, size)) == g.at(constant(value, size))

  (short, long) = (constant(value, size), constant(value, longer))
  tree.keeps_agreement(f, short, short, long, long, size)
  tree.keeps_agreement(g, short, short, long, long, size)
}
