// Polynomials in two variables, each of which stands for a series in eps. They're only for proofs.
// An equation is one in x and x'', and a solution's series is one in A, which is its first
// variable.
import ../expansion { agree_below, product, single, sum }
import ../rational { Rational, integer }

pub spec type Tree =
  | term(Rational, order: Int)  // This number times eps^order.
  | first
  | second
  | plus(Tree, Tree)
  | times(Tree, Tree)

pub spec fn number(value: Rational) -> Tree { :term(value, 0) }

// Its series, given those of its variables.
pub spec fn Tree.series(self, u: [Rational], v: [Rational]) -> [Rational] {
  require u.size == v.size
  claim result.size == u.size

  match self {
    :term(value, order) => single(value, order, u.size)
    :first => u
    :second => v
    :plus(left, right) => sum(left.series(u, v), right.series(u, v))
    :times(left, right) => product(left.series(u, v), right.series(u, v))
  }
}

// The same for a polynomial in A.
pub spec fn Tree.at(self, amplitude: [Rational]) -> [Rational] { @series(amplitude, amplitude) }

// Puts two other polynomials in place of the variables.
pub spec fn Tree.of(self, u: Tree, v: Tree) -> Tree {
  match self {
    :term(_, _) => self
    :first => u
    :second => v
    :plus(left, right) => :plus(left.of(u, v), right.of(u, v))
    :times(left, right) => :times(left.of(u, v), right.of(u, v))
  }
}

pub proof fn composes(tree: Tree, left: Tree, right: Tree, u: [Rational], v: [Rational]) {
  require u.size == v.size
  claim tree.of(left, right).series(u, v) == tree.series(left.series(u, v), right.series(u, v))

  if tree is :plus(a, b) | :times(a, b) {
    composes(a, left, right, u, v)
    composes(b, left, right, u, v)
  }
}

// The low orders don't depend on the high ones.
pub proof fn has_prefix(tree: Tree, u: [Rational], v: [Rational], size: Int) {
  require 0 <= size <= u.size, u.size == v.size
  claim tree.series(u[..size], v[..size]) == tree.series(u, v)[..size]

  if tree is :plus(left, right) | :times(left, right) {
    has_prefix(left, u, v, size)
    has_prefix(right, u, v, size)
    expansion.product_of_prefix(left.series(u, v), right.series(u, v), size)
  }
}

pub proof fn keeps_agreement(
  tree: Tree,
  u: [Rational],
  v: [Rational],
  other_u: [Rational],
  other_v: [Rational],
  order: Int,
) {
  require order >= 0, u.size == v.size, other_u.size == other_v.size
  require agree_below(u, other_u, order), agree_below(v, other_v, order)
  claim agree_below(tree.series(u, v), tree.series(other_u, other_v), order)

  has_prefix(tree, u, v, order)
  has_prefix(tree, other_u, other_v, order)
}

// The derivative by the first variable, or else by the second, where eps is 0.
pub spec fn Tree.slope(self, u: Rational, v: Rational, by_first: Bool) -> Rational {
  match self {
    :term(_, _) => integer(0)
    :first => integer(if by_first { 1 } else { 0 })
    :second => integer(if by_first { 0 } else { 1 })
    :plus(left, right) => left.slope(u, v, by_first).plus(right.slope(u, v, by_first))
    :times(left, right) => left.series([u], [v])[0]
      .times(right.slope(u, v, by_first))
      .plus(right.series([u], [v])[0].times(left.slope(u, v, by_first)))
  }
}

proof fn one_variable_changes(
  tree: Tree,
  u: [Rational],
  v: [Rational],
  old_u: [Rational],
  old_v: [Rational],
  n: Int,
  by_first: Bool,
  change: Rational,
) {
  require 1 <= n < u.size, n < old_u.size, u.size == v.size, old_u.size == old_v.size
  require agree_below(u, old_u, n), agree_below(v, old_v, n)
  require u[n] == if by_first { old_u[n].plus(change) } else { old_u[n] }
  require v[n] == if by_first { old_v[n] } else { old_v[n].plus(change) }
  claim tree.series(u, v)[n]
    == tree.series(old_u, old_v)[n].plus(tree.slope(u[0], v[0], by_first).times(change))

  if tree is :plus(left, right) | :times(left, right) {
    one_variable_changes(left, u, v, old_u, old_v, n, by_first, change)
    one_variable_changes(right, u, v, old_u, old_v, n, by_first, change)
    (f, g) = (left.series(u, v), right.series(u, v))
    (old_f, old_g) = (left.series(old_u, old_v), right.series(old_u, old_v))
    (s, t) = (left.slope(u[0], v[0], by_first), right.slope(u[0], v[0], by_first))
    if tree is :plus(_, _) {
      rational.swap_middle(old_f[n], s.times(change), old_g[n], t.times(change))
      rational.distributes_right(s, t, change)
    } else {
      keeps_agreement(left, u, v, old_u, old_v, n)
      keeps_agreement(right, u, v, old_u, old_v, n)
      keeps_agreement(left, u, v, [u[0]], [v[0]], 1)
      keeps_agreement(right, u, v, [u[0]], [v[0]], 1)
      expansion.product_changes(f, old_f, g, old_g, n, 0, s.times(change), t.times(change))
      rational.distributes_right(f[0].times(t), g[0].times(s), change)
      rational.products_regroup(f[0], t, change)
      rational.products_regroup(g[0], s, change)
      rational.products_regroup(g[0], s.times(change), change)
    }
  } else {
    rational.has_identities(change)
    rational.has_identities(tree.series(old_u, old_v)[n])
  }
}

// Above order 0, the first change in the variables acts linearly.
pub proof fn changes_linearly(
  tree: Tree,
  u: [Rational],
  v: [Rational],
  old_u: [Rational],
  old_v: [Rational],
  n: Int,
  of_u: Rational,
  of_v: Rational,
) {
  require 1 <= n < u.size, u.size == v.size, u.size == old_u.size, u.size == old_v.size
  require agree_below(u, old_u, n), u[n] == old_u[n].plus(of_u)
  require agree_below(v, old_v, n), v[n] == old_v[n].plus(of_v)

  spec (s, t) = (tree.slope(u[0], v[0], true), tree.slope(u[0], v[0], false))
  claim tree.series(u, v)[n] == tree.series(old_u, old_v)[n].plus(s.times(of_u).plus(t.times(of_v)))

  one_variable_changes(tree, u, old_v, old_u, old_v, n, true, of_u)
  one_variable_changes(tree, u, v, u, old_v, n, false, of_v)
  rational.sums_regroup(tree.series(old_u, old_v)[n], s.times(of_u), t.times(of_v))
}
