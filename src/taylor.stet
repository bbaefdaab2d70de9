// Expands a force about a point, as one would by hand: it puts x = C + eps y, and collects the
// powers of eps.
import ./expression { Expression }
import ./fraction { Fraction, whole }
import ./polynomial { Monomial, Polynomial }

// A divisor is 0 at x = C with eps = 0. `offset` is where it begins in the equation.
pub data ZeroDivisor { offset: Size }

// Item n is the coefficient of eps^n. It's a polynomial whose variable x stands for y, and its
// degree is at most n.
type Series = List<Polynomial>

fn single(value: Fraction, size: Size) -> Series {
  List.filled_by(size, n => if n == 0 { polynomial.constant(value) } else { polynomial.zero() })
}

// These keep as many orders as `a` has.
fn add(a: Series, b: Series) -> Series { List.filled_by(a.size, n => a[n].add(b[n])) }

fn product(a: Series, b: Series) -> Series {
  List.filled_by(a.size, n => {
    var sum = polynomial.zero()
    for i in 0..=n { sum = sum.add(a[i].mul(b[n - i])) }
    sum
  })
}

fn power(base: Series, exponent: u32) -> Series {
  if exponent == 0 { return single(whole(1), base.size) }
  root = power(base, exponent / 2)
  square = product(root, root)
  if exponent % 2 == 0 { square } else { product(square, base) }
}

// Returns none if the series is 0 where eps is.
fn inverse(divisor: Series) -> Series? {
  first = divisor[0].coefficient(Monomial {})
  if first.is_zero() { return none }
  var series: Series = [polynomial.constant(first.inverse())]
  for n in 1..divisor.size {
    var sum = polynomial.zero()
    for i in 1..=n { sum = sum.add(divisor[i].mul(series[n - i])) }
    series.push(sum.scale(first.inverse().neg()))
  }

  series
}

fn shifted(value: Polynomial, x: Series) -> Series {
  var sum = single(whole(0), x.size)
  for monomial, coefficient in value.terms {
    if monomial.acceleration > 0 or monomial.eps >= x.size { continue }
    delay = List.filled(monomial.eps, polynomial.zero())
    sum = add(sum, delay + power(x, monomial.x).map(part => part.scale(coefficient)))
  }

  sum
}

fn substituted(value: Expression, x: Series) -> Series {
  match value {
    :expanded(terms) => shifted(terms, x)
    :sum(terms) => {
      var sum = single(whole(0), x.size)
      for term in terms { sum = add(sum, substituted(term, x)) }
      sum
    }
    :product(factors) => {
      var series = single(whole(1), x.size)
      for factor in factors { series = product(series, substituted(factor, x)) }
      series
    }
    :power(base, exponent) => power(substituted(base, x), exponent)
    :inverse(divisor, offset) => inverse(substituted(divisor, x)) else fail ZeroDivisor { offset }
  }
}

// Returns the series of `value` through eps^order, with 0 in place of x''.
pub fn expand(value: Expression, center: Fraction, order: Size) -> List<Polynomial> {
  var x = single(center, order + 1)
  if order > 0 { x[1] = polynomial.term(whole(1), Monomial { x: 1 }) }
  substituted(value, x) catch polynomial.ExponentTooLarge {} {
    panic("a degree is at most the order")
  }
}
