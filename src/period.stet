// The period, 2 pi / omega, in units of the linear oscillator's.
import ./cosines { Cosines, Point }
import ./exactness
import ./expansion
import ./substitution

// Returns as many orders of the period as there are of omega.
pub fn period_from(omega: [Cosines]) -> List<Cosines> {
  claim every at: Point { exactness.is_period(result, omega, at) } by {
    expansion.inverse_cancels(exactness.values(omega, at))
  }

  period = substitution.inverse(omega)
  if not period.all(each => each.is_steady()) { panic("the period doesn't change with time") }
  period
}
