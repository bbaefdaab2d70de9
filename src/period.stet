// The period, 2 pi / omega, in units of the linear oscillator's.
import ./cosines { Cosines }
import ./substitution

// Returns as many orders of the period as there are of omega.
pub fn from_omega(omega: [Cosines]) -> List<Cosines> {
  period = substitution.inverse(omega)
  if not period.all(each => each.is_steady()) { panic("the period doesn't change with time") }
  period
}
