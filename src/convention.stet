// What the amplitude A means. The same motion has different coefficients under each convention.

pub table Convention | meaning: Str {
  initial            | "A is x at tau = 0"
  fundamental        | "A is the whole coefficient of cos(tau)"
  swing              | "A is half the difference between x at tau = 0 and at tau = pi"
}

// Each convention makes A the sum of some harmonics' coefficients. This says which.
pub fn Convention.counts(self, harmonic: Size) -> Bool {
  match self {
    :initial => true
    :fundamental => harmonic == 1
    :swing => harmonic % 2 == 1
  }
}
