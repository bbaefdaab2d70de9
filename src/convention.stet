// What the amplitude A means. The same motion has different coefficients under each convention.

pub table Convention | measure: Str {
  initial            | "x at tau = 0"
  fundamental        | "the whole coefficient of cos(tau)"
  swing              | "half the difference between x at tau = 0 and at tau = pi"
}

pub fn Convention.meaning(self, is_about_point: Bool) -> Text {
  if not is_about_point { return "A is {@measure}" }
  if self is :initial { "eps A is x - x[0,0] at tau = 0" } else { "eps A is {@measure}" }
}

// Each convention makes A the sum of some harmonics' coefficients. This says which.
pub fn Convention.counts(self, harmonic: Size) -> Bool {
  match self {
    :initial => true
    :fundamental => harmonic == 1
    :swing => harmonic % 2 == 1
  }
}
