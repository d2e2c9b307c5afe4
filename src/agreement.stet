// Whether the measurements agree with each other as well as their stated uncertainties say.

// Sound measurements fail the chi-square test once in 100 networks.
const significance = 0.01

// A sound measurement's standardized residual is beyond this once in 1000.
const outlier_score = 3.29

pub data Agreement {
  degrees_of_freedom: Size,
  chi_square: F64,  // The sum of the squared residuals, each in units of its uncertainty.
}

pub type Verdict = untested | passed | failed

pub fn Agreement.verdict(self) -> Verdict {
  if @degrees_of_freedom == 0 { return :untested }
  if chi_square_tail(@chi_square, @degrees_of_freedom) >= significance { :passed } else { :failed }
}

// How large the residuals are, compared with what the stated uncertainties predict.
pub fn Agreement.unit_error(self) -> F64 {
  require @degrees_of_freedom > 0

  (@chi_square / F64(@degrees_of_freedom)).sqrt()
}

// How many times as large as stated to take the measurements' uncertainties, for those of the
// points and zeros. A lucky fit never makes them smaller.
pub fn Agreement.enlargement(self, is_a_posteriori: Bool = false) -> F64 {
  claim if @verdict() is :failed { identical(result, @unit_error()) } else { result >= 1.0 }
  claim if @verdict() is :passed and is_a_posteriori {
    if @unit_error() >= 1.0 { result == @unit_error() } else { result == 1.0 }
  }

  claim if @degrees_of_freedom == 0 or (@verdict() is :passed and not is_a_posteriori) {
    result == 1.0
  }

  match @verdict() {
    :failed => @unit_error()
    :passed if is_a_posteriori and @unit_error() > 1.0 => @unit_error()
    :passed | :untested => 1.0
  }
}

pub fn is_outlier(score: F64) -> Bool { score.abs() > outlier_score }

// Returns the chance of a chi-square at least this large. For whole degrees of freedom that's a
// finite sum (Abramowitz and Stegun, 26.4.4 and 26.4.5). Logarithms keep its terms from
// overflowing.
fn chi_square_tail(chi_square: F64, degrees_of_freedom: Size) -> F64 {
  half = chi_square / 2.0
  if half == 0.0 { return 1.0 }

  odd = degrees_of_freedom % 2
  var chance = if odd == 1 { half.sqrt().erfc() } else { 0.0 }
  for term in 0..degrees_of_freedom / 2 {
    power = F64(term) + F64(odd) / 2.0
    chance += (power * half.ln() - half - (power + 1.0).ln_gamma()).exp()
  }

  chance
}
