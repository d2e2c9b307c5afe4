// Fits whose rounds swing about the answer, and may not close in on it in time.
import ./adjustment { adjust }
import ./dense_model { expect_best }
import ./helpers { spread }
import ./network { Network }
import ./surveys { survey_of }

// The looser the bearings, the less each swing about the answer falls short of the one before. Up
// to about 1,835 arcseconds they'd die away in the end.
fn swinging(seconds: F64) -> Network {
  survey_of(
    "point A 52 1 fixed; point B 52 1.0017466852 fixed; point P 52 1.00104"
      + "; bearing P B 90.45 {seconds}; bearing A P 89.31 {seconds}"
      + "; distance A P 71.6451 0.002; distance P B 48.3113 0.002"
  )
}

test "a sound fit isn't refused for closing in slowly" (fraction: u16) {
  survey = swinging(spread(fraction, 1500.0, 1825.0))
  expect_best(survey, adjust(survey))
}

test "a fit whose swings would never die away is refused" (fraction: u16) {
  expect adjust(swinging(spread(fraction, 1850.0, 3000.0))) fails :unsettled(2, 50)
}
