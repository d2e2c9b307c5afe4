import ./helpers { chord, grs80 }
import ./surveys { Plan, simulated }

test "over many noisy surveys, the errors are as large as the report says" {
  var chi_square = 0.0, degrees = 0, errors = 0.0, scores = List<F64>(), failures = 0
  for seed in 0..400 {
    (survey, truth) =
      simulated(Plan { site: :date_line, seed: u32(seed), has_two_fixed: false }, 1.0)
    adjusted = adjust(survey)
    chi_square += adjusted.agreement.chi_square
    degrees += adjusted.agreement.degrees_of_freedom
    failures += Int(adjusted.agreement.verdict() is :failed)
    scores.extend(adjusted.scores.filter_map(score => score))
    reported = adjusted.uncertainties[3] else panic("the point is free")
    errors += (
      chord(grs80, adjusted.positions[3], truth[3]) / reported.north.hypot(reported.east)
    ).powi(2)
  }

  // Each tolerance is about three standard errors of its average.
  expect (chi_square / F64(degrees)).is_near(1.0, 0.05)
  expect (scores.sum(score => score * score) / F64(scores.size)).is_near(1.0, 0.05)
  expect (errors / 400.0).is_near(1.0, 0.18)
  expect failures <= 10
}

test "a blunder fails the test, and no measurement scores higher" (plan: Plan, pick: u8) {
  var survey = simulated(plan, 0.0).0
  index = 2 * (Int(pick) % (survey.measurements.size / 2))
  :distance(meters) = survey.measurements[index].value else panic("every other one is a distance")
  survey.measurements[index].value = :distance(meters + 1000.0 * survey.measurements[index].sigma)
  adjusted = adjust(survey)
  own = adjusted.scores[index] else {
    // On long lines, bearings are too coarse to check a distance that no other distance does.
    expect plan.site is not :town
    return
  }

  expect adjusted.agreement.verdict() == :failed
  expect adjusted.scores.filter_map(score => score).all(score => score.abs() <= own * 1.01)
}
