// The order of a file's lines mustn't reach the fit.
import ./adjustment { adjust }
import ./angle
import ./ellipsoid { Position }
import ./hard_networks { Layout, Start, Trial, surveyed, surveyed_by_sets }
import ./network { Network }
import ./surveys { Site, shuffled_lines, survey_of }

// Returns exactly where each point is adjusted to, by name, or none if the network is refused.
fn outcome_of(survey: Network) -> Map<Text, Position>? {
  adjusted = adjust(survey) catch _ { return none }
  Map.of_pairs(
    List.filled_by(survey.points.size, at => (survey.points[at].name, adjusted.positions[at]))
  )
}

// Rounds that wander can magnify a difference in the last bit until it decides whether they settle.
// So nothing less than the very same positions shows that the order can't matter.
test "the order of the lines changes nothing in the fit, not even its rounding" (seed: u32) {
  trial = Trial {
    site: Site.all[Int(seed) % Site.all.size],
    layout: each(Layout.all),
    weights: :uneven,
    start: each(Start.good, Start.wild),
    seed,
  }

  var survey = if each(false, true) { surveyed_by_sets(trial).0 } else { surveyed(trial).0 }

  // The last is read again, a little differently.
  var again = survey.measurements[survey.measurements.size - 1]
  if again.value is :direction(degrees, set) {
    again.value = :direction(angle.turned(degrees, 1e-7), set)
  }

  survey.measurements.push(again)
  expect outcome_of(survey_of(shuffled_lines(survey, seed).join(";"))) == outcome_of(survey)
}
