import random
import ./adjustment { adjust }
import ./surveys { Plan, Site, has_defect, shuffled_lines, simulated, survey_of, without }

// Whether the network would have a datum defect without one of its lines.
fn is_defective_without(lines: [Text], index: Size) -> Bool {
  has_defect(survey_of(without(lines, index).join(";")))
}

// Returns the lines of a survey that's thinned out until it has only so many measurements to spare.
// A few of them are far more precise than the rest.
fn thinned(plan: Plan, noise: F64, spare: Int) -> List<Text> {
  var survey = simulated(plan, noise).0, rng = random.new(plan.seed)
  for edit measurement in survey.measurements {
    if rng.chance(0.2) { measurement.sigma /= 100.0 }
  }

  var lines = shuffled_lines(survey, plan.seed)
  for index in reverse 0..lines.size {
    left = survey_of(lines.join(";"))
    if left.measurements.size - Unknowns(left).count() <= spare { break }
    if lines[index].starts_with("point") or is_defective_without(lines, index) { continue }
    lines = without(lines, index)
  }

  lines
}

// What the rule makes of a measurement. A `needed` one has a faint check that doesn't count.
type Standing = unchecked | needed | faint | firm

// Compares an adjustment with a model that leaves out each line in turn. Returns the kind and the
// standing of each measurement that would be an outlier if it were scored.
fn expect_judged_by_rule(lines: [Text]) -> List<(Text, Standing)> {
  survey = survey_of(lines.join(";"))
  adjusted = adjust(survey) catch _ { return [] }
  unknowns = Unknowns(survey)
  settled = fit.settle(survey, unknowns)
  least = precision.assess(survey, unknowns, settled).redundancies.least
  gaps = remaining_gaps(survey, unknowns, settled)

  var counted = List<F64>(), suspects = List<(Text, Standing)>()
  for index, share in redundancy.exact_shares(survey, unknowns, settled.equations) {
    measurement = survey.measurements[index]
    standing: Standing = if share >= 0.001 {
      :firm
    } else if share < least {
      :unchecked
    } else if is_defective_without(lines, measurement.line_number - 1) {
      :needed
    } else {
      :faint
    }

    score = gaps[index] / share.sqrt()
    if score.abs() > 3.3 { suspects.push((measurement.value.kind(), standing)) }
    if standing is :unchecked | :needed {
      expect adjusted.scores[index] is none and adjusted.worst != index
      continue
    }

    counted.push(score.abs())
    if standing is :firm or score.abs() > 3.3 {
      expect adjusted.scores[index] is some(shown) and shown.is_near(score, 0.002)
    }
  }

  if adjusted.agreement.verdict() is :failed {
    named = adjusted.worst else panic("something is checked")
    expect adjusted.scores[named] is some(shown)
      and counted.all(score => score < shown.abs() + 0.014)
  }

  suspects
}

test "a faint check counts just where the network could do without the line" (plan: Plan) {
  _ = expect_judged_by_rule(thinned(plan, each(1.0, 10.0), each(1, 3)))
}

test "for every kind of measurement, a faint check counts just where its line isn't needed" {
  var met = Set<(Text, Standing)>()
  for seed in 0..200 {
    site = Site.all[seed % Site.all.size]
    plan = Plan { site, seed: u32(seed), has_two_fixed: seed % 3 == 0, has_sets: true }
    met.extend(expect_judged_by_rule(thinned(plan, 10.0, 2)))
  }

  for kind in ["distance", "bearing", "direction"] {
    expect met.has((kind, :needed)) and met.has((kind, :faint)) and met.has((kind, :firm))
  }
}
