// Refuses a network if rounding could be what fails its test or makes an outlier.
import ./agreement { is_outlier }
import ./fit { Fit }
import ./network { Network }
import ./normal_equations { NormalEquations }
import ./precision { Precision }
import ./refusal { Refusal }
import ./score { Check, Scores }
import ./unknowns { Unknowns }

// Rounding that's a smaller share than this of an uncertainty can't show in a printed score.
const min_blur = 0.005

// What's been found has to stand with each measurement's rounding added to its uncertainty.
pub fn rule_out(
  survey: Network,
  unknowns: Unknowns,
  settled: Fit,
  stated: Precision,
  scored: Scores,
) fails Refusal {
  claim if fails refusal {
    refusal is :lost_in_rounding(_) | :weak_points(_) | :vague_line(_, _, _)
  }

  if not scored.has_failed() and not scored.checks.any(check => is_flagged(check)) { return }

  // Rounding only stays in the residual of a measurement as far as others check it.
  errors = settled.equations.map(equation => equation.worst_rounding(survey.surface))
  blurs = List.filled_by(errors.size, index => {
    errors[index] / survey.measurements[index].sigma
      * max(stated.redundancies.shares[index], 0.0).sqrt()
  })

  finest = blurs.find_max_by(blur => blur) else panic("a network has measurements")
  if blurs[finest] < min_blur { return }

  if not is_borne_out(scored, lenient_scores(survey, unknowns, settled, errors)) {
    fail Refusal.lost_in_rounding(survey.measurements[finest])
  }
}

// Scores the same positions again, with these errors added to the uncertainties.
fn lenient_scores(survey: Network, unknowns: Unknowns, settled: Fit, errors: [F64]) -> Scores
    fails Refusal {
  var lenient = copy survey
  for index, edit measurement in lenient.measurements { measurement.sigma += errors[index] }
  NormalEquations { factors, weights, .. } = NormalEquations(lenient, unknowns, settled.equations)
  reweighted = Fit { ..settled, factors, weights }

  // That can make a needed measurement's firm check faint, which is no reason to doubt its score.
  score.with_every_check(
    lenient,
    unknowns,
    reweighted,
    precision.assess(lenient, unknowns, reweighted),
  )
}

fn is_flagged(check: Check?) -> Bool { check is some(own) and is_outlier(own.score) }

fn is_borne_out(found: Scores, lenient: Scores) -> Bool {
  for index, check in found.checks {
    if is_flagged(check) and not is_flagged(lenient.checks[index]) { return false }
  }

  lenient.has_failed() or not found.has_failed()
}
