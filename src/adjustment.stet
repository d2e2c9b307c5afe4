// Adjusts a network, or refuses to.
import ./datum
import ./ellipsoid { Position }
import ./equation { Equation }
import ./fit
import ./network { Network }
import ./precision { Uncertainty }
import ./refusal { Refusal }
import ./rigidity
import ./unknowns { Unknowns }

// Only `adjust` can make one, so nothing can be reported about a network that was refused.
pub type Adjustment {
  pub readonly positions: List<Position>,          // One for each point.
  pub readonly uncertainties: List<Uncertainty?>,  // One for each point, but none if it's fixed.
  pub readonly equations: List<Equation>,          // One for each measurement.
  pub readonly rounds: Int,
}

pub fn adjust(survey: Network) -> Adjustment fails Refusal {
  loose = datum.loose_groups(survey)
  if not loose.is_empty() { fail Refusal.loose_groups(loose) }

  unknowns = Unknowns(survey)
  movable = rigidity.movable_points(survey, unknowns)
  if not movable.is_empty() { fail Refusal.movable_points(movable) }

  settled = fit.settle(survey, unknowns)
  stated = precision.assess(survey, unknowns, settled)
  Adjustment {
    positions: settled.positions,
    uncertainties: stated.points,
    equations: settled.equations,
    rounds: settled.rounds,
  }
}
