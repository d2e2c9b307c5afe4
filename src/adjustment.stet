// Adjusts a network, or refuses to.
import ./agreement { Agreement }
import ./angle { Bearing }
import ./datum
import ./ellipsoid { Position }
import ./equation { Equation }
import ./fit
import ./geodesic
import ./network { Network }
import ./precision { Scatter, ZeroScatter }
import ./refusal { Refusal }
import ./rigidity
import ./rounding
import ./score
import ./unknowns { Unknowns }

// The true bearing of a set's zero, and how uncertain it is.
pub data Zero { bearing: Bearing, scatter: ZeroScatter }

// Only `adjust` can make one, so nothing can be reported about a network that was refused.
// The scatters go by the stated uncertainties. It's the report that gives them a factor.
pub type Adjustment {
  pub readonly positions: List<Position>,  // One for each point.
  pub readonly scatters: List<Scatter?>,   // One for each point, but none if it's fixed.
  pub readonly zeros: List<Zero>,          // One for each set.
  pub readonly equations: List<Equation>,  // One for each measurement.
  // Each measurement's standardized residual, unless it's unchecked.
  pub readonly scores: List<F64?>,
  pub readonly worst: Size?,  // The measurement that fits worst, if any is checked.
  pub readonly agreement: Agreement,
  pub readonly rounds: Int,
  pub readonly previous: ProofOnly<List<Position>>,  // The positions before the last round.
}

// Each set has one zero, and the residuals of all its directions are taken from that one.
spec fn are_read_from(survey: Network, equations: [Equation], zeros: [Zero]) -> Bool {
  zeros.size == survey.sets.size
    and equations.size == survey.measurements.size
    and every index, measurement in survey.measurements {
      if measurement.value is :direction(_, set) {
        set < zeros.size and identical(equations[index].zero, zeros[set].bearing)
      }
    }
}

pub fn adjust(survey: Network) -> Adjustment fails Refusal {
  claim if succeeds { fit.keeps_fixed_points(survey, result.positions) }
  claim if succeeds {
    fit.has_residuals(survey, result.positions, result.equations)
  }

  claim if succeeds {
    fit.has_settled(survey, Unknowns(survey), result.previous, result.positions)
  }

  // Only a point that's held fixed goes without an uncertainty, and so is printed as fixed.
  claim if succeeds {
    result.scatters.size == survey.points.size
      and every index, point in survey.points { (result.scatters[index] is none) == point.is_fixed }
  }

  claim if succeeds { are_read_from(survey, result.equations, result.zeros) }

  // The scores and the worst fit are the ones that were judged, whose own claims say what they are.
  claim if succeeds {
    any score.judge(_, _, _, _, _) returned scored {
      identical(result.agreement, scored.agreement)
        and identical(result.scores, scored.shown())
        and result.worst == scored.worst()
    }
  }

  // A measurement that the network was found to need is only scored or named if its check is firm.
  claim if succeeds {
    any rigidity.assess(checked, _) returned found {
      identical(checked, survey) and any score.judge(_, _, _, _, _) returned scored {
        every index, shown in result.scores {
          if found.is_needed.get(index) == true and (shown is not none or result.worst == index) {
            scored.checks.get(index) is some(some(check)) and not check.is_faint
          }
        }
      }
    }
  }

  // A network that lacks a fixed point, or has only one and no bearing or no distance, is refused
  // for that reason.
  claim if datum.can_slide(survey) {
    fails :loose_groups(groups) and groups.size > 0 and groups[0].can_slide()
  }

  claim if datum.can_turn(survey) {
    fails :loose_groups(groups) and groups.size > 0 and groups[0].can_turn()
  }

  claim if datum.can_scale(survey) {
    fails :loose_groups(groups) and groups.size > 0 and groups[0].can_scale()
  }

  // If a geodesic fails, that's the refusal, and the pair that it names is one that failed.
  claim if geodesic.between failed _ { fails :no_geodesic(_, _) }
  claim if fails :no_geodesic(named, failure) { fit.met_no_geodesic(survey, named, failure) }

  // No failed geodesic is passed over, and no datum defect that's found.
  claim if succeeds { geodesic.between never failed }
  claim if succeeds {
    any datum.loose_groups(checked) returned groups {
      identical(checked, survey) and groups.is_empty()
    }
  }

  claim if succeeds {
    any rigidity.assess(checked, _) returned found {
      identical(checked, survey) and found.movable.is_empty()
    }
  }

  loose = datum.loose_groups(survey)
  if not loose.is_empty() { fail Refusal.loose_groups(loose) }

  unknowns = Unknowns(survey)
  frame = rigidity.assess(survey, unknowns)
  if not frame.movable.is_empty() { fail Refusal.movable_points(frame.movable) }

  settled = fit.settle(survey, unknowns)
  prove identical(unknowns, Unknowns(survey))
  prove fit.has_settled(survey, Unknowns(survey), settled.previous, settled.positions)

  stated = precision.assess(survey, unknowns, settled)
  scored = score.judge(survey, unknowns, settled, stated, frame.is_needed)
  rounding.rule_out(survey, unknowns, settled, stated, scored)
  Adjustment {
    positions: settled.positions,
    scatters: stated.scatters,
    zeros: zeros_of(survey, settled.equations, stated.zeros),
    equations: settled.equations,
    scores: scored.shown(),
    worst: scored.worst(),
    agreement: scored.agreement,
    rounds: settled.rounds,
    previous: settled.previous,
  }
}

// Pairs the zero that each set's equations are read from with its scatter.
fn zeros_of(survey: Network, equations: [Equation], scatters: [ZeroScatter]) -> List<Zero> {
  claim if fit.shares_zeros(survey, equations) { are_read_from(survey, equations, result) }

  var zeros = List.filled_by(survey.sets.size, set => Zero { bearing: 0.0, scatter: scatters[set] })
  for index, measurement in survey.measurements {
    if measurement.value is :direction(_, set) { zeros[set].bearing = equations[index].zero }
  }

  zeros
}
