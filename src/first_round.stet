// The fit's first round, which gets it away from rough positions that it could stick at.
//
// Those can be balanced between two better fits, as a point on the line between two others is if
// its distances are too long. No round would move them, so this one shakes the measurements a
// little, and the rest then usually lead away from the ridge. It never counts as settled.
import random
import ./descent
import ./ellipsoid { Position }
import ./equation { Equation }
import ./fit
import ./geodesic
import ./network { Network }
import ./normal_equations { NormalEquations }
import ./refusal { Refusal }
import ./unknowns { Unknowns }

pub const shake = 0.01  // The least, as a share of each measurement's uncertainty.

// A round that moves a point this many times further than any measurement is out has flung it.
const max_leverage = 10.0

// Returns the positions after the round. `rough` has the equations at the rough positions.
pub fn make(survey: Network, unknowns: Unknowns, rough: [Equation]) -> List<Position>
    fails Refusal {
  proved require unknowns.spares_fixed_points(survey)
  claim if succeeds { fit.keeps_fixed_points(survey, result) }
  claim if fails :no_geodesic(named, failure) { fit.met_no_geodesic(survey, named, failure) }
  claim if geodesic.between failed _ { fails :no_geodesic(_, _) }

  var positions = survey.points.map(point => point.position)
  var round = shaken_round(survey, unknowns, rough)

  // Lines that only coincide at the rough positions say nothing about the network. If they still do
  // where it fits, it really is thin, and is judged from where it was given.
  if round.is_in_line(survey, unknowns, rough)
      and descent.off_line(survey, unknowns, positions) is some(aside) {
    from_there = shaken_round(survey, unknowns, aside.equations)
    if not from_there.is_in_line(survey, unknowns, aside.equations) {
      positions = aside.positions
      round = from_there
    }
  }

  match round {
    :shifts(shifts) => _ = fit.move_points(survey, unknowns, shifts, edit positions)
    :refused(refusal) => fail refusal
  }

  positions
}

type Round = shifts(List<F64>) | refused(Refusal)

fn shaken_round(survey: Network, unknowns: Unknowns, unshaken: [Equation]) -> Round {
  var equations = copy unshaken, rng = random.new(1)
  for index in unknowns.order {
    // A shake near 0 would start so slow a slide off the ridge that it would pass for settling.
    size = shake * survey.measurements[index].sigma * (1.0 + rng.float())
    equations[index].residual += if rng.chance(0.5) { size } else { -size }
  }

  normal = NormalEquations(survey, unknowns, equations) catch refusal { return :refused(refusal) }
  :shifts(normal.factors.solve(normal.right_side))
}

// Whether the round can't be made, or would fling a point away, as it does where a point's lines
// all but coincide.
fn Round.is_in_line(self, survey: Network, unknowns: Unknowns, equations: [Equation]) -> Bool {
  :shifts(shifts) = self else return true

  // Both are shares of a line's length.
  var change = 0.0, gap = 0.0
  for index, measurement in survey.measurements {
    Equation { line, residual, to_slope, .. } = equations[index]
    move =
      unknowns.shift_of(measurement.to, shifts).minus(unknowns.shift_of(measurement.from, shifts))
    change = max(change, move.size() / line.length)
    gap = max(gap, residual.abs() / to_slope.size() / line.length)
  }

  change > max(1.0, max_leverage * gap)
}
