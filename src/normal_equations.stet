// The normal equations of one round, factored, or a refusal if they're too weak to solve.
import ./equation { Equation }
import ./network { Network }
import ./refusal { Refusal }
import ./sparse { Factors }
import ./unknowns { Unknowns }
import ./weighted { Rows }

// Whether a point is held so much more weakly in some direction than its own measurements' total
// weight that fewer than about four digits of the answer would survive rounding. NaN is too weak.
pub fn is_too_weak(stiffness: F64, weight: F64) -> Bool { not (stiffness * 1e12 > weight) }

pub data NormalEquations {
  factors: Factors<F64>,
  right_side: List<F64>,
  weights: List<F64>,  // For each point, the total weight of its measurements.
}

pub fn NormalEquations.new(
  survey: Network,
  unknowns: Unknowns,
  equations: [Equation],
) -> NormalEquations fails Refusal {
  rows = Rows(survey, unknowns, equations, :by_name)
  right_side = rows.pull(equations.map(equation => equation.residual))

  // A point's weight covers both of its unknowns, so that it doesn't matter which way a weakness
  // runs.
  var weights = List.filled(survey.points.size, 0.0)
  var set_weights = List.filled(survey.sets.size, 0.0)
  rows.each_row((_, slopes) => {
    for (unknown, slope) in slopes {
      match unknowns.owner(unknown) {
        :point(point) => weights[point] += slope * slope
        :set(set) => set_weights[set] += slope * slope
      }
    }
  })

  factors = rows.matrix().factor((unknown, pivot) => match unknowns.owner(unknown) {
    :point(point) => is_too_weak(pivot, weights[point])
    :set(set) => is_too_weak(pivot, set_weights[set])
  })

  if not factors.lost.is_empty() {
    fail Refusal.weak_points(weak_points(survey, unknowns, factors))
  }

  NormalEquations { factors, right_side, weights }
}

// Returns the points of the lost unknowns. A zero is only lost because some of its set's points can
// move with it, so it stands for the one that moves most.
fn weak_points(survey: Network, unknowns: Unknowns, factors: Factors<F64>) -> List<Size> {
  motion = factors.null_vector(factors.lost.map(lost => F64(Int(unknowns.owner(lost) is :set(_)))))
  directions = survey.directions_by_set()
  unknowns.points_of(factors.lost.map(lost => {
    :set(set) = unknowns.owner(lost) else return lost
    ends =
      directions[set].flat_map(index => unknowns.row(survey.measurements[index], (0, 0), (0, 0)))
    ends.map(((unknown, _)) => unknown).max_by(unknown => motion[unknown].abs())
      else panic("fixed points hold a zero")
  }))
}
