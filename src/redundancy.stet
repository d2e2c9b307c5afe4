// A measurement's redundancy is the share of its own error that shows in its residual, from 0 to 1.
// It says how well the others check it.
import ./equation { Equation }
import ./network { Network }
import ./scalar { Scalar, Wide }
import ./sparse { Matrix }
import ./unknowns { Unknowns }
import ./weighted { Rows }

// A residual that shows less than this share of its measurement's error is lost in rounding.
const min_redundancy = 1e-14

// How many roundings to allow for, as the normal matrix is added up, factored and inverted. It's a
// margin and not a proved bound: of 16,000 trial networks, none needed more than 2.5.
const roundings = 16.0

pub data Redundancies {
  shares: List<F64>,  // One for each measurement.
  doubt: F64,         // About the most that rounding has changed any of them.
  least: F64,         // Any less can't be told from none, however well it's worked out.
}

// `spreads` has, for each measurement, the variance of one end of its line relative to the other.
pub fn Redundancies.new(
  survey: Network,
  equations: [Equation],
  rows: Rows,
  covariance: Matrix<F64>,
  spreads: [F64],
) -> Redundancies {
  var shares = List.filled(equations.size, 0.0)
  rows.each_row((index, row) => { shares[index] = 1.0 - covariance.square_of(row) })
  doubt = roundings * F64.epsilon() * magnification(rows, covariance)

  // Rounding also turns each line a little. A distance there and back then seems to be two that
  // cross, and so to check whatever holds their line from turning. That false check is `wobble`
  // times as strong as their check of each other, and can't be stronger than it.
  var least = min_redundancy
  for index, equation in equations {
    error = equation.rounding(survey.surface) / survey.measurements[index].sigma
    wobble = spreads[index] * (error / equation.line.length).powi(2)
    least = max(least, (shares[index] - doubt) * min(wobble, 1.0))
  }

  Redundancies { shares, doubt, least }
}

// About the most that inverting the normal matrix magnifies its rounding. This adds up each
// unknown's variance times its weight, which is 1 for an unknown that's held as well as it would be
// if all the others were known, and more the weaker it is.
fn magnification(rows: Rows, covariance: Matrix<F64>) -> F64 {
  var total = 0.0
  rows.each_row((_, row) => {
    total += row.sum(((unknown, slope)) => slope * slope * covariance.get(unknown, unknown))
  })

  total
}

// A small redundancy is 1 less nearly 1, which leaves few of a float's digits. This works them all
// out again with twice as many, which takes several times as long.
pub fn exact_shares(survey: Network, unknowns: Unknowns, equations: [Equation]) -> List<F64> {
  rows = List.filled_by(equations.size, index => {
    weighted.row(unknowns, survey.measurements[index], equations[index])
      .map(((unknown, slope)) => (unknown, Wide { high: slope }))
  })

  var matrix = Matrix<Wide>.zeros(unknowns.pattern)
  for row in rows { matrix.add_square(row) }

  // The fit has found that no pivot is lost.
  covariance = sparse.partial_inverse(matrix.factor((_, _) => false))
  rows.map(row => Wide { high: 1.0 }.minus(covariance.square_of(row)).high)
}
