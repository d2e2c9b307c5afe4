// How precisely a fit places its points and zeros, going by the measurements' stated uncertainties.
import ./angle { Bearing, arcseconds_per_degree }
import ./ellipsoid { NorthEast }
import ./equation { Equation, toward }
import ./fit { Fit }
import ./geodesic { Geodesic }
import ./network { Measurement, Network }
import ./normal_equations { is_too_weak }
import ./redundancy { Redundancies }
import ./refusal { Refusal }
import ./sparse { Matrix }
import ./unknowns { Unknowns }
import ./weighted { Rows }

// One standard deviation, in meters.
pub data Uncertainty {
  north: F64,
  east: F64,

  // The error ellipse's semi-axes, and the bearing of the longer one, which is under 180.
  major: F64,
  minor: F64,
  major_bearing: F64,
}

// How a point scatters, by the stated uncertainties: its covariance as if every measurement were
// straight, and how far their curves take it on average.
pub type Scatter { north: F64, east: F64, cross: F64, bend: NorthEast }

// The same for a set's zero, in arcseconds.
pub type ZeroScatter { variance: F64, bend: F64 }

// What a bend's square counts for, beside a straight variance. A bend goes by the square of a
// normal error, whose mean square is 3, and so it grows by the factor once more than the rest does.
fn bend_weight(factor: F64) -> F64 { 3.0 * factor * factor }

// Returns the uncertainty that the point would have if every stated one were `factor` times as
// large.
pub fn Scatter.ellipse(self, factor: F64) -> Uncertainty {
  weight = bend_weight(factor)
  north = @north + weight * @bend.north * @bend.north
  east = @east + weight * @bend.east * @bend.east
  cross = @cross + weight * @bend.north * @bend.east
  major = (north + east) / 2.0 + ((north - east) / 2.0).hypot(cross)

  // This is `north * east - cross * cross`, without the terms that cancel, which can swamp the
  // rest.
  across_bend = @north * @bend.east.powi(2)
    + @east * @bend.north.powi(2)
    - 2.0 * @cross * @bend.north * @bend.east
  determinant = @north * @east - @cross * @cross + weight * across_bend
  Uncertainty {
    north: factor * north.sqrt(),
    east: factor * east.sqrt(),
    major: factor * major.sqrt(),
    minor: factor * (determinant / major).sqrt(),
    major_bearing: angle.bearing_from_radians((2.0 * cross).atan2(north - east)) / 2.0,
  }
}

// The same for a zero's standard deviation.
pub fn ZeroScatter.deviation(self, factor: F64) -> F64 {
  factor * (@variance + bend_weight(factor) * @bend * @bend).sqrt()
}

pub data Precision {
  scatters: List<Scatter?>,  // One for each point, but none if it's fixed.
  zeros: List<ZeroScatter>,
  redundancies: Redundancies,
}

// A line has to be this many times longer than the uncertainty of one end relative to the other.
// A shorter one could point anywhere, so the fit's straight-line approximation would mean nothing.
const min_length_ratio = 3.0

// Refuses a fit whose points are too weakly held, or whose lines are too vague, to be trusted.
pub fn assess(survey: Network, unknowns: Unknowns, settled: Fit) -> Precision fails Refusal {
  claim if fails refusal { refusal is :weak_points(_) | :vague_line(_, _, _) }
  claim if succeeds {
    result.scatters.size == settled.weights.size and every point, scatter in result.scatters {
      (scatter is none) == (unknowns.of_point(point) is none)
    }
  }

  covariance = sparse.partial_inverse(settled.factors)
  rows = Rows(survey, unknowns, settled.equations, :by_line)
  bends = bends_of(survey, unknowns, settled, rows, covariance)
  scatters =
    List.filled_by(settled.weights.size, point => scatter_of(unknowns, point, covariance, bends))
  refuse_weak_points(scatters, settled.weights)

  spreads = spreads_of(survey, unknowns, settled, covariance)
  refuse_vague_lines(survey, settled.equations, spreads)

  Precision {
    scatters,
    zeros: zero_scatters(survey, unknowns, settled.equations, covariance, bends),
    redundancies: Redundancies(survey, settled.equations, rows, covariance, spreads),
  }
}

fn scatter_of(unknowns: Unknowns, point: Size, covariance: Matrix<F64>, bends: [F64]) -> Scatter? {
  (north, east) = try unknowns.of_point(point)
  Scatter {
    north: covariance.get(north, north),
    east: covariance.get(east, east),
    cross: covariance.get(north, east),
    bend: unknowns.shift_of(point, bends),
  }
}

// Weakness can build up through a network without making any one pivot small.
fn refuse_weak_points(scatters: [Scatter?], weights: [F64]) fails Refusal {
  var weak = List<Size>()
  for point, scatter in scatters {
    stated = scatter?.ellipse(1.0) else continue
    if is_too_weak(1.0 / stated.major.powi(2), weights[point]) or stated.minor.is_nan() {
      weak.push(point)
    }
  }

  if not weak.is_empty() { fail Refusal.weak_points(weak) }
}

// A line's spread is the variance of one end relative to the other, along it plus across it.
fn spreads_of(
  survey: Network,
  unknowns: Unknowns,
  settled: Fit,
  covariance: Matrix<F64>,
) -> List<F64> {
  List.filled_by(survey.measurements.size, index => {
    (measurement, line) = (survey.measurements[index], settled.equations[index].line)
    [0.0, 90.0].sum(turn => relative_variance(covariance, unknowns, measurement, line, turn))
  })
}

fn refuse_vague_lines(survey: Network, equations: [Equation], spreads: [F64]) fails Refusal {
  for index, spread in spreads {
    length = equations[index].line.length
    if spread > (length / min_length_ratio).powi(2) {
      fail Refusal.vague_line(survey.measurements[index], spread.sqrt(), length)
    }
  }
}

fn zero_scatters(
  survey: Network,
  unknowns: Unknowns,
  equations: [Equation],
  covariance: Matrix<F64>,
  bends: [F64],
) -> List<ZeroScatter> {
  var zeros = List<ZeroScatter>()
  for set, directions in survey.directions_by_set() {
    first = directions[0]
    row = zero_row(unknowns, set, survey.measurements[first], equations[first])
    zeros.push(ZeroScatter { variance: covariance.square_of(row), bend: sparse.dot(row, bends) })
  }

  zeros
}

// How far a set's zero turns with each unknown, given any one of its directions.
fn zero_row(
  unknowns: Unknowns,
  set: Size,
  direction: Measurement,
  equation: Equation,
) -> List<(Size, F64)> {
  own: List<(Size, F64)> = [(unknowns.of_set(set), 1.0)]
  if not unknowns.is_idle(direction) { return own }
  (from, to) = (equation.from_slope, equation.to_slope)
  own + unknowns.row(direction, (from.north, from.east), (to.north, to.east))
}

// The covariance treats each measurement as a straight line, but a distance holds a point on an
// arc, which curves out of a long, thin ellipse. This returns how far that takes each unknown, on
// average. It's the second-order term in Box, "Bias in nonlinear estimation" (1971).
fn bends_of(
  survey: Network,
  unknowns: Unknowns,
  settled: Fit,
  rows: Rows,
  covariance: Matrix<F64>,
) -> List<F64> {
  excesses = List.filled_by(survey.measurements.size, index => {
    mean_excess(covariance, unknowns, survey.measurements[index], settled.equations[index].line)
  })

  settled.factors.solve(rows.pull(excesses))
}

// How much more the computed value grows than its slopes say, on average, as the line's ends wander
// within their uncertainties. It's in meters or arcseconds, and takes the ground to be flat.
fn mean_excess(
  covariance: Matrix<F64>,
  unknowns: Unknowns,
  measurement: Measurement,
  line: Geodesic,
) -> F64 {
  match measurement.value {
    :distance(_) =>
      relative_variance(covariance, unknowns, measurement, line, 90.0) / (2.0 * line.length)
    :bearing(_) | :direction(_, _) => {
      // The two diagonals' variances differ by twice the covariance of along and across.
      left = relative_variance(covariance, unknowns, measurement, line, -45.0)
      right = relative_variance(covariance, unknowns, measurement, line, 45.0)
      ((left - right) / (2.0 * line.length.powi(2))).to_degrees() * arcseconds_per_degree
    }
  }
}

// The variance of one end of a line relative to the other, at `turn` degrees clockwise of the line.
fn relative_variance(
  covariance: Matrix<F64>,
  unknowns: Unknowns,
  measurement: Measurement,
  line: Geodesic,
  turn: F64,
) -> F64 {
  from = toward(line.start_bearing + turn, -1.0)
  to = toward(line.end_bearing + turn, 1.0)
  covariance.square_of(unknowns.row(measurement, (from.north, from.east), (to.north, to.east)))
}
