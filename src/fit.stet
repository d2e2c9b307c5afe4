// The weighted least squares fit, repeated until the positions settle (the Gauss-Newton method).
//
// A round solves for the sets' zeros too, but only keeps the positions. Each zero is fitted afresh
// wherever the points are, so it needs no rough value.
import ./angle { Bearing }
import ./descent { Attempt }
import ./ellipsoid { Ellipsoid, NorthEast, Position }
import ./equation { Equation }
import ./first_round
import ./geodesic
import ./network { Measurement, Network }
import ./normal_equations { NormalEquations }
import ./refusal { Refusal }
import ./sparse { Factors }
import ./unknowns { Unknowns }
import ./weighted
import ./zero { Estimate }

const max_rounds = 50
const extra_rounds = 3  // To settle in, after going straight to where those were leading.

// Slow rounds are only helped to their end if the unit error is under this. Any more is a blunder.
const max_slow_unit_error = 3.0

// How many times longer the fit may make a point's longest line than was given or measured.
const max_stretch = 10.0

// The largest move that counts as settled, in meters. It's about a tenth of the last digit that's
// reported, both of a length and of a latitude, which is the finer on a small ellipsoid.
pub fn settled_move(surface: Ellipsoid) -> F64 { min(1e-5, 2e-12 * surface.semi_major_axis) }

// The equations and the factors are those at the final positions.
pub data Fit {
  positions: List<Position>,
  equations: List<Equation>,
  factors: Factors<F64>,
  weights: List<F64>,  // For each point, the total weight of its measurements.
  rounds: Int,
  previous: ProofOnly<List<Position>>,  // The positions before the last round.
}

// There's a position for each point, and those of the fixed points are exactly as they were given.
pub spec fn keeps_fixed_points(survey: Network, positions: [Position]) -> Bool {
  positions.size == survey.points.size and every index, point in survey.points {
    if point.is_fixed { identical(positions[index], point.position) }
  }
}

// Each measurement has its own equation, worked out at these positions and not at earlier ones.
pub spec fn has_residuals(survey: Network, positions: [Position], equations: [Equation]) -> Bool {
  equations.size == survey.measurements.size and every index, measurement in survey.measurements {
    measurement.from < positions.size
      and measurement.to < positions.size
      and equations[index].is_for(
        survey.surface,
        measurement.value,
        positions[measurement.from],
        positions[measurement.to],
      )
  }
}

// The directions of one set are all read from the same zero.
pub spec fn shares_zeros(survey: Network, equations: [Equation]) -> Bool {
  equations.size == survey.measurements.size and every index, measurement in survey.measurements {
    every other_index, other in survey.measurements {
      if measurement.value is :direction(_, set)
          and other.value is :direction(_, other_set)
          and set == other_set {
        identical(equations[index].zero, equations[other_index].zero)
      }
    }
  }
}

// This is one of the network's measurements, and at these positions its geodesic fails in this way.
pub spec fn has_no_geodesic(
  survey: Network,
  positions: [Position],
  named: Measurement,
  failure: geodesic.Failure,
) -> Bool {
  if named.from >= positions.size or named.to >= positions.size { return false }
  _ = geodesic.between(survey.surface, positions[named.from], positions[named.to]) catch actual {
    return actual == failure
      and any measurement in survey.measurements { identical(measurement, named) }
  }

  false
}

// The same, at the positions that some round of the fit had reached.
pub spec fn met_no_geodesic(
  survey: Network,
  named: Measurement,
  failure: geodesic.Failure,
) -> Bool {
  any linearize(_, positions) failed _ {
    keeps_fixed_points(survey, positions) and has_no_geodesic(survey, positions, named, failure)
  }
}

// Each free point has moved by its own two shifts, and none by more than `limit` meters.
spec fn has_moved_within(
  survey: Network,
  unknowns: Unknowns,
  previous: [Position],
  shifts: [F64],
  positions: [Position],
  limit: F64,
) -> Bool {
  positions.size == previous.size and every point in 0..positions.size {
    has_point_moved_within(
      survey,
      unknowns.of_point(point),
      previous[point],
      shifts,
      positions[point],
      limit,
    )
  }
}

spec fn has_point_moved_within(
  survey: Network,
  numbers: (Size, Size)?,
  from: Position,
  shifts: [F64],
  to: Position,
  limit: F64,
) -> Bool {
  (north, east) = numbers else return identical(to, from)
  if north >= shifts.size or east >= shifts.size { return false }
  shift = NorthEast { north: shifts[north], east: shifts[east] }
  shift.size() <= limit
    and shift.north.is_finite()
    and shift.east.is_finite()
    and identical(to, survey.surface.moved(from, shift))
}

// The positions are what one whole round makes of `previous`, with no shaking or shortening, and
// that round moved no point by more than 0.01 mm, or by more than 2e-12 of the semi-major axis.
pub spec fn has_settled(
  survey: Network,
  unknowns: Unknowns,
  previous: [Position],
  positions: [Position],
) -> Bool {
  opaque

  equations = linearize(survey, previous) catch _ { return false }
  normal = NormalEquations(survey, unknowns, equations) catch _ { return false }
  shifts = normal.factors.solve(normal.right_side)
  limit = min(0.000_01, 2e-12 * survey.surface.semi_major_axis)
  has_moved_within(survey, unknowns, previous, shifts, positions, limit)
}

// Fits the network from its rough positions, or refuses to.
pub fn settle(survey: Network, unknowns: Unknowns) -> Fit fails Refusal {
  proved require unknowns.spares_fixed_points(survey)
  claim if succeeds { keeps_fixed_points(survey, result.positions) }
  claim if succeeds { has_residuals(survey, result.positions, result.equations) }
  claim if succeeds { shares_zeros(survey, result.equations) }
  claim if succeeds {
    has_settled(survey, unknowns, result.previous, result.positions)
  }

  claim if fails :no_geodesic(named, failure) { met_no_geodesic(survey, named, failure) }
  claim if geodesic.between failed _ { fails :no_geodesic(_, _) }
  claim if succeeds { result.weights.size == survey.points.size }

  // No positions are given without a look for better ones nearby, which found none.
  claim if succeeds {
    any descent.better_nearby(_, _, looked_at, _) returned better {
      better is none and identical(looked_at.positions, result.positions)
    }
  }

  // The uncertainties come from these factors, so they mustn't be those of an earlier round.
  claim if succeeds {
    identical(result.factors, NormalEquations(survey, unknowns, result.equations).factors)
  }

  rough = linearize(survey, survey.points.map(point => point.position))
  var progress = Progress(first_round.make(survey, unknowns, rough))
  loop {
    invariant progress.keeps_fixed_points(survey)

    progress.go_until_still(survey, unknowns)
    equations = linearize(survey, progress.positions)
    NormalEquations { factors, weights, .. } = NormalEquations(survey, unknowns, equations)
    misfit = descent.misfit_of(survey, equations)
    here = Attempt { positions: copy progress.positions, equations, misfit }

    // Rounds also stop on a ridge between better fits.
    if descent.better_nearby(survey, unknowns, here, factors) is some(better) {
      progress.jump_to(better)
      continue
    }

    strays = stray_points(survey, rough, here.equations)
    if not strays.is_empty() { fail Refusal.stray_points(strays) }
    return Fit {
      positions: progress.positions,
      equations: here.equations,
      factors,
      weights,
      rounds: progress.rounds,
      previous: progress.previous,
    }
  }
}

// Where the rounds have got to, and what they've passed that's worth going back to if they run out.
data Progress {
  positions: List<Position>,
  previous: ProofOnly<List<Position>>,  // The positions before the latest ordinary round.
  moved_most: Size = 0,                 // The point that moved most in that round.
  rounds: Int = 1,
  extended_limit: Int? = none,  // Replaces `max_rounds` once a slow fit has been helped.
  pause: Pause? = none,
  closest: Closest? = none,
}

// Where the rounds first all but stopped, and how many there had been.
data Pause { positions: List<Position>, rounds: Int }

// Where the rounds have fitted best so far.
data Closest { positions: List<Position>, misfit: F64 }

// The first round has been made, and led to these positions.
fn Progress.new(take positions: List<Position>) -> Progress {
  Progress { previous: proof_only(positions), positions }
}

spec fn Progress.keeps_fixed_points(self, survey: Network) -> Bool {
  keeps_fixed_points(survey, @positions)
    and (if @pause is some(paused) { keeps_fixed_points(survey, paused.positions) })
    and (if @closest is some(best) { keeps_fixed_points(survey, best.positions) })
}

// Makes rounds until one moves no point by more than counts as settled.
fn Progress.go_until_still(edit self, survey: Network, unknowns: Unknowns) fails Refusal {
  proved require unknowns.spares_fixed_points(survey), @keeps_fixed_points(survey)
  claim if succeeds { @keeps_fixed_points(survey) }
  claim if succeeds { has_settled(survey, unknowns, @previous, @positions) }
  claim if fails :no_geodesic(named, failure) { met_no_geodesic(survey, named, failure) }
  claim if geodesic.between failed _ { fails :no_geodesic(_, _) }

  loop {
    invariant @keeps_fixed_points(survey)

    // A failed geodesic or weak geometry is the refusal, even if the rounds have run out too.
    equations = linearize(survey, @positions)
    normal = NormalEquations(survey, unknowns, equations)
    if @rounds < (@extended_limit else max_rounds) {
      shifts = normal.factors.solve(normal.right_side)
      @remember(survey, unknowns, equations, shifts)
      @previous = proof_only(@positions)
      largest = move_points(survey, unknowns, shifts, edit @positions)
      @moved_most = largest.point
      @rounds += 1
      if largest.meters <= settled_move(survey.surface) { return }
    } else if not @go_back_to_ridge(survey, unknowns) and not @help_slow_fit(survey, unknowns) {
      fail Refusal.unsettled(@moved_most, max_rounds)
    }
  }
}

// Keeps the positions if they fit best so far, or are the first where the shifts are slight.
fn Progress.remember(
  edit self,
  survey: Network,
  unknowns: Unknowns,
  equations: [Equation],
  shifts: [F64],
) {
  misfit = descent.misfit_of(survey, equations)
  if misfit < (@closest?.misfit else F64.infinity()) {
    @closest = Closest { positions: @positions, misfit }
  }

  if @pause is none and is_slight(survey, unknowns, equations, shifts) {
    @pause = Pause { positions: @positions, rounds: @rounds }
  }
}

// Going straight downhill counts as one round.
fn Progress.jump_to(edit self, take positions: List<Position>) {
  @positions = positions
  @rounds += 1
}

// How long it takes to slide off a gentle ridge is down to the shake. So if the rounds paused on
// one, this goes straight down from there, and doesn't count those since. Returns whether it did.
fn Progress.go_back_to_ridge(edit self, survey: Network, unknowns: Unknowns) -> Bool fails Refusal {
  paused = @pause.take() else return false
  below = descent.below_ridge(survey, unknowns, paused.positions) else return false
  @rounds = paused.rounds
  @jump_to(below)
  true
}

// Whether slow rounds get there in time is down to the shake too. So if they've come near, this
// goes straight to where they were leading, but only once. Returns whether it did.
fn Progress.help_slow_fit(edit self, survey: Network, unknowns: Unknowns) -> Bool fails Refusal {
  if @extended_limit is not none { return false }
  near = @closest.take() else return false
  spare = survey.measurements.size - unknowns.count()
  if near.misfit >= max_slow_unit_error.powi(2) * F64(spare) { return false }

  bottom = descent.end_of_rounds(survey, unknowns, near.positions) else return false
  @extended_limit = @rounds + extra_rounds
  @jump_to(bottom)
  true
}

// Whether the shifts change every measurement by less than a shake does.
fn is_slight(survey: Network, unknowns: Unknowns, equations: [Equation], shifts: [F64]) -> Bool {
  for index, measurement in survey.measurements {
    row = weighted.row(unknowns, measurement, equations[index])
    if sparse.dot(row, shifts).abs() >= first_round.shake { return false }
  }

  true
}

// Bearings that nearly coincide meet again far round the globe, where they fit just as well. Only
// the rough positions tell the two answers apart, so this finds the points that have left theirs
// far behind, with no measured distance to account for it.
fn stray_points(survey: Network, rough: [Equation], settled: [Equation]) -> List<Size> {
  var expected = List.filled(survey.points.size, 0.0), found = List.filled(survey.points.size, 0.0)
  for index, measurement in survey.measurements {
    measured = if measurement.value is :distance(meters) { meters } else { 0.0 }
    for end in [measurement.from, measurement.to] {
      expected[end] = max(expected[end], max(rough[index].line.length, measured))
      found[end] = max(found[end], settled[index].line.length)
    }
  }

  var strays = List<Size>()
  for index, point in survey.points {
    if not point.is_fixed and found[index] > max_stretch * expected[index] { strays.push(index) }
  }

  strays
}

pub fn linearize(survey: Network, positions: [Position]) -> List<Equation> fails Refusal {
  claim if succeeds { has_residuals(survey, positions, result) }
  claim if succeeds { shares_zeros(survey, result) }
  claim if fails refusal {
    refusal is :no_geodesic(named, failure) and has_no_geodesic(survey, positions, named, failure)
  }

  var equations = List<Equation>()
  for measurement in survey.measurements {
    from = positions[measurement.from]
    to = positions[measurement.to]
    equations.push(Equation(survey.surface, measurement.value, from, to) catch failure {
      fail Refusal.no_geodesic(measurement, failure)
    })
  }

  zeros = best_zeros(survey, equations)
  for index, measurement in survey.measurements {
    if measurement.value is :direction(degrees, set) {
      equations[index] = equations[index].read_from(zeros[set], degrees)
    }
  }

  equations
}

// Returns the zero that fits each set best, given the lines of these equations.
fn best_zeros(survey: Network, equations: [Equation]) -> List<Bearing> {
  var estimates = List.filled(survey.sets.size, List<Estimate>())
  for index, measurement in survey.measurements {
    :direction(degrees, set) = measurement.value else continue
    estimates[set].push(Estimate {
      degrees: angle.turned(equations[index].line.start_bearing, -degrees),
      weight: measurement.sigma.powi(-2),
    })
  }

  estimates.map(of_set => zero.best(of_set))
}

pub data Move { point: Size, meters: F64 }

// Returns the largest of the moves.
pub fn move_points(
  survey: Network,
  unknowns: Unknowns,
  shifts: [F64],
  edit positions: [Position],
) -> Move fails Refusal {
  claim if succeeds {
    has_moved_within(survey, unknowns, old positions, shifts, positions, result.meters)
  }

  var largest = Move { point: 0, meters: 0.0 }
  for point in 0..positions.size {
    invariant not largest.meters.is_nan()
    invariant every later in point..positions.size {
      identical(positions[later], (old positions)[later])
    }

    invariant every done in 0..point {
      has_point_moved_within(
        survey,
        unknowns.of_point(done),
        (old positions)[done],
        shifts,
        positions[done],
        largest.meters,
      )
    }

    (north, east) = unknowns.of_point(point) else continue
    shift = NorthEast { north: shifts[north], east: shifts[east] }
    if not shift.size().is_finite() { fail Refusal.weak_points([point]) }
    positions[point] = survey.surface.moved(positions[point], shift)
    if shift.size() > largest.meters { largest = Move { point, meters: shift.size() } }
  }

  largest
}
