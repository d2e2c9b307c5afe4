// Goes downhill to the bottom of a hollow in the misfit, which is chi-square.
//
// The fit's own rounds take each measurement as straight, so a ridge looks like a hollow to them.
// This is Newton's method, which allows for the curves, and so can tell the two apart.
import random
import ./angle { arcseconds_per_degree }
import ./curvature { Curvature }
import ./ellipsoid { Ellipsoid, Position }
import ./equation { Equation }
import ./fit
import ./geodesic
import ./network { Network }
import ./refusal { Refusal }
import ./sparse { Factors, Matrix }
import ./unknowns { Unknowns }
import ./weighted { Rows }

const max_steps = 100

// No step changes a line by more than this share of its length, so that it stays in its own hollow.
const max_change = 0.25

// Slow rounds can settle short of the bottom. Up to this many settled moves short is near enough.
const max_shortfall = 100.0

const max_tied_rounds = 30
const loosest_tie = 1e-11  // About as weak as any hold that the fit accepts.

// Positions for all the points, and how well they fit.
pub data Attempt { positions: List<Position>, equations: List<Equation>, misfit: F64 }

pub fn Attempt.new(survey: Network, take positions: List<Position>) -> Attempt fails Refusal {
  equations = fit.linearize(survey, positions)
  Attempt { positions, misfit: misfit_of(survey, equations), equations }
}

fn Attempt.residuals(self) -> List<F64> { @equations.map(equation => equation.residual) }

pub fn misfit_of(survey: Network, equations: [Equation]) -> F64 {
  var misfit = 0.0
  for index, measurement in survey.measurements {
    misfit += (equations[index].residual / measurement.sigma).powi(2)
  }

  misfit
}

// The unknowns are the network's own, and its fixed points are where they were given.
spec fn is_valid(survey: Network, unknowns: Unknowns, positions: [Position]) -> Bool {
  unknowns.spares_fixed_points(survey) and fit.keeps_fixed_points(survey, positions)
}

// Returns positions that fit better, unless `here`, where the rounds have settled, is the bottom of
// a hollow. `normal` has the factors of its normal equations.
pub fn better_nearby(
  survey: Network,
  unknowns: Unknowns,
  here: Attempt,
  normal: Factors<F64>,
) -> List<Position>? fails Refusal {
  claim if succeeds and is_valid(survey, unknowns, here.positions) {
    if result is some(better) { fit.keeps_fixed_points(survey, better) }
  }

  claim if fails :no_geodesic(named, failure) and is_valid(survey, unknowns, here.positions) {
    fit.met_no_geodesic(survey, named, failure)
  }

  claim if geodesic.between failed _ { fails :no_geodesic(_, _) }

  terrain = Terrain(survey, unknowns, here, normal)
  limit = max_shortfall * fit.settled_move(survey.surface)
  if terrain.is_hollow() and unknowns.largest_move(terrain.step) <= limit { return none }

  // A hollow below a ridge is better, even if rounding elsewhere in the network hides the gain.
  Descent { lowest, is_at_bottom } = descend(survey, unknowns, here)
  has_left_ridge = is_at_bottom and not terrain.is_hollow()
  if has_left_ridge or lowest.misfit < here.misfit - terrain.noise {
    lowest.positions
  } else {
    none
  }
}

// Returns positions that fit better, but only if these are on a ridge.
pub fn below_ridge(survey: Network, unknowns: Unknowns, positions: [Position]) -> List<Position>?
    fails Refusal {
  claim if succeeds and is_valid(survey, unknowns, positions) {
    if result is some(better) { fit.keeps_fixed_points(survey, better) }
  }

  claim if fails :no_geodesic(named, failure) and is_valid(survey, unknowns, positions) {
    fit.met_no_geodesic(survey, named, failure)
  }

  claim if geodesic.between failed _ { fails :no_geodesic(_, _) }

  here = Attempt(survey, positions)
  normal = normal_factors(survey, unknowns, here)
  if Terrain(survey, unknowns, here, normal).is_hollow() { return none }
  better_nearby(survey, unknowns, here, normal)
}

// Returns the bottom of the hollow that these positions are in, if rounds would close in on it in
// the end.
pub fn end_of_rounds(survey: Network, unknowns: Unknowns, positions: [Position]) -> List<Position>?
    fails Refusal {
  claim if succeeds and is_valid(survey, unknowns, positions) {
    if result is some(bottom) { fit.keeps_fixed_points(survey, bottom) }
  }

  claim if fails :no_geodesic(named, failure) and is_valid(survey, unknowns, positions) {
    fit.met_no_geodesic(survey, named, failure)
  }

  claim if geodesic.between failed _ { fails :no_geodesic(_, _) }

  Descent { lowest, is_at_bottom } = descend(survey, unknowns, Attempt(survey, positions))
  if not is_at_bottom { return none }

  // Each round overshoots by more than it had to go if the curves make the hollow over twice as
  // steep as the slopes say. Curves that went the other way would then make it a ridge.
  normal = normal_factors(survey, unknowns, lowest)
  if Terrain(survey, unknowns, lowest, normal, curving: -1.0).is_hollow() {
    lowest.positions
  } else {
    none
  }
}

// Returns positions that roughly fit, from ones where a point's lines coincide. It's none if
// there are no such, as when distances are too short to meet.
//
// Nothing holds such a point one way, so a plain round would fling it. These rounds tie each point
// to where it was, more loosely each time (Levenberg's method).
pub fn off_line(survey: Network, unknowns: Unknowns, positions: [Position]) -> Attempt?
    fails Refusal {
  claim if succeeds and is_valid(survey, unknowns, positions) {
    if result is some(aside) { fit.keeps_fixed_points(survey, aside.positions) }
  }

  claim if fails :no_geodesic(named, failure) and is_valid(survey, unknowns, positions) {
    fit.met_no_geodesic(survey, named, failure)
  }

  claim if geodesic.between failed _ { fails :no_geodesic(_, _) }

  start = Attempt(survey, positions)

  // Each measurement is taken as good to a meter, so that one strength of tie suits them all.
  var even = copy survey
  for index, edit measurement in even.measurements {
    measurement.sigma = start.equations[index].to_slope.size()
  }

  // Distances pull equally to both sides, until something tips the balance.
  var rng = random.new(1)
  nudge =
    List.filled_by(unknowns.count(), _ => 10.0 * fit.settled_move(survey.surface) * rng.normal())
  var here = shifted(survey, unknowns, start, nudge)
  for round in 0..max_tied_rounds {
    invariant if is_valid(survey, unknowns, positions) {
      fit.keeps_fixed_points(survey, here.positions)
    }

    tie = max(F64(0.25).powi(round + 2), loosest_tie)
    rows = Rows(even, unknowns, here.equations, :by_name)
    var matrix = rows.matrix()
    for point in 0..survey.points.size {
      (north, east) = unknowns.of_point(point) else continue
      for unknown in [north, east] { matrix.add(unknown, unknown, tie) }
    }

    shifts = factored(matrix).solve(rows.pull(here.residuals()))
    here = shifted(survey, unknowns, here, limited(survey, unknowns, here, shifts))

    // Under a firmer tie, a point that's balanced might just not have moved yet.
    is_at_rest = unknowns.largest_move(shifts) <= max_shortfall * fit.settled_move(survey.surface)
    if is_at_rest and tie == loosest_tie { return here }
  }

  none
}

// It ends short of a bottom if there's none to find, as when it runs into a bearing's station.
pub data Descent { lowest: Attempt, is_at_bottom: Bool }

pub fn descend(survey: Network, unknowns: Unknowns, take start: Attempt) -> Descent fails Refusal {
  claim if succeeds and is_valid(survey, unknowns, (old start).positions) {
    fit.keeps_fixed_points(survey, result.lowest.positions)
  }

  claim if fails :no_geodesic(named, failure)
      and is_valid(survey, unknowns, (old start).positions) {
    fit.met_no_geodesic(survey, named, failure)
  }

  claim if geodesic.between failed _ { fails :no_geodesic(_, _) }

  var here = start
  for _ in 0..max_steps {
    normal = normal_factors(survey, unknowns, here)
    terrain = Terrain(survey, unknowns, here, normal)
    if terrain.is_bottom(survey.surface, unknowns) {
      return Descent { lowest: shifted(survey, unknowns, here, terrain.step), is_at_bottom: true }
    }

    here = step_down(survey, unknowns, here, normal, terrain) else break
  }

  Descent { lowest: here, is_at_bottom: false }
}

// The shape of the misfit around some positions.
data Terrain {
  factors: Factors<F64>,  // Of its second derivatives. Each lost unknown is a ridge.
  downhill: List<F64>,
  step: List<F64>,  // To the bottom, if this is a hollow.

  // What rounding can do to the misfit here, and to one that would be 0.
  noise: F64,
  least_noise: F64,
}

// Each measurement is taken to curve `curving` times as much as it does.
fn Terrain.new(
  survey: Network,
  unknowns: Unknowns,
  here: Attempt,
  normal: Factors<F64>,
  curving: F64 = 1.0,
) -> Terrain {
  rows = Rows(survey, unknowns, here.equations, :by_name)
  downhill = rows.pull(here.residuals())
  taken_up = rows.changes(normal.solve(downhill))

  var matrix = rows.matrix(), variance = 0.0, least_noise = 0.0
  for index in unknowns.order {
    measurement = survey.measurements[index]
    parts = unknowns.row(measurement, (0, 1), (2, 3))
    if parts.is_empty() or unknowns.is_idle(measurement) { continue }

    // A curve counts by the gap that an ordinary round would leave. Otherwise, being a micrometer
    // off the arc of a precise measurement could make a hollow look like a ridge.
    equation = here.equations[index]
    gap = equation.residual / measurement.sigma - taken_up[index]
    curvature =
      Curvature(survey.surface, measurement.value, here.positions[measurement.from], equation.line)
    for count, (a, a_part) in parts {
      for (b, b_part) in parts[..count + 1] {
        matrix.add(a, b, -curving * gap * curvature.entries[a_part][b_part] / measurement.sigma)
      }
    }

    error = equation.rounding(survey.surface) / measurement.sigma
    variance += (2.0 * error * equation.residual / measurement.sigma).powi(2)
    least_noise += error * error
  }

  factors = factored(matrix)
  step = factors.solve(downhill)
  noise = variance.sqrt() + least_noise + 2.0 * F64.epsilon() * here.misfit
  Terrain { factors, downhill, step, noise, least_noise }
}

fn Terrain.is_hollow(self) -> Bool { @factors.lost.is_empty() }

fn Terrain.is_bottom(self, surface: Ellipsoid, unknowns: Unknowns) -> Bool {
  gain = List.filled_by(@step.size, unknown => @step[unknown] * @downhill[unknown]).sum()
  @is_hollow()
    and (unknowns.largest_move(@step) <= fit.settled_move(surface) or gain <= @least_noise)
}

// Returns none if all that's tried is uphill.
fn step_down(
  survey: Network,
  unknowns: Unknowns,
  here: Attempt,
  normal: Factors<F64>,
  terrain: Terrain,
) -> Attempt? fails Refusal {
  claim if succeeds and is_valid(survey, unknowns, here.positions) {
    if result is some(there) { fit.keeps_fixed_points(survey, there.positions) }
  }

  claim if fails :no_geodesic(named, failure) and is_valid(survey, unknowns, here.positions) {
    fit.met_no_geodesic(survey, named, failure)
  }

  claim if geodesic.between failed _ { fails :no_geodesic(_, _) }

  // A level step counts, since rounding hides the gain near a bottom, and a way off a ridge can
  // start out level before it falls.
  target = here.misfit + terrain.noise
  var best: Attempt? = none
  for way in terrain.ways_down(survey.surface, unknowns, normal) {
    there = first_below(survey, unknowns, here, normal, way, target) else continue
    if best is some(other) and other.misfit < there.misfit + 2.0 * terrain.noise { continue }
    best = there
  }

  best
}

// The shifts to try, each at its longest. A way off a ridge has no natural length.
fn Terrain.ways_down(
  self,
  surface: Ellipsoid,
  unknowns: Unknowns,
  normal: Factors<F64>,
) -> List<List<F64>> {
  if @is_hollow() { return [@step] }

  // Leaving all the ridges at once is quickest, but only one by itself is sure to lead down.
  all = @factors.lost.map(unknown => {
    is_zero = unknowns.owner(unknown) is :set(_)
    longest = if is_zero { 360.0 * arcseconds_per_degree } else { surface.semi_major_axis }
    longest.copysign(@downhill[unknown])
  })

  first = List.filled_by(all.size, index => if index == 0 { all[0] } else { 0.0 })
  var ways: List<List<F64>> = [@factors.null_vector(all)]
  ways.push_unique(@factors.null_vector(first))

  // Across a precise measurement's arc, the step of an ordinary round does better.
  ways + [normal.solve(@downhill)]
}

// Tries ever shorter steps along `way`, until one has a misfit below `target`.
fn first_below(
  survey: Network,
  unknowns: Unknowns,
  here: Attempt,
  normal: Factors<F64>,
  way: [F64],
  target: F64,
) -> Attempt? fails Refusal {
  claim if succeeds and is_valid(survey, unknowns, here.positions) {
    if result is some(there) { fit.keeps_fixed_points(survey, there.positions) }
  }

  claim if fails :no_geodesic(named, failure) and is_valid(survey, unknowns, here.positions) {
    fit.met_no_geodesic(survey, named, failure)
  }

  claim if geodesic.between failed _ { fails :no_geodesic(_, _) }

  var shifts = limited(survey, unknowns, here, way)
  loop {
    straight = shifted(survey, unknowns, here, shifts)
    if straight.misfit < target { return straight }

    // A straight step leaves the arc of a precise measurement, so try pulling it back on, by
    // undoing the changes in the residuals that the slopes didn't foresee.
    changes = List.filled_by(here.equations.size, index => {
      straight.equations[index].residual - here.equations[index].residual
    })

    undone = normal.solve(Rows(survey, unknowns, here.equations, :by_name).pull(changes))
    back = List.filled_by(shifts.size, unknown => shifts[unknown] + undone[unknown])

    // Any more could undo the step itself.
    if unknowns.largest_move(back) < unknowns.largest_move(shifts) / 2.0 {
      curved = shifted(survey, unknowns, straight, back)
      if curved.misfit < target { return curved }
    }

    if unknowns.largest_move(shifts) <= fit.settled_move(survey.surface) { return none }
    shifts = shifts.map(shift => shift / 2.0)
  }
}

// The factors of the normal matrix, however weak it is.
fn normal_factors(survey: Network, unknowns: Unknowns, here: Attempt) -> Factors<F64> {
  factored(Rows(survey, unknowns, here.equations, :by_name).matrix())
}

fn factored(take matrix: Matrix<F64>) -> Factors<F64> {
  matrix.factor((_, pivot) => not (pivot > 0.0))
}

// Shortens the shifts, if they move one end of a line too far from the other.
fn limited(survey: Network, unknowns: Unknowns, here: Attempt, shifts: [F64]) -> List<F64> {
  var share = 1.0
  for index, measurement in survey.measurements {
    from = unknowns.shift_of(measurement.from, shifts)
    to = unknowns.shift_of(measurement.to, shifts)
    meters = (to.north - from.north).hypot(to.east - from.east)
    share = min(share, max_change * here.equations[index].line.length / meters)
  }

  shifts.map(shift => share * shift)
}

fn shifted(survey: Network, unknowns: Unknowns, from: Attempt, shifts: [F64]) -> Attempt
    fails Refusal {
  claim if succeeds and is_valid(survey, unknowns, from.positions) {
    fit.keeps_fixed_points(survey, result.positions)
  }

  claim if fails :no_geodesic(named, failure) and is_valid(survey, unknowns, from.positions) {
    fit.met_no_geodesic(survey, named, failure)
  }

  claim if geodesic.between failed _ { fails :no_geodesic(_, _) }

  var positions = copy from.positions
  _ = fit.move_points(survey, unknowns, shifts, edit positions)
  Attempt(survey, positions)
}
