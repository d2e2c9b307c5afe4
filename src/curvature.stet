// How a measurement's computed value curves as its points move: its second derivatives.
//
// A distance's are exact. A bearing's leave out how the surface's own curvature varies across the
// line, which only shows on a long line on a very flat ellipsoid.
import ./angle
import ./ellipsoid { Ellipsoid, NorthEast, Position }
import ./equation { toward }
import ./geodesic { Geodesic }
import ./network { Value }

// The rows and columns are the meters that the first point moves north and east, and then the
// second.
pub data Curvature { entries: [[F64; 4]; 4] = [[0.0; 4]; 4] }

pub fn Curvature.new(
  surface: Ellipsoid,
  value: Value,
  from: Position,
  line: Geodesic,
) -> Curvature {
  from_along = at_start(toward(line.start_bearing, 1.0))
  from_across = at_start(toward(line.start_bearing + 90.0, 1.0))
  to_along = at_end(toward(line.end_bearing, 1.0))
  to_across = at_end(toward(line.end_bearing + 90.0, 1.0))

  // How many radians the line turns at one end, for each meter that an end moves across it.
  by_other_end = 1.0 / line.reduced_length
  by_start = line.scale / line.reduced_length
  by_end = line.back_scale / line.reduced_length

  var sum = Curvature {}
  match value {
    :distance(_) => {
      sum.add(by_start, from_across, from_across)
      sum.add(-2.0 * by_other_end, from_across, to_across)
      sum.add(by_end, to_across, to_across)
    }
    :bearing(_) | :direction(_, _) => {
      per_radian = angle.arcseconds_per_radian
      gaussian = 1.0 / (surface.north_radius(from.latitude) * surface.east_radius(from.latitude))
      sum.add(-per_radian * (gaussian + 2.0 * by_start * by_start), from_along, from_across)
      sum.add(2.0 * per_radian * by_start * by_other_end, from_along, to_across)
      sum.add(2.0 * per_radian * by_other_end * by_other_end, to_along, from_across)
      sum.add(-2.0 * per_radian * by_end * by_other_end, to_along, to_across)

      // The meridians converge faster as the first point nears a pole.
      convergence = from.latitude.to_radians().tan() / surface.east_radius(from.latitude)
      (north, east) = ([1.0, 0.0, 0.0, 0.0], [0.0, 1.0, 0.0, 0.0])
      sum.add(per_radian * (gaussian + 2.0 * convergence * convergence), north, east)
    }
  }

  sum
}

fn at_start(move: NorthEast) -> [F64; 4] { [move.north, move.east, 0.0, 0.0] }
fn at_end(move: NorthEast) -> [F64; 4] { [0.0, 0.0, move.north, move.east] }

// Adds `weight` times the product of a motion's parts along `a` and `b` to its second derivative.
fn Curvature.add(edit self, weight: F64, a: [F64; 4], b: [F64; 4]) {
  for row in 0..4 {
    for column in 0..4 {
      @entries[row][column] += weight * (a[row] * b[column] + b[row] * a[column]) / 2.0
    }
  }
}

// Returns the computed value's second derivative, as both points move straight at these speeds.
pub fn Curvature.along(self, from: NorthEast, to: NorthEast) -> F64 {
  motion = [from.north, from.east, to.north, to.east]
  var total = 0.0
  for row in 0..4 {
    for column in 0..4 {
      total += motion[row] * @entries[row][column] * motion[column]
    }
  }

  total
}
