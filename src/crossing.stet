// Where two of a point's measurements cross for a second time.
//
// This works on a stereographic map that's centered on the point, where each measurement holds it
// to a circle or a straight line. That's exact on flat ground, and elsewhere is a place to start.
import ./angle { Bearing, arcseconds_per_degree, arcseconds_per_radian }
import ./curvature { Curvature }
import ./ellipsoid { Ellipsoid, NorthEast, Position }
import ./equation { Equation, toward }
import ./geodesic
import ./lone_point
import ./network { Measurement }

// The places x where a measurement fits exactly: normal·x + curvature |x|² / 2 = offset.
pub data Locus {
  normal: NorthEast,  // Its size is 1.
  curvature: F64,     // Per meter.
  offset: F64,
  sigma: F64,  // The measurement's uncertainty, in meters across the locus.
}

// The lone point is one end of the measurement, and the other end is held.
pub fn Locus.new(
  surface: Ellipsoid,
  positions: [Position],
  measurement: Measurement,
  equation: Equation,
) -> Locus {
  is_from = lone_point.is_station(measurement)
  slope = lone_point.slope(measurement, equation)
  across = slope.east.atan2(slope.north).to_degrees()
  (along, still) = (toward(across + 90.0, 1.0), toward(0.0, 0.0))
  curves = Curvature(surface, measurement.value, positions[measurement.from], equation.line)
  bend = if is_from { curves.along(along, still) } else { curves.along(still, along) }
  curvature = bend / slope.size()
  sigma = measurement.sigma / slope.size()
  gap = equation.residual / slope.size()
  match measurement.value {
    :distance(_) => Locus {
      normal: toward(across, 1.0),
      curvature,
      offset: gap + curvature * gap * gap / 2.0,
      sigma,
    }
    :bearing(_) | :direction(_, _) => {
      // The line swings about its other end.
      swing = equation.residual / arcseconds_per_degree
      arm = arcseconds_per_radian / slope.size()
      Locus {
        normal: toward(across + swing, 1.0),
        curvature,
        offset: arm * swing.to_radians().sin(),
        sigma,
      }
    }
  }
}

// The circle through two targets, from one arc of which `fore` is seen at the measured angle from
// `back`. Both are directions of one set at the point, and `sigma` is the angle's, in arcseconds.
pub fn Locus.of_angle(back: Equation, fore: Equation, sigma: F64) -> Locus {
  // Each target is put where its direction turns as fast on the map as it does on the ground.
  a = toward(back.line.start_bearing, back.line.reduced_length / back.line.scale)
  b = toward(fore.line.start_bearing, fore.line.reduced_length / fore.line.scale)
  degrees = fore.line.start_bearing
    - back.line.start_bearing
    + (fore.residual - back.residual) / arcseconds_per_degree
  (sin, cos) = (degrees.to_radians().sin(), degrees.to_radians().cos())

  // This multiplies out cos (a - x) × (b - x) = sin (a - x) · (b - x).
  slope = NorthEast {
    north: cos * (a.east - b.east) + sin * (a.north + b.north),
    east: cos * (b.north - a.north) + sin * (a.east + b.east),
  }

  Locus {
    normal: NorthEast { north: slope.north / slope.size(), east: slope.east / slope.size() },
    curvature: -2.0 * sin / slope.size(),
    offset: (sin * a.dot(b) - cos * a.cross(b)) / slope.size(),
    sigma: sigma / fore.from_slope.minus(back.from_slope).size(),
  }
}

// The locus of the adjusted value.
pub fn Locus.through_center(self) -> Locus { Locus { ..self, offset: 0.0 } }

// How tightly two loci hold a point where they cross, per meter. It's 0 if they run the same way.
pub fn sharpness(a: Locus, b: Locus) -> F64 { a.normal.cross(b.normal).abs() / (a.sigma + b.sigma) }

// Returns the crossing that's further from the center, or none if they don't cross twice.
pub fn second_crossing(a: Locus, b: Locus) -> NorthEast? {
  // Both crossings are on the chord where the squares cancel, `reach` meters from the center.
  chord = NorthEast {
    north: b.curvature * a.normal.north - a.curvature * b.normal.north,
    east: b.curvature * a.normal.east - a.curvature * b.normal.east,
  }

  reach = (b.curvature * a.offset - a.curvature * b.offset) / chord.size()
  out = NorthEast { north: chord.north / chord.size(), east: chord.east / chord.size() }
  along = NorthEast { north: -out.east, east: out.north }

  // The rounder locus meets the chord at the roots of a quadratic.
  round = if a.curvature.abs() > b.curvature.abs() { a } else { b }
  linear = round.normal.dot(along)
  constant = reach * round.normal.dot(out) + round.curvature * reach * reach / 2.0 - round.offset
  root = (linear * linear - 2.0 * round.curvature * constant).sqrt()
  meters = -(linear + root.copysign(linear)) / round.curvature
  place = NorthEast {
    north: reach * out.north + meters * along.north,
    east: reach * out.east + meters * along.east,
  }

  if place.size().is_finite() { place } else { none }
}

// A bearing that's taken at the point holds it to a curve through the poles, which far off is no
// circle, and can cross a long distance up to four times. Those are found by walking round this.
pub data Circle { center: Position, meters: F64 }

const walk_step = 15.0  // In degrees round the circle.
const least_walk_step = 0.01

// Returns about where on the circle the bearing of `target` is `degrees`. The walk leaves out a
// step to each side of `start`, which is the point's own bearing from the center.
pub fn Circle.crossings(
  self,
  surface: Ellipsoid,
  start: F64,
  target: Position,
  degrees: Bearing,
) -> List<Position> {
  var crossings = List<Position>(), turn = walk_step, step = walk_step
  var gap = gap_at(surface, @at(surface, start + turn), target, degrees)
  while turn < 360.0 - walk_step {
    next = gap_at(surface, @at(surface, start + turn + step), target, degrees)

    // The bearing swings quickly near the target or a pole.
    if angle.within_half_turn(next - gap).abs() > 2.0 * walk_step and step > least_walk_step {
      step /= 2.0
      continue
    }

    if (gap < 0.0) != (next < 0.0) and (next - gap).abs() < 180.0 {
      crossings.push(@at(surface, start + turn + step * gap / (gap - next)))
    }

    turn += step
    step = min(2.0 * step, walk_step)
    gap = next
  }

  crossings
}

fn Circle.at(self, surface: Ellipsoid, degrees: F64) -> Position {
  diameter = 2.0 * surface.east_radius(@center.latitude)
  surface.unmapped(@center, toward(degrees, diameter * (@meters / diameter).tan()))
}

// Where the geodesic fails, the bearing counts as reversed.
fn gap_at(surface: Ellipsoid, from: Position, target: Position, degrees: Bearing) -> F64 {
  line = geodesic.between(surface, from, target) catch _ { return 180.0 }
  angle.bearing_gap(degrees, line.start_bearing)
}
