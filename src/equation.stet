// What one measurement says about its two points, near their current positions.
import ./angle { Bearing, arcseconds_per_degree, arcseconds_per_radian }
import ./ellipsoid { Ellipsoid, NorthEast, Position }
import ./geodesic { Geodesic }
import ./network { Value }

// Its units are meters for a distance, and arcseconds for a bearing or a direction.
pub data Equation {
  line: Geodesic,
  residual: F64,        // The measured value minus the computed one.
  zero: Bearing = 0.0,  // The true bearing that a direction is taken to be read from.

  // How much the computed value grows for each meter that either point moves.
  from_slope: NorthEast,
  to_slope: NorthEast,
}

// The line joins these positions, and the residual is the measured value minus the line's.
pub spec fn Equation.is_for(
  self,
  surface: Ellipsoid,
  value: Value,
  from: Position,
  to: Position,
) -> Bool {
  line = geodesic.between(surface, from, to) catch _ { return false }
  identical(@line, line) and match value {
    :distance(meters) => identical(@residual, meters - line.length)
    :bearing(degrees) =>
      identical(@residual, angle.bearing_gap(degrees, line.start_bearing) * 3600.0)
    :direction(degrees, _) => identical(
      @residual,
      angle.bearing_gap(degrees, angle.turned(line.start_bearing, -@zero)) * 3600.0,
    )
  }
}

// A direction's zero starts out as north.
pub fn Equation.new(surface: Ellipsoid, value: Value, from: Position, to: Position) -> Equation
    fails geodesic.Failure {
  claim if succeeds { result.is_for(surface, value, from, to) }

  line = geodesic.between(surface, from, to)
  match value {
    :distance(meters) => Equation {
      line,
      residual: meters - line.length,
      from_slope: toward(line.start_bearing, -1.0),
      to_slope: toward(line.end_bearing, 1.0),
    }
    :bearing(degrees) => for_bearing(surface, degrees, from, line)
    :direction(degrees, _) => for_bearing(surface, degrees, from, line).read_from(0.0, degrees)
  }
}

fn for_bearing(surface: Ellipsoid, degrees: Bearing, from: Position, line: Geodesic) -> Equation {
  var from_slope =
    toward(line.start_bearing + 90.0, -arcseconds_per_radian * line.scale / line.reduced_length)

  // The meridians converge, so north itself turns as the first point moves east.
  from_slope.east += arcseconds_per_radian * from.latitude.to_radians().tan()
    / surface.east_radius(from.latitude)
  Equation {
    line,
    residual: angle.bearing_gap(degrees, line.start_bearing) * arcseconds_per_degree,
    from_slope,
    to_slope: toward(line.end_bearing + 90.0, arcseconds_per_radian / line.reduced_length),
  }
}

// Returns the equation of a direction along the same line, which reads `degrees` from this zero.
pub fn Equation.read_from(self, zero: Bearing, degrees: Bearing) -> Equation {
  var turned = Equation { ..self, zero }
  turned.residual = angle.bearing_gap(degrees, turned.direction()) * arcseconds_per_degree
  turned
}

// A direction's computed value.
pub fn Equation.direction(self) -> Bearing { angle.turned(@line.start_bearing, -@zero) }

// About the most that rounding changes a computed value, which on the Earth is 3 nm's worth.
pub fn Equation.rounding(self, surface: Ellipsoid) -> F64 {
  (5e-16 * surface.semi_major_axis + 1e-15 * @line.length) * @to_slope.size()
}

// The same at its very worst, as by the date line, and with the geodesic's own tolerance.
pub fn Equation.worst_rounding(self, surface: Ellipsoid) -> F64 {
  2.0 * @rounding(surface) + geodesic.longitude_tolerance * @line.length * @to_slope.size()
}

pub fn toward(degrees: F64, size: F64) -> NorthEast {
  NorthEast { north: size * degrees.to_radians().cos(), east: size * degrees.to_radians().sin() }
}
