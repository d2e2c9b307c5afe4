// The shortest path between two positions on an ellipsoid.
//
// This is Vincenty's iteration for the longitude on Bessel's auxiliary sphere. His series only suit
// a flattening as small as the Earth's, so the integrals are done by quadrature instead. They're
// written as in Karney, "Algorithms for geodesics" (2013), equations 7, 8, 38 and 39.
import ./angle { Bearing }
import ./ellipsoid { Ellipsoid, Latitude, Position }

const max_iterations = 200
pub const longitude_tolerance = 1e-14  // As a fraction of the difference in longitude.

// Closer than this to the same place, or to opposite places, a direction is only rounding error.
const min_arc = 1e-13  // In radians: under a micrometer on the Earth.

pub type Failure = not_converged | same_place

pub data Geodesic {
  length: F64,
  start_bearing: Bearing,
  end_bearing: Bearing,  // The direction of travel on arrival, and not the way back.

  // How far the end moves sideways for each radian that the start is turned.
  reduced_length: F64,

  // How far the end moves sideways for each meter that the start does, without turning.
  scale: F64,
  back_scale: F64,  // The same for the start, as the end moves.
}

pub fn between(surface: Ellipsoid, from: Position, to: Position) -> Geodesic fails Failure {
  start = reduced_latitude(surface, from.latitude)
  end = reduced_latitude(surface, to.latitude)
  longitude = angle.within_half_turn(to.longitude - from.longitude).to_radians()

  var sphere_longitude = longitude
  for _ in 0..max_iterations {
    arc = great_circle(start, end, sphere_longitude)
    integrals = integrate(surface, arc)
    next = longitude + surface.flattening * arc.equator_sine * integrals.longitude
    if (next - sphere_longitude).abs() <= longitude_tolerance * next.abs() {
      return on_ellipsoid(surface, arc, integrals)
    }

    sphere_longitude = next
  }

  fail Failure.not_converged
}

// Returns the length of the shortest path, even between positions that `between` fails for.
pub fn length(surface: Ellipsoid, from: Position, to: Position) -> F64 {
  line = between(surface, from, to) catch failure {
    return if failure is :same_place { 0.0 } else { length_by_halves(surface, from, to) }
  }

  line.length
}

// The path crosses the meridian that's halfway, on the side of the equator where its ends lie on
// average. This searches there for the shortest two halves.
fn length_by_halves(surface: Ellipsoid, from: Position, to: Position) -> F64 {
  half = angle.within_half_turn(to.longitude - from.longitude) / 2.0
  longitude = angle.within_half_turn(from.longitude + half)
  var low = 0.0, high = F64(90.0).copysign(from.latitude + to.latitude), least = F64.infinity()
  for _ in 0..50 {
    thirds = [low + (high - low) / 3.0, high - (high - low) / 3.0]
    lengths = thirds.map(latitude => {
      middle = Position { latitude, longitude }
      length(surface, from, middle) + length(surface, middle, to)
    })

    if lengths[0] < lengths[1] { high = thirds[1] } else { low = thirds[0] }
    least = min(lengths[0], lengths[1])
  }

  least
}

data SineCosine { sin: F64, cos: F64 }

// The latitude on the auxiliary sphere.
fn reduced_latitude(surface: Ellipsoid, latitude: Latitude) -> SineCosine {
  sin = (1.0 - surface.flattening) * latitude.to_radians().sin()
  cos = latitude.to_radians().cos()
  size = sin.hypot(cos)
  SineCosine { sin: sin / size, cos: cos / size }
}

// A piece of a great circle on the auxiliary sphere. Its angles are in radians.
data Arc {
  start: F64,  // How far the start is from where the circle crosses the equator going north.
  length: F64,
  start_bearing: F64,
  end_bearing: F64,
  equator_sine: F64,  // The sine of the bearing at that crossing.
}

fn great_circle(start: SineCosine, end: SineCosine, longitude: F64) -> Arc fails Failure {
  east = end.cos * longitude.sin()
  north = start.cos * end.sin - start.sin * end.cos * longitude.cos()
  sin_length = east.hypot(north)
  cos_length = start.sin * end.sin + start.cos * end.cos * longitude.cos()
  if sin_length < min_arc {
    fail if cos_length > 0.0 { Failure.same_place } else { Failure.not_converged }
  }

  end_east = start.cos * longitude.sin()
  end_north = start.cos * end.sin * longitude.cos() - start.sin * end.cos
  Arc {
    start: start.sin.atan2(start.cos * north / sin_length),
    length: sin_length.atan2(cos_length),
    start_bearing: east.atan2(north),
    end_bearing: end_east.atan2(end_north),
    equator_sine: start.cos * east / sin_length,
  }
}

// The ellipsoid's length for each radian of the arc at `along`, in semi-minor axes.
fn stretch(surface: Ellipsoid, arc: Arc, along: F64) -> F64 {
  (
    1.0
      + second_eccentricity_squared(surface) * (1.0 - arc.equator_sine.powi(2))
        * along.sin().powi(2)
  ).sqrt()
}

fn second_eccentricity_squared(surface: Ellipsoid) -> F64 {
  surface.eccentricity_squared() / (1.0 - surface.eccentricity_squared())
}

data Integrals { length: F64 = 0.0, longitude: F64 = 0.0, spread: F64 = 0.0 }

// The nodes and weights of five-point Gauss-Legendre quadrature, from -1 to 1.
const gauss_nodes = [
  (-0.906179845938664, 0.23692688505618908),
  (-0.5384693101056831, 0.47862867049936647),
  (0.0, 0.5688888888888889),
  (0.5384693101056831, 0.47862867049936647),
  (0.906179845938664, 0.23692688505618908),
]

// Panels this narrow make the quadrature exact to rounding, at any flattening that's allowed.
const max_panel_width = 0.08  // In radians.

fn integrate(surface: Ellipsoid, arc: Arc) -> Integrals {
  panels = Int(arc.length / max_panel_width) + 1
  width = arc.length / F64(panels)
  flattening = surface.flattening

  var sums = Integrals {}
  for panel in 0..panels {
    for (node, node_weight) in gauss_nodes {
      weight = node_weight * width / 2.0
      here = stretch(surface, arc, arc.start + width * (F64(panel) + (node + 1.0) / 2.0))
      sums.length += weight * here
      sums.longitude += weight * (2.0 - flattening) / (1.0 + (1.0 - flattening) * here)
      sums.spread += weight * (here - 1.0 / here)
    }
  }

  sums
}

fn on_ellipsoid(surface: Ellipsoid, arc: Arc, integrals: Integrals) -> Geodesic {
  semi_minor_axis = surface.semi_major_axis * (1.0 - surface.flattening)
  start = arc.start
  end = arc.start + arc.length
  start_stretch = stretch(surface, arc, start)
  end_stretch = stretch(surface, arc, end)
  start_term = start_stretch * start.sin() + start.cos() * integrals.spread
  end_term = end_stretch * end.sin() - end.cos() * integrals.spread
  Geodesic {
    length: semi_minor_axis * integrals.length,
    start_bearing: angle.bearing_from_radians(arc.start_bearing),
    end_bearing: angle.bearing_from_radians(arc.end_bearing),
    reduced_length: semi_minor_axis
      * (start.cos() * end_term - start_stretch * start.sin() * end.cos()),
    scale: start.cos() * end.cos() + start.sin() * end_term / start_stretch,
    back_scale: start.cos() * end.cos() + end.sin() * start_term / end_stretch,
  }
}
