import random
import ./equation { Equation }
import ./helpers { at, grs80 }

// A tolerance is a share of the largest curvature that a line of that length has.
table Line  | flattening: F64 | latitude: F64 | meters: F64 | tolerance: F64 {
  short     | 0.0034          | 52.0          | 500.0       | 1e-4
  polar     | 0.0034          | 89.9          | 20_000.0    | 1e-4
  long      | 0.0034          | -25.0         | 3e6         | 3e-3
  on_sphere | 0.0             | 40.0          | 2e7         | 1e-4
  on_lentil | 0.5             | 30.0          | 1_000.0     | 1e-3
}

test "the curvature says how the slopes change in a small move" (seed: u32) {
  var rng = random.new(seed)
  kind = each(Line.all)
  surface = Ellipsoid { ..grs80, flattening: kind.flattening }
  from = at(kind.latitude, 0.0)
  to = surface.moved(from, toward(360.0 * rng.float(), kind.meters))
  line = geodesic.between(surface, from, to)
  value = each(Value.distance(line.length), Value.bearing(line.start_bearing))

  step = 1e-3 * line.length
  (from_heading, to_heading) = (360.0 * rng.float(), 360.0 * rng.float())
  change = [step, -step].sum(meters => {
    start = surface.moved(from, toward(from_heading, meters))
    -Equation(surface, value, start, surface.moved(to, toward(to_heading, meters))).residual
  })

  curvature = Curvature(surface, value, from, line)
  expected = curvature.along(toward(from_heading, step), toward(to_heading, step))
  largest = 4.0 * Equation(surface, value, from, to).to_slope.size() * step * step / line.length
  expect change.is_near(expected, kind.tolerance * largest)
}
