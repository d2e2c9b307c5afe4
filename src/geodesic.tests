import ./helpers { at, grs80, in_space, spread }

fn degrees(text: Str) -> F64 { angle.parse(text) else panic("it should be an angle") }

test "the line from Flinders Peak to Buninyong is as in the GDA technical manual" {
  flinders_peak = at(degrees("-37:57:03.72030"), degrees("144:25:29.52440"))
  buninyong = at(degrees("-37:39:10.15610"), degrees("143:55:35.38390"))
  line = between(grs80, flinders_peak, buninyong)
  expect line.length.is_near(54_972.271, 0.0005)
  expect angle.format_bearing(line.start_bearing) == "306:52:05.37"
  expect angle.format_bearing(line.end_bearing) == "307:10:25.07"
}

test "a line of ten thousand kilometers is as in Karney's worked example" {
  wgs84 = Ellipsoid { semi_major_axis: 6_378_137.0, flattening: 1.0 / 298.257223563 }
  line = between(wgs84, at(40.0, 0.0), at(41.793_310_205_06, 137.844_900_043_77))
  expect line.length.is_near(10_000_000.0, 1e-5)
  expect line.start_bearing.is_near(30.0, 1e-10)
  expect line.end_bearing.is_near(149.090_169_318_07, 1e-10)
}

test "lengths are right along a meridian to the pole, and along the equator across the date line" {
  expect between(grs80, at(0.0, 0.0), at(90.0, 77.0)).length.is_near(10_001_965.7293, 0.0001)
  expect between(grs80, at(0.0, 179.5), at(0.0, -179.5)).length.is_near(111_319.490_793, 1e-6)
}

test "nearly opposite points don't converge" {
  expect between(grs80, at(0.0, 0.0), at(0.5, 179.7)) fails :not_converged
  expect between(grs80, at(0.0, 0.0), at(0.0, 179.5)) fails :not_converged
}

test "exactly opposite points have no one geodesic, even on a sphere" {
  surface = Ellipsoid { ..grs80, flattening: each(0.0, 0.003) }
  latitude = each(0.0, 30.0, 90.0)
  expect between(surface, at(latitude, 10.0), at(-latitude, -170.0)) fails :not_converged
}

test "one place has no direction to itself, however it's written" {
  expect between(grs80, at(1.0, 2.0), at(1.0, 2.0)) fails :same_place
  expect between(grs80, at(1.0, 180.0), at(1.0, -180.0)) fails :same_place
  expect between(grs80, at(90.0, 0.0), at(90.0, 50.0)) fails :same_place
}

// The model of a geodesic is a bead that slides on the surface at unit speed, pushed only along the
// normal. Its state is its coordinates in space, and then its velocity.
fn rate_of_change(surface: Ellipsoid, state: [F64]) -> List<F64> {
  polar = 1.0 / (1.0 - surface.flattening).powi(2)
  normal = [state[0], state[1], state[2] * polar]
  bend = state[3].powi(2) + state[4].powi(2) + state[5].powi(2) * polar
  push = -bend / normal.sum(part => part * part)
  [state[3], state[4], state[5], push * normal[0], push * normal[1], push * normal[2]]
}

fn advanced(state: [F64], rate: [F64], step: F64) -> List<F64> {
  List.filled_by(6, i => state[i] + step * rate[i])
}

fn velocity(position: Position, bearing: Bearing) -> [F64; 3] {
  latitude = position.latitude.to_radians()
  longitude = position.longitude.to_radians()
  north = bearing.to_radians().cos()
  east = bearing.to_radians().sin()
  [
    -north * latitude.sin() * longitude.cos() - east * longitude.sin(),
    -north * latitude.sin() * longitude.sin() + east * longitude.cos(),
    north * latitude.cos(),
  ]
}

// Slides the bead along the line, by the Runge-Kutta method.
fn slide(surface: Ellipsoid, from: Position, line: Geodesic) -> List<F64> {
  var state: List<F64> = copy in_space(surface, from)[..]
  state.extend(velocity(from, line.start_bearing))
  step = line.length / 2000.0
  for _ in 0..2000 {
    a = rate_of_change(surface, state)
    b = rate_of_change(surface, advanced(state, a, step / 2.0))
    c = rate_of_change(surface, advanced(state, b, step / 2.0))
    d = rate_of_change(surface, advanced(state, c, step))
    state = List.filled_by(6, i => state[i] + step * (a[i] + 2.0 * (b[i] + c[i]) + d[i]) / 6.0)
  }

  state
}

table Shape | flattening: F64 | longest_span: F64 {
  sphere    | 0.0             | 179.0
  earth     | 0.0034          | 178.0
  saturn    | 0.098           | 140.0
  lentil    | 0.5             | 60.0
}

test "a bead that sets off along the geodesic arrives" (shape: Shape, a: u16, b: u16, span: u16) {
  surface = Ellipsoid { ..grs80, flattening: shape.flattening }
  from = at(spread(a, -89.9, 89.9), 0.0)
  to = at(spread(b, -89.9, 89.9), spread(span, -shape.longest_span, shape.longest_span))
  line = between(surface, from, to)
  arrival = slide(surface, from, line)
  for i in 0..3 {
    expect arrival[i].is_near(in_space(surface, to)[i], 1e-4)
    expect arrival[3 + i].is_near(velocity(to, line.end_bearing)[i], 1e-9)
  }
}

test "the scale back is that of the line the other way" (shape: Shape, a: u16, b: u16, span: u16) {
  surface = Ellipsoid { ..grs80, flattening: shape.flattening }
  from = at(spread(a, -89.9, 89.9), 0.0)
  to = at(spread(b, -89.9, 89.9), spread(span, 1.0, shape.longest_span))
  expect between(surface, from, to).back_scale.is_near(between(surface, to, from).scale, 1e-11)
}

test "a length is found where the iteration fails, as in Karney's nearly opposite example" {
  wgs84 = Ellipsoid { semi_major_axis: 6_378_137.0, flattening: 1.0 / 298.257223563 }
  expect length(wgs84, at(-30.0, 0.0), at(29.9, 179.8)).is_near(19_989_832.827_610, 1e-5)
  expect length(grs80, at(1.0, 2.0), at(1.0, 2.0)) == 0.0
  latitude = each(0.0, 30.0, 90.0)
  expect length(grs80, at(latitude, 10.0), at(-latitude, -170.0)).is_near(20_003_931.4585, 0.0002)
}

test "a length by halves is that of the geodesic" (shape: Shape, a: u16, b: u16, span: u16) {
  surface = Ellipsoid { ..grs80, flattening: shape.flattening }
  from = at(spread(a, -89.9, 89.9), 170.0)
  to = at(spread(b, -89.9, 89.9), 170.0 - spread(span, 1.0, shape.longest_span))
  expect length_by_halves(surface, from, to).is_near(between(surface, from, to).length, 1e-4)
}

test "on a very flat ellipsoid, the way between far points of the equator is over a face" {
  lentil = Ellipsoid { semi_major_axis: 1.0, flattening: 0.5 }
  span = each(100.0, 140.0, 179.0)
  expect between(lentil, at(0.0, 0.0), at(0.0, span)) fails :not_converged
  expect 1.5 < length(lentil, at(0.0, 0.0), at(0.0, span)) < min(span.to_radians(), 2.4222)
}
