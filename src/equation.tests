import ./helpers { at, grs80, spread }

test "a residual is measured minus computed, and is small across north" {
  // The second point is 100 km north of the first, and one arcsecond west of north.
  to = at(0.904_368_723, -4.355e-6)
  expect Equation(grs80, :distance(100_000.5), at(0.0, 0.0), to).residual.is_near(0.5, 0.001)
  expect Equation(grs80, :bearing(2.0 / 3600.0), at(0.0, 0.0), to).residual.is_near(3.0, 0.001)
  expect Equation(grs80, :bearing(360.0), at(0.0, 0.0), to).residual.is_near(1.0, 0.001)
}

test "the slopes say what a small move does" (a: u16, b: u16, span: u16, is_short: Bool) {
  surface = Ellipsoid { ..grs80, flattening: each(0.0034, 0.1) }
  from = at(spread(a, -85.0, 85.0), 0.0)
  to = if is_short {
    at(from.latitude + spread(b, -0.1, 0.1), spread(span, 0.1, 0.2))
  } else {
    at(spread(b, -85.0, 85.0), spread(span, -120.0, -1.0))
  }

  line = geodesic.between(surface, from, to)
  value = each(Value.distance(line.length), Value.bearing(line.start_bearing))
  here = Equation(surface, value, from, to)
  tolerance = 1e-5 * here.to_slope.size()
  for degrees in [0.0, 90.0] {
    ahead = toward(degrees, 0.5)
    behind = toward(degrees, -0.5)
    from_change = Equation(surface, value, surface.moved(from, behind), to).residual
      - Equation(surface, value, surface.moved(from, ahead), to).residual
    to_change = Equation(surface, value, from, surface.moved(to, behind)).residual
      - Equation(surface, value, from, surface.moved(to, ahead)).residual
    expect from_change.is_near(here.from_slope.dot(toward(degrees, 1.0)), tolerance)
    expect to_change.is_near(here.to_slope.dot(toward(degrees, 1.0)), tolerance)
  }
}
