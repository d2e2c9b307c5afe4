import ./helpers { at, chord, grs80, spread }

test "the radii of curvature are the published ones" {
  expect grs80.north_radius(0.0).is_near(6_335_439.327, 0.001)
  expect grs80.east_radius(0.0).is_near(6_378_137.0, 0.001)
  expect grs80.north_radius(90.0).is_near(6_399_593.626, 0.001)
  expect grs80.east_radius(90.0).is_near(6_399_593.626, 0.001)
}

test "a move of five meters goes five meters, anywhere" (latitude: u16, longitude: u16) {
  from = at(spread(latitude, -90.0, 90.0), spread(longitude, -180.0, 180.0))
  to = grs80.moved(from, NorthEast { north: each(3.0, -3.0), east: each(4.0, -4.0) })
  expect chord(grs80, from, to).is_near(5.0, 1e-6)
}

test "a move can cross a pole or the date line" {
  over_pole = grs80.moved(at(90.0, 10.0), NorthEast { north: 100.0, east: 0.0 })
  expect over_pole.latitude < 90.0 and over_pole.longitude == -170.0
  expect grs80.moved(at(0.0, 180.0), NorthEast { north: 0.0, east: 100.0 }).longitude < -179.999
}

test "a point at a pole can stay there" {
  pole = at(each(90.0, -90.0), each(-180.0, 0.0, 180.0))
  expect grs80.moved(pole, NorthEast { north: 0.0, east: 0.0 }) == pole
}
