import ./geodesic
import ./helpers { at, chord }
import ./network { Network }
import ./surveys { survey_of }

// Returns where the first two measurements cross again, as seen from the first point.
fn crossing_in(survey: Network) -> Position? {
  positions = survey.points.map(point => point.position)
  loci = survey.measurements.map(measurement => {
    (from, to) = (positions[measurement.from], positions[measurement.to])
    Locus(
      survey.surface,
      positions,
      measurement,
      Equation(survey.surface, measurement.value, from, to),
    )
  })

  survey.surface.unmapped(positions[0], try second_crossing(loci[0], loci[1]))
}

// Expects that both measurements fit there, to within `meters`, and that it's not the first
// crossing.
fn expect_second_crossing(survey: Network, meters: F64) {
  var positions = survey.points.map(point => point.position)
  positions[0] = crossing_in(survey) else panic("they cross twice")
  expect chord(survey.surface, positions[0], survey.points[0].position) > 200.0
  for measurement in survey.measurements {
    equation = Equation(
      survey.surface,
      measurement.value,
      positions[measurement.from],
      positions[measurement.to],
    )
    expect equation.residual.abs() / equation.to_slope.size() < meters
  }
}

test "a distance crosses a distance or a bearing again, even if the point is well off both" {
  other = each("distance B P 900", "distance P B 900", "bearing B P 1.2", "bearing P B 181.2")
  points = "point P {each("52.0011 1.0047", "52.002 1.004")}; point A 52 1 fixed; point B 51.9919 1.0044 fixed"
  expect_second_crossing(survey_of("{points}; distance A P 343 1; {other} 1"), 0.05)
}

test "near a pole, a bearing from the point crosses the distance along the same line again" {
  expect_second_crossing(
    survey_of("point P 89.98 60; point A 89.99 0 fixed; distance P A 1934 1; bearing P A 330 1"),
    0.05,
  )
}

test "on a sphere, two distances cross again at the mirror image, however far away" {
  var survey = survey_of(
    "point P 1 20; point A 0 0 fixed; point B 0 70 fixed; distance A P 1 1; distance B P 1 1"
  )
  survey.surface.flattening = 0.0
  latitude = each(0.01, 30.0, 60.0, 89.0)
  survey.points[0].position = at(latitude, 20.0)
  for edit measurement in survey.measurements {
    station = survey.points[measurement.from].position
    measurement.value =
      :distance(geodesic.between(survey.surface, station, at(latitude, 20.0)).length)
  }

  expect chord(survey.surface, crossing_in(survey) else panic("they cross"), at(-latitude, 20.0))
    < 0.001
}

test "circles that don't meet, or that have one center, have no second crossing" {
  points = "point P 0.003 0.01; point A 0 0 fixed; point B 0 0.02 fixed"
  expect crossing_in(survey_of("{points}; distance A P 1000 1; distance {each("A", "B")} P 1001 1"))
    is none
}
