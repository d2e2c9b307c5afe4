import ./ellipsoid { Ellipsoid }
import ./network { Value }
import ./helpers { at, chord, grs80 }
import ./surveys { Plan, misfit, seconds_between, simulated, survey_of }

fn fitted(survey: Network) -> Fit { settle(survey, Unknowns(survey)) }

test "exact measurements give the true positions" (plan: Plan) {
  (survey, truth) = simulated(plan, 0.0)
  for index, position in fitted(survey).positions {
    expect chord(grs80, position, truth[index]) < 1e-6
  }
}

test "moving any free point by a tenth of a millimeter fits worse" (plan: Plan) {
  (survey, _) = simulated(plan, 1.0)
  best = fitted(survey).positions
  least = misfit(survey, best)
  for index, point in survey.points {
    if point.is_fixed {
      expect best[index] == point.position
      continue
    }

    for (north, east) in [(1e-4, 0.0), (-1e-4, 0.0), (0.0, 1e-4), (0.0, -1e-4)] {
      var nudged = copy best
      nudged[index] = grs80.moved(best[index], NorthEast { north, east })
      expect misfit(survey, nudged) > least
    }
  }
}

test "the coordinates settle to their last digit on an ellipsoid of any size" {
  size = each(1.0, 1e3, 6_378_137.0, 1e9)
  var survey = survey_of("point A 0 0 fixed; point B 0.001 0.0004; bearing A B 0 1")
  survey.surface = Ellipsoid { semi_major_axis: size, flattening: 0.0 }
  value = Value.distance(size * F64(0.0012).to_radians())
  survey.measurements.push(Measurement {
    line_number: 1,
    from: 0,
    to: 1,
    value,
    sigma: size * 1e-9,
  })

  position = fitted(survey).positions[1]
  expect position.latitude.is_near(0.0012, 1e-10) and position.longitude.is_near(0.0, 1e-10)
}

const pair = "point A 0 0 fixed; point B 0.009 0.0001"

test "half the uncertainty gives four times the weight" {
  fit = fitted(
    survey_of("{pair}; distance A B 1000 0.01; distance A B 1000.05 0.02; bearing A B 0 1")
  )
  expect fit.equations[0].line.length.is_near(1000.01, 1e-7)
}

test "bearings either side of north average to north" {
  fit = fitted(
    survey_of("{pair}; distance A B 1000 0.01; bearing A B 359:59:58 1; bearing A B 0:00:02 1")
  )
  expect fit.positions[1].longitude.abs() < 1e-12
  expect fit.equations[1].residual.is_near(-2.0, 1e-6)
    and fit.equations[2].residual.is_near(2.0, 1e-6)
}

test "a free point can start at a pole" {
  fit = fitted(
    survey_of("point A 89.9 0 fixed; point B 90 0; distance A B 12000 0.01; bearing A B 0 1")
  )
  expect fit.positions[1].longitude.abs().is_near(180.0, 1e-6)
}

test "a pair with no geodesic stops the fit, even if it only turns up in a later round" {
  start = each("0.5 179.7", "0 170")
  survey =
    survey_of("point A 0 0 fixed; point B {start}; distance A B 20000000 1; bearing A B 90 1")
  expect fitted(survey) fails :no_geodesic(Measurement { from: 0, to: 1, .. }, :not_converged)
}

test "distances along one line don't place a point across it, whichever way the line runs" {
  places = each(["0 0.01", "0 0.02"], ["0.01 0", "0.02 0"], ["0.0001 0.0001", "0.0002 0.0002"])
  points = "point A 0 0 fixed; point P {places[0]}; point B {places[1]} fixed"
  expect fitted(
    survey_of("{points}; distance A P 15 0.01; distance B P 15 0.01")
  ) fails :weak_points([1])
}

test "a measured distance may carry a point any way from its rough position" {
  legs = "distance A P 5000 0.01; bearing A P 0 1; distance P Q 5000 0.01; bearing P Q 0 1"
  fit = fitted(survey_of("point A 0 0 fixed; point P 0.0001 0; point Q 0.0002 0; {legs}"))
  expect chord(grs80, fit.positions[0], fit.positions[2]).is_near(10_000.0, 0.01)
}

test "bearings alone may carry a point up to ten times as far out as its rough position" {
  ends = "point A 0 -0.001 fixed; point B 0 0.001 fixed; bearing A P 0.5 1; bearing B P 359.5 1"
  expect fitted(survey_of("{ends}; point P 0.012 0")).positions[2].latitude.is_near(0.1154, 1e-4)
  expect fitted(survey_of("{ends}; point P 0.011 0")) fails :stray_points([2])
}

test "distances that can't meet never settle" {
  points = "point A 0 0 fixed; point P 0.003 0.01; point B 0 0.02 fixed"
  expect fitted(
    survey_of("{points}; distance A P 1000 0.01; distance B P 1000 0.01")
  ) fails :unsettled(1, 50)
}

test "directions alone resect a point from three known ones, wherever their zero is" {
  points =
    "point P 0.0005 -0.0003; point A 0.01 0 fixed; point B 0 0.01 fixed; point C -0.01 0 fixed"
  first = each(0, 90, 180, 270, 359)
  readings = "direction P A {first} 1; direction P B {(first + 90) % 360} 1; direction P C {(first + 180) % 360} 1"
  fit = fitted(survey_of("{points}; {readings}"))
  expect chord(grs80, fit.positions[0], at(0.0, 0.0)) < 1e-6
  expect seconds_between(fit.equations[0].zero, F64(-first)).abs() < 1e-4
}

test "a zero that's too weakly held is blamed on the point that swings with it" {
  points = "point A 0 0 fixed; point Q 0 0.01; point P 0.01 0"
  held = "distance A Q 1113 0.01; bearing A Q 90 1; distance A P 1106 0.01"
  expect fitted(
    survey_of("{points}; {held}; direction A Q 90 1e7; direction A P 0 1")
  ) fails :weak_points([2])
}
