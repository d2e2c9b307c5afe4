import ./fit
import ./surveys { seconds_between, survey_of }

// What turning the zero by `degrees` adds to the misfit of these directions.
fn added_by(directions: [Sight], degrees: F64) -> F64 {
  directions.sum(direction => {
    before = direction.equation.residual
    after = seconds_between(before / 3600.0, -degrees)
    (after * after - before * before) / direction.measurement.sigma.powi(2)
  })
}

test "a few directions stand for the rest of a set, even if one is half a turn out" {
  (blunder, sigma) = each((270, 2.0), (90, 2.0), (270, 1e-9))
  survey = survey_of(
    "point P 1 0; point A 0 0 fixed; point B 0 1 fixed; point C -1 0; point D 0 -1 fixed"
      + "; direction A B 90:00:03 1; direction A P 0 {sigma}; direction A C 179:59:58 2"
      + "; direction A D {blunder} 30; direction A P 0:00:01 3; direction A B 90 4"
  )

  equations = fit.linearize(survey, survey.points.map(point => point.position))
  rest = [0, 2, 3, 5].map(index => Sight(survey, equations, index))
  few = to_other_targets(survey, equations)[0]
  expect few.size == 1 + Int(blunder == 90) and few.all(direction => direction.measurement.to != 0)
  for degrees in [0.001, -0.001, 20.0, -20.0] {
    expected = added_by(rest, degrees)
    expect added_by(few, degrees).is_near(expected, 1e-6 * expected.abs())
  }
}
