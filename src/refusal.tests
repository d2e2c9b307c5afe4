import random
import ./adjustment { adjust }
import ./ellipsoid { Ellipsoid }
import ./helpers { at, chord, grs80 }
import ./surveys { survey_of }

test "when a geodesic doesn't converge, a cause that's given is true of its points" (seed: u32) {
  var rng = random.new(seed)
  var survey = survey_of("point A 0 0 fixed; point B 0 1 fixed; distance A B 1 1")
  survey.surface.flattening = each(0.0, 0.0034, 0.1, 0.3, 0.5)
  sphere = Ellipsoid { ..grs80, flattening: 0.0 }
  for _ in 0..20 {
    // Most failures are close to the opposite point, so most of the pairs are too.
    from = at(120.0 * rng.float() - 60.0, 0.0)
    to = at(30.0 * rng.float().powi(4) - from.latitude, 180.0 - 179.0 * rng.float().powi(4))
    survey.points[0].position = from
    survey.points[1].position = to
    _ = adjust(survey) catch refusal {
      cause = refusal.explain(survey)[1]
      is_opposite = chord(sphere, from.opposite(), to) < 0.1 * sphere.semi_major_axis
      is_far = chord(sphere, from, to) > sphere.semi_major_axis
      is_flat = survey.surface.flattening >= 0.1
      expect (is_opposite and cause.contains("nearly opposite"))
        or (is_far and is_flat and cause.contains("far apart on a very flat one"))
    }
  }
}
