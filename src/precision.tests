import ./helpers { grs80 }
import ./network { Value }
import ./surveys { Plan, seconds_between, simulated, survey_of, zero_of }

fn assessed(survey: Network) -> Precision {
  unknowns = Unknowns(survey)
  assess(survey, unknowns, fit.settle(survey, unknowns))
}

fn ellipses(survey: Network) -> List<Uncertainty?> {
  assessed(survey).scatters.map(scatter => scatter?.ellipse(1.0))
}

test "one distance and one bearing give an ellipse along or across the line" {
  // An arcsecond is 4.848 mm at a kilometer.
  (sigma, major, minor, major_bearing) =
    each((0.01, 0.01, 0.004_848, 30.0), (0.001, 0.004_848, 0.001, 120.0))
  survey =
    survey_of("point A 0 0 fixed; point B 0.008 0.004; distance A B 1000 {sigma}; bearing A B 30 1")
  [none, some(ellipse)] = ellipses(survey)[..] else panic("only B is free")
  expect ellipse.major.is_near(major, 1e-6) and ellipse.minor.is_near(minor, 1e-6)
  expect ellipse.major_bearing.is_near(major_bearing, 1e-4)
}

// B is somewhere on an arc round A. If it's 17 m to the side, it's also 0.15 m further south.
test "a point on a long arc isn't as certain across the ellipse as its distance is" {
  survey =
    survey_of("point A 0 0 fixed; point B 0.009 0; distance A B 1000 0.002; bearing A B 0 3600")
  [none, some(ellipse)] = ellipses(survey)[..] else panic("only B is free")

  // The fall to the south goes by the square of a normal error, whose own mean square is 3.
  expect ellipse.east.is_near(17.453, 0.001)
  expect ellipse.north.is_near(F64(3.0).sqrt() * 17.453 * 17.453 / 2000.0, 0.001)
}

fn one_sigma_more(measurement: Measurement) -> Value {
  match measurement.value {
    :distance(meters) => :distance(meters + measurement.sigma)
    :bearing(degrees) => :bearing(Bearing((degrees + measurement.sigma / 3600.0).floor_mod(360.0)))
    :direction(degrees, set) => :direction(angle.turned(degrees, measurement.sigma / 3600.0), set)
  }
}

// The model needs no inverse: it spoils each measurement by its uncertainty, and fits again.
test "the uncertainties add up how far each measurement's error moves a point or a zero" (
  plan: Plan,
) {
  (survey, truth) = simulated(plan, 0.0)
  unknowns = Unknowns(survey)
  var moves = List.filled(truth.size, List<NorthEast>())
  var squared_turns = List.filled(survey.sets.size, 0.0)
  for index, measurement in survey.measurements {
    var spoiled = copy survey
    spoiled.measurements[index].value = one_sigma_more(measurement)
    positions = fit.settle(spoiled, unknowns).positions
    for set, edit sum in squared_turns {
      sum += seconds_between(zero_of(spoiled, positions, set), zero_of(survey, truth, set)).powi(2)
    }

    for point, position in positions {
      moves[point].push({
        line = geodesic.between(grs80, truth[point], position) catch _ { continue }
        toward(line.start_bearing, line.length)
      })
    }
  }

  for set, reported in assessed(survey).zeros.map(zero => zero.deviation(1.0)) {
    expect squared_turns[set].sqrt().is_near(reported, 0.001 * reported)
  }

  for point, reported in ellipses(survey) {
    expect (reported is none) == survey.points[point].is_fixed
    ellipse = reported else continue
    directions = [0.0, 90.0, ellipse.major_bearing, ellipse.major_bearing + 90.0]
    for index, expected in [ellipse.north, ellipse.east, ellipse.major, ellipse.minor] {
      along = toward(directions[index], 1.0)
      expect moves[point]
        .sum(move => move.dot(along).powi(2))
        .sqrt()
        .is_near(expected, 0.001 * expected)
    }
  }
}

test "bearings that nearly coincide leave a line too vague" {
  points = "point A 0 0 fixed; point B 0 0.0000009 fixed; point P 0.09 0"
  expect assessed(
    survey_of("{points}; bearing A P 0 1; bearing B P 359:59:58 1")
  ) fails :vague_line(Measurement { from: 0, to: 2, .. }, _, _)
}

test "a short line is fine if its ends are only uncertain together" {
  far = "point A 0 0 fixed; point P 1 0; distance A P 110574 5; bearing A P 0 10"
  survey = survey_of("{far}; point Q 1.00001 0; distance P Q 1 0.001; bearing P Q 0 60")
  expect ellipses(survey)[2] is some(ellipse) and ellipse.minor > 4.9
}

test "a point whose variance would be lost in rounding is refused, though no pivot is" {
  // One leg's variance is within the limit, but that of all six together isn't. The far end's names
  // come first, so it's eliminated first, and its pivot reflects only one leg.
  var lines = "point P6 0 0 fixed; point E 0.055 0; distance P0 E 100 1e-6; bearing P0 E 0 1"
  for leg in 0..6 {
    lines.add("; point P{leg} {0.009 * F64(6 - leg)} 0; distance P{leg + 1} P{leg} 995 0.5")
    lines.add("; bearing P{leg + 1} P{leg} 0 1")
  }

  survey = survey_of(lines)
  expect fit.settle(survey, Unknowns(survey)).factors.lost.is_empty()
  expect assessed(survey) fails :weak_points(_)
}

test "the redundancies add up to the number of spare measurements" (plan: Plan) {
  (survey, _) = simulated(plan, 1.0)
  spare = survey.measurements.size
    - 2 * survey.points.count(point => not point.is_fixed)
    - survey.sets.size
  expect assessed(survey).redundancies.shares.sum().is_near(F64(spare), 1e-6)
}

test "rounding changes no redundancy by more than its doubt" (plan: Plan) {
  (survey, _) = simulated(plan, 1.0)
  unknowns = Unknowns(survey)
  settled = fit.settle(survey, unknowns)
  rough = assess(survey, unknowns, settled).redundancies
  for index, share in redundancy.exact_shares(survey, unknowns, settled.equations) {
    expect rough.shares[index].is_near(share, rough.doubt)
  }
}

test "a lone direction holds nothing, however precise, and its zero is as uncertain as its line" {
  loose = "point A 0 0 fixed; point B 0.008 0.004; distance A B 1000 0.5; bearing A B 30 100"
  lone = "direction {each("A B", "B A")} 10 {each(1e-9, 1e-5, 0.01)}"
  stated = assessed(survey_of("{loose}; {lone}"))
  expect stated.scatters == assessed(survey_of(loose)).scatters
  expect stated.zeros[0].deviation(1.0).is_near(100.0, 0.001)
    and stated.redundancies.shares[2].abs() < 1e-12
}

// The bend then dwarfs the rest, and the ellipse's width is that of the bearing.
test "an ellipse keeps its width at any factor" {
  survey = survey_of(
    "point A 0 0 fixed; point B 0.008 0.004; distance A B 1000 0.002; bearing A B 30 3600"
  )
  factor = each(1e3, 1e9, 1e16)
  ellipse = assessed(survey).scatters[1]?.ellipse(factor) else panic("B is free")
  expect (ellipse.minor / factor).is_near(17.453, 0.001)
    and ellipse.major_bearing.is_near(30.0, 0.01)
}
