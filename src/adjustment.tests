import random
import ./ellipsoid { Ellipsoid }
import ./equation { toward }
import ./helpers { at, chord, grs80, spread }
import ./network { Point }
import ./surveys { Plan, Site, add_bearing, add_distance, add_set, seconds_between, simulated }

test "over many noisy surveys, the errors are as large as the report says" {
  var chi_square = 0.0, degrees = 0, errors = 0.0, scores = List<F64>(), failures = 0
  for seed in 0..400 {
    (survey, truth) =
      simulated(Plan { site: :date_line, seed: u32(seed), has_two_fixed: false }, 1.0)
    adjusted = adjust(survey)
    chi_square += adjusted.agreement.chi_square
    degrees += adjusted.agreement.degrees_of_freedom
    failures += Int(adjusted.agreement.verdict() is :failed)
    scores.extend(adjusted.scores.filter_map(score => score))
    reported = adjusted.scatters[3]?.ellipse(1.0) else panic("the point is free")
    errors += (
      chord(grs80, adjusted.positions[3], truth[3]) / reported.north.hypot(reported.east)
    ).powi(2)
  }

  // Each tolerance is about three standard errors of its average.
  expect (chi_square / F64(degrees)).is_near(1.0, 0.05)
  expect (scores.sum(score => score * score) / F64(scores.size)).is_near(1.0, 0.05)
  expect (errors / 400.0).is_near(1.0, 0.18)
  expect failures <= 10
}

test "a blunder fails the test, and no measurement scores higher" (plan: Plan, pick: u8) {
  var survey = simulated(plan, 0.0).0
  index = 2 * (Int(pick) % survey.measurements.count(one => one.value is :distance(_)))
  :distance(meters) = survey.measurements[index].value else panic("every other one is a distance")
  survey.measurements[index].value = :distance(meters + 1000.0 * survey.measurements[index].sigma)
  adjusted = adjust(survey)
  own = adjusted.scores[index] else {
    // On long lines, bearings are too coarse to check a distance that no other distance does.
    expect plan.site is not :town
    return
  }

  // One that shows under a thousandth of its error scores under 31.7, and can hide in the test.
  expect adjusted.agreement.verdict() == :failed or (plan.site is not :town and own < 31.7)
  expect adjusted.scores.filter_map(score => score).all(score => score.abs() <= own * 1.01)
}

// A triangle of precise distances that's only loosely held against turning about A.
table Hold        | is_distance: Bool | from: Size | to: Size {
  rough_bearing   | false             | 0          | 2
  bearing_at_edge | false             | 2          | 3
  short_baseline  | true              | 1          | 2
}

// `degrees` is how loosely. The points are A, B, P and Q, and their rough positions are the true
// ones.
fn noisy_triangle(site: Site, hold: Hold, degrees: F64, edit rng: random.Rng) -> Network {
  baseline = 0.003 / degrees.to_radians()
  points = [("A", 0.0, 0.0), ("B", 120.0, baseline), ("P", 30.0, 1000.0), ("Q", 100.0, 700.0)].map(
    ((name, bearing, meters)) => Point {
      name,
      position: grs80.moved(site.center, toward(bearing, meters)),
      is_fixed: name < "P",
    }
  )

  truth = points.map(point => point.position)
  var survey = Network { surface: grs80, points, measurements: [] }
  for (from, to) in [(0, 2), (0, 3), (2, 3)] {
    add_distance(edit survey, truth, from, to, 0.002, rng.normal())
  }

  if hold.is_distance {
    add_distance(edit survey, truth, hold.from, hold.to, 0.002, rng.normal())
  } else {
    add_bearing(edit survey, truth, hold.from, hold.to, degrees * 3600.0, rng.normal())
  }

  survey
}

test "however loosely a network is oriented, the errors along each axis of an ellipse match it" {
  (site, hold, degrees) = (each(Site.all), each(Hold.all), each(0.001, 0.1, 1.0, 3.0))
  var rng = random.new(1), squares = [0.0; 4], solved = 0.0
  for _ in 0..400 {
    survey = noisy_triangle(site, hold, degrees, edit rng)
    adjusted = adjust(survey) catch :unsettled(_, _) {
      // A baseline of 6 cm magnifies a nanometer of rounding into a move of over 0.01 mm.
      expect hold == :short_baseline and degrees == 3.0
      continue
    }

    solved += 1.0
    for point in 0..2 {
      ellipse = adjusted.scatters[2 + point]?.ellipse(1.0) else panic("P and Q are free")
      truth = survey.points[2 + point].position
      miss = geodesic.between(grs80, adjusted.positions[2 + point], truth)
      parts = toward(miss.start_bearing - ellipse.major_bearing, miss.length)
      squares[2 * point] += (parts.north / ellipse.major).powi(2)
      squares[2 * point + 1] += (parts.east / ellipse.minor).powi(2)
    }
  }

  expect solved >= 390.0

  // The tolerance is about three standard errors, for errors that go by the square of a normal one.
  for sum in squares { expect (sum / solved).sqrt().is_near(1.0, 0.25) }
}

// Two opposite pairs of fixed points, and then two ways to lay out three free ones.
const fixed_places = [(90.0, 0.0), (-90.0, 0.0), (20.0, 10.0), (-20.0, -170.0)]

const free_layouts = [
  [(41.3, 33.7), (-7.9, 58.1), (28.6, 81.2)],
  [(43.1, 31.9), (-7.9, 58.1), (26.3, 84.7)],
]

data Link { from: Size, to: Size, is_distance: Bool }

// The measurements are exact, and the rough positions are the true ones.
fn is_solved_or_defect(
  surface: Ellipsoid,
  free_places: [(F64, F64)],
  links: [Link],
  sets: [(Size, List<Size>)],
) -> Bool {
  points = List.filled_by(7, index => {
    (latitude, longitude) = if index < 4 { fixed_places[index] } else { free_places[index - 4] }
    Point { name: "P{index}", position: at(latitude, longitude), is_fixed: index < 4 }
  })

  truth = points.map(point => point.position)
  var survey = Network { surface, points, measurements: [] }, rng = random.new(1)
  for Link { from, to, is_distance } in links {
    if is_distance {
      add_distance(edit survey, truth, from, to, 0.1)
    } else {
      add_bearing(edit survey, truth, from, to, 0.1)
    }
  }

  for (station, targets) in sets {
    add_set(edit survey, truth, station, targets, 0.1, 0.0, edit rng)
  }

  _ = adjust(survey) catch refusal { return refusal is :loose_groups(_) | :movable_points(_) }

  true
}

// One layout can be weak by accident, but a network that's weak in both is free to move.
test "whatever is free to move on the globe is called a datum defect" (seed: u32) {
  var rng = random.new(seed)
  set_count = each(0, 2)
  for _ in 0..50 {
    // Only on a sphere is every line through the center an axis, so only there is P3 measured to.
    (surface, targets) = if rng.chance(0.5) {
      (grs80, [0, 1, 2, 2, 4, 5, 6])
    } else {
      (Ellipsoid { ..grs80, flattening: 0.0 }, [0, 1, 2, 3, 4, 5, 6])
    }

    var links = List<Link>()
    while links.size < 7 - set_count {
      (from, to) = (4 + rng.below(3), targets[rng.below(7)])
      if from != to { links.push(Link { from, to, is_distance: rng.chance(0.6) }) }
    }

    sets = List.filled_by(set_count, _ => {
      station = Size(4 + rng.below(3))
      others = targets.filter(target => target != station)
      (station, List.filled_by(3, _ => Size(others[rng.below(others.size)])))
    })

    expect free_layouts.any(free_places => is_solved_or_defect(surface, free_places, links, sets))
  }
}

test "turning a set's readings turns its zero, and changes nothing else" (plan: Plan, amount: u16) {
  (survey, _) = simulated(Plan { ..plan, has_sets: true }, 1.0)
  before = adjust(survey)

  // The last two put the zero due north and due south, where its directions' estimates straddle.
  north = before.zeros[0].bearing
  degrees = each(spread(amount, 0.0, 360.0), north, north + 180.0)
  var turned = copy survey
  for edit measurement in turned.measurements {
    if measurement.value is :direction(reading, 0) {
      measurement.value = :direction(angle.turned(reading, degrees), 0)
    }
  }

  after = adjust(turned)
  for set, zero in after.zeros {
    expected = before.zeros[set].bearing - (if set == 0 { degrees } else { 0.0 })
    expect seconds_between(zero.bearing, expected).abs() < 1e-4
    expect zero.scatter.deviation(1.0).is_near(before.zeros[set].scatter.deviation(1.0), 1e-4)
  }

  for point, position in after.positions {
    expect chord(grs80, position, before.positions[point]) < 1e-6
    (some(now), some(was)) =
      (after.scatters[point]?.ellipse(1.0), before.scatters[point]?.ellipse(1.0)) else continue
    expect now.north.is_near(was.north, 1e-6 * was.north)
      and now.east.is_near(was.east, 1e-6 * was.east)
  }

  for index, equation in after.equations {
    expect equation.residual.is_near(before.equations[index].residual, 1e-5)
  }
}

// Returns a network of four points some 20 m apart, with no errors, in which each pair has a
// distance and `angles` more measurements. It's measured at another longitude, so that its own
// positions are rounded differently. The uncertainties are `meters` along or across the line.
fn small_site(fixed_count: Size, angles: Size, meters: F64, edit rng: random.Rng) -> Network {
  center = at(140.0 * rng.float() - 70.0, 0.0)
  truth = List.filled_by(
    4,
    index => grs80.moved(center, toward(90.0 * F64(index) + 30.0 * rng.float(), 14.0)),
  )
  var survey = Network { surface: grs80, points: [], measurements: [] }
  for to in 0..4 {
    for from in 0..to { add_distance(edit survey, truth, from, to, meters) }
  }

  seconds = (meters / 20.0).to_degrees() * 3600.0
  for count in 0..angles {
    (from, to) = (Size(count % 4), Size((count + 1) % 4))
    if count % 3 == 2 {
      add_set(edit survey, truth, from, [to, (count + 2) % 4], seconds, 0.0, edit rng)
    } else {
      add_bearing(edit survey, truth, from, to, seconds)
    }
  }

  east = 358.0 * rng.float() - 179.0
  for index, place in truth {
    position = at(place.latitude, place.longitude + east)
    survey.points.push(Point { name: "P{index}", position, is_fixed: index < fixed_count })
  }

  survey
}

test "rounding never fails the test or makes an outlier" (seed: u32) {
  var rng = random.new(seed)
  var survey = small_site(each(1, 2, 4), each(1, 3, 6), each(1e-4, 1e-6, 1e-8), edit rng)
  for edit measurement in survey.measurements {
    if rng.chance(0.4) {
      measurement.sigma = max(1e-9, measurement.sigma * F64(1e-5).pow(rng.float()))
    }
  }

  adjusted = adjust(survey) catch refusal {
    expect refusal.explain(survey)[0].contains("too weak")
    return
  }

  expect adjusted.agreement.verdict() == :passed
  expect adjusted.scores.all(score => not agreement.is_outlier(score else 0.0))
}

test "however tightly the only bearing is held, chi-square is the same, with a blunder or without" (
  seed: u32,
) {
  var rng = random.new(seed)
  var survey = small_site(1, 1, 1e-4, edit rng)
  :distance(meters) = survey.measurements[0].value else panic("the distances come first")
  survey.measurements[0].value = :distance(meters + each(0.0003, 0.003))
  loose = adjust(survey)
  survey.measurements[6].sigma = each(1e-3, 1e-5, 3e-6)
  expect adjust(survey).agreement.chi_square.is_near(loose.agreement.chi_square, 0.005)
}

test "a real blunder is reported, even beside measurements that are finer than rounding" (
  seed: u32,
) {
  var rng = random.new(seed)
  var survey = small_site(2, 1, 1e-4, edit rng)
  survey.measurements[0].sigma = 2e-9  // It joins the fixed points.
  blunder = each(0, 5)
  :distance(meters) = survey.measurements[blunder].value else panic("the distances come first")
  survey.measurements[blunder].value = :distance(meters + 0.01)
  adjusted = adjust(survey)
  expect adjusted.agreement.verdict() == :failed
    and adjusted.scores[blunder] is some(score)
    and score > 3.29
}
