import random
import ./adjustment { adjust }
import ./equation { toward }
import ./helpers { at, chord, grs80 }
import ./surveys { Site, add_bearing, add_distance, add_set, misfit, survey_of }

fn places_in(survey: Network) -> List<SecondPlace> { find_all(survey, adjust(survey)) }

// Expects that the place is as far away and adds as much as stated, and fits better than any
// nearby.
fn expect_as_stated(survey: Network, adjusted: Adjustment, place: SecondPlace) {
  var positions = copy adjusted.positions
  positions[place.point] = place.position
  least = misfit(survey, positions)
  expect place.added < 10.0
  expect place.added.is_near(least - misfit(survey, adjusted.positions), 1e-4)

  line = geodesic.between(survey.surface, adjusted.positions[place.point], place.position)
  expect place.away == line.length and place.away > 0.001
  ellipse =
    adjusted.scatters[place.point]?.ellipse(1.0) else panic("only a free point has a second place")
  for turn in 0..12 {
    nudge = toward(30.0 * F64(turn), min(0.05 * ellipse.minor, 0.01 * place.away))
    positions[place.point] = survey.surface.moved(place.position, nudge)
    expect misfit(survey, positions) > least
  }
}

// Returns the ends of a line between the first point and a station.
fn either_way(station: Size, edit rng: random.Rng) -> (Size, Size) {
  if rng.chance(0.5) { (0, station) } else { (station, 0) }
}

// Adds a distance or a bearing whose uncertainty is a `share` of its length, or of a radian.
fn add_tie(
  edit survey: Network,
  truth: [Position],
  ends: (Size, Size),
  is_distance: Bool,
  share: F64,
  error: F64,
) {
  (from, to) = ends
  if is_distance {
    meters = share * geodesic.between(grs80, truth[from], truth[to]).length
    add_distance(edit survey, truth, from, to, meters, error)
  } else {
    add_bearing(edit survey, truth, from, to, share.to_degrees() * 3600.0, error)
  }
}

// The first point is free, and has one measurement with each of the others. The first is a
// distance. The stations stray from one line by `width`, as a share of their spacing.
fn one_point(site: Site, count: Size, width: F64, edit rng: random.Rng) -> Network {
  heading = 360.0 * rng.float()
  points = List.filled_by(count + 1, index => {
    along = toward(heading, site.spacing * rng.normal())
    spread = if index == 0 { F64(0.01).pow(rng.float()) } else { width }
    across = toward(heading + 90.0, site.spacing * spread * rng.normal())
    shift = NorthEast { north: along.north + across.north, east: along.east + across.east }
    Point { name: "P{index}", position: grs80.moved(site.center, shift), is_fixed: index > 0 }
  })

  truth = points.map(point => point.position)
  var survey = Network { surface: grs80, points, measurements: [] }
  for station in 1..=count {
    ends = either_way(station, edit rng)
    share = 1e-5 * F64(300.0).pow(rng.float())
    add_tie(edit survey, truth, ends, station == 1 or rng.chance(0.7), share, rng.normal())
  }

  survey
}

// The model knows nothing of crossings. It runs the whole fit again from each start. No other
// answer that fits about as well may be nearer than the place that's given.
fn expect_as_refitting_finds(survey: Network, adjusted: Adjustment, starts: [Position]) {
  told = find_all(survey, adjusted).first()
  if told is some(place) { expect_as_stated(survey, adjusted, place) }

  var moved = copy survey
  for start in starts {
    moved.points[0].position = start
    positions = fit.settle(moved, Unknowns(moved)).positions catch _ { continue }
    away = geodesic.length(grs80, adjusted.positions[0], positions[0])
    if away > 0.01 and misfit(survey, positions) < adjusted.agreement.chi_square + 10.0 {
      expect told is some(place) and place.away < away + 0.002
    }
  }
}

test "a point is told of any other answer that the fit can find, and of nothing false" (
  site: Site,
  seed: u32,
) {
  var rng = random.new(seed)
  survey = one_point(site, each(2, 3, 5, 12), each(0.0, 1e-4, 1.0), edit rng)
  adjusted = adjust(survey) catch _ { return }
  :distance(meters) = survey.measurements[0].value else panic("the first one is a distance")
  starts = List.filled_by(
    8,
    turn => grs80.moved(survey.points[1].position, toward(45.0 * F64(turn), meters)),
  )
  expect_as_refitting_finds(survey, adjusted, starts)
}

test "a place that fits far better counts as a second place" {
  survey = survey_of(
    "point P -0.001 0.005; point A 0 0 fixed; point B 0 0.01 fixed; point C 0.00002 0.015 fixed"
      + "; distance A P 567.475 0.003; distance B P 567.475 0.003; distance C P 1118.456 0.003"
  )

  adjusted = adjust(survey)
  [place] = find_all(survey, adjusted)[..] else panic("there's one")
  expect_as_stated(survey, adjusted, place)
  expect place.added < -1000.0 and chord(grs80, place.position, at(0.001, 0.005)) < 0.002
}

// Each distance is too long to reach the middle of the triangle, so there's a hollow beyond each
// side.
test "of several second places, the nearest is given" {
  rest = "point A -0.0005 -0.00086 fixed; point B -0.0005 0.00086 fixed"
    + "; point C 0.001 {each(0.000_01, -0.000_01)} fixed"
    + "; distance A P 200 30; distance B P 200 30; distance C P 200 30".repeat(each(2, 40))

  survey = survey_of("point P -0.0015 0; {rest}")
  adjusted = adjust(survey)
  [place] = find_all(survey, adjusted)[..] else panic("there's one")
  expect_as_stated(survey, adjusted, place)

  aways = [0.0013, -0.0013].map(longitude => {
    other = adjust(survey_of("point P 0.00075 {longitude}; {rest}"))
    expect other.agreement.chi_square < adjusted.agreement.chi_square + 10.0
    chord(grs80, adjusted.positions[0], other.positions[0])
  })

  expect (aways[0] - aways[1]).abs() > 0.1 and place.away.is_near(min(aways[0], aways[1]), 0.001)
}

test "repeats that only cross on average still show the mirror image" {
  points = "point P 0.0001 0.01; point A 0 0 fixed; point B 0 0.02 fixed"
  first = "distance A P 1113.17 0.02; distance B P 1113.17 0.02"
  rest = "; distance A P 1113.2 0.021; distance B P 1113.2 0.021".repeat(50)
  survey = survey_of("{points}; {first}{rest}")
  adjusted = adjust(survey)
  [place] = find_all(survey, adjusted)[..] else panic("there's one")
  expect place.position.latitude.is_near(-adjusted.positions[0].latitude, 1e-9)
}

test "a bearing at the point can cross a long distance again near a pole, or near its target" {
  (points, measurements, second) = each(
    (
      "point P 24.38 146.47; point A 43.4 -155.45 fixed; point B 43.02 -142.52 fixed",
      "distance P A 5644336 1; bearing P B 52.947 1",
      at(78.75, 98.37),
    ),
    (
      "point P 44.78 -179.38; point A 44.45278 159.08534 fixed; point B 44.41879 137.09877 fixed",
      "distance P A 1706544 1; bearing P B 285.0246 1",
      at(44.32, 137.61),
    ),
  )

  survey = survey_of("{points}; {measurements}")
  adjusted = adjust(survey)
  [place] = find_all(survey, adjusted)[..] else panic("there's one")
  expect_as_stated(survey, adjusted, place)
  expect chord(grs80, place.position, second) < 5000.0
}

test "a second place is given even if there's no converging geodesic to it" {
  survey = survey_of(
    "point P 0 89.8; point A -30 0 fixed; point B 30 0 fixed; distance A P 9995272 1; distance B P 9995272 1"
  )

  adjusted = adjust(survey)
  [place] = find_all(survey, adjusted)[..] else panic("there's one")
  expect geodesic.between(grs80, adjusted.positions[0], place.position) fails :not_converged
  expect place.position.longitude.is_near(-adjusted.positions[0].longitude, 1e-9)
  expect 19_970_000.0 < place.away < 20_003_932.0
}

test "bearings alone, and points that can only flip together, get no second place" {
  fixed = "point A 0 0 fixed; point B 0 0.01 fixed; point P 0.005 0.005"
  expect places_in(survey_of("{fixed}; bearing A P 45.2 1; bearing B P 314.8 1")).is_empty()
  expect places_in(
    survey_of(
      "{fixed}; point Q 0.01 0.005; distance A P 784.6 0.1; distance B P 784.6 0.1"
        + "; distance A Q 1237.9 0.1; distance B Q 1237.9 0.1; distance P Q 552.9 0.1"
    )
  ).is_empty()
}

test "a direction to the point crosses a distance again, if its set has another target" {
  points = "point P 52.0011 1.0047; point A 52 1 fixed; point B 51.9919114 1.0043682 fixed"
    + "; point C 52.01 1.0043682 fixed; distance A P 343.628 0.003"

  survey = survey_of("{points}; direction B P 11:14:08 3; direction B C 10 3")
  adjusted = adjust(survey)
  [place] = find_all(survey, adjusted)[..] else panic("there's one")
  expect_as_stated(survey, adjusted, place)
  expect chord(grs80, place.position, at(51.998_797_930, 1.004_608_828)) < 0.001
}

// From C, the two places are 11 arcseconds apart. A zero that stayed put would add over 100.
test "a set's zero is fitted afresh at the second place, so only its other targets can rule it out" {
  mirrored = "point P 0.00003 0.005; point A 0 0 fixed; point B 0 0.01 fixed; point C 0 1.1 fixed"
    + "; distance A P 556.6073 0.00001; distance B P 556.6073 0.00001; direction C P 0:00:05.6 1"

  (backsight, added) = each(("", 0.0), ("direction C A 0 5", 4.83))
  survey = survey_of("{mirrored}; {backsight}")
  adjusted = adjust(survey)
  [place] = find_all(survey, adjusted)[..] else panic("there's one")
  expect_as_stated(survey, adjusted, place)
  expect place.added.is_near(added, 0.02)
  expect places_in(survey_of("{mirrored}; direction C A 0 2")).is_empty()
}

// What the first point has: how many targets each set that's read there has, how many sets sight
// it, and how many distances and bearings.
table Mix               | angles: [Int; 2] | sightings: Int | distances: Int | bearings: Int {
  arc_and_distance      | [2, 0]           | 0              | 1              | 0
  arc_and_bearing       | [2, 0]           | 0              | 0              | 1
  arc_and_sighting      | [2, 1]           | 1              | 0              | 0
  two_arcs              | [2, 2]           | 0              | 0              | 0
  sighting_and_distance | [0, 0]           | 1              | 1              | 0
  resection             | [3, 0]           | 0              | 0              | 0
  everything            | [4, 2]           | 1              | 1              | 0
}

// The first point is free, and is measured with some of five fixed ones, to a `share` of a radian
// or of the spacing.
fn one_point_with_sets(site: Site, mix: Mix, share: F64, edit rng: random.Rng) -> Network {
  truth = List.filled_by(
    6,
    _ => grs80.moved(site.center, toward(360.0 * rng.float(), site.spacing * rng.normal())),
  )
  points = List.filled_by(6, index => Point {
    name: "P{index}",
    position: truth[index],
    is_fixed: index > 0,
  })

  var survey = Network { surface: grs80, points, measurements: [] }
  seconds = share.to_degrees() * 3600.0
  for count in mix.angles {
    targets = List.filled_by(count, _ => Size(1 + rng.below(5)))
    if count > 0 {
      add_set(edit survey, truth, 0, targets, seconds, 1.0, edit rng)
    }
  }

  for _ in 0..mix.sightings {
    station = Size(1 + rng.below(3))
    add_set(edit survey, truth, station, [station + 1, 0, station + 2], seconds, 1.0, edit rng)
  }

  for count in 0..mix.distances + mix.bearings {
    ends = either_way(1 + rng.below(5), edit rng)
    add_tie(edit survey, truth, ends, count < mix.distances, share, rng.normal())
  }

  survey
}

test "a point with directions is told of any other answer that the fit can find, and of nothing false" {
  (mix, share) = (each(Mix.all), each(1e-5, 3e-3))
  for seed in 0..15 {
    // On a continent, the fit also finds answers on the far side of the globe, which aren't looked
    // for.
    site = [Site.town, Site.date_line, Site.pole][seed % 3]
    var rng = random.new(seed)
    survey = one_point_with_sets(site, mix, share, edit rng)
    adjusted = adjust(survey) catch _ { continue }
    starts = List.filled_by(20, count => {
      grs80.moved(
        survey.points[1 + count / 4].position,
        toward(90.0 * F64(count), 0.3 * site.spacing),
      )
    })

    expect_as_refitting_finds(survey, adjusted, starts)
  }
}

test "a sight to another name for the same target hides no second place" {
  points =
    "point P 52.0039 1.0019; point A 52 1 fixed; point Twin 52 1 fixed; point B 52 1.0043682 fixed"
  readings = "direction P A 56:40:59.7 2; direction P Twin 56:40:59.7 2; direction P B 18:35:56.2 2"
  [place] = places_in(survey_of("{points}; {readings}; distance P A 452.837 0.003"))[..]
    else panic("there's one")
  expect place.away.is_near(330.437, 0.001)
}

// The bearing's line crosses the distance's arc twice, and both places fit exactly.
test "rounding in a held bearing adds nothing to a second place" (seed: u32) {
  var rng = random.new(seed)
  survey = survey_of(
    "point P 52.00008 1.0001; point A 52 1 fixed; point B 51.9998 1.0001 fixed"
      + "; distance A P {11.0 + rng.float()} 0.00005; bearing B P {rng.float()} {each(0.001, 1e-6)}"
  )

  [place] = places_in(survey)[..] else panic("there's one")
  expect place.added.abs() < 0.005
}
