// Tries the fit on networks that are hard for it, against the truth and the dense model.
import random
import ./adjustment { Adjustment, adjust }
import ./angle
import ./dense_model { expect_best }
import ./descent
import ./ellipsoid { Position }
import ./equation { toward }
import ./geodesic
import ./hard_networks { Layout, Start, Trial, Weights, surveyed, surveyed_by_sets }
import ./helpers { at, chord, grs80, spread }
import ./network { Measurement, Network, Point }
import ./second_place
import ./surveys { Site, add_bearing, add_distance, misfit, shuffled_lines, survey_of }
import ./unknowns { Unknowns }

test "however hard the network, coordinates that are given fit better than any nearby" (seed: u32) {
  (survey, _) = surveyed(Trial {
    site: Site.all[Int(seed) % Site.all.size],
    layout: each(Layout.all),
    weights: each(Weights.all),
    start: each(Start.all),
    seed,
  })

  expect_best(survey, adjust(survey) catch _ { return })
}

test "hard networks of directions are solved, with the model's uncertainties" {
  (layout, weights) = (each(Layout.all), each(Weights.all))
  for seed in 0..8 {
    (survey, truth) = surveyed_by_sets(Trial {
      site: Site.all[seed % Site.all.size],
      layout,
      weights,
      start: :good,
      seed: u32(seed),
    })

    adjusted = adjust(survey)
    expect is_solved(survey, adjusted, truth)
    expect_best(survey, adjusted)
  }
}

// This ends with a bearing 3 arcseconds short of half a turn out, which a nudge takes past that.
test "a hollow can lie right beside the crest where a bearing is reversed" {
  (survey, _) = surveyed(Trial {
    site: :town,
    layout: :straight,
    weights: :uneven,
    start: :wild,
    seed: 625_231_616,
  })

  adjusted = adjust(survey)
  expect adjusted.agreement.verdict() == :failed
  expect_best(survey, adjusted)
}

// The distances are a centimeter too long to meet on the line, so P fits better on either side of
// it. On the line, the two sides pull equally.
test "a rough position that's balanced between two better fits doesn't stay there" {
  (end, middle, meters, bearing) = each(
    ("0 0.02", "0 0.01", 1113.205, 90),
    ("0 0.02", "0 0.013", 1113.205, 90),
    ("0.02 0", "0.01 0", 1105.753, 0),
  )

  survey = survey_of(
    "point A 0 0 fixed; point B {end} fixed; point P {middle}; bearing A P {bearing} 1000"
      + "; distance A P {meters} 0.01; distance B P {meters} 0.01"
  )

  expect_best(survey, adjust(survey))
}

test "a network of a few meters doesn't stay on a ridge" {
  survey = survey_of(
    "point A 0 0 fixed; point B 0 0.0000538989 fixed; point P 0 0.00002694945; bearing A B 90 1"
      + "; bearing A P 90 1375; distance A P 3.0003 0.0002; distance B P 3.0003 0.0002"
  )

  expect_best(survey, adjust(survey))
}

// The bearing holds P half as firmly as the long distances push it off the line.
test "no ridge is settled on, whatever its size and its place in the file" (lines_before: u8) {
  (meters, sigma) = each((3.0, 0.0002), (10.0, 0.001), (100.0, 0.001), (1000.0, 0.01))
  degrees = (meters / grs80.semi_major_axis).to_degrees()
  seconds = (sigma / meters).sqrt().to_degrees() * 3600.0
  survey = survey_of(
    "point A 0 0 fixed; point B 0 {2.0 * degrees} fixed; point P 0 {degrees}"
      + "; bearing A B 90 1".repeat(lines_before)
      + "; bearing A P 90 {seconds}"
      + "; distance A P {meters + sigma} {sigma}; distance B P {meters + sigma} {sigma}"
  )

  expect_best(survey, adjust(survey))
}

// The firmer bearings make a ridge so gentle that the rounds take over 50 to slide off it.
test "a point doesn't stay between two better fits, in any order of its lines" {
  (seconds, latitude, chi_square) = each((2400, 0.000_001_829, 1.67), (1950, 0.000_000_926, 1.98))
  var lines: List<Text> = ["distance A P 25.002 0.002", "distance B P 25.002 0.002"]
  if each(false, true) { lines.reverse() }
  lines.insert(each(0..3), "bearing A P 90 {seconds}")
  lines.insert(each(0..4), "bearing A P 90 {seconds}")
  adjusted = adjust(
    survey_of(
      "point A 0 0 fixed; point B 0 0.000449157642 fixed; point P 0 0.000224578821; {lines.join(";")}"
    )
  )

  expect adjusted.positions[2].latitude.abs().is_near(latitude, 0.5e-9)
  expect adjusted.agreement.chi_square.is_near(chi_square, 0.005)
}

// Each set holds P as firmly as the two bearings of 2400 arcseconds above do.
test "a point that directions hold between two better fits doesn't stay there" {
  readings = each(
    "direction A B 17 1200; direction A P 17 1200",
    "direction P A 300 2400; direction P B 120 2400",
  )

  survey = survey_of(
    "point A 0 0 fixed; point B 0 0.000449157642 fixed; point P 0 0.000224578821"
      + "; distance A P 25.002 0.002; distance B P 25.002 0.002; {readings}"
  )

  // The rounds may slide off by themselves, so the way down is tried alone too.
  ridge = survey.points.map(point => point.position)
  below = descent.below_ridge(survey, Unknowns(survey), ridge) else panic("it's a ridge")
  for positions in [below, adjust(survey).positions] {
    expect positions[2].latitude.abs().is_near(0.000_001_829, 0.5e-9)
  }
}

// `count` free points lie in a row between two fixed ones, and each leg is measured `sigma` too
// long. That pushes them into a zigzag, `push` times as hard as their bearings hold them in line.
data Ridge { site: Site, count: Size, meters: F64, sigma: F64, push: F64 }

// A plain move strays from the geodesic by a millimeter or so, which would tilt a ridge.
fn in_line(start: Position, heading: F64, meters: F64) -> Position {
  if meters == 0.0 { return start }
  near = grs80.moved(start, toward(heading, meters))
  line = geodesic.between(grs80, start, near)
  aside = meters * (heading - line.start_bearing).to_radians().sin()
  grs80.moved(near, toward(line.end_bearing + 90.0, aside))
}

fn on_ridge(ridge: Ridge, edit rng: random.Rng) -> Network {
  heading = 360.0 * rng.float()
  points = List.filled_by(ridge.count + 2, index => Point {
    name: "P{index}",
    position: in_line(ridge.site.center, heading, F64(index) * ridge.meters),
    is_fixed: index == 0 or index > ridge.count,
  })

  zigzag = 1.0 + (180.0 / F64(ridge.count + 1)).to_radians().cos()
  sideways = (ridge.push * ridge.meters * ridge.sigma / zigzag).sqrt()
  row = points.map(point => point.position)
  var survey = Network { surface: grs80, points, measurements: [] }
  for to in 1..row.size {
    add_distance(edit survey, row, to - 1, to, ridge.sigma, error: 1.0)
    if survey.points[to].is_fixed { continue }

    seconds = (sideways / geodesic.between(grs80, row[0], row[to]).length).to_degrees() * 3600.0
    for _ in 0..2 { add_bearing(edit survey, row, 0, to, seconds) }
  }

  rng.shuffle(edit survey.measurements)
  survey
}

fn expect_all_gained(ridge: Ridge, seed: u32) {
  var rng = random.new(seed)
  survey = on_ridge(ridge, edit rng)

  // This is the exact answer on flat ground. Each length is rounded by a nanometer or two.
  start = F64(ridge.count + 1)
  gain = start * (1.0 - 1.0 / ridge.push).powi(2)
  tolerance = 0.05 * gain + start * 2e-9 / ridge.sigma
  expect misfit(survey, adjust(survey).positions).is_near(start - gain, tolerance)
}

test "a fit that starts on a ridge gains all that there is to gain" (site: Site, seed: u32) {
  (meters, sigma) = each((3.0, 0.0002), (25.0, 0.002), (1000.0, 0.01))
  ridge = Ridge { site, count: each(1..=3), meters, sigma, push: each(1.01, 1.05, 1.3, 2.0) }
  expect_all_gained(ridge, seed)
}

test "a ridge is left even if the first way off it that's found is level" {
  expect_all_gained(
    Ridge { site: :continent, count: 3, meters: 3.0, sigma: 0.0002, push: 1.01 },
    25_604,
  )
}

test "hundreds of ridges in one network are all left" {
  var rng = random.new(1), least = 0.0
  var survey = Network { surface: grs80, points: [], measurements: [] }
  for _ in 0..200 {
    push = 1.05 + 0.2 * rng.float()
    meters = 3.0 * F64(100.0).pow(rng.float())
    part = on_ridge(Ridge { site: :town, count: 1, meters, sigma: 0.001, push }, edit rng)
    first = survey.points.size
    survey.points.extend(part.points)
    survey.measurements.extend(part.measurements.map(measurement => Measurement {
      ..measurement,
      from: first + measurement.from,
      to: first + measurement.to,
    }))

    least += 2.0 - 2.0 * (1.0 - 1.0 / push).powi(2)
  }

  // The gentlest ridge would add 0.004.
  expect misfit(survey, adjust(survey).positions).is_near(least, 0.002)
}

// Pulling too long a step back onto the arcs would bring P back to where it was, which is level.
test "a gentle ridge is left between long, precise distances" {
  adjusted = adjust(
    survey_of(
      "point A 0 0 fixed; point P 0 0.007874978080314026; point B 0 0.01574995616062805 fixed"
        + "; distance B P 876.6403320741346 0.00178216538636348; bearing A P 90 308.450299040598"
        + "; distance A P 876.6403320741346 0.00178216538636348; bearing A P 90 308.450299040598"
    )
  )

  expect adjusted.positions[1].latitude.abs().is_near(0.000_004_82, 1e-8)
}

// The rounding in so large a chi-square is more than P has to gain.
test "a blunder in another part of the network doesn't hide a ridge" {
  blunder = each("distance B Q 3000 0.002", "distance A B 500000 0.001")
  adjusted = adjust(
    survey_of(
      "point A 0 0 fixed; point B 0 0.000449157642 fixed; point P 0 0.000224578821"
        + "; bearing A P 90 2400; distance A P 25.002 0.002"
        + "; bearing A P 90 2400; distance B P 25.002 0.002"
        + "; point Q 0.02 0.000449; distance B Q 1000 0.002; bearing B Q 0 1; {blunder}"
    )
  )

  expect adjusted.positions[2].latitude.abs().is_near(0.000_001_829, 0.5e-9)
}

// The way down follows the arc of the distance from A, which is 1,000 times as precise as the
// other.
test "a gentle ridge is left along a precise arc" {
  adjusted = adjust(
    survey_of(
      "point A 0 0 fixed; point P 0 0.003972600824752; point B 0 -0.007945201649504 fixed"
        + "; bearing A P 90 5989.19; distance B P 1326.437598 0.174022"
        + "; bearing A P 90 5989.19; distance A P 442.2279011824 0.000174022"
    )
  )

  expect adjusted.positions[1].latitude.abs().is_near(0.000_016_3, 1e-7)
}

// The best fit can't be worse than the truth, so one that is has found some other hollow.
fn is_solved(survey: Network, adjusted: Adjustment, truth: [Position]) -> Bool {
  misfit(survey, adjusted.positions) <= misfit(survey, truth)
}

test "a braced network is solved, even from poor rough positions" (site: Site, seed: u32) {
  start = each(Start.good, Start.poor)
  (survey, truth) =
    surveyed(Trial { site, layout: :braced, weights: each(Weights.all), start, seed })
  expect is_solved(survey, adjust(survey), truth)
}

// The fit is local and undamped, so the worse the start, the more often it's refused or misled.
table least_solved_of_100(start: Start, layout: Layout) -> Int {
  :good | _                    => 100
  :poor | :braced or :straight => 100
  :poor | :thin_bearings       => 95
  :poor | :thin_distances      => 70
  :wild | :braced or :straight => 65
  :wild | :thin_distances      => 50
  :wild | :thin_bearings       => 25
}

test "most hard networks are solved, and the rest are refused or fail the chi-square test" {
  (layout, weights, start) = (each(Layout.all), each(Weights.all), each(Start.all))
  var solved = 0
  for seed in 0..100 {
    site = Site.all[seed % Site.all.size]
    (survey, truth) = surveyed(Trial { site, layout, weights, start, seed: u32(seed) })
    adjusted = adjust(survey) catch _ { continue }
    if is_solved(survey, adjusted, truth) {
      solved += 1
    } else if layout.has_bearings {  // With distances alone, a mirror image can pass the test.
      expect adjusted.agreement.verdict() == :failed
    }
  }

  expect solved >= least_solved_of_100(start, layout)
}

// P is a few kilometers beyond B, so that the lines to it from A and B meet at about `degrees`. It
// has one bearing on each, taken from either end, and a rough position that's about 100 m out.
fn intersection(degrees: F64, edit rng: random.Rng) -> Network {
  a = at(140.0 * rng.float() - 70.0, 0.0)
  heading = 360.0 * rng.float()
  b = grs80.moved(a, toward(heading, 1000.0))
  exact = grs80.moved(a, toward(heading + 2.0 * degrees, 2000.0 + 2000.0 * rng.float()))
  truth = [a, b, exact]

  var survey = Network { surface: grs80, points: [], measurements: [] }
  for station in [Size(0), Size(1)] {
    (from, to) = if rng.chance(0.5) { (station, Size(2)) } else { (Size(2), station) }
    add_bearing(edit survey, truth, from, to, 10.0, rng.normal())
  }

  rough = grs80.moved(exact, toward(360.0 * rng.float(), 100.0))
  survey.points = [
    Point { name: "A", position: a, is_fixed: true },
    Point { name: "B", position: b, is_fixed: true },
    Point { name: "P", position: rough, is_fixed: false },
  ]

  survey
}

test "a survey of a few kilometers never puts a point in another district" (seed: u32) {
  var rng = random.new(seed)
  degrees = each(0.003, 0.03, 0.3, 3.0, 20.0)
  for _ in 0..20 {
    survey = intersection(degrees, edit rng)
    adjusted = adjust(survey) catch _ {
      expect degrees < 3.0
      continue
    }

    expect chord(grs80, adjusted.positions[2], survey.points[2].position) < 50_000.0
  }
}

// P's bearings bend it along its line, and the arc round P bends Q the other way.
test "the bends of bearings and of distances add up as the model's do" {
  survey = survey_of(
    "point A 0 -0.00001 fixed; point B 0 0.00001 fixed; point P 0.009 0; point Q 0.0108 0"
      + "; bearing A P 0.0638 30; bearing B P 359.9362 30"
      + "; distance P Q 200 0.01; bearing P Q 0 36000"
  )

  expect_best(survey, adjust(survey))
}

// Q is on a long arc round P, and B sights it along that arc, so B's zero mostly turns by the bend.
test "a zero's deviation allows for the bends, as the model's does" {
  survey = survey_of(
    "point P 0 0 fixed; point Q 0.009 0; point B 0.009043695 0.01 fixed"
      + "; distance P Q 1000 0.002; bearing P Q 0 1000; direction B Q 0 1"
      + each("", "; point R 0 0.01; direction B R 270 1; distance B R 1000 0.01")
  )

  // The bend gives 3.77 arcseconds, the reading 1 and the distance 0.37.
  adjusted = adjust(survey)
  expect adjusted.zeros[0].scatter.deviation(1.0).is_near(3.92, 0.005)
  expect_best(survey, adjusted)
}

// Returns exactly where each point is adjusted to, by name, or none if the network is refused.
fn outcome_of(survey: Network) -> Map<Text, Position>? {
  adjusted = adjust(survey) catch _ { return none }
  Map.of_pairs(
    List.filled_by(survey.points.size, at => (survey.points[at].name, adjusted.positions[at]))
  )
}

// Rounds that wander can magnify a difference in the last bit until it decides whether they settle.
// So nothing less than the very same positions shows that the order can't matter.
test "the order of the lines changes nothing in the fit, not even its rounding" (seed: u32) {
  trial = Trial {
    site: Site.all[Int(seed) % Site.all.size],
    layout: each(Layout.all),
    weights: :uneven,
    start: each(Start.good, Start.wild),
    seed,
  }

  var survey = if each(false, true) { surveyed_by_sets(trial).0 } else { surveyed(trial).0 }

  // The last is read again, a little differently.
  var again = survey.measurements[survey.measurements.size - 1]
  if again.value is :direction(degrees, set) {
    again.value = :direction(angle.turned(degrees, 1e-7), set)
  }

  survey.measurements.push(again)
  expect outcome_of(survey_of(shuffled_lines(survey, seed).join(";"))) == outcome_of(survey)
}

// The looser the bearings, the less each swing about the answer falls short of the one before. Up
// to about 1,835 arcseconds they'd die away in the end.
fn swinging(seconds: F64) -> Network {
  survey_of(
    "point A 52 1 fixed; point B 52 1.0017466852 fixed; point P 52 1.00104"
      + "; bearing P B 90.45 {seconds}; bearing A P 89.31 {seconds}"
      + "; distance A P 71.6451 0.002; distance P B 48.3113 0.002"
  )
}

test "a sound fit isn't refused for closing in slowly" (fraction: u16) {
  survey = swinging(spread(fraction, 1500.0, 1825.0))
  expect_best(survey, adjust(survey))
}

test "a fit whose swings would never die away is refused" (fraction: u16) {
  expect adjust(swinging(spread(fraction, 1850.0, 3000.0))) fails :unsettled(2, 50)
}

// What holds a point that starts in line with A, B and C.
table Ties        | lines: Str {
  distances       | "distance A P; distance P B"
  three_distances | "distance A P; distance B P; distance C P"
  bearings        | "bearing A P; bearing P B"
  intersection    | "direction A B; direction A P; direction B A; direction B P"
  resection       | "direction P A; direction P B; direction P C"
  with_side_shot  | "distance A P; distance B P; distance P Q; bearing P Q"
  two_points      | "distance A P; distance B P; bearing A Q; bearing B Q"
  two_sighted     | "bearing A P; bearing B P; bearing A Q; bearing B Q; bearing P Q"
}

// The rough positions are rounded so that they lie along a meridian, a parallel or a diagonal. Only
// the first is a geodesic, but the others are within a hair of one.
test "a sound network is solved from rough positions that are in line" (seed: u32) {
  var rng = random.new(seed)
  (ties, (north, east)) = (each(Ties.all), each((1.0, 0.0), (0.0, 1.0), (1.0, -3.0)))
  (latitude, unit) = (F64(rng.below(141) - 70), F64(0.1).powi(2 + rng.below(3)))
  var lines = List<Text>(), truth = Map<Text, Position>()
  for (name, step) in [("C", -2.0), ("A", 0.0), ("B", 3.0), ("P", 1.0), ("Q", 2.0)] {
    if name == "Q" and not ties.lines.contains("Q") { continue }
    rough = at(latitude + north * unit * step, 1.0 + east * unit * step)
    lines.push(
      "point {name} {rough.latitude} {rough.longitude} {if name < "P" { "fixed" } else { "" }}"
    )
    truth[name] = rough
    if name < "P" { continue }

    leg = geodesic.between(grs80, truth["A"], truth["B"])
    turn = (if rng.chance(0.5) { 60.0 } else { 240.0 }) + 60.0 * rng.float()
    truth[name] =
      grs80.moved(rough, toward(leg.start_bearing + turn, leg.length * (0.02 + 0.15 * rng.float())))
  }

  for tie in ties.lines.split(';') {
    [kind, from, to] = tie.words().list()[..] else panic("it has three words")
    line = geodesic.between(grs80, truth[from], truth[to])
    lines.push(
      if kind == "distance" { "{tie} {line.length} 0.003" } else { "{tie} {line.start_bearing} 3" }
    )
  }

  // Distances fit as well on the other side, so it's the fit that's checked, and not the place.
  survey = survey_of(lines.join(";"))
  adjusted = adjust(survey)
  var positions = copy adjusted.positions

  // Three stations that are a hair off one geodesic make one side fit worse. As anywhere, the rough
  // position chooses the side, and the other is given as a second place.
  if ties is :three_distances
      and east != 0.0
      and second_place.find_all(survey, adjusted).first() is some(other) {
    if other.added < 0.0 { positions[other.point] = other.position }
  }

  expect misfit(survey, positions) < 1e-3
}
