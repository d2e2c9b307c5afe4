// Tries the fit on networks that are hard for it, against a model that uses neither its slopes nor
// its solver.
import random
import ./adjustment { Adjustment, adjust }
import ./angle { Bearing }
import ./descent
import ./ellipsoid { NorthEast, Position }
import ./equation { toward }
import ./geodesic
import ./helpers { at, chord, grs80, spread }
import ./network { Measurement, Network, Point, Value }
import ./second_place
import ./surveys {
  Site, add_bearing, add_distance, add_set, gaps, misfit, seconds_between, shuffled_lines,
  survey_of, zero_of,
}
import ./unknowns { Unknowns }

// Five points lie along a line, and the first two are fixed. A layout's `width` is how far they
// stray from it, as a share of their spacing.
table Layout     | width: F64 | has_distances: Bool | has_bearings: Bool {
  braced         | 1.0        | true                | true
  straight       | 0.0        | true                | true
  thin_distances | 0.05       | true                | false
  thin_bearings  | 0.01       | false               | true
}

// Each measurement's uncertainty is from 1 to `range` times the finest.
table Weights | range: F64 {
  even        | 3.0
  uneven      | 10_000.0
}

// How far out the rough positions are, as a share of the spacing.
table Start | slip: F64 {
  good      | 0.001
  poor      | 0.1
  wild      | 1.0
}

data Trial { site: Site, layout: Layout, weights: Weights, start: Start, seed: u32 }

// Returns a noisy survey of every pair of points, and the points' true positions.
fn surveyed(trial: Trial) -> (Network, List<Position>) {
  var rng = random.new(trial.seed)
  spacing = trial.site.spacing
  heading = 6.3 * rng.float()
  var truth = List<Position>(), points = List<Point>()
  for index, place in [-2.0, 2.0, -1.0, 0.0, 1.0] {
    along = spacing * (place + 0.2 * rng.float())
    side = if index < 2 { 0.0 } else if index == 3 { -1.0 } else { 1.0 }
    across = spacing * trial.layout.width * side * (1.0 + 0.2 * rng.float())
    exact = grs80.moved(trial.site.center, NorthEast {
      north: along * heading.cos() - across * heading.sin(),
      east: along * heading.sin() + across * heading.cos(),
    })

    reach = spacing * trial.start.slip
    rough =
      grs80.moved(exact, NorthEast { north: reach * rng.normal(), east: reach * rng.normal() })
    is_fixed = index < 2
    truth.push(exact)
    points.push(Point {
      name: "P{index}",
      position: if is_fixed { exact } else { rough },
      is_fixed,
    })
  }

  var survey = Network { surface: grs80, points, measurements: [] }
  for from in 2..5 {
    for to in 0..from {
      if trial.layout.has_distances {
        meters = 1e-4 * trial.weights.range.pow(rng.float())
        add_distance(edit survey, truth, from, to, meters, rng.normal())
      }

      if trial.layout.has_bearings {
        seconds = 20.0 / spacing * trial.weights.range.pow(rng.float())  // At least 0.1 mm, too.
        add_bearing(edit survey, truth, from, to, seconds, rng.normal())
      }
    }
  }

  (survey, truth)
}

// A motion has two numbers for each point, which are the meters that it goes north and east.
fn after(survey: Network, positions: [Position], motion: [F64], amount: F64) -> List<Position> {
  List.filled_by(positions.size, point => survey.surface.moved(positions[point], NorthEast {
    north: amount * motion[2 * point],
    east: amount * motion[2 * point + 1],
  }))
}

fn less(vector: [F64], multiple: F64, other: [F64]) -> List<F64> {
  List.filled_by(vector.size, i => vector[i] - multiple * other[i])
}

fn dot(a: [F64], b: [F64]) -> F64 { List.filled_by(a.size, i => a[i] * b[i]).sum() }

// `effects` has the change in the gaps that each motion makes.
data Standard { motions: List<List<F64>>, effects: List<List<F64>> }

// Returns independent motions of the free points, each of one standard deviation. Nudging one point
// at a time wouldn't do, since a precise measurement hides a way for two of them to move together.
// This is the Gram-Schmidt method, on the changes in the gaps that small moves make.
fn standard_motions(survey: Network, positions: [Position]) -> Standard {
  shortest = survey.measurements
      .map(each_one => chord(survey.surface, positions[each_one.from], positions[each_one.to]))
      .min()
    else panic("a network has measurements")
  step = 1e-5 * shortest

  var motions = List<List<F64>>(), effects = List<List<F64>>()
  for unknown in 0..2 * positions.size {
    if survey.points[unknown / 2].is_fixed { continue }
    var motion =
      List.filled_by(2 * positions.size, i => if i == unknown { 2.0 * step } else { 0.0 })
    var effect = less(
      gaps(survey, after(survey, positions, motion, 0.5)),
      1.0,
      gaps(survey, after(survey, positions, motion, -0.5)),
    )

    for index, earlier in effects {
      shared_part = dot(effect, earlier)
      effect = less(effect, shared_part, earlier)
      motion = less(motion, shared_part, motions[index])
    }

    size = dot(effect, effect).sqrt()
    effects.push(effect.map(part => part / size))
    motions.push(motion.map(part => part / size))
  }

  Standard { motions, effects }
}

// Returns the motion that would undo how the gaps curve, added up over all the standard motions.
fn bend(survey: Network, positions: [Position], standard: Standard) -> List<F64> {
  step = 0.2
  here = gaps(survey, positions)
  var curve = List.filled(here.size, 0.0)
  for motion in standard.motions {
    ahead = less(gaps(survey, after(survey, positions, motion, step)), 1.0, here)
    behind = less(gaps(survey, after(survey, positions, motion, -step)), 1.0, here)
    for i in 0..here.size { curve[i] += (ahead[i] + behind[i]) / (2.0 * step * step) }
  }

  var total = List.filled(2 * positions.size, 0.0)
  for index, motion in standard.motions {
    total = less(total, dot(standard.effects[index], curve), motion)
  }

  total
}

// Whether a bearing that was nearly half a turn out is now out the other way round. The misfit has
// a crest there, so what's beyond belongs to another hollow.
fn has_flipped(survey: Network, from: [Position], to: [Position]) -> Bool {
  changes = less(gaps(survey, to), 1.0, gaps(survey, from))
  List.filled_by(changes.size, index => index).any(index => {
    measurement = survey.measurements[index]
    measurement.value is :bearing(_) and changes[index].abs() * measurement.sigma > 359.0 * 3600.0
  })
}

// Expects that nothing nearby fits better, and that the factor and the uncertainties without it are
// the model's.
fn expect_best(survey: Network, adjusted: Adjustment) {
  least = misfit(survey, adjusted.positions)
  standard = standard_motions(survey, adjusted.positions)
  motions = standard.motions

  // The nudge is a twentieth of a standard deviation, or more if a huge misfit's rounding needs it.
  nudge = 0.05 * max(least, 1.0).pow(0.25)
  for motion in motions {
    for amount in [nudge, -nudge] {
      nudged = after(survey, adjusted.positions, motion, amount)
      expect misfit(survey, nudged) > least or has_flipped(survey, adjusted.positions, nudged)
    }
  }

  spare = survey.measurements.size - motions.size - survey.sets.size
  enlargement = if adjusted.agreement.verdict() is :failed {
    (least / F64(spare)).sqrt()
  } else {
    1.0
  }

  expect adjusted.agreement.enlargement().is_near(enlargement, 0.001 * enlargement)
  bent = bend(survey, adjusted.positions, standard)
  for point, scatter in adjusted.scatters {
    expect (scatter is none) == survey.points[point].is_fixed
    ellipse = scatter?.ellipse(1.0) else continue
    for part, reported in [ellipse.north, ellipse.east] {
      straight = motions.sum(motion => motion[2 * point + part].powi(2))
      expected = (straight + 3.0 * bent[2 * point + part].powi(2)).sqrt()
      expect reported.is_near(expected, 0.001 * expected)
    }
  }

  for set, zero in adjusted.zeros {
    expect seconds_between(zero.bearing, zero_of(survey, adjusted.positions, set)).abs() < 1e-6
    expected = zero_deviation(survey, adjusted.positions, set, motions, bent)
    expect zero.scatter.deviation(1.0).is_near(expected, 0.001 * expected)
  }
}

// A zero is uncertain by its own readings, and by how it turns with each standard motion.
fn zero_deviation(
  survey: Network,
  positions: [Position],
  set: Size,
  motions: [List<F64>],
  bent: [F64],
) -> F64 {
  (step, here) = (0.2, zero_of(survey, positions, set))
  own = survey.measurements.filter(measurement => measurement.value.set() == set)
  var variance = 1.0 / own.sum(measurement => measurement.sigma.powi(-2))
  var bias = seconds_between(zero_of(survey, after(survey, positions, bent, 1.0), set), here)
  for motion in motions {
    turns = [step, -step].map(amount => {
      seconds_between(zero_of(survey, after(survey, positions, motion, amount), set), here)
    })

    variance += ((turns[0] - turns[1]) / (2.0 * step)).powi(2)
    bias += turns.sum() / (2.0 * step * step)
  }

  (variance + 3.0 * bias * bias).sqrt()
}

test "however hard the network, coordinates that are given fit better than any nearby" (seed: u32) {
  (survey, _) = surveyed(Trial {
    site: Site.all[Int(seed) % Site.all.size],
    layout: each(Layout.all),
    weights: each(Weights.all),
    start: each(Start.all),
    seed,
  })

  expect_best(survey, adjust(survey) catch _ { return })
}

// The same layouts, with a set at every point in place of the bearings.
fn surveyed_by_sets(trial: Trial) -> (Network, List<Position>) {
  (plain, truth) = surveyed(trial)
  var survey = plain, rng = random.new(trial.seed)
  survey.measurements.retain(measurement => measurement.value is :distance(_))
  for station in 0..5 {
    targets = List.filled_by(4, count => Size((station + 1 + count) % 5))
    seconds = 20.0 / trial.site.spacing * trial.weights.range.pow(rng.float())
    add_set(edit survey, truth, station, targets, seconds, 1.0, edit rng)
  }

  (survey, truth)
}

test "hard networks of directions are solved, with the model's uncertainties" {
  (layout, weights) = (each(Layout.all), each(Weights.all))
  for seed in 0..8 {
    (survey, truth) = surveyed_by_sets(Trial {
      site: Site.all[seed % Site.all.size],
      layout,
      weights,
      start: :good,
      seed: u32(seed),
    })

    adjusted = adjust(survey)
    expect is_solved(survey, adjusted, truth)
    expect_best(survey, adjusted)
  }
}

// This ends with a bearing 3 arcseconds short of half a turn out, which a nudge takes past that.
test "a hollow can lie right beside the crest where a bearing is reversed" {
  (survey, _) = surveyed(Trial {
    site: :town,
    layout: :straight,
    weights: :uneven,
    start: :wild,
    seed: 625_231_616,
  })

  adjusted = adjust(survey)
  expect adjusted.agreement.verdict() == :failed
  expect_best(survey, adjusted)
}

// The distances are a centimeter too long to meet on the line, so P fits better on either side of
// it. On the line, the two sides pull equally.
test "a rough position that's balanced between two better fits doesn't stay there" {
  (end, middle, meters, bearing) = each(
    ("0 0.02", "0 0.01", 1113.205, 90),
    ("0 0.02", "0 0.013", 1113.205, 90),
    ("0.02 0", "0.01 0", 1105.753, 0),
  )

  survey = survey_of(
    "point A 0 0 fixed; point B {end} fixed; point P {middle}; bearing A P {bearing} 1000"
      + "; distance A P {meters} 0.01; distance B P {meters} 0.01"
  )

  expect_best(survey, adjust(survey))
}

test "a network of a few meters doesn't stay on a ridge" {
  survey = survey_of(
    "point A 0 0 fixed; point B 0 0.0000538989 fixed; point P 0 0.00002694945; bearing A B 90 1"
      + "; bearing A P 90 1375; distance A P 3.0003 0.0002; distance B P 3.0003 0.0002"
  )

  expect_best(survey, adjust(survey))
}

// The bearing holds P half as firmly as the long distances push it off the line.
test "no ridge is settled on, whatever its size and its place in the file" (lines_before: u8) {
  (meters, sigma) = each((3.0, 0.0002), (10.0, 0.001), (100.0, 0.001), (1000.0, 0.01))
  degrees = (meters / grs80.semi_major_axis).to_degrees()
  seconds = (sigma / meters).sqrt().to_degrees() * 3600.0
  survey = survey_of(
    "point A 0 0 fixed; point B 0 {2.0 * degrees} fixed; point P 0 {degrees}"
      + "; bearing A B 90 1".repeat(lines_before)
      + "; bearing A P 90 {seconds}"
      + "; distance A P {meters + sigma} {sigma}; distance B P {meters + sigma} {sigma}"
  )

  expect_best(survey, adjust(survey))
}

// The firmer bearings make a ridge so gentle that the rounds take over 50 to slide off it.
test "a point doesn't stay between two better fits, in any order of its lines" {
  (seconds, latitude, chi_square) = each((2400, 0.000_001_829, 1.67), (1950, 0.000_000_926, 1.98))
  var lines: List<Text> = ["distance A P 25.002 0.002", "distance B P 25.002 0.002"]
  if each(false, true) { lines.reverse() }
  lines.insert(each(0..3), "bearing A P 90 {seconds}")
  lines.insert(each(0..4), "bearing A P 90 {seconds}")
  adjusted = adjust(
    survey_of(
      "point A 0 0 fixed; point B 0 0.000449157642 fixed; point P 0 0.000224578821; {lines.join(";")}"
    )
  )

  expect adjusted.positions[2].latitude.abs().is_near(latitude, 0.5e-9)
  expect adjusted.agreement.chi_square.is_near(chi_square, 0.005)
}

// Each set holds P as firmly as the two bearings of 2400 arcseconds above do.
test "a point that directions hold between two better fits doesn't stay there" {
  readings = each(
    "direction A B 17 1200; direction A P 17 1200",
    "direction P A 300 2400; direction P B 120 2400",
  )

  survey = survey_of(
    "point A 0 0 fixed; point B 0 0.000449157642 fixed; point P 0 0.000224578821"
      + "; distance A P 25.002 0.002; distance B P 25.002 0.002; {readings}"
  )

  // The rounds may slide off by themselves, so the way down is tried alone too.
  ridge = survey.points.map(point => point.position)
  below = descent.below_ridge(survey, Unknowns(survey), ridge) else panic("it's a ridge")
  for positions in [below, adjust(survey).positions] {
    expect positions[2].latitude.abs().is_near(0.000_001_829, 0.5e-9)
  }
}

// `count` free points lie in a row between two fixed ones, and each leg is measured `sigma` too
// long. That pushes them into a zigzag, `push` times as hard as their bearings hold them in line.
data Ridge { site: Site, count: Size, meters: F64, sigma: F64, push: F64 }

// A plain move strays from the geodesic by a millimeter or so, which would tilt a ridge.
fn in_line(start: Position, heading: F64, meters: F64) -> Position {
  if meters == 0.0 { return start }
  near = grs80.moved(start, toward(heading, meters))
  line = geodesic.between(grs80, start, near)
  aside = meters * (heading - line.start_bearing).to_radians().sin()
  grs80.moved(near, toward(line.end_bearing + 90.0, aside))
}

fn on_ridge(ridge: Ridge, edit rng: random.Rng) -> Network {
  heading = 360.0 * rng.float()
  points = List.filled_by(ridge.count + 2, index => Point {
    name: "P{index}",
    position: in_line(ridge.site.center, heading, F64(index) * ridge.meters),
    is_fixed: index == 0 or index > ridge.count,
  })

  zigzag = 1.0 + (180.0 / F64(ridge.count + 1)).to_radians().cos()
  sideways = (ridge.push * ridge.meters * ridge.sigma / zigzag).sqrt()
  row = points.map(point => point.position)
  var survey = Network { surface: grs80, points, measurements: [] }
  for to in 1..row.size {
    add_distance(edit survey, row, to - 1, to, ridge.sigma, error: 1.0)
    if survey.points[to].is_fixed { continue }

    seconds = (sideways / geodesic.between(grs80, row[0], row[to]).length).to_degrees() * 3600.0
    for _ in 0..2 { add_bearing(edit survey, row, 0, to, seconds) }
  }

  rng.shuffle(edit survey.measurements)
  survey
}

fn expect_all_gained(ridge: Ridge, seed: u32) {
  var rng = random.new(seed)
  survey = on_ridge(ridge, edit rng)

  // This is the exact answer on flat ground. Each length is rounded by a nanometer or two.
  start = F64(ridge.count + 1)
  gain = start * (1.0 - 1.0 / ridge.push).powi(2)
  tolerance = 0.05 * gain + start * 2e-9 / ridge.sigma
  expect misfit(survey, adjust(survey).positions).is_near(start - gain, tolerance)
}

test "a fit that starts on a ridge gains all that there is to gain" (site: Site, seed: u32) {
  (meters, sigma) = each((3.0, 0.0002), (25.0, 0.002), (1000.0, 0.01))
  ridge = Ridge { site, count: each(1..=3), meters, sigma, push: each(1.01, 1.05, 1.3, 2.0) }
  expect_all_gained(ridge, seed)
}

test "a ridge is left even if the first way off it that's found is level" {
  expect_all_gained(
    Ridge { site: :continent, count: 3, meters: 3.0, sigma: 0.0002, push: 1.01 },
    25_604,
  )
}

test "hundreds of ridges in one network are all left" {
  var rng = random.new(1), least = 0.0
  var survey = Network { surface: grs80, points: [], measurements: [] }
  for _ in 0..200 {
    push = 1.05 + 0.2 * rng.float()
    meters = 3.0 * F64(100.0).pow(rng.float())
    part = on_ridge(Ridge { site: :town, count: 1, meters, sigma: 0.001, push }, edit rng)
    first = survey.points.size
    survey.points.extend(part.points)
    survey.measurements.extend(part.measurements.map(measurement => Measurement {
      ..measurement,
      from: first + measurement.from,
      to: first + measurement.to,
    }))

    least += 2.0 - 2.0 * (1.0 - 1.0 / push).powi(2)
  }

  // The gentlest ridge would add 0.004.
  expect misfit(survey, adjust(survey).positions).is_near(least, 0.002)
}

// Pulling too long a step back onto the arcs would bring P back to where it was, which is level.
test "a gentle ridge is left between long, precise distances" {
  adjusted = adjust(
    survey_of(
      "point A 0 0 fixed; point P 0 0.007874978080314026; point B 0 0.01574995616062805 fixed"
        + "; distance B P 876.6403320741346 0.00178216538636348; bearing A P 90 308.450299040598"
        + "; distance A P 876.6403320741346 0.00178216538636348; bearing A P 90 308.450299040598"
    )
  )

  expect adjusted.positions[1].latitude.abs().is_near(0.000_004_82, 1e-8)
}

// The rounding in so large a chi-square is more than P has to gain.
test "a blunder in another part of the network doesn't hide a ridge" {
  blunder = each("distance B Q 3000 0.002", "distance A B 500000 0.001")
  adjusted = adjust(
    survey_of(
      "point A 0 0 fixed; point B 0 0.000449157642 fixed; point P 0 0.000224578821"
        + "; bearing A P 90 2400; distance A P 25.002 0.002"
        + "; bearing A P 90 2400; distance B P 25.002 0.002"
        + "; point Q 0.02 0.000449; distance B Q 1000 0.002; bearing B Q 0 1; {blunder}"
    )
  )

  expect adjusted.positions[2].latitude.abs().is_near(0.000_001_829, 0.5e-9)
}

// The way down follows the arc of the distance from A, which is 1,000 times as precise as the
// other.
test "a gentle ridge is left along a precise arc" {
  adjusted = adjust(
    survey_of(
      "point A 0 0 fixed; point P 0 0.003972600824752; point B 0 -0.007945201649504 fixed"
        + "; bearing A P 90 5989.19; distance B P 1326.437598 0.174022"
        + "; bearing A P 90 5989.19; distance A P 442.2279011824 0.000174022"
    )
  )

  expect adjusted.positions[1].latitude.abs().is_near(0.000_016_3, 1e-7)
}

// The best fit can't be worse than the truth, so one that is has found some other hollow.
fn is_solved(survey: Network, adjusted: Adjustment, truth: [Position]) -> Bool {
  misfit(survey, adjusted.positions) <= misfit(survey, truth)
}

test "a braced network is solved, even from poor rough positions" (site: Site, seed: u32) {
  start = each(Start.good, Start.poor)
  (survey, truth) =
    surveyed(Trial { site, layout: :braced, weights: each(Weights.all), start, seed })
  expect is_solved(survey, adjust(survey), truth)
}

// The fit is local and undamped, so the worse the start, the more often it's refused or misled.
table least_solved_of_100(start: Start, layout: Layout) -> Int {
  :good | _                    => 100
  :poor | :braced or :straight => 100
  :poor | :thin_bearings       => 95
  :poor | :thin_distances      => 70
  :wild | :braced or :straight => 65
  :wild | :thin_distances      => 50
  :wild | :thin_bearings       => 25
}

test "most hard networks are solved, and the rest are refused or fail the chi-square test" {
  (layout, weights, start) = (each(Layout.all), each(Weights.all), each(Start.all))
  var solved = 0
  for seed in 0..100 {
    site = Site.all[seed % Site.all.size]
    (survey, truth) = surveyed(Trial { site, layout, weights, start, seed: u32(seed) })
    adjusted = adjust(survey) catch _ { continue }
    if is_solved(survey, adjusted, truth) {
      solved += 1
    } else if layout.has_bearings {  // With distances alone, a mirror image can pass the test.
      expect adjusted.agreement.verdict() == :failed
    }
  }

  expect solved >= least_solved_of_100(start, layout)
}

// P is a few kilometers beyond B, so that the lines to it from A and B meet at about `degrees`. It
// has one bearing on each, taken from either end, and a rough position that's about 100 m out.
fn intersection(degrees: F64, edit rng: random.Rng) -> Network {
  a = at(140.0 * rng.float() - 70.0, 0.0)
  heading = 360.0 * rng.float()
  b = grs80.moved(a, toward(heading, 1000.0))
  exact = grs80.moved(a, toward(heading + 2.0 * degrees, 2000.0 + 2000.0 * rng.float()))
  truth = [a, b, exact]

  var survey = Network { surface: grs80, points: [], measurements: [] }
  for station in [Size(0), Size(1)] {
    (from, to) = if rng.chance(0.5) { (station, Size(2)) } else { (Size(2), station) }
    add_bearing(edit survey, truth, from, to, 10.0, rng.normal())
  }

  rough = grs80.moved(exact, toward(360.0 * rng.float(), 100.0))
  survey.points = [
    Point { name: "A", position: a, is_fixed: true },
    Point { name: "B", position: b, is_fixed: true },
    Point { name: "P", position: rough, is_fixed: false },
  ]

  survey
}

test "a survey of a few kilometers never puts a point in another district" (seed: u32) {
  var rng = random.new(seed)
  degrees = each(0.003, 0.03, 0.3, 3.0, 20.0)
  for _ in 0..20 {
    survey = intersection(degrees, edit rng)
    adjusted = adjust(survey) catch _ {
      expect degrees < 3.0
      continue
    }

    expect chord(grs80, adjusted.positions[2], survey.points[2].position) < 50_000.0
  }
}

// P's bearings bend it along its line, and the arc round P bends Q the other way.
test "the bends of bearings and of distances add up as the model's do" {
  survey = survey_of(
    "point A 0 -0.00001 fixed; point B 0 0.00001 fixed; point P 0.009 0; point Q 0.0108 0"
      + "; bearing A P 0.0638 30; bearing B P 359.9362 30"
      + "; distance P Q 200 0.01; bearing P Q 0 36000"
  )

  expect_best(survey, adjust(survey))
}

// Q is on a long arc round P, and B sights it along that arc, so B's zero mostly turns by the bend.
test "a zero's deviation allows for the bends, as the model's does" {
  survey = survey_of(
    "point P 0 0 fixed; point Q 0.009 0; point B 0.009043695 0.01 fixed"
      + "; distance P Q 1000 0.002; bearing P Q 0 1000; direction B Q 0 1"
      + each("", "; point R 0 0.01; direction B R 270 1; distance B R 1000 0.01")
  )

  // The bend gives 3.77 arcseconds, the reading 1 and the distance 0.37.
  adjusted = adjust(survey)
  expect adjusted.zeros[0].scatter.deviation(1.0).is_near(3.92, 0.005)
  expect_best(survey, adjusted)
}

// Returns exactly where each point is adjusted to, by name, or none if the network is refused.
fn outcome_of(survey: Network) -> Map<Text, Position>? {
  adjusted = adjust(survey) catch _ { return none }
  Map.of_pairs(
    List.filled_by(survey.points.size, at => (survey.points[at].name, adjusted.positions[at]))
  )
}

// Rounds that wander can magnify a difference in the last bit until it decides whether they settle.
// So nothing less than the very same positions shows that the order can't matter.
test "the order of the lines changes nothing in the fit, not even its rounding" (seed: u32) {
  trial = Trial {
    site: Site.all[Int(seed) % Site.all.size],
    layout: each(Layout.all),
    weights: :uneven,
    start: each(Start.good, Start.wild),
    seed,
  }

  var survey = if each(false, true) { surveyed_by_sets(trial).0 } else { surveyed(trial).0 }

  // The last is read again, a little differently.
  var again = survey.measurements[survey.measurements.size - 1]
  if again.value is :direction(degrees, set) {
    again.value = :direction(angle.turned(degrees, 1e-7), set)
  }

  survey.measurements.push(again)
  expect outcome_of(survey_of(shuffled_lines(survey, seed).join(";"))) == outcome_of(survey)
}

// The looser the bearings, the less each swing about the answer falls short of the one before. Up
// to about 1,835 arcseconds they'd die away in the end.
fn swinging(seconds: F64) -> Network {
  survey_of(
    "point A 52 1 fixed; point B 52 1.0017466852 fixed; point P 52 1.00104"
      + "; bearing P B 90.45 {seconds}; bearing A P 89.31 {seconds}"
      + "; distance A P 71.6451 0.002; distance P B 48.3113 0.002"
  )
}

test "a sound fit isn't refused for closing in slowly" (fraction: u16) {
  survey = swinging(spread(fraction, 1500.0, 1825.0))
  expect_best(survey, adjust(survey))
}

test "a fit whose swings would never die away is refused" (fraction: u16) {
  expect adjust(swinging(spread(fraction, 1850.0, 3000.0))) fails :unsettled(2, 50)
}

// What holds a point that starts in line with A, B and C.
table Ties        | lines: Str {
  distances       | "distance A P; distance P B"
  three_distances | "distance A P; distance B P; distance C P"
  bearings        | "bearing A P; bearing P B"
  intersection    | "direction A B; direction A P; direction B A; direction B P"
  resection       | "direction P A; direction P B; direction P C"
  with_side_shot  | "distance A P; distance B P; distance P Q; bearing P Q"
  two_points      | "distance A P; distance B P; bearing A Q; bearing B Q"
  two_sighted     | "bearing A P; bearing B P; bearing A Q; bearing B Q; bearing P Q"
}

// The rough positions are rounded so that they lie along a meridian, a parallel or a diagonal. Only
// the first is a geodesic, but the others are within a hair of one.
test "a sound network is solved from rough positions that are in line" (seed: u32) {
  var rng = random.new(seed)
  (ties, (north, east)) = (each(Ties.all), each((1.0, 0.0), (0.0, 1.0), (1.0, -3.0)))
  (latitude, unit) = (F64(rng.below(141) - 70), F64(0.1).powi(2 + rng.below(3)))
  var lines = List<Text>(), truth = Map<Text, Position>()
  for (name, step) in [("C", -2.0), ("A", 0.0), ("B", 3.0), ("P", 1.0), ("Q", 2.0)] {
    if name == "Q" and not ties.lines.contains("Q") { continue }
    rough = at(latitude + north * unit * step, 1.0 + east * unit * step)
    lines.push(
      "point {name} {rough.latitude} {rough.longitude} {if name < "P" { "fixed" } else { "" }}"
    )
    truth[name] = rough
    if name < "P" { continue }

    leg = geodesic.between(grs80, truth["A"], truth["B"])
    turn = (if rng.chance(0.5) { 60.0 } else { 240.0 }) + 60.0 * rng.float()
    truth[name] =
      grs80.moved(rough, toward(leg.start_bearing + turn, leg.length * (0.02 + 0.15 * rng.float())))
  }

  for tie in ties.lines.split(';') {
    [kind, from, to] = tie.words().list()[..] else panic("it has three words")
    line = geodesic.between(grs80, truth[from], truth[to])
    lines.push(
      if kind == "distance" { "{tie} {line.length} 0.003" } else { "{tie} {line.start_bearing} 3" }
    )
  }

  // Distances fit as well on the other side, so it's the fit that's checked, and not the place.
  survey = survey_of(lines.join(";"))
  adjusted = adjust(survey)
  var positions = copy adjusted.positions

  // Three stations that are a hair off one geodesic make one side fit worse. As anywhere, the rough
  // position chooses the side, and the other is given as a second place.
  if ties is :three_distances
      and east != 0.0
      and second_place.find_all(survey, adjusted).first() is some(other) {
    if other.added < 0.0 { positions[other.point] = other.position }
  }

  expect misfit(survey, positions) < 1e-3
}
