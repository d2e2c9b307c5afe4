// Fits that start on a ridge between two better ones, which ordinary rounds can't tell from a best
// fit.
import random
import ./adjustment { adjust }
import ./dense_model { expect_best }
import ./descent
import ./ellipsoid { Position }
import ./equation { toward }
import ./geodesic
import ./helpers { grs80 }
import ./network { Measurement, Network, Point }
import ./surveys { Site, add_bearing, add_distance, misfit, survey_of }
import ./unknowns { Unknowns }

// The distances are a centimeter too long to meet on the line, so P fits better on either side of
// it. On the line, the two sides pull equally.
test "a rough position that's balanced between two better fits doesn't stay there" {
  (end, middle, meters, bearing) = each(
    ("0 0.02", "0 0.01", 1113.205, 90),
    ("0 0.02", "0 0.013", 1113.205, 90),
    ("0.02 0", "0.01 0", 1105.753, 0),
  )

  survey = survey_of(
    "point A 0 0 fixed; point B {end} fixed; point P {middle}; bearing A P {bearing} 1000"
      + "; distance A P {meters} 0.01; distance B P {meters} 0.01"
  )

  expect_best(survey, adjust(survey))
}

test "a network of a few meters doesn't stay on a ridge" {
  survey = survey_of(
    "point A 0 0 fixed; point B 0 0.0000538989 fixed; point P 0 0.00002694945; bearing A B 90 1"
      + "; bearing A P 90 1375; distance A P 3.0003 0.0002; distance B P 3.0003 0.0002"
  )

  expect_best(survey, adjust(survey))
}

// The bearing holds P half as firmly as the long distances push it off the line.
test "no ridge is settled on, whatever its size and its place in the file" (lines_before: u8) {
  (meters, sigma) = each((3.0, 0.0002), (10.0, 0.001), (100.0, 0.001), (1000.0, 0.01))
  degrees = (meters / grs80.semi_major_axis).to_degrees()
  seconds = (sigma / meters).sqrt().to_degrees() * 3600.0
  survey = survey_of(
    "point A 0 0 fixed; point B 0 {2.0 * degrees} fixed; point P 0 {degrees}"
      + "; bearing A B 90 1".repeat(lines_before)
      + "; bearing A P 90 {seconds}"
      + "; distance A P {meters + sigma} {sigma}; distance B P {meters + sigma} {sigma}"
  )

  expect_best(survey, adjust(survey))
}

// The firmer bearings make a ridge so gentle that the rounds take over 50 to slide off it.
test "a point doesn't stay between two better fits, in any order of its lines" {
  (seconds, latitude, chi_square) = each((2400, 0.000_001_829, 1.67), (1950, 0.000_000_926, 1.98))
  var lines: List<Text> = ["distance A P 25.002 0.002", "distance B P 25.002 0.002"]
  if each(false, true) { lines.reverse() }
  lines.insert(each(0..3), "bearing A P 90 {seconds}")
  lines.insert(each(0..4), "bearing A P 90 {seconds}")
  adjusted = adjust(
    survey_of(
      "point A 0 0 fixed; point B 0 0.000449157642 fixed; point P 0 0.000224578821; {lines.join(";")}"
    )
  )

  expect adjusted.positions[2].latitude.abs().is_near(latitude, 0.5e-9)
  expect adjusted.agreement.chi_square.is_near(chi_square, 0.005)
}

// Each set holds P as firmly as the two bearings of 2400 arcseconds above do.
test "a point that directions hold between two better fits doesn't stay there" {
  readings = each(
    "direction A B 17 1200; direction A P 17 1200",
    "direction P A 300 2400; direction P B 120 2400",
  )

  survey = survey_of(
    "point A 0 0 fixed; point B 0 0.000449157642 fixed; point P 0 0.000224578821"
      + "; distance A P 25.002 0.002; distance B P 25.002 0.002; {readings}"
  )

  // The rounds may slide off by themselves, so the way down is tried alone too.
  ridge = survey.points.map(point => point.position)
  below = descent.below_ridge(survey, Unknowns(survey), ridge) else panic("it's a ridge")
  for positions in [below, adjust(survey).positions] {
    expect positions[2].latitude.abs().is_near(0.000_001_829, 0.5e-9)
  }
}

// `count` free points lie in a row between two fixed ones, and each leg is measured `sigma` too
// long. That pushes them into a zigzag, `push` times as hard as their bearings hold them in line.
data Ridge { site: Site, count: Size, meters: F64, sigma: F64, push: F64 }

// A plain move strays from the geodesic by a millimeter or so, which would tilt a ridge.
fn in_line(start: Position, heading: F64, meters: F64) -> Position {
  if meters == 0.0 { return start }
  near = grs80.moved(start, toward(heading, meters))
  line = geodesic.between(grs80, start, near)
  aside = meters * (heading - line.start_bearing).to_radians().sin()
  grs80.moved(near, toward(line.end_bearing + 90.0, aside))
}

fn on_ridge(ridge: Ridge, edit rng: random.Rng) -> Network {
  heading = 360.0 * rng.float()
  points = List.filled_by(ridge.count + 2, index => Point {
    name: "P{index}",
    position: in_line(ridge.site.center, heading, F64(index) * ridge.meters),
    is_fixed: index == 0 or index > ridge.count,
  })

  zigzag = 1.0 + (180.0 / F64(ridge.count + 1)).to_radians().cos()
  sideways = (ridge.push * ridge.meters * ridge.sigma / zigzag).sqrt()
  row = points.map(point => point.position)
  var survey = Network { surface: grs80, points, measurements: [] }
  for to in 1..row.size {
    add_distance(edit survey, row, to - 1, to, ridge.sigma, error: 1.0)
    if survey.points[to].is_fixed { continue }

    seconds = (sideways / geodesic.between(grs80, row[0], row[to]).length).to_degrees() * 3600.0
    for _ in 0..2 { add_bearing(edit survey, row, 0, to, seconds) }
  }

  rng.shuffle(edit survey.measurements)
  survey
}

fn expect_all_gained(ridge: Ridge, seed: u32) {
  var rng = random.new(seed)
  survey = on_ridge(ridge, edit rng)

  // This is the exact answer on flat ground. Each length is rounded by a nanometer or two.
  start = F64(ridge.count + 1)
  gain = start * (1.0 - 1.0 / ridge.push).powi(2)
  tolerance = 0.05 * gain + start * 2e-9 / ridge.sigma
  expect misfit(survey, adjust(survey).positions).is_near(start - gain, tolerance)
}

test "a fit that starts on a ridge gains all that there is to gain" (site: Site, seed: u32) {
  (meters, sigma) = each((3.0, 0.0002), (25.0, 0.002), (1000.0, 0.01))
  ridge = Ridge { site, count: each(1..=3), meters, sigma, push: each(1.01, 1.05, 1.3, 2.0) }
  expect_all_gained(ridge, seed)
}

test "a ridge is left even if the first way off it that's found is level" {
  expect_all_gained(
    Ridge { site: :continent, count: 3, meters: 3.0, sigma: 0.0002, push: 1.01 },
    25_604,
  )
}

test "hundreds of ridges in one network are all left" {
  var rng = random.new(1), least = 0.0
  var survey = Network { surface: grs80, points: [], measurements: [] }
  for _ in 0..200 {
    push = 1.05 + 0.2 * rng.float()
    meters = 3.0 * F64(100.0).pow(rng.float())
    part = on_ridge(Ridge { site: :town, count: 1, meters, sigma: 0.001, push }, edit rng)
    first = survey.points.size
    survey.points.extend(part.points)
    survey.measurements.extend(part.measurements.map(measurement => Measurement {
      ..measurement,
      from: first + measurement.from,
      to: first + measurement.to,
    }))

    least += 2.0 - 2.0 * (1.0 - 1.0 / push).powi(2)
  }

  // The gentlest ridge would add 0.004.
  expect misfit(survey, adjust(survey).positions).is_near(least, 0.002)
}

// Pulling too long a step back onto the arcs would bring P back to where it was, which is level.
test "a gentle ridge is left between long, precise distances" {
  adjusted = adjust(
    survey_of(
      "point A 0 0 fixed; point P 0 0.007874978080314026; point B 0 0.01574995616062805 fixed"
        + "; distance B P 876.6403320741346 0.00178216538636348; bearing A P 90 308.450299040598"
        + "; distance A P 876.6403320741346 0.00178216538636348; bearing A P 90 308.450299040598"
    )
  )

  expect adjusted.positions[1].latitude.abs().is_near(0.000_004_82, 1e-8)
}

// The rounding in so large a chi-square is more than P has to gain.
test "a blunder in another part of the network doesn't hide a ridge" {
  blunder = each("distance B Q 3000 0.002", "distance A B 500000 0.001")
  adjusted = adjust(
    survey_of(
      "point A 0 0 fixed; point B 0 0.000449157642 fixed; point P 0 0.000224578821"
        + "; bearing A P 90 2400; distance A P 25.002 0.002"
        + "; bearing A P 90 2400; distance B P 25.002 0.002"
        + "; point Q 0.02 0.000449; distance B Q 1000 0.002; bearing B Q 0 1; {blunder}"
    )
  )

  expect adjusted.positions[2].latitude.abs().is_near(0.000_001_829, 0.5e-9)
}

// The way down follows the arc of the distance from A, which is 1,000 times as precise as the
// other.
test "a gentle ridge is left along a precise arc" {
  adjusted = adjust(
    survey_of(
      "point A 0 0 fixed; point P 0 0.003972600824752; point B 0 -0.007945201649504 fixed"
        + "; bearing A P 90 5989.19; distance B P 1326.437598 0.174022"
        + "; bearing A P 90 5989.19; distance A P 442.2279011824 0.000174022"
    )
  )

  expect adjusted.positions[1].latitude.abs().is_near(0.000_016_3, 1e-7)
}
