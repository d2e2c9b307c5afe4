// Networks for the tests of several modules.
import random
import ./angle { Bearing }
import ./datum
import ./ellipsoid { NorthEast, Position }
import ./geodesic
import ./helpers { at, grs80 }
import ./network { DirectionSet, Measurement, Network, Point, Value }
import ./network_file
import ./rigidity
import ./unknowns { Unknowns }

// Reads a network on GRS80. A semicolon separates its lines.
pub fn survey_of(lines: Str) -> Network {
  network_file.parse(lines.replace(";", "\n") + "\nellipsoid 6378137 1/298.257222101")
}

// Whether either of the searches finds a datum defect.
pub fn has_defect(survey: Network) -> Bool {
  not datum.loose_groups(survey).is_empty()
    or not rigidity.assess(survey, Unknowns(survey)).movable.is_empty()
}

pub fn without(lines: [Text], index: Size) -> List<Text> { lines[..index] + lines[index + 1..] }

pub table Site | center: Position  | spacing: F64 {
  town         | at(51.5, -0.1)    | 300.0
  date_line    | at(-17.0, 179.99) | 5_000.0
  pole         | at(89.95, 30.0)   | 20_000.0
  continent    | at(-25.0, 135.0)  | 900_000.0
}

pub data Plan { site: Site, seed: u32, has_two_fixed: Bool, has_sets: Bool = false }

// Surveys six points in a rough ring. Returns the network and the points' true positions. The
// errors are `noise` times the stated uncertainties.
pub fn simulated(plan: Plan, noise: F64) -> (Network, List<Position>) {
  var rng = random.new(plan.seed)
  var truth = List<Position>(), points = List<Point>()
  for index in 0..6 {
    turn = F64(index) + 0.4 * rng.float()
    reach = plan.site.spacing * (1.0 + 0.4 * rng.float())
    exact = grs80.moved(plan.site.center, NorthEast {
      north: reach * turn.cos(),
      east: reach * turn.sin(),
    })

    is_fixed = index == 0 or (index == 3 and plan.has_two_fixed)
    slip = NorthEast { north: 0.01 * reach * rng.normal(), east: 0.01 * reach * rng.normal() }
    truth.push(exact)
    points.push(Point {
      name: "P{index}",
      position: if is_fixed { exact } else { grs80.moved(exact, slip) },
      is_fixed,
    })
  }

  var survey = Network { surface: grs80, points, measurements: [] }
  for from in 0..6 {
    for to in 0..6 {
      if from == to or (to != (from + 1) % 6 and rng.below(3) > 0) { continue }
      meters = 0.002 + 0.02 * rng.float()
      seconds = 0.5 + 5.0 * rng.float()
      add_distance(edit survey, truth, from, to, meters, noise * rng.normal())
      add_bearing(edit survey, truth, from, to, seconds, noise * rng.normal())
    }
  }

  if plan.has_sets {
    for _ in 0..5 {
      station = rng.below(6)
      targets = List.filled_by(1 + rng.below(4), _ => Size((station + 1 + rng.below(5)) % 6))
      add_set(edit survey, truth, station, targets, 0.5 + 2.0 * rng.float(), noise, edit rng)
    }
  }

  (survey, truth)
}

// Measures between two true positions, and is out by `error` times the uncertainty.
pub fn add_distance(
  edit survey: Network,
  truth: [Position],
  from: Size,
  to: Size,
  sigma: F64,
  error: F64 = 0.0,
) {
  line = geodesic.between(survey.surface, truth[from], truth[to])
  value = Value.distance(line.length + sigma * error)
  survey.measurements.push(Measurement { line_number: 1, from, to, value, sigma })
}

// The same for a bearing, whose uncertainty is in arcseconds.
pub fn add_bearing(
  edit survey: Network,
  truth: [Position],
  from: Size,
  to: Size,
  sigma: F64,
  error: F64 = 0.0,
) {
  line = geodesic.between(survey.surface, truth[from], truth[to])
  value = Value.bearing(Bearing((line.start_bearing + sigma * error / 3600.0).floor_mod(360.0)))
  survey.measurements.push(Measurement { line_number: 1, from, to, value, sigma })
}

// Reads the targets from a random zero. The uncertainties are from `seconds` to twice that.
pub fn add_set(
  edit survey: Network,
  truth: [Position],
  station: Size,
  targets: [Size],
  seconds: F64,
  noise: F64,
  edit rng: random.Rng,
) {
  (set, zero) = (survey.sets.size, 360.0 * rng.float())
  survey.sets.push(DirectionSet { station, name: "S{set}" })
  for to in targets {
    sigma = seconds * (1.0 + rng.float())
    line = geodesic.between(survey.surface, truth[station], truth[to])
    degrees = line.start_bearing - zero + noise * sigma * rng.normal() / 3600.0
    value = Value.direction(Bearing(degrees.floor_mod(360.0)), set)
    survey.measurements.push(Measurement { line_number: 1, from: station, to, value, sigma })
  }
}

pub fn seconds_between(a: F64, b: F64) -> F64 {
  ((a - b + 180.0).floor_mod(360.0) - 180.0) * 3600.0
}

// Returns a set's best zero at these positions. It tries the mean of what the directions give,
// going clockwise from each in turn.
pub fn zero_of(survey: Network, positions: [Position], set: Size) -> F64 {
  given = survey.measurements.filter_map(measurement => {
    :direction(degrees, own_set) = measurement.value else return none
    if own_set != set { return none }
    line = geodesic.between(survey.surface, positions[measurement.from], positions[measurement.to])
    some((line.start_bearing - degrees, measurement.sigma.powi(-2)))
  })

  total = given.sum(((_, weight)) => weight)
  means = given.map(((first, _)) => {
    first + given.sum(((zero, weight)) => weight * (zero - first).floor_mod(360.0)) / total
  })

  means.min_by(mean => given.sum(((zero, weight)) => weight * seconds_between(zero, mean).powi(2)))
    else panic("no set is empty")
}

// Returns each measurement's gap at these positions, in units of its uncertainty.
pub fn gaps(survey: Network, positions: [Position]) -> List<F64> {
  zeros = List.filled_by(survey.sets.size, set => zero_of(survey, positions, set))
  survey.measurements.map(measurement => {
    line = geodesic.between(survey.surface, positions[measurement.from], positions[measurement.to])
    gap = match measurement.value {
      :distance(meters) => meters - line.length
      :bearing(degrees) => seconds_between(degrees, line.start_bearing)
      :direction(degrees, set) => seconds_between(degrees, line.start_bearing - zeros[set])
    }

    gap / measurement.sigma
  })
}

// What the fit should make as small as it can be. It uses neither the slopes nor the solver.
pub fn misfit(survey: Network, positions: [Position]) -> F64 {
  gaps(survey, positions).sum(gap => gap * gap)
}

pub fn line_for(survey: Network, measurement: Measurement) -> Text {
  ends = "{survey.points[measurement.from].name} {survey.points[measurement.to].name}"
  match measurement.value {
    :distance(meters) => "distance {ends} {meters} {measurement.sigma}"
    :bearing(degrees) => "bearing {ends} {degrees} {measurement.sigma}"
    :direction(degrees, set) =>
      "direction {ends} {degrees} {measurement.sigma} {survey.sets[set].name}"
  }
}

pub fn shuffled_lines(survey: Network, seed: u32) -> List<Text> {
  var lines = survey.measurements.map(measurement => line_for(survey, measurement))
  for point in survey.points {
    place = "{point.position.latitude} {point.position.longitude}"
    lines.push("point {point.name} {place} {if point.is_fixed { "fixed" } else { "" }}")
  }

  var rng = random.new(seed)
  rng.shuffle(edit lines)
  lines
}
