// Networks for the tests of several modules.
import random
import ./angle { Bearing }
import ./ellipsoid { NorthEast, Position }
import ./geodesic
import ./helpers { at, grs80 }
import ./network { Measurement, Network, Point, Value }
import ./network_file

// Reads a network on GRS80. A semicolon separates its lines.
pub fn survey_of(lines: Str) -> Network {
  network_file.parse(lines.replace(";", "\n") + "\nellipsoid 6378137 1/298.257222101")
}

pub table Site | center: Position  | spacing: F64 {
  town         | at(51.5, -0.1)    | 300.0
  date_line    | at(-17.0, 179.99) | 5_000.0
  pole         | at(89.95, 30.0)   | 20_000.0
  continent    | at(-25.0, 135.0)  | 900_000.0
}

pub data Plan { site: Site, seed: u32, has_two_fixed: Bool }

// Surveys six points in a rough ring. Returns the network and the points' true positions. The
// errors are `noise` times the stated uncertainties.
pub fn simulated(plan: Plan, noise: F64) -> (Network, List<Position>) {
  var rng = random.new(plan.seed)
  var truth = List<Position>(), points = List<Point>()
  for index in 0..6 {
    turn = F64(index) + 0.4 * rng.float()
    reach = plan.site.spacing * (1.0 + 0.4 * rng.float())
    exact = grs80.moved(plan.site.center, NorthEast {
      north: reach * turn.cos(),
      east: reach * turn.sin(),
    })

    is_fixed = index == 0 or (index == 3 and plan.has_two_fixed)
    slip = NorthEast { north: 0.01 * reach * rng.normal(), east: 0.01 * reach * rng.normal() }
    truth.push(exact)
    points.push(Point {
      name: "P{index}",
      position: if is_fixed { exact } else { grs80.moved(exact, slip) },
      is_fixed,
    })
  }

  var measurements = List<Measurement>()
  for from in 0..6 {
    for to in 0..6 {
      if from == to or (to != (from + 1) % 6 and rng.below(3) > 0) { continue }
      line = geodesic.between(grs80, truth[from], truth[to])
      meters = 0.002 + 0.02 * rng.float()
      seconds = 0.5 + 5.0 * rng.float()
      distance = Value.distance(line.length + noise * meters * rng.normal())
      degrees = line.start_bearing + noise * seconds * rng.normal() / 3600.0
      bearing = Value.bearing(Bearing(degrees.floor_mod(360.0)))
      measurements.push(Measurement { line_number: 1, from, to, value: distance, sigma: meters })
      measurements.push(Measurement { line_number: 1, from, to, value: bearing, sigma: seconds })
    }
  }

  (Network { surface: grs80, points, measurements }, truth)
}

// Returns each measurement's gap at these positions, in units of its uncertainty.
pub fn gaps(survey: Network, positions: [Position]) -> List<F64> {
  survey.measurements.map(measurement => {
    line = geodesic.between(survey.surface, positions[measurement.from], positions[measurement.to])
    gap = match measurement.value {
      :distance(meters) => meters - line.length
      :bearing(degrees) =>
        ((degrees - line.start_bearing + 180.0).floor_mod(360.0) - 180.0) * 3600.0
    }

    gap / measurement.sigma
  })
}

// What the fit should make as small as it can be. It uses neither the slopes nor the solver.
pub fn misfit(survey: Network, positions: [Position]) -> F64 {
  gaps(survey, positions).sum(gap => gap * gap)
}
