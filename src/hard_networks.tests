// Simulated surveys that are hard for the fit: thin, unevenly weighted or poorly started.
import random
import ./ellipsoid { NorthEast, Position }
import ./helpers { grs80 }
import ./network { Network, Point }
import ./surveys { Site, add_bearing, add_distance, add_set }

// Five points lie along a line, and the first two are fixed. A layout's `width` is how far they
// stray from it, as a share of their spacing.
pub table Layout | width: F64 | has_distances: Bool | has_bearings: Bool {
  braced         | 1.0        | true                | true
  straight       | 0.0        | true                | true
  thin_distances | 0.05       | true                | false
  thin_bearings  | 0.01       | false               | true
}

// Each measurement's uncertainty is from 1 to `range` times the finest.
pub table Weights | range: F64 {
  even            | 3.0
  uneven          | 10_000.0
}

// How far out the rough positions are, as a share of the spacing.
pub table Start | slip: F64 {
  good          | 0.001
  poor          | 0.1
  wild          | 1.0
}

pub data Trial { site: Site, layout: Layout, weights: Weights, start: Start, seed: u32 }

// Returns a noisy survey of every pair of points, and the points' true positions.
pub fn surveyed(trial: Trial) -> (Network, List<Position>) {
  var rng = random.new(trial.seed)
  spacing = trial.site.spacing
  heading = 6.3 * rng.float()
  var truth = List<Position>(), points = List<Point>()
  for index, place in [-2.0, 2.0, -1.0, 0.0, 1.0] {
    along = spacing * (place + 0.2 * rng.float())
    side = if index < 2 { 0.0 } else if index == 3 { -1.0 } else { 1.0 }
    across = spacing * trial.layout.width * side * (1.0 + 0.2 * rng.float())
    exact = grs80.moved(trial.site.center, NorthEast {
      north: along * heading.cos() - across * heading.sin(),
      east: along * heading.sin() + across * heading.cos(),
    })

    reach = spacing * trial.start.slip
    rough =
      grs80.moved(exact, NorthEast { north: reach * rng.normal(), east: reach * rng.normal() })
    is_fixed = index < 2
    truth.push(exact)
    points.push(Point {
      name: "P{index}",
      position: if is_fixed { exact } else { rough },
      is_fixed,
    })
  }

  var survey = Network { surface: grs80, points, measurements: [] }
  for from in 2..5 {
    for to in 0..from {
      if trial.layout.has_distances {
        meters = 1e-4 * trial.weights.range.pow(rng.float())
        add_distance(edit survey, truth, from, to, meters, rng.normal())
      }

      if trial.layout.has_bearings {
        seconds = 20.0 / spacing * trial.weights.range.pow(rng.float())  // At least 0.1 mm, too.
        add_bearing(edit survey, truth, from, to, seconds, rng.normal())
      }
    }
  }

  (survey, truth)
}

// The same layouts, with a set at every point in place of the bearings.
pub fn surveyed_by_sets(trial: Trial) -> (Network, List<Position>) {
  (plain, truth) = surveyed(trial)
  var survey = plain, rng = random.new(trial.seed)
  survey.measurements.retain(measurement => measurement.value is :distance(_))
  for station in 0..5 {
    targets = List.filled_by(4, count => Size((station + 1 + count) % 5))
    seconds = 20.0 / trial.site.spacing * trial.weights.range.pow(rng.float())
    add_set(edit survey, truth, station, targets, seconds, 1.0, edit rng)
  }

  (survey, truth)
}
