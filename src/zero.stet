// Finds the zero that fits a set of directions best, with its points held where they are.
import ./angle { Bearing }

// What one direction by itself says that the zero is.
pub data Estimate { degrees: Bearing, weight: F64 }

// Readings half a turn apart can leave two zeros that fit equally well. Favoring the clockwise one
// by this many degrees keeps rounding from choosing.
const tie_break = 1e-9

// Returns the bearing with the least weighted sum of squared gaps, each the short way round.
//
// That's a plain mean, once the circle is cut open in the right place, so this tries every cut. The
// heaviest estimate stays put, or its rounding could swamp the others.
pub fn best(estimates: [Estimate]) -> Bearing {
  origin = estimates.min_by(estimate => -estimate.weight)?.degrees else panic("no set is empty")
  offsets = estimates
    .map(estimate => (angle.bearing_gap(estimate.degrees, origin), estimate.weight))
    .sorted_by(((offset, _)) => -offset.abs())
  total = estimates.sum(estimate => estimate.weight)
  plain_mean = offsets.sum(((offset, weight)) => offset * weight) / total

  var best_mean = plain_mean, best_gain = 0.0
  for turn in [360.0, -360.0] {
    // Carry one side's estimates round to the other, furthest first.
    var mean = plain_mean, gain = 0.0
    for (offset, weight) in offsets {
      if offset * turn >= 0.0 { continue }
      shift = turn * weight / total
      gain += weight * turn * (2.0 * (mean - offset) + shift - turn + tie_break)
      mean += shift
      if gain > best_gain {
        best_mean = mean
        best_gain = gain
      }
    }
  }

  mean_around(angle.turned(origin, best_mean), estimates)
}

// Returns the mean of the estimates, each within half a turn of `middle`. It's added up in an order
// of its own, so that not even its rounding depends on the order of the lines.
fn mean_around(middle: Bearing, estimates: [Estimate]) -> Bearing {
  ordered = estimates.sorted_by(estimate => (-estimate.weight, estimate.degrees))
  origin = ordered[0].degrees
  center = angle.bearing_gap(middle, origin)
  moment = ordered.sum(estimate => {
    offset = angle.bearing_gap(estimate.degrees, origin)
    estimate.weight * (offset + 360.0 * ((center - offset) / 360.0).round())
  })

  angle.turned(origin, moment / ordered.sum(estimate => estimate.weight))
}
