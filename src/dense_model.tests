// A model of the best fit and its uncertainties, which uses neither the fit's slopes nor its
// solver.
import ./adjustment { Adjustment }
import ./ellipsoid { NorthEast, Position }
import ./helpers { chord }
import ./network { Network }
import ./surveys { gaps, misfit, seconds_between, zero_of }

// A motion has two numbers for each point, which are the meters that it goes north and east.
fn after(survey: Network, positions: [Position], motion: [F64], amount: F64) -> List<Position> {
  List.filled_by(positions.size, point => survey.surface.moved(positions[point], NorthEast {
    north: amount * motion[2 * point],
    east: amount * motion[2 * point + 1],
  }))
}

fn less(vector: [F64], multiple: F64, other: [F64]) -> List<F64> {
  List.filled_by(vector.size, i => vector[i] - multiple * other[i])
}

fn dot(a: [F64], b: [F64]) -> F64 { List.filled_by(a.size, i => a[i] * b[i]).sum() }

// `effects` has the change in the gaps that each motion makes.
data Standard { motions: List<List<F64>>, effects: List<List<F64>> }

// Returns independent motions of the free points, each of one standard deviation. Nudging one point
// at a time wouldn't do, since a precise measurement hides a way for two of them to move together.
// This is the Gram-Schmidt method, on the changes in the gaps that small moves make.
fn standard_motions(survey: Network, positions: [Position]) -> Standard {
  shortest = survey.measurements
      .map(each_one => chord(survey.surface, positions[each_one.from], positions[each_one.to]))
      .min()
    else panic("a network has measurements")
  step = 1e-5 * shortest

  var motions = List<List<F64>>(), effects = List<List<F64>>()
  for unknown in 0..2 * positions.size {
    if survey.points[unknown / 2].is_fixed { continue }
    var motion =
      List.filled_by(2 * positions.size, i => if i == unknown { 2.0 * step } else { 0.0 })
    var effect = less(
      gaps(survey, after(survey, positions, motion, 0.5)),
      1.0,
      gaps(survey, after(survey, positions, motion, -0.5)),
    )

    for index, earlier in effects {
      shared_part = dot(effect, earlier)
      effect = less(effect, shared_part, earlier)
      motion = less(motion, shared_part, motions[index])
    }

    size = dot(effect, effect).sqrt()
    effects.push(effect.map(part => part / size))
    motions.push(motion.map(part => part / size))
  }

  Standard { motions, effects }
}

// Returns the motion that would undo how the gaps curve, added up over all the standard motions.
fn bend(survey: Network, positions: [Position], standard: Standard) -> List<F64> {
  step = 0.2
  here = gaps(survey, positions)
  var curve = List.filled(here.size, 0.0)
  for motion in standard.motions {
    ahead = less(gaps(survey, after(survey, positions, motion, step)), 1.0, here)
    behind = less(gaps(survey, after(survey, positions, motion, -step)), 1.0, here)
    for i in 0..here.size { curve[i] += (ahead[i] + behind[i]) / (2.0 * step * step) }
  }

  var total = List.filled(2 * positions.size, 0.0)
  for index, motion in standard.motions {
    total = less(total, dot(standard.effects[index], curve), motion)
  }

  total
}

// Whether a bearing that was nearly half a turn out is now out the other way round. The misfit has
// a crest there, so what's beyond belongs to another hollow.
fn has_flipped(survey: Network, from: [Position], to: [Position]) -> Bool {
  changes = less(gaps(survey, to), 1.0, gaps(survey, from))
  List.filled_by(changes.size, index => index).any(index => {
    measurement = survey.measurements[index]
    measurement.value is :bearing(_) and changes[index].abs() * measurement.sigma > 359.0 * 3600.0
  })
}

// Expects that nothing nearby fits better, and that the factor and the uncertainties without it are
// the model's.
pub fn expect_best(survey: Network, adjusted: Adjustment) {
  least = misfit(survey, adjusted.positions)
  standard = standard_motions(survey, adjusted.positions)
  motions = standard.motions

  // The nudge is a twentieth of a standard deviation, or more if a huge misfit's rounding needs it.
  nudge = 0.05 * max(least, 1.0).pow(0.25)
  for motion in motions {
    for amount in [nudge, -nudge] {
      nudged = after(survey, adjusted.positions, motion, amount)
      expect misfit(survey, nudged) > least or has_flipped(survey, adjusted.positions, nudged)
    }
  }

  spare = survey.measurements.size - motions.size - survey.sets.size
  enlargement = if adjusted.agreement.verdict() is :failed {
    (least / F64(spare)).sqrt()
  } else {
    1.0
  }

  expect adjusted.agreement.enlargement().is_near(enlargement, 0.001 * enlargement)
  bent = bend(survey, adjusted.positions, standard)
  for point, scatter in adjusted.scatters {
    expect (scatter is none) == survey.points[point].is_fixed
    ellipse = scatter?.ellipse(1.0) else continue
    for part, reported in [ellipse.north, ellipse.east] {
      straight = motions.sum(motion => motion[2 * point + part].powi(2))
      expected = (straight + 3.0 * bent[2 * point + part].powi(2)).sqrt()
      expect reported.is_near(expected, 0.001 * expected)
    }
  }

  for set, zero in adjusted.zeros {
    expect seconds_between(zero.bearing, zero_of(survey, adjusted.positions, set)).abs() < 1e-6
    expected = zero_deviation(survey, adjusted.positions, set, motions, bent)
    expect zero.scatter.deviation(1.0).is_near(expected, 0.001 * expected)
  }
}

// A zero is uncertain by its own readings, and by how it turns with each standard motion.
fn zero_deviation(
  survey: Network,
  positions: [Position],
  set: Size,
  motions: [List<F64>],
  bent: [F64],
) -> F64 {
  (step, here) = (0.2, zero_of(survey, positions, set))
  own = survey.measurements.filter(measurement => measurement.value.set() == set)
  var variance = 1.0 / own.sum(measurement => measurement.sigma.powi(-2))
  var bias = seconds_between(zero_of(survey, after(survey, positions, bent, 1.0), set), here)
  for motion in motions {
    turns = [step, -step].map(amount => {
      seconds_between(zero_of(survey, after(survey, positions, motion, amount), set), here)
    })

    variance += ((turns[0] - turns[1]) / (2.0 * step)).powi(2)
    bias += turns.sum() / (2.0 * step * step)
  }

  (variance + 3.0 * bias * bias).sqrt()
}
