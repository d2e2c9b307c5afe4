import ./helpers { spread }

fn misfit(estimates: [Estimate], degrees: Bearing) -> F64 {
  estimates.sum(estimate => estimate.weight * angle.bearing_gap(estimate.degrees, degrees).powi(2))
}

test "estimates either side of north average by their weights" {
  estimates = [Estimate { degrees: 359.0, weight: 3.0 }, Estimate { degrees: 7.0, weight: 1.0 }]
  expect best(estimates) == 1.0
}

test "no bearing fits better, however scattered or uneven the estimates are" (
  first: (u16, u16),
  rest: List<(u16, u16)>,
) {
  range: F64 = each(1.0, 10.0, 1e18)
  estimates = (rest + [first]).map(((place, power)) => Estimate {
    degrees: spread(place, 0.0, 360.0),
    weight: range.pow(spread(power, -1.0, 1.0)),
  })

  // The root of the misfit is only changed by the rounding of an angle.
  least = misfit(estimates, best(estimates)).sqrt()
  rounding = 1e-12 * estimates.sum(estimate => estimate.weight).sqrt()
  for degrees in 0..360 {
    expect least <= misfit(estimates, F64(degrees)).sqrt() + rounding
  }
}

test "of two zeros that fit equally well, the same one is chosen however they're turned" (at: u16) {
  start = Bearing(spread(at, 0.0, 360.0))
  estimates = List.filled_by(each(2, 4, 6), index => Estimate {
    degrees: angle.turned(start, 180.0 * F64(index)),
    weight: 0.3,
  })

  expect angle.bearing_gap(best(estimates), start).is_near(90.0, 1e-9)
}
