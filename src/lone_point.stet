// Second places are looked for one point at a time, each in a small network of its own, where it's
// the only free point. This is how to tell that lone point from the others.
import ./ellipsoid { NorthEast }
import ./equation { Equation }
import ./network { Measurement }

pub const number: Size = 0  // Its place in that network's points.

// Whether the measurement is taken at the lone point.
pub fn is_station(measurement: Measurement) -> Bool { measurement.from == number }

pub fn is_target(measurement: Measurement) -> Bool { measurement.to == number }

// The lone point has to be one of the measurement's ends.
pub fn other_end(measurement: Measurement) -> Size {
  if is_station(measurement) { measurement.to } else { measurement.from }
}

// How much the computed value grows for each meter that the lone point moves. It has to be one of
// the measurement's ends.
pub fn slope(measurement: Measurement, equation: Equation) -> NorthEast {
  if is_station(measurement) { equation.from_slope } else { equation.to_slope }
}
