// What holds a lone point to a line or an arc.
import ./angle { arcseconds_per_degree }
import ./crossing { Locus }
import ./ellipsoid { Ellipsoid, NorthEast, Position }
import ./equation { Equation }
import ./geodesic
import ./lone_point
import ./network { Measurement, Network }
import ./sight { Sight }

// A large set has too many pairs to try, so each target is paired with this many more precise ones.
const max_partners = 3

// An angle is two directions of one set at the point.
pub type Hold = distance(Sight) | bearing(Sight) | angle(back: Sight, fore: Sight)

// Every set has to have two targets.
pub fn all_in(survey: Network, equations: [Equation]) -> List<Hold> {
  var holds = List<Hold>()
  for index, measurement in survey.measurements {
    match measurement.value {
      :distance(_) => holds.push(:distance(Sight(survey, equations, index)))
      :bearing(_) => holds.push(:bearing(Sight(survey, equations, index)))
      :direction(_, _) => {}
    }
  }

  for set, indexes in survey.directions_by_set() {
    directions = indexes.map(index => Sight(survey, equations, index))
    if survey.sets[set].station == lone_point.number {
      holds.append(as_angles(directions))
    } else {
      holds.push(:bearing(as_bearing(directions)))
    }
  }

  holds
}

fn as_angles(directions: [Sight]) -> List<Hold> {
  targets = sight.by_target(directions).sorted_by(direction => direction.measurement.sigma)
  var angles = List<Hold>()
  for count, fore in targets {
    for back in targets[..count].last_items(max_partners) {
      // Two targets in one place make no arc.
      if back.equation.from_slope != fore.equation.from_slope { angles.push(:angle(back, fore)) }
    }
  }

  angles
}

// Returns the bearing to the point that a set gives, once its other targets have oriented it.
fn as_bearing(directions: [Sight]) -> Sight {
  own = sight.mean(directions.filter(direction => lone_point.is_target(direction.measurement)))
  others =
    sight.mean(directions.filter(direction => not lone_point.is_target(direction.measurement)))
  residual = own.equation.residual - others.equation.residual
  degrees = angle.turned(own.equation.line.start_bearing, residual / arcseconds_per_degree)
  sigma = own.measurement.sigma.hypot(others.measurement.sigma)
  Sight {
    measurement: Measurement { ..own.measurement, value: :bearing(degrees), sigma },
    equation: own.equation.read_from(0.0, degrees),
  }
}

// Two holds only cross for a second time nearby if one of them is round.
pub fn Hold.is_round(self) -> Bool { self is not :bearing(_) }

// Whether both holds end at one of the other points, which is then one of their two crossings.
pub fn Hold.shares_end(self, other: Hold) -> Bool { @ends().any(end => other.ends().has(end)) }

fn Hold.ends(self) -> List<Size> {
  match self {
    :distance(_) => []
    :bearing(only) => [lone_point.other_end(only.measurement)]
    :angle(back, fore) => [back.measurement.to, fore.measurement.to]
  }
}

pub fn Hold.sigma(self) -> F64 {
  match self {
    :distance(only) | :bearing(only) => only.measurement.sigma
    :angle(back, fore) => back.measurement.sigma.hypot(fore.measurement.sigma)
  }
}

pub fn Hold.locus(self, surface: Ellipsoid, positions: [Position]) -> Locus {
  match self {
    :distance(only) | :bearing(only) => Locus(surface, positions, only.measurement, only.equation)
    :angle(back, fore) => Locus.of_angle(back.equation, fore.equation, @sigma())
  }
}

// How far a place is from suiting a hold.
pub data Gap {
  residual: F64,
  slope: NorthEast,
  length: F64,  // The slope changes little in a move that's much shorter than this.
}

pub fn Hold.adjusted_gap(self) -> Gap {
  match self {
    :distance(only) | :bearing(only) => gap_of(only)
    :angle(back, fore) => gap_between(back, fore)
  }
}

// The other points stay at `positions`.
pub fn Hold.gap_at(self, surface: Ellipsoid, positions: [Position], place: Position) -> Gap
    fails geodesic.Failure {
  match self {
    :distance(only) | :bearing(only) => gap_of(moved(only, surface, positions, place))
    :angle(back, fore) =>
      gap_between(moved(back, surface, positions, place), moved(fore, surface, positions, place))
  }
}

fn gap_of(own: Sight) -> Gap {
  Gap {
    residual: own.equation.residual,
    slope: lone_point.slope(own.measurement, own.equation),
    length: own.equation.line.length,
  }
}

fn gap_between(back: Sight, fore: Sight) -> Gap {
  (first, second) = (gap_of(back), gap_of(fore))
  degrees = angle.within_half_turn((second.residual - first.residual) / arcseconds_per_degree)
  Gap {
    residual: degrees * arcseconds_per_degree,
    slope: second.slope.minus(first.slope),
    length: 1.0 / (1.0 / first.length + 1.0 / second.length),
  }
}

fn moved(own: Sight, surface: Ellipsoid, positions: [Position], place: Position) -> Sight
    fails geodesic.Failure {
  other = positions[lone_point.other_end(own.measurement)]
  (start, end) = if lone_point.is_station(own.measurement) {
    (place, other)
  } else {
    (other, place)
  }

  Sight { ..own, equation: Equation(surface, own.measurement.value, start, end) }
}
