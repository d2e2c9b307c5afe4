// What holds a lone point to a line or an arc. That point is the first of its network.
import ./angle { arcseconds_per_degree }
import ./crossing { Locus }
import ./ellipsoid { Ellipsoid, NorthEast, Position }
import ./equation { Equation }
import ./geodesic
import ./network { Measurement, Network }
import ./sight { Sight }

pub type Hold = distance(Sight) | bearing(Sight)

// Every set has to have two targets.
pub fn all_in(survey: Network, equations: [Equation]) -> List<Hold> {
  var holds = List<Hold>()
  for index, measurement in survey.measurements {
    match measurement.value {
      :distance(_) => holds.push(:distance(Sight(survey, equations, index)))
      :bearing(_) => holds.push(:bearing(Sight(survey, equations, index)))
      :direction(_, _) => {}
    }
  }

  for set, indexes in survey.directions_by_set() {
    directions = indexes.map(index => Sight(survey, equations, index))
    if survey.sets[set].station != 0 { holds.push(:bearing(as_bearing(directions))) }
  }

  holds
}

// Returns the bearing to the point that a set gives, once its other targets have oriented it.
fn as_bearing(directions: [Sight]) -> Sight {
  own = sight.mean(directions.filter(direction => direction.measurement.to == 0))
  others = sight.mean(directions.filter(direction => direction.measurement.to != 0))
  residual = own.equation.residual - others.equation.residual
  degrees = angle.turned(own.equation.line.start_bearing, residual / arcseconds_per_degree)
  sigma = own.measurement.sigma.hypot(others.measurement.sigma)
  Sight {
    measurement: Measurement { ..own.measurement, value: :bearing(degrees), sigma },
    equation: own.equation.read_from(0.0, degrees),
  }
}

// Two holds only cross for a second time nearby if one of them is round.
pub fn Hold.is_round(self) -> Bool { self is not :bearing(_) }

pub fn Hold.sigma(self) -> F64 {
  match self {
    :distance(only) | :bearing(only) => only.measurement.sigma
  }
}

pub fn Hold.locus(self, surface: Ellipsoid, positions: [Position]) -> Locus {
  match self {
    :distance(only) | :bearing(only) =>
      Locus(surface, positions, only.measurement, only.equation, 0)
  }
}

// How far a place is from suiting a hold.
pub data Gap {
  residual: F64,
  slope: NorthEast,
  length: F64,  // The slope changes little in a move that's much shorter than this.
}

pub fn Hold.adjusted_gap(self) -> Gap {
  match self {
    :distance(only) | :bearing(only) => gap_of(only)
  }
}

// The other points stay at `positions`.
pub fn Hold.gap_at(self, surface: Ellipsoid, positions: [Position], place: Position) -> Gap
    fails geodesic.Failure {
  match self {
    :distance(only) | :bearing(only) => gap_of(moved(only, surface, positions, place))
  }
}

fn gap_of(own: Sight) -> Gap {
  Gap {
    residual: own.equation.residual,
    slope: own.equation.slope_of(own.measurement, 0),
    length: own.equation.line.length,
  }
}

fn moved(own: Sight, surface: Ellipsoid, positions: [Position], place: Position) -> Sight
    fails geodesic.Failure {
  Measurement { from, to, value, .. } = own.measurement
  (start, end) = if from == 0 { (place, positions[to]) } else { (positions[from], place) }
  Sight { ..own, equation: Equation(surface, value, start, end) }
}
