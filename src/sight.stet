// Takes several directions of one set together as one, while their points are held.
//
// As the zero turns, their misfit changes just as that of their weighted mean does. So the search
// for a second place needn't go through the whole of a large set for each of its targets.
import ./angle { arcseconds_per_degree }
import ./equation { Equation }
import ./network { Measurement, Network }

// A measurement, and its equation at the adjusted positions.
pub data Sight { measurement: Measurement, equation: Equation }

pub fn Sight.new(survey: Network, equations: [Equation], index: Size) -> Sight {
  Sight { measurement: survey.measurements[index], equation: equations[index] }
}

// Returns a direction along this one's line, with the weight and the mean residual of both.
fn Sight.merged(self, other: Sight) -> Sight {
  set = @measurement.value.set() else panic("only directions are merged")
  (weight, other_weight) = (@measurement.sigma.powi(-2), other.measurement.sigma.powi(-2))
  total = weight + other_weight
  residual = (weight * @equation.residual + other_weight * other.equation.residual) / total
  degrees = angle.turned(@equation.direction(), residual / arcseconds_per_degree)
  Sight {
    measurement: Measurement {
      ..@measurement,
      value: :direction(degrees, set),
      sigma: 1.0 / total.sqrt(),
    },
    equation: @equation.read_from(@equation.zero, degrees),
  }
}

fn together(a: Sight?, b: Sight?) -> Sight? {
  if a is some(first) and b is some(second) { first.merged(second) } else { a else b }
}

pub fn mean(directions: [Sight]) -> Sight {
  require not directions.is_empty()

  var all = directions[0]
  for direction in directions[1..] { all = all.merged(direction) }
  all
}

// Returns the mean of the directions to each target.
pub fn by_target(directions: [Sight]) -> List<Sight> {
  directions.group_by(direction => direction.measurement.to).map((_, repeats) => mean(repeats))
}

// Returns, for each free point, a few directions that stand for those to the other targets of its
// sets.
pub fn to_other_targets(survey: Network, equations: [Equation]) -> List<List<Sight>> {
  var by_point = List.filled(survey.points.size, List<Sight>())
  for indexes in survey.directions_by_set() {
    directions = indexes.map(index => Sight(survey, equations, index))
    targets = Set.of(directions.map(direction => direction.measurement.to))

    // Only residuals within a degree of each other are merged. As the zero turns, a gross blunder's
    // can come to go the other way round.
    bands = directions.group_by(
      direction => Int((direction.equation.residual / arcseconds_per_degree).round())
    )
    for _, band in bands {
      (all, without) = (mean(band), without_each(by_target(band)))
      for target in targets {
        if survey.points[target].is_fixed { continue }
        others: Sight? = if without.has(target) { without[target] } else { all }
        by_point[target].push(others else continue)
      }
    }
  }

  by_point
}

// Returns the mean of the rest, for each direction's target. Taking one back out of the mean of all
// would lose the rest to rounding, if that one were far more precise.
fn without_each(directions: [Sight]) -> Map<Size, Sight?> {
  var rest = Map<Size, Sight?>(), earlier: Sight? = none, later: Sight? = none
  for direction in directions {
    rest[direction.measurement.to] = earlier
    earlier = together(earlier, direction)
  }

  for direction in reverse directions {
    rest[direction.measurement.to] = together(rest[direction.measurement.to], later)
    later = together(later, direction)
  }

  rest
}
