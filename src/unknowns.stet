// Numbers a network's unknowns, which are how far north and east each free point has to move.
import ./ellipsoid { NorthEast }
import ./network { Measurement, Network }
import ./pattern { Pattern }

pub type Unknowns {
  pub readonly pattern: Frozen<Pattern>,
  free_points: List<Size>,
  numbers: List<(Size, Size)?>,  // For each point that's free, its north and east unknowns.
}

pub fn Unknowns.new(survey: Network) -> Unknowns {
  claim result.spares_fixed_points(survey)

  var free_points = List<Size>(), numbers = List<(Size, Size)?>(), groups = List<List<Size>>()
  for index, point in survey.points {
    if point.is_fixed {
      numbers.push(none)
    } else {
      north = 2 * free_points.size
      numbers.push((north, north + 1))
      groups.push([north, north + 1])
      free_points.push(index)
    }
  }

  for measurement in survey.measurements {
    if numbers[measurement.from] is some(from) and numbers[measurement.to] is some(to) {
      groups.push([from.0, from.1, to.0, to.1])
    }
  }

  Unknowns { pattern: Frozen.of(Pattern(2 * free_points.size, groups)), free_points, numbers }
}

pub spec fn Unknowns.spares_fixed_points(self, survey: Network) -> Bool {
  @numbers.size == survey.points.size
    and every index, point in survey.points { (@numbers[index] is none) == point.is_fixed }
}

pub fn Unknowns.count(self) -> Size { @pattern.size() }

// Returns a point's north and east unknowns, or none if it's fixed.
pub fn Unknowns.of_point(self, point: Size) -> (Size, Size)? { @numbers[point] }

// Picks a point's move out of the shifts of all the unknowns.
pub fn Unknowns.shift_of(self, point: Size, shifts: [F64]) -> NorthEast {
  (north, east) = @numbers[point] else return NorthEast { north: 0.0, east: 0.0 }
  NorthEast { north: shifts[north], east: shifts[east] }
}

pub fn Unknowns.point_of(self, unknown: Size) -> Size { @free_points[unknown / 2] }

// Returns the points that these unknowns belong to, once each and in order.
pub fn Unknowns.points_of(self, unknowns: [Size]) -> List<Size> {
  var points = unknowns.map(unknown => @point_of(unknown)).sorted()
  points.dedup()
  points
}

// Pairs the north and east values for a measurement's two ends with their unknowns, if they have
// any.
pub fn Unknowns.row<T: Plain>(
  self,
  measurement: Measurement,
  from: (T, T),
  to: (T, T),
) -> List<(Size, T)> {
  var row = List<(Size, T)>()
  for (point, values) in [(measurement.from, from), (measurement.to, to)] {
    (north, east) = @numbers[point] else continue
    row.push((north, values.0))
    row.push((east, values.1))
  }

  row
}
