// Numbers a network's unknowns, which are how far north and east each free point has to move, in
// meters, and then how far each set's zero has to turn, in arcseconds.
import ./ellipsoid { NorthEast }
import ./network { Measurement, Network }
import ./pattern { Pattern }

pub type Unknowns {
  pub readonly pattern: Frozen<Pattern>,
  free_points: List<Size>,
  numbers: List<(Size, Size)?>,  // For each point that's free, its north and east unknowns.
  idle_sets: List<Bool>,
}

pub fn Unknowns.new(survey: Network) -> Unknowns {
  claim result.spares_fixed_points(survey)

  var free_points = List<Size>(), numbers = List<(Size, Size)?>(), groups = List<List<Size>>()
  for index, point in survey.points {
    if point.is_fixed {
      numbers.push(none)
    } else {
      north = 2 * free_points.size
      numbers.push((north, north + 1))
      groups.push([north, north + 1])
      free_points.push(index)
    }
  }

  first_zero = 2 * free_points.size
  for measurement in survey.measurements {
    if numbers[measurement.from] is some(from) and numbers[measurement.to] is some(to) {
      groups.push([from.0, from.1, to.0, to.1])
    }

    set = measurement.value.set() else continue
    for end in [measurement.from, measurement.to] {
      if numbers[end] is some((north, east)) { groups.push([north, east, first_zero + set]) }
    }
  }

  pattern =
    Pattern(first_zero + survey.sets.size, groups, riding_zeros(survey, numbers, first_zero))
  Unknowns { pattern: Frozen.of(pattern), free_points, numbers, idle_sets: survey.idle_sets() }
}

// Eliminating a zero early links all its targets, which makes a grid's factors much denser. So this
// pairs it with an unknown of its station, unless that has several sets, when waiting costs more.
fn riding_zeros(survey: Network, numbers: [(Size, Size)?], first_zero: Size) -> Map<Size, Size> {
  var set_counts = Map<Size, Int>(), riders = Map<Size, Size>()
  for set in survey.sets { set_counts.increment(set.station) }
  for index, set in survey.sets {
    (north, _) = numbers[set.station] else continue
    if set_counts[set.station] == 1 { riders[first_zero + index] = north }
  }

  riders
}

pub spec fn Unknowns.spares_fixed_points(self, survey: Network) -> Bool {
  @numbers.size == survey.points.size
    and every index, point in survey.points { (@numbers[index] is none) == point.is_fixed }
}

pub fn Unknowns.count(self) -> Size { @pattern.size() }

// Returns a point's north and east unknowns, or none if it's fixed.
pub fn Unknowns.of_point(self, point: Size) -> (Size, Size)? { @numbers[point] }

// Picks a point's move out of the shifts of all the unknowns.
pub fn Unknowns.shift_of(self, point: Size, shifts: [F64]) -> NorthEast {
  (north, east) = @numbers[point] else return NorthEast { north: 0.0, east: 0.0 }
  NorthEast { north: shifts[north], east: shifts[east] }
}

pub fn Unknowns.of_set(self, set: Size) -> Size { 2 * @free_points.size + set }

// Whether this is a direction in a set with just one target. Such a set's unknown is how far its
// zero turns against that line, so that not even its rounding reaches the points.
pub fn Unknowns.is_idle(self, measurement: Measurement) -> Bool {
  measurement.value.set() is some(set) and @idle_sets[set]
}

// Returns the most that these shifts move any point north, south, east or west.
pub fn Unknowns.largest_move(self, shifts: [F64]) -> F64 {
  shifts[..2 * @free_points.size].map(shift => shift.abs()).max() else 0.0
}

pub type Owner = point(Size) | set(Size)

pub fn Unknowns.owner(self, unknown: Size) -> Owner {
  point = @free_points.get(unknown / 2) else return :set(unknown - 2 * @free_points.size)
  :point(point)
}

// Returns the points that these unknowns belong to, once each and in order.
pub fn Unknowns.points_of(self, unknowns: [Size]) -> List<Size> {
  var points = unknowns.filter_map(unknown => @free_points.get(unknown / 2)).sorted()
  points.dedup()
  points
}

// Pairs the north and east values for a measurement's two ends with their unknowns, if they have
// any.
pub fn Unknowns.row<T: Plain>(
  self,
  measurement: Measurement,
  from: (T, T),
  to: (T, T),
) -> List<(Size, T)> {
  var row = List<(Size, T)>()
  for (point, values) in [(measurement.from, from), (measurement.to, to)] {
    (north, east) = @numbers[point] else continue
    row.push((north, values.0))
    row.push((east, values.1))
  }

  row
}
