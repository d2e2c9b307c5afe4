// Numbers a network's unknowns, which are how far north and east each free point has to move, in
// meters, and then how far each set's zero has to turn, in arcseconds.
//
// The numbers, and the order of the measurements, go by names and values, and not by the file's
// lines. So a fit that keeps to them comes out the same to the last bit, however those are ordered.
import ./ellipsoid { NorthEast }
import ./network { Measurement, Network }
import ./pattern { Pattern }

pub type Unknowns {
  pub readonly pattern: Frozen<Pattern>,
  pub readonly order: List<Size>,  // The order in which to go through the measurements.
  free_points: List<Size>,
  numbers: List<(Size, Size)?>,  // For each point that's free, its north and east unknowns.
  sets: List<Size>,
  set_numbers: List<Size>,  // For each set, its zero's unknown.
  idle_sets: List<Bool>,
}

pub fn Unknowns.new(survey: Network) -> Unknowns {
  claim result.spares_fixed_points(survey)

  names = survey.points.map(point => name_key(point.name))
  points = order_by(names.size, point => names[point][..])
  point_ranks = ranks_in(points)
  sets = order_by(survey.sets.size, set => {
    (point_ranks[survey.sets[set].station], survey.sets[set].name[..])
  })

  free_points = points.filter(point => not survey.points[point].is_fixed)
  var norths = List.filled(survey.points.size, Size(0)), groups = List<List<Size>>()
  for count, point in free_points {
    norths[point] = 2 * count
    groups.push([2 * count, 2 * count + 1])
  }

  numbers: List<(Size, Size)?> = List.filled_by(survey.points.size, point => {
    if survey.points[point].is_fixed { none } else { (norths[point], norths[point] + 1) }
  })

  first_zero = 2 * free_points.size
  set_numbers: List<Size> = ranks_in(sets).map(rank => first_zero + rank)
  for measurement in survey.measurements {
    if numbers[measurement.from] is some(from) and numbers[measurement.to] is some(to) {
      groups.push([from.0, from.1, to.0, to.1])
    }

    set = measurement.value.set() else continue
    for end in [measurement.from, measurement.to] {
      if numbers[end] is some((north, east)) { groups.push([north, east, set_numbers[set]]) }
    }
  }

  pattern =
    Pattern(first_zero + survey.sets.size, groups, riding_zeros(survey, numbers, set_numbers))
  Unknowns {
    pattern: Frozen.of(pattern),
    order: order_by(
      survey.measurements.size,
      index => measurement_key(survey.measurements[index], point_ranks, set_numbers),
    ),
    free_points,
    numbers,
    sets,
    set_numbers,
    idle_sets: survey.idle_sets(),
  }
}

// Returns the numbers below `count`, sorted by their keys.
fn order_by<K: Ordered>(count: Size, key: fn(Size) -> K) -> List<Size> {
  List.filled_by(count, index => Size(index)).sorted_by(index => key(index))
}

// Returns where each number comes in an order.
fn ranks_in(order: [Size]) -> List<Size> {
  var ranks = List.filled(order.size, Size(0))
  for rank, index in order { ranks[index] = rank }
  ranks
}

// Each run of digits sorts as a number, so P9 comes before P10. Neighbors are often numbered in
// turn, and keeping them so makes for sparser factors.
fn name_key(name: Str) -> List<(Size, List<u8>)> {
  name.bytes.chunks_by(byte => byte.is_digit()).map(run => (Size(run.size), copy run))
}

fn measurement_key(
  measurement: Measurement,
  point_ranks: [Size],
  set_numbers: [Size],
) -> (Size, Size, Int, F64, F64) {
  (kind, reading) = match measurement.value {
    :distance(meters) => (-2, meters)
    :bearing(degrees) => (-1, degrees)
    :direction(degrees, set) => (set_numbers[set], degrees)
  }

  (point_ranks[measurement.from], point_ranks[measurement.to], kind, measurement.sigma, reading)
}

// Eliminating a zero early links all its targets, which makes a grid's factors much denser. So this
// pairs it with an unknown of its station, unless that has several sets, when waiting costs more.
fn riding_zeros(survey: Network, numbers: [(Size, Size)?], set_numbers: [Size]) -> Map<Size, Size> {
  var set_counts = Map<Size, Int>(), riders = Map<Size, Size>()
  for set in survey.sets { set_counts.increment(set.station) }
  for index, set in survey.sets {
    (north, _) = numbers[set.station] else continue
    if set_counts[set.station] == 1 { riders[set_numbers[index]] = north }
  }

  riders
}

pub spec fn Unknowns.spares_fixed_points(self, survey: Network) -> Bool {
  @numbers.size == survey.points.size
    and every index, point in survey.points { (@numbers[index] is none) == point.is_fixed }
}

pub fn Unknowns.count(self) -> Size { @pattern.size() }

// Returns a point's north and east unknowns, or none if it's fixed.
pub fn Unknowns.of_point(self, point: Size) -> (Size, Size)? { @numbers[point] }

// Picks a point's move out of the shifts of all the unknowns.
pub fn Unknowns.shift_of(self, point: Size, shifts: [F64]) -> NorthEast {
  (north, east) = @numbers[point] else return NorthEast { north: 0.0, east: 0.0 }
  NorthEast { north: shifts[north], east: shifts[east] }
}

pub fn Unknowns.of_set(self, set: Size) -> Size { @set_numbers[set] }

// Whether this is a direction in a set with just one target. Such a set's unknown is how far its
// zero turns against that line, so that not even its rounding reaches the points.
pub fn Unknowns.is_idle(self, measurement: Measurement) -> Bool {
  measurement.value.set() is some(set) and @idle_sets[set]
}

// Returns the most that these shifts move any point north, south, east or west.
pub fn Unknowns.largest_move(self, shifts: [F64]) -> F64 {
  shifts[..2 * @free_points.size].map(shift => shift.abs()).max() else 0.0
}

pub type Owner = point(Size) | set(Size)

pub fn Unknowns.owner(self, unknown: Size) -> Owner {
  point = @free_points.get(unknown / 2) else return :set(@sets[unknown - 2 * @free_points.size])
  :point(point)
}

// Returns the points that these unknowns belong to, once each and in order.
pub fn Unknowns.points_of(self, unknowns: [Size]) -> List<Size> {
  var points = unknowns.filter_map(unknown => @free_points.get(unknown / 2)).sorted()
  points.dedup()
  points
}

// Pairs the north and east values for a measurement's two ends with their unknowns, if they have
// any.
pub fn Unknowns.row<T: Plain>(
  self,
  measurement: Measurement,
  from: (T, T),
  to: (T, T),
) -> List<(Size, T)> {
  var row = List<(Size, T)>()
  for (point, values) in [(measurement.from, from), (measurement.to, to)] {
    (north, east) = @numbers[point] else continue
    row.push((north, values.0))
    row.push((east, values.1))
  }

  row
}
