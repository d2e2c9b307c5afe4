// A survey network: its points, and what was measured between them.
import ./angle { Bearing }
import ./ellipsoid { Ellipsoid, Position }

// A stated standard deviation, in meters for a distance and in arcseconds otherwise. The range
// keeps the weights, which are its inverse square, far from overflowing.
pub type Sigma = F64 where 1e-9 <= it <= 1e9

// A direction is read clockwise from its set's zero. `set` is a place in the network's `sets`.
pub type Value = distance(F64) | bearing(Bearing) | direction(Bearing, set: Size)

// The directions that were read from one zero.
pub data DirectionSet { station: Size, name: Text }

// The position of a point that isn't fixed is only rough.
pub data Point { name: Text, position: Position, is_fixed: Bool }

// `from` and `to` are places in the network's list of points. Every `sigma` that's read is a Sigma,
// as `network_file.parse` claims. One that stands for several directions needn't be.
pub data Measurement { line_number: Int, from: Size, to: Size, value: Value, sigma: F64 }
  where from != to

pub data Network {
  surface: Ellipsoid,
  points: List<Point>,
  measurements: List<Measurement>,
  sets: List<DirectionSet> = [],
}

pub fn Value.kind(self) -> Str {
  match self {
    :distance(_) => "distance"
    :bearing(_) => "bearing"
    :direction(_, _) => "direction"
  }
}

pub fn Value.set(self) -> Size? {
  if self is :direction(_, set) { set } else { none }
}

// Returns where each set's directions are in the list of measurements.
pub fn Network.directions_by_set(self) -> List<List<Size>> {
  var by_set = List.filled(@sets.size, List<Size>())
  for index, measurement in @measurements {
    if measurement.value.set() is some(set) { by_set[set].push(index) }
  }

  by_set
}

// Returns whether each set has just one target. Such a set holds nothing.
pub fn Network.idle_sets(self) -> List<Bool> {
  @directions_by_set()
    .map(own => own.all(index => @measurements[index].to == @measurements[own[0]].to))
}

pub spec fn Network.has_sigmas_in_range(self) -> Bool {
  every measurement in @measurements { 1e-9 <= measurement.sigma <= 1e9 }
}

pub spec fn Network.has_free_point(self) -> Bool {
  any point in @points { not point.is_fixed }
}

pub spec fn Network.has_fixed_point(self) -> Bool {
  any point in @points { point.is_fixed }
}

pub spec fn Network.has_two_fixed_points(self) -> Bool {
  any later in 0..@points.size {
    @points[later].is_fixed and any earlier in 0..later { @points[earlier].is_fixed }
  }
}

pub spec fn Network.has_bearing(self) -> Bool {
  any measurement in @measurements { measurement.value is :bearing(_) }
}

pub spec fn Network.has_distance(self) -> Bool {
  any measurement in @measurements { measurement.value is :distance(_) }
}

// Names a measurement in a message, as in "the distance from A to B (line 7)".
pub fn Network.describe(self, measurement: Measurement) -> Text {
  claim result.contains(" from {@points[measurement.from].name} to {@points[measurement.to].name} ")

  ends = "from {@points[measurement.from].name} to {@points[measurement.to].name}"
  "the {measurement.value.kind()} {ends} (line {measurement.line_number})"
}

// Names some points in a message, as in "A, B and C". A long list is cut short.
pub fn Network.names(self, points: [Size]) -> Text {
  require not points.is_empty()

  var names = points.first_items(10).map(point => @points[point].name)
  if points.size > names.size { names.push("{points.size - names.size} more") }
  last = names.remove(names.size - 1)
  if names.is_empty() { last } else { "{names.join(", ")} and {last}" }
}
