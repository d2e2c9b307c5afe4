// Finds the points whose own measurements fit about as well somewhere else.
import ./adjustment { Adjustment }
import ./angle { arcseconds_per_degree }
import ./crossing { Locus }
import ./descent { Attempt }
import ./ellipsoid { NorthEast, Position }
import ./fit
import ./geodesic
import ./hold { Hold }
import ./lone_point
import ./network { DirectionSet, Measurement, Network, Point }
import ./sight { Sight }
import ./unknowns { Unknowns }

const max_added = 10.0  // To chi-square.

// No uncertainty counts as less than this many times its measurement's rounding, which would
// otherwise show in what a place adds.
const min_roundings = 20.0

pub data SecondPlace {
  point: Size,
  position: Position,
  away: F64,   // In meters.
  added: F64,  // To chi-square. It's negative if this place fits better.
}

// Returns the nearest second place of each point that has one, in the order of the points.
pub fn find_all(survey: Network, adjusted: Adjustment) -> List<SecondPlace> {
  claim every place in result {
    place.added < 10.0
      and place.point < survey.points.size
      and not survey.points[place.point].is_fixed
  }

  claim every index in 1..result.size { result[index - 1].point < result[index].point }

  is_idle = survey.idle_sets()
  var measured = List.filled(survey.points.size, List<Size>())
  for index, measurement in survey.measurements {
    if measurement.value.set() is some(set) and is_idle[set] { continue }
    measured[measurement.from].push(index)
    measured[measurement.to].push(index)
  }

  rest_of_sets = sight.to_other_targets(survey, adjusted.equations)
  var places = List<SecondPlace>()
  for index, point in survey.points {
    invariant every place in places { place.point < index }

    if point.is_fixed { continue }
    own = measured[index].map(at => Sight(survey, adjusted.equations, at)) + rest_of_sets[index]
    if nearest(Lone(survey, adjusted.positions, index, own), index) is some(place) {
      places.push(place)
    }
  }

  places
}

// One point by itself, in a network that has just its own measurements, and holds their other ends
// where they were adjusted.
data Lone { survey: Network, adjusted: Attempt }

fn Lone.new(whole: Network, positions: [Position], point: Size, own: [Sight]) -> Lone {
  // The points are numbered as they're met, so the lone point has to come first.
  var numbers = Map.of_pairs([(point, lone_point.number)]), set_numbers = Map<Size, Size>()
  measurements = own.map(each_one => {
    measurement = each_one.measurement
    from = numbers.get_or_insert(measurement.from, numbers.size)
    to = numbers.get_or_insert(measurement.to, numbers.size)
    var value = measurement.value
    if measurement.value is :direction(degrees, set) {
      value = :direction(degrees, set_numbers.get_or_insert(set, set_numbers.size))
    }

    sigma = max(measurement.sigma, min_roundings * each_one.equation.rounding(whole.surface))
    Measurement { ..measurement, from, to, value, sigma }
  })

  points = numbers.map((index, _) => Point {
    name: "",
    position: positions[index],
    is_fixed: index != point,
  })

  sets = set_numbers.map((set, _) => DirectionSet {
    station: numbers[whole.sets[set].station],
    name: "",
  })

  survey = Network { surface: whole.surface, points, measurements, sets }
  equations = own.map(each_one => each_one.equation)
  misfit = descent.misfit_of(survey, equations)
  Lone {
    adjusted: Attempt { positions: points.map(each_one => each_one.position), equations, misfit },
    survey,
  }
}

// Where the point was adjusted to.
fn Lone.position(self) -> Position { @adjusted.positions[lone_point.number] }

// No measurement can be further out than this many standard deviations at a second place.
fn Lone.max_gap(self) -> F64 { (@adjusted.misfit + max_added).sqrt() }

fn nearest(lone: Lone, point: Size) -> SecondPlace? {
  claim if result is some(place) { place.point == point and place.added < 10.0 }

  starts = lone.second_crossings()
  if starts.is_empty() { return none }

  // The fit may have settled a little short of the bottom of its own hollow.
  (surface, unknowns) = (lone.survey.surface, Unknowns(lone.survey))
  here = lone.position()
  own_bottom = lone.bottom_from(unknowns, here)?.positions[lone_point.number] else here

  var places = List<SecondPlace>()
  for start in starts {
    bottom = lone.bottom_from(unknowns, start) else continue
    position = bottom.positions[lone_point.number]
    added = bottom.misfit - lone.adjusted.misfit
    if added < max_added
        and geodesic.length(surface, own_bottom, position) > 10.0 * fit.settled_move(surface) {
      places.push(SecondPlace {
        point,
        position,
        away: geodesic.length(surface, here, position),
        added,
      })
    }
  }

  places.min_by(place => place.away)
}

// Returns none if there's no bottom. A way that's barred by a failed geodesic has none.
fn Lone.bottom_from(self, unknowns: Unknowns, start: Position) -> Attempt? {
  var positions = copy @adjusted.positions
  positions[lone_point.number] = start
  found = descent.descend(@survey, unknowns, Attempt(@survey, positions)) catch _ { return none }
  if found.is_at_bottom { found.lowest } else { none }
}

// Returns the second crossings around which all the measurements might fit.
fn Lone.second_crossings(self) -> List<Position> {
  holds = hold.all_in(@survey, @adjusted.equations)
  loci = holds.map(each_one => each_one.locus(@survey.surface, @adjusted.positions))

  // A second place suits every measurement, so it's around a crossing of any two. If the point is
  // firm, there's room for just one hollow around each crossing of the sharpest two.
  is_firm = @is_firm(holds, loci)
  chosen = most_distinct(holds, loci, if is_firm { 2 } else if loci.size <= 64 { 8 } else { 4 })

  var crossings = List<Position>()
  for count, a in chosen {
    for b in chosen[..count] {
      if not holds[a].is_round() and not holds[b].is_round() { continue }
      if is_firm and holds[a].shares_end(holds[b]) { continue }
      var mapped: List<NorthEast?> = [crossing.second_crossing(loci[a], loci[b])]

      // Many measurements may only cross on average, and the adjusted values stand for that.
      if count == 1 and not is_firm and chosen.size < loci.size {
        mapped.push(crossing.second_crossing(loci[a].through_center(), loci[b].through_center()))
      }

      near = mapped.filter_map(place => @survey.surface.unmapped(@position(), try place))
      for position in near
          + @far_crossings(holds[a], holds[b])
          + @far_crossings(holds[b], holds[a]) {
        if @might_fit_around(position, holds, a, b) catch _ { false } { crossings.push(position) }
      }
    }
  }

  crossings
}

// There are none unless `b` is a bearing at the point, and `a` is a distance that's so long that
// north turns by some degrees along it.
fn Lone.far_crossings(self, a: Hold, b: Hold) -> List<Position> {
  (:distance(radius), :bearing(ray)) = (a, b) else return []
  (distance, bearing) = (radius.measurement, ray.measurement)
  (:distance(meters), :bearing(degrees)) = (distance.value, bearing.value) else return []
  from_axis = @survey.surface.semi_major_axis * @position().latitude.to_radians().cos()
  if not lone_point.is_station(bearing) or meters < 0.05 * from_axis { return [] }

  line = radius.equation.line
  start = if lone_point.is_target(distance) { line.start_bearing } else { line.end_bearing + 180.0 }
  circle = crossing.Circle { center: @adjusted.positions[lone_point.other_end(distance)], meters }
  circle.crossings(@survey.surface, start, @adjusted.positions[bearing.to], degrees)
}

// Whether the measurements hold the point much more firmly, in every direction, than their curves
// could push it at any gaps that a second place may have.
fn Lone.is_firm(self, holds: [Hold], loci: [Locus]) -> Bool {
  var north = 0.0, east = 0.0, both = 0.0, push = 0.0
  for index, locus in loci {
    north += (locus.normal.north / locus.sigma).powi(2)
    east += (locus.normal.east / locus.sigma).powi(2)
    both += locus.normal.north * locus.normal.east / locus.sigma.powi(2)
    curvature = max(locus.curvature.abs(), 1.0 / holds[index].adjusted_gap().length)
    push += (curvature / locus.sigma).powi(2)
  }

  weakest_hold = (north + east) / 2.0 - ((north - east) / 2.0).hypot(both)
  weakest_hold > 4.0 * @max_gap() * push.sqrt()
}

// Picks up to `count` holds: the most precise round one, and then each time the one that
// crosses all the picked ones most sharply.
fn most_distinct(holds: [Hold], loci: [Locus], count: Size) -> List<Size> {
  var left = List.filled_by(loci.size, index => (Size(index), F64.infinity()))
  var chosen = List<Size>()
  var next =
    left.filter(((index, _)) => holds[index].is_round()).min_by(((index, _)) => loci[index].sigma)
  while next is some((picked, _)) and chosen.size < count {
    chosen.push(picked)
    left.retain(((index, _)) => index != picked)
    for edit entry in left {
      entry.1 = min(entry.1, crossing.sharpness(loci[entry.0], loci[picked]))
    }

    next = left.max_by(((_, sharpness)) => sharpness)
  }

  chosen
}

// Most crossings are hopeless, and this rules those out from a few geodesics.
fn Lone.might_fit_around(self, position: Position, holds: [Hold], a: Size, b: Size) -> Bool
    fails geodesic.Failure {
  // `reach` is about how far from here both of the crossing measurements still fit, and then some.
  var slopes = List<NorthEast>(), width = 0.0
  for crossed in [holds[a], holds[b]] {
    gap = crossed.gap_at(@survey.surface, @adjusted.positions, position)
    is_behind = crossed is not :distance(_) and gap.residual.abs() > 90.0 * arcseconds_per_degree
    if is_behind { return false }
    width += (gap.residual.abs() + @max_gap() * crossed.sigma()) / gap.slope.size()
    slopes.push(gap.slope)
  }

  reach = 2.0 * width * slopes[0].size() * slopes[1].size() / slopes[0].cross(slopes[1]).abs()
  for other in holds {
    gap = other.gap_at(@survey.surface, @adjusted.positions, position)

    // It could point any way.
    if other is not :distance(_) and gap.length < 2.0 * reach { continue }
    leeway = reach * gap.slope.size() + @max_gap() * other.sigma()
    if gap.residual.abs() > leeway { return false }
  }

  true
}
