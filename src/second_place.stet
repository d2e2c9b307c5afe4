// Finds the points whose own measurements fit about as well somewhere else.
import ./adjustment { Adjustment }
import ./angle { arcseconds_per_degree }
import ./crossing { Locus }
import ./descent { Attempt }
import ./ellipsoid { NorthEast, Position }
import ./equation { Equation }
import ./fit
import ./geodesic
import ./network { Measurement, Network, Point }
import ./unknowns { Unknowns }

const max_added = 10.0  // To chi-square.

pub data SecondPlace {
  point: Size,
  position: Position,
  away: F64,   // In meters.
  added: F64,  // To chi-square. It's negative if this place fits better.
}

// Returns the nearest second place of each point that has one, in the order of the points.
pub fn find_all(survey: Network, adjusted: Adjustment) -> List<SecondPlace> {
  claim every place in result {
    place.added < 10.0
      and place.point < survey.points.size
      and not survey.points[place.point].is_fixed
  }

  claim every index in 1..result.size { result[index - 1].point < result[index].point }

  var measured = List.filled(survey.points.size, List<Size>())
  for index, measurement in survey.measurements {
    measured[measurement.from].push(index)
    measured[measurement.to].push(index)
  }

  var places = List<SecondPlace>()
  for index, point in survey.points {
    invariant every place in places { place.point < index }

    if point.is_fixed { continue }

    // Points with directions aren't searched yet.
    if measured[index].any(own => survey.measurements[own].value is :direction(_, _)) { continue }
    if nearest(Lone(survey, adjusted, index, measured[index]), index) is some(place) {
      places.push(place)
    }
  }

  places
}

// One point by itself. It's the first point of this network, which has just its own measurements,
// and holds their other ends where they were adjusted.
data Lone { survey: Network, adjusted: Attempt }

fn Lone.new(whole: Network, adjusted: Adjustment, point: Size, measured: [Size]) -> Lone {
  var points: List<Point> = [
    Point { name: "", position: adjusted.positions[point], is_fixed: false },
  ]
  var measurements = List<Measurement>(), numbers = Map.of_pairs([(point, Size(0))])
  for index in measured {
    measurement = whole.measurements[index]
    other = if measurement.from == point { measurement.to } else { measurement.from }
    if not numbers.has(other) {
      numbers[other] = points.size
      points.push(Point { name: "", position: adjusted.positions[other], is_fixed: true })
    }

    measurements.push(Measurement {
      ..measurement,
      from: numbers[measurement.from],
      to: numbers[measurement.to],
    })
  }

  survey = Network { surface: whole.surface, points, measurements }
  equations = measured.map(index => adjusted.equations[index])
  misfit = descent.misfit_of(survey, equations)
  Lone {
    adjusted: Attempt { positions: points.map(each_one => each_one.position), equations, misfit },
    survey,
  }
}

// No measurement can be further out than this many standard deviations at a second place.
fn Lone.max_gap(self) -> F64 { (@adjusted.misfit + max_added).sqrt() }

fn nearest(lone: Lone, point: Size) -> SecondPlace? {
  claim if result is some(place) { place.point == point and place.added < 10.0 }

  starts = lone.second_crossings()
  if starts.is_empty() { return none }

  // The fit may have settled a little short of the bottom of its own hollow.
  (surface, unknowns) = (lone.survey.surface, Unknowns(lone.survey))
  here = lone.adjusted.positions[0]
  own_bottom = lone.bottom_from(unknowns, here)?.positions[0] else here

  var places = List<SecondPlace>()
  for start in starts {
    bottom = lone.bottom_from(unknowns, start) else continue
    position = bottom.positions[0]
    added = bottom.misfit - lone.adjusted.misfit
    if added < max_added
        and geodesic.length(surface, own_bottom, position) > 10.0 * fit.settled_move(surface) {
      places.push(SecondPlace {
        point,
        position,
        away: geodesic.length(surface, here, position),
        added,
      })
    }
  }

  places.min_by(place => place.away)
}

// Returns none if there's no bottom. A way that's barred by a failed geodesic has none.
fn Lone.bottom_from(self, unknowns: Unknowns, start: Position) -> Attempt? {
  var positions = copy @adjusted.positions
  positions[0] = start
  found = descent.descend(@survey, unknowns, Attempt(@survey, positions)) catch _ { return none }
  if found.is_at_bottom { found.lowest } else { none }
}

// Returns the second crossings around which all the measurements might fit.
fn Lone.second_crossings(self) -> List<Position> {
  loci = List.filled_by(@survey.measurements.size, index => {
    Locus(
      @survey.surface,
      @adjusted.positions,
      @survey.measurements[index],
      @adjusted.equations[index],
      0,
    )
  })

  // A second place suits every measurement, so it's around a crossing of any two. If the point is
  // firm, there's room for just one hollow around each crossing of the sharpest two.
  is_firm = @is_firm(loci)
  chosen = @most_distinct(loci, if is_firm { 2 } else if loci.size <= 64 { 8 } else { 4 })

  var crossings = List<Position>()
  for count, a in chosen {
    for b in chosen[..count] {
      if not @is_distance(a) and not @is_distance(b) { continue }
      var mapped: List<NorthEast?> = [crossing.second_crossing(loci[a], loci[b])]

      // Many measurements may only cross on average, and the adjusted values stand for that.
      if count == 1 and not is_firm and chosen.size < loci.size {
        mapped.push(crossing.second_crossing(loci[a].through_center(), loci[b].through_center()))
      }

      near = mapped.filter_map(place => @survey.surface.unmapped(@adjusted.positions[0], try place))
      for position in near + @far_crossings(a, b) + @far_crossings(b, a) {
        if @might_fit_around(position, a, b) catch _ { false } { crossings.push(position) }
      }
    }
  }

  crossings
}

// There are none unless `b` is a bearing at the point, and `a` is a distance that's so long that
// north turns by some degrees along it.
fn Lone.far_crossings(self, a: Size, b: Size) -> List<Position> {
  (distance, bearing) = (@survey.measurements[a], @survey.measurements[b])
  (:distance(meters), :bearing(degrees)) = (distance.value, bearing.value) else return []
  from_axis = @survey.surface.semi_major_axis * @adjusted.positions[0].latitude.to_radians().cos()
  if bearing.from != 0 or meters < 0.05 * from_axis { return [] }

  line = @adjusted.equations[a].line
  (center, start) = if distance.to == 0 {
    (distance.from, line.start_bearing)
  } else {
    (distance.to, line.end_bearing + 180.0)
  }

  circle = crossing.Circle { center: @adjusted.positions[center], meters }
  circle.crossings(@survey.surface, start, @adjusted.positions[bearing.to], degrees)
}

fn Lone.is_distance(self, index: Size) -> Bool { @survey.measurements[index].value is :distance(_) }

// Whether the measurements hold the point much more firmly, in every direction, than their curves
// could push it at any gaps that a second place may have.
fn Lone.is_firm(self, loci: [Locus]) -> Bool {
  var north = 0.0, east = 0.0, both = 0.0, push = 0.0
  for index, locus in loci {
    north += (locus.normal.north / locus.sigma).powi(2)
    east += (locus.normal.east / locus.sigma).powi(2)
    both += locus.normal.north * locus.normal.east / locus.sigma.powi(2)
    curvature = max(locus.curvature.abs(), 1.0 / @adjusted.equations[index].line.length)
    push += (curvature / locus.sigma).powi(2)
  }

  weakest_hold = (north + east) / 2.0 - ((north - east) / 2.0).hypot(both)
  weakest_hold > 4.0 * @max_gap() * push.sqrt()
}

// Picks up to `count` measurements: the most precise distance, and then each time the one that
// crosses all the picked ones most sharply.
fn Lone.most_distinct(self, loci: [Locus], count: Size) -> List<Size> {
  var left = List.filled_by(loci.size, index => (Size(index), F64.infinity()))
  var chosen = List<Size>()
  var next =
    left.filter(((index, _)) => @is_distance(index)).min_by(((index, _)) => loci[index].sigma)
  while next is some((picked, _)) and chosen.size < count {
    chosen.push(picked)
    left.retain(((index, _)) => index != picked)
    for edit entry in left {
      entry.1 = min(entry.1, crossing.sharpness(loci[entry.0], loci[picked]))
    }

    next = left.max_by(((_, sharpness)) => sharpness)
  }

  chosen
}

// Most crossings are hopeless, and this rules those out from a few geodesics.
fn Lone.might_fit_around(self, position: Position, a: Size, b: Size) -> Bool
    fails geodesic.Failure {
  // `reach` is about how far from here both of the crossing measurements still fit, and then some.
  var slopes = List<NorthEast>(), width = 0.0
  for index in [a, b] {
    equation = @equation_at(position, index)
    measurement = @survey.measurements[index]
    is_behind = not @is_distance(index) and equation.residual.abs() > 90.0 * arcseconds_per_degree
    if is_behind { return false }
    slope = equation.slope_of(measurement, 0)
    width += (equation.residual.abs() + @max_gap() * measurement.sigma) / slope.size()
    slopes.push(slope)
  }

  reach = 2.0 * width * slopes[0].size() * slopes[1].size() / slopes[0].cross(slopes[1]).abs()
  for index, measurement in @survey.measurements {
    equation = @equation_at(position, index)

    // It could point any way.
    if not @is_distance(index) and equation.line.length < 2.0 * reach { continue }
    leeway = reach * equation.slope_of(measurement, 0).size() + @max_gap() * measurement.sigma
    if equation.residual.abs() > leeway { return false }
  }

  true
}

fn Lone.equation_at(self, position: Position, index: Size) -> Equation fails geodesic.Failure {
  Measurement { from, to, value, .. } = @survey.measurements[index]
  if from == 0 {
    Equation(@survey.surface, value, position, @adjusted.positions[to])
  } else {
    Equation(@survey.surface, value, @adjusted.positions[from], position)
  }
}
