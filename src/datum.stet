// Finds datum defects: parts of a network that could move as a whole without changing what's
// measured.
//
// This goes by what is measured and fixed, and not by the size of any number. On an ellipsoid, the
// curvature holds such a part very faintly, which a test of the solver's pivots could mistake for a
// real hold.
import graph
import ./network { Network }

// Free points that measurements link to each other. A fixed point passes no movement on, so it
// doesn't join two groups into one. A set that's read there does, unless it has a fixed target too.
pub data Group {
  points: List<Size> = [],
  anchors: Set<Size> = Set(),         // The fixed points that they're measured to or from.
  has_anchor_off_axis: Bool = false,  // Whether any of those isn't at a pole.
  has_distance: Bool = false,
  has_bearing: Bool = false,    // Or a direction whose set has a sight between two fixed points.
  has_direction: Bool = false,  // Even one that holds nothing.
}

pub fn Group.can_slide(self) -> Bool { @anchors.is_empty() }
pub fn Group.can_scale(self) -> Bool { @anchors.size < 2 and not @has_distance }

pub fn Group.can_turn(self) -> Bool { (@anchors.size < 2 and not @has_bearing) or @can_spin() }

// A turn about the polar axis carries north round with it, so not even a bearing stops that.
fn Group.can_spin(self) -> Bool { not @anchors.is_empty() and not @has_anchor_off_axis }

// The group is credited with nothing that the network lacks.
spec fn Group.is_part_of(self, survey: Network) -> Bool {
  (every anchor in @anchors {
    anchor < survey.points.size and survey.points[anchor].is_fixed
  })
    and (survey.has_bearing() or survey.has_two_fixed_points() or not @has_bearing)
    and (survey.has_distance() or not @has_distance)
}

// What a network lacks as a whole, to be held in place, in direction and in size.
pub spec fn can_slide(survey: Network) -> Bool {
  survey.has_free_point() and not survey.has_fixed_point()
}

pub spec fn can_turn(survey: Network) -> Bool {
  survey.has_free_point() and not survey.has_two_fixed_points() and not survey.has_bearing()
}

pub spec fn can_scale(survey: Network) -> Bool {
  survey.has_free_point() and not survey.has_two_fixed_points() and not survey.has_distance()
}

// Returns the groups that are free to slide, turn or change scale.
pub fn loose_groups(survey: Network) -> List<Group> {
  claim if can_slide(survey) { result.size > 0 and result[0].can_slide() }
  claim if can_turn(survey) { result.size > 0 and result[0].can_turn() }
  claim if can_scale(survey) { result.size > 0 and result[0].can_scale() }

  groups(survey).filter(group => group.can_slide() or group.can_turn() or group.can_scale())
}

fn groups(survey: Network) -> List<Group> {
  claim if survey.has_free_point() { result.size > 0 }
  claim every group in result { group.is_part_of(survey) }

  (is_idle, is_oriented) = (survey.idle_sets(), oriented_sets(survey))
  var linked = links(survey, is_idle, is_oriented)
  var by_root = Map<Size, Group>()
  for index, point in survey.points {
    invariant every _, found in by_root { found.is_part_of(survey) }

    if not point.is_fixed {
      by_root.get_or_insert(linked.find(index), Group {}).points.push(index)
    }
  }

  for measurement in survey.measurements {
    invariant every _, found in by_root { found.is_part_of(survey) }

    for (end, other) in [(measurement.from, measurement.to), (measurement.to, measurement.from)] {
      invariant every _, found in by_root { found.is_part_of(survey) }

      edit group = by_root.get(linked.find(end)) else continue  // A fixed end is in no group.
      match measurement.value {
        :distance(_) => group.has_distance = true
        :bearing(_) => group.has_bearing = true
        :direction(_, set) => {
          group.has_direction = true
          if is_idle[set] { continue }
          if is_oriented[set] { group.has_bearing = true }
        }
      }

      if survey.points[other].is_fixed {
        _ = group.anchors.add(other)
        if not survey.points[other].position.is_pole() { group.has_anchor_off_axis = true }
      }
    }
  }

  by_root.values()
}

// Returns whether each set has a sight between two fixed points, which holds its zero.
fn oriented_sets(survey: Network) -> List<Bool> {
  claim survey.has_two_fixed_points() or every is_held in result { not is_held }

  var is_oriented = List.filled(survey.sets.size, false)
  for measurement in survey.measurements {
    set = measurement.value.set() else continue
    if survey.points[measurement.from].is_fixed and survey.points[measurement.to].is_fixed {
      is_oriented[set] = true
    }
  }

  is_oriented
}

fn links(survey: Network, is_idle: [Bool], is_oriented: [Bool]) -> graph.UnionFind {
  var linked = graph.UnionFind(), first_targets = Map<Size, Size>()
  for measurement in survey.measurements {
    if survey.points[measurement.to].is_fixed { continue }
    if measurement.value.set() is some(set) {
      if is_idle[set] or is_oriented[set] { continue }
      _ = linked.union(first_targets.get_or_insert(set, measurement.to), measurement.to)
    }

    if not survey.points[measurement.from].is_fixed {
      _ = linked.union(measurement.from, measurement.to)
    }
  }

  linked
}

// Returns a sentence for each way that the group can move, with the remedy.
pub fn Group.explain(self, survey: Network) -> List<Text> {
  names = survey.names(@points)
  if @points.size == 1 and @can_slide() {
    cause = if @has_direction { "its directions hold nothing" } else { "nothing is measured to it" }
    return ["{names} is free to slide, since {cause}. Measure it, fix it or remove it."]
  }

  var sentences = List<Text>()
  if @can_slide() {
    sentences.push(
      "{names} can slide, since no measurement ties them to a fixed point. Fix one, or measure to one."
    )
  }

  about: Text = if @anchors.keys() is [anchor] { " about {survey.names([anchor])}" } else { "" }
  if @can_spin() {
    sentences.push(
      "{names} can turn about the polar axis. Measure to a fixed point that isn't at a pole."
    )
  } else if @can_turn() {
    sentences.push("{names} can turn{about}. Add a bearing, or measurements to two fixed points.")
  }

  if @can_scale() {
    sentences.push(
      "{names} can change scale{about}. Add a distance, or measurements to two fixed points."
    )
  }

  sentences
}
