import random
import ./ellipsoid { NorthEast }
import ./equation { toward }
import ./network { Measurement }
import ./surveys { survey_of }

fn explanation(lines: Str) -> List<Text> {
  survey = survey_of(lines)
  loose_groups(survey).flat_map(group => group.explain(survey))
}

// Only the part of each sentence that says what can move, and how.
fn freedoms(lines: Str) -> List<Text> {
  explanation(lines).map(sentence => copy sentence.cut('.').0.cut_text(", since").0)
}

const sides = "distance A B 1 1; distance B C 1 1; distance C A 1 1"
const bearings = "bearing A B 1 1; bearing B C 1 1; bearing C A 1 1"
const none_fixed = "point A 0 0; point B 0 1; point C 1 0"
const one_fixed = "point A 0 0 fixed; point B 0 1; point C 1 0"
const two_fixed = "point A 0 0 fixed; point B 0 1 fixed; point C 1 0"

test "with no fixed point, a network can slide" {
  expect freedoms("{none_fixed}; {sides}; {bearings}") == ["A, B and C can slide"]
  expect freedoms("{none_fixed}; {sides}") == ["A, B and C can slide", "A, B and C can turn"]
}

test "one fixed point needs both a distance and a bearing" {
  expect explanation("{one_fixed}; {sides}")
    == ["B and C can turn about A. Add a bearing, or measurements to two fixed points."]
  expect freedoms("{one_fixed}; {bearings}") == ["B and C can change scale about A"]
  expect freedoms("{one_fixed}; {sides}; bearing B C 1 1").is_empty()
}

test "two fixed points hold either kind of measurement" {
  expect freedoms("{two_fixed}; {each(sides, bearings)}").is_empty()
}

test "a fixed point or a bearing elsewhere doesn't hold a group" {
  elsewhere = each("", "bearing A D 1 1; distance A D 1 1")
  expect freedoms("{one_fixed}; {sides}; point D 2 2 fixed; {elsewhere}")
    == ["B and C can turn about A"]
  expect freedoms("{one_fixed}; {sides}; point D 2 2; bearing A D 1 1; distance A D 1 1")
    == ["B and C can turn about A"]
}

test "a group that's only held at the poles can turn, whatever its bearings" {
  at_pole = "point A {each(90, -90)} 0 fixed; point B 0 1; point C 1 0; {sides}"
  more = each("", "bearing B C 1 1", "point N 90 5 fixed; distance N B 1 1")
  expect explanation("{at_pole}; {more}")
    == ["B and C can turn about the polar axis. Measure to a fixed point that isn't at a pole."]
  expect freedoms("{at_pole}; {more}; point D 2 2 fixed; distance D B 1 1").is_empty()
}

test "each loose group is named" {
  island = "point D 2 2; point E 2 3; bearing D E 1 1; distance D E 1 1"
  expect freedoms("{two_fixed}; {sides}; {island}; point F 3 3")
    == ["D and E can slide", "F is free to slide"]
}

test "a long list of names is cut short" {
  chain = List.filled_by(12, i => "point P{i} 0 {i}; bearing P{i} P{(i + 1) % 12} 1 1").join(";")
  expect freedoms(chain)[0] == "P0, P1, P2, P3, P4, P5, P6, P7, P8, P9 and 2 more can slide"
}

const angles = "direction A B 1 1; direction A C 2 1; direction B A 1 1; direction B C 2 1"

test "directions hold neither a network's turn nor its scale" {
  expect freedoms("{none_fixed}; {angles}")
    == ["A, B and C can slide", "A, B and C can turn", "A, B and C can change scale"]
  expect freedoms("{one_fixed}; {angles}")
    == ["B and C can turn about A", "B and C can change scale about A"]
  expect freedoms("{two_fixed}; {angles}").is_empty()
}

test "a sight between fixed points orients its own set and no other, and gives no scale" {
  start = "{one_fixed}; point D 2 2 fixed; {angles}"
  expect freedoms("{start}; direction A D 3 1") == ["B and C can change scale about A"]
  expect freedoms("{start}; {sides}; direction A D 3 1").is_empty()
  expect freedoms("{start}; {sides}; {each("direction A D 3 1 pm", "direction D A 3 1")}")
    == ["B and C can turn about A"]
}

test "a set ties its targets together, even at a fixed station" {
  fan = "{one_fixed}; direction A B 1 1; direction A C 2 1; distance A B 1 1; distance A C 1 1"
  expect freedoms(fan) == ["B and C can turn about A"]
  expect freedoms("{fan}; bearing A B 1 1").is_empty()
}

test "a set with one target ties nothing, however often it's read" {
  lone = each("; direction D B 1 1", "; direction B D 1 1").repeat(each(1, 2))
  expect freedoms("{one_fixed}; {sides}; point D 2 2 fixed{lone}") == ["B and C can turn about A"]
  expect explanation("{one_fixed}; {sides}; {bearings}; point D 2 2{lone}")
    == ["D is free to slide, since its directions hold nothing. Measure it, fix it or remove it."]
}

type Corner = Size where it < 7

// The model spreads out from one free point at a time, and stops at the fixed ones.
fn plain_group(survey: Network, first: Size) -> Group {
  var group = Group { points: [first] }
  for _ in survey.points {
    for measurement in survey.measurements {
      ends = [measurement.from, measurement.to]
      if not ends.any(end => group.points.has(end)) { continue }
      group.has_distance = group.has_distance or measurement.value is :distance(_)
      group.has_bearing = group.has_bearing or measurement.value is :bearing(_)
      for end in ends {
        if survey.points[end].is_fixed {
          _ = group.anchors.add(end)
        } else {
          _ = group.points.push_unique(end)
        }
      }
    }
  }

  Group {
    ..group,
    points: group.points.sorted(),
    has_anchor_off_axis: not group.anchors.is_empty(),
  }
}

test "the loose groups are those that a plain search finds" (
  is_fixed: [Bool; 7],
  links: List<(Corner, Corner, Bool)>,
) {
  var lines = "distance P0 P1 1 1"
  for index in 0..7 {
    lines.add("; point P{index} 0 {index} {if is_fixed[index] { "fixed" } else { "" }}")
  }

  for (from, to, is_distance) in links {
    if from != to {
      lines.add("; {if is_distance { "distance" } else { "bearing" }} P{from} P{to} 1 1")
    }
  }

  survey = survey_of(lines)
  var expected = List<Group>()
  for point in 0..7 {
    if is_fixed[point] { continue }
    group = plain_group(survey, point)
    is_held = group.anchors.size >= 2
      or (group.anchors.size == 1 and group.has_distance and group.has_bearing)
    if group.points[0] == point and not is_held { expected.push(group) }
  }

  expect loose_groups(survey) == expected
}

// Returns the most that any measurement changes in a plane, as these points slide, and turn and
// grow about `center`. A direction's change is taken from that of its set's first.
fn largest_change(
  survey: Network,
  points: [Size],
  center: Size,
  slide: F64,
  turn: F64,
  growth: F64,
) -> F64 {
  places = List.filled_by(7, point => toward(F64(point * point * 37), 1.0 + F64(point).sqrt()))
  moves = List.filled_by(7, point => {
    if not points.has(point) { return toward(0.0, 0.0) }
    arm = places[point].minus(places[center])
    NorthEast {
      north: slide + growth * arm.north - turn * arm.east,
      east: growth * arm.east + turn * arm.north,
    }
  })

  var zeros = Map<Size, F64>(), largest = 0.0
  for Measurement { from, to, value, .. } in survey.measurements {
    (line, move) = (places[to].minus(places[from]), moves[to].minus(moves[from]))
    swing = line.cross(move) / line.dot(line)
    change = match value {
      :distance(_) => line.dot(move)
      :bearing(_) => swing
      :direction(_, set) => swing - zeros.get_or_insert(set, swing)
    }

    largest = max(largest, change.abs())
  }

  largest
}

test "each freedom that's named changes no measurement" (seed: u32) {
  var rng = random.new(seed), lines = ""
  for index in 0..7 {
    lines.add("point P{index} 0 {index} {if rng.chance(0.4) { "fixed" } else { "" }};")
  }

  for _ in 0..each(3, 6, 10) {
    from = rng.below(4)
    kind = ["distance", "bearing"].get(rng.below(8)) else "direction"
    lines.add("{kind} P{from} P{(from + 1 + rng.below(6)) % 7} 1 1;")
  }

  survey = survey_of(lines)
  for group in loose_groups(survey) {
    center = group.anchors.keys().first() else 0
    if group.can_slide() {
      expect largest_change(survey, group.points, center, 1.0, 0.0, 0.0) < 1e-9
    }

    if group.can_turn() {
      expect largest_change(survey, group.points, center, 0.0, 1.0, 0.0) < 1e-9
    }

    if group.can_scale() {
      expect largest_change(survey, group.points, center, 0.0, 0.0, 1.0) < 1e-9
    }
  }
}
