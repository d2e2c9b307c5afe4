import ./surveys { survey_of }

fn explanation(lines: Str) -> List<Text> {
  survey = survey_of(lines)
  loose_groups(survey).flat_map(group => group.explain(survey))
}

// Only the part of each sentence that says what can move, and how.
fn freedoms(lines: Str) -> List<Text> {
  explanation(lines).map(sentence => copy sentence.cut('.').0.cut_text(", since").0)
}

const sides = "distance A B 1 1; distance B C 1 1; distance C A 1 1"
const bearings = "bearing A B 1 1; bearing B C 1 1; bearing C A 1 1"
const none_fixed = "point A 0 0; point B 0 1; point C 1 0"
const one_fixed = "point A 0 0 fixed; point B 0 1; point C 1 0"
const two_fixed = "point A 0 0 fixed; point B 0 1 fixed; point C 1 0"

test "with no fixed point, a network can slide" {
  expect freedoms("{none_fixed}; {sides}; {bearings}") == ["A, B and C can slide"]
  expect freedoms("{none_fixed}; {sides}") == ["A, B and C can slide", "A, B and C can turn"]
}

test "one fixed point needs both a distance and a bearing" {
  expect explanation("{one_fixed}; {sides}")
    == ["B and C can turn about A. Add a bearing, or measurements to two fixed points."]
  expect freedoms("{one_fixed}; {bearings}") == ["B and C can change scale about A"]
  expect freedoms("{one_fixed}; {sides}; bearing B C 1 1").is_empty()
}

test "two fixed points hold either kind of measurement" {
  expect freedoms("{two_fixed}; {each(sides, bearings)}").is_empty()
}

test "a fixed point or a bearing elsewhere doesn't hold a group" {
  elsewhere = each("", "bearing A D 1 1; distance A D 1 1")
  expect freedoms("{one_fixed}; {sides}; point D 2 2 fixed; {elsewhere}")
    == ["B and C can turn about A"]
  expect freedoms("{one_fixed}; {sides}; point D 2 2; bearing A D 1 1; distance A D 1 1")
    == ["B and C can turn about A"]
}

test "a group that's only held at the poles can turn, whatever its bearings" {
  at_pole = "point A {each(90, -90)} 0 fixed; point B 0 1; point C 1 0; {sides}"
  more = each("", "bearing B C 1 1", "point N 90 5 fixed; distance N B 1 1")
  expect explanation("{at_pole}; {more}")
    == ["B and C can turn about the polar axis. Measure to a fixed point that isn't at a pole."]
  expect freedoms("{at_pole}; {more}; point D 2 2 fixed; distance D B 1 1").is_empty()
}

test "each loose group is named" {
  island = "point D 2 2; point E 2 3; bearing D E 1 1; distance D E 1 1"
  expect freedoms("{two_fixed}; {sides}; {island}; point F 3 3")
    == ["D and E can slide", "F is free to slide"]
}

test "a long list of names is cut short" {
  chain = List.filled_by(12, i => "point P{i} 0 {i}; bearing P{i} P{(i + 1) % 12} 1 1").join(";")
  expect freedoms(chain)[0] == "P0, P1, P2, P3, P4, P5, P6, P7, P8, P9 and 2 more can slide"
}

type Corner = Size where it < 7

// The model spreads out from one free point at a time, and stops at the fixed ones.
fn plain_group(survey: Network, first: Size) -> Group {
  var group = Group { points: [first] }
  for _ in survey.points {
    for measurement in survey.measurements {
      ends = [measurement.from, measurement.to]
      if not ends.any(end => group.points.has(end)) { continue }
      group.has_distance = group.has_distance or measurement.value is :distance(_)
      group.has_bearing = group.has_bearing or measurement.value is :bearing(_)
      for end in ends {
        if survey.points[end].is_fixed {
          _ = group.anchors.add(end)
        } else {
          _ = group.points.push_unique(end)
        }
      }
    }
  }

  Group {
    ..group,
    points: group.points.sorted(),
    has_anchor_off_axis: not group.anchors.is_empty(),
  }
}

test "the loose groups are those that a plain search finds" (
  is_fixed: [Bool; 7],
  links: List<(Corner, Corner, Bool)>,
) {
  var lines = "distance P0 P1 1 1"
  for index in 0..7 {
    lines.add("; point P{index} 0 {index} {if is_fixed[index] { "fixed" } else { "" }}")
  }

  for (from, to, is_distance) in links {
    if from != to {
      lines.add("; {if is_distance { "distance" } else { "bearing" }} P{from} P{to} 1 1")
    }
  }

  survey = survey_of(lines)
  var expected = List<Group>()
  for point in 0..7 {
    if is_fixed[point] { continue }
    group = plain_group(survey, point)
    is_held = group.anchors.size >= 2
      or (group.anchors.size == 1 and group.has_distance and group.has_bearing)
    if group.points[0] == point and not is_held { expected.push(group) }
  }

  expect loose_groups(survey) == expected
}
