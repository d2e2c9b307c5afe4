import random
import ./network_file
import ./surveys { has_defect, survey_of, without }

fn movable(lines: Str) -> Text {
  survey = survey_of(lines)
  assess(survey, Unknowns(survey)).movable.map(point => survey.points[point].name).join(" ")
}

// P is held by its distances from two fixed points.
const held = "point A 0 0 fixed; point B 0 1 fixed; point P 1 0; distance A P 1 1; distance B P 1 1"

test "a point needs two independent measurements" {
  expect movable(held) == ""
  expect movable("{held}; point Q 2 2; distance P Q 1 1; bearing Q P 1 1") == ""
  expect movable("{held}; point Q 2 2; bearing P Q 1 1; bearing A Q 1 1") == ""
  expect movable("{held}; point Q 2 2; distance P Q 1 1") == "Q"
  expect movable("{held}; point Q 2 2; distance P Q 1 1; distance Q P 1 1") == "Q"
  expect movable("{held}; point Q 2 2; bearing P Q 1 1; bearing Q P 181 1") == "Q"
}

test "a rigid flap can turn on its hinge until a bearing holds it" {
  flap = "point Q 2 2; point R 2 3; distance P Q 1 1; distance P R 1 1; distance Q R 1 1"
  expect movable("{held}; {flap}") == "Q R"
  expect movable("{held}; {flap}; bearing Q R 1 1") == ""
}

test "a chain of distances between fixed points can sway" {
  chain = "point Q 2 2; point R 2 3; distance A Q 1 1; distance Q R 1 1; distance R B 1 1"
  expect movable("{held}; {chain}") == "Q R"
}

test "two names for one fixed position don't stop a turn, however it's written" {
  (a, b) = each(
    ("5 5", "5 5"),
    ("5 180", "5 -180"),
    ("90 0", "90 45"),
    ("0 5", "-0:00:00 5"),
    ("5 10:07:12", "5 10.12"),
  )

  expect movable(
    "point A {a} fixed; point B {b} fixed; point P 1 0; distance A P 1 1; distance B P 1 1"
  ) == "P"
}

test "two fixed points a millimeter apart are two places" {
  (a, b) = each(("5 5", "5 5.00000001"), ("5 5", "5.00000001 5"), ("5 180", "5 -179.99999999"))
  expect movable(
    "point A {a} fixed; point B {b} fixed; point P 1 0; distance A P 1 1; distance B P 1 1"
  ) == ""
}

test "what a pole already tells isn't counted twice" {
  points = "point N 90 0 fixed; point S -90 0 fixed; point A 5 5 fixed; point P 1 0; point Q 2 2"
  to_pole = "{points}; distance N P 1 1; distance P Q 1 1"
  expect movable("{to_pole}; distance A P 1 1; bearing A Q 1 1") == ""
  expect movable("{to_pole}; distance S P 1 1; bearing A Q 1 1") == "P Q"
  expect movable("{to_pole}; bearing P S 1 1; bearing A Q 1 1") == "P Q"

  // The triangle's sides settle the bearing from P to Q, so it can still turn about the pole.
  strut = "point R 3 3; distance A R 1 1; distance R Q 1 1"
  expect movable("{to_pole}; distance N Q 1 1; bearing P Q 1 1; {strut}") == "P Q R"
}

test "directions resect a point from three known points, but not from two" {
  two = "{held}; point Q 2 2; direction Q A 1 1; direction Q B 2 1"
  expect movable("{two}; direction Q P 3 1") == ""
  expect movable("{two}; direction Q P 3 1 pm; direction Q A 1 1 pm") == ""
  expect movable(two) == "Q"
  expect movable("{two}; direction Q P 3 1 pm") == "Q"
  expect movable("{two}; direction Q A 3 1 pm; direction Q B 4 1 pm") == "Q"
}

test "a sight to a pole counts like any other, but the other pole adds nothing" {
  points =
    "point N 90 0 fixed; point S -90 0 fixed; point A 5 5 fixed; point P 1 0; distance A P 1 1"
  expect movable("{points}; direction A N 1 1; direction A P 2 1") == ""
  expect movable("{points}; direction P N 1 1; direction P A 2 1") == ""
  expect movable("{points}; direction P N 1 1; direction P S 181 1") == "P"
}

// The model is dense Gaussian elimination in floats, on one irregular layout.
const layout = [(0.0, 0.0), (1.37, 0.11), (0.29, 1.13), (1.71, 1.93), (-0.83, 0.61), (0.97, -1.49)]
type Corner = Size where it < 6

// Each point has two columns for its moves, and later two for the zeros of its sets.
const columns = 24

type Kind = distance | bearing | direction(is_second_set: Bool)

fn rank(take rows: List<List<F64>>) -> Int {
  var found = 0
  for column in 4..columns {  // The first two points are fixed.
    best = rows.find_max_by(row => row[column].abs()) else break
    if rows[best][column].abs() < 1e-9 { continue }
    pivot = rows.remove(best)
    rows =
      rows.map(row => List.filled_by(columns, i => row[i] - pivot[i] * row[column] / pivot[column]))
    found += 1
  }

  found
}

test "a point is movable just when pinning it would raise the rank" (
  links: List<(Corner, Corner, Kind)>,
) {
  var lines = "distance P0 P1 1 1", rows = List<List<F64>>()
  for index in 0..6 {
    lines.add("; point P{index} 0 {index} {if index < 2 { "fixed" } else { "" }}")
  }

  for (from, to, kind) in links {
    if from == to { continue }
    (x, y) = (layout[to].0 - layout[from].0, layout[to].1 - layout[from].1)
    slope = if kind is :distance { [x, y] } else { [-y, x] }
    var row =
      List.filled_by(columns, i => F64(Int(i / 2 == to) - Int(i / 2 == from)) * slope[i % 2])
    match kind {
      :distance => lines.add("; distance P{from} P{to} 1 1")
      :bearing => lines.add("; bearing P{from} P{to} 1 1")
      :direction(is_second_set) => {
        lines.add("; direction P{from} P{to} 1 1 {is_second_set}")
        row[12 + 2 * from + Int(is_second_set)] = -(x * x + y * y)
      }
    }

    rows.push(row)
  }

  var expected = List<Text>()
  for point in 2..6 {
    pins = List.filled_by(2, part => List.filled_by(columns, i => F64(Int(i == 2 * point + part))))
    if rank(rows + pins) > rank(rows) { expected.push("P{point}") }
  }

  expect movable(lines) == expected.join(" ")
}

fn needed(lines: Str) -> List<Bool> {
  survey = survey_of(lines)
  assess(survey, Unknowns(survey)).is_needed
}

test "a measurement is needed unless others hold what it does" {
  side_shot = "point A 0 0 fixed; point P 1 0; distance A P 1 1; bearing A P 1 1"
  expect needed(side_shot) == [true, true]
  expect needed("{side_shot}; bearing P A 181 1") == [true, false, false]
  expect needed("{side_shot}; distance P A 1 1") == [false, true, false]
  expect needed("{side_shot}; point N 90 0 fixed; bearing P N 0 1") == [true, true, false]
}

// P2 and P3 share a place, and P4 is opposite it. P0 to P4 are only measured to, since some of the
// lines between them are impossible.
fn drawn_points(has_poles: Bool, flattening: F64) -> Text {
  far = if has_poles { 90 } else { 60 }
  """
    ellipsoid 6378137 {flattening}
    point P0 {far} 0 fixed
    point P1 -{far} 7 fixed
    point P2 20 10 fixed
    point P3 20 10 fixed
    point P4 -20 -170 fixed
    point P5 5 5 fixed
    point P6 1 2
    point P7 2 4
    point P8 3 1

    """
}

fn network_of(points: Str, lines: [Text]) -> Network {
  network_file.parse(points + lines.join("\n"))
}

test "a measurement is needed just when leaving out its line makes a datum defect" (seed: u32) {
  var rng = random.new(seed), lines = List<Text>()
  points = drawn_points(each(false, true), each(0.0, 0.003))
  while lines.is_empty() or has_defect(network_of(points, lines)) {
    (from, to) = (5 + rng.below(4), rng.below(9))
    kind = ["distance", "bearing"].get(rng.below(4)) else "direction"
    if from != to { lines.push("{kind} P{from} P{to} 1 1") }
  }

  survey = network_of(points, lines)
  for index, is_needed in assess(survey, Unknowns(survey)).is_needed {
    // A set's only direction is needed for its zero, which would go with it.
    is_lone = survey.directions_by_set().has([index])
    expect is_needed == (is_lone or has_defect(network_of(points, without(lines, index))))
  }
}
