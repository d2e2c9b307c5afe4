import random
import ./adjustment { adjust }
import ./equation { toward }
import ./geodesic
import ./helpers { at, chord, grs80 }
import ./network { Measurement }
import ./surveys {
  Plan, line_for, misfit, seconds_between, shuffled_lines, simulated, survey_of, zero_of,
}

fn number_in(cell: Str) -> F64 { angle.parse(cell) else panic("it should be a number") }

// Returns the cells of one of the report's tables, without the title and the headings.
fn rows_in(printed: Str, part: Size) -> List<List<Text>> {
  lines = printed.split_text("\n\n").list()[part].lines()
  lines[2..].map(line => line.words().map(word => copy word))
}

// The report is of a file in another order, so only names and line numbers tie its rows to the
// survey. Each tolerance is half of the last digit, and a little more for the fit's own rounding.
test "each row has its own point's or measurement's numbers" (plan: Plan, has_blunders: Bool) {
  (survey, _) = simulated(plan, if has_blunders { 5.0 } else { 1.0 })
  expected = adjust(survey)
  factor = if expected.agreement.verdict() is :failed {
    expected.agreement.unit_error()
  } else {
    1.0
  }

  lines = shuffled_lines(survey, plan.seed)
  shuffled = survey_of(lines.join(";"))
  printed = text(shuffled, adjust(shuffled), [])

  point_rows = rows_in(printed, 1)
  expect point_rows.size == survey.points.size
  var positions = List<ellipsoid.Position>()
  for index, point in survey.points {
    row = point_rows.first_where(cells => cells[0] == point.name) else panic("it has a row")
    position = if point.is_fixed { point.position } else { expected.positions[index] }
    expect number_in(row[1]).is_near(position.latitude, 0.51e-9)
    expect number_in(row[2]).is_near(position.longitude, 0.51e-9)
    positions.push(at(number_in(row[1]), number_in(row[2])))

    expect (row[3..] == ["fixed"]) == point.is_fixed
    ellipse = expected.scatters[index]?.ellipse(factor) else continue
    for column, meters in [ellipse.north, ellipse.east, ellipse.major, ellipse.minor] {
      expect number_in(row[3 + column]).is_near(meters, 0.51e-4)
    }

    expect (number_in(row[7]) - ellipse.major_bearing + 90.0).floor_mod(180.0).is_near(90.0, 0.51)
  }

  for index, set in survey.sets {
    set_cells = rows_in(printed, 2)
    expect set_cells.size == survey.sets.size
    row = set_cells.first_where(cells => cells[1] == set.name) else panic("it has a row")
    expect row[0] == survey.points[set.station].name
    zero = zero_of(survey, expected.positions, index)
    expect seconds_between(number_in(row[2]), zero).abs() <= 0.0051
    expect number_in(row[3].trim_suffix("\""))
      .is_near(expected.zeros[index].scatter.deviation(factor), 0.0051)
  }

  measurement_rows = rows_in(printed, if plan.has_sets { 3 } else { 2 })
  expect measurement_rows.size == survey.measurements.size
  for index, measurement in survey.measurements {
    place = lines.find(line_for(survey, measurement)) else panic("it has a line")
    row = measurement_rows.first_where(cells => cells[0] == "{place + 1}")
      else panic("it has a row")
    expect lines[place].starts_with("{row[1]} {row[2]} {row[3]} ")

    // Rounding the printed coordinates can move the two ends 0.16 mm apart.
    line = geodesic.between(grs80, positions[measurement.from], positions[measurement.to])
    residual = number_in(row[6].trim_suffix(if row[1] == "distance" { "m" } else { "\"" }))
    match measurement.value {
      :distance(meters) => {
        expect number_in(row[4]).is_near(meters, 0.51e-4)
        expect number_in(row[5]).is_near(line.length, 0.51e-4 + 1.6e-4)
        expect residual.is_near(meters - line.length, 0.51e-4 + 1.6e-4)
      }
      :bearing(degrees) | :direction(degrees, _) => {
        computed = line.start_bearing - expected.equations[index].zero
        slack = 0.0051 + (1.6e-4 / line.length).to_degrees() * 3600.0
        expect seconds_between(number_in(row[4]), degrees).abs() <= 0.0051
        expect seconds_between(number_in(row[5]), computed).abs() <= slack
        expect residual.is_near(seconds_between(degrees, computed), slack)
      }
    }

    expect (row[7..] == ["-", "unchecked"]) == (expected.scores[index] is none)
    score = expected.scores[index] else continue
    expect number_in(row[7]).is_near(score, 0.0051)
    expect (row[8..] == ["outlier"]) == (score.abs() > 3.29)
  }
}

// Returns the report's words, without the ellipses, the zeros' deviations or the summary's row
// about them.
fn apart_from_uncertainties(printed: Str) -> List<List<Text>> {
  var parts = printed.split_text("\n\n")
    .map(part => part.lines().map(line => line.words().map(word => copy word)))
  parts[0].retain(row => row[0] != "Uncertainties")
  for edit row in parts[1][2..] {
    if row[3] != "fixed" { row.truncate(3) }
  }

  for edit row in parts[2][2..] { row.truncate(3) }
  parts.flat_map(rows => rows)
}

// The noise makes fits that are perfect, lucky, as stated, poor but mostly passing, and failing.
test "on request, the summary's factor is used for every uncertainty, and nothing else" (
  plan: Plan,
) {
  (survey, _) = simulated(Plan { ..plan, has_sets: true }, each(0.0, 0.5, 1.0, 1.2, 5.0))
  adjusted = adjust(survey)
  (plain, asked) = (text(survey, adjusted, []), text(survey, adjusted, [], is_a_posteriori: true))
  expect apart_from_uncertainties(asked) == apart_from_uncertainties(plain)
  expect (asked == plain) == (adjusted.agreement.verdict() is :failed)

  free_count = survey.points.count(point => not point.is_fixed)
  spare = survey.measurements.size - 2 * free_count - survey.sets.size
  factor = max((misfit(survey, adjusted.positions) / F64(spare)).sqrt(), 1.0)
  told = rows_in(asked, 0).first_where(row => row[0] == "Uncertainties") else panic("it has a row")
  expect number_in(told[1]).is_near(factor, 0.0051)

  for point, row in rows_in(asked, 1) {
    ellipse = adjusted.scatters[point]?.ellipse(factor) else continue
    for column, meters in [ellipse.north, ellipse.east, ellipse.major, ellipse.minor] {
      expect number_in(row[3 + column]).is_near(meters, 0.51e-4)
    }
  }

  for set, row in rows_in(asked, 2) {
    seconds = adjusted.zeros[set].scatter.deviation(factor)
    expect number_in(row[3].trim_suffix("\"")).is_near(seconds, 0.0051)
  }
}

test "an uncertainty too small for the last digit isn't printed as 0" {
  survey =
    survey_of("point A 0 0 fixed; point B 0.0001 0; distance A B 10 0.00004; bearing A B 0 0.5")
  expect rows_in(text(survey, adjust(survey), []), 1)[1][3..7].all(cell => cell == "0.0001")
}

test "a zero's deviation that's too small for the last digit isn't printed as 0" {
  survey = survey_of("point A 0 0 fixed; point B 1 0 fixed; direction A B 10 0.001")
  expect rows_in(text(survey, adjust(survey), []), 2)[0].join(" ") == "A - 350:00:00.00 0.01\""
}

test "on an ellipsoid of any size, printing moves a point by under an eighth of a millimeter" {
  var survey =
    survey_of("point A 0 0 fixed; point B 0.0001 0; distance A B 1000 0.001; bearing A B 30 0.1")
  survey.surface.semi_major_axis = each(6e6, 1e7, 7e7, 1e8, 1e9)
  adjusted = adjust(survey)
  row = rows_in(text(survey, adjusted, []), 1)[1]
  printed = at(number_in(row[1]), number_in(row[2]))
  expect chord(survey.surface, printed, adjusted.positions[1]) < 1.25e-4
}

// Returns the uncertainty that's this share of a measurement's line.
fn share_of(survey: Network, measurement: Measurement, share: F64) -> F64 {
  (from, to) = (survey.points[measurement.from].position, survey.points[measurement.to].position)
  if measurement.value is :distance(_) {
    share * chord(grs80, from, to)
  } else {
    share.to_degrees() * 3600.0
  }
}

// If all the others are exact, a blunder's score is the root of chi-square, and none is higher.
// S hangs on a side shot, and T on a bearing and a distance there and back.
test "a blunder scores highest however precise it is, and what nothing checks has no score" (
  plan: Plan,
  pick: u8,
) {
  (exact, truth) = simulated(plan, 0.0)
  var survey = exact
  blunder = 2 * (Int(pick) / 2 % survey.measurements.count(one => one.value is :distance(_)))
    + Int(pick) % 2
  sound = survey.measurements[blunder]
  survey.measurements[blunder].sigma = share_of(survey, sound, each(1e-5, 1e-7, 1e-9))
  survey.measurements[blunder].value = match sound.value {
    :distance(meters) => :distance(1.001 * meters)
    :bearing(degrees) => :bearing(angle.turned(degrees, 0.06))
    :direction(_, _) => panic("the directions come last")
  }

  (meters, far) =
    (plan.site.spacing / 3.0, grs80.moved(truth[2], toward(40.0, plan.site.spacing / 3.0)))
  (fine, loose) = each((1e-5 * meters, 5.0), (1e-9 * meters, 5.0), (1e-6 * meters, 10_000.0))
  place = "{far.latitude} {far.longitude}"
  hanging: List<Text> = [
    "distance P2 S {meters} {fine}",
    "bearing P2 S 40 {loose}",
    "bearing P2 T 40 {loose}",
  ]
  lines = hanging
    + ["distance P2 T {meters} {fine}", "distance T P2 {meters + fine} {fine}"]
    + ["point S {place}", "point T {place}"]
    + shuffled_lines(survey, plan.seed)
  whole = survey_of(lines.join(";"))
  adjusted = adjust(whole)
  printed = text(whole, adjusted, [])
  rows = rows_in(printed, if plan.has_sets { 3 } else { 2 })
  expect rows[..hanging.size].all(row => row[7..] == ["-", "unchecked"])

  spoiled = line_for(survey, survey.measurements[blunder])
  own = rows.first_where(row => lines[Int(number_in(row[0])) - 1] == spoiled)
    else panic("it has a row")
  root = (adjusted.agreement.chi_square - 0.5).sqrt()
  expect own[8..] == ["outlier"] and number_in(own[7]).abs().is_near(root, 0.005 * root)

  scored = rows.filter(row => row[7] != "-")
  highest = scored.map(row => number_in(row[7]).abs()).max() else panic("one has a score")
  worst = scored.first_where(row => number_in(row[7]).abs() == highest) else panic("one is highest")
  named = "the {worst[1]} from {worst[2]} to {worst[3]} (line {worst[0]})"
  expect highest <= 1.005 * root
  expect printed.contains(
    " {scored.count(row => row[8..] == ["outlier"])}, and the worst is {named}\n"
  )
  expect warning(whole, adjusted).last() == "The worst fit is {named}."
}

// With one measurement to spare, all that have a part in the check have the same score.
test "of scores that print alike, the earliest line is named" (seed: u32) {
  var rng = random.new(seed)
  var lines: List<Text> = [
    "bearing A P 8:45:51 5",
    "bearing B P 270:01:54 5",
    "distance A P {4505.0 + 20.0 * rng.float()} {each(0.1, 0.002, 1e-5, 3e-7)}",
  ]

  rng.shuffle(edit lines)
  survey =
    survey_of("{lines.join(";")}; point A 52 1 fixed; point B 52.04 1.09 fixed; point P 52.04 1.01")
  adjusted = adjust(survey)
  printed = text(survey, adjusted, [])
  root = adjusted.agreement.chi_square.sqrt()
  expect rows_in(printed, 2).all(row => row[7].trim_prefix("-") == root.to_fixed(2))
  expect printed.contains(" 3, and the worst is {survey.describe(survey.measurements[0])}\n")
}

// Returns the cells that give the points' and the zeros' uncertainties.
fn uncertainties_in(printed: Str) -> List<Text> {
  rows_in(printed, 1).flat_map(row => copy row[3..]) + rows_in(printed, 2).map(row => row[3])
}

fn digits_in(cell: Str) -> F64 { number_in(cell.replace(".", "").trim_suffix("\"")) }

// The angles are from ordinary to 1,000 times as loose, so the ellipses are from round to long and
// curved.
test "enlarged uncertainties are those that larger stated ones would give" (plan: Plan) {
  (exact, _) = simulated(Plan { ..plan, has_sets: true, has_two_fixed: false }, 0.0)
  noise = each(1.3, 4.0)

  // Any looser, and the largest sites would be refused as too weak.
  looseness = min(each(1.0, 100.0, 1000.0), 2e7 / plan.site.spacing)
  var survey = exact, rng = random.new(plan.seed)
  for edit measurement in survey.measurements {
    if measurement.value is not :distance(_) { measurement.sigma *= looseness }
    error = noise * measurement.sigma * rng.normal()
    measurement.value = match measurement.value {
      :distance(meters) => :distance(meters + error)
      :bearing(degrees) => :bearing(angle.turned(degrees, error / 3600.0))
      :direction(degrees, set) => :direction(angle.turned(degrees, error / 3600.0), set)
    }
  }

  adjusted = adjust(survey)
  var larger = copy survey
  for edit measurement in larger.measurements {
    measurement.sigma *= max(adjusted.agreement.unit_error(), 1.0)
  }

  // Their unit error is at most 1, so they aren't enlarged again.
  expected = uncertainties_in(text(larger, adjust(larger), []))
  for index, cell in uncertainties_in(text(survey, adjusted, [], is_a_posteriori: true)) {
    if cell == expected[index] { continue }

    // Rounding can tip the last digit, and only four are sure in the thinnest ellipses.
    (given, right) = (digits_in(cell), digits_in(expected[index]))
    expect given.is_near(right, 1.0 + 1e-4 * right)
  }
}
