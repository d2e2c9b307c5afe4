// The text of an adjustment's report.
import unicode
import ./adjustment { Adjustment, Zero }
import ./agreement { Agreement, Verdict }
import ./angle
import ./ellipsoid { Ellipsoid, Position }
import ./equation { Equation }
import ./network { DirectionSet, Measurement, Network }
import ./precision { Scatter, Uncertainty }
import ./second_place { SecondPlace }

pub fn text(
  survey: Network,
  adjusted: Adjustment,
  second_places: [SecondPlace],
  is_a_posteriori: Bool = false,
) -> Text {
  // The summary, the points and the zeros all have the one factor.
  spec used = adjusted.agreement.enlargement(is_a_posteriori)
  claim result.starts_with(
    unicode.format_table(summary_rows(survey, adjusted, second_places, used, is_a_posteriori), [])
  )
  claim result.contains(table_of(coordinate_rows(survey, adjusted, used), 1))
  claim second_places.is_empty()
    or result.contains(table_of(second_place_rows(survey, second_places), 1))
  claim survey.sets.is_empty() or result.contains(table_of(set_rows(survey, adjusted, used), 2))
  claim result.ends_with(table_of(residual_rows(survey, adjusted), 4))

  factor = adjusted.agreement.enlargement(is_a_posteriori)
  [
    unicode.format_table(
      summary_rows(survey, adjusted, second_places, factor, is_a_posteriori),
      [],
    ),
    coordinates(survey, adjusted, factor)
      + second_place_table(survey, second_places)
      + set_table(survey, adjusted, factor),
    residuals(survey, adjusted),
  ].join("\n")
}

fn summary_rows(
  survey: Network,
  adjusted: Adjustment,
  second_places: [SecondPlace],
  factor: F64,
  is_a_posteriori: Bool,
) -> List<List<Text>> {
  claim result.size > 6
    and shows_factor(result[6], adjusted.agreement.verdict(), factor, is_a_posteriori)

  fixed_count = survey.points.count(point => point.is_fixed)
  var rows: List<List<Text>> = [
    ["Ellipsoid", describe_surface(survey.surface)],
    ["Points", "{fixed_count} fixed, {survey.points.size - fixed_count} adjusted"],
    [
      "Measurements",
      "{survey.measurements.size}, with {adjusted.agreement.degrees_of_freedom} to spare",
    ],
    ["Settled after", adjusted.rounds.with_noun("round", "rounds")],
    ["Chi-square test", describe_test(adjusted.agreement)],
    ["Outliers", describe_outliers(survey, adjusted)],
    ["Uncertainties", describe_enlargement(adjusted.agreement, factor, is_a_posteriori)],
  ]

  if not second_places.is_empty() {
    rows.push(["Second places", names_of(survey, second_places)])
  }

  rows
}

spec fn shows_factor(row: [Text], verdict: Verdict, factor: F64, is_a_posteriori: Bool) -> Bool {
  row.size == 2
    and row[0] == "Uncertainties"
    and if verdict is :failed {
      row[1] == "{decimal(factor, 2)} times those stated, since the test failed"
    } else if verdict is :passed and is_a_posteriori {
      row[1] == "{decimal(factor, 2)} times those stated, as asked"
    } else {
      row[1] == "from those stated for the measurements"
    }
}

fn describe_surface(surface: Ellipsoid) -> Text {
  flattening: Text = if surface.flattening < 1e-6 {
    "{surface.flattening}"
  } else {
    "1/{(1.0 / surface.flattening).round_to(9)}"
  }

  "semi-major axis {surface.semi_major_axis} m, flattening {flattening}"
}

fn describe_test(overall: Agreement) -> Text {
  verdict = match overall.verdict() {
    :untested => return "not possible, so a mistake in a measurement wouldn't show"
    :passed => "passed"
    :failed => "FAILED"
  }

  "{verdict}: chi-square {decimal(overall.chi_square, 2)}, unit error {decimal(overall.unit_error(), 2)}"
}

fn describe_enlargement(overall: Agreement, factor: F64, is_a_posteriori: Bool) -> Text {
  match overall.verdict() {
    :failed => "{decimal(factor, 2)} times those stated, since the test failed"
    :passed if is_a_posteriori => "{decimal(factor, 2)} times those stated, as asked"
    :passed | :untested => "from those stated for the measurements"
  }
}

// In a large network, one blunder can hide in a chi-square that passes, so it's named here too.
fn describe_outliers(survey: Network, adjusted: Adjustment) -> Text {
  count = adjusted.scores.count(score => score is some(value) and agreement.is_outlier(value))
  if count == 0 { "none" } else { "{count}, and the worst is {worst_fit(survey, adjusted)}" }
}

fn worst_fit(survey: Network, adjusted: Adjustment) -> Text {
  worst = adjusted.worst else panic("it's only named if something has a score")
  survey.describe(survey.measurements[worst])
}

// The warning for a failed test.
pub fn warning(survey: Network, adjusted: Adjustment) -> List<Text> {
  var lines: List<Text> = [
    "the residuals are too large for the stated uncertainties, so don't rely on the coordinates.",
    "A measurement, a fixed point or an uncertainty may be wrong, or a rough position far out.",
  ]

  if adjusted.worst is not none {
    lines.push("The worst fit is {worst_fit(survey, adjusted)}.")
  }

  lines
}

pub fn second_place_warning(survey: Network, places: [SecondPlace]) -> List<Text> {
  [
    "the measurements allow a second place for {names_of(survey, places)}.",
    "Check the rough positions, or add a measurement.",
  ]
}

fn names_of(survey: Network, places: [SecondPlace]) -> Text {
  survey.names(places.map(place => place.point))
}

fn coordinates(survey: Network, adjusted: Adjustment, factor: F64) -> Text {
  "Coordinates in degrees, with standard deviations and error ellipses in meters\n"
    + table_of(coordinate_rows(survey, adjusted, factor), 1)
}

fn coordinate_rows(survey: Network, adjusted: Adjustment, factor: F64) -> List<List<Text>> {
  // Below the headings, each point has one row, with its own name and numbers.
  claim result.size == 1 + survey.points.size
  claim every index, point in survey.points {
    shows_point(
      result[1 + index],
      survey.surface,
      point.name,
      adjusted.positions[index],
      adjusted.scatters[index],
      factor,
    )
  }

  var rows: List<List<Text>> = [
    ["point", "latitude", "longitude", "north", "east", "major", "minor", "axis"],
  ]
  places = degree_places(survey.surface)
  for index, point in survey.points {
    position = adjusted.positions[index]
    place: List<Text> = [
      point.name,
      decimal(position.latitude, places),
      decimal(position.longitude, places),
    ]

    rows.push(place + uncertainty_cells(adjusted.scatters[index], factor))
  }

  rows
}

spec fn shows_point(
  row: [Text],
  surface: Ellipsoid,
  name: Str,
  position: Position,
  scatter: Scatter?,
  factor: F64,
) -> Bool {
  row.size >= 4
    and row[0] == name
    and row[1] == decimal(position.latitude, degree_places(surface))
    and row[2] == decimal(position.longitude, degree_places(surface))
    and match scatter {
      none => row.size == 4 and row[3] == "fixed"
      some(stated) => row.size == 8
        and row[3] == deviation(stated.ellipse(factor).north)
        and row[4] == deviation(stated.ellipse(factor).east)
        and row[5] == deviation(stated.ellipse(factor).major)
        and row[6] == deviation(stated.ellipse(factor).minor)
        and row[7] == decimal(stated.ellipse(factor).major_bearing.round().floor_mod(180.0), 0)
    }
}

// Enough decimals that the last is under 0.2 mm on the ground, so that rounding a coordinate adds
// next to nothing to its uncertainty.
fn degree_places(surface: Ellipsoid) -> u8 {
  if surface.semi_major_axis <= 1e7 { 9 } else if surface.semi_major_axis <= 1e8 { 10 } else { 11 }
}

// An uncertainty never rounds to 0, which would say that the point is exact.
fn deviation(meters: F64) -> Text {
  decimal(if meters < 0.0001 { 0.0001 } else { meters }, 4)
}

fn uncertainty_cells(scatter: Scatter?, factor: F64) -> List<Text> {
  stated = scatter else return ["fixed"]
  Uncertainty { north, east, major, minor, major_bearing } = stated.ellipse(factor)
  axis = major_bearing.round().floor_mod(180.0)
  [north, east, major, minor].map(deviation) + [decimal(axis, 0)]
}

// With no second places, there's no table, and no blank line before it.
fn second_place_table(survey: Network, places: [SecondPlace]) -> Text {
  if places.is_empty() { return "" }
  "\nSecond places in degrees, with meters away and what each adds to chi-square\n"
    + table_of(second_place_rows(survey, places), 1)
}

fn second_place_rows(survey: Network, places: [SecondPlace]) -> List<List<Text>> {
  // Below the headings, each second place has one row, with its own point's name and its numbers.
  claim result.size == 1 + places.size
  claim every index, place in places { shows_second_place(result[1 + index], survey, place) }

  var rows: List<List<Text>> = [["point", "latitude", "longitude", "away", "adds"]]
  decimals = degree_places(survey.surface)
  for place in places {
    rows.push([
      survey.points[place.point].name,
      decimal(place.position.latitude, decimals),
      decimal(place.position.longitude, decimals),
      decimal(place.away, 3),
      decimal(place.added, 2),
    ])
  }

  rows
}

spec fn shows_second_place(row: [Text], survey: Network, place: SecondPlace) -> Bool {
  row.size == 5
    and row[0] == survey.points[place.point].name
    and row[1] == decimal(place.position.latitude, degree_places(survey.surface))
    and row[2] == decimal(place.position.longitude, degree_places(survey.surface))
    and row[3] == decimal(place.away, 3)
    and row[4] == decimal(place.added, 2)
}

// With no sets, there's no table, and no blank line before it.
fn set_table(survey: Network, adjusted: Adjustment, factor: F64) -> Text {
  if survey.sets.is_empty() { return "" }
  "\nSets of directions, with the true bearing of each zero and its standard deviation\n"
    + table_of(set_rows(survey, adjusted, factor), 2)
}

fn set_rows(survey: Network, adjusted: Adjustment, factor: F64) -> List<List<Text>> {
  // Below the headings, each set has one row, with its own names and numbers.
  claim result.size == 1 + survey.sets.size
  claim every index, set in survey.sets {
    shows_set(result[1 + index], survey, set, adjusted.zeros[index], factor)
  }

  var rows: List<List<Text>> = [["station", "set", "zero", "deviation"]]
  for index, set in survey.sets {
    zero = adjusted.zeros[index]
    rows.push([
      survey.points[set.station].name,
      set.name,
      angle.format_bearing(zero.bearing),
      zero_deviation(zero.scatter.deviation(factor)),
    ])
  }

  rows
}

spec fn shows_set(
  row: [Text],
  survey: Network,
  set: DirectionSet,
  zero: Zero,
  factor: F64,
) -> Bool {
  row.size == 4
    and row[0] == survey.points[set.station].name
    and row[1] == set.name
    and row[2] == angle.format_bearing(zero.bearing)
    and row[3] == zero_deviation(zero.scatter.deviation(factor))
}

// Like a point's, it never rounds to 0.
fn zero_deviation(seconds: F64) -> Text {
  "{decimal(if seconds < 0.01 { 0.01 } else { seconds }, 2)}\""
}

fn residuals(survey: Network, adjusted: Adjustment) -> Text {
  "Residuals, measured minus computed, and scores in standard deviations of the residual\n"
    + table_of(residual_rows(survey, adjusted), 4)
}

fn residual_rows(survey: Network, adjusted: Adjustment) -> List<List<Text>> {
  // Below the headings, each measurement has one row, with its own ends and numbers.
  claim result.size == 1 + survey.measurements.size
  claim every index, measurement in survey.measurements {
    shows_measurement(
      result[1 + index],
      survey,
      measurement,
      adjusted.equations[index],
      adjusted.scores[index],
    )
  }

  var rows: List<List<Text>> = [
    ["line", "kind", "from", "to", "measured", "computed", "residual", "score"],
  ]
  for index, measurement in survey.measurements {
    equation = adjusted.equations[index]
    label: List<Text> = [
      "{measurement.line_number}",
      measurement.value.kind(),
      survey.points[measurement.from].name,
      survey.points[measurement.to].name,
    ]

    values: List<Text> = match measurement.value {
      :distance(meters) => [
        decimal(meters, 4),
        decimal(equation.line.length, 4),
        "{decimal(equation.residual, 4)}m",
      ]
      :bearing(degrees) => [
        angle.format_bearing(degrees),
        angle.format_bearing(equation.line.start_bearing),
        "{decimal(equation.residual, 2)}\"",
      ]
      :direction(degrees, _) => [
        angle.format_bearing(degrees),
        angle.format_bearing(equation.direction()),
        "{decimal(equation.residual, 2)}\"",
      ]
    }

    rows.push(label + values + score_cells(adjusted.scores[index]))
  }

  rows
}

spec fn shows_measurement(
  row: [Text],
  survey: Network,
  measurement: Measurement,
  equation: Equation,
  score: F64?,
) -> Bool {
  row.size >= 8
    and row[0] == "{measurement.line_number}"
    and row[2] == survey.points[measurement.from].name
    and row[3] == survey.points[measurement.to].name
    and match measurement.value {
      :distance(meters) => row[1] == "distance"
        and row[4] == decimal(meters, 4)
        and row[5] == decimal(equation.line.length, 4)
        and row[6] == "{decimal(equation.residual, 4)}m"
      :bearing(degrees) => row[1] == "bearing"
        and row[4] == angle.format_bearing(degrees)
        and row[5] == angle.format_bearing(equation.line.start_bearing)
        and row[6] == "{decimal(equation.residual, 2)}\""
      :direction(degrees, _) => row[1] == "direction"
        and row[4] == angle.format_bearing(degrees)
        and row[5]
          == angle.format_bearing(angle.turned(equation.line.start_bearing, -equation.zero))
        and row[6] == "{decimal(equation.residual, 2)}\""
    }
    and match score {
      none => row.size == 9 and row[7] == "-" and row[8] == "unchecked"
      some(value) => row[7] == decimal(value, 2)
        and if value.abs() > 3.29 { row.size == 9 and row[8] == "outlier" } else { row.size == 8 }
    }
}

fn score_cells(score: F64?) -> List<Text> {
  value = score else return ["-", "unchecked"]
  if agreement.is_outlier(value) { [decimal(value, 2), "outlier"] } else { [decimal(value, 2)] }
}

// The first row has the headings. The columns after the labels are numbers, which align right.
fn table_of(rows: [List<Text>], label_count: Size) -> Text {
  alignments: List<unicode.Align> =
    List.filled_by(rows[0].size, column => if column < label_count { :left } else { :right })
  unicode.format_table(rows, alignments)
}

// A number that rounds to zero has no sign.
fn decimal(number: F64, places: u8) -> Text {
  digits = number.to_fixed(places)
  if digits.trim_chars(sign_or_zero).is_empty() { digits.trim_prefix("-") } else { digits }
}

const sign_or_zero = ascii_set("-0.")

expect decimal(-0.000_04, 4) == "0.0000"
expect decimal(-0.000_06, 4) == "-0.0001"
expect decimal(-100.0, 1) == "-100.0"

test "a flattening too small to invert is written as it is" {
  flattening = each(0.0, 1e-320)
  expect describe_surface(Ellipsoid { semi_major_axis: 1.0, flattening })
    .ends_with("flattening {flattening}")
}
