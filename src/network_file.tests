import ./helpers { at }

test "reads every kind of line, in any order" {
  text = "\u{feff}distance A B 100.5 0.01  # by tape\r\n\n# a comment\nbearing B A 359:30:00 2\n"
    + "point A 1.5 -2:30:00 fixed\n\tpoint  B  3 4\nellipsoid 6378137 1/256"

  expect parse(text) == Network {
    surface: Ellipsoid { semi_major_axis: 6_378_137.0, flattening: 0.003_906_25 },
    points: [
      Point { name: "A", position: at(1.5, -2.5), is_fixed: true },
      Point { name: "B", position: at(3.0, 4.0), is_fixed: false },
    ],
    measurements: [
      Measurement { line_number: 1, from: 0, to: 1, value: :distance(100.5), sigma: 0.01 },
      Measurement { line_number: 4, from: 1, to: 0, value: :bearing(359.5), sigma: 2.0 },
    ],
  }
}

test "directions with one station and one name make a set, wherever their lines are" {
  survey = parse(
    "direction B A 1 2 pm\ndirection A B 2 2 pm\ndirection A B 0:30:00 2\ndirection A B 4 2 PM\n"
      + "direction A B 360 2 -\ndirection B A 6 2 pm\npoint A 0 0\npoint B 0 1\nellipsoid 1 0"
  )

  expect survey.sets.map(set => "{set.station} {set.name}") == ["1 pm", "0 pm", "0 -", "0 PM"]
  expect survey.measurements.map(measurement => measurement.value) == [
    :direction(1.0, 0),
    :direction(2.0, 1),
    :direction(0.5, 2),
    :direction(4.0, 3),
    :direction(360.0, 2),
    :direction(6.0, 0),
  ]
}

const start = "point A 0 0 fixed\npoint Pole 90 0\n"

// Returns the message about a bad third line.
fn complaint(line: Str) -> Text {
  _ = parse("{start}{line}\nellipsoid 6378137 0\ndistance A Pole 1 1") catch mistake {
    expect mistake.line_number == 3
    return mistake.message
  }

  panic("it was accepted")
}

test "each mistake in an ellipsoid's line is explained" {
  expect complaint("ellipsoid 6378137") == "expected: ellipsoid SEMI_MAJOR_AXIS FLATTENING"
  expect complaint("ellipsoid {each("0", "-1", "1e10", "big")} 0")
    .starts_with("the semi-major axis")
  expect complaint("ellipsoid 1 {each("298.257", "-0.1", "1/0", "1/", "1/-300")}")
    .starts_with("the flattening")
  expect parse("ellipsoid 1 0\nellipsoid 1 0") fails Mistake {
    line_number: 2,
    message: "there's already an ellipsoid",
  }
}

test "each mistake in a point's line is explained" {
  expect complaint(each("point B 1", "point B 1 2 fix", "point B 1 2 fixed 3"))
    == "expected: point NAME LATITUDE LONGITUDE [fixed]"
  expect complaint("point A 1 2") == "there's already a point A"
  expect complaint("point B 90.1 2") == "a latitude has to be from -90 to 90 degrees, not 90.1"
  expect complaint("point B 1 nan") == "a longitude has to be from -180 to 180 degrees, not nan"
  expect complaint("point B\u{1b}[2J 1 2") == "a point's name can't have control characters"
}

test "each mistake in a measurement's line is explained" {
  expect complaint("angle A Pole 1 1")
    == "expected ellipsoid, point, distance, bearing or direction, not angle"
  expect complaint("bearing A Pole 1") == "expected: bearing FROM TO VALUE UNCERTAINTY"
  expect complaint(each("distance A B 1 1", "bearing B A 1 1")) == "there's no point B"
  expect complaint("distance A A 1 1") == "a distance needs two different points"
  expect complaint("distance A Pole {each("0", "-5", "2.1e7", "1:0:0")} 1")
    .starts_with("a distance has to be")
  expect complaint("bearing A Pole {each("-0.1", "360.1")} 1").starts_with("a bearing has to be")
  expect complaint("bearing A Pole 0 {each("0", "-1", "1e-300", "inf")}")
    .starts_with("an uncertainty")
  expect complaint("bearing Pole A 180 1").starts_with("Pole is at a pole")
}

test "each mistake in a direction's line is explained" {
  expect complaint(each("direction A Pole 1", "direction A Pole 1 1 face left"))
    == "expected: direction FROM TO VALUE UNCERTAINTY [SET]"
  expect complaint("bearing A Pole 1 1 pm") == "expected: bearing FROM TO VALUE UNCERTAINTY"
  expect complaint("direction A B 1 1") == "there's no point B"
  expect complaint("direction A A 1 1") == "a direction needs two different points"
  expect complaint("direction A Pole {each("-0.1", "360.1")} 1")
    .starts_with("a direction has to be")
  expect complaint("direction A Pole 0 0 pm").starts_with("an uncertainty")
  expect complaint("direction Pole A 180 1").starts_with("Pole is at a pole")
  expect complaint("direction A Pole 1 1 \u{1b}[2J") == "a set's name can't have control characters"
}

test "an uncertainty of any kind is from 1e-9 to 1e9, ends included" {
  measured = "{each("distance", "bearing", "direction")} A Pole 1"
  survey = parse("{start}ellipsoid 1 0\n{measured} 1e-9\n{measured} 1e9")
  expect survey.measurements.map(measurement => measurement.sigma) == [1e-9, 1e9]

  sigma = each("0.999999e-9", "1.000001e9", "nan")
  expect complaint("{measured} {sigma}") == "an uncertainty has to be from 1e-9 to 1e9, not {sigma}"
}

test "a file with no ellipsoid or no measurement is told so" {
  expect parse("") fails Mistake { line_number: none, message: "there's no ellipsoid line" }
  expect parse("ellipsoid 1 0\n{start}") fails Mistake {
    line_number: none,
    message: "there are no distances, bearings or directions",
  }
}
