// Reads a network from its text. README.md describes the layout.
import math { pi }
import ./angle { Bearing }
import ./ellipsoid { Axis, Ellipsoid, Flattening, Latitude, Longitude, Position }
import ./network { DirectionSet, Measurement, Network, Point, Sigma, Value }

// A mistake in the file. It has no line if it's something that the file lacks.
pub data Mistake { line_number: Int?, message: Text }

// A line that isn't blank, without its comment.
data Line { number: Int, words: List<Str> }

fn Line.mistake(self, take message: Text) -> Mistake { Mistake { line_number: @number, message } }

pub fn parse(text: Str) -> Network fails Mistake {
  claim if succeeds { result.has_sigmas_in_range() }

  var surface: Ellipsoid? = none
  var points = List<Point>(), places = Map<Text, Size>(), measurement_lines = List<Line>()
  for index, content in text.trim_prefix("\u{feff}").lines() {
    line = Line { number: index + 1, words: content.cut('#').0.words().list() }
    keyword = line.words.first() else continue
    match keyword {
      "ellipsoid" => {
        if surface is not none { fail line.mistake("there's already an ellipsoid") }
        surface = parse_ellipsoid(line)
      }
      "point" => {
        point = parse_point(line)
        if places.has(point.name) { fail line.mistake("there's already a point {point.name}") }
        places[point.name] = points.size
        points.push(point)
      }
      // These wait, since they may name points that come later.
      "distance" | "bearing" | "direction" => measurement_lines.push(line)
      else => fail line.mistake(
        "expected ellipsoid, point, distance, bearing or direction, not {keyword}"
      )
    }
  }

  known_surface = surface
    else fail Mistake { line_number: none, message: "there's no ellipsoid line" }
  if measurement_lines.is_empty() {
    fail Mistake { line_number: none, message: "there are no distances, bearings or directions" }
  }

  var survey = Network { surface: known_surface, points, measurements: [] }
  var sets = Map<DirectionSet, Size>()
  for line in measurement_lines {
    measurement = parse_measurement(line, survey, places, edit sets)
    survey.measurements.push(measurement)
  }

  survey.sets = sets.keys()
  survey
}

fn parse_ellipsoid(line: Line) -> Ellipsoid {
  [_, axis_text, flattening_text] =
    line.words[..] else fail line.mistake("expected: ellipsoid SEMI_MAJOR_AXIS FLATTENING")

  semi_major_axis = parse_axis(axis_text)
    else fail line.mistake("the semi-major axis has to be from 1 to 1e9 meters, not {axis_text}")

  flattening = parse_flattening(flattening_text) else fail line.mistake(
    "the flattening has to be from 0 to 1/2, such as 1/298.257, not {flattening_text}"
  )

  Ellipsoid { semi_major_axis, flattening }
}

fn parse_point(line: Line) -> Point {
  is_fixed = line.words.size == 5 and line.words[4] == "fixed"
  [_, name, latitude_text, longitude_text] = line.words[..line.words.size - Int(is_fixed)]
    else fail line.mistake("expected: point NAME LATITUDE LONGITUDE [fixed]")

  if not is_name(name) {
    fail line.mistake("a point's name can't have control characters")
  }

  latitude = parse_latitude(latitude_text)
    else fail line.mistake("a latitude has to be from -90 to 90 degrees, not {latitude_text}")

  longitude = parse_longitude(longitude_text)
    else fail line.mistake("a longitude has to be from -180 to 180 degrees, not {longitude_text}")

  Point { name, position: Position { latitude, longitude }, is_fixed }
}

fn is_name(word: Str) -> Bool {
  not word.char_list().any(letter => letter.is_unsafe_to_print())
}

// `sets` numbers the sets in the order of their first lines.
fn parse_measurement(
  line: Line,
  survey: Network,
  places: Map<Text, Size>,
  edit sets: Map<DirectionSet, Size>,
) -> Measurement {
  kind = line.words[0]
  has_set = kind == "direction" and line.words.size == 6
  [_, from_name, to_name, value_text, sigma_text] = line.words[..line.words.size
      - Int(has_set)] else {
    optional = if kind == "direction" { " [SET]" } else { "" }
    fail line.mistake("expected: {kind} FROM TO VALUE UNCERTAINTY{optional}")
  }

  from = places.get(from_name) else fail line.mistake("there's no point {from_name}")
  to = places.get(to_name) else fail line.mistake("there's no point {to_name}")
  if from == to { fail line.mistake("a {kind} needs two different points") }

  value: Value = match kind {
    "distance" => distance_value(line, value_text, survey.surface)
    "bearing" => :bearing(reading(line, value_text, survey.points[from]))
    else => {
      name = if has_set { line.words[5] } else { "-" }
      if not is_name(name) {
        fail line.mistake("a set's name can't have control characters")
      }

      set = sets.get_or_insert(DirectionSet { station: from, name }, sets.size)
      :direction(reading(line, value_text, survey.points[from]), set)
    }
  }

  sigma = parse_sigma(sigma_text)
    else fail line.mistake("an uncertainty has to be from 1e-9 to 1e9, not {sigma_text}")

  Measurement { line_number: line.number, from, to, value, sigma }
}

fn distance_value(line: Line, text: Str, surface: Ellipsoid) -> Value {
  if text.to_float() is some(meters) and 0.0 < meters <= pi * surface.semi_major_axis {
    return :distance(meters)
  }

  fail line.mistake(
    "a distance has to be in meters, above 0 and at most half the equator, not {text}"
  )
}

// Reads the value of a bearing or a direction.
fn reading(line: Line, text: Str, from: Point) -> Bearing {
  if from.position.is_pole() {
    fail line.mistake("{from.name} is at a pole, where there's no north to take a bearing from")
  }

  parse_bearing(text)
    else fail line.mistake("a {line.words[0]} has to be from 0 to 360 degrees, not {text}")
}

fn parse_flattening(text: Str) -> Flattening? {
  if text.strip_prefix("1/") is some(inverse) { return Flattening.of(1.0 / try inverse.to_float()) }
  Flattening.of(try text.to_float())
}

fn parse_axis(text: Str) -> Axis? { Axis.of(try text.to_float()) }
fn parse_latitude(text: Str) -> Latitude? { Latitude.of(try angle.parse(text)) }
fn parse_longitude(text: Str) -> Longitude? { Longitude.of(try angle.parse(text)) }
fn parse_bearing(text: Str) -> Bearing? { Bearing.of(try angle.parse(text)) }
fn parse_sigma(text: Str) -> Sigma? { Sigma.of(try text.to_float()) }
