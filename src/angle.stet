// Angles in degrees: comparing them, reading them and writing them.

pub const arcseconds_per_degree = 3600.0
pub const arcseconds_per_radian = F64(1.0).to_degrees() * arcseconds_per_degree

// A direction, clockwise from true north. Both 0 and 360 are north.
pub type Bearing = F64 where 0.0 <= it <= 360.0

// Returns how far `measured` is clockwise of `computed`, the short way round.
pub fn bearing_gap(measured: Bearing, computed: Bearing) -> F64 {
  // The gap is the plain difference, give or take a whole turn, and is never more than half a turn.
  claim -180.0 <= result <= 180.0
  claim (result - (measured - computed)).abs() <= 1e-12
    or (result - (measured - computed - 360.0)).abs() <= 1e-12
    or (result - (measured - computed + 360.0)).abs() <= 1e-12

  // Bearings on either side of north are only as far apart as their two angles from north.
  claim if measured <= 45.0 and computed >= 315.0 {
    (result - (measured + (360.0 - computed))).abs() <= 1e-12
  }

  claim if measured >= 315.0 and computed <= 45.0 {
    (result + (computed + (360.0 - measured))).abs() <= 1e-12
  }

  within_half_turn(measured - computed)
}

// Returns the same direction as an angle from -180 to 180.
pub fn within_half_turn(degrees: F64) -> F64 {
  require -360.0 <= degrees <= 360.0

  if degrees > 180.0 {
    degrees - 360.0
  } else if degrees < -180.0 {
    degrees + 360.0
  } else {
    degrees
  }
}

// Returns the bearing that's so many degrees clockwise of this one.
pub fn turned(bearing: Bearing, degrees: F64) -> Bearing {
  Bearing((bearing + degrees).floor_mod(360.0))
}

pub fn bearing_from_radians(radians: F64) -> Bearing {
  Bearing(radians.to_degrees().floor_mod(360.0))
}

// Reads decimal degrees, such as -0.5, or degrees, minutes and seconds, such as -0:30:00.0.
pub fn parse(text: Str) -> F64? {
  if not text.has(':') { return text.to_float() }

  // The sign belongs to the whole angle, even when there are no whole degrees to carry it.
  is_negative = text.starts_with("-")
  unsigned = if is_negative { text.trim_prefix("-") } else { text.trim_prefix("+") }
  [degrees_text, minutes_text, seconds_text] = unsigned.split(':').list() else return none
  if not seconds_text.bytes.all(byte => byte.is_digit() or byte == '.') { return none }

  degrees = try degrees_text.parse_digits(10)
  minutes = try minutes_text.parse_digits(10)
  seconds = try seconds_text.to_float()
  if minutes >= 60 or seconds >= 60.0 { return none }

  size = F64(degrees) + F64(minutes) / 60.0 + seconds / arcseconds_per_degree
  if is_negative { -size } else { size }
}

// Writes a bearing as degrees, minutes and seconds, to a hundredth of a second.
pub fn format_bearing(bearing: Bearing) -> Text {
  // Rounding comes first, so that 59.999 seconds carry into the minutes and 360 degrees become 0.
  hundredths = Int((bearing * arcseconds_per_degree * 100.0).round()) % (360 * 3600 * 100)
  seconds = hundredths / 100
  minutes = seconds / 60
  "{minutes / 60}:{(minutes % 60).zero_pad(2)}:{(seconds % 60).zero_pad(2)}.{(hundredths % 100).zero_pad(2)}"
}
