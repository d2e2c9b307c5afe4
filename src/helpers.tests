// What the tests of several modules share.
import ./ellipsoid { Ellipsoid, Position }

pub const grs80 = Ellipsoid { semi_major_axis: 6_378_137.0, flattening: 1.0 / 298.257222101 }

pub fn at(latitude: F64, longitude: F64) -> Position { Position { latitude, longitude } }

// Spreads a generated number evenly from `low` to `high`.
pub fn spread(fraction: u16, low: F64, high: F64) -> F64 {
  low + (high - low) * F64(fraction) / 65_535.0
}

// Returns a position's coordinates in space, in meters from the center.
pub fn in_space(surface: Ellipsoid, position: Position) -> [F64; 3] {
  latitude = position.latitude.to_radians()
  longitude = position.longitude.to_radians()
  squash = (1.0 - surface.flattening).powi(2)
  radius =
    surface.semi_major_axis / (latitude.cos().powi(2) + squash * latitude.sin().powi(2)).sqrt()
  from_axis = radius * latitude.cos()
  [from_axis * longitude.cos(), from_axis * longitude.sin(), radius * squash * latitude.sin()]
}

// Returns the length of the straight line between two positions.
pub fn chord(surface: Ellipsoid, from: Position, to: Position) -> F64 {
  a = in_space(surface, from)
  b = in_space(surface, to)
  (a[0] - b[0]).hypot(a[1] - b[1]).hypot(a[2] - b[2])
}
