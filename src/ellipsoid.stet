// The surface that models the Earth, and positions on it.
import ./angle

pub type Axis = F64 where 1.0 <= it <= 1e9  // In meters.
pub type Flattening = F64 where 0.0 <= it <= 0.5
pub type Latitude = F64 where -90.0 <= it <= 90.0     // In degrees, north positive.
pub type Longitude = F64 where -180.0 <= it <= 180.0  // In degrees, east positive.

pub data Ellipsoid { semi_major_axis: Axis, flattening: Flattening }
pub data Position { latitude: Latitude, longitude: Longitude }

pub fn Position.is_pole(self) -> Bool { @latitude.abs() == 90.0 }

pub fn Position.opposite(self) -> Position {
  Position { latitude: -@latitude, longitude: angle.within_half_turn(@longitude + 180.0) }
}

// Returns a key that's the same however a position is written: at a pole, on the date line, or in
// minutes and seconds, which round differently. Its unit is about a micrometer on the Earth.
pub fn Position.spot(self) -> (Int, Int) {
  per_degree = 1e11
  longitude = if @is_pole() { 0.0 } else { @longitude }
  (
    Int((@latitude * per_degree).round()),
    Int((longitude * per_degree).round()).floor_mod(Int(360.0 * per_degree)),
  )
}

// Anything with a part to the north and a part to the east, such as a small move in meters.
pub data NorthEast { north: F64, east: F64 }

pub fn NorthEast.size(self) -> F64 { @north.hypot(@east) }

pub fn NorthEast.minus(self, other: NorthEast) -> NorthEast {
  NorthEast { north: @north - other.north, east: @east - other.east }
}

pub fn NorthEast.dot(self, other: NorthEast) -> F64 { @north * other.north + @east * other.east }

pub fn NorthEast.cross(self, other: NorthEast) -> F64 { @north * other.east - @east * other.north }

pub fn Ellipsoid.eccentricity_squared(self) -> F64 { @flattening * (2.0 - @flattening) }

// The radius of curvature from east to west, which is that of the prime vertical.
pub fn Ellipsoid.east_radius(self, latitude: Latitude) -> F64 {
  @semi_major_axis / (1.0 - @eccentricity_squared() * latitude.to_radians().sin().powi(2)).sqrt()
}

// The radius of curvature from north to south, which is that of the meridian.
pub fn Ellipsoid.north_radius(self, latitude: Latitude) -> F64 {
  @east_radius(latitude).powi(3) * (1.0 - @eccentricity_squared()) / @semi_major_axis.powi(2)
}

// Returns the position after a small move. It tilts the surface's normal, which unlike adding to
// the latitude and longitude also works at a pole and across one.
pub fn Ellipsoid.moved(self, from: Position, shift: NorthEast) -> Position {
  require shift.north.is_finite(), shift.east.is_finite()

  tilted(from, 1.0, @tilt(from, shift))
}

// Returns the position of a place on a stereographic map around `center`, which has the whole
// globe.
pub fn Ellipsoid.unmapped(self, center: Position, place: NorthEast) -> Position {
  require place.north.is_finite(), place.east.is_finite()

  tilt = @tilt(center, place)
  tilted(center, 1.0 - tilt.dot(tilt) / 4.0, tilt)
}

fn Ellipsoid.tilt(self, from: Position, shift: NorthEast) -> NorthEast {
  NorthEast {
    north: shift.north / @north_radius(from.latitude),
    east: shift.east / @east_radius(from.latitude),
  }
}

// Returns the position whose normal has these parts, as seen at `from`.
fn tilted(from: Position, up: F64, tilt: NorthEast) -> Position {
  latitude = from.latitude.to_radians()
  along_axis = up * latitude.sin() + tilt.north * latitude.cos()
  from_axis = up * latitude.cos() - tilt.north * latitude.sin()
  turn = tilt.east.atan2(from_axis).to_degrees()
  Position {
    latitude: along_axis.atan2(from_axis.hypot(tilt.east)).to_degrees(),
    longitude: angle.within_half_turn(from.longitude + turn),
  }
}
