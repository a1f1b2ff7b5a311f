// Places on the Earth, in degrees.

pub type Latitude = F64 where -90.0 <= it <= 90.0
pub type Longitude = F64 where -180.0 <= it <= 180.0

// Logs write 0, 0 as a placeholder, and a station that was put there would seem far from the rest.
pub data Position { latitude: Latitude, longitude: Longitude }
  where latitude != 0.0 or longitude != 0.0

// Returns none for the placeholder, which counts as no position given.
pub fn Position.given(latitude: Latitude, longitude: Longitude) -> Position? {
  claim (result is none) == (latitude == 0.0 and longitude == 0.0)
  claim if result is some(position) {
    position.latitude == latitude and position.longitude == longitude
  }

  if latitude == 0.0 and longitude == 0.0 { none } else { Position { latitude, longitude } }
}

const earth_radius_km = 6371.0

// Returns the great-circle distance on a sphere, which is within 0.6% of the Earth's.
pub fn Position.km_to(self, other: Position) -> F64 {
  north = ((other.latitude - @latitude).to_radians() / 2.0).sin()
  east = ((other.longitude - @longitude).to_radians() / 2.0).sin()
  narrowing = @latitude.to_radians().cos() * other.latitude.to_radians().cos()
  haversine = north * north + narrowing * east * east

  // Rounding can take this just past 1 at opposite ends of the Earth.
  2.0 * earth_radius_km * min(haversine, 1.0).sqrt().asin()
}
