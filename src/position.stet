// Places on the Earth, in degrees.

pub type Latitude = F64 where -90.0 <= it <= 90.0
pub type Longitude = F64 where -180.0 <= it <= 180.0
pub data Position { latitude: Latitude, longitude: Longitude }
