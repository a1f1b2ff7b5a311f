fn whole_km(
  latitude: Latitude,
  longitude: Longitude,
  to_latitude: Latitude,
  to_longitude: Longitude,
) -> Text {
  Position { latitude, longitude }.km_to(Position {
    latitude: to_latitude,
    longitude: to_longitude,
  }).to_fixed(0)
}

// A degree of a great circle is 111.19 km.
test whole_km {
  36.0, 140.0, 36.0, 140.0  => "0"
  36.0, 140.0, 37.0, 140.0  => "111"
  60.0, 140.0, 60.0, 141.0  => "56"
  0.0, 179.5, 0.0, -179.5   => "111"
  89.5, 0.0, 89.5, 180.0    => "111"
  36.0, 140.0, -36.0, -40.0 => "20015"
}

test "a distance is a number, and the same both ways" (a: Position, b: Position) {
  expect 0.0 <= a.km_to(b) <= 20016.0
  expect a.km_to(b) == b.km_to(a)
}

// The model measures the angle between two lines from the Earth's center, with no haversine.
fn km_by_vectors(a: Position, b: Position) -> F64 {
  (ax, ay, az) = direction(a)
  (bx, by, bz) = direction(b)
  cross = [ay * bz - az * by, az * bx - ax * bz, ax * by - ay * bx]
  6371.0 * cross.sum(part => part * part).sqrt().atan2(ax * bx + ay * by + az * bz)
}

fn direction(position: Position) -> (F64, F64, F64) {
  (north, east) = (position.latitude.to_radians(), position.longitude.to_radians())
  (north.cos() * east.cos(), north.cos() * east.sin(), north.sin())
}

test "a distance agrees with the model to a meter, anywhere" (a: Position, b: Position) {
  expect (a.km_to(b) - km_by_vectors(a, b)).abs() < 0.001
}

// Drawn positions are seldom as close as neighbors are.
test "so does a neighbor's distance in each direction, from Okinawa to Hokkaido" {
  steps = [-0.6, -0.01, 0.0, 0.01, 0.6]
  here = Position { latitude: each(26.2, 36.1, 45.4), longitude: 140.0 }
  for north in steps {
    for east in steps {
      there = Position { latitude: here.latitude + north, longitude: here.longitude + east }
      expect (here.km_to(there) - km_by_vectors(here, there)).abs() < 0.001
    }
  }
}
