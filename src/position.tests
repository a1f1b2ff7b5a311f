fn whole_km(
  latitude: Latitude,
  longitude: Longitude,
  to_latitude: Latitude,
  to_longitude: Longitude,
) -> Text {
  Position { latitude, longitude }.km_to(Position {
    latitude: to_latitude,
    longitude: to_longitude,
  }).to_fixed(0)
}

// A degree of a great circle is 111.19 km.
test whole_km {
  36.0, 140.0, 36.0, 140.0  => "0"
  36.0, 140.0, 37.0, 140.0  => "111"
  60.0, 140.0, 60.0, 141.0  => "56"
  0.0, 179.5, 0.0, -179.5   => "111"
  89.5, 0.0, 89.5, 180.0    => "111"
  36.0, 140.0, -36.0, -40.0 => "20015"
}

test "a distance is a number, and the same both ways" (a: Position, b: Position) {
  expect 0.0 <= a.km_to(b) <= 20016.0
  expect a.km_to(b) == b.km_to(a)
}
