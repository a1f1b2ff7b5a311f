import ./samples { log_of, placed }

fn sample(radius_km: Radius) -> Network {
  logs = [
    placed(log_of("HOME", []), 36.0),
    placed(log_of("AT49KM", []), 36.44),
    placed(log_of("AT51KM", []), 36.46),
    placed(log_of("EAST49KM", []), 36.0, 140.55),
    placed(log_of("WEST51KM", []), 36.0, 139.43),
    placed(log_of("SOUTHWEST55KM", []), 35.65, 139.57),
    placed(log_of("EITHER", []), 36.1),
    placed(log_of("EITHER", []), 38.1),
    log_of("NOWHERE", []),
  ]
  Network.new(station.from_logs(logs), radius_km)
}

fn from_home(code: Str) -> Proximity {
  network = sample(50.0)
  expect network.proximity("HOME", code) == network.proximity(code, "HOME")
  network.proximity("HOME", code)
}

test from_home {
  "AT49KM"        => :near
  "AT51KM"        => :far
  "EAST49KM"      => :near
  "WEST51KM"      => :far
  "SOUTHWEST55KM" => :far
  "EITHER"        => :unknown
  "NOWHERE"       => :unknown
  "NO_LOG"        => :unknown
}

test "neighbors are the other stations that are surely within the radius" {
  expect sample(50.0).neighbors_where("HOME", _ => true) == ["AT49KM", "EAST49KM"]
  expect sample(300.0).neighbors_where("HOME", each => each.code != "AT49KM")
    == ["AT51KM", "EAST49KM", "EITHER", "SOUTHWEST55KM", "WEST51KM"]
  expect sample(300.0).neighbors_where(each("NOWHERE", "NO_LOG"), _ => true).is_empty()
}
