import ./samples { log_of, placed }

fn sample(radius_km: Radius) -> Network {
  logs = [
    placed(log_of("HOME", []), 36.0),
    placed(log_of("AT49KM", []), 36.44),
    placed(log_of("AT51KM", []), 36.46),
    placed(log_of("EITHER", []), 36.1),
    placed(log_of("EITHER", []), 38.1),
    log_of("NOWHERE", []),
  ]
  Network.new(station.from_logs(logs), radius_km)
}

fn from_home(code: Str) -> Proximity {
  network = sample(50.0)
  expect network.proximity("HOME", code) == network.proximity(code, "HOME")
  network.proximity("HOME", code)
}

test from_home {
  "AT49KM"  => :near
  "AT51KM"  => :far
  "EITHER"  => :unknown
  "NOWHERE" => :unknown
  "NO_LOG"  => :unknown
}

test "neighbors are the other stations that are surely within the radius" {
  expect sample(50.0).neighbors_where("HOME", _ => true) == ["AT49KM"]
  expect sample(300.0).neighbors_where("HOME", each => each.code != "AT49KM")
    == ["AT51KM", "EITHER"]
  expect sample(300.0).neighbors_where(each("NOWHERE", "NO_LOG"), _ => true).is_empty()
}
