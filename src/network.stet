// Says which stations are neighbors.
import ./position { Position }
import ./station { Station }

pub type Radius = F64 where it > 0.0, "must be above 0"

pub type Proximity =
  | near
  | far
  | unknown  // a position is missing, or it depends on which log is right

pub type Network {
  stations: Map<Text, Station>,
  radius_km: Radius,
  neighbor_codes: Map<Text, List<Text>>,
}
  claim every code, station in @stations { station.code == code and @neighbor_codes.has(code) }

  // The saved lists of neighbors say just what `proximity` does.
  claim every code, codes in @neighbor_codes {
    @stations.get(code) is some(station) and every other_code: Text {
      codes.has(other_code)
        == (other_code != code
          and @stations.get(other_code) is some(other)
          and between(station.positions, other.positions, @radius_km) is :near)
    }
  }

pub fn Network.new(stations: [Station], radius_km: Radius) -> Network {
  proved require stations.all_distinct(each => each.code)

  // It has these stations, and no others.
  claim every each in stations {
    result.station(each.code) is some(kept) and identical(kept, each)
  }

  claim every code, _ in result.stations {
    any each in stations { each.code == code }
  }

  claim result.radius_km == radius_km

  Network {
    stations: Map.of(stations, each => (each.code, each)),
    radius_km,
    neighbor_codes: Map.of(stations, each => (each.code, codes_near(each, stations, radius_km))),
  }
}

pub fn Network.station(self, code: Str) -> read Station? {
  claim if result is some(station) { station.code == code } else { not @stations.has(code) }

  @stations.get(code)
}

spec fn Network.positions_of(self, code: Str) -> [Position] {
  if @stations.get(code) is some(station) { station.positions } else { [] }
}

pub fn Network.proximity(self, code: Str, other_code: Str) -> Proximity {
  spec ours = @positions_of(code)
  spec theirs = @positions_of(other_code)

  // A station with no log or no position is never called far, or near.
  claim if ours.size == 0 or theirs.size == 0 { result is :unknown }

  // Otherwise two stations are near, or far, exactly when that's so whichever logs are right.
  claim if ours.size > 0 and theirs.size > 0 {
    (result is :near) == (every a in ours, b in theirs { a.km_to(b) <= @radius_km })
      and (result is :far) == every a in ours, b in theirs { a.km_to(b) > @radius_km }
  }

  station = @stations.get(code) else return :unknown
  other = @stations.get(other_code) else return :unknown
  between(station.positions, other.positions, @radius_km)
}

// Returns the codes of the other stations that are surely near this one, and are wanted.
pub fn Network.neighbors_where(self, code: Str, is_wanted: fn(Station) -> Bool) -> List<Text> {
  claim every other: Text {
    result.has(other)
      == (other != code
        and @proximity(code, other) is :near
        and @station(other) is some(neighbor)
        and is_wanted(neighbor))
  }

  codes = @neighbor_codes.get(code) else return []
  codes.filter(each => is_wanted(@stations.get(each) else panic("a neighbor is a station")))
}

fn codes_near(station: Station, stations: [Station], radius_km: Radius) -> List<Text> {
  claim every code: Text {
    result.has(code)
      == (code != station.code and any other in stations {
        other.code == code and between(station.positions, other.positions, radius_km) is :near
      })
  }

  var codes = List<Text>()
  for other in stations {
    if other.code != station.code
        and between(station.positions, other.positions, radius_km) is :near {
      codes.push(other.code)
    }
  }

  codes
}

fn between(ours: [Position], theirs: [Position], radius_km: Radius) -> Proximity {
  if ours.is_empty() or theirs.is_empty() { return :unknown }
  if ours.all(a => theirs.all(b => a.km_to(b) > radius_km)) { return :far }
  if ours.all(a => theirs.all(b => a.km_to(b) <= radius_km)) { :near } else { :unknown }
}
