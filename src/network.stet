// Says which stations are neighbors.
import ./position { Position }
import ./station { Station }

pub type Radius = F64 where it > 0.0, "must be above 0"

pub type Proximity =
  | near
  | far
  | unknown  // a position is missing, or it depends on which log is right

pub type Network {
  stations: Map<Text, Station>,
  radius_km: Radius,
  neighbor_codes: Map<Text, List<Text>>,
}

pub fn Network.new(stations: [Station], radius_km: Radius) -> Network {
  Network {
    stations: Map.of(stations, each => (each.code, each)),
    radius_km,
    neighbor_codes: Map.of(stations, each => (each.code, codes_near(each, stations, radius_km))),
  }
}

pub fn Network.station(self, code: Str) -> read Station? { @stations.get(code) }

pub fn Network.proximity(self, code: Str, other_code: Str) -> Proximity {
  station = @stations.get(code) else return :unknown
  other = @stations.get(other_code) else return :unknown
  between(station.positions, other.positions, @radius_km)
}

// Returns the codes of the other stations that are surely near this one, and are wanted.
pub fn Network.neighbors_where(self, code: Str, is_wanted: fn(Station) -> Bool) -> List<Text> {
  codes = @neighbor_codes.get(code) else return []
  codes.filter(each => is_wanted(@stations.get(each) else panic("a neighbor is a station")))
}

fn codes_near(station: Station, stations: [Station], radius_km: Radius) -> List<Text> {
  var codes = List<Text>()
  for other in stations {
    if other.code != station.code
        and between(station.positions, other.positions, radius_km) is :near {
      codes.push(other.code)
    }
  }

  codes
}

fn between(ours: [Position], theirs: [Position], radius_km: Radius) -> Proximity {
  pairs_within = ours.sum(a => theirs.count(b => a.km_to(b) <= radius_km))
  pairs = ours.size * theirs.size
  if pairs == 0 { return :unknown }
  if pairs_within == pairs { :near } else if pairs_within == 0 { :far } else { :unknown }
}
