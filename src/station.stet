// Combines all of a station's logs into one history.
import time
import ./contradictions { Contradiction }
import ./corrections
import ./equipment { Record }
import ./position { Position }
import ./station_log { StationLog }
import ./timeline { Period }

pub type Station {
  pub readonly code: Text,
  pub readonly offset: time.Offset,        // for showing times
  pub readonly positions: List<Position>,  // more than one if its logs disagree
  pub readonly records: List<Record>,
  pub readonly periods: List<Period>,
  pub readonly contradictions: List<Contradiction>,
}
  // What's proved of `timeline.periods` holds for every station.
  claim @periods == timeline.periods(@records)

// Returns the stations in order of their codes.
pub fn from_logs(logs: [StationLog]) -> List<Station> {
  in_order = logs.sorted_by(log => (log.station[..], log.source.file[..]))
  in_order.group_by(log => log.station).map((code, own) => combine(code, own))
}

fn combine(code: Str, logs: [StationLog]) -> Station {
  entries = corrections.apply(logs.flat_map(log => log.statements))
  var records = entries.flat_map(entry => entry.records())
  records.sort_by(record => record.installation.installed.first)

  stated_positions = logs.filter_map(log => (try log.position, log.source))
  var positions = List<Position>()
  for (position, _) in stated_positions { positions.push_unique(position) }

  var found = contradictions.among_entries(entries) + contradictions.among_records(records)
  if positions.size > 1 { found.push(:rival_positions(stated_positions)) }

  Station {
    code,
    offset: if logs.all(log => log.offset == logs[0].offset) { logs[0].offset } else { 0 },
    positions,
    periods: timeline.periods(records),
    records,
    contradictions: found,
  }
}
