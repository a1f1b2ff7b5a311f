// Combines all of a station's logs into one history.
part proofs/station

import time
import ./contradictions { Contradiction }
import ./corrections { Entry }
import ./editions { ReplacedEdition }
import ./equipment { Kind, Record, Statement }
import ./position { Position }
import ./station_log { StationLog }
import ./timeline { Period }

pub type Station {
  pub readonly code: Text,
  pub readonly offset: time.Offset,        // for showing times
  pub readonly positions: List<Position>,  // more than one if its logs disagree
  pub readonly records: List<Record>,
  pub readonly periods: List<Period>,
  pub readonly contradictions: List<Contradiction>,
  pub readonly replaced_editions: List<ReplacedEdition>,
}
  // What's proved of `timeline.periods` holds for every station.
  claim @periods == timeline.periods(@records)

  // What two logs both say counts once.
  claim equipment.has_no_repeats(@records)
  claim @positions.all_distinct(position => position)

  // The contradictions are all those among its records and its positions.
  claim contradictions.misses_no_fault(@contradictions, @records)
  claim contradictions.invents_no_fault(@contradictions, @records)
  claim contradictions.lists_crowding(@contradictions, @records)
  claim (@positions.size > 1) == any each in @contradictions { each is :rival_positions(_) }

  // No record vanishes. It's either in some period, or listed as backwards.
  claim every record in @records {
    @contradictions.has(:backwards(record)) != any period in @periods { period.records.has(record) }
  }

// A conflict on the timeline is always accounted for, by a dispute or a listed contradiction.
pub proof fn conflicts_are_listed(station: Station, period: Period, kind: Kind) {
  require station.periods.has(period), period.status(kind) is :conflict

  spec records = period.records_of(kind)
  claim records.any(record => record.is_disputed)
    or any a in records, b in records { station.contradictions.has(:overlap(a, b)) }
    or any each in station.contradictions {
      each is :crowded_out(record, _) and records.has(record)
    }

  prove equipment.has_no_repeats(period.records)
  prove equipment.has_no_repeats(records)
  prove every record in records {
    station.records.has(record)
      and record.key.kind == kind
      and not record.installation.is_backwards()
  }
}

// The log is one of this station's, and isn't an edition that's been replaced.
spec fn counts_for(code: Str, log: StationLog, logs: [StationLog]) -> Bool {
  log.station == code and not editions.is_replaced(log, logs)
}

spec fn statements_about(code: Str, logs: [StationLog]) -> [Statement] {
  logs.filter(log => counts_for(code, log, logs)).flat_map(log => log.statements)
}

spec fn Station.reflects(self, statements: [Statement]) -> Bool {
  corrections.are_records_of(@records, statements)
    and contradictions.misses_no_dispute(@contradictions, statements)
    and contradictions.invents_no_dispute(@contradictions, statements)
}

// The station has what stands in its own standing logs, of either form, and every position that
// they give, and no more.
spec fn Station.follows(self, logs: [StationLog]) -> Bool {
  @reflects(statements_about(@code, logs))
    and (every log in logs {
      if counts_for(@code, log, logs) and log.position is some(position) {
        @positions.has(position)
      }
    })
    and every position in @positions {
      any log in logs { counts_for(@code, log, logs) and log.position == position }
    }
}

// Returns the stations in order of their codes.
pub fn from_logs(logs: [StationLog]) -> List<Station> {
  // There's one station for each code in the logs.
  claim every log in logs {
    any station in result { station.code == log.station }
  }

  claim every station in result {
    any log in logs { station.code == log.station }
  }

  claim result.all_distinct(station => station.code)

  claim every station in result { station.follows(logs) }
  claim every station in result {
    editions.lists_replaced(station.replaced_editions, station.code, logs)
  }

  in_order = logs.sorted_by(log => (log.station[..], log.source.file[..]))
  proof permutation_has_same_items(in_order, logs)
  groups = in_order.group_by(log => log.station)
  prove every code, own in groups { editions.are_logs_of(code, own, logs) }
  groups.map((code, own) => {
    standing = own.filter(log => editions.stands(log, own))
    station = combine(code, standing, editions.replaced(code, own))
    proof editions.other_stations_are_ignored(station.replaced_editions, code, own, logs)
    proof other_logs_are_ignored(station, standing, logs)
    station
  })
}

// `logs` are those that stand. Nothing else about the station depends on the replaced editions.
fn combine(
  code: Str,
  logs: [StationLog],
  take replaced_editions: List<ReplacedEdition>,
) -> Station {
  claim result.code == code and result.replaced_editions == old replaced_editions
  claim result.reflects(logs.flat_map(log => log.statements))
  claim every log in logs {
    if log.position is some(position) { result.positions.has(position) }
  }

  claim every position in result.positions {
    any log in logs { log.position == position }
  }

  statements = logs.flat_map(log => log.statements)
  entries = corrections.apply(statements)
  records = corrections.records_of(entries)
  proof corrections.records_follow(statements, entries, records)

  stated_positions = logs.filter_map(log => (try log.position, log.source))
  var positions = List<Position>()
  for (position, _) in stated_positions { positions.push_unique(position) }

  var found = contradictions.among_entries(entries) + contradictions.among_records(records)
  if positions.size > 1 { found.push(:rival_positions(stated_positions)) }
  proof disputes_follow(statements, entries, found)

  Station {
    code,
    offset: if logs.all(log => log.offset == logs[0].offset) { logs[0].offset } else { 0 },
    positions,
    periods: timeline.periods(records),
    records,
    contradictions: found,
    replaced_editions,
  }
}
