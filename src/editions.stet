// Says which of a station's published editions still stand, and what the others' history lost.
part proofs/editions

import ./equipment { Action, Change, Kind, Record, Statement }
import ./station_log { StationLog }
import ./window { Window }

spec fn surely_precedes(earlier: Window, later: Window) -> Bool {
  every a: Moment, b: Moment {
    if earlier.has(a) and later.has(b) { a < b }
  }
}

// An edition's date may be stale, so it's not enough for another's to be later.
pub fn replaces(later: StationLog, earlier: StationLog) -> Bool {
  // One edition replaces another of its station exactly when, however the dates are read, it was
  // prepared after the other was, and after every installation and removal that the other records.
  claim result
    == (later.station == earlier.station
      and later.prepared is some(mine)
      and earlier.prepared is some(theirs)
      and surely_precedes(theirs, mine)
      and every statement in earlier.statements, action: Action {
        if statement.installation?.time_of(action) is some(time) { surely_precedes(time, mine) }
      })

  prepared = later.prepared else return false
  later.station == earlier.station
    and earlier.prepared is some(before)
    and before.is_before(prepared)
    and earlier.statements.all(each => each.installation?.is_all_before(prepared) else true)
}

pub spec fn is_replaced(log: StationLog, logs: [StationLog]) -> Bool {
  any other in logs { replaces(other, log) }
}

// One of our own logs always stands, and so does an edition that no other replaces.
pub fn stands(log: StationLog, logs: [StationLog]) -> Bool {
  claim result == not is_replaced(log, logs)

  log.prepared is none or not logs.any(other => replaces(other, log))
}

// Returns a log's changes in the order of its entries.
fn changes_in(log: StationLog) -> List<Change> {
  claim every change: Change { result.has(change) == is_stated_in(log, change) }
  claim every change: Change {
    result.any(other => matches(change, other))
      == has_change(log, change.record.key.kind, change.action, change.window)
  }

  records = log.statements.filter_map(each => Record {
    key: each.key,
    source: each.source,
    installation: try each.installation,
  })

  equipment.changes_where(records, _ => true)
}

spec fn is_stated_in(log: StationLog, change: Change) -> Bool {
  change.record.installation.time_of(change.action) == change.window
    and not (change.record.is_correction or change.record.is_disputed)
    and any statement in log.statements {
      statement.key == change.record.key
        and statement.source == change.record.source
        and statement.installation == change.record.installation
    }
}

// The two may be the same change. Ids and models aren't compared, since editions can revise those.
fn matches(change: Change, other: Change) -> Bool {
  change.record.key.kind == other.record.key.kind
    and change.action == other.action
    and change.window.is_near(other.window, 0s)
}

pub data ReplacedEdition { file: Text, prepared: Window, dropped: List<Change> }

spec fn has_change(log: StationLog, kind: Kind, action: Action, time: Window) -> Bool {
  any statement in log.statements {
    statement.key.kind == kind
      and statement.installation?.time_of(action) is some(theirs)
      and time.is_near(theirs, 0s)
  }
}

spec fn is_standing_edition(code: Str, log: StationLog, logs: [StationLog]) -> Bool {
  log.station == code and log.prepared is not none and not is_replaced(log, logs)
}

// A standing edition of the station has a change of this kind that may be at the same moment.
spec fn is_matched(
  code: Str,
  kind: Kind,
  action: Action,
  time: Window,
  logs: [StationLog],
) -> Bool {
  any log in logs {
    is_standing_edition(code, log, logs) and has_change(log, kind, action, time)
  }
}

// It names the log, and has just those of its changes that aren't matched.
spec fn ReplacedEdition.describes(self, log: StationLog, logs: [StationLog]) -> Bool {
  @file == log.source.file and log.prepared == @prepared and every change: Change {
    @dropped.has(change)
      == (is_stated_in(log, change)
        and not is_matched(log.station, change.record.key.kind, change.action, change.window, logs))
  }
}

// The list has all of the station's replaced editions, and nothing else.
pub spec fn lists_replaced(listed: [ReplacedEdition], code: Str, logs: [StationLog]) -> Bool {
  (every log in logs {
    if log.station == code and is_replaced(log, logs) {
      any each in listed { each.describes(log, logs) }
    }
  })
    and every each in listed {
      any log in logs {
        log.station == code and is_replaced(log, logs) and each.describes(log, logs)
      }
    }
}

fn standing_changes(code: Str, logs: [StationLog]) -> List<Change> {
  claim are_kept(result, code, logs)

  var kept = List<Change>()
  for at, log in logs {
    invariant every change: Change {
      kept.any(other => matches(change, other)) == any done in logs[..at] {
        is_standing_edition(code, done, logs)
          and has_change(done, change.record.key.kind, change.action, change.window)
      }
    }

    if log.station == code and log.prepared is not none and stands(log, logs) {
      kept.append(changes_in(log))
    }
  }

  kept
}

// Returns the station's replaced editions, by earliest preparation and then file name.
pub fn replaced(code: Str, logs: [StationLog]) -> List<ReplacedEdition> {
  claim lists_replaced(result, code, logs)

  kept = standing_changes(code, logs)
  var found = List<ReplacedEdition>()
  for at, log in logs {
    invariant every done in logs[..at] {
      if done.station == code and is_replaced(done, logs) {
        any each in found { each.describes(done, logs) }
      }
    }

    invariant every each in found {
      any done in logs {
        done.station == code and is_replaced(done, logs) and each.describes(done, logs)
      }
    }

    if log.station == code and log.prepared is some(prepared) and not stands(log, logs) {
      dropped = changes_in(log).filter(change => not kept.any(other => matches(change, other)))
      edition = ReplacedEdition { file: log.source.file, prepared, dropped }
      prove edition.describes(log, logs)
      found.push_unique(edition)  // A file that's named twice is still one edition.
    }
  }

  found.sorted_by(each => (each.prepared.first, each.file[..]))
}

// History can't be rewritten unseen. Each change in any edition is in one that stands, or is
// listed.
pub proof fn no_change_vanishes(
  log: StationLog,
  statement: Statement,
  action: Action,
  time: Window,
  logs: [StationLog],
  listed: [ReplacedEdition],
) {
  require lists_replaced(listed, log.station, logs), any each in logs { identical(each, log) }
  require log.prepared is not none, log.statements.has(statement)
  require statement.installation?.time_of(action) == time

  claim is_matched(log.station, statement.key.kind, action, time, logs) or any each in listed {
    each.file == log.source.file and any change in each.dropped {
      change.record.key == statement.key and change.action == action and change.window == time
    }
  }

  installation = statement.installation else return
  record = Record { key: statement.key, source: statement.source, installation }
  prove is_stated_in(log, Change { record, action, window: time })
}

// Editions can't all replace each other. For each that's replaced, one stands whose author could
// have known all that it records.
pub proof fn a_successor_stands(log: StationLog, logs: [StationLog]) {
  claim if is_replaced(log, logs) {
    any later in logs { replaces(later, log) and not is_replaced(later, logs) }
  }

  if logs.size > 0 { a_successor_stands(log, logs[..logs.size - 1]) }
}
