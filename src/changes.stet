// Answers what was happening at a station around some time.
import ./contradictions
import ./equipment { Kind, Record }
import ./station { Station }
import ./window { Window }

pub type Action = installed | removed

// A change is doubtful if its record is part of a contradiction.
pub data Change { record: Record, action: Action, window: Window, is_doubtful: Bool }

pub spec fn changed_near(record: Record, window: Window, tolerance: Duration) -> Bool {
  record.installation.installed.is_near(window, tolerance)
    or (record.installation.removed is some(removed) and removed.is_near(window, tolerance))
}

// Returns each installation and removal that may have been within `tolerance` of `window`.
pub fn near(records: [Record], window: Window, tolerance: Duration) -> List<Change> {
  claim result.is_empty() == records.all(record => not changed_near(record, window, tolerance))

  var found = List<Change>()
  for record in records {
    if record.installation.installed.is_near(window, tolerance) {
      found.push(change(record, :installed, record.installation.installed, records))
    }

    if record.installation.removed is some(removed) and removed.is_near(window, tolerance) {
      found.push(change(record, :removed, removed, records))
    }
  }

  found
}

fn change(record: Record, action: Action, window: Window, records: [Record]) -> Change {
  Change { record, action, window, is_doubtful: contradictions.involve(record, records) }
}

// Returns whether the station surely had an antenna and a receiver all through `window`, without
// which it couldn't have seen a jump.
pub fn was_running(station: Station, window: Window) -> Bool {
  [Kind.antenna, :receiver].all(
    kind => station.records.any(
      record => record.key.kind == kind
        and not record.is_disputed
        and record.installation.is_surely_there(window.first)
        and record.installation.is_surely_there(window.last)
    )
  )
}

// Returns whether every kind of equipment is known at `moment`, with no gap or conflict.
pub fn is_fully_known(station: Station, moment: Moment) -> Bool {
  period = station.periods.last_where(each => each.start <= moment) else return false
  Kind.all.all(kind => period.status(kind) is :known)
}
