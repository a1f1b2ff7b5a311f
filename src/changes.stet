// Answers what was happening at a station around some time.
part proofs/changes

import ./contradictions
import ./equipment { Action, Kind, Record }
import ./station { Station }
import ./window { Window }

// A change is doubtful if its record is part of a contradiction.
pub data Change { record: Record, action: Action, window: Window, is_doubtful: Bool }

pub spec fn changed_near(record: Record, window: Window, tolerance: Duration) -> Bool {
  record.installation.installed.is_near(window, tolerance)
    or (record.installation.removed is some(removed) and removed.is_near(window, tolerance))
}

pub spec fn has_sound_change(records: [Record], window: Window, tolerance: Duration) -> Bool {
  any record in records {
    changed_near(record, window, tolerance) and not contradictions.involve(record, records)
  }
}

// The change is one of its record's two, is near `window`, and is rightly marked as doubtful or
// not.
pub spec fn Change.counts(self, records: [Record], window: Window, tolerance: Duration) -> Bool {
  @record.installation.time_of(@action) == @window
    and @window.is_near(window, tolerance)
    and @is_doubtful == contradictions.involve(@record, records)
}

// Returns each installation and removal that may have been within `tolerance` of `window`.
pub fn near(records: [Record], window: Window, tolerance: Duration) -> List<Change> {
  claim result.is_empty() == records.all(record => not changed_near(record, window, tolerance))
  claim every each: Change {
    result.has(each) == (records.has(each.record) and each.counts(records, window, tolerance))
  }

  claim result.any(each => not each.is_doubtful) == has_sound_change(records, window, tolerance)

  var found = List<Change>()
  for at, record in records {
    // The prover can find this by itself, but only after a long search.
    invariant every each: Change {
      found.has(each)
        == (records[..at].has(each.record) and each.counts(records, window, tolerance))
    }

    if record.installation.installed.is_near(window, tolerance) {
      found.push(change(record, :installed, record.installation.installed, records))
    }

    if record.installation.removed is some(removed) and removed.is_near(window, tolerance) {
      found.push(change(record, :removed, removed, records))
    }
  }

  found
}

fn change(record: Record, action: Action, window: Window, records: [Record]) -> Change {
  Change { record, action, window, is_doubtful: contradictions.involve(record, records) }
}

spec fn surely_had(station: Station, kind: Kind, window: Window) -> Bool {
  any record in station.records {
    record.key.kind == kind and not record.is_disputed and every moment: Moment {
      if window.has(moment) { record.installation.is_surely_there(moment) }
    }
  }
}

// Returns whether the station surely had an antenna and a receiver all through `window`, without
// which it couldn't have seen a jump.
pub fn was_running(station: Station, window: Window) -> Bool {
  claim result == (surely_had(station, :antenna, window) and surely_had(station, :receiver, window))

  [Kind.antenna, :receiver].all(
    kind => station.records.any(
      record => record.key.kind == kind
        and not record.is_disputed
        and record.installation.is_surely_there(window.first)
        and record.installation.is_surely_there(window.last)
    )
  )
}

// The timeline shows an antenna, a receiver and a mount as known at `moment`.
pub spec fn is_shown_as_known(station: Station, moment: Moment) -> Bool {
  any period in station.periods {
    period.has(moment) and every kind: Kind { period.status(kind) is :known }
  }
}

pub spec fn is_known_around(station: Station, window: Window, tolerance: Duration) -> Bool {
  every moment: Moment {
    if window.first - moment <= tolerance and moment - window.last <= tolerance {
      is_shown_as_known(station, moment)
    }
  }
}

// Returns whether every kind of equipment is known at `moment`, with no gap or conflict.
pub fn is_fully_known(station: Station, moment: Moment) -> Bool {
  claim result == is_shown_as_known(station, moment)

  period = station.periods.last_where(each => each.start <= moment) else return false
  Kind.all.all(kind => period.status(kind) is :known)
}
