// Answers what was happening at a station around some time.
part proofs/changes

import ./contradictions
import ./equipment { Change, Kind, Record }
import ./station { Station }
import ./window { Window }

// A change is doubtful if its record is part of a contradiction.
pub data NearbyChange { change: Change, is_doubtful: Bool }

pub spec fn changed_near(record: Record, window: Window, tolerance: Duration) -> Bool {
  record.installation.installed.is_near(window, tolerance)
    or (record.installation.removed is some(removed) and removed.is_near(window, tolerance))
}

pub spec fn has_sound_change(records: [Record], window: Window, tolerance: Duration) -> Bool {
  any record in records {
    changed_near(record, window, tolerance) and not contradictions.involve(record, records)
  }
}

// The change is one of the records', is near `window`, and is rightly marked as doubtful or not.
pub spec fn NearbyChange.counts(
  self,
  records: [Record],
  window: Window,
  tolerance: Duration,
) -> Bool {
  @change.is_among(records)
    and @change.window.is_near(window, tolerance)
    and @is_doubtful == contradictions.involve(@change.record, records)
}

// Returns each installation and removal that may have been within `tolerance` of `window`.
pub fn near(records: [Record], window: Window, tolerance: Duration) -> List<NearbyChange> {
  claim result.is_empty() == records.all(record => not changed_near(record, window, tolerance))
  claim every each: NearbyChange { result.has(each) == each.counts(records, window, tolerance) }
  claim result.any(each => not each.is_doubtful) == has_sound_change(records, window, tolerance)

  equipment
    .changes_where(records, time => time.is_near(window, tolerance))
    .map(change => NearbyChange {
      change,
      is_doubtful: contradictions.involve(change.record, records),
    })
}

spec fn surely_had(station: Station, kind: Kind, window: Window) -> Bool {
  any record in station.records {
    record.key.kind == kind and not record.is_disputed and every moment: Moment {
      if window.has(moment) { record.installation.is_surely_there(moment) }
    }
  }
}

// Returns whether the station surely had an antenna and a receiver all through `window`, without
// which it couldn't have seen a jump.
pub fn was_running(station: Station, window: Window) -> Bool {
  claim result == (surely_had(station, :antenna, window) and surely_had(station, :receiver, window))

  [Kind.antenna, :receiver].all(
    kind => station.records.any(
      record => record.key.kind == kind
        and not record.is_disputed
        and record.installation.is_surely_there(window.first)
        and record.installation.is_surely_there(window.last)
    )
  )
}

// The timeline shows an antenna, a receiver and a mount as known at `moment`.
pub spec fn is_shown_as_known(station: Station, moment: Moment) -> Bool {
  any period in station.periods {
    period.has(moment) and every kind: Kind { period.status(kind) is :known }
  }
}

pub spec fn is_known_around(station: Station, window: Window, tolerance: Duration) -> Bool {
  every moment: Moment {
    if window.first - moment <= tolerance and moment - window.last <= tolerance {
      is_shown_as_known(station, moment)
    }
  }
}

// Returns whether every kind of equipment is known at `moment`, with no gap or conflict.
pub fn is_fully_known(station: Station, moment: Moment) -> Bool {
  claim result == is_shown_as_known(station, moment)

  period = station.periods.last_where(each => each.start <= moment) else return false
  Kind.all.all(kind => period.status(kind) is :known)
}
