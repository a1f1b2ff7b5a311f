// Says which of a station's published editions still stand.
import ./equipment { Action }
import ./station_log { StationLog }
import ./window { Window }

spec fn surely_precedes(earlier: Window, later: Window) -> Bool {
  every a: Moment, b: Moment {
    if earlier.has(a) and later.has(b) { a < b }
  }
}

// An edition's date may be stale, so it's not enough for another's to be later.
pub fn replaces(later: StationLog, earlier: StationLog) -> Bool {
  // One edition replaces another of its station exactly when, however the dates are read, it was
  // prepared after the other was, and after every installation and removal that the other records.
  claim result
    == (later.station == earlier.station
      and later.prepared is some(mine)
      and earlier.prepared is some(theirs)
      and surely_precedes(theirs, mine)
      and every statement in earlier.statements, action: Action {
        if statement.installation?.time_of(action) is some(time) { surely_precedes(time, mine) }
      })

  prepared = later.prepared else return false
  later.station == earlier.station
    and earlier.prepared is some(before)
    and before.is_before(prepared)
    and earlier.statements.all(each => each.installation?.is_all_before(prepared) else true)
}

// One of our own logs always stands, and so does an edition that no other replaces.
pub fn stands(log: StationLog, logs: [StationLog]) -> Bool {
  log.prepared is none or not logs.any(other => replaces(other, log))
}
