// Says which of a station's published editions still stand, and what the others' history lost.
import ./equipment { Action, Record }
import ./station_log { StationLog }
import ./window { Window }

spec fn surely_precedes(earlier: Window, later: Window) -> Bool {
  every a: Moment, b: Moment {
    if earlier.has(a) and later.has(b) { a < b }
  }
}

// An edition's date may be stale, so it's not enough for another's to be later.
pub fn replaces(later: StationLog, earlier: StationLog) -> Bool {
  // One edition replaces another of its station exactly when, however the dates are read, it was
  // prepared after the other was, and after every installation and removal that the other records.
  claim result
    == (later.station == earlier.station
      and later.prepared is some(mine)
      and earlier.prepared is some(theirs)
      and surely_precedes(theirs, mine)
      and every statement in earlier.statements, action: Action {
        if statement.installation?.time_of(action) is some(time) { surely_precedes(time, mine) }
      })

  prepared = later.prepared else return false
  later.station == earlier.station
    and earlier.prepared is some(before)
    and before.is_before(prepared)
    and earlier.statements.all(each => each.installation?.is_all_before(prepared) else true)
}

// One of our own logs always stands, and so does an edition that no other replaces.
pub fn stands(log: StationLog, logs: [StationLog]) -> Bool {
  log.prepared is none or not logs.any(other => replaces(other, log))
}

// An installation or a removal that a log records.
pub data Event { record: Record, action: Action, window: Window }

// Returns them in the order of the log's entries, with an entry's installation first.
fn events_in(log: StationLog) -> List<Event> {
  claim every event: Event { result.has(event) == records(log, event) }

  var events = List<Event>()
  for statement in log.statements {
    installation = statement.installation else continue
    record = Record { key: statement.key, source: statement.source, installation }
    events.push(Event { record, action: :installed, window: installation.installed })
    if installation.removed is some(removed) {
      events.push(Event { record, action: :removed, window: removed })
    }
  }

  events
}

pub spec fn records(log: StationLog, event: Event) -> Bool {
  event.record.installation.time_of(event.action) == event.window
    and not (event.record.is_correction or event.record.is_disputed)
    and any statement in log.statements {
      statement.key == event.record.key
        and statement.source == event.record.source
        and statement.installation == event.record.installation
    }
}

// It may be the same change. Ids and models aren't compared, since editions can revise those.
fn Event.matches(self, other: Event) -> Bool {
  claim result
    == (@record.key.kind == other.record.key.kind
      and @action == other.action
      and any moment: Moment { @window.has(moment) and other.window.has(moment) })

  @record.key.kind == other.record.key.kind
    and @action == other.action
    and @window.is_near(other.window, 0s)
}

pub data ReplacedEdition { file: Text, prepared: Window, dropped: List<Event> }

// Takes one station's logs. Returns its replaced editions, by earliest preparation and then file.
pub fn replaced(logs: [StationLog]) -> List<ReplacedEdition> {
  kept = logs.filter(log => log.prepared is not none and stands(log, logs)).flat_map(events_in)
  var found = List<ReplacedEdition>()
  for log in logs {
    if log.prepared is some(prepared) and not stands(log, logs) {
      dropped = events_in(log).filter(event => not kept.any(other => event.matches(other)))

      // A file that's named twice is still one edition.
      found.push_unique(ReplacedEdition { file: log.source.file, prepared, dropped })
    }
  }

  found.sorted_by(each => (each.prepared.first, each.file[..]))
}
