// Lemmas for the claims on editions.
part of editions

// `kept` has a match for a change exactly when one of the station's standing editions does.
spec fn are_kept(kept: [Change], code: Str, logs: [StationLog]) -> Bool {
  every change: Change {
    kept.any(other => matches(change, other))
      == is_matched(code, change.record.key.kind, change.action, change.window, logs)
  }
}

// `own` has all of the station's logs, and no others.
pub spec fn are_logs_of(code: Str, own: [StationLog], logs: [StationLog]) -> Bool {
  (every log in own {
    log.station == code and any each in logs { identical(each, log) }
  })
    and every log in logs {
      if log.station == code {
        any each in own { identical(each, log) }
      }
    }
}

pub proof fn other_stations_are_ignored(
  listed: [ReplacedEdition],
  code: Str,
  own: [StationLog],
  logs: [StationLog],
) {
  require are_logs_of(code, own, logs), lists_replaced(listed, code, own)
  claim every log: StationLog {
    if log.station == code { is_replaced(log, own) == is_replaced(log, logs) }
  }

  claim lists_replaced(listed, code, logs)

  prove every kind: Kind, action: Action, time: Window {
    is_matched(code, kind, action, time, own) == is_matched(code, kind, action, time, logs)
  }
}
