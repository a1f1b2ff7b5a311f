import ./samples { log_of, on, record }

fn described(records: [Record], time: Str) -> List<Text> {
  near(records, on(time), 0s).map(
    each => "{each.change.record.key.id} {each.change.action}"
      + if each.is_doubtful { "?" } else { "" }
  )
}

test "a change recorded only by date is found at any time in that day" {
  swap = [
    record(:antenna, "A", "2001-01-01", "2005-06-01+09:00"),
    record(:antenna, "B", "2005-06-01+09:00"),
  ]
  expect described(swap, each("2005-05-31T15:00:00Z", "2005-06-01T14:59:59Z"))
    == ["A removed", "B installed"]
  expect described(swap, each("2005-05-31T14:59:59Z", "2005-06-01T15:00:00Z")).is_empty()
}

test "a change is doubtful if its record overlaps, is backwards or is disputed" {
  records = [
    record(:antenna, "A", "2001-01-01"),
    record(:antenna, "B", "2005-06-01"),
    record(:mount, "M", "2005-06-01", "2004-01-01"),
    Record { ..record(:mount, "N", "2005-06-01"), is_disputed: true },
    record(:receiver, "R", "2005-06-01"),
  ]
  expect described(records, "2005-06-01")
    == ["B installed?", "M installed?", "N installed?", "R installed"]
}

// Returns whether the station was running, and whether its equipment is fully known.
fn state_on(date: Str) -> (Bool, Bool) {
  log = log_of("A", [
    record(:antenna, "A", "2001-01-01"),
    record(:receiver, "R", "2002-01-01", "2005-01-01T12:00:00"),
    record(:mount, "M", "2003-01-01"),
    record(:mount, "N", "2004-01-01", "2004-02-01"),
  ])
  [only] = station.from_logs([log]) else panic("there's one log")
  (was_running(only, on(date)), is_fully_known(only, on(date).first))
}

test state_on {
  "2000-06-01" => (false, false)
  "2001-06-01" => (false, false)
  "2002-01-01" => (false, false)
  "2002-01-02" => (true, false)
  "2003-06-01" => (true, true)
  "2004-01-15" => (true, false)
  "2005-01-01" => (false, true)
  "2006-01-01" => (false, false)
}
