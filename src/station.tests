import ./equipment { Kind }
import ./samples { CloseTime, log_of, on, record }

fn only_station(logs: [StationLog]) -> Station {
  [station] = from_logs(logs) else panic("the logs are of one station")
  station
}

test "histories in separate files are combined, and stations are kept apart" {
  stations = from_logs([
    log_of("USUD", [record(:antenna, "A", "2001-01-01T00:00:00")]),
    log_of("TSKB", [record(:receiver, "R", "2002-01-01T00:00:00")], "b.xml"),
    log_of("TSKB", [record(:antenna, "A", "2001-01-01T00:00:00")], "c.xml"),
  ])

  expect stations.map(station => station.code) == ["TSKB", "USUD"]
  expect stations[0].periods.map(period => period.records.size) == [1, 2]
  expect stations.all(station => station.contradictions.is_empty())
}

test "a correction in a later file resolves an overlap" {
  first = log_of("TSKB", [record(:antenna, "A", "2001-01-01"), record(:antenna, "B", "2005-01-01")])
  expect only_station([first]).contradictions is [:overlap(a, b)]
    and a.key.id == "A"
    and b.key.id == "B"

  var later = log_of("TSKB", [record(:antenna, "A", "2001-01-01", "2005-01-01")], "b.xml")
  expect only_station([later, first]).contradictions is [:rival_versions(_), :overlap(_, _)]

  later.statements[0].issued = on("2006-01-01")
  expect only_station([later, first]).contradictions.is_empty()
  expect only_station([later]).contradictions is [:no_original(_)]
}

test "a stay from noon until some time that day overlaps one that began in the morning" {
  morning = record(:antenna, "A", "2010-01-02T06:00:00")
  noon = record(:antenna, "B", "2010-01-02T12:00:00", "2010-01-02")
  expect only_station([log_of("TSKB", [morning, noon])]).contradictions == [:overlap(morning, noon)]
}

test "one stay can fit by ending as its date of removal begins, but two can't" {
  entries = [
    record(:antenna, "A", "2010-01-02T00:00:00", "2010-01-02T12:00:00"),
    record(:antenna, "B", "2010-01-02T12:00:00"),
    record(:antenna, "C", "2010-01-02+09:00", "2010-01-02"),
    record(:antenna, "D", "2010-01-02+09:00", "2010-01-02"),
  ]
  expect only_station([log_of("TSKB", entries[..3])]).contradictions.is_empty()
  expect only_station([log_of("TSKB", entries)]).contradictions
      is [:crowded_out(c, _), :crowded_out(d, _)]
    and c.key.id == "C"
    and d.key.id == "D"
}

test "a backwards record is reported, though no period has it" {
  backwards = record(:mount, "B", "2005-01-02", "2005-01-01")
  station = only_station([log_of("TSKB", [record(:mount, "A", "2001-01-01"), backwards])])
  expect station.contradictions == [:backwards(backwards)]
}

test "logs that disagree keep both positions, and are shown in UTC if their offsets differ" {
  here = StationLog {
    ..log_of("TSKB", []),
    offset: 540,
    position: Position { latitude: 36.0, longitude: 140.0 },
  }

  there = StationLog {
    ..log_of("TSKB", []),
    offset: 480,
    position: Position { latitude: 35.0, longitude: 140.0 },
  }

  agreed = only_station([here, here])
  expect agreed.positions.size == 1 and agreed.contradictions.is_empty() and agreed.offset == 540

  disputed = only_station([here, there])
  expect disputed.positions.size == 2 and disputed.offset == 0
  expect disputed.contradictions is [:rival_positions(_)]
}

type Stays = List<(Kind, CloseTime, CloseTime?)> where it.size <= 6

test "every record stays visible, and the timeline and the list agree on conflicts" (stays: Stays) {
  var records = List<Record>()
  for at, (kind, installed, removed) in stays {
    records.push(record(kind, "{at}", installed.text, removed?.text))
  }

  station = only_station([log_of("TSKB", records)])
  for each in records {
    is_on_timeline = station.periods.any(period => period.records.has(each))
    expect is_on_timeline != station.contradictions.has(:backwards(each))
  }

  for kind in Kind.all {
    is_listed = station.contradictions.any(
      each => each is :overlap(a, _) | :crowded_out(a, _) and a.key.kind == kind
    )
    expect is_listed == station.periods.any(period => period.status(kind) is :conflict)
  }
}

data Stay { installed: CloseTime, removed: CloseTime? }

// Returns the first moment at or after `start` that `time` could mean.
fn first_from(time: CloseTime, start: Moment) -> Moment? {
  window = on(time.text)
  first = max(window.first, start)
  if first <= window.last { first } else { none }
}

// Tries every order of the stays, and has each come and go as early as its dates allow.
fn can_take_turns(stays: [Stay], free_from: Moment) -> Bool {
  for at, stay in stays {
    put_in = first_from(stay.installed, free_from) else continue
    removed = stay.removed else {
      if stays.size == 1 { return true }
      continue
    }

    gone = first_from(removed, put_in + 1m) else continue
    if can_take_turns(stays[..at] + stays[at + 1..], gone) { return true }
  }

  stays.is_empty()
}

fn expect_right_verdict(stays: [Stay]) {
  var records = List<Record>()
  for at, stay in stays {
    records.push(record(:antenna, "{at}", stay.installed.text, stay.removed?.text))
  }

  found = only_station([log_of("TSKB", records)]).contradictions
  expect found.is_empty() == can_take_turns(stays, Moment.epoch())
}

type Extras = List<Stay> where it.size <= 2

// Stays that were all drawn would nearly always clash, so two of them are a swap.
test "a log has no contradiction exactly when all its entries can be true together" (
  start: CloseTime,
  end: CloseTime?,
  extras: Extras,
) {
  for swapped in CloseTime.all {
    pair = [Stay { installed: start, removed: swapped }, Stay { installed: swapped, removed: end }]
    expect_right_verdict(pair + extras)
    for installed in CloseTime.all {
      for removed in CloseTime.all { expect_right_verdict(pair + [Stay { installed, removed }]) }
    }
  }
}
