import time
import ./equipment { EntryKey, Equipment }
import ./samples { on, record }
import ./window { Window }

// Describes each period's antennas, as in "01-05T00 known A".
fn antennas(records: [Record]) -> List<Text> {
  periods(records).map(period => {
    models = period.records_of(:antenna).map(each => each.installation.equipment.model)
    "{time.format(period.start)[5..13]} {period.status(:antenna)} {models.join("+")}".trim()
  })
}

fn antenna(model: Str, installed: Str, removed: Str? = none) -> Record {
  until = removed else return record(:antenna, model, "2010-{installed}")
  record(:antenna, model, "2010-{installed}", "2010-{until}")
}

const new_year = "01-01T00:00:00"

test "a swap at a known time divides the history there" {
  expect antennas([antenna("B", "01-05T09:00:00"), antenna("A", new_year, "01-05T09:00:00")])
    == ["01-01T00 known A", "01-05T09 known B"]
}

test "a swap recorded only by date is uncertain all that day, and isn't a conflict" {
  expect antennas([antenna("A", new_year, "01-05"), antenna("B", "01-05")])
    == ["01-01T00 known A", "01-05T00 uncertain A+B", "01-06T00 known B"]
}

test "time with no record is a gap, and so is the time after the last removal" {
  records = [antenna("A", new_year, "01-05"), antenna("B", "01-09T12:00:00", "01-10T12:00:00")]
  expect antennas(records) == [
    "01-01T00 known A",
    "01-05T00 uncertain A",
    "01-06T00 gap",
    "01-09T12 known B",
    "01-10T12 gap",
  ]
}

test "one installed the day before the other is removed is a conflict" {
  expect antennas([antenna("A", new_year, "01-05"), antenna("B", "01-04")])
    == ["01-01T00 known A", "01-04T00 conflict A+B", "01-05T00 conflict A+B", "01-06T00 known B"]
}

test "a one-day stay in the middle of another is a conflict" {
  expect antennas([antenna("A", new_year), antenna("B", "01-04", "01-04")])
    == ["01-01T00 known A", "01-04T00 conflict A+B", "01-05T00 known A"]
}

test "a date can't be read so that a stay ends before it begins, to avoid a conflict" {
  expect antennas([antenna("A", "01-04T06:00:00"), antenna("B", "01-04T12:00:00", "01-04")])
    == ["01-04T06 known A", "01-04T12 conflict A+B", "01-05T00 known A"]
  expect antennas([
    antenna("A", new_year, "01-04T12:00:00"),
    antenna("B", "01-04", "01-04T06:00:00"),
  ]) == ["01-01T00 known A", "01-04T00 conflict A+B", "01-04T06 known A", "01-04T12 gap"]
}

test "a disputed record is a conflict even on its own" {
  expect antennas([Record { ..antenna("A", new_year), is_disputed: true }])
    == ["01-01T00 conflict A"]
}

test "a change of receiver starts a period too" {
  expect antennas([antenna("A", new_year), record(:receiver, "R", "2010-01-03T06:00:00")])
    == ["01-01T00 known A", "01-03T06 known A"]
}

test "a record that ends before it begins covers no time" {
  expect antennas([antenna("A", "01-05", "01-04")]).is_empty()
  expect antennas([]).is_empty()
}

// The model tries each whole hour at which a dated change could have happened. It looks at the even
// hours, so that there's always a later one in the same day.
type Hour = Int where 0 <= it <= 11
type Day = Int where 0 <= it <= 2
type ModelTime = date(Day) | exact(Hour)
type Stays = List<(ModelTime, ModelTime?)> where it.size <= 5

fn hour(count: Int) -> Moment { Moment.epoch() + count * 1h }

fn ModelTime.hours(self) -> List<Int> {
  match self {
    :date(day) => List.filled_by(24, at => day * 24 + at)
    :exact(quarter_day) => [quarter_day * 6]
  }
}

fn ModelTime.window(self) -> Window {
  match self {
    :date(day) => Window.day(time.Date.from_day_number(day), 0)
    :exact(quarter_day) => Window.at(hour(quarter_day * 6))
  }
}

// Returns each pair of hours between which a stay might have lasted.
fn readings(stay: (ModelTime, ModelTime?)) -> List<(Int, Int)> {
  outs = stay.1?.hours() else [1000]
  stay.0.hours().flat_map(put_in => outs.filter(out => put_in < out).map(out => (put_in, out)))
}

fn may_come_first(stay: (ModelTime, ModelTime?), other: (ModelTime, ModelTime?)) -> Bool {
  earliest_out = readings(stay).map(each => each.1).min() else return false
  readings(other).any(each => earliest_out <= each.0)
}

// Returns whether every reading of one stay has an hour that's in every reading of another.
fn has_no_room(at: Int, all_readings: [List<(Int, Int)>]) -> Bool {
  var needed = List<(Int, Int)>()
  for other, theirs in all_readings {
    if other != at
        and theirs.map(each => each.0).max() is some(from)
        and theirs.map(each => each.1).min() is some(until) {
      needed.push((from, until))
    }
  }

  all_readings[at].all(
    ((put_in, out)) => needed.any(((from, until)) => max(put_in, from) < min(out, until))
  )
}

test "periods agree with trying every reading of the dates" (stays: Stays) {
  var records = List<Record>()
  for at, (installed, removed) in stays {
    installation = Installation {
      equipment: Equipment { model: "{at}" },
      installed: installed.window(),
      removed: removed?.window(),
    }

    records.push(Record { ..antenna("{at}", new_year), installation })
  }

  timeline = periods(records)
  may_precede = stays.map(stay => stays.map(other => may_come_first(stay, other)))
  all_readings = stays.map(readings)
  is_crowded_out = List.filled_by(stays.size, at => {
    for other in 0..stays.size {
      fits = may_precede[at][other] or may_precede[other][at] or all_readings[other].is_empty()
      if other != at and not fits { return false }
    }

    has_no_room(at, all_readings)
  })

  for now in 0..80 by 2 {
    var possible = List<Int>(), sure_count = 0
    for at, (installed, removed) in stays {
      ins = installed.hours()
      outs = removed?.hours() else [1000]
      if ins.any(each => each <= now) and outs.any(each => now < each) { possible.push(at) }
      if ins.all(each => each <= now) and outs.all(each => now < each) { sure_count += 1 }
    }

    period = timeline.last_where(each => each.start <= hour(now)) else {
      expect possible.is_empty()
      continue
    }

    expected: Status = if possible.is_empty() {
      :gap
    } else if possible.any(
      a => possible.any(b => a != b and not may_precede[a][b] and not may_precede[b][a])
    ) {
      :conflict
    } else if possible.any(at => is_crowded_out[at]) {
      :conflict
    } else if possible.size == 1 and sure_count == 1 {
      :known
    } else {
      :uncertain
    }

    expect period.records.map(each => each.key.id) == possible.map(at => "{at}")
    expect period.status(:antenna) == expected
  }

  // No period is split where nothing changes.
  for at in 1..timeline.size {
    (before, after) = (timeline[at - 1], timeline[at])
    expect before.records != after.records
      or before.records.any(
        each => each.installation.is_surely_there(before.start)
          != each.installation.is_surely_there(after.start)
      )
  }
}
