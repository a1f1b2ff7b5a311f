import ./equipment { Record }
import ./position { Latitude }
import ./samples { log_of, on, placed, record }
import ./station
import ./station_log { StationLog }

fn running(code: Str, latitude: Latitude, since: Str = "2000-01-01") -> StationLog {
  placed(log_of(code, [record(:antenna, "A", since), record(:receiver, "R", since)]), latitude)
}

// HOME's antenna is swapped on 10 June 2005. It has no mount on record until 2003.
fn home(more: [Record] = []) -> StationLog {
  records: List<Record> = [
    record(:antenna, "A", "2000-01-01", "2005-06-10"),
    record(:antenna, "B", "2005-06-10"),
    record(:receiver, "R", "2000-01-01"),
    record(:mount, "M", "2003-01-01"),
  ]
  placed(log_of("HOME", records + more), 36.0)
}

fn usual_logs() -> List<StationLog> { [home(), running("NEAR", 36.1), running("FAR", 40.0)] }

fn jump(station: Str, time: Str) -> Jump { Jump { station, time, window: on(time) } }

fn labeled(jumps: [Jump], logs: [StationLog], tolerance: Tolerance = 24h) -> List<LabeledJump> {
  labeler = Labeler.new(jumps, Network.new(station.from_logs(logs), 50.0), tolerance)
  jumps.map(each => labeler.label(each))
}

fn label_of_lone_jump(station: Str, time: Str) -> Label {
  labeled([jump(station, time)], usual_logs())[0].label
}

test label_of_lone_jump {
  "HOME", "2005-06-08"          => :unexplained
  "HOME", "2005-06-09"          => :maintenance
  "HOME", "2005-06-11T23:59:59" => :maintenance
  "HOME", "2005-06-12"          => :unexplained
  "HOME", "2002-06-10"          => :incomplete_log
  "HOME", "1999-06-10"          => :incomplete_log
  "NO_LOG", "2005-06-10"        => :incomplete_log
}

fn label_of_swap_beside(station: Str, time: Str) -> Label {
  labeled([jump("HOME", "2005-06-10"), jump(station, time)], usual_logs())[0].label
}

test label_of_swap_beside {
  "NEAR", "2005-06-08"                => :maintenance
  "NEAR", "2005-06-09"                => :shared
  "NEAR", "2005-06-08T00:00:01-00:01" => :maintenance
  "NEAR", "2005-06-08-00:01"          => :shared
  "NEAR", "2005-06-11T23:59:59"       => :shared
  "NEAR", "2005-06-12"                => :maintenance
  "FAR", "2005-06-10"                 => :maintenance
  "HOME", "2005-06-10"                => :maintenance
  "NO_LOG", "2005-06-10"              => :possible_maintenance
}

test "a jump stays shared when both stations were serviced, and the changes are still listed" {
  logs = [home(), running("NEAR", 36.1, "2005-06-10"), running("STILL", 36.2)]
  both = labeled([jump("HOME", "2005-06-10"), jump("NEAR", "2005-06-10")], logs)
  expect both.all(each => each.label is :shared and each.evidence.changes.size == 2)
  expect both.all(each => each.evidence.still_neighbors == ["STILL"])
}

test "maintenance is only possible if no neighbor was running to compare with" {
  other = each(running("FAR", 40.0), running("NEAR", 36.1, "2009-01-01"))
  expect labeled([jump("HOME", "2005-06-10")], [home(), other])[0].label is :possible_maintenance
}

test "maintenance is only possible if its record is contradicted" {
  logs = [home([record(:antenna, "C", "2007-01-01")]), running("NEAR", 36.1)]
  expect labeled([jump("HOME", "2007-01-01")], logs)[0].label is :possible_maintenance
  expect labeled([jump("HOME", "2008-01-01")], logs)[0].label is :incomplete_log
}

table Place | code: Str {
  home      | "HOME"
  near      | "NEAR"
  far       | "FAR"
  no_log    | "NO_LOG"
}

type Day = Int where 7 <= it <= 13
type Hour = Int where 0 <= it <= 23
type Hours = Int where 0 <= it <= 48

// Jumps are in June 2005, on a day or at an hour of it.
test "HOME's labels agree with comparing every pair" (
  listed: List<(Place, Day, Hour?)>,
  hours: Hours,
) {
  jumps = listed.map(
    ((place, day, hour)) => jump(
      place.code,
      "2005-06-{day.zero_pad(2)}" + (hour.map(each => "T{each.zero_pad(2)}:00:00") else ""),
    )
  )

  results = labeled(jumps, usual_logs(), hours * 1h)
  for at, (place, day, hour) in listed {
    if place is not :home { continue }
    places = listed
      .filter(((_, other_day, other_hour)) => within(day, hour, other_day, other_hour, hours))
      .map(each => each.0)
    expected: Label = if places.has(:near) {
      :shared
    } else if not within(day, hour, 10, none, hours) {
      :unexplained
    } else if places.has(:no_log) {
      :possible_maintenance
    } else {
      :maintenance
    }

    expect results[at].label == expected
  }
}

// Tries every half hour that each of the two times could mean.
fn within(day: Day, hour: Hour?, other_day: Day, other_hour: Hour?, hours: Hours) -> Bool {
  theirs = half_hours(other_day, other_hour)
  half_hours(day, hour).any(a => theirs.any(b => (a - b).abs() <= hours * 2))
}

fn half_hours(day: Day, hour: Hour?) -> List<Int> {
  if hour is some(exact) { [day * 48 + exact * 2] } else { List.filled_by(48, at => day * 48 + at) }
}
