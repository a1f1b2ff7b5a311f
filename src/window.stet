// When something happened, as closely as it was recorded: at one instant, or some time in a day.
import time

// The event happened at a moment from `first` to `last`, which are both included.
pub data Window { first: Moment, last: Moment } where last == first or last - first == 24h - 1us

pub fn Window.at(moment: Moment) -> Window { Window { first: moment, last: moment } }

// Returns a date's whole day, at a place that's `offset` minutes east of UTC.
pub fn Window.day(date: time.Date, offset: time.Offset) -> Window {
  // A change recorded only by date is possible from that day's midnight up to the next.
  claim every moment: Moment {
    result.has(moment) == (0s <= moment + offset * 1m - date.start_of_day() < 24h)
  }

  midnight = date.start_of_day() - offset * 1m
  Window { first: midnight, last: midnight + 24h - 1us }
}

pub spec fn Window.has(self, moment: Moment) -> Bool { @first <= moment <= @last }

// Returns the round time by which the event has surely happened: its instant, or the next midnight.
pub fn Window.end(self) -> Moment {
  claim result == if @first == @last { @first } else { @first + 24h }

  if @first == @last { @last } else { @last + 1us }
}

// Returns whether this event surely came before the other.
pub fn Window.is_before(self, other: Window) -> Bool { @last < other.first }

// Returns whether the two events may have happened within `tolerance` of each other.
pub fn Window.is_near(self, other: Window, tolerance: Duration) -> Bool {
  claim every mine: Moment, theirs: Moment {
    if @has(mine) and other.has(theirs) and (mine - theirs).abs() <= tolerance { result }
  }

  // If it says so, there's a reading of the two that brings them that close.
  claim if result and tolerance >= 0s {
    any mine: Moment, theirs: Moment {
      @has(mine) and other.has(theirs) and (mine - theirs).abs() <= tolerance
    }
  }

  other.first - @last <= tolerance and @first - other.last <= tolerance
}

// Reads Z, or an offset such as +09:00.
pub fn parse_offset(text: Str) -> time.Offset? {
  claim if result is some(offset) { -12 * 60 <= offset <= 14 * 60 }

  if not (text.starts_with("Z") or text.starts_with("+") or text.starts_with("-")) { return none }

  // std only reads an offset at the end of a timestamp. Any date will do for that, so long as no
  // offset can move it outside the years 0 to 9999.
  (_, offset) = try parse_timestamp("2000-01-01T00:00:00{text}")
  offset
}

// Reads an RFC 3339 time and its offset, if some place has that offset. Any other is likely to be
// the end of a range, as in 14:30-15:30.
fn parse_timestamp(text: Str) -> (Moment, time.Offset)? {
  (timestamp, offset) = time.Timestamp.parse_zoned(text) catch _ { return none }
  if -12h <= offset * 1m <= 14h { (timestamp.moment(), offset) } else { none }
}

// What a time that's written as 00:00 stands for.
pub type Midnight = instant | whole_day

const zone_starts = ascii_set("Zz+-")

// Reads a date, or an RFC 3339 time whose seconds may be left out. Either may end in an offset, and
// is otherwise at `local`.
pub fn Window.parse(text: Str, local: time.Offset, midnight: Midnight = :instant) -> Window? {
  // A date with no time is always read as a whole day, and never as its midnight. One that's
  // followed by just a dash and two characters isn't read at all.
  spec start = text.first_bytes(10)
  claim if time.Date.parse(start) is some(date) {
    if text.size == start.size {
      result == Window.day(date, local)
    } else if text.size == start.size + 3 and text[start.size] == '-' {
      result is none
    } else if parse_offset(text[start.size..]) is some(offset) {
      result == Window.day(date, offset)
    }
  }

  // The parts of 2011-03-11T14:46+09:00 are its date, the clock T14:46 and the zone +09:00.
  date_text = text.first_bytes(10)
  date = try time.Date.parse(date_text)
  rest = text[date_text.size..]
  clock = rest[..(rest.find_in(zone_starts) else rest.size)]
  zone = rest[clock.size..]
  if clock.is_empty() { return Window.day(date, try offset_of_date(zone, local)) }

  (moment, offset) = try parse_instant(date_text, clock, zone, local)
  if midnight is :whole_day and is_midnight(clock) {
    Window.day(date, offset)
  } else {
    Window.at(moment)
  }
}

fn offset_of_date(zone: Str, local: time.Offset) -> time.Offset? {
  if zone.is_empty() { return local }
  is_range_of_days = zone.size == 3 and zone[0] == '-'  // as in 2010-05-05-07
  if is_range_of_days { none } else { parse_offset(zone) }
}

// Returns the moment, and the offset at which it was written.
fn parse_instant(date: Str, clock: Str, zone: Str, local: time.Offset) -> (Moment, time.Offset)? {
  seconds = if clock.size == "T14:46".size { ":00" } else { "" }
  if not zone.is_empty() { return parse_timestamp("{date}{clock}{seconds}{zone}") }

  // RFC 3339 has no local times, so this is read as if in UTC and then moved.
  as_if_utc = try time.parse("{date}{clock}{seconds}Z")
  (as_if_utc - local * 1m, local)
}

// This goes by the digits, since a leap second or a tiny fraction is also parsed as midnight.
fn is_midnight(clock: Str) -> Bool { not clock.bytes.any(byte => byte is '1'..='9') }

// Says why `Window.parse` refused a text.
pub fn not_a_time(text: Str) -> Text {
  "expected a date or a time, such as 2011-03-11 or 2011-03-11T14:46:18, not '{text}'"
}

pub fn moment_text(moment: Moment, offset: time.Offset) -> Text {
  time.Timestamp.of(moment).format_with_offset(offset)
}

// Writes an instant or a date at `offset`. Another place's day is written as START/END.
pub fn Window.text_at(self, offset: time.Offset) -> Text {
  start = moment_text(@first, offset)
  if @first == @last { return start }
  if start.contains("T00:00:00") { return start.replace("T00:00:00", "") }
  "{start}/{moment_text(@end(), offset)}"
}
