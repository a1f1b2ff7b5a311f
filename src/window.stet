// When something happened, as closely as it was recorded: at one instant, or some time in a day.
import time

// The event happened at a moment from `first` to `last`, which are both included.
pub data Window { first: Moment, last: Moment } where last == first or last - first == 24h - 1us

pub fn Window.at(moment: Moment) -> Window { Window { first: moment, last: moment } }

// Returns a date's whole day, at a place that's `offset` minutes east of UTC.
pub fn Window.day(date: time.Date, offset: time.Offset) -> Window {
  // A change recorded only by date is possible from that day's midnight up to the next.
  claim every moment: Moment {
    result.has(moment) == (0s <= moment + offset * 1m - date.start_of_day() < 24h)
  }

  midnight = date.start_of_day() - offset * 1m
  Window { first: midnight, last: midnight + 24h - 1us }
}

pub spec fn Window.has(self, moment: Moment) -> Bool { @first <= moment <= @last }

// Returns the round time by which the event has surely happened: its instant, or the next midnight.
pub fn Window.end(self) -> Moment {
  claim result == if @first == @last { @first } else { @first + 24h }

  if @first == @last { @last } else { @last + 1us }
}

// Returns whether this event surely came before the other.
pub fn Window.is_before(self, other: Window) -> Bool { @last < other.first }

// Returns whether the two events may have happened within `tolerance` of each other.
pub fn Window.is_near(self, other: Window, tolerance: Duration) -> Bool {
  claim every mine: Moment, theirs: Moment {
    if @has(mine) and other.has(theirs) and (mine - theirs).abs() <= tolerance { result }
  }

  // If it says so, there's a reading of the two that brings them that close.
  claim if result and tolerance >= 0s {
    any mine: Moment, theirs: Moment {
      @has(mine) and other.has(theirs) and (mine - theirs).abs() <= tolerance
    }
  }

  other.first - @last <= tolerance and @first - other.last <= tolerance
}

// Reads Z, or an offset such as +09:00.
pub fn parse_offset(text: Str) -> time.Offset? {
  claim if result is some(offset) { -12 * 60 <= offset <= 14 * 60 }

  if not (text.starts_with("Z") or text.starts_with("+") or text.starts_with("-")) { return none }
  offset_in("2000-01-01T00:00:00{text}")
}

// Returns an RFC 3339 time's offset, if some place has it. Any other is likely to be the end of a
// range, as in 14:30-15:30.
fn offset_in(timestamp: Str) -> time.Offset? {
  (_, offset) = time.Timestamp.parse_zoned(timestamp) catch _ { return none }
  if -12h <= offset * 1m <= 14h { offset } else { none }
}

// Reads a date, or an RFC 3339 time whose seconds may be left out. Either may end in an offset, and
// is otherwise at `local`.
pub fn Window.parse(text: Str, local: time.Offset) -> Window? {
  // A date with no time is always read as a whole day, and never as its midnight. One that's
  // followed by just a dash and two characters isn't read at all.
  spec start = text.first_bytes(10)
  claim if time.Date.parse(start) is some(date) {
    if text.size == start.size {
      result == Window.day(date, local)
    } else if text.size == start.size + 3 and text[start.size] == '-' {
      result is none
    } else if parse_offset(text[start.size..]) is some(offset) {
      result == Window.day(date, offset)
    }
  }

  date_text = text.first_bytes(10)
  date = try time.Date.parse(date_text)
  rest = text[date_text.size..]
  if rest.is_empty() { return Window.day(date, local) }
  if rest.size == 3 and rest[0] == '-' { return none }  // 2010-05-05-07 is a range of days.
  if parse_offset(rest) is some(offset) { return Window.day(date, offset) }
  full = with_seconds(text)
  if offset_in(full) is not none { return Window.at(try time.parse(full)) }
  Window.at((try time.parse("{full}Z")) - local * 1m)
}

fn with_seconds(text: Str) -> Text {
  to_minute = text.first_bytes("2011-03-11T14:46".size)
  rest = text[to_minute.size..]
  if rest.is_empty() or rest[0] is 'Z' | 'z' | '+' | '-' { "{to_minute}:00{rest}" } else { text }
}

// Says why `Window.parse` refused a text.
pub fn not_a_time(text: Str) -> Text {
  "expected a date or a time, such as 2011-03-11 or 2011-03-11T14:46:18, not '{text}'"
}

pub fn moment_text(moment: Moment, offset: time.Offset) -> Text {
  time.Timestamp.of(moment).format_with_offset(offset)
}

// Writes an instant or a date at `offset`. Another place's day is written as START/END.
pub fn Window.text_at(self, offset: time.Offset) -> Text {
  start = moment_text(@first, offset)
  if @first == @last { return start }
  if start.contains("T00:00:00") { return start.replace("T00:00:00", "") }
  "{start}/{moment_text(@end(), offset)}"
}
