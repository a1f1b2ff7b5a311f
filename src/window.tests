const japan: time.Offset = 540

fn utc(text: Str) -> Moment { time.parse(text) else panic("that's a time") }
fn in_japan(text: Str) -> Window { at_offset(text, japan) }

fn at_offset(text: Str, local: time.Offset) -> Window {
  Window.parse(text, local) else panic("that's a time")
}

test "a date covers its whole local day" {
  day = Window { first: utc("2011-03-10T15:00:00Z"), last: utc("2011-03-11T14:59:59.999999Z") }
  expect in_japan("2011-03-11") == day
  expect Window.parse("2011-03-11+09:00", 0) == day
  expect day.end() == utc("2011-03-11T15:00:00Z")
  expect in_japan("2011-03-11Z").first == utc("2011-03-11T00:00:00Z")
}

test "a time is local unless it gives an offset" {
  text = each("2011-03-11T14:46:18", "2011-03-11T05:46:18Z", "2011-03-11T00:46:18-05:00")
  expect in_japan(text) == Window.at(utc("2011-03-11T05:46:18Z"))
  expect moment_text(in_japan(text).end(), japan) == "2011-03-11T14:46:18+09:00"
}

test "seconds may be left out, and that's still an instant" {
  text =
    each("2011-03-11T14:46", "2011-03-11T05:46Z", "2011-03-11t05:46z", "2011-03-11T00:46-05:00")
  expect in_japan(text) == Window.at(utc("2011-03-11T05:46:00Z"))
  expect in_japan("2011-03-11T00:00") == Window.at(utc("2011-03-10T15:00:00Z"))
}

test "a lowercase z may end a time, but not a date, and isn't an offset by itself" {
  expect Window.parse("2011-03-11T00:00z", japan, :whole_day) == in_japan("2011-03-11Z")
  expect Window.parse("2011-03-11z", japan) is none and parse_offset("z") is none
}

test "a leap second is the next minute's start, and outside UTC it needs its own offset" {
  text = each("2016-12-31T23:59:60Z", "2017-01-01T08:59:60+09:00")
  expect in_japan(text) == Window.at(utc("2017-01-01T00:00:00Z"))
  expect Window.parse("2017-01-01T08:59:60", japan) is none
}

test "what isn't a date or a time is refused" {
  text = each(
    "",
    "2011",
    "2011-02-29",
    "2011-03-11T",
    "2011-03-11T14",
    "2011-03-11T14+09",
    "2011-03-11T14+09:00",
    "2011-03-11T14:4Z",
    "2011-03-11T14:46:",
    "2011-03-11T14:46.5",
    "2011-03-11T14:60",
    "2011-03-11.5Z",
    "2011-03-11+24:00",
    "平成23年3月",
  )
  expect Window.parse(text, japan) is none
}

test "an instant is near a day from its first moment to its last" {
  day = in_japan("2011-03-11")
  expect day.is_near(in_japan(each("2011-03-11T00:00:00", "2011-03-11T23:59:59.999999")), 0s)
  expect not day.is_near(in_japan(each("2011-03-10T23:59:59", "2011-03-12T00:00:00")), 0s)
}

test "24 hours reaches the days on either side, and no further" {
  day = in_japan("2011-03-11")
  expect day.is_near(in_japan(each("2011-03-10", "2011-03-12", "2011-03-10T00:00:00")), 24h)
  expect not day.is_near(in_japan(each("2011-03-09", "2011-03-13", "2011-03-13T00:00:00")), 24h)
}

test "a day isn't before an instant within it" {
  expect not in_japan("2011-03-11").is_before(in_japan("2011-03-11T23:00:00"))
  expect in_japan("2011-03-11").is_before(in_japan("2011-03-12"))
}

fn shown_in_japan(text: Str) -> Text { in_japan(text).text_at(japan) }

test shown_in_japan {
  "2011-03-11"          => "2011-03-11+09:00"
  "2011-03-11T00:00:00" => "2011-03-11T00:00:00+09:00"
  "2011-03-11Z"         => "2011-03-11T09:00:00+09:00/2011-03-12T09:00:00+09:00"
  "9999-12-31"          => "9999-12-31+09:00"
}

type Year = Int where 1 <= it <= 9998
type Month = Int where 1 <= it <= 12
type Day = Int where 1 <= it <= 28
type Minute = Int where 0 <= it < 24 * 60

fn clock_text(minutes: Int) -> Text { "{(minutes / 60).zero_pad(2)}:{(minutes % 60).zero_pad(2)}" }

test "a date and a time on it agree at any real offset, written or local, and no other is read" (
  year: Year,
  month: Month,
  day: Day,
  minute: Minute,
  offset: time.Offset,
  unused: time.Offset,
) {
  date = "{year.zero_pad(4)}-{month.zero_pad(2)}-{day.zero_pad(2)}"
  written = (if offset < 0 { "-" } else { "+" }) + clock_text(offset.abs())
  midnight = utc("{date}T00:00:00Z") - offset * 1m

  whole_day = Window { first: midnight, last: midnight + 24h - 1us }
  expect Window.parse(date, offset) == whole_day
  is_real = -12h <= offset * 1m <= 14h
  expect Window.parse(date + written, unused) == if is_real { whole_day } else { none }

  for seconds in [":00", ""] {
    instant = "{date}T{clock_text(minute)}{seconds}"
    moment = Window.at(midnight + minute * 1m)
    expect Window.parse(instant, offset) == moment
    expect Window.parse(instant + written, unused) == if is_real { moment } else { none }
  }
}

test "every offset from -12:00 to +14:00 is read, however it's written, and no other" {
  (sign, east, furthest) = each(("-", -1, 12 * 60), ("+", 1, 14 * 60))
  for minutes in 0..100 * 60 {
    full = sign + clock_text(minutes)
    var forms: List<Text> = [full, full.replace(":", "")]
    if minutes % 60 == 0 { forms.push(full[..3]) }

    for written in forms {
      offset = if minutes <= furthest { time.Offset.of(east * minutes) } else { none }
      expect parse_offset(written) == offset
      for start in ["2010-05-05T14:30", "2010-05-05 14:30:00.5", "2010-05-05"] {
        is_range_of_days = start + written == "2010-05-05-{(minutes / 60).zero_pad(2)}"
        if offset is some(local) and not is_range_of_days {
          expect Window.parse(start + written, japan) == some(at_offset(start, local))
        } else {
          expect Window.parse(start + written, japan) is none
        }
      }
    }
  }
}

test "a range of hours that ends by noon can't be told from an offset" {
  expect in_japan("2010-05-05T09:00-11:00") == Window.at(utc("2010-05-05T20:00:00Z"))
}
