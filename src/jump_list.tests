import ./log_file
import ./refusals { why_refused }
import ./samples { on }

test "columns are found by name, and times are in UTC unless they say otherwise" {
  text = "\u{feff}Time, station,up_mm,source\r\n2011-03-11, tskb ,-4.5,x\r\n\r\n2011-03-11T14:46:18+09:00,0627,,y\r\n"
  expect parse(text).jumps == [
    Jump { station: "TSKB", time: "2011-03-11", window: on("2011-03-11Z"), up_mm: -4.5 },
    Jump { station: "0627", time: "2011-03-11T14:46:18+09:00", window: on("2011-03-11T05:46:18Z") },
  ]
}

// XML has no vertical tab or form feed.
fn all_spaces() -> List<Char> {
  var spaces = List<Char>()
  for code in 0..=0xffff {
    if Char.of(u32(code)) is some(char) and char.is_space() { spaces.push(char) }
  }

  spaces.filter(char => char is not '\u{b}' | '\u{c}')
}

test "a list and a log ignore the same spaces around a name, a code and a time" {
  space = each(all_spaces())
  code = "{space}tskb{space}"
  date = "{space}2011-03-11{space}"
  log = log_file.parse(
    "a.xml",
    """
      <stationLog station="{code}" utcOffset="Z">
        <mounts><mount id="1"><model>M</model><installed>{date}</installed></mount></mounts>
      </stationLog>
      """,
  )
  expect log.station == "TSKB" and log.statements[0].installation?.installed == on("2011-03-11")

  list = """
    "{space}station","time{space}","{space}up_mm{space}"
    "{code}","{date}",4
    """
  expect parse(list).jumps
    == [Jump { station: "TSKB", time: "2011-03-11", window: on("2011-03-11"), up_mm: 4.0 }]
}

fn refusal(text: Str) -> Text { why_refused(() => parse(text)) }

test refusal {
  "station,time"                           => "accepted"
  ""                                       => "1: the first row must name the columns station and time"
  "TSKB,2011-03-11"                        => "1: the first row must name the columns station and time"
  "station,time\n ,2011-03-11"             => "2: the station is missing"
  "station,time\nA,2011-03-11\n\nA,2011.19\nA,2011-03-11\n" => "4: expected a date or a time, such as 2011-03-11 or 2011-03-11T14:46:18, not '2011.19'"
  "station,time\nA"                        => "2: a row has a different number of cells than the header"
  "station,time,up_mm\nA,2011-03-11,NaN"   => "2: up_mm must be a number"
  "station,time,east_mm\nA,2011-03-11,1mm" => "2: east_mm must be a number"
  "station,time,up_mm\nA,2011-03-11,\t4 \nA,2011-03-11, " => "accepted"
  "station,time,up_mm\nA,2011-03-11,\u{3000}4" => "2: up_mm must be a number"
  "station,time\nA,2011-03-11,"            => "2: a row has a different number of cells than the header"
  "\n\nstation,time,time"                  => "3: two columns have the same name"
}

table Known | heading: Str | cell: Str {
  station   | "station"    | "A"
  time      | "time"       | "2011-03-11"
  east      | "east_mm"    | "1"
  north     | "north_mm"   | "2"
  up        | "up_mm"      | "3"
}

table Ignored | heading: Str {
  sigma       | "sigma"
  loud        | " SIGMA"
  almost      | "up_mm2"
  empty       | ""
  space       | " "
  comma       | "\"a,b\""
  broken      | "\"a\nb\""
}

type Place = Int where 0 <= it <= 9

// Returns a list of one jump, with these columns put among the five that are read.
fn list_with(more: [(Text, Place)]) -> Text {
  var columns: List<(Text, Text)> = Known.all.map(each => ("{each.heading}", "{each.cell}"))
  for (heading, place) in more { columns.insert(place % (columns.size + 1), (heading, "7")) }
  "{columns.map(each => each.0).join(",")}\n{columns.map(each => each.1).join(",")}\n"
}

test "ignored columns change nothing, and a column that's read can't be repeated among them" (
  ignored: List<(Ignored, Place)>,
  repeated: Known,
  place: Place,
) {
  more = ignored.map(((column, at)) => ("{column.heading}", at))
  expect parse(list_with(more)) == parse(list_with([]))

  heading = each("{repeated.heading}", " {repeated.heading.upper_ascii()}\u{3000}")
  expect refusal(list_with(more + [(heading, place)])) == "1: two columns have the same name"
}

// Notes as they're written in a list. Only a ditto mark leaves a quote open.
table Note | written: Str {
  plain    | "seen"
  empty    | ""
  quote    | `""""`
  comma    | `"clear, large"`
  broken   | "\"seen twice\r\nby eye\n\""
  ditto    | `"`
}

data Noted { left: Note, right: Note }

test "each row gives its own jump or the list is refused, wherever its ditto marks are" (
  rows: List<Noted>,
) {
  header = each("left,station,time,right", "station,time,right", "left,station,time")
  end = each("\n", "\r\n")
  var list = header + end, codes = List<Text>(), has_ditto = false
  for at, row in rows {
    left = if header.contains("left") { "{row.left.written}," } else { "" }
    right = if header.contains("right") { ",{row.right.written}" } else { "" }
    list.add("{left}S{at},2011-03-11{right}{end}")
    codes.push("S{at}")
    if left == `",` or right == `,"` { has_ditto = true }
  }

  parsed = parse(list) catch _ {
    expect has_ditto
    return
  }

  expect parsed.jumps.map(jump => jump.station) == codes
}

test "any cell with both a line break and a comma is refused, at the line where its row starts" {
  cell = each("a,\nb", "\n,", ",\r\n", "a\rb,")
  (list, line) = each(
    ("station,time,\"{cell}\"\nA,2011-03-11,", 1),
    ("\n\"{cell}\",station,time", 2),
    ("station,time\n\"A{cell}\",2011-03-11", 2),
    ("station,time,x,y\nA,2011-03-11,\"a\nb\",\nA,2011-03-11,\"a\nb\",\"{cell}\"", 4),
  )
  expect refusal(list).starts_with("{line}: a cell holds both a line break and a comma")
}
