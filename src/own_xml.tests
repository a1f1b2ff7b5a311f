import ./log_file
import ./refusals { damaged, edited, why_refused }
import ./samples { on }
import ./xml { Malformed }

const sample = """
  <stationLog station="tskb" utcOffset="+09:00">
    <position latitude="36.1" longitude="140.09"/>
    <mounts>
      <mount id="1"><model>pillar</model><installed>2001-04-01T10:00:00</installed><removed/></mount>
    </mounts>
    <corrections>
      <correction issued="2012-01-05">
        <note>From the field book.</note>
        <antenna id="1">
          <model>TRM29659.00</model><serial>0220</serial><radome>GSI</radome>
          <installed>2001-04-01</installed><removed>2010-06-02T03:00:00Z</removed>
        </antenna>
        <receiver id="2"><withdrawn/></receiver>
      </correction>
    </corrections>
  </stationLog>
  """

test "a log's entries and corrections are read in its own time zone" {
  log = log_file.parse("a.xml", sample)
  expect log.station == "TSKB" and log.offset == 540
  expect log.position == Position { latitude: 36.1, longitude: 140.09 }

  [mount, antenna, receiver] = log.statements else panic("there are three")
  expect mount == Statement {
    key: EntryKey { kind: :mount, id: "1" },
    source: Source { file: "a.xml", line: 4 },
    issued: none,
    installation: Installation {
      equipment: Equipment { model: "pillar" },
      installed: on("2001-04-01T01:00:00"),
    },
  }

  expect antenna.issued == on("2012-01-05+09:00")
  expect antenna.installation == Installation {
    equipment: Equipment { model: "TRM29659.00", serial: "0220", detail: "GSI" },
    installed: on("2001-04-01+09:00"),
    removed: on("2010-06-02T03:00:00"),
  }

  expect receiver.key == EntryKey { kind: :receiver, id: "2" } and receiver.installation is none
}

test "0, 0 is no position, but a single zero is one" {
  expect log_file.parse("a.xml", sample.replace("36.1", "0").replace("140.09", "0")).position
    is none
  expect log_file.parse("a.xml", sample.replace("36.1", "0")).position
    == Position { latitude: 0.0, longitude: 140.09 }
  expect log_file.parse("a.xml", sample.replace("140.09", "0")).position
    == Position { latitude: 36.1, longitude: 0.0 }
}

// Returns why the sample is refused once `part` is replaced.
fn refusal(part: Str, replacement: Str) -> Text {
  why_refused(() => log_file.parse("a.xml", edited(sample, part, replacement)))
}

test refusal {
  "stationLog", "siteLog"                        => "1: expected <stationLog> or <GeodesyML>, not <siteLog>"
  "tskb", " "                                    => "1: <stationLog> needs the attribute station"
  ` utcOffset="+09:00"`, ""                      => "1: <stationLog> needs the attribute utcOffset"
  "+09:00", "JST"                                => "1: utcOffset must be Z, or an offset such as +09:00"
  "36.1", "140"                                  => "2: latitude must be from -90 to 90"
  "140.09", "181"                                => "2: longitude must be from -180 to 180"
  "36.1", "36N"                                  => "2: latitude must be in decimal degrees"
  "<removed/>", "<remved/>"                      => "4: <remved> doesn't belong in <mount>"
  "<removed/>", "<removed/><removed/>"           => "4: <mount> has more than one <removed>"
  "<removed/>", `<removed on="2002-01-01"/>`     => "4: <removed> can only hold text"
  "<removed/>", "2002-01-01"                     => "4: <mount> can't hold text"
  "<removed/>", "<withdrawn/>"                   => "4: <withdrawn> doesn't belong in <mount>"
  "<mount ", `<mount removed="2002-01-01" `      => "4: <mount> can't have the attribute removed"
  "pillar", ""                                   => "4: <mount> needs <model>"
  "2001-04-01T10:00:00", ""                      => "4: <mount> needs <installed>"
  "<removed/>", "<note><a><b/></a></note>"       => "4: <b> is nested too deeply"
  "mounts", "antennas"                           => "4: <mount> doesn't belong in <antennas>"
  "<withdrawn/>", "<withdrawn>false</withdrawn>" => "13: <withdrawn> can't hold text"
  "<withdrawn/>", "<withdrawn/><model>A</model>" => "13: <model> doesn't belong in <receiver>"
  "<corrections>", `<corrections><correction issued="2012-01-01"/>` => "6: <correction> has no entry to correct"
  "2012-01-05", "2012-02-30"                     => "7: expected a date or a time, such as 2011-03-11 or 2011-03-11T14:46:18, not '2012-02-30'"
}

test "a removal isn't skipped for being in a prefixed attribute or a mistyped tag" {
  expect refusal("<removed/>", `<removed xmlns:g="urn:g" g:on="2002-01-01"/>`)
    == "4: <removed> can only hold text"
  expect refusal("<mount ", `<mount xmlns:g="urn:g" g:removed="2002-01-01" `)
    == "4: <mount> can't have the attribute urn:g:removed"
  expect refusal("<removed/>", "<!removed 2002-01-01>") == "4: expected a comment or CDATA after <!"
}

test "a log's offset is from -12:00 to +14:00, and a range isn't a time" {
  expect refusal("+09:00", each("-12:00", "+14:00", "-07", "+0900")) == "accepted"
  expect refusal("+09:00", each("-12:01", "+14:01", "-13", "+1500"))
    == "1: utcOffset must be Z, or an offset such as +09:00"

  (part, line) = each(("2001-04-01T10:00:00", 4), ("2012-01-05", 7), ("2010-06-02T03:00:00Z", 11))
  range = each("2010-05-05T14:30-15:30", "2010-05-05-07")
  expect refusal(part, range) == "{line}: {window.not_a_time(range)}"
}

test "a position that isn't a number is refused" {
  expect refusal("36.1", each("NaN", "nan", "inf", "1e999")).starts_with("2: latitude must be")
}

test "a damaged log is read or refused at one of its lines" (position: u16, byte: u8?) {
  log = log_file.parse("a.xml", damaged(sample, position, byte)) catch e {
    expect 1 <= e.line <= 17
    return
  }

  expect log.statements.size == 3
}

test "whatever doesn't belong in a log is refused, in every tag and after it" {
  name = each("", "g:", "undeclared:") + each("stray", "id", "removed")
  (inside, after) =
    each((" {name}='2002-01-01'", ""), ("", "<{name}>?</{name}>"), ("", "<!{name} 2002-01-01>"))
  declared = sample.replace("<stationLog ", "<stationLog xmlns:g='urn:g' ")
  expect log_file.parse("a.xml", declared).statements.size == 3

  for at, byte in declared.bytes {
    if byte != '>' { continue }
    end = if declared[at - 1] == '/' { at - 1 } else { at }
    document = "{declared[..end]}{inside}{declared[end..at + 1]}{after}{declared[at + 1..]}"
    expect log_file.parse("a.xml", document) fails Malformed { .. }
  }
}
