import ./log_file
import ./refusals { damaged, edited, why_refused }
import ./samples { on }

const sample = """
  <geo:GeodesyML xmlns:geo="urn:geo" xmlns:gml="urn:gml"><geo:Site/>
    <geo:siteLog gml:id="log">
      <formInformation><FormInformation><datePrepared>2011-04-01</datePrepared></FormInformation></formInformation>
      <gnssAntenna>
        <GnssAntenna gml:id="a1"><notes>one</notes><notes>two</notes>
          <igsModelCode codeListValue="OTHER">TRM1</igsModelCode><antennaRadomeType codeListValue="GSI"/>
          <manufacturerSerialNumber>0220</manufacturerSerialNumber><firmwareVersion>9</firmwareVersion>
          <dateInstalled>2001-04-02T10:00</dateInstalled><dateRemoved>2003-06-12T00:00:00Z</dateRemoved>
        </GnssAntenna><dateDeleted/></gnssAntenna>
      <siteIdentification>
        <SiteIdentification><fourCharacterID> hill </fourCharacterID>
          <monumentDescription>PILLAR</monumentDescription><heightOfTheMonument>5.0</heightOfTheMonument>
          <dateInstalled>2001-04-01</dateInstalled></SiteIdentification></siteIdentification>
      <gnssReceiver><GnssReceiver gml:id="r1"><igsModelCode>RX</igsModelCode><manufacturerSerialNumber/>
        <firmwareVersion>1.24</firmwareVersion><dateInstalled>2001-04-03</dateInstalled><dateRemoved/>
      </GnssReceiver></gnssReceiver>
      <gnssReceiver><GnssReceiver/><dateDeleted>2008-01-10</dateDeleted></gnssReceiver>
      <siteLocation><SiteLocation><approximatePositionITRF><geodeticPosition><gml:Point>
        <gml:pos>36.1 140.09 67.3</gml:pos>
      </gml:Point></geodeticPosition></approximatePositionITRF></SiteLocation></siteLocation>
    </geo:siteLog>
  </geo:GeodesyML>
  """

fn read_with(part: Str, replacement: Str) -> StationLog {
  log_file.parse("a.xml", edited(sample, part, replacement))
}

test "an edition's entries are read as originals, in the order of the file" {
  log = log_file.parse("a.xml", sample)
  expect log.station == "HILL" and log.offset == 0 and log.prepared == on("2011-04-01")
  expect log.position == Position { latitude: 36.1, longitude: 140.09 }
  expect log.statements.map(each => "{each.key.kind} {each.key.id} {each.source}")
    == ["antenna a1 a.xml:5", "mount monument a.xml:11", "receiver r1 a.xml:14"]
  expect log.statements.all(each => each.issued is none)
  expect log.statements.filter_map(each => each.installation) == [
    Installation {
      equipment: Equipment { model: "TRM1", serial: "0220", detail: "GSI" },
      installed: on("2001-04-02T10:00:00"),
      removed: on("2003-06-12"),
    },
    Installation {
      equipment: Equipment { model: "PILLAR", detail: "5.0" },
      installed: on("2001-04-01"),
    },
    Installation {
      equipment: Equipment { model: "RX", detail: "1.24" },
      installed: on("2001-04-03"),
    },
  ]
}

test "prefixes are ignored, even on attributes" {
  (part, replacement) =
    each(("gml:", ""), ("gml:", "undeclared:"), ("geo:", ""), ("codeList", "gml:codeList"))
  expect read_with(part, replacement) == log_file.parse("a.xml", sample)
}

test "there's no mount without its model or its date" {
  expect read_with(each("PILLAR", "2001-04-01"), "").statements.map(each => each.key.id)
    == ["a1", "r1"]
}

test "the position and its height may be missing" {
  expect read_with("36.1 140.09 67.3", "\n-36.1\t140").position
    == Position { latitude: -36.1, longitude: 140.0 }
  expect read_with("36.1 140.09 67.3", "").position is none
  expect read_with(each("siteLocation", "geodeticPosition", "gml:pos"), "other").position is none
}

test "0, 0 is no position, but a single zero is one, and the height is still checked" {
  expect read_with("36.1 140.09", "0 -0.0").position is none
  (latitude, longitude) = each((0.0, 140.0), (51.5, 0.0), (0.0, 0.000001))
  expect read_with("36.1 140.09", "{latitude} {longitude}").position
    == Position { latitude, longitude }
  expect refusal("36.1 140.09 67.3", "0 0 m").starts_with("19: <pos> must be a latitude")
}

test "a time that's written as midnight is that whole day, at its own offset" {
  clock = each("", "T00:00", "T00:00:00", "T00:00:00.000", "t00:00:00", " 00:00")
  offset = each("", "Z", "+09:00", "-03:30")
  expect window_in("2003-06-12{clock}{offset}") == on("2003-06-12{offset}")
}

test "any other time is an instant, even one that comes to midnight" {
  text = each(
    "2003-06-12T00:01",
    "2003-06-12T10:00Z",
    "2003-06-12T00:00:01Z",
    "2003-06-12T00:00:00.0000001Z",
    "2003-06-12T09:00+09:00",
    "2016-12-31T23:59:60Z",
  )
  expect window_in(text) == Window.at(on(text).first)
}

// Returns why the sample is refused once `part` is replaced.
fn refusal(part: Str, replacement: Str) -> Text { why_refused(() => read_with(part, replacement)) }

test refusal {
  "geo:siteLog", "geo:other"    => "1: <GeodesyML> needs <siteLog>"
  "<geo:Site/>", "<siteLog/>"   => "2: <GeodesyML> has more than one <siteLog>"
  "formInformation", "other"    => "2: <siteLog> needs <formInformation>"
  "2011-04-01", ""              => "3: <FormInformation> needs <datePrepared>"
  "SiteIdentification", "Other" => "10: <siteIdentification> needs <SiteIdentification>"
  "hill", ""                    => "11: <SiteIdentification> needs <fourCharacterID>"
  "a1", " "                     => "5: <GnssAntenna> needs the attribute gml:id"
  `gml:id="r1"`, ""             => "14: <GnssReceiver> needs the attribute gml:id"
  `"a1"`, `"a1" id="a2"`        => "5: the attribute id is repeated"
  "RX", ""                      => "14: <GnssReceiver> needs <igsModelCode>"
  "2001-04-02T10:00", ""        => "5: <GnssAntenna> needs <dateInstalled>"
  "2008-01-10", ""              => "17: <GnssReceiver> needs the attribute gml:id"
}

test "a bad time is refused at its own line" {
  (part, line) = each(("2011-04-01", 3), ("2003-06-12T00:00:00Z", 8), ("2001-04-01", 13))
  bad = each(
    "2001-04-31",
    "2001-04-31T00:00Z",
    "2001-04-01T24:00Z",
    "unknown",
    "2001-04-01-03",
    "2001-04-01T00:00-15:30",
  )
  expect refusal(part, bad) == "{line}: {window.not_a_time(bad)}"
  expect refusal(part, "<when>2001-04-01</when>") == "{line}: {window.not_a_time("")}"
}

// Each date that's read, with its line in the sample.
table Dated | element: Str    | written: Str           | line: Int {
  prepared  | "datePrepared"  | "2011-04-01"           | 3
  installed | "dateInstalled" | "2001-04-02T10:00"     | 8
  removed   | "dateRemoved"   | "2003-06-12T00:00:00Z" | 8
  monument  | "dateInstalled" | "2001-04-01"           | 13
  receiver  | "dateInstalled" | "2001-04-03"           | 15
}

test "an indeterminate date is refused, apart from an empty removal now or monument's date" {
  date = each(Dated.all)
  position = each("unknown", "before", "after", "now", "NOW")
  mark = "{each("", "gml:")}indeterminatePosition='{position}'"
  rest = each(">", "> ", ">{date.written}", " codeListValue='{date.written}'>")
  part = "<{date.element}>{date.written}"
  marked = "<{date.element} {mark}{rest}"

  if rest.trim() == ">" and (date is :monument or (date is :removed and position == "now")) {
    expect read_with(part, marked) == read_with(part, "<{date.element}>")
  } else {
    expect refusal(part, marked)
      == "{date.line}: <{date.element}> has an indeterminatePosition, so its time isn't known"
  }
}

test "a monument's indeterminate date is refused even with no model" {
  marked = sample
    .replace("PILLAR", "")
    .replace("<dateInstalled>2001-04-01", "<dateInstalled indeterminatePosition='after'>2001-04-01")
  expect log_file.parse("a.xml", marked) fails xml.Malformed { line: 13, .. }
}

test "an indeterminatePosition is ignored if it's empty, or on a date that isn't read" {
  mark = "indeterminatePosition='unknown'"
  (part, replacement) = each(
    ("<dateRemoved/>", "<dateRemoved indeterminatePosition=' '/>"),
    ("<GnssReceiver/>", "<GnssReceiver><dateRemoved {mark}/></GnssReceiver>"),
    ("<dateDeleted>", "<dateDeleted {mark}>"),
    ("<dateDeleted/>", "<dateDeleted {mark}/><dateInserted {mark}/>"),
    ("</SiteIdentification>", "<dateRemoved {mark}/></SiteIdentification>"),
  )
  expect read_with(part, replacement) == log_file.parse("a.xml", sample)
}

test "a link is refused just if it stands in for an entry that isn't deleted" {
  (outer, inner, other) = each(
    ("gnssAntenna", "GnssAntenna", "GnssReceiver"),
    ("gnssReceiver", "GnssReceiver", "GnssAntenna"),
  )
  link = each("href='#2'", "xlink:href='#2'", "xmlns:x='urn:x' x:href='other.xml#2'")
  fields = "<igsModelCode>M</igsModelCode><dateInstalled>2005-01-01</dateInstalled>"
  (content, is_refused) = each(
    ("", true),
    ("<dateInserted>2005-01-01</dateInserted><dateDeleted/>", true),
    ("<{other} gml:id='2'>{fields}</{other}>", true),
    ("<{inner} gml:id='2'>{fields}</{inner}>", false),
    ("<dateDeleted>2008-01-10</dateDeleted>", false),
  )
  end = "</geo:siteLog>"
  plain = read_with(end, "<{outer}>{content}</{outer}>{end}")
  linked = "<{outer} {link}>{content}</{outer}>{end}"

  if is_refused {
    expect plain == log_file.parse("a.xml", sample)
    expect refusal(end, linked) == "21: <{outer}> needs <{inner}>, since its href isn't followed"
  } else {
    expect read_with(end, linked) == plain
  }
}

test "a bad position is refused" {
  bad = each("36.1", "36 140 1 2", "140 36", "36 181", "36N 140E", "NaN 140", "36 140 m", "<a/>")
  expect refusal("36.1 140.09 67.3", bad).starts_with("19: <pos> must be a latitude")
}

test "whatever is read once is refused if it's repeated" {
  names = """
    formInformation FormInformation datePrepared siteIdentification SiteIdentification fourCharacterID
    monumentDescription heightOfTheMonument siteLocation SiteLocation approximatePositionITRF
    geodeticPosition gml:Point gml:pos igsModelCode manufacturerSerialNumber firmwareVersion
    dateInstalled dateRemoved dateDeleted
    """
  for name in names.words() {
    expect refusal("</{name}>", "</{name}><{name}/>").ends_with("one <{name.trim_prefix("gml:")}>")
  }
}

test "elements may be nested 100 deep, and no more" {
  expect refusal("<geo:Site/>", "<a>".repeat(99) + "</a>".repeat(99)) == "accepted"
  expect refusal("<geo:Site/>", "<a>".repeat(100) + "</a>".repeat(100))
    == "1: <a> is nested too deeply"
}

test "a damaged edition is read or refused at one of its lines" (position: u16, byte: u8?) {
  log = log_file.parse("a.xml", damaged(sample, position, byte)) catch e {
    expect 1 <= e.line <= 23
    return
  }

  expect log.prepared is not none and log.statements.size == 3
}
