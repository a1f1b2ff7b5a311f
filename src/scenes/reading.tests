// What's refused in a log or a list of jumps, and what's still read.
import server/scenarios { run_command, write_file }
import ../handwritten { entry, own_log, swapped }
import ../main { jump_section, lake, refused, with_a_and_b, with_tool }
import ../published { antenna, edition, receiver, tag }
import ../window

const since_2000 = "2000-01-01T12:00Z"

// `antennas` start at line 6.
fn small_edition(
  code: Str,
  pos: Str,
  antennas: [Text] = [antenna("a1", "OLD", since_2000)],
) -> Text {
  monument = tag("monumentDescription", "PILLAR") + tag("dateInstalled", since_2000)
  edition("2020-01-01", antennas + [receiver("r1", "RX", since_2000)], monument, pos, code)
}

test "a misspelled removal is refused, and isn't read as no removal" with scenarios {
  with_tool(() => {
    misspelled = entry(:antenna, "a1", "OLD", more: "<remved>2010-05-05</remved>")
    write_file("a.xml", own_log("A", antennas: [misspelled]))
    expect run_command("a.xml") == refused("a.xml:4: <remved> doesn't belong in <antenna>")
  })
}

test "a removal at an unknown time is refused, and isn't read as no removal" with scenarios {
  with_a_and_b("station,time\nA,2010-05-05\n", () => {
    unknown = `<geo:dateRemoved indeterminatePosition="unknown"/>`
    removed = antenna("a1", "OLD", since_2000).replace(tag("dateRemoved", ""), unknown)
    write_file("a.xml", small_edition("A", "36.0 140.0", [removed]))
    expect run_command("a.xml --jumps jumps.csv")
      == refused("a.xml:6: <dateRemoved> has an indeterminatePosition, so its time isn't known")
  })
}

test "an installation that's marked now is refused, unlike a removal" with scenarios {
  with_tool(() => {
    now = `<geo:dateInstalled indeterminatePosition="now"/>`
    installed = antenna("a1", "OLD", "").replace(tag("dateInstalled", ""), now)
    write_file("a.xml", small_edition("A", "", [installed]))
    expect run_command("a.xml")
      == refused("a.xml:6: <dateInstalled> has an indeterminatePosition, so its time isn't known")
  })
}

test "midnight is a day only as it's written, and an unknown monument is a gap" with scenarios {
  with_tool(() => {
    entries = [
      antenna("a1", "OLD", "2010-05-05T00:00+09:00"),
      receiver("r1", "RX", "2010-05-04T15:00Z"),
    ]
    monument =
      tag("monumentDescription", "PILLAR") + `<geo:dateInstalled indeterminatePosition="unknown"/>`
    write_file("a.xml", edition("2020-01-01", entries, monument, station: "A"))
    expect run_command("a.xml").stdout == """
      Timeline of A
        2010-05-04T15:00:00Z to 2010-05-05T15:00:00Z
          antenna   uncertain  OLD [a1]
          receiver  known      RX [r1]
          mount     gap
        2010-05-05T15:00:00Z onward
          antenna   known      OLD [a1]
          receiver  known      RX [r1]
          mount     gap

      Contradictions: 0

      """
  })
}

test "an antenna that's only a link is refused, and isn't skipped" with scenarios {
  with_a_and_b("station,time\nA,2010-05-05\n", () => {
    link = `<geo:gnssAntenna xmlns:xlink="http://www.w3.org/1999/xlink" xlink:href="#a2"/>`
    write_file("a.xml", small_edition("A", "36.0 140.0", [antenna("a1", "OLD", since_2000), link]))
    expect run_command("a.xml --jumps jumps.csv")
      == refused("a.xml:7: <gnssAntenna> needs <GnssAntenna>, since its href isn't followed")
  })
}

test "a range of hours in a log is refused, and isn't read as an offset" with scenarios {
  with_a_and_b("station,time\nA,2010-05-05\n", () => {
    write_file("a.xml", own_log("A", "36.0", swapped("2010-05-05T14:30-15:30")))
    expect run_command("a.xml --jumps jumps.csv")
      == refused("a.xml:4: {window.not_a_time("2010-05-05T14:30-15:30")}")
  })
}

test "a placeholder position leaves a station at an unknown distance" with scenarios {
  with_a_and_b("station,time\nA,2010-05-05\nB,2010-05-05\n", () => {
    write_file("b.xml", small_edition("B", "0 0 0"))
    write_file("c.xml", small_edition("C", "36.2 140.0"))
    write_file(
      "c-ours.xml",
      `<stationLog station="C" utcOffset="Z"><position latitude="0.0" longitude="-0.0"/></stationLog>`,
    )
    logs = "a.xml b.xml c.xml c-ours.xml"
    expect jump_section(logs) == """
      Jumps: 2
        A 2010-05-05: possible_maintenance
          antenna removed 2010-05-05+09:00: OLD [a1]
          antenna installed 2010-05-05+09:00: NEW [a2]
          jumped at an unknown distance: B
          neighbors stayed still: C
        B 2010-05-05: unexplained
          jumped at an unknown distance: A
          no neighbor is known to have been running

      """
    expect run_command(logs).stdout.ends_with("\nContradictions: 0\n")
  })
}

test "a bad list of jumps stops the run" with scenarios {
  with_tool(() => {
    write_file("x.csv", "station,time\n,2003-06-12\n")
    expect run_command("hill.xml --jumps x.csv") == refused("x.csv:2: the station is missing")
    expect run_command("hill.xml --jumps y.csv") == refused("y.csv: no such file or folder")
  })
}

test "columns may share a name, unless they're read" with scenarios {
  with_tool(() => {
    write_file("a.xml", own_log("A"))
    header = "station,time,east_mm,sigma,north_mm,sigma,up_mm,sigma"
    write_file("jumps.csv", "{header}\nA,2012-08-20,1.2,0.2,-0.8,0.3,6.5,0.9\n")
    expect jump_section("a.xml") == """
      Jumps: 1
        A 2012-08-20 (east 1.2 mm, north -0.8 mm, up 6.5 mm): unexplained
          no neighbor is known to have been running

      """

    write_file("jumps.csv", "station,time,up_mm,Up_mm\nA,2012-08-20,6.5,0.9\n")
    expect run_command("a.xml --jumps jumps.csv")
      == refused("jumps.csv:1: two columns have the same name")
  })
}

test "a list is refused if its ditto marks would swallow a row" with scenarios {
  list = """
    station,time,note
    A,2008-02-01,checked by eye
    A,2010-05-05,"
    B,2010-05-05,"

    """
  with_a_and_b(list, () => {
    expect run_command("a.xml b.xml --jumps jumps.csv") == refused(
      "jumps.csv:3: a cell holds both a line break and a comma, so a quote may have swallowed a row"
    )
  })
}

test "a range of days in a list is refused, and isn't read as an offset" with scenarios {
  with_a_and_b("station,time\nA,2010-05-05\nA,2012-05-05-07\n", () => {
    expect run_command("a.xml --jumps jumps.csv")
      == refused("jumps.csv:3: {window.not_a_time("2012-05-05-07")}")
  })
}

test "a code with a full-width space after it is one station in a log and a list" with scenarios {
  with_tool(() => {
    write_file("x.xml", lake.replace("LAKE", "LAKE\u{3000}"))
    write_file("x.csv", "station,time\nLAKE\u{3000},2003-06-12\nHILL,2003-06-12\n")
    lines = run_command("hill.xml x.xml --jumps x.csv").stdout.lines()
    expect lines.has("  LAKE 2003-06-12: shared") and lines.has("  HILL 2003-06-12: shared")
  })
}

test "what's only close to a refusal or a placeholder is still read" with scenarios {
  list = """
    station,time,note
    A,2010-05-05T12:00+09,"clear, large"
    B,2010-05-05T12:00+0900,"seen twice
    by eye"
    A,2012-05-05+14:00,{`""""`}
    B,2014-05-05T09:00-12:00,
    """
  with_a_and_b(list, () => {
    now = `<geo:dateRemoved indeterminatePosition="now"/>`
    write_file("a.xml", own_log("A", "0", swapped("2010-05-05")))
    write_file("b.xml", small_edition("B", "0 140.1", [
      antenna("a1", "OLD", since_2000).replace(tag("dateRemoved", ""), now),
      "<geo:gnssAntenna/>",
      "<geo:gnssReceiver xlink:href='#r0'>{tag("dateDeleted", "2005-01-01")}</geo:gnssReceiver>",
    ]))
    expect jump_section("a.xml b.xml") == """
      Jumps: 4
        A 2010-05-05T12:00+09: shared
          antenna removed 2010-05-05+09:00: OLD [a1]
          antenna installed 2010-05-05+09:00: NEW [a2]
          neighbor jumped: B 2010-05-05T12:00+0900
        B 2010-05-05T12:00+0900: shared
          neighbor jumped: A 2010-05-05T12:00+09
        A 2012-05-05+14:00: unexplained
          neighbors stayed still: B
        B 2014-05-05T09:00-12:00: unexplained
          neighbors stayed still: A

      """
  })
}

test "a spreadsheet's list is read, with its two-line heading and its stray spaces" with scenarios {
  rows = [
    "\u{feff}Time,\"sigma\n(mm)\",STATION\u{3000}, Up_mm",
    "\u{3000}2012-05-05\u{3000},0.4,a\u{3000}, 4.5\t",
    "",
    "2012-05-05 09:30+09,0.3, b ,",
  ]
  with_a_and_b(rows.join("\r\n") + "\r\n", () => {
    write_file("a.xml", own_log("A"))
    expect jump_section("a.xml b.xml") == """
      Jumps: 2
        A 2012-05-05 (up 4.5 mm): shared
          neighbor jumped: B 2012-05-05 09:30+09
        B 2012-05-05 09:30+09: shared
          neighbor jumped: A 2012-05-05 (up 4.5 mm)

      """
  })
}
