// These tests run the real main, with the real Go parser, on a simulated machine.
import json
import time
import server/scenarios { CommandResult, run_command, start_command, write_file }
import ./handwritten { correction, entry, own_log, swapped }
import ./published { antenna, edition, receiver, tag }
import ./samples { on }
import ./drawn/text_model { jump_text }
import ./drawn/world { When }
import ./window

const hill: [u8] = embed "../examples/hill.xml"
const lake: [u8] = embed "../examples/lake.xml"
const jumps: [u8] = embed "../examples/jumps.csv"
const published_hill: [u8] = embed "../examples/published/hill.xml"

pub fn with_tool(scene: fn()) {
  scenarios.run(main, autostart: false, () => {
    write_file("hill.xml", hill)
    write_file("lake.xml", lake)
    write_file("jumps.csv", jumps)
    scene()
  })
}

// A swapped its antenna on 2010-05-05, and B is 11 km away.
fn with_a_and_b(list: Str, scene: fn()) {
  with_tool(() => {
    write_file("a.xml", own_log("A", "36.0", swapped("2010-05-05")))
    write_file("b.xml", own_log("B", "36.1"))
    write_file("jumps.csv", list)
    scene()
  })
}

// Returns what jumps.csv and the options add to the report on the logs alone.
fn jump_section(logs: Str, options: Str = "") -> Text {
  run = run_command("{logs} --jumps jumps.csv {options}")
  expect run.exit_code == 0 and run.stderr == ""
  run.stdout.strip_prefix(run_command(logs).stdout + "\n") else panic("the timelines are the same")
}

fn refused(message: Str) -> CommandResult {
  CommandResult { exit_code: 2, stderr: "station-history: {message}\n" }
}

test "the order of the logs doesn't change the report, and nor does a repeat" with scenarios {
  with_tool(() => {
    expect run_command("hill.xml lake.xml").exit_code == 0
    expect run_command("hill.xml lake.xml") == run_command("lake.xml hill.xml lake.xml")
  })
}

test "each kind of contradiction is shown with its evidence" with scenarios {
  with_tool(() => {
    write_file(
      "x.xml",
      """
        <stationLog station="lake" utcOffset="+09:00">
          <position latitude="35.5" longitude="140.33"/>
          <corrections><correction issued="2013-01-01">
            <antenna id="a1"><withdrawn/></antenna>
            <antenna id="a1"><model>A</model><installed>2002-02-02</installed><removed>2002-02-01</removed></antenna>
            <mount id="m9"><withdrawn/></mount>
          </correction></corrections>
        </stationLog>
        """,
    )
    (_, listed) = run_command("lake.xml x.xml").stdout.cut_text("\n\n")
    expect listed == """
      Contradictions: 4
        LAKE: antenna a1 has versions that disagree, and none is the latest
          x.xml:4: withdrawn (correction of 2013-01-01+09:00)
          x.xml:5: A, installed 2002-02-02+09:00, removed 2002-02-01+09:00 (correction of 2013-01-01+09:00)
        LAKE: mount m9 is corrected, but no log has the original
          x.xml:6: withdrawn (correction of 2013-01-01+09:00)
        LAKE: antenna a1 isn't removed after it's installed
          x.xml:5: A, installed 2002-02-02+09:00, removed 2002-02-01+09:00
        LAKE: the logs give different positions
          lake.xml:2: latitude 36.05, longitude 140.33
          x.xml:1: latitude 35.5, longitude 140.33

      """
  })
}

test "a one-day stay is a contradiction if two others fill that day between them" with scenarios {
  with_tool(() => {
    write_file(
      "x.xml",
      """
        <stationLog station="X" utcOffset="Z"><antennas>
          <antenna id="a"><model>A</model><installed>2001-01-01</installed><removed>2005-06-01T12:00:00</removed></antenna>
          <antenna id="b"><model>B</model><installed>2005-06-01T12:00:00</installed></antenna>
          <antenna id="c"><model>C</model><installed>2005-06-01</installed><removed>2005-06-01</removed></antenna>
          <antenna id="d"><model>D</model><installed>2000-01-01</installed><removed>2001-01-01</removed></antenna>
        </antennas></stationLog>
        """,
    )
    (timeline, listed) = run_command("x.xml").stdout.cut_text("\n\n")
    expect listed == """
      Contradictions: 1
        X: antenna c is left no time by the other entries
          x.xml:4: C, installed 2005-06-01Z, removed 2005-06-01Z
          x.xml:2: A, installed 2001-01-01Z, removed 2005-06-01T12:00:00Z
          x.xml:3: B, installed 2005-06-01T12:00:00Z, not removed

      """
    expect timeline.count("conflict   C [c]") == 2 and timeline.count("conflict") == 4
  })
}

test "a removal that's dated after a correction is shown beside it" with scenarios {
  with_tool(() => {
    original =
      entry(:antenna, "a1", "TRM1", removed: "2012-08-20T10:00:00", more: "<serial>0202</serial>")
    corrected = entry(:antenna, "a1", "TRM1", more: "<serial>0220</serial>")
    write_file("a.xml", own_log("A", antennas: [original], corrections: [
      correction("2004-01-15", corrected),
    ]))
    write_file("jumps.csv", "station,time\nA,2012-08-20\n")
    expect run_command("a.xml --jumps jumps.csv").stdout == """
      Timeline of A
        2000-01-01T12:00:00+09:00 to 2012-08-20T10:00:00+09:00
          antenna   conflict   TRM1, serial 0202 [a1]
          antenna   conflict   TRM1, serial 0220 [a1, corrected]
          receiver  known      RX [r1]
          mount     known      PILLAR [m1]
        2012-08-20T10:00:00+09:00 onward
          antenna   conflict   TRM1, serial 0220 [a1, corrected]
          receiver  known      RX [r1]
          mount     known      PILLAR [m1]

      Contradictions: 1
        A: antenna a1 has versions that disagree, and none is the latest
          a.xml:4: TRM1, serial 0202, installed 2000-01-01T12:00:00+09:00, removed 2012-08-20T10:00:00+09:00
          a.xml:9: TRM1, serial 0220, installed 2000-01-01T12:00:00+09:00, not removed (correction of 2004-01-15+09:00)

      Jumps: 1
        A 2012-08-20: possible_maintenance
          antenna removed 2012-08-20T10:00:00+09:00, in a contradicted record: TRM1, serial 0202 [a1]
          no neighbor is known to have been running

      """
  })
}

test "a correction that has been replaced doesn't replace the original" with scenarios {
  with_tool(() => {
    corrections = [
      correction("2004-01-15", entry(:antenna, "a1", "TRM2", removed: "2003-05-01")),
      correction("2012-08-20", entry(:antenna, "a1", "TRM3")),
    ]
    original = entry(:antenna, "a1", "TRM1", removed: "2012-08-20T10:00:00")
    write_file("a.xml", own_log("A", antennas: [original], corrections: corrections))
    expect run_command("a.xml").stdout == """
      Timeline of A
        2000-01-01T12:00:00+09:00 to 2012-08-20T10:00:00+09:00
          antenna   conflict   TRM1 [a1]
          antenna   conflict   TRM3 [a1, corrected]
          receiver  known      RX [r1]
          mount     known      PILLAR [m1]
        2012-08-20T10:00:00+09:00 onward
          antenna   conflict   TRM3 [a1, corrected]
          receiver  known      RX [r1]
          mount     known      PILLAR [m1]

      Contradictions: 1
        A: antenna a1 has versions that disagree, and none is the latest
          a.xml:4: TRM1, installed 2000-01-01T12:00:00+09:00, removed 2012-08-20T10:00:00+09:00
          a.xml:10: TRM3, installed 2000-01-01T12:00:00+09:00, not removed (correction of 2012-08-20+09:00)

      """
  })
}

test "a removal is replaced by a later correction, another removal or a withdrawal" with scenarios {
  with_tool(() => {
    corrected = entry(:antenna, "a1", "TRM1", more: "<serial>0220</serial>")
    log = own_log(
      "A",
      antennas: [
        entry(:antenna, "a1", "TRM1", removed: "2012-08-20", more: "<serial>0202</serial>"),
      ],
      receivers: [entry(:receiver, "r1", "RX", removed: "2030-05-01T10:00:00")],
      mounts: [entry(:mount, "m0", "tripod", removed: "2012-08-20"), entry(:mount, "m1", "PILLAR")],
      corrections: [
        correction("2004-01-15", corrected),
        correction("2012-08-21", corrected),
        correction("2004-01-15", entry(:receiver, "r1", "RX", removed: "2003-05-01T10:00:00")),
        correction("2004-01-15", "<mount id='m0'><withdrawn/></mount>"),
      ],
    )
    write_file("a.xml", log)
    expect run_command("a.xml").stdout == """
      Timeline of A
        2000-01-01T12:00:00+09:00 to 2003-05-01T10:00:00+09:00
          antenna   known      TRM1, serial 0220 [a1, corrected]
          receiver  known      RX [r1, corrected]
          mount     known      PILLAR [m1]
        2003-05-01T10:00:00+09:00 onward
          antenna   known      TRM1, serial 0220 [a1, corrected]
          receiver  gap
          mount     known      PILLAR [m1]

      Contradictions: 0

      """
  })
}

// Returns the label of each jump in the example.
fn labels_with(options: Str) -> Text {
  lines = jump_section("hill.xml lake.xml", options).lines()
  expect lines[0] == "Jumps: 5"
  headings = lines[1..].filter(line => not line.starts_with("    "))
  headings.filter_map(line => line.words().last()).join(" ")
}

test "the options set what's near in time and in space" with scenarios {
  with_tool(() => {
    expect labels_with("") == "maintenance unexplained shared shared possible_maintenance"
    expect labels_with("--within 0s")
      == "unexplained unexplained shared shared possible_maintenance"
    expect labels_with("--radius-km 10")
      == "possible_maintenance unexplained possible_maintenance unexplained possible_maintenance"
    expect run_command(
      "hill.xml {each("--within=-1h", "--radius-km 0", "--radius-km NaN")}"
    ).exit_code == 2
  })
}

test "a jump at a station with no log is reported, and casts doubt on maintenance" with scenarios {
  with_tool(() => {
    write_file("jumps.csv", "station,time\nhill,2003-06-12\nCAPE,2003-06-12\n")
    expect jump_section("hill.xml lake.xml") == """
      Jumps: 2
        HILL 2003-06-12: possible_maintenance
          antenna removed 2003-06-12+09:00: TRM23903.00, serial 0220 [a1, corrected]
          antenna installed 2003-06-12+09:00: TRM29659.00, serial 0417, radome GSI [a2]
          jumped at an unknown distance: CAPE
          neighbors stayed still: LAKE
        CAPE 2003-06-12: incomplete_log
          the station has no log
          jumped at an unknown distance: HILL
          no neighbor is known to have been running

      """
  })
}

// On 11 March 2011, A and nine stations with no log jump, N9 twice. Two more jump half a day away.
fn crowded_list() -> Text {
  codes = ["N9", "N8", "N7", "N6", "N5", "N4", "N3", "N2", "N1", "N9"]
  "station,time\nA,2011-03-11\nLATE,2011-03-12T12:00:00\n"
    + codes.map(code => "{code},2011-03-11\n").join("")
    + "EARLY,2011-03-10T12:00:00\n"
}

test "the text names ten stations at an unknown distance, and counts the rest" with scenarios {
  with_tool(() => {
    write_file("a.xml", own_log("A"))
    write_file("jumps.csv", crowded_list())
    lines = jump_section("a.xml").lines()
    expect lines.filter_map(line => line.strip_prefix("    jumped at an unknown distance: ")) == [
      "EARLY, N9, N8, N7, N6, N5, N4, N3, N2, N1 and 1 more",
      "A, N9, N8, N7, N6, N5, N4, N3, N2, N1",
      "EARLY, A, N8, N7, N6, N5, N4, N3, N2, N1 and 1 more",
      "EARLY, A, N9, N7, N6, N5, N4, N3, N2, N1 and 1 more",
      "EARLY, A, N9, N8, N6, N5, N4, N3, N2, N1 and 1 more",
      "EARLY, A, N9, N8, N7, N5, N4, N3, N2, N1 and 1 more",
      "EARLY, A, N9, N8, N7, N6, N4, N3, N2, N1 and 1 more",
      "EARLY, A, N9, N8, N7, N6, N5, N3, N2, N1 and 1 more",
      "EARLY, A, N9, N8, N7, N6, N5, N4, N2, N1 and 1 more",
      "EARLY, A, N9, N8, N7, N6, N5, N4, N3, N1 and 1 more",
      "EARLY, A, N9, N8, N7, N6, N5, N4, N3, N2 and 1 more",
      "EARLY, A, N8, N7, N6, N5, N4, N3, N2, N1 and 1 more",
      "A, N9, N8, N7, N6, N5, N4, N3, N2, N1",
    ]
  })
}

test "the JSON holds ten jumps at an unknown distance, and counts them all" with scenarios {
  with_tool(() => {
    write_file("a.xml", own_log("A"))
    write_file("jumps.csv", crowded_list() + "A,2015-01-01\n")
    output = run_command("a.xml --jumps jumps.csv --json").stdout
    labeled = json.parse(output).at("jumps").items().list()
    expect labeled[0].at("unplaced_jumps").items().map(each => each.at("station").text()).join(" ")
      == "EARLY N9 N8 N7 N6 N5 N4 N3 N2 N1"
    expect labeled.map(each => each.at("unplaced_jump_count").json()).join(" ")
      == "12 11 11 12 12 12 12 12 12 12 12 11 11 0"
    expect output.contains(`"unplaced_jumps":[],"unplaced_jump_count":0,"still_neighbors":[]`)
  })
}

test "--json gives the same findings, with times in UTC" with scenarios {
  with_tool(() => {
    report = json.parse(run_command("hill.xml lake.xml --jumps jumps.csv --json").stdout)
    swap_day = report.at("stations").item(0).at("periods").item(1)
    expect swap_day.at("start").text() == "2003-06-11T15:00:00Z"
    expect swap_day.at("end").text() == "2003-06-12T15:00:00Z"
    expect swap_day.at("antenna").at("status").text() == "uncertain"
    expect swap_day.at("antenna").at("records").item(1).at("radome").text() == "GSI"
    expect report.at("stations").item(1).at("contradictions").items().count() == 1

    labeled = report.at("jumps").items().list()
    expect labeled.map(each => each.at("label").text()).join(" ") == labels_with("")
    expect labeled[0].at("changes").item(0).at("latest").text() == "2003-06-12T14:59:59.999999Z"
    expect labeled[2].at("neighbor_jumps").item(0).at("up_mm").float() == -131.0
  })
}

test "the JSON has jumps only if a list is given, even an empty one" with scenarios {
  with_tool(() => {
    write_file("x.xml", `<stationLog station="A" utcOffset="Z"/>`)
    write_file("x.csv", "station,time\n")
    stations = `"stations":[{"station":"A","periods":[],"contradictions":[]}]`
    expect run_command("x.xml --json").stdout == "\{{stations}}\n"
    expect run_command("x.xml --json --jumps x.csv").stdout == "\{{stations},\"jumps\":[]}\n"
  })
}

test "a jump is shared with a neighbor's that's in another list" with scenarios {
  with_tool(() => {
    write_file("x.csv", "station,time\nLAKE,2003-06-12\n")
    write_file("y.csv", "time,station\n2003-06-12,HILL\n")
    lines = run_command("hill.xml lake.xml --jumps x.csv --jumps y.csv").stdout.lines()
    expect lines.has("  LAKE 2003-06-12: shared") and lines.has("  HILL 2003-06-12: shared")
  })
}

test "both reports have all of 101 jumps, in the order given" with scenarios {
  dates = List.filled_by(101, week => "{time.date(on("2010-01-01").first - week * 168h)}")
  with_tool(() => {
    write_file("a.xml", own_log("A"))
    write_file("jumps.csv", "station,time\n" + dates.map(date => "A,{date}\n").join(""))
    evidence = "    no neighbor is known to have been running\n"
    expect jump_section("a.xml")
      == "Jumps: 101\n" + dates.map(date => "  A {date}: unexplained\n{evidence}").join("")

    report = json.parse(run_command("a.xml --jumps jumps.csv --json").stdout)
    expect report.at("jumps").items().map(each => each.at("jump").at("time").text()) == dates
  })
}

test "a code with a full-width space after it is one station in a log and a list" with scenarios {
  with_tool(() => {
    write_file("x.xml", lake.replace("LAKE", "LAKE\u{3000}"))
    write_file("x.csv", "station,time\nLAKE\u{3000},2003-06-12\nHILL,2003-06-12\n")
    lines = run_command("hill.xml x.xml --jumps x.csv").stdout.lines()
    expect lines.has("  LAKE 2003-06-12: shared") and lines.has("  HILL 2003-06-12: shared")
  })
}

test "a bad list of jumps stops the run" with scenarios {
  with_tool(() => {
    write_file("x.csv", "station,time\n,2003-06-12\n")
    expect run_command("hill.xml --jumps x.csv") == refused("x.csv:2: the station is missing")
    expect run_command("hill.xml --jumps y.csv") == refused("y.csv: no such file or folder")
  })
}

test "columns may share a name, unless they're read" with scenarios {
  with_tool(() => {
    write_file("a.xml", own_log("A"))
    header = "station,time,east_mm,sigma,north_mm,sigma,up_mm,sigma"
    write_file("jumps.csv", "{header}\nA,2012-08-20,1.2,0.2,-0.8,0.3,6.5,0.9\n")
    expect jump_section("a.xml") == """
      Jumps: 1
        A 2012-08-20 (east 1.2 mm, north -0.8 mm, up 6.5 mm): unexplained
          no neighbor is known to have been running

      """

    write_file("jumps.csv", "station,time,up_mm,Up_mm\nA,2012-08-20,6.5,0.9\n")
    expect run_command("a.xml --jumps jumps.csv")
      == refused("jumps.csv:1: two columns have the same name")
  })
}

test "a log can't put a line of its own in the report" with scenarios {
  with_tool(() => {
    write_file("x.xml", `<stationLog station="A&#10;B" utcOffset="Z"/>`)
    expect run_command("x.xml").stdout
      == "Timeline of A\u{fffd}B\n  no equipment is recorded\n\nContradictions: 0\n"
  })
}

test "one bad log stops the run, with nothing printed" with scenarios {
  with_tool(() => {
    write_file("cut.xml", hill[..200])
    expect run_command("lake.xml cut.xml") == refused("cut.xml:6: unexpected EOF")
    expect run_command("lake.xml x.xml") == refused("x.xml: no such file or folder")
    expect run_command("").exit_code == 2
  })
}

test "a reader that goes away ends the tool with 141" with scenarios {
  with_tool(() => {
    process = start_command("hill.xml")
    process.close_output()
    expect process.wait_for_exit(1m) == 141
  })
}

// HILL's neighbor in the tests of GeodesyML.
const quiet_lake = own_log("LAKE", "36.05")

const quiet_lake_timeline = """
  Timeline of LAKE
    2000-01-01T12:00:00+09:00 onward
      antenna   known      OLD [a1]
      receiver  known      RX [r1]
      mount     known      PILLAR [m1]
  """

test "a log in GeodesyML is read as it's published, beside one of our own" with scenarios {
  with_tool(() => {
    write_file("hill.xml", published_hill)
    write_file("lake.xml", quiet_lake)
    write_file("jumps.csv", "station,time\nHILL,2003-06-12T18:30Z\nHILL,2007-10-02\n")
    expect run_command("hill.xml lake.xml --jumps jumps.csv --within 0h").stdout == """
      Timeline of HILL
        2001-04-02T10:00:00Z to 2003-06-12T00:00:00Z
          antenna   known      TRM23903.00, serial 0220 [a1]
          receiver  known      TRIMBLE 5700, firmware 1.24 [r1]
          mount     known      PILLAR, height 5.0 [monument]
        2003-06-12T00:00:00Z to 2003-06-13T00:00:00Z
          antenna   uncertain  TRM23903.00, serial 0220 [a1]
          antenna   uncertain  TRM29659.00, radome GSI [a2]
          receiver  known      TRIMBLE 5700, firmware 1.24 [r1]
          mount     known      PILLAR, height 5.0 [monument]
        2003-06-13T00:00:00Z onward
          antenna   known      TRM29659.00, radome GSI [a2]
          receiver  known      TRIMBLE 5700, firmware 1.24 [r1]
          mount     known      PILLAR, height 5.0 [monument]

      {quiet_lake_timeline}

      Contradictions: 0

      Jumps: 2
        HILL 2003-06-12T18:30Z: maintenance
          antenna removed 2003-06-12Z: TRM23903.00, serial 0220 [a1]
          antenna installed 2003-06-12Z: TRM29659.00, radome GSI [a2]
          neighbors stayed still: LAKE
        HILL 2007-10-02: unexplained
          neighbors stayed still: LAKE

      """
  })
}

test "a bad time stops the run, even in an edition that would be replaced" with scenarios {
  with_tool(() => {
    trimble = receiver("r1", "TRIMBLE 5700")
    write_file("new.xml", edition("2004-01-15", [trimble, antenna("a1", "TRM23903.00")]))
    write_file("old.xml", edition("2001-05-01", [
      trimble,
      antenna("a1", "TRM23903.00", removed: "2001-04-31"),
    ]))
    expect run_command("new.xml old.xml") == refused("old.xml:7: {window.not_a_time("2001-04-31")}")
  })
}

test "a new edition doesn't contradict the old one over a swap, or new ids" with scenarios {
  with_tool(() => {
    before = [receiver("r1", "TRIMBLE 5700"), antenna("a1", "TRM23903.00", "2001-04-02")]
    after = [
      receiver("x1", "TRIMBLE 5700"),
      antenna("x2", "TRM23903.00", removed: "2003-06-12T02:00:00Z"),
      antenna("x3", "TRM29659.00", "2003-06-12T02:00:00Z"),
    ]
    write_file("old.xml", edition("2001-04-03", before))
    write_file("new.xml", edition("2003-07-01", after, pos: "36.1001 140.09 67.3"))
    write_file("lake.xml", quiet_lake)
    write_file("jumps.csv", "station,time\nHILL,2003-06-12\n")
    logs = each("new.xml old.xml lake.xml", "old.xml lake.xml new.xml old.xml")
    expect run_command("{logs} --jumps jumps.csv").stdout == """
      Timeline of HILL
        2001-04-02T10:00:00Z to 2003-06-12T02:00:00Z
          antenna   known      TRM23903.00 [x2]
          receiver  known      TRIMBLE 5700 [x1]
          mount     known      PILLAR, height 5.0 [monument]
        2003-06-12T02:00:00Z onward
          antenna   known      TRM29659.00 [x3]
          receiver  known      TRIMBLE 5700 [x1]
          mount     known      PILLAR, height 5.0 [monument]

      {quiet_lake_timeline}

      Contradictions: 0

      Replaced editions: 1
        HILL old.xml, prepared 2001-04-03Z

      Jumps: 1
        HILL 2003-06-12: maintenance
          antenna removed 2003-06-12T02:00:00Z: TRM23903.00 [x2]
          antenna installed 2003-06-12T02:00:00Z: TRM29659.00 [x3]
          neighbors stayed still: LAKE

      """
  })
}

test "an edition that's dated midnight stands beside one from noon that day" with scenarios {
  with_tool(() => {
    for (file, prepared, serial) in [
      ("noon.xml", "2003-07-01T12:00:00Z", "0202"),
      ("midnight.xml", "2003-07-01T00:00:00Z", "0220"),
      ("first.xml", "2001-05-01", ""),
    ] {
      numbered = antenna("a1", "TRM23903.00", more: tag("manufacturerSerialNumber", serial))
      write_file(file, edition(prepared, [receiver("r1", "TRIMBLE 5700"), numbered]))
    }

    expect run_command("noon.xml midnight.xml first.xml").stdout == """
      Timeline of HILL
        2001-04-02T10:00:00Z onward
          antenna   conflict   TRM23903.00, serial 0220 [a1]
          antenna   conflict   TRM23903.00, serial 0202 [a1]
          receiver  known      TRIMBLE 5700 [r1]
          mount     known      PILLAR, height 5.0 [monument]

      Contradictions: 1
        HILL: antenna a1 has versions that disagree, and none is the latest
          midnight.xml:7: TRM23903.00, serial 0220, installed 2001-04-02T10:00:00Z, not removed
          noon.xml:7: TRM23903.00, serial 0202, installed 2001-04-02T10:00:00Z, not removed

      Replaced editions: 1
        HILL first.xml, prepared 2001-05-01Z

      """
  })
}

test "our corrections apply to the standing edition, and drop nothing" with scenarios {
  with_tool(() => {
    write_file(
      "ours.xml",
      """
        <stationLog station="HILL" utcOffset="+09:00">
        <antennas>
        </antennas>
        <receivers>
        </receivers>
        <mounts>
        </mounts>
        <corrections>
        <correction issued="2004-01-15">
        <antenna id="a1"><model>TRM23903.00</model><installed>2001-04-02T10:00:00Z</installed><removed>2003-06-12T11:00:00</removed></antenna>
        <antenna id="a2"><model>TRM29659.00</model><installed>2003-06-12T11:00:00</installed></antenna>
        </correction>
        <correction issued="2004-02-01">
        <receiver id="r1"><model>TRIMBLE 5700</model><serial>77</serial><installed>2001-04-02T10:00:00Z</installed></receiver>
        </correction>
        </corrections></stationLog>
        """,
    )
    antennas = antenna_swap("2003-06-21", radome: "")
    removed = receiver("r1", "TRIMBLE 5700", removed: "2012-05-01T03:00:00Z")
    write_file("hill.xml", edition("2012-06-01", [removed] + antennas))
    write_file("old.xml", edition("2003-07-01", [receiver("r1", "TRIMBLE 5700")] + antennas))
    write_file("lake.xml", quiet_lake)
    write_file("jumps.csv", "station,time\nHILL,2003-06-12\n")
    expect run_command("ours.xml hill.xml old.xml lake.xml --jumps jumps.csv").stdout == """
      Timeline of HILL
        2001-04-02T10:00:00Z to 2003-06-12T02:00:00Z
          antenna   known      TRM23903.00 [a1, corrected]
          receiver  conflict   TRIMBLE 5700 [r1]
          receiver  conflict   TRIMBLE 5700, serial 77 [r1, corrected]
          mount     known      PILLAR, height 5.0 [monument]
        2003-06-12T02:00:00Z to 2012-05-01T03:00:00Z
          antenna   known      TRM29659.00 [a2, corrected]
          receiver  conflict   TRIMBLE 5700 [r1]
          receiver  conflict   TRIMBLE 5700, serial 77 [r1, corrected]
          mount     known      PILLAR, height 5.0 [monument]
        2012-05-01T03:00:00Z onward
          antenna   known      TRM29659.00 [a2, corrected]
          receiver  conflict   TRIMBLE 5700, serial 77 [r1, corrected]
          mount     known      PILLAR, height 5.0 [monument]

      {quiet_lake_timeline}

      Contradictions: 1
        HILL: receiver r1 has versions that disagree, and none is the latest
          hill.xml:6: TRIMBLE 5700, installed 2001-04-02T10:00:00Z, removed 2012-05-01T03:00:00Z
          ours.xml:14: TRIMBLE 5700, serial 77, installed 2001-04-02T10:00:00Z, not removed (correction of 2004-01-31T15:00:00Z/2004-02-01T15:00:00Z)

      Replaced editions: 1
        HILL old.xml, prepared 2003-07-01Z

      Jumps: 1
        HILL 2003-06-12: maintenance
          antenna removed 2003-06-12T02:00:00Z: TRM23903.00 [a1, corrected]
          antenna installed 2003-06-12T02:00:00Z: TRM29659.00 [a2, corrected]
          neighbors stayed still: LAKE

      """
  })
}

test "a correction goes by its id, even if a new edition gives that to another piece"
    with scenarios {
  with_tool(() => {
    corrected = entry(:antenna, "a1", "OLD", "2001-04-02T10:00:00", more: "<serial>0220</serial>")
    numbered = correction("2002-01-15", corrected)
    write_file(
      "ours.xml",
      "<stationLog station='HILL' utcOffset='Z'><corrections>{numbered}</corrections></stationLog>",
    )
    write_file("old.xml", edition("2001-05-01", [antenna("a1", "OLD")]))
    write_file("new.xml", edition("2003-07-01", [
      antenna("a0", "OLD", removed: "2003-06-12T02:00:00Z"),
      antenna("a1", "NEW", "2003-06-12T02:00:00Z"),
    ]))
    (timeline, _) = run_command("ours.xml old.xml new.xml").stdout.cut_text("\n\n")
    expect timeline == """
      Timeline of HILL
        2001-04-02T10:00:00Z to 2003-06-12T02:00:00Z
          antenna   conflict   OLD [a0]
          antenna   conflict   OLD, serial 0220 [a1, corrected]
          receiver  gap
          mount     known      PILLAR, height 5.0 [monument]
        2003-06-12T02:00:00Z onward
          antenna   known      OLD, serial 0220 [a1, corrected]
          receiver  gap
          mount     known      PILLAR, height 5.0 [monument]
      """
  })
}

test "an edition stands if it records a removal after the next one was prepared" with scenarios {
  with_tool(() => {
    trimble = receiver("r1", "TRIMBLE 5700")
    removed = antenna("a1", "TRM23903.00", removed: "2012-05-01T03:00:00Z")
    write_file("stale.xml", edition("2004-01-15", [trimble, removed]))
    write_file("later.xml", edition("2005-03-01", [trimble, antenna("a1", "TRM23903.00")]))
    write_file("lake.xml", quiet_lake)
    write_file("jumps.csv", "station,time\nHILL,2012-05-01\n")
    expect run_command("stale.xml later.xml lake.xml --jumps jumps.csv").stdout == """
      Timeline of HILL
        2001-04-02T10:00:00Z to 2012-05-01T03:00:00Z
          antenna   conflict   TRM23903.00 [a1]
          antenna   conflict   TRM23903.00 [a1]
          receiver  known      TRIMBLE 5700 [r1]
          mount     known      PILLAR, height 5.0 [monument]
        2012-05-01T03:00:00Z onward
          antenna   conflict   TRM23903.00 [a1]
          receiver  known      TRIMBLE 5700 [r1]
          mount     known      PILLAR, height 5.0 [monument]

      {quiet_lake_timeline}

      Contradictions: 1
        HILL: antenna a1 has versions that disagree, and none is the latest
          later.xml:7: TRM23903.00, installed 2001-04-02T10:00:00Z, not removed
          stale.xml:7: TRM23903.00, installed 2001-04-02T10:00:00Z, removed 2012-05-01T03:00:00Z

      Jumps: 1
        HILL 2012-05-01: possible_maintenance
          antenna removed 2012-05-01T03:00:00Z, in a contradicted record: TRM23903.00 [a1]
          neighbors stayed still: LAKE

      """
  })
}

test "changes that only a replaced edition has are listed, and alter no label" with scenarios {
  with_tool(() => {
    trimble = receiver("r1", "TRIMBLE 5700")
    receivers = [
      receiver("r1", "TRIMBLE 5700", removed: "2003-06-20"),
      receiver("r2", "TRIMBLE NETRS", "2003-06-20"),
    ]
    write_file("c.xml", edition("2003-07-01", [trimble] + antenna_swap("2003-06-21")))
    write_file("b.xml", edition("2003-09-01T08:00:00Z", receivers + antenna_swap("2003-06-20")))
    write_file("a.xml", edition("2004-01-15", [trimble] + antenna_swap("2003-06-20")))
    write_file("lake.xml", quiet_lake)
    write_file("jumps.csv", "station,time\nHILL,2003-06-21T12:00:00Z\n")
    expect run_command("c.xml a.xml b.xml lake.xml --jumps jumps.csv --within 0h").stdout == """
      Timeline of HILL
        2001-04-02T10:00:00Z to 2003-06-20T00:00:00Z
          antenna   known      TRM23903.00 [a1]
          receiver  known      TRIMBLE 5700 [r1]
          mount     known      PILLAR, height 5.0 [monument]
        2003-06-20T00:00:00Z to 2003-06-21T00:00:00Z
          antenna   uncertain  TRM23903.00 [a1]
          antenna   uncertain  TRM29659.00, radome GSI [a2]
          receiver  known      TRIMBLE 5700 [r1]
          mount     known      PILLAR, height 5.0 [monument]
        2003-06-21T00:00:00Z onward
          antenna   known      TRM29659.00, radome GSI [a2]
          receiver  known      TRIMBLE 5700 [r1]
          mount     known      PILLAR, height 5.0 [monument]

      {quiet_lake_timeline}

      Contradictions: 0

      Replaced editions: 2
        HILL c.xml, prepared 2003-07-01Z
          dropped: antenna removed 2003-06-21Z: TRM23903.00 [a1]
          dropped: antenna installed 2003-06-21Z: TRM29659.00, radome GSI [a2]
        HILL b.xml, prepared 2003-09-01T08:00:00Z
          dropped: receiver removed 2003-06-20Z: TRIMBLE 5700 [r1]
          dropped: receiver installed 2003-06-20Z: TRIMBLE NETRS [r2]

      Jumps: 1
        HILL 2003-06-21T12:00:00Z: unexplained
          neighbors stayed still: LAKE

      """
  })
}

fn antenna_swap(date: Str, radome: Str = "GSI") -> List<Text> {
  [
    antenna("a1", "TRM23903.00", removed: date),
    antenna("a2", "TRM29659.00", date, more: tag("antennaRadomeType", radome)),
  ]
}

test "the JSON has replaced editions, at just the stations with any" with scenarios {
  with_tool(() => {
    trimble = receiver("r1", "TRIMBLE 5700")
    serial = tag("manufacturerSerialNumber", "0220")
    removed = antenna("a1", "TRM23903.00", removed: "2003-06-21", more: serial)
    kept = antenna("a1", "TRM23903.00", more: serial)
    write_file("old.xml", edition("2003-07-01T00:00:00Z", [trimble, removed]))
    write_file("new.xml", edition("2004-01-15", [trimble, kept], monument: ""))
    write_file("lake.xml", quiet_lake)
    expect run_command("old.xml new.xml lake.xml --json").stdout
      == [
        `{"stations":[{"station":"HILL","periods":[{"start":"2001-04-02T10:00:00Z",`,
        `"antenna":{"status":"known","records":[{"id":"a1","model":"TRM23903.00","serial":"0220","corrected":false,"source":"new.xml:7"}]},`,
        `"receiver":{"status":"known","records":[{"id":"r1","model":"TRIMBLE 5700","corrected":false,"source":"new.xml:6"}]},`,
        `"mount":{"status":"gap","records":[]}}],`,
        `"contradictions":[],"replaced_editions":[{"file":"old.xml",`,
        `"prepared":{"earliest":"2003-07-01T00:00:00Z","latest":"2003-07-01T23:59:59.999999Z"},`,
        `"dropped":[`,
        `{"kind":"mount","action":"installed","earliest":"2001-04-02T10:00:00Z","latest":"2001-04-02T10:00:00Z",`,
        `"record":{"id":"monument","model":"PILLAR","height":"5.0","corrected":false,"source":"old.xml:4"}},`,
        `{"kind":"antenna","action":"removed","earliest":"2003-06-21T00:00:00Z","latest":"2003-06-21T23:59:59.999999Z",`,
        `"record":{"id":"a1","model":"TRM23903.00","serial":"0220","corrected":false,"source":"old.xml:7"}}]}]},`,
        `{"station":"LAKE","periods":[{"start":"2000-01-01T03:00:00Z",`,
        `"antenna":{"status":"known","records":[{"id":"a1","model":"OLD","corrected":false,"source":"lake.xml:4"}]},`,
        `"receiver":{"status":"known","records":[{"id":"r1","model":"RX","corrected":false,"source":"lake.xml:6"}]},`,
        `"mount":{"status":"known","records":[{"id":"m1","model":"PILLAR","corrected":false,"source":"lake.xml:7"}]}}],`,
        `"contradictions":[]}]}`,
        "\n",
      ].join("")
  })
}

fn sized_list(rows: [Text]) -> Text { "station,time,east_mm,north_mm,up_mm\n{rows.join("\n")}\n" }

test "--min-mm leaves out the small jumps, and counts them" with scenarios {
  rows: List<Text> = [
    "A,2002-05-01,0.4,-0.3,1.1",
    "A,2010-05-05,1.2,-0.8,6.5",
    "B,2005-02-10,-1,0.5,2",
    "A,2011-03-11,512,41,-98",
    "B,2011-03-11,574,55,-131",
    "B,2014-07-07,0,0,-1.6",
  ]
  with_a_and_b(sized_list(rows), () => {
    expect jump_section("a.xml b.xml", "--min-mm 3") == """
      Jumps: 3 (3 left out)
        A 2010-05-05 (east 1.2 mm, north -0.8 mm, up 6.5 mm): maintenance
          antenna removed 2010-05-05+09:00: OLD [a1]
          antenna installed 2010-05-05+09:00: NEW [a2]
          neighbors stayed still: B
        A 2011-03-11 (east 512 mm, north 41 mm, up -98 mm): shared
          neighbor jumped: B 2011-03-11 (east 574 mm, north 55 mm, up -131 mm)
        B 2011-03-11 (east 574 mm, north 55 mm, up -131 mm): shared
          neighbor jumped: A 2011-03-11 (east 512 mm, north 41 mm, up -98 mm)

      """
  })
}

test "a jump stays if it reaches --min-mm in any direction, or gives no size" with scenarios {
  rows: List<Text> = [
    "B,2010-01-01,2.9,2.9,-2.9",
    "B,2009-01-01,-3,0,0",
    "B,2008-01-01,0,3,0",
    "B,2007-01-01,,,-3",
    "B,2006-01-01,,,",
    "B,2005-01-01,,1,",
    "B,2004-01-01,0,0,0",
  ]
  with_a_and_b(sized_list(rows), () => {
    expect jump_section("b.xml", "--min-mm 3") == """
      Jumps: 4 (3 left out)
        B 2009-01-01 (east -3 mm, north 0 mm, up 0 mm): unexplained
          no neighbor is known to have been running
        B 2008-01-01 (east 0 mm, north 3 mm, up 0 mm): unexplained
          no neighbor is known to have been running
        B 2007-01-01 (up -3 mm): unexplained
          no neighbor is known to have been running
        B 2006-01-01: unexplained
          no neighbor is known to have been running

      """
  })
}

test "the JSON counts the jumps that are left out, as often as they're listed" with scenarios {
  with_a_and_b(sized_list([]), () => {
    write_file(
      "a.csv",
      """
        station,time,up_mm
        B,2008-01-01,2.5
        B,2005-01-01,2.4
        B,2005-01-01,2.4
        B,2008-01-01,2.5
        CAPE,2002-01-01,-1
        """,
    )
    write_file("b.csv", "station,time\nB,2004-01-01\n")
    unexplained = `"label":"unexplained","changes":[],"neighbor_jumps":[],"unplaced_jumps":[],"unplaced_jump_count":0,"still_neighbors":[]`
    expect run_command("b.xml --jumps a.csv --jumps b.csv --min-mm 2.5 --json").stdout
      == [
        run_command("b.xml --json").stdout.trim_suffix("}\n") + `,"jumps":[`,
        `{"jump":{"station":"B","time":"2008-01-01","up_mm":2.5},` + unexplained + "},",
        `{"jump":{"station":"B","time":"2008-01-01","up_mm":2.5},` + unexplained + "},",
        `{"jump":{"station":"B","time":"2004-01-01"},` + unexplained + "}",
        `],"left_out_jump_count":3}` + "\n",
      ].join("")
  })
}

test "the last --min-mm counts, and the reports say so if none is left out" with scenarios {
  with_a_and_b(sized_list(["B,2004-01-01,0,0,0"]), () => {
    expect jump_section("b.xml", "--min-mm 10 --min-mm 0") == """
      Jumps: 1 (0 left out)
        B 2004-01-01 (east 0 mm, north 0 mm, up 0 mm): unexplained
          no neighbor is known to have been running

      """
    output = run_command("b.xml --jumps jumps.csv --min-mm 0 --json").stdout
    expect output.ends_with(`}],"left_out_jump_count":0}` + "\n")
  })
}

test "every jump can be left out" with scenarios {
  with_a_and_b(sized_list(["A,2010-05-05,1.2,-0.8,6.5", "B,2005-02-10,-1,0.5,2"]), () => {
    expect jump_section("a.xml b.xml", "--min-mm 10") == "Jumps: 0 (2 left out)\n"
    output = run_command("a.xml b.xml --jumps jumps.csv --min-mm 10 --json").stdout
    expect output.ends_with(`"jumps":[],"left_out_jump_count":2}` + "\n")
  })
}

test "--min-mm changes nothing without a list of jumps" with scenarios {
  with_a_and_b(sized_list([]), () => {
    arguments = each("b.xml", "b.xml --json")
    expect run_command("{arguments} --min-mm 3") == run_command(arguments)
  })
}

test "--min-mm has to be a number, 0 or more" with scenarios {
  with_a_and_b(sized_list(["B,2004-01-01,0,0,5"]), () => {
    value = each(" -1", " -0.001", " NaN", " inf", " 1e999", " 3mm", "=", "")
    run = run_command("b.xml{each(" --jumps jumps.csv", "")} --min-mm{value}")
    expect run.exit_code == 2 and run.stdout == "" and run.stderr.contains("--min-mm")
  })
}

test "a small jump's row still has to be valid" with scenarios {
  with_a_and_b(sized_list(["B,2004-01-01,0,0,5", "B,2005-02-30,0,0,1"]), () => {
    expect run_command("b.xml --jumps jumps.csv --min-mm 3")
      == refused("jumps.csv:3: {window.not_a_time("2005-02-30")}")
  })
}

test "a jump that's left out still keeps another from being dismissed as maintenance"
    with scenarios {
  (code, label, evidence) = each(
    ("B", "shared", "neighbor jumped: B 2010-05-05 (up 2.9 mm)"),
    (
      "CAPE",
      "possible_maintenance",
      "jumped at an unknown distance: CAPE\n    neighbors stayed still: B",
    ),
  )
  with_a_and_b(sized_list(["A,2010-05-05,,,3.1", "{code},2010-05-05,,,2.9"]), () => {
    expect jump_section("a.xml b.xml", "--min-mm 3") == """
      Jumps: 1 (1 left out)
        A 2010-05-05 (up 3.1 mm): {label}
          antenna removed 2010-05-05+09:00: OLD [a1]
          antenna installed 2010-05-05+09:00: NEW [a2]
          {evidence}

      """
  })
}

test "a list is refused if its ditto marks would swallow a row" with scenarios {
  list = """
    station,time,note
    A,2008-02-01,checked by eye
    A,2010-05-05,"
    B,2010-05-05,"

    """
  with_a_and_b(list, () => {
    expect run_command("a.xml b.xml --jumps jumps.csv") == refused(
      "jumps.csv:3: a cell holds both a line break and a comma, so a quote may have swallowed a row"
    )
  })
}

const since_2000 = "2000-01-01T12:00Z"

// `antennas` start at line 6.
fn small_edition(
  code: Str,
  pos: Str,
  antennas: [Text] = [antenna("a1", "OLD", since_2000)],
) -> Text {
  monument = tag("monumentDescription", "PILLAR") + tag("dateInstalled", since_2000)
  edition("2020-01-01", antennas + [receiver("r1", "RX", since_2000)], monument, pos, code)
}

test "a placeholder position leaves a station at an unknown distance" with scenarios {
  with_a_and_b("station,time\nA,2010-05-05\nB,2010-05-05\n", () => {
    write_file("b.xml", small_edition("B", "0 0 0"))
    write_file("c.xml", small_edition("C", "36.2 140.0"))
    write_file(
      "c-ours.xml",
      `<stationLog station="C" utcOffset="Z"><position latitude="0.0" longitude="-0.0"/></stationLog>`,
    )
    logs = "a.xml b.xml c.xml c-ours.xml"
    expect jump_section(logs) == """
      Jumps: 2
        A 2010-05-05: possible_maintenance
          antenna removed 2010-05-05+09:00: OLD [a1]
          antenna installed 2010-05-05+09:00: NEW [a2]
          jumped at an unknown distance: B
          neighbors stayed still: C
        B 2010-05-05: unexplained
          jumped at an unknown distance: A
          no neighbor is known to have been running

      """
    expect run_command(logs).stdout.ends_with("\nContradictions: 0\n")
  })
}

test "a removal at an unknown time is refused, and isn't read as no removal" with scenarios {
  with_a_and_b("station,time\nA,2010-05-05\n", () => {
    unknown = `<geo:dateRemoved indeterminatePosition="unknown"/>`
    removed = antenna("a1", "OLD", since_2000).replace(tag("dateRemoved", ""), unknown)
    write_file("a.xml", small_edition("A", "36.0 140.0", [removed]))
    expect run_command("a.xml --jumps jumps.csv")
      == refused("a.xml:6: <dateRemoved> has an indeterminatePosition, so its time isn't known")
  })
}

test "an antenna that's only a link is refused, and isn't skipped" with scenarios {
  with_a_and_b("station,time\nA,2010-05-05\n", () => {
    link = `<geo:gnssAntenna xmlns:xlink="http://www.w3.org/1999/xlink" xlink:href="#a2"/>`
    write_file("a.xml", small_edition("A", "36.0 140.0", [antenna("a1", "OLD", since_2000), link]))
    expect run_command("a.xml --jumps jumps.csv")
      == refused("a.xml:7: <gnssAntenna> needs <GnssAntenna>, since its href isn't followed")
  })
}

test "a range of hours in a log is refused, and isn't read as an offset" with scenarios {
  with_a_and_b("station,time\nA,2010-05-05\n", () => {
    write_file("a.xml", own_log("A", "36.0", swapped("2010-05-05T14:30-15:30")))
    expect run_command("a.xml --jumps jumps.csv")
      == refused("a.xml:4: {window.not_a_time("2010-05-05T14:30-15:30")}")
  })
}

test "a range of days in a list is refused, and isn't read as an offset" with scenarios {
  with_a_and_b("station,time\nA,2010-05-05\nA,2012-05-05-07\n", () => {
    expect run_command("a.xml --jumps jumps.csv")
      == refused("jumps.csv:3: {window.not_a_time("2012-05-05-07")}")
  })
}

test "what's only close to a refusal or a placeholder is still read" with scenarios {
  list = """
    station,time,note
    A,2010-05-05T12:00+09,"clear, large"
    B,2010-05-05T12:00+0900,"seen twice
    by eye"
    A,2012-05-05+14:00,{`""""`}
    B,2014-05-05T09:00-12:00,
    """
  with_a_and_b(list, () => {
    now = `<geo:dateRemoved indeterminatePosition="now"/>`
    write_file("a.xml", own_log("A", "0", swapped("2010-05-05")))
    write_file("b.xml", small_edition("B", "0 140.1", [
      antenna("a1", "OLD", since_2000).replace(tag("dateRemoved", ""), now),
      "<geo:gnssAntenna/>",
      "<geo:gnssReceiver xlink:href='#r0'>{tag("dateDeleted", "2005-01-01")}</geo:gnssReceiver>",
    ]))
    expect jump_section("a.xml b.xml") == """
      Jumps: 4
        A 2010-05-05T12:00+09: shared
          antenna removed 2010-05-05+09:00: OLD [a1]
          antenna installed 2010-05-05+09:00: NEW [a2]
          neighbor jumped: B 2010-05-05T12:00+0900
        B 2010-05-05T12:00+0900: shared
          neighbor jumped: A 2010-05-05T12:00+09
        A 2012-05-05+14:00: unexplained
          neighbors stayed still: B
        B 2014-05-05T09:00-12:00: unexplained
          neighbors stayed still: A

      """
  })
}

fn size_warning(file: Str, lacking: Str) -> Text {
  "station-history: {file}: warning: a column is ignored and the list lacks {lacking}, so --min-mm"
    + " may leave out a large jump\n"
}

test "--min-mm warns of a size column that may be misnamed" with scenarios {
  with_a_and_b("station,time,east_mm,north_mm,up (mm)\nA,2012-05-05,1,1,40\n", () => {
    expect run_command("a.xml --jumps jumps.csv --min-mm 3") == CommandResult {
      exit_code: 0,
      stdout: run_command("a.xml").stdout + "\nJumps: 0 (1 left out)\n",
      stderr: size_warning("jumps.csv", "up_mm"),
    }
  })
}

test "a warning escapes its file's name, and a refused run has none" with scenarios {
  with_a_and_b("station,time\nA\n", () => {
    write_file("x\u{1b}.csv", "station,time,up_mm,\n")
    warned = run_command("a.xml --jumps x\u{1b}.csv --min-mm 0")
    expect warned.exit_code == 0
      and warned.stderr == size_warning(`x\x1b.csv`, "east_mm and north_mm")
    expect run_command("a.xml --jumps x\u{1b}.csv --jumps jumps.csv --min-mm 0")
      == refused("jumps.csv:2: a row has a different number of cells than the header")
  })
}

type Heading = absent | plain | loud | misnamed

// The headings are for east, north and up, in that order.
data Header { sizes: [Heading; 3], has_note: Bool }

const size_names: List<Text> = ["east_mm", "north_mm", "up_mm"]

fn Header.names(self) -> List<Text> {
  var names: List<Text> = if @has_note { ["note"] } else { [] }
  for at, name in size_names {
    match @sizes[at] {
      :absent => {}
      :plain => names.push(name)
      :loud => names.push(" {name.upper_ascii()}")
      :misnamed => names.push(name.replace("_mm", " (mm)"))
    }
  }

  names
}

// Returns a list of one jump, which is 1 mm in each column.
fn list_under(names: [Text]) -> Text {
  "{(["station", "time"] + names).join(",")}\nA,2012-05-05{",1".repeat(names.size)}\n"
}

test "--min-mm warns of just the lists with some sizes and an ignored column, and reports the same" (
  headers: [Header; 3],
  is_json: Bool,
) with scenarios {
  with_a_and_b("", () => {
    var arguments = if is_json { "a.xml --json" } else { "a.xml" }
    var tidied = copy arguments
    var warnings = ""
    for at, header in headers {
      names = header.names()
      given = size_names.filter(size => names.any(name => name.trim().lower_ascii() == size))
      lacking = size_names.filter(size => not given.has(size))
      if given.size is 1 | 2 and names.size > given.size {
        warnings.add(size_warning("{at}.csv", lacking.join(" and ")))
      }

      write_file("{at}.csv", list_under(names))
      write_file("tidy{at}.csv", list_under(given))
      arguments.add(" --jumps {at}.csv")
      tidied.add(" --jumps tidy{at}.csv")
    }

    quiet = run_command("{tidied} --min-mm 3")
    expect quiet.exit_code == 0 and quiet.stderr == ""
    expect run_command("{arguments} --min-mm 3") == CommandResult { ..quiet, stderr: warnings }
    expect run_command(arguments) == run_command(tidied)
  })
}

type Stranger = Int where 0 <= it <= 19
type Few = Int where 0 <= it <= 30

// A's antenna is swapped, and it jumps. So do stations with no log, and last of all its neighbor B.
test "only the jumps at an unknown distance are cut short, and the label heeds them all" (
  drawn: [(Stranger, When); 30],
  unplaced_count: Few,
  neighbor_count: Few,
) with scenarios {
  unplaced = drawn[..unplaced_count].map(((number, when)) => ("N{number}", when.written()))
  in_order = unplaced.sorted_by(((_, time)) => on(time).first)
  var codes = List<Text>()
  for (code, _) in in_order { codes.push_unique(code) }

  label = if neighbor_count > 0 {
    "shared"
  } else if unplaced_count > 0 {
    "possible_maintenance"
  } else {
    "maintenance"
  }

  with_a_and_b("station,time\nA,2005-06-01\n", () => {
    write_file("a.xml", own_log("A", antennas: swapped("2005-06-01")))
    rows = unplaced.map(((code, time)) => "{code},{time}\n").join("")
    write_file("x.csv", "station,time\n" + rows + "B,2005-06-05\n".repeat(neighbor_count))
    options = "--jumps x.csv --within 100h"

    report = json.parse(run_command("a.xml b.xml --jumps jumps.csv {options} --json").stdout)
    labeled = report.at("jumps").item(0)
    expect labeled.at("label").text() == label
    expect labeled.at("unplaced_jumps").items().map(jump_text)
      == in_order.first_items(10).map(((code, time)) => "{code} {time}")
    expect labeled.at("unplaced_jump_count").int() == unplaced_count
    expect labeled.at("neighbor_jumps").items().count() == neighbor_count

    lines = jump_section("a.xml b.xml", options).lines()
    expect lines[1] == "  A 2005-06-01: {label}"
    rest = lines[2..]
    evidence = rest[..(rest.find_where(line => not line.starts_with("    ")) else rest.size)]
    more = if codes.size > 10 { " and {codes.size - 10} more" } else { "" }
    named = evidence.filter_map(line => line.strip_prefix("    jumped at an unknown distance: "))
    expect named.join("\n") == codes.first_items(10).join(", ") + more
    expect evidence.count(line => line.contains("neighbor jumped")) == neighbor_count
  })
}
