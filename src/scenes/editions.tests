// Logs in GeodesyML: which editions stand, and what's listed of the others.
import server/scenarios { run_command, write_file }
import ../handwritten { correction, entry, own_log }
import ../main { refused, with_tool }
import ../published { antenna, edition, receiver, tag }
import ../window

const published_hill: [u8] = embed "../../examples/published/hill.xml"

// HILL's neighbor.
const quiet_lake = own_log("LAKE", "36.05")

const quiet_lake_timeline = """
  Timeline of LAKE
    2000-01-01T12:00:00+09:00 onward
      antenna   known      OLD [a1]
      receiver  known      RX [r1]
      mount     known      PILLAR [m1]
  """

fn antenna_swap(date: Str, radome: Str = "GSI") -> List<Text> {
  [
    antenna("a1", "TRM23903.00", removed: date),
    antenna("a2", "TRM29659.00", date, more: tag("antennaRadomeType", radome)),
  ]
}

test "a log in GeodesyML is read as it's published, beside one of our own" with scenarios {
  with_tool(() => {
    write_file("hill.xml", published_hill)
    write_file("lake.xml", quiet_lake)
    write_file("jumps.csv", "station,time\nHILL,2003-06-12T18:30Z\nHILL,2007-10-02\n")
    expect run_command("hill.xml lake.xml --jumps jumps.csv --within 0h").stdout == """
      Timeline of HILL
        2001-04-02T10:00:00Z to 2003-06-12T00:00:00Z
          antenna   known      TRM23903.00, serial 0220 [a1]
          receiver  known      TRIMBLE 5700, firmware 1.24 [r1]
          mount     known      PILLAR, height 5.0 [monument]
        2003-06-12T00:00:00Z to 2003-06-13T00:00:00Z
          antenna   uncertain  TRM23903.00, serial 0220 [a1]
          antenna   uncertain  TRM29659.00, radome GSI [a2]
          receiver  known      TRIMBLE 5700, firmware 1.24 [r1]
          mount     known      PILLAR, height 5.0 [monument]
        2003-06-13T00:00:00Z onward
          antenna   known      TRM29659.00, radome GSI [a2]
          receiver  known      TRIMBLE 5700, firmware 1.24 [r1]
          mount     known      PILLAR, height 5.0 [monument]

      {quiet_lake_timeline}

      Contradictions: 0

      Jumps: 2
        HILL 2003-06-12T18:30Z: maintenance
          antenna removed 2003-06-12Z: TRM23903.00, serial 0220 [a1]
          antenna installed 2003-06-12Z: TRM29659.00, radome GSI [a2]
          neighbors stayed still: LAKE
        HILL 2007-10-02: unexplained
          neighbors stayed still: LAKE

      """
  })
}

test "a new edition doesn't contradict the old one over a swap, or new ids" with scenarios {
  with_tool(() => {
    before = [receiver("r1", "TRIMBLE 5700"), antenna("a1", "TRM23903.00", "2001-04-02")]
    after = [
      receiver("x1", "TRIMBLE 5700"),
      antenna("x2", "TRM23903.00", removed: "2003-06-12T02:00:00Z"),
      antenna("x3", "TRM29659.00", "2003-06-12T02:00:00Z"),
    ]
    write_file("old.xml", edition("2001-04-03", before))
    write_file("new.xml", edition("2003-07-01", after, pos: "36.1001 140.09 67.3"))
    write_file("lake.xml", quiet_lake)
    write_file("jumps.csv", "station,time\nHILL,2003-06-12\n")
    logs = each("new.xml old.xml lake.xml", "old.xml lake.xml new.xml old.xml")
    expect run_command("{logs} --jumps jumps.csv").stdout == """
      Timeline of HILL
        2001-04-02T10:00:00Z to 2003-06-12T02:00:00Z
          antenna   known      TRM23903.00 [x2]
          receiver  known      TRIMBLE 5700 [x1]
          mount     known      PILLAR, height 5.0 [monument]
        2003-06-12T02:00:00Z onward
          antenna   known      TRM29659.00 [x3]
          receiver  known      TRIMBLE 5700 [x1]
          mount     known      PILLAR, height 5.0 [monument]

      {quiet_lake_timeline}

      Contradictions: 0

      Replaced editions: 1
        HILL old.xml, prepared 2001-04-03Z

      Jumps: 1
        HILL 2003-06-12: maintenance
          antenna removed 2003-06-12T02:00:00Z: TRM23903.00 [x2]
          antenna installed 2003-06-12T02:00:00Z: TRM29659.00 [x3]
          neighbors stayed still: LAKE

      """
  })
}

test "an edition that's dated midnight stands beside one from noon that day" with scenarios {
  with_tool(() => {
    for (file, prepared, serial) in [
      ("noon.xml", "2003-07-01T12:00:00Z", "0202"),
      ("midnight.xml", "2003-07-01T00:00:00Z", "0220"),
      ("first.xml", "2001-05-01", ""),
    ] {
      numbered = antenna("a1", "TRM23903.00", more: tag("manufacturerSerialNumber", serial))
      write_file(file, edition(prepared, [receiver("r1", "TRIMBLE 5700"), numbered]))
    }

    expect run_command("noon.xml midnight.xml first.xml").stdout == """
      Timeline of HILL
        2001-04-02T10:00:00Z onward
          antenna   conflict   TRM23903.00, serial 0220 [a1]
          antenna   conflict   TRM23903.00, serial 0202 [a1]
          receiver  known      TRIMBLE 5700 [r1]
          mount     known      PILLAR, height 5.0 [monument]

      Contradictions: 1
        HILL: antenna a1 has versions that disagree, and none is the latest
          midnight.xml:7: TRM23903.00, serial 0220, installed 2001-04-02T10:00:00Z, not removed
          noon.xml:7: TRM23903.00, serial 0202, installed 2001-04-02T10:00:00Z, not removed

      Replaced editions: 1
        HILL first.xml, prepared 2001-05-01Z

      """
  })
}

test "an edition stands if it records a removal after the next one was prepared" with scenarios {
  with_tool(() => {
    trimble = receiver("r1", "TRIMBLE 5700")
    removed = antenna("a1", "TRM23903.00", removed: "2012-05-01T03:00:00Z")
    write_file("stale.xml", edition("2004-01-15", [trimble, removed]))
    write_file("later.xml", edition("2005-03-01", [trimble, antenna("a1", "TRM23903.00")]))
    write_file("lake.xml", quiet_lake)
    write_file("jumps.csv", "station,time\nHILL,2012-05-01\n")
    expect run_command("stale.xml later.xml lake.xml --jumps jumps.csv").stdout == """
      Timeline of HILL
        2001-04-02T10:00:00Z to 2012-05-01T03:00:00Z
          antenna   conflict   TRM23903.00 [a1]
          antenna   conflict   TRM23903.00 [a1]
          receiver  known      TRIMBLE 5700 [r1]
          mount     known      PILLAR, height 5.0 [monument]
        2012-05-01T03:00:00Z onward
          antenna   conflict   TRM23903.00 [a1]
          receiver  known      TRIMBLE 5700 [r1]
          mount     known      PILLAR, height 5.0 [monument]

      {quiet_lake_timeline}

      Contradictions: 1
        HILL: antenna a1 has versions that disagree, and none is the latest
          later.xml:7: TRM23903.00, installed 2001-04-02T10:00:00Z, not removed
          stale.xml:7: TRM23903.00, installed 2001-04-02T10:00:00Z, removed 2012-05-01T03:00:00Z

      Jumps: 1
        HILL 2012-05-01: possible_maintenance
          antenna removed 2012-05-01T03:00:00Z, in a contradicted record: TRM23903.00 [a1]
          neighbors stayed still: LAKE

      """
  })
}

test "changes that only a replaced edition has are listed, and alter no label" with scenarios {
  with_tool(() => {
    trimble = receiver("r1", "TRIMBLE 5700")
    receivers = [
      receiver("r1", "TRIMBLE 5700", removed: "2003-06-20"),
      receiver("r2", "TRIMBLE NETRS", "2003-06-20"),
    ]
    write_file("c.xml", edition("2003-07-01", [trimble] + antenna_swap("2003-06-21")))
    write_file("b.xml", edition("2003-09-01T08:00:00Z", receivers + antenna_swap("2003-06-20")))
    write_file("a.xml", edition("2004-01-15", [trimble] + antenna_swap("2003-06-20")))
    write_file("lake.xml", quiet_lake)
    write_file("jumps.csv", "station,time\nHILL,2003-06-21T12:00:00Z\n")
    expect run_command("c.xml a.xml b.xml lake.xml --jumps jumps.csv --within 0h").stdout == """
      Timeline of HILL
        2001-04-02T10:00:00Z to 2003-06-20T00:00:00Z
          antenna   known      TRM23903.00 [a1]
          receiver  known      TRIMBLE 5700 [r1]
          mount     known      PILLAR, height 5.0 [monument]
        2003-06-20T00:00:00Z to 2003-06-21T00:00:00Z
          antenna   uncertain  TRM23903.00 [a1]
          antenna   uncertain  TRM29659.00, radome GSI [a2]
          receiver  known      TRIMBLE 5700 [r1]
          mount     known      PILLAR, height 5.0 [monument]
        2003-06-21T00:00:00Z onward
          antenna   known      TRM29659.00, radome GSI [a2]
          receiver  known      TRIMBLE 5700 [r1]
          mount     known      PILLAR, height 5.0 [monument]

      {quiet_lake_timeline}

      Contradictions: 0

      Replaced editions: 2
        HILL c.xml, prepared 2003-07-01Z
          dropped: antenna removed 2003-06-21Z: TRM23903.00 [a1]
          dropped: antenna installed 2003-06-21Z: TRM29659.00, radome GSI [a2]
        HILL b.xml, prepared 2003-09-01T08:00:00Z
          dropped: receiver removed 2003-06-20Z: TRIMBLE 5700 [r1]
          dropped: receiver installed 2003-06-20Z: TRIMBLE NETRS [r2]

      Jumps: 1
        HILL 2003-06-21T12:00:00Z: unexplained
          neighbors stayed still: LAKE

      """
  })
}

test "the JSON has replaced editions, at just the stations with any" with scenarios {
  with_tool(() => {
    trimble = receiver("r1", "TRIMBLE 5700")
    serial = tag("manufacturerSerialNumber", "0220")
    removed = antenna("a1", "TRM23903.00", removed: "2003-06-21", more: serial)
    kept = antenna("a1", "TRM23903.00", more: serial)
    write_file("old.xml", edition("2003-07-01T00:00:00Z", [trimble, removed]))
    write_file("new.xml", edition("2004-01-15", [trimble, kept], monument: ""))
    write_file("lake.xml", quiet_lake)
    expect run_command("old.xml new.xml lake.xml --json").stdout
      == [
        `{"stations":[{"station":"HILL","periods":[{"start":"2001-04-02T10:00:00Z",`,
        `"antenna":{"status":"known","records":[{"id":"a1","model":"TRM23903.00","serial":"0220","corrected":false,"source":"new.xml:7"}]},`,
        `"receiver":{"status":"known","records":[{"id":"r1","model":"TRIMBLE 5700","corrected":false,"source":"new.xml:6"}]},`,
        `"mount":{"status":"gap","records":[]}}],`,
        `"contradictions":[],"replaced_editions":[{"file":"old.xml",`,
        `"prepared":{"earliest":"2003-07-01T00:00:00Z","latest":"2003-07-01T23:59:59.999999Z"},`,
        `"dropped":[`,
        `{"kind":"mount","action":"installed","earliest":"2001-04-02T10:00:00Z","latest":"2001-04-02T10:00:00Z",`,
        `"record":{"id":"monument","model":"PILLAR","height":"5.0","corrected":false,"source":"old.xml:4"}},`,
        `{"kind":"antenna","action":"removed","earliest":"2003-06-21T00:00:00Z","latest":"2003-06-21T23:59:59.999999Z",`,
        `"record":{"id":"a1","model":"TRM23903.00","serial":"0220","corrected":false,"source":"old.xml:7"}}]}]},`,
        `{"station":"LAKE","periods":[{"start":"2000-01-01T03:00:00Z",`,
        `"antenna":{"status":"known","records":[{"id":"a1","model":"OLD","corrected":false,"source":"lake.xml:4"}]},`,
        `"receiver":{"status":"known","records":[{"id":"r1","model":"RX","corrected":false,"source":"lake.xml:6"}]},`,
        `"mount":{"status":"known","records":[{"id":"m1","model":"PILLAR","corrected":false,"source":"lake.xml:7"}]}}],`,
        `"contradictions":[]}]}`,
        "\n",
      ].join("")
  })
}

test "our corrections apply to the standing edition, and drop nothing" with scenarios {
  with_tool(() => {
    write_file(
      "ours.xml",
      """
        <stationLog station="HILL" utcOffset="+09:00">
        <antennas>
        </antennas>
        <receivers>
        </receivers>
        <mounts>
        </mounts>
        <corrections>
        <correction issued="2004-01-15">
        <antenna id="a1"><model>TRM23903.00</model><installed>2001-04-02T10:00:00Z</installed><removed>2003-06-12T11:00:00</removed></antenna>
        <antenna id="a2"><model>TRM29659.00</model><installed>2003-06-12T11:00:00</installed></antenna>
        </correction>
        <correction issued="2004-02-01">
        <receiver id="r1"><model>TRIMBLE 5700</model><serial>77</serial><installed>2001-04-02T10:00:00Z</installed></receiver>
        </correction>
        </corrections></stationLog>
        """,
    )
    antennas = antenna_swap("2003-06-21", radome: "")
    removed = receiver("r1", "TRIMBLE 5700", removed: "2012-05-01T03:00:00Z")
    write_file("hill.xml", edition("2012-06-01", [removed] + antennas))
    write_file("old.xml", edition("2003-07-01", [receiver("r1", "TRIMBLE 5700")] + antennas))
    write_file("lake.xml", quiet_lake)
    write_file("jumps.csv", "station,time\nHILL,2003-06-12\n")
    expect run_command("ours.xml hill.xml old.xml lake.xml --jumps jumps.csv").stdout == """
      Timeline of HILL
        2001-04-02T10:00:00Z to 2003-06-12T02:00:00Z
          antenna   known      TRM23903.00 [a1, corrected]
          receiver  conflict   TRIMBLE 5700 [r1]
          receiver  conflict   TRIMBLE 5700, serial 77 [r1, corrected]
          mount     known      PILLAR, height 5.0 [monument]
        2003-06-12T02:00:00Z to 2012-05-01T03:00:00Z
          antenna   known      TRM29659.00 [a2, corrected]
          receiver  conflict   TRIMBLE 5700 [r1]
          receiver  conflict   TRIMBLE 5700, serial 77 [r1, corrected]
          mount     known      PILLAR, height 5.0 [monument]
        2012-05-01T03:00:00Z onward
          antenna   known      TRM29659.00 [a2, corrected]
          receiver  conflict   TRIMBLE 5700, serial 77 [r1, corrected]
          mount     known      PILLAR, height 5.0 [monument]

      {quiet_lake_timeline}

      Contradictions: 1
        HILL: receiver r1 has versions that disagree, and none is the latest
          hill.xml:6: TRIMBLE 5700, installed 2001-04-02T10:00:00Z, removed 2012-05-01T03:00:00Z
          ours.xml:14: TRIMBLE 5700, serial 77, installed 2001-04-02T10:00:00Z, not removed (correction of 2004-01-31T15:00:00Z/2004-02-01T15:00:00Z)

      Replaced editions: 1
        HILL old.xml, prepared 2003-07-01Z

      Jumps: 1
        HILL 2003-06-12: maintenance
          antenna removed 2003-06-12T02:00:00Z: TRM23903.00 [a1, corrected]
          antenna installed 2003-06-12T02:00:00Z: TRM29659.00 [a2, corrected]
          neighbors stayed still: LAKE

      """
  })
}

test "a correction goes by its id, even if a new edition gives that to another piece"
    with scenarios {
  with_tool(() => {
    corrected = entry(:antenna, "a1", "OLD", "2001-04-02T10:00:00", more: "<serial>0220</serial>")
    numbered = correction("2002-01-15", corrected)
    write_file(
      "ours.xml",
      "<stationLog station='HILL' utcOffset='Z'><corrections>{numbered}</corrections></stationLog>",
    )
    write_file("old.xml", edition("2001-05-01", [antenna("a1", "OLD")]))
    write_file("new.xml", edition("2003-07-01", [
      antenna("a0", "OLD", removed: "2003-06-12T02:00:00Z"),
      antenna("a1", "NEW", "2003-06-12T02:00:00Z"),
    ]))
    (timeline, _) = run_command("ours.xml old.xml new.xml").stdout.cut_text("\n\n")
    expect timeline == """
      Timeline of HILL
        2001-04-02T10:00:00Z to 2003-06-12T02:00:00Z
          antenna   conflict   OLD [a0]
          antenna   conflict   OLD, serial 0220 [a1, corrected]
          receiver  gap
          mount     known      PILLAR, height 5.0 [monument]
        2003-06-12T02:00:00Z onward
          antenna   known      OLD, serial 0220 [a1, corrected]
          receiver  gap
          mount     known      PILLAR, height 5.0 [monument]
      """
  })
}

test "a bad time stops the run, even in an edition that would be replaced" with scenarios {
  with_tool(() => {
    trimble = receiver("r1", "TRIMBLE 5700")
    write_file("new.xml", edition("2004-01-15", [trimble, antenna("a1", "TRM23903.00")]))
    write_file("old.xml", edition("2001-05-01", [
      trimble,
      antenna("a1", "TRM23903.00", removed: "2001-04-31"),
    ]))
    expect run_command("new.xml old.xml") == refused("old.xml:7: {window.not_a_time("2001-04-31")}")
  })
}
