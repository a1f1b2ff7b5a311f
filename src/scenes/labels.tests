// What a jump's label depends on: the options, and the other stations' jumps.
import server/scenarios { run_command, write_file }
import ../handwritten { own_log, swapped }
import ../main { jump_section, labels_with, with_a_and_b, with_tool }

test "the options set what's near in time and in space" with scenarios {
  with_tool(() => {
    expect labels_with("") == "maintenance unexplained shared shared possible_maintenance"
    expect labels_with("--within 0s")
      == "unexplained unexplained shared shared possible_maintenance"
    expect labels_with("--radius-km 10")
      == "possible_maintenance unexplained possible_maintenance unexplained possible_maintenance"
    expect run_command(
      "hill.xml {each("--within=-1h", "--radius-km 0", "--radius-km NaN")}"
    ).exit_code == 2
  })
}

test "a jump is shared with a neighbor's that's in another list" with scenarios {
  with_tool(() => {
    write_file("x.csv", "station,time\nLAKE,2003-06-12\n")
    write_file("y.csv", "time,station\n2003-06-12,HILL\n")
    lines = run_command("hill.xml lake.xml --jumps x.csv --jumps y.csv").stdout.lines()
    expect lines.has("  LAKE 2003-06-12: shared") and lines.has("  HILL 2003-06-12: shared")
  })
}

test "a jump at a station with no log is reported, and casts doubt on maintenance" with scenarios {
  with_tool(() => {
    write_file("jumps.csv", "station,time\nhill,2003-06-12\nCAPE,2003-06-12\n")
    expect jump_section("hill.xml lake.xml") == """
      Jumps: 2
        HILL 2003-06-12: possible_maintenance
          antenna removed 2003-06-12+09:00: TRM23903.00, serial 0220 [a1, corrected]
          antenna installed 2003-06-12+09:00: TRM29659.00, serial 0417, radome GSI [a2]
          jumped at an unknown distance: CAPE
          neighbors stayed still: LAKE
        CAPE 2003-06-12: incomplete_log
          the station has no log
          jumped at an unknown distance: HILL
          no neighbor is known to have been running

      """
  })
}

test "a station just beyond the radius is no neighbor, even if it jumped" with scenarios {
  with_a_and_b("station,time\nA,2010-05-05\nB,2010-05-05\n", () => {
    write_file("a.xml", own_log("A", antennas: swapped("2010-05-05T12:00")))
    write_file("b.xml", own_log("B", "36.1", [], [], []))
    write_file("c.xml", own_log("C", "35.95"))
    expect run_command("a.xml b.xml c.xml --jumps jumps.csv --radius-km 11").stdout == """
      Timeline of A
        2000-01-01T12:00:00+09:00 to 2010-05-05T12:00:00+09:00
          antenna   known      OLD [a1]
          receiver  known      RX [r1]
          mount     known      PILLAR [m1]
        2010-05-05T12:00:00+09:00 onward
          antenna   known      NEW [a2]
          receiver  known      RX [r1]
          mount     known      PILLAR [m1]

      Timeline of B
        no equipment is recorded

      Timeline of C
        2000-01-01T12:00:00+09:00 onward
          antenna   known      OLD [a1]
          receiver  known      RX [r1]
          mount     known      PILLAR [m1]

      Contradictions: 0

      Jumps: 2
        A 2010-05-05: maintenance
          antenna removed 2010-05-05T12:00:00+09:00: OLD [a1]
          antenna installed 2010-05-05T12:00:00+09:00: NEW [a2]
          neighbors stayed still: C
        B 2010-05-05: incomplete_log
          no neighbor is known to have been running

      """
  })
}
