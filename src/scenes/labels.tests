// What a jump's label depends on: the options, and the other stations' jumps.
import server/scenarios { run_command, write_file }
import ../main { jump_section, labels_with, with_tool }

test "the options set what's near in time and in space" with scenarios {
  with_tool(() => {
    expect labels_with("") == "maintenance unexplained shared shared possible_maintenance"
    expect labels_with("--within 0s")
      == "unexplained unexplained shared shared possible_maintenance"
    expect labels_with("--radius-km 10")
      == "possible_maintenance unexplained possible_maintenance unexplained possible_maintenance"
    expect run_command(
      "hill.xml {each("--within=-1h", "--radius-km 0", "--radius-km NaN")}"
    ).exit_code == 2
  })
}

test "a jump is shared with a neighbor's that's in another list" with scenarios {
  with_tool(() => {
    write_file("x.csv", "station,time\nLAKE,2003-06-12\n")
    write_file("y.csv", "time,station\n2003-06-12,HILL\n")
    lines = run_command("hill.xml lake.xml --jumps x.csv --jumps y.csv").stdout.lines()
    expect lines.has("  LAKE 2003-06-12: shared") and lines.has("  HILL 2003-06-12: shared")
  })
}

test "a jump at a station with no log is reported, and casts doubt on maintenance" with scenarios {
  with_tool(() => {
    write_file("jumps.csv", "station,time\nhill,2003-06-12\nCAPE,2003-06-12\n")
    expect jump_section("hill.xml lake.xml") == """
      Jumps: 2
        HILL 2003-06-12: possible_maintenance
          antenna removed 2003-06-12+09:00: TRM23903.00, serial 0220 [a1, corrected]
          antenna installed 2003-06-12+09:00: TRM29659.00, serial 0417, radome GSI [a2]
          jumped at an unknown distance: CAPE
          neighbors stayed still: LAKE
        CAPE 2003-06-12: incomplete_log
          the station has no log
          jumped at an unknown distance: HILL
          no neighbor is known to have been running

      """
  })
}
