// These tests run the real main, with the real Go parser, on a simulated machine.
import server/scenarios { CommandResult, run_command, start_command, write_file }

const hill: [u8] = embed "../examples/hill.xml"
const lake: [u8] = embed "../examples/lake.xml"

fn with_tool(scene: fn()) {
  scenarios.run(main, autostart: false, () => {
    write_file("hill.xml", hill)
    write_file("lake.xml", lake)
    scene()
  })
}

fn refused(message: Str) -> CommandResult {
  CommandResult { exit_code: 2, stderr: "station-history: {message}\n" }
}

test "the order of the logs doesn't change the report, and nor does a repeat" with scenarios {
  with_tool(() => {
    expect run_command("hill.xml lake.xml").exit_code == 0
    expect run_command("hill.xml lake.xml") == run_command("lake.xml hill.xml lake.xml")
  })
}

test "each kind of contradiction is shown with its evidence" with scenarios {
  with_tool(() => {
    write_file(
      "x.xml",
      """
        <stationLog station="lake" utcOffset="+09:00">
          <position latitude="35.5" longitude="140.33"/>
          <corrections><correction issued="2013-01-01">
            <antenna id="a1"><withdrawn/></antenna>
            <antenna id="a1"><model>A</model><installed>2002-02-02</installed><removed>2002-02-01</removed></antenna>
            <mount id="m9"><withdrawn/></mount>
          </correction></corrections>
        </stationLog>
        """,
    )
    (_, listed) = run_command("lake.xml x.xml").stdout.cut_text("\n\n")
    expect listed == """
      Contradictions: 4
        LAKE: antenna a1 has versions that disagree, and none is the latest
          x.xml:4: withdrawn (correction of 2013-01-01+09:00)
          x.xml:5: A, installed 2002-02-02+09:00, removed 2002-02-01+09:00 (correction of 2013-01-01+09:00)
        LAKE: mount m9 is corrected, but no log has the original
          x.xml:6: withdrawn (correction of 2013-01-01+09:00)
        LAKE: antenna a1 isn't removed after it's installed
          x.xml:5: A, installed 2002-02-02+09:00, removed 2002-02-01+09:00
        LAKE: the logs give different positions
          lake.xml:2: latitude 36.05, longitude 140.33
          x.xml:1: latitude 35.5, longitude 140.33

      """
  })
}

test "a log can't put a line of its own in the report" with scenarios {
  with_tool(() => {
    write_file("x.xml", `<stationLog station="A&#10;B" utcOffset="Z"/>`)
    expect run_command("x.xml").stdout
      == "Timeline of A\u{fffd}B\n  no equipment is recorded\n\nContradictions: 0\n"
  })
}

test "one bad log stops the run, with nothing printed" with scenarios {
  with_tool(() => {
    write_file("cut.xml", hill[..200])
    expect run_command("lake.xml cut.xml") == refused("cut.xml:6: unexpected EOF")
    expect run_command("lake.xml x.xml") == refused("x.xml: no such file or folder")
    expect run_command("").exit_code == 2
  })
}

test "a reader that goes away ends the tool with 141" with scenarios {
  with_tool(() => {
    process = start_command("hill.xml")
    process.close_output()
    expect process.wait_for_exit(1m) == 141
  })
}
