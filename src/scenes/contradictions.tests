// How the report shows entries that can't all be true.
import server/scenarios { run_command, write_file }
import ../main { with_tool }

test "each kind of contradiction is shown with its evidence" with scenarios {
  with_tool(() => {
    write_file(
      "x.xml",
      """
        <stationLog station="lake" utcOffset="+09:00">
          <position latitude="35.5" longitude="140.33"/>
          <corrections><correction issued="2013-01-01">
            <antenna id="a1"><withdrawn/></antenna>
            <antenna id="a1"><model>A</model><installed>2002-02-02</installed><removed>2002-02-01</removed></antenna>
            <mount id="m9"><withdrawn/></mount>
          </correction></corrections>
        </stationLog>
        """,
    )
    (_, listed) = run_command("lake.xml x.xml").stdout.cut_text("\n\n")
    expect listed == """
      Contradictions: 4
        LAKE: antenna a1 has versions that disagree, and none is the latest
          x.xml:4: withdrawn (correction of 2013-01-01+09:00)
          x.xml:5: A, installed 2002-02-02+09:00, removed 2002-02-01+09:00 (correction of 2013-01-01+09:00)
        LAKE: mount m9 is corrected, but no log has the original
          x.xml:6: withdrawn (correction of 2013-01-01+09:00)
        LAKE: antenna a1 isn't removed after it's installed
          x.xml:5: A, installed 2002-02-02+09:00, removed 2002-02-01+09:00
        LAKE: the logs give different positions
          lake.xml:2: latitude 36.05, longitude 140.33
          x.xml:1: latitude 35.5, longitude 140.33

      """
  })
}

test "a one-day stay is a contradiction if two others fill that day between them" with scenarios {
  with_tool(() => {
    write_file(
      "x.xml",
      """
        <stationLog station="X" utcOffset="Z"><antennas>
          <antenna id="a"><model>A</model><installed>2001-01-01</installed><removed>2005-06-01T12:00:00</removed></antenna>
          <antenna id="b"><model>B</model><installed>2005-06-01T12:00:00</installed></antenna>
          <antenna id="c"><model>C</model><installed>2005-06-01</installed><removed>2005-06-01</removed></antenna>
          <antenna id="d"><model>D</model><installed>2000-01-01</installed><removed>2001-01-01</removed></antenna>
        </antennas></stationLog>
        """,
    )
    (timeline, listed) = run_command("x.xml").stdout.cut_text("\n\n")
    expect listed == """
      Contradictions: 1
        X: antenna c is left no time by the other entries
          x.xml:4: C, installed 2005-06-01Z, removed 2005-06-01Z
          x.xml:2: A, installed 2001-01-01Z, removed 2005-06-01T12:00:00Z
          x.xml:3: B, installed 2005-06-01T12:00:00Z, not removed

      """
    expect timeline.count("conflict   C [c]") == 2 and timeline.count("conflict") == 4
  })
}
