// How the report shows entries that can't all be true.
import server/scenarios { run_command, write_file }
import ../handwritten { correction, entry, own_log, swapped }
import ../main { with_a_and_b, with_tool }

test "each kind of contradiction is shown with its evidence" with scenarios {
  with_tool(() => {
    write_file(
      "x.xml",
      """
        <stationLog station="lake" utcOffset="+09:00">
          <position latitude="35.5" longitude="140.33"/>
          <corrections><correction issued="2013-01-01">
            <antenna id="a1"><withdrawn/></antenna>
            <antenna id="a1"><model>A</model><installed>2002-02-02</installed><removed>2002-02-01</removed></antenna>
            <mount id="m9"><withdrawn/></mount>
          </correction></corrections>
        </stationLog>
        """,
    )
    (_, listed) = run_command("lake.xml x.xml").stdout.cut_text("\n\n")
    expect listed == """
      Contradictions: 4
        LAKE: antenna a1 has versions that disagree, and none is the latest
          x.xml:4: withdrawn (correction of 2013-01-01+09:00)
          x.xml:5: A, installed 2002-02-02+09:00, removed 2002-02-01+09:00 (correction of 2013-01-01+09:00)
        LAKE: mount m9 is corrected, but no log has the original
          x.xml:6: withdrawn (correction of 2013-01-01+09:00)
        LAKE: antenna a1 isn't removed after it's installed
          x.xml:5: A, installed 2002-02-02+09:00, removed 2002-02-01+09:00
        LAKE: the logs give different positions
          lake.xml:2: latitude 36.05, longitude 140.33
          x.xml:1: latitude 35.5, longitude 140.33

      """
  })
}

test "a one-day stay is a contradiction if two others fill that day between them" with scenarios {
  with_tool(() => {
    write_file(
      "x.xml",
      """
        <stationLog station="X" utcOffset="Z"><antennas>
          <antenna id="a"><model>A</model><installed>2001-01-01</installed><removed>2005-06-01T12:00:00</removed></antenna>
          <antenna id="b"><model>B</model><installed>2005-06-01T12:00:00</installed></antenna>
          <antenna id="c"><model>C</model><installed>2005-06-01</installed><removed>2005-06-01</removed></antenna>
          <antenna id="d"><model>D</model><installed>2000-01-01</installed><removed>2001-01-01</removed></antenna>
        </antennas></stationLog>
        """,
    )
    (timeline, listed) = run_command("x.xml").stdout.cut_text("\n\n")
    expect listed == """
      Contradictions: 1
        X: antenna c is left no time by the other entries
          x.xml:4: C, installed 2005-06-01Z, removed 2005-06-01Z
          x.xml:2: A, installed 2001-01-01Z, removed 2005-06-01T12:00:00Z
          x.xml:3: B, installed 2005-06-01T12:00:00Z, not removed

      """
    expect timeline.count("conflict   C [c]") == 2 and timeline.count("conflict") == 4
  })
}

test "a station's contradictions are in one order, whichever log is named first" with scenarios {
  with_tool(() => {
    antennas = [
      entry(:antenna, "a1", "OLD", removed: "2010-06-05T12:00"),
      entry(:antenna, "a2", "NEW", "2010-05-05T12:00"),
    ]
    backwards = entry(:receiver, "r1", "RX", removed: "1999-01-01T12:00")
    write_file("a.xml", own_log("A", "36.5", antennas, [backwards], mounts: []))
    write_file(
      "b.xml",
      """
        <stationLog station="a" utcOffset="+09:00">
        <position latitude="36.75" longitude="140.25"/>
        <corrections>{correction("2012-01-01", "<mount id='m9'><withdrawn/></mount>")}</corrections>
        </stationLog>
        """,
    )
    expect run_command(each("b.xml a.xml", "a.xml b.xml")).stdout == """
      Timeline of A
        2000-01-01T12:00:00+09:00 to 2010-05-05T12:00:00+09:00
          antenna   known      OLD [a1]
          receiver  gap
          mount     gap
        2010-05-05T12:00:00+09:00 to 2010-06-05T12:00:00+09:00
          antenna   conflict   OLD [a1]
          antenna   conflict   NEW [a2]
          receiver  gap
          mount     gap
        2010-06-05T12:00:00+09:00 onward
          antenna   known      NEW [a2]
          receiver  gap
          mount     gap

      Contradictions: 4
        A: mount m9 is corrected, but no log has the original
          b.xml:3: withdrawn (correction of 2012-01-01+09:00)
        A: receiver r1 isn't removed after it's installed
          a.xml:7: RX, installed 2000-01-01T12:00:00+09:00, removed 1999-01-01T12:00:00+09:00
        A: antenna a1 and antenna a2 are installed at the same time
          a.xml:4: OLD, installed 2000-01-01T12:00:00+09:00, removed 2010-06-05T12:00:00+09:00
          a.xml:5: NEW, installed 2010-05-05T12:00:00+09:00, not removed
        A: the logs give different positions
          a.xml:1: latitude 36.5, longitude 140.25
          b.xml:1: latitude 36.75, longitude 140.25

      """
  })
}

test "an entry that's left no time casts doubt on the swap that fills its day" with scenarios {
  with_a_and_b("station,time\nA,2010-05-05\n", () => {
    spare = entry(:antenna, "a3", "SPARE", "2010-05-05", "2010-05-05")
    write_file("a.xml", own_log("A", antennas: swapped("2010-05-05T12:00") + [spare]))
    expect run_command("a.xml b.xml --jumps jumps.csv").stdout == """
      Timeline of A
        2000-01-01T12:00:00+09:00 to 2010-05-05T00:00:00+09:00
          antenna   known      OLD [a1]
          receiver  known      RX [r1]
          mount     known      PILLAR [m1]
        2010-05-05T00:00:00+09:00 to 2010-05-05T12:00:00+09:00
          antenna   conflict   OLD [a1]
          antenna   conflict   SPARE [a3]
          receiver  known      RX [r1]
          mount     known      PILLAR [m1]
        2010-05-05T12:00:00+09:00 to 2010-05-06T00:00:00+09:00
          antenna   conflict   SPARE [a3]
          antenna   conflict   NEW [a2]
          receiver  known      RX [r1]
          mount     known      PILLAR [m1]
        2010-05-06T00:00:00+09:00 onward
          antenna   known      NEW [a2]
          receiver  known      RX [r1]
          mount     known      PILLAR [m1]

      Timeline of B
        2000-01-01T12:00:00+09:00 onward
          antenna   known      OLD [a1]
          receiver  known      RX [r1]
          mount     known      PILLAR [m1]

      Contradictions: 1
        A: antenna a3 is left no time by the other entries
          a.xml:6: SPARE, installed 2010-05-05+09:00, removed 2010-05-05+09:00
          a.xml:4: OLD, installed 2000-01-01T12:00:00+09:00, removed 2010-05-05T12:00:00+09:00
          a.xml:5: NEW, installed 2010-05-05T12:00:00+09:00, not removed

      Jumps: 1
        A 2010-05-05: possible_maintenance
          antenna removed 2010-05-05T12:00:00+09:00, in a contradicted record: OLD [a1]
          antenna installed 2010-05-05+09:00, in a contradicted record: SPARE [a3]
          antenna removed 2010-05-05+09:00, in a contradicted record: SPARE [a3]
          antenna installed 2010-05-05T12:00:00+09:00, in a contradicted record: NEW [a2]
          neighbors stayed still: B

      """
  })
}
