// When a correction replaces an entry, and when it stands beside it.
import server/scenarios { run_command, write_file }
import ../handwritten { correction, entry, own_log }
import ../main { with_tool }

test "a removal that's dated after a correction is shown beside it" with scenarios {
  with_tool(() => {
    original =
      entry(:antenna, "a1", "TRM1", removed: "2012-08-20T10:00:00", more: "<serial>0202</serial>")
    corrected = entry(:antenna, "a1", "TRM1", more: "<serial>0220</serial>")
    write_file("a.xml", own_log("A", antennas: [original], corrections: [
      correction("2004-01-15", corrected),
    ]))
    write_file("jumps.csv", "station,time\nA,2012-08-20\n")
    expect run_command("a.xml --jumps jumps.csv").stdout == """
      Timeline of A
        2000-01-01T12:00:00+09:00 to 2012-08-20T10:00:00+09:00
          antenna   conflict   TRM1, serial 0202 [a1]
          antenna   conflict   TRM1, serial 0220 [a1, corrected]
          receiver  known      RX [r1]
          mount     known      PILLAR [m1]
        2012-08-20T10:00:00+09:00 onward
          antenna   conflict   TRM1, serial 0220 [a1, corrected]
          receiver  known      RX [r1]
          mount     known      PILLAR [m1]

      Contradictions: 1
        A: antenna a1 has versions that disagree, and none is the latest
          a.xml:4: TRM1, serial 0202, installed 2000-01-01T12:00:00+09:00, removed 2012-08-20T10:00:00+09:00
          a.xml:9: TRM1, serial 0220, installed 2000-01-01T12:00:00+09:00, not removed (correction of 2004-01-15+09:00)

      Jumps: 1
        A 2012-08-20: possible_maintenance
          antenna removed 2012-08-20T10:00:00+09:00, in a contradicted record: TRM1, serial 0202 [a1]
          no neighbor is known to have been running

      """
  })
}

test "a correction that has been replaced doesn't replace the original" with scenarios {
  with_tool(() => {
    corrections = [
      correction("2004-01-15", entry(:antenna, "a1", "TRM2", removed: "2003-05-01")),
      correction("2012-08-20", entry(:antenna, "a1", "TRM3")),
    ]
    original = entry(:antenna, "a1", "TRM1", removed: "2012-08-20T10:00:00")
    write_file("a.xml", own_log("A", antennas: [original], corrections: corrections))
    expect run_command("a.xml").stdout == """
      Timeline of A
        2000-01-01T12:00:00+09:00 to 2012-08-20T10:00:00+09:00
          antenna   conflict   TRM1 [a1]
          antenna   conflict   TRM3 [a1, corrected]
          receiver  known      RX [r1]
          mount     known      PILLAR [m1]
        2012-08-20T10:00:00+09:00 onward
          antenna   conflict   TRM3 [a1, corrected]
          receiver  known      RX [r1]
          mount     known      PILLAR [m1]

      Contradictions: 1
        A: antenna a1 has versions that disagree, and none is the latest
          a.xml:4: TRM1, installed 2000-01-01T12:00:00+09:00, removed 2012-08-20T10:00:00+09:00
          a.xml:10: TRM3, installed 2000-01-01T12:00:00+09:00, not removed (correction of 2012-08-20+09:00)

      """
  })
}

test "a removal is replaced by a later correction, another removal or a withdrawal" with scenarios {
  with_tool(() => {
    corrected = entry(:antenna, "a1", "TRM1", more: "<serial>0220</serial>")
    log = own_log(
      "A",
      antennas: [
        entry(:antenna, "a1", "TRM1", removed: "2012-08-20", more: "<serial>0202</serial>"),
      ],
      receivers: [entry(:receiver, "r1", "RX", removed: "2030-05-01T10:00:00")],
      mounts: [entry(:mount, "m0", "tripod", removed: "2012-08-20"), entry(:mount, "m1", "PILLAR")],
      corrections: [
        correction("2004-01-15", corrected),
        correction("2012-08-21", corrected),
        correction("2004-01-15", entry(:receiver, "r1", "RX", removed: "2003-05-01T10:00:00")),
        correction("2004-01-15", "<mount id='m0'><withdrawn/></mount>"),
      ],
    )
    write_file("a.xml", log)
    expect run_command("a.xml").stdout == """
      Timeline of A
        2000-01-01T12:00:00+09:00 to 2003-05-01T10:00:00+09:00
          antenna   known      TRM1, serial 0220 [a1, corrected]
          receiver  known      RX [r1, corrected]
          mount     known      PILLAR [m1]
        2003-05-01T10:00:00+09:00 onward
          antenna   known      TRM1, serial 0220 [a1, corrected]
          receiver  gap
          mount     known      PILLAR [m1]

      Contradictions: 0

      """
  })
}
