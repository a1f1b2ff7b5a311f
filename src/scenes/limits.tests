// The limits in README.md that no rule's own tests show. The owner has chosen to keep each of them.
import server/scenarios { run_command, write_file }
import ../handwritten { correction, entry, own_log }
import ../main { jump_section, refused, with_a_and_b, with_tool }
import ../published { antenna, edition, pillar, receiver }
import ../refusals { edited }

const one_jump = "station,time\nA,2010-05-05\n"
const unexplained = "Jumps: 1\n  A 2010-05-05: unexplained\n    neighbors stayed still: B\n"

fn edition_of_a(prepared: Str, antennas: [Text], monument: Str = pillar) -> Text {
  edition(prepared, antennas + [receiver("r1", "RX")], monument, station: "A")
}

test "a correction to the monument hides a later rebuilding" with scenarios {
  with_a_and_b(one_jump, () => {
    rebuilt = edited(pillar, "2001-04-02", "2010-05-05")
    write_file("a.xml", edition_of_a("2011-01-01", [antenna("a1", "OLD")], rebuilt))
    expect jump_section("a.xml b.xml").contains("A 2010-05-05: maintenance\n")

    restated = correction("2005-01-01", entry(:mount, "monument", "PILLAR"))
    write_file(
      "ours.xml",
      "<stationLog station='A' utcOffset='Z'><corrections>{restated}</corrections></stationLog>",
    )
    expect jump_section("a.xml b.xml ours.xml") == unexplained
  })
}

test "an edition that's mistyped into the future replaces the right one" with scenarios {
  with_a_and_b(one_jump, () => {
    swap = [antenna("a1", "OLD", removed: "2010-05-05"), antenna("a2", "NEW", "2010-05-05")]
    write_file("right.xml", edition_of_a("2020-01-01", swap))
    write_file("typo.xml", edition_of_a("2105-01-01", [antenna("a1", "OLD")]))
    expect jump_section("right.xml typo.xml b.xml") == unexplained
    expect run_command("right.xml typo.xml").stdout.count("dropped: antenna") == 2
  })
}

test "a correction that's mistyped into the future replaces the right one" with scenarios {
  with_a_and_b(one_jump, () => {
    removed = entry(:antenna, "a1", "OLD", removed: "2010-05-05")
    corrections = [
      correction("2020-01-01", removed),
      correction("2105-01-01", entry(:antenna, "a1", "OLD")),
    ]
    write_file("a.xml", own_log("A", antennas: [removed], corrections: corrections))
    expect jump_section("a.xml b.xml") == unexplained
    expect run_command("a.xml").stdout.ends_with("\nContradictions: 0\n")
  })
}

test "an old edition is taken at its word for all later time" with scenarios {
  with_a_and_b(one_jump + "B,2020-01-01\n", () => {
    write_file("a.xml", edition_of_a("2002-01-01", [antenna("a1", "OLD")]))
    expect jump_section("a.xml b.xml") == """
      Jumps: 2
        A 2010-05-05: unexplained
          neighbors stayed still: B
        B 2020-01-01: unexplained
          neighbors stayed still: A

      """
  })
}

test "ditto marks at the header's end and the next row's start make one header" with scenarios {
  with_a_and_b("left,station,time,\"\n\",A,2010-05-05,seen\n", () => {
    expect jump_section("a.xml") == "Jumps: 0\n"
  })
}

test "some XML that looks harmless is refused" with scenarios {
  not_utf8 = "only UTF-8 is read, so convert the file and its declaration"
  (start, attribute, message) = each(
    ("<?xml version='1.0' encoding='US-ASCII'?>", "", not_utf8),
    ("<?xml version='1.0' encoding='utf8'?>", "", not_utf8),
    ("", "xsi:type='log'", "<stationLog> can't have the attribute xsi:type"),
    ("<!DOCTYPE stationLog [<?note it's?>]>", "", "unexpected EOF"),
  )
  with_tool(() => {
    write_file("a.xml", "{start}<stationLog station=\"A\" utcOffset=\"Z\" {attribute}/>")
    expect run_command("a.xml") == refused("a.xml:1: {message}")
  })
}

test "positions are cited where their logs start, as often as those are named" with scenarios {
  with_tool(() => {
    write_file("x.xml", "\n" + own_log("A", "36.5"))
    write_file("y.xml", own_log("A", "36.75"))
    expect run_command("x.xml y.xml x.xml").stdout.lines().last_items(4) == [
      "  A: the logs give different positions",
      "    x.xml:2: latitude 36.5, longitude 140.25",
      "    x.xml:2: latitude 36.5, longitude 140.25",
      "    y.xml:1: latitude 36.75, longitude 140.25",
    ]
  })
}
