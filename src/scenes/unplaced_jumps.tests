// How the reports cut short the jumps at an unknown distance.
import json
import server/scenarios { run_command, write_file }
import ../drawn/text_model { jump_text }
import ../drawn/world { When }
import ../handwritten { own_log, swapped }
import ../main { jump_section, with_a_and_b, with_tool }
import ../samples { on }

// On 11 March 2011, A and nine stations with no log jump, N9 twice. Two more jump half a day away.
fn crowded_list() -> Text {
  codes = ["N9", "N8", "N7", "N6", "N5", "N4", "N3", "N2", "N1", "N9"]
  "station,time\nA,2011-03-11\nLATE,2011-03-12T12:00:00\n"
    + codes.map(code => "{code},2011-03-11\n").join("")
    + "EARLY,2011-03-10T12:00:00\n"
}

test "the text names ten stations at an unknown distance, and counts the rest" with scenarios {
  with_tool(() => {
    write_file("a.xml", own_log("A"))
    write_file("jumps.csv", crowded_list())
    lines = jump_section("a.xml").lines()
    expect lines.filter_map(line => line.strip_prefix("    jumped at an unknown distance: ")) == [
      "EARLY, N9, N8, N7, N6, N5, N4, N3, N2, N1 and 1 more",
      "A, N9, N8, N7, N6, N5, N4, N3, N2, N1",
      "EARLY, A, N8, N7, N6, N5, N4, N3, N2, N1 and 1 more",
      "EARLY, A, N9, N7, N6, N5, N4, N3, N2, N1 and 1 more",
      "EARLY, A, N9, N8, N6, N5, N4, N3, N2, N1 and 1 more",
      "EARLY, A, N9, N8, N7, N5, N4, N3, N2, N1 and 1 more",
      "EARLY, A, N9, N8, N7, N6, N4, N3, N2, N1 and 1 more",
      "EARLY, A, N9, N8, N7, N6, N5, N3, N2, N1 and 1 more",
      "EARLY, A, N9, N8, N7, N6, N5, N4, N2, N1 and 1 more",
      "EARLY, A, N9, N8, N7, N6, N5, N4, N3, N1 and 1 more",
      "EARLY, A, N9, N8, N7, N6, N5, N4, N3, N2 and 1 more",
      "EARLY, A, N8, N7, N6, N5, N4, N3, N2, N1 and 1 more",
      "A, N9, N8, N7, N6, N5, N4, N3, N2, N1",
    ]
  })
}

test "the JSON holds ten jumps at an unknown distance, and counts them all" with scenarios {
  with_tool(() => {
    write_file("a.xml", own_log("A"))
    write_file("jumps.csv", crowded_list() + "A,2015-01-01\n")
    output = run_command("a.xml --jumps jumps.csv --json").stdout
    labeled = json.parse(output).at("jumps").items().list()
    expect labeled[0].at("unplaced_jumps").items().map(each => each.at("station").text()).join(" ")
      == "EARLY N9 N8 N7 N6 N5 N4 N3 N2 N1"
    expect labeled.map(each => each.at("unplaced_jump_count").json()).join(" ")
      == "12 11 11 12 12 12 12 12 12 12 12 11 11 0"
    expect output.contains(`"unplaced_jumps":[],"unplaced_jump_count":0,"still_neighbors":[]`)
  })
}

type Stranger = Int where 0 <= it <= 19
type Few = Int where 0 <= it <= 30

// A's antenna is swapped, and it jumps. So do stations with no log, and last of all its neighbor B.
test "only the jumps at an unknown distance are cut short, and the label heeds them all" (
  drawn: [(Stranger, When); 30],
  unplaced_count: Few,
  neighbor_count: Few,
) with scenarios {
  unplaced = drawn[..unplaced_count].map(((number, when)) => ("N{number}", when.written()))
  in_order = unplaced.sorted_by(((_, time)) => on(time).first)
  var codes = List<Text>()
  for (code, _) in in_order { codes.push_unique(code) }

  label = if neighbor_count > 0 {
    "shared"
  } else if unplaced_count > 0 {
    "possible_maintenance"
  } else {
    "maintenance"
  }

  with_a_and_b("station,time\nA,2005-06-01\n", () => {
    write_file("a.xml", own_log("A", antennas: swapped("2005-06-01")))
    rows = unplaced.map(((code, time)) => "{code},{time}\n").join("")
    write_file("x.csv", "station,time\n" + rows + "B,2005-06-05\n".repeat(neighbor_count))
    options = "--jumps x.csv --within 100h"

    report = json.parse(run_command("a.xml b.xml --jumps jumps.csv {options} --json").stdout)
    labeled = report.at("jumps").item(0)
    expect labeled.at("label").text() == label
    expect labeled.at("unplaced_jumps").items().map(jump_text)
      == in_order.first_items(10).map(((code, time)) => "{code} {time}")
    expect labeled.at("unplaced_jump_count").int() == unplaced_count
    expect labeled.at("neighbor_jumps").items().count() == neighbor_count

    lines = jump_section("a.xml b.xml", options).lines()
    expect lines[1] == "  A 2005-06-01: {label}"
    rest = lines[2..]
    evidence = rest[..(rest.find_where(line => not line.starts_with("    ")) else rest.size)]
    more = if codes.size > 10 { " and {codes.size - 10} more" } else { "" }
    named = evidence.filter_map(line => line.strip_prefix("    jumped at an unknown distance: "))
    expect named.join("\n") == codes.first_items(10).join(", ") + more
    expect evidence.count(line => line.contains("neighbor jumped")) == neighbor_count
  })
}
