// Runs the program on drawn networks, and compares its reports with the models and with each other.
import json
import server/scenarios { run_command, write_file }
import ../main { with_tool }
import ../refusals { edited }
import ./findings { findings_in, replaced_editions_in }
import ./model
import ./text_model { evened }
import ./world { Edits, HalfMm, LogFile, Sizes, Visits, World, file_name, mm_text }

type Hours = Int where 0 <= it <= 30

table Reach | km: Int {
  next_door | 50
  two_doors | 60
}

test "the report on drawn logs, corrections, positions and jumps agrees with a slow model" (
  edits: Edits,
  hours: Hours,
  reach: Reach,
) with scenarios {
  drawn = World.after(edits)
  with_tool(() => {
    run = run_command("{drawn.write_files()} --within {hours}h --radius-km {reach.km} --json")
    expect run.exit_code == 0 and run.stderr == ""

    found = findings_in(run.stdout)
    expected = model.findings(drawn, hours, reach.km)

    // The first of these gives the shorter message, and the second also counts repeats.
    expect Set.of(found).difference(Set.of(expected)) == Set.of(expected).difference(Set.of(found))
    expect found.sorted() == expected.sorted()
  })
}

test "the report on drawn editions agrees with the model, and with the same entries in our own XML" (
  visits: Visits,
  edits: Edits,
  hours: Hours,
) with scenarios {
  drawn = World.after(edits, visits)
  with_tool(() => {
    run = run_command("{drawn.write_files()} --within {hours}h --json")
    expect run.exit_code == 0 and run.stderr == ""
    expect replaced_editions_in(run.stdout) == model.replaced_editions(drawn)

    found = findings_in(run.stdout).sorted()
    expect found == model.findings(drawn, hours, 50).sorted()

    by_hand = run_command("{model.converted(drawn).write_files()} --within {hours}h --json")
    expect found == findings_in(by_hand.stdout).sorted()
  })
}

table Zero | written: Text {
  plain    | "0"
  decimal  | "0.000"
  negative | "-0.0"
  exponent | "+0e3"
}

// Gives a position to a log that has none. It adds no line, since reports give the entries' lines.
fn placed_at(log: LogFile, latitude: Zero, longitude: Zero) -> Text {
  if log.prepared is none {
    position = "<position latitude='{latitude.written}' longitude='{longitude.written}'/>"
    edited(log.text(), "<antennas>", "{position}<antennas>")
  } else {
    edited(log.text(), "<gml:pos>", "<gml:pos>{latitude.written} {longitude.written}")
  }
}

test "a position of 0, 0 gives the same report as no position, in drawn logs of either form" (
  visits: Visits,
  edits: Edits,
  latitude: Zero,
  longitude: Zero,
) with scenarios {
  drawn = World.after(edits, visits)
  with_tool(() => {
    arguments = drawn.write_files()
    without = run_command(arguments)
    expect without.exit_code == 0

    for at, log in drawn.logs {
      if log.step is none {
        write_file(file_name(at), placed_at(log, latitude, longitude))
      }
    }

    expect run_command(arguments) == without
  })
}

test "the text report on drawn logs says what the JSON does, line for line" (edits: Edits)
    with scenarios {
  expect_same_reports(World.after(edits))
}

test "so does the text report on drawn editions" (visits: Visits, edits: Edits) with scenarios {
  expect_same_reports(World.after(edits, visits))
}

fn expect_same_reports(drawn: World, options: Str = "") {
  with_tool(() => {
    arguments: Text = "{drawn.write_files()} {options}".trim()
    expected = text_model.lines_for(run_command("{arguments} --json").stdout)
    expect run_command(arguments).stdout.lines().map(evened) == expected.map(line => evened(line))
  })
}

type MinHalfMm = HalfMm where it >= 0

// Each edit adds at most one jump.
fn measured_world(edits: Edits, sizes: [Sizes; 12]) -> World {
  var drawn = World.after(edits)
  for at, edit jump in drawn.jumps { jump.sizes = sizes[at] }
  drawn
}

test "the report on drawn sizes and a drawn --min-mm agrees with the model" (
  edits: Edits,
  sizes: [Sizes; 12],
  least: MinHalfMm,
  hours: Hours,
) with scenarios {
  drawn = measured_world(edits, sizes)
  with_tool(() => {
    run = run_command("{drawn.write_files()} --within {hours}h --min-mm {mm_text(least)} --json")
    expect run.exit_code == 0 and run.stderr == ""
    expect findings_in(run.stdout).sorted() == model.findings(drawn, hours, 50, least).sorted()

    report = json.parse(run.stdout)
    staying = drawn.jumps.filter(jump => not model.is_left_out(jump, least))
    listed = report.at("jumps").items().map(each => each.at("jump"))
    expect listed.map(jump => "{jump.at("station").text()} {jump.at("time").text()}")
      == staying.map(jump => "{jump.site.code} {jump.when.written()}")
    expect listed.size + report.at("left_out_jump_count").int() == drawn.jumps.size
  })
}

test "with --min-mm, the text still says what the JSON does" (
  edits: Edits,
  sizes: [Sizes; 12],
  least: MinHalfMm,
) with scenarios {
  expect_same_reports(measured_world(edits, sizes), "--min-mm {mm_text(least)}")
}
