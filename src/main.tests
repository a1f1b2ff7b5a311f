// Runs the real main, with the real Go parser, on a simulated machine. The tests here are about the
// command as a whole. Those in scenes/ show each rule, and those in drawn/ compare it with models.
import server/scenarios { CommandResult, run_command, start_command, write_file }
import ./handwritten { own_log, swapped }

const hill: [u8] = embed "../examples/hill.xml"
pub const lake: [u8] = embed "../examples/lake.xml"
const jumps: [u8] = embed "../examples/jumps.csv"

pub fn with_tool(scene: fn()) {
  scenarios.run(main, autostart: false, () => {
    write_file("hill.xml", hill)
    write_file("lake.xml", lake)
    write_file("jumps.csv", jumps)
    scene()
  })
}

// A swapped its antenna on 2010-05-05, and B is 11 km away.
pub fn with_a_and_b(list: Str, scene: fn()) {
  with_tool(() => {
    write_file("a.xml", own_log("A", "36.0", swapped("2010-05-05")))
    write_file("b.xml", own_log("B", "36.1"))
    write_file("jumps.csv", list)
    scene()
  })
}

// Returns what jumps.csv and the options add to the report on the logs alone.
pub fn jump_section(logs: Str, options: Str = "") -> Text {
  run = run_command("{logs} --jumps jumps.csv {options}")
  expect run.exit_code == 0 and run.stderr == ""
  run.stdout.strip_prefix(run_command(logs).stdout + "\n") else panic("the timelines are the same")
}

// Returns the label of each jump in the example.
pub fn labels_with(options: Str) -> Text {
  lines = jump_section("hill.xml lake.xml", options).lines()
  expect lines[0] == "Jumps: 5"
  headings = lines[1..].filter(line => not line.starts_with("    "))
  headings.filter_map(line => line.words().last()).join(" ")
}

pub fn refused(message: Str) -> CommandResult {
  CommandResult { exit_code: 2, stderr: "station-history: {message}\n" }
}

test "the order of the logs doesn't change the report, and nor does a repeat" with scenarios {
  with_tool(() => {
    expect run_command("hill.xml lake.xml").exit_code == 0
    expect run_command("hill.xml lake.xml") == run_command("lake.xml hill.xml lake.xml")
  })
}

test "one bad log stops the run, with nothing printed" with scenarios {
  with_tool(() => {
    write_file("cut.xml", hill[..200])
    expect run_command("lake.xml cut.xml") == refused("cut.xml:6: unexpected EOF")
    expect run_command("lake.xml x.xml") == refused("x.xml: no such file or folder")
    expect run_command("").exit_code == 2
  })
}

test "a reader that goes away ends the tool with 141" with scenarios {
  with_tool(() => {
    process = start_command("hill.xml")
    process.close_output()
    expect process.wait_for_exit(1m) == 141
  })
}
