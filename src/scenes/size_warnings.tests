// The warning that --min-mm gives of a list whose size column may be misnamed.
import server/scenarios { CommandResult, run_command, write_file }
import ../main { refused, with_a_and_b }

fn size_warning(file: Str, lacking: Str) -> Text {
  "station-history: {file}: warning: a column is ignored and the list lacks {lacking}, so --min-mm"
    + " may leave out a large jump\n"
}

test "--min-mm warns of a size column that may be misnamed" with scenarios {
  with_a_and_b("station,time,east_mm,north_mm,up (mm)\nA,2012-05-05,1,1,40\n", () => {
    expect run_command("a.xml --jumps jumps.csv --min-mm 3") == CommandResult {
      exit_code: 0,
      stdout: run_command("a.xml").stdout + "\nJumps: 0 (1 left out)\n",
      stderr: size_warning("jumps.csv", "up_mm"),
    }
  })
}

test "a warning escapes its file's name, and a refused run has none" with scenarios {
  with_a_and_b("station,time\nA\n", () => {
    write_file("x\u{1b}.csv", "station,time,up_mm,\n")
    warned = run_command("a.xml --jumps x\u{1b}.csv --min-mm 0")
    expect warned.exit_code == 0
      and warned.stderr == size_warning(`x\x1b.csv`, "east_mm and north_mm")
    expect run_command("a.xml --jumps x\u{1b}.csv --jumps jumps.csv --min-mm 0")
      == refused("jumps.csv:2: a row has a different number of cells than the header")
  })
}

type Heading = absent | plain | loud | misnamed

// The headings are for east, north and up, in that order.
data Header { sizes: [Heading; 3], has_note: Bool }

const size_names: List<Text> = ["east_mm", "north_mm", "up_mm"]

fn Header.names(self) -> List<Text> {
  var names: List<Text> = if @has_note { ["note"] } else { [] }
  for at, name in size_names {
    match @sizes[at] {
      :absent => {}
      :plain => names.push(name)
      :loud => names.push(" {name.upper_ascii()}")
      :misnamed => names.push(name.replace("_mm", " (mm)"))
    }
  }

  names
}

// Returns a list of one jump, which is 1 mm in each column.
fn list_under(names: [Text]) -> Text {
  "{(["station", "time"] + names).join(",")}\nA,2012-05-05{",1".repeat(names.size)}\n"
}

test "--min-mm warns of just the lists with some sizes and an ignored column, and reports the same" (
  headers: [Header; 3],
  is_json: Bool,
) with scenarios {
  with_a_and_b("", () => {
    var arguments = if is_json { "a.xml --json" } else { "a.xml" }
    var tidied = copy arguments
    var warnings = ""
    for at, header in headers {
      names = header.names()
      given = size_names.filter(size => names.any(name => name.trim().lower_ascii() == size))
      lacking = size_names.filter(size => not given.has(size))
      if given.size is 1 | 2 and names.size > given.size {
        warnings.add(size_warning("{at}.csv", lacking.join(" and ")))
      }

      write_file("{at}.csv", list_under(names))
      write_file("tidy{at}.csv", list_under(given))
      arguments.add(" --jumps {at}.csv")
      tidied.add(" --jumps tidy{at}.csv")
    }

    quiet = run_command("{tidied} --min-mm 3")
    expect quiet.exit_code == 0 and quiet.stderr == ""
    expect run_command("{arguments} --min-mm 3") == CommandResult { ..quiet, stderr: warnings }
    expect run_command(arguments) == run_command(tidied)
  })
}
