// station-history [--jumps FILE]... [--min-mm MM] [--json] LOG...
//
// Reads the files, and prints the report. The other modules have the rules.
import cli
import io
import system
import ./json_report
import ./jump_list { Jump, JumpList, Threshold }
import ./labels { Labeler, Tolerance }
import ./log_file
import ./network { Network, Radius }
import ./station { Station }
import ./station_log { StationLog }
import ./text_report

// Builds equipment timelines from stations' XML logs, and labels jumps in their positions.
data Options {
  logs: LogFiles,
  jumps: List<cli.File>,     // a CSV list of jumps, with the columns station and time
  within: Tolerance = 24h,   // how far apart two events can be and still coincide
  radius_km: Radius = 50.0,  // how far apart neighbors can be
  // leave out jumps that are smaller than this in each direction that they give
  min_mm: Threshold?,
  json: Bool,  // print JSON in place of text
}

type LogFiles = List<cli.File> where it.size > 0, "name at least one log"

Options is cli.Cli {
  logs as "LOG",
  jumps as "--jumps FILE",
  within as "--within TIME",
  radius_km as "--radius-km KM",
  min_mm as "--min-mm MM"
}

data BadInput { message: Text }

fn read_log(file: cli.File) -> StationLog {
  document = io.read(file.path()) catch e { fail BadInput { message: e.unquoted() } }
  log_file.parse(file.text(), document) catch e {
    fail BadInput { message: "{file.text()}:{e.line}: {e.message}" }
  }
}

fn read_jumps(file: cli.File) -> JumpList {
  text = io.read_text(file.path()) catch e { fail BadInput { message: e.unquoted() } }
  jump_list.parse(text) catch e {
    fail BadInput { message: "{file.text()}:{e.line}: {e.message}" }
  }
}

// `labeler` is none if no list of jumps was given.
data Inputs { stations: List<Station>, labeler: Labeler?, warnings: List<Text> = [] }

// One bad file stops the run, since the log that was skipped might hold a correction.
fn read_inputs(options: Options) -> Inputs {
  stations = station.from_logs(options.logs.map(file => read_log(file)))
  if options.jumps.is_empty() { return Inputs { stations, labeler: none } }

  var jumps = List<Jump>(), warnings = List<Text>()
  for file in options.jumps {
    list = read_jumps(file)
    if options.min_mm is not none and not list.sizes_in_doubt.is_empty() {
      warnings.push(warning_of_sizes(file, list.sizes_in_doubt))
    }

    jumps.append(list.jumps)
  }

  labeler =
    Labeler.new(jumps, Network.new(stations, options.radius_km), options.within, options.min_mm)
  Inputs { stations, labeler, warnings }
}

fn warning_of_sizes(file: cli.File, lacking: [Text]) -> Text {
  "{file.text()}: warning: a column is ignored and the list lacks {lacking.join(" and ")}, so"
    + " --min-mm may leave out a large jump"
}

fn complain(exit_code: u8, message: Str) -> u8 {
  io.report(exit_code, "station-history: {system.unquoted_line(message)}")
}

fn main() -> u8 {
  options = cli.read<Options>("station-history") catch e { return cli.report(e) }
  inputs = read_inputs(options) catch e { return complain(2, e.message) }
  for warning in inputs.warnings { Log.line("station-history: {system.unquoted_line(warning)}") }
  io.with_stdout(add => if options.json {
    json_report.write(inputs.stations, inputs.labeler, add)
  } else {
    text_report.write(inputs.stations, inputs.labeler, add)
  }) catch e {
    return complain(3, "the output is incomplete: {e}")
  }

  0
}
