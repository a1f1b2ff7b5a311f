// station-history [--jumps FILE]... [--json] LOG...
//
// Reads the files, and prints the report. The other modules have the rules.
import cli
import io
import system
import ./json_report
import ./jump_list { Jump }
import ./labels { Tolerance }
import ./network { Network, Radius }
import ./station
import ./station_log { StationLog }
import ./text_report

// Builds equipment timelines from stations' XML logs, and labels jumps in their positions.
data Options {
  logs: LogFiles,
  jumps: List<cli.File>,     // a CSV list of jumps, with the columns station and time (repeatable)
  within: Tolerance = 24h,   // how far apart two events can be and still coincide
  radius_km: Radius = 50.0,  // how far apart neighbors can be
  json: Bool,                // print JSON in place of text
}

type LogFiles = List<cli.File> where it.size > 0, "name at least one log"

Options is cli.Cli {
  logs as "LOG", jumps as "--jumps FILE", within as "--within TIME", radius_km as "--radius-km KM"
}

data BadInput { message: Text }

fn read_log(file: cli.File) -> StationLog {
  document = io.read(file.path()) catch e { fail BadInput { message: e.unquoted() } }
  station_log.parse(file.text(), document) catch e {
    fail BadInput { message: "{file.text()}:{e.line}: {e.message}" }
  }
}

fn read_jumps(file: cli.File) -> List<Jump> {
  text = io.read_text(file.path()) catch e { fail BadInput { message: e.unquoted() } }
  jump_list.parse(text) catch e {
    fail BadInput { message: "{file.text()}:{e.line}: {e.message}" }
  }
}

// One bad file stops the run, since the log that was skipped might hold a correction.
fn report(options: Options) -> Text {
  stations = station.from_logs(options.logs.map(file => read_log(file)))
  jumps = if options.jumps.is_empty() {
    none
  } else {
    labels.label_all(
      options.jumps.flat_map(file => read_jumps(file)),
      Network.new(stations, options.radius_km),
      options.within,
    )
  }

  if options.json { json_report.write(stations, jumps) } else { text_report.write(stations, jumps) }
}

fn complain(exit_code: u8, message: Str) -> u8 {
  io.report(exit_code, "station-history: {system.unquoted_line(message)}")
}

fn main() -> u8 {
  options = cli.read<Options>("station-history") catch e { return cli.report(e) }
  output = report(options) catch e { return complain(2, e.message) }
  io.with_stdout(add => add(output)) catch e { return complain(3, "the output is incomplete: {e}") }
  0
}
