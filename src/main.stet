// station-history LOG...
//
// Reads the files, and prints the report. The other modules have the rules.
import cli
import io
import system
import ./station
import ./station_log { StationLog }
import ./text_report

// Builds equipment timelines from stations' XML logs.
data Options { logs: LogFiles }

type LogFiles = List<cli.File> where it.size > 0, "name at least one log"

Options is cli.Cli { logs as "LOG" }

data BadInput { message: Text }

fn read_log(file: cli.File) -> StationLog {
  document = io.read(file.path()) catch e { fail BadInput { message: e.unquoted() } }
  station_log.parse(file.text(), document) catch e {
    fail BadInput { message: "{file.text()}:{e.line}: {e.message}" }
  }
}

// One bad file stops the run, since the log that was skipped might hold a correction.
fn report(options: Options) -> Text {
  stations = station.from_logs(options.logs.map(file => read_log(file)))
  text_report.write(stations)
}

fn complain(exit_code: u8, message: Str) -> u8 {
  io.report(exit_code, "station-history: {system.unquoted_line(message)}")
}

fn main() -> u8 {
  options = cli.read<Options>("station-history") catch e { return cli.report(e) }
  output = report(options) catch e { return complain(2, e.message) }
  io.with_stdout(add => add(output)) catch e { return complain(3, "the output is incomplete: {e}") }
  0
}
