// Reads the CSV list of position jumps.
import csv
import unicode
import ./station_log { station_code }
import ./window { Window }

pub type Millimeters = F64 where it.is_finite(), "must be a number"

// The displacement is only passed on to the report.
pub data Jump {
  station: Text,
  time: Text,  // as it was written
  window: Window,
  east_mm: Millimeters? = none,
  north_mm: Millimeters? = none,
  up_mm: Millimeters? = none,
}

data Row {
  station: Text,
  time: Text,
  east_mm: Millimeters?,
  north_mm: Millimeters?,
  up_mm: Millimeters?,
}

Row is csv.Csv

pub data BadList { line: Int, message: Text }

pub fn parse(text: Str) -> List<Jump> {
  read_rows(text) catch e {
    fail match e {
      BadList(bad) => bad
      csv.ParseError(bad) => BadList { line: bad.line, message: "{bad.kind.message()}" }
      csv.RecordError(bad) => BadList { line: bad.line, message: "{bad.column} {bad.message}" }
    }
  }
}

fn read_rows(text: Str) -> List<Jump> {
  var reader = csv.named_reader(text, ',')
  reader.rename_columns(name => unicode.trim(name).lower_ascii())
  if not reader.names.has("station") or not reader.names.has("time") {
    fail BadList { line: 1, message: "the first row must name the columns station and time" }
  }

  options = csv.RecordOptions { allow_missing: ["east_mm", "north_mm", "up_mm"], trim_cells: true }
  var jumps = List<Jump>()
  while reader.next() {
    Row { station, time: time_cell, east_mm, north_mm, up_mm } = reader.decode<Row>(options)
    if station.is_blank() {
      fail BadList { line: reader.line, message: "the station is missing" }
    }

    time = unicode.trim(time_cell)
    when = Window.parse(time, 0)
      else fail BadList { line: reader.line, message: window.not_a_time(time) }
    jumps.push(Jump {
      station: station_code(station),
      time,
      window: when,
      east_mm,
      north_mm,
      up_mm,
    })
  }

  jumps
}
