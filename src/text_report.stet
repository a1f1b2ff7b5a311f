// The report for people to read.
import printf
import ./equipment { Kind }
import ./station { Station }
import ./timeline { Period }
import ./window { moment_text }
import ./wording

pub fn write(stations: [Station]) -> Text {
  var lines = List<Text>()
  for station in stations {
    lines.push("Timeline of {station.code}")
    if station.periods.is_empty() { lines.push("  no equipment is recorded") }
    for period in station.periods { lines.append(period_lines(period, station)) }
    lines.push("")
  }

  lines.append(contradiction_lines(stations))

  // A line break or an escape in a log mustn't be able to forge a line of the report.
  lines.map(line => printf.replace_control_chars(line) + "\n").join("")
}

fn period_lines(period: Period, station: Station) -> List<Text> {
  until = period.end.map(end => "to {moment_text(end, station.offset)}") else "onward"
  var lines: List<Text> = ["  {moment_text(period.start, station.offset)} {until}"]
  for kind in Kind.all {
    heading = "    {kind.name.pad_end(10)}{period.status(kind)}"
    records = period.records_of(kind)
    if records.is_empty() { lines.push(heading) }
    for record in records {
      lines.push("{heading.pad_end(25)}{wording.equipment(record)}")
    }
  }

  lines
}

fn contradiction_lines(stations: [Station]) -> List<Text> {
  var lines: List<Text> = ["Contradictions: {stations.sum(station => station.contradictions.size)}"]
  for station in stations {
    for contradiction in station.contradictions {
      lines.push("  {station.code}: {wording.problem(contradiction)}")
      for each in wording.evidence(contradiction, station.offset) {
        lines.push("    {each.source}: {each.says}")
      }
    }
  }

  lines
}
