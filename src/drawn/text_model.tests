// A model of the text report, which works out each line from the JSON report.
import json
import ../window { Window }
import ./findings { editions_at }

// The lines are those of the text report once both are `evened`.
pub fn lines_for(json_report: Str) -> List<Text> {
  report = json.parse(json_report)
  stations = report.at("stations").items().list()
  labeled = report.at("jumps").items().list()

  var lines = stations.flat_map(timeline_lines) + contradiction_lines(stations)
  lines.append(replaced_lines(stations))
  left_out =
    report.root().get("left_out_jump_count").map(count => " ({count.int()} left out)") else ""
  lines.append(["", "Jumps: {labeled.size}{left_out}"])
  for each in labeled { lines.append(jump_lines(each, stations)) }
  lines
}

const punctuation = ascii_set(":,()")

// Evens out a line's spaces and punctuation, and puts each time or day as its first moment in UTC.
pub fn evened(line: Str) -> Text {
  words = line.words().map(word => word.trim_chars(punctuation))
  words
    .map(word => Window.parse(word.cut('/').0, 0).map(time => "{time.first}") else word)
    .join(" ")
}

fn record_text(record: json.Node) -> Text {
  origin = if record.at("corrected").bool() { ", corrected" } else { "" }
  "{record.at("model").text()} [{record.at("id").text()}{origin}]"
}

fn timeline_lines(station: json.Node) -> List<Text> {
  var lines: List<Text> = ["Timeline of {station.at("station").text()}"]
  for period in station.at("periods").items() {
    until = period.at("end").as_text().map(end => "to {end}") else "onward"
    lines.push("{period.at("start").text()} {until}")
    for kind in ["antenna", "receiver", "mount"] {
      heading = "{kind} {period.at(kind).at("status").text()}"
      records = period.at(kind).at("records").items().map(each => "{heading} {record_text(each)}")
      lines.append(if records.is_empty() { [heading] } else { records })
    }
  }

  if lines.size == 1 { lines.push("no equipment is recorded") }
  lines + [""]
}

fn contradiction_lines(stations: [json.Node]) -> List<Text> {
  count = stations.sum(station => station.at("contradictions").items().count())
  var lines: List<Text> = ["Contradictions: {count}"]
  for station in stations {
    for contradiction in station.at("contradictions").items() {
      lines.push("{station.at("station").text()}: {contradiction.at("problem").text()}")
      for each in contradiction.at("evidence").items() {
        lines.push("{each.at("source").text()}: {each.at("says").text()}")
      }
    }
  }

  lines
}

fn replaced_lines(stations: [json.Node]) -> List<Text> {
  count = stations.sum(station => editions_at(station).size)
  var lines: List<Text> = if count == 0 { [] } else { ["", "Replaced editions: {count}"] }
  for station in stations {
    for each in editions_at(station) {
      prepared = each.at("prepared").at("earliest").text()
      lines.push("{station.at("station").text()} {each.at("file").text()}, prepared {prepared}")
      for change in each.at("dropped").items() {
        what = ["kind", "action", "earliest"].map(name => change.at(name).text()).join(" ")
        lines.push("dropped: {what}: {record_text(change.at("record"))}")
      }
    }
  }

  lines
}

pub fn jump_text(jump: json.Node) -> Text {
  sizes =
    ["east", "north", "up"].filter_map(axis => " {axis} {(try jump.get("{axis}_mm")).float()} mm")
  "{jump.at("station").text()} {jump.at("time").text()}{sizes.join("")}"
}

fn jump_lines(labeled: json.Node, stations: [json.Node]) -> List<Text> {
  var lines: List<Text> = ["{jump_text(labeled.at("jump"))}: {labeled.at("label").text()}"]
  code = labeled.at("jump").at("station").text()
  if stations.all(each => each.at("station").text() != code) {
    lines.push("the station has no log")
  }

  for change in labeled.at("changes").items() {
    what = ["kind", "action", "earliest"].map(name => change.at(name).text()).join(" ")
    doubt = if change.at("contradicted").bool() { ", in a contradicted record" } else { "" }
    lines.push("{what}{doubt}: {record_text(change.at("record"))}")
  }

  beside = labeled.at("neighbor_jumps").items().map(jump_text)
  unplaced = Set.of(labeled.at("unplaced_jumps").items().map(each => "{each.at("station").text()}"))
  still = labeled.at("still_neighbors").items().map(each => "{each.text()}")
  for jump in beside { lines.push("neighbor jumped: {jump}") }
  if not unplaced.is_empty() {
    lines.push("jumped at an unknown distance: {unplaced.keys().join(", ")}")
  }

  if not still.is_empty() { lines.push("neighbors stayed still: {still.join(", ")}") }
  if still.is_empty() and beside.is_empty() {
    lines.push("no neighbor is known to have been running")
  }

  lines
}
