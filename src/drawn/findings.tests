// Puts a JSON report in the words of model.tests, so that the two can be compared.
import json
import ../samples { on }
import ./model

pub fn findings_in(report: Str) -> List<Text> {
  tree = json.parse(report)
  var found = List<Text>()
  for station in tree.at("stations").items() {
    code = station.at("station").text()
    for each in station.at("contradictions").items() {
      found.push("{code}: {problem_in(each.at("problem").text())}")
    }

    for period in station.at("periods").items() {
      for finding in period_findings(period) { found.push("{code} {finding}") }
    }
  }

  for at, jump in tree.at("jumps").items().list() {
    for finding in jump_findings(jump) { found.push("jump {at}: {finding}") }
  }

  found
}

fn problem_in(problem: Str) -> Text {
  entries = problem.strip_suffix(" are installed at the same time") else return problem
  (entry, some(other)) = entries.cut_text(" and ") else panic("an overlap names two entries")
  model.overlap_of(entry, other)
}

fn hour_of(timestamp: Str) -> Int {
  (on(timestamp).first - on("2005-06-01").first).seconds() / 3600
}

fn period_findings(period: json.Node) -> List<Text> {
  start = hour_of(period.at("start").text())
  end = period.at("end").as_text().map(text => hour_of(text)) else Int.max_value()
  var found = List<Text>()
  for kind in ["antenna", "receiver", "mount"] {
    status = period.at(kind).at("status").text()
    ids = period.at(kind).at("records").items().map(each => "{each.at("id").text()}").sorted()
    for hour in model.probed_hours {
      if start <= hour < end { found.push("at {hour}: {kind} {status} {ids}") }
    }
  }

  found
}

fn jump_findings(jump: json.Node) -> List<Text> {
  var found: List<Text> = [jump.at("label").text()]
  for change in jump.at("changes").items() {
    entry = "{change.at("kind").text()} {change.at("record").at("id").text()}"
    found.push(
      "{entry} {change.at("action").text()}, contradicted: {change.at("contradicted").json()}"
    )
  }

  for list in ["neighbor_jumps", "unplaced_jumps"] {
    for other in jump.at(list).items() {
      found.push("{list} {other.at("station").text()} {other.at("time").text()}")
    }
  }

  found.push("{jump.at("unplaced_jump_count").int()} unplaced")
  for code in jump.at("still_neighbors").items() { found.push("{code.text()} stayed still") }
  found
}

pub fn editions_at(station: json.Node) -> List<json.Node> {
  listed = station.get("replaced_editions") else return []
  listed.items().list()
}

fn hours_in(window: json.Node) -> List<Int> {
  first = hour_of(window.at("earliest").text())
  day = List.filled_by(24, hour => first + hour)
  if window.at("latest").text().ends_with(":59:59.999999Z") { day } else { [first] }
}

pub fn replaced_editions_in(report: Str) -> List<Text> {
  tree = json.parse(report)
  var found = List<Text>()
  for station in tree.at("stations").items() {
    for each in editions_at(station) {
      prepared = hours_in(each.at("prepared"))
      found.push("{station.at("station").text()} {each.at("file").text()} {prepared}")
      for change in each.at("dropped").items() {
        entry = "{change.at("kind").text()} {change.at("record").at("id").text()}"
        found.push("{entry} {change.at("action").text()} {hours_in(change)}")
      }
    }
  }

  found
}
