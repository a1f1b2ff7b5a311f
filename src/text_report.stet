// The report for people to read.
import io
import printf
import time
import ./equipment { Change, Kind }
import ./jump_list { Jump }
import ./labels { LabeledJump, Labeler }
import ./station { Station }
import ./timeline { Period }
import ./window { moment_text }
import ./wording

pub fn write(stations: [Station], labeler: Labeler?, add: fn([u8]) fails io.Error) {
  // Every jump that stays is labeled and written, once for each time it's listed, in the order
  // given.
  claim before write_jump(labeled, _, _) {
    labeler is some(given) and given.has_at(write_jump.calls.size, labeled)
  }

  claim if succeeds {
    write_jump.calls.size == (labeler?.kept().size else 0) and write_jump never failed
  }

  for station in stations { add(joined(timeline_lines(station))) }
  add(joined(contradiction_lines(stations)))
  add(joined(replaced_lines(stations)))

  given = labeler else return
  offsets = Map.of(stations, station => (station.code, station.offset))
  kept = given.kept()
  left_out = given.left_out_count().map(count => " ({count} left out)") else ""
  add("\nJumps: {kept.size}{left_out}\n")
  for jump in kept {
    write_jump(given.label(jump), offsets.get(jump.station), add)
  }
}

fn write_jump(labeled: LabeledJump, offset: time.Offset?, add: fn([u8]) fails io.Error) {
  add(joined(jump_lines(labeled, offset)))
}

// A line break or an escape in a log mustn't be able to forge a line of the report.
fn joined(lines: [Text]) -> Text {
  lines.map(line => printf.replace_control_chars(line) + "\n").join("")
}

fn timeline_lines(station: Station) -> List<Text> {
  var lines: List<Text> = ["Timeline of {station.code}"]
  if station.periods.is_empty() { lines.push("  no equipment is recorded") }
  for period in station.periods { lines.append(period_lines(period, station)) }
  lines + [""]
}

fn period_lines(period: Period, station: Station) -> List<Text> {
  until = period.end.map(end => "to {moment_text(end, station.offset)}") else "onward"
  var lines: List<Text> = ["  {moment_text(period.start, station.offset)} {until}"]
  for kind in Kind.all {
    heading = "    {kind.name.pad_end(10)}{period.status(kind)}"
    records = period.records_of(kind)
    if records.is_empty() { lines.push(heading) }
    for record in records {
      lines.push("{heading.pad_end(25)}{wording.equipment(record)}")
    }
  }

  lines
}

fn contradiction_lines(stations: [Station]) -> List<Text> {
  var lines: List<Text> = ["Contradictions: {stations.sum(station => station.contradictions.size)}"]
  for station in stations {
    for contradiction in station.contradictions {
      lines.push("  {station.code}: {wording.problem(contradiction)}")
      for each in wording.citations(contradiction, station.offset) {
        lines.push("    {each.source}: {each.says}")
      }
    }
  }

  lines
}

fn replaced_lines(stations: [Station]) -> List<Text> {
  count = stations.sum(station => station.replaced_editions.size)
  if count == 0 { return [] }

  var lines: List<Text> = ["", "Replaced editions: {count}"]
  for station in stations {
    for edition in station.replaced_editions {
      lines.push(
        "  {station.code} {edition.file}, prepared {edition.prepared.text_at(station.offset)}"
      )
      for change in edition.dropped {
        lines.push("    dropped: {change_text(change, station.offset)}")
      }
    }
  }

  lines
}

// `offset` is none if the jump's station has no log.
fn jump_lines(labeled: LabeledJump, offset: time.Offset?) -> List<Text> {
  evidence = labeled.evidence
  var lines: List<Text> = ["  {jump_text(labeled.jump)}: {labeled.label}"]
  if offset is some(local) {
    for nearby in evidence.changes {
      doubt = if nearby.is_doubtful { ", in a contradicted record" } else { "" }
      lines.push("    {change_text(nearby.change, local, doubt)}")
    }
  } else {
    lines.push("    the station has no log")
  }

  for jump in evidence.neighbor_jumps { lines.push("    neighbor jumped: {jump_text(jump)}") }
  if not evidence.unplaced_jumps.is_empty() {
    codes = Set.of(evidence.unplaced_jumps.map(jump => jump.station)).keys()
    named = codes.first_items(wording.max_unplaced)
    more = if codes.size > named.size { " and {codes.size - named.size} more" } else { "" }
    lines.push("    jumped at an unknown distance: {named.join(", ")}{more}")
  }

  if not evidence.still_neighbors.is_empty() {
    lines.push("    neighbors stayed still: {evidence.still_neighbors.join(", ")}")
  } else if evidence.neighbor_jumps.is_empty() {
    lines.push("    no neighbor is known to have been running")
  }

  lines
}

fn change_text(change: Change, offset: time.Offset, remark: Str = "") -> Text {
  when = change.window.text_at(offset)
  "{change.record.key.kind} {change.action} {when}{remark}: {wording.equipment(change.record)}"
}

fn jump_text(jump: Jump) -> Text {
  axes = [("east", jump.east_mm), ("north", jump.north_mm), ("up", jump.up_mm)]
  sizes = axes.filter_map(((axis, mm)) => "{axis} {try mm} mm")
  "{jump.station} {jump.time}" + if sizes.is_empty() { "" } else { " ({sizes.join(", ")})" }
}
