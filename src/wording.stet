// Puts records and contradictions in words.
import time
import ./contradictions { Contradiction }
import ./equipment { EntryKey, Installation, Kind, Record, Source, Statement }

// A report gives this many of the stations or jumps at an unknown distance, and counts the rest.
pub const max_unplaced = 10

pub fn entry(key: EntryKey) -> Text { "{key.kind} {key.id}" }

pub fn equipment(record: Record) -> Text {
  origin = if record.is_correction { ", corrected" } else { "" }
  "{hardware(record.installation, record.key.kind)} [{record.key.id}{origin}]"
}

fn hardware(installation: Installation, kind: Kind) -> Text {
  var text = installation.equipment.model
  if installation.equipment.serial is some(serial) { text.add(", serial {serial}") }
  if installation.equipment.detail is some(detail) { text.add(", {kind.detail} {detail}") }
  text
}

// Says what's wrong, in one line.
pub fn problem(contradiction: Contradiction) -> Text {
  match contradiction {
    :rival_versions(rivals) =>
      "{entry(rivals.key)} has versions that disagree, and none is the latest"
    :no_original(orphan) => "{entry(orphan.key)} is corrected, but no log has the original"
    :backwards(record) => "{entry(record.key)} isn't removed after it's installed"
    :overlap(a, b) => "{entry(a.key)} and {entry(b.key)} are installed at the same time"
    :crowded_out(record, _) => "{entry(record.key)} is left no time by the other entries"
    :rival_positions(_) => "the logs give different positions"
  }
}

// What a log says at one place.
pub data Citation { source: Source, says: Text }

pub fn citations(contradiction: Contradiction, offset: time.Offset) -> List<Citation> {
  match contradiction {
    :rival_versions(about) | :no_original(about) =>
      about.versions.map(each => statement_citation(each, offset))
    :backwards(record) => [record_citation(record, offset)]
    :overlap(a, b) => [record_citation(a, offset), record_citation(b, offset)]
    :crowded_out(record, others) => ([record] + others).map(each => record_citation(each, offset))
    :rival_positions(stated) => stated.map(((position, source)) => Citation {
      source,
      says: "latitude {position.latitude}, longitude {position.longitude}",
    })
  }
}

fn statement_citation(statement: Statement, offset: time.Offset) -> Citation {
  var says =
    statement.installation.map(each => stay(each, statement.key.kind, offset)) else "withdrawn"
  if statement.issued is some(issued) { says.add(" (correction of {issued.text_at(offset)})") }
  Citation { source: statement.source, says }
}

fn record_citation(record: Record, offset: time.Offset) -> Citation {
  Citation { source: record.source, says: stay(record.installation, record.key.kind, offset) }
}

fn stay(installation: Installation, kind: Kind, offset: time.Offset) -> Text {
  removal = installation.removed.map(each => "removed {each.text_at(offset)}") else "not removed"
  "{hardware(installation, kind)}, installed {installation.installed.text_at(offset)}, {removal}"
}
