// Finds what a station's logs say that can't all be true.
import ./corrections { Entry }
import ./equipment { Record, Source }
import ./position { Position }

pub type Contradiction =
  | rival_versions(Entry)
  | no_original(Entry)
  | backwards(Record)
  | overlap(Record, Record)
  | rival_positions(List<(Position, Source)>)

pub fn among_entries(entries: [Entry]) -> List<Contradiction> {
  var found = List<Contradiction>()
  for entry in entries {
    if entry.has_rival_versions() { found.push(:rival_versions(entry)) }
    if not entry.has_original { found.push(:no_original(entry)) }
  }

  found
}

pub fn among_records(records: [Record]) -> List<Contradiction> {
  var found = List<Contradiction>()
  for at, record in records {
    if record.installation.is_backwards() { found.push(:backwards(record)) }
    for earlier in records[..at] {
      if overlap(earlier, record) { found.push(:overlap(earlier, record)) }
    }
  }

  found
}

// Rival versions of one entry, and backwards records, are reported as that and not as overlaps.
fn overlap(a: Record, b: Record) -> Bool {
  a.key.kind == b.key.kind
    and a.key.id != b.key.id
    and not a.installation.is_backwards()
    and not b.installation.is_backwards()
    and a.installation.clashes_with(b.installation)
}

// Returns whether any contradiction involves `record`, which is one of `records`.
pub fn involve(record: Record, records: [Record]) -> Bool {
  record.is_disputed
    or record.installation.is_backwards()
    or records.any(other => overlap(record, other))
}
