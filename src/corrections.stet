// Applies later corrections to a station's entries.
import ./equipment { EntryKey, Installation, Record, Statement }

// An entry, with each version of it that no later correction replaces.
pub data Entry { key: EntryKey, versions: List<Statement>, has_original: Bool }

pub fn Entry.has_rival_versions(self) -> Bool { @versions.size > 1 }

pub fn Entry.records(self) -> List<Record> {
  is_disputed = @has_rival_versions() or not @has_original
  @versions.filter_map(version => Record {
    key: @key,
    source: version.source,
    installation: try version.installation,
    is_correction: version.issued is not none,
    is_disputed,
  })
}

// Corrections from the same day can't be put in order, so neither replaces the other.
fn replaces(later: Statement, earlier: Statement) -> Bool {
  issued = later.issued else return false
  issued_earlier = earlier.issued else return true
  issued_earlier.is_before(issued)
}

// Returns the statements about one entry that still stand, leaving out those that repeat another.
fn standing_versions(statements: [Statement]) -> List<Statement> {
  // Nothing that a later correction replaced is used.
  claim every version in result {
    statements.has(version) and not statements.any(other => replaces(other, version))
  }

  // Whatever wasn't replaced is kept, even if it disagrees with the rest.
  claim every statement in statements {
    statements.any(other => replaces(other, statement))
      or result.any(version => version.installation == statement.installation)
  }

  var versions = List<Statement>()
  for statement in statements {
    if statements.any(other => replaces(other, statement)) { continue }
    if not versions.any(version => version.installation == statement.installation) {
      versions.push(statement)
    }
  }

  versions
}

// Takes all that a station's logs say, in any order.
pub fn apply(statements: [Statement]) -> List<Entry> {
  in_file_order = statements.sorted_by(each => (each.source.file[..], each.source.line))
  in_file_order.group_by(each => each.key).map((key, about_entry) => Entry {
    key,
    versions: standing_versions(about_entry),
    has_original: about_entry.any(each => each.issued is none),
  })
}
