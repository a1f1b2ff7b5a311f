// Applies later corrections to a station's entries.
import ./equipment { EntryKey, Installation, Record, Statement }

// An entry, with each version of it that no later correction replaces.
pub data Entry { key: EntryKey, versions: List<Statement>, has_original: Bool }

pub fn Entry.has_rival_versions(self) -> Bool { @versions.size > 1 }

pub fn Entry.records(self) -> List<Record> {
  is_disputed = @has_rival_versions() or not @has_original
  @versions.filter_map(version => Record {
    key: @key,
    source: version.source,
    installation: try version.installation,
    is_correction: version.issued is not none,
    is_disputed,
  })
}

// Corrections from the same day can't be put in order, so neither replaces the other.
fn replaces(later: Statement, earlier: Statement) -> Bool {
  // Only a correction replaces anything, and it always replaces an original.
  claim if later.issued is none { not result } else if earlier.issued is none { result }

  // It replaces another correction exactly when it came later, however their dates are read.
  claim if later.issued is some(mine) and earlier.issued is some(theirs) {
    result == every a: Moment, b: Moment {
      if mine.has(a) and theirs.has(b) { b < a }
    }
  }

  issued = later.issued else return false
  issued_earlier = earlier.issued else return true
  issued_earlier.is_before(issued)
}

proof fn some_statement_is_latest(statements: [Statement]) {
  claim statements.size == 0 or any latest in statements {
    every other in statements { not replaces(other, latest) }
  }

  if statements.size > 0 { some_statement_is_latest(statements[..statements.size - 1]) }
}

// Returns the statements about one entry that still stand, leaving out those that repeat another.
fn standing_versions(statements: [Statement]) -> List<Statement> {
  // Nothing that a later correction replaced is used.
  claim every version in result {
    statements.has(version) and not statements.any(other => replaces(other, version))
  }

  // Whatever wasn't replaced is kept, even if it disagrees with the rest.
  claim every statement in statements {
    statements.any(other => replaces(other, statement))
      or result.any(version => version.installation == statement.installation)
  }

  // A repeat isn't a rival.
  claim result.all_distinct(version => version.installation)

  // Corrections can't all replace each other, and leave nothing.
  claim result.is_empty() == statements.is_empty()

  proof some_statement_is_latest(statements)
  var versions = List<Statement>()
  for statement in statements {
    if statements.any(other => replaces(other, statement)) { continue }
    if not versions.any(version => version.installation == statement.installation) {
      versions.push(statement)
    }
  }

  versions
}

// A statement stands if it was made, and no later correction of its entry was.
pub spec fn stands(statement: Statement, statements: [Statement]) -> Bool {
  statements.has(statement) and every other in statements {
    not (other.key == statement.key and replaces(other, statement))
  }
}

pub spec fn has_original(key: EntryKey, statements: [Statement]) -> Bool {
  any statement in statements { statement.key == key and statement.issued is none }
}

// The entry has each version that stands, once, and no other.
pub spec fn Entry.follows(self, statements: [Statement]) -> Bool {
  (every version in @versions { version.key == @key and stands(version, statements) })
    and (every statement in statements {
      if statement.key == @key and stands(statement, statements) {
        any version in @versions { version.installation == statement.installation }
      }
    })
    and @versions.all_distinct(version => version.installation)
    and @has_original == has_original(@key, statements)
}

// Takes all that a station's logs say, in any order.
pub fn apply(statements: [Statement]) -> List<Entry> {
  // There's one entry for each key that's mentioned.
  claim every statement in statements {
    any entry in result { entry.key == statement.key }
  }

  claim every entry in result {
    any statement in statements { entry.key == statement.key }
  }

  claim result.all_distinct(entry => entry.key)

  claim every entry in result { entry.follows(statements) and not entry.versions.is_empty() }

  in_file_order = statements.sorted_by(each => (each.source.file[..], each.source.line))
  groups = in_file_order.group_by(each => each.key)
  prove every key, about_entry in groups { is_all_about(key, about_entry, statements) }
  groups.map((key, about_entry) => {
    entry = Entry {
      key,
      versions: standing_versions(about_entry),
      has_original: about_entry.any(each => each.issued is none),
    }

    prove entry.follows(about_entry)
    proof other_entries_are_ignored(entry, about_entry, statements)
    entry
  })
}

proof fn other_entries_are_ignored(entry: Entry, group: [Statement], statements: [Statement]) {
  claim if is_all_about(entry.key, group, statements) and entry.follows(group) {
    entry.follows(statements)
  }
}

spec fn is_all_about(key: EntryKey, group: [Statement], statements: [Statement]) -> Bool {
  (every each in group { each.key == key and statements.has(each) }) and every each in statements {
    if each.key == key { group.has(each) }
  }
}
