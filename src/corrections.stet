// Applies later corrections to a station's entries.
part proofs/corrections

import ./equipment { EntryKey, Installation, Record, Statement, has_no_repeats, is_repeat }
import ./window { Window }

// An entry, with each version of it that no correction replaces.
pub data Entry { key: EntryKey, versions: List<Statement>, has_original: Bool }

pub fn Entry.has_rival_versions(self) -> Bool { @versions.size > 1 }

pub fn Entry.records(self) -> List<Record> {
  claim @is_kept_in(result) and every record in result { @gives(record) }

  is_disputed = @has_rival_versions() or not @has_original
  @versions.filter_map(version => Record {
    key: @key,
    source: version.source,
    installation: try version.installation,
    is_correction: version.issued is not none,
    is_disputed,
  })
}

spec fn states(statement: Statement, record: Record) -> Bool {
  statement.installation == record.installation
    and statement.source == record.source
    and (statement.issued is not none) == record.is_correction
}

spec fn Entry.gives(self, record: Record) -> Bool {
  record.key == @key
    and record.is_disputed == (@versions.size > 1 or not @has_original)
    and any version in @versions { states(version, record) }
}

spec fn Entry.is_kept_in(self, records: [Record]) -> Bool {
  every version in @versions {
    version.installation is none or any record in records {
      record.key == @key and version.installation == record.installation
    }
  }
}

spec fn was_issued_after(statement: Statement, event: Window) -> Bool {
  statement.issued is some(issued) and every a: Moment, b: Moment {
    if event.has(a) and issued.has(b) { a < b }
  }
}

// Corrections from the same day can't be put in order, so neither replaces the other.
fn replaces_correction(later: Statement, earlier: Statement) -> Bool {
  // One correction replaces another exactly when it came later, however their dates are read.
  claim result == (earlier.issued is some(theirs) and was_issued_after(later, theirs))

  later.issued is some(mine) and earlier.issued is some(theirs) and theirs.is_before(mine)
}

// An original has no date, and its removal may have been added after a correction that gives none.
fn replaces_original(correction: Statement, original: Statement) -> Bool {
  // Only a correction replaces an original. It always does, unless it restates the entry without
  // the original's removal, and then it does exactly when it came after that removal.
  claim if correction.issued is none or original.issued is not none {
    not result
  } else if correction.installation is some(restated)
      and restated.removed is none
      and original.installation?.removed is some(removed) {
    result == was_issued_after(correction, removed)
  } else {
    result
  }

  if original.issued is not none { return false }
  issued = correction.issued else return false
  removed = original.installation?.removed else return true
  restated = correction.installation else return true
  restated.removed is not none or removed.is_before(issued)
}

// Returns the statements about one entry that still stand, leaving out those that repeat another.
fn standing_versions(statements: [Statement]) -> List<Statement> {
  proved require every a in statements, b in statements { a.key == b.key }

  // Nothing that a correction replaced is used.
  claim every version in result { stands(version, statements) }

  // Whatever wasn't replaced is kept, even if it disagrees with the rest.
  claim every statement in statements {
    if stands(statement, statements) {
      result.any(version => version.installation == statement.installation)
    }
  }

  // A repeat isn't a rival.
  claim result.all_distinct(version => version.installation)

  // Corrections can't all replace each other, and leave nothing.
  claim result.is_empty() == statements.is_empty()

  proof some_statement_is_latest(statements)
  latest = statements.filter(each => not statements.any(other => replaces_correction(other, each)))
  var versions = List<Statement>()
  for statement in latest {
    if latest.any(other => replaces_original(other, statement)) { continue }
    if not versions.any(version => version.installation == statement.installation) {
      versions.push(statement)
    }
  }

  versions
}

// It was made, and is an original, or a correction that no later one of its entry replaces.
spec fn is_latest(statement: Statement, statements: [Statement]) -> Bool {
  statements.has(statement) and every other in statements {
    not (other.key == statement.key and replaces_correction(other, statement))
  }
}

// The latest corrections stand, and so does an original that none of those replaces.
pub spec fn stands(statement: Statement, statements: [Statement]) -> Bool {
  is_latest(statement, statements) and every other in statements {
    not (other.key == statement.key
      and is_latest(other, statements)
      and replaces_original(other, statement))
  }
}

pub spec fn are_rivals(a: Statement, b: Statement, statements: [Statement]) -> Bool {
  a.key == b.key
    and a.installation != b.installation
    and stands(a, statements)
    and stands(b, statements)
}

pub spec fn has_original(key: EntryKey, statements: [Statement]) -> Bool {
  any statement in statements { statement.key == key and statement.issued is none }
}

// The entry has each version that stands, once, and no other.
pub spec fn Entry.follows(self, statements: [Statement]) -> Bool {
  (every version in @versions { version.key == @key and stands(version, statements) })
    and (every statement in statements {
      if statement.key == @key and stands(statement, statements) {
        any version in @versions { version.installation == statement.installation }
      }
    })
    and @versions.all_distinct(version => version.installation)
    and @has_original == has_original(@key, statements)
}

// Takes all that a station's logs say, in any order.
pub fn apply(statements: [Statement]) -> List<Entry> {
  // There's one entry for each key that's mentioned.
  claim every statement in statements {
    any entry in result { entry.key == statement.key }
  }

  claim every entry in result {
    any statement in statements { entry.key == statement.key }
  }

  claim result.all_distinct(entry => entry.key)

  claim every entry in result { entry.follows(statements) and not entry.versions.is_empty() }

  in_file_order = statements.sorted_by(each => (each.source.file[..], each.source.line))
  groups = in_file_order.group_by(each => each.key)
  prove every key, about_entry in groups { is_all_about(key, about_entry, statements) }
  groups.map((key, about_entry) => {
    entry = Entry {
      key,
      versions: standing_versions(about_entry),
      has_original: about_entry.any(each => each.issued is none),
    }

    proof other_entries_are_ignored(entry, about_entry, statements)
    entry
  })
}

// Returns the records of all the entries, in order of installation.
pub fn records_of(entries: [Entry]) -> List<Record> {
  claim every record in result {
    any entry in entries { entry.gives(record) }
  }

  claim every entry in entries { entry.is_kept_in(result) }
  claim if entries.all_distinct(entry => entry.key) { has_no_repeats(result) }

  var records = List<Record>()
  for at, entry in entries {
    invariant every record in records {
      any done in entries[..at] { done.gives(record) }
    }

    invariant if entries.all_distinct(each => each.key) { has_no_repeats(records) }

    records.append(entry.records())
  }

  spec unsorted = records
  records.sort_by(record => record.installation.installed.first)
  proof permutation_all_pairs(records, unsorted, (a, b) => not is_repeat(a, b))
  records
}

// The record is what a standing statement says. It's disputed exactly when another that stands says
// something else about its entry, or there's no original.
pub spec fn is_supported(record: Record, statements: [Statement]) -> Bool {
  (any statement in statements {
    statement.key == record.key and stands(statement, statements) and states(statement, record)
  })
    and record.is_disputed
      == (not has_original(record.key, statements) or any rival in statements {
        rival.key == record.key
          and stands(rival, statements)
          and rival.installation != record.installation
      })
}

pub spec fn is_recorded(statement: Statement, records: [Record]) -> Bool {
  statement.installation is none or any record in records {
    record.key == statement.key and statement.installation == record.installation
  }
}

// The records are all that stands of the statements, apart from withdrawals, and nothing else.
pub spec fn are_records_of(records: [Record], statements: [Statement]) -> Bool {
  (every record in records { is_supported(record, statements) }) and every statement in statements {
    if stands(statement, statements) { is_recorded(statement, records) }
  }
}

// An original's removal isn't lost to a correction whose author may not have known of it.
pub proof fn removal_is_kept(
  original: Statement,
  removed: Window,
  statements: [Statement],
  records: [Record],
) {
  require are_records_of(records, statements), statements.has(original)
  require original.issued is none and original.installation?.removed == removed

  spec is_outdated = any other in statements {
    other.key == original.key and was_issued_after(other, removed)
  }

  spec is_withdrawn = any other in statements {
    other.key == original.key and other.installation is none
  }

  // Unless a correction surely came after it, the entry is still on record as removed, or
  // withdrawn.
  claim is_outdated or is_withdrawn or any record in records {
    record.key == original.key and record.installation.removed is not none
  }

  // And any record that has the equipment still there is disputed.
  claim is_outdated or every record in records {
    if record.key == original.key and record.installation.removed is none { record.is_disputed }
  }
}
