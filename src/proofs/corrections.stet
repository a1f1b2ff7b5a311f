// Lemmas for the claims on corrections.
part of corrections

proof fn some_statement_is_latest(statements: [Statement]) {
  claim statements.size == 0 or any latest in statements {
    every other in statements { not replaces_correction(other, latest) }
  }

  if statements.size > 0 { some_statement_is_latest(statements[..statements.size - 1]) }
}

spec fn is_all_about(key: EntryKey, group: [Statement], statements: [Statement]) -> Bool {
  (every each in group { each.key == key and statements.has(each) }) and every each in statements {
    if each.key == key { group.has(each) }
  }
}

proof fn other_entries_are_ignored(entry: Entry, group: [Statement], statements: [Statement]) {
  claim if is_all_about(entry.key, group, statements) and entry.follows(group) {
    entry.follows(statements)
  }
}

proof fn given_record_is_supported(entry: Entry, record: Record, statements: [Statement]) {
  claim if entry.follows(statements) and entry.gives(record) { is_supported(record, statements) }
}

pub proof fn records_follow(statements: [Statement], entries: [Entry], records: [Record]) {
  require every statement in statements {
    any entry in entries { entry.key == statement.key }
  }

  require every entry in entries { entry.follows(statements) and entry.is_kept_in(records) }
  require every record in records {
    any entry in entries { entry.gives(record) }
  }

  claim are_records_of(records, statements)

  prove every entry in entries, record in records {
    if entry.gives(record) { is_supported(record, statements) }
  } by {
    given_record_is_supported(entry, record, statements)
  }
}

pub proof fn order_is_ignored(records: [Record], statements: [Statement], reordered: [Statement]) {
  require every each in statements { reordered.has(each) }
  require every each in reordered { statements.has(each) }
  claim if are_records_of(records, statements) { are_records_of(records, reordered) }
  claim every entry: Entry {
    if entry.follows(statements) { entry.follows(reordered) }
  }

  claim every each: Statement { stands(each, statements) == stands(each, reordered) }

  prove every each: Statement { is_latest(each, statements) == is_latest(each, reordered) }
  prove every each: Statement { stands(each, statements) == stands(each, reordered) }
}
