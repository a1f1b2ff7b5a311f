// Lemmas for the claims on stations.
part of station

spec fn are_standing_logs_of(code: Str, own: [StationLog], logs: [StationLog]) -> Bool {
  (every log in own {
    counts_for(code, log, logs) and any each in logs { identical(each, log) }
  })
    and every log in logs {
      if counts_for(code, log, logs) {
        any each in own { identical(each, log) }
      }
    }
}

proof fn other_logs_are_ignored(station: Station, own: [StationLog], logs: [StationLog]) {
  require are_standing_logs_of(station.code, own, logs)
  require station.reflects(own.flat_map(log => log.statements))
  claim station.reflects(statements_about(station.code, logs))

  order_is_ignored(
    station,
    own.flat_map(log => log.statements),
    statements_about(station.code, logs),
  )
}

proof fn order_is_ignored(station: Station, statements: [Statement], reordered: [Statement]) {
  require every each in statements { reordered.has(each) }
  require every each in reordered { statements.has(each) }
  require station.reflects(statements)
  claim station.reflects(reordered)

  corrections.order_is_ignored(station.records, statements, reordered)
}

proof fn disputes_follow(statements: [Statement], entries: [Entry], found: [Contradiction]) {
  require every statement in statements {
    any entry in entries { entry.key == statement.key }
  }

  require every entry in entries { entry.follows(statements) and entry.versions.size > 0 }
  require every entry: Entry {
    found.has(:rival_versions(entry)) == (entries.has(entry) and entry.versions.size > 1)
      and found.has(:no_original(entry)) == (entries.has(entry) and not entry.has_original)
  }

  claim contradictions.misses_no_dispute(found, statements)
  claim contradictions.invents_no_dispute(found, statements)
}
