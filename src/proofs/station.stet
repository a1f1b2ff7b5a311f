// Lemmas for the claims on stations.
part of station

spec fn are_logs_of(code: Str, own: [StationLog], logs: [StationLog]) -> Bool {
  (every log in own {
    log.station == code and any each in logs { identical(each, log) }
  })
    and every log in logs {
      if log.station == code {
        any each in own { identical(each, log) }
      }
    }
}

proof fn other_stations_are_ignored(station: Station, own: [StationLog], logs: [StationLog]) {
  require are_logs_of(station.code, own, logs)
  require corrections.are_records_of(station.records, own.flat_map(log => log.statements))
  claim corrections.are_records_of(station.records, statements_about(station.code, logs))

  corrections.order_is_ignored(
    station.records,
    own.flat_map(log => log.statements),
    statements_about(station.code, logs),
  )
}
