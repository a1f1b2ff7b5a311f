// Lemmas for the claims on changes.
part of changes

// With no change nearby, one period covers all the time around a window.
pub proof fn stays_known(station: Station, window: Window, tolerance: Duration) {
  require tolerance >= 0s
  claim station.records.any(record => changed_near(record, window, tolerance))
    or is_shown_as_known(station, window.first) == is_known_around(station, window, tolerance)

  if station.records.any(record => changed_near(record, window, tolerance)) { return }

  prove every period in station.periods {
    window.first - period.start >= tolerance or period.start - window.last > tolerance
  }
}
