import ./equipment { Kind }
import ./samples { edition_of, log_of, placed, record }
import ./station

// The earlier edition has one antenna.
fn later_one_replaces(installed: Str, removed: Str?, prepared: Str, later: Str) -> Bool {
  earlier = edition_of("HILL", prepared, [record(:antenna, "A", installed, removed)])
  replaces(edition_of("HILL", later, []), earlier)
}

test later_one_replaces {
  "2001-01-01", none, "2003-07-01", "2003-07-02"                            => true
  "2001-01-01", none, "2003-07-02", "2003-07-01"                            => false
  "2001-01-01", none, "2003-07-01", "2003-07-01T23:59"                      => false
  "2001-01-01", none, "2003-07-01T00:01", "2003-07-01"                      => false
  "2001-01-01", none, "2003-07-01T12:00", "2003-07-01T12:00"                => false
  "2001-01-01", none, "2003-07-01T12:00", "2003-07-01T12:01"                => true
  "2001-01-01", none, "2003-07-01", "2003-07-02+09:00"                      => false
  "2004-01-01", none, "2003-07-01", "2004-01-01T23:59"                      => false
  "2004-01-01", none, "2003-07-01", "2004-01-02"                            => true
  "2001-01-01", "2004-01-01T12:00", "2003-07-01", "2004-01-01T12:00"        => false
  "2001-01-01", "2004-01-01T12:00", "2003-07-01", "2004-01-01T12:00:00.001" => true
  "2001-01-01", "9999-12-31", "2003-07-01", "2026-01-01"                    => false
  "2005-01-01", "2002-01-01", "2003-07-01", "2004-01-01"                    => false
}

test "only an edition replaces or is replaced, and only at its own station" {
  early = edition_of("HILL", "2001-01-01", [])
  late = edition_of("HILL", "2002-01-01", [])
  own = log_of("HILL", [])
  expect replaces(late, early)
  expect not replaces(own, early) and not replaces(late, own)
  expect not replaces(edition_of("LAKE", "2002-01-01", []), early)
}

test "an edition is replaced whole, with its position, and our own log stays" {
  early = placed(edition_of("HILL", "2002-01-01", [record(:antenna, "A", "2001-01-01")]), 35.0)
  late = placed(edition_of("HILL", "2003-01-01", [record(:antenna, "B", "2001-01-01")]), 36.0)
  own = log_of("HILL", [record(:mount, "M", "2000-01-01")])
  [hill] = station.from_logs(each([early, late, own], [own, late, early])) else panic("one station")
  expect hill.records.map(each => each.key.id) == ["M", "B"]
  expect hill.positions.map(each => each.latitude) == [36.0] and hill.contradictions.is_empty()

  // Even if the edition that replaces it gives no position.
  expect station.from_logs([early, edition_of("HILL", "2003-01-01", [])])[0].positions.is_empty()
}

// Returns the actions that are dropped from an antenna's stay, once this entry is all that stands.
fn dropped_by(kind: Kind, installed: Str, removed: Str?) -> Text {
  stay = record(:antenna, "A", "2001-01-01", "2002-01-01T12:00")
  logs = [
    edition_of("HILL", "2003-01-01", [stay]),
    edition_of("HILL", "2004-01-01", [record(kind, "B", installed, removed)]),
    log_of("HILL", [stay]),
  ]
  [earlier] = replaced("HILL", logs) else panic("one edition is replaced")
  earlier.dropped.map(each => "{each.action}").join(" ")
}

test dropped_by {
  :antenna, "2001-01-01T23:59:59.999999", "2002-01-01" => ""
  :antenna, "2001-01-02+09:00", "2002-01-01T12:00"     => ""
  :antenna, "2001-01-02", "2002-01-01T12:00"           => "installed"
  :antenna, "2001-01-01", "2002-01-01T12:00:00.000001" => "removed"
  :antenna, "2001-01-01", none                         => "removed"
  :antenna, "2002-01-01T12:00", "2001-01-01"           => "installed removed"
  :receiver, "2001-01-01", "2002-01-01T12:00"          => "installed removed"
}

test "replaced editions are listed once, by earliest preparation and then file name" {
  logs = [
    edition_of("HILL", "2003-01-01T12:00", [], "a.xml"),
    edition_of("HILL", "2003-01-01", [], "c.xml"),
    edition_of("HILL", "2003-01-01T00:00", [], "d.xml"),
    edition_of("HILL", "2003-01-01", [], "b.xml"),
    edition_of("HILL", "2004-01-01", [], "e.xml"),
    edition_of("HILL", "2003-01-01", [], "c.xml"),
  ]
  expect replaced("HILL", logs).map(each => each.file) == ["b.xml", "c.xml", "d.xml", "a.xml"]
}
