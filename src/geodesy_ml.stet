// Reads one edition of a station's log, as it's published in GeodesyML.
//
// Most of such a log isn't about equipment, so whatever README.md doesn't list is ignored.
import ./equipment { EntryKey, Equipment, Installation, Kind, Source, Statement }
import ./position { Latitude, Longitude, Position }
import ./station_log { StationLog, station_code }
import ./window { Window }
import ./xml { Element, lacks, lacks_attribute, malformed, only_child, required_child }

pub const max_depth = 100

// Where each kind of entry is in a siteLog, and which of its elements has the detail.
table Section | kind: Kind | outer: Str     | inner: Str     | detail: Str {
  antenna     | :antenna   | "gnssAntenna"  | "GnssAntenna"  | "antennaRadomeType"
  receiver    | :receiver  | "gnssReceiver" | "GnssReceiver" | "firmwareVersion"
}

// The log's statements are in the order of the file.
pub fn read_log(file: Str, root: Element) -> StationLog {
  site_log = required_child(root, "siteLog")
  form = required_child(required_child(site_log, "formInformation"), "FormInformation")
  site = required_child(required_child(site_log, "siteIdentification"), "SiteIdentification")

  var log = StationLog {
    station: station_code(
      child_value(site, "fourCharacterID") else fail lacks(site, "fourCharacterID")
    ),
    source: Source { file, line: root.line },
    offset: 0,
    prepared: required_time(form, "datePrepared"),
    position: read_position(site_log),
  }

  for child in site_log.children {
    if child.name == "siteIdentification" and monument(file, site) is some(mount) {
      log.statements.push(mount)
    }

    section = Section.all.first_where(each => each.outer == child.name) else continue
    if filled_child(child, "dateDeleted") is not none { continue }
    if not child.children.any(entry => entry.name == section.inner)
        and attribute(child, "href") is not none {
      fail malformed(child, "{lacks(child, section.inner).message}, since its href isn't followed")
    }

    for entry in child.children {
      if entry.name == section.inner { log.statements.push(read_entry(file, entry, section)) }
    }
  }

  log
}

fn read_position(site_log: Element) -> Position? {
  location = try only_child(try only_child(site_log, "siteLocation"), "SiteLocation")
  approximate = try only_child(location, "approximatePositionITRF")
  point = try only_child(try only_child(approximate, "geodeticPosition"), "Point")
  pos = try filled_child(point, "pos")
  (latitude, longitude) = degrees_in(value_of(pos)) else fail malformed(
    pos,
    "<pos> must be a latitude from -90 to 90, a longitude from -180 to 180 and an optional height",
  )
  Position.given(latitude, longitude)
}

fn degrees_in(text: Str) -> (Latitude, Longitude)? {
  numbers = text.words().map(word => word.to_float())
  if numbers is not ([_, _] | [_, _, some(_)]) { return none }
  (try Latitude.of(try numbers[0]), try Longitude.of(try numbers[1]))
}

fn monument(file: Str, site: Element) -> Statement? {
  // All three are read first, so that a fault in one is refused even if there's no mount.
  model = child_value(site, "monumentDescription")
  height = child_value(site, "heightOfTheMonument")
  installed = monument_time(site)
  Statement {
    key: EntryKey { kind: :mount, id: "monument" },
    source: Source { file, line: site.line },
    issued: none,
    installation: Installation {
      equipment: Equipment { model: try model, detail: height },
      installed: try installed,
    },
  }
}

fn read_entry(file: Str, entry: Element, section: Section) -> Statement {
  id = attribute(entry, "id") else fail lacks_attribute(entry, "gml:id")
  Statement {
    key: EntryKey { kind: section.kind, id },
    source: Source { file, line: entry.line },
    issued: none,
    installation: Installation {
      equipment: Equipment {
        model: child_value(entry, "igsModelCode") else fail lacks(entry, "igsModelCode"),
        serial: child_value(entry, "manufacturerSerialNumber"),
        detail: child_value(entry, section.detail),
      },
      installed: required_time(entry, "dateInstalled"),
      removed: removal_time(entry),
    },
  }
}

fn required_time(parent: Element, name: Str) -> Window {
  time_in(required_child(parent, name)) else fail lacks(parent, name)
}

// An empty date that's marked `now` says that the equipment is still installed.
fn removal_time(entry: Element) -> Window? {
  date = try only_child(entry, "dateRemoved")
  if indeterminate_mark(date) == "now" and is_empty(date) { none } else { time_in(date) }
}

// An empty date gives no mount however it's marked, which the timeline shows as a gap.
fn monument_time(site: Element) -> Window? { time_in(try filled_child(site, "dateInstalled")) }

// Returns none for an empty date. One that's indeterminate or holds only elements is refused, since
// a change could be lost if it were taken as missing.
fn time_in(date: Element) -> Window? {
  if indeterminate_mark(date) is not none {
    fail malformed(date, "<{date.name}> has an indeterminatePosition, so its time isn't known")
  }

  if is_empty(date) { return none }
  text = value_of(date)
  window_in(text) else fail malformed(date, window.not_a_time(text))
}

fn indeterminate_mark(date: Element) -> Text? { attribute(date, "indeterminatePosition") }

// Publishers write an unknown time as midnight, so that stands for its whole day.
fn window_in(text: Str) -> Window? { Window.parse(text, 0, :whole_day) }

// Returns none if the child is missing or has no value. Any elements inside it are ignored.
fn child_value(parent: Element, name: Str) -> Text? {
  value = value_of(try only_child(parent, name))
  if value.is_empty() { none } else { value }
}

// Returns a child, or none if it's missing or has nothing in it.
fn filled_child(parent: Element, name: Str) -> read Element? {
  child = try only_child(parent, name)
  if is_empty(child) { none } else { child }
}

fn is_empty(element: Element) -> Bool {
  value_of(element).is_empty() and element.children.is_empty()
}

fn value_of(element: Element) -> Text {
  if element.text.is_empty() { attribute(element, "codeListValue") else "" } else { element.text }
}

// Returns the attribute of that name, whatever its prefix, or none if it's missing or empty.
fn attribute(element: Element, name: Str) -> Text? {
  found = element.attributes.filter(each => each.name == name or each.name.ends_with(":{name}"))
  if found.size > 1 { fail malformed(element, "the attribute {name} is repeated") }
  value = (try found.first()).value
  if value.is_empty() { none } else { value }
}
