// Reads a station's log in our own XML, which README.md describes.
//
// Whatever isn't understood is refused. If a misspelled <removed> were skipped, its antenna would
// seem to be installed forever.
import time
import ./equipment { EntryKey, Equipment, Installation, Kind, Source, Statement }
import ./position { Latitude, Longitude, Position }
import ./station_log { StationLog, station_code }
import ./window { Window }
import ./xml { Element, lacks, lacks_attribute, malformed, only_child }

// The deepest path is stationLog/corrections/correction/antenna/model.
pub const max_depth = 5

pub fn read_log(file: Str, root: Element) -> StationLog {
  allow_only(
    root,
    ["position", "antennas", "receivers", "mounts", "corrections"],
    ["station", "utcOffset"],
  )

  station = station_code(required_attribute(root, "station"))
  offset = window.parse_offset(required_attribute(root, "utcOffset"))
    else fail malformed(root, "utcOffset must be Z, or an offset such as +09:00")
  reader = Reader { file, offset }

  var log = StationLog { station, source: Source { file, line: root.line }, offset }
  if only_child(root, "position") is some(element) { log.position = read_position(element) }
  for kind in Kind.all {
    section = only_child(root, kind.section) else continue
    allow_only(section, [kind.name])
    for entry in section.children { log.statements.push(reader.statement(entry, kind, none)) }
  }

  if only_child(root, "corrections") is some(section) {
    allow_only(section, ["correction"])
    for correction in section.children { log.statements.append(reader.correction(correction)) }
  }

  log
}

fn read_position(element: Element) -> Position? {
  allow_only(element, [], ["latitude", "longitude"])
  latitude = Latitude.of(degrees(element, "latitude"))
    else fail malformed(element, "latitude must be from -90 to 90")
  longitude = Longitude.of(degrees(element, "longitude"))
    else fail malformed(element, "longitude must be from -180 to 180")
  Position.given(latitude, longitude)
}

fn degrees(element: Element, name: Str) -> F64 {
  required_attribute(element, name).to_float()
    else fail malformed(element, "{name} must be in decimal degrees")
}

type Reader { file: Str, offset: time.Offset }

fn Reader.correction(self, element: Element) -> List<Statement> {
  allow_only(element, ["antenna", "receiver", "mount", "note"], ["issued"])
  issued = @window(element, required_attribute(element, "issued"))
  _ = plain_text(element, "note")

  var statements = List<Statement>()
  for entry in element.children {
    if Kind.from_name(entry.name) is some(kind) { statements.push(@statement(entry, kind, issued)) }
  }

  if statements.is_empty() {
    fail malformed(element, "<correction> has no entry to correct")
  }

  statements
}

fn Reader.statement(self, entry: Element, kind: Kind, issued: Window?) -> Statement {
  key = EntryKey { kind, id: required_attribute(entry, "id") }
  source = Source { file: @file, line: entry.line }
  if issued is not none and only_child(entry, "withdrawn") is some(withdrawn) {
    allow_only(entry, ["withdrawn"], ["id"])
    allow_only(withdrawn, [])
    return Statement { key, source, issued, installation: none }
  }

  Statement { key, source, issued, installation: @installation(entry, kind) }
}

fn Reader.installation(self, entry: Element, kind: Kind) -> Installation {
  allow_only(entry, ["model", "serial", kind.detail, "installed", "removed", "note"], ["id"])
  _ = plain_text(entry, "note")
  model = plain_text(entry, "model") else fail lacks(entry, "model")
  installed = @local_time(entry, "installed") else fail lacks(entry, "installed")

  Installation {
    equipment: Equipment {
      model,
      serial: plain_text(entry, "serial"),
      detail: plain_text(entry, kind.detail),
    },
    installed,
    removed: @local_time(entry, "removed"),
  }
}

fn Reader.local_time(self, entry: Element, name: Str) -> Window? {
  @window(try only_child(entry, name), try plain_text(entry, name))
}

fn Reader.window(self, element: Element, text: Str) -> Window {
  Window.parse(text, @offset) else fail malformed(element, window.not_a_time(text))
}

// Returns the text of a child, or none if it's missing or empty. One that has an attribute or an
// element is refused.
fn plain_text(parent: Element, name: Str) -> Text? {
  child = try only_child(parent, name)
  if not child.children.is_empty() or not child.attributes.is_empty() {
    fail malformed(child, "<{name}> can only hold text")
  }

  if child.text.is_empty() { none } else { child.text }
}

fn required_attribute(element: Element, name: Str) -> Str {
  if element.attribute(name) is some(value) and not value.is_empty() { return value }
  fail lacks_attribute(element, name)
}

fn allow_only(element: Element, children: [Str], attributes: [Str] = []) {
  if not element.text.is_empty() { fail malformed(element, "<{element.name}> can't hold text") }
  if element.children.first_where(child => not children.has(child.name)) is some(child) {
    fail malformed(child, "<{child.name}> doesn't belong in <{element.name}>")
  }

  if element.attributes.first_where(each => not attributes.has(each.name)) is some(attribute) {
    fail malformed(element, "<{element.name}> can't have the attribute {attribute.name}")
  }
}
