// Reads the CSV list of position jumps.
import csv
import unicode
import ./station_log { station_code }
import ./window { Window }

pub type Millimeters = F64 where it.is_finite()

// The displacement plays no part in any label.
pub data Jump {
  station: Text,
  time: Text,  // as it was written
  window: Window,
  east_mm: Millimeters? = none,
  north_mm: Millimeters? = none,
  up_mm: Millimeters? = none,
}

// In millimeters.
pub type Threshold = F64 where it >= 0.0, "can't be negative"

spec fn reaches(size: Millimeters?, min_mm: Threshold) -> Bool {
  size is some(mm) and (mm >= min_mm or mm <= -min_mm)
}

// It reaches the threshold in some direction, or gives no size.
pub spec fn Jump.may_matter(self, min_mm: Threshold) -> Bool {
  reaches(@east_mm, min_mm)
    or reaches(@north_mm, min_mm)
    or reaches(@up_mm, min_mm)
    or (@east_mm is none and @north_mm is none and @up_mm is none)
}

// A jump that gives no size might be of any size.
pub fn Jump.is_smaller_than(self, min_mm: Threshold) -> Bool {
  claim result == not @may_matter(min_mm)

  sizes = [@east_mm, @north_mm, @up_mm]
  sizes.any(size => size is not none)
    and not sizes.any(size => size is some(mm) and mm.abs() >= min_mm)
}

pub data JumpList {
  jumps: List<Jump>,
  sizes_in_doubt: List<Text>,  // size columns that it lacks, and may have under another name
}

pub data BadList { line: Int, message: Text }

pub fn parse(text: Str) -> JumpList {
  read_rows(text) catch csv.ParseError(bad) {
    fail BadList { line: bad.line, message: "{bad.kind.message()}" }
  }
}

const size_columns: List<Text> = ["east_mm", "north_mm", "up_mm"]
const read_columns: List<Text> = ["station", "time"] + size_columns

// `csv.named_reader` would refuse any repeated name, even that of a column that's ignored.
fn read_rows(text: Str) -> JumpList {
  var reader = csv.reader(text, ',')
  header = if next_row(edit reader) { reader.row } else { [] }
  names = header.map(name => unicode.trim(name).lower_ascii())
  if read_columns.any(column => names.count(name => name == column) > 1) {
    fail csv.ParseError { line: reader.line, kind: :duplicate_column }
  }

  if not names.has("station") or not names.has("time") {
    fail BadList { line: 1, message: "the first row must name the columns station and time" }
  }

  var jumps = List<Jump>()
  while next_row(edit reader) {
    if reader.row.size != names.size {
      fail csv.ParseError { line: reader.line, kind: :wrong_cell_count }
    }

    jumps.push(Row { names, cells: reader.row, line: reader.line }.jump())
  }

  JumpList { jumps, sizes_in_doubt: sizes_in_doubt(names) }
}

// A list with no size column is never in doubt, since none of its jumps can be left out.
fn sizes_in_doubt(names: [Text]) -> List<Text> {
  has_size = size_columns.any(column => names.has(column))
  has_ignored = names.any(name => not read_columns.has(name))
  if has_size and has_ignored { size_columns.filter(column => not names.has(column)) } else { [] }
}

const line_breaks = ascii_set("\r\n")

// Two ditto marks are valid CSV, and quote all that's between them. If that includes a row, the
// cell has that row's comma and a line break.
fn next_row(edit reader: csv.Reader) -> Bool {
  if not reader.next() { return false }
  if reader.row.any(cell => cell.has(',') and cell.find_in(line_breaks) is not none) {
    fail BadList {
      line: reader.line,
      message: "a cell holds both a line break and a comma, so a quote may have swallowed a row",
    }
  }

  true
}

data Row { names: [Text], cells: [Text], line: Int }

// A column that the list lacks counts as empty.
fn Row.cell(self, column: Str) -> Str {
  at = @names.find_where(name => name == column) else return ""
  @cells[at].trim_chars(padding)
}

const padding = ascii_set(" \t")

fn Row.millimeters(self, column: Str) -> Millimeters? {
  cell = @cell(column)
  if cell.is_empty() { return none }
  if cell.to_float() is some(number) and Millimeters.of(number) is some(mm) { return mm }
  fail BadList { line: @line, message: "{column} must be a number" }
}

fn Row.jump(self) -> Jump {
  east_mm = @millimeters("east_mm")
  north_mm = @millimeters("north_mm")
  up_mm = @millimeters("up_mm")
  station = @cell("station")
  if station.is_blank() {
    fail BadList { line: @line, message: "the station is missing" }
  }

  time = unicode.trim(@cell("time"))
  when = Window.parse(time, 0) else fail BadList { line: @line, message: window.not_a_time(time) }
  Jump { station: station_code(station), time, window: when, east_mm, north_mm, up_mm }
}
