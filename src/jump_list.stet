// Reads the CSV list of position jumps.
import csv
import unicode
import ./station_log { station_code }
import ./window { Window }

pub type Millimeters = F64 where it.is_finite()

// The displacement plays no part in any label.
pub data Jump {
  station: Text,
  time: Text,  // as it was written
  window: Window,
  east_mm: Millimeters? = none,
  north_mm: Millimeters? = none,
  up_mm: Millimeters? = none,
}

// In millimeters.
pub type Threshold = F64 where it >= 0.0, "can't be negative"

spec fn reaches(size: Millimeters?, min_mm: Threshold) -> Bool {
  size is some(mm) and (mm >= min_mm or mm <= -min_mm)
}

// It reaches the threshold in some direction, or gives no size.
pub spec fn Jump.may_matter(self, min_mm: Threshold) -> Bool {
  reaches(@east_mm, min_mm)
    or reaches(@north_mm, min_mm)
    or reaches(@up_mm, min_mm)
    or (@east_mm is none and @north_mm is none and @up_mm is none)
}

// A jump that gives no size might be of any size.
pub fn Jump.is_smaller_than(self, min_mm: Threshold) -> Bool {
  claim result == not @may_matter(min_mm)

  sizes = [@east_mm, @north_mm, @up_mm]
  sizes.any(size => size is not none)
    and not sizes.any(size => size is some(mm) and mm.abs() >= min_mm)
}

pub data JumpList {
  jumps: List<Jump>,
  sizes_in_doubt: List<Text>,  // size columns that it lacks, and may have under another name
}

pub data BadList { line: Int, message: Text }

pub fn parse(text: Str) -> JumpList {
  var reader = csv.reader(text, ',')
  header = read_header(edit reader)
  var jumps = List<Jump>()
  while next_row(edit reader) {
    jumps.push(Row { header, cells: reader.row, line: reader.line }.jump())
  }

  JumpList { jumps, sizes_in_doubt: sizes_in_doubt(header) }
}

// The columns that are read, by their names in the header.
table Column | is_size: Bool {
  station    | false
  time       | false
  east_mm    | true
  north_mm   | true
  up_mm      | true
}

// Returns the column at each place in a row, or none where that's ignored. `csv.named_reader` would
// refuse any repeated name, even that of an ignored column.
fn read_header(edit reader: csv.Reader) -> List<Column?> {
  names = if next_row(edit reader) { reader.row } else { [] }
  header = names.map(name => Column.from_name(unicode.trim(name).lower_ascii()))
  if Column.all.any(column => header.count(each => each == column) > 1) {
    fail BadList { line: reader.line, message: "two columns have the same name" }
  }

  if not header.has(Column.station) or not header.has(Column.time) {
    fail BadList { line: 1, message: "the first row must name the columns station and time" }
  }

  header
}

// A list with no size column is never in doubt, since none of its jumps can be left out.
fn sizes_in_doubt(header: [Column?]) -> List<Text> {
  has_size = header.any(column => column?.is_size == true)
  has_ignored = header.any(column => column is none)
  if not (has_size and has_ignored) { return [] }
  Column.all.filter(column => column.is_size and not header.has(column)).map(column => "{column}")
}

const line_breaks = ascii_set("\r\n")

// Two ditto marks are valid CSV, and quote all that's between them. If that includes a row, the
// cell has that row's comma and a line break.
fn next_row(edit reader: csv.Reader) -> Bool {
  has_row = reader.next() catch e { fail BadList { line: e.line, message: "{e.kind.message()}" } }
  if has_row and reader.row.any(cell => cell.has(',') and cell.find_in(line_breaks) is not none) {
    fail BadList {
      line: reader.line,
      message: "a cell holds both a line break and a comma, so a quote may have swallowed a row",
    }
  }

  has_row
}

// Each cell is trimmed once, where it's read. A code and a time lose any Unicode space, as they do
// in a log. A size loses only ASCII spaces and tabs.
data Row { header: [Column?], cells: [Text], line: Int }

fn Row.jump(self) -> Jump {
  if @cells.size != @header.size {
    fail @refusal("a row has a different number of cells than the header")
  }

  east_mm = @millimeters(:east_mm)
  north_mm = @millimeters(:north_mm)
  up_mm = @millimeters(:up_mm)
  station = @station()
  time = unicode.trim(@cell(:time))
  when = Window.parse(time, 0) else fail @refusal(window.not_a_time(time))
  Jump { station, time, window: when, east_mm, north_mm, up_mm }
}

fn Row.station(self) -> Text {
  cell = @cell(:station)
  if cell.is_blank() { fail @refusal("the station is missing") }
  station_code(cell)
}

const size_padding = ascii_set(" \t")

fn Row.millimeters(self, column: Column) -> Millimeters? {
  cell = @cell(column).trim_chars(size_padding)
  if cell.is_empty() { return none }
  if cell.to_float() is some(number) and Millimeters.of(number) is some(mm) { return mm }
  fail @refusal("{column} must be a number")
}

// Returns the cell as it's written. A column that the list lacks counts as empty.
fn Row.cell(self, column: Column) -> Str {
  at = @header.find(column) else return ""
  @cells[at]
}

fn Row.refusal(self, take message: Text) -> BadList { BadList { line: @line, message } }
