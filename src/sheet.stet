// Reads a CSV file's rows as records, and says where a problem is.

import csv
import time
import unicode

pub type Filled = Text where not it.is_empty(), "can't be blank"

pub data Place { file: Text, line: Int }
pub data Problem { place: Place, reason: Text }

pub Problem is Shown {
  fn text(self) -> Text { "{@place.file}, line {@place.line}: {@reason}" }
}

pub fn Place.problem(self, reason: Str) -> Problem { Problem { place: self, reason } }

// Columns may come in any order and case. Extra ones are ignored, and so are blank rows. A
// `csv.named_reader` would refuse those if they repeat a name, or aren't as wide as the header.
// Any white space around a cell is dropped, where the library would drop only spaces and tabs.
pub fn each_row<T: csv.Csv + Owned>(file: Str, text: Str, handle: fn(T, Place) fails Problem) {
  {
    var rows = Rows.new(file, text, csv.column_names<T>())
    while rows.next() { rows.pass_to<T>(handle) }
  } catch csv.ParseError(bad) {
    fail Place { file, line: bad.line }.problem("{bad.kind.message()}")
  }
}

// This is `each_row` for a file whose cells are all text, where the header of a second export would
// pass for a row.
pub fn each_row_under_one_header<T: csv.Csv + Owned>(
  file: Str,
  text: Str,
  handle: fn(T, Place) fails Problem,
) {
  names = csv.column_names<T>()
  repeated = "the header is repeated"
  {
    var rows = Rows.new(file, text, names)
    while rows.next() {
      if is_header(rows.reader.row, names) { fail rows.place().problem(repeated) }
      rows.pass_to<T>(handle)
    }
  } catch csv.ParseError(bad) {
    // A quote can follow a byte-order mark only at the top of a file, so a second header may not
    // be valid where it stands.
    is_repeat = first_row(from_line(text, bad.line)) is some(row) and is_header(row, names)
    reason: Text = if is_repeat { repeated } else { "{bad.kind.message()}" }
    fail Place { file, line: bad.line }.problem(reason)
  }
}

// Adds a row to a file that `each_row` accepts, on a new line. The cells are in the order of T's
// fields, and each goes under the file's own column for it. Any other columns are left blank.
pub fn with_row<T: csv.Csv>(file: Str, text: Str, cells: [Text]) -> Text {
  claim if succeeds { result.starts_with(text) }

  rows = Rows.new(file, text, csv.column_names<T>()) catch csv.ParseError(_) {
    panic("the file was accepted")
  }

  var row = List.filled(rows.width, Text(""))
  for field, column in rows.columns { row[column] = cells[field] }

  var added: Text = if text.ends_with("\n") { "" } else { "\n" }
  csv.add_exact_row(edit added, row, ',', :lf)
  text + added
}

// The rows below a file's header.
type Rows {
  file: Str,
  reader: csv.Reader,
  wanted_header: Text,  // the wanted columns' names, as a line of CSV
  columns: List<Int>,   // where each of those is
  width: Int,
}

// The header is checked before any row, so that a failed export can't pass for a file with no rows.
fn Rows.new(file: Str, text: Str, names: [Text]) -> Rows {
  var reader = csv.reader(text, ',')
  header: List<Text> = if next_filled_row(edit reader) { copy reader.row } else { [] }
  place = Place { file, line: reader.line }
  columns = names.map(name => match find_column(header, name) {
    :at(column) => column
    :missing => fail place.problem("there's no column called {name}")
    :repeated => fail place.problem("{csv.ErrorKind.duplicate_column.message()}")
  })

  var wanted_header = ""
  csv.add_exact_row(edit wanted_header, names, ',')
  Rows { file, reader, wanted_header, columns, width: header.size }
}

fn Rows.next(edit self) -> Bool { next_filled_row(edit @reader) }
fn Rows.place(self) -> Place { Place { file: @file, line: @reader.line } }

fn Rows.pass_to<T: csv.Csv + Owned>(self, handle: fn(T, Place) fails Problem) {
  place = @place()
  if @reader.row.size != @width {
    fail place.problem("{csv.ErrorKind.wrong_cell_count.message()}")
  }

  cells = @columns.map(at => copy unicode.trim(@reader.row[at]))
  handle(decode<T>(@wanted_header, cells, place), place)
}

fn next_filled_row(edit reader: csv.Reader) -> Bool {
  while reader.next() {
    if reader.row.any(cell => not cell.is_blank()) { return true }
  }

  false
}

type Column = at(Int) | missing | repeated

// A header has to name each wanted column just once. A cell may begin with the `prefix`.
fn find_column(header: [Text], name: Str, prefix: Str = "") -> Column {
  var found = Column.missing
  for at, cell in header {
    if not unicode.trim(cell.trim_prefix(prefix)).equals_no_case_ascii(name) { continue }
    if found is :at(_) { return :repeated }
    found = :at(at)
  }

  found
}

// The reader drops a byte-order mark only at the top of the file, so a later header still has its
// own.
fn is_header(row: [Text], names: [Text]) -> Bool {
  names.all(name => find_column(row, name, prefix: "\u{feff}") is :at(_))
}

fn from_line(text: Str, line: Int) -> Str {
  var rest = text
  for _ in 1..line {
    rest = rest.cut('\n').1 else panic("the reader was at this line")
  }

  rest
}

// Returns none if the text has no row, or doesn't begin with valid CSV.
fn first_row(text: Str) -> List<Text>? {
  var reader = csv.reader(text, ',')
  has_row = reader.next() catch _ { false }
  if has_row { reader.row } else { none }
}

// The library decodes only a row that it has just read, so this gives it a sheet of one row.
fn decode<T: csv.Csv + Owned>(header: Str, cells: [Text], place: Place) -> T {
  var text = copy header
  csv.add_exact_row(edit text, cells, ',')
  var reader = csv.named_reader(text, ',')
  _ = reader.next()
  reader.decode<T>() catch bad { fail place.problem(cell_reason(bad)) }
}

fn cell_reason(bad: csv.RecordError) -> Text {
  hint = if bad.hint.is_empty() { "" } else { " ({bad.hint})" }
  "{bad.column}: {bad.message}{hint}"
}

// What's left of a row may still be readable, as when voicemail_full is cut to voicemail.
pub fn cut_short_warning(file: Str, text: Str) -> Problem? {
  last_line = text.cut_last('\n').1 else text
  if last_line.is_blank() { return none }

  place = Place { file, line: text.count("\n") + 1 }
  place.problem("this line has no line break, so the file may be cut short")
}

// Splits a cell such as "Elm; Oak".
pub fn items(cell: Str) -> List<Text> {
  cell.split(';').map(item => copy unicode.trim(item)).filter(item => not item.is_empty())
}

// A time without an offset is refused, since providers log in different zones, and a wrong guess
// would change which version came last.
pub fn read_time(cell: Str, place: Place) -> (Moment, time.Offset) {
  (stamp, offset) = time.Timestamp.parse_zoned(cell) catch _ {
    fail place.problem("expected a time with its offset, such as 2027-01-07T09:30:00-06:00")
  }

  (stamp.moment(), offset)
}
