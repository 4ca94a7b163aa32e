// Reads a CSV file's rows as records, and says where a problem is.

import csv
import time
import unicode

pub type Filled = Text where not it.is_empty(), "can't be blank"

pub data Place { file: Text, line: Int }
pub data Problem { place: Place, reason: Text }

pub Problem is Shown {
  fn text(self) -> Text { "{@place.file}, line {@place.line}: {@reason}" }
}

pub fn Place.problem(self, reason: Str) -> Problem { Problem { place: self, reason } }

const repeated_header = "the header is repeated"

// Columns may come in any order and case. Extra ones are ignored, and so are blank rows. A
// `csv.named_reader` would refuse those if they repeat a name, or aren't as wide as the header.
// Any white space around a cell is dropped, where the library would drop only spaces and tabs.
// `refuses_headers` is for a file where a repeated header would pass for a row.
pub fn each_row<T: csv.Csv + Owned>(
  file: Str,
  text: Str,
  refuses_headers: Bool = false,
  handle: fn(T, Place) fails Problem,
) {
  names = csv.column_names<T>()
  {
    var reader = csv.reader(text, ',')
    header: List<Text> = if next_filled_row(edit reader) { copy reader.row } else { [] }

    // This comes before any row, so that a failed export can't pass for a file with no rows.
    columns = find_columns(names, header, Place { file, line: reader.line })

    while next_filled_row(edit reader) {
      place = Place { file, line: reader.line }
      if refuses_headers and is_header(reader.row, names) { fail place.problem(repeated_header) }
      if reader.row.size != header.size {
        fail place.problem("{csv.ErrorKind.wrong_cell_count.message()}")
      }

      handle(decode<T>(names, columns.map(at => copy unicode.trim(reader.row[at])), place), place)
    }
  } catch e {
    fail match e {
      csv.ParseError(bad) if refuses_headers and has_header_at(text, bad.line, names) =>
        Place { file, line: bad.line }.problem(repeated_header)
      csv.ParseError(bad) => Place { file, line: bad.line }.problem("{bad.kind.message()}")
      Problem(problem) => problem
    }
  }
}

// Adds a row to a file that `each_row` accepts, on a new line. The cells are in the order of T's
// fields, and each goes under the file's own column for it. Any other columns are left blank.
pub fn with_row<T: csv.Csv>(file: Str, text: Str, cells: [Text]) -> Text {
  claim if succeeds { result.starts_with(text) }

  var reader = csv.reader(text, ',')
  _ = next_filled_row(edit reader) catch _ { panic("the file was accepted") }
  columns = find_columns(csv.column_names<T>(), reader.row, Place { file, line: reader.line })
  var row = List.filled(reader.row.size, Text(""))
  for field, column in columns { row[column] = cells[field] }

  var added: Text = if text.ends_with("\n") { "" } else { "\n" }
  csv.add_exact_row(edit added, row, ',', :lf)
  text + added
}

fn next_filled_row(edit reader: csv.Reader) -> Bool {
  while reader.next() {
    if reader.row.any(cell => not cell.is_blank()) { return true }
  }

  false
}

// Returns where each of the wanted columns is.
fn find_columns(wanted: [Text], header: [Text], place: Place) -> List<Int> {
  names = header.map(name => unicode.trim(name).lower_ascii())
  wanted.map(column => {
    if names.count(name => name == column) > 1 {
      fail place.problem("{csv.ErrorKind.duplicate_column.message()}")
    }

    names.find(column) else fail place.problem("there's no column called {column}")
  })
}

fn is_header(row: [Text], wanted: [Text]) -> Bool {
  wanted.all(column => {
    row.count(cell => unicode.trim(cell.trim_prefix("\u{feff}")).equals_no_case_ascii(column)) == 1
  })
}

// A quote can follow a byte-order mark only at the top of a file, so this reads the line as if it
// were there.
fn has_header_at(text: Str, line: Int, wanted: [Text]) -> Bool {
  rest = text.split('\n').list()[line - 1..].join("\n")
  var reader = csv.reader(rest, ',')
  (reader.next() catch _ { false }) and is_header(reader.row, wanted)
}

// The library decodes only a row that it has just read, so this gives it a sheet of one row.
fn decode<T: csv.Csv + Owned>(names: [Text], cells: [Text], place: Place) -> T {
  var text = ""
  csv.add_exact_row(edit text, names, ',')
  csv.add_exact_row(edit text, cells, ',')
  var reader = csv.named_reader(text, ',')
  _ = reader.next()
  reader.decode<T>() catch bad { fail place.problem(cell_reason(bad)) }
}

fn cell_reason(bad: csv.RecordError) -> Text {
  hint = if bad.hint.is_empty() { "" } else { " ({bad.hint})" }
  "{bad.column}: {bad.message}{hint}"
}

// What's left of a row may still be readable, as when voicemail_full is cut to voicemail.
pub fn cut_short_warning(file: Str, text: Str) -> Problem? {
  last_line = text.cut_last('\n').1 else text
  if last_line.is_blank() { return none }

  place = Place { file, line: text.count("\n") + 1 }
  place.problem("this line has no line break, so the file may be cut short")
}

// Splits a cell such as "Elm; Oak".
pub fn items(cell: Str) -> List<Text> {
  cell.split(';').map(item => copy unicode.trim(item)).filter(item => not item.is_empty())
}

// A time without an offset is refused, since providers log in different zones, and a wrong guess
// would change which version came last.
pub fn read_time(cell: Str, place: Place) -> (Moment, time.Offset) {
  (stamp, offset) = time.Timestamp.parse_zoned(cell) catch _ {
    fail place.problem("expected a time with its offset, such as 2027-01-07T09:30:00-06:00")
  }

  (stamp.moment(), offset)
}
