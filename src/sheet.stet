// Reads a CSV file's rows as records, and says where a problem is.

import csv
import time
import unicode

pub type Filled = Text where not it.is_empty(), "can't be blank"

pub data Place { file: Text, line: Int }
pub data Problem { place: Place, reason: Text }

pub Problem is Shown {
  fn text(self) -> Text { "{@place.file}, line {@place.line}: {@reason}" }
}

pub fn Place.problem(self, reason: Str) -> Problem { Problem { place: self, reason } }

// Columns may come in any order and case, and extra ones are ignored.
pub fn each_row<T: csv.Csv + Owned>(file: Str, text: Str, handle: fn(T, Place) fails Problem) {
  {
    var reader = csv.named_reader(text, ',')
    reader.rename_columns(name => unicode.trim(name).lower_ascii())

    // This comes before any row, so that a failed export can't pass for a file with no rows.
    for column in csv.column_names<T>() {
      if not reader.names.has(column) {
        fail Place { file, line: 1 }.problem("there's no column called {column}")
      }
    }

    while reader.next() {
      if reader.row.all(cell => cell.is_blank()) { continue }
      row = reader.decode<T>(csv.RecordOptions { trim_cells: true })
      handle(row, Place { file, line: reader.line })
    }
  } catch e {
    fail match e {
      csv.ParseError(bad) => Place { file, line: bad.line }.problem("{bad.kind.message()}")
      csv.RecordError(bad) => Place { file, line: bad.line }.problem(cell_reason(bad))
      Problem(problem) => problem
    }
  }
}

fn cell_reason(bad: csv.RecordError) -> Text {
  hint = if bad.hint.is_empty() { "" } else { " ({bad.hint})" }
  "{bad.column}: {bad.message}{hint}"
}

// Splits a cell such as "Elm; Oak".
pub fn items(cell: Str) -> List<Text> {
  cell.split(';').map(item => copy unicode.trim(item)).filter(item => not item.is_empty())
}

// A time without an offset is refused, since providers log in different zones, and a wrong guess
// would change which version came last.
pub fn read_time(cell: Str, place: Place) -> (Moment, time.Offset) {
  (stamp, offset) = time.Timestamp.parse_zoned(cell) catch _ {
    fail place.problem("expected a time with its offset, such as 2027-01-07T09:30:00-06:00")
  }

  (stamp.moment(), offset)
}
