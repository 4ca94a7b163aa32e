import csv

data Pet { name: Filled, kind: Filled }
Pet is csv.Csv

// Each row as it's read, with its line, or else why the file is refused.
fn read_pets(text: Str) -> List<Text> {
  var rows = List<Text>()
  each_row<Pet>("pets.csv", text, (pet, place) => {
    rows.push("{place.line}: {pet.name} the {pet.kind}")
  }) catch problem {
    return ["{problem}"]
  }

  rows
}

table Unused | heading: Str {
  note       | "note"
  loud_note  | " NOTE"
  nothing    | ""
  space      | " "
}

table Blank | cell: Str {
  empty     | ""
  spaces    | " \t"
  quoted    | "\"\""
}

type Position = Int where 0 <= it <= 7

test "unused columns and blank rows change nothing but the line numbers" (
  unused: List<(Position, Unused)>,
  blanks: List<(Position, List<Blank>)>,
  is_from_windows: Bool,
) {
  var rows: List<List<Text>> = [["Kind", "name"], ["cat", "Tom"], ["dog", "\"Rex, Jr\""]]
  for (position, column) in unused {
    for index, edit row in rows {
      row.insert(position % (row.size + 1), if index == 0 { column.heading } else { "x" })
    }
  }

  var lines = rows.map(row => row.join(","))
  for (position, cells) in blanks {
    lines.insert(position % (lines.size + 1), cells.map(blank => blank.cell).join(","))
  }

  tom = lines.find(rows[1].join(",")) else panic("no line was removed")
  rex = lines.find(rows[2].join(",")) else panic("no line was removed")
  expect read_pets(lines.join(if is_from_windows { "\r\n" } else { "\n" }))
    == ["{tom + 1}: Tom the cat", "{rex + 1}: Rex, Jr the dog"]
}

test "a header or a row that could be read two ways is still refused" {
  expect read_pets("name,kind, Name\nTom,cat,Rex")
    == ["pets.csv, line 1: two columns have the same name"]
  expect read_pets("name,kind,note\n{each("Tom,cat", "Tom,cat,,", "Tom,cat,x,y")}")
    == ["pets.csv, line 2: a row has a different number of cells than the header"]
}
