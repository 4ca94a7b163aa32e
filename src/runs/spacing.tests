// White space around a cell, and inside a school's name.

import server/scenarios { CommandResult, run_command, write_file }
import ./districts { School, sibling_district }
import ./days { Day, closing, printed, quiet_day, refused, run_on, with_files }

test "a cell with only spaces that nobody can see is blank" with scenarios {
  students = "H1,Mia,Oak Middle\n\u{a0},Zoe,Oak Middle\n\u{a0},Leo,Oak Middle"
  expect run_on(Day { ..quiet_day(homes: 1), students }, "calls day")
    == refused("students.csv, line 3: household: can't be blank")

  bulletins = closing("Oak Middle").replace("Closing at 12:30.", "\u{3000} \u{a0}")
  expect run_on(Day { ..quiet_day(homes: 1), bulletins }, "calls day")
    == refused("bulletins.csv, line 3: text: can't be blank")
}

test "a school is one school however it's spaced, and is printed as it's spelled" with scenarios {
  day = Day {
    ..quiet_day(homes: 4),
    students: """
      H1,Mia,Oak Middle
      H2,Zoe,Oak  Middle
      H3,Leo,Oak\u{a0}Middle
      H4\u{a0},Ivy,Oak Middle
      """,
    bulletins: closing("oak \u{a0}middle"),
    sends: "s1,2026-01-07T10:01:00-06:00,close,2,G4,text,312-555-0104",
    results: "s1,2026-01-07T10:01:05-06:00,delivered",
  }

  calls = """
    4 homes: 1 reached, 0 outdated, 3 missed

    == Oak Middle: 3 homes to call ==

    H1: MISSED
      Child     Mia (Oak Middle)
      Guardian  Ana: 312-555-0101
      Tried     nothing was sent

    H2: MISSED
      Child     Zoe (Oak  Middle)
      Guardian  Kim: 312-555-0102
      Tried     nothing was sent

    H3: MISSED
      Child     Leo (Oak\u{a0}Middle)
      Guardian  Ben: 312-555-0103
      Tried     nothing was sent
    """
  expect run_on(day, "calls day --by-school") == printed(calls)
}

// Unicode's White_Space characters.
const white_space = "\u{a0} \t\n\u{b}\u{c}\r\u{85}\u{1680}\u{2000}\u{2001}\u{2002}\u{2003}\u{2004}"
  + "\u{2005}\u{2006}\u{2007}\u{2008}\u{2009}\u{200a}\u{2028}\u{2029}\u{202f}\u{205f}\u{3000}"

type Space = Int where 0 <= it <= 24
type Gap = List<Space> where 1 <= it.size <= 3
type Gaps = List<Gap> where it.size >= 1

fn gap_at(gaps: Gaps, position: Int) -> Text {
  gaps[position % gaps.size].map(space => "{white_space.char_list()[space]}").join("")
}

data Cell { file: Int, row: Int, column: Int, text: Text }

// Runs a command on all six files, with each cell rewritten. No generated cell holds a comma.
fn run_with(seed: u64, command: Str, rewrite: fn(Cell) -> Text) -> CommandResult {
  var heard = CommandResult {}
  with_files([], () => {
    for file, (name, had) in sibling_district(seed).files() {
      var written = ""
      for row, line in had.lines() {
        var cells = List<Text>()
        for column, text in line.split(',').list() {
          cell = rewrite(Cell { file, row, column, text })
          cells.push(if cell.has('\n') or cell.has('\r') { "\"{cell}\"" } else { cell })
        }

        written.add("{cells.join(",")}\n")
      }

      write_file("day/{name}", written)
    }

    heard = run_command(command)
  })

  // A line break in a cell moves the later rows down, so their numbers are left out.
  reasons = heard.stderr.split_text(", line ").map(part => copy part.trim_chars(digits))
  CommandResult { ..heard, stderr: reasons.join("") }
}

const digits = ascii_set("0123456789")

test "white space around the cells of any file changes nothing" (seed: u64, gaps: Gaps)
    with scenarios {
  padded = run_with(seed, "history day", cell => {
    position = cell.file + cell.row + cell.column
    "{gap_at(gaps, position)}{cell.text}{gap_at(gaps, position + 1)}"
  })

  expect padded == run_with(seed, "history day", cell => cell.text)
}

type File = Int where 0 <= it <= 5
type Column = Int where 0 <= it <= 7

test "any cell that holds only white space is the same as an empty one" (
  seed: u64,
  file: File,
  column: Column,
  gap: Gap,
) with scenarios {
  runs = [gap_at([gap], 0), ""].map(blank => run_with(seed, "history day", cell => {
    if (cell.file, cell.row, cell.column) == (file, 1, column) { blank } else { cell.text }
  }))

  expect runs[0] == runs[1]
}

// students.csv names its schools in lower case, and bulletins.csv in upper case.
fn with_second_word(cell: Cell, gap: Str) -> Text {
  is_school = School.from_name(cell.text.lower_ascii()) is not none
  if is_school { "{cell.text}{gap}Middle" } else { cell.text }
}

// A report shows a control character as U+FFFD, and a child once for each spelling of its school.
fn without_gaps(output: Str) -> List<List<Char>> {
  var lines = List<List<Char>>(), children = Set<List<Char>>()
  for line in output.lines() {
    kept =
      line.char_list().filter(char => char != '\u{fffd}' and not white_space.contains("{char}"))
    if line.is_empty() { children.clear() }
    if not line.starts_with("  Child") or children.add(kept) { lines.push(kept) }
  }

  lines
}

test "the spacing inside schools' names changes no call and no group" (seed: u64, gaps: Gaps)
    with scenarios {
  command = "calls day --by-school"
  plain = run_with(seed, command, cell => with_second_word(cell, " "))
  spaced =
    run_with(seed, command, cell => with_second_word(cell, gap_at(gaps, cell.file + cell.row)))
  expect (spaced.exit_code, spaced.stderr) == (plain.exit_code, plain.stderr)
  expect without_gaps(spaced.stdout) == without_gaps(plain.stdout)
}
