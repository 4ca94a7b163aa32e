import ./bulletins { read_bulletins }
import ./roster { read_roster }

const announced = """
  bulletin,version,issued,schools,text
  snow,2,2027-01-07T10:00:00Z,all,Closing at 12:30
  snow,1,2027-01-07T09:00:00Z,all,Closing at 1:30
  heat,1,2027-01-07T09:00:00Z,all,No recess
  """

const columns = "time,bulletin,version,household,result,phone,by,note\n"
const busy = "2027-01-07T10:00:00Z,snow,2,H1,busy,312-555-0101,Pat,\n"

fn district() -> Roster {
  read_roster("household,name,school\nH1,Mia,Elm", "guardian,household,name,phone,email\n")
}

fn parsed(text: Str) -> Office {
  read_office(text, district(), read_bulletins(announced, district()))
}

fn warnings(rows: Str) -> List<Text> {
  parsed("{columns}{rows}").warnings.map(warning => "{warning}")
}

fn refusal(text: Str) -> Text {
  _ = parsed(text) catch problem { return "{problem}" }
  "accepted"
}

test "contacts come in order of time and then of the file, and repeats count once" {
  office = parsed("""
    Note,by,desk,phone,result,household,version,bulletin,time
    ,Zed,1,,told,H1,2,snow,2027-01-07T10:30:00Z
    ,Amy,1,,told,H1,2,snow,2027-01-07T10:30:00Z
    ,Lee,1,,told,H1,1,heat,2027-01-07T09:30:00Z
    , Zed ,2,,told,H1,2,snow,2027-01-07T04:30:00-06:00
    again,Zed,1,,told,H1,2,snow,2027-01-07T10:30:00Z
    ,Pat,1,,told,H1,1,snow,2027-01-07T11:00:00+02:00

    """)
  expect office.about("snow").map(contact => "{contact.staff} {contact.note else "-"}")
    == ["Pat -", "Zed -", "Amy -", "Zed again"]
  expect office.about("heat").map(contact => contact.staff) == ["Lee"]
  expect office.warnings == []
}

test "each row that doesn't match the other files is left out, with a warning" {
  (part, written_as, reason) = each(
    ("H1", "h1", "there's no household called h1"),
    ("snow", "lice", "lice isn't in bulletins.csv"),
    ("10:00:00", "09:59:59.999", "the time is before version 2 was issued"),
    ("10:00:00Z,snow,2", "08:59:59Z,snow,1", "the time is before version 1 was issued"),
  )

  row = busy.replace(part, written_as)
  expect parsed(columns + row + busy + row).contacts == parsed(columns + busy).contacts
  expect warnings(row + busy + row)
    == [2, 4].map(line => "office.csv, line {line}: {reason}, so this row is left out")
}

test "an unreadable row is refused at its line, even for an unknown home" {
  (part, written_as, reason) = each(
    (",2,", ",3,", "bulletins.csv has no version 3 of snow"),
    (",2,", ",,", "version"),
    ("busy", "answered", "result"),
    ("busy", "", "result"),
    ("00Z", "00", "expected a time"),
    ("2027-01-07T10:00:00Z", "", "expected a time"),
    ("snow", " ", "bulletin: can't be blank"),
    ("Pat", "\"\u{a0}\n\"", "by: can't be blank"),
    ("312-555-0101", " ", "busy needs a phone"),
    ("Pat,", "Pat", "a row has a different number of cells"),
  )

  row = busy.replace(part, written_as).replace("H1", each("H1", "H9"))
  expect refusal(columns + busy + row).starts_with("office.csv, line 3: {reason}")
}

test "a row needs a home, and a phone unless the home was told" {
  expect refusal(columns + busy.replace("H1", "")).starts_with("office.csv, line 2: household")
  response = each("told", "voicemail", "no_answer", "busy", "voicemail_full")
  expect refusal(columns + busy.replace("busy,312-555-0101", "{response},"))
    == if response == "told" { "accepted" } else { "office.csv, line 2: {response} needs a phone" }
}

test "a file that's empty or lacks a column is refused" {
  expect refusal("") == "office.csv, line 1: there's no column called time"
  expect refusal(columns.replace(",note", ""))
    == "office.csv, line 1: there's no column called note"
}

test "a doubtful phone or a missing last line break gets a warning, and the row counts" {
  short = busy.replace("312-", "")
  expect warnings(short + short)
    == ["office.csv, line 2: 555-0101 has too few digits, so messages may not be matched to it"]
  expect warnings(busy.trim_end())
    == ["office.csv, line 2: this line has no line break, so the file may be cut short"]
  expect parsed(columns + short + busy.trim_end()).contacts.size == 2
}

test "no lost or changed character makes a contact vanish in silence" {
  text = columns + busy + busy.replace("Pat", "Lee")
  stray = each("", "\"", ",", "\n", "\r", " ", "#", "x", "\u{0}")
  for at in 0..text.size {
    office = parsed("{text[..at]}{stray}{text[at + 1..]}") catch _ { continue }
    expect office.contacts.size == 2 or not office.warnings.is_empty()
  }
}

fn told(minute: Int, note: Text? = none) -> Contact {
  at = (time.parse("2027-01-07T10:00:00Z") else panic("this is a time")) + 1m * minute
  Contact {
    at,
    bulletin: "snow",
    version: 2,
    household: "H1",
    response: :told,
    phone: none,
    staff: "Pat",
    note,
  }
}

// It's 11:00.
fn recorded(had: Text?, contact: Contact) -> Text {
  with_contact(had, contact, told(60).at, district(), read_bulletins(announced, district()))
}

test "the first contact comes after the header, and others keep to the file's columns" {
  expect recorded(none, told(30)) == "{columns}2027-01-07T10:30:00Z,snow,2,H1,told,,Pat,\n"

  had = "\u{feff},,\r\n Note,BY,desk,phone,result,household,version,bulletin,time,desk"
  expect recorded(had, told(30, "a, \"b\""))
    == "{had}\n\"a, \"\"b\"\"\",Pat,,,told,H1,2,snow,2027-01-07T10:30:00Z,\n"
}

test "a contact may be dated from when its version was issued until now" {
  expect parsed(recorded(recorded(none, told(0)), told(60))).contacts.size == 2
  expect recorded(none, Contact { ..told(0), at: told(0).at - 1us }) fails Rejected { .. }
  expect recorded(none, Contact { ..told(0), at: told(60).at + 1us }) fails Rejected { .. }
}

test "nothing is added to a file that's refused, even if the new row would mend it" {
  ending = each("\"unclosed", "\r")
  expect recorded(columns + busy.trim_end() + ending, told(30, "\"")) fails Problem { .. }
}

table Piece | text: Str {
  word      | "x"
  space     | " "
  comma     | ","
  quote     | "\""
  feed      | "\n"
  carriage  | "\r"
  mark      | "\u{feff}"
  formula   | "=1"
  whole_row | "\n2027-01-07T10:00:00Z,snow,1,H1,told,,Eve,\n"
}

data Typed { pieces: List<Piece>, tail: Text }
fn Typed.text(self) -> Text { @pieces.map(piece => copy piece.text).join("") + @tail }

type Micros = Int where 0 <= it <= 3_600_000_000
type Turn = Int where 0 <= it <= 8

test "each contact reads back, and leaves the others alone, whatever its cells hold" (
  entries: List<(Micros, Response, Typed, Typed, Typed)>,
  turn: Turn,
  ending: Turn,
) {
  names =
    "time,bulletin,version,household,result,phone,by,desk,note".split(',').map(name => copy name)
  var text = (names[turn..] + names[..turn]).join(",") + ["", "\n", "\r\n", "\n "][ending % 4]
  var expected = List<Contact>()
  for (micros, response, phone, staff, note) in entries {
    contact = Contact {
      ..told(0, note.text()),
      at: told(0).at + 1us * micros,
      response,
      phone: "{phone.text()}1",
      staff: "{staff.text()}P",
    }

    text = recorded(text, contact)
    _ = expected.push_unique(contact.trimmed())
    expect parsed(text).contacts.keys() == expected
  }
}
