const students = """
  household,name,school
  H1,Mia,Elm
  H2,Mia,Elm
  H1,Leo,Oak
  H1,Mia,Elm
  """

const header = "guardian,household,name,phone,email\n"

fn refusal(student_rows: Str, guardian_rows: Str) -> Text {
  _ = read_roster(student_rows, guardian_rows) catch problem { return "{problem}" }
  "accepted"
}

test "siblings share a home, and a child may have two" {
  roster = read_roster(students, header)
  expect roster.homes.keys() == ["H1", "H2"]
  expect roster.homes["H1"].children.map(child => child.name) == ["Mia", "Leo"]
  expect roster.homes["H2"].children.map(child => child.name) == ["Mia"]
  expect roster.has_school("ELM") and not roster.has_school("Ash")
}

test "schools keep the order and the spelling of the rows that first name them" {
  rows = "household,name,school\nH1,Mia,elm\nH2,Zoe, Oak \nH1,Leo,Ash\nH3,Sam,ELM"
  expect read_roster(rows, header).schools.values() == ["elm", "Oak", "Ash"]
}

test "an address is found however it's spelled, in each home that lists it" {
  roster = read_roster(
    students,
    header + """
      G1,H1,Ana,(312) 555-0101; 312-555-0102,Ana@Example.org
      G1,H1,Ana,312-555-0103,
      G2,H1,Sam,312.555.0101,
      G3,H2,Ben,1 312 555 0102;n/a,
      """,
  )
  expect roster.homes_at("+13125550101") == ["H1"]
  expect roster.homes_at("3125550102") == ["H1", "H2"]
  expect roster.homes_at("3125550103") == ["H1"]
  expect roster.homes_at("ana@example.ORG") == ["H1"]
  expect roster.homes_at(each("3125550199", "n/a", "")) == []
}

test "a short number gets one warning, which is that it's unclear if it's that too" {
  (phone, flaw) = each(
    ("0", "has too few digits"),
    ("555-0101", "has too few digits"),
    ("cell: (312) 555-010", "has too few digits"),
    ("555-0101 x12", "isn't just one phone number or email address"),
  )
  roster = read_roster(students, header + "G1,H1,Ana,312-555-0102; {phone},")
  expect roster.warnings.map(warning => "{warning}")
    == ["guardians.csv, line 2: {phone} {flaw}, so messages may not be matched to it"]
  expect roster.homes_at(phone) == ["H1"]
}

test "a further row adds to a guardian's addresses, and repeats none" {
  rows = "G1,H1,Ana,555-0101,\nG1,H1,A. Ortiz,555-0102;555-0101,ana@example.org"
  expect read_roster(students, header + rows).homes["H1"].guardians.values()
    == [Guardian { name: "Ana", phones: ["555-0101", "555-0102"], emails: ["ana@example.org"] }]
}

test "a spreadsheet's export is read as it comes" {
  exported = "\u{feff}School, Name ,Grade,HOUSEHOLD\r\nElm,\"Ortiz, Mia\",3, H1 \r\n,,,\r\n"
  expect read_roster(exported, header).homes["H1"].children
    == [Child { name: "Ortiz, Mia", school: "Elm", school_key: "elm" }]
}

test "a line of spaces is skipped, and columns that are ignored may share a name" {
  export = each(
    "household,name,school\nH1,Mia,Elm\n \n",
    "household,name,school,note,note\nH1,Mia,Elm,,\n",
  )
  expect refusal(export, header) == "accepted"
}

test "a bad roster is refused, with the place" {
  expect refusal(students, header + "G1,H1,Ana,,\nG1,H2,Ana,,")
    == "guardians.csv, line 3: guardian G1 is already in household H1"
  expect refusal(students, "") == "guardians.csv, line 1: there's no column called guardian"
  expect refusal("household,name,school\n", header) == "students.csv, line 1: there are no students"
  expect refusal("household,name,school\n ,Mia,Elm", header)
    == "students.csv, line 2: household: can't be blank"
  expect refusal("household,name,school\nH1,\"Mia,Elm", header)
    == "students.csv, line 2: a quote isn't closed"
}

type Position = Int where 0 <= it <= 7

// How one school's export writes its header.
data Export {
  moves: List<Position>,
  extra_columns: List<Position>,
  is_upper_case: Bool,
  is_padded: Bool,
  is_quoted: Bool,
  has_mark: Bool,
  is_from_windows: Bool,
}

fn Export.header(self, columns: Str) -> Text {
  var names = columns.split(',').map(name => copy name)
  for to in @moves { names.swap(0, to % names.size) }
  for at in @extra_columns { names.insert(at % (names.size + 1), "grade") }
  for edit name in names {
    if @is_upper_case { name = name.upper_ascii() }
    if @is_padded { name = " {name}\u{a0}" }
    if @is_quoted { name = "\"{name}\"" }
  }

  mark = if @has_mark { "\u{feff}" } else { "" }
  "{mark}{names.join(",")}{if @is_from_windows { "\r\n" } else { "\n" }}"
}

test "whatever serves as a file's header is refused as a later row" (
  first: Export,
  second: Export,
  is_students: Bool,
) {
  columns = if is_students { "household,name,school" } else { header.trim() }
  exports = [first, second].map(export => {
    top = export.header(columns)
    "{top}{"x,".repeat(top.count(","))}x\n"
  })

  file = if is_students { "students.csv" } else { "guardians.csv" }
  outcomes = [exports[0], exports[1], exports.join("")].map(text => {
    if is_students { refusal(text, header) } else { refusal(students, text) }
  })

  expect outcomes == ["accepted", "accepted", "{file}, line 3: the header is repeated"]
}

test "a row that has only some of the header's words is kept" {
  expect refusal("{students}\n{each("household,name,Elm", "H3,Name,School")}", header) == "accepted"
  expect refusal(students, header + "guardian,household,name,phone,") == "accepted"
}

test "a roster that's cut or damaged anywhere isn't said to repeat its header" {
  stray = each("\"", "\"\n", "\r", "\r\r\n\"", "\n\u{feff}\"")
  for at in 0..=students.size {
    for rest in ["", students[at..]] {
      expect not refusal("{students[..at]}{stray}{rest}", header).contains("repeated")
    }
  }
}
