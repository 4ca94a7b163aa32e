import ./roster { read_roster }

fn warning_lines(address: Str) -> List<Int> {
  guardians = "guardian,household,name,phone,email\nG1,H1,Ana,\"{address}\","
  roster = read_roster("household,name,school\nH1,Mia,Elm", guardians)
  roster.warnings.map(warning => warning.place.line)
}

test "one address gets no warning, however it's spelled" {
  phone = each(
    "+298 123456",
    "+1 (312) 555-0101",
    "312/555\u{2013}0101",
    "cell: 312.555.0101 (evenings, weekends)",
    "312-555-0101; 312-555-0102",
    "+49 30 1234 56789",
    "07700 900123",
    "n/a",
  )
  expect warning_lines(phone) == []
  expect warning_lines(each("O'Neil+school@example.org", "zoë_2@mail.example.org", "a1@b.co")) == []
}

test "a number with digits that aren't its own gets a warning" {
  phone = each("3125550101.0", "1.31E+10", "+1 312 555 0101 12", "555-0101 x12", "555-0101/0102")
  expect warning_lines(phone) == [2]
}
