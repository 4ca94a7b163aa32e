import ./roster { read_roster }

const header = "bulletin,version,issued,schools,text\n"

fn three_schools() -> Roster {
  read_roster(
    "household,name,school\nH1,Mia,Elm\nH2,Leo,Oak\nH3,Zoe,Ash",
    "guardian,household,name,phone,email",
  )
}

fn audience(rows: Str) -> List<Text> {
  district = three_schools()
  bulletins = read_bulletins(header + rows, district)
  district.homes.keys().filter(id => bulletins["snow"].is_for(district.homes[id]))
}

fn refusal(rows: Str) -> Text {
  _ = read_bulletins(header + rows, three_schools()) catch problem { return "{problem}" }
  "accepted"
}

test "the highest version is current, in any order of rows" {
  rows = """
    snow,2,2027-01-07T10:00:00-06:00,all,second
    snow,10,2027-01-07T11:00:00-06:00,all,tenth
    snow,1,2027-01-07 09:00:00-06:00,all,first
    """
  expect read_bulletins(header + rows, three_schools())["snow"].current.text == "tenth"
}

test "a bulletin is for every school that any version named" {
  expect audience("snow,1,2027-01-07T09:00:00Z,All,x") == ["H1", "H2", "H3"]
  expect audience("snow,1,2027-01-07T09:00:00Z,elm; Ash,x") == ["H1", "H3"]
  expect audience("snow,1,2027-01-07T09:00:00Z,Oak,x\nsnow,2,2027-01-07T10:00:00Z,Elm,y")
    == ["H1", "H2"]
}

test "one child at a named school is enough, and a home without children is in no audience" {
  district = read_roster(
    "household,name,school\nH1,Mia,Elm\nH1,Leo,Oak",
    "guardian,household,name,phone,email\nG2,H2,Ben,555-0102,",
  )

  row = "snow,1,2027-01-07T09:00:00Z,{each("Elm", "Oak", "all")},x"
  bulletin = read_bulletins(header + row, district)["snow"]
  expect bulletin.is_for(district.homes["H1"]) and not bulletin.is_for(district.homes["H2"])
}

test "a bad bulletin is refused, with the place" {
  expect refusal("") == "bulletins.csv, line 1: there are no bulletins"
  expect refusal("snow,1,2027-01-07T09:00:00Z,Elms,x")
    == "bulletins.csv, line 2: no student attends a school called Elms"
  expect refusal("snow,1,2027-01-07T09:00:00Z, ; ,x")
    == "bulletins.csv, line 2: schools: name at least one, or write all"
  expect refusal("snow,1,2027-01-07T09:00:00Z,Elm,x\nsnow,1,2027-01-07T10:00:00Z,Elm,y")
    == "bulletins.csv, line 3: snow already has a version 1"
  expect refusal("snow,1,2027-01-07T09:00:00,Elm,x")
    == "bulletins.csv, line 2: expected a time with its offset, such as 2027-01-07T09:30:00-06:00"
  expect refusal("snow,0,2027-01-07T09:00:00Z,Elm,x").starts_with("bulletins.csv, line 2: version")
}
