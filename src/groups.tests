import ./bulletins { read_bulletins }
import ./contact { Contact }
import ./histories { call_list, histories }
import ./roster { read_roster }

// The office has tried every home in vain, so they're all on the list, whatever their schools.
fn grouped(students: Str, bulletin_schools: Str) -> List<Text> {
  district = read_roster(
    "household,name,school\n{students}",
    "guardian,household,name,phone,email\nG9,H9,Lou,,",
  )
  known = read_bulletins(
    "bulletin,version,issued,schools,text\nsnow,1,2027-01-07T09:00:00Z,{bulletin_schools},Closed",
    district,
  )
  contacts = district.homes.keys().map(household => Contact {
    at: Moment.epoch(),
    bulletin: "snow",
    version: 1,
    household,
    response: :busy,
    phone: "312-555-0101",
    staff: "Pat",
    note: none,
  })

  to_call = call_list(histories(known["snow"], [], contacts, district))
  by_school(to_call, known["snow"], district).map(group => {
    "{group.school else "none"}: {group.entries.map(entry => entry.household).join(" ")}"
  })
}

test "groups follow the rows of students.csv, and homes with no child come last" {
  students = "H1,Mia,Oak\nH2,Zoe,Elm\nH1,Leo,Ash\nH3,Ivy,Ash\nH4,Sam,OAK"
  expect grouped(students, "all") == ["oak: H1 H4", "elm: H2", "ash: H3", "none: H9"]
}

test "siblings at several schools go under the first that the bulletin is for, or else the first" {
  students = "H1,Ivy,Ash\nH2,Mia,Yew\nH2,Leo,Oak\nH2,Zoe,Elm"
  (named, school) = each(("all", "yew"), ("Elm; Oak", "oak"), ("Elm", "elm"), ("Ash", "yew"))
  expect grouped(students, named) == ["ash: H1", "{school}: H2", "none: H9"]
}

test "a child's two homes each go under that child's school" {
  expect grouped("H1,Leo,Oak\nH1,Mia,Elm\nH2,Mia,Elm", "Elm") == ["elm: H1 H2", "none: H9"]
}
