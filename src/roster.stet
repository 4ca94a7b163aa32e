// Who lives in each home, and how to reach them.

import csv
import unicode
import ./sheet { Filled }

pub data Child { name: Text, school: Text }
pub data Guardian { name: Text, phones: List<Text> = [], emails: List<Text> = [] }
pub data Home { children: List<Child> = [], guardians: Map<Text, Guardian> = Map() }

pub type Roster {
  pub readonly homes: Map<Text, Home> = Map(),
  pub readonly home_of_guardian: Map<Text, Text> = Map(),
  homes_at_address: Map<Text, Set<Text>> = Map(),
  school_keys: Set<Text> = Set(),
}

data StudentRow { household: Filled, name: Filled, school: Filled }
data GuardianRow { guardian: Filled, household: Filled, name: Filled, phone: Text, email: Text }
StudentRow is csv.Csv
GuardianRow is csv.Csv

pub fn read_roster(students: Str, guardians: Str) -> Roster {
  var roster = Roster {}
  sheet.each_row<StudentRow>("students.csv", students, (row, _) => roster.add_student(row))
  if roster.homes.is_empty() {
    fail sheet.Place { file: "students.csv", line: 1 }.problem("there are no students")
  }

  sheet.each_row<GuardianRow>("guardians.csv", guardians, (row, place) => {
    roster.add_guardian(row, place)
  })

  roster
}

fn Roster.add_student(edit self, row: StudentRow) {
  edit home = @homes.get_or_insert(row.household, Home {})
  _ = home.children.push_unique(Child { name: row.name, school: row.school })
  @school_keys.add(school_key(row.school))
}

// A guardian has just one home. Otherwise one message to them would clear two.
fn Roster.add_guardian(edit self, row: GuardianRow, place: sheet.Place) {
  if @home_of_guardian.get(row.guardian) is some(other) and other != row.household {
    fail place.problem("guardian {row.guardian} is already in household {other}")
  }

  @home_of_guardian[row.guardian] = row.household

  phones = sheet.items(row.phone)
  emails = sheet.items(row.email)
  edit home = @homes.get_or_insert(row.household, Home {})
  edit guardian = home.guardians.get_or_insert(row.guardian, Guardian { name: row.name })
  for phone in phones { _ = guardian.phones.push_unique(phone) }
  for email in emails { _ = guardian.emails.push_unique(email) }

  for address in phones + emails {
    key = address_key(address) else continue
    @homes_at_address.get_or_insert(key, Set()).add(row.household)
  }
}

// The homes in which some guardian lists this phone number or email address.
pub fn Roster.homes_at(self, address: Str) -> List<Text> {
  key = address_key(address) else return []
  homes = @homes_at_address.get(key) else return []
  homes.keys()
}

pub fn Roster.has_school(self, school: Str) -> Bool { @school_keys.has(school_key(school)) }

pub fn school_key(school: Str) -> Text { unicode.name_key(school) }

// The roster and each provider spell an address in their own way, as with (312) 555-0101 and
// +13125550101. Returns none for what isn't an address at all, such as "n/a".
pub fn address_key(address: Str) -> Text? {
  if address.has('@') { return unicode.name_key(address) }

  var digits = ""
  for byte in address.bytes {
    if byte is '0'..='9' { digits.push(byte) }
  }

  if digits.is_empty() { return none }
  if digits.size == 11 and digits.starts_with("1") { digits[1..] } else { digits }
}
