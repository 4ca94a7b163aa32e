// Who lives in each home, and how to reach them.

import csv
import unicode
import ./sheet { Filled, Problem }

// The school's key is kept, since every bulletin looks up every child's.
pub type Child { pub readonly name: Text, pub readonly school: Text, pub readonly school_key: Text }
  claim @school_key == school_key(@school)

pub data Guardian { name: Text, phones: List<Text> = [], emails: List<Text> = [] }
pub data Home { children: List<Child> = [], guardians: Map<Text, Guardian> = Map() }

pub spec fn has_key(addresses: [Text], key: Text) -> Bool {
  any address in addresses { address_key(address) == key }
}

pub spec fn Guardian.lists_key(self, key: Text) -> Bool {
  opaque
  has_key(@phones, key) or has_key(@emails, key)
}

pub spec fn Home.lists_key(self, key: Text) -> Bool {
  any id: Text {
    @guardians.get(id) is some(guardian) and guardian.lists_key(key)
  }
}

// One of the home's guardians lists this phone number or email address, in some spelling.
pub spec fn Home.lists(self, address: Text) -> Bool {
  opaque
  address_key(address) is some(key) and @lists_key(key)
}

pub type Roster {
  pub readonly homes: Map<Text, Home> = Map(),
  pub readonly home_of_guardian: Map<Text, Text> = Map(),
  pub readonly warnings: List<Problem> = [],
  pub readonly schools: Map<Text, Text> = Map(),  // each key's first spelling, in the file's order
  homes_at_address: Map<Text, Set<Text>> = Map(),
}
  // The index of guardians agrees with the homes, both ways. So nobody is a guardian in two.
  claim every id, household in @home_of_guardian {
    @homes.get(household) is some(home) and home.guardians.has(id)
  }
  claim every household, home in @homes {
    every id, _ in home.guardians { @home_of_guardian.get(id) == household }
  }

  // So does the index of addresses.
  claim every key: Text {
    every household: Text {
      is_indexed(@homes_at_address, key, household)
        == (@homes.get(household) is some(home) and home.lists_key(key))
    }
  }

  // Every child's school is among the schools.
  claim every _, home in @homes {
    every child in home.children { @schools.has(child.school_key) }
  }

spec fn is_indexed(index: Map<Text, Set<Text>>, key: Text, household: Text) -> Bool {
  index.get(key) is some(listers) and listers.has(household)
}

spec fn Roster.lives_in(self, child: Child, household: Text) -> Bool {
  @homes.get(household) is some(home) and home.children.has(child)
}

spec fn Roster.listers(self, key: Text) -> [Text] {
  @homes.keys().filter(household => @homes.get(household) is some(home) and home.lists_key(key))
}

// Five or more homes list this address, going by their own records and not by the index.
pub spec fn Roster.is_in_many_homes(self, address: Text) -> Bool {
  opaque
  address_key(address) is some(key) and @listers(key).size >= 5
}

pub spec fn Roster.is_on_file(self, address: Text, home: Home) -> Bool {
  home.lists(address) and not @is_in_many_homes(address)
}

pub spec fn Roster.knows_schools_of(self, home: Home) -> Bool {
  every child in home.children { @schools.has(child.school_key) }
}

data StudentRow { household: Filled, name: Filled, school: Filled }
data GuardianRow { guardian: Filled, household: Filled, name: Filled, phone: Text, email: Text }
StudentRow is csv.Csv
GuardianRow is csv.Csv

pub fn read_roster(students: Str, guardians: Str) -> Roster {
  var roster = Roster {}
  sheet.each_row_under_one_header<StudentRow>("students.csv", students, (row, _) => {
    roster.add_student(row)
  })

  if roster.homes.is_empty() {
    fail sheet.Place { file: "students.csv", line: 1 }.problem("there are no students")
  }

  sheet.each_row_under_one_header<GuardianRow>("guardians.csv", guardians, (row, place) => {
    roster.add_guardian(row, place)
  })

  roster
}

fn Roster.add_student(edit self, row: StudentRow) {
  // The child joins the row's home and no other, and no home loses a child.
  claim every household: Text {
    every child: Child {
      @lives_in(child, household)
        == ((old self).lives_in(child, household)
          or (household == row.household and child.name == row.name and child.school == row.school))
    }
  }

  child = Child { name: row.name, school: row.school, school_key: school_key(row.school) }
  edit home = @homes.get_or_insert(row.household, Home {})
  _ = home.children.push_unique(child)
  _ = @schools.get_or_insert(child.school_key, row.school)
}

// A guardian has just one home. Otherwise one message to them would clear two.
fn Roster.add_guardian(edit self, row: GuardianRow, place: sheet.Place) {
  claim fails == ((old @home_of_guardian).get(row.guardian) is some(had) and had != row.household)
  claim if succeeds { @home_of_guardian.get(row.guardian) == row.household }
  claim every household: Text {
    every child: Child {
      @lives_in(child, household) == (old self).lives_in(child, household)
    }
  }

  // The row's addresses go on file in its own home, and nothing else does anywhere.
  claim if succeeds {
    every key: Text {
      every household: Text {
        is_indexed(@homes_at_address, key, household)
          == (is_indexed(old @homes_at_address, key, household)
            or (household == row.household
              and (has_key(sheet.items(row.phone), key) or has_key(sheet.items(row.email), key))))
      }
    }
  }

  if @home_of_guardian.get(row.guardian) is some(other) and other != row.household {
    fail place.problem("guardian {row.guardian} is already in household {other}")
  }

  added = Guardian {
    name: row.name,
    phones: sheet.items(row.phone),
    emails: sheet.items(row.email),
  }

  @home_of_guardian[row.guardian] = row.household
  @homes.get_or_insert(row.household, Home {}).add_guardian(row.guardian, added)
  prove every other: Text {
    other == row.household or identical(@homes.get(other), (old @homes).get(other))
  }

  prove every key: Text {
    @homes[row.household].lists_key(key)
      == (is_indexed(@homes_at_address, key, row.household) or added.lists_key(key))
  }

  index_addresses(edit @homes_at_address, added.phones, row.household)
  index_addresses(edit @homes_at_address, added.emails, row.household)
  @warnings += (added.phones + added.emails).filter_map(address => address_warning(address, place))
}

// A further row for a guardian adds to their phones and emails.
fn Home.add_guardian(edit self, id: Text, added: Guardian) {
  claim @children == old @children
  claim every other: Text {
    @guardians.has(other) == (other == id or (old @guardians).has(other))
  }

  claim every key: Text {
    @lists_key(key) == ((old self).lists_key(key) or added.lists_key(key))
  }

  @guardians.get_or_insert(id, Guardian { name: added.name }).add_addresses(added)
}

fn Guardian.add_addresses(edit self, added: Guardian) {
  claim every key: Text {
    @lists_key(key) == ((old self).lists_key(key) or added.lists_key(key))
  }

  for phone in added.phones { _ = @phones.push_unique(phone) }
  for email in added.emails { _ = @emails.push_unique(email) }
}

fn index_addresses(edit index: Map<Text, Set<Text>>, addresses: [Text], household: Text) {
  claim every key: Text {
    every other: Text {
      is_indexed(index, key, other)
        == (is_indexed(old index, key, other) or (other == household and has_key(addresses, key)))
    }
  }

  for at, address in addresses {
    invariant every key: Text {
      every other: Text {
        is_indexed(index, key, other)
          == (is_indexed(old index, key, other)
            or (other == household and has_key(addresses[..at], key)))
      }
    }

    key = address_key(address) else continue
    index.get_or_insert(key, Set()).add(household)
  }
}

// The homes in which some guardian lists this phone number or email address.
pub fn Roster.homes_at(self, address: Str) -> List<Text> {
  claim every household: Text {
    result.has(household) == (@homes.get(household) is some(home) and home.lists(address))
  }

  key = address_key(address) else return []
  homes = @homes_at_address.get(key) else return []
  homes.keys()
}

// Unlike `homes_at`, this is quick however many homes list the address.
pub fn Roster.is_listed_by(self, address: Str, household: Text) -> Bool {
  claim result == (@homes.get(household) is some(home) and home.lists(address))

  address_key(address) is some(key)
    and @homes_at_address.get(key) is some(homes)
    and homes.has(household)
}

const fewest_homes_at_placeholder = 5

// An address in this many homes, such as noemail@district.org or the office's phone, just fills in
// a required field. It counts as on file for none of them.
pub fn Roster.is_placeholder(self, address: Str) -> Bool {
  claim result == @is_in_many_homes(address)

  key = address_key(address) else return false
  homes = @homes_at_address.get(key) else {
    proof pigeonhole(@listers(key), household => household, [])
    return false
  }

  proof pigeonhole(homes.keys(), household => household, @listers(key))
  proof pigeonhole(@listers(key), household => household, homes.keys())
  homes.size >= fewest_homes_at_placeholder
}

pub fn Roster.has_school(self, school: Str) -> Bool { @schools.has(school_key(school)) }

// Names match in any case, and however their words are spaced.
pub fn school_key(school: Str) -> Text { unicode.name_key(unicode.words(school).join(" ")) }

// The roster and each provider spell an address in their own way, as with (312) 555-0101 and
// +13125550101. Returns none for what isn't an address at all, such as "n/a".
pub fn address_key(address: Str) -> Text? {
  spec all_digits = address.bytes.filter(byte => byte is '0'..='9')
  spec has_country_code = all_digits.size == 11 and all_digits[0] == '1'
  claim (result is none) == (not address.has('@') and all_digits.is_empty())
  claim if address.has('@') { result == unicode.name_key(address) }
  claim if not address.has('@') and result is some(key) {
    key.bytes == if has_country_code { all_digits[1..] } else { all_digits }
  }

  if address.has('@') { return unicode.name_key(address) }

  var digits = ""
  for byte in address.bytes {
    if byte is '0'..='9' { digits.push(byte) }
  }

  if digits.is_empty() { return none }
  if digits.size == 11 and digits.starts_with("1") { digits[1..] } else { digits }
}

// An address that's written with something else, or without its area code, has a key that matches
// nothing. So an old version could arrive there without leaving the home outdated.
pub fn address_warning(address: Str, place: sheet.Place) -> Problem? {
  flaw = try address_flaw(address)
  place.problem("{address} {flaw}, so messages may not be matched to it")
}

fn address_flaw(address: Str) -> Text? {
  key = try address_key(address)
  is_email = key.has('@')
  is_one = if is_email { is_one_email(key) } else { is_one_phone(address, key) }
  if not is_one { return "isn't just one phone number or email address" }
  if not is_email and key.size < 10 and not address.has('+') { return "has too few digits" }
  none
}

const around_emails = ascii_set(" \t\r\n<>()[],:;/#\"")

fn is_one_email(key: Str) -> Bool { key.count("@") == 1 and key.find_in(around_emails) is none }

// A North American number has ten digits after its 1, and no number has more than fifteen.
fn is_one_phone(address: Str, key: Str) -> Bool {
  is_from_abroad = (address.has('+') or key.starts_with("0")) and not key.starts_with("1")
  key.size <= (if is_from_abroad { 15 } else { 10 }) and not has_extension(address)
}

// A digit follows a word, a comma or a # that came after the first digit.
fn has_extension(phone: Str) -> Bool {
  first = phone.bytes.find_where(byte => byte.is_digit()) else return false
  mark = phone.bytes[first..].find_where(byte => byte.is_letter() or byte is ',' | '#')
  mark is some(at) and phone.bytes[first + at..].any(byte => byte.is_digit())
}
