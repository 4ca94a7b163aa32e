// Who lives in each home, and how to reach them.

import csv
import unicode
import ./addresses { address_key, address_warning, has_key }
import ./sheet { Filled, Problem }

// The school's key is kept, since every bulletin looks up every child's.
pub type Child { pub readonly name: Text, pub readonly school: Text, pub readonly school_key: Text }
  claim @school_key == school_key(@school)

pub data Guardian { name: Text, phones: List<Text> = [], emails: List<Text> = [] }
pub data Home { children: List<Child> = [], guardians: Map<Text, Guardian> = Map() }

pub spec fn Guardian.lists_key(self, key: Text) -> Bool {
  opaque
  has_key(@phones, key) or has_key(@emails, key)
}

pub spec fn Home.lists_key(self, key: Text) -> Bool {
  any id: Text {
    @guardians.get(id) is some(guardian) and guardian.lists_key(key)
  }
}

// One of the home's guardians lists this phone number or email address, in some spelling.
pub spec fn Home.lists(self, address: Text) -> Bool {
  opaque
  address_key(address) is some(key) and @lists_key(key)
}

pub type Roster {
  pub readonly homes: Map<Text, Home> = Map(),
  pub readonly home_of_guardian: Map<Text, Text> = Map(),
  pub readonly warnings: List<Problem> = [],
  pub readonly schools: Map<Text, Text> = Map(),  // each key's first spelling, in the file's order
  homes_at_address: Map<Text, Set<Text>> = Map(),
}
  // The index of guardians agrees with the homes, both ways. So nobody is a guardian in two.
  claim every id, household in @home_of_guardian {
    @homes.get(household) is some(home) and home.guardians.has(id)
  }
  claim every household, home in @homes {
    every id, _ in home.guardians { @home_of_guardian.get(id) == household }
  }

  // So does the index of addresses.
  claim every key: Text {
    every household: Text {
      is_indexed(@homes_at_address, key, household)
        == (@homes.get(household) is some(home) and home.lists_key(key))
    }
  }

  // Every child's school is among the schools.
  claim every _, home in @homes {
    every child in home.children { @schools.has(child.school_key) }
  }

spec fn is_indexed(index: Map<Text, Set<Text>>, key: Text, household: Text) -> Bool {
  index.get(key) is some(listers) and listers.has(household)
}

spec fn Roster.lives_in(self, child: Child, household: Text) -> Bool {
  @homes.get(household) is some(home) and home.children.has(child)
}

spec fn Roster.listers(self, key: Text) -> [Text] {
  @homes.keys().filter(household => @homes.get(household) is some(home) and home.lists_key(key))
}

// Five or more homes list this address, going by their own records and not by the index.
pub spec fn Roster.is_in_many_homes(self, address: Text) -> Bool {
  opaque
  address_key(address) is some(key) and @listers(key).size >= 5
}

pub spec fn Roster.is_on_file(self, address: Text, home: Home) -> Bool {
  home.lists(address) and not @is_in_many_homes(address)
}

pub spec fn Roster.knows_schools_of(self, home: Home) -> Bool {
  every child in home.children { @schools.has(child.school_key) }
}

data StudentRow { household: Filled, name: Filled, school: Filled }
data GuardianRow { guardian: Filled, household: Filled, name: Filled, phone: Text, email: Text }
StudentRow is csv.Csv
GuardianRow is csv.Csv

pub fn read_roster(students: Str, guardians: Str) -> Roster {
  var roster = Roster {}
  sheet.each_row_under_one_header<StudentRow>("students.csv", students, (row, _) => {
    roster.add_student(row)
  })

  if roster.homes.is_empty() {
    fail sheet.Place { file: "students.csv", line: 1 }.problem("there are no students")
  }

  sheet.each_row_under_one_header<GuardianRow>("guardians.csv", guardians, (row, place) => {
    roster.add_guardian(row, place)
  })

  roster
}

fn Roster.add_student(edit self, row: StudentRow) {
  // The child joins the row's home and no other, and no home loses a child.
  claim every household: Text {
    every child: Child {
      @lives_in(child, household)
        == ((old self).lives_in(child, household)
          or (household == row.household and child.name == row.name and child.school == row.school))
    }
  }

  child = Child { name: row.name, school: row.school, school_key: school_key(row.school) }
  edit home = @homes.get_or_insert(row.household, Home {})
  _ = home.children.push_unique(child)
  _ = @schools.get_or_insert(child.school_key, row.school)
}

// A guardian has just one home. Otherwise one message to them would clear two.
fn Roster.add_guardian(edit self, row: GuardianRow, place: sheet.Place) {
  claim fails == ((old @home_of_guardian).get(row.guardian) is some(had) and had != row.household)
  claim if succeeds { @home_of_guardian.get(row.guardian) == row.household }
  claim every household: Text {
    every child: Child {
      @lives_in(child, household) == (old self).lives_in(child, household)
    }
  }

  // The row's own home now lists its addresses, and no home lists anything else that's new.
  claim if succeeds {
    every key: Text {
      every household: Text {
        is_indexed(@homes_at_address, key, household)
          == (is_indexed(old @homes_at_address, key, household)
            or (household == row.household
              and (has_key(sheet.items(row.phone), key) or has_key(sheet.items(row.email), key))))
      }
    }
  }

  if @home_of_guardian.get(row.guardian) is some(other) and other != row.household {
    fail place.problem("guardian {row.guardian} is already in household {other}")
  }

  added = Guardian {
    name: row.name,
    phones: sheet.items(row.phone),
    emails: sheet.items(row.email),
  }

  @home_of_guardian[row.guardian] = row.household
  @homes.get_or_insert(row.household, Home {}).add_guardian(row.guardian, added)
  prove every other: Text {
    other == row.household or identical(@homes.get(other), (old @homes).get(other))
  }

  prove every key: Text {
    @homes[row.household].lists_key(key)
      == (is_indexed(@homes_at_address, key, row.household) or added.lists_key(key))
  }

  index_addresses(edit @homes_at_address, added.phones, row.household)
  index_addresses(edit @homes_at_address, added.emails, row.household)
  @warnings += (added.phones + added.emails).filter_map(address => address_warning(address, place))
}

// A further row for a guardian adds to their phones and emails.
fn Home.add_guardian(edit self, id: Text, added: Guardian) {
  claim @children == old @children
  claim every other: Text {
    @guardians.has(other) == (other == id or (old @guardians).has(other))
  }

  claim every key: Text {
    @lists_key(key) == ((old self).lists_key(key) or added.lists_key(key))
  }

  @guardians.get_or_insert(id, Guardian { name: added.name }).add_addresses(added)
}

fn Guardian.add_addresses(edit self, added: Guardian) {
  claim every key: Text {
    @lists_key(key) == ((old self).lists_key(key) or added.lists_key(key))
  }

  for phone in added.phones { _ = @phones.push_unique(phone) }
  for email in added.emails { _ = @emails.push_unique(email) }
}

fn index_addresses(edit index: Map<Text, Set<Text>>, addresses: [Text], household: Text) {
  claim every key: Text {
    every other: Text {
      is_indexed(index, key, other)
        == (is_indexed(old index, key, other) or (other == household and has_key(addresses, key)))
    }
  }

  for at, address in addresses {
    invariant every key: Text {
      every other: Text {
        is_indexed(index, key, other)
          == (is_indexed(old index, key, other)
            or (other == household and has_key(addresses[..at], key)))
      }
    }

    key = address_key(address) else continue
    index.get_or_insert(key, Set()).add(household)
  }
}

// The homes in which some guardian lists this phone number or email address.
pub fn Roster.homes_at(self, address: Str) -> List<Text> {
  claim every household: Text {
    result.has(household) == (@homes.get(household) is some(home) and home.lists(address))
  }

  key = address_key(address) else return []
  homes = @homes_at_address.get(key) else return []
  homes.keys()
}

// Unlike `homes_at`, this is quick however many homes list the address.
pub fn Roster.is_listed_by(self, address: Str, household: Text) -> Bool {
  claim result == (@homes.get(household) is some(home) and home.lists(address))

  address_key(address) is some(key)
    and @homes_at_address.get(key) is some(homes)
    and homes.has(household)
}

const fewest_homes_at_placeholder = 5

// An address in this many homes, such as noemail@district.org or the office's phone, just fills in
// a required field. It counts as on file for none of them.
pub fn Roster.is_placeholder(self, address: Str) -> Bool {
  claim result == @is_in_many_homes(address)

  key = address_key(address) else return false
  homes = @homes_at_address.get(key) else {
    proof pigeonhole(@listers(key), household => household, [])
    return false
  }

  proof pigeonhole(homes.keys(), household => household, @listers(key))
  proof pigeonhole(@listers(key), household => household, homes.keys())
  homes.size >= fewest_homes_at_placeholder
}

pub fn Roster.has_school(self, school: Str) -> Bool { @schools.has(school_key(school)) }

// Names match in any case, and however their words are spaced.
pub fn school_key(school: Str) -> Text { unicode.name_key(unicode.words(school).join(" ")) }
