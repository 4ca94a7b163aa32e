// A small district's day, for tests to generate, and the files that describe it. There are so
// few homes, addresses and times that sharing and ties are common.

import random

pub type Household = h1 | h2 | h3
pub type Pupil = mia | leo
pub type School = elm | oak | ash
pub type Person = ana | ben | kim | sam
pub type Topic = snow | heat

pub table Address | plain: Str       | fancy: Str {
  landline        | "3125550101"     | "(312) 555-0101"
  mobile          | "312-555-0102"   | "+13125550102"
  abroad          | "+33125550102"   | "+33 1 25 55 01 02"
  mailbox         | "a1@example.org" | "A1@Example.ORG"
  office          | "b1@example.org" | "B1@example.org"
}

pub data Spelled { address: Address, is_fancy: Bool }

pub fn Spelled.text(self) -> Text {
  if @is_fancy { @address.fancy } else { @address.plain }
}

pub fn Spelled.is_email(self) -> Bool { @address is :mailbox | :office }

pub const last_tick = 7

// Half minutes since 09:00 UTC.
pub type Tick = Int where 0 <= it <= last_tick

pub table Zone | offset: Str | start: Str {
  utc          | "+00:00"    | "2027-01-07 09:0"
  hawaii       | "-10:00"    | "2027-01-06 23:0"
  india        | "+05:30"    | "2027-01-07 14:3"
}

pub fn Zone.clock(self, tick: Int) -> Text { "{@start}{tick / 2}:{tick % 2 * 3}0" }
fn Zone.stamp(self, tick: Tick) -> Text { "{@clock(tick).replace(" ", "T")}{@offset}" }

// What a result is called for a text or an email, and for a call.
pub table Word | written: Str | spoken: Str {
  arrived      | "delivered"  | "answered"
  left         | "delivered"  | "voicemail"
  confirmed    | "confirmed"  | "confirmed"
  bounced      | "bounced"    | "bounced"
  full         | "bounced"    | "voicemail_full"
  rang         | "sent"       | "no_answer"
  busy         | "sent"       | "busy"
  sent         | "sent"       | "sent"
}

pub type Number = Int where 1 <= it <= 3
pub type Pick = Int where 0 <= it <= 5

pub data Student { household: Household, name: Pupil, school: School }
pub data Listing { person: Person, addresses: List<Spelled> }

// A further home, which is only in guardians.csv. It adds to the homes that list an address.
pub data Neighbor { addresses: List<Spelled> }

// With no schools, it's for all of them.
pub data Issue { topic: Topic, version: Number, at: Tick, zone: Zone, schools: List<School> }

pub data Send {
  issue: Pick,
  person: Person,
  to: Spelled,
  is_call: Bool,
  at: Tick,
  zone: Zone,
  results: List<(Tick, Word)>,
}

pub fn Send.channel(self) -> Text {
  if @to.is_email() { "email" } else if @is_call { "call" } else { "text" }
}

pub fn Send.word(self, word: Word) -> Text {
  if @channel() == "call" { word.spoken } else { word.written }
}

pub table Reply  | words: Str {
  told           | "told"
  voicemail      | "voicemail left"
  no_answer      | "no answer"
  busy           | "busy"
  voicemail_full | "voicemail full"
}

pub type Clerk = pat | lee

// A row of office.csv. Only a home that was told can have been told in person.
pub data Visit {
  issue: Pick,
  household: Household,
  reply: Reply,
  to: Spelled,
  is_in_person: Bool,
  clerk: Clerk,
  has_note: Bool,
  at: Tick,
  zone: Zone,
}

pub fn Visit.phone(self) -> Spelled? {
  if @is_in_person and @reply is :told { none } else { @to }
}

pub type Students = List<Student> where it.size >= 1
pub type Issues = List<Issue> where it.size >= 1
pub type Sends = List<Send> where it.size <= 20

// A person with no listing row isn't in guardians.csv. A send's id comes from its position.
pub data District {
  students: Students,
  household_of_person: [Household; 4],
  listings: List<Listing>,
  drafts: Issues,
  sends: Sends,
  neighbors: List<Neighbor> = [],
  visits: List<Visit> = [],  // With none, there's no office.csv.
}

pub fn send_id(position: Int) -> Text { "s{position}" }

// The drafts without what the program refuses: a repeated version, or a school with no students.
pub fn District.issues(self) -> List<Issue> {
  var issues = List<Issue>()
  for draft in @drafts {
    if issues.any(issue => issue.topic == draft.topic and issue.version == draft.version) {
      continue
    }

    schools = draft.schools.filter(school => @students.any(student => student.school == school))
    issues.push(Issue { ..draft, schools })
  }

  issues
}

pub fn District.issue_at(self, pick: Pick) -> Issue {
  issues = @issues()
  issues[pick % issues.size]
}

pub fn District.issue_of(self, send: Send) -> Issue { @issue_at(send.issue) }

fn address_cells(addresses: [Spelled]) -> Text {
  phones = addresses.filter(each => not each.is_email()).map(each => each.text())
  emails = addresses.filter(each => each.is_email()).map(each => each.text())
  "{phones.join("; ")},{emails.join(";")}"
}

// Returns each file's name and text.
pub fn District.files(self) -> List<(Text, Text)> {
  var students = "household,name,school\n"
  for student in @students {
    students.add("{student.household.name},{student.name.name},{student.school.name}\n")
  }

  var guardians = "guardian,household,name,phone,email\n"
  for listing in @listings {
    id = listing.person.name
    household = @household_of_person[Int(listing.person)].name
    guardians.add("{id},{household},{id.upper_ascii()},{address_cells(listing.addresses)}\n")
  }

  for number, neighbor in @neighbors {
    guardians.add("p{number},n{number},Neighbor,{address_cells(neighbor.addresses)}\n")
  }

  var bulletins = "bulletin,version,issued,schools,text\n"
  for issue in @issues() {
    names = issue.schools.map(school => school.name.upper_ascii()).join("; ")
    bulletins.add("{issue.topic.name},{issue.version},{issue.zone.stamp(issue.at)},")
    bulletins.add("{if names.is_empty() { "all" } else { names }},News {issue.version}\n")
  }

  var sends = "send,time,bulletin,version,guardian,channel,to\n", results = "send,time,result\n"
  for position, send in @sends {
    id = send_id(position)
    issue = @issue_of(send)
    sends.add("{id},{issue.zone.stamp(send.at)},{issue.topic.name},{issue.version},")
    sends.add("{send.person.name},{send.channel()},{send.to.text()}\n")
    for (at, word) in send.results {
      results.add("{id},{send.zone.stamp(at)},{send.word(word)}\n")
    }
  }

  var files: List<(Text, Text)> = [
    ("students.csv", students),
    ("guardians.csv", guardians),
    ("bulletins.csv", bulletins),
    ("sends.csv", sends),
    ("results.csv", results),
  ]

  if not @visits.is_empty() { files.push(("office.csv", @office_text())) }
  files
}

fn District.office_text(self) -> Text {
  var text = "time,bulletin,version,household,result,phone,by,note\n"
  for visit in @visits {
    issue = @issue_at(visit.issue)
    text.add("{visit.zone.stamp(visit.at)},{issue.topic.name},{issue.version},")
    text.add("{visit.household.name},{visit.reply.name},{visit.phone()?.text() else ""},")
    text.add("{visit.clerk.name},{if visit.has_note { "try later" } else { "" }}\n")
  }

  text
}

fn one_of<T: Copy + Owned>(edit rng: random.Rng, choices: [T]) -> T {
  choices[rng.below(choices.size)]
}

fn any_address(edit rng: random.Rng) -> Spelled {
  Spelled { address: one_of(edit rng, Address.all), is_fancy: rng.below(2) == 0 }
}

// A generated District seldom has several messages to one guardian at an address on file. In this
// one, most messages are like that.
pub fn busy_district(seed: u64) -> District {
  var rng = random.new(seed)
  students = Household.all.map(household => Student { household, name: :mia, school: :elm })
  household_of_person: [Household; 4] = [:h1, :h2, one_of(edit rng, Household.all), :h3]
  listings = [Person.ana, :ben, :kim].map(person => {
    Listing { person, addresses: [any_address(edit rng), any_address(edit rng)] }
  })

  drafts = [2, 3, 1].map(version => Issue {
    topic: :snow,
    version,
    at: 0,
    zone: one_of(edit rng, Zone.all),
    schools: [],
  })

  sends = List.filled_by(5 + rng.below(16), _ => {
    listing = one_of(edit rng, listings)
    Send {
      issue: rng.below(3),
      person: if rng.below(10) == 0 { :sam } else { listing.person },
      to: if rng.below(5) == 0 {
        any_address(edit rng)
      } else {
        one_of(edit rng, listing.addresses)
      },
      is_call: rng.below(2) == 0,
      at: rng.below(last_tick),
      zone: one_of(edit rng, Zone.all),
      results: List.filled_by(
        rng.below(4),
        _ => (rng.below(last_tick + 1), one_of(edit rng, Word.all)),
      ),
    }
  })

  District { students, household_of_person, listings, drafts, sends }
}

// A busy day on which about five homes list each address, so that some are placeholders and some
// fall just short.
pub fn crowded_district(seed: u64) -> District {
  var rng = random.new(~seed)
  neighbors = List.filled_by(6, _ => {
    Neighbor { addresses: List.filled_by(4, _ => any_address(edit rng)) }
  })

  District { ..busy_district(seed), neighbors }
}

// A busy or a crowded day with fewer messages, on which the office mostly gets through.
pub fn office_district(seed: u64) -> District {
  var rng = random.new(seed +% 1)
  day = if rng.below(2) == 0 { busy_district(seed) } else { crowded_district(seed) }
  visits = List.filled_by(1 + rng.below(10), _ => Visit {
    issue: rng.below(3),
    household: one_of(edit rng, Household.all),
    reply: if rng.below(2) == 0 { :voicemail } else { one_of(edit rng, Reply.all) },
    to: any_address(edit rng),
    is_in_person: rng.below(2) == 0,
    clerk: one_of(edit rng, Clerk.all),
    has_note: rng.below(2) == 0,
    at: rng.below(last_tick + 1),
    zone: one_of(edit rng, Zone.all),
  })

  repeats = visits.first_items(rng.below(3)).map(visit => Visit { ..visit, zone: :india })
  District { ..day, sends: day.sends.first_items(rng.below(12)), visits: visits + repeats }
}

// A day with the office's contacts, on which a home may have children at several schools or at
// none, and each version is for just one school.
pub fn sibling_district(seed: u64) -> District {
  var rng = random.new(seed +% 2)
  day = office_district(seed)
  students = List.filled_by(1 + rng.below(7), _ => Student {
    household: one_of(edit rng, Household.all),
    name: one_of(edit rng, Pupil.all),
    school: one_of(edit rng, School.all),
  })

  drafts = day.drafts.map(draft => Issue { ..draft, schools: [one_of(edit rng, students).school] })
  District { ..day, students, drafts }
}

// A busy or a crowded day on which many messages go out before their versions are issued.
pub fn hasty_district(seed: u64) -> District {
  var rng = random.new(seed +% 3)
  day = if rng.below(2) == 0 { busy_district(seed) } else { crowded_district(seed) }
  District { ..day, drafts: day.drafts.map(draft => Issue { ..draft, at: rng.below(last_tick) }) }
}
