// A slow model of what the program prints for a district, by the rules in SPEC.md and NOTES.md. It
// calls nothing of the program's, and replays the morning a tick at a time.

import ./districts { Contact, District, Household, Issue, Send, Topic, Zone, send_id }

fn words_at(send: Send, tick: Int) -> List<Text> {
  send.results.filter(result => result.0 == tick).map(result => send.word(result.1))
}

// When and how a message was received.
fn arrival(send: Send) -> (Int, Text)? {
  var arrived: (Int, Text)? = none, confirmed: (Int, Text)? = none
  for tick in 0..=7 {
    words = words_at(send, tick)
    if words.has("delivered") { arrived = (tick, "delivered") }
    if words.has("voicemail") { arrived = (tick, "voicemail left") }
    if words.has("answered") { arrived = (tick, "answered") }
    if words.has("bounced") and send.channel() != "call" { arrived = none }
    if words.has("confirmed") and confirmed is none { confirmed = (tick, "confirmed") }
  }

  arrived else confirmed
}

// A message as one home sees it.
data Seen { id: Text, send: Send, version: Int, is_to_guardian: Bool, is_on_file: Bool }

fn contacts_in(district: District, home: Household) -> List<Contact> {
  district.contacts.filter(contact => district.household_of_person[Int(contact.person)] == home)
}

fn seen_by(district: District, topic: Topic, home: Household) -> List<Seen> {
  contacts = contacts_in(district, home)
  var seen = List<Seen>()
  for position, send in district.sends {
    issue = district.issue_of(send)
    is_to_guardian = contacts.any(contact => contact.person == send.person)
    is_on_file =
      contacts.any(contact => contact.addresses.any(each => each.address == send.to.address))
    if issue.topic == topic and (is_to_guardian or (is_on_file and arrival(send) is not none)) {
      seen.push(Seen {
        id: send_id(position),
        send,
        version: issue.version,
        is_to_guardian,
        is_on_file,
      })
    }
  }

  seen.sorted_by(each => (each.send.at, each.id[..]))
}

fn verdict(seen: [Seen], current: Issue) -> Text {
  var has_heard = false, latest = ""
  for tick in 0..=7 {
    now = seen.filter(each => arrival(each.send) is some((at, _)) and at == tick)
    certain = now.filter(each => each.is_to_guardian and each.is_on_file)
    if not certain.is_empty() { has_heard = true }
    if certain.first_where(each => each.version == current.version) is some(fresh) {
      latest = "reached with {receipt_words(fresh, current.zone)}"
    }

    if now.first_where(each => each.version < current.version) is some(stale) {
      latest = "OUTDATED, last received {receipt_words(stale, current.zone)}"
    }
  }

  if has_heard { latest } else { "MISSED" }
}

fn receipt_words(seen: Seen, zone: Zone) -> Text {
  (at, how) = arrival(seen.send) else panic("this message arrived")
  "version {seen.version} at {zone.clock(at)} ({seen.send.channel()} {how})"
}

fn member_lines(district: District, home: Household) -> List<Text> {
  var lines = List<Text>()
  for student in district.students.filter(each => each.household == home) {
    _ = lines.push_unique("Child {student.name.name} ({student.school.name})")
  }

  contacts = contacts_in(district, home)
  if contacts.is_empty() { lines.push("Guardian none on file") }
  for contact in contacts {
    listed = contacts.filter(each => each.person == contact.person).flat_map(each => each.addresses)
    var shown = listed.filter(each => not each.is_email()).map(each => each.text())
    if shown.is_empty() { shown.push("no phone") }
    shown += listed.filter(each => each.is_email()).map(each => each.text())
    name = contact.person.name.upper_ascii()
    _ = lines.push_unique("Guardian {name}: {Set.of(shown).keys().join(", ")}")
  }

  lines
}

data Entry { home: Household, seen: List<Seen>, verdict: Text }

// The homes that a bulletin concerns, in the order that the files first name them.
fn entries(district: District, current: Issue) -> List<Entry> {
  issues = district.issues().filter(issue => issue.topic == current.topic)
  homes = district.students.map(student => student.household)
    + district.contacts.map(contact => district.household_of_person[Int(contact.person)])

  var found = List<Entry>()
  for home in Set.of(homes) {
    seen = seen_by(district, current.topic, home)
    is_in_audience = district.students.any(student => {
      student.household == home
        and issues.any(issue => issue.schools.is_empty() or issue.schools.has(student.school))
    })

    if is_in_audience or seen.any(each => each.is_to_guardian) {
      found.push(Entry { home, seen, verdict: verdict(seen, current) })
    }
  }

  found
}

fn current_issues(district: District) -> List<Issue> {
  issues = district.issues()
  Set.of(issues.map(issue => issue.topic)).map(topic => {
    issues.filter(issue => issue.topic == topic).sorted_by(issue => -issue.version)[0]
  })
}

fn those(all: [Entry], word: Str) -> List<Entry> {
  all.filter(entry => entry.verdict.starts_with(word))
}

fn heading_lines(current: Issue, all: [Entry]) -> List<Text> {
  issued = "{current.zone.clock(current.at)} (times are UTC{current.zone.offset})"
  counts =
    ["reached", "OUTDATED", "MISSED"].map(word => "{those(all, word).size} {word.lower_ascii()}")
  [
    "{current.topic.name}: version {current.version}, issued {issued}",
    "> News {current.version}",
    "{all.size} {if all.size == 1 { "home" } else { "homes" }}: {counts.join(", ")}",
  ]
}

pub fn call_lines(district: District) -> List<Text> {
  var lines = List<Text>()
  for current in current_issues(district) {
    all = entries(district, current)
    lines += heading_lines(current, all)
    to_call = those(all, "MISSED") + those(all, "OUTDATED")
    if to_call.is_empty() { lines.push("There's nobody to call.") }
    for entry in to_call {
      lines.push("{entry.home.name}: {entry.verdict}")
      lines += member_lines(district, entry.home)
    }
  }

  lines
}

pub fn warning_count(district: District) -> Int {
  district.sends.count(send => not district.contacts.any(contact => contact.person == send.person))
    + district.sends.sum(send => send.results.count(result => result.0 < send.at))
}

// The model leaves out blank lines and the padding of columns, which the example's output checks.
pub fn without_layout(output: Str) -> List<Text> {
  output.lines().filter(line => not line.is_empty()).map(line => line.words().list().join(" "))
}
