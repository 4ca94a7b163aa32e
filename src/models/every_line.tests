// A slow model of every line that the program prints for a generated district, which
// src/runs/generated_days.tests compares with the real thing. It replays the morning a tick at a
// time. It calls nothing of the program's, and shares nothing with who_is_called.tests.

import ../runs/districts {
  Address, Listing, District, Household, Issue, School, Send, Topic, Visit, Zone, last_tick,
  send_id,
}

// Results of one instant are shown in this order.
table Logged     | label: Str                 | is_failure: Bool {
  sent           | "accepted by the provider" | false
  delivered      | "delivered"                | false
  bounced        | "bounced"                  | true
  answered       | "answered"                 | false
  voicemail      | "voicemail left"           | false
  voicemail_full | "voicemail full"           | true
  no_answer      | "no answer"                | true
  busy           | "busy"                     | true
  confirmed      | "confirmed"                | false
}

fn results_at(send: Send, tick: Int) -> List<Logged> {
  words = send.results.filter(result => result.0 == tick).map(result => send.word(result.1))
  Logged.all.filter(each => words.has(each.name))
}

// When and how a message was received, going by its results up to a time.
fn arrival(send: Send, until: Int = last_tick) -> (Int, Text)? {
  var arrived: (Int, Text)? = none, confirmed: (Int, Text)? = none
  for tick in 0..=until {
    results = results_at(send, tick)
    if results.first_where(each => each is :delivered | :answered | :voicemail) is some(how) {
      arrived = (tick, how.label)
    }

    if results.has(:bounced) and send.channel() != "call" { arrived = none }
    if results.has(:voicemail_full) { arrived = none }
    if results.has(:confirmed) and confirmed is none { confirmed = (tick, "confirmed") }
  }

  arrived else confirmed
}

fn last_failure(send: Send, until: Int = last_tick) -> Text? {
  var last: Text? = none
  for tick in 0..=until {
    for each in results_at(send, tick) {
      if each.is_failure { last = each.label }
    }
  }

  last
}

// A message as one home sees it.
data Seen {
  id: Text,
  send: Send,
  version: Int,
  is_to_guardian: Bool,
  is_listed: Bool,
  is_on_file: Bool,
  is_early: Bool,
}

fn Seen.is_certain(self) -> Bool { @is_to_guardian and @is_on_file and not @is_early }

fn listings_in(district: District, home: Household) -> List<Listing> {
  district.listings.filter(listing => district.household_of_person[Int(listing.person)] == home)
}

fn lists(district: District, home: Household, address: Address) -> Bool {
  listings_in(district, home).any(listing => listing.addresses.any(each => each.address == address))
}

fn homes_listing(district: District, address: Address) -> Int {
  Household.all.count(home => lists(district, home, address))
    + district.neighbors.count(neighbor => neighbor.addresses.any(each => each.address == address))
}

// Of the messages that brought this one's version to its address, whether it came last. The first
// to be sent wins a tie.
fn came_last(district: District, position: Int) -> Bool {
  send = district.sends[position]
  (at, _) = arrival(send) else return false
  for other_position, other in district.sends {
    if district.issue_of(other) != district.issue_of(send) { continue }
    if other.to.address != send.to.address { continue }
    (other_at, _) = arrival(other) else continue
    was_sent_first = (other.at, send_id(other_position)) < (send.at, send_id(position))
    if other_at > at or (other_at == at and was_sent_first) { return false }
  }

  true
}

fn seen_by(district: District, topic: Topic, home: Household) -> List<Seen> {
  listings = listings_in(district, home)
  var seen = List<Seen>()
  for position, send in district.sends {
    issue = district.issue_of(send)
    is_to_guardian = listings.any(listing => listing.person == send.person)
    is_listed = lists(district, home, send.to.address)
    is_on_file = is_listed and homes_listing(district, send.to.address) < 5
    if issue.topic == topic and (is_to_guardian or (is_on_file and came_last(district, position))) {
      seen.push(Seen {
        id: send_id(position),
        send,
        version: issue.version,
        is_to_guardian,
        is_listed,
        is_on_file,
        is_early: send.at < issue.at,
      })
    }
  }

  seen.sorted_by(each => (each.send.at, each.id[..]))
}

// A contact as one home sees it.
data Noted { visit: Visit, version: Int, is_own: Bool, is_on_file: Bool, mark: Text }

fn is_left_out(district: District, visit: Visit) -> Bool {
  is_known = district.students.any(student => student.household == visit.household)
    or not listings_in(district, visit.household).is_empty()
  not is_known or visit.at < district.issue_at(visit.issue).at
}

// What a row says, whatever zone it's written in.
fn meaning(district: District, visit: Visit) -> Text {
  issue = district.issue_at(visit.issue)
  "{visit.at} {issue.topic} {issue.version} {visit.household} {visit.reply} {visit.clerk}"
    + " {visit.has_note} {visit.phone()?.text() else ""}"
}

// These are in the file's order.
fn noted_by(district: District, current: Issue, home: Household) -> List<Noted> {
  var noted = List<Noted>(), said = Set<Text>()
  for visit in district.visits {
    issue = district.issue_at(visit.issue)
    if issue.topic != current.topic or is_left_out(district, visit) { continue }
    if not said.add(meaning(district, visit)) { continue }

    is_own = visit.household == home
    is_listed = lists(district, home, visit.to.address)
    is_on_file = is_listed and homes_listing(district, visit.to.address) < 5
    if is_own or (visit.reply is :voicemail and issue.version < current.version and is_on_file) {
      mark = mark_of(is_own, is_listed, is_on_file)
      noted.push(Noted { visit, version: issue.version, is_own, is_on_file, mark })
    }
  }

  noted
}

table mark_of(is_own: Bool, is_listed: Bool, is_on_file: Bool) -> Str {
  false | _     | _     => " (shared)"
  true  | _     | true  => ""
  true  | true  | false => " (shared by too many homes)"
  true  | false | false => " (not on file)"
}

fn Noted.how(self) -> Text {
  if @visit.phone() is some(phone) { "call {phone.text()}{@mark}" } else { "in person" }
}

fn Noted.ending(self) -> Text {
  @visit.reply.words + if @is_own and @visit.has_note { "; try later" } else { "" }
}

fn office_lines(noted: [Noted], zone: Zone) -> List<Text> {
  var lines = List<Text>()
  for tick in 0..=last_tick {
    for each in noted.filter(each => each.visit.at == tick) {
      start = "Office {zone.clock(tick)} v{each.version} by {each.visit.clerk.name}:"
      lines.push("{start} {each.how()}, {each.ending()}")
    }
  }

  lines
}

data Heard { version: Int, is_certain: Bool, words: Text }

fn heard_at(tick: Int, seen: [Seen], noted: [Noted], zone: Zone) -> List<Heard> {
  messages = seen.filter(each => arrival(each.send) is some((at, _)) and at == tick)
  contacts = noted.filter(each => each.visit.at == tick and each.visit.reply is :told | :voicemail)
  messages.map(each => Heard {
    version: each.version,
    is_certain: each.is_certain(),
    words: receipt_words(each, zone),
  })
    + contacts.map(each => Heard {
      version: each.version,
      is_certain: each.is_own and (each.visit.reply is :told or each.is_on_file),
      words: "version {each.version} at {zone.clock(tick)} (office {each.visit.reply.words})",
    })
}

fn verdict(seen: [Seen], noted: [Noted], current: Issue) -> Text {
  var has_heard = false, latest = ""
  for tick in 0..=last_tick {
    now = heard_at(tick, seen, noted, current.zone)
    certain = now.filter(each => each.is_certain)
    if not certain.is_empty() { has_heard = true }
    if certain.first_where(each => each.version == current.version) is some(fresh) {
      latest = "reached with {fresh.words}"
    }

    if now.first_where(each => each.version < current.version) is some(stale) {
      latest = "OUTDATED, last received {stale.words}"
    }
  }

  if has_heard { latest } else { "MISSED" }
}

fn receipt_words(seen: Seen, zone: Zone) -> Text {
  (at, how) = arrival(seen.send) else panic("this message arrived")
  "version {seen.version} at {zone.clock(at)} ({seen.send.channel()} {how})"
}

fn member_lines(district: District, home: Household) -> List<Text> {
  var lines = List<Text>()
  for student in district.students.filter(each => each.household == home) {
    _ = lines.push_unique("Child {student.name.name} ({student.school.name})")
  }

  listings = listings_in(district, home)
  if listings.is_empty() { lines.push("Guardian none on file") }
  for listing in listings {
    listed = listings.filter(each => each.person == listing.person).flat_map(each => each.addresses)
    var shown = listed.filter(each => not each.is_email()).map(each => each.text())
    if shown.is_empty() { shown.push("no phone") }
    shown += listed.filter(each => each.is_email()).map(each => each.text())
    name = listing.person.name.upper_ascii()
    _ = lines.push_unique("Guardian {name}: {Set.of(shown).keys().join(", ")}")
  }

  lines
}

// The messages of each version to each person, in the order that they were sent.
fn chains(seen: [Seen]) -> List<List<Seen>> {
  seen.group_by(each => (each.version, each.send.person)).values()
}

// The message that the one at this position stands in for.
fn fell_back_from(chain: [Seen], position: Int) -> Send? {
  now = chain[position].send.at
  earlier = chain[..position].map(each => each.send)
  if not chain[position].is_to_guardian { return none }
  if earlier.any(send => arrival(send, now) is not none) { return none }
  earlier.last_where(send => last_failure(send, now) is not none or now - send.at >= 2)
}

fn Seen.whom(self) -> Text {
  if @is_to_guardian { @send.person.name.upper_ascii() } else { "someone else" }
}

fn Seen.address(self) -> Text {
  to = @send.to.text()
  if not @is_to_guardian { return "{to} (shared)" }
  if @is_on_file {
    return if @is_early { "{to} (sent too early)" } else { to }
  }

  if @is_listed { "{to} (shared by too many homes)" } else { "{to} (not on file)" }
}

fn Seen.summary(self) -> Text {
  ending: Text = if @send.results.any(result => result.1 is :confirmed) {
    "confirmed"
  } else if arrival(@send) is some((_, how)) {
    how
  } else {
    last_failure(@send) else "got no result"
  }

  place = if @is_certain() { "" } else { " at {@address()}" }
  "{@send.channel()} {ending}{place}"
}

fn tried_lines(seen: [Seen]) -> List<Text> {
  if seen.is_empty() { return ["Tried nothing was sent"] }
  chains(seen).map(chain => {
    var line = "Tried v{chain[0].version} to {chain[0].whom()}: {chain[0].summary()}"
    for position in 1..chain.size {
      line.add(if fell_back_from(chain, position) is none { ", " } else { " -> " })
      line.add(chain[position].summary())
    }

    line
  })
}

fn sending_words(chain: [Seen], position: Int) -> Text {
  cause = fell_back_from(chain, position) else return "sent"
  send = chain[position].send
  kind = if cause.channel() == send.channel() { "retry" } else { "fallback" }
  "sent as a {kind} ({cause.channel()} {last_failure(cause, send.at) else "got no result"})"
}

fn timeline_lines(seen: [Seen], noted: [Noted], zone: Zone) -> List<Text> {
  if seen.is_empty() and noted.is_empty() { return ["Nothing was sent."] }

  var lines = List<Text>()
  for tick in 0..=last_tick {
    for chain in chains(seen) {
      for position, each in chain {
        start = "{zone.clock(tick)} v{each.version} {each.id} {each.whom()}"
          + " {each.send.channel()} {each.address()}"
        if each.send.at == tick { lines.push("{start} {sending_words(chain, position)}") }
        for result in results_at(each.send, tick) { lines.push("{start} {result.label}") }
      }
    }

    for each in noted.filter(each => each.visit.at == tick) {
      start = "{zone.clock(tick)} v{each.version} office by {each.visit.clerk.name}"
      lines.push("{start} {each.how()} {each.ending()}")
    }
  }

  lines
}

data Entry { home: Household, seen: List<Seen>, noted: List<Noted>, verdict: Text }

// The homes that a bulletin concerns, in the order that the files first name them.
fn entries(district: District, current: Issue) -> List<Entry> {
  issues = district.issues().filter(issue => issue.topic == current.topic)
  homes = district.students.map(student => student.household)
    + district.listings.map(listing => district.household_of_person[Int(listing.person)])

  var found = List<Entry>()
  for home in Set.of(homes) {
    seen = seen_by(district, current.topic, home)
    noted = noted_by(district, current, home)
    is_in_audience = district.students.any(student => {
      student.household == home
        and issues.any(issue => issue.schools.is_empty() or issue.schools.has(student.school))
    })

    if is_in_audience or seen.any(each => each.is_to_guardian) or noted.any(each => each.is_own) {
      found.push(Entry { home, seen, noted, verdict: verdict(seen, noted, current) })
    }
  }

  found
}

fn current_issues(district: District) -> List<Issue> {
  issues = district.issues()
  Set.of(issues.map(issue => issue.topic)).map(topic => {
    issues.filter(issue => issue.topic == topic).sorted_by(issue => -issue.version)[0]
  })
}

fn those(all: [Entry], word: Str) -> List<Entry> {
  all.filter(entry => entry.verdict.starts_with(word))
}

fn heading_lines(current: Issue, all: [Entry]) -> List<Text> {
  issued = "{current.zone.clock(current.at)} (times are UTC{current.zone.offset})"
  counts =
    ["reached", "OUTDATED", "MISSED"].map(word => "{those(all, word).size} {word.lower_ascii()}")
  [
    "{current.topic.name}: version {current.version}, issued {issued}",
    "> News {current.version}",
    "{all.size} {if all.size == 1 { "home" } else { "homes" }}: {counts.join(", ")}",
  ]
}

fn entry_lines(district: District, current: Issue, entry: Entry) -> List<Text> {
  var lines: List<Text> = ["{entry.home.name}: {entry.verdict}"]
  lines += member_lines(district, entry.home) + tried_lines(entry.seen)
  lines + office_lines(entry.noted, current.zone)
}

fn school_of(district: District, topic: Topic, home: Household) -> School? {
  attended = district.students.filter(each => each.household == home).map(each => each.school)
  for school in attended {
    for issue in district.issues().filter(each => each.topic == topic) {
      if issue.schools.is_empty() or issue.schools.has(school) { return school }
    }
  }

  attended.first()
}

fn group_lines(district: District, current: Issue, to_call: [Entry]) -> List<Text> {
  var schools = List<School?>(), lines = List<Text>()
  for student in district.students { _ = schools.push_unique(student.school) }
  schools.push(none)

  for school in schools {
    here = to_call.filter(entry => school_of(district, current.topic, entry.home) == school)
    if here.is_empty() { continue }
    homes = if here.size == 1 { "1 home" } else { "{here.size} homes" }
    lines.push("== {school?.name else "No school on file"}: {homes} to call ==")
    lines += here.flat_map(entry => entry_lines(district, current, entry))
  }

  lines
}

pub fn call_lines(district: District, is_by_school: Bool = false) -> List<Text> {
  var lines = List<Text>()
  for current in current_issues(district) {
    all = entries(district, current)
    lines += heading_lines(current, all)
    to_call = those(all, "MISSED") + those(all, "OUTDATED")
    if to_call.is_empty() { lines.push("There's nobody to call.") }
    lines += if is_by_school {
      group_lines(district, current, to_call)
    } else {
      to_call.flat_map(entry => entry_lines(district, current, entry))
    }
  }

  lines
}

pub fn history_lines(district: District) -> List<Text> {
  var lines = List<Text>()
  for current in current_issues(district) {
    all = entries(district, current)
    lines += heading_lines(current, all)
    for entry in all {
      lines.push("{entry.home.name}: {entry.verdict}")
      lines += member_lines(district, entry.home)
      lines += timeline_lines(entry.seen, entry.noted, current.zone)
    }
  }

  lines
}

pub fn warning_count(district: District) -> Int {
  district.sends.count(send => not district.listings.any(listing => listing.person == send.person))
    + district.sends.sum(send => send.results.count(result => result.0 < send.at))
    + district.visits.count(visit => is_left_out(district, visit))
    + district.issues().count(issue => {
      district.sends.any(send => district.issue_of(send) == issue and send.at < issue.at)
    })
}

// The model leaves out blank lines and the padding of columns, which the example's output checks.
pub fn without_layout(output: Str) -> List<Text> {
  output.lines().filter(line => not line.is_empty()).map(line => line.words().list().join(" "))
}
