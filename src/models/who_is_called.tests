// A small, slow model of just which homes are MISSED or OUTDATED, compared with the call list on
// one fixed roster and generated logs. The model calls nothing of the program's, and shares nothing
// with every_line.tests, so that a slip in one can't hide in the other.

import ../bulletins { read_bulletins }
import ../histories { histories }
import ../logs { read_logs }
import ../report
import ../roster { read_roster }

// Mia has two homes, and a brother in the first. H3 is at a school that the bulletin isn't for.
const students = "household,name,school\nH1,Mia,Elm\nH1,Leo,Oak\nH2,Mia,Elm\nH3,Zoe,Ash"

const guardians = """
  guardian,household,name,phone,email
  ana,H1,Ana,(312) 555-0101; 312-555-0199,
  sam,H1,Sam,312-555-0101,
  ben,H2,Ben,312-555-0102; 312.555.0199,
  kim,H3,Kim,312-555-0103,
  """

const corrected = """
  bulletin,version,issued,schools,text
  snow,2,2027-01-07T09:00:00Z,Elm;Oak,Closing at 12:30
  snow,1,2027-01-07T08:00:00Z,Elm;Oak,Closing at 1:30
  """

// Whom a message is for, where it goes, and which homes list that number.
table Target | guardian: Str | home: Str | phone: Str     | listed_by: Str {
  ana        | "ana"         | "H1"      | "+13125550101" | "H1"
  sam        | "sam"         | "H1"      | "+13125550101" | "H1"
  ana_shared | "ana"         | "H1"      | "+13125550199" | "H1 H2"
  ben        | "ben"         | "H2"      | "+13125550102" | "H2"
  ben_shared | "ben"         | "H2"      | "+13125550199" | "H1 H2"
  ben_wrong  | "ben"         | "H2"      | "+13125550103" | "H3"
  kim        | "kim"         | "H3"      | "+13125550103" | "H3"
  stranger   | "pat"         | ""        | "+13125550101" | "H1"
}

// What a result is called for a text and for a call.
table Word  | for_text: Str | for_call: Str {
  arrived   | "delivered"   | "answered"
  left      | "delivered"   | "voicemail"
  confirmed | "confirmed"   | "confirmed"
  bounced   | "bounced"     | "bounced"
  full      | "sent"        | "voicemail_full"
  rang      | "sent"        | "no_answer"
  busy      | "sent"        | "busy"
  sent      | "sent"        | "sent"
}

type Minute = Int where 0 <= it <= 5  // With so few, ties are common.
data Sent { target: Target, is_current: Bool, is_call: Bool, results: List<(Minute, Word)> }

fn Sent.word(self, word: Word) -> Str {
  if @is_call { word.for_call } else { word.for_text }
}

fn Sent.received_minute(self) -> Int? {
  var arrived: Int? = none, confirmed: Int? = none
  for minute in 0..=5 {
    words = @results.filter(result => result.0 == minute).map(result => @word(result.1))
    if words.has("delivered") or words.has("answered") or words.has("voicemail") {
      arrived = minute
    }

    if words.has("bounced") and not @is_call { arrived = none }
    if words.has("voicemail_full") { arrived = none }
    if words.has("confirmed") and confirmed is none { confirmed = minute }
  }

  arrived else confirmed
}

// Replays the morning a minute at a time. Returns none if the home needs no call.
fn expected_state(home: Str, log: [Sent]) -> Text? {
  if home == "H3" and not log.any(sent => sent.target.home == home) { return none }

  var has_heard = false, is_up_to_date = false
  for minute in 0..=5 {
    now = log.filter(sent => sent.received_minute() == minute)
    certain = now.filter(sent => sent.target.home == home and sent.target.listed_by.contains(home))
    possible = now.filter(sent => sent.target.home == home or sent.target.listed_by.contains(home))
    if not certain.is_empty() { has_heard = true }
    if certain.any(sent => sent.is_current) { is_up_to_date = true }
    if possible.any(sent => not sent.is_current) { is_up_to_date = false }
  }

  if is_up_to_date { none } else if has_heard { "OUTDATED" } else { "MISSED" }
}

fn printed_entries(log: [Sent]) -> List<Text> {
  var sends = "send,time,bulletin,version,guardian,channel,to\n", results = "send,time,result\n"
  for id, sent in log {
    version = if sent.is_current { 2 } else { 1 }
    channel = if sent.is_call { "call" } else { "text" }
    sends.add("{id},2027-01-07T09:00:00Z,snow,{version},{sent.target.guardian},{channel},")
    sends.add("{sent.target.phone}\n")

    // The two providers log in different zones.
    for (minute, word) in sent.results {
      at = if sent.is_call { "03:0{minute}:00-06:00" } else { "09:0{minute}:00Z" }
      results.add("{id},2027-01-07T{at},{sent.word(word)}\n")
    }
  }

  district = read_roster(students, guardians)
  known = read_bulletins(corrected, district)
  joined = read_logs(sends, results, district, known)
  all = histories(known["snow"], joined.by_bulletin.get("snow") else [], [], district)
  report.calls("snow", known["snow"], all, district, is_by_school: false)
    .lines()
    .filter(line => line.starts_with("H"))
    .map(line => copy line.cut(',').0)
}

fn expected_entries(log: [Sent]) -> List<Text> {
  var entries = List<Text>()
  for state in ["MISSED", "OUTDATED"] {
    for home in ["H1", "H2", "H3"] {
      if expected_state(home, log) == state { entries.push("{home}: {state}") }
    }
  }

  entries
}

test "the call list matches the model" (log: List<Sent>) {
  expect printed_entries(log) == expected_entries(log)
}

test "the call list matches the model for every pair of deliveries" {
  delivered = Sent {
    target: each(Target.all),
    is_current: true,
    is_call: false,
    results: [(2, :arrived)],
  }

  other = Sent {
    target: each(Target.all),
    is_current: each(false, true),
    is_call: true,
    results: [(each(1, 2, 3), :arrived)],
  }

  expect printed_entries([delivered, other]) == expected_entries([delivered, other])
}
