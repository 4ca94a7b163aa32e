import time
import ./bulletins { read_bulletins }
import ./contact { Response }
import ./message { Outcome, Result, Version }
import ./roster { read_roster }

// Mia lives in H1 and H2, which both list her grandmother's phone. Leo is her brother in H1.
const students = """
  household,name,school
  H1,Mia,Elm
  H1,Leo,Oak
  H2,Mia,Elm
  H3,Zoe,Ash
  """

const guardians = """
  guardian,household,name,phone,email
  Ana,H1,Ana,555-0101;555-0199,
  Sam,H1,Sam,555-0101,
  Ben,H2,Ben,555-0102;555-0199,
  Kim,H3,Kim,555-0103,
  """

const corrected = """
  bulletin,version,issued,schools,text
  snow,1,2027-01-07T09:00:00Z,Elm;Oak,Closing at 1:30
  snow,2,2027-01-07T10:00:00Z,Elm;Oak,Closing at 12:30
  """

fn after_correction(minute: Int) -> Moment {
  (time.parse("2027-01-07T10:00:00Z") else panic("this is a time")) + 1m * minute
}

fn text(
  minute: Int,
  version: Version,
  guardian: Str,
  to: Str,
  outcome: Outcome = :delivered,
) -> Message {
  at = after_correction(minute)
  results: List<Result> = [Result { at, outcome }]
  Message { id: "m{minute}", sent_at: at, version, guardian, channel: :text, to, results }
}

fn office(
  minute: Int,
  version: Version,
  household: Str,
  response: Response,
  phone: Text?,
) -> Contact {
  at = after_correction(minute)
  Contact { at, bulletin: "snow", version, household, response, phone, staff: "Pat", note: none }
}

fn calls(messages: [Message], contacts: [Contact] = []) -> List<Text> {
  district = read_roster(students, guardians)
  known = read_bulletins(corrected, district)
  call_list(histories(known["snow"], messages, contacts, district)).map(history => {
    "{history.household} {if history.standing is :missed { "missed" } else { "outdated" }}"
  })
}

test "a home that nobody tried is missed, once for all its children" {
  expect calls([]) == ["H1 missed", "H2 missed"]
}

test "reaching one of a child's homes leaves the other on the list" {
  expect calls([text(1, 2, "Ana", "555-0101")]) == ["H2 missed"]
  expect calls([text(1, 2, "Ana", "555-0199")]) == ["H2 missed"]
  expect calls([text(1, 2, "Ana", "555-0199"), text(2, 2, "Ben", "555-0199")]) == []
}

test "any guardian reaches the home, and any can leave it outdated" {
  expect calls([text(1, 1, "Ana", "555-0101"), text(2, 2, "Sam", "555-0199")]) == ["H2 missed"]
  expect calls([text(1, 2, "Ana", "555-0101"), text(2, 1, "Sam", "555-0101")])
    == ["H2 missed", "H1 outdated"]
}

test "an old version that comes late to a shared phone outdates both homes" {
  both = [text(1, 2, "Ana", "555-0101"), text(2, 2, "Ben", "555-0102")]
  expect calls([both[0], both[1], text(3, 1, "Ana", "555-0199")]) == ["H1 outdated", "H2 outdated"]
  expect calls([both[0], both[1], text(3, 1, "Ana", "555-0199", :bounced)]) == []
}

test "a message to a number that the home doesn't list, or to a stranger, clears nobody" {
  expect calls([text(1, 2, "Ana", "555-0102"), text(2, 2, "Pat", "555-0101")])
    == ["H1 missed", "H2 missed"]
}

test "a home at another school is tracked once it's sent the bulletin" {
  expect calls([text(1, 1, "Kim", "555-0103")]) == ["H1 missed", "H2 missed", "H3 outdated"]
}

test "a home that was told is cleared whatever the phone, and no other is affected" {
  phone: Text? = each(none, "555-0101", "555-0199", "555-0102", "555-0177")
  expect calls([], [office(1, 2, "H1", :told, phone)]) == ["H2 missed"]
  expect calls([text(1, 2, "Ben", "555-0102")], [office(2, 1, "H1", :told, phone)])
    == ["H1 outdated"]
}

test "an office voicemail clears only its own home, and only at a phone on file" {
  expect calls([], [office(1, 2, "H1", :voicemail, "555-0199")]) == ["H2 missed"]
  expect calls([], [office(1, 2, "H1", :voicemail, "555-0102")]) == ["H1 missed", "H2 missed"]
}

test "an old version's voicemail outdates its own home, and others with the phone on file" {
  both = [text(1, 2, "Ana", "555-0101"), text(2, 2, "Ben", "555-0102")]
  expect calls(both, [office(3, 1, "H1", :voicemail, each("555-0199", "555-0102"))])
    == ["H1 outdated", "H2 outdated"]
  expect calls(both, [office(3, 1, "H1", :voicemail, "555-0103")]) == ["H1 outdated"]
}

test "a call that didn't get through changes nothing, except that its home is tracked" {
  response: Response = each(:no_answer, :busy, :voicemail_full)
  contacts = [office(2, 1, "H1", response, "555-0101"), office(2, 2, "H3", response, "555-0103")]
  expect calls([text(1, 2, "Ana", "555-0101")], contacts) == ["H2 missed", "H3 missed"]
}

test "contacts and messages are weighed together, and a tie goes to the old version" {
  minute = each(1, 2, 3)
  expected: List<Text> = if minute < 2 { ["H2 missed"] } else { ["H2 missed", "H1 outdated"] }
  (told, stale) = (office(2, 2, "H1", :told, none), office(minute, 1, "H1", :told, none))
  expect calls([text(minute, 1, "Ana", "555-0101")], [told]) == expected
  expect calls([text(2, 2, "Ana", "555-0101")], [stale]) == expected
  expect calls([], [told, stale]) == expected
}

type Minute = Int where 0 <= it <= 3
type Sender = Int where 0 <= it <= 4
type Dialed = Int where 0 <= it <= 3

// So a history grows with the home's own messages and addresses, and not with the district.
test "a home is shown one of other people's messages at most, for each address and version" (
  log: List<(Minute, Bool, Sender, Dialed)>,
) {
  var messages = List<Message>()
  for id, (minute, is_current, sender, dialed) in log {
    guardian = ["Ana", "Sam", "Ben", "Kim", "Pat"][sender]
    to = ["555-0199", "555 0199", "555-0101", "555-0102"][dialed]
    version = if is_current { 2 } else { 1 }
    messages.push(Message { ..text(minute, version, guardian, to), id: "m{id}" })
  }

  district = read_roster(students, guardians)
  for history in histories(read_bulletins(corrected, district)["snow"], messages, [], district) {
    others = history.attempts.filter(attempt => attempt.route is :shared)
    shown = others.map(attempt => (attempt.message.to.replace(" ", "-"), attempt.message.version))
    expect Set.of(shown).size == shown.size
  }
}
