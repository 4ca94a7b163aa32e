// What the office reads. Every name and address comes from a file, so none is printed raw.

import printf { replace_control_chars }
import unicode
import zone
import ./bulletins { Bulletin, Edition }
import ./fallbacks { Step, Trail, final_outcome, trails }
import ./groups { Group, by_school }
import ./histories { History, call_list }
import ./message { Outcome }
import ./roster { Guardian, Home, Roster }
import ./routes { Route }
import ./standing { Attempt, OfficeAttempt, Receipt }

pub fn calls(
  id: Str,
  bulletin: Bulletin,
  all: [History],
  roster: Roster,
  is_by_school: Bool,
) -> Text {
  proved require every history in all { roster.knows_schools_of(history.home) }

  current = bulletin.current
  var output = heading(id, current, all)
  to_call = call_list(all)
  if to_call.is_empty() { output.add("\nThere's nobody to call.\n") }

  if is_by_school {
    for group in by_school(to_call, bulletin, roster) {
      output.add("\n{group_heading(group, roster)}")
      for history in group.entries { output.add(entry(history, current)) }
    }
  } else {
    for history in to_call { output.add(entry(history, current)) }
  }

  output
}

fn group_heading(group: Group, roster: Roster) -> Text {
  name: Str = if group.school is some(key) { roster.schools[key] } else { "No school on file" }
  line("== {name}: {group.entries.size.with_noun("home", "homes")} to call ==")
}

fn entry(history: History, current: Edition) -> Text {
  tried = tried_lines(history).map(words => row("Tried", words))
  office = history.office.map(attempt => row("Office", contact_text(attempt, current)))
  "\n{line(verdict(history, current))}"
    + unicode.format_table(members(history) + tried + office, [])
}

// Shows every home's history, or just one's. The heading counts them all either way.
pub fn history(id: Str, bulletin: Bulletin, all: [History], household: Text?) -> Text {
  current = bulletin.current
  var output = heading(id, current, all)
  shown = all.filter(each => household is none or household == each.household)
  if household is some(wanted) and shown.is_empty() {
    output.add("\n{line("{wanted}: this bulletin isn't for this home")}")
  }

  for each in shown {
    output.add("\n{line(verdict(each, current))}")
    output.add(unicode.format_table(members(each), []))
    output.add(timeline(each, current))
  }

  output
}

fn heading(id: Str, current: Edition, all: [History]) -> Text {
  offset = local_offset(current).format("%:z", current.issued)
  issued = local_time(current.issued, current)
  reached = all.count(history => history.standing is :reached(_)).with_commas()
  outdated = all.count(history => history.standing is :outdated(_)).with_commas()
  missed = all.count(history => history.standing is :missed).with_commas()
  homes = all.size.with_noun("home", "homes")

  line("{id}: version {current.version}, issued {issued} (times are UTC{offset})")
    + current.text.lines().map(words => line("> {words}")).join("")
    + line("{homes}: {reached} reached, {outdated} outdated, {missed} missed")
}

fn verdict(history: History, current: Edition) -> Text {
  state = match history.standing {
    :missed => "MISSED"
    :outdated(last) => "OUTDATED, last received {receipt_text(last, current)}"
    :reached(last) => "reached with {receipt_text(last, current)}"
  }

  "{history.household}: {state}"
}

fn receipt_text(last: Receipt, current: Edition) -> Text {
  how = match last.means {
    :logged(channel, outcome) => "{channel.name} {outcome.label}"
    :office(response) => "office {response.label}"
  }

  "version {last.version} at {local_time(last.at, current)} ({how})"
}

// The empty cell indents the row.
fn row(label: Str, words: Str) -> List<Text> { ["", label, words] }

fn members(history: History) -> List<List<Text>> {
  var rows = List<List<Text>>()
  for child in history.home.children { rows.push(row("Child", "{child.name} ({child.school})")) }
  for _, guardian in history.home.guardians { rows.push(row("Guardian", guardian_text(guardian))) }
  if history.home.guardians.is_empty() { rows.push(row("Guardian", "none on file")) }
  rows
}

fn guardian_text(guardian: Guardian) -> Text {
  phones: List<Text> = if guardian.phones.is_empty() { ["no phone"] } else { guardian.phones }
  "{guardian.name}: {(phones + guardian.emails).join(", ")}"
}

fn tried_lines(history: History) -> List<Text> {
  if history.attempts.is_empty() { return ["nothing was sent"] }
  trails(history.attempts).map(trail => trail_text(trail, history.home))
}

// As in "v2 to Ben Ortiz: text bounced -> call voicemail full", where an arrow marks a fallback.
fn trail_text(trail: Trail, home: Home) -> Text {
  var words = "v{trail.version} to {addressee(trail.guardian, home)}: "
  for index, step in trail.steps {
    if index > 0 {
      words.add(if step.cause is none { ", " } else { " -> " })
    }

    message = step.attempt.message
    words.add("{message.channel.name} {outcome_text(final_outcome(message))}")
    if step.attempt.route is not :direct { words.add(" at {address_text(step.attempt)}") }
  }

  words
}

// As in "2026-01-07 10:20:00 v2 by Pat: call 312-555-0102, no answer; try after 11".
fn contact_text(attempt: OfficeAttempt, current: Edition) -> Text {
  contact = attempt.contact
  "{local_time(contact.at, current)} v{contact.version} by {contact.staff}: "
    + "{means_text(attempt)}, {response_text(attempt)}"
}

fn means_text(attempt: OfficeAttempt) -> Text {
  phone = attempt.contact.phone else return "in person"
  "call {marked(phone, attempt.route)}"
}

// Another home's note is left out, since the entry may be read out to the family.
fn response_text(attempt: OfficeAttempt) -> Text {
  label = attempt.contact.response.label
  if attempt.route.is_own and attempt.contact.note is some(note) {
    "{label}; {note}"
  } else {
    label
  }
}

// Every send, result and contact in order of time, so that a late delivery shows where it landed.
fn timeline(history: History, current: Edition) -> Text {
  if history.attempts.is_empty() and history.office.is_empty() { return "  Nothing was sent.\n" }

  var events = List<(Moment, List<Text>)>()
  for trail in trails(history.attempts) {
    for step in trail.steps {
      message = step.attempt.message
      sent = event_row(message.sent_at, step.attempt, send_text(step), history.home, current)
      events.push((message.sent_at, sent))
      for logged in message.results {
        what = logged.outcome.label
        events.push((logged.at, event_row(logged.at, step.attempt, what, history.home, current)))
      }
    }
  }

  // The sort is stable, so these come after the logs' events of the same instant.
  for attempt in history.office {
    events.push((attempt.contact.at, contact_row(attempt, current)))
  }

  events.sort_by(event => event.0)

  var rows = List<List<Text>>()
  for (_, cells) in take events { rows.push(cells) }
  unicode.format_table(rows, [])
}

fn contact_row(attempt: OfficeAttempt, current: Edition) -> List<Text> {
  contact = attempt.contact
  [
    "",
    local_time(contact.at, current),
    "v{contact.version}",
    "office",
    "by {contact.staff}",
    means_text(attempt),
    response_text(attempt),
  ]
}

fn event_row(at: Moment, attempt: Attempt, what: Str, home: Home, current: Edition) -> List<Text> {
  message = attempt.message
  [
    "",
    local_time(at, current),
    "v{message.version}",
    message.id,
    addressee(message.guardian, home),
    "{message.channel.name} {address_text(attempt)}",
    what,
  ]
}

fn send_text(step: Step) -> Text {
  cause = step.cause else return "sent"
  kind = if cause.channel == step.attempt.message.channel { "retry" } else { "fallback" }
  "sent as a {kind} ({cause.channel.name} {outcome_text(cause.outcome)})"
}

// Someone outside the home isn't named, since the entry may be read out to the family.
fn addressee(guardian: Str, home: Home) -> Text {
  home.guardians.get(guardian)?.name else "someone else"
}

fn address_text(attempt: Attempt) -> Text { marked(attempt.message.to, attempt.route) }

fn marked(address: Str, route: Route) -> Text {
  match route {
    :direct => address
    :early => "{address} (sent too early)"
    :placeholder => "{address} (shared by too many homes)"
    :unlisted => "{address} (not on file)"
    :shared => "{address} (shared)"
  }
}

fn outcome_text(outcome: Outcome?) -> Str { outcome?.label else "got no result" }

fn local_offset(current: Edition) -> zone.Offset {
  zone.Offset { seconds: current.offset * 60, name: "" }
}

fn local_time(at: Moment, current: Edition) -> Text {
  local_offset(current).format("%Y-%m-%d %H:%M:%S", at)
}

fn line(words: Str) -> Text { "{replace_control_chars(words)}\n" }
