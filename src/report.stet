// What the office reads. Every name and address comes from a file, so none is printed raw.

import printf { replace_control_chars }
import unicode
import zone
import ./bulletins { Edition }
import ./fallbacks { Step, Trail, final_outcome, trails }
import ./histories { History, call_list }
import ./message { Outcome }
import ./roster { Guardian, Home }
import ./standing { Attempt, Receipt }

pub fn calls(bulletin: Str, current: Edition, all: [History]) -> Text {
  var output = heading(bulletin, current, all)
  to_call = call_list(all)
  if to_call.is_empty() { output.add("\nThere's nobody to call.\n") }

  for history in to_call {
    output.add("\n{line(verdict(history, current))}")
    tried = tried_lines(history).map(words => row("Tried", words))
    output.add(unicode.format_table(members(history) + tried, []))
  }

  output
}

// Shows every home's history, or just one's. The heading counts them all either way.
pub fn history(bulletin: Str, current: Edition, all: [History], household: Text?) -> Text {
  var output = heading(bulletin, current, all)
  shown = all.filter(each => household is none or household == each.household)
  if household is some(id) and shown.is_empty() {
    output.add("\n{line("{id}: this bulletin isn't for this home")}")
  }

  for each in shown {
    output.add("\n{line(verdict(each, current))}")
    output.add(unicode.format_table(members(each), []))
    output.add(timeline(each, current))
  }

  output
}

fn heading(bulletin: Str, current: Edition, all: [History]) -> Text {
  offset = local_offset(current).format("%:z", current.issued)
  issued = local_time(current.issued, current)
  reached = all.count(history => history.standing is :reached(_)).with_commas()
  outdated = all.count(history => history.standing is :outdated(_)).with_commas()
  missed = all.count(history => history.standing is :missed).with_commas()
  homes = all.size.with_noun("home", "homes")

  line("{bulletin}: version {current.version}, issued {issued} (times are UTC{offset})")
    + current.text.lines().map(words => line("> {words}")).join("")
    + line("{homes}: {reached} reached, {outdated} outdated, {missed} missed")
}

fn verdict(history: History, current: Edition) -> Text {
  state = match history.standing {
    :missed => "MISSED"
    :outdated(last) => "OUTDATED, last received {receipt_text(last, current)}"
    :reached(last) => "reached with {receipt_text(last, current)}"
  }

  "{history.household}: {state}"
}

fn receipt_text(last: Receipt, current: Edition) -> Text {
  how = match last.means {
    :logged(channel, outcome) => "{channel.name} {outcome.label}"
    :office(response) => "office {response.label}"
  }

  "version {last.version} at {local_time(last.at, current)} ({how})"
}

// The empty cell indents the row.
fn row(label: Str, words: Str) -> List<Text> { ["", label, words] }

fn members(history: History) -> List<List<Text>> {
  var rows = List<List<Text>>()
  for child in history.home.children { rows.push(row("Child", "{child.name} ({child.school})")) }
  for _, guardian in history.home.guardians { rows.push(row("Guardian", contact(guardian))) }
  if history.home.guardians.is_empty() { rows.push(row("Guardian", "none on file")) }
  rows
}

fn contact(guardian: Guardian) -> Text {
  phones: List<Text> = if guardian.phones.is_empty() { ["no phone"] } else { guardian.phones }
  "{guardian.name}: {(phones + guardian.emails).join(", ")}"
}

fn tried_lines(history: History) -> List<Text> {
  if history.attempts.is_empty() { return ["nothing was sent"] }
  trails(history.attempts).map(trail => trail_text(trail, history.home))
}

// As in "v2 to Ben Ortiz: text bounced -> call voicemail full", where an arrow marks a fallback.
fn trail_text(trail: Trail, home: Home) -> Text {
  var words = "v{trail.version} to {addressee(trail.guardian, home)}: "
  for index, step in trail.steps {
    if index > 0 {
      words.add(if step.cause is none { ", " } else { " -> " })
    }

    message = step.attempt.message
    words.add("{message.channel.name} {outcome_text(final_outcome(message))}")
    if step.attempt.route is not :own { words.add(" at {address_text(step.attempt)}") }
  }

  words
}

// Every send and result in order of time, so that a late delivery shows where it landed.
fn timeline(history: History, current: Edition) -> Text {
  if history.attempts.is_empty() { return "  Nothing was sent.\n" }

  var events = List<(Moment, Attempt, Text)>()
  for trail in trails(history.attempts) {
    for step in trail.steps {
      message = step.attempt.message
      events.push((message.sent_at, step.attempt, send_text(step)))
      for report in message.reports { events.push((report.at, step.attempt, report.outcome.label)) }
    }
  }

  events.sort_by(event => event.0)
  rows = events.map(((at, attempt, what)) => event_row(at, attempt, what, history.home, current))
  unicode.format_table(rows, [])
}

fn event_row(at: Moment, attempt: Attempt, what: Str, home: Home, current: Edition) -> List<Text> {
  message = attempt.message
  [
    "",
    local_time(at, current),
    "v{message.version}",
    message.id,
    addressee(message.guardian, home),
    "{message.channel.name} {address_text(attempt)}",
    what,
  ]
}

fn send_text(step: Step) -> Text {
  cause = step.cause else return "sent"
  kind = if cause.channel == step.attempt.message.channel { "retry" } else { "fallback" }
  "sent as a {kind} ({cause.channel.name} {outcome_text(cause.outcome)})"
}

// Someone outside the home isn't named, since the entry may be read out to the family.
fn addressee(guardian: Str, home: Home) -> Text {
  home.guardians.get(guardian)?.name else "someone else"
}

fn address_text(attempt: Attempt) -> Text {
  match attempt.route {
    :own => attempt.message.to
    :placeholder => "{attempt.message.to} (shared by too many homes)"
    :unlisted => "{attempt.message.to} (not on file)"
    :shared => "{attempt.message.to} (shared)"
  }
}

fn outcome_text(outcome: Outcome?) -> Str { outcome?.label else "got no result" }

fn local_offset(current: Edition) -> zone.Offset {
  zone.Offset { seconds: current.offset * 60, name: "" }
}

fn local_time(at: Moment, current: Edition) -> Text {
  local_offset(current).format("%Y-%m-%d %H:%M:%S", at)
}

fn line(words: Str) -> Text { "{replace_control_chars(words)}\n" }
