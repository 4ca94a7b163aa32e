// What the office reads. Every name and address comes from a file, so none is printed raw.

import printf { replace_control_chars }
import unicode
import zone
import ./bulletins { Edition }
import ./histories { History, call_list }
import ./roster { Guardian }
import ./standing { Receipt }

pub fn calls(bulletin: Str, current: Edition, all: [History]) -> Text {
  var output = heading(bulletin, current, all)
  to_call = call_list(all)
  if to_call.is_empty() { output.add("\nThere's nobody to call.\n") }

  for history in to_call {
    output.add("\n{line(verdict(history, current))}")
    output.add(unicode.format_table(members(history), []))
  }

  output
}

fn heading(bulletin: Str, current: Edition, all: [History]) -> Text {
  offset = local_offset(current).format("%:z", current.issued)
  issued = local_time(current.issued, current)
  reached = all.count(history => history.standing is :reached(_))
  outdated = all.count(history => history.standing is :outdated(_))
  missed = all.count(history => history.standing is :missed)
  homes = all.size.with_noun("home", "homes")

  line("{bulletin}: version {current.version}, issued {issued} (times are UTC{offset})")
    + current.text.lines().map(words => line("> {words}")).join("")
    + line("{homes}: {reached} reached, {outdated} outdated, {missed} missed")
}

fn verdict(history: History, current: Edition) -> Text {
  state = match history.standing {
    :missed => "MISSED"
    :outdated(last) => "OUTDATED, last received {receipt_text(last, current)}"
    :reached(last) => "reached with {receipt_text(last, current)}"
  }

  "{history.household}: {state}"
}

fn receipt_text(last: Receipt, current: Edition) -> Text {
  message = last.attempt.message
  how = "{message.channel.name} {last.report.outcome.label}"
  "version {message.version} at {local_time(last.report.at, current)} ({how})"
}

// The empty cell that begins each row indents it.
fn members(history: History) -> List<List<Text>> {
  var rows = List<List<Text>>()
  for child in history.home.children { rows.push(["", "Child", "{child.name} ({child.school})"]) }
  for _, guardian in history.home.guardians { rows.push(["", "Guardian", contact(guardian)]) }
  if history.home.guardians.is_empty() { rows.push(["", "Guardian", "none on file"]) }
  rows
}

fn contact(guardian: Guardian) -> Text {
  phones: List<Text> = if guardian.phones.is_empty() { ["no phone"] } else { guardian.phones }
  "{guardian.name}: {(phones + guardian.emails).join(", ")}"
}

fn local_offset(current: Edition) -> zone.Offset {
  zone.Offset { seconds: current.offset * 60, name: "" }
}

fn local_time(at: Moment, current: Edition) -> Text {
  local_offset(current).format("%Y-%m-%d %H:%M:%S", at)
}

fn line(words: Str) -> Text { "{replace_control_chars(words)}\n" }
