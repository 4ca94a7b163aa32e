// Joins the log of sends to the log of results.

import csv
import ./addresses { address_warning }
import ./bulletins { Bulletin }
import ./message { Channel, Message, Outcome, Result, Version }
import ./roster { Roster }
import ./sheet { Filled, Place, Problem }

// A warning is about a row that makes sense alone but doesn't match the other files, as when a
// family has left since. That shouldn't keep the office from calling everyone else.
pub data Logs { by_bulletin: Map<Text, List<Message>>, warnings: List<Problem> }

data SendRow {
  send: Filled,
  time: Text,
  bulletin: Filled,
  version: Version,
  guardian: Filled,
  channel: Channel,
  to: Filled,
}

data ResultRow { send: Filled, time: Text, outcome: Outcome }
SendRow is csv.Csv
ResultRow is csv.Csv { outcome as "result" }

type Send { bulletin: Text, message: Message }

type Joiner {
  sends: Map<Text, Send> = Map(),
  unknown_bulletins: Set<Text> = Set(),
  sent_early: Set<(Text, Int)> = Set(),  // the bulletins and versions that have had that warning
  warnings: List<Problem> = [],
}

// The earlier warnings are kept, and any new ones are about this row.
spec fn warns_only_at(before: [Problem], after: [Problem], place: Place) -> Bool {
  before.is_prefix_of(after) and every i in before.size..after.size { after[i].place == place }
}

spec fn is_same_send(a: Message, b: Message) -> Bool { a == Message { ..b, results: a.results } }

// Each bulletin's messages, and each message's results, come back in order of time.
pub fn read_logs(sends: Str, results: Str, roster: Roster, bulletins: Map<Text, Bulletin>) -> Logs {
  var joiner = Joiner {}
  sheet.each_row<SendRow>("sends.csv", sends, (row, place) => {
    joiner.add_send(row, place, roster, bulletins)
  })

  joiner.warn_if_cut_short("sends.csv", sends)

  sheet.each_row<ResultRow>("results.csv", results, (row, place) => joiner.add_result(row, place))
  joiner.warn_if_cut_short("results.csv", results)

  Logs { by_bulletin: by_bulletin(take joiner.sends), warnings: joiner.warnings }
}

// These differ only in the order of their results, or in a result that's repeated.
spec fn is_same_message(a: Message, b: Message) -> Bool {
  is_same_send(a, b) and every logged: Result { a.results.has(logged) == b.results.has(logged) }
}

fn by_bulletin(take sends: Map<Text, Send>) -> Map<Text, List<Message>> {
  // Every send is filed under its own bulletin, with all of its results.
  claim every _, send in old sends {
    result.get(send.bulletin) is some(messages)
      and any message in messages { is_same_message(message, send.message) }
  }

  // Nothing else is.
  claim every bulletin, messages in result {
    every message in messages {
      any _, send in old sends {
        send.bulletin == bulletin and is_same_message(message, send.message)
      }
    }
  }

  var filed = Map<Text, List<Message>>()
  for _, send in take sends {
    filed.get_or_insert(send.bulletin, []).push(with_sorted_results(send.message))
  }

  for _, edit messages in filed {
    messages.sort_by(message => (message.sent_at, message.id[..]))
  }

  filed
}

fn with_sorted_results(take message: Message) -> Message {
  claim is_same_message(result, old message)

  message.results.sort_by(logged => (logged.at, Int(logged.outcome)))
  message.results.dedup()
  message
}

fn Joiner.add_send(
  edit self,
  row: SendRow,
  place: Place,
  roster: Roster,
  bulletins: Map<Text, Bulletin>,
) {
  // A row that isn't refused is kept as it was written, and displaces no other.
  claim if succeeds {
    @sends.get(row.send) is some(kept)
      and kept.bulletin == row.bulletin
      and kept.message.id == row.send
      and kept.message.sent_at == sheet.read_time(row.time, place).0
      and kept.message.version == row.version
      and kept.message.guardian == row.guardian
      and kept.message.channel == row.channel
      and kept.message.to == row.to
  }

  claim every id, earlier in old @sends { @sends.get(id) == earlier }
  claim every id, _ in @sends { id == row.send or (old @sends).has(id) }

  // Being sent gives a message no result.
  claim if not (old @sends).has(row.send) and @sends.get(row.send) is some(kept) {
    kept.message.results.is_empty()
  }

  // A new send gets a warning for an unknown guardian, one for a doubtful address, one if it's an
  // unknown bulletin's first, and one if it's its version's first from before that was issued.
  claim warns_only_at(old @warnings, @warnings, place)
  claim if succeeds and not (old @sends).has(row.send) {
    @warnings.size
      == (old @warnings).size
        + Int(not roster.home_of_guardian.has(row.guardian))
        + Int(address_warning(row.to, place) is not none)
        + Int(not bulletins.has(row.bulletin) and not (old @unknown_bulletins).has(row.bulletin))
        + Int(
          bulletins.get(row.bulletin) is some(known)
            and known.was_issued_after(@sends[row.send].message)
            and not (old @sent_early).has((row.bulletin, row.version))
        )
  }

  claim every warned in @sent_early {
    (old @sent_early).has(warned)
      or (warned == (row.bulletin, row.version) and @warnings.size > (old @warnings).size)
  }

  claim every id in @unknown_bulletins {
    (old @unknown_bulletins).has(id)
      or (id == row.bulletin and @warnings.size > (old @warnings).size)
  }

  (sent_at, _) = sheet.read_time(row.time, place)
  message = Message {
    id: row.send,
    sent_at,
    version: row.version,
    guardian: row.guardian,
    channel: row.channel,
    to: row.to,
  }

  send = Send { bulletin: row.bulletin, message }
  if @sends.get(row.send) is some(earlier) {
    if earlier == send { return }  // Exports may overlap.
    fail place.problem("a different send already has the id {row.send}")
  }

  if bulletins.get(row.bulletin) is some(bulletin) {
    // If a correction is missing from bulletins.csv, homes with the old version would look reached.
    if not bulletin.has_version(row.version) {
      fail place.problem("bulletins.csv has no version {row.version} of {row.bulletin}")
    }

    if bulletin.is_too_early(send.message) and @sent_early.add((row.bulletin, row.version)) {
      flaw = "this is dated before version {row.version} of {row.bulletin} was issued"
      @warnings.push(place.problem("{flaw}, and no such send clears a home"))
    }
  } else if @unknown_bulletins.add(row.bulletin) {
    @warnings.push(
      place.problem("{row.bulletin} isn't in bulletins.csv, so its sends are left out")
    )
  }

  if not roster.home_of_guardian.has(row.guardian) {
    @warnings.push(place.problem("{row.guardian} isn't in guardians.csv, so this clears no home"))
  }

  if address_warning(row.to, place) is some(warning) { @warnings.push(warning) }

  @sends[row.send] = send
}

fn Joiner.add_result(edit self, row: ResultRow, place: Place) {
  // A row that isn't refused is added to its send's results, or gets a warning if there's no such
  // send.
  claim if succeeds {
    if (old @sends).get(row.send) is some(had) {
      @sends.get(row.send) is some(now)
        and now.bulletin == had.bulletin
        and is_same_send(now.message, had.message)
        and now.message.results
          == had.message.results
            + [Result { at: sheet.read_time(row.time, place).0, outcome: row.outcome }]
    } else {
      @warnings.size == (old @warnings).size + 1
    }
  }

  // One that's added gets a warning exactly when it isn't dated in the week after its send.
  claim if succeeds and (old @sends).get(row.send) is some(had) {
    delay = sheet.read_time(row.time, place).0 - had.message.sent_at
    @warnings.size == (old @warnings).size + if 0h <= delay <= 168h { 0 } else { 1 }
  }

  claim warns_only_at(old @warnings, @warnings, place)
  claim every other: Text {
    other == row.send or @sends.get(other) == (old @sends).get(other)
  }

  (at, _) = sheet.read_time(row.time, place)
  edit send = @sends.get(row.send) else {
    @warnings.push(place.problem("{row.send} isn't in sends.csv, so this result is left out"))
    return
  }

  if not can_end_as(send.message.channel, row.outcome) {
    channel = send.message.channel.name
    fail place.problem("{row.outcome.name} isn't a result for {row.send}'s channel, {channel}")
  }

  if at < send.message.sent_at {
    @warnings.push(place.problem("this result is dated before {row.send} was sent"))
  } else if at - send.message.sent_at > 7 * 24h {
    @warnings.push(place.problem("this result is dated more than 7 days after {row.send} was sent"))
  }

  send.message.results.push(Result { at, outcome: row.outcome })
}

fn Joiner.warn_if_cut_short(edit self, file: Str, text: Str) {
  if sheet.cut_short_warning(file, text) is some(warning) { @warnings.push(warning) }
}

// A call can't be "delivered", since that doesn't say whether anyone or anything picked up.
table can_end_as(channel: Channel, outcome: Outcome) -> Bool {
  _               | :sent or :bounced or :confirmed => true
  :text or :email | :delivered                      => true
  :call           | :answered or :voicemail or :voicemail_full or :no_answer or :busy => true
  _               | _                               => false
}
