// Joins the log of sends to the log of results.

import csv
import ./bulletins { Bulletin }
import ./message { Channel, Message, Outcome, Report, Version }
import ./roster { Roster }
import ./sheet { Filled, Place, Problem }

// A warning is about a row that makes sense alone but doesn't match the other files, as when a
// family has left since. That shouldn't keep the office from calling everyone else.
pub data Logs { by_bulletin: Map<Text, List<Message>>, warnings: List<Problem> }

data SendRow {
  send: Filled,
  time: Text,
  bulletin: Filled,
  version: Version,
  guardian: Filled,
  channel: Channel,
  to: Filled,
}

data ResultRow { send: Filled, time: Text, outcome: Outcome }
SendRow is csv.Csv
ResultRow is csv.Csv { outcome as "result" }

type Send { bulletin: Text, message: Message }

type Joiner {
  sends: Map<Text, Send> = Map(),
  unknown_bulletins: Set<Text> = Set(),
  warnings: List<Problem> = [],
}

// Each bulletin's messages, and each message's reports, come back in order of time.
pub fn read_logs(sends: Str, results: Str, roster: Roster, bulletins: Map<Text, Bulletin>) -> Logs {
  var joiner = Joiner {}
  sheet.each_row<SendRow>("sends.csv", sends, (row, place) => {
    joiner.add_send(row, place, roster, bulletins)
  })

  sheet.each_row<ResultRow>("results.csv", results, (row, place) => joiner.add_result(row, place))

  var by_bulletin = Map<Text, List<Message>>()
  for _, send in take joiner.sends {
    var message = send.message
    message.reports.sort_by(report => (report.at, Int(report.outcome)))
    message.reports.dedup()
    by_bulletin.get_or_insert(send.bulletin, []).push(message)
  }

  for _, edit messages in by_bulletin {
    messages.sort_by(message => (message.sent_at, message.id[..]))
  }

  Logs { by_bulletin, warnings: joiner.warnings }
}

fn Joiner.add_send(
  edit self,
  row: SendRow,
  place: Place,
  roster: Roster,
  bulletins: Map<Text, Bulletin>,
) {
  (sent_at, _) = sheet.read_time(row.time, place)
  message = Message {
    id: row.send,
    sent_at,
    version: row.version,
    guardian: row.guardian,
    channel: row.channel,
    to: row.to,
  }

  send = Send { bulletin: row.bulletin, message }
  if @sends.get(row.send) is some(earlier) {
    if earlier == send { return }  // Exports may overlap.
    fail place.problem("a different send already has the id {row.send}")
  }

  if bulletins.get(row.bulletin) is some(bulletin) {
    // If a correction is missing from bulletins.csv, homes with the old version would look reached.
    if not bulletin.has_version(row.version) {
      fail place.problem("bulletins.csv has no version {row.version} of {row.bulletin}")
    }
  } else if @unknown_bulletins.add(row.bulletin) {
    @warnings.push(
      place.problem("{row.bulletin} isn't in bulletins.csv, so its sends are left out")
    )
  }

  if not roster.home_of_guardian.has(row.guardian) {
    @warnings.push(place.problem("{row.guardian} isn't in guardians.csv, so this clears no home"))
  }

  @sends[row.send] = send
}

fn Joiner.add_result(edit self, row: ResultRow, place: Place) {
  (at, _) = sheet.read_time(row.time, place)
  edit send = @sends.get(row.send) else {
    @warnings.push(place.problem("{row.send} isn't in sends.csv, so this result is left out"))
    return
  }

  if not can_end_as(send.message.channel, row.outcome) {
    channel = send.message.channel.name
    fail place.problem("{row.outcome.name} isn't a result for {row.send}'s channel, {channel}")
  }

  if at < send.message.sent_at {
    @warnings.push(place.problem("this result is dated before {row.send} was sent"))
  }

  send.message.reports.push(Report { at, outcome: row.outcome })
}

// A call can't be "delivered", since that doesn't say whether anyone or anything picked up.
table can_end_as(channel: Channel, outcome: Outcome) -> Bool {
  _               | :sent or :bounced or :confirmed => true
  :text or :email | :delivered                      => true
  :call           | :answered or :voicemail or :voicemail_full or :no_answer or :busy => true
  _               | _                               => false
}
