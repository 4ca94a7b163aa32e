import time
import ./bulletins { read_bulletins }
import ./roster { read_roster }

const announced = """
  bulletin,version,issued,schools,text
  snow,1,2027-01-07T09:00:00Z,all,x
  heat,1,2027-01-07T09:04:00Z,all,y
  """

const sends_header = "send,time,bulletin,version,guardian,channel,to,note\n"
const results_header = "send,time,result,note\n"

fn joined(sends: Str, results: Str) -> Logs {
  district = read_roster(
    "household,name,school\nH1,Mia,Elm",
    "guardian,household,name,phone,email\nana,H1,Ana,312-555-0101,",
  )

  read_logs(sends, results, district, read_bulletins(announced, district))
}

fn refusal(sends: Str, results: Str) -> Text {
  _ = joined(sends, results) catch problem { return "{problem}" }
  "accepted"
}

// These two take the files' rows without their headers.
fn warnings_of_rows(sends: Str, results: Str) -> List<Text> {
  logs = joined("{sends_header}{sends}", "{results_header}{results}\n")
  logs.warnings.map(warning => "{warning}")
}

fn refusal_of_rows(sends: Str, results: Str) -> Text {
  refusal("{sends_header}{sends}", "{results_header}{results}\n")
}

const text_to_ana = "s1,2027-01-07T09:00:00-06:00,snow,1,ana,text,312-555-0101,\n"

test "rows are put in order of time across zones, and repeats count once" {
  sends = "s2,2027-01-07T09:30:00-06:00,snow,1,ana,call,312-555-0101,\n" + text_to_ana + text_to_ana
  results = """
    s1,2027-01-07T09:20:00-06:00,confirmed,
    s1,2027-01-07T15:10:00Z,delivered,
    s1,2027-01-07T09:10:00-06:00,delivered,
    """
  logs = joined(sends_header + sends, "{results_header}{results}\n")
  messages = logs.by_bulletin["snow"]
  expect messages.map(message => message.id) == ["s1", "s2"]
  expect messages[0].results.map(logged => logged.outcome) == [:delivered, :confirmed]
  expect logs.warnings == []
}

test "a row that doesn't match the other files gets a warning" {
  expect warnings_of_rows(text_to_ana, "s9,2027-01-07T15:10:00Z,delivered,")
    == ["results.csv, line 2: s9 isn't in sends.csv, so this result is left out"]
  expect warnings_of_rows(text_to_ana, "s1,2027-01-07T09:10:00Z,delivered,")
    == ["results.csv, line 2: this result is dated before s1 was sent"]
  expect warnings_of_rows(text_to_ana.replace("ana", "pat"), "")
    == ["sends.csv, line 2: pat isn't in guardians.csv, so this clears no home"]

  other = text_to_ana.replace("snow", "lice")
  expect warnings_of_rows(other + other.replace("s1", "s2"), "s2,2027-01-07T15:10:00Z,delivered,")
    == ["sends.csv, line 2: lice isn't in bulletins.csv, so its sends are left out"]
}

test "a row that could be read two ways is refused" {
  expect refusal_of_rows(text_to_ana + text_to_ana.replace("text", "call"), "")
    == "sends.csv, line 3: a different send already has the id s1"
  expect refusal_of_rows(text_to_ana.replace("snow,1", "snow,2"), "")
    == "sends.csv, line 2: bulletins.csv has no version 2 of snow"
  expect refusal_of_rows(text_to_ana.replace("text", "call"), "s1,2027-01-07T15:10:00Z,delivered,")
    == "results.csv, line 2: delivered isn't a result for s1's channel, call"
  expect refusal_of_rows(text_to_ana, "s1,2027-01-07T15:10:00Z,ok,")
    .starts_with("results.csv, line 2: result")
  expect refusal_of_rows(text_to_ana.replace("text", "fax"), "")
    .starts_with("sends.csv, line 2: channel")
}

// The rest is rule 7, on generated logs: every row is kept, gets a warning at its line, or is
// refused there.

// The table in README.md.
table results_of(channel: Channel) -> Str {
  :text or :email => "delivered confirmed sent bounced"
  :call           => "answered voicemail confirmed sent bounced voicemail_full no_answer busy"
}

// How a row's ignored last cell ends, and what comes before the next row.
table Ending    | text: Str {
  plain         | "\n"
  windows       | "\r\n"
  blank_line    | "\n\n"
  two_line_note | "\"one,\ntwo\"\n"
}

type Small = Int where 0 <= it <= 7
type Topic = snow | heat | lice | mumps  // Only the first two are in bulletins.csv.
type Person = ana | pat                  // Only Ana is in guardians.csv.

data SendLine { minute: Small, topic: Topic, person: Person, channel: Channel, ending: Ending }
data ResultLine { send: Small, minute: Small, word: Small, ending: Ending }

// A send's id is its position. Each of the repeats is the id of one that's exported again.
data Day { sends: List<SendLine>, repeats: List<Small>, results: List<ResultLine> }

// The rows of the two files, and what should become of them.
data Written {
  sends: List<Text> = [sends_header],
  results: List<Text> = [results_header],
  kept: Set<Text> = Set(),
  warnings: List<Text> = [],
}

fn next_place(file: Str, rows: [Text]) -> Text {
  "{file}, line {rows.sum(row => row.count("\n")) + 1}"
}

fn stamp(minute: Small) -> Text { "2027-01-07T09:0{minute}:00.000Z" }
fn Topic.is_known(self) -> Bool { self is :snow | :heat }

fn SendLine.is_early(self) -> Bool { @topic is :heat and @minute < 4 }

fn early_warning(place: Str, topic: Topic) -> Text {
  "{place}: this is dated before version 1 of {topic.name} was issued, and no such send clears a home"
}

fn SendLine.cells(self, id: Int) -> Text {
  "s{id},{stamp(@minute)},{@topic.name},1,{@person.name},{@channel.name},312-555-0101"
}

fn Written.add_sends(edit self, day: Day) {
  for id, send in day.sends {
    place = next_place("sends.csv", @sends)
    @sends.push("{send.cells(id)},{send.ending.text}")
    if send.topic.is_known() {
      @kept.add(send.cells(id))
      if send.is_early() and not day.sends[..id].any(earlier => earlier.is_early()) {
        @warnings.push(early_warning(place, send.topic))
      }
    } else if not day.sends[..id].any(earlier => earlier.topic == send.topic) {
      @warnings.push("{place}: {send.topic.name} isn't in bulletins.csv, so its sends are left out")
    }

    if send.person is :pat {
      @warnings.push("{place}: pat isn't in guardians.csv, so this clears no home")
    }
  }

  for id in day.repeats {
    if day.sends.get(id) is some(send) { @sends.push("{send.cells(id)},again\n") }
  }
}

fn Written.add_results(edit self, day: Day) {
  for line in day.results {
    place = next_place("results.csv", @results)
    words = results_of(day.sends.get(line.send)?.channel else :call).words().list()
    cells = "s{line.send},{stamp(line.minute)},{words[line.word % words.size]}"
    @results.push("{cells},{line.ending.text}")

    send = day.sends.get(line.send) else {
      @warnings.push("{place}: s{line.send} isn't in sends.csv, so this result is left out")
      continue
    }

    if send.topic.is_known() { @kept.add(cells) }
    if line.minute < send.minute {
      @warnings.push("{place}: this result is dated before s{line.send} was sent")
    }
  }
}

fn written(day: Day) -> Written {
  var files = Written {}
  files.add_sends(day)
  files.add_results(day)
  files
}

// Writes what was kept for the known bulletins as rows again.
fn kept_rows(log: Logs) -> List<Text> {
  var rows = List<Text>()
  for topic in ["snow", "heat"] {
    messages = log.by_bulletin.get(topic) else continue
    for sent in messages {
      whom = "{sent.guardian},{sent.channel.name},{sent.to}"
      rows.push("{sent.id},{sent.sent_at},{topic},{sent.version},{whom}")
      for logged in sent.results { rows.push("{sent.id},{logged.at},{logged.outcome.name}") }
    }
  }

  rows.sorted()
}

test "every readable row is kept once, or has its warning" (day: Day) {
  files = written(day)
  log = joined(files.sends.join(""), files.results.join(""))
  expect kept_rows(log) == files.kept.keys().sorted()
  expect log.warnings.map(warning => "{warning}") == files.warnings
}

const good_send = "new,2027-01-07T09:00:00Z,snow,1,ana,text,312-555-0101,note\n"
const good_result = "new,2027-01-07T09:00:00Z,sent,note\n"

// Each replaces a part of a good row, if the row has that part.
table Flaw        | part: Str      | written_as: Str {
  no_id           | "new"          | ""
  no_offset       | "00Z"          | "00"
  no_such_day     | "01-07"        | "02-30"
  too_short       | ",note"        | ""
  too_long        | "note"         | "note,more"
  stray_quote     | "note"         | "no\"te"
  no_bulletin     | "snow"         | " "
  version_zero    | ",1,"          | ",0,"
  unknown_version | ",1,"          | ",2,"
  no_guardian     | "ana"          | ""
  unknown_channel | "text"         | "fax"
  no_address      | "312-555-0101" | ""
  no_result       | "sent"         | ""
  unknown_result  | "sent"         | "queued"
}

test "an unreadable row is refused at its line, wherever it is" (day: Day, position: Small) {
  files = written(day)
  for flaw in Flaw.all {
    if good_send.contains(flaw.part) {
      var rows = copy files.sends
      at = 1 + position % rows.size
      rows.insert(at, good_send.replace(flaw.part, flaw.written_as))
      expect refusal(rows.join(""), files.results.join("")).cut(':').0
        == next_place("sends.csv", rows[..at])
    }

    if good_result.contains(flaw.part) {
      var rows = copy files.results
      at = 1 + position % rows.size
      rows.insert(at, good_result.replace(flaw.part, flaw.written_as))
      expect refusal(files.sends.join(""), rows.join("")).cut(':').0
        == next_place("results.csv", rows[..at])
    }
  }
}

test "a result is accepted exactly when it suits its channel" {
  channel = each(Channel.all)
  outcome = each(Outcome.all)
  expect refusal(
    sends_header + good_send.replace("text", channel.name),
    results_header + good_result.replace("sent", outcome.name),
  )
    == if results_of(channel).words().has(outcome.name) {
      "accepted"
    } else {
      "results.csv, line 2: {outcome.name} isn't a result for new's channel, {channel.name}"
    }
}

fn loses_a_row_in_silence(sends: Str, results: Str, row_count: Int) -> Bool {
  log = joined(sends, results) catch _ { return false }
  log.warnings.is_empty() and kept_rows(log).size < row_count
}

test "no lost or changed character makes a row vanish in silence" {
  sends = sends_header + good_send + good_send.replace("new", "other")
  results = results_header + good_result + good_result.replace("new", "other")
  stray = each("", "\"", ",", "\n", "\r", " ", "#", "x", "\u{0}")
  for at in 0..sends.size {
    expect not loses_a_row_in_silence("{sends[..at]}{stray}{sends[at + 1..]}", results, 4)
  }

  for at in 0..results.size {
    expect not loses_a_row_in_silence(sends, "{results[..at]}{stray}{results[at + 1..]}", 4)
  }
}

test "a log that's cut inside a line is refused, or has a warning at that line" (
  day: Day,
  is_sends: Bool,
  position: Small,
) {
  files = written(day)
  (file, rows) = if is_sends { ("sends.csv", files.sends) } else { ("results.csv", files.results) }
  at = position % rows.size
  for size in 1..=rows[at].size {
    left = rows[..at].join("") + rows[at][..size]
    (sends, results) = if is_sends { (left, results_header) } else { (files.sends.join(""), left) }
    log = joined(sends, results) catch problem {
      expect problem.place.file == file
      expect not left.ends_with("\n") or problem.reason == "a quote isn't closed"
      continue
    }

    warning =
      "{next_place(file, [left])}: this line has no line break, so the file may be cut short"
    expected: List<Text> = if left.ends_with("\n") { [] } else { [warning] }
    expect log.warnings.map(each => "{each}").filter(each => each.contains("cut short")) == expected
  }
}

test "a blank last line needs no line break, but a row of blank cells may have been cut" {
  blank = each(" ", "\t ", "\n  ")
  expect joined(sends_header + good_send + blank, results_header + blank).warnings == []
  expect joined(sends_header + good_send + ",,", results_header + ",,").warnings
      .map(warning => (warning.place.file, warning.place.line))
    == [("sends.csv", 3), ("results.csv", 2)]
}

table Unit | length: Duration {
  ms       | 1ms
  second   | 1s
  hour     | 1h
  week     | 168h
  year     | 8760h
}

type Slip = Int where -3 <= it <= 3
type Year = Int where 1990 <= it <= 2090  // Most are far from the clock's.

test "a result is kept, and has a warning unless it's dated in the week after its own send" (
  year: Year,
  slip: Slip,
  unit: Unit,
  outcome: Outcome,
) {
  sent = "{year}-01-07T03:00:00-06:00"
  sent_at = time.parse(sent) else panic("every year has this day")
  channel = if outcome is :delivered { "text" } else { "call" }
  sends = "{sends_header}{good_send}s1,{sent},snow,1,ana,{channel},312-555-0101,\n"
  early: List<Text> = if year < 2027 { [early_warning("sends.csv, line 3", :snow)] } else { [] }
  for edge in [0h, 168h] {
    delay = edge + unit.length * slip
    row = "s1,{sent_at + delay},{outcome.name}"
    log = joined(sends, "{results_header}{row},\n")
    expect kept_rows(log).has(row)

    how = if delay < 0h { "before" } else { "more than 7 days after" }
    warning = "results.csv, line 2: this result is dated {how} s1 was sent"
    expected: List<Text> = if 0h <= delay <= 168h { [] } else { [warning] }
    expect log.warnings.map(each => "{each}") == early + expected
  }
}
