import ./bulletins { read_bulletins }
import ./roster { read_roster }

const text_to_ana = "s1,2027-01-07T09:00:00-06:00,snow,1,G1,text,312-555-0101\n"

fn joined(sends: Str, results: Str) -> Logs {
  district = read_roster(
    "household,name,school\nH1,Mia,Elm",
    "guardian,household,name,phone,email\nG1,H1,Ana,312-555-0101,",
  )

  known = read_bulletins(
    "bulletin,version,issued,schools,text\nsnow,1,2027-01-07T09:00:00Z,all,x",
    district,
  )

  read_logs(
    "send,time,bulletin,version,guardian,channel,to\n{sends}",
    "send,time,result\n{results}\n",
    district,
    known,
  )
}

fn warnings(sends: Str, results: Str) -> List<Text> {
  joined(sends, results).warnings.map(warning => "{warning}")
}

fn refusal(sends: Str, results: Str) -> Text {
  _ = joined(sends, results) catch problem { return "{problem}" }
  "accepted"
}

test "rows are put in order of time across zones, and repeats count once" {
  sends = "s2,2027-01-07T09:30:00-06:00,snow,1,G1,call,312-555-0101\n" + text_to_ana + text_to_ana
  results = """
    s1,2027-01-07T09:20:00-06:00,confirmed
    s1,2027-01-07T15:10:00Z,delivered
    s1,2027-01-07T09:10:00-06:00,delivered
    """
  logs = joined(sends, results)
  messages = logs.by_bulletin["snow"]
  expect messages.map(message => message.id) == ["s1", "s2"]
  expect messages[0].reports.map(report => report.outcome) == [:delivered, :confirmed]
  expect logs.warnings == []
}

test "a row that doesn't match the other files gets a warning" {
  expect warnings(text_to_ana, "s9,2027-01-07T15:10:00Z,delivered")
    == ["results.csv, line 2: s9 isn't in sends.csv, so this result is left out"]
  expect warnings(text_to_ana, "s1,2027-01-07T09:10:00Z,delivered")
    == ["results.csv, line 2: this result is dated before s1 was sent"]
  expect warnings(text_to_ana.replace("G1", "G9"), "")
    == ["sends.csv, line 2: G9 isn't in guardians.csv, so this clears no home"]

  other = text_to_ana.replace("snow", "lice")
  expect warnings(other + other.replace("s1", "s2"), "s2,2027-01-07T15:10:00Z,delivered")
    == ["sends.csv, line 2: lice isn't in bulletins.csv, so its sends are left out"]
}

test "a row that could be read two ways is refused" {
  expect refusal(text_to_ana + text_to_ana.replace("text", "call"), "")
    == "sends.csv, line 3: a different send already has the id s1"
  expect refusal(text_to_ana.replace("snow,1", "snow,2"), "")
    == "sends.csv, line 2: bulletins.csv has no version 2 of snow"
  expect refusal(text_to_ana.replace("text", "call"), "s1,2027-01-07T15:10:00Z,delivered")
    == "results.csv, line 2: delivered isn't a result for s1's channel, call"
  expect refusal(text_to_ana, "s1,2027-01-07T15:10:00Z,ok")
    .starts_with("results.csv, line 2: result")
  expect refusal(text_to_ana.replace("text", "fax"), "").starts_with("sends.csv, line 2: channel")
}
