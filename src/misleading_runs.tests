// These tests run the real main on a simulated machine, on days whose files would give a wrong call
// list if they were taken at face value.

import server/scenarios { CommandResult }
import ./runs/days { Day, closing, printed, quiet_day, refused, run_on }

fn early_warning(line: Int, version: Int) -> Text {
  "heard: warning: sends.csv, line {line}: this is dated before version {version} of close was"
    + " issued, and no such send clears a home\n"
}

test "a send from before its version was issued clears no home, and one at that instant does"
    with scenarios {
  sends = """
    s1,2025-12-10T10:01:00-06:00,close,2,G1,text,312-555-0101
    s2,2026-01-07T16:00:00Z,close,2,G2,text,312-555-0102
    s3,2026-01-07T09:01:00-06:00,close,1,G3,text,312-555-0103
    s4,2026-01-07T09:59:59-06:00,close,2,G3,text,312-555-0103
    """
  results = """
    s1,2025-12-10T10:01:05-06:00,delivered
    s2,2026-01-07T10:00:05-06:00,delivered
    s3,2026-01-07T09:01:05-06:00,delivered
    s4,2026-01-07T10:00:05-06:00,delivered
    """
  calls = """
    3 homes: 1 reached, 1 outdated, 1 missed

    H1: MISSED
      Child     Mia (Oak Middle)
      Guardian  Ana: 312-555-0101
      Tried     v2 to Ana: text delivered at 312-555-0101 (sent too early)

    H3: OUTDATED, last received version 1 at 2026-01-07 09:01:05 (text delivered)
      Child     Leo (Oak Middle)
      Guardian  Ben: 312-555-0103
      Tried     v1 to Ben: text delivered
      Tried     v2 to Ben: text delivered at 312-555-0103 (sent too early)
    """
  expect run_on(Day { ..quiet_day(homes: 3), sends, results }, "calls day")
    == CommandResult { ..printed(calls), exit_code: 3, stderr: early_warning(2, version: 2) }
}

test "a superseded version that was sent too early still outdates its home" with scenarios {
  sends = """
    s1,2026-01-07T10:01:00-06:00,close,2,G1,text,312-555-0101
    s2,2026-01-07T08:59:00-06:00,close,1,G1,text,312-555-0101
    s3,2026-01-07T09:30:00-06:00,close,2,G2,text,312-555-0102
    s4,2026-01-07T10:01:00-06:00,close,2,G2,text,312-555-0102
    """
  results = """
    s1,2026-01-07T10:01:05-06:00,delivered
    s2,2026-01-07T10:12:00-06:00,delivered
    s3,2026-01-07T09:30:05-06:00,delivered
    s4,2026-01-07T10:01:05-06:00,delivered
    """
  history = """
    2 homes: 1 reached, 1 outdated, 0 missed

    H1: OUTDATED, last received version 1 at 2026-01-07 10:12:00 (text delivered)
      Child     Mia (Oak Middle)
      Guardian  Ana: 312-555-0101
      2026-01-07 08:59:00  v1  s2  Ana  text 312-555-0101 (sent too early)  sent
      2026-01-07 10:01:00  v2  s1  Ana  text 312-555-0101                   sent
      2026-01-07 10:01:05  v2  s1  Ana  text 312-555-0101                   delivered
      2026-01-07 10:12:00  v1  s2  Ana  text 312-555-0101 (sent too early)  delivered

    H2: reached with version 2 at 2026-01-07 10:01:05 (text delivered)
      Child     Zoe (Oak Middle)
      Guardian  Kim: 312-555-0102
      2026-01-07 09:30:00  v2  s3  Kim  text 312-555-0102 (sent too early)  sent
      2026-01-07 09:30:05  v2  s3  Kim  text 312-555-0102 (sent too early)  delivered
      2026-01-07 10:01:00  v2  s4  Kim  text 312-555-0102                   sent
      2026-01-07 10:01:05  v2  s4  Kim  text 312-555-0102                   delivered
    """
  expect run_on(Day { ..quiet_day(homes: 2), sends, results }, "history day") == CommandResult {
    ..printed(history),
    exit_code: 3,
    stderr: early_warning(3, version: 1) + early_warning(4, version: 2),
  }
}

test "a full mailbox takes back an answer or a voicemail, but not a later one or a confirmation"
    with scenarios {
  sends = """
    s1,2026-01-07T10:01:00-06:00,close,2,G1,call,312-555-0101
    s2,2026-01-07T09:01:00-06:00,close,1,G2,text,312-555-0102
    s3,2026-01-07T10:01:00-06:00,close,2,G2,call,312-555-0102
    s4,2026-01-07T10:01:00-06:00,close,2,G3,call,312-555-0103
    s5,2026-01-07T10:01:00-06:00,close,2,G4,call,312-555-0104
    """
  results = """
    s1,2026-01-07T10:01:50-06:00,voicemail_full
    s1,2026-01-07T10:01:20-06:00,answered
    s2,2026-01-07T09:01:05-06:00,delivered
    s3,2026-01-07T10:01:30-06:00,voicemail_full
    s3,2026-01-07T10:01:30-06:00,voicemail
    s4,2026-01-07T10:01:30-06:00,voicemail_full
    s4,2026-01-07T10:06:00-06:00,answered
    s5,2026-01-07T10:01:20-06:00,answered
    s5,2026-01-07T10:01:30-06:00,confirmed
    s5,2026-01-07T10:01:50-06:00,voicemail_full
    """
  calls = """
    4 homes: 2 reached, 1 outdated, 1 missed

    H1: MISSED
      Child     Mia (Oak Middle)
      Guardian  Ana: 312-555-0101
      Tried     v2 to Ana: call voicemail full

    H2: OUTDATED, last received version 1 at 2026-01-07 09:01:05 (text delivered)
      Child     Zoe (Oak Middle)
      Guardian  Kim: 312-555-0102
      Tried     v1 to Kim: text delivered
      Tried     v2 to Kim: call voicemail full
    """
  expect run_on(Day { ..quiet_day(homes: 4), sends, results }, "calls day") == printed(calls)
}

test "a cell with only spaces that nobody can see is blank" with scenarios {
  students = "H1,Mia,Oak Middle\n\u{a0},Zoe,Oak Middle\n\u{a0},Leo,Oak Middle"
  expect run_on(Day { ..quiet_day(homes: 1), students }, "calls day")
    == refused("students.csv, line 3: household: can't be blank")

  bulletins = closing("Oak Middle").replace("Closing at 12:30.", "\u{3000} \u{a0}")
  expect run_on(Day { ..quiet_day(homes: 1), bulletins }, "calls day")
    == refused("bulletins.csv, line 3: text: can't be blank")
}

test "a school is one school however it's spaced, and is printed as it's spelled" with scenarios {
  day = Day {
    ..quiet_day(homes: 4),
    students: """
      H1,Mia,Oak Middle
      H2,Zoe,Oak  Middle
      H3,Leo,Oak\u{a0}Middle
      H4\u{a0},Ivy,Oak Middle
      """,
    bulletins: closing("oak \u{a0}middle"),
    sends: "s1,2026-01-07T10:01:00-06:00,close,2,G4,text,312-555-0104",
    results: "s1,2026-01-07T10:01:05-06:00,delivered",
  }

  calls = """
    4 homes: 1 reached, 0 outdated, 3 missed

    == Oak Middle: 3 homes to call ==

    H1: MISSED
      Child     Mia (Oak Middle)
      Guardian  Ana: 312-555-0101
      Tried     nothing was sent

    H2: MISSED
      Child     Zoe (Oak  Middle)
      Guardian  Kim: 312-555-0102
      Tried     nothing was sent

    H3: MISSED
      Child     Leo (Oak\u{a0}Middle)
      Guardian  Ben: 312-555-0103
      Tried     nothing was sent
    """
  expect run_on(day, "calls day --by-school") == printed(calls)
}

test "a repeated header is refused, and doesn't become a home" with scenarios {
  students = "H1,Mia,Oak Middle\nhousehold,name,school\nH2,Zoe,Ash High"
  bulletins = closing("all")
  expect run_on(Day { ..quiet_day(homes: 2), students, bulletins }, "calls day")
    == refused("students.csv, line 3: the header is repeated")

  guardians = """
    G1,H1,Ana,312-555-0101,
    \u{feff}Household,Guardian,Name,Phone,Email
    H2,G2,Kim,312-555-0102,
    """
  expect run_on(Day { ..quiet_day(homes: 2), guardians }, "history day")
    == refused("guardians.csv, line 3: the header is repeated")
}
