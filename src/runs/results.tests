// What a row of results.csv counts for, and when it gets a warning.

import server/scenarios { CommandResult, run_command }
import ./days {
  Day, append, closing, example_calls, example_calls_without, printed, quiet_day, rewrite, run_on,
  with_example,
}

test "a call that the office logs takes the home off the list" with scenarios {
  with_example(() => {
    append("sends.csv", "office1,2027-01-07T10:30:00-06:00,early-close,2,G3,call,312-555-0103")
    expect run_command("calls day").stdout.contains("H3: OUTDATED")
    append("results.csv", "office1,2027-01-07T10:30:20-06:00,answered")
    expect not run_command("calls day").stdout.contains("H3")
  })
}

test "a full mailbox takes back an answer or a voicemail, but not a later one or a confirmation"
    with scenarios {
  sends = """
    s1,2026-01-07T10:01:00-06:00,close,2,G1,call,312-555-0101
    s2,2026-01-07T09:01:00-06:00,close,1,G2,text,312-555-0102
    s3,2026-01-07T10:01:00-06:00,close,2,G2,call,312-555-0102
    s4,2026-01-07T10:01:00-06:00,close,2,G3,call,312-555-0103
    s5,2026-01-07T10:01:00-06:00,close,2,G4,call,312-555-0104
    """
  results = """
    s1,2026-01-07T10:01:50-06:00,voicemail_full
    s1,2026-01-07T10:01:20-06:00,answered
    s2,2026-01-07T09:01:05-06:00,delivered
    s3,2026-01-07T10:01:30-06:00,voicemail_full
    s3,2026-01-07T10:01:30-06:00,voicemail
    s4,2026-01-07T10:01:30-06:00,voicemail_full
    s4,2026-01-07T10:06:00-06:00,answered
    s5,2026-01-07T10:01:20-06:00,answered
    s5,2026-01-07T10:01:30-06:00,confirmed
    s5,2026-01-07T10:01:50-06:00,voicemail_full
    """
  calls = """
    4 homes: 2 reached, 1 outdated, 1 missed

    H1: MISSED
      Child     Mia (Oak Middle)
      Guardian  Ana: 312-555-0101
      Tried     v2 to Ana: call voicemail full

    H2: OUTDATED, last received version 1 at 2026-01-07 09:01:05 (text delivered)
      Child     Zoe (Oak Middle)
      Guardian  Kim: 312-555-0102
      Tried     v1 to Kim: text delivered
      Tried     v2 to Kim: call voicemail full
    """
  expect run_on(Day { ..quiet_day(homes: 4), sends, results }, "calls day") == printed(calls)
}

test "a full mailbox takes back an old version too, but the office's takes back nothing"
    with scenarios {
  day = Day {
    students: "H1,Mia,Elm\nH2,Leo,Elm",
    guardians: """
      G1,H1,Ana,312-555-0101,
      G2,H2,Ben,312-555-0102,
      """,
    bulletins: closing("Elm"),
    sends: """
      s1,2026-01-07T09:59:00-06:00,close,1,G1,call,312-555-0101
      s2,2026-01-07T10:01:00-06:00,close,2,G1,text,312-555-0101
      s3,2026-01-07T10:01:00-06:00,close,2,G2,call,312-555-0102
      """,
    results: """
      s2,2026-01-07T10:01:05-06:00,delivered
      s1,2026-01-07T10:02:00-06:00,answered
      s1,2026-01-07T10:02:30-06:00,voicemail_full
      s3,2026-01-07T10:01:20-06:00,answered
      """,
    office: "2026-01-07T10:20:00-06:00,close,2,H2,voicemail_full,312-555-0102,Pat,",
  }

  calls = """
    2 homes: 2 reached, 0 outdated, 0 missed

    There's nobody to call.
    """
  expect run_on(day, "calls day") == printed(calls)
}

test "a row that can't be placed gets a warning, and the list is still printed" with scenarios {
  with_example(() => {
    append("results.csv", "s99,2027-01-07T16:20:00Z,delivered")
    expect run_command("calls day") == CommandResult {
      exit_code: 3,
      stdout: example_calls,
      stderr: "heard: warning: results.csv, line 14: s99 isn't in sends.csv, so this result is left out\n",
    }
  })
}

test "a result dated over a week after its send gets a warning, and still counts" with scenarios {
  late = each("2028-01-07T16:01:05Z", "2027-01-14T16:01:01Z")
  with_example(() => {
    rewrite("results.csv", "s7,2027-01-07T16:01:05Z", "s7,{late}")
    expect run_command("calls day") == CommandResult {
      exit_code: 3,
      stdout: example_calls_without("H3", "3 reached, 0 outdated, 2 missed"),
      stderr: "heard: warning: results.csv, line 6: this result is dated more than 7 days after s7"
        + " was sent\n",
    }
  })
}

test "a result just a week late, and a short number from abroad, get no warning" with scenarios {
  with_example(() => {
    rewrite("results.csv", "s7,2027-01-07T16:01:05Z", "s7,2027-01-14T16:01:00Z")
    rewrite("guardians.csv", "312-555-0106,\n", "+298 123456; n/a,")
    expect run_command("calls day")
      == CommandResult { stdout: example_calls_without("H3", "3 reached, 0 outdated, 2 missed") }
  })
}
