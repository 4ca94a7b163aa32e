// The two reports, choosing a bulletin or a home, and a reader that stops early.

import server/scenarios { CommandResult, run_command, start_command }
import ./days { Day, append, closing, example_calls, printed, run_on, with_example }

const example_history: Str = embed "../../test/expected/history.txt"

test "the example's call list" with scenarios {
  with_example(() => {
    expect run_command("calls day") == CommandResult { stdout: example_calls }
  })
}

test "the example's histories" with scenarios {
  with_example(() => {
    expect run_command("history day") == CommandResult { stdout: example_history }
  })
}

test "each bulletin has its own list" with scenarios {
  with_example(() => {
    append("bulletins.csv", "game,1,2027-01-07T11:00:00+01:00,Ash High,\"No game.\nGo home.\"")
    append("sends.csv", "g1,2027-01-07T11:01:00+01:00,game,1,G6,text,312-555-0106")
    append("results.csv", "g1,2027-01-07T11:02:00+01:00,delivered")
    game = """
      game: version 1, issued 2027-01-07 11:00:00 (times are UTC+01:00)
      > No game.
      > Go home.
      1 home: 1 reached, 0 outdated, 0 missed

      There's nobody to call.

      """
    expect run_command("calls day --bulletin game") == CommandResult { stdout: game }
    expect run_command("calls day") == CommandResult { stdout: "{example_calls}\n\n{game}" }
    expect run_command("calls day --bulletin gam")
      == CommandResult { exit_code: 2, stderr: "heard: there's no bulletin called gam\n" }
  })
}

test "--household shows one home's history" with scenarios {
  with_example(() => {
    one = run_command("history day --household H4").stdout
    expect one.contains("H4: reached") and one.count("Child") == 1
    expect run_command("history day --household H6").stdout
      .ends_with("H6: this bulletin isn't for this home\n")
    expect run_command("history day --household H9")
      == CommandResult { exit_code: 2, stderr: "heard: there's no household called H9\n" }
  })
}

test "a history shows each fallback and retry, or that nothing was sent" with scenarios {
  day = Day {
    students: "H1,Mia,Elm\nH2,Leo,Elm",
    guardians: """
      G1,H1,Ana,312-555-0101,ana@example.org
      G2,H2,Ben,,ben@example.org
      """,
    bulletins: closing("Elm"),
    sends: """
      s1,2026-01-07T10:01:00-06:00,close,2,G1,text,312-555-0101
      s2,2026-01-07T10:01:10-06:00,close,2,G1,email,ana@example.org
      s3,2026-01-07T10:05:00-06:00,close,2,G1,call,312-555-0101
      s4,2026-01-07T10:10:00-06:00,close,2,G1,call,312-555-0101
      """,
    results: """
      s2,2026-01-07T10:01:12-06:00,sent
      s1,2026-01-07T10:01:20-06:00,bounced
      s3,2026-01-07T10:05:10-06:00,busy
      s4,2026-01-07T10:10:20-06:00,answered
      """,
  }

  history = """
    2 homes: 1 reached, 0 outdated, 1 missed

    H1: reached with version 2 at 2026-01-07 10:10:20 (call answered)
      Child     Mia (Elm)
      Guardian  Ana: 312-555-0101, ana@example.org
      2026-01-07 10:01:00  v2  s1  Ana  text 312-555-0101      sent
      2026-01-07 10:01:10  v2  s2  Ana  email ana@example.org  sent
      2026-01-07 10:01:12  v2  s2  Ana  email ana@example.org  accepted by the provider
      2026-01-07 10:01:20  v2  s1  Ana  text 312-555-0101      bounced
      2026-01-07 10:05:00  v2  s3  Ana  call 312-555-0101      sent as a fallback (email got no result)
      2026-01-07 10:05:10  v2  s3  Ana  call 312-555-0101      busy
      2026-01-07 10:10:00  v2  s4  Ana  call 312-555-0101      sent as a retry (call busy)
      2026-01-07 10:10:20  v2  s4  Ana  call 312-555-0101      answered

    H2: MISSED
      Child     Leo (Elm)
      Guardian  Ben: no phone, ben@example.org
      Nothing was sent.
    """
  expect run_on(day, "history day") == printed(history)
}

test "--household shows the home under each bulletin, at that bulletin's offset" with scenarios {
  day = Day {
    students: "H1,Mia,Elm\nH2,Zoe,Oak",
    guardians: "G2,H2,Kim,312-555-0102,",
    bulletins: """
      close,1,2026-01-07T09:00:00-06:00,Elm,Closing at 1:30.
      close,2,2026-01-07T10:00:00-06:00,Elm,Closing at 12:30.
      bus,1,2026-01-07T08:00:00-05:00,Oak,Bus 4 is late.
      """,
    sends: "s1,2026-01-07T07:01:00-06:00,bus,1,G2,text,312-555-0102",
    results: "s1,2026-01-07T13:03:00Z,confirmed",
  }

  history = """
    1 home: 0 reached, 0 outdated, 1 missed

    H2: this bulletin isn't for this home


    bus: version 1, issued 2026-01-07 08:00:00 (times are UTC-05:00)
    > Bus 4 is late.
    1 home: 1 reached, 0 outdated, 0 missed

    H2: reached with version 1 at 2026-01-07 08:03:00 (text confirmed)
      Child     Zoe (Oak)
      Guardian  Kim: 312-555-0102
      2026-01-07 08:01:00  v1  s1  Kim  text 312-555-0102  sent
      2026-01-07 08:03:00  v1  s1  Kim  text 312-555-0102  confirmed
    """
  expect run_on(day, "history day --household H2") == printed(history)
  expect run_on(day, "history day --household H9")
    == CommandResult { exit_code: 2, stderr: "heard: there's no household called H9\n" }
}

test "warnings aren't lost when the reader of the list stops early" with scenarios {
  with_example(() => {
    append("results.csv", "s99,2027-01-07T16:20:00Z,delivered")
    heard = start_command("calls day")
    heard.close_output()
    expect heard.wait_for_exit(1s) == 141
    expect heard.stderr()
      == "heard: warning: results.csv, line 14: s99 isn't in sends.csv, so this result is left out\n"
  })
}
