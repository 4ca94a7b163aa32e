// The example's two reports, choosing a bulletin or a home, and a reader that stops early.

import server/scenarios { CommandResult, run_command, start_command }
import ./days { append, example_calls, with_example }

const example_history: Str = embed "../../test/expected/history.txt"

test "the example's call list" with scenarios {
  with_example(() => {
    expect run_command("calls day") == CommandResult { stdout: example_calls }
  })
}

test "the example's histories" with scenarios {
  with_example(() => {
    expect run_command("history day") == CommandResult { stdout: example_history }
  })
}

test "each bulletin has its own list" with scenarios {
  with_example(() => {
    append("bulletins.csv", "game,1,2027-01-07T11:00:00+01:00,Ash High,\"No game.\nGo home.\"")
    append("sends.csv", "g1,2027-01-07T11:01:00+01:00,game,1,G6,text,312-555-0106")
    append("results.csv", "g1,2027-01-07T11:02:00+01:00,delivered")
    game = """
      game: version 1, issued 2027-01-07 11:00:00 (times are UTC+01:00)
      > No game.
      > Go home.
      1 home: 1 reached, 0 outdated, 0 missed

      There's nobody to call.

      """
    expect run_command("calls day --bulletin game") == CommandResult { stdout: game }
    expect run_command("calls day") == CommandResult { stdout: "{example_calls}\n\n{game}" }
    expect run_command("calls day --bulletin gam")
      == CommandResult { exit_code: 2, stderr: "heard: there's no bulletin called gam\n" }
  })
}

test "--household shows one home's history" with scenarios {
  with_example(() => {
    one = run_command("history day --household H4").stdout
    expect one.contains("H4: reached") and one.count("Child") == 1
    expect run_command("history day --household H6").stdout
      .ends_with("H6: this bulletin isn't for this home\n")
    expect run_command("history day --household H9")
      == CommandResult { exit_code: 2, stderr: "heard: there's no household called H9\n" }
  })
}

test "warnings aren't lost when the reader of the list stops early" with scenarios {
  with_example(() => {
    append("results.csv", "s99,2027-01-07T16:20:00Z,delivered")
    heard = start_command("calls day")
    heard.close_output()
    expect heard.wait_for_exit(1s) == 141
    expect heard.stderr()
      == "heard: warning: results.csv, line 14: s99 isn't in sends.csv, so this result is left out\n"
  })
}
