// These tests run the real main on a simulated machine that holds the files in example/, or those
// of a generated district.
import server/scenarios { CommandResult, read_file, run_command, start_command, write_file }
import ./districts {
  District, Spelled, busy_district, crowded_district, hasty_district, office_district,
  sibling_district,
}
import ./report_model { call_lines, history_lines, warning_count, without_layout }
import ./runs/days {
  Day, append, closing, example_calls, example_calls_without, printed, rewrite, run_on,
  with_example, with_files,
}

const example_history: Str = embed "../test/expected/history.txt"

test "the example's call list" with scenarios {
  with_example(() => {
    expect run_command("calls day") == CommandResult { stdout: example_calls }
  })
}

test "each bulletin has its own list" with scenarios {
  with_example(() => {
    append("bulletins.csv", "game,1,2027-01-07T11:00:00+01:00,Ash High,\"No game.\nGo home.\"")
    append("sends.csv", "g1,2027-01-07T11:01:00+01:00,game,1,G6,text,312-555-0106")
    append("results.csv", "g1,2027-01-07T11:02:00+01:00,delivered")
    game = """
      game: version 1, issued 2027-01-07 11:00:00 (times are UTC+01:00)
      > No game.
      > Go home.
      1 home: 1 reached, 0 outdated, 0 missed

      There's nobody to call.

      """
    expect run_command("calls day --bulletin game") == CommandResult { stdout: game }
    expect run_command("calls day") == CommandResult { stdout: "{example_calls}\n\n{game}" }
    expect run_command("calls day --bulletin gam")
      == CommandResult { exit_code: 2, stderr: "heard: there's no bulletin called gam\n" }
  })
}

test "warnings aren't lost when the reader of the list stops early" with scenarios {
  with_example(() => {
    append("results.csv", "s99,2027-01-07T16:20:00Z,delivered")
    heard = start_command("calls day")
    heard.close_output()
    expect heard.wait_for_exit(1s) == 141
    expect heard.stderr()
      == "heard: warning: results.csv, line 14: s99 isn't in sends.csv, so this result is left out\n"
  })
}

test "the example's histories" with scenarios {
  with_example(() => {
    expect run_command("history day") == CommandResult { stdout: example_history }
  })
}

test "--household shows one home's history" with scenarios {
  with_example(() => {
    one = run_command("history day --household H4").stdout
    expect one.contains("H4: reached") and one.count("Child") == 1
    expect run_command("history day --household H6").stdout
      .ends_with("H6: this bulletin isn't for this home\n")
    expect run_command("history day --household H9")
      == CommandResult { exit_code: 2, stderr: "heard: there's no household called H9\n" }
  })
}

// Each entry of a call list, and each bulletin's opening lines, exactly as they're printed.
fn paragraphs(output: Str) -> List<Text> {
  all = output.split_text("\n\n").map(paragraph => copy paragraph.trim())
  all.filter(paragraph => not paragraph.starts_with("== ")).sorted()
}

fn expect_model(district: District) {
  with_files(district.files(), () => {
    calls = run_command("calls day")
    expect without_layout(calls.stdout) == call_lines(district)
    expect calls.stderr.count("\n") == warning_count(district)
    expect calls.exit_code == if warning_count(district) == 0 { 0 } else { 3 }

    grouped = run_command("calls day --by-school")
    expect without_layout(grouped.stdout) == call_lines(district, is_by_school: true)
    expect paragraphs(grouped.stdout) == paragraphs(calls.stdout)
    expect grouped.stderr == calls.stderr and grouped.exit_code == calls.exit_code

    history = run_command("history day")
    expect without_layout(history.stdout) == history_lines(district)
    expect history.stderr == calls.stderr and history.exit_code == calls.exit_code
  })
}

test "a generated district's reports match the model" (district: District) with scenarios {
  expect_model(district)
}

test "a generated busy day's reports match the model" (seed: u64) with scenarios {
  expect_model(busy_district(seed))
}

test "a generated day with placeholders matches the model" (seed: u64) with scenarios {
  expect_model(crowded_district(seed))
}

test "a generated day with the office's contacts matches the model" (seed: u64) with scenarios {
  expect_model(office_district(seed))
}

test "a generated day with siblings at several schools matches the model" (seed: u64)
    with scenarios {
  expect_model(sibling_district(seed))
}

test "a generated day with messages that were sent too early matches the model" (seed: u64)
    with scenarios {
  expect_model(hasty_district(seed))
}
