// Compares every line of each report with its model, on generated districts.

import server/scenarios { run_command }
import ../models/every_line { call_lines, history_lines, warning_count, without_layout }
import ./days { with_files }
import ./districts {
  District, busy_district, crowded_district, hasty_district, office_district, sibling_district,
}

// Each entry of a call list, and each bulletin's opening lines, exactly as they're printed.
fn paragraphs(output: Str) -> List<Text> {
  all = output.split_text("\n\n").map(paragraph => copy paragraph.trim())
  all.filter(paragraph => not paragraph.starts_with("== ")).sorted()
}

fn expect_model(district: District) {
  with_files(district.files(), () => {
    calls = run_command("calls day")
    expect without_layout(calls.stdout) == call_lines(district)
    expect calls.stderr.count("\n") == warning_count(district)
    expect calls.exit_code == if warning_count(district) == 0 { 0 } else { 3 }

    grouped = run_command("calls day --by-school")
    expect without_layout(grouped.stdout) == call_lines(district, is_by_school: true)
    expect paragraphs(grouped.stdout) == paragraphs(calls.stdout)
    expect grouped.stderr == calls.stderr and grouped.exit_code == calls.exit_code

    history = run_command("history day")
    expect without_layout(history.stdout) == history_lines(district)
    expect history.stderr == calls.stderr and history.exit_code == calls.exit_code
  })
}

test "a generated district's reports match the model" (district: District) with scenarios {
  expect_model(district)
}

test "a generated busy day's reports match the model" (seed: u64) with scenarios {
  expect_model(busy_district(seed))
}

test "a generated day with placeholders matches the model" (seed: u64) with scenarios {
  expect_model(crowded_district(seed))
}

test "a generated day with the office's contacts matches the model" (seed: u64) with scenarios {
  expect_model(office_district(seed))
}

test "a generated day with siblings at several schools matches the model" (seed: u64)
    with scenarios {
  expect_model(sibling_district(seed))
}

test "a generated day with messages that were sent too early matches the model" (seed: u64)
    with scenarios {
  expect_model(hasty_district(seed))
}
