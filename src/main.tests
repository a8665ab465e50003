// These tests run the real main on a simulated machine, to check its options and exit codes. Those
// in cases/ use the helpers here to check what it prints, subject by subject.
import json
import server/scenarios { CommandResult, run_command, start_command }
import ./desk_file { DeskFile, file_of }
import ./fixtures { small_desk, small_json }

fn with_tool(source: Str, scene: fn()) {
  scenarios.run(main, autostart: false, files: [("desk.json", source)], scene)
}

fn expect_result(described: DeskFile, command: Str, result: CommandResult) {
  with_tool(json.encode(described), () => { expect run_command(command) == result })
}

pub fn expect_output(described: DeskFile, command: Str, stdout: Str) {
  expect_result(described, command, CommandResult { exit_code: 0, stdout })
}

pub fn expect_refusal(described: DeskFile, command: Str, exit_code: u8, message: Str) {
  expect_result(described, command, CommandResult { exit_code, stderr: "desksim: {message}\n" })
}

// The CSV of a run in which every policy gives these same rows.
pub fn under_every_policy(rows: [Str]) -> Text {
  var listed = "policy,ticket,region,skill,priority,opened,minutes,customer_minutes,desk_minutes,"
    + "engineer_minutes,replies,late_replies,late_resolution,escalations,reopenings,handovers,"
    + "rereading_minutes\n"
  for policy in Policy.all {
    for row in rows { listed.add("{policy},{row}\n") }
  }

  listed
}

test "the same seed gives the same report, and another seed other figures" with scenarios {
  with_tool(small_json, () => {
    first = run_command("compare desk.json --months 1 --runs 2 --seed 4")
    expect first.exit_code == 0 and first.stderr == ""
    expect first.stdout.starts_with("2 runs of 28 days from 2027-02-01, with seed 4.")
    expect run_command("compare desk.json --months 1 --runs 2 --seed 4") == first
    other = run_command("compare desk.json --months 1 --runs 2 --seed 5")
    expect other.stdout.lines()[1..] != first.stdout.lines()[1..]
  })
}

test "every command plays the months, the seed and the run that it's given" with scenarios {
  study = Study(small_desk(), 2, 7)

  // The last ticket only exists with both months, and the next only with a third.
  tickets = study.play(:rescue, 3)
  options = "--months 2 --seed 7 --run 3 --policy rescue"
  with_tool(small_json, () => {
    expect run_command("compare desk.json --months 2 --seed 7 --runs 3").stdout
      == report.render(study, study.compare(3))
    expect run_command("tickets desk.json --months 2 --seed 7 --run 3").stdout
      == export.render(study, 3)
    expect run_command("story desk.json {tickets.size} {options}").stdout
      == story.render(study, tickets[tickets.size - 1])
  })

  missing = "there's no ticket {tickets.size + 1}, as this run has {tickets.size}"
  expect_refusal(file_of(small_json), "story desk.json {tickets.size + 1} {options}", 1, missing)
}

test "with no options, the commands play three months of seed 1" with scenarios {
  study = Study(small_desk(), 3, 1)
  with_tool(small_json, () => {
    expect run_command("compare desk.json").stdout == report.render(study, study.compare(10))
    expect run_command("tickets desk.json").stdout == export.render(study, 1)
    for index, ticket in study.play(:one_owner, 1).first_items(10) {
      expect run_command("story desk.json {index + 1}").stdout == story.render(study, ticket)
    }
  })
}

test "a ticket's story depends on the policy, but not how it opens" with scenarios {
  with_tool(small_json, () => {
    kept = run_command("story desk.json 1")
    expect kept.exit_code == 0 and not kept.stdout.contains("takes over")
    stories = List.filled_by(
      30,
      at => run_command("story desk.json {at + 1} --policy follow-the-sun").stdout,
    )
    expect stories[0].lines()[3] == kept.stdout.lines()[3]
    expect stories.any(text => text.contains("takes over"))
  })
}

test "a ticket that doesn't exist exits with 1" with scenarios {
  one_too_many = "there's no ticket 15, as this run has 14"
  expect_refusal(DeskFile {}, "story desk.json 15 --months 1", 1, one_too_many)

  count = Study(small_desk(), 3, 1).play(:one_owner, 1).size
  missing = "there's no ticket 5000, as this run has {count}"
  expect_refusal(file_of(small_json), "story desk.json 5000", 1, missing)
}

test "months that outlast the calendar exit with 1" with scenarios {
  why = "the simulation doesn't fit in the years 0 to 9999"
  expect_refusal(DeskFile {}, "compare desk.json --months 9223372036854775807", 1, why)
}

test "a wrong command line or a missing file exits with 2" with scenarios {
  policies = "one-owner, local-owner, rescue, follow-the-sun or shared-queue"
  (command, why) = each(
    ("compare x", `"x": no such file or folder`),
    ("compare desk.json --runs 0", "--runs: must be at least 1 (see --help)"),
    ("compare desk.json --months 0", "--months: must be at least 1 (see --help)"),
    ("story desk.json 1 --policy nobody", "--policy must be {policies} (see --help)"),
  )

  expect_refusal(DeskFile {}, command, 2, why)
}

test "--help shows the usage" with scenarios {
  with_tool(small_json, () => { expect run_command("--help").stdout.contains("usage") })
}

test "a reader that goes away ends the tool with 141" with scenarios {
  with_tool(small_json, () => {
    process = start_command("compare desk.json")
    process.close_output()
    expect process.wait_for_exit(1m) == 141
  })
}
