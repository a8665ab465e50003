// These tests run the real main on a simulated machine.
import server/scenarios { CommandResult, run_command, start_command }
import ./fixtures { small_desk, small_json }

fn with_tool(scene: fn()) {
  scenarios.run(main, autostart: false, files: [("desk.json", small_json)], scene)
}

fn refusal(exit_code: u8, message: Str) -> CommandResult {
  CommandResult { exit_code, stderr: "desksim: {message}\n" }
}

test "the same seed gives the same report, and another seed other figures" with scenarios {
  with_tool(() => {
    first = run_command("compare desk.json --months 1 --runs 2 --seed 4")
    expect first.exit_code == 0 and first.stderr == ""
    expect first.stdout.starts_with("2 runs of 28 days from 2027-02-01, with seed 4.")
    expect run_command("compare desk.json --months 1 --runs 2 --seed 4") == first
    other = run_command("compare desk.json --months 1 --runs 2 --seed 5")
    expect other.stdout.lines()[1..] != first.stdout.lines()[1..]
  })
}

test "every command plays the months, the seed and the run that it's given" with scenarios {
  study = Study(small_desk(), 2, 7)
  with_tool(() => {
    expect run_command("compare desk.json --months 2 --seed 7 --runs 3").stdout
      == report.render(study, study.compare(3))
    expect run_command("tickets desk.json --months 2 --seed 7 --run 3").stdout
      == export.render(study, 3)

    // The last ticket only exists with both months, and the next only with a third.
    tickets = study.play(:rescue, 3)
    options = "--months 2 --seed 7 --run 3 --policy rescue"
    expect run_command("story desk.json {tickets.size} {options}").stdout
      == story.render(study, tickets[tickets.size - 1])
    expect run_command("story desk.json {tickets.size + 1} {options}")
      == refusal(1, "there's no ticket {tickets.size + 1}, as this run has {tickets.size}")
  })
}

test "with no options, the commands play three months of seed 1" with scenarios {
  study = Study(small_desk(), 3, 1)
  with_tool(() => {
    expect run_command("compare desk.json").stdout == report.render(study, study.compare(10))
    expect run_command("tickets desk.json").stdout == export.render(study, 1)
    for index, ticket in study.play(:one_owner, 1).first_items(10) {
      expect run_command("story desk.json {index + 1}").stdout == story.render(study, ticket)
    }
  })
}

test "a ticket's story depends on the policy, but not how it opens" with scenarios {
  with_tool(() => {
    kept = run_command("story desk.json 1")
    expect kept.exit_code == 0 and not kept.stdout.contains("takes over")
    stories = List.filled_by(
      30,
      at => run_command("story desk.json {at + 1} --policy follow-the-sun").stdout,
    )
    expect stories[0].lines()[3] == kept.stdout.lines()[3]
    expect stories.any(text => text.contains("takes over"))
    expect run_command("story desk.json 1 --policy nobody").exit_code == 2

    missing = run_command("story desk.json 5000")
    expect missing.exit_code == 1 and missing.stderr.contains("there's no ticket 5000")
  })
}

test "a wrong desk exits with 1" with scenarios {
  with_tool(() => {
    scenarios.write_file("bad.json", small_json.replace("Asia/Tokyo", "Tokyo"))
    expect run_command("compare bad.json")
      == refusal(1, `bad.json: "shifts[0].zone": must be a time zone, such as Europe/Dublin`)
    expect run_command("compare desk.json --months 9223372036854775807")
      == refusal(1, "the simulation doesn't fit in the years 0 to 9999")
  })
}

test "a wrong command line or a missing file exits with 2" with scenarios {
  with_tool(() => {
    expect run_command("compare x") == refusal(2, `"x": no such file or folder`)
    expect run_command("compare desk.json --runs 0").exit_code == 2
    expect run_command("compare desk.json --months 0").exit_code == 2
    expect run_command("--help").stdout.contains("usage")
  })
}

test "a reader that goes away ends the tool with 141" with scenarios {
  with_tool(() => {
    process = start_command("compare desk.json")
    process.close_output()
    expect process.wait_for_exit(1m) == 141
  })
}
