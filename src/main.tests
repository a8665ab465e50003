// These tests run the real main on a simulated machine.
import json
import server/scenarios { CommandResult, run_command, start_command }
import ./desk_file {
  DeskFile, Escalation, Priority, Region, Schedule, Shift, Topic, boston, business, denver, dublin,
  file_of, leeds,
}
import ./fixtures { business_json, example_json, small_desk, small_json }

fn with_tool(source: Str, scene: fn()) {
  scenarios.run(main, autostart: false, files: [("desk.json", source)], scene)
}

fn expect_result(described: DeskFile, command: Str, result: CommandResult) {
  with_tool(json.encode(described), () => { expect run_command(command) == result })
}

fn expect_output(described: DeskFile, command: Str, stdout: Str) {
  expect_result(described, command, CommandResult { exit_code: 0, stdout })
}

fn expect_refusal(described: DeskFile, command: Str, exit_code: u8, message: Str) {
  expect_result(described, command, CommandResult { exit_code, stderr: "desksim: {message}\n" })
}

test "the same seed gives the same report, and another seed other figures" with scenarios {
  with_tool(small_json, () => {
    first = run_command("compare desk.json --months 1 --runs 2 --seed 4")
    expect first.exit_code == 0 and first.stderr == ""
    expect first.stdout.starts_with("2 runs of 28 days from 2027-02-01, with seed 4.")
    expect run_command("compare desk.json --months 1 --runs 2 --seed 4") == first
    other = run_command("compare desk.json --months 1 --runs 2 --seed 5")
    expect other.stdout.lines()[1..] != first.stdout.lines()[1..]
  })
}

test "every command plays the months, the seed and the run that it's given" with scenarios {
  study = Study(small_desk(), 2, 7)

  // The last ticket only exists with both months, and the next only with a third.
  tickets = study.play(:rescue, 3)
  options = "--months 2 --seed 7 --run 3 --policy rescue"
  with_tool(small_json, () => {
    expect run_command("compare desk.json --months 2 --seed 7 --runs 3").stdout
      == report.render(study, study.compare(3))
    expect run_command("tickets desk.json --months 2 --seed 7 --run 3").stdout
      == export.render(study, 3)
    expect run_command("story desk.json {tickets.size} {options}").stdout
      == story.render(study, tickets[tickets.size - 1])
  })

  missing = "there's no ticket {tickets.size + 1}, as this run has {tickets.size}"
  expect_refusal(file_of(small_json), "story desk.json {tickets.size + 1} {options}", 1, missing)
}

test "with no options, the commands play three months of seed 1" with scenarios {
  study = Study(small_desk(), 3, 1)
  with_tool(small_json, () => {
    expect run_command("compare desk.json").stdout == report.render(study, study.compare(10))
    expect run_command("tickets desk.json").stdout == export.render(study, 1)
    for index, ticket in study.play(:one_owner, 1).first_items(10) {
      expect run_command("story desk.json {index + 1}").stdout == story.render(study, ticket)
    }
  })
}

test "a ticket's story depends on the policy, but not how it opens" with scenarios {
  with_tool(small_json, () => {
    kept = run_command("story desk.json 1")
    expect kept.exit_code == 0 and not kept.stdout.contains("takes over")
    stories = List.filled_by(
      30,
      at => run_command("story desk.json {at + 1} --policy follow-the-sun").stdout,
    )
    expect stories[0].lines()[3] == kept.stdout.lines()[3]
    expect stories.any(text => text.contains("takes over"))
  })
}

test "a ticket that doesn't exist exits with 1" with scenarios {
  count = Study(small_desk(), 3, 1).play(:one_owner, 1).size
  missing = "there's no ticket 5000, as this run has {count}"
  expect_refusal(file_of(small_json), "story desk.json 5000", 1, missing)
}

test "a wrong desk exits with 1" with scenarios {
  described = DeskFile { shifts: [Shift { name: "East", zone: "Tokyo" }] }
  why = `desk.json: "shifts[0].zone": must be a time zone, such as Europe/Dublin`
  expect_refusal(described, "compare desk.json", 1, why)
}

test "months that outlast the calendar exit with 1" with scenarios {
  why = "the simulation doesn't fit in the years 0 to 9999"
  expect_refusal(DeskFile {}, "compare desk.json --months 9223372036854775807", 1, why)
}

test "a wrong command line or a missing file exits with 2" with scenarios {
  policies = "one-owner, local-owner, rescue, follow-the-sun or shared-queue"
  (command, why) = each(
    ("compare x", `"x": no such file or folder`),
    ("compare desk.json --runs 0", "--runs: must be at least 1 (see --help)"),
    ("compare desk.json --months 0", "--months: must be at least 1 (see --help)"),
    ("story desk.json 1 --policy nobody", "--policy must be {policies} (see --help)"),
  )

  expect_refusal(DeskFile {}, command, 2, why)
}

test "--help shows the usage" with scenarios {
  with_tool(small_json, () => { expect run_command("--help").stdout.contains("usage") })
}

test "a reader that goes away ends the tool with 141" with scenarios {
  with_tool(small_json, () => {
    process = start_command("compare desk.json")
    process.close_output()
    expect process.wait_for_exit(1m) == 141
  })
}

test "a business story skips the holidays and the weekend between them" with scenarios {
  easter: List<Text> = ["2027-03-26", "2027-03-29"]
  described = DeskFile {
    starts: "2027-03-15",
    shifts: [Shift { name: "London", zone: "Europe/London", holidays: easter }, leeds(easter)],
    regions: [Region { tickets_per_week: 3.0, answers_in: "90m", holidays: easter }],
    priorities: [business("4h", "8h", "40h")],
    topics: [
      Topic {
        replies: 2,
        reply_effort: "30m",
        escalation: Escalation { percent: 50, effort: "3h" },
      },
    ],
  }

  told = """
    From UK, about api, with priority standard. Times are in Europe/London.
    The promise clock counts business hours only.

    When              What happened                         Waited on         For  Promise clock
    Thu 25 Mar 12:26  The customer opens it
    Thu 25 Mar 12:26  London 1 picks it up
    Thu 25 Mar 13:31  London 1 replies                      desk            1h 5m          1h 5m
    Thu 25 Mar 13:59  The customer answers                  customer          28m          1h 5m
    Thu 25 Mar 13:59  London 1 picks it up
    Thu 25 Mar 14:12  London 1 escalates it                 desk              13m         1h 18m
    Thu 25 Mar 14:12  Leeds 1 picks it up, rereads for 12m
    Thu 25 Mar 17:00  Leeds 1 goes off shift
    Tue 30 Mar 09:00  Leeds 1 picks it up
    Tue 30 Mar 10:37  Leeds 1 reports back                  engineers  4d 19h 25m         5h 43m
    Tue 30 Mar 10:37  London 1 picks it up
    Tue 30 Mar 10:57  London 1 replies                      desk              20m          6h 3m

    Resolved in 4d 21h 31m: 28m with the customer, 1h 38m with the desk and 4d 19h 25m with the engineers.
    Late replies: 0 of 2. The promise to resolve it in 40h was kept.

    """

  expect_output(described, "story desk.json 5 --policy one-owner --months 1 --seed 25", told)
}

test "a reply in the night after a promise is used up at closing is on time" with scenarios {
  described = DeskFile {
    shifts: [Shift { ..denver(), hours: "10:00-18:00" }],
    regions: [Region { tickets_per_week: 2.0, answers_in: "90m" }],
    priorities: [business("2h56m", "4h")],
    topics: [Topic { replies: 1, reply_effort: "20m" }],
  }

  told = """
    From UK, about api, with priority standard. Times are in Europe/London.
    The promise clock counts business hours only.

    When              What happened          Waited on     For  Promise clock
    Mon 01 Feb 14:04  The customer opens it
    Mon 01 Feb 17:00  Denver 1 picks it up
    Mon 01 Feb 17:20  Denver 1 replies       desk       3h 16m         2h 56m

    Resolved in 3h 16m: 0m with the customer, 3h 16m with the desk and 0m with the engineers.
    Late replies: 0 of 1.

    """

  expect_output(described, "story desk.json 1 --months 1 --seed 1", told)
}

test "a region's own business hours decide how late a reply is" with scenarios {
  asia = Region {
    name: "Asia",
    zone: "Asia/Tokyo",
    tickets_per_week: 2.0,
    answers_in: "90m",
    holidays: ["2027-02-11"],
    business_hours: Schedule {
      zone: "America/New_York",
      days: "sun-thu",
      hours: "19:00-05:00",
      holidays: ["2027-02-09"],
    },
  }

  described = DeskFile {
    shifts: [
      dublin(["2027-02-08..2027-02-12"]),
      Shift { ..dublin(), name: "Weekend", days: "sat" },
    ],
    regions: [asia],
    priorities: [business("4h", "8h", "25h")],
    topics: [Topic { replies: 2, reply_effort: "30m" }],
  }

  told = """
    From Asia, about api, with priority standard. Times are in Asia/Tokyo.
    The promise clock counts business hours only.

    When              What happened                         Waited on         For  Promise clock
    Mon 08 Feb 09:34  The customer opens it
    Sat 13 Feb 18:00  Weekend 1 picks it up
    Sat 13 Feb 18:49  Weekend 1 replies, 35h 26m late       desk        5d 9h 15m        39h 26m
    Mon 15 Feb 09:43  The customer answers                  customer   1d 14h 54m        39h 26m
    Mon 15 Feb 18:00  Dublin 1 takes over, rereads for 12m
    Mon 15 Feb 18:41  Dublin 1 replies, 58m late            desk           8h 58m        48h 24m

    Resolved in 7d 9h 7m: 1d 14h 54m with the customer, 5d 18h 13m with the desk and 0m with the engineers.
    Late replies: 2 of 2. The promise to resolve it in 25h was missed.

    """

  expect_output(described, "story desk.json 4 --policy follow-the-sun --months 1 --seed 2", told)
}

test "a business ticket is rescued from a holiday, but not from a weekend" with scenarios {
  described = DeskFile {
    shifts: [dublin(["2027-02-16..2027-02-19"]), denver()],
    regions: [
      Region {
        name: "Americas",
        zone: "America/New_York",
        tickets_per_week: 2.0,
        answers_in: "90m",
      },
    ],
    priorities: [business("8h", "8h")],
    topics: [Topic { replies: 4, reply_effort: "20m" }],
  }

  told = """
    From Americas, about api, with priority standard. Times are in America/New_York.
    The promise clock counts business hours only.

    When              What happened                         Waited on        For  Promise clock
    Fri 12 Feb 10:28  The customer opens it
    Fri 12 Feb 10:28  Dublin 1 picks it up
    Fri 12 Feb 11:03  Dublin 1 replies                      desk             35m            35m
    Fri 12 Feb 12:11  The customer answers                  customer       1h 8m            35m
    Mon 15 Feb 04:00  Dublin 1 picks it up
    Mon 15 Feb 04:20  Dublin 1 replies                      desk       2d 16h 9m         5h 24m
    Mon 15 Feb 12:24  The customer answers                  customer       8h 4m         5h 24m
    Mon 15 Feb 12:24  Denver 1 takes over, rereads for 14m
    Mon 15 Feb 12:48  Denver 1 replies                      desk             24m         5h 48m

    Resolved in 3d 2h 20m: 9h 12m with the customer, 2d 17h 8m with the desk and 0m with the engineers.
    Late replies: 0 of 3.

    """

  expect_output(described, "story desk.json 7 --policy rescue --months 1 --seed 58", told)
}

fn under_every_policy(rows: [Str]) -> Text {
  var listed = "policy,ticket,region,skill,priority,opened,minutes,customer_minutes,desk_minutes,"
    + "engineer_minutes,replies,late_replies,late_resolution,escalations,reopenings,handovers,"
    + "rereading_minutes\n"
  for policy in Policy.all {
    for row in rows { listed.add("{policy},{row}\n") }
  }

  listed
}

test "a region's holidays leave tickets out, and the numbering closes up" with scenarios {
  europe = Region {
    name: "Europe",
    zone: "Europe/Berlin",
    tickets_per_week: 1.5,
    answers_in: "90m",
    holidays: ["2028-01-06", "2027-12-24..2028-01-02", "2027-12-31", "2031-05-01"],
  }

  described = DeskFile {
    starts: "2027-12-15",
    regions: [europe],
    priorities: [Priority { name: "normal", next_reply: "12h" }],
    topics: [Topic { replies: 6, reply_effort: "30m" }],
  }

  listed = under_every_policy([
    "1,Europe,api,normal,2027-12-23T15:54+01:00,17324,16929,395,0,8,0,false,0,0,0,0",
    "2,Europe,api,normal,2028-01-11T10:07+01:00,3135,2686,449,0,10,0,false,0,0,0,0",
    "3,Europe,api,normal,2028-01-11T11:02+01:00,1476,1226,250,0,4,0,false,0,0,0,0",
  ])

  expect_output(described, "tickets desk.json --months 1 --seed 30", listed)
}

test "the reply that's due first is written first, across both kinds of clock" with scenarios {
  described = DeskFile {
    shifts: [dublin(["2027-02-01..2027-02-07"])],
    regions: [Region { tickets_per_week: 1.0, answers_in: "90m" }],
    priorities: [
      Priority { name: "gold", clock: "always", first_reply: "3d", next_reply: "3d" },
      business("40h", "40h"),
    ],
    topics: [Topic { replies: 1, reply_effort: "30m" }],
  }

  listed = under_every_policy([
    "1,UK,api,standard,2027-02-03T12:52+00:00,7008,0,7008,0,1,0,false,0,0,0,0",
    "2,UK,api,gold,2027-02-04T11:18+00:00,5649,0,5649,0,1,1,false,0,0,0,0",
    "3,UK,api,standard,2027-02-10T14:30+00:00,13,0,13,0,1,0,false,0,0,0,0",
    "4,UK,api,standard,2027-02-15T10:18+00:00,28,0,28,0,1,0,false,0,0,0,0",
  ])

  expect_output(described, "tickets desk.json --months 1 --seed 15", listed)
}

test "a business promise in days exits with 1" with scenarios {
  described = DeskFile { priorities: [business("4h", "8h", "1d4h")] }
  why = `desk.json: write the business promises of priority "standard" in hours and minutes, `
    + "since a day could mean 8 hours or 24"
  expect_refusal(described, "compare desk.json", 1, why)
}

test "a range of holidays that ends before it starts exits with 1" with scenarios {
  described = DeskFile { shifts: [dublin(["2027-02-12..2027-02-08"])] }
  why = `desk.json: "shifts[0].holidays[0]": must be a date, or a range of dates in order, `
    + "such as 2027-12-24..2028-01-02"
  expect_refusal(described, "compare desk.json", 1, why)
}

test "a cover that names no shift, itself or the other team exits with 1" with scenarios {
  (cover, team, mistake) = each(
    ("Bostn", "desk", "no shift has that name"),
    ("Dublin", "desk", "a shift can't cover for itself"),
    ("Boston", "engineers", "that shift is in the other team"),
  )

  described = DeskFile { shifts: [dublin(cover: cover), Shift { ..boston(), team }] }
  why = "desk.json: the \"cover\" of shift \"Dublin\" is \"{cover}\", but {mistake}"
  expect_refusal(described, "compare desk.json", 1, why)
}

test "the cover takes a ticket that comes in on a holiday, and keeps it" with scenarios {
  described = DeskFile { shifts: [dublin(["2027-02-09..2027-02-10"], cover: "Boston"), boston()] }

  told = """
    From UK, about api, with priority standard. Times are in Europe/London.

    When              What happened                         Waited on      For  Promise clock
    Mon 08 Feb 09:22  The customer opens it
    Mon 08 Feb 09:22  Dublin 1 picks it up
    Mon 08 Feb 09:40  Dublin 1 replies                      desk           18m            18m
    Mon 08 Feb 13:16  The customer answers                  customer    3h 36m            18m
    Mon 08 Feb 13:16  Dublin 1 picks it up
    Mon 08 Feb 14:10  Dublin 1 replies                      desk           54m         1h 12m
    Tue 09 Feb 10:08  The customer answers                  customer   19h 58m         1h 12m
    Tue 09 Feb 14:00  Boston 1 takes over, rereads for 14m
    Tue 09 Feb 15:40  Boston 1 replies                      desk        5h 32m         6h 44m
    Wed 10 Feb 11:58  The customer answers                  customer   20h 18m         6h 44m
    Wed 10 Feb 14:00  Boston 1 picks it up
    Wed 10 Feb 14:42  Boston 1 replies                      desk        2h 44m         9h 28m
    Thu 11 Feb 11:10  The customer answers                  customer   20h 28m         9h 28m
    Thu 11 Feb 14:00  Boston 1 picks it up
    Thu 11 Feb 14:43  Boston 1 replies                      desk        3h 33m         13h 1m

    Resolved in 3d 5h 21m: 2d 16h 20m with the customer, 13h 1m with the desk and 0m with the engineers.
    Late replies: 0 of 5.

    """

  expect_output(described, "story desk.json 3 --policy local-owner --months 1 --seed 96", told)
}

test "a Monday holiday sends half-done work to the cover on Friday evening" with scenarios {
  described = DeskFile { shifts: [dublin(["2027-02-08"], cover: "Boston"), boston()] }

  told = """
    From UK, about api, with priority standard. Times are in Europe/London.

    When              What happened                         Waited on         For  Promise clock
    Fri 05 Feb 09:54  The customer opens it
    Fri 05 Feb 09:54  Dublin 1 picks it up
    Fri 05 Feb 10:56  Dublin 1 replies                      desk            1h 2m          1h 2m
    Fri 05 Feb 13:11  The customer answers                  customer       2h 15m          1h 2m
    Fri 05 Feb 13:11  Dublin 1 picks it up
    Fri 05 Feb 14:34  Dublin 1 replies                      desk           1h 23m         2h 25m
    Fri 05 Feb 16:32  The customer answers                  customer       1h 58m         2h 25m
    Fri 05 Feb 16:32  Dublin 1 picks it up
    Fri 05 Feb 17:00  Dublin 1 goes off shift
    Fri 05 Feb 17:00  Boston 1 takes over, rereads for 14m
    Fri 05 Feb 17:39  Boston 1 replies                      desk            1h 7m         3h 32m
    Mon 08 Feb 11:51  The customer answers                  customer   2d 18h 12m         3h 32m
    Mon 08 Feb 14:00  Boston 1 picks it up
    Mon 08 Feb 14:09  Boston 1 replies                      desk           2h 18m         5h 50m

    Resolved in 3d 4h 15m: 2d 22h 25m with the customer, 5h 50m with the desk and 0m with the engineers.
    Late replies: 0 of 4.

    """

  expect_output(described, "story desk.json 3 --policy one-owner --months 1 --seed 5", told)
}

test "a weekend isn't covered, even with a holiday in it" with scenarios {
  described = DeskFile { shifts: [dublin(["2027-02-06", "2027-02-16"], cover: "Boston"), boston()] }

  told = """
    From UK, about api, with priority standard. Times are in Europe/London.

    When              What happened                      Waited on         For  Promise clock
    Fri 05 Feb 09:54  The customer opens it
    Fri 05 Feb 09:54  Dublin 1 picks it up
    Fri 05 Feb 10:56  Dublin 1 replies                   desk            1h 2m          1h 2m
    Fri 05 Feb 13:11  The customer answers               customer       2h 15m          1h 2m
    Fri 05 Feb 13:11  Dublin 1 picks it up
    Fri 05 Feb 14:34  Dublin 1 replies                   desk           1h 23m         2h 25m
    Fri 05 Feb 16:32  The customer answers               customer       1h 58m         2h 25m
    Fri 05 Feb 16:32  Dublin 1 picks it up
    Fri 05 Feb 17:00  Dublin 1 goes off shift
    Mon 08 Feb 09:00  Dublin 1 picks it up
    Mon 08 Feb 09:25  Dublin 1 replies, 1d 16h 53m late  desk       2d 16h 53m     2d 19h 18m
    Mon 08 Feb 12:16  The customer answers               customer       2h 51m     2d 19h 18m
    Mon 08 Feb 12:16  Dublin 1 picks it up
    Mon 08 Feb 12:25  Dublin 1 replies                   desk               9m     2d 19h 27m

    Resolved in 3d 2h 31m: 7h 4m with the customer, 2d 19h 27m with the desk and 0m with the engineers.
    Late replies: 1 of 4.

    """

  expect_output(described, "story desk.json 3 --policy one-owner --months 1 --seed 5", told)
}

test "an engineer's ticket goes to their cover, and not to other engineers" with scenarios {
  described = DeskFile {
    shifts: [
      dublin(),
      leeds(["2027-02-10..2027-02-19"], cover: "Seattle"),
      Shift { name: "Austin", zone: "America/Chicago", team: "engineers" },
      Shift { name: "Seattle", zone: "America/Los_Angeles", team: "engineers" },
    ],
    topics: [Topic { replies: 2, escalation: Escalation { percent: 100, effort: "4h" } }],
  }

  told = """
    From UK, about api, with priority standard. Times are in Europe/London.

    When              What happened                          Waited on     For  Promise clock
    Tue 09 Feb 11:25  The customer opens it
    Tue 09 Feb 11:25  Dublin 1 picks it up
    Tue 09 Feb 12:43  Dublin 1 escalates it                  desk       1h 18m         1h 18m
    Tue 09 Feb 12:43  Leeds 1 picks it up, rereads for 10m
    Tue 09 Feb 17:00  Leeds 1 goes off shift
    Tue 09 Feb 17:00  Seattle 1 takes over, rereads for 10m
    Tue 09 Feb 18:03  Seattle 1 reports back                 engineers  5h 20m         6h 38m
    Wed 10 Feb 09:00  Dublin 1 picks it up
    Wed 10 Feb 09:04  Dublin 1 replies, 17h 39m late         desk       15h 1m        21h 39m

    Resolved in 21h 39m: 0m with the customer, 16h 19m with the desk and 5h 20m with the engineers.
    Late replies: 1 of 1.

    """

  expect_output(described, "story desk.json 8 --policy one-owner --months 1 --seed 2", told)
}

test "two shifts may cover each other" with scenarios {
  described = DeskFile {
    shifts: [
      dublin(["2027-02-09"], cover: "Boston"),
      boston(["2027-02-10..2027-02-12"], cover: "Dublin"),
    ],
  }

  told = """
    From UK, about api, with priority standard. Times are in Europe/London.

    When              What happened                         Waited on      For  Promise clock
    Mon 08 Feb 10:42  The customer opens it
    Mon 08 Feb 10:42  Dublin 1 picks it up
    Mon 08 Feb 11:59  Dublin 1 replies                      desk        1h 17m         1h 17m
    Mon 08 Feb 15:56  The customer answers                  customer    3h 57m         1h 17m
    Mon 08 Feb 15:56  Dublin 1 picks it up
    Mon 08 Feb 16:52  Dublin 1 replies                      desk           56m         2h 13m
    Tue 09 Feb 09:59  The customer answers                  customer    17h 7m         2h 13m
    Tue 09 Feb 14:00  Boston 1 takes over, rereads for 14m
    Tue 09 Feb 16:41  Boston 1 replies                      desk        6h 42m         8h 55m
    Wed 10 Feb 10:05  The customer answers                  customer   17h 24m         8h 55m
    Wed 10 Feb 10:05  Dublin 1 takes over, rereads for 2m
    Wed 10 Feb 10:23  Dublin 1 replies                      desk           18m         9h 13m

    Resolved in 1d 23h 41m: 1d 14h 28m with the customer, 9h 13m with the desk and 0m with the engineers.
    Late replies: 0 of 4.

    """

  expect_output(described, "story desk.json 6 --policy one-owner --months 1 --seed 11", told)
}

test "a cover's handovers and rereading are listed as usual" with scenarios {
  described = DeskFile {
    shifts: [dublin(["2027-02-10..2027-02-16"], cover: "Boston"), denver(), boston()],
    regions: [Region { tickets_per_week: 1.5 }],
    topics: [Topic { replies: 4 }],
  }

  listed = """
    policy,ticket,region,skill,priority,opened,minutes,customer_minutes,desk_minutes,engineer_minutes,replies,late_replies,late_resolution,escalations,reopenings,handovers,rereading_minutes
    one-owner,1,UK,api,standard,2027-02-02T16:07+00:00,1412,1250,162,0,4,0,false,0,0,0,0
    one-owner,2,UK,api,standard,2027-02-09T09:59+00:00,1751,1387,364,0,4,0,false,0,0,1,16
    one-owner,3,UK,api,standard,2027-02-10T14:08+00:00,10106,8762,1344,0,8,0,false,0,0,0,0
    one-owner,4,UK,api,standard,2027-02-25T12:55+00:00,9,0,9,0,1,0,false,0,0,0,0
    local-owner,1,UK,api,standard,2027-02-02T16:07+00:00,1412,1250,162,0,4,0,false,0,0,0,0
    local-owner,2,UK,api,standard,2027-02-09T09:59+00:00,1751,1387,364,0,4,0,false,0,0,1,16
    local-owner,3,UK,api,standard,2027-02-10T14:08+00:00,10106,8762,1344,0,8,0,false,0,0,0,0
    local-owner,4,UK,api,standard,2027-02-25T12:55+00:00,9,0,9,0,1,0,false,0,0,0,0
    rescue,1,UK,api,standard,2027-02-02T16:07+00:00,1412,1250,162,0,4,0,false,0,0,0,0
    rescue,2,UK,api,standard,2027-02-09T09:59+00:00,1751,1387,364,0,4,0,false,0,0,1,16
    rescue,3,UK,api,standard,2027-02-10T14:08+00:00,10106,8762,1344,0,8,0,false,0,0,0,0
    rescue,4,UK,api,standard,2027-02-25T12:55+00:00,9,0,9,0,1,0,false,0,0,0,0
    follow-the-sun,1,UK,api,standard,2027-02-02T16:07+00:00,1412,1250,162,0,4,0,false,0,0,0,0
    follow-the-sun,2,UK,api,standard,2027-02-09T09:59+00:00,1751,1387,364,0,4,0,false,0,0,1,16
    follow-the-sun,3,UK,api,standard,2027-02-10T14:08+00:00,10077,8762,1315,0,8,0,false,0,0,1,24
    follow-the-sun,4,UK,api,standard,2027-02-25T12:55+00:00,9,0,9,0,1,0,false,0,0,0,0
    shared-queue,1,UK,api,standard,2027-02-02T16:07+00:00,1412,1250,162,0,4,0,false,0,0,0,0
    shared-queue,2,UK,api,standard,2027-02-09T09:59+00:00,1751,1387,364,0,4,0,false,0,0,1,16
    shared-queue,3,UK,api,standard,2027-02-10T14:08+00:00,10077,8762,1315,0,8,0,false,0,0,1,24
    shared-queue,4,UK,api,standard,2027-02-25T12:55+00:00,9,0,9,0,1,0,false,0,0,0,0

    """

  expect_output(described, "tickets desk.json --months 1 --seed 96", listed)
}

test "working time in days exits with 1" with scenarios {
  why = "must be in hours and minutes, since a day could mean 8 hours or 24"
  var slow_to_answer = file_of(example_json)
  for edit region in slow_to_answer.regions { region.answers_in = "1d" }
  expect_refusal(
    slow_to_answer,
    "compare desk.json",
    1,
    "desk.json: \"regions[0].answers_in\": {why}",
  )

  slow_to_reopen = DeskFile { ..file_of(example_json), reopens_after: "0d16h" }
  expect_refusal(slow_to_reopen, "tickets desk.json", 1, "desk.json: \"reopens_after\": {why}")
}

test "a business promise of a reply in over 9999h exits with 1" with scenarios {
  var described = file_of(business_json)
  described.priorities[1].next_reply = "9999h1m"
  why = `desk.json: the business "first_reply" and "next_reply" of priority "standard" `
    + "can't be over 9999h"
  expect_refusal(described, "compare desk.json", 1, why)
}

test "engineers with more work than hours are warned of, though under 95% busy" with scenarios {
  var described = file_of(business_json)
  described.topics[1].escalation = Escalation { percent: 20, effort: "11h" }

  reported = """
    10 runs of 92 days from 2027-11-01, with seed 1. Each policy got the same work.
    Tickets: 8,261. Replies: 41,507. Escalations: 1,032. Reopenings: 669.

                            one-owner  local-owner  rescue  follow-the-sun  shared-queue
    Days to resolution
      mean                       4.04         3.56    3.86            3.37          3.37
      median                     1.76         1.15    1.68            1.15          1.15
      9 in 10 within            11.37         9.32   10.57            8.64          8.63

    Mean against one-owner
      best run                      -        -0.58   -0.23           -0.77         -0.76
      worst run                     -        -0.35   -0.11           -0.52         -0.53

    Mean days waiting on
      the customer               1.28         0.96    1.31            1.21          1.21
      the desk                   1.33         1.18    1.12            0.72          0.73
      the engineers              1.43         1.42    1.43            1.44          1.43

    Missed promises
      in all runs               3,298        3,160   2,269           2,164         2,166
      of replies                 5.4%         5.3%    3.3%            3.3%          3.3%
      of resolutions            12.7%        11.5%   10.6%            9.5%          9.5%

    Tickets with any miss
      urgent                    48.2%        49.8%   34.0%           33.9%         34.2%
      standard                  15.5%        18.0%   13.2%           12.1%         12.2%

    Mean days by region
      Europe                     3.83         3.73    3.70            3.42          3.42
      Americas                   4.28         3.36    4.05            3.31          3.31

    Cost per ticket
      handovers                  0.00         0.00    0.17            0.99          2.48
      minutes rereading           2.3          2.3     4.8            16.3          33.0

    Time spent busy
      Dublin                    55.7%        48.3%   56.5%           63.5%         68.9%
      Boston                    32.5%        40.4%   33.9%           37.9%         47.2%
      Leeds                     93.4%        94.0%   93.5%           94.1%         94.1%

    Backlog per run
      open at the end            41.4         33.2    40.5            32.7          32.5

    one-owner       whoever takes a ticket keeps it
    local-owner     one owner, from a shift that shares the customer's hours
    rescue          handed on if its owner won't be back in time for the promise
    follow-the-sun  handed on whenever its owner is off shift
    shared-queue    never waits for its owner if someone else is free

    Too much work for the engineers: 1,136 hours a run, with 1,008 to do it in.
    A queue that never empties keeps growing, so more months may show longer waits.

    """

  expect_output(described, "compare desk.json", reported)
}

test "a topic with more work than its people's hours is warned of" with scenarios {
  // The desk has seven people, but only the one in Boston knows the api.
  var described = file_of(business_json)
  described.shifts[0].people = 6
  described.shifts[0].skills = ["billing"]
  described.shifts[1].people = 1

  // The warning doesn't depend on these. They show that the longest business promise is accepted,
  // and so is a day of working time that's written in hours.
  described.priorities[1].first_reply = "9999h"
  described.priorities[1].next_reply = "9999h"
  described.reopens_after = "24h"

  reported = """
    2 runs of 30 days from 2027-11-01, with seed 1. Each policy got the same work.
    Tickets: 572. Replies: 2,936. Escalations: 94. Reopenings: 54.

                            one-owner  local-owner  rescue  follow-the-sun  shared-queue
    Days to resolution
      mean                      17.27        23.39   17.43           17.41         17.40
      median                     5.33        20.57    5.43            5.43          5.31
      9 in 10 within            48.12        55.10   48.12           48.12         48.17

    Mean against one-owner
      best run                      -        +5.95   +0.07           +0.04         +0.03
      worst run                     -        +6.31   +0.25           +0.25         +0.24

    Mean days waiting on
      the customer               2.14         2.11    2.12            2.13          2.14
      the desk                  14.95        21.10   15.14           15.11         15.09
      the engineers              0.18         0.18    0.17            0.17          0.18

    Missed promises
      in all runs                 350          427     325             327           327
      of replies                 2.5%         2.2%    1.8%            1.8%          1.8%
      of resolutions            48.4%        63.1%   47.6%           47.9%         47.9%

    Tickets with any miss
      urgent                    62.3%        62.3%   54.5%           54.5%         54.5%
      standard                  53.1%        70.1%   52.7%           53.1%         53.1%

    Mean days by region
      Europe                    15.99        18.53   16.26           16.20         16.20
      Americas                  18.81        29.27   18.84           18.88         18.85

    Cost per ticket
      handovers                  0.00         0.00    0.04            0.07          0.10
      minutes rereading           2.9          2.9     3.4             3.7           4.1

    Time spent busy
      Dublin                     6.3%         3.5%    6.4%            6.5%          6.6%
      Boston                    97.5%        97.6%   97.5%           97.6%         97.6%
      Leeds                     24.2%        19.4%   24.1%           24.1%         24.0%

    Backlog per run
      open at the end           128.0        162.5   129.0           129.0         129.0

    one-owner       whoever takes a ticket keeps it
    local-owner     one owner, from a shift that shares the customer's hours
    rescue          handed on if its owner won't be back in time for the promise
    follow-the-sun  handed on whenever its owner is off shift
    shared-queue    never waits for its owner if someone else is free

    Boston is over 95% busy under one-owner, local-owner, rescue, follow-the-sun, shared-queue.
    Too much api work for the desk: 406 hours a run, with 170 to do it in.
    A queue that never empties keeps growing, so more months may show longer waits.

    """

  expect_output(described, "compare desk.json --months 1 --runs 2", reported)
}

test "a ticket that waits for a region's endless holidays exits with 1, and says whose"
    with scenarios {
  var described = file_of(business_json)
  described.regions[0].holidays = ["2027-12-24..9999-12-31"]
  why =
    `one-owner can't finish: a ticket is waiting for region "Europe", whose "holidays" never end`
  expect_refusal(described, each("compare desk.json", "tickets desk.json"), 1, why)
}

test "a ticket that waits for a shift's endless holidays exits with 1, and says whose"
    with scenarios {
  // The cover lets one-owner finish, but local-owner keeps Europe's new tickets for Dublin.
  var described = file_of(business_json)
  described.shifts[0].holidays = ["2027-12-24..9999-12-31"]
  described.shifts[0].cover = "Boston"
  why =
    `local-owner can't finish: a ticket is waiting for shift "Dublin", whose "holidays" never end`
  expect_refusal(described, each("compare desk.json", "tickets desk.json"), 1, why)
}
