import random
import ./desk { Desk, Escalation, Name, Team }
import ./fixtures { days_off, example_desk, small_desk }
import ./ledger { Move }
import ./lengths { WorkingTime }
import ./policy { Policy }
import ./workload

// The cells of the row with this label, one for each policy.
fn cells(report: Str, label: Str) -> List<Text> {
  line =
    report.lines().first_where(line => line.starts_with("  {label}  ")) else panic("no such row")
  line.trim().trim_prefix(label).words().map(word => "{word}")
}

fn divided(total: Int, count: Int, places: u8 = 2) -> Text {
  (F64(total) / F64(count)).to_fixed(places)
}

test "the figures are those of the tickets that were played" {
  study = Study(example_desk(), 1, 5)
  report = render(study, study.compare(2))
  for column, policy in Policy.all {
    tickets = study.play(policy, 1) + study.play(policy, 2)
    ledgers = tickets.map(ticket => ticket.ledger)
    lives = ledgers.map(ledger => ledger.last_move - ledger.opened).sorted()
    asia = tickets.filter(ticket => ticket.script.region == 0)
    low = tickets.filter(ticket => ticket.script.priority == 2)
    late_replies = ledgers.sum(ledger => ledger.late_replies)
    late_resolutions = ledgers.count(ledger => ledger.is_resolution_late())
    days = tickets.size * 1440
    expected: List<(Text, Text)> = [
      ("mean", divided(lives.sum(), days)),
      ("median", divided(lives[(lives.size - 1) / 2] + lives[lives.size / 2], 2 * 1440)),
      ("the customer", divided(ledgers.sum(ledger => ledger.with_customer), days)),
      ("the desk", divided(ledgers.sum(ledger => ledger.with_desk), days)),
      ("the engineers", divided(ledgers.sum(ledger => ledger.with_engineers), days)),
      ("in all runs", (late_replies + late_resolutions).with_commas()),
      ("of replies", divided(100 * late_replies, ledgers.sum(ledger => ledger.replies), 1) + "%"),
      ("of resolutions", divided(100 * late_resolutions, tickets.size - low.size, 1) + "%"),
      ("low", divided(100 * low.count(one => one.ledger.late_replies > 0), low.size, 1) + "%"),
      ("Asia", divided(asia.sum(ticket => ticket.ledger.life().minutes()), asia.size * 1440)),
      ("handovers", divided(tickets.sum(ticket => ticket.handovers), tickets.size)),
    ]

    for (label, cell) in expected { expect cells(report, label)[column] == cell }
  }
}

test "each priority, region and shift has the figure of its own tickets" {
  study = Study(example_desk(), 1, 5)
  report = render(study, study.compare(2))
  shift_names = study.desk.shifts.flat_map(shift => List.filled(shift.people, shift.name))
  for column, policy in Policy.all {
    tickets = study.play(policy, 1) + study.play(policy, 2)
    for index, priority in study.desk.priorities {
      ledgers = tickets.filter(one => one.script.priority == index).map(one => one.ledger)
      missed = ledgers.count(ledger => ledger.late_replies > 0 or ledger.is_resolution_late())
      expect cells(report, priority.name)[column] == divided(100 * missed, ledgers.size, 1) + "%"
    }

    for index, region in study.desk.regions {
      lives =
        tickets.filter(one => one.script.region == index).map(one => one.ledger.life().minutes())
      expect cells(report, region.name)[column] == divided(lives.sum(), lives.size * 1440)
    }

    sittings = tickets.flat_map(ticket => ticket.sittings)
    for shift in study.desk.shifts {
      worked = sittings
        .filter(sitting => shift_names[sitting.person] == shift.name)
        .sum(sitting => max(min(sitting.span.end, study.period.end) - sitting.span.start, 0))

      // Two Februaries are eight weeks, with no change of the clocks.
      staffed = 8 * shift.people * shift.schedule.value.usual_weekly_minutes()
      expect cells(report, shift.name)[column] == divided(100 * worked, staffed, 1) + "%"
    }
  }
}

test "the introduction counts the work that was drawn" {
  study = Study(example_desk(), 1, 5)
  scripts = [1, 2].flat_map(run => workload.draw(study.desk, study.period, 5, run))
  moves = scripts.flat_map(script => script.steps.map(step => step.move))
  counts = [Move.reply, :escalate, :reopen].map(move => moves.count(one => one == move))
  expect render(study, study.compare(2)).lines()[1]
    == "Tickets: {scripts.size}. Replies: {counts[0].with_commas()}. "
      + "Escalations: {counts[1]}. Reopenings: {counts[2]}."
}

test "following the sun wins when rereading is free, and loses when it's slow" {
  var described = example_desk()
  (minutes, sign) = each((0, "-"), (120, "+"))
  described.rereading.base.minutes = minutes
  described.rereading.per_reply.minutes = 0
  study = Study(described, 2, 1)
  report = render(study, study.compare(2))
  for label in ["best run", "worst run"] {
    expect cells(report, label)[Int(Policy.follow_the_sun)].starts_with(sign)
  }
}

test "with no tickets there are no averages" {
  var quiet = small_desk()
  quiet.regions[0].tickets_per_week = 0.000_001
  study = Study(quiet, 1, 1)
  report = render(study, study.compare(1))
  for label in ["mean", "median", "best run", "the desk", "of replies", "Europe", "handovers"] {
    expect cells(report, label) == ["-", "-", "-", "-", "-"]
  }

  expect not report.contains("busy under")
}

test "a shift that can't keep up is pointed out" {
  var swamped = small_desk()
  swamped.regions[0].tickets_per_week = 500.0
  study = Study(swamped, 1, 1)
  report = render(study, study.compare(2))
  expect cells(report, "West")[0] == "100.0%" and cells(report, "Lab")[0] == "0.0%"
  expect report.contains("West is over 95% busy under one-owner,") and not report.contains("Lab is")
}

test "time spent busy goes by the hours that holidays leave, and has no figure if there are none" {
  var swamped = small_desk()
  swamped.regions[0].tickets_per_week = 500.0
  swamped.shifts[0].schedule.value.holidays = days_off(["2027-02-01..2027-02-28"])
  swamped.shifts[1].schedule.value.holidays = days_off(["2027-02-01..2027-02-14"])
  study = Study(swamped, 1, 1)
  report = render(study, study.compare(1))
  expect cells(report, "East") == ["-", "-", "-", "-", "-"] and not report.contains("East is")
  expect cells(report, "West")[0] == "100.0%"
}

test is_too_busy {
  950, 1000 => false
  951, 1000 => true
  0, 0      => false
}

test "the report ends with what each policy means" {
  study = Study(small_desk(), 1, 1)
  report = render(study, study.compare(1))
  for at, line in report.lines().last_items(Policy.all.size) {
    expect line.starts_with("{Policy.all[at]}  ") and line.ends_with("  {Policy.all[at].meaning}")
  }
}

// The teams and topics have about as much work as hours, so some have too much and some don't.
fn draw_stretched_desk(seed: Int) -> Desk {
  var rng = random.new(seed), drawn = example_desk()
  for edit shift in drawn.shifts {
    shift.people = rng.between(1, 2)
    last_day_off = rng.between(1, 28).zero_pad(2)
    if rng.chance(0.4) {
      shift.schedule.value.holidays = days_off(["2027-01-20..2027-02-{last_day_off}"])
    }
  }

  drawn.shifts[0].people = rng.between(1, 6)
  for edit region in drawn.regions { region.tickets_per_week = F64(rng.between(5, 30)) }
  for edit topic in drawn.topics {
    topic.share = rng.between(1, 5)
    topic.escalation = Escalation {
      percent: 30.0,
      effort: WorkingTime { minutes: rng.between(1, 900) },
    }
  }

  drawn
}

// The line that's due if this team has too much work, in one skill or else in all of them.
fn expected_warning(study: Study, runs: Int, team: Team, skill: Name?) -> Text? {
  var work = 0, hours = 0
  for run in 1..=runs {
    for script in workload.draw(study.desk, study.period, study.seed, run) {
      if skill is some(name) and study.desk.topics[script.topic].skill != name { continue }
      for step in script.steps {
        if step.move.party.name == team.name { work += step.effort }
      }
    }

    for shift in study.desk.shifts {
      if skill is some(name) and not shift.skills.has(name) { continue }
      if shift.team == team {
        hours += shift.people * shift.schedule.value.minutes_in(study.period)
      }
    }
  }

  if work <= hours { return none }

  means =
    [work, hours].map(total => (F64(total) / F64(60 * runs)).round().to_fixed(0).with_commas())
  what = if skill is some(name) { "{name} work" } else { "work" }
  "Too much {what} for the {team.name}: {means[0]} hours a run, with {means[1]} to do it in."
}

test "just the teams and topics with more work than hours are warned of, in order" {
  set_time_limit(120s)
  seed = each(0..40)
  runs = 1 + seed % 3
  study = Study(draw_stretched_desk(seed), 1, seed)
  lines = render(study, study.compare(runs)).lines().map(line => "{line}")

  var expected = lines.filter(line => line.contains("% busy under"))
  for team in [Team.desk, :engineers] {
    if expected_warning(study, runs, team, none) is some(line) {
      expected.push(line)
    } else {
      expected.append(
        study.desk.topics.filter_map(topic => expected_warning(study, runs, team, topic.skill))
      )
    }
  }

  if not expected.is_empty() {
    expected.push("A queue that never empties keeps growing, so more months may show longer waits.")
  }

  legend_end = lines.find_where(line => line.starts_with("shared-queue")) else panic("no legend")
  expect lines[legend_end + 1..].filter(line => not line.is_empty()) == expected
}

test hours_a_run {
  29, 1       => "0"
  30, 1       => "1"
  299, 2      => "2"
  300, 2      => "3"
  681_600, 10 => "1,136"
}
