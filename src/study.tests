import ./fixtures { between, example_desk, february, script, small_desk, two_replies }
import ./lengths { Length }

test "a run's tickets are added up" {
  study = Study(small_desk(), 1, 1)
  last_minute = script("2027-02-28 15:50", [(:reply, 30)])
  var summary = Summary(study.desk, :follow_the_sun)
  tickets = simulation.play(study.desk, summary.policy, study.period, [two_replies(), last_minute])
  summary.add_run(study, tickets)
  expected = Tally {
    lives: [115, 520],
    with_customer: 60,
    with_desk: 575,
    replies: 3,
    late_replies: 1,
    promised_resolutions: 2,
    let_down: 1,
    handovers: 2,
    rereading: 25,
  }

  expect summary.all == expected and summary.by_run == [expected]
  expect summary.worked_by_shift == [20, 35 + 10, 0]
  expect summary.open_at_end == 1
}

test "a ticket is let down once, by a late reply, a late resolution or both" {
  // The first reply is promised in an hour.
  (effort, resolution, late_replies, late_resolutions, let_down) =
    each((30, 30, 0, 0, 0), (30, 29, 0, 1, 1), (90, 90, 1, 0, 1), (90, 89, 1, 1, 1))
  var strict = small_desk()
  strict.priorities[0].resolution = Length { minutes: resolution }
  scripts = [script("2027-02-01 09:00", [(:reply, effort)])]
  var tally = Tally {}
  tally.add(simulation.play(strict, :one_owner, february(), scripts)[0])
  expect (tally.late_replies, tally.late_resolutions, tally.let_down)
    == (late_replies, late_resolutions, let_down)
}

test "a ticket that's resolved just as the months end isn't in the backlog" {
  (effort, backlog) = each((30, 0), (31, 1))
  study = Study {
    desk: small_desk(),
    period: between("2027-02-01 00:00", "2027-02-01 09:30"),
    seed: 1,
  }

  scripts = [script("2027-02-01 09:00", [(:reply, effort)])]
  var summary = Summary(study.desk, :one_owner)
  summary.add_run(study, simulation.play(study.desk, :one_owner, study.period, scripts))
  expect summary.open_at_end == backlog
}

test "every policy resolves the same tickets, even on a desk that can't keep up" {
  var swamped = example_desk()
  swamped.regions[0].tickets_per_week = each(20.0, 400.0)
  study = Study(swamped, 1, 7)
  scripts = workload.draw(swamped, study.period, 7, 2)
  tickets = study.play(each(Policy.all), 2)
  expect tickets.map(ticket => ticket.script) == scripts
  for ticket in tickets {
    expect ticket.ledger.turns.map(turn => turn.move) == ticket.script.steps.map(step => step.move)
  }
}

test "as the clocks change, people work only on shift, with the skill, on one ticket at a time" {
  study = Study(example_desk(), 3, 1)
  shifts = study.desk.shifts.flat_map(shift => List.filled(shift.people, shift))
  var diaries = shifts.map(_ => List<Span>())
  for ticket in study.play(each(Policy.all), 1) {
    for sitting in ticket.sittings {
      shift = shifts[sitting.person]
      expect shift.schedule.value.minutes_in(sitting.span) == sitting.span.minutes()
      expect shift.skills.has(study.desk.topics[ticket.script.topic].skill)
      diaries[sitting.person].push(sitting.span)
    }
  }

  for edit diary in diaries {
    diary.sort_by(span => span.start)
    for at in 1..diary.size { expect diary[at - 1].end <= diary[at].start }
  }
}
