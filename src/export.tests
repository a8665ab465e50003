import ./fixtures { example_desk, script }
import ./simulation
import ./workload { Script }

test "each column has its own figure, for a ticket that was worked out by hand" {
  study = Study(example_desk(), 1, 1)

  // Denver replies at 23:20 UTC and goes home. New York answers from 14:00, when Dublin takes over
  // and escalates at 14:41. Seattle starts at 17:00, and Denver takes over again at 18:11.
  conversation = script("2027-02-01 22:50", [
    (:reply, 30),
    (:answer, 20),
    (:escalate, 10),
    (:investigate, 60),
    (:reply, 15),
    (:reopen, 7),
    (:reply, 5),
    (:reopen, 3),
    (:reply, 5),
  ])

  scripts = [Script { ..conversation, region: 2, topic: 2, priority: 1 }]
  ticket = simulation.play(study.desk, :follow_the_sun, study.period, scripts)[0]
  expect row_for(study.desk, :follow_the_sun, 9, ticket) == Row {
    policy: "follow-the-sun",
    ticket: 9,
    region: "Americas",
    skill: "database",
    priority: "normal",
    opened: "2027-02-01T17:50-05:00",
    minutes: 19 * 60 + 56,
    customer_minutes: 15 * 60 + 7 + 3,
    desk_minutes: 30 + 21 + 15 + 5 + 5,
    engineer_minutes: 3 * 60 + 30,
    replies: 4,
    late_replies: 0,
    late_resolution: false,
    escalations: 1,
    reopenings: 2,
    handovers: 2,
    rereading_minutes: 11 + 11,
  }
}

test "every policy lists the tickets that were drawn, under the same numbers" {
  study = Study(example_desk(), 1, 5)
  var expected = List<Text>()
  for policy in Policy.all {
    for index, drawn in workload.draw(study.desk, study.period, 5, 2) {
      region = study.desk.regions[drawn.region].name
      skill = study.desk.topics[drawn.topic].skill
      priority = study.desk.priorities[drawn.priority].name
      expected.push("{policy},{index + 1},{region},{skill},{priority}")
    }
  }

  listed = render(study, 2).lines().map(line => line.split(',').list()[..5].join(","))
  expect listed[0] == "policy,ticket,region,skill,priority"
  expect listed[1..] == expected
}
