import ./fixtures { between, example_desk }

fn fortnight() -> Span { between("2027-02-01 00:00", "2027-02-15 00:00") }

fn efforts(scripts: [Script], move: Move) -> List<Int> {
  scripts.flat_map(
    script => script.steps.filter(step => step.move == move).map(step => step.effort)
  )
}

fn is_near(total: Int, count: Int, mean: F64) -> Bool {
  (F64(total) / F64(count) / mean - 1.0).abs() < 0.05
}

test "a seed and a run choose the tickets" {
  tickets = draw(example_desk(), fortnight(), 1, 1)
  expect tickets == draw(example_desk(), fortnight(), 1, 1)
  expect tickets != draw(example_desk(), fortnight(), 2, 1)
  expect tickets != draw(example_desk(), fortnight(), 1, 2)
}

test "hiring, or growth in one region, leaves the other tickets as they were" {
  var grown = example_desk()
  grown.shifts[0].people += 3
  grown.regions[0].tickets_per_week = 50.0
  expect draw(grown, fortnight(), 1, 1).filter(script => script.region != 0)
    == draw(example_desk(), fortnight(), 1, 1).filter(script => script.region != 0)
}

table may_follow(earlier: Move, later: Move) -> Bool {
  :answer or :reopen | :reply or :escalate => true
  :escalate          | :investigate        => true
  :investigate       | :reply              => true
  :reply             | :answer or :reopen  => true
  _                  | _                   => false
}

test "tickets open in the customer's hours, take turns and end with a reply" (seed: Int) {
  example = example_desk()
  scripts = draw(example, fortnight(), seed, 1)
  expect scripts.map(script => script.opened).is_sorted()
  for script in scripts {
    hours = example.regions[script.region].schedule.value
    expect hours.next_span(script.opened).start == script.opened
    expect fortnight().start <= script.opened < fortnight().end

    var previous = Move.answer
    for step in script.steps {
      expect may_follow(previous, step.move)
      previous = step.move
    }

    expect previous == :reply
  }
}

test "many tickets have the averages that the manager gave" {
  var example = example_desk()
  example.regions[0].tickets_per_week = 25_000.0
  scripts = draw(example, fortnight(), 1, 1)
  expect is_near(scripts.count(script => script.region == 0), 2, 25_000.0)
  expect is_near(scripts.count(script => script.priority == 0), scripts.size, 0.15)

  api = scripts.filter(script => script.topic == 1)
  expect is_near(api.size, scripts.size, 0.5)

  reopenings = efforts(api, :reopen).size
  rounds = api.size + reopenings
  expect is_near(reopenings, rounds, 0.1)
  expect is_near(efforts(api, :escalate).size, rounds, 0.2)
  expect is_near(efforts(api, :reply).size - 3 * reopenings, api.size, 6.0)
  for (move, mean) in [
    (Move.reply, 22.0),
    (:investigate, 180.0),
    (:answer, 90.0),
    (:reopen, 960.0),
  ] {
    expect is_near(efforts(api, move).sum(), efforts(api, move).size, mean)
  }
}
