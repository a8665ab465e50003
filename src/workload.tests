import ./fixtures { between, days_off, example_desk, small_desk }

fn fortnight() -> Span { between("2027-02-01 00:00", "2027-02-15 00:00") }

fn efforts(scripts: [Script], move: Move) -> List<Int> {
  scripts.flat_map(
    script => script.steps.filter(step => step.move == move).map(step => step.effort)
  )
}

fn is_near(total: Int, count: Int, mean: F64) -> Bool {
  (F64(total) / F64(count) / mean - 1.0).abs() < 0.05
}

test "a seed and a run choose the tickets" {
  tickets = draw(example_desk(), fortnight(), 1, 1)
  expect tickets == draw(example_desk(), fortnight(), 1, 1)
  expect tickets != draw(example_desk(), fortnight(), 2, 1)
  expect tickets != draw(example_desk(), fortnight(), 1, 2)
  expect draw(example_desk(), fortnight(), 2, 1) != draw(example_desk(), fortnight(), 1, 2)
}

test "hiring, or growth in one region, leaves the other tickets as they were" {
  var grown = example_desk()
  grown.shifts[0].people += 3
  grown.regions[0].tickets_per_week = 50.0
  expect draw(grown, fortnight(), 1, 1).filter(script => script.region != 0)
    == draw(example_desk(), fortnight(), 1, 1).filter(script => script.region != 0)
}

test "a region's holidays leave out the tickets of those days, and change no others" (seed: Int) {
  var resting = example_desk()
  resting.regions[1].schedule.value.holidays = days_off(["2027-02-03..2027-02-08"])
  off = between("2027-02-03 00:00", "2027-02-09 00:00")
  kept = draw(example_desk(), fortnight(), seed, 1)
    .filter(script => script.region != 1 or not (off.start <= script.opened < off.end))
  expect draw(resting, fortnight(), seed, 1) == kept
}

test "a region whose holidays never end opens no tickets" {
  var closed = small_desk()
  closed.regions[0].schedule.value.holidays = days_off(["2027-01-01..9999-12-31"])
  expect draw(closed, fortnight(), 1, 1).is_empty()
}

table may_follow(earlier: Move, later: Move) -> Bool {
  :answer or :reopen | :reply or :escalate => true
  :escalate          | :investigate        => true
  :investigate       | :reply              => true
  :reply             | :answer or :reopen  => true
  _                  | _                   => false
}

test "tickets open in the customer's hours, take turns and end with a reply" (seed: Int) {
  example = example_desk()
  scripts = draw(example, fortnight(), seed, 1)
  expect scripts.map(script => script.opened).is_sorted()
  for script in scripts {
    hours = example.regions[script.region].schedule.value
    expect hours.next_span(script.opened).start == script.opened
    expect fortnight().start <= script.opened < fortnight().end

    var previous = Move.answer
    for step in script.steps {
      expect may_follow(previous, step.move)
      previous = step.move
    }

    expect previous == :reply
  }
}

// From the opening or a reopening to the next resolution.
fn rounds_of(script: Script) -> List<List<Move>> {
  var rounds: List<List<Move>> = [[]]
  for step in script.steps {
    if step.move == :reopen { rounds.push([]) } else { rounds[rounds.size - 1].push(step.move) }
  }

  rounds
}

test "the desk tries a reply before it escalates, unless one reply is all that's needed" {
  var example = example_desk()
  for edit topic in example.topics {
    if edit topic.escalation is some(escalation) { escalation.percent = 100.0 }
  }

  // How many replies came before the escalation, and how many the round had.
  var seen = Set<(Int, Int)>()
  for round in draw(example, fortnight(), each(1..=5), 1).flat_map(rounds_of) {
    expect round.count(move => move == :escalate) == 1
    escalation = round.find(:escalate) else panic("it was just counted")
    tried = round[..escalation].count(move => move == :reply)
    replies = round.count(move => move == :reply)
    expect tried > 0 or replies == 1
    seen.add((tried, replies))
  }

  for pair in [(0, 1), (1, 2), (1, 3), (2, 3)] { expect seen.has(pair) }
}

test "a reopened ticket needs half as many replies, and at least one" {
  (replies, after_reopening) = each((8.0, 4.0), (1.5, 1.0))
  var busy = small_desk()
  busy.regions[0].tickets_per_week = 2500.0
  busy.topics[0].replies = replies
  busy.topics[0].reopen_percent = 50.0
  later = draw(busy, fortnight(), 1, 1).flat_map(script => copy rounds_of(script)[1..])
  total = later.sum(round => round.count(move => move == :reply))
  expect is_near(total, later.size, after_reopening)
}

test "a topic that's never escalated or reopened, and takes one reply, has just that reply" {
  var simple = small_desk()
  simple.topics[0].replies = 1.0
  simple.topics[0].reply_effort.minutes = 1
  scripts = draw(simple, fortnight(), 1, 1)
  expect not scripts.is_empty()
  for script in scripts { expect script.steps == [Step { move: :reply, effort: 1 }] }
}

test "two regions that are alike get tickets of their own" {
  var twins = small_desk()
  twins.regions.push(twins.regions[0])
  scripts = draw(twins, fortnight(), 1, 1)
  expect scripts.filter(script => script.region == 0).map(script => script.opened)
    != scripts.filter(script => script.region == 1).map(script => script.opened)
}

test "efforts follow a gamma distribution of shape 2" {
  var rng = random.new(1)
  drawn = List.filled_by(50_000, _ => around(edit rng, 1000.0))
  for limit in [250, 500, 1000, 2000] {
    scaled = F64(limit) / 500.0
    share_above = (1.0 + scaled) * (-scaled).exp()
    expect is_near(drawn.count(effort => effort > limit), drawn.size, share_above)
  }
}

test "arrivals are random, so a day's count has a variance that equals its mean" {
  var rng = random.new(1)
  asia = copy example_desk().regions[0]  // It has 4 tickets on an average weekday.
  monday = between("2027-02-01 00:00", "2027-02-02 00:00")
  counts = List.filled_by(20_000, _ => draw_arrivals(edit rng, asia, monday).size)
  expect is_near(counts.sum(), counts.size, 4.0)
  expect is_near(counts.sum(count => (count - 4) * (count - 4)), counts.size, 4.0)
}

test "many tickets have the averages that the manager gave" {
  var example = example_desk()
  example.regions[0].tickets_per_week = 25_000.0
  scripts = draw(example, fortnight(), 1, 1)
  expect is_near(scripts.count(script => script.region == 0), 2, 25_000.0)
  expect is_near(scripts.count(script => script.priority == 0), scripts.size, 0.15)

  api = scripts.filter(script => script.topic == 1)
  expect is_near(api.size, scripts.size, 0.5)

  reopenings = efforts(api, :reopen).size
  rounds = api.size + reopenings
  expect is_near(reopenings, rounds, 0.1)
  expect is_near(efforts(api, :escalate).size, rounds, 0.2)
  expect is_near(efforts(api, :reply).size - 3 * reopenings, api.size, 6.0)
  for (move, mean) in [
    (Move.reply, 22.0),
    (:escalate, 22.0),
    (:investigate, 180.0),
    (:answer, 90.0),
    (:reopen, 960.0),
  ] {
    expect is_near(efforts(api, move).sum(), efforts(api, move).size, mean)
  }
}

test "customers take as long to answer as their own region does" {
  var example = example_desk()
  example.regions[1].tickets_per_week = 1000.0
  example.regions[1].answers_in.minutes = 300
  answers = efforts(draw(example, fortnight(), 1, 1).filter(script => script.region == 1), :answer)
  expect is_near(answers.sum(), answers.size, 300.0)
}
