import ./fixtures { example_desk, script }
import ./ledger { Move }

// Sydney, which lacks the database skill, has 100 minutes. Each of the other four shifts has 10.
fn overloads_of(team: Team, billing: Int, database: Int) -> List<Overload> {
  var demand = Demand(example_desk())
  for (topic, effort) in [(0, billing), (2, database)] {
    steps: List<(Move, Int)> = [
      (:escalate, 1),
      (:investigate, effort),
      (:answer, 5000),
      (:reply, effort - 1),
    ]
    demand.add(Script { ..script("2027-02-01 09:00", steps), topic })
  }

  demand.overloads(example_desk(), team, [100, 10, 10, 10, 10])
}

test "work that just fills the hours isn't too much, but a minute more is" {
  expect overloads_of(:desk, 100, 20).is_empty() and overloads_of(:engineers, 10, 10).is_empty()
  expect overloads_of(:desk, 101, 20) == [Overload { skill: none, work: 121, staffed: 120 }]
  expect overloads_of(:desk, 99, 21) == [Overload { skill: "database", work: 21, staffed: 20 }]
  expect overloads_of(:engineers, 11, 9) == [Overload { skill: "billing", work: 11, staffed: 10 }]
}

test "a team with too much work has no lines for its topics" {
  expect overloads_of(:engineers, 30, 30) == [Overload { skill: none, work: 60, staffed: 20 }]
}
