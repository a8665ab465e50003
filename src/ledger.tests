import ./fixtures { schedule, utc }

const promise = Promise { first_reply: 60, next_reply: 120, resolution: 300 }

fn office() -> BusinessHours { BusinessHours(schedule("UTC", "mon-fri", "09:00-17:00"), 0) }

fn after(moves: [(Move, Minute)], clock: ClockKind = :always, opened: Minute = 0) -> Ledger {
  var hours = office()
  var ledger = Ledger(Promise { ..promise, clock }, hours.schedule, opened)
  for (move, now) in moves { ledger.record(move, now, edit hours) }
  ledger
}

// A business ticket that opens an hour before closing on Friday, the 5th of February.
fn from_friday(moves: [(Move, Text)]) -> Ledger {
  after(moves.map(((move, at)) => (move, utc("2027-02-{at}"))), :business, utc("2027-02-05 16:00"))
}

fn Ledger.due(self) -> Minute {
  var hours = office()
  @reply_due(edit hours)
}

test "each party is charged for its own turns" {
  ledger = after([(:escalate, 10), (:investigate, 40), (:reply, 45), (:reopen, 545), (:reply, 550)])
  expect (ledger.with_customer, ledger.with_desk, ledger.with_engineers) == (500, 20, 30)
  expect ledger.life().minutes() == 550
}

test "a reply on the promised minute is on time" {
  expect after([(:reply, 60)]).late_replies == 0
  expect after([(:reply, 61)]).late_replies == 1
}

test "the clock stops while the customer owes a reply" {
  ledger = after([(:reply, 30), (:answer, 10_000)])
  expect ledger.promise_clock == 30 and ledger.due() == 10_120
  expect not ledger.is_resolution_late()
}

test "the clock runs on through an escalation" {
  expect after([(:escalate, 25), (:investigate, 50)]).due() == 60
  expect after([(:escalate, 25), (:investigate, 50), (:reply, 75)]).late_replies == 1
}

test "a reopened ticket's clock goes on from where it stopped" {
  expect not after([(:reply, 200), (:reopen, 1000), (:reply, 1100)]).is_resolution_late()
  expect after([(:reply, 200), (:reopen, 1000), (:reply, 1101)]).is_resolution_late()
}

test "a business promise that's used up at closing is kept until the next opening" {
  expect from_friday([]).due() == utc("2027-02-08 09:00")
  expect from_friday([(:reply, each("05 17:00", "05 23:00", "08 09:00"))]).late_replies == 0
  expect from_friday([(:reply, "08 09:01")]).late_replies == 1
}

test "an escalation doesn't move a business reply's due time, even once that has passed" {
  expect from_friday([(:escalate, each("05 16:30", "06 12:00", "08 09:00", "09 20:00"))]).due()
    == utc("2027-02-08 09:00")
}

test "all of a business ticket's promises count business minutes, but its waits are real" {
  (resolved, clock, late_replies, is_late) =
    each(("10 10:00", 180, 0, false), ("10 12:00", 300, 1, false), ("10 12:01", 301, 1, true))
  ledger = from_friday([
    (:reply, "05 18:00"),
    (:answer, "09 16:00"),
    (:escalate, "09 16:30"),
    (:investigate, "10 09:30"),
    (:reply, resolved),
  ])

  expect ledger.promise_clock == clock and ledger.late_replies == late_replies
  expect ledger.is_resolution_late() == is_late
  expect (ledger.with_customer, ledger.with_engineers) == (94 * 60, 17 * 60)
}
