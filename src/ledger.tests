const promise = Promise { first_reply: 60, next_reply: 120, resolution: 300 }

fn after(moves: [(Move, Minute)]) -> Ledger {
  var ledger = Ledger(promise, 0)
  for (move, now) in moves { ledger.record(move, now) }
  ledger
}

test "each party is charged for its own turns" {
  ledger = after([(:escalate, 10), (:investigate, 40), (:reply, 45), (:reopen, 545), (:reply, 550)])
  expect (ledger.with_customer, ledger.with_desk, ledger.with_engineers) == (500, 20, 30)
  expect ledger.life().minutes() == 550
}

test "a reply on the promised minute is on time" {
  expect after([(:reply, 60)]).late_replies == 0
  expect after([(:reply, 61)]).late_replies == 1
}

test "the clock stops while the customer owes a reply" {
  ledger = after([(:reply, 30), (:answer, 10_000)])
  expect ledger.promise_clock == 30 and ledger.reply_due() == 10_120
  expect not ledger.is_resolution_late()
}

test "the clock runs on through an escalation" {
  expect after([(:escalate, 25), (:investigate, 50)]).reply_due() == 60
  expect after([(:escalate, 25), (:investigate, 50), (:reply, 75)]).late_replies == 1
}

test "a reopened ticket's clock goes on from where it stopped" {
  expect not after([(:reply, 200), (:reopen, 1000), (:reply, 1100)]).is_resolution_late()
  expect after([(:reply, 200), (:reopen, 1000), (:reply, 1101)]).is_resolution_late()
}
