// Accounts for one ticket's time: whose each minute was, and what the promise clock shows.
import ./calendar { Minute, Span }

pub type Party = customer | desk | engineers

// The moves of a conversation, and who makes each.
pub table Move | party: Party {
  reply        | :desk
  escalate     | :desk
  investigate  | :engineers
  answer       | :customer
  reopen       | :customer
}

// The whole wait for a move, which is made as the span ends.
pub data Turn { move: Move, span: Span }

// The most minutes that the promise clock may run before each reply, and over a ticket's life.
pub data Promise { first_reply: Int, next_reply: Int, resolution: Int? = none }

spec fn minutes_with(turns: [Turn], party: Party) -> Int {
  turns.sum(turn => if turn.move.party == party { turn.span.end - turn.span.start } else { 0 })
}

// How long the desk and the engineers have had the ticket since the last reply.
spec fn unanswered(turns: [Turn]) -> Int {
  last = turns.last() else return 0
  earlier = unanswered(turns[..turns.size - 1])
  match last.move {
    :reply => 0
    :escalate | :investigate => earlier + last.span.end - last.span.start
    :answer | :reopen => earlier
  }
}

spec fn late_replies_in(turns: [Turn], promise: Promise) -> Int {
  last = turns.last() else return 0
  earlier = turns[..turns.size - 1]
  is_first = earlier.count(turn => turn.move == :reply) == 0
  allowed = if is_first { promise.first_reply } else { promise.next_reply }
  waited = unanswered(earlier) + last.span.end - last.span.start
  late_replies_in(earlier, promise) + if last.move == :reply and waited > allowed { 1 } else { 0 }
}

pub type Ledger {
  pub readonly promise: Promise,
  pub readonly opened: Minute,
  pub readonly last_move: Minute,
  pub readonly turns: List<Turn> = [],
  pub readonly with_customer: Int = 0,
  pub readonly with_desk: Int = 0,
  pub readonly with_engineers: Int = 0,
  pub readonly promise_clock: Int = 0,
  pub readonly replies: Int = 0,
  pub readonly late_replies: Int = 0,
  clock_at_last_reply: Int = 0,
}
  // Every minute of the ticket's life is in exactly one turn, and no other minute is in any.
  claim @opened <= @last_move
  claim every minute: Int {
    @turns.count(turn => turn.span.start <= minute < turn.span.end)
      == if @opened <= minute < @last_move { 1 } else { 0 }
  }
  // Each party is charged for its own turns, and together they're charged for the whole life.
  claim @with_customer == minutes_with(@turns, :customer)
  claim @with_desk == minutes_with(@turns, :desk)
  claim @with_engineers == minutes_with(@turns, :engineers)
  claim @with_customer + @with_desk + @with_engineers == @last_move - @opened
  // The promise clock has run for every minute but the customer's.
  claim @promise_clock == @last_move - @opened - @with_customer
  // A reply is late just if the clock ran longer for it than was promised.
  claim @replies == @turns.count(turn => turn.move == :reply)
  claim @promise_clock - @clock_at_last_reply == unanswered(@turns)
  claim @late_replies == late_replies_in(@turns, @promise)

pub fn Ledger.new(promise: Promise, opened: Minute) -> Ledger {
  Ledger { promise, opened, last_move: opened }
}

// Charges all the time since the last move to the party that has now made this one.
pub fn Ledger.record(edit self, move: Move, now: Minute) {
  require now >= @last_move
  claim @turns == old @turns + [Turn { move, span: Span { start: old @last_move, end: now } }]
  claim @last_move == now and @opened == old @opened and @promise == old @promise

  // However slow the customer is, it costs the desk nothing.
  claim if move is :answer | :reopen {
    @promise_clock == old @promise_clock and @late_replies == old @late_replies
  }

  claim @promise_clock >= old @promise_clock

  // Neither team is blamed for the other's time.
  claim if move == :investigate { @with_desk == old @with_desk }
  claim if move != :investigate { @with_engineers == old @with_engineers }

  span = Span { start: @last_move, end: now }
  is_overdue = now > @reply_due()
  match move.party {
    :customer => @with_customer += span.minutes()
    :desk => @with_desk += span.minutes()
    :engineers => @with_engineers += span.minutes()
  }

  if move.party != :customer { @promise_clock += span.minutes() }
  if move == :reply {
    if is_overdue { @late_replies += 1 }
    @replies += 1
    @clock_at_last_reply = @promise_clock
  }

  @turns.push(Turn { move, span })
  @last_move = now
}

// The last minute at which the reply that the customer is waiting for would be on time.
pub fn Ledger.reply_due(self) -> Minute {
  allowed = if @replies == 0 { @promise.first_reply } else { @promise.next_reply }
  @last_move + allowed - (@promise_clock - @clock_at_last_reply)
}

pub fn Ledger.is_resolution_late(self) -> Bool {
  claim result == (@promise.resolution is some(limit) and @with_desk + @with_engineers > limit)

  @promise.resolution is some(allowed) and @promise_clock > allowed
}

pub fn Ledger.life(self) -> Span { Span { start: @opened, end: @last_move } }
pub fn Ledger.count(self, move: Move) -> Int { @turns.count(turn => turn.move == move) }
