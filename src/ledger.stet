// Accounts for one ticket's time: whose each minute was, and what the promise clock shows.
import ./business_hours { BusinessHours }
import ./calendar { Minute, Schedule, Span, end_of_time }

pub type Party = customer | desk | engineers

// The moves of a conversation, and who makes each.
pub table Move | party: Party {
  reply        | :desk
  escalate     | :desk
  investigate  | :engineers
  answer       | :customer
  reopen       | :customer
}

// The whole wait for a move, which is made as the span ends.
pub data Turn { move: Move, span: Span }

// Whether a promise counts every minute, or only those in business hours.
pub type ClockKind = always | business

fn ClockKind.minutes_in(self, span: Span, edit hours: BusinessHours) -> Int {
  match self {
    :always => span.minutes()
    :business => hours.minutes_in(span)
  }
}

// The most minutes that the promise clock may run before each reply, and over a ticket's life.
pub data Promise {
  first_reply: Int,
  next_reply: Int,
  resolution: Int? = none,
  clock: ClockKind = :always,
}

spec fn minutes_with(turns: [Turn], party: Party) -> Int {
  turns.sum(turn => if turn.move.party == party { turn.span.end - turn.span.start } else { 0 })
}

// How many of these minutes count toward a promise.
spec fn counted(clock: ClockKind, hours: Schedule, start: Int, end: Int) -> Int {
  match clock {
    :always => end - start
    :business => hours.working_minutes(start, end)
  }
}

// How many minutes that count the desk and the engineers have had the ticket for.
spec fn charged(turns: [Turn], clock: ClockKind, hours: Schedule) -> Int {
  turns.sum(turn => {
    if turn.move is :answer | :reopen {
      0
    } else {
      counted(clock, hours, turn.span.start, turn.span.end)
    }
  })
}

// How many of those have been since the last reply.
spec fn unanswered(turns: [Turn], clock: ClockKind, hours: Schedule) -> Int {
  last = turns.last() else return 0
  earlier = unanswered(turns[..turns.size - 1], clock, hours)
  match last.move {
    :reply => 0
    :escalate | :investigate => earlier + counted(clock, hours, last.span.start, last.span.end)
    :answer | :reopen => earlier
  }
}

spec fn late_replies_in(turns: [Turn], promise: Promise, hours: Schedule) -> Int {
  last = turns.last() else return 0
  earlier = turns[..turns.size - 1]
  is_first = earlier.count(turn => turn.move == :reply) == 0
  allowed = if is_first { promise.first_reply } else { promise.next_reply }
  waited = unanswered(earlier, promise.clock, hours)
    + counted(promise.clock, hours, last.span.start, last.span.end)
  late_replies_in(earlier, promise, hours)
    + if last.move == :reply and waited > allowed { 1 } else { 0 }
}

pub type Ledger {
  pub readonly promise: Promise,
  pub readonly business_hours: ProofOnly<Schedule>,
  pub readonly opened: Minute,
  pub readonly last_move: Minute,
  pub readonly turns: List<Turn> = [],
  pub readonly with_customer: Int = 0,
  pub readonly with_desk: Int = 0,
  pub readonly with_engineers: Int = 0,
  pub readonly promise_clock: Int = 0,
  pub readonly replies: Int = 0,
  pub readonly late_replies: Int = 0,
  clock_at_last_reply: Int = 0,
}
  // Every minute of the ticket's life is in exactly one turn, and no other minute is in any.
  claim @opened <= @last_move
  claim every minute: Int {
    @turns.count(turn => turn.span.start <= minute < turn.span.end)
      == if @opened <= minute < @last_move { 1 } else { 0 }
  }
  // Each party is charged for its own turns, and together they're charged for the whole life.
  claim @with_customer == minutes_with(@turns, :customer)
  claim @with_desk == minutes_with(@turns, :desk)
  claim @with_engineers == minutes_with(@turns, :engineers)
  claim @with_customer + @with_desk + @with_engineers == @last_move - @opened
  // The promise clock has run for every minute that counts, but none of the customer's.
  claim @promise_clock == charged(@turns, @promise.clock, @business_hours)
  claim if @promise.clock == :always { @promise_clock == @last_move - @opened - @with_customer }
  // Business hours never make a wait look longer than it was.
  claim 0 <= @clock_at_last_reply <= @promise_clock <= @with_desk + @with_engineers
  // A reply is late just if the clock ran longer for it than was promised.
  claim @replies == @turns.count(turn => turn.move == :reply)
  claim @promise_clock - @clock_at_last_reply == unanswered(@turns, @promise.clock, @business_hours)
  claim @late_replies == late_replies_in(@turns, @promise, @business_hours)
  claim every method { identical(@business_hours, old @business_hours) }

pub fn Ledger.new(promise: Promise, hours: Schedule, opened: Minute) -> Ledger {
  Ledger { promise, business_hours: proof_only(hours), opened, last_move: opened }
}

// Charges all the time since the last move to the party that has now made this one.
pub fn Ledger.record(edit self, move: Move, now: Minute, edit hours: BusinessHours) {
  require now >= @last_move
  proved require identical(hours.schedule, @business_hours)
  claim @turns == old @turns + [Turn { move, span: Span { start: old @last_move, end: now } }]
  claim @last_move == now and @opened == old @opened and @promise == old @promise

  // However slow the customer is, it costs the desk nothing.
  claim if move is :answer | :reopen {
    @promise_clock == old @promise_clock and @late_replies == old @late_replies
  }

  claim @promise_clock >= old @promise_clock

  // Neither team is blamed for the other's time.
  claim if move == :investigate { @with_desk == old @with_desk }
  claim if move != :investigate { @with_engineers == old @with_engineers }

  span = Span { start: @last_move, end: now }
  spent = if move.party == :customer { 0 } else { @promise.clock.minutes_in(span, edit hours) }
  is_overdue = spent > @time_left()
  match move.party {
    :customer => @with_customer += span.minutes()
    :desk => @with_desk += span.minutes()
    :engineers => @with_engineers += span.minutes()
  }

  @promise_clock += spent
  if move == :reply {
    if is_overdue { @late_replies += 1 }
    @replies += 1
    @clock_at_last_reply = @promise_clock
  }

  @turns.push(Turn { move, span })
  @last_move = now
}

// How much longer the promise clock may run, from the last move, before the next reply is late.
pub fn Ledger.time_left(self) -> Int {
  allowed = if @replies == 0 { @promise.first_reply } else { @promise.next_reply }
  allowed - (@promise_clock - @clock_at_last_reply)
}

// The last real minute at which the reply that the customer is waiting for would be on time.
pub fn Ledger.reply_due(self, edit hours: BusinessHours) -> Minute {
  proved require identical(hours.schedule, @business_hours)
  claim every now in @last_move..=end_of_time {
    (now <= result) == (counted(@promise.clock, @business_hours, @last_move, now) <= @time_left())
  }

  match @promise.clock {
    :always => @last_move + @time_left()
    :business => {
      // This counts from the opening, since the time may have run out before the last move.
      so_far = hours.minutes_in(@life())
      prove every now in @last_move..=end_of_time {
        @business_hours.working_minutes(@opened, now)
          == so_far + @business_hours.working_minutes(@last_move, now)
      }

      hours.last_within(@opened, so_far + @time_left())
    }
  }
}

pub fn Ledger.is_resolution_late(self) -> Bool {
  claim result
    == (@promise.resolution is some(limit)
      and charged(@turns, @promise.clock, @business_hours) > limit)
  claim if @promise.clock == :always {
    result == (@promise.resolution is some(limit) and @with_desk + @with_engineers > limit)
  }

  @promise.resolution is some(allowed) and @promise_clock > allowed
}

pub fn Ledger.life(self) -> Span { Span { start: @opened, end: @last_move } }
pub fn Ledger.count(self, move: Move) -> Int { @turns.count(turn => turn.move == move) }
