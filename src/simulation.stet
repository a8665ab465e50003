// Plays tickets under one policy. This file has the state and the rules that it keeps, events.stet
// passes the time, and routing.stet chooses each ticket's queue and who takes it.
part events, routing

import ./business_hours { BusinessHours }
import ./calendar { Minute, Span, end_of_time }
import ./desk { Desk, Shift, Team }
import ./endless_wait { EndlessWait }
import ./policy { Policy, local_shifts, shared_hours }
import ./staff { Person, PersonId, is_cover }
import ./ticket { Ticket }
import ./workload { Script }

// A position in the list of tickets.
type TicketId = Int

type Job { ticket: TicketId, since: Minute, done_at: Minute }
type Worker { person: Person, job: Job? = none, free_since: Minute }

fn Worker.is_free(self, now: Minute) -> Bool { @job is none and @person.is_on_shift(now) }

// The tickets that the same people may take, by when their replies are due.
type Queue { takers: List<PersonId>, waiting: Heap<(Minute, TicketId)> = Heap() }

fn is_earlier(a: (Minute, TicketId), b: (Minute, TicketId)) -> Bool { a < b }

spec fn times_in(heap: Heap<(Minute, TicketId)>, id: TicketId) -> Int {
  heap.items().count(entry => entry.1 == id)
}

// How many people are working on the ticket, plus how many times it's waiting anywhere.
spec fn Simulation.places_of(self, id: TicketId) -> Int {
  @workers.count(worker => worker.job?.ticket == id)
    + @queues.values().sum(queue => times_in(queue.waiting, id))
    + times_in(@incoming, id)
}

// A ticket that has no place is in no queue, so changing it can't leave it in the wrong one.
proof fn unplaced_is_unqueued(simulation: Simulation, id: TicketId) {
  require simulation.places_of(id) == 0
  claim every _, queue in simulation.queues {
    every entry in queue.waiting.items() { entry.1 != id }
  }
}

spec fn Simulation.is_lost(self, id: TicketId) -> Bool {
  @tickets.get(id) is some(ticket) and not ticket.is_resolved() and @places_of(id) == 0
}

// Everyone's workday is the one in progress, or else the next.
spec fn Simulation.has_current_workdays(self) -> Bool {
  every worker in @workers { @now < worker.person.workday.end }
}

// Nobody has a job while they wait for their workday to start.
spec fn Simulation.has_no_overtime(self) -> Bool {
  every worker in @workers { worker.job is none or worker.person.workday.start <= @now }
}

// This person owns the ticket, and may work on it without a break until their workday ends, or
// until now if they have just gone home.
spec fn is_in_hand(ticket: Ticket, person: Person, since: Minute, now: Minute) -> Bool {
  ticket.owner_may_work(since, if person.workday.start <= now { person.workday.end } else { now })
    and ticket.owner() == person.id
    and ticket.team() == person.team
    and person.skills.has(ticket.skill)
}

type Simulation {
  desk: Desk,
  policy: Policy,
  shared_hours: List<List<Int>>,  // By region and shift, under local-owner alone.
  now: Minute,
  tickets: List<Ticket>,
  unresolved: Int,
  workers: List<Worker>,
  business_hours: List<BusinessHours>,  // For each region.
  queues: Map<Route, Queue> = Map(),
  incoming: Heap<(Minute, TicketId)> = Heap(),  // When customers will next write.
}
  // The count that ends the run is right, and the tickets, people and hours are this desk's.
  claim @unresolved == @tickets.count(ticket => not ticket.is_resolved())
  claim every ticket in @tickets { identical(ticket.desk, @desk) }
  claim every id, worker in @workers { worker.person.id == id and worker.person.is_staff_of(@desk) }
  claim @business_hours.size == @desk.regions.size and every at, hours in @business_hours {
    identical(hours.schedule, @desk.regions[at].promised_hours())
  }
  // A job's owner can't change while it runs, and the job doesn't outlast their working hours.
  claim every worker in @workers {
    if worker.job is some(job) {
      @now <= worker.person.workday.end
        and @tickets.get(job.ticket) is some(ticket)
        and is_in_hand(ticket, worker.person, job.since, @now)
    }
  }
  // A ticket is never in two places, such as with two people, or with the desk and the customer.
  claim every id: TicketId { @places_of(id) <= 1 }
  // Nor is one that's unresolved ever left nowhere.
  claim every method {
    if succeeds {
      every id: TicketId {
        if @is_lost(id) { (old self).is_lost(id) }
      }
    }
  }
  // Every handover respects the owner, since each queue has the right takers and tickets.
  claim every route, queue in @queues {
    every taker in queue.takers { route.may_lead_to(@desk, taker) }
  }
  claim if @policy.uses_cover() {
    every route, queue in @queues {
      every entry in queue.waiting.items() {
        @tickets.get(entry.1) is some(ticket) and route.may_hold(ticket, @now)
      }
    }
  }
  claim every method { @policy == old @policy }
  claim every method {
    before Ticket.hand_to(ticket, person, now) {
      respects_owner(old @policy, ticket, person.id, now)
    }
  }
  // The other three policies never send a ticket to the cover.
  claim if @policy is :rescue | :follow_the_sun | :shared_queue {
    every route, _ in @queues { route is not :owner_or_cover(_, _) }
  }
  // No policy can change the desk, or add, drop or rewrite a ticket.
  claim every method {
    identical(@desk, old @desk)
      and @tickets.size == old @tickets.size
      and every id, ticket in @tickets { ticket.script == (old @tickets)[id].script }
  }
  // Once a minute's workdays and jobs have ended, nothing else in that minute unsettles them.
  claim every method except [run, end_workdays] {
    if (old self).has_current_workdays() { @has_current_workdays() }
  }
  claim every method except [run, end_workdays] {
    if (old self).has_no_overtime() { @has_no_overtime() }
  }
  // Only `run` moves the time on, and all that's done to a ticket is done at that time.
  claim every method except [run] { @now == old @now }
  claim every method except [run] {
    before Ticket.hand_to(_, _, now) { now == old @now }
  }
  claim every method except [run] {
    before Ticket.work(_, span, _) { span.end == old @now }
  }
  claim every method except [run] {
    before Ticket.hear_from_customer(_, now, _) { now == old @now }
  }

// There's a ticket for each script, in order, and it has made all of that script's moves.
pub spec fn is_full_play(tickets: [Ticket], desk: Desk, scripts: [Script]) -> Bool {
  tickets.size == scripts.size and every id, ticket in tickets {
    ticket.script == scripts[id]
      and identical(ticket.desk, desk)
      and ticket.ledger.turns.size == scripts[id].steps.size
  }
}

// Plays until every ticket is resolved, since stopping sooner would leave out the slowest ones.
pub fn play(desk: Desk, policy: Policy, period: Span, scripts: [Script]) -> List<Ticket> {
  claim if succeeds { is_full_play(result, desk, scripts) }

  var simulation = Simulation {
    desk,
    policy,
    shared_hours: if policy == :local_owner { shared_hours(desk, period) } else { [] },
    now: period.start,
    tickets: scripts.map(script => Ticket(desk, script)),
    unresolved: scripts.size,
    workers: staff.hire(desk, period.start)
      .map(person => Worker { person, free_since: period.start }),
    business_hours: desk.regions.map(
      region => BusinessHours(region.promised_hours(), period.start)
    ),
    incoming: openings(scripts),
  }

  simulation.run()
  take simulation.tickets
}

// When each ticket is opened.
fn openings(scripts: [Script]) -> Heap<(Minute, TicketId)> {
  claim every id: TicketId {
    times_in(result, id) == if 0 <= id < scripts.size { 1 } else { 0 }
  }

  var heap = Heap<(Minute, TicketId)>()
  for at, script in scripts { heap.push((script.opened, at), is_earlier) }

  heap
}
