// Plays tickets under one policy, jumping from each minute when something happens to the next.
import ./business_hours { BusinessHours }
import ./calendar { Minute, Span, end_of_time }
import ./desk { Desk, Shift, Team }
import ./endless_wait { EndlessWait }
import ./policy { Policy, local_shifts, shared_hours }
import ./staff { Person, PersonId, is_cover }
import ./ticket { Ticket }
import ./workload { Script }

// A position in the list of tickets.
type TicketId = Int

type Job { ticket: TicketId, since: Minute, done_at: Minute }
type Worker { person: Person, job: Job? = none, free_since: Minute }

fn Worker.is_free(self, now: Minute) -> Bool { @job is none and @person.is_on_shift(now) }

type Route =
  | owner(PersonId)
  | owner_or_cover(owner: PersonId, topic: Int)
  | anyone(team: Team, topic: Int)
  | local(region: Int, topic: Int)

// Whether a ticket may wait here under one-owner and local-owner.
spec fn Route.may_hold(self, ticket: Ticket, now: Minute) -> Bool {
  not ticket.is_resolved() and match self {
    :owner(owner) => ticket.owner() == owner
    :owner_or_cover(owner, _) => ticket.owner() == owner and ticket.has_missed(owner, now)
    :anyone(_, _) | :local(_, _) => ticket.owner() is none
  }
}

spec fn Route.may_lead_to(self, desk: Desk, taker: PersonId) -> Bool {
  match self {
    :owner(owner) => taker == owner
    :owner_or_cover(owner, _) => taker == owner or is_cover(desk, taker, owner)
    :anyone(_, _) | :local(_, _) => true
  }
}

// Under one-owner and local-owner, a ticket changes owner only if it needed its owner while they
// were away, and only to someone in their shift's cover.
spec fn respects_owner(policy: Policy, ticket: Ticket, taker: PersonId, now: Minute) -> Bool {
  if policy is not (:one_owner | :local_owner) { return true }
  if ticket.is_resolved() { return false }

  owner = ticket.owner() else return true
  taker == owner or ticket.has_missed(owner, now) and is_cover(ticket.desk, taker, owner)
}

// The tickets that the same people may take, by when their replies are due.
type Queue { takers: List<PersonId>, waiting: Heap<(Minute, TicketId)> = Heap() }

fn is_earlier(a: (Minute, TicketId), b: (Minute, TicketId)) -> Bool { a < b }

spec fn times_in(heap: Heap<(Minute, TicketId)>, id: TicketId) -> Int {
  heap.items().count(entry => entry.1 == id)
}

// How many people are working on the ticket, plus how many times it's waiting anywhere.
spec fn Simulation.places_of(self, id: TicketId) -> Int {
  @workers.count(worker => worker.job?.ticket == id)
    + @queues.values().sum(queue => times_in(queue.waiting, id))
    + times_in(@incoming, id)
}

// A ticket that has no place is in no queue, so changing it can't leave it in the wrong one.
proof fn unplaced_is_unqueued(simulation: Simulation, id: TicketId) {
  require simulation.places_of(id) == 0
  claim every _, queue in simulation.queues {
    every entry in queue.waiting.items() { entry.1 != id }
  }
}

spec fn Simulation.is_lost(self, id: TicketId) -> Bool {
  @tickets.get(id) is some(ticket) and not ticket.is_resolved() and @places_of(id) == 0
}

// Everyone's workday is the one in progress, or else the next.
spec fn Simulation.has_current_workdays(self) -> Bool {
  every worker in @workers { @now < worker.person.workday.end }
}

// Nobody has a job while they wait for their workday to start.
spec fn Simulation.has_no_overtime(self) -> Bool {
  every worker in @workers { worker.job is none or worker.person.workday.start <= @now }
}

// This person owns the ticket, and may work on it without a break until their workday ends, or
// until now if they have just gone home.
spec fn is_in_hand(ticket: Ticket, person: Person, since: Minute, now: Minute) -> Bool {
  ticket.owner_may_work(since, if person.workday.start <= now { person.workday.end } else { now })
    and ticket.owner() == person.id
    and ticket.team() == person.team
    and person.skills.has(ticket.skill)
}

type Simulation {
  desk: Desk,
  policy: Policy,
  shared_hours: List<List<Int>>,  // By region and shift, under local-owner alone.
  now: Minute,
  tickets: List<Ticket>,
  unresolved: Int,
  workers: List<Worker>,
  business_hours: List<BusinessHours>,  // For each region.
  queues: Map<Route, Queue> = Map(),
  incoming: Heap<(Minute, TicketId)> = Heap(),  // When customers will next write.
}
  // The count that ends the run is right, and the tickets, people and hours are this desk's.
  claim @unresolved == @tickets.count(ticket => not ticket.is_resolved())
  claim every ticket in @tickets { identical(ticket.desk, @desk) }
  claim every id, worker in @workers { worker.person.id == id and worker.person.is_staff_of(@desk) }
  claim @business_hours.size == @desk.regions.size and every at, hours in @business_hours {
    identical(hours.schedule, @desk.regions[at].promised_hours())
  }
  // A job's owner can't change while it runs, and the job doesn't outlast their working hours.
  claim every worker in @workers {
    if worker.job is some(job) {
      @now <= worker.person.workday.end
        and @tickets.get(job.ticket) is some(ticket)
        and is_in_hand(ticket, worker.person, job.since, @now)
    }
  }
  // A ticket is never in two places, such as with two people, or with the desk and the customer.
  claim every id: TicketId { @places_of(id) <= 1 }
  // Nor is one that's unresolved ever left nowhere.
  claim every method {
    if succeeds {
      every id: TicketId {
        if @is_lost(id) { (old self).is_lost(id) }
      }
    }
  }
  // Every handover respects the owner, since each queue has the right takers and tickets.
  claim every route, queue in @queues {
    every taker in queue.takers { route.may_lead_to(@desk, taker) }
  }
  claim if @policy.uses_cover() {
    every route, queue in @queues {
      every entry in queue.waiting.items() {
        @tickets.get(entry.1) is some(ticket) and route.may_hold(ticket, @now)
      }
    }
  }
  claim every method { @policy == old @policy }
  claim every method {
    before Ticket.hand_to(ticket, person, now) {
      respects_owner(old @policy, ticket, person.id, now)
    }
  }
  // The other three policies never send a ticket to the cover.
  claim if @policy is :rescue | :follow_the_sun | :shared_queue {
    every route, _ in @queues { route is not :owner_or_cover(_, _) }
  }
  // No policy can change the desk, or add, drop or rewrite a ticket.
  claim every method {
    identical(@desk, old @desk)
      and @tickets.size == old @tickets.size
      and every id, ticket in @tickets { ticket.script == (old @tickets)[id].script }
  }
  // Once a minute's workdays and jobs have ended, nothing else in that minute unsettles them.
  claim every method except [run, end_workdays] {
    if (old self).has_current_workdays() { @has_current_workdays() }
  }
  claim every method except [run, end_workdays] {
    if (old self).has_no_overtime() { @has_no_overtime() }
  }
  // Only `run` moves the time on, and all that's done to a ticket is done at that time.
  claim every method except [run] { @now == old @now }
  claim every method except [run] {
    before Ticket.hand_to(_, _, now) { now == old @now }
  }
  claim every method except [run] {
    before Ticket.work(_, span, _) { span.end == old @now }
  }
  claim every method except [run] {
    before Ticket.hear_from_customer(_, now, _) { now == old @now }
  }

// There's a ticket for each script, in order, and it has made all of that script's moves.
pub spec fn is_full_play(tickets: [Ticket], desk: Desk, scripts: [Script]) -> Bool {
  tickets.size == scripts.size and every id, ticket in tickets {
    ticket.script == scripts[id]
      and identical(ticket.desk, desk)
      and ticket.ledger.turns.size == scripts[id].steps.size
  }
}

// Plays until every ticket is resolved, since stopping sooner would leave out the slowest ones.
pub fn play(desk: Desk, policy: Policy, period: Span, scripts: [Script]) -> List<Ticket> {
  claim if succeeds { is_full_play(result, desk, scripts) }

  var simulation = Simulation {
    desk,
    policy,
    shared_hours: if policy == :local_owner { shared_hours(desk, period) } else { [] },
    now: period.start,
    tickets: scripts.map(script => Ticket(desk, script)),
    unresolved: scripts.size,
    workers: staff.hire(desk, period.start)
      .map(person => Worker { person, free_since: period.start }),
    business_hours: desk.regions.map(
      region => BusinessHours(region.promised_hours(), period.start)
    ),
    incoming: openings(scripts),
  }

  simulation.run()
  take simulation.tickets
}

// When each ticket is opened.
fn openings(scripts: [Script]) -> Heap<(Minute, TicketId)> {
  claim every id: TicketId {
    times_in(result, id) == if 0 <= id < scripts.size { 1 } else { 0 }
  }

  var heap = Heap<(Minute, TicketId)>()
  for at, script in scripts { heap.push((script.opened, at), is_earlier) }

  heap
}

fn Simulation.run(edit self) {
  proved require every id: TicketId { not @is_lost(id) }
  proved require @has_no_overtime()
  claim if succeeds {
    every ticket in @tickets { ticket.is_resolved() }
  }

  while @unresolved > 0 {
    invariant @has_no_overtime()

    next = @next_event()
    if next < @now { panic("time never runs backward") }
    if next == end_of_time {
      fail EndlessWait { policy: @policy, site: :shift, name: @awaited_shift().name }
    }

    @now = next

    // Everyone's hours come first, since where a ticket goes next depends on its owner's.
    gone_home = @end_workdays()
    @end_jobs()
    for owner in gone_home { @reconsider_queue(owner) }

    @hear_from_customers()
    while @most_urgent_route() is some(route) { @start_job(route) }
  }
}

fn Simulation.next_event(self) -> Minute {
  // Time never jumps over the end of the workday of someone who has a job.
  claim every worker in @workers { worker.job is none or result <= worker.person.workday.end }

  customer_writes = if @incoming.peek() is some((at, _)) { at } else { end_of_time }
  var next = customer_writes
  for worker in @workers { next = min(next, worker.next_event(@now)) }

  // Someone who comes in only matters if they may take a waiting ticket. It does no harm to stop
  // for the others, except on an idle desk, which could then step through years of empty workdays.
  // The queues are slow to go through, so that's only done when it could save such a stop.
  is_idle_stop = next < customer_writes and @workers.all(worker => worker.job is none)
  if is_idle_stop { min(customer_writes, @next_taker_in()) } else { next }
}

// When they next put a job down or come in. Someone who's free on shift has no ticket waiting for
// them, so their going home is no event.
fn Worker.next_event(self, now: Minute) -> Minute {
  workday = @person.workday
  if @job is some(job) { return min(job.done_at, workday.end) }
  if now < workday.start { workday.start } else { end_of_time }
}

// On an idle desk, when someone next comes in who may take a waiting ticket.
fn Simulation.next_taker_in(self) -> Minute {
  var next = end_of_time
  for _, queue in @queues {
    if queue.waiting.is_empty() { continue }
    for id in queue.takers { next = min(next, @workers[id].person.workday.start) }
  }

  next
}

// Once nothing more can happen, the shift of someone who would have to take a waiting ticket.
fn Simulation.awaited_shift(self) -> read Shift {
  for _, queue in @queues {
    if not queue.waiting.is_empty() { return @shift_of(queue.takers[0]) }
  }

  panic("an unresolved ticket is waiting somewhere")
}

// Ends the workdays that are over, and returns who has gone home.
fn Simulation.end_workdays(edit self) -> List<PersonId> {
  proved require every worker in @workers {
    worker.job is none or @now <= worker.person.workday.end
  }

  claim if succeeds { @has_current_workdays() }

  var gone_home = List<PersonId>()
  for id in 0..@workers.size {
    edit person = @workers[id].person
    if person.workday.end <= @now {
      person.workday = @desk.shifts[person.shift].schedule.value.next_span(@now)

      // With round-the-clock hours, the next workday has already begun.
      if not person.is_on_shift(@now) { gone_home.push(id) }
    }
  }

  gone_home
}

// Ends the jobs that are done, and those of people who have gone home.
fn Simulation.end_jobs(edit self) {
  proved require @has_current_workdays()
  claim if succeeds { @has_no_overtime() }

  for id in 0..@workers.size {
    job = @workers[id].job else continue
    if job.done_at == @now or not @workers[id].person.is_on_shift(@now) {
      @workers[id].job = none
      @workers[id].free_since = @now
      @record_work(job)
    }
  }
}

fn Simulation.record_work(edit self, job: Job) {
  proved require @has_current_workdays()
  proved require @places_of(job.ticket) == 0
  proved require @tickets.get(job.ticket) is some(ticket) and ticket.owner_may_work(job.since, @now)
  claim if succeeds { not @is_lost(job.ticket) }

  prove every worker in @workers { worker.job?.ticket != job.ticket }
  proof unplaced_is_unqueued(self, job.ticket)
  region = @tickets[job.ticket].script.region
  @tickets[job.ticket].work(Span { start: job.since, end: @now }, edit @business_hours[region])
  if @tickets[job.ticket].is_resolved() { @unresolved -= 1 }
  @pass_on(job.ticket)
}

// Asks the policy again about each ticket that's waiting for this owner.
fn Simulation.reconsider_queue(edit self, owner: PersonId) {
  proved require @has_current_workdays()

  person = @workers[owner].person
  edit queue = @queues.get(:owner(owner)) else return

  // A backlog is too long to go through every evening, unless some of it might be let go.
  (soonest, _) = queue.waiting.peek() else return
  start_by = soonest - @desk.most_usual_work(person.team)
  if @policy.waits_for(@desk, person, @now, start_by) == :owner { return }

  waiting = replace(edit queue.waiting, Heap())
  for at, (_, id) in waiting.unordered() {
    invariant every other: TicketId {
      @places_of(other) + waiting.items()[at..].count(entry => entry.1 == other) <= 1
    }

    invariant every other: TicketId {
      if @is_lost(other) {
        (old self).is_lost(other) or waiting.items()[at..].count(entry => entry.1 == other) > 0
      }
    }

    @pass_on(id)
  }
}

fn Simulation.hear_from_customers(edit self) {
  proved require @has_current_workdays()

  while @incoming.peek() is some((at, id)) and at == @now {
    @incoming.pop(is_earlier)
    @receive(id)
  }
}

fn Simulation.receive(edit self, id: TicketId) {
  proved require @has_current_workdays()
  proved require @places_of(id) == 0
  claim if succeeds { not @is_lost(id) }

  // A new ticket is the desk's from the start.
  if @tickets[id].team() is none {
    proof unplaced_is_unqueued(self, id)
    region = @tickets[id].script.region
    @tickets[id].hear_from_customer(@now, edit @business_hours[region])
  }

  @pass_on(id)
}

// Leaves a ticket where whoever has to make its next move will find it.
fn Simulation.pass_on(edit self, id: TicketId) {
  proved require @has_current_workdays()
  proved require @places_of(id) == 0
  claim if succeeds { not @is_lost(id) }
  claim every other: TicketId {
    other == id or @places_of(other) == (old self).places_of(other)
  }

  ticket = @tickets[id]
  if ticket.is_resolved() { return }

  if ticket.team() is some(team) {
    due = ticket.ledger.reply_due(edit @business_hours[ticket.script.region])
    route = @route_for(ticket, team, due)
    if not @queues.has(route) { @queues[route] = Queue { takers: @takers(route) } }
    edit queue = @queues.get(route) else panic("the queue was just made")
    queue.waiting.push((due, id), is_earlier)

    // Without this step, the proof needs a long search.
    prove every other: TicketId {
      @queues.values().sum(one => times_in(one.waiting, other))
        == (old @queues).values().sum(one => times_in(one.waiting, other)) + Int(other == id)
    }
  } else {
    @incoming.push((@next_written_at(ticket), id), is_earlier)
  }
}

// When the customer, who has just been left this ticket, will write again.
fn Simulation.next_written_at(self, ticket: Ticket) -> Minute {
  region = @desk.regions[ticket.script.region]
  hours = region.schedule.value
  hours.after_working(@now, ticket.step().effort) catch e {
    if hours.holidays.never_end() {
      fail EndlessWait { policy: @policy, site: :region, name: region.name }
    }

    fail e
  }
}

fn Simulation.route_for(self, ticket: Ticket, team: Team, due: Minute) -> Route {
  proved require @has_current_workdays()
  proved require identical(ticket.desk, @desk) and not ticket.is_resolved()
  require ticket.waiting_since() <= @now
  claim if succeeds and @policy.uses_cover() { result.may_hold(ticket, @now) }

  if ticket.owner() is some(owner) {
    // A real desk can't know how long this step will take, so the policy only gets the average.
    start_by = due - @desk.topics[ticket.script.topic].usual_work(team)
    match @policy.waits_for(@desk, @workers[owner].person, @now, start_by) {
      :owner => return :owner(owner)
      :owner_or_cover => return :owner_or_cover(owner, ticket.script.topic)
      :anyone => {}
    }
  }

  if @policy == :local_owner and team == :desk {
    :local(ticket.script.region, ticket.script.topic)
  } else {
    :anyone(team, ticket.script.topic)
  }
}

fn Simulation.takers(self, route: Route) -> List<PersonId> {
  claim if succeeds {
    every taker in result { route.may_lead_to(@desk, taker) }
  }

  match route {
    :owner(id) => [id]
    :owner_or_cover(owner, topic) => {
      own = @shift_of(owner)
      @qualified(own.team, topic).filter(id => id == owner or own.cover == @shift_of(id).name)
    }
    :anyone(team, topic) => @qualified(team, topic)
    :local(region, topic) => {
      shifts = local_shifts(@desk, @shared_hours[region], @desk.topics[topic].skill)
      @qualified(:desk, topic).filter(id => shifts.has(@workers[id].person.shift))
    }
  }
}

fn Simulation.shift_of(self, id: PersonId) -> read Shift { @desk.shifts[@workers[id].person.shift] }

fn Simulation.qualified(self, team: Team, topic: Int) -> List<PersonId> {
  skill = @desk.topics[topic].skill
  @workers.filter_map(worker => if worker.person.is_qualified(team, skill) {
    worker.person.id
  } else {
    none
  })
}

// The queue with the ticket that's due soonest, of those that someone is free to take.
fn Simulation.most_urgent_route(self) -> Route? {
  var best: Route? = none, soonest = (Int.max_value(), 0)
  for route, queue in @queues {
    first = queue.waiting.peek() else continue
    if is_earlier(first, soonest) and queue.takers.any(id => @workers[id].is_free(@now)) {
      best = route
      soonest = first
    }
  }

  best
}

fn Simulation.start_job(edit self, route: Route) {
  edit queue = @queues.get(route) else panic("the route has a queue")
  (_, id) = queue.waiting.pop(is_earlier) else panic("the queue has a ticket")
  taker =
    best_taker(@workers, queue.takers, @tickets[id], @now) else panic("the queue has a free taker")
  prove @places_of(id) == (old self).places_of(id) - 1
  prove every other: TicketId {
    other == id or @places_of(other) == (old self).places_of(other)
  }

  @assign(id, taker)
}

fn Simulation.assign(edit self, id: TicketId, taker: PersonId) {
  proved require @places_of(id) == 0
  proved require @tickets.get(id) is some(waiting)
    and not waiting.is_resolved()
    and @workers.get(taker) is some(free)
    and free.job is none
    and waiting.can_go_to(free.person, @now)
    and respects_owner(@policy, waiting, taker, @now)
  claim not @is_lost(id)

  prove every other in @workers { other.job?.ticket != id }
  proof unplaced_is_unqueued(self, id)
  edit ticket = @tickets[id]
  edit worker = @workers[taker]
  ticket.hand_to(worker.person, @now)
  worker.job = Job { ticket: id, since: @now, done_at: @now + ticket.minutes_to_finish(taker) }
}

// Prefers the owner, then whoever has least to reread, and then whoever has been free longest.
fn best_taker(workers: [Worker], takers: [PersonId], ticket: Ticket, now: Minute) -> PersonId? {
  claim if result is some(taker) { ticket.can_go_to(workers[taker].person, now) }
  claim if result is some(taker) { workers[taker].job is none and not ticket.is_resolved() }

  takers
    .filter(id => workers[id].job is none and ticket.can_go_to(workers[id].person, now))
    .min_by(id => (ticket.owner() != id, ticket.unread(id), workers[id].free_since))
}
