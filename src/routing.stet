// Chooses the queue that a ticket waits in, and who takes it from there.
part of simulation

// Names a queue, by who may take its tickets.
type Route =
  | owner(PersonId)
  | owner_or_cover(owner: PersonId, topic: Int)
  | anyone(team: Team, topic: Int)
  | local(region: Int, topic: Int)

// Whether a ticket may wait here under one-owner and local-owner.
spec fn Route.may_hold(self, ticket: Ticket, now: Minute) -> Bool {
  not ticket.is_resolved() and match self {
    :owner(owner) => ticket.owner() == owner
    :owner_or_cover(owner, _) => ticket.owner() == owner and ticket.has_missed(owner, now)
    :anyone(_, _) | :local(_, _) => ticket.owner() is none
  }
}

spec fn Route.may_lead_to(self, desk: Desk, taker: PersonId) -> Bool {
  match self {
    :owner(owner) => taker == owner
    :owner_or_cover(owner, _) => taker == owner or is_cover(desk, taker, owner)
    :anyone(_, _) | :local(_, _) => true
  }
}

// Under one-owner and local-owner, a ticket changes owner only if it needed its owner while they
// were away, and only to someone in their shift's cover.
spec fn respects_owner(policy: Policy, ticket: Ticket, taker: PersonId, now: Minute) -> Bool {
  if policy is not (:one_owner | :local_owner) { return true }
  if ticket.is_resolved() { return false }

  owner = ticket.owner() else return true
  taker == owner or ticket.has_missed(owner, now) and is_cover(ticket.desk, taker, owner)
}

// Leaves a ticket where whoever has to make its next move will find it.
fn Simulation.pass_on(edit self, id: TicketId) {
  proved require @has_current_workdays()
  proved require @places_of(id) == 0
  claim if succeeds { not @is_lost(id) }
  claim every other: TicketId {
    other == id or @places_of(other) == (old self).places_of(other)
  }

  ticket = @tickets[id]
  if ticket.is_resolved() { return }

  if ticket.team() is some(team) {
    due = ticket.ledger.reply_due(edit @business_hours[ticket.script.region])
    route = @route_for(ticket, team, due)
    if edit @queues.get(route) is some(queue) {
      queue.waiting.push((due, id), is_earlier)
    } else {
      var queue = Queue { takers: @takers(route) }
      queue.waiting.push((due, id), is_earlier)
      @queues[route] = queue
    }

    // Without this step, the proof needs a long search.
    prove every other: TicketId {
      @queues.values().sum(one => times_in(one.waiting, other))
        == (old @queues).values().sum(one => times_in(one.waiting, other)) + Int(other == id)
    }
  } else {
    @incoming.push((@next_written_at(ticket), id), is_earlier)
  }
}

// Asks the policy again about each ticket that's waiting for this owner.
fn Simulation.reconsider_queue(edit self, owner: PersonId) {
  proved require @has_current_workdays()

  person = @workers[owner].person
  edit queue = @queues.get(:owner(owner)) else return

  // A backlog is too long to go through every evening, unless some of it might be let go.
  (soonest, _) = queue.waiting.peek() else return
  start_by = soonest - @desk.most_usual_work(person.team)
  if @policy.waits_for(@desk, person, @now, start_by) == :owner { return }

  waiting = replace(edit queue.waiting, Heap())
  for at, (_, id) in waiting.unordered() {
    invariant every other: TicketId {
      @places_of(other) + waiting.items()[at..].count(entry => entry.1 == other) <= 1
    }

    invariant every other: TicketId {
      if @is_lost(other) {
        (old self).is_lost(other) or waiting.items()[at..].count(entry => entry.1 == other) > 0
      }
    }

    @pass_on(id)
  }
}

fn Simulation.route_for(self, ticket: Ticket, team: Team, due: Minute) -> Route {
  proved require @has_current_workdays()
  proved require identical(ticket.desk, @desk) and not ticket.is_resolved()
  require ticket.waiting_since() <= @now
  claim if succeeds and @policy.uses_cover() { result.may_hold(ticket, @now) }

  if ticket.owner() is some(owner) {
    // A real desk can't know how long this step will take, so the policy only gets the average.
    start_by = due - @desk.topics[ticket.script.topic].usual_work(team)
    match @policy.waits_for(@desk, @workers[owner].person, @now, start_by) {
      :owner => return :owner(owner)
      :owner_or_cover => return :owner_or_cover(owner, ticket.script.topic)
      :anyone => {}
    }
  }

  if @policy == :local_owner and team == :desk {
    :local(ticket.script.region, ticket.script.topic)
  } else {
    :anyone(team, ticket.script.topic)
  }
}

fn Simulation.takers(self, route: Route) -> List<PersonId> {
  claim if succeeds {
    every taker in result { route.may_lead_to(@desk, taker) }
  }

  match route {
    :owner(id) => [id]
    :owner_or_cover(owner, topic) => {
      own = @shift_of(owner)
      @qualified(own.team, topic).filter(id => id == owner or own.cover == @shift_of(id).name)
    }
    :anyone(team, topic) => @qualified(team, topic)
    :local(region, topic) => {
      shifts = local_shifts(@desk, @shared_hours[region], @desk.topics[topic].skill)
      @qualified(:desk, topic).filter(id => shifts.has(@workers[id].person.shift))
    }
  }
}

fn Simulation.shift_of(self, id: PersonId) -> read Shift { @desk.shifts[@workers[id].person.shift] }

fn Simulation.qualified(self, team: Team, topic: Int) -> List<PersonId> {
  skill = @desk.topics[topic].skill
  @workers.filter_map(worker => if worker.person.is_qualified(team, skill) {
    worker.person.id
  } else {
    none
  })
}

// The queue with the ticket that's due soonest, of those that someone is free to take.
fn Simulation.most_urgent_route(self) -> Route? {
  var best: Route? = none, soonest = (Int.max_value(), 0)
  for route, queue in @queues {
    first = queue.waiting.peek() else continue
    if is_earlier(first, soonest) and queue.takers.any(id => @workers[id].is_free(@now)) {
      best = route
      soonest = first
    }
  }

  best
}

fn Simulation.start_job(edit self, route: Route) {
  edit queue = @queues.get(route) else panic("the route has a queue")
  (_, id) = queue.waiting.pop(is_earlier) else panic("the queue has a ticket")
  taker =
    best_taker(@workers, queue.takers, @tickets[id], @now) else panic("the queue has a free taker")
  prove @places_of(id) == (old self).places_of(id) - 1
  prove every other: TicketId {
    other == id or @places_of(other) == (old self).places_of(other)
  }

  @assign(id, taker)
}

fn Simulation.assign(edit self, id: TicketId, taker: PersonId) {
  proved require @places_of(id) == 0
  proved require @tickets.get(id) is some(waiting)
    and not waiting.is_resolved()
    and @workers.get(taker) is some(free)
    and free.job is none
    and waiting.can_go_to(free.person, @now)
    and respects_owner(@policy, waiting, taker, @now)
  claim not @is_lost(id)

  prove every other in @workers { other.job?.ticket != id }
  proof unplaced_is_unqueued(self, id)
  edit ticket = @tickets[id]
  edit worker = @workers[taker]
  ticket.hand_to(worker.person, @now)
  worker.job = Job { ticket: id, since: @now, done_at: @now + ticket.minutes_to_finish(taker) }
}

// Prefers the owner, then whoever has least to reread, and then whoever has been free longest.
fn best_taker(workers: [Worker], takers: [PersonId], ticket: Ticket, now: Minute) -> PersonId? {
  claim if result is some(taker) { ticket.can_go_to(workers[taker].person, now) }
  claim if result is some(taker) { workers[taker].job is none and not ticket.is_resolved() }

  // Most queues have only one taker, and then there's nothing to weigh up.
  if takers is [only] {
    return if workers[only].can_take(ticket, now) { only } else { none }
  }

  takers
    .filter(id => workers[id].can_take(ticket, now))
    .min_by(id => (ticket.owner() != id, ticket.unread(id), workers[id].free_since))
}

fn Worker.can_take(self, ticket: Ticket, now: Minute) -> Bool {
  @job is none and ticket.can_go_to(@person, now)
}
