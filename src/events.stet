// Passes the time, jumping from each minute when something happens to the next.
part of simulation

fn Simulation.run(edit self) {
  proved require every id: TicketId { not @is_lost(id) }
  proved require @has_no_overtime()
  claim if succeeds {
    every ticket in @tickets { ticket.is_resolved() }
  }

  while @unresolved > 0 {
    invariant @has_no_overtime()

    next = @next_event()
    if next < @now { panic("time never runs backward") }
    if next == end_of_time {
      fail EndlessWait { policy: @policy, site: :shift, name: @awaited_shift().name }
    }

    @now = next

    // Everyone's hours come first, since where a ticket goes next depends on its owner's.
    gone_home = @end_workdays()
    @end_jobs()
    for owner in gone_home { @reconsider_queue(owner) }

    @hear_from_customers()
    while @most_urgent_route() is some(route) { @start_job(route) }
  }
}

fn Simulation.next_event(self) -> Minute {
  // Time never jumps over the end of the workday of someone who has a job.
  claim every worker in @workers { worker.job is none or result <= worker.person.workday.end }

  customer_writes = if @incoming.peek() is some((at, _)) { at } else { end_of_time }
  var next = customer_writes
  for worker in @workers { next = min(next, worker.next_event(@now)) }

  // Someone who comes in only matters if they may take a waiting ticket. It does no harm to stop
  // for the others, except on an idle desk, which could then step through years of empty workdays.
  // The queues are slow to go through, so that's only done when it could save such a stop.
  is_idle_stop = next < customer_writes and @workers.all(worker => worker.job is none)
  if is_idle_stop { min(customer_writes, @next_taker_in()) } else { next }
}

// When they next put a job down or come in. Someone who's free on shift has no ticket waiting for
// them, so their going home is no event.
fn Worker.next_event(self, now: Minute) -> Minute {
  workday = @person.workday
  if @job is some(job) { return min(job.done_at, workday.end) }
  if now < workday.start { workday.start } else { end_of_time }
}

// On an idle desk, when someone next comes in who may take a waiting ticket.
fn Simulation.next_taker_in(self) -> Minute {
  var next = end_of_time
  for _, queue in @queues {
    if queue.waiting.is_empty() { continue }
    for id in queue.takers { next = min(next, @workers[id].person.workday.start) }
  }

  next
}

// Once nothing more can happen, the shift of someone who would have to take a waiting ticket.
fn Simulation.awaited_shift(self) -> read Shift {
  for _, queue in @queues {
    if not queue.waiting.is_empty() { return @shift_of(queue.takers[0]) }
  }

  panic("an unresolved ticket is waiting somewhere")
}

// Ends the workdays that are over, and returns who has gone home.
fn Simulation.end_workdays(edit self) -> List<PersonId> {
  proved require every worker in @workers {
    worker.job is none or @now <= worker.person.workday.end
  }

  claim if succeeds { @has_current_workdays() }

  var gone_home = List<PersonId>()
  for id in 0..@workers.size {
    edit person = @workers[id].person
    if person.workday.end <= @now {
      person.workday = @desk.shifts[person.shift].schedule.value.next_span(@now)

      // With round-the-clock hours, the next workday has already begun.
      if not person.is_on_shift(@now) { gone_home.push(id) }
    }
  }

  gone_home
}

// Ends the jobs that are done, and those of people who have gone home.
fn Simulation.end_jobs(edit self) {
  proved require @has_current_workdays()
  claim if succeeds { @has_no_overtime() }

  for id in 0..@workers.size {
    job = @workers[id].job else continue
    if job.done_at == @now or not @workers[id].person.is_on_shift(@now) {
      @workers[id].job = none
      @workers[id].free_since = @now
      @record_work(job)
    }
  }
}

fn Simulation.record_work(edit self, job: Job) {
  proved require @has_current_workdays()
  proved require @places_of(job.ticket) == 0
  proved require @tickets.get(job.ticket) is some(ticket) and ticket.owner_may_work(job.since, @now)
  claim if succeeds { not @is_lost(job.ticket) }

  prove every worker in @workers { worker.job?.ticket != job.ticket }
  proof unplaced_is_unqueued(self, job.ticket)
  region = @tickets[job.ticket].script.region
  @tickets[job.ticket].work(Span { start: job.since, end: @now }, edit @business_hours[region])
  if @tickets[job.ticket].is_resolved() { @unresolved -= 1 }
  @pass_on(job.ticket)
}

fn Simulation.hear_from_customers(edit self) {
  proved require @has_current_workdays()

  while @incoming.peek() is some((at, id)) and at == @now {
    @incoming.pop(is_earlier)
    @receive(id)
  }
}

fn Simulation.receive(edit self, id: TicketId) {
  proved require @has_current_workdays()
  proved require @places_of(id) == 0
  claim if succeeds { not @is_lost(id) }

  // A new ticket is the desk's from the start.
  if @tickets[id].team() is none {
    proof unplaced_is_unqueued(self, id)
    region = @tickets[id].script.region
    @tickets[id].hear_from_customer(@now, edit @business_hours[region])
  }

  @pass_on(id)
}

// When the customer, who has just been left this ticket, will write again.
fn Simulation.next_written_at(self, ticket: Ticket) -> Minute {
  region = @desk.regions[ticket.script.region]
  hours = region.schedule.value
  hours.after_working(@now, ticket.step().effort) catch e {
    if hours.holidays.never_end() {
      fail EndlessWait { policy: @policy, site: :region, name: region.name }
    }

    fail e
  }
}
