// Plays several runs under every policy, and adds up what happened.
import cores
import ./calendar { Span }
import ./desk { Desk, Team }
import ./overload { Demand, effort_in }
import ./policy { Policy }
import ./simulation { is_full_play }
import ./staff
import ./ticket { Ticket }
import ./workload

// Tickets are opened during the period, though they may be resolved after it.
pub data Study { desk: Desk, period: Span, seed: Int }

pub fn Study.new(desk: Desk, months: Int, seed: Int) -> Study {
  claim if succeeds { identical(result.desk, desk) and result.seed == seed }

  Study { desk, period: calendar.months_from(desk.starts, months), seed }
}

// Runs are numbered from 1.
pub fn Study.play(self, policy: Policy, run: Int) -> List<Ticket> {
  // The tickets are drawn from the desk, the period, the seed and the run, whatever the policy.
  claim if succeeds {
    is_full_play(result, @desk, workload.draw(@desk, @period, @seed, run))
  }

  simulation.play(@desk, policy, @period, workload.draw(@desk, @period, @seed, run))
}

// What some runs came to. The work and the staffed time are the same under every policy.
pub data Comparison {
  runs: Int,
  summaries: List<Summary>,     // For each policy, in their order.
  staffed_by_shift: List<Int>,  // The minutes on duty during the period, over all the runs.
  demand: Demand,
}

pub fn Study.compare(self, runs: Int) -> Comparison {
  claim if succeeds {
    result.summaries.size == Policy.all.size and every at, summary in result.summaries {
      identical(summary, @summarize(Policy.all[at], runs))
    }
  }

  // Each team is given the effort of the very tickets that the policies play.
  claim if succeeds {
    result.demand.total(:desk) == @effort_drawn(:desk, runs)
      and result.demand.total(:engineers) == @effort_drawn(:engineers, runs)
  }

  summaries = cores.map(Policy.all, policy => @summarize(policy, runs))
  staffed_by_shift =
    @desk.shifts.map(shift => runs * shift.people * shift.schedule.value.minutes_in(@period))
  Comparison { runs, summaries, staffed_by_shift, demand: @demand(runs) }
}

// The team's effort on all the tickets that are drawn for these runs.
spec fn Study.effort_drawn(self, team: Team, runs: Int) -> Int {
  if runs <= 0 { return 0 }
  if workload.draw(@desk, @period, @seed, runs) returns scripts {
    return @effort_drawn(team, runs - 1) + scripts.sum(one => effort_in(one, team))
  }

  0
}

// It draws the tickets again, since keeping every run's would take a lot of memory.
fn Study.demand(self, runs: Int) -> Demand {
  var demand = Demand(@desk)
  for done in 0..runs {
    invariant demand.total(:desk) == @effort_drawn(:desk, done)
    invariant demand.total(:engineers) == @effort_drawn(:engineers, done)

    demand.add_run(workload.draw(@desk, @period, @seed, done + 1))
  }

  demand
}

spec fn lives_of(tickets: [Ticket]) -> [Int] {
  tickets.map(ticket => ticket.ledger.last_move - ticket.ledger.opened)
}

fn Study.summarize(self, policy: Policy, runs: Int) -> Summary {
  // Every policy is judged on the same runs, and on every ticket of each.
  claim if succeeds {
    result.policy == policy
      and result.by_run.size == max(runs, 0)
      and every at, tally in result.by_run { tally.lives == lives_of(@play(policy, at + 1)) }
  }

  var summary = Summary(@desk, policy)
  for run in 1..=runs { summary.add_run(self, @play(policy, run)) }
  summary
}

// Totals over some resolved tickets. Times are in minutes.
pub type Tally {
  pub readonly lives: List<Int> = [],
  pub readonly with_customer: Int = 0,
  pub readonly with_desk: Int = 0,
  pub readonly with_engineers: Int = 0,
  pub readonly replies: Int = 0,
  pub readonly late_replies: Int = 0,
  pub readonly promised_resolutions: Int = 0,
  pub readonly late_resolutions: Int = 0,
  pub readonly let_down: Int = 0,  // The tickets on which any promise was missed.
  pub readonly escalations: Int = 0,
  pub readonly reopenings: Int = 0,
  pub readonly handovers: Int = 0,
  pub readonly rereading: Int = 0,
}
  // Adding up loses no minute, and counts none twice.
  claim @with_customer + @with_desk + @with_engineers == @lives.sum()
  // Each late resolution lets a ticket down, and late replies let some down.
  claim 0 <= @late_resolutions <= @let_down <= @lives.size
  claim if @late_replies > 0 { @let_down > 0 }
  claim @late_resolutions <= @promised_resolutions

pub fn Tally.tickets(self) -> Int { @lives.size }

spec fn has_late_resolution(ticket: Ticket) -> Bool {
  ticket.ledger.promise.resolution is some(limit) and ticket.ledger.promise_clock > limit
}

// It's `earlier` with these tickets added. A party's minutes go to its own total, and no missed
// promise is hidden or made up.
spec fn Tally.adds_to(self, earlier: Tally, tickets: [Ticket]) -> Bool {
  @with_customer == earlier.with_customer + tickets.sum(one => one.ledger.with_customer)
    and @with_desk == earlier.with_desk + tickets.sum(one => one.ledger.with_desk)
    and @with_engineers == earlier.with_engineers + tickets.sum(one => one.ledger.with_engineers)
    and @replies == earlier.replies + tickets.sum(one => one.ledger.replies)
    and @late_replies == earlier.late_replies + tickets.sum(one => one.ledger.late_replies)
    and @promised_resolutions
      == earlier.promised_resolutions
        + tickets.count(one => one.ledger.promise.resolution is not none)
    and @late_resolutions == earlier.late_resolutions + tickets.count(has_late_resolution)
    and @let_down
      == earlier.let_down
        + tickets.count(one => one.ledger.late_replies > 0 or has_late_resolution(one))
}

fn Tally.add(edit self, ticket: Ticket) {
  claim @adds_to(old self, [ticket])

  ledger = ticket.ledger
  @lives.push(ledger.life().minutes())
  @with_customer += ledger.with_customer
  @with_desk += ledger.with_desk
  @with_engineers += ledger.with_engineers
  @replies += ledger.replies
  @late_replies += ledger.late_replies
  if ledger.promise.resolution is not none { @promised_resolutions += 1 }
  if ledger.is_resolution_late() { @late_resolutions += 1 }
  if ledger.is_resolution_late() or ledger.late_replies > 0 { @let_down += 1 }
  @escalations += ledger.count(:escalate)
  @reopenings += ledger.count(:reopen)
  @handovers += ticket.handovers
  @rereading += ticket.minutes_reread()
}

// How one policy did. The lists by region, priority and shift are in the desk's order.
pub type Summary {
  pub readonly policy: Policy,
  pub readonly all: Tally = Tally {},
  pub readonly by_run: List<Tally> = [],
  pub readonly by_region: List<Tally>,
  pub readonly by_priority: List<Tally>,
  pub readonly worked_by_shift: List<Int>,  // The minutes spent on tickets during the period.
  pub readonly open_at_end: Int = 0,
}
  // The total has just the tickets of the runs.
  claim @all.lives == @by_run.flat_map(run => run.lives)

fn Summary.new(desk: Desk, policy: Policy) -> Summary {
  claim result.all == Tally {}

  Summary {
    policy,
    by_region: desk.regions.map(_ => Tally {}),
    by_priority: desk.priorities.map(_ => Tally {}),
    worked_by_shift: List.filled(desk.shifts.size, 0),
  }
}

fn Summary.add_run(edit self, study: Study, tickets: [Ticket]) {
  claim if succeeds {
    @by_run.last() is some(added)
      and @by_run == old @by_run + [added]
      and added.lives == lives_of(tickets)
  }

  claim if succeeds { @all.adds_to(old @all, tickets) }

  people = staff.hire(study.desk, study.period.start)
  var run = Tally {}
  for at, ticket in tickets {
    invariant run.lives == lives_of(tickets[..at])

    // The totals have gained just the tickets so far.
    invariant @all.adds_to(old @all, tickets[..at])

    run.add(ticket)
    @all.add(ticket)
    @by_region[ticket.script.region].add(ticket)
    @by_priority[ticket.script.priority].add(ticket)
    if ticket.ledger.last_move > study.period.end { @open_at_end += 1 }
    for sitting in ticket.sittings {
      @worked_by_shift[people[sitting.person].shift] += sitting.span.overlap(study.period)
    }
  }

  @by_run.push(run)
}
