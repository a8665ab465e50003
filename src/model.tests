// Checks the simulation against a slow model that lives through every minute. The model calls none
// of the program's code.
import format { Flat }
import random { Rng }
import ./calendar { Schedule }
import ./desk { Desk, Escalation, Name, Priority, Region, Rereading, Shift, Team, Topic }
import ./fixtures { between, schedule, small_desk }
import ./ledger { Move }
import ./lengths { Length, WorkingTime }
import ./policy { Policy }
import ./simulation
import ./ticket { Ticket }
import ./workload { Script, Step }

const day = 24 * 60
const monday = 20_850 * day  // 2027-02-01
const skills: List<Name> = ["api", "billing"]
const promises = [(30, 90, 600), (240, 1200, 3000)]  // The first reply, the next, and resolution.
const usual_reply = 20
const usual_investigation = 120

// In UTC, on the first `days` days of the week. Holidays are days of February, from 1.
type Hours { from: Int, length: Int, days: Int, holidays: List<(Int, Int)> = [] }

fn Hours.has(self, minute: Int) -> Bool {
  since_monday = (minute - monday - @from * 60).floor_mod(7 * day)
  started_on = (minute - monday - @from * 60).floor_div(day) + 1
  since_monday / day < @days
    and since_monday % day < @length * 60
    and not @holidays.any(((first, last)) => first <= started_on <= last)
}

// Goes through the whole of this time off, to see if they'd have worked in it but for a holiday.
fn Hours.is_away(self, minute: Int) -> Bool {
  usual = Hours { ..self, holidays: [] }
  for step in [-60, 60] {
    var other = minute
    while not @has(other) {
      if usual.has(other) { return true }
      other += step
    }
  }

  false
}

// The agents of one shift are alike, and are listed together.
type Agent { team: Team, topics: List<Int>, hours: Hours, shift: Int = 0, cover: Int? = none }

type World {
  agents: List<Agent>,
  regions: List<Hours>,
  base: Int,
  per_reply: Int,
  business_hours: List<Hours?> = [none, none],  // For each region.
  is_business: List<Bool> = [false, false],     // For each priority.
}

fn World.counts(self, script: Script, minute: Int) -> Bool {
  if not @is_business[script.priority] { return true }
  if @business_hours[script.region] is some(own) { return own.has(minute) }
  @regions[script.region].has(minute)
}

type Outcome {
  customer: Int = 0,
  desk: Int = 0,
  engineers: Int = 0,
  promise_clock: Int = 0,
  late_replies: Int = 0,
  is_resolution_late: Bool = false,
  handovers: Int = 0,
  rereading: Int = 0,
  worked: List<(Int, Int)> = [],  // Each minute of work, and who did it.
}

type Case {
  script: Script,
  outcome: Outcome = Outcome {},
  at: Int = 0,
  progress: Int = 0,
  replies: Int = 0,
  clock: Int = 0,
  due: Int? = none,  // While the customer is waiting for a reply.
  owners: Map<Team, Int> = Map(),
  holder: Int? = none,
  is_released: Bool = false,
  unread: List<Int>,  // For each agent.
}

fn Case.is_open(self, now: Int) -> Bool { @script.opened <= now and @at < @script.steps.size }

fn Case.team(self) -> Team? {
  match @script.steps[@at].move {
    :reply | :escalate => :desk
    :investigate => :engineers
    :answer | :reopen => none
  }
}

fn Case.owner(self) -> Int? { @owners.get(try @team()) }

fn Case.time_left(self) -> Int {
  (first, next, _) = promises[@script.priority]
  allowed = if @replies == 0 { first } else { next }
  allowed - @clock
}

// The last minute at which a reply would be on time.
fn World.look_ahead(self, case: Case, now: Int) -> Int {
  var minute = now, left = case.time_left()
  loop {
    if @counts(case.script, minute) { left -= 1 }
    if left < 0 { return minute }
    minute += 1
  }
}

fn World.releases(self, policy: Policy, case: Case, now: Int) -> Bool {
  owner = case.owner() else return false
  hours = @agents[owner].hours
  match policy {
    :one_owner | :local_owner => @agents[owner].cover is not none and hours.is_away(now)
    :shared_queue => true
    :follow_the_sun => not hours.has(now)
    :rescue => {
      var back = now
      while not hours.has(back) { back += 60 - back % 60 }
      work = usual_reply + if case.team() == :engineers { usual_investigation } else { 0 }
      back > now and case.due is some(due) and back + work > due
    }
  }
}

fn World.is_local(self, agent: Agent, script: Script) -> Bool {
  customer = @regions[script.region]
  @agents
    .filter(other => other.team == :desk and other.topics.has(script.topic))
    .all(other => 2 * hours_shared(agent.hours, customer) >= hours_shared(other.hours, customer))
}

// In the week of new tickets.
fn hours_shared(a: Hours, b: Hours) -> Int {
  List
    .filled_by(7 * 24, hour => monday + hour * 60)
    .count(minute => a.has(minute) and b.has(minute))
}

fn World.may_take(self, policy: Policy, id: Int, case: Case, now: Int) -> Bool {
  agent = @agents[id]
  is_able =
    agent.hours.has(now) and case.team() == agent.team and agent.topics.has(case.script.topic)
  if not is_able { return false }
  if case.owner() is some(owner) {
    is_allowed = policy is not (:one_owner | :local_owner) or @agents[owner].cover == agent.shift
    return owner == id or case.is_released and is_allowed
  }

  policy != :local_owner or agent.team == :engineers or @is_local(agent, case.script)
}

// The minute that begins at `now` passes for one ticket.
fn Case.live(edit self, world: World, now: Int) {
  if @team() is some(team) {
    if team == :desk { @outcome.desk += 1 } else { @outcome.engineers += 1 }
    if world.counts(@script, now) {
      @clock += 1
      @outcome.promise_clock += 1
    }

    @outcome.is_resolution_late = @outcome.promise_clock > promises[@script.priority].2
  } else {
    @outcome.customer += 1
    if world.regions[@script.region].has(now) { @progress += 1 }
  }

  if @holder is some(id) {
    if @outcome.worked.is_empty() { @give_others_to_read(world.base) }
    @outcome.worked.push((now, id))
    if @unread[id] == 0 {
      @progress += 1
    } else {
      @unread[id] -= 1
      @outcome.rereading += 1
    }
  }

  step = @script.steps[@at]
  if @progress < step.effort { return }
  if step.move == :reply {
    if @time_left() < 0 { @outcome.late_replies += 1 }
    @give_others_to_read(world.per_reply)
    @replies += 1
    @clock = 0
    @due = none
  }

  @at += 1
  @progress = 0
  @holder = none
}

fn Case.give_others_to_read(edit self, minutes: Int) {
  for id in 0..@unread.size {
    if @holder != id { @unread[id] += minutes }
  }
}

fn World.play(self, policy: Policy, scripts: [Script]) -> List<Outcome> {
  var cases = scripts.map(script => Case { script, unread: List.filled(@agents.size, 0) })
  var last_worked = List.filled(@agents.size, 0), now = monday
  agent_ids = List.filled_by(@agents.size, id => Int(id))
  while cases.any(case => case.at < case.script.steps.size) {
    var waiting = List<Int>()
    for index, edit case in cases {
      if case.holder is some(id) and not @agents[id].hours.has(now) { case.holder = none }
      if case.is_open(now) and case.team() is not none and case.holder is none {
        if case.due is none { case.due = @look_ahead(case, now) }
        if @releases(policy, case, now) { case.is_released = true }
        waiting.push(index)
      }
    }

    for index in waiting.sorted_by(at => cases[at].due else panic("it was just set")) {
      able = agent_ids.filter(id => {
        cases.all(case => case.holder != id) and @may_take(policy, id, cases[index], now)
      })

      edit case = cases[index]
      taker =
        able.min_by(id => (case.owner() != id, case.unread[id], last_worked[id])) else continue
      if case.owner() is some(owner) and owner != taker { case.outcome.handovers += 1 }
      case.owners[@agents[taker].team] = taker
      case.holder = taker
      case.is_released = false
    }

    for edit case in cases {
      if case.holder is some(id) { last_worked[id] = now }
      if case.is_open(now) { case.live(self, now) }
    }

    now += 1
  }

  cases.map(case => case.outcome)
}

fn draw_hours(edit rng: Rng) -> Hours {
  Hours { from: rng.below(24), length: [4, 8, 8, 12, 24][rng.below(5)], days: rng.between(5, 7) }
}

fn draw_world(edit rng: Rng) -> World {
  var agents = List<Agent>()
  for team in Team.all {
    agents.push(Agent { team, topics: [0, 1], hours: draw_hours(edit rng) })
    for _ in 0..rng.below(4) {
      topic_count = rng.between(1, 2)
      topics = rng.sample([0, 1], topic_count)
      agents.push(Agent { team, topics, hours: draw_hours(edit rng) })
    }
  }

  rng.shuffle(edit agents)
  for id, edit agent in agents { agent.shift = id }
  World {
    agents,
    regions: [draw_hours(edit rng), draw_hours(edit rng)],
    base: [0, 7, 30, 600][rng.below(4)],  // The last is longer than most shifts.
    per_reply: [0, 3, 30][rng.below(3)],
  }
}

fn draw_holidays(edit rng: Rng) -> List<(Int, Int)> {
  List.filled_by(rng.below(3), _ => {
    first = rng.between(1, 10)
    (first, first + rng.below(4))
  })
}

// Anyone may have holidays, and most promises are in business hours.
fn draw_business_world(edit rng: Rng) -> World {
  var world = draw_world(edit rng)
  for edit agent in world.agents { agent.hours.holidays = draw_holidays(edit rng) }
  for edit hours in world.regions { hours.holidays = draw_holidays(edit rng) }
  for edit own in world.business_hours {
    if rng.chance(0.5) {
      own = Hours { ..draw_hours(edit rng), holidays: draw_holidays(edit rng) }
    }
  }

  for edit is_business in world.is_business { is_business = rng.chance(0.6) }
  world
}

// Most shifts have a holiday while the tickets are open, and a cover. Some have two people.
fn draw_covered_world(edit rng: Rng) -> World {
  var world = draw_world(edit rng)
  shifts = replace(edit world.agents, [])
  for shift in shifts {
    var agent = copy shift
    first = rng.between(4, 8)
    agent.hours.holidays = [(first, first + rng.below(2))] + draw_holidays(edit rng)
    others = shifts.filter(other => other.team == shift.team and other.shift != shift.shift)
    if rng.chance(0.8) { agent.cover = rng.choice(others)?.shift }
    world.agents.grow_by(rng.between(1, 2), agent)
  }

  for edit is_business in world.is_business { is_business = rng.chance(0.3) }
  world
}

// With a coarse `grain`, many things happen in the same minute.
fn draw_script(edit rng: Rng, grain: Int) -> Script {
  var moves = List<Move>()
  for round in 0..rng.between(1, 4) {
    if round > 0 {
      moves.push(if rng.chance(0.2) { :reopen } else { :answer })
    }

    if rng.chance(0.3) { moves.extend([:escalate, :investigate]) }
    moves.push(:reply)
  }

  Script {
    opened: monday + 3 * day + grain * rng.below(day / grain),
    region: rng.below(2),
    topic: rng.below(2),
    priority: rng.below(2),
    steps: moves.map(move => Step { move, effort: grain * rng.between(1, 120 / grain) }),
  }
}

fn Hours.schedule(self) -> Flat<Schedule> {
  clock = "{@from.zero_pad(2)}:00-{((@from + @length) % 24).zero_pad(2)}:00"
  off = @holidays.map(((first, last)) => "2027-02-{first.zero_pad(2)}..2027-02-{last.zero_pad(2)}")
  Flat(
    schedule("UTC", ["mon-fri", "mon-sat", "mon-sun"][@days - 5], clock, off.map(text => text[..]))
  )
}

fn length(minutes: Int) -> Length { Length { minutes } }
fn working(minutes: Int) -> WorkingTime { WorkingTime { minutes } }

fn World.desk(self) -> Desk {
  Desk {
    ..small_desk(),
    shifts: @agents.chunks_by(agent => agent.shift).map(alike => Shift {
      name: "shift {alike[0].shift}",
      team: alike[0].team,
      people: alike.size,
      skills: alike[0].topics.map(topic => skills[topic]),
      schedule: alike[0].hours.schedule(),
      cover: alike[0].cover.map(shift => "shift {shift}"),
    }),
    regions: List.filled_by(@regions.size, at => Region {
      ..small_desk().regions[0],
      schedule: @regions[at].schedule(),
      business_hours: @business_hours[at].map(hours => hours.schedule().value),
    }),
    priorities: List.filled_by(promises.size, at => Priority {
      name: "priority",
      first_reply: length(promises[at].0),
      next_reply: length(promises[at].1),
      resolution: length(promises[at].2),
      clock: if @is_business[at] { :business } else { :always },
    }),
    topics: skills.map(skill => Topic {
      skill,
      replies: 1.0,
      reply_effort: working(usual_reply),
      escalation: Escalation { percent: 30.0, effort: working(usual_investigation) },
    }),
    rereading: Rereading { base: working(@base), per_reply: working(@per_reply) },
  }
}

fn outcome_of(played: Ticket) -> Outcome {
  Outcome {
    customer: played.ledger.with_customer,
    desk: played.ledger.with_desk,
    engineers: played.ledger.with_engineers,
    promise_clock: played.ledger.promise_clock,
    late_replies: played.ledger.late_replies,
    is_resolution_late: played.ledger.is_resolution_late(),
    handovers: played.handovers,
    rereading: played.sittings.sum(sitting => sitting.rereading),
    worked: played.sittings.flat_map(sitting => {
      List.filled_by(sitting.span.minutes(), later => (sitting.span.start + later, sitting.person))
    }),
  }
}

// What the program makes of it.
fn World.simulated(self, policy: Policy, scripts: [Script]) -> List<Outcome> {
  week = between("2027-02-01 00:00", "2027-02-08 00:00")
  simulation.play(@desk(), policy, week, scripts).map(outcome_of)
}

// A desk, and the tickets to play on it.
type Trial { world: World, scripts: List<Script> }

fn Trial.expect_agreement(self, policy: Policy) {
  expect @world.simulated(policy, @scripts) == @world.play(policy, @scripts)
}

fn draw_trial(seed: Int, draw: fn(edit Rng) -> World, most_tickets: Int) -> Trial {
  var rng = random.new(seed)
  world = draw(edit rng)
  grain = [1, 30][rng.below(2)]
  scripts = List.filled_by(rng.between(1, most_tickets), _ => draw_script(edit rng, grain))
  Trial { world, scripts }
}

fn plain_trial(seed: Int) -> Trial { draw_trial(seed, draw_world, 10) }
fn business_trial(seed: Int) -> Trial { draw_trial(seed, draw_business_world, 10) }
fn covered_trial(seed: Int) -> Trial { draw_trial(seed, draw_covered_world, 20) }

// Every workday begins or ends at midnight, or both. Tickets come in the hours before it, and move
// only on the hour or the half hour.
fn midnight_trial(seed: Int) -> Trial {
  var rng = random.new(seed)
  var world = World { ..draw_world(edit rng), base: 0, per_reply: 0 }
  for edit agent in world.agents {
    (from, length) = [(0, 24), (0, 24), (0, 12), (12, 12)][rng.below(4)]
    agent.hours = Hours { from, length, days: 7 }
  }

  for edit hours in world.regions { hours = Hours { from: 0, length: 24, days: 7 } }
  scripts = List.filled_by(8, _ => {
    var script = draw_script(edit rng, 30)
    script.opened = monday + day - 30 * rng.below(8)
    if script.steps[0].move == :reply {
      script.steps.insert(0, Step { move: :investigate, effort: 30 })
      script.steps.insert(0, Step { move: :escalate, effort: 30 })
    }

    script
  })

  Trial { world, scripts }
}

test "the same people work the same minutes as in the model" (seed: Int, policy: Policy) {
  plain_trial(seed).expect_agreement(policy)
}

// A slow test gets only a few generated inputs, which are too few to reach the rarer rules.
test "the model agrees on a fixed set of desks" {
  set_time_limit(120s)
  plain_trial(each(100..160)).expect_agreement(each(Policy.all))
}

test "the model agrees when workdays, jobs and customers' waits end in the same minute" {
  set_time_limit(120s)
  midnight_trial(each(0..100)).expect_agreement(each(Policy.all))
}

test "the model agrees on holidays and business hours" (seed: Int, policy: Policy) {
  business_trial(seed).expect_agreement(policy)
}

test "the model agrees on a fixed set of desks with holidays and business hours" {
  set_time_limit(120s)
  business_trial(each(0..60)).expect_agreement(each(Policy.all))
}

test "the model agrees on cover" (seed: Int, policy: Policy) {
  covered_trial(seed).expect_agreement(policy)
}

test "the model agrees on a fixed set of desks with cover" {
  set_time_limit(120s)
  covered_trial(each(0..100)).expect_agreement(each(:one_owner, :local_owner))
}

test "cover changes nothing under the other three policies" {
  set_time_limit(120s)
  Trial { world, scripts } = covered_trial(each(0..60))
  policy: Policy = each(:rescue, :follow_the_sun, :shared_queue)
  var uncovered = copy world
  for edit agent in uncovered.agents { agent.cover = none }
  expect world.simulated(policy, scripts) == uncovered.simulated(policy, scripts)
}
