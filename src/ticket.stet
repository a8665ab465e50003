// A ticket as it's played: who owns it, who has read it, and how far the work has come.
import ./business_hours { BusinessHours }
import ./calendar { Minute, Span }
import ./desk { Desk, Name, Rereading, Team }
import ./ledger { Ledger }
import ./staff { Person, PersonId, is_away, may_work }
import ./workload { Script, Step }

// An unbroken spell of one person's work, of which the first `rereading` minutes were catching up.
pub data Sitting { person: PersonId, span: Span, rereading: Int }

pub type Ticket {
  pub readonly desk: ProofOnly<Desk>,
  pub readonly script: Script,
  pub readonly skill: Name,
  pub readonly ledger: Ledger,
  pub readonly sittings: List<Sitting> = [],
  pub readonly handovers: Int = 0,
  desk_owner: PersonId? = none,
  engineer: PersonId? = none,
  rereading: Rereading,
  // How much of the case each person knows, in the minutes that it would take to read that much.
  known: Map<PersonId, Int> = Map(),
  effort_spent: Int = 0,  // On the current step.
}
  // The ledger follows the script, so each wait is charged to the party whose move it was.
  claim @ledger.opened == @script.opened
  claim @ledger.turns.size <= @script.steps.size
    and every at, turn in @ledger.turns { turn.move == @script.steps[at].move }
  claim @has_terms_of(@desk)
  claim every method { @script == old @script and identical(@desk, old @desk) }
  // Nobody has worked on it for a minute outside their shift, or without its skill.
  claim every sitting in @sittings {
    any team: Team {
      may_work_through(@desk, sitting.person, team, @skill, sitting.span)
    }
  }
  // There's no way around the rule on `hand_to`.
  claim every method except [hand_to] {
    @desk_owner == old @desk_owner and @engineer == old @engineer
  }
  // Nothing that's done to a ticket turns its clock back, forgives a late reply or eases a promise.
  claim every method {
    @ledger.promise_clock >= old @ledger.promise_clock
      and @ledger.late_replies >= old @ledger.late_replies
      and @ledger.opened == old @ledger.opened
      and @ledger.promise == old @ledger.promise
  }

// It needs the skill of its own topic, and is judged by the promises of its own priority, in the
// business hours of its own region.
spec fn Ticket.has_terms_of(self, desk: Desk) -> Bool {
  topic = desk.topics.get(@script.topic) else return false
  priority = desk.priorities.get(@script.priority) else return false
  region = desk.regions.get(@script.region) else return false
  @skill == topic.skill
    and @ledger.promise.first_reply == priority.first_reply.minutes
    and @ledger.promise.next_reply == priority.next_reply.minutes
    and @ledger.promise.resolution == priority.resolution?.minutes
    and @ledger.promise.clock == priority.clock
    and identical(@ledger.business_hours, region.business_hours else region.schedule.value)
}

spec fn may_work_through(desk: Desk, id: PersonId, team: Team, skill: Name, span: Span) -> Bool {
  every minute in span.start..span.end { may_work(desk, id, team, skill, minute) }
}

// It waits for a team, and its owner there has the skill and is on shift for all of these minutes.
pub spec fn Ticket.owner_may_work(self, start: Minute, end: Minute) -> Bool {
  not @is_resolved()
    and @team() is some(team)
    and @owner() is some(owner)
    and every minute in start..end { may_work(@desk, owner, team, @skill, minute) }
}

pub fn Ticket.new(desk: Desk, script: Script) -> Ticket {
  claim result.script == script and identical(result.desk, desk)
  claim result.desk_owner is none and result.engineer is none

  Ticket {
    desk: proof_only(desk),
    script,
    skill: desk.topics[script.topic].skill,
    ledger: Ledger(
      desk.priorities[script.priority].promise(),
      desk.regions[script.region].promised_hours(),
      script.opened,
    ),
    rereading: desk.rereading,
  }
}

pub fn Ticket.is_resolved(self) -> Bool { @ledger.turns.size == @script.steps.size }

// The step that an unresolved ticket is waiting for.
pub fn Ticket.step(self) -> Step { @script.steps[@ledger.turns.size] }

// The team that has to make the next move, or none if the customer has to or it's resolved.
pub fn Ticket.team(self) -> Team? {
  claim (result == :desk) == (not @is_resolved() and @step().move is :reply | :escalate)
  claim (result == :engineers) == (not @is_resolved() and @step().move == :investigate)

  step = try @script.steps.get(@ledger.turns.size)
  match step.move.party {
    :customer => none
    :desk => :desk
    :engineers => :engineers
  }
}

// Its owner in the team that has to make the next move.
pub fn Ticket.owner(self) -> PersonId? {
  match try @team() {
    :desk => @desk_owner
    :engineers => @engineer
  }
}

// When it was last moved or worked on.
pub fn Ticket.waiting_since(self) -> Minute {
  if @sittings.last() is some(last) {
    max(last.span.end, @ledger.last_move)
  } else {
    @ledger.last_move
  }
}

// Its owner has been away at some time in its present wait for them.
pub spec fn Ticket.has_missed(self, owner: PersonId, now: Minute) -> Bool {
  any minute in @waiting_since()..=now { is_away(@desk, owner, minute) }
}

pub fn Ticket.can_go_to(self, person: Person, now: Minute) -> Bool {
  person.is_on_shift(now) and @team() is some(team) and person.is_qualified(team, @skill)
}

pub fn Ticket.hand_to(edit self, person: Person, now: Minute) {
  proved require person.workday.start <= now < person.workday.end
  proved require person.skills.has(@skill) and @team() == person.team

  // The desk's own file has to agree, so a Person with the wrong skills or hours won't do.
  proved require may_work(@desk, person.id, person.team, @skill, now)
  claim @owner() == person.id
  claim person.team == :desk or @desk_owner == old @desk_owner
  claim person.team == :engineers or @engineer == old @engineer

  // The promise clock, and so the time that the reply is due, are as they were.
  claim identical(@ledger, old @ledger)

  if @owner() is some(previous) and previous != person.id { @handovers += 1 }
  match person.team {
    :desk => @desk_owner = person.id
    :engineers => @engineer = person.id
  }
}

// The minutes that this person has to read before they can work. Nobody rereads a new ticket.
pub fn Ticket.unread(self, person: PersonId) -> Int {
  if @sittings.is_empty() { 0 } else { @reading_time() - (@known.get(person) else 0) }
}

fn Ticket.reading_time(self) -> Int {
  @rereading.base.minutes + @rereading.per_reply.minutes * @ledger.replies
}

pub fn Ticket.minutes_to_finish(self, person: PersonId) -> Int {
  @unread(person) + @step().effort - @effort_spent
}

// The owner catches up and then works, and makes the move if that's enough. Neither reading nor
// work is ever lost, so even a case that takes longer than a shift to read comes to an end.
pub fn Ticket.work(edit self, span: Span, edit hours: BusinessHours) {
  proved require @owner_may_work(span.start, span.end)
  proved require identical(hours.schedule, @ledger.business_hours)

  // The sitting is written down as it happened, and any move is made as it ends.
  claim @sittings.last() is some(sitting)
    and @sittings == old @sittings + [sitting]
    and sitting.span == span
    and sitting.person == (old self).owner()
  claim identical(@ledger, old @ledger) or @ledger.last_move == span.end

  person = @owner() else panic("a ticket is handed to someone before they work on it")
  if span.minutes() > @minutes_to_finish(person) { panic("a sitting ends with its step") }

  unread = @unread(person)
  rereading = min(unread, span.minutes())
  @sittings.push(Sitting { person, span, rereading })
  @effort_spent += span.minutes() - rereading
  if @effort_spent == @step().effort {
    @ledger.record(@step().move, span.end, edit hours)
    @effort_spent = 0
  }

  // This comes after the move, since nobody has to read their own reply.
  @known[person] = @reading_time() - (unread - rereading)
}

pub fn Ticket.hear_from_customer(edit self, now: Minute, edit hours: BusinessHours) {
  require @team() is none
  proved require identical(hours.schedule, @ledger.business_hours)

  // All of this wait was the customer's.
  claim @ledger.with_customer == old @ledger.with_customer + now - old @ledger.last_move
  claim @ledger.last_move == now and @ledger.promise_clock == old @ledger.promise_clock

  @ledger.record(@step().move, now, edit hours)
}

pub fn Ticket.minutes_reread(self) -> Int { @sittings.sum(sitting => sitting.rereading) }
