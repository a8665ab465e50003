// The desk as its manager describes it, in a JSON file.
import format { Flat }
import json { Json }
import time
import ./calendar { Schedule }
import ./ledger { ClockKind, Promise }
import ./lengths { Effort, Length, PositiveLength, Wait, WorkingTime, without_days }

pub type Count = Int where it >= 1, "must be at least 1"
pub type Percent = F64 where 0.0 <= it <= 100.0, "must be from 0 to 100"
pub type Positive = F64 where it > 0.0, "must be above 0"
pub type Replies = F64 where it >= 1.0, "must be at least 1"
pub type Name = Text where is_name(it), "can't be blank or have control characters"

fn is_name(text: Str) -> Bool {
  not text.is_blank() and not text.chars.any(char => char.is_unsafe_to_print())
}

pub type Team = desk | engineers

// People who have the same hours and skills.
pub data Shift {
  name: Name,
  team: Team,
  people: Count,
  skills: List<Name>,
  schedule: Flat<Schedule>,
  cover: Text? = none,  // The name of the shift that stands in while this one is away.
}

// Customers only write during their hours, and `answers_in` counts only those.
pub data Region {
  name: Name,
  tickets_per_week: Positive,
  answers_in: Wait,
  schedule: Flat<Schedule>,
  business_hours: Schedule? = none,
}

// The hours that a business promise counts.
pub fn Region.promised_hours(self) -> read Schedule {
  if @business_hours is some(own) { own } else { @schedule.value }
}

pub data Priority {
  name: Name,
  share: Count = 1,
  first_reply: PositiveLength,
  next_reply: PositiveLength,
  resolution: PositiveLength? = none,
  clock: ClockKind = :always,
}

pub fn Priority.promise(self) -> Promise {
  Promise {
    first_reply: @first_reply.minutes,
    next_reply: @next_reply.minutes,
    resolution: @resolution?.minutes,
    clock: @clock,
  }
}

// The tickets that need one skill. Replies and efforts are averages.
pub data Topic {
  skill: Name,
  share: Count = 1,
  replies: Replies,
  reply_effort: Effort,
  escalation: Escalation? = none,
  reopen_percent: Percent = 0.0,
} where reopen_percent < 100.0, "reopen_percent must be below 100, or no ticket would ever end"

pub data Escalation { percent: Percent, effort: Effort }

// The average work that's left before the customer hears back, once this team has the ticket.
pub fn Topic.usual_work(self, team: Team) -> Int {
  if team == :engineers and @escalation is some(escalation) {
    escalation.effort.minutes + @reply_effort.minutes
  } else {
    @reply_effort.minutes
  }
}

// What it takes to catch up on a case that someone else has worked on.
pub data Rereading { base: WorkingTime, per_reply: WorkingTime }

pub data Desk {
  starts: time.Date,
  shifts: List<Shift>,
  regions: List<Region>,
  priorities: List<Priority>,
  topics: List<Topic>,
  reopens_after: Wait = WorkingTime { minutes: 16 * 60 },
  rereading: Rereading,
}

pub Desk is Json

pub fn Desk.most_usual_work(self, team: Team) -> Int {
  claim every topic in @topics { topic.usual_work(team) <= result }

  @topics.map(topic => topic.usual_work(team)).max() else panic("a desk has topics")
}

pub data Invalid { message: Text }

pub fn parse(source: [u8]) -> Desk {
  desk = json.decode_strict<Desk>(source, accepts_non_finite: false) catch e {
    fail Invalid { message: "{e}" }
  }

  check_names("shifts", desk.shifts.map(shift => shift.name))
  check_names("regions", desk.regions.map(region => region.name))
  check_names("priorities", desk.priorities.map(priority => priority.name))
  check_names("topics", desk.topics.map(topic => topic.skill))
  check_skills(desk)
  for shift in desk.shifts { check_cover(desk, shift) }
  for priority in desk.priorities { check_promises(priority) }
  desk
}

fn check_names(list: Str, names: [Name]) {
  if names.is_empty() { fail Invalid { message: "\"{list}\" can't be empty" } }

  var seen = Set<Text>()
  for name in names {
    if seen.has(name) { fail Invalid { message: "\"{list}\" has \"{name}\" twice" } }
    seen.add(name)
  }
}

fn check_cover(desk: Desk, shift: Shift) {
  name = shift.cover else return
  mistake: Str = match desk.shifts.first_where(other => other.name == name) {
    none => "no shift has that name"
    some(cover) if cover.name == shift.name => "a shift can't cover for itself"
    some(cover) if cover.team != shift.team => "that shift is in the other team"
    some(_) => return
  }

  fail Invalid { message: "the \"cover\" of shift \"{shift.name}\" is \"{name}\", but {mistake}" }
}

// Finding when a business reply is due takes a step for each workday of its promise.
const max_business_reply_hours = 9999

// A promise is only working time if its priority's clock says so, so its type can't check that.
fn check_promises(priority: Priority) {
  if priority.clock != :business { return }

  var promises: List<Length> = [priority.first_reply, priority.next_reply]
  if priority.resolution is some(resolution) { promises.push(resolution) }
  if promises.any(promise => promise.in_working_time() is none) {
    fail Invalid {
      message: "write the business promises of priority \"{priority.name}\" {without_days}",
    }
  }

  if max(priority.first_reply.minutes, priority.next_reply.minutes)
      > 60 * max_business_reply_hours {
    fail Invalid {
      message: "the business \"first_reply\" and \"next_reply\" of priority \"{priority.name}\" "
        + "can't be over {max_business_reply_hours}h",
    }
  }
}

// A ticket that nobody can take would wait forever, and a skill with no topic is likely a typo.
fn check_skills(desk: Desk) {
  for shift in desk.shifts {
    for skill in shift.skills {
      if not desk.topics.any(topic => topic.skill == skill) {
        fail Invalid { message: "no topic needs the skill \"{skill}\" of shift \"{shift.name}\"" }
      }
    }
  }

  for topic in desk.topics {
    if not desk.shifts.any(shift => shift.serves(:desk, topic.skill)) {
      fail Invalid { message: "no desk shift has the skill \"{topic.skill}\"" }
    }

    escalates = topic.escalation is some(escalation) and escalation.percent > 0.0
    if escalates and not desk.shifts.any(shift => shift.serves(:engineers, topic.skill)) {
      fail Invalid { message: "\"{topic.skill}\" is escalated, but no engineers have that skill" }
    }
  }
}

pub fn Shift.serves(self, team: Team, skill: Str) -> Bool {
  @team == team and @skills.any(known => known == skill)
}
