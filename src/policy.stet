// The ownership policies, which differ in who gets a ticket first and when it waits for its owner.
import ./calendar { Minute, Span, minutes_shared }
import ./desk { Desk }
import ./staff { Person }

pub table Policy | title: Str       | meaning: Str {
  one_owner      | "one-owner"      | "whoever takes a ticket keeps it"
  local_owner    | "local-owner"    | "one owner, from a shift that shares the customer's hours"
  rescue         | "rescue"         | "handed on if its owner won't be back in time for the promise"
  follow_the_sun | "follow-the-sun" | "handed on whenever its owner is off shift"
  shared_queue   | "shared-queue"   | "never waits for its owner if someone else is free"
}

pub Policy is Shown {
  fn text(self) -> Text { @title }
}

pub Policy is FromText {
  misfit = "must be one-owner, local-owner, rescue, follow-the-sun or shared-queue"

  fn read(text: Str) -> Policy? { Policy.all.first_where(policy => policy.title == text) }
}

// Whom a ticket that has an owner waits for.
pub type Awaited = owner | owner_or_cover | anyone

// Whom a ticket waits for, if it needs work from this owner now. `start_by` is when work has to
// start for a reply of the usual length to be on time.
pub fn Policy.waits_for(self, desk: Desk, owner: Person, now: Minute, start_by: Minute) -> Awaited {
  // A workday that's over can't say whether its owner is at work, or when they'll be back.
  proved require now < owner.workday.end

  match self {
    :one_owner | :local_owner => if is_covered(desk, owner, now) { :owner_or_cover } else { :owner }
    :rescue if owner.is_on_shift(now) or owner.workday.start <= start_by => :owner
    :follow_the_sun if owner.is_on_shift(now) => :owner
    :rescue | :follow_the_sun | :shared_queue => :anyone
  }
}

// If a ticket waits for its owner alone, so does any with more time to spare. The simulation relies
// on this to leave an owner's whole queue alone.
pub proof fn less_urgent_waits(
  policy: Policy,
  desk: Desk,
  owner: Person,
  now: Minute,
  a: Minute,
  b: Minute,
) {
  require now < owner.workday.end and a <= b
  claim if policy.waits_for(desk, owner, now, a) returns :owner {
    if policy.waits_for(desk, owner, now, b) returns awaited { awaited == :owner }
  }
}

// The other policies have their own ways to let a ticket go, and ignore a shift's cover.
pub spec fn Policy.uses_cover(self) -> Bool { self is :one_owner | :local_owner }

// Whether this owner is away, and their shift has a cover.
fn is_covered(desk: Desk, owner: Person, now: Minute) -> Bool {
  shift = desk.shifts[owner.shift]

  // The calendar is slow, so it's asked last.
  shift.cover is not none and not owner.is_on_shift(now) and shift.schedule.value.is_away(now)
}

// For each region, how many of its minutes each shift works on the desk. The calendar is slow, so
// each schedule is only gone through once.
pub fn shared_hours(desk: Desk, period: Span) -> List<List<Int>> {
  on_desk = desk.shifts.map(shift => {
    if shift.team == :desk { shift.schedule.value.spans_in(period) } else { [] }
  })

  desk.regions.map(region => {
    writing = region.schedule.value.spans_in(period)
    on_desk.map(working => minutes_shared(working, writing))
  })
}

// The desk shifts with this skill that share at least half as much of the region's hours as the
// best of them does. If none shares any, that's all of them.
pub fn local_shifts(desk: Desk, shared_by_shift: [Int], skill: Str) -> List<Int> {
  var overlaps = Map<Int, Int>()
  for index, shift in desk.shifts {
    if shift.serves(:desk, skill) { overlaps[index] = shared_by_shift[index] }
  }

  most = overlaps.values().max() else panic("some desk shift has each topic's skill")
  overlaps.filter((_, minutes) => 2 * minutes >= most).keys()
}
