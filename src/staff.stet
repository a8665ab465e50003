// The people on the desk and in engineering, and who may take a ticket.
import ./calendar { Minute, Span }
import ./desk { Desk, Name, Shift, Team }

// A position in the list that `hire` returns.
pub type PersonId = Int

pub data Person {
  id: PersonId,
  name: Text,
  shift: Int,  // A position in the desk's shifts.
  team: Team,
  skills: List<Name>,
  workday: Span,  // The one in progress, or else the next.
}

spec fn headcount(shifts: [Shift]) -> Int { shifts.sum(shift => shift.people) }

// The position of this person's shift. People are numbered from 0, one shift after another.
pub spec fn shift_index(shifts: [Shift], person: PersonId) -> Int? {
  if shifts.size == 0 or person >= headcount(shifts) { return none }

  earlier = shifts[..shifts.size - 1]
  if person < headcount(earlier) { shift_index(earlier, person) } else { earlier.size }
}

// Whether the desk's file puts this person in the team, with the skill, and on shift at the minute.
pub spec fn may_work(desk: Desk, id: PersonId, team: Team, skill: Name, minute: Minute) -> Bool {
  index = shift_index(desk.shifts, id) else return false
  shift = desk.shifts.get(index) else return false
  shift.team == team and shift.skills.has(skill) and shift.schedule.value.is_working(minute)
}

// Whether the desk's file has this person away at the minute.
pub spec fn is_away(desk: Desk, id: PersonId, minute: Minute) -> Bool {
  index = shift_index(desk.shifts, id) else return false
  shift = desk.shifts.get(index) else return false

  // Asked in an `if`, this assumes nothing of the call. Otherwise every proof would assume it
  // returns.
  if shift.schedule.value.is_away(minute) returns true { return true }
  false
}

// Whether the desk's file names this person's shift as the cover of the owner's.
pub spec fn is_cover(desk: Desk, id: PersonId, owner: PersonId) -> Bool {
  index = shift_index(desk.shifts, id) else return false
  own_index = shift_index(desk.shifts, owner) else return false
  shift = desk.shifts.get(index) else return false
  own = desk.shifts.get(own_index) else return false
  own.cover == shift.name
}

// They have the team, the skills and the hours of their own shift.
pub spec fn Person.is_staff_of(self, desk: Desk) -> Bool {
  shift = desk.shifts.get(@shift) else return false
  shift_index(desk.shifts, @id) == @shift
    and @team == shift.team
    and @skills == shift.skills
    and every minute in @workday.start..@workday.end { shift.schedule.value.is_working(minute) }
}

pub fn hire(desk: Desk, now: Minute) -> List<Person> {
  claim if succeeds {
    result.size == headcount(desk.shifts)
      and every id, person in result { person.id == id and person.is_staff_of(desk) }
  }

  var people = List<Person>()
  for index, shift in desk.shifts {
    invariant people.size == headcount(desk.shifts[..index])

    workday = shift.schedule.value.next_span(now)
    for number in 1..=shift.people {
      proof numbered_in_turn(desk.shifts, index, people.size)
      people.push(Person {
        id: people.size,
        name: "{shift.name} {number}",
        shift: index,
        team: shift.team,
        skills: shift.skills,
        workday,
      })
    }
  }

  people
}

pub fn Person.is_on_shift(self, now: Minute) -> Bool { @workday.start <= now < @workday.end }

pub fn Person.is_qualified(self, team: Team, skill: Name) -> Bool {
  @team == team and @skills.has(skill)
}

proof fn numbered_in_turn(shifts: [Shift], index: Int, person: PersonId) {
  require 0 <= index < shifts.size
  require 0 <= person - headcount(shifts[..index]) < shifts[index].people
  claim shift_index(shifts, person) == index and person < headcount(shifts)

  if index < shifts.size - 1 { numbered_in_turn(shifts[..shifts.size - 1], index, person) }
}
