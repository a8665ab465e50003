// The people on the desk and in engineering, and who may take a ticket.
import ./calendar { Minute, Span }
import ./desk { Desk, Name, Team }

// A position in the list that `hire` returns.
pub type PersonId = Int

pub data Person {
  id: PersonId,
  name: Text,
  shift: Int,  // A position in the desk's shifts.
  team: Team,
  skills: List<Name>,
  workday: Span,  // The one in progress, or else the next.
}

pub fn hire(desk: Desk, now: Minute) -> List<Person> {
  var people = List<Person>()
  for index, shift in desk.shifts {
    workday = shift.schedule.value.next_span(now)
    for number in 1..=shift.people {
      people.push(Person {
        id: people.size,
        name: "{shift.name} {number}",
        shift: index,
        team: shift.team,
        skills: shift.skills,
        workday,
      })
    }
  }

  people
}

pub fn Person.is_on_shift(self, now: Minute) -> Bool { @workday.start <= now < @workday.end }

pub fn Person.is_qualified(self, team: Team, skill: Name) -> Bool {
  @team == team and @skills.has(skill)
}
