// Finds where there's more work than hours to do it in, which no policy can make up for.
import ./desk { Desk, Name, Team }
import ./workload { Script }

// The minutes of effort that some tickets need from each team, by topic, without rereading.
pub type Demand { desk: List<Int>, engineers: List<Int> }

pub fn Demand.new(desk: Desk) -> Demand {
  Demand { desk: List.filled(desk.topics.size, 0), engineers: List.filled(desk.topics.size, 0) }
}

pub fn Demand.add(edit self, script: Script) {
  for step in script.steps {
    match step.move.party {
      :customer => {}
      :desk => @desk[script.topic] += step.effort
      :engineers => @engineers[script.topic] += step.effort
    }
  }
}

fn Demand.by_topic(self, team: Team) -> [Int] {
  match team {
    :desk => @desk
    :engineers => @engineers
  }
}

// In minutes. One with no `skill` is about the whole team.
pub data Overload { skill: Name?, work: Int, staffed: Int }

// The whole team if it has too much work, and otherwise each of its topics that has.
pub fn Demand.overloads(self, desk: Desk, team: Team, staffed_by_shift: [Int]) -> List<Overload> {
  whole = Overload {
    skill: none,
    work: @by_topic(team).sum(),
    staffed: staffed_for(desk, team, none, staffed_by_shift),
  }

  if whole.work > whole.staffed { return [whole] }

  var found = List<Overload>()
  for at, topic in desk.topics {
    work = @by_topic(team)[at]
    staffed = staffed_for(desk, team, topic.skill, staffed_by_shift)
    if work > staffed { found.push(Overload { skill: topic.skill, work, staffed }) }
  }

  found
}

fn staffed_for(desk: Desk, team: Team, skill: Name?, staffed_by_shift: [Int]) -> Int {
  var total = 0
  for at, shift in desk.shifts {
    is_able = if skill is some(name) { shift.serves(team, name) } else { shift.team == team }
    if is_able { total += staffed_by_shift[at] }
  }

  total
}
