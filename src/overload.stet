// Finds where there's more work than hours to do it in, which no policy can make up for.
import ./desk { Desk, Name, Team }
import ./workload { Script }

// The minutes of effort that some tickets need from each team, by topic, without rereading.
pub type Demand { desk: List<Int>, engineers: List<Int> }

pub spec fn Demand.total(self, team: Team) -> Int { @by_topic(team).sum() }

// The effort that was drawn for the team's moves in this conversation.
pub spec fn effort_in(script: Script, team: Team) -> Int {
  script.steps.sum(step => {
    match (team, step.move) {
      (:desk, :reply | :escalate) | (:engineers, :investigate) => step.effort
      else => 0
    }
  })
}

pub fn Demand.new(desk: Desk) -> Demand {
  claim result.total(:desk) == 0 and result.total(:engineers) == 0

  Demand { desk: List.filled(desk.topics.size, 0), engineers: List.filled(desk.topics.size, 0) }
}

pub fn Demand.add_run(edit self, scripts: [Script]) {
  // Each team is given the drawn effort of every ticket, and no more.
  claim @total(:desk) == (old self).total(:desk) + scripts.sum(one => effort_in(one, :desk))
  claim @total(:engineers)
    == (old self).total(:engineers) + scripts.sum(one => effort_in(one, :engineers))

  for script in scripts { @add(script) }
}

fn Demand.add(edit self, script: Script) {
  claim @total(:desk) == (old self).total(:desk) + effort_in(script, :desk)
  claim @total(:engineers) == (old self).total(:engineers) + effort_in(script, :engineers)

  for step in script.steps {
    match step.move.party {
      :customer => {}
      :desk => @desk[script.topic] += step.effort
      :engineers => @engineers[script.topic] += step.effort
    }
  }
}

fn Demand.by_topic(self, team: Team) -> [Int] {
  match team {
    :desk => @desk
    :engineers => @engineers
  }
}

// In minutes. One with no `skill` is about the whole team.
pub data Overload { skill: Name?, work: Int, staffed: Int }

spec fn team_minutes(desk: Desk, team: Team, staffed_by_shift: [Int]) -> Int {
  range_list(0, desk.shifts.size)
    .sum(at => if desk.shifts.get(at)?.team == team { staffed_by_shift.get(at) else 0 } else { 0 })
}

// The whole team if it has too much work, and otherwise each of its topics that has.
pub fn Demand.overloads(self, desk: Desk, team: Team, staffed_by_shift: [Int]) -> List<Overload> {
  // A team with more work than hours is always warned of, and no warning is false.
  claim (any found in result { found.skill is none })
    == (@total(team) > team_minutes(desk, team, staffed_by_shift))
  claim every found in result { found.work > found.staffed }

  whole = Overload {
    skill: none,
    work: @by_topic(team).sum(),
    staffed: staffed_for(desk, team, none, staffed_by_shift),
  }

  if whole.work > whole.staffed { return [whole] }

  var topics = List<Overload>()
  for at, topic in desk.topics {
    work = @by_topic(team)[at]
    staffed = staffed_for(desk, team, topic.skill, staffed_by_shift)
    if work > staffed { topics.push(Overload { skill: topic.skill, work, staffed }) }
  }

  topics
}

fn staffed_for(desk: Desk, team: Team, skill: Name?, staffed_by_shift: [Int]) -> Int {
  claim if skill is none { result == team_minutes(desk, team, staffed_by_shift) }

  var total = 0
  for at, shift in desk.shifts {
    is_able = if skill is some(name) { shift.serves(team, name) } else { shift.team == team }
    if is_able { total += staffed_by_shift[at] }
  }

  total
}
