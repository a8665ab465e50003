// Tells one ticket's conversation, to show where its time went.
import unicode
import ./business_hours { BusinessHours }
import ./calendar { Minute, TimeZone, minutes_per_day }
import ./desk { Team }
import ./ledger { ClockKind, Ledger, Turn }
import ./staff { Person }
import ./study { Study }
import ./ticket { Sitting, Ticket }

pub fn render(study: Study, ticket: Ticket) -> Text {
  region = study.desk.regions[ticket.script.region]
  priority = study.desk.priorities[ticket.script.priority]
  var story = Story {
    zone: region.schedule.value.zone,
    people: staff.hire(study.desk, study.period.start),
    ledger: Ledger(ticket.ledger.promise, region.promised_hours(), ticket.ledger.opened),
    business_hours: BusinessHours(region.promised_hours(), ticket.ledger.opened),
  }

  story.rows.push(["When", "What happened", "Waited on", "For", "Promise clock"])
  story.add_event(ticket.ledger.opened, "The customer opens it")
  for turn in ticket.ledger.turns {
    story.add_turn(turn, ticket.sittings.filter(sitting => sitting.span.overlap(turn.span) > 0))
  }

  clock_note = match priority.clock {
    :always => ""
    :business => "The promise clock counts business hours only.\n"
  }

  "From {region.name}, about {ticket.skill}, with priority {priority.name}. "
    + "Times are in {story.zone}.\n{clock_note}\n"
    + unicode.format_table(story.rows, [:left, :left, :left, :right, :right])
    + "\n"
    + ending(ticket.ledger)
}

// The ledger is written again turn by turn, to read the promise clock as it was after each.
type Story {
  zone: TimeZone,
  people: List<Person>,
  ledger: Ledger,
  business_hours: BusinessHours,
  owner_names: Map<Team, Text> = Map(),
  rows: List<List<Text>> = [],
}
  claim identical(@business_hours.schedule, @ledger.business_hours)

fn Story.add_event(edit self, at: Minute, event: Str, figures: [Text] = []) {
  var row: List<Text> = [@zone.format("%a %d %b %H:%M", at), event]
  row.extend(figures)
  @rows.push(row)
}

fn Story.add_turn(edit self, turn: Turn, sittings: [Sitting]) {
  var mover = "The customer"
  for sitting in sittings {
    mover = @people[sitting.person].name
    @add_start(sitting)
    if sitting.span.end < turn.span.end { @add_event(sitting.span.end, "{mover} goes off shift") }
  }

  clock_when_due = @ledger.promise_clock + @ledger.time_left()
  @ledger.record(turn.move, turn.span.end, edit @business_hours)
  overdue = @ledger.promise_clock - clock_when_due
  clock = @ledger.promise.clock
  deed: Text = match turn.move {
    :reply if overdue > 0 => "replies, {length_on(clock, overdue)} late"
    :reply => "replies"
    :escalate => "escalates it"
    :investigate => "reports back"
    :answer => "answers"
    :reopen => "reopens it"
  }

  figures = [
    "{turn.move.party.name}",
    length(turn.span.minutes()),
    length_on(clock, @ledger.promise_clock),
  ]
  @add_event(turn.span.end, "{mover} {deed}", figures)
}

fn Story.add_start(edit self, sitting: Sitting) {
  person = @people[sitting.person]
  is_handover = @owner_names.get(person.team) is some(owner) and owner != person.name
  var event = "{person.name} {if is_handover { "takes over" } else { "picks it up" }}"
  if sitting.rereading > 0 { event.add(", rereads for {length(sitting.rereading)}") }
  @owner_names[person.team] = person.name
  @add_event(sitting.span.start, event)
}

fn ending(ledger: Ledger) -> Text {
  var text = "Resolved in {length(ledger.life().minutes())}: "
    + "{length(ledger.with_customer)} with the customer, "
    + "{length(ledger.with_desk)} with the desk and "
    + "{length(ledger.with_engineers)} with the engineers.\n"
    + "Late replies: {ledger.late_replies} of {ledger.replies}."

  if ledger.promise.resolution is some(allowed) {
    verdict = if ledger.is_resolution_late() { "missed" } else { "kept" }
    promised = length_on(ledger.promise.clock, allowed)
    text.add(" The promise to resolve it in {promised} was {verdict}.")
  }

  text + "\n"
}

fn length(minutes: Int) -> Text { length_on(:always, minutes) }

// Business time has no days, since one could mean 8 hours or 24.
fn length_on(clock: ClockKind, minutes: Int) -> Text {
  if minutes == 0 { return "0m" }

  days = if clock == :business { 0 } else { minutes / minutes_per_day }
  parts = [(days, "d"), (minutes / 60 - 24 * days, "h"), (minutes % 60, "m")]
  parts.filter(((count, _)) => count > 0).map(((count, unit)) => "{count}{unit}").join(" ")
}
