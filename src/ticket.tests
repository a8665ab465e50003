import ./fixtures { example_desk, script, utc }
import ./ledger { Move }

// In the example, rereading takes 8 minutes and 3 more for each reply. These three are all at work
// from 08:00 to 12:30 UTC.
const ann = 2
const bo = 3
const engineer = 10

fn new_ticket(steps: [(Move, Int)]) -> Ticket {
  Ticket(example_desk(), script("2027-02-01 09:00", steps))
}

fn asia() -> BusinessHours {
  BusinessHours(example_desk().regions[0].promised_hours(), utc("2027-02-01 00:00"))
}

fn Ticket.sit(edit self, id: PersonId, clock: Str, minutes: Int) {
  now = utc("2027-02-01 {clock}")
  people = staff.hire(example_desk(), now)
  expect @can_go_to(people[id], now)
  @hand_to(people[id], now)
  var hours = asia()
  @work(Span { start: now, end: now + minutes }, edit hours)
}

test "only a newcomer rereads, and someone who returns reads just what they missed" {
  var ticket = new_ticket([(:reply, 10), (:answer, 1), (:reply, 10), (:answer, 1), (:reply, 10)])
  expect ticket.unread(ann) == 0
  ticket.sit(ann, "09:00", 10)
  var hours = asia()
  ticket.hear_from_customer(utc("2027-02-01 09:11"), edit hours)
  expect (ticket.unread(ann), ticket.unread(bo)) == (0, 11)
  ticket.sit(bo, "09:20", 21)
  expect (ticket.unread(ann), ticket.unread(bo)) == (3, 0)
}

test "a handover keeps the work done, the reading done and the deadline" {
  var ticket = new_ticket([(:reply, 30)])
  ticket.sit(ann, "09:00", 20)
  ticket.sit(bo, "09:50", 5)
  expect ticket.minutes_to_finish(bo) == 3 + 10
  var hours = asia()
  expect ticket.ledger.reply_due(edit hours) == utc("2027-02-01 10:00")
  ticket.sit(bo, "09:55", 13)
  expect ticket.is_resolved() and ticket.handovers == 1 and ticket.ledger.late_replies == 1
}

test "an escalation is read by the engineer and comes back to the desk's owner" {
  var ticket = new_ticket([(:escalate, 10), (:investigate, 20), (:reply, 10)])
  ticket.sit(ann, "09:00", 10)
  expect ticket.owner() is none
  ticket.sit(engineer, "09:10", 8 + 20)
  expect ticket.owner() == ann and ticket.unread(ann) == 0 and ticket.handovers == 0
}

test "a ticket can only go to its team, on shift and with its skill" {
  ticket = Ticket(example_desk(), Script { ..script("2027-02-01 22:30", [(:reply, 5)]), topic: 2 })
  now = ticket.ledger.opened

  // Sydney is at work but doesn't know databases, Seattle is engineering, and Dublin is asleep.
  takers = staff.hire(example_desk(), now).filter(person => ticket.can_go_to(person, now))
  expect takers.map(person => person.name) == ["Denver 1", "Denver 2", "Denver 3", "Denver 4"]
}
