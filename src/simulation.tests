import format { Flat }
import ./fixtures { days_off, february, schedule, script, small_desk, two_replies, utc }
import ./lengths { Length, WorkingTime }

fn resolved_at(desk: Desk, policy: Policy, scripts: [Script]) -> List<Minute> {
  play(desk, policy, february(), scripts).map(ticket => ticket.ledger.last_move)
}

test "one owner loses a night, where a handover loses only the rereading" {
  expect resolved_at(small_desk(), :one_owner, [two_replies()]) == [utc("2027-02-02 00:20")]
  expect resolved_at(small_desk(), :follow_the_sun, [two_replies()]) == [utc("2027-02-01 09:25")]
}

test "a local owner is waited for, though someone far away is at work" {
  // East shares one of the customer's hours, and West eight.
  expect resolved_at(small_desk(), :local_owner, [two_replies()]) == [utc("2027-02-01 09:40")]
}

test "a ticket is rescued only if its owner would be too late" {
  var patient = small_desk()
  patient.priorities[0].next_reply = Length { minutes: 15 * 60 + 30 }
  expect resolved_at(patient, :rescue, [two_replies()]) == [utc("2027-02-02 00:20")]
  patient.priorities[0].next_reply = Length { minutes: 15 * 60 + 29 }
  expect resolved_at(patient, :rescue, [two_replies()]) == [utc("2027-02-01 09:25")]
}

test "a rescue goes by the average effort of the ticket's own topic" {
  var patient = small_desk()
  patient.priorities[0].next_reply = Length { minutes: 15 * 60 + 30 }
  patient.topics.push(patient.topics[0])
  patient.topics[1].reply_effort = WorkingTime { minutes: 21 }
  (topic, resolved) = each((0, "2027-02-02 00:20"), (1, "2027-02-01 09:25"))
  expect resolved_at(patient, :rescue, [Script { ..two_replies(), topic }]) == [utc(resolved)]
}

test "an owner who goes home leaves a slow ticket to be rescued, though one due sooner can wait" {
  var patient = small_desk()
  patient.priorities[0].next_reply = Length { minutes: 17 * 60 }
  patient.topics.push(patient.topics[0])
  patient.topics[1].reply_effort = WorkingTime { minutes: 60 }

  // The customers answer at 07:30 and 07:40, but East is busy with a third until going home.
  scripts = [
    script("2027-02-01 07:00", [(:reply, 5), (:answer, 25), (:reply, 5)]),
    Script { ..script("2027-02-01 07:05", [(:reply, 5), (:answer, 30), (:reply, 5)]), topic: 1 },
    script("2027-02-01 07:10", [(:reply, 50)]),
  ]

  expect resolved_at(patient, :rescue, scripts)
    == [utc("2027-02-02 00:05"), utc("2027-02-01 08:20"), utc("2027-02-01 08:00")]
}

test "only a shared queue takes a ticket from an owner who is busy" {
  var pair = small_desk()
  pair.shifts[1].people = 2
  scripts = [
    script("2027-02-01 09:00", [(:reply, 10), (:answer, 50), (:reply, 10)]),
    script("2027-02-01 09:05", [(:reply, 10)]),
    script("2027-02-01 09:30", [(:reply, 120)]),
  ]

  expect resolved_at(pair, :follow_the_sun, scripts)[0] == utc("2027-02-01 11:40")
  expect resolved_at(pair, :shared_queue, scripts)[0] == utc("2027-02-01 10:25")
}

test "work that's unfinished at the end of a shift waits, or is handed on" {
  late = script("2027-02-01 07:50", [(:reply, 30)])
  expect resolved_at(small_desk(), :one_owner, [late]) == [utc("2027-02-02 00:20")]
  expect resolved_at(small_desk(), :follow_the_sun, [late]) == [utc("2027-02-01 08:30")]
}

test "an owner who works through midnight keeps a ticket that comes back at midnight" {
  var nonstop = small_desk()
  nonstop.shifts[1].schedule = Flat(schedule("UTC", "mon-sun", "00:00-24:00"))
  if each(false, true) { nonstop.shifts.reverse() }

  // The engineer reports back at 00:00. West is busy until 00:10, and East has just come in.
  scripts = [
    script("2027-02-01 22:50", [(:escalate, 10), (:investigate, 50), (:reply, 10)]),
    script("2027-02-01 23:30", [(:reply, 40)]),
  ]

  ticket = play(nonstop, :follow_the_sun, february(), scripts)[0]
  expect ticket.handovers == 0 and ticket.ledger.last_move == utc("2027-02-02 00:20")
}

test "a ticket waits if those on shift lack its skill" {
  var unskilled = small_desk()
  unskilled.shifts[1].skills.clear()
  expect resolved_at(unskilled, each(Policy.all), [two_replies()]) == [utc("2027-02-02 00:20")]
}

test "the reply that's due first is written first" {
  scripts = [
    script("2027-02-01 09:00", [(:reply, 10), (:answer, 5), (:reply, 10)]),
    script("2027-02-01 09:10", [(:reply, 30)]),
    script("2027-02-01 09:20", [(:reply, 10)]),
  ]

  expect resolved_at(small_desk(), :one_owner, scripts)
    == [utc("2027-02-01 10:00"), utc("2027-02-01 09:40"), utc("2027-02-01 09:50")]
}

test "the waits of an escalated and reopened ticket go to the right parties" {
  long = script("2027-02-01 15:00", [
    (:escalate, 20),
    (:investigate, 110),
    (:reply, 20),
    (:reopen, 40),
    (:reply, 20),
  ])

  ledger = play(small_desk(), :one_owner, february(), [long])[0].ledger
  expect ledger.with_desk == 20 + 14 * 60 + 20 + 20
  expect ledger.with_engineers == 40 + 10 + 110
  expect ledger.with_customer == 40
  expect ledger.late_replies == 1 and ledger.is_resolution_late()
}

test "an owner's holiday is waited out, or leads to a rescue" {
  var resting = small_desk()
  resting.priorities[0].next_reply = Length { minutes: 24 * 60 }
  resting.shifts[0].schedule.value.holidays = days_off(["2027-02-02"])
  expect resolved_at(resting, :one_owner, [two_replies()]) == [utc("2027-02-03 00:20")]
  expect resolved_at(resting, :rescue, [two_replies()]) == [utc("2027-02-01 09:25")]
}

test "a customer doesn't answer or reopen on a holiday" {
  var resting = small_desk()
  resting.regions[0].schedule.value.holidays = days_off(["2027-02-02"])
  slow = script("2027-02-01 15:00", [(:reply, 30), (each(:answer, :reopen), 120), (:reply, 5)])
  expect resolved_at(resting, :one_owner, [slow]) == [utc("2027-02-03 08:35")]
}

test "a shift whose holidays never end leaves the work to the others" {
  var closed = small_desk()
  closed.shifts[0].schedule.value.holidays = days_off(["0000-01-01..9999-12-31"])
  expect resolved_at(closed, each(Policy.all), [two_replies()]) == [utc("2027-02-01 09:40")]
}

test "a run is refused if a ticket waits for someone whose holidays never end" {
  var closed = small_desk()
  for_good = days_off(["2027-02-02..9999-12-31"])
  awaited = each(`region "Europe"`, `shift "West"`)
  if awaited.starts_with("region") {
    closed.regions[0].schedule.value.holidays = for_good
  } else {
    for edit shift in closed.shifts { shift.schedule.value.holidays = for_good }
  }

  // Only West has the skill, so East's holidays aren't to blame.
  closed.shifts[0].skills.clear()
  policy = each(Policy.all)
  slow = script("2027-02-01 15:00", [(:reply, 30), (:answer, 120), (:reply, 5)])
  why = "{policy} can't finish: a ticket is waiting for {awaited}, whose \"holidays\" never end"
  expect resolved_at(closed, policy, [slow]) fails EndlessWait(wait) and wait.message() == why
}

test "holidays aren't blamed for an answer that outlasts the calendar" {
  slow = script("2027-02-01 15:00", [(:reply, 30), (:answer, 1 << 40), (:reply, 5)])
  expect resolved_at(small_desk(), :one_owner, [slow]) fails calendar.OffCalendar {}
}

test "a ticket waits out centuries, and the others are played meanwhile" {
  var resting = small_desk()
  resting.shifts[0].schedule.value.holidays = days_off(["2027-02-02..2999-12-31"])
  meanwhile = script("2500-06-01 15:50", [(:reply, 30)])
  expect resolved_at(resting, :one_owner, [two_replies(), meanwhile])
    == [utc("3000-01-01 00:20"), utc("2500-06-02 08:20")]
}

expect play(small_desk(), :one_owner, february(), []).is_empty()

// East is away from 08:00 on the 1st until the 3rd, and West covers.
fn covered_desk() -> Desk {
  var covered = small_desk()
  covered.shifts[0].schedule.value.holidays = days_off(["2027-02-02"])
  covered.shifts[0].cover = "West"
  covered
}

test "the cover gets what was waiting or half done when its owner left, in the usual order" {
  scripts = [
    script("2027-02-01 07:00", [(:reply, 5), (:answer, 25), (:reply, 5)]),
    script("2027-02-01 07:10", [(:reply, 60)]),
  ]

  expect resolved_at(covered_desk(), :one_owner, scripts)
    == [utc("2027-02-01 08:40"), utc("2027-02-01 08:20")]
}

test "a ticket waits for its owner if the cover lacks its skill" {
  var covered = covered_desk()
  covered.shifts[1].skills.clear()
  expect resolved_at(covered, :one_owner, [two_replies()]) == [utc("2027-02-03 00:20")]
}

test "a ticket doesn't go on to the cover's own cover" {
  var covered = covered_desk()
  covered.shifts.push(Shift { ..covered.shifts[1], name: "Spare" })
  covered.shifts[1].schedule.value.holidays = days_off(["2027-02-01..2027-02-02"])
  covered.shifts[1].cover = "Spare"
  expect resolved_at(covered, :one_owner, [two_replies()]) == [utc("2027-02-03 00:20")]
}

test "the cover may still take a ticket once its owner is back, if it came while they were away" {
  var covered = covered_desk()
  covered.regions[0].schedule = Flat(schedule("UTC", "mon-sun", "00:00-24:00"))

  // The customer answers a minute before East is back, or just then. East has older work all day.
  (wait, resolved) = each((40 * 60 + 9, "2027-02-03 08:35"), (40 * 60 + 10, "2027-02-04 00:20"))
  scripts = [
    script("2027-02-01 07:30", [(:reply, 20), (:answer, wait), (:reply, 20)]),
    script("2027-02-02 20:00", [(:reply, 8 * 60)]),
  ]

  expect resolved_at(covered, :one_owner, scripts)[0] == utc(resolved)
}

test "cover lets a run finish though an owner's holidays never end" {
  var covered = covered_desk()
  covered.shifts[0].schedule.value.holidays = days_off(["2027-02-02..9999-12-31"])
  expect resolved_at(covered, :one_owner, [two_replies()]) == [utc("2027-02-01 09:25")]
}
