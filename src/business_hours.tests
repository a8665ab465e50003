import random
import time
import ./calendar { minutes_per_day }
import ./fixtures { between, odd_clock_changes, schedule, utc }

fn office(off: [Str] = []) -> BusinessHours {
  BusinessHours(schedule("UTC", "mon-fri", "09:00-17:00", off), utc("2027-02-01 00:00"))
}

test "nights, weekends and holidays aren't counted" {
  var hours = office(["2027-02-08"])
  expect hours.minutes_in(between("2027-02-05 16:00", "2027-02-09 09:30")) == 90
  expect hours.minutes_in(between("2027-02-01 17:00", "2027-02-02 09:00")) == 0
}

test "minutes that are used up at closing last until the next opening" {
  (minutes, last) =
    each((59, "2027-02-05 16:59"), (60, "2027-02-09 09:00"), (61, "2027-02-09 09:01"))
  var hours = office(["2027-02-08"])
  expect hours.last_within(utc("2027-02-05 16:00"), minutes) == utc(last)
}

test "minutes are never used up if the holidays never end, or the calendar ends first" {
  var closing = office(["2027-02-02..9999-12-31"])
  expect closing.last_within(utc("2027-02-01 16:00"), 60) == end_of_time
  expect closing.minutes_in(between("2027-02-01 16:00", "2030-01-01 00:00")) == 60

  var late = BusinessHours(office().schedule, utc("9999-12-01 00:00"))
  expect late.last_within(utc("9999-12-01 00:00"), 200 * 60) == end_of_time
}

test "the calendar's first days are counted" {
  first_days = between("0000-01-01 00:00", "0000-01-03 00:00")
  var hours = BusinessHours(schedule("UTC", "mon-sun", "09:00-10:00"), first_days.start)
  expect hours.minutes_in(first_days) == 120
}

test "as the clocks change, business hours are those that a shift would work" {
  // The local date of the change is within a day of its date in UTC.
  (name, change) = each(odd_clock_changes)
  midnight = utc("{change[..10]} 00:00") + each(-1..=1) * minutes_per_day
  date = "{time.date(Moment.from_seconds(60 * midnight))}"

  // Where 02:30 is skipped, the last of these overlaps the next day's hours.
  clock = each("23:30-23:30", "00:00-24:00", "00:30-02:15", "22:00-06:00", "03:00-02:30")
  working = schedule(name, "mon-sun", clock, [each(date[..], "2000-01-01")])
  start = midnight - 2 * minutes_per_day
  var hours = BusinessHours(working, start)
  for end in start..midnight + 2 * minutes_per_day by 45 {
    minutes = working.minutes_in(Span { start, end })
    expect hours.last_within(start, minutes) == working.next_span(end).start
    expect hours.minutes_in(Span { start, end }) == minutes
  }
}

test "minutes are counted across empty years, whichever years are asked about first" (seed: Int) {
  var rng = random.new(seed)
  working = schedule("Europe/Dublin", "mon-fri", "09:00-17:00", ["2029-06-01..2031-05-31"])
  origin = utc("2027-02-01 00:00")
  var hours = BusinessHours(working, origin), unbroken = Listing(working, origin)
  for _ in 0..8 {
    start = origin + rng.below(8 * 365 * minutes_per_day)
    span = Span { start, end: start + rng.below(3 * 365 * minutes_per_day) }
    expect hours.minutes_in(span) == unbroken.minutes_in(span)
    minutes = rng.below(9999 * 60)
    expect hours.last_within(start, minutes) == unbroken.last_within(start, minutes)
  }
}
