import ./fixtures { between, odd_clock_changes, schedule, utc }

test "Friday's work carries over the weekend" {
  tokyo = schedule("Asia/Tokyo", "mon-fri", "09:00-17:00")
  expect tokyo.next_span(utc("2027-01-08 07:59")) == between("2027-01-08 07:59", "2027-01-08 08:00")
  expect tokyo.next_span(utc("2027-01-08 08:00")) == between("2027-01-11 00:00", "2027-01-11 08:00")
  expect tokyo.after_working(utc("2027-01-08 07:00"), 60) == utc("2027-01-08 08:00")
  expect tokyo.after_working(utc("2027-01-08 07:00"), 61) == utc("2027-01-11 00:01")
}

test "a night shift is shorter or longer when the clocks change" {
  nights = schedule("Europe/Berlin", "sat", "22:00-06:00")
  expect nights.next_span(utc("2027-03-20 00:00")).minutes() == 8 * 60
  expect nights.next_span(utc("2027-03-27 00:00")).minutes() == 7 * 60
  expect nights.next_span(utc("2027-10-30 00:00")).minutes() == 9 * 60
}

test "hours that the clocks skip aren't worked" {
  early = schedule("Europe/Berlin", "sun", "02:30-03:00")
  expect early.next_span(utc("2027-03-27 00:00")) == between("2027-04-04 00:30", "2027-04-04 01:00")
}

test "a time that the clocks show twice means the first" {
  // Berlin's 02:30 comes at 00:30 UTC, and again at 01:30.
  saturday = utc("2027-10-30 00:00")
  expect schedule("Europe/Berlin", "sun", "02:30-06:00").next_span(saturday)
    == between("2027-10-31 00:30", "2027-10-31 05:00")
  expect schedule("Europe/Berlin", "sat", "22:00-02:30").next_span(saturday)
    == between("2027-10-30 20:00", "2027-10-31 00:30")
}

test "a time that the clocks skip moves forward with them" {
  // Berlin's 02:30 becomes 03:30, which is 01:30 UTC.
  saturday = utc("2027-03-27 00:00")
  expect schedule("Europe/Berlin", "sun", "02:30-06:00").next_span(saturday)
    == between("2027-03-28 01:30", "2027-03-28 04:00")
  expect schedule("Europe/Berlin", "sat", "22:00-02:30").next_span(saturday)
    == between("2027-03-27 21:00", "2027-03-28 01:30")
}

test "hours whose end moves past a second midnight are still worked" {
  // Nuuk skips Saturday's last hour, so Friday's hours end at 00:30 on Sunday.
  long = schedule("America/Nuuk", "fri", "23:30-23:30")
  expect long.next_span(utc("2027-03-26 00:00")) == between("2027-03-27 01:30", "2027-03-28 01:30")
  expect long.next_span(utc("2027-03-28 01:10")) == between("2027-03-28 01:10", "2027-03-28 01:30")
}

test "a minute is worked or not, wherever the search for it begins" {
  (name, change) = each(odd_clock_changes)
  hours =
    each("23:30-23:30", "00:00-24:00", "00:30-02:15", "22:00-06:00", "02:30-02:15", "20:00-23:45")
  working = schedule(name, each("thu", "fri", "sat", "sun", "mon-sun"), hours)
  period = Span { start: utc(change) - minutes_per_day, end: utc(change) + minutes_per_day }
  spans = working.spans_in(period)
  for minute in period.start..period.end by 15 {
    is_worked = spans.any(span => span.start <= minute < span.end)
    expect (working.next_span(minute).start == minute) == is_worked
  }
}

test "months run from midnight UTC, and a short one ends on its last day" {
  first = time.Date.of(2027, 1, 31) else panic("not a date")
  expect months_from(first, 1) == between("2027-01-31 00:00", "2027-02-28 00:00")
  expect months_from(first, 2) == between("2027-01-31 00:00", "2027-03-31 00:00")
}

test "the calendar's end is reported" {
  expect schedule("UTC", "mon", "09:00-17:00")
    .after_working(utc("9999-12-01 00:00"), 10_000) fails OffCalendar {}
}

test "the spans hold just the minutes when the local clock shows working hours" {
  name = each("America/Los_Angeles", "Europe/Dublin", "Asia/Kathmandu", "Australia/Lord_Howe")
  (from, to) = each(("09:00", "17:30"), ("22:00", "06:00"), ("08:00", "08:00"))
  working = schedule(name, "sat-tue", "{from}-{to}")
  period = between("2027-03-12 00:00", "2027-04-06 00:00")  // Three of the zones change clocks.
  spans = working.spans_in(period)
  for minute in period.start..period.end by 15 {
    day = working.zone.rules.format("%a", moment_of(minute))
    clock = working.zone.rules.format("%H:%M", moment_of(minute))
    began_today = "Sat Sun Mon Tue".contains(day) and clock >= from and (clock < to or to <= from)
    began_yesterday = "Sun Mon Tue Wed".contains(day) and to <= from and clock < to
    expected = if began_today or began_yesterday { 1 } else { 0 }
    expect spans.count(span => span.start <= minute < span.end) == expected
  }
}

test "hours that start on a holiday are dropped whole, and those of the day before are kept whole" {
  nights = schedule("UTC", "mon-fri", "22:00-06:00", ["2027-03-17"])
  expect nights.spans_in(between("2027-03-17 00:00", "2027-03-19 00:00")) == [
    between("2027-03-17 00:00", "2027-03-17 06:00"),
    between("2027-03-18 22:00", "2027-03-19 00:00"),
  ]
}

test "a holiday is a date in the schedule's own zone" {
  // Sydney's Wednesday starts on Tuesday in UTC.
  sydney = schedule("Australia/Sydney", "mon-fri", "09:00-17:00", ["2027-03-17"])
  expect sydney.next_span(utc("2027-03-16 12:00"))
    == between("2027-03-17 22:00", "2027-03-18 06:00")
}

fn expect_away_just(working: Schedule, away: Span) {
  for hour in (away.start - 9 * minutes_per_day)..(away.end + 9 * minutes_per_day) by 60 {
    for minute in [hour - 1, hour] {
      expect working.is_away(minute) == (away.start <= minute < away.end)
    }
  }
}

test "someone is away from the end of the workday before a holiday to the start of the one after" {
  (hours, holiday, left, back) = each(
    ("09:00-17:00", "2027-02-08", "2027-02-05 17:00", "2027-02-09 09:00"),  // A Monday.
    ("09:00-17:00", "2027-02-10", "2027-02-09 17:00", "2027-02-11 09:00"),
    ("09:00-17:00", "2027-02-12", "2027-02-11 17:00", "2027-02-15 09:00"),
    ("09:00-17:00", "2027-02-10..2027-02-22", "2027-02-09 17:00", "2027-02-23 09:00"),
    ("22:00-06:00", "2027-02-10", "2027-02-10 06:00", "2027-02-11 22:00"),
    ("00:00-24:00", "2027-02-10", "2027-02-10 00:00", "2027-02-11 00:00"),
  )

  expect_away_just(schedule("UTC", "mon-fri", hours, [holiday]), between(left, back))
}

test "a holiday on a day that's never worked makes nobody away" {
  hours = each("09:00-17:00", "22:00-06:00")
  working = schedule("UTC", "mon-fri", hours, ["2027-02-06..2027-02-07"])
  expect_away_just(working, between("2027-02-06 00:00", "2027-02-06 00:00"))
}

test "someone whose holidays never end stays away" {
  closed = schedule("UTC", "mon-fri", "09:00-17:00", ["2027-02-08..9999-12-31"])
  expect closed.is_away(utc(each("2027-02-05 17:00", "5000-01-01 00:00", "9999-12-31 12:00")))
}

test "time off is time away just if it has usual hours in it, however the clocks change" {
  (name, change) = each(odd_clock_changes)
  hours = each("09:00-17:00", "23:30-23:30", "00:00-23:30", "02:30-02:15")
  days = each("sat", "mon-sun")
  usual = schedule(name, days, hours)
  holiday = usual.zone.format("%Y-%m-%d", utc(change) + each(-1..=1) * minutes_per_day)
  working = schedule(name, days, hours, [holiday])

  var span = working.next_span(utc(change) - 9 * minutes_per_day)
  while span.start < utc(change) + 3 * minutes_per_day {
    expect not working.is_away(span.start) and not working.is_away(span.end - 1)
    next = working.next_span(span.end)
    if span.end < next.start {
      is_dropped = usual.minutes_in(Span { start: span.end, end: next.start }) > 0
      for minute in [span.end, (span.end + next.start) / 2, next.start - 1] {
        expect working.is_away(minute) == is_dropped
      }
    }

    span = next
  }
}

// Goes through the workdays one by one.
fn Schedule.minutes_walked(self, period: Span) -> Int {
  @spans_in(period).sum(span => span.minutes())
}

test "minutes are counted as they're walked, however the clocks change" {
  (name, change) = each(odd_clock_changes)
  hours = each("23:30-23:30", "00:00-24:00", "00:30-02:15", "22:00-06:00", "03:00-02:30")
  holiday = each("2000-01-01", change[..10])
  working = schedule(name, each("sun", "thu-sat", "mon-sun"), hours, [holiday])
  for reach in [0, 50, 700, 1500, 40_000] {
    for period in [(-reach, 20), (-20, reach), (-reach, reach)] {
      span = Span { start: utc(change) + period.0, end: utc(change) + period.1 }
      expect working.minutes_in(span) == working.minutes_walked(span)
    }
  }
}

test "centuries are counted as they're walked" {
  name = each("Europe/Dublin", "Africa/Casablanca", "America/Nuuk", "Asia/Tokyo")
  off = ["2027-12-24..2028-01-03", "2031-05-01", "2060-03-01..2071-07-09"]
  working = schedule(name, "fri-tue", each("09:00-17:30", "02:30-01:15"), off)
  period = between("1890-02-03 10:17", "2130-10-31 00:43")
  expect working.minutes_in(period) == working.minutes_walked(period)
}

test "the whole calendar is counted, and nothing outside it" {
  daily = schedule("UTC", "mon-sun", "09:00-10:00")

  // The last day has no hours, since there's no next day for them to end on.
  expect daily.minutes_in(Span { start: -end_of_time / 2, end: end_of_time }) == 60 * 3_652_424
  expect daily.minutes_in(Span { start: end_of_time, end: end_of_time + 1 }) == 0
}

test "a long wait ends on the very minute that uses it up" {
  hours = each("09:00-17:00", "00:00-24:00", "03:00-02:30")
  working = schedule("Europe/Berlin", each("tue", "mon-sun"), hours, ["2027-06-01..2029-01-01"])
  start = utc("2027-02-02 10:00")
  minutes = each(20_160, 21_601, 100_000, 480 * 2000)
  end = working.after_working(start, minutes)
  expect working.has(end - 1) and working.minutes_walked(Span { start, end }) == minutes
}

test "nobody is away at a minute that no clock can show" {
  closed = schedule("UTC", "mon-fri", "09:00-17:00", ["0000-01-01..9999-12-31"])
  expect not closed.is_away(each(Int.min_value(), end_of_time, Int.max_value()))
}
