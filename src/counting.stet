// Counts a schedule's minutes without looking up each workday, so that centuries are quick to
// count. Between two changes of the clocks, and apart from holidays, every week is the same.
part of calendar

const micros_per_minute = 60_000_000
const micros_per_day = minutes_per_day * micros_per_minute

// The numbers of these years' first days.
const year_1 = -719_162
const year_9999 = 2_932_532

// Counts from scratch on each call. business_hours.stet says when to use another `minutes_in`.
pub fn Schedule.minutes_in(self, span: Span) -> Int {
  claim result == @working_minutes(span.start, span.end)

  first_day = first_day_near(span.start)
  end_day = end_day_near(span.end)
  prove every minute in span.start..span.end {
    not @is_worked_before(first_day, minute)
      and @is_worked_before(end_day, minute) == @is_working(minute)
  } by {
    workdays_are_near(self, minute)
  }

  // So the count starts at nothing, and has all of the span's working minutes by `end_day`.
  prove @worked_before(first_day, span.start, span.end) == 0
    and @worked_before(end_day, span.start, span.end) == @working_minutes(span.start, span.end)
  if first_day >= end_day { return 0 }

  week = @plain_week()
  var counter = Counter { schedule: self, span, day: first_day }
  var steady = Steady(@zone, moment_of((first_day - 2 * max_days_apart) * minutes_per_day))
  while counter.day < end_day {
    while steady.end <= counter.day * micros_per_day + @hours.opens() * micros_per_minute {
      steady.pass_change()
    }

    until = min(@plain_until(counter.day, steady), end_day)
    opens = @hours.opens() + steady.minutes_behind()
    if counter.day < until and counter.last.end <= counter.day * minutes_per_day + opens {
      counter.add_plain_days(until, opens, week)
    } else if @holidays.is_holiday(counter.day) {
      counter.skip_holidays(min(@holidays.next_non_holiday(counter.day), end_day))
    } else {
      counter.add_next_workday()
    }
  }

  counter.total
}

// The local times from `first` up to `end` are all first shown at the same offset from UTC, and no
// later one is shown before `next_change`. Local times are in microseconds, as if they were in UTC.
type Steady {
  zone: read TimeZone,
  offset: zone.OffsetSeconds,
  first: Int,
  end: Int,
  next_change: Moment,
}
  claim every moment: Moment {
    if moment < @next_change {
      moment.micros() + 1_000_000 * @zone.rules.offset_at(moment).seconds < @end
    }
  }
  claim every date: time.Date {
    every clock: time.TimeOfDay {
      if 0 < date.year < 9999 and @first <= date.at(clock).micros() < @end {
        @zone.minute_at(date, clock)
          == (date.at(clock).micros() - 1_000_000 * @offset).floor_div(micros_per_minute)
      }
    }
  }
  claim every method { identical(@zone, old @zone) }

// It has no local times yet, since any near this moment may have been shown before it.
fn Steady.new(zone: TimeZone, from: Moment) -> Steady {
  claim identical(result.zone, zone)

  end = from.micros() + max_days_apart * micros_per_day
  Steady { zone, offset: 0, first: end, end, next_change: from }
}

fn Steady.pass_change(edit self) {
  change = @next_change
  @offset = @zone.rules.offset_at(change).seconds
  @next_change = @zone.rules.next_change(change)
    else moment_of((calendar_end + max_days_apart) * minutes_per_day)
  @first = max(@end, change.micros() + 1_000_000 * @offset)
  @end = max(@end, @next_change.micros() + 1_000_000 * @offset)
  prove every date: time.Date {
    every clock: time.TimeOfDay {
      if 0 < date.year < 9999 and @first <= date.at(clock).micros() < @end {
        @zone.minute_at(date, clock)
          == (date.at(clock).micros() - 1_000_000 * @offset).floor_div(micros_per_minute)
      }
    }
  } by {
    first_showing(@zone, date, clock, date.at(clock) - 1s * @offset)
  }
}

proof fn first_showing(zone: TimeZone, date: time.Date, clock: time.TimeOfDay, shown: Moment) {
  claim if 0 < date.year < 9999 and zone.shows(shown, date, clock) and every earlier: Moment {
    if earlier < shown { not zone.shows(earlier, date, clock) }
  } {
    zone.minute_at(date, clock) == shown.micros().floor_div(micros_per_minute)
  }
}

fn Steady.minutes_behind(self) -> Int { (-@offset).floor_div(60) }

// Each of these days that's one of the schedule's has the same hours, `opens` after midnight UTC.
spec fn Schedule.has_plain_days(self, first: Int, until: Int, opens: Int) -> Bool {
  opaque
  if first >= until { return true }

  calendar_start <= first and until <= calendar_end and every date: time.Date {
    every minute: Minute {
      if first <= date.day_number() < until {
        @workday_has(date, minute)
          == (@works_on(date.day_number())
            and 0 <= minute - opens - date.day_number() * minutes_per_day < @hours.minutes())
      }
    }
  }
}

// The first day of 1970 was a Thursday.
spec fn Schedule.works_on(self, day: Int) -> Bool {
  @days.worked.any(worked => Int(worked) == (day + 3).floor_mod(7))
}

spec fn Schedule.has_week(self, week: RangeSet) -> Bool {
  every minute in 0..minutes_per_week {
    week.has(minute)
      == (@works_on(minute / minutes_per_day) and minute % minutes_per_day < @hours.minutes())
  }
}

spec fn Schedule.is_worked_before(self, day: Int, minute: Minute) -> Bool {
  opaque
  any date: time.Date { date.day_number() < day and @workday_has(date, minute) }
}

spec fn Schedule.worked_before(self, day: Int, start: Int, end: Int) -> Int {
  range_list(start, end).count(minute => @is_worked_before(day, minute))
}

// The days from this one up to the result are plain: none is a holiday, and their hours are steady.
fn Schedule.plain_until(self, day: time.DayNumber, steady: Steady) -> Int {
  proved require identical(steady.zone, @zone)
  claim @has_plain_days(day, result, @hours.opens() + steady.minutes_behind())

  // The zone library claims nothing of the calendar's first and last years.
  if day < year_1 or day * micros_per_day + @hours.opens() * micros_per_minute < steady.first {
    return day
  }

  closes = (@hours.opens() + @hours.minutes()) * micros_per_minute
  until = min((steady.end - closes).ceil_div(micros_per_day), year_9999 - 1)
  if @holidays.next_holiday(day) is some(holiday) { min(until, holiday) } else { until }
}

// The working minutes of the first week of 1970, if each day's hours began at midnight UTC.
fn Schedule.plain_week(self) -> RangeSet {
  claim @has_week(result)

  var week = RangeSet()
  for day in 0..7 {
    if @days.has(day) {
      week.add(day * minutes_per_day, day * minutes_per_day + @hours.minutes())
    }
  }

  week
}

// The minutes from the start of 1970 up to this one, if every week were like the first.
fn count_weekly(week: RangeSet, minute: Minute) -> Int {
  claim result == weekly_rank(week, minute)

  minute.floor_div(minutes_per_week) * week.count_in(0, minutes_per_week)
    + week.count_in(0, minute.floor_mod(minutes_per_week))
}

spec fn weekly_rank(week: RangeSet, minute: Int) -> Int {
  opaque
  minute.floor_div(minutes_per_week) * week.members_in(0, minutes_per_week)
    + week.members_in(0, minute.floor_mod(minutes_per_week))
}

// The `total` of the span's minutes that are in the workdays before `day`.
type Counter {
  schedule: read Schedule,
  span: Span,
  day: Int,
  total: Int = 0,
  // The last of those hours, which the next day's may overlap when the clocks skip.
  last: Span = Span { start: -end_of_time, end: -end_of_time },
}
  claim @total == @schedule.worked_before(@day, @span.start, @span.end)
  claim every minute in max(@last.start, @span.start)..@span.end {
    @schedule.is_worked_before(@day, minute) == (minute < @last.end)
  }
  claim every method { identical(@schedule, old @schedule) and @span == old @span }

// `opens` is when each day's hours begin, in minutes after midnight UTC.
fn Counter.add_plain_days(edit self, until: Int, opens: Int, week: RangeSet) {
  proved require @day < until and @last.end <= @day * minutes_per_day + opens
  proved require @schedule.has_plain_days(@day, until, opens) and @schedule.has_week(week)
  claim @day == until

  start = @day * minutes_per_day + opens
  end = (until - 1) * minutes_per_day + opens + @schedule.hours.minutes()
  (from, to) = (@span.start.clamp(start, end), @span.end.clamp(start, end))
  prove every minute in @span.start..@span.end {
    @schedule.is_worked_before(until, minute)
      == (@schedule.is_worked_before(@day, minute)
        or start <= minute < end and week.has((minute - opens).floor_mod(minutes_per_week)))
  } by {
    plain_days_are_weekly(@schedule, week, @day, until, opens, minute)
  }

  proof plain_days_add_up(@schedule, week, @day, until, opens, start, end, @span.start, @span.end)
  @total += count_weekly(week, to - opens) - count_weekly(week, from - opens)
  @last = Span { start: end, end }
  @day = until
}

fn Counter.skip_holidays(edit self, until: Int) {
  proved require @day <= until and every date: time.Date {
    if @day <= date.day_number() < until { @schedule.holidays.has(date) }
  }

  claim @day == until

  prove every minute in @span.start..@span.end {
    @schedule.is_worked_before(until, minute) == @schedule.is_worked_before(@day, minute)
  }

  @day = until
}

fn Counter.add_next_workday(edit self) {
  require calendar_start <= @day < calendar_end
  claim @day == old @day + 1

  proof next_day_is_worked(@schedule, time.Date.from_day_number(@day))
  if @schedule.workday(@day) is some(hours) {
    if hours.start < @last.start { panic("workdays start in order") }

    added = Span { start: max(hours.start, @last.end), end: max(hours.end, @last.end) }
    proof workday_adds_up(@schedule, @day, added.start, added.end, @span.start, @span.end)
    @total += added.overlap(@span)
    @last = Span { start: hours.start, end: added.end }
  }

  @day += 1
}

proof fn weekly_rank_steps(week: RangeSet, minute: Int) {
  claim weekly_rank(week, minute + 1) - weekly_rank(week, minute)
    == Int(week.has(minute.floor_mod(minutes_per_week)))
}

proof fn plain_days_are_weekly(
  schedule: Schedule,
  week: RangeSet,
  first: Int,
  until: Int,
  opens: Int,
  minute: Minute,
) {
  require first < until and schedule.has_plain_days(first, until, opens) and schedule.has_week(week)
  require Int.min_value() <= minute <= Int.max_value()
  claim schedule.is_worked_before(until, minute)
    == (schedule.is_worked_before(first, minute)
      or first * minutes_per_day
          <= minute - opens
          < (until - 1) * minutes_per_day + schedule.hours.minutes()
        and week.has((minute - opens).floor_mod(minutes_per_week)))

  spec day = (minute - opens).floor_div(minutes_per_day)

  if first <= day < until { time.date_round_trip_from_day(day) }
}

proof fn plain_days_add_up(
  schedule: Schedule,
  week: RangeSet,
  first: Int,
  until: Int,
  opens: Int,
  from: Int,
  to: Int,
  start: Int,
  end: Int,
) {
  require from <= to and start <= end
  require every minute in start..end {
    schedule.is_worked_before(until, minute)
      == (schedule.is_worked_before(first, minute)
        or from <= minute < to and week.has((minute - opens).floor_mod(minutes_per_week)))
  }

  require every minute in max(start, from)..end { not schedule.is_worked_before(first, minute) }
  decreases end - start
  claim schedule.worked_before(until, start, end) - schedule.worked_before(first, start, end)
    == weekly_rank(week, max(from, min(end, to)) - opens)
      - weekly_rank(week, max(from, min(start, to)) - opens)

  if start < end {
    plain_days_add_up(schedule, week, first, until, opens, from, to, start, end - 1)
    weekly_rank_steps(week, end - 1 - opens)
  }
}

proof fn workday_adds_up(schedule: Schedule, day: Int, from: Int, to: Int, start: Int, end: Int) {
  require from <= to and start <= end
  require every minute in start..end {
    schedule.is_worked_before(day + 1, minute)
      == (schedule.is_worked_before(day, minute) or from <= minute < to)
  }

  require every minute in max(start, from)..end { not schedule.is_worked_before(day, minute) }
  decreases end - start
  claim schedule.worked_before(day + 1, start, end) - schedule.worked_before(day, start, end)
    == max(min(end, to) - max(start, from), 0)

  if start < end { workday_adds_up(schedule, day, from, to, start, end - 1) }
}

proof fn next_day_is_worked(schedule: Schedule, date: time.Date) {
  claim every minute: Minute {
    schedule.is_worked_before(date.day_number() + 1, minute)
      == (schedule.is_worked_before(date.day_number(), minute)
        or schedule.workday_has(date, minute))
  }
}

proof fn workdays_are_near(schedule: Schedule, minute: Minute) {
  require Int.min_value() <= minute <= Int.max_value()
  claim every date: time.Date {
    if schedule.workday_has(date, minute) {
      (date.day_number() - minute.floor_div(minutes_per_day)).abs() <= max_days_apart
    }
  }
}
