// Turns weekly working hours on a local clock into stretches of real time.
part counting, schedule_text

import time
import zone
import ./holidays { Holidays }
import ./range_set { RangeSet }

pub const minutes_per_day = 24 * 60
const minutes_per_week = 7 * minutes_per_day

// Days are numbered from the start of 1970. These are the first of the years 0 and 10000.
const calendar_start = -719_528
const calendar_end = 2_932_897

// An instant, as minutes since the start of 1970 in UTC.
pub type Minute = Int

// The time of something that never happens. It's later than any date or promise.
pub const end_of_time: Minute = 1 << 62

// The minutes from `start` up to, but not including, `end`.
pub data Span { start: Minute, end: Minute } where start <= end

pub fn Span.minutes(self) -> Int { @end - @start }

pub fn Span.overlap(self, other: Span) -> Int {
  max(min(@end, other.end) - max(@start, other.start), 0)
}

pub data OffCalendar {}

pub OffCalendar is Shown {
  fn text(self) -> LogLine { "the simulation doesn't fit in the years 0 to 9999" }
}

// Whole months, from midnight UTC on the first day.
pub fn months_from(first: time.Date, months: Int) -> Span {
  require months >= 0

  last = first.plus_months(months) else fail OffCalendar {}
  Span { start: minute_of(first.start_of_day()), end: minute_of(last.start_of_day()) }
}

fn minute_of(moment: Moment) -> Minute {
  claim 0 <= moment.seconds() - 60 * result < 60

  moment.seconds().floor_div(60)
}

fn moment_of(minute: Minute) -> Moment { Moment.from_seconds(minute * 60) }

// Whether a zone's clocks can be read at this minute, as they can for millennia around the
// calendar.
pub fn is_on_clock(minute: Minute) -> Bool { -9_000_000_000 <= minute <= 9_000_000_000 }

pub type TimeZone { name: Text, rules: zone.Zone }

pub fn TimeZone.format(self, pattern: Str, minute: Minute) -> Text {
  @rules.format(pattern, moment_of(minute))
}

fn TimeZone.day_at(self, minute: Minute) -> time.DayNumber {
  @rules.to_local(moment_of(minute)).date.day_number()
}

spec fn TimeZone.shows(self, moment: Moment, date: time.Date, clock: time.TimeOfDay) -> Bool {
  moment.micros() + 1_000_000 * @rules.offset_at(moment).seconds == date.at(clock).micros()
}

// A time that the clocks show twice means the first, and one that they skip moves on with them.
fn TimeZone.minute_at(self, date: time.Date, clock: time.TimeOfDay) -> Minute {
  // The zone library claims nothing of the calendar's first and last years.
  claim if 0 < date.year < 9999 {
    every shown: Moment {
      if @shows(shown, date, clock) {
        any first: Moment {
          first <= shown and @shows(first, date, clock) and result == minute_of(first)
        }
      }
    }
  }

  match @rules.to_moment(zone.LocalTime { date, time: clock }) {
    :unique(moment) | :ambiguous(moment, _) | :skipped(_, moment) => minute_of(moment)
  }
}

type Weekday = mon | tue | wed | thu | fri | sat | sun

pub type Days { worked: List<Weekday> } where worked.size > 0

// Day 0 was a Thursday.
fn Days.has(self, day: time.DayNumber) -> Bool { @worked.has(Weekday.all[(day + 3).floor_mod(7)]) }

// Hours that don't end later than they start run into the next day.
pub type Hours { from: time.TimeOfDay, to: time.TimeOfDay }
  where from.second == 0 and from.ms == 0 and to.second == 0 and to.ms == 0

fn Hours.is_overnight(self) -> Bool { @to.ms_since_midnight() <= @from.ms_since_midnight() }

// In minutes after midnight.
fn Hours.opens(self) -> Int { 60 * @from.hour + @from.minute }

fn Hours.minutes(self) -> Int {
  apart = (@to.ms_since_midnight() - @from.ms_since_midnight()) / 60_000
  if @is_overnight() { apart + minutes_per_day } else { apart }
}

// How many days past their own the hours can reach, on the local clock. They may run past midnight,
// and into one more day if the clocks skip their end. A search for one workday starts this far
// away.
fn Hours.days_reached(self) -> Int {
  if @is_overnight() { 2 } else { 1 }
}

// The same in UTC, and in either direction, for any zone that the zone library could give. It
// allows an offset of over a week. A count has to be proved to miss no workday, so it goes by this.
const max_days_apart = 9

// Only the days from `first_day_near` up to `end_day_near` can have hours that hold the minute.
pub fn first_day_near(minute: Minute) -> Int {
  max(minute.floor_div(minutes_per_day) - max_days_apart, calendar_start)
}

pub fn end_day_near(minute: Minute) -> Int {
  min(minute.floor_div(minutes_per_day) + max_days_apart + 1, calendar_end)
}

// The hours start on each of the `days` that isn't a holiday.
pub data Schedule { zone: TimeZone, days: Days, hours: Hours, holidays: Holidays = Holidays([]) }

// The working time in a week with no holiday, when the clocks don't change.
pub fn Schedule.usual_weekly_minutes(self) -> Int { @days.worked.size * @hours.minutes() }

// Whether the minute is in the hours that begin on this local date.
pub spec fn Schedule.workday_has(self, date: time.Date, minute: Minute) -> Bool {
  ends_same_day = @hours.from.ms_since_midnight() < @hours.to.ms_since_midnight()
  next_date = date.plus_days(1) else return false
  @days.worked.any(day => Int(day) + 1 == date.weekday())
    and not @holidays.has(date)
    and @zone.minute_at(date, @hours.from) <= minute
    and minute < @zone.minute_at(if ends_same_day { date } else { next_date }, @hours.to)
}

pub spec fn Schedule.is_working(self, minute: Minute) -> Bool {
  opaque
  any date: time.Date { @workday_has(date, minute) }
}

pub spec fn Schedule.working_minutes(self, start: Int, end: Int) -> Int {
  opaque

  claim 0 <= result <= max(end - start, 0)

  range_list(start, end).count(minute => @is_working(minute))
}

pub proof fn working_minutes_add_up(schedule: Schedule, start: Int, middle: Int, end: Int) {
  require start <= middle <= end
  claim schedule.working_minutes(start, end)
    == schedule.working_minutes(start, middle) + schedule.working_minutes(middle, end)
}

// The hours that begin on this local day, if it has any.
pub fn Schedule.workday(self, day: time.DayNumber) -> Span? {
  claim every minute: Minute {
    @workday_has(time.Date.from_day_number(day), minute)
      == (result is some(span) and span.start <= minute < span.end)
  }

  if @holidays.is_holiday(day) { none } else { @usual_workday(day) }
}

// The same as if there were no holidays, and only what's left of them at `from`.
fn Schedule.usual_workday(self, day: time.DayNumber, from: Minute = Int.min_value()) -> Span? {
  // The calendar's last day has no hours, since there's no next day for them to end on.
  if not @days.has(day) or day == calendar_end - 1 { return none }

  date = time.Date.from_day_number(day)
  end_date = if @hours.is_overnight() { time.Date.from_day_number(day + 1) } else { date }
  end = @zone.minute_at(end_date, @hours.to)

  // Looking up a local time is slow, so a day that's over doesn't get its start looked up.
  if end <= from { return none }

  start = max(@zone.minute_at(date, @hours.from), from)
  if start < end { Span { start, end } } else { none }
}

// What's left of the working day at `from`, or else the whole of the next one. After holidays that
// never end, that's an empty span at the end of time.
pub fn Schedule.next_span(self, from: Minute) -> Span {
  claim if succeeds { from <= result.start and from < result.end }
  claim if succeeds {
    result.start < result.end or result.start == end_of_time and not @holidays.is_empty()
  }

  claim if succeeds {
    every minute in result.start..result.end { @is_working(minute) }
  }

  // A run that has to wait this long can't finish.
  if from >= end_of_time { fail OffCalendar {} }

  var day = @zone.day_at(from) - @hours.days_reached()
  while calendar_start <= day < calendar_end {
    decreases calendar_end - day

    day = @holidays.next_non_holiday(day)
    if day >= calendar_end { return Span { start: end_of_time, end: end_of_time } }
    if @usual_workday(day, from) is some(span) { return span }
    day += 1
  }

  fail OffCalendar {}
}

pub fn Schedule.has(self, minute: Minute) -> Bool { @next_span(minute).start == minute }

// Whether the minute is in time off in which a holiday dropped some hours.
pub fn Schedule.is_away(self, minute: Minute) -> Bool {
  // The simulation's claims ask this of any minute, so it has to answer, or else fail.
  claim never panics
  claim terminates

  // Nobody is away unless a holiday falls on a day of the week that they work.
  claim if succeeds and result {
    any date: time.Date {
      @holidays.has(date) and @days.worked.any(day => Int(day) + 1 == date.weekday())
    }
  }

  is_on_clock(minute) and (@is_nearest_dropped(minute, -1) or @is_nearest_dropped(minute, 1))
}

// Whether a holiday dropped the nearest minute of the usual hours, looking back (with a `step` of
// -1) or ahead (with 1) from this one.
fn Schedule.is_nearest_dropped(self, minute: Minute, step: Int) -> Bool {
  require step == -1 or step == 1

  farthest = @zone.day_at(minute) - step * @hours.days_reached()
  var day = farthest.clamp(calendar_start, calendar_end - 1)
  while calendar_start <= day < calendar_end {
    decreases if step > 0 { calendar_end - day } else { day - calendar_start + 1 }

    if @usual_workday(day) is some(hours) {
      nearest = minute.clamp(hours.start, hours.end - 1)
      if (nearest - minute) * step >= 0 {
        // When the clocks skip, another day's hours may overlap a holiday's.
        return @holidays.is_holiday(day) and not @has(nearest)
      }
    }

    day += step
  }

  false
}

// The working time inside the period, in order.
pub fn Schedule.spans_in(self, period: Span) -> List<Span> {
  var spans = List<Span>(), span = @next_span(period.start)
  while span.start < period.end {
    spans.push(Span { start: span.start, end: min(span.end, period.end) })
    span = @next_span(span.end)
  }

  spans
}

// The minutes that are in both lists, each of which is in order as `spans_in` gives it.
pub fn minutes_shared(ours: [Span], theirs: [Span]) -> Int {
  var total = 0, our = 0, their = 0
  while our < ours.size and their < theirs.size {
    total += ours[our].overlap(theirs[their])
    if ours[our].end < theirs[their].end { our += 1 } else { their += 1 }
  }

  total
}

// A century, which keeps a leap past the calendar's end within the range of a Moment.
const max_leap = 36_500 * minutes_per_day

// When something that takes this many working minutes is done, if it can start at `from`.
pub fn Schedule.after_working(self, from: Minute, minutes: Int) -> Minute {
  require minutes > 0
  claim if succeeds { result > from and @is_working(result - 1) }

  var left = minutes, span = @next_span(from)
  while left > span.minutes() {
    left -= span.minutes()

    // Working time passes no faster than real time, so it can't be done within the leap.
    var next = span.end
    if left > 2 * minutes_per_week {
      leap = Span { start: next, end: next + min(left - 1, max_leap) }
      left -= @minutes_in(leap)
      next = leap.end
    }

    span = @next_span(next)
  }

  span.start + left
}
