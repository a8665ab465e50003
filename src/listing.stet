// Lists the minutes of a schedule, for business_hours.stet. Each workday is looked up once and
// remembered, so that a long wait in a backlog is as quick to count as a short one.
import time
import ./calendar {
  Minute, Schedule, Span, end_day_near, end_of_time, first_day_near, minutes_per_day,
}
import ./range_set { RangeSet }

// Past a gap of about this many days, it's quicker to count the gap and start another listing.
const longest_gap_days = 100

pub type Listing {
  pub readonly schedule: Schedule,
  pub readonly origin: Minute,  // Nothing earlier can be counted.
  listed: RangeSet,
  next_day: Int,  // The first whose hours aren't listed yet.
}
  claim every minute: Minute {
    if @listed.has(minute) { @schedule.is_working(minute) }
  }
  claim every date: time.Date {
    every minute: Minute {
      if minute >= @origin and @schedule.workday_has(date, minute) {
        @listed.has(minute) or @next_day <= date.day_number()
      }
    }
  }
  claim every method {
    identical(@schedule, old @schedule) and @origin == old @origin
  }

pub fn Listing.new(schedule: Schedule, origin: Minute) -> Listing {
  claim identical(result.schedule, schedule) and result.origin == origin

  Listing { schedule, origin, listed: RangeSet(), next_day: first_day_near(origin) }
}

pub fn Listing.minutes_in(edit self, span: Span) -> Int {
  require span.start >= @origin
  claim result == @schedule.working_minutes(span.start, span.end)

  while not @is_listed_through(span.end) { @list_next_day() }
  proof counts_are_right(self, span.start, span.end)
  @listed.count_in(span.start, span.end)
}

// The last minute at which no more than this many have been counted since `from`. If they're used
// up at closing time, that's the next opening.
pub fn Listing.last_within(edit self, from: Minute, minutes: Int) -> Minute {
  require from >= @origin and minutes >= 0
  claim result >= min(from, end_of_time)
  claim every end in from..=end_of_time {
    (end <= result) == (@schedule.working_minutes(from, end) <= minutes)
  }

  loop {
    last = @listed.nth_from(from, minutes) else end_of_time
    if @is_listed_through(last) {
      proof counts_are_right(self, from, last)
      prove every end in from..=end_of_time {
        (end <= last) == (@schedule.working_minutes(from, end) <= minutes)
      } by {
        calendar.working_minutes_add_up(@schedule, from, min(end, last), max(end, last))
      }

      return last
    }

    @list_next_day()
  }
}

// Whether listing this span would be about as quick as starting a new listing at its end.
pub fn Listing.is_near(self, span: Span) -> Bool {
  @origin <= span.start and @is_listed_through(span.end - longest_gap_days * minutes_per_day)
}

fn Listing.is_listed_through(self, minute: Minute) -> Bool { @next_day >= end_day_near(minute) }

fn Listing.list_next_day(edit self) {
  if @schedule.workday(@next_day) is some(span) { @listed.add(span.start, span.end) }
  @next_day = @schedule.holidays.next_non_holiday(@next_day + 1)
}

proof fn counts_are_right(hours: Listing, start: Minute, end: Minute) {
  require hours.origin <= start
    and Int.min_value() <= end <= Int.max_value()
    and hours.is_listed_through(end)
  claim hours.listed.members_in(start, end) == hours.schedule.working_minutes(start, end)

  prove every minute in start..end {
    hours.listed.has(minute) == hours.schedule.is_working(minute)
  }
}
