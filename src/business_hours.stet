// Counts the minutes of a region's business hours. The years in which tickets move are listed by
// workday, and any empty years between them are only counted.
//
// Three types have a `minutes_in`. They give the same answer, at different costs:
// - Use Schedule's to count a span once. It keeps nothing, and goes by whole weeks.
// - Use BusinessHours' to count many spans of one schedule, as the promise clock does. It picks
//   between the other two.
// - Listing's is only for BusinessHours. It keeps every workday since its origin, so it's the
//   quickest for days that it has seen, and the slowest across empty years.
import ./calendar { Minute, Schedule, Span, end_of_time }
import ./listing { Listing }

// A listing, and how many minutes there are `before` it.
type Era { before: Int, listing: Listing }

pub type BusinessHours {
  pub readonly schedule: Schedule,
  origin: Minute,   // Nothing earlier can be counted.
  eras: List<Era>,  // In order.
}
  claim @eras.size > 0 and @eras[0].listing.origin == @origin
  claim every era in @eras {
    identical(era.listing.schedule, @schedule)
      and era.listing.origin >= @origin
      and era.before == @schedule.working_minutes(@origin, era.listing.origin)
  }
  claim every method {
    identical(@schedule, old @schedule) and @origin == old @origin
  }

pub fn BusinessHours.new(schedule: Schedule, origin: Minute) -> BusinessHours {
  claim identical(result.schedule, schedule)

  BusinessHours { schedule, origin, eras: [Era { before: 0, listing: Listing(schedule, origin) }] }
}

pub fn BusinessHours.minutes_in(edit self, span: Span) -> Int {
  require span.start >= @origin
  claim result == @schedule.working_minutes(span.start, span.end)

  edit latest = @eras[@eras.size - 1].listing
  if latest.is_near(span) { return latest.minutes_in(span) }

  earlier = @minutes_before(span.start)
  @minutes_before(span.end) - earlier
}

// The last minute at which no more than this many have been counted since `from`. If they're used
// up at closing time, that's the next opening.
pub fn BusinessHours.last_within(edit self, from: Minute, minutes: Int) -> Minute {
  require from >= @origin and minutes >= 0
  claim every end in from..=end_of_time {
    (end <= result) == (@schedule.working_minutes(from, end) <= minutes)
  }

  edit latest = @eras[@eras.size - 1].listing
  if latest.is_near(Span { start: from, end: from }) { return latest.last_within(from, minutes) }

  total = @minutes_before(from) + minutes
  at = @eras.partition_point(one => one.before <= total) - 1
  edit era = @eras[at]
  start = era.listing.origin
  last = era.listing.last_within(start, total - era.before)
  prove every end in from..=end_of_time {
    (end <= last) == (@schedule.working_minutes(from, end) <= minutes)
  } by {
    calendar.working_minutes_add_up(@schedule, @origin, from, end)
    calendar.working_minutes_add_up(@schedule, @origin, min(start, end), max(start, end))
  }

  last
}

fn BusinessHours.minutes_before(edit self, minute: Minute) -> Int {
  proved require minute >= @origin
  claim result == @schedule.working_minutes(@origin, minute)

  at = @eras.partition_point(one => one.listing.origin <= minute) - 1
  edit era = @eras[at]
  since = Span { start: era.listing.origin, end: minute }
  proof calendar.working_minutes_add_up(@schedule, @origin, since.start, minute)
  if era.listing.is_near(since) { return era.before + era.listing.minutes_in(since) }

  before = era.before + @schedule.minutes_in(since)
  @eras.insert(at + 1, Era { before, listing: Listing(@schedule, minute) })
  before
}
