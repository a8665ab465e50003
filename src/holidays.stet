// The local dates on which a schedule's hours don't start. They're looked up by their day numbers.
import time
import ./range_set { RangeSet }

// Both ends are included.
pub data Holiday { first: time.Date, last: time.Date } where first <= last

pub Holiday is Shown {
  fn text(self) -> Text { "{@first}..{@last}" }
}

pub Holiday is FromText {
  misfit = "must be a date, or a range of dates in order, such as 2027-12-24..2028-01-02"

  fn read(text: Str) -> Holiday? {
    (from, to) = text.cut_text("..")
    first = try time.Date.parse(from)
    last = try time.Date.parse(to else from)
    if first <= last { Holiday { first, last } } else { none }
  }
}

spec fn is_in_any(listed: [Holiday], day: Int) -> Bool {
  any holiday in listed {
    holiday.first.day_number() <= day <= holiday.last.day_number()
  }
}

// `days` has the same dates by their numbers, so that long or many holidays are quick to skip.
pub type Holidays { listed: List<Holiday>, days: RangeSet }
  claim every day: Int { @days.has(day) == is_in_any(@listed, day) }

pub Holidays is StandIn {
  fn stand_in(self) -> List<Holiday> { @listed }
  fn from_stand_in(take listed: List<Holiday>) -> Holidays? { Holidays(listed) }
}

pub fn Holidays.new(listed: [Holiday]) -> Holidays {
  claim result.listed == listed

  var days = RangeSet()
  for holiday in listed.sorted_by(one => one.first) {
    days.add(holiday.first.day_number(), holiday.last.day_number() + 1)
  }

  Holidays { listed, days }
}

pub fn Holidays.is_empty(self) -> Bool { @listed.is_empty() }

pub fn Holidays.never_end(self) -> Bool {
  @listed.any(holiday => holiday.last.plus_days(1) is none)
}

pub spec fn Holidays.has(self, date: time.Date) -> Bool { is_in_any(@listed, date.day_number()) }

pub fn Holidays.is_holiday(self, day: Int) -> Bool {
  claim result == is_in_any(@listed, day)

  @next_non_holiday(day) > day
}

// The first day, from this one on, that's a holiday.
pub fn Holidays.next_holiday(self, day: Int) -> Int? {
  claim every date: time.Date {
    if day <= date.day_number() and @has(date) {
      result is some(first) and first <= date.day_number()
    }
  }

  @days.next_present(day)
}

// The first day, from this one on, that isn't. It's past the calendar's end if they never end.
pub fn Holidays.next_non_holiday(self, day: Int) -> Int {
  claim result >= day and not is_in_any(@listed, result)
  claim every skipped in day..result { is_in_any(@listed, skipped) }

  if @is_empty() { day } else { @days.next_absent(day) }
}
