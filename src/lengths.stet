// Lengths of time, as the desk's file has them.
import time

// A length of time, written like 45m, 1h30m or 2d. Both 1d and 24h are 1,440 minutes, but only 24h
// can be working time, so a length remembers whether it was written in days (or weeks or years).
pub data Length { minutes: Int, is_in_days: Bool = false } where minutes >= 0

pub Length is Shown {
  fn text(self) -> Text { "{@minutes}m" }
}

pub Length is FromText {
  misfit = "must be a length of time in whole minutes, such as 45m, 1h30m or 2d"

  fn read(text: Str) -> Length? {
    micros = (try time.parse_duration(text)).micros()
    minute = 1m.micros()
    if micros < 0 or micros % minute != 0 { return none }

    Length { minutes: micros / minute, is_in_days: has_days(text) }
  }
}

const between_units = ascii_set_where(byte => not byte.is_letter())

// Whether any unit is days, weeks or years, as in 1d4h, 2 weeks or P1DT4H.
fn has_days(length: Str) -> Bool {
  length.lower_ascii().split_in(between_units).any(unit => unit.get(0) is some('d' | 'w' | 'y'))
}

// A length that only passes during someone's working hours.
pub data WorkingTime { minutes: Int } where minutes >= 0

// How working time has to be written. Each refusal of days ends with this.
pub const without_days = "in hours and minutes, since a day could mean 8 hours or 24"

pub fn Length.in_working_time(self) -> WorkingTime? {
  if @is_in_days { none } else { WorkingTime { minutes: @minutes } }
}

pub WorkingTime is StandIn {
  rejection = "must be {without_days}"

  fn stand_in(self) -> Length { Length { minutes: @minutes } }
  fn from_stand_in(take length: Length) -> WorkingTime? { length.in_working_time() }
}

// The second can't build on the first, since working time of 0d is refused for its days and not as
// too short. Nor can they share the message, which has to be written out.
pub type PositiveLength = Length where it.minutes > 0, "must be at least a minute"
pub type PositiveWorkingTime = WorkingTime where it.minutes > 0, "must be at least a minute"

// An effort passes during the hours of whoever has the ticket, and a wait during the customer's.
pub type Effort = PositiveWorkingTime
pub type Wait = PositiveWorkingTime
