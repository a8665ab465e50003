// Reads and writes a schedule's zone, days and hours, as the desk's file has them.
part of calendar

import json { Json }
import tzdata

pub Schedule is Json

pub TimeZone is Shown {
  fn text(self) -> Text { @name }
}

pub TimeZone is FromText {
  misfit = "must be a time zone, such as Europe/Dublin"

  fn read(text: Str) -> TimeZone? { TimeZone { name: text, rules: try tzdata.load(text) } }
}

pub Days is Shown {
  fn text(self) -> Text { @worked.map(day => day.name).join(",") }
}

pub Days is FromText {
  misfit = "must be days of the week, such as mon-fri or sat,sun"

  fn read(text: Str) -> Days? {
    var worked = List<Weekday>()
    for range in text.lower_ascii().split(',') {
      (from, to) = range.cut('-')
      first = Int(try Weekday.from_name(from.trim()))
      last = Int(try Weekday.from_name((to else from).trim()))
      for later in 0..=(last - first).floor_mod(7) {
        worked.push_unique(Weekday.all[(first + later) % 7])
      }
    }

    Days { worked }
  }
}

pub Hours is Shown {
  fn text(self) -> Text { "{clock_text(@from)}-{clock_text(@to)}" }
}

pub Hours is FromText {
  misfit = "must be hours of the day, such as 09:00-17:30"

  fn read(text: Str) -> Hours? {
    (from, to) = text.cut('-')
    end = (try to).trim()
    Hours {
      from: try read_clock(from.trim()),
      to: try read_clock(if end == "24:00" { "00:00" } else { end }),
    }
  }
}

fn clock_text(clock: time.TimeOfDay) -> Text {
  "{clock.hour.zero_pad(2)}:{clock.minute.zero_pad(2)}"
}

fn read_clock(text: Str) -> time.TimeOfDay? {
  if text.size == "HH:MM".size { time.TimeOfDay.parse(text) } else { none }
}
