// Helpers that the tests share.
import json
import time
import ./calendar { Minute, Schedule, Span }
import ./desk { Desk }
import ./holidays { Holiday, Holidays }
import ./ledger { Move }
import ./workload { Script, Step }

pub const example_json: Str = embed "../examples/three-sites.json"
pub const business_json: Str = embed "../examples/business-hours.json"

pub fn example_desk() -> Desk { desk.parse(example_json) }

// Reads a time in UTC, such as "2027-01-04 09:00", which was a Monday.
pub fn utc(text: Str) -> Minute {
  moment = time.parse("{text.replace(" ", "T")}:00Z") else panic("not a time")
  moment.seconds() / 60
}

pub fn between(start: Str, end: Str) -> Span { Span { start: utc(start), end: utc(end) } }

pub fn days_off(listed: [Str]) -> Holidays {
  Holidays(listed.map(text => Holiday.read(text) else panic("not a holiday")))
}

pub fn schedule(zone: Str, days: Str, hours: Str, off: [Str] = []) -> Schedule {
  fields = json.object().put("zone", zone).put("days", days).put("hours", hours)
  Schedule { ..json.decode<Schedule>(fields.finish()), holidays: days_off(off) }
}

// Zones, and when their clocks change in UTC: by the usual hour, at midnight, by half an hour, by
// two hours, and by a whole day forward or back.
pub const odd_clock_changes = [
  ("Europe/Berlin", "2027-03-28 01:00"),
  ("America/Nuuk", "2027-03-28 01:00"),
  ("America/Nuuk", "2027-10-31 01:00"),
  ("America/Havana", "2027-03-14 05:00"),
  ("America/Havana", "2027-11-07 05:00"),
  ("Australia/Lord_Howe", "2027-10-02 15:30"),
  ("Antarctica/Troll", "2027-10-31 01:00"),
  ("Pacific/Apia", "2011-12-30 10:00"),
  ("America/Juneau", "1867-10-19 00:30"),
]

// A ticket of the desk's first region, topic and priority.
pub fn script(opened: Str, steps: [(Move, Int)]) -> Script {
  Script {
    opened: utc(opened),
    region: 0,
    topic: 0,
    priority: 0,
    steps: steps.map(((move, effort)) => Step { move, effort }),
  }
}

// A desk that's small enough to work out by hand. Every day, East works from 00:00 to 08:00 UTC,
// West from 08:00 to 16:00 and the engineer from 16:00 to 24:00.
pub const small_json = """
  \{"starts": "2027-02-01",
   "shifts": [
    \{"name": "East", "team": "desk", "people": 1, "skills": ["api"],
     "zone": "Asia/Tokyo", "days": "mon-sun", "hours": "09:00-17:00"},
    \{"name": "West", "team": "desk", "people": 1, "skills": ["api"],
     "zone": "UTC", "days": "mon-sun", "hours": "08:00-16:00"},
    \{"name": "Lab", "team": "engineers", "people": 1, "skills": ["api"],
     "zone": "UTC", "days": "mon-sun", "hours": "16:00-24:00"}],
   "regions": [\{"name": "Europe", "tickets_per_week": 7, "answers_in": "1h",
     "zone": "Europe/Berlin", "days": "mon-fri", "hours": "08:00-17:00"}],
   "priorities": [\{"name": "normal", "first_reply": "1h", "next_reply": "4h", "resolution": "12h"}],
   "topics": [\{"skill": "api", "replies": 3, "reply_effort": "20m"}],
   "rereading": \{"base": "10m", "per_reply": "5m"}}
  """

pub fn small_desk() -> Desk { desk.parse(small_json) }
pub fn february() -> Span { between("2027-02-01 00:00", "2027-03-01 00:00") }

// On the small desk, East replies at 07:50, and has gone home when the customer answers at 08:50.
pub fn two_replies() -> Script {
  script("2027-02-01 07:30", [(:reply, 20), (:answer, 60), (:reply, 20)])
}
