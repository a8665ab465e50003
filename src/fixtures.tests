// Helpers that the tests share.
import json
import time
import ./calendar { Minute, Schedule, Span }
import ./desk { Desk }
import ./ledger { Move }
import ./workload { Script, Step }

pub const example_json: Str = embed "../examples/three-sites.json"

pub fn example_desk() -> Desk { desk.parse(example_json) }

// Reads a time in UTC, such as "2027-01-04 09:00", which was a Monday.
pub fn utc(text: Str) -> Minute {
  moment = time.parse("{text.replace(" ", "T")}:00Z") else panic("not a time")
  moment.seconds() / 60
}

pub fn between(start: Str, end: Str) -> Span { Span { start: utc(start), end: utc(end) } }

pub fn schedule(zone: Str, days: Str, hours: Str) -> Schedule {
  fields = json.object().put("zone", zone).put("days", days).put("hours", hours)
  json.decode<Schedule>(fields.finish())
}

// A ticket of the desk's first region, topic and priority.
pub fn script(opened: Str, steps: [(Move, Int)]) -> Script {
  Script {
    opened: utc(opened),
    region: 0,
    topic: 0,
    priority: 0,
    steps: steps.map(((move, effort)) => Step { move, effort }),
  }
}
