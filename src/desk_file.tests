// Writes a desk's file for a test, which then only has to give what's unusual about its desk. Any
// value can be wrong, and a none is left out of the file.
import json { Json }

// By default, one person in Dublin answers customers in the UK, and both keep office hours.
pub data DeskFile {
  starts: Text = "2027-02-01",
  shifts: List<Shift> = [dublin()],
  regions: List<Region> = [Region {}],
  priorities: List<Priority> = [Priority {}],
  topics: List<Topic> = [Topic {}],
  reopens_after: Text? = none,
  rereading: Rereading = Rereading {},
}

pub DeskFile is Json

pub data Shift {
  name: Text,
  zone: Text,
  team: Text = "desk",
  people: Int = 1,
  skills: List<Text> = ["api"],
  days: Text = "mon-fri",
  hours: Text = "09:00-17:00",
  holidays: List<Text>? = none,
  cover: Text? = none,
}

pub data Region {
  name: Text = "UK",
  zone: Text = "Europe/London",
  tickets_per_week: F64 = 4.0,
  answers_in: Text = "3h",
  days: Text = "mon-fri",
  hours: Text = "09:00-17:00",
  holidays: List<Text>? = none,
  business_hours: Schedule? = none,
}

pub data Schedule { zone: Text, days: Text, hours: Text, holidays: List<Text>? = none }

pub data Priority {
  name: Text = "standard",
  share: Int? = none,
  clock: Text? = none,
  first_reply: Text = "4h",
  next_reply: Text = "24h",
  resolution: Text? = none,
}

pub data Topic {
  skill: Text = "api",
  share: Int? = none,
  replies: Int = 3,
  reply_effort: Text = "45m",
  reopen_percent: Int? = none,
  escalation: Escalation? = none,
}

pub data Escalation { percent: Int, effort: Text }
pub data Rereading { base: Text = "10m", per_reply: Text = "2m" }

// For a test that starts from one of the fixtures.
pub fn file_of(source: Str) -> DeskFile { json.decode_strict<DeskFile>(source) }

pub fn dublin(holidays: List<Text>? = none, cover: Text? = none) -> Shift {
  Shift { name: "Dublin", zone: "Europe/Dublin", holidays, cover }
}

pub fn boston(holidays: List<Text>? = none, cover: Text? = none) -> Shift {
  Shift { name: "Boston", zone: "America/New_York", holidays, cover }
}

pub fn denver() -> Shift { Shift { name: "Denver", zone: "America/Denver" } }

pub fn leeds(holidays: List<Text>? = none, cover: Text? = none) -> Shift {
  Shift { name: "Leeds", zone: "Europe/London", team: "engineers", holidays, cover }
}

pub fn business(first_reply: Str, next_reply: Str, resolution: Text? = none) -> Priority {
  Priority { clock: "business", first_reply, next_reply, resolution }
}
