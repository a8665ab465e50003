import format { Flat }
import ./desk { Region }
import ./fixtures { days_off, example_desk, february, schedule, small_desk, utc }
import ./staff

fn locals(region: Region, skill: Str) -> Text {
  example = Desk { ..example_desk(), regions: [region] }
  local_shifts(example, shared_hours(example, february())[0], skill)
    .map(at => "{example.shifts[at].name}")
    .join(" ")
}

test "the local shifts are the nearest that have the skill" {
  regions = example_desk().regions
  expect regions.map(region => locals(region, "api")) == ["Sydney", "Dublin", "Denver"]
  expect locals(regions[0], "database") == "Dublin"
}

test "a region between two shifts has both, and one that meets none has all" {
  var region = copy example_desk().regions[0]
  region.schedule = Flat(schedule("America/Sao_Paulo", "mon-fri", "09:00-17:00"))
  expect locals(region, "api") == "Dublin Denver"
  region.schedule = Flat(schedule("UTC", "sat", "09:00-17:00"))
  expect locals(region, "api") == "Sydney Dublin Denver"
}

test "a shift is local by the hours that its holidays leave" {
  var resting = example_desk()
  resting.shifts[0].schedule.value.holidays = days_off(["2027-02-02..2027-02-28"])
  expect local_shifts(resting, shared_hours(resting, february())[0], "api") == [1]
}

test "each policy says whom a ticket waits for, while its owner is at work, at home or away" {
  var covered = small_desk()
  covered.shifts[0].schedule.value.holidays = days_off(["2027-02-03"])
  covered.shifts[0].cover = "West"

  // East works until 08:00 each day, and there are 24 hours left to start the reply in.
  (at, awaited) = each(
    ("2027-02-01 07:00", [Awaited.owner, :owner, :owner, :owner, :anyone]),
    ("2027-02-01 09:00", [Awaited.owner, :owner, :owner, :anyone, :anyone]),
    ("2027-02-02 09:00", [Awaited.owner_or_cover, :owner_or_cover, :anyone, :anyone, :anyone]),
  )

  now = utc(at)
  east = staff.hire(covered, now)[0]
  expect Policy.all.map(policy => policy.waits_for(covered, east, now, now + 24 * 60)) == awaited
}
