import format { Flat }
import ./desk { Region }
import ./fixtures { days_off, example_desk, february, schedule }

fn locals(region: Region, skill: Str) -> Text {
  example = Desk { ..example_desk(), regions: [region] }
  local_shifts(example, shared_hours(example, february())[0], skill)
    .map(at => "{example.shifts[at].name}")
    .join(" ")
}

test "the local shifts are the nearest that have the skill" {
  regions = example_desk().regions
  expect regions.map(region => locals(region, "api")) == ["Sydney", "Dublin", "Denver"]
  expect locals(regions[0], "database") == "Dublin"
}

test "a region between two shifts has both, and one that meets none has all" {
  var region = copy example_desk().regions[0]
  region.schedule = Flat(schedule("America/Sao_Paulo", "mon-fri", "09:00-17:00"))
  expect locals(region, "api") == "Dublin Denver"
  region.schedule = Flat(schedule("UTC", "sat", "09:00-17:00"))
  expect locals(region, "api") == "Sydney Dublin Denver"
}

test "a shift is local by the hours that its holidays leave" {
  var resting = example_desk()
  resting.shifts[0].schedule.value.holidays = days_off(["2027-02-02..2027-02-28"])
  expect local_shifts(resting, shared_hours(resting, february())[0], "api") == [1]
}
