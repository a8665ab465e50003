// How the commands refuse a desk's file. desk.tests has the finer rules.
import server/scenarios
import ../desk_file { DeskFile, Region, Shift, boston, business, dublin, file_of }
import ../fixtures { business_json, example_json }
import ../main { expect_refusal }

test "a wrong desk exits with 1" with scenarios {
  described = DeskFile { shifts: [Shift { name: "East", zone: "Tokyo" }] }
  why = `desk.json: "shifts[0].zone": must be a time zone, such as Europe/Dublin`
  expect_refusal(described, "compare desk.json", 1, why)
}

test "a range of holidays that ends before it starts exits with 1" with scenarios {
  described = DeskFile { shifts: [dublin(["2027-02-12..2027-02-08"])] }
  why = `desk.json: "shifts[0].holidays[0]": must be a date, or a range of dates in order, `
    + "such as 2027-12-24..2028-01-02"
  expect_refusal(described, "compare desk.json", 1, why)
}

test "a cover that names no shift, itself or the other team exits with 1" with scenarios {
  (cover, team, mistake) = each(
    ("Bostn", "desk", "no shift has that name"),
    ("Dublin", "desk", "a shift can't cover for itself"),
    ("Boston", "engineers", "that shift is in the other team"),
  )

  described = DeskFile { shifts: [dublin(cover: cover), Shift { ..boston(), team }] }
  why = "desk.json: the \"cover\" of shift \"Dublin\" is \"{cover}\", but {mistake}"
  expect_refusal(described, "compare desk.json", 1, why)
}

test "working time in days exits with 1" with scenarios {
  why = "must be in hours and minutes, since a day could mean 8 hours or 24"
  var slow_to_answer = file_of(example_json)
  for edit region in slow_to_answer.regions { region.answers_in = "1d" }
  expect_refusal(
    slow_to_answer,
    "compare desk.json",
    1,
    "desk.json: \"regions[0].answers_in\": {why}",
  )

  slow_to_reopen = DeskFile { ..file_of(example_json), reopens_after: "0d16h" }
  expect_refusal(slow_to_reopen, "tickets desk.json", 1, "desk.json: \"reopens_after\": {why}")
}

test "a business promise in days exits with 1" with scenarios {
  described = DeskFile { priorities: [business("4h", "8h", "1d4h")] }
  why = `desk.json: write the business promises of priority "standard" in hours and minutes, `
    + "since a day could mean 8 hours or 24"
  expect_refusal(described, "compare desk.json", 1, why)
}

test "a business promise of a reply in over 9999h exits with 1" with scenarios {
  var described = file_of(business_json)
  described.priorities[1].next_reply = "9999h1m"
  why = `desk.json: the business "first_reply" and "next_reply" of priority "standard" `
    + "can't be over 9999h"
  expect_refusal(described, "compare desk.json", 1, why)
}

test "a customer who answers in no time exits with 1" with scenarios {
  described = DeskFile { regions: [Region { answers_in: "0m" }] }
  why = `desk.json: "regions[0].answers_in": must be at least a minute`
  expect_refusal(described, "compare desk.json", 1, why)
}
