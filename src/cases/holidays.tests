// What the commands print when a shift or a region has holidays.
import server/scenarios
import ../desk_file { DeskFile, Priority, Region, Topic, file_of }
import ../fixtures { business_json }
import ../main { expect_output, expect_refusal, under_every_policy }

test "a region's holidays leave tickets out, and the numbering closes up" with scenarios {
  europe = Region {
    name: "Europe",
    zone: "Europe/Berlin",
    tickets_per_week: 1.5,
    answers_in: "90m",
    holidays: ["2028-01-06", "2027-12-24..2028-01-02", "2027-12-31", "2031-05-01"],
  }

  described = DeskFile {
    starts: "2027-12-15",
    regions: [europe],
    priorities: [Priority { name: "normal", next_reply: "12h" }],
    topics: [Topic { replies: 6, reply_effort: "30m" }],
  }

  listed = under_every_policy([
    "1,Europe,api,normal,2027-12-23T15:54+01:00,17324,16929,395,0,8,0,false,0,0,0,0",
    "2,Europe,api,normal,2028-01-11T10:07+01:00,3135,2686,449,0,10,0,false,0,0,0,0",
    "3,Europe,api,normal,2028-01-11T11:02+01:00,1476,1226,250,0,4,0,false,0,0,0,0",
  ])

  expect_output(described, "tickets desk.json --months 1 --seed 30", listed)
}

test "a ticket that waits for a region's endless holidays exits with 1, and says whose"
    with scenarios {
  var described = file_of(business_json)
  described.regions[0].holidays = ["2027-12-24..9999-12-31"]
  why =
    `one-owner can't finish: a ticket is waiting for region "Europe", whose "holidays" never end`
  expect_refusal(described, each("compare desk.json", "tickets desk.json"), 1, why)
}

test "a ticket that waits for a shift's endless holidays exits with 1, and says whose"
    with scenarios {
  // The cover lets one-owner finish, but local-owner keeps Europe's new tickets for Dublin.
  var described = file_of(business_json)
  described.shifts[0].holidays = ["2027-12-24..9999-12-31"]
  described.shifts[0].cover = "Boston"
  why =
    `local-owner can't finish: a ticket is waiting for shift "Dublin", whose "holidays" never end`
  expect_refusal(described, each("compare desk.json", "tickets desk.json"), 1, why)
}
