// What the commands print for hours that run past midnight.
import server/scenarios
import ../desk_file { DeskFile, Priority, Region, Shift, Topic }
import ../main { expect_output }

test "a night shift works through a change of the clocks, on a ticket that's reopened"
    with scenarios {
  zone = "Europe/Berlin"
  described = DeskFile {
    starts: "2027-03-15",
    shifts: [Shift { name: "Nights", zone, people: 2, days: "mon-sun", hours: "22:00-06:00" }],
    regions: [
      Region {
        name: "Europe",
        zone,
        tickets_per_week: 10.0,
        days: "mon-sun",
        hours: "00:00-24:00",
      },
    ],
    priorities: [Priority { next_reply: "12h", resolution: "1d" }],
    topics: [Topic { replies: 2, reply_effort: "2h", reopen_percent: 40 }],
    reopens_after: "6h",
  }

  told = """
    From Europe, about api, with priority standard. Times are in Europe/Berlin.

    When              What happened                         Waited on      For  Promise clock
    Sat 27 Mar 17:08  The customer opens it
    Sat 27 Mar 23:35  Nights 1 picks it up
    Sun 28 Mar 03:36  Nights 1 replies, 5h 28m late         desk        9h 28m         9h 28m
    Sun 28 Mar 05:19  The customer answers                  customer    1h 43m         9h 28m
    Sun 28 Mar 05:19  Nights 2 takes over, rereads for 12m
    Sun 28 Mar 06:00  Nights 2 goes off shift
    Sun 28 Mar 22:00  Nights 2 picks it up
    Mon 29 Mar 02:23  Nights 2 replies, 9h 4m late          desk        21h 4m      1d 6h 32m
    Mon 29 Mar 13:33  The customer reopens it               customer   11h 10m      1d 6h 32m
    Mon 29 Mar 22:00  Nights 2 picks it up
    Mon 29 Mar 23:32  Nights 2 replies                      desk        9h 59m     1d 16h 31m

    Resolved in 2d 5h 24m: 12h 53m with the customer, 1d 16h 31m with the desk and 0m with the engineers.
    Late replies: 2 of 3. The promise to resolve it in 1d was missed.

    """

  expect_output(
    described,
    "story desk.json 18 --policy shared-queue --months 1 --seed 50 --run 2",
    told,
  )
}
