// What the commands print for promises on a business clock.
import server/scenarios
import ../desk_file {
  DeskFile, Escalation, Priority, Region, Schedule, Shift, Topic, business, denver, dublin, leeds,
}
import ../main { expect_output, under_every_policy }

test "a business story skips the holidays and the weekend between them" with scenarios {
  easter: List<Text> = ["2027-03-26", "2027-03-29"]
  described = DeskFile {
    starts: "2027-03-15",
    shifts: [Shift { name: "London", zone: "Europe/London", holidays: easter }, leeds(easter)],
    regions: [Region { tickets_per_week: 3.0, answers_in: "90m", holidays: easter }],
    priorities: [business("4h", "8h", "40h")],
    topics: [
      Topic {
        replies: 2,
        reply_effort: "30m",
        escalation: Escalation { percent: 50, effort: "3h" },
      },
    ],
  }

  told = """
    From UK, about api, with priority standard. Times are in Europe/London.
    The promise clock counts business hours only.

    When              What happened                         Waited on         For  Promise clock
    Thu 25 Mar 12:26  The customer opens it
    Thu 25 Mar 12:26  London 1 picks it up
    Thu 25 Mar 13:31  London 1 replies                      desk            1h 5m          1h 5m
    Thu 25 Mar 13:59  The customer answers                  customer          28m          1h 5m
    Thu 25 Mar 13:59  London 1 picks it up
    Thu 25 Mar 14:12  London 1 escalates it                 desk              13m         1h 18m
    Thu 25 Mar 14:12  Leeds 1 picks it up, rereads for 12m
    Thu 25 Mar 17:00  Leeds 1 goes off shift
    Tue 30 Mar 09:00  Leeds 1 picks it up
    Tue 30 Mar 10:37  Leeds 1 reports back                  engineers  4d 19h 25m         5h 43m
    Tue 30 Mar 10:37  London 1 picks it up
    Tue 30 Mar 10:57  London 1 replies                      desk              20m          6h 3m

    Resolved in 4d 21h 31m: 28m with the customer, 1h 38m with the desk and 4d 19h 25m with the engineers.
    Late replies: 0 of 2. The promise to resolve it in 40h was kept.

    """

  expect_output(described, "story desk.json 5 --policy one-owner --months 1 --seed 25", told)
}

test "a reply in the night after a promise is used up at closing is on time" with scenarios {
  described = DeskFile {
    shifts: [Shift { ..denver(), hours: "10:00-18:00" }],
    regions: [Region { tickets_per_week: 2.0, answers_in: "90m" }],
    priorities: [business("2h56m", "4h")],
    topics: [Topic { replies: 1, reply_effort: "20m" }],
  }

  told = """
    From UK, about api, with priority standard. Times are in Europe/London.
    The promise clock counts business hours only.

    When              What happened          Waited on     For  Promise clock
    Mon 01 Feb 14:04  The customer opens it
    Mon 01 Feb 17:00  Denver 1 picks it up
    Mon 01 Feb 17:20  Denver 1 replies       desk       3h 16m         2h 56m

    Resolved in 3h 16m: 0m with the customer, 3h 16m with the desk and 0m with the engineers.
    Late replies: 0 of 1.

    """

  expect_output(described, "story desk.json 1 --months 1 --seed 1", told)
}

test "a region's own business hours decide how late a reply is" with scenarios {
  asia = Region {
    name: "Asia",
    zone: "Asia/Tokyo",
    tickets_per_week: 2.0,
    answers_in: "90m",
    holidays: ["2027-02-11"],
    business_hours: Schedule {
      zone: "America/New_York",
      days: "sun-thu",
      hours: "19:00-05:00",
      holidays: ["2027-02-09"],
    },
  }

  described = DeskFile {
    shifts: [
      dublin(["2027-02-08..2027-02-12"]),
      Shift { ..dublin(), name: "Weekend", days: "sat" },
    ],
    regions: [asia],
    priorities: [business("4h", "8h", "25h")],
    topics: [Topic { replies: 2, reply_effort: "30m" }],
  }

  told = """
    From Asia, about api, with priority standard. Times are in Asia/Tokyo.
    The promise clock counts business hours only.

    When              What happened                         Waited on         For  Promise clock
    Mon 08 Feb 09:34  The customer opens it
    Sat 13 Feb 18:00  Weekend 1 picks it up
    Sat 13 Feb 18:49  Weekend 1 replies, 35h 26m late       desk        5d 9h 15m        39h 26m
    Mon 15 Feb 09:43  The customer answers                  customer   1d 14h 54m        39h 26m
    Mon 15 Feb 18:00  Dublin 1 takes over, rereads for 12m
    Mon 15 Feb 18:41  Dublin 1 replies, 58m late            desk           8h 58m        48h 24m

    Resolved in 7d 9h 7m: 1d 14h 54m with the customer, 5d 18h 13m with the desk and 0m with the engineers.
    Late replies: 2 of 2. The promise to resolve it in 25h was missed.

    """

  expect_output(described, "story desk.json 4 --policy follow-the-sun --months 1 --seed 2", told)
}

test "a business ticket is rescued from a holiday, but not from a weekend" with scenarios {
  described = DeskFile {
    shifts: [dublin(["2027-02-16..2027-02-19"]), denver()],
    regions: [
      Region {
        name: "Americas",
        zone: "America/New_York",
        tickets_per_week: 2.0,
        answers_in: "90m",
      },
    ],
    priorities: [business("8h", "8h")],
    topics: [Topic { replies: 4, reply_effort: "20m" }],
  }

  told = """
    From Americas, about api, with priority standard. Times are in America/New_York.
    The promise clock counts business hours only.

    When              What happened                         Waited on        For  Promise clock
    Fri 12 Feb 10:28  The customer opens it
    Fri 12 Feb 10:28  Dublin 1 picks it up
    Fri 12 Feb 11:03  Dublin 1 replies                      desk             35m            35m
    Fri 12 Feb 12:11  The customer answers                  customer       1h 8m            35m
    Mon 15 Feb 04:00  Dublin 1 picks it up
    Mon 15 Feb 04:20  Dublin 1 replies                      desk       2d 16h 9m         5h 24m
    Mon 15 Feb 12:24  The customer answers                  customer       8h 4m         5h 24m
    Mon 15 Feb 12:24  Denver 1 takes over, rereads for 14m
    Mon 15 Feb 12:48  Denver 1 replies                      desk             24m         5h 48m

    Resolved in 3d 2h 20m: 9h 12m with the customer, 2d 17h 8m with the desk and 0m with the engineers.
    Late replies: 0 of 3.

    """

  expect_output(described, "story desk.json 7 --policy rescue --months 1 --seed 58", told)
}

test "the reply that's due first is written first, across both kinds of clock" with scenarios {
  described = DeskFile {
    shifts: [dublin(["2027-02-01..2027-02-07"])],
    regions: [Region { tickets_per_week: 1.0, answers_in: "90m" }],
    priorities: [
      Priority { name: "gold", clock: "always", first_reply: "3d", next_reply: "3d" },
      business("40h", "40h"),
    ],
    topics: [Topic { replies: 1, reply_effort: "30m" }],
  }

  listed = under_every_policy([
    "1,UK,api,standard,2027-02-03T12:52+00:00,7008,0,7008,0,1,0,false,0,0,0,0",
    "2,UK,api,gold,2027-02-04T11:18+00:00,5649,0,5649,0,1,1,false,0,0,0,0",
    "3,UK,api,standard,2027-02-10T14:30+00:00,13,0,13,0,1,0,false,0,0,0,0",
    "4,UK,api,standard,2027-02-15T10:18+00:00,28,0,28,0,1,0,false,0,0,0,0",
  ])

  expect_output(described, "tickets desk.json --months 1 --seed 15", listed)
}

test "a business clock counts the years of an owner's holiday" with scenarios {
  us = Region {
    name: "US",
    zone: "America/New_York",
    tickets_per_week: 1.0,
    holidays: ["2027-11-25", "2028-12-23..2029-01-01"],
  }

  described = DeskFile {
    shifts: [dublin(["2027-02-10..2029-07-01"])],
    regions: [us],
    priorities: [business("8h", "16h", "40h")],
    topics: [Topic { reply_effort: "30m" }],
  }

  told = """
    From US, about api, with priority standard. Times are in America/New_York.
    The promise clock counts business hours only.

    When              What happened                     Waited on           For  Promise clock
    Mon 08 Feb 13:36  The customer opens it
    Tue 09 Feb 04:00  Dublin 1 picks it up
    Tue 09 Feb 04:18  Dublin 1 replies                  desk            14h 42m         3h 24m
    Wed 10 Feb 09:35  The customer answers              customer      1d 5h 17m         3h 24m
    Mon 02 Jul 04:00  Dublin 1 picks it up
    Mon 02 Jul 04:27  Dublin 1 replies, 4911h 25m late  desk       872d 17h 52m      4930h 49m
    Mon 02 Jul 11:04  The customer answers              customer         6h 37m      4930h 49m
    Mon 02 Jul 11:06  Dublin 1 picks it up
    Mon 02 Jul 11:32  Dublin 1 replies                  desk                28m      4931h 17m
    Mon 02 Jul 16:41  The customer answers              customer          5h 9m      4931h 17m
    Tue 03 Jul 04:19  Dublin 1 picks it up
    Tue 03 Jul 04:37  Dublin 1 replies                  desk            11h 56m      4931h 36m

    Resolved in 875d 14h 1m: 1d 17h 3m with the customer, 873d 20h 58m with the desk and 0m with the engineers.
    Late replies: 1 of 4. The promise to resolve it in 40h was missed.

    """

  expect_output(described, "story desk.json 2 --policy one-owner --months 1 --seed 1", told)
}
