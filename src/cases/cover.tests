// What the commands print when a shift has holiday cover.
import server/scenarios
import ../desk_file { DeskFile, Escalation, Region, Shift, Topic, boston, denver, dublin, leeds }
import ../main { expect_output }

test "the cover takes a ticket that comes in on a holiday, and keeps it" with scenarios {
  described = DeskFile { shifts: [dublin(["2027-02-09..2027-02-10"], cover: "Boston"), boston()] }

  told = """
    From UK, about api, with priority standard. Times are in Europe/London.

    When              What happened                         Waited on      For  Promise clock
    Mon 08 Feb 09:22  The customer opens it
    Mon 08 Feb 09:22  Dublin 1 picks it up
    Mon 08 Feb 09:40  Dublin 1 replies                      desk           18m            18m
    Mon 08 Feb 13:16  The customer answers                  customer    3h 36m            18m
    Mon 08 Feb 13:16  Dublin 1 picks it up
    Mon 08 Feb 14:10  Dublin 1 replies                      desk           54m         1h 12m
    Tue 09 Feb 10:08  The customer answers                  customer   19h 58m         1h 12m
    Tue 09 Feb 14:00  Boston 1 takes over, rereads for 14m
    Tue 09 Feb 15:40  Boston 1 replies                      desk        5h 32m         6h 44m
    Wed 10 Feb 11:58  The customer answers                  customer   20h 18m         6h 44m
    Wed 10 Feb 14:00  Boston 1 picks it up
    Wed 10 Feb 14:42  Boston 1 replies                      desk        2h 44m         9h 28m
    Thu 11 Feb 11:10  The customer answers                  customer   20h 28m         9h 28m
    Thu 11 Feb 14:00  Boston 1 picks it up
    Thu 11 Feb 14:43  Boston 1 replies                      desk        3h 33m         13h 1m

    Resolved in 3d 5h 21m: 2d 16h 20m with the customer, 13h 1m with the desk and 0m with the engineers.
    Late replies: 0 of 5.

    """

  expect_output(described, "story desk.json 3 --policy local-owner --months 1 --seed 96", told)
}

test "a Monday holiday sends half-done work to the cover on Friday evening" with scenarios {
  described = DeskFile { shifts: [dublin(["2027-02-08"], cover: "Boston"), boston()] }

  told = """
    From UK, about api, with priority standard. Times are in Europe/London.

    When              What happened                         Waited on         For  Promise clock
    Fri 05 Feb 09:54  The customer opens it
    Fri 05 Feb 09:54  Dublin 1 picks it up
    Fri 05 Feb 10:56  Dublin 1 replies                      desk            1h 2m          1h 2m
    Fri 05 Feb 13:11  The customer answers                  customer       2h 15m          1h 2m
    Fri 05 Feb 13:11  Dublin 1 picks it up
    Fri 05 Feb 14:34  Dublin 1 replies                      desk           1h 23m         2h 25m
    Fri 05 Feb 16:32  The customer answers                  customer       1h 58m         2h 25m
    Fri 05 Feb 16:32  Dublin 1 picks it up
    Fri 05 Feb 17:00  Dublin 1 goes off shift
    Fri 05 Feb 17:00  Boston 1 takes over, rereads for 14m
    Fri 05 Feb 17:39  Boston 1 replies                      desk            1h 7m         3h 32m
    Mon 08 Feb 11:51  The customer answers                  customer   2d 18h 12m         3h 32m
    Mon 08 Feb 14:00  Boston 1 picks it up
    Mon 08 Feb 14:09  Boston 1 replies                      desk           2h 18m         5h 50m

    Resolved in 3d 4h 15m: 2d 22h 25m with the customer, 5h 50m with the desk and 0m with the engineers.
    Late replies: 0 of 4.

    """

  expect_output(described, "story desk.json 3 --policy one-owner --months 1 --seed 5", told)
}

test "a weekend isn't covered, even with a holiday in it" with scenarios {
  described = DeskFile { shifts: [dublin(["2027-02-06", "2027-02-16"], cover: "Boston"), boston()] }

  told = """
    From UK, about api, with priority standard. Times are in Europe/London.

    When              What happened                      Waited on         For  Promise clock
    Fri 05 Feb 09:54  The customer opens it
    Fri 05 Feb 09:54  Dublin 1 picks it up
    Fri 05 Feb 10:56  Dublin 1 replies                   desk            1h 2m          1h 2m
    Fri 05 Feb 13:11  The customer answers               customer       2h 15m          1h 2m
    Fri 05 Feb 13:11  Dublin 1 picks it up
    Fri 05 Feb 14:34  Dublin 1 replies                   desk           1h 23m         2h 25m
    Fri 05 Feb 16:32  The customer answers               customer       1h 58m         2h 25m
    Fri 05 Feb 16:32  Dublin 1 picks it up
    Fri 05 Feb 17:00  Dublin 1 goes off shift
    Mon 08 Feb 09:00  Dublin 1 picks it up
    Mon 08 Feb 09:25  Dublin 1 replies, 1d 16h 53m late  desk       2d 16h 53m     2d 19h 18m
    Mon 08 Feb 12:16  The customer answers               customer       2h 51m     2d 19h 18m
    Mon 08 Feb 12:16  Dublin 1 picks it up
    Mon 08 Feb 12:25  Dublin 1 replies                   desk               9m     2d 19h 27m

    Resolved in 3d 2h 31m: 7h 4m with the customer, 2d 19h 27m with the desk and 0m with the engineers.
    Late replies: 1 of 4.

    """

  expect_output(described, "story desk.json 3 --policy one-owner --months 1 --seed 5", told)
}

test "an engineer's ticket goes to their cover, and not to other engineers" with scenarios {
  described = DeskFile {
    shifts: [
      dublin(),
      leeds(["2027-02-10..2027-02-19"], cover: "Seattle"),
      Shift { name: "Austin", zone: "America/Chicago", team: "engineers" },
      Shift { name: "Seattle", zone: "America/Los_Angeles", team: "engineers" },
    ],
    topics: [Topic { replies: 2, escalation: Escalation { percent: 100, effort: "4h" } }],
  }

  told = """
    From UK, about api, with priority standard. Times are in Europe/London.

    When              What happened                          Waited on     For  Promise clock
    Tue 09 Feb 11:25  The customer opens it
    Tue 09 Feb 11:25  Dublin 1 picks it up
    Tue 09 Feb 12:43  Dublin 1 escalates it                  desk       1h 18m         1h 18m
    Tue 09 Feb 12:43  Leeds 1 picks it up, rereads for 10m
    Tue 09 Feb 17:00  Leeds 1 goes off shift
    Tue 09 Feb 17:00  Seattle 1 takes over, rereads for 10m
    Tue 09 Feb 18:03  Seattle 1 reports back                 engineers  5h 20m         6h 38m
    Wed 10 Feb 09:00  Dublin 1 picks it up
    Wed 10 Feb 09:04  Dublin 1 replies, 17h 39m late         desk       15h 1m        21h 39m

    Resolved in 21h 39m: 0m with the customer, 16h 19m with the desk and 5h 20m with the engineers.
    Late replies: 1 of 1.

    """

  expect_output(described, "story desk.json 8 --policy one-owner --months 1 --seed 2", told)
}

test "two shifts may cover each other" with scenarios {
  described = DeskFile {
    shifts: [
      dublin(["2027-02-09"], cover: "Boston"),
      boston(["2027-02-10..2027-02-12"], cover: "Dublin"),
    ],
  }

  told = """
    From UK, about api, with priority standard. Times are in Europe/London.

    When              What happened                         Waited on      For  Promise clock
    Mon 08 Feb 10:42  The customer opens it
    Mon 08 Feb 10:42  Dublin 1 picks it up
    Mon 08 Feb 11:59  Dublin 1 replies                      desk        1h 17m         1h 17m
    Mon 08 Feb 15:56  The customer answers                  customer    3h 57m         1h 17m
    Mon 08 Feb 15:56  Dublin 1 picks it up
    Mon 08 Feb 16:52  Dublin 1 replies                      desk           56m         2h 13m
    Tue 09 Feb 09:59  The customer answers                  customer    17h 7m         2h 13m
    Tue 09 Feb 14:00  Boston 1 takes over, rereads for 14m
    Tue 09 Feb 16:41  Boston 1 replies                      desk        6h 42m         8h 55m
    Wed 10 Feb 10:05  The customer answers                  customer   17h 24m         8h 55m
    Wed 10 Feb 10:05  Dublin 1 takes over, rereads for 2m
    Wed 10 Feb 10:23  Dublin 1 replies                      desk           18m         9h 13m

    Resolved in 1d 23h 41m: 1d 14h 28m with the customer, 9h 13m with the desk and 0m with the engineers.
    Late replies: 0 of 4.

    """

  expect_output(described, "story desk.json 6 --policy one-owner --months 1 --seed 11", told)
}

test "a cover's handovers and rereading are listed as usual" with scenarios {
  described = DeskFile {
    shifts: [dublin(["2027-02-10..2027-02-16"], cover: "Boston"), denver(), boston()],
    regions: [Region { tickets_per_week: 1.5 }],
    topics: [Topic { replies: 4 }],
  }

  listed = """
    policy,ticket,region,skill,priority,opened,minutes,customer_minutes,desk_minutes,engineer_minutes,replies,late_replies,late_resolution,escalations,reopenings,handovers,rereading_minutes
    one-owner,1,UK,api,standard,2027-02-02T16:07+00:00,1412,1250,162,0,4,0,false,0,0,0,0
    one-owner,2,UK,api,standard,2027-02-09T09:59+00:00,1751,1387,364,0,4,0,false,0,0,1,16
    one-owner,3,UK,api,standard,2027-02-10T14:08+00:00,10106,8762,1344,0,8,0,false,0,0,0,0
    one-owner,4,UK,api,standard,2027-02-25T12:55+00:00,9,0,9,0,1,0,false,0,0,0,0
    local-owner,1,UK,api,standard,2027-02-02T16:07+00:00,1412,1250,162,0,4,0,false,0,0,0,0
    local-owner,2,UK,api,standard,2027-02-09T09:59+00:00,1751,1387,364,0,4,0,false,0,0,1,16
    local-owner,3,UK,api,standard,2027-02-10T14:08+00:00,10106,8762,1344,0,8,0,false,0,0,0,0
    local-owner,4,UK,api,standard,2027-02-25T12:55+00:00,9,0,9,0,1,0,false,0,0,0,0
    rescue,1,UK,api,standard,2027-02-02T16:07+00:00,1412,1250,162,0,4,0,false,0,0,0,0
    rescue,2,UK,api,standard,2027-02-09T09:59+00:00,1751,1387,364,0,4,0,false,0,0,1,16
    rescue,3,UK,api,standard,2027-02-10T14:08+00:00,10106,8762,1344,0,8,0,false,0,0,0,0
    rescue,4,UK,api,standard,2027-02-25T12:55+00:00,9,0,9,0,1,0,false,0,0,0,0
    follow-the-sun,1,UK,api,standard,2027-02-02T16:07+00:00,1412,1250,162,0,4,0,false,0,0,0,0
    follow-the-sun,2,UK,api,standard,2027-02-09T09:59+00:00,1751,1387,364,0,4,0,false,0,0,1,16
    follow-the-sun,3,UK,api,standard,2027-02-10T14:08+00:00,10077,8762,1315,0,8,0,false,0,0,1,24
    follow-the-sun,4,UK,api,standard,2027-02-25T12:55+00:00,9,0,9,0,1,0,false,0,0,0,0
    shared-queue,1,UK,api,standard,2027-02-02T16:07+00:00,1412,1250,162,0,4,0,false,0,0,0,0
    shared-queue,2,UK,api,standard,2027-02-09T09:59+00:00,1751,1387,364,0,4,0,false,0,0,1,16
    shared-queue,3,UK,api,standard,2027-02-10T14:08+00:00,10077,8762,1315,0,8,0,false,0,0,1,24
    shared-queue,4,UK,api,standard,2027-02-25T12:55+00:00,9,0,9,0,1,0,false,0,0,0,0

    """

  expect_output(described, "tickets desk.json --months 1 --seed 96", listed)
}

test "a ticket waits for its owner if the cover lacks its skill, though others have it"
    with scenarios {
  described = DeskFile {
    shifts: [
      Shift { ..dublin(["2027-02-10..2027-02-12"], cover: "Boston"), skills: ["billing", "api"] },
      Shift { ..boston(), skills: ["billing"] },
      denver(),
    ],
    topics: [Topic { skill: "billing", replies: 2, reply_effort: "20m" }, Topic {}],
  }

  told = """
    From UK, about api, with priority standard. Times are in Europe/London.

    When              What happened                      Waited on         For  Promise clock
    Tue 09 Feb 11:54  The customer opens it
    Tue 09 Feb 11:54  Dublin 1 picks it up
    Tue 09 Feb 12:19  Dublin 1 replies                   desk              25m            25m
    Tue 09 Feb 15:40  The customer answers               customer       3h 21m            25m
    Tue 09 Feb 15:40  Dublin 1 picks it up
    Tue 09 Feb 16:53  Dublin 1 replies                   desk           1h 13m         1h 38m
    Wed 10 Feb 11:06  The customer answers               customer      18h 13m         1h 38m
    Mon 15 Feb 09:00  Dublin 1 picks it up
    Mon 15 Feb 09:24  Dublin 1 replies, 3d 22h 18m late  desk       4d 22h 18m     4d 23h 56m
    Mon 15 Feb 09:54  The customer answers               customer          30m     4d 23h 56m
    Mon 15 Feb 09:54  Dublin 1 picks it up
    Mon 15 Feb 10:58  Dublin 1 replies                   desk            1h 4m          5d 1h

    Resolved in 5d 23h 4m: 22h 4m with the customer, 5d 1h with the desk and 0m with the engineers.
    Late replies: 1 of 4.

    """

  expect_output(described, "story desk.json 9 --policy one-owner --months 1 --seed 2", told)
}

test "the cover takes over from an owner whose holidays never end" with scenarios {
  described = DeskFile { shifts: [dublin(["2027-02-10..9999-12-31"], cover: "Denver"), denver()] }

  told = """
    From UK, about api, with priority standard. Times are in Europe/London.

    When              What happened                         Waited on      For  Promise clock
    Tue 09 Feb 11:25  The customer opens it
    Tue 09 Feb 11:25  Dublin 1 picks it up
    Tue 09 Feb 12:15  Dublin 1 replies                      desk           50m            50m
    Wed 10 Feb 09:10  The customer answers                  customer   20h 55m            50m
    Wed 10 Feb 16:00  Denver 1 takes over, rereads for 12m
    Wed 10 Feb 16:45  Denver 1 replies                      desk        7h 35m         8h 25m

    Resolved in 1d 5h 20m: 20h 55m with the customer, 8h 25m with the desk and 0m with the engineers.
    Late replies: 0 of 2.

    """

  expect_output(described, "story desk.json 8 --policy one-owner --months 1 --seed 2", told)
}
