// Whole reports, with the warnings that they end in.
import server/scenarios
import ../desk_file {
  DeskFile, Escalation, Priority, Region, Shift, Topic, boston, dublin, file_of, leeds,
}
import ../fixtures { business_json }
import ../main { expect_output }

test "engineers with more work than hours are warned of, though under 95% busy" with scenarios {
  var described = file_of(business_json)
  described.topics[1].escalation = Escalation { percent: 20, effort: "11h" }

  reported = """
    10 runs of 92 days from 2027-11-01, with seed 1. Each policy got the same work.
    Tickets: 8,261. Replies: 41,507. Escalations: 1,032. Reopenings: 669.

                            one-owner  local-owner  rescue  follow-the-sun  shared-queue
    Days to resolution
      mean                       4.04         3.56    3.86            3.37          3.37
      median                     1.76         1.15    1.68            1.15          1.15
      9 in 10 within            11.37         9.32   10.57            8.64          8.63

    Mean against one-owner
      best run                      -        -0.58   -0.23           -0.77         -0.76
      worst run                     -        -0.35   -0.11           -0.52         -0.53

    Mean days waiting on
      the customer               1.28         0.96    1.31            1.21          1.21
      the desk                   1.33         1.18    1.12            0.72          0.73
      the engineers              1.43         1.42    1.43            1.44          1.43

    Missed promises
      in all runs               3,298        3,160   2,269           2,164         2,166
      of replies                 5.4%         5.3%    3.3%            3.3%          3.3%
      of resolutions            12.7%        11.5%   10.6%            9.5%          9.5%

    Tickets with any miss
      urgent                    48.2%        49.8%   34.0%           33.9%         34.2%
      standard                  15.5%        18.0%   13.2%           12.1%         12.2%

    Mean days by region
      Europe                     3.83         3.73    3.70            3.42          3.42
      Americas                   4.28         3.36    4.05            3.31          3.31

    Cost per ticket
      handovers                  0.00         0.00    0.17            0.99          2.48
      minutes rereading           2.3          2.3     4.8            16.3          33.0

    Time spent busy
      Dublin                    55.7%        48.3%   56.5%           63.5%         68.9%
      Boston                    32.5%        40.4%   33.9%           37.9%         47.2%
      Leeds                     93.4%        94.0%   93.5%           94.1%         94.1%

    Backlog per run
      open at the end            41.4         33.2    40.5            32.7          32.5

    one-owner       whoever takes a ticket keeps it
    local-owner     one owner, from a shift that shares the customer's hours
    rescue          handed on if its owner won't be back in time for the promise
    follow-the-sun  handed on whenever its owner is off shift
    shared-queue    never waits for its owner if someone else is free

    Too much work for the engineers: 1,136 hours a run, with 1,008 to do it in.
    A queue that never empties keeps growing, so more months may show longer waits.

    """

  expect_output(described, "compare desk.json", reported)
}

test "a topic with more work than its people's hours is warned of" with scenarios {
  // The desk has seven people, but only the one in Boston knows the api.
  var described = file_of(business_json)
  described.shifts[0].people = 6
  described.shifts[0].skills = ["billing"]
  described.shifts[1].people = 1

  // The warning doesn't depend on these. They show that the longest business promise is accepted,
  // and so is a day of working time that's written in hours.
  described.priorities[1].first_reply = "9999h"
  described.priorities[1].next_reply = "9999h"
  described.reopens_after = "24h"

  reported = """
    2 runs of 30 days from 2027-11-01, with seed 1. Each policy got the same work.
    Tickets: 572. Replies: 2,936. Escalations: 94. Reopenings: 54.

                            one-owner  local-owner  rescue  follow-the-sun  shared-queue
    Days to resolution
      mean                      17.27        23.39   17.43           17.41         17.40
      median                     5.33        20.57    5.43            5.43          5.31
      9 in 10 within            48.12        55.10   48.12           48.12         48.17

    Mean against one-owner
      best run                      -        +5.95   +0.07           +0.04         +0.03
      worst run                     -        +6.31   +0.25           +0.25         +0.24

    Mean days waiting on
      the customer               2.14         2.11    2.12            2.13          2.14
      the desk                  14.95        21.10   15.14           15.11         15.09
      the engineers              0.18         0.18    0.17            0.17          0.18

    Missed promises
      in all runs                 350          427     325             327           327
      of replies                 2.5%         2.2%    1.8%            1.8%          1.8%
      of resolutions            48.4%        63.1%   47.6%           47.9%         47.9%

    Tickets with any miss
      urgent                    62.3%        62.3%   54.5%           54.5%         54.5%
      standard                  53.1%        70.1%   52.7%           53.1%         53.1%

    Mean days by region
      Europe                    15.99        18.53   16.26           16.20         16.20
      Americas                  18.81        29.27   18.84           18.88         18.85

    Cost per ticket
      handovers                  0.00         0.00    0.04            0.07          0.10
      minutes rereading           2.9          2.9     3.4             3.7           4.1

    Time spent busy
      Dublin                     6.3%         3.5%    6.4%            6.5%          6.6%
      Boston                    97.5%        97.6%   97.5%           97.6%         97.6%
      Leeds                     24.2%        19.4%   24.1%           24.1%         24.0%

    Backlog per run
      open at the end           128.0        162.5   129.0           129.0         129.0

    one-owner       whoever takes a ticket keeps it
    local-owner     one owner, from a shift that shares the customer's hours
    rescue          handed on if its owner won't be back in time for the promise
    follow-the-sun  handed on whenever its owner is off shift
    shared-queue    never waits for its owner if someone else is free

    Boston is over 95% busy under one-owner, local-owner, rescue, follow-the-sun, shared-queue.
    Too much api work for the desk: 406 hours a run, with 170 to do it in.
    A queue that never empties keeps growing, so more months may show longer waits.

    """

  expect_output(described, "compare desk.json --months 1 --runs 2", reported)
}

test "the desk's warning comes before one about the engineers' topic" with scenarios {
  both: List<Text> = ["billing", "api"]
  described = DeskFile {
    shifts: [
      Shift { ..dublin(), skills: both, hours: "09:00-13:00" },
      Shift { ..boston(["2027-01-29..2027-03-01"]), skills: both },
      Shift { ..leeds(), people: 3, skills: ["billing"] },
      Shift { name: "Pune", zone: "Asia/Kolkata", team: "engineers", days: "tue,thu" },
    ],
    regions: [Region { tickets_per_week: 12.0 }],
    priorities: [Priority { next_reply: "2d", resolution: "10d" }],
    topics: [
      Topic { skill: "billing", replies: 2, escalation: Escalation { percent: 20, effort: "2h" } },
      Topic { escalation: Escalation { percent: 60, effort: "8h" } },
    ],
  }

  reported = """
    2 runs of 28 days from 2027-02-01, with seed 3. Each policy got the same work.
    Tickets: 90. Replies: 231. Escalations: 47. Reopenings: 0.

                            one-owner  local-owner  rescue  follow-the-sun  shared-queue
    Days to resolution
      mean                      14.93        15.11   14.54           14.43         14.43
      median                    11.40        11.40    7.58            7.57          7.57
      9 in 10 within            36.76        36.76   36.76           36.05         36.05

    Mean against one-owner
      best run                      -         0.00   -0.77           -0.85         -0.85
      worst run                     -        +0.36    0.00           -0.13         -0.13

    Mean days waiting on
      the customer               0.40         0.38    0.42            0.45          0.45
      the desk                   5.93         6.18    5.25            5.09          5.09
      the engineers              8.60         8.56    8.86            8.89          8.89

    Missed promises
      in all runs                 206          209     196             196           196
      of replies                69.3%        70.1%   67.1%           67.1%         67.1%
      of resolutions            51.1%        52.2%   45.6%           45.6%         45.6%

    Tickets with any miss
      standard                  94.4%        94.4%   94.4%           94.4%         94.4%

    Mean days by region
      UK                        14.93        15.11   14.54           14.43         14.43

    Cost per ticket
      handovers                  0.00         0.00    0.23            0.48          0.48
      minutes rereading           6.5          6.5     8.3            10.1          10.1

    Time spent busy
      Dublin                    89.9%        89.9%   89.9%           89.9%         89.9%
      Boston                        -            -       -               -             -
      Leeds                      0.7%         0.7%    0.7%            0.7%          0.7%
      Pune                      79.7%        79.7%   79.7%           79.7%         79.7%

    Backlog per run
      open at the end            18.5         18.5    18.5            18.5          18.5

    one-owner       whoever takes a ticket keeps it
    local-owner     one owner, from a shift that shares the customer's hours
    rescue          handed on if its owner won't be back in time for the promise
    follow-the-sun  handed on whenever its owner is off shift
    shared-queue    never waits for its owner if someone else is free

    Too much work for the desk: 107 hours a run, with 80 to do it in.
    Too much api work for the engineers: 157 hours a run, with 64 to do it in.
    A queue that never empties keeps growing, so more months may show longer waits.

    """

  expect_output(described, "compare desk.json --months 1 --seed 3 --runs 2", reported)
}

test "a report with no tickets has no averages and no warnings" with scenarios {
  described = DeskFile {
    regions: [Region { tickets_per_week: 20.0, holidays: ["2027-01-01..2027-03-31"] }],
  }

  reported = """
    1 run of 28 days from 2027-02-01, with seed 1. Each policy got the same work.
    Tickets: 0. Replies: 0. Escalations: 0. Reopenings: 0.

                            one-owner  local-owner  rescue  follow-the-sun  shared-queue
    Days to resolution
      mean                          -            -       -               -             -
      median                        -            -       -               -             -
      9 in 10 within                -            -       -               -             -

    Mean against one-owner
      best run                      -            -       -               -             -
      worst run                     -            -       -               -             -

    Mean days waiting on
      the customer                  -            -       -               -             -
      the desk                      -            -       -               -             -
      the engineers                 -            -       -               -             -

    Missed promises
      in all runs                   0            0       0               0             0
      of replies                    -            -       -               -             -
      of resolutions                -            -       -               -             -

    Tickets with any miss
      standard                      -            -       -               -             -

    Mean days by region
      UK                            -            -       -               -             -

    Cost per ticket
      handovers                     -            -       -               -             -
      minutes rereading             -            -       -               -             -

    Time spent busy
      Dublin                     0.0%         0.0%    0.0%            0.0%          0.0%

    Backlog per run
      open at the end             0.0          0.0     0.0             0.0           0.0

    one-owner       whoever takes a ticket keeps it
    local-owner     one owner, from a shift that shares the customer's hours
    rescue          handed on if its owner won't be back in time for the promise
    follow-the-sun  handed on whenever its owner is off shift
    shared-queue    never waits for its owner if someone else is free

    """

  expect_output(described, "compare desk.json --months 1 --runs 1", reported)
}
