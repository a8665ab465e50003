# desksim

desksim helps the manager of a support desk decide whether each ticket should stay with one owner or
be handed around the world. A ticket may need six replies, and each can lose a night to time zones,
but every handover means that someone has to reread the case.

You describe your shifts, customers and promises in a JSON file. The program draws some months of
tickets from a seed, and plays the same tickets under five ownership policies. It reports how long
they took, how many promises were missed, and whether the waiting belonged to the customer, the desk
or the engineers.

## Running it

From the top of this project, build the program and compare the policies on the example desk:

    stet build
    tmp/main compare examples/three-sites.json

The second command prints this report, which has a column for each policy:

    10 runs of 89 days from 2027-02-01, with seed 1. Each policy got the same work.
    Tickets: 12,224. Replies: 72,418. Escalations: 2,483. Reopenings: 1,335.

                            one-owner  local-owner  rescue  follow-the-sun  shared-queue
    Days to resolution
      mean                       3.09         2.55    3.09            2.49          2.53
      median                     1.85         1.17    1.39            1.16          1.16
      9 in 10 within             7.06         5.99    7.25            6.00          6.06

    Mean against one-owner
      best run                      -        -0.61   -0.10           -0.70         -0.67
      worst run                     -        -0.46   +0.12           -0.50         -0.47

    Mean days waiting on
      the customer               1.90         1.66    2.27            2.02          2.04
      the desk                   1.06         0.75    0.70            0.36          0.37
      the engineers              0.13         0.14    0.12            0.11          0.11

    Missed promises
      in all runs               8,231        5,950   2,012           1,901         1,909
      of replies                10.6%         7.8%    2.6%            2.4%          2.5%
      of resolutions             6.2%         3.7%    1.6%            1.4%          1.3%

    Tickets with any miss
      urgent                    51.0%        43.4%   23.2%           23.8%         23.5%
      normal                    42.1%        40.7%   12.1%           10.9%         11.0%
      low                        3.5%         4.3%    1.9%            1.4%          1.7%

    Mean days by region
      Asia                       4.63         3.86    4.78            3.59          3.59
      Europe                     2.74         2.29    2.92            2.33          2.37
      Americas                   2.62         2.11    2.37            2.08          2.12

    Cost per ticket
      handovers                  0.00         0.00    0.50            1.67          3.76
      minutes rereading           3.8          3.8    11.9            30.3          54.3

    Time spent busy
      Sydney                    26.8%        32.8%   22.1%           33.5%         37.0%
      Dublin                    67.2%        58.0%   62.6%           75.9%         83.1%
      Denver                    45.4%        52.4%   59.3%           57.3%         70.3%
      Pune                      21.8%        21.4%   20.4%           21.0%         21.0%
      Seattle                   60.4%        61.2%   63.0%           62.9%         63.0%

    Backlog per run
      open at the end            39.3         31.3    37.1            30.6          30.6

    one-owner       whoever takes a ticket keeps it
    local-owner     one owner, from a shift that shares the customer's hours
    rescue          handed on if its owner won't be back in time for the promise
    follow-the-sun  handed on whenever its owner is off shift
    shared-queue    never waits for its owner if someone else is free

Here `follow-the-sun` resolves a ticket 0.6 days sooner than `one-owner`, and pays for that with half
an hour of rereading. If a policy's best and worst runs against `one-owner` differ in sign, as they do
for `rescue`, the gap between the two policies may be luck.

To see where the time went, list one run's tickets as CSV, and ask for the story of any of them:

    tmp/main tickets examples/three-sites.json
    tmp/main story examples/three-sites.json 3 --policy follow-the-sun

Each command takes `--months`, which is 3 by default, and `--seed`, which is 1. `compare` plays those
months 10 times with different tickets, unless you give it `--runs`. The other two commands play the
first of those runs, unless you give them `--run`. A ticket keeps its number for the same file,
months, seed and run.

The exit code is 1 for a desk that can't be played or a ticket that doesn't exist, 2 for a wrong
command line or a file that can't be read, 3 if the results couldn't be written, and 141 if a pipe's
reader went away. If the text of `--help` can't be written, the code is 101 and not 3.

## The desk's file

To describe your own desk, copy [examples/three-sites.json](examples/three-sites.json) and change these
fields. A field in brackets is optional.

| Field | What it holds |
|-|-|
| `starts` | This is the first day, which decides when daylight saving time falls. |
| `shifts` | Each has a `name`, a `team` (`desk` or `engineers`), a number of `people`, their `skills`, a schedule and [`cover`]. |
| `regions` | Each has a `name`, `tickets_per_week`, a schedule, [`business_hours`], and `answers_in`: the average working time that a customer takes to answer. |
| `priorities` | Each has a `name`, a [`share`] of the tickets, a [`clock`] (`always` or `business`), and the promises `first_reply`, `next_reply` and [`resolution`]. |
| `topics` | Each has the `skill` that it needs, a [`share`], the average `replies` and `reply_effort`, a [`reopen_percent`], and an [`escalation`] with its `percent` and the engineers' average `effort`. |
| [`reopens_after`] | This is the average working time before a customer reopens a ticket. It's `16h` by default. |
| `rereading` | Catching up on an unfamiliar case takes `base`, plus `per_reply` for each earlier reply. |

A schedule is a `zone` (`Europe/Dublin`), `days` (`mon-fri`, `sun-thu` or `sat,sun`), `hours`
(`09:00-17:30`, `22:00-06:00` or `00:00-24:00`) and [`holidays`]. Lengths of time look like `45m`,
`1h30m` or `2d`, where a day is 24 hours. Shares are whole-number weights, and 1 by default. Name a
zone by its city: `EST`, `MST` and `GMT` are accepted, but have no daylight saving time.

Hours that run past midnight belong to the day on which they start. A local time that happens twice
means the first, and one that the clocks skip moves forward with them.

Write working time in hours and minutes: `answers_in`, `reopens_after`, both efforts and both
rereading times. Days (even `0d16h`), weeks and years are refused there, since a day could mean 8
hours or 24. `24h` is accepted, and is about three working days.

Promises are measured on the promise clock. By default it runs day and night while the desk or the
engineers have the ticket, and stops while the customer has it. [NOTES.md](NOTES.md) has the finer
rules.

## The policies

A policy decides who works on a ticket. The person who last took a ticket is its owner.

| Policy | Who works on a ticket |
|-|-|
| `one-owner` | Whoever first takes it keeps it, even when it's reopened, unless it goes to their [holiday cover](#holiday-cover). |
| `local-owner` | It works like `one-owner`, but the desk's first owner comes from a shift that shares the customer's hours. |
| `rescue` | Its owner keeps it, unless they're off shift and won't be back in time for the promised reply. |
| `follow-the-sun` | Its owner keeps it while they're on shift. Otherwise it's handed on, even half done. |
| `shared-queue` | Its owner takes it if they're free, and otherwise anyone who is free does. |

A shift is local if it shares at least half as many of the region's hours as the best one does. So a
weekend or part-time shift may not count as local, even in the customer's own zone, and `local-owner`
then gives it none of that region's new tickets.

An escalated ticket has an owner among the engineers too, under the same policy.

Once `rescue` or `follow-the-sun` has let a ticket go, it isn't kept for its owner, even if they come
back before anyone takes it. So after a weekend it may go to a teammate while its owner is at work.

## Holidays and business hours

A second desk, [examples/business-hours.json](examples/business-hours.json), has holidays, and
promises that only count business hours:

    tmp/main compare examples/business-hours.json

Its American customers write six days a week, but their contracts go by New York's office hours:

    {"name": "Americas", "tickets_per_week": 30, "answers_in": "90m",
     "zone": "America/Chicago", "days": "mon-sat", "hours": "08:00-20:00",
     "holidays": ["2027-11-25", "2027-12-25", "2028-01-01"],
     "business_hours": {"zone": "America/New_York", "days": "mon-fri", "hours": "09:00-17:00",
                        "holidays": ["2027-11-25", "2027-12-24", "2027-12-31"]}}

    {"name": "standard", "share": 85, "clock": "business",
     "first_reply": "8h", "next_reply": "8h", "resolution": "40h"}

**`holidays`** are dates in the schedule's own zone, or ranges with both ends included, such as
`2027-12-24..2028-01-03`. They may overlap, come in any order or lie outside the run. Hours that start
on a holiday are dropped whole, even past midnight, and those from the day before are kept whole.
- A shift doesn't work the dropped hours. The policies and "Time spent busy" go by those that are
  left, and a shift with none shows `-`.
- A region's customers don't answer or reopen in them. Tickets that would have opened then are left
  out, and the numbering closes up. The others are drawn as without the holidays, so you can compare
  the two runs.
- A holiday that runs to `9999-12-31` never ends. If a ticket has to wait for it, the command is
  refused, and names the policy and the shift or region. One policy that can't finish stops `compare`
  and `tickets`, though `story` still works under the others.
- A holiday that ends on `9999-12-30` can be refused without being named. The message then only says
  that the simulation doesn't fit in the years 0 to 9999.

**`"clock": "business"`** makes a priority's three promises count only business hours. Those are the
region's schedule, less its holidays, unless it has **`business_hours`**: a complete schedule that
inherits nothing from the region, and affects only promises.
- Write these promises in hours and minutes. Days (even `0d4h`), weeks and years are refused, since a
  day could mean 8 hours or 24.
- `first_reply` and `next_reply` can be at most `9999h`, which is about five years of office hours.
  Use that to promise nothing. `resolution` has no limit, and can be left out.
- If a promise is used up just at closing, a reply is on time up to the very minute of the next
  opening.
- A reply is due at the last real minute when it would be on time. That decides the order of work,
  across both kinds of clock, and when `rescue` lets a ticket go.
- People still work on business tickets whenever they're on shift.
- A story gives the promise clock, lateness and the promise to resolve in business time, such as
  `39h 26m`. Days to resolution and each party's waiting stay in real time.

## Holiday cover

A shift may name another in its team as its **`cover`**. Engineers may have cover too, and two shifts
may cover each other. A `cover` that names no shift, the shift itself or one in the other team is
refused. To try it, give Dublin cover for Christmas on the second desk:

    {"name": "Dublin", "team": "desk", "people": 3, "skills": ["billing", "api"],
     "zone": "Europe/Dublin", "days": "mon-fri", "hours": "08:00-16:30",
     "holidays": ["2027-12-24..2028-01-03"], "cover": "Boston"}

Someone is **away** for the whole of any time off in which a holiday dropped some of their hours, from
the end of the workday before to the start of the one after. So a Monday holiday makes a weekday
worker away from Friday evening. Ordinary nights and weekends don't count, nor does a holiday on a
day that they never work.

Under `one-owner` and `local-owner`, a ticket that needs work from an owner who is away goes to their
shift's cover, whether it was waiting or half done when they left, or comes in later. The other three
policies ignore cover.
- It waits until someone there with its skill takes it, or its owner is back and does.
- Whoever takes it keeps it, even after the holiday, and from then on their own shift's cover applies.
- A ticket that needs nothing from its owner while they're away stays theirs.
- Cover doesn't apply to a ticket with no owner yet. Under `local-owner`, that still waits for a local
  shift, even one that's away.
- Without `cover`, a ticket waits for its owner, however long.

## Warnings of too much work

A desk that can't keep up looks better over three months than it is, since each run begins with no
backlog. So `compare` ends by naming each shift that's over 95% busy, and then each team whose work
is more than its hours, over all the runs together:

    Too much work for the engineers: 1,136 hours a run, with 1,008 to do it in.

Work is the drawn effort of every ticket, without rereading. Hours are the team's working time in the
months of new tickets, less holidays. For a team without that line, each topic is judged likewise,
against the team's people with its skill:

    Too much api work for the desk: 406 hours a run, with 170 to do it in.

These overloads can still go unwarned, unless they make a shift over 95% busy:
- Work that only exceeds the hours once rereading is added.
- Several topics that each fit, but together are too much for the few people who have their skills.
- Work that a policy keeps for one shift or person while others are free, as `local-owner` does.
- Too much work in some weeks or some runs, when the total fits, or only after the months are over.

If you suspect one, try more `--months`, and see whether the waits and the backlog grow.

## What's proved, and what's tested

`stet prove --thorough` checks the proofs, and `stet test --thorough --scripts` runs the tests.

### What's proved

These rules are proved of the tickets as they're played, for every desk, seed and policy.

- **Whose minute it is.** Each minute from a ticket's opening to its latest move is charged to exactly
  one party: the one whose move the ticket was waiting for. Over many tickets, each party's minutes go
  to its own total, and the three totals add up to those tickets' lives.
- **The promise clock.** An `always` clock counts every minute that the desk or the engineers have the
  ticket, and none of the customer's. A `business` clock counts just those of them that are in its
  region's business hours, less holidays. A handover leaves the clock as it was, and no work on a
  ticket turns it back.
- **What's late.** A reply or a resolution is late exactly when the clock ran longer for it than the
  ticket's priority promises. No miss is lost or made up when a run is added to a policy's totals.
- **When a reply is due.** A reply is due at the last minute at which it would be on time. One that
  was already overdue at the ticket's latest move is due at some time before that move.
- **Who gets a ticket.** A ticket is only handed to someone whose shift has its topic's skill, is in
  the team that it's waiting for, and is at work at that minute of the simulation. The same goes for
  every minute that anyone works on it.
- **When an owner loses a ticket.** Under `one-owner` and `local-owner`, an owner only loses a ticket
  to someone in their shift's cover, and only if the owner was away at some time since it was last
  moved or worked on. Someone who has no holiday on any of their working days is never away. The other
  three policies never put a ticket in the cover's queue.
- **When a shift is at work.** A shift is only at work in its local hours, and only if they start on
  one of its days that isn't a holiday. A local time that happens twice means the first, in the years
  1 to 9998.
- **How many hours a schedule has.** Counting them by whole weeks, even across centuries, gives just
  the number of its working minutes.
- **Too much work.** A team's work is the drawn effort of its moves on every ticket of every run. The
  team is found to have too much exactly when that's more than the hours that its shifts are given.
- **Where a ticket is.** A ticket is never worked on by two people at once, or both worked on and
  waiting, and an unresolved one is never lost.
- **A fair comparison.** A run that finishes has just the tickets that were drawn for its seed and
  number, whatever the policy, and each has made all of its moves. Every policy is judged on the same
  runs, and on every ticket in them.

The compiler also checks that the program never reads the clock or the system's random numbers.

### Where the proofs stop

- They stop short of the printed text, and they don't show that a run finishes or never panics.
- They take the zones' rules on trust from the time zone library.
- They don't say exactly when a reply was due, if it was already overdue at the ticket's latest move.
- Five claims assume that a function they name returns. Those functions give the time left on a
  promise and a topic's usual work, and draw, play and add up a run. No claim assumes that of asking
  whether someone is away, which is proved to end without a panic.

### What's checked as it runs

The program would stop if one of these rules were broken.

- A conversation ends with a reply, and no move is dated before the one that it follows.
- Time never runs backward, and no ticket is queued before its wait began.
- Nobody works on a step for longer than it needs.
- The program's own sorted lists of holidays and business hours are in order, and workdays start in
  the order of their dates.

### What's only tested

- A separate model that lives through every minute agrees on which ticket is taken first, which person
  each policy picks, when each move is made, and what rereading costs. It's tried on generated desks
  in UTC, with and without holidays, business hours and cover.
- Each move takes the effort that was drawn for it, and nobody works on two tickets at once.
- Someone who has a holiday on a working day is away at just the right times. The proofs wouldn't
  notice if their ordinary nights and weekends counted too.
- Every ticket that needs an owner who is away does go to their cover.
- Cover changes nothing under the other three policies. They may still hand a ticket to the same
  people, by their own rules.
- None of a shift's or a customer's hours are left out, and a local time that the clocks skip moves
  forward with them.
- A shift's hours are added up over its people and the runs, each topic is judged for too much work,
  and the right warnings are printed.
- The drawn tickets arrive at the right times, have the right averages and spread, and are escalated
  at the right step. A region's holidays leave out just their own tickets, and hold up its customers.
- Runs finish, even on a swamped desk, in a time that grows in step with their months. Empty years,
  people listed singly and huge promises add little time.
- A refusal for endless holidays names the right shift or region.
- The file and the options are read as this page describes, and a seed repeats its report.
- The commands print the right figures, including those by priority, region and shift. A script works
  most of the report out again from the CSV, and checks a story against its row.
