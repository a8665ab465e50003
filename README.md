# desksim

Simulates support tickets as long conversations between people with different working hours, to
compare keeping one owner with handing the work around the world. You describe your desk in a JSON
file, and it plays the same seeded months of replies, escalations and reopenings under five policies.

    stet build
    tmp/main compare examples/three-sites.json

Part of what that prints:

                            one-owner  local-owner  rescue  follow-the-sun  shared-queue
    Days to resolution
      mean                       3.09         2.55    3.09            2.49          2.53

    Mean days waiting on
      the customer               1.90         1.66    2.27            2.02          2.04
      the desk                   1.06         0.75    0.70            0.36          0.37
      the engineers              0.13         0.14    0.12            0.11          0.11

    Missed promises
      of replies                10.6%         7.8%    2.6%            2.4%          2.5%

    Cost per ticket
      minutes rereading           3.8          3.8    11.9            30.3          54.3

The rest breaks this down by region, priority and shift. It also gives each policy's best and worst
run against one-owner: if those differ in sign, the gap between the two policies may be luck.

To see where the time went, list one run's tickets as CSV, and ask for the story of any of them:

    tmp/main tickets examples/three-sites.json
    tmp/main story examples/three-sites.json 3 --policy follow-the-sun

Each command takes `--months` (3) and `--seed` (1). `compare` takes `--runs` (10), and the others
`--run` (1). A ticket keeps its number for the same file, months, seed and run. The exit code is 1
for a desk that can't be played or a ticket that doesn't exist, 2 for a wrong command line or a file
that can't be read, and 3 if output was lost.

## The policies

| Policy | Who works on a ticket |
|-|-|
| `one-owner` | Whoever first takes it keeps it, even when it's reopened. |
| `local-owner` | The same, but the desk's owner comes from a shift that shares the customer's hours. |
| `rescue` | Its owner, unless they're off shift and won't be back in time for the promised reply. |
| `follow-the-sun` | Its owner while they're on shift. Otherwise it's handed on, even half done. |
| `shared-queue` | Its owner if they're free, and otherwise anyone who is. |

An escalated ticket has an owner among the engineers too, under the same policy.

## The desk's file

Start from [examples/three-sites.json](examples/three-sites.json). A field in brackets is optional.

| Field | What it holds |
|-|-|
| `starts` | The first day, which decides when daylight saving time falls. |
| `shifts` | Each has a `name`, a `team` (`desk` or `engineers`), a number of `people`, their `skills` and a schedule. |
| `regions` | Each has a `name`, `tickets_per_week`, a schedule, and `answers_in`: the average working time that a customer takes to answer. |
| `priorities` | Each has a `name`, a [`share`] of the tickets, and the promises `first_reply`, `next_reply` and [`resolution`]. |
| `topics` | Each has the `skill` that it needs, a [`share`], the average `replies` and `reply_effort`, a [`reopen_percent`], and an [`escalation`] with its `percent` and the engineers' average `effort`. |
| [`reopens_after`] | The average working time before a customer reopens a ticket. It's `16h` by default. |
| `rereading` | Catching up on an unfamiliar case takes `base`, plus `per_reply` for each earlier reply. |

A schedule is a `zone` (`Europe/Dublin`), `days` (`mon-fri`, `sun-thu` or `sat,sun`) and `hours`
(`09:00-17:30`, `22:00-06:00` or `00:00-24:00`). Lengths of time look like `45m`, `1h30m` or `2d`,
where a day is 24 hours. Shares are whole-number weights, and 1 by default.

Promises are measured on the promise clock. It runs day and night while the desk or the engineers
have the ticket, and stops while the customer has it. [NOTES.md](NOTES.md) has the finer rules.

## What's proved, and what's tested

Proved, for every input:
- Each minute from a ticket's opening to its latest move is charged to exactly one party, and the
  three parties' totals over many tickets add up to those tickets' lives.
- The promise clock counts all of those minutes but the customer's. A reply or a resolution counts
  as late exactly when that clock ran longer for it than was promised.
- A handover leaves the clock as it was, and no work on a ticket turns it back.
- A ticket is only handed to someone who has its skill, is in the team that it's waiting for, and is
  within their workday. Working out those workdays from time zones is only tested.

Only tested:
- Which person each policy picks, when each move is made, and what rereading costs. These are
  compared with a separate model that lives through every minute, on generated desks.
- That every policy gets the same tickets and resolves them all, and that a seed repeats its report.
- Reading the file, the averages of the drawn tickets, and the figures that the commands print.
