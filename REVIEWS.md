# Reviews

The bugs below have since been fixed, and the owner has settled the questions. README.md and NOTES.md
say what holds today.

## 2027-01-08, at c937fb8 (after holiday cover)

One bug was found, in speed. No wrong figure and no panic were found.

### Bug: a desk with a site that closes for good takes minutes to be refused

**Input.** Take examples/business-hours.json, and multiply every `people` and `tickets_per_week` by
10, which makes 80 people. Give Dublin `"holidays": ["2027-12-24..9999-12-31"], "cover": "Boston"`,
which is how NOTES.md says that a holiday never ends. Run `tmp/main compare desk.json`.

**Right answer.** The refusal, within seconds. Under `local-owner`, Europe's new tickets wait for
Dublin, so NOTES.md has the run refused. Nothing is left to play once the other tickets are
resolved, in early 2028. With the holiday ending on 2028-12-31, all ten runs take 4 s.

**What it did.** It printed nothing for about two minutes (106 s with `--runs 1`, and 139 s without
it on a busier machine). Then it exited with 1 and `the simulation doesn't fit in the years 0 to
9999`. With 30 times the example (240 people), that took 6 min 23 s, and at its own size 13 s.

### For the owner to decide

These follow NOTES.md, but could hurt a user. The counts are from the first run of the second example.
- **Should one policy that can't finish cost the results of all five?** On the desk above, cover lets
  `one-owner` finish, and its stories print at once. But `local-owner` can't, so there's no
  comparison. The message names no shift, ticket or policy. A region whose holidays never end gets the
  same message if one of its customers still owes an answer.
- **Should a cover that lacks a skill be refused, or warned of?** This is the open question in
  NOTES.md. Under `one-owner`, 23 tickets spend over a week with the desk in all, and 10 if Boston
  covers Dublin. If the cover is a new shift that only knows billing, 22 do, and nothing says why.
- **Should a ticket go on to the cover's own cover?** If Dublin's cover is a second Irish shift with
  the same Christmas, and Boston covers that one, Dublin's tickets still wait while Boston is open.

### What was tried

- A separate minute-by-minute model in Python, written from README.md and NOTES.md and given the
  program's drawn tickets. It played 500 random desks under all five policies, in 13 zones and mostly
  across clock changes, with night and 24-hour shifts, holidays, both clocks and cover. Every ticket's
  waits, late replies, handovers and rereading agreed, and so did "Time spent busy" and the times and
  promise clock of one story for each policy. Casablanca and Havana were left out, since their rules
  from late 2026 differ between the program's zone data (2026f) and Python's (2025b).
- About 100 odd files and options: lengths, hours, days, zones, holidays, covers and names, repeated
  and misspelled fields, a byte-order mark, a file cut short, doubled or nested, a link, a pipe, the
  program's own output, the years 0 and 9999, and extreme seeds and shares. Each was read as meant or
  refused with a message.
- Size: one run of 480 people with 20 topics and mutual cover takes 8 s, and one of a swamped desk of
  240 takes 14 s. On the second example, 1,200 months take 11 s, and 1,000 runs take 21 s.

## 2027-01-08, at 504975b (a second look, at the same code)

Two more bugs were found, both in speed. No wrong figure and no panic were found. The bug and the
questions above are still open.

### Bug: a desk listed person by person takes minutes to compare

**Input.** A manager who gives each person their own leave needs a shift for each. This makes 150
such shifts, 30 regions and 20 topics from the first example:

    import json
    d = json.load(open("examples/three-sites.json"))
    skills = [f"s{i}" for i in range(20)]
    d["shifts"] = [{**d["shifts"][i % 5], "name": f"p{i}", "people": 1, "skills": skills}
                   for i in range(150)]
    d["regions"] = [{**d["regions"][i % 3], "name": f"r{i}", "tickets_per_week": 20}
                    for i in range(30)]
    d["topics"] = [{**d["topics"][1], "skill": skill} for skill in skills]
    json.dump(d, open("desk.json", "w"))

Run `tmp/main compare desk.json --months 12`.

**Right answer.** The report in about 26 s. That's what the same people and tickets take when they're
written as five shifts of 30.

**What it did.** It printed nothing for about 3½ minutes (197 s and 216 s), and then gave the report.
With the default 3 months, it took 49 s against 6 s. For one year's run, `story` takes 21 s under
`local-owner`, and about 1 s under each of the other four policies.

### Bug: a very long business promise takes a minute, on a desk that takes under a second

**Input.** `first_reply` and `next_reply` can't be left out, so a priority that promises nothing needs
a huge number. In examples/business-hours.json, set both to `99999999h` for `standard`, and run
`tmp/main compare desk.json`.

**Right answer.** The report in under a second. It takes 0.2 s with `9999h`, and also with `99999999h`
on an `always` clock.

**What it did.** It took 66 to 70 s. With `999999h` it took 4 s, and 52 s once the two regions were
copied to make 30, of 2 tickets a week each. With `9999h`, those 30 take 0.5 s.

### For the owner to decide

These follow README.md and NOTES.md, but could hurt a user.
- **Should a desk that can't keep up always be warned of?** On the second example, make the
  escalation's `effort` `11h`. Leeds then gets about 95 hours of work a week, and has 80. The default
  report shows it 93% to 94% busy, with no warning, and `one-owner` takes 4.04 days. With
  `--months 24` that's 13.02 days, and the warning appears.
- **Should a weekend or part-time shift in the customer's own hours count as local?** On the first
  example, let Europe write `mon-sun`, and add a copy of Dublin that works `sat,sun`. Under
  `local-owner` it's 0.0% busy, and Europe's weekend tickets wait for Monday. A Dublin shift that works
  `09:00-12:30` gets nothing either. That counts against `local-owner`, and the report doesn't say why.
- **Should `answers_in` be refused in days, as a business promise is?** `1d` means 24 working hours,
  which is about three working days. On the first example, `one-owner` takes 19.80 days with `1d`, and
  7.82 with `8h`. `reopens_after` and the efforts are working time too.
- **Should `business_hours` be refused when no priority uses them?** Leave `"clock": "business"` out of
  the second example, and they're ignored without a word. Under `one-owner`, the standard tickets with
  a miss go from 6.7% to 48.3%.

### What was tried

- The drawing, which the first review took as given. Over 197,000 tickets, the rates, shares, replies,
  escalations, reopenings and hours of arrival matched the file, with night, 24-hour and five-minute
  regions. So did the mean efforts and answers, on another desk. No two of 133 pairs of seed and run
  began with the same tickets, though run 2^62 + 1 repeats run 1. On 60 desks, a region's holidays
  left out just their own tickets.
- The printed figures, on 400 random desks in 12 odd zones, with holidays, both clocks and cover, and
  some with no tickets. Every row of the report but "Time spent busy" agreed with the CSV, and so did
  4,283 stories' waits, late replies, handovers and rereading.
- The ticket's promises, on the same desks. Cover changed nothing under the other three policies.
  Without it, `compare` and `tickets` printed just what they did before the ticket, at 4d65ab5.
- Names with commas, quotes, and Japanese and Persian text, which came out whole.
