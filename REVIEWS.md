# Reviews

## 2027-01-08, at c937fb8 (after holiday cover)

One bug was found, in speed. No wrong figure and no panic were found.

### Bug: a desk with a site that closes for good takes minutes to be refused

**Input.** Take examples/business-hours.json, and multiply every `people` and `tickets_per_week` by
10, which makes 80 people. Give Dublin `"holidays": ["2027-12-24..9999-12-31"], "cover": "Boston"`,
which is how NOTES.md says that a holiday never ends. Run `tmp/main compare desk.json`.

**Right answer.** The refusal, within seconds. Under `local-owner`, Europe's new tickets wait for
Dublin, so NOTES.md has the run refused. Nothing is left to play once the other tickets are
resolved, in early 2028. With the holiday ending on 2028-12-31, all ten runs take 4 s.

**What it did.** It printed nothing for about two minutes (106 s with `--runs 1`, and 139 s without
it on a busier machine). Then it exited with 1 and `the simulation doesn't fit in the years 0 to
9999`. With 30 times the example (240 people), that took 6 min 23 s, and at its own size 13 s.

### For the owner to decide

These follow NOTES.md, but could hurt a user. The counts are from the first run of the second example.
- **Should one policy that can't finish cost the results of all five?** On the desk above, cover lets
  `one-owner` finish, and its stories print at once. But `local-owner` can't, so there's no
  comparison. The message names no shift, ticket or policy. A region whose holidays never end gets the
  same message if one of its customers still owes an answer.
- **Should a cover that lacks a skill be refused, or warned of?** This is the open question in
  NOTES.md. Under `one-owner`, 23 tickets spend over a week with the desk in all, and 10 if Boston
  covers Dublin. If the cover is a new shift that only knows billing, 22 do, and nothing says why.
- **Should a ticket go on to the cover's own cover?** If Dublin's cover is a second Irish shift with
  the same Christmas, and Boston covers that one, Dublin's tickets still wait while Boston is open.

### What was tried

- A separate minute-by-minute model in Python, written from README.md and NOTES.md and given the
  program's drawn tickets. It played 500 random desks under all five policies, in 13 zones and mostly
  across clock changes, with night and 24-hour shifts, holidays, both clocks and cover. Every ticket's
  waits, late replies, handovers and rereading agreed, and so did "Time spent busy" and the times and
  promise clock of one story for each policy. Casablanca and Havana were left out, since their rules
  from late 2026 differ between the program's zone data (2026f) and Python's (2025b).
- About 100 odd files and options: lengths, hours, days, zones, holidays, covers and names, repeated
  and misspelled fields, a byte-order mark, a file cut short, doubled or nested, a link, a pipe, the
  program's own output, the years 0 and 9999, and extreme seeds and shares. Each was read as meant or
  refused with a message.
- Size: one run of 480 people with 20 topics and mutual cover takes 8 s, and one of a swamped desk of
  240 takes 14 s. On the second example, 1,200 months take 11 s, and 1,000 runs take 21 s.
