# Notes

## Open questions about the spec
None.

## Rules that must always hold
1. Every minute of a ticket's life, nights and holidays included, belongs to exactly one party: the
   customer, the desk or the engineers.
2. The promise clock stops while the customer owes a reply. At all other times an `always` clock
   runs, and a `business` clock counts every business minute and no other.
3. A handover never resets the promise clock.
4. A ticket is only handed to someone who is on shift and has the skill that it needs, and only
   such a person works on it. Nobody is on shift in hours that a holiday dropped. No two people have
   it at once.
5. The comparison is fair: every policy gets the same tickets, and plays each of them to its end.
6. The same desk and seed give the same report.
7. A region's holidays only leave out the tickets that would have opened in the dropped hours.
8. Under `one-owner` and `local-owner`, a ticket changes owner only if it needed its owner while they
   were away, and only to someone in their shift's cover. Someone is away for the whole of any time
   off in which a holiday dropped some of their hours.
9. Cover changes nothing under the other three policies, and costs a file without it no time.
10. A team with more work than hours is always warned of.
11. Years in which no ticket can move add no noticeable wait.
12. Listing people one to a shift costs little more time than listing them together.

## Other rules that a user would notice
- A party's waiting includes the time that it spends working on the ticket. Days are 24 hours.
- A reply on the very minute that was promised is on time. A reopened ticket gets the `next_reply`
  promise, and its clock goes on from where it stopped.
- New tickets arrive from midnight UTC on `starts` until the months are over. The run then goes on,
  with no new tickets, until all are resolved. It begins with no backlog.
- A month from the 31st runs to the last day of a shorter month.
- Tickets arrive at random during their region's hours. Efforts, answers and numbers of replies vary
  around their averages, by a gamma distribution of shape 2.
- A reopened ticket needs half as many replies on average, and at least one. It has the same chances
  of being escalated and reopened again. Customers never abandon a ticket.
- An escalation takes a reply's effort to write up. It comes after the desk's first try at a reply,
  unless one reply is all that the ticket needs.
- People work on one ticket at a time, and only the end of their shift interrupts them. There's no
  overtime, and there are no breaks.
- The ticket whose reply is due soonest is taken first, and the older one in a tie. The resolution
  promise is measured, but doesn't affect the order or cause a rescue.
- Among the free people who may take a ticket, it goes to its owner, then to whoever has least to
  reread, and then to whoever has been free longest. Whoever takes it becomes its owner.
- Someone whose workday runs straight into the next, as with `00:00-24:00`, stays on shift.
- A ticket that its policy lets go waits in a shared queue until someone takes it. If that's its
  owner again, it isn't a handover. Nor is an escalation, or the return from one.
- Reading and half-done work are never lost. Someone who returns to a case rereads only the replies
  that they missed. Engineers reread too, so even `one-owner` has some rereading.
- `rescue` judges "in time" by the topic's average effort, and doesn't look at the owner's queue.
  That effort is real time, even for a business ticket.
- Under `local-owner`, a desk shift with the skill is local if it shares at least half as many of the
  region's hours as the best such shift does. That's over the months of new tickets, less the
  holidays of both.
- Hours that run past midnight belong to the day on which they start. A local time that happens twice
  means the first, and one that's skipped moves forward with the clocks.
- "Time spent busy" covers only the months of new tickets. Above 95%, the report warns of it.
- Work that exactly fills the hours isn't too much. The two are compared in minutes, so a warning may
  show the same number of hours twice. The desk's warnings come before the engineers'.
- A business promise in weeks or years is refused like one in days, and so is `0d4h`.
- A holiday that runs to `9999-12-31` never ends. If a ticket waits for a shift or a region whose
  holidays never end, and nobody else may take it, the run is refused. The message names the first
  policy that can't finish, and one such shift or region.
- `business_hours` are accepted even if no priority has a business clock.
- A `cover` that lacks some of its shift's skills is accepted. A ticket that needs one waits for its
  owner.
- A ticket that has gone to the cover stays open to them until someone takes it, even once its owner
  is back.
- If the cover is away too, a ticket waits for them or its owner. It doesn't go on to the cover's own
  cover.
- Under `local-owner`, the cover needn't be local to the customer.
