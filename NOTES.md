# Notes

## Open questions about the spec
None.

## Rules that must always hold
1. Every minute of a ticket's life, nights and holidays included, belongs to exactly one party: the
   customer, the desk or the engineers.
2. The promise clock stops while the customer owes a reply, and a handover never resets it. At all
   other times an `always` clock runs, and a `business` clock counts every business minute and no other.
3. A ticket is only handed to someone who is on shift and has the skill that it needs, and only
   such a person works on it. Nobody is on shift in hours that a holiday dropped. No two people have
   it at once.
4. The comparison is fair: every policy gets the same tickets, and plays each of them to its end.
5. The same desk and seed give the same report.
6. A region's holidays only leave out the tickets that would have opened in the dropped hours.
7. Under `one-owner` and `local-owner`, a ticket changes owner only if it needed its owner while they
   were away, and only to someone in their shift's cover. The other three policies ignore cover.
8. A team with more work than hours is always warned of.
9. A run's time goes by the work in it. Years in which no ticket can move add no noticeable wait, and
   listing people one to a shift costs little more than listing them together.

## Other rules that a user would notice

### The tickets
- New tickets arrive at random during their region's hours, from midnight UTC on `starts` until the
  months are over. The run then goes on until all are resolved. Customers never abandon one.
- A month from the 31st runs to the last day of a shorter month.
- Efforts, answers and numbers of replies vary around their averages, by a gamma distribution of shape 2.
- An escalation takes a reply's effort to write up. It comes after the desk's first try at a reply,
  unless one reply is all that the ticket needs.
- A reopened ticket needs half as many replies on average, and at least one. It has the same chances
  of being escalated and reopened again. It gets the `next_reply` promise, and its clock goes on from
  where it stopped.

### The work
- People work on one ticket at a time, and only the end of their shift interrupts them. There's no
  overtime, and there are no breaks. Someone whose workday runs straight into the next, as with
  `00:00-24:00`, stays on shift.
- The ticket whose reply is due soonest is taken first, and the older one in a tie. The resolution
  promise is measured, but doesn't affect the order or cause a rescue.
- Among the free people who may take a ticket, it goes to its owner, then to whoever has least to
  reread, and then to whoever has been free longest.
- Reading and half-done work are never lost. Someone who returns to a case rereads only the replies
  that they missed. Engineers reread too, so even `one-owner` has some rereading.

### The policies
- `rescue` judges "in time" by the topic's average effort, and doesn't look at the owner's queue.
  That effort is real time, even for a business ticket.
- `local-owner` compares only the desk shifts that have the ticket's skill. It goes by the months of
  new tickets, less the holidays of both the shift and the region.
- A `cover` needn't have all of its shift's skills, or be local to the customer.
- A ticket that has gone to the cover stays open to them even once its owner is back. If the cover is
  away too, it doesn't go on to the cover's own cover.

### What's printed
- A party's waiting includes the time that it spends working on the ticket. Days are 24 hours.
- It isn't a handover when an owner takes back a ticket that was let go. Nor is an escalation, or the
  return from one.
- "Time spent busy" covers only the months of new tickets.
- Work that exactly fills the hours isn't too much. The two are compared in minutes, so a warning may
  show the same number of hours twice. The desk's warnings come before the engineers'.
- `business_hours` that no priority uses are accepted without a warning.
- If endless holidays stop several policies, the refusal names the first. If tickets wait for several
  such shifts or regions, it names one of them.
