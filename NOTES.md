# Notes

## Open questions about the spec
- Do promises count nights and weekends? Here they do, since the spec stops the clock only for the
  customer. A desk that promises "8 business hours" can't say so yet.
- Is an escalation a response? Here it isn't. The customer has no answer until the desk passes on
  what the engineers found, so the clock runs all that while.
- Whose is the time between a resolution and a reopening? Here it's the customer's, and days to
  resolution run to the last resolution.

## Rules that must always hold
1. Every minute of a ticket's life belongs to exactly one party: the customer, the desk or the
   engineers.
2. The promise clock stops while the customer owes a reply, and runs at all other times.
3. A handover never resets the promise clock.
4. A ticket is only handed to someone who is on shift and has the skill that it needs.
5. The comparison is fair: every policy gets the same tickets, and plays each of them to its end.
6. The same desk and seed give the same report.
