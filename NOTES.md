# Notes

## Open questions
None.

## Rules that must always hold
README.md says what makes an event *ignored*, a row *unlisted* or *hidden*, and a state *unreachable* or *stuck*.

1. **Moves.** A machine only moves along a row for its state and the event, and never past a guard that failed. If several rows pass, the one that was declared first wins. Only `send` changes a machine's state, and nothing changes its table.
2. **Refusals.** A refused event changes nothing, and its refusal tells the truth: either no row applies, or these are all the guards that failed.
3. **Ignored events.** An ignored event succeeds and leaves the machine in its state. The list of events to ignore never overrules a state's rows for an event.
4. **Permitted events.** An event is listed as permitted exactly when sending it in the same context would succeed. `permitted_by_rows` is that list without the events that would be ignored.
5. **Guards.** The function that judges guards can't have effects. Sending an event judges only the guards for that state and event, and none after the winning row, so an ignored event judges none. Listing events or finding a route judges only guards that sending some event would. A route does so only in states that can be reached in that context, in fewer steps than any target.
6. **Lists.** Each list of permitted events, each of an audit's lists and the list of repeated guards has everything that README.md says it has, and nothing else. It has each entry once, in the order that README.md gives.
7. **Audits.** Deleting the rows that an audit calls hidden never changes the answer to any event, in any state or context. If it reports no unlisted row, a machine that starts in a listed state never leaves the listed states.
8. **Routes.** Sending a route's events in order, in the same context, succeeds at each step and visits the states that it gives. No shorter run reaches a target, and "no route" means that none does.
9. **Surveys.** Whatever the events and contexts, a machine that begins in one of a survey's starting states never enters an unreachable state, and never gets from a stuck state to a final one. From any state that it can enter and that the survey doesn't report, there's a route to a final state in every context.

## Other rules
- A guard that's on several rows for the same state and event is judged, and named in a refusal, once for each row.
- A state with no rows is allowed, even as a starting state. It refuses every event that the table doesn't ignore.
- A state or an event that holds a float, a Map or a Set doesn't compile, even if it has `==`.
- Finding a route takes no longer when the list of events to ignore is long.
- A possible row counts toward the order of a survey's unlisted states even if its own state isn't reached.
