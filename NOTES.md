# Notes

## Open questions
None.

## Rules that must always hold
1. The machine only moves along a row that I declared for its state and my event, and never past a guard that failed.
2. If several rows pass, the one that I declared first wins.
3. A refused event changes nothing.
4. A refusal tells me the truth: either no row applies, or these are all the guards that failed.
5. An event is listed as permitted exactly when sending it in the same context would succeed. So one that would be ignored is listed.
6. The audit finds every pair that has no row and, apart from those, every pair that has only guarded rows. It reports no other pair. It also reports every unlisted row and every hidden row, and no other row. It reports every event to ignore that it wasn't given, and no other.
7. Taking an event judges no guard after the winning row, or for another state or event.
8. The function that judges my guards can't have effects.
9. Only `send` changes a machine's state, and nothing changes its table.
10. Permitted events and an audit's pairs are listed once each, in the order that README.md gives. Each of an audit's lists of rows is in the table's order, and names a row at most once. Its unlisted events to ignore are in the order of the table's list, once each.
11. Deleting the rows that an audit calls hidden never changes the answer to any event, in any state or context.
12. If an audit reports no unlisted row, a machine that starts in a listed state never leaves the listed states.
13. Sending a route's events in order, in the same context, succeeds at each step and visits the states that it gives. No shorter run reaches a target, and "no route" means that none does.
14. Finding a route judges only guards that sending an event would, in states that can be reached in that context. It judges none in a state that's as far from the start as the route's end, or farther.
15. Whatever the events and contexts, a machine that begins in one of a survey's starting states never enters an unreachable state, and never gets from a stuck state to a final one.
16. From any state that such a machine can enter and that the survey doesn't report, there's a route to a final state in every context.
17. An event that's ignored leaves the machine in its state, and no guard is judged for it.
18. Where a state has a row for an event, the list of events to ignore makes no difference to what sending it does.
19. Asking for repeated guards reports every row whose guard equals that of an earlier row for the same state and event, and no other row. They're in the table's order, once each.
20. The events that have a row that passes are exactly the permitted events that wouldn't be ignored, in the same order. Listing them judges only guards that sending some event would.

An event is *ignored* in a state if it's in the table's list of events to ignore, and the state has no row for it.

A row is *unlisted* if its state, event or next state isn't in the lists that the audit was given. It's *hidden* if it comes after a row with no guard for the same state and event.

## Other rules
- A guard that's on several rows for the same state and event is judged, and named in a refusal, once for each row.
- A state with no rows is allowed, even as a starting state. It refuses every event that the table doesn't ignore.
- States and events must be able to key a Map. One that holds a float, a Map or a Set doesn't compile, even if it has `==`.
- An audit that reports no row and no event to ignore prints just its two lists of pairs. Otherwise it goes on to give each reported row's position, state, event and next state, and what's wrong with it, and then each unlisted event to ignore.
- An audit's time grows only with the number of rows, pairs and events to ignore.
- Sending an event or finding a route takes no longer when the list of events to ignore is long.
- A possible row counts toward the order of a survey's unlisted states even if its own state isn't reached.
