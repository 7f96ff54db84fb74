# Notes

## Open questions
- SPEC.md asks for "comparable" values. States and events are taken to be values that can key a Map, which leaves out those that hold a float, a Map or a Set. Guards may hold them. Such a state or event doesn't compile, even if it has `==`. Allowing it would mean searching the rows for every event.
- SPEC.md doesn't say whether the function that judges guards may have effects. It may not, since one that read the clock or counted its calls could permit an event and then refuse it in the same context.
- Should an audit report rows that name a state or an event that isn't in its lists? SPEC.md only asks for pairs, so it doesn't. A row that leads to "payed" where "paid" was meant gets a clean audit, and strands the machine in a state that refuses everything. A third list could name such rows, though it would also name those that lead to final states that were left out on purpose, as the demo's are.
- Should a row that can never be taken be reported? One that comes after a row with no guard, for the same state and event, is accepted without a word by `Table.new` and by an audit. So a fallback that's put first silently turns off the guarded rows after it, such as the demo's review of large orders. An audit could list such rows, or `Table.new` could refuse them.

## Rules that must always hold
1. The machine only moves along a row that I declared for its state and my event, and never past a guard that failed.
2. If several rows pass, the one that I declared first wins.
3. A refused event changes nothing.
4. A refusal tells me the truth: either no row applies, or these are all the guards that failed.
5. An event is listed as permitted exactly when sending it in the same context would succeed.
6. The audit finds every pair that has no row and, apart from those, every pair that has only guarded rows. It reports nothing else.
7. Taking an event judges no guard after the winning row, or for another state or event.
8. The function that judges my guards can't have effects.
9. Only `send` changes a machine's state, and nothing changes its table.
10. Permitted events and an audit's pairs are listed once each, in the order that README.md gives.

## Other rules
- A guard that's on several rows for the same state and event is judged, and named in a refusal, once for each row.
- A state with no rows is allowed, even as a starting state. It refuses every event.
