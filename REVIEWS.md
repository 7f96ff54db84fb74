# Reviews

## 2027-01-06, at 531a9d4

**No bug found.**

### What I tried
All of it was from a separate program that took the package by `stet add`.
- README.md's example prints what its comments say.
- 20,000 random tables with lists of events to ignore, full of ties, repeats, hidden rows and unlisted names. Every send, refusal, permitted list, route, audit and survey agreed with a separate model in Python.
- The same tables in nine other mixes of types gave the same answers: extreme Ints, u8, i128, Durations, optionals, lists, tuples, records, recursive variants, Frozen values and odd Text. I also tried an empty table, `()` for all three types, and printing names that hold newlines or quotes.
- Tables of 300,000 to 640,000 rows: chains, dense tables, one pair with 300,000 rows, one row repeated, and keys chosen to collide. No case took over 4 s. Making machines and sending to them took about as long with a million events to ignore as with one.
- Tables as constants, and one table shared by eight tasks at once.
- More ways to misuse it: `..` on a table or a machine, `edit_value`, `replace`, `for edit`, and a `passes` that's random or whose context another task changes. The compiler refused each.
- Three slips, planted in a copy. The proofs caught a panic in printing and an endless loop in a survey. A route that judges every guard in the table passes the proofs, and a test catches it, as README.md says.

### For the owner to decide
README.md names each of these, so none is a bug, but each could hurt a user.
1. **With events to ignore, `permitted` is never empty in a state that has no rows.** With the ticket's two rows and [timer] ignored, the misspelled state "opne" permits [timer], and sending timer there succeeds. A program that takes "nothing is permitted" to mean "finished" stops working once its table gets a list, and a menu shows the timer. This follows from SPEC.md, but the ticket doesn't mention it. Should there be a call that lists only the events that have a row that passes?
2. **A row that repeats an earlier row's guard is never taken, and nothing reports it.** With (0, a, g, 1) and (0, a, g, 2), starting in 0 with 2 final, no context ever reaches 2. The audit has no hidden row, and the survey says that nothing is unreachable and that 0 only depends on guards. It's an easy slip when copying a row. Should an audit report it, where guards can be compared?
3. **`Machine.new(Frozen.of(table), state)` copies the table each time, and now its list too.** With 20,000 events to ignore, 1,000 machines made that way took 0.4 s and about 700 MB. Sharing one `Frozen.of(table)`, they took under 1 ms. README.md's example does it the right way.
