# Reviews

## 2027-01-06, at 531a9d4

**No bug found.**

### What I tried
All of it was from a separate program that took the package by `stet add`.
- README.md's example prints what its comments say.
- 20,000 random tables with lists of events to ignore, full of ties, repeats, hidden rows and unlisted names. Every send, refusal, permitted list, route, audit and survey agreed with a separate model in Python.
- The same tables in nine other mixes of types gave the same answers: extreme Ints, u8, i128, Durations, optionals, lists, tuples, records, recursive variants, Frozen values and odd Text. I also tried an empty table, `()` for all three types, and printing names that hold newlines or quotes.
- Tables of 300,000 to 640,000 rows: chains, dense tables, one pair with 300,000 rows, one row repeated, and keys chosen to collide. No case took over 4 s. Making machines and sending to them took about as long with a million events to ignore as with one.
- Tables as constants, and one table shared by eight tasks at once.
- More ways to misuse it: `..` on a table or a machine, `edit_value`, `replace`, `for edit`, and a `passes` that's random or whose context another task changes. The compiler refused each.
- Three slips, planted in a copy. The proofs caught a panic in printing and an endless loop in a survey. A route that judges every guard in the table passes the proofs, and a test catches it, as README.md says.

### For the owner to decide
README.md names each of these, so none is a bug, but each could hurt a user.
1. **With events to ignore, `permitted` is never empty in a state that has no rows.** With the ticket's two rows and [timer] ignored, the misspelled state "opne" permits [timer], and sending timer there succeeds. A program that takes "nothing is permitted" to mean "finished" stops working once its table gets a list, and a menu shows the timer. This follows from SPEC.md, but the ticket doesn't mention it. Should there be a call that lists only the events that have a row that passes?
2. **A row that repeats an earlier row's guard is never taken, and nothing reports it.** With (0, a, g, 1) and (0, a, g, 2), starting in 0 with 2 final, no context ever reaches 2. The audit has no hidden row, and the survey says that nothing is unreachable and that 0 only depends on guards. It's an easy slip when copying a row. Should an audit report it, where guards can be compared?
3. **`Machine.new(Frozen.of(table), state)` copies the table each time, and now its list too.** With 20,000 events to ignore, 1,000 machines made that way took 0.4 s and about 700 MB. Sharing one `Frozen.of(table)`, they took under 1 ms. README.md's example does it the right way.

## 2027-01-06, second review, at f5ec111

**No bug found.**

### What I tried
I looked where the first review didn't, again from a separate program that took the package by `stet add`.
- Shipping a caller. README.md's example passes `stet release`, and `stet prove deps` passes there. A caller with `must not panic`, Text states, record events and Text guards releases too, with its own claim that `permitted` agrees with `send`.
- Equal keys that were made in different ways, such as 1.5 and "1.50", one moment at two offsets, and truncated Text. Also dates, Boxes, arrays, Chars, ranged Ints, nested optionals, and ("a", "bc") beside ("ab", "c"). The answers were right in both a normal and a `--dev` build. Guards that are themselves optional work too.
- Values that share memory: changing the lists or the Frozen table after making a machine, copying a machine and moving one copy, sending a machine its own state or a refusal's event, and machines in a List or a Map. Also a `passes` that calls back into the table 1,000 deep, and one that panics in an isolated task.
- Rows read from JSON. A record that holds a table or a machine can't be `Json`, so an index can't be forged that way. A logged refusal escapes an event's newlines and terminal codes.
- A wrapper called from Python, with eight threads making 160,000 machines from one table.
- Changing one argument to compare times. 100,000 short routes took 9 ms with 10 rows, and with a million. A survey of 1.2 million rows, with 400,000 possible rows for one pair in either order and lists of 400,000 repeats, took 0.5 s. A constant of 10,000 written rows built in 3 s, and a state nested a million deep worked.
- `permitted`'s time grows with the state's size times the number of events to ignore. With a million of those, it took 23 ms for a state of 10 bytes, 0.2 s for 1 KB and 18 s for 100 KB. I don't count that as input that a real user would have.

### For the owner to decide
README.md allows each of these, so none is a bug, but each could hurt a user. The first review's three are still open.

The first two have the rows (placed, pay, -, paid), (placed, cancel, -, canceled) and (paid, ship, paid_in_full, shipped), and an order that has no payment yet.

4. **A route judges guards of states that aren't on it, even after it has seen a target.** Let `passes` panic with "a paid order has a payment" if there's none, which is safe for `send` and `permitted`. The route from placed to [canceled] is one step with no guard, but asking for it judges paid_in_full and panics. With the first two rows swapped, it returns [cancel → canceled]. Should README.md warn that, for a route, `passes` has to cope with guards of states that the machine isn't in yet?
5. **"No route" doesn't mean that an order can't get there.** If paid_in_full just fails until there's a payment, there's no route from placed to [shipped], though paying and then shipping succeeds. A program that offers "can this still ship?" by a route would say no for every new order. Should there be a route that treats every possible row as open, as a survey does?
6. **Nothing reports a misspelled event in the list to ignore.** With the ticket's two rows as Text, ignoring ["timr"] gives the same audit as ignoring ["timer"], and the slip shows only when a late timer is refused. The ticket asks for this, but the same slip in a row is reported. Should an audit also list the events to ignore that it wasn't given?
