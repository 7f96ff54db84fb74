# statetable

This package gives a Stet program a flat state machine, such as one for an order's payment and shipping, or for a lift's doors. You declare the machine as a table of rows. It then takes events, gives a reason for each one that it refuses, and says which are permitted now. It can also check your table for gaps and slips.

Add it to your program with `stet add DIR local/statetable`, where DIR is this folder.

## Declaring a table and sending events

Each row says that in one state, an event leads to a next state. A row may also have a *guard*, which is a value of your own that names a condition. When you send an event, you give a function, `passes`, that says whether a guard holds right now.

```stet
import local/statetable { Machine, Row, Table }

type Door = closed | open
type Signal = press_open | press_close
type Check = at_floor

const door_table = Table<Door, Signal, Check>.new([
  Row { from: :closed, event: :press_open, guard: :at_floor, to: :open },
  Row { from: :open, event: :press_close, to: :closed },
])

fn passes(check: Check, is_moving: Bool) -> Bool {
  match check {
    :at_floor => not is_moving
  }
}

fn main() {
  table = Frozen.of(door_table)  // This copies the table, so do it once for all of your machines.
  var doors = Machine.new(table, :closed)

  doors.send(:press_open, check => passes(check, is_moving: true)) catch refusal {
    Console.print("{refusal}")
  }

  doors.send(:press_open, check => passes(check, is_moving: false))
  Console.print("The doors are {doors.state}.")
}
```

That prints:

```text
press_open was refused in state closed: these guards failed: [at_floor]
The doors are open.
```

demo/main.stet is a longer example, of an order system.

- **The first row that passes wins,** and no guard is judged after it. A row with no guard always passes, so put it last as a fallback.
- **A refused event changes nothing.** `send` fails with a `Refusal`, which has the `state`, the `event` and a `reason`. The reason is `:no_row`, or `:guards_failed(guards)` with the guard of each row for that state and event, in the table's order.
- **Call `Frozen.of(table)` once,** and give every machine that value, so that they share one table. Calling it for each machine gives each its own copy.
- **A machine can start in any state.** If you keep the state yourself, such as in a database, call `table.next(state, event, passes)`, which returns the new state.
- **`passes` can't use ports or change anything,** so read the clock or the database before the call.
- **`send`'s `passes` can't read the machine that it's moving,** or the whole of a record that holds it. So `order.machine.send(event, check => order.passes(check))` doesn't compile. Capture only the record's other fields, or use `table.next`.
- **States and events can be any values that can key a Map,** such as variants, integers, Text, tuples and records. Guards may hold floats too. If a table has no guards, use Text as their type and pass `_ => true`.

## What's proved and what's only tested

These rules are proved for Int states, Text events and Int guards, for every table and any set of guards passing (proved.stet and laws/). What a single call returns or changes is also proved for the demo's types, with the demo's `passes`. **Other types run the same generic code, but aren't proved.** The later sections explain the calls that are named here.

- **Sending.** An event is accepted exactly when it's ignored or one of its rows passes, and the next state or the refusal is as this page says. A refused or ignored event changes nothing. A machine never swaps its table, and only moves along a row.
- **Permitted events.** An event is listed as permitted exactly when sending it in the same context would succeed.
- **Lists.** Each list of permitted events, and each list from an audit, `repeated_guards` or a survey, has exactly the entries that this page describes, once each and in order. A table gives back its rows and its events to ignore as they were given.
- **Audits.** A pair that you ask about, and that isn't reported, is accepted in every context. If no row is unlisted, a machine that starts in a listed state stays in the listed states. Deleting the hidden rows changes no next state, refusal or list of permitted events. A row that repeats a guard never wins.
- **Routes.** A machine that's sent a route's events in the same context visits the route's states and ends in a target, and no step is an ignored event. No shorter run gets there, ties are broken as described, and "no route" means that no run does.
- **Surveys.** Whatever the events and contexts, a machine that begins in a starting state never enters an unreachable state, and never gets from a stuck state to a final one. If it enters a state that isn't reported, there's a route from there to a final state in every context.
- **Guards.** Sending an event judges only guards for that state and event, and none after the winning row. It calls `passes` as many times as there are guarded rows up to and including that one. Listing events judges only guards that sending some event would. Finding a route judges only guards of states that can be reached in fewer steps than any target. These hold of a table's calls and of a machine's.
- **Finishing.** The package's own code doesn't panic unless memory runs out, though your `passes` can. A survey always ends, and so does finding a route, from a table or a machine, if `passes` does.

The compiler itself refuses a `passes` that has effects, and code that sets a machine's state or table, or a table's rows or events to ignore. test/misuse.sh checks that it does. No rule relies on a check at run time.

These things are only tested:

- Finding a route judges no guard after an event's winning row.
- No call but `send` can change a machine, and none can change a table (test/only_send_edits.sh).
- Refusals, audits, repeated guards, routes and surveys print as shown.
- Other types work, such as tuples for states, records for events, and floats or stored functions for guards.
- Calls are as fast as [Speed](#speed) says, and machines share a table, with up to a million rows or events to ignore or so (test/*_speed.stet).

The tests also compare the answers for generated tables with those of plain versions that read every row.

## Ignoring stray events

`Table.new(rows, ignored: events)` names events that may arrive at any time, such as a late timer. An event is *ignored* in a state if it's in that list and the state has no row for it. Sending it then succeeds, judges no guard and leaves the state as it was. Where the state does have rows for the event, they decide, so it can still be refused.

The list may be empty, have repeats, or name events that no row does. `table.ignored` and `table.rows` give back what you declared. Routes, surveys and an audit's lists of pairs and rows take no notice of the list.

## Listing permitted events

`machine.permitted(passes)` lists the events that `send` would accept now, once each. They're in the order in which the state's rows first name them. Ignored events come last, in the order of `table.ignored`, so even a state with no rows may permit some.

For a menu, use `machine.permitted_by_rows(passes)`, which leaves out the ignored events. It keeps an event whose row leads back to its own state. A table has both calls too, and takes the state first.

## Auditing a table

`table.audit(states, events)` returns five lists, none of which has an entry twice. Give it all of your states and events, since a final state that you leave out is reported just like a misspelled one.

| List | What it has |
|-|-|
| `unhandled` | These pairs of a state and an event have no row, even if the event is ignored. |
| `guarded_only` | These pairs have only guarded rows, so they may be refused. |
| `unlisted` | These rows name a state or an event that isn't in your lists. `is_from_unlisted`, `is_event_unlisted` and `is_to_unlisted` say which. |
| `hidden` | These rows come after a row with no guard for the same state and event, so they're never taken. `hidden_by` is the position of the first such row. Your lists make no difference here. |
| `unlisted_ignored` | These events to ignore aren't among your events. |

Pairs are in the order of `states` and then of `events`, and rows and events to ignore are in the table's order. A reported row has its `position` in `table.rows`, counted from 0, and its `from`, `event` and `to`. It can be both unlisted and hidden.

A printed audit has its pairs on one line, and then a line for each other entry. Names that are Text are quoted.

```text
unhandled: [("a", "stop"), ("b", "stop")], guarded only: [("b", "go")]
row 2 ("b", "go", "c"): unlisted next state
row 1 ("a", "go", "a"): hidden by row 0
ignored event "tick": unlisted
```

An audit doesn't compare guards, so call `table.repeated_guards()` as well. It lists each row, hidden or not, whose guard equals that of an earlier row for the same state and event, in the table's order. `repeats` is the position of the first such row, and an entry prints as `row 1 (placed, pay, held): repeats the guard of row 0`. Only this call needs guards that can key a Map, so it doesn't compile for floats or stored functions.

## Finding a route

`machine.route(targets, passes)` returns the shortest run of events that leads to any of the targets, or none if there's no route. The machine doesn't move, and `table.route(state, targets, passes)` does the same from any state. Each `RouteStep` has its `event` and the state that it leads `to`, and prints as `pay → paid`. From a target, the route is an empty list.

- **Between equally short routes, the first step where they differ decides.** The event that comes first among that state's permitted events wins.
- **A route assumes that the context doesn't change.** If taking a step changes what a guard says, ask again from there. So "no route" doesn't mean "never", which is a question for a survey.
- **`passes` must cope with the guards of states that the machine isn't in yet.** A route of two steps or more may need them, and so may "no route". So a guard on a payment should fail for an order that has none, and not panic.

## Surveying where a machine can get stuck

`table.survey(states, starts, finals)` looks at where the rows can lead. It can't see inside guards or compare them, so it treats every row that isn't hidden as *possible*. It may therefore miss a state that your guards make unreachable, or say that one depends on guards when they always leave it stuck, or never do.

A state is *reached* if it's a starting state, or a chain of possible rows leads to it from one. Rows that leave a final state count like any others, so a lift can give "closed" as final to check that its doors can always close again.

| List | What it has |
|-|-|
| `unreachable` | These listed states aren't reached. |
| `stuck` | These reached states aren't final, and no chain of possible rows leads from them to a final state. |
| `depends_on_guards` | These reached states are neither stuck nor safe. A final state is *safe*. So is a state with an event that has a row with no guard, if all of that event's possible rows lead to states already found safe. No other state is safe. |

Each list names a state once, in the order of `states`. Reached states that aren't listed come after those: first the starting states in their order, and then the others, in the order in which possible rows first lead to them. Any list that you give may be empty or have repeats. A survey prints its three lists by name, on one line.

To ask whether an order might still ship, start a survey in the order's state. If that state is stuck, the order never will. Any other only might, since the guards on its way may never pass. With the demo's table, that's:

```stet
fn might_ship(status: Status) -> Bool {
  not order_table.survey([], starts: [status], finals: [:shipped]).stuck.has(status)
}
```

## Speed

Finding the rows for a state and an event takes two hash lookups, however large the table is, and one more says whether the event is ignored. A long list of events to ignore slows `permitted`, but not `send` or `permitted_by_rows`. An audit's time grows only with the number of rows, pairs and events to ignore, and that of `repeated_guards` with the number of rows. A route's or a survey's grows with the number of rows plus the lengths of the lists that you give it.
