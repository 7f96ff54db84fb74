# statetable

A flat state machine for Stet programs. You declare it as rows of state, event, optional guard and next state. It takes events, ignores the stray ones that you name, says which are permitted now, gives a reason for every refusal, and audits the table for gaps, misspelled names and hidden rows. It also finds repeated guards and the shortest route to a state, and surveys where a machine can get stuck.

Add it to your program with `stet add DIR local/statetable`, where DIR is this folder.

```stet
import local/statetable { Machine, Row, Table }

type Door = closed | open
type Signal = press_open | press_close | timer
type Check = at_floor

const door_table = Table<Door, Signal, Check>.new(
  [
    Row { from: :closed, event: :press_open, guard: :at_floor, to: :open },
    Row { from: :open, event: :press_close, to: :closed },
    Row { from: :open, event: :timer, to: :closed },
  ],
  ignored: [:timer],  // The timer can fire after the doors have closed.
)

data Lift { is_moving: Bool }

fn Lift.passes(self, check: Check) -> Bool {
  match check {
    :at_floor => not @is_moving
  }
}

fn main() {
  table = Frozen.of(door_table)  // This copies the table, so do it once for all of your machines.
  var doors = Machine.new(table, :closed)
  var lift = Lift { is_moving: true }

  // press_open was refused in state closed: these guards failed: [at_floor]
  doors.send(:press_open, check => lift.passes(check)) catch refusal { Console.print("{refusal}") }

  // Closed doors have no row for the timer, so it succeeds and does nothing.
  doors.send(:timer, check => lift.passes(check))
  Console.print("{doors.state}")  // closed

  lift.is_moving = false
  Console.print("{doors.permitted(check => lift.passes(check))}")  // [press_open, timer]
  Console.print("{doors.permitted_by_rows(check => lift.passes(check))}")  // [press_open]
  if doors.route([:open], check => lift.passes(check)) is some(steps) {
    Console.print("{steps}")  // [press_open → open]
  }

  doors.send(:press_open, check => lift.passes(check))
  Console.print("{doors.state}")  // open

  // An audit still reports (closed, timer), which shows where the timer is ignored.
  audit = door_table.audit(Door.all, Signal.all)
  Console.print("{audit.unhandled}")  // [(closed, press_close), (closed, timer), (open, press_open)]
  Console.print("{audit.guarded_only}")  // [(closed, press_open)]
  Console.print("{audit.unlisted} {audit.hidden} {audit.unlisted_ignored}")  // [] [] []
  Console.print("{door_table.repeated_guards()}")  // []

  // The doors can always close again, but opening them depends on a guard.
  closing = door_table.survey(Door.all, starts: [:closed], finals: [:closed])
  Console.print("{closing}")  // unreachable: [], stuck: [], depends on guards: []
  opening = door_table.survey(Door.all, starts: [:closed], finals: [:open])
  Console.print("{opening.depends_on_guards}")  // [closed]
}
```

demo/main.stet is a longer example, of an order system.

## Calls

| Call | What it does |
|-|-|
| `Table.new(rows)`, `Table.new(rows, ignored: events)` | Indexes the rows, and any events to ignore. The table never changes, and `table.rows` and `table.ignored` give them back as they were given. |
| `Machine.new(frozen_table, state)` | Starts a machine in any state. Call `Frozen.of(table)` once and give every machine that value, so that they share one table. Calling it for each machine gives each its own copy. |
| `machine.state` | The current state. |
| `machine.send(event, passes)` | Takes or ignores the event, or fails with a `Refusal` and changes nothing. |
| `machine.permitted(passes)` | Lists the events that `send` would accept, in the order in which the state's rows first name them. Those that it would ignore come last, in the order of `table.ignored`. |
| `machine.permitted_by_rows(passes)` | Lists just the permitted events that have a row that passes, in the same order. A row that leads back to its own state counts. |
| `table.next(state, event, passes)`, `table.permitted(state, passes)`, `table.permitted_by_rows(state, passes)` | The same for a state that you keep yourself, such as in a database. `next` returns the new state. |
| `table.audit(states, events)` | Lists the pairs with no row in `unhandled`, and those with only guarded rows in `guarded_only`. Each is listed once, in the order of `states` and then of `events`. It also lists rows, in `unlisted` and `hidden`, and events to ignore, in `unlisted_ignored`. |
| `table.repeated_guards()` | Lists each row whose guard equals that of an earlier row for the same state and event. |
| `machine.route(targets, passes)`, `table.route(state, targets, passes)` | Returns the shortest run of events that leads to any of the targets, or none if there's no route. Each `RouteStep` has its `event`, and the state that it leads `to`. The machine doesn't move. |
| `table.survey(states, starts, finals)` | Lists the states that are `unreachable`, those that are `stuck`, and those in `depends_on_guards`. |

- **If several rows pass, the one that was declared first wins,** and no guard is judged after it. A row with no guard always passes, so put it last as a fallback. Rows after it for the same state and event are never taken.
- **Give an audit all of your states and events.** `unlisted` has each row whose state, event or next state isn't in your lists, and `is_from_unlisted`, `is_event_unlisted` and `is_to_unlisted` say which. A final state that you left out on purpose is reported just like a misspelled one.
- **An audit's `hidden`** has each row, guarded or not, that comes after a row with no guard for the same state and event, whatever lists you give. `hidden_by` is the position of the first such row. A row can be both unlisted and hidden.
- **An audit doesn't compare guards.** So it doesn't report a row just for repeating an earlier row's guard, though that row is never taken either. Ask `repeated_guards` as well.
- **`repeated_guards`** reports a row whether or not it's hidden, and never one with no guard. `repeats` is the position of the first row with that state, event and guard. An entry prints as `row 1 (placed, pay, held): repeats the guard of row 0`.
- **`repeated_guards` needs guards that can key a Map,** as states and events do. With other guards, such as floats or stored functions, that call doesn't compile, and every other call still works.
- **A reported row** has its `position` in `table.rows`, counted from 0, and its `from`, `event` and `to`. Each list of rows is in the table's order, and names a row at most once. A printed audit has its pairs on one line, and then a line for each entry of `unlisted` and of `hidden`, such as `row 0 (placed, pay, payed): unlisted next state` or `row 1 (placed, pay, paid): hidden by row 0`.
- **A `Refusal`** has the `state`, the `event` and a `reason`. That's `:no_row`, or `:guards_failed(guards)` with the guard of each row for that state and event, in the table's order.
- **`passes` judges one guard** against whatever context it captures. The compiler doesn't let it use ports or change anything, so read the clock or the database before the call.
- **`send`'s `passes` can't read the machine that it's moving,** or the whole of a record that holds it. So `order.machine.send(event, check => order.passes(check))` doesn't compile. Capture only the record's other fields, or keep a plain state in it and call `table.next`.
- **States and events** are any values that can key a Map, such as variants, numbers, Text, tuples and records. Guards may hold floats too. If a table has no guards, use Text as their type and pass `_ => true`.

Finding the rows for a state and an event takes two hash lookups, however large the table is. If there are none, one more says whether the event is ignored, however long that list is. An audit's time grows with the number of rows, pairs and events to ignore, and that of `repeated_guards` only with the number of rows. A route's or a survey's grows with the number of rows plus the lengths of the lists that you give it.

## Ignored events

An event is *ignored* in a state if it's in the table's `ignored` list, and the state has no row for it. That goes for any state, even one with no rows at all. The list may be empty, have repeats, or name events that no row does.

- **Sending an ignored event succeeds,** judges no guard and leaves the machine where it is. `next` returns the state that it was given.
- **In a state that has rows for the event, they decide.** If all of their guards fail, it's refused with those guards, even though it's in the list.
- **An ignored event is permitted,** since sending it would succeed. So `permitted` takes longer with a long list, and isn't empty in a state with no rows.
- **For a menu, use `permitted_by_rows`.** It leaves out the events that would be ignored, and takes no longer with a long list.
- **An audit finds a misspelled event to ignore.** `unlisted_ignored` has each event to ignore that isn't among those that you gave it, once, in the order of `table.ignored`. In a printed audit each has a line after the rows' lines, such as `ignored event timr: unlisted`. A name that's Text is quoted, as it is in a row's line.
- **A route, a survey and an audit's other lists look only at rows.** `unhandled` still has a pair whose event is ignored, so you can see where the list applies.

## Routes

- **A route assumes an unchanging context.** Each step goes where sending its event would, with the same `passes` throughout. If taking a step changes what a guard says, ask again from there.
- **"No route" doesn't mean "never".** It only says that no run gets there in this context. For "never", see [Might this still ship?](#might-this-still-ship)
- **From a target, the route has no steps.** That's an empty list, where "no route" is none.
- **Between equally short routes,** the first step where they differ decides. The event that comes first among that state's permitted events wins.
- **`passes` must cope with the guards of states that the machine isn't in yet.** A route of two steps or more may need them, and so may "no route". So a guard on a payment should fail for an order that has none, and not panic.
- `passes` is only asked about guards that sending an event would judge, in states that can be reached in that context. If there's a route, those states take fewer steps to reach than it has. So a route of one step judges only guards of the state that it starts in.
- A step prints as `pay → paid`.

## Surveys

**A survey can't see inside guards or compare them.** It ignores hidden rows, and treats every other row as *possible*, even one whose guard can never pass or repeats an earlier row's. So it may miss a state that your guards make unreachable, and say that one depends on guards when they always leave it stuck, or never do.

A state is *reached* if it's a starting state, or a chain of possible rows leads to it from one. Rows that leave a final state count like any others, so a lift can give "closed" as final to check that its doors can always close again.

| List | What it has |
|-|-|
| `unreachable` | The listed states that aren't reached. |
| `stuck` | The reached states that aren't final, and from which no chain of possible rows leads to a final state. |
| `depends_on_guards` | The reached states that are neither stuck nor safe. A final state is *safe*. So is a state with an event that has a row with no guard, if all of that event's possible rows lead to states already found safe. No other state is safe. |

Each list names a state once, in the order of `states`. A reached state that isn't listed is judged like the rest, and comes after the listed ones: first the starting states in their order, and then the others, in the order in which possible rows first give them as a next state. Any list that you give may be empty or have repeats. A survey prints its three lists by name, on one line.

### Might this still ship?

A new order has no route to shipped while `paid_in_full` fails, though it can pay and then ship. A survey judges no guards, so start one in the order's state, and ask whether that state is stuck.

```stet
import local/statetable { Row, Table }

type Status = placed | paid | shipped | canceled
type Action = pay | cancel | ship
type Check = paid_in_full

const orders = Table<Status, Action, Check>.new([
  Row { from: :placed, event: :pay, to: :paid },
  Row { from: :placed, event: :cancel, to: :canceled },
  Row { from: :paid, event: :ship, guard: :paid_in_full, to: :shipped },
])

fn might_ship(status: Status) -> Bool {
  not orders.survey([], starts: [status], finals: [:shipped]).stuck.has(status)
}

fn main() {
  Console.print("{orders.route(:placed, [:shipped], _ => false) is none}")  // true
  Console.print("{might_ship(:placed)}")  // true, since only canceled is stuck
  Console.print("{might_ship(:canceled)}")  // false
}
```

An order whose state is stuck will never ship, whatever the events and contexts. Any other only might, since the guards on its way may never pass.

## What's proved

These rules are proved for Int states, Text events and Int guards: for every table, every list of events to ignore and any set of guards passing (proved.stet). What a single call returns or changes is also proved for the demo's types, with the demo's `passes`. **Other types run the same generic code, but aren't proved.**

**Sending an event**
- An event is accepted exactly when it's ignored, or a row for it and the current state passes. The first such row gives the next state.
- An ignored event leaves the machine in its state, and no guard is judged for it. `next` returns the state that it was given.
- Where a state has a row for an event, the list of events to ignore makes no difference to the next state or the refusal.
- A refused event changes nothing.
- A refusal names the state and the event. It says `:no_row` only if they have no row. Otherwise it lists their rows' guards in order, and all of those failed.
- `send` and `next` judge only guards for that state and event, and none after the winning row. They call `passes` as many times as there are guarded rows up to and including that one.

**Permitted events**
- An event is listed as permitted exactly when sending it in the same context would succeed.
- Each is listed once, in the order given under [Calls](#calls).
- `permitted_by_rows` lists exactly the permitted events that wouldn't be ignored, in the same order.
- `permitted` and `permitted_by_rows` judge only guards that sending some event would.

**Audits**
- Of the pairs that you ask about, `unhandled` has exactly those with no row, and `guarded_only` those with only guarded rows. Each is listed once, in the order of your states and then of your events.
- A pair that you ask about, and that's in neither list, is accepted in every context.
- `unlisted` and `hidden` have exactly the unlisted rows and the hidden rows, once each and in the table's order. Each entry's details are right, including which names aren't listed or which row hides it.
- `unlisted_ignored` has exactly the events to ignore that aren't among your events, once each and in the order of the table's list.
- If no row is unlisted, a machine that starts in a listed state stays in the listed states, whatever the events and contexts.
- Deleting the hidden rows changes no next state, no refusal and no list of permitted events, in any state or context.

**Repeated guards**
- `repeated_guards` lists exactly the rows that repeat the guard of an earlier row for the same state and event, once each and in the table's order. Each entry's details are right, including the first row that it repeats.
- A row that it lists is never the first for its state and event to pass, in any context.

**Routes**
- Sending a route's events in order, in the same context, succeeds at each step, visits the states that it gives and ends in a target. No step is an ignored event.
- No shorter run reaches a target, and "no route" means that none does. Ties are broken as [Routes](#routes) says.
- Finding a route judges only the guards of states that can be reached in that context, in fewer steps than any target. So it judges none in a state that's as far from the start as the route's end, or farther. That it judges none after an event's winning row is only tested.

**Surveys**
- The three lists have exactly the states that [Surveys](#surveys) describes, once each and in that order.
- Whatever the events and contexts, a machine that begins in a starting state never enters an unreachable state, and never gets from a stuck state to a final one.
- If such a machine enters a state that the survey doesn't report, there's a route from there to a final state in every context.

**The whole package**
- A table gives back its rows and its list of events to ignore as they were given.
- A machine's methods never swap its table, and change its state only along a row.
- The package's own code doesn't panic, unless memory runs out. Your `passes` still can.
- A survey always ends, and so does finding a route if `passes` does.

## What the compiler enforces

- `passes` can't use a port or change what it captures, in any of the eight calls that take it. That `permitted` and `send` agree depends on this.
- Your code can't set a machine's state or table, or a table's rows or list of events to ignore. It can replace a whole machine with a new one.

test/misuse.sh checks that callers who try are refused.

## What's only tested

- That the package has no call but `send` that can change a machine, and none that can change a table (test/only_send_edits.sh).
- That finding a route judges no guard after an event's winning row.
- The printed messages, including a printed audit, repeated guard, route or survey.
- Other types, such as tuples for states, records for events and floats or stored functions for guards, on a few examples.
- Speed, and that machines share a table, on tables of up to a million rows or ignored events or so (test/*_speed.stet).

Generated tables are also compared with a plain version that reads every row. No rule relies on a check at run time.
