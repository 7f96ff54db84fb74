// A flat state machine that's declared as a table of rows: state, event, optional guard and next
// state.
//
// Guards are plain values. Each call takes a function, `passes`, which judges them against the
// caller's context. It can't have effects, so it always gives the same guard the same verdict.
//
// This file has the table and its index, and each of the parts below has one subject. A part ends
// with the spec functions that its claims use, and has its tests beside it and its lemmas in
// proofs/. Rules about several calls are in proved.stet and laws/.

pub module

part audit, machine, next, order, permitted, repeats, route, survey
part proofs/audit, proofs/permitted, proofs/route, proofs/statetable, proofs/survey

must not panic

// In the state `from`, `event` leads to the state `to`, if there's no guard or the guard passes.
pub data Row<State, Event, Guard> { from: State, event: Event, guard: Guard? = none, to: State }

// The rows for each state and event, in the order that they were declared.
type RowIndex<State: Key, Event: Key, Guard> =
  Map<State, Map<Event, List<Row<State, Event, Guard>>>>

fn look_up<State: Key, Event: Key, Guard>(
  index: RowIndex<State, Event, Guard>,
  state: State,
  event: Event,
) -> [Row<State, Event, Guard>] {
  by_event = index.get(state) else return []
  rows = by_event.get(event) else return []
  rows
}

spec fn indexed_events<State: Key, Event: Key + Copy, Guard>(
  index: RowIndex<State, Event, Guard>,
  state: State,
) -> [Event] {
  if index.get(state) is some(by_event) { by_event.keys() } else { [] }
}

// A table never changes, and can be a constant.
pub type Table<State: Key + Copy + Owned, Event: Key + Copy + Owned, Guard: Copy + Owned> {
  pub readonly rows: List<Row<State, Event, Guard>>,
  // The events to ignore in a state that has no row for them, just as they were given.
  pub readonly ignored: List<Event>,
  index: RowIndex<State, Event, Guard>,
  ignored_set: Set<Event>,
}
  claim every state: State, event: Event {
    identical(look_up(@index, state, event), rows_for(@rows, state, event))
  }

  claim every state: State { indexed_events(@index, state) == events_of(@rows, state) }
  claim @ignored_set.keys() == without_repeats(@ignored)

// Any list of rows makes a table. Of those that have the same state and event, the first that
// passes wins, so one with no guard hides any that come after it. An event in `ignored`
// succeeds and goes nowhere in any state that has no row for it.
pub fn Table.new(
  rows: [Row<State, Event, Guard>],
  ignored: [Event] = [],
) -> Table<State, Event, Guard> {
  claim identical(result.rows[..], rows) and identical(result.ignored[..], ignored)

  var index = RowIndex<State, Event, Guard>()
  for at, row in rows {
    invariant every state: State, event: Event {
      identical(look_up(index, state, event), rows_for(rows[..at], state, event))
    }

    invariant every state: State { indexed_events(index, state) == events_of(rows[..at], state) }

    proof row_adds_its_event(rows[..at + 1])
    index.get_or_insert(row.from, Map()).get_or_insert(row.event, []).push(row)
  }

  Table { rows, ignored, index, ignored_set: once_each(ignored) }
}

// The claims above are written in terms of these definitions, which are never compiled. They read
// only the rows and lists as they were given, and share nothing with the code that they judge.

pub spec fn rows_for<State: Key + Copy, Event: Key + Copy, Guard: Copy>(
  rows: [Row<State, Event, Guard>],
  state: State,
  event: Event,
) -> [Row<State, Event, Guard>] {
  rows.filter(row => row.from == state and row.event == event)
}

// The events that a state's rows name, once each, in the order in which they first do.
pub spec fn events_of<State: Key + Copy, Event: Key + Copy, Guard: Copy>(
  rows: [Row<State, Event, Guard>],
  state: State,
) -> [Event] {
  claim has_no_repeats(result)
  claim every row in rows {
    if row.from == state { result.has(row.event) }
  }

  claim every event in result { rows_for(rows, state, event).size > 0 }

  without_repeats(rows.filter(row => row.from == state).map(row => row.event))
}
