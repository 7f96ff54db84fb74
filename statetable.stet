// A flat state machine that's declared as a table of rows: state, event, optional guard and next
// state.
//
// Guards are plain values. Each call takes a function, `passes`, which judges them against the
// caller's context. It can't have effects, so it always gives the same guard the same verdict.

pub module

part audit, machine, permitted, repeats, route, survey
part proofs/route, proofs/statetable, proofs/survey

must not panic

// In the state `from`, `event` leads to the state `to`, if there's no guard or the guard passes.
pub data Row<State, Event, Guard> { from: State, event: Event, guard: Guard? = none, to: State }

// Says which event was refused, in which state, and why.
pub data Refusal<State, Event, Guard> { state: State, event: Event, reason: Reason<Guard> }

pub type Reason<Guard> =
  // The table has no row for this state and event, and doesn't ignore the event.
  | no_row
  // It has some, and every one's guard failed. These are the guards, in the table's order.
  | guards_failed(List<Guard>)

pub Refusal<State: Shown, Event: Shown, Guard: Shown> is Shown {
  fn text(self) -> Text { "{@event} was refused in state {@state}: {@reason}" }
}

pub Reason<Guard: Shown> is Shown {
  fn text(self) -> Text {
    match self {
      :no_row => "no row applies"
      :guards_failed(guards) => "these guards failed: {guards}"
    }
  }
}

// The rows for each state and event, in the order that they were declared.
type RowIndex<State: Key, Event: Key, Guard> =
  Map<State, Map<Event, List<Row<State, Event, Guard>>>>

// A table never changes, and can be a constant.
pub type Table<State: Key + Copy + Owned, Event: Key + Copy + Owned, Guard: Copy + Owned> {
  pub readonly rows: List<Row<State, Event, Guard>>,
  // The events to ignore in a state that has no row for them, just as they were given.
  pub readonly ignored: List<Event>,
  index: RowIndex<State, Event, Guard>,
  ignored_set: Set<Event>,
}
  claim every state: State, event: Event {
    identical(look_up(@index, state, event), rows_for(@rows, state, event))
  }

  claim every state: State { indexed_events(@index, state) == events_of(@rows, state) }
  claim @ignored_set.keys() == without_repeats(@ignored)

// Any list of rows makes a table. Of those that have the same state and event, the first that
// passes wins, so one with no guard hides any that come after it. An event in `ignored`
// succeeds and goes nowhere in any state that has no row for it.
pub fn Table.new(
  rows: [Row<State, Event, Guard>],
  ignored: [Event] = [],
) -> Table<State, Event, Guard> {
  claim identical(result.rows[..], rows) and identical(result.ignored[..], ignored)

  var index = RowIndex<State, Event, Guard>()
  for at, row in rows {
    invariant every state: State, event: Event {
      identical(look_up(index, state, event), rows_for(rows[..at], state, event))
    }

    invariant every state: State { indexed_events(index, state) == events_of(rows[..at], state) }

    index.get_or_insert(row.from, Map()).get_or_insert(row.event, []).push(row)
  }

  proof set_drops_repeats(ignored)
  Table { rows, ignored, index, ignored_set: Set.of(ignored) }
}

// Returns the state that `event` leads to from `state`, by the first row that passes. Guards are
// judged in the table's order, and none is judged after that row. An ignored event leads to
// `state`.
pub fn Table.next(
  self,
  state: State,
  event: Event,
  passes: pure fn(Guard) -> Bool uses nothing,
) -> State fails Refusal<State, Event, Guard> {
  spec is_stray = is_ignored(@rows, @ignored, state, event)

  claim succeeds == (is_stray or can_take(@rows, state, event, passes))
  claim if succeeds {
    if is_stray { result == state } else { leads_to(@rows, state, event, passes, result) }
  }

  // It never makes up a move, or gets past a guard that failed.
  claim if succeeds and not (is_stray and result == state) {
    any row in @rows {
      row.from == state
        and row.event == event
        and row.to == result
        and not (row.guard is some(guard) and not passes(guard))
    }
  }

  claim if fails Refusal(refusal) { explains(refusal, @rows, state, event, passes) }

  rows = look_up(@index, state, event)
  if rows.is_empty() {
    if @ignored_set.has(event) { return state }
    fail Refusal { state, event, reason: :no_row }
  }

  if rows.first_where(row => row.is_open(passes)) is some(row) { return row.to }
  fail Refusal { state, event, reason: :guards_failed(rows.filter_map(row => row.guard)) }
}

// Lists the items that are wanted, in the order in which they first appear.
fn once_each<T: Key + Copy>(items: [T], is_wanted: fn(T) -> Bool) -> List<T> {
  claim every item: T { result.has(item) == (items.has(item) and is_wanted(item)) }

  claim follows(result, items)

  var kept = Set<T>()
  for at, item in items {
    invariant every other: T {
      kept.has(other) == (items[..at].has(other) and is_wanted(other))
    }

    invariant follows(kept.keys(), items)

    if is_wanted(item) { kept.add(item) }
  }

  kept.keys()
}

fn Row.is_open(self, passes: fn(Guard) -> Bool) -> Bool {
  if @guard is some(guard) { passes(guard) } else { true }
}

fn look_up<State: Key, Event: Key, Guard>(
  index: RowIndex<State, Event, Guard>,
  state: State,
  event: Event,
) -> [Row<State, Event, Guard>] {
  by_event = index.get(state) else return []
  rows = by_event.get(event) else return []
  rows
}

spec fn indexed_events<State: Key, Event: Key + Copy, Guard>(
  index: RowIndex<State, Event, Guard>,
  state: State,
) -> [Event] {
  if index.get(state) is some(by_event) { by_event.keys() } else { [] }
}

// The claims above are written in terms of these definitions, which are never compiled. They read
// only the rows and lists as they were given, and share nothing with the code that they judge.

pub spec fn rows_for<State: Key + Copy, Event: Key + Copy, Guard: Copy>(
  rows: [Row<State, Event, Guard>],
  state: State,
  event: Event,
) -> [Row<State, Event, Guard>] {
  rows.filter(row => row.from == state and row.event == event)
}

// The events that a state's rows name, once each, in the order in which they first do.
pub spec fn events_of<State: Key + Copy, Event: Key + Copy, Guard: Copy>(
  rows: [Row<State, Event, Guard>],
  state: State,
) -> [Event] {
  claim has_no_repeats(result)
  claim every row in rows {
    if row.from == state { result.has(row.event) }
  }

  claim every event in result { rows_for(rows, state, event).size > 0 }

  last = rows.last() else return []
  earlier = events_of(rows[..rows.size - 1], state)
  if last.from == state and not earlier.has(last.event) { earlier + [last.event] } else { earlier }
}

// The event is in the list, and the state has no row for it.
pub spec fn is_ignored<State: Key + Copy, Event: Key + Copy, Guard: Copy>(
  rows: [Row<State, Event, Guard>],
  ignored: [Event],
  state: State,
  event: Event,
) -> Bool {
  ignored.has(event) and rows_for(rows, state, event).size == 0
}

pub spec fn without_repeats<T: Key + Copy>(items: [T]) -> [T] {
  claim has_no_repeats(result)
  claim every item: T { result.has(item) == items.has(item) }

  last = items.last() else return []
  earlier = without_repeats(items[..items.size - 1])
  if earlier.has(last) { earlier } else { earlier + [last] }
}

pub spec fn Row.is_blocked(self, passes: fn(Guard) -> Bool) -> Bool {
  @guard is some(guard) and not passes(guard)
}

// Some row for this state and event passes.
pub spec fn can_take<State: Key + Copy, Event: Key + Copy, Guard: Copy>(
  rows: [Row<State, Event, Guard>],
  state: State,
  event: Event,
  passes: fn(Guard) -> Bool,
) -> Bool {
  any row in rows {
    row.from == state and row.event == event and not row.is_blocked(passes)
  }
}

// The first row for this state and event that passes has `to` as its next state.
pub spec fn leads_to<State: Key + Copy, Event: Key + Copy, Guard: Copy>(
  rows: [Row<State, Event, Guard>],
  state: State,
  event: Event,
  passes: fn(Guard) -> Bool,
  to: State,
) -> Bool {
  candidates = rows_for(rows, state, event)
  candidates.find_where(row => not row.is_blocked(passes)) is some(at) and candidates[at].to == to
}

pub spec fn explains<State: Key + Copy, Event: Key + Copy, Guard: Copy>(
  refusal: Refusal<State, Event, Guard>,
  rows: [Row<State, Event, Guard>],
  state: State,
  event: Event,
  passes: fn(Guard) -> Bool,
) -> Bool {
  candidates = rows_for(rows, state, event)
  refusal.state == state and refusal.event == event and match refusal.reason {
    :no_row => candidates.size == 0
    :guards_failed(guards) => guards.size == candidates.size > 0 and every at, guard in guards {
      identical(candidates[at].guard, some(guard)) and not passes(guard)
    }
  }
}

pub spec fn has_no_repeats<T: Equal>(items: [T]) -> Bool {
  every i in 0..items.size {
    every j in 0..i { items[i] != items[j] }
  }
}

// Both are in `order`, and `a` first appears before `b` does. So they differ.
pub spec fn comes_before<T: Key + Copy>(a: T, b: T, order: [T]) -> Bool {
  order.find(a) is some(i) and order.find(b) is some(j) and i < j
}

// The items are in the order in which they first appear in `order`, and none is repeated.
pub spec fn follows<T: Key + Copy>(items: [T], order: [T]) -> Bool {
  opaque
  every j in 0..items.size {
    every i in 0..j { comes_before(items[i], items[j], order) }
  }
}
