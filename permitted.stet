// Lists the events that a state would accept.
part of statetable

// Lists the events that `next` would accept from `state`, once each. They're in the order in which
// the state's rows first name them, and then those that it ignores are in the order of `ignored`.
pub fn Table.permitted(
  self,
  state: State,
  passes: pure fn(Guard) -> Bool uses nothing,
) -> List<Event> {
  claim @lists_permitted(result, state, passes)

  var events = @permitted_by_rows(state, passes)
  spec by_rows = events
  spec listed = without_repeats(@ignored)
  spec var visited = 0
  for event in @ignored_set {
    // The visited events that the state has no row for have been added, in order.
    invariant events
      == by_rows + listed[..visited].filter(e => is_ignored(@rows, @ignored, state, e))

    prove event == listed[visited]
    spec visited += 1
    if look_up(@index, state, event).is_empty() { events.push(event) }
  }

  proof ignored_adds_no_repeats(by_rows, @rows, @ignored, state)
  events
}

// Lists just the permitted events that have a row that passes, even one that leads back to `state`.
// So it's `permitted` without the events that would be ignored, and never reads their list.
pub fn Table.permitted_by_rows(
  self,
  state: State,
  passes: pure fn(Guard) -> Bool uses nothing,
) -> List<Event> {
  claim @lists_permitted_by_rows(result, state, passes)

  by_event = @index.get(state) else return []
  var events = List<Event>()
  spec var visited = 0
  for event, rows in by_event {
    // The list holds the visited events that can be taken, in order.
    invariant visited == by_event.size - _rest.size()
    invariant events
      == events_of(@rows, state)[..visited].filter(e => can_take(@rows, state, e, passes))

    prove event == events_of(@rows, state)[visited]
    prove identical(rows[..], rows_for(@rows, state, event))
    prove rows.any(row => row.is_open(passes)) == can_take(@rows, state, event, passes)
    spec visited += 1
    if rows.any(row => row.is_open(passes)) { events.push(event) }
  }

  events
}

// The claims above are written in terms of these definitions, which read only the declared rows.

// The events are exactly those that the state accepts, once each: first those that have a row that
// passes, and then those that it ignores.
pub spec fn Table.lists_permitted(
  self,
  events: [Event],
  state: State,
  passes: fn(Guard) -> Bool,
) -> Bool {
  is_exact = every event: Event { events.has(event) == @accepts(state, event, passes) }
  is_exact
    and has_no_repeats(events)
    and events == passing_in(@rows, state, passes) + ignored_in(@rows, @ignored, state)
}

// The events are exactly those that have a row that passes, once each and in order.
pub spec fn Table.lists_permitted_by_rows(
  self,
  events: [Event],
  state: State,
  passes: fn(Guard) -> Bool,
) -> Bool {
  is_exact = every event: Event { events.has(event) == can_take(@rows, state, event, passes) }
  is_exact and has_no_repeats(events) and events == passing_in(@rows, state, passes)
}

// The events that have a row that passes, in the order in which the state's rows first name them.
pub spec fn passing_in<State: Key + Copy, Event: Key + Copy, Guard: Copy>(
  rows: [Row<State, Event, Guard>],
  state: State,
  passes: fn(Guard) -> Bool,
) -> [Event] {
  events_of(rows, state).filter(event => can_take(rows, state, event, passes))
}

// The events that are ignored in a state, once each, in the order in which the list first has them.
pub spec fn ignored_in<State: Key + Copy, Event: Key + Copy, Guard: Copy>(
  rows: [Row<State, Event, Guard>],
  ignored: [Event],
  state: State,
) -> [Event] {
  without_repeats(ignored).filter(event => is_ignored(rows, ignored, state, event))
}
