// Lemmas for the claims about order.
part of statetable

proof fn set_keeps_order<T: Key + Copy>(items: [T]) { claim follows(Set.of(items).keys(), items) }

// The pair that an audit has reached comes after any that it has already looked at.
proof fn next_pair_follows<State: Key + Copy, Event: Key + Copy>(
  pairs: [(State, Event)],
  states: [State],
  events: [Event],
  distinct_states: [State],
  distinct_events: [Event],
  i: Int,
  j: Int,
) {
  require 0 <= i < distinct_states.size, 0 <= j < distinct_events.size
  require follows(distinct_states, states), follows(distinct_events, events)
  require pairs_follow(pairs, states, events)
  require every pair in pairs {
    distinct_states[..i].has(pair.0)
      or (pair.0 == distinct_states[i] and distinct_events[..j].has(pair.1))
  }

  claim pairs_follow(pairs + [(distinct_states[i], distinct_events[j])], states, events)
}

// Table's claim is about lookups. This says the same of the entries that a loop visits.
internal proof fn entries_match_rows<State: Key + Copy + Owned, Event: Key + Copy + Owned, Guard: Copy + Owned>(
  table: Table<State, Event, Guard>,
  state: State,
) {
  claim if table.index.get(state) is some(by_event) {
    every event, rows in by_event { identical(rows[..], rows_for(table.rows, state, event)) }
  }
}
