// Lemmas for the claims about order.
part of statetable

proof fn set_keeps_order<T: Key + Copy>(items: [T]) { claim follows(Set.of(items).keys(), items) }

proof fn set_drops_repeats<T: Key + Copy>(items: [T]) {
  claim Set.of(items).keys() == without_repeats(items)

  set_keeps_order(items)
  order_is_unique(Set.of(items).keys(), items)
}

// Only one list has each of the items once, in the order in which they first appear.
proof fn order_is_unique<T: Key + Copy>(keys: [T], items: [T]) {
  require follows(keys, items), every item: T { keys.has(item) == items.has(item) }
  decreases items.size

  claim keys == without_repeats(items)

  last = items.last() else {
    prove if keys.size > 0 { keys.has(keys[0]) }
    return
  }

  earlier = items[..items.size - 1]
  if earlier.has(last) {
    order_is_unique(keys, earlier)
  } else {
    prove keys[keys.size - 1] == last
    order_is_unique(keys[..keys.size - 1], earlier)
  }
}

// An event that has a row isn't ignored, so the two parts of a list of permitted events share none.
proof fn ignored_adds_no_repeats<State: Key + Copy, Event: Key + Copy, Guard: Copy>(
  by_rows: [Event],
  rows: [Row<State, Event, Guard>],
  ignored: [Event],
  state: State,
) {
  require has_no_repeats(by_rows)
  require every event in by_rows { rows_for(rows, state, event).size > 0 }

  claim has_no_repeats(by_rows + ignored_in(rows, ignored, state))
  claim every event: Event {
    ignored_in(rows, ignored, state).has(event) == is_ignored(rows, ignored, state, event)
  }
}

// The pair that an audit has reached comes after any that it has already looked at.
proof fn next_pair_follows<State: Key + Copy, Event: Key + Copy>(
  pairs: [(State, Event)],
  states: [State],
  events: [Event],
  distinct_states: [State],
  distinct_events: [Event],
  i: Int,
  j: Int,
) {
  require 0 <= i < distinct_states.size, 0 <= j < distinct_events.size
  require follows(distinct_states, states), follows(distinct_events, events)
  require pairs_follow(pairs, states, events)
  require every pair in pairs {
    distinct_states[..i].has(pair.0)
      or (pair.0 == distinct_states[i] and distinct_events[..j].has(pair.1))
  }

  claim pairs_follow(pairs + [(distinct_states[i], distinct_events[j])], states, events)
}

// Table's claim is about lookups. This says the same of the entries that a loop visits.
internal proof fn entries_match_rows<State: Key + Copy + Owned, Event: Key + Copy + Owned, Guard: Copy + Owned>(
  table: Table<State, Event, Guard>,
  state: State,
) {
  claim if table.index.get(state) is some(by_event) {
    every event, rows in by_event { identical(rows[..], rows_for(table.rows, state, event)) }
  }
}
