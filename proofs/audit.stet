// Why an audit's pairs are in order.
part of statetable

// The pair that an audit has reached comes after any that it has already looked at.
proof fn next_pair_follows<State: Key + Copy, Event: Key + Copy>(
  pairs: [(State, Event)],
  states: [State],
  events: [Event],
  distinct_states: [State],
  distinct_events: [Event],
  i: Int,
  j: Int,
) {
  require 0 <= i < distinct_states.size, 0 <= j < distinct_events.size
  require follows(distinct_states, states), follows(distinct_events, events)
  require pairs_follow(pairs, states, events)
  require every pair in pairs {
    distinct_states[..i].has(pair.0)
      or (pair.0 == distinct_states[i] and distinct_events[..j].has(pair.1))
  }

  claim pairs_follow(pairs + [(distinct_states[i], distinct_events[j])], states, events)
}
