// Why an audit's pairs are in order.
part of statetable

// The pair that an audit has reached comes after any that it has already looked at.
proof fn next_pair_follows<State: Key + Copy, Event: Key + Copy>(
  pairs: [(State, Event)],
  states: [State],
  events: [Event],
  i: Int,
  j: Int,
) {
  require 0 <= i < states.size, 0 <= j < events.size
  require has_no_repeats(states), has_no_repeats(events)
  require pairs_follow(pairs, states, events)
  require every pair in pairs {
    states[..i].has(pair.0) or (pair.0 == states[i] and events[..j].has(pair.1))
  }

  claim pairs_follow(pairs + [(states[i], events[j])], states, events)
}
