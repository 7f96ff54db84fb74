// Why a survey finds exactly the states that it should.
part of statetable

spec fn obeys<State: Key + Copy>(group: SpecSet<State>, rules: [Rule<State>]) -> Bool {
  every rule in rules {
    if has_all(group, rule.needs) { group.has(rule.gives) }
  }
}

// It's a seed, or the rules give it from there.
spec fn is_given<State: Key + Copy>(state: State, seeds: [State], rules: [Rule<State>]) -> Bool {
  every group: SpecSet<State> {
    if has_all(group, seeds) and obeys(group, rules) { group.has(state) }
  }
}

proof fn reached_is_named<State: Key + Copy, Event: Key + Copy, Guard: Copy>(
  rows: [Row<State, Event, Guard>],
  starts: [State],
) {
  claim every state: State {
    if is_reached(state, rows, starts) { starts.has(state) or rows.map(row => row.to).has(state) }
  }

  group = SpecSet.of(starts + rows.map(row => row.to))
  prove has_all(group, starts) and has_successors(group, rows)
}

// A pair's possible rows are all of its rows, or those up to the first that has no guard.
internal proof fn possible_rows_come_first<State: Key + Copy, Event: Key + Copy, Guard: Copy>(
  rows: [Row<State, Event, Guard>],
  state: State,
  event: Event,
) {
  spec possible = rows_for(not_hidden(rows), state, event)
  spec all = rows_for(rows, state, event)

  claim possible.size <= all.size and identical(possible, all[..possible.size])
  claim if find_unguarded(rows, state, event) is none {
    possible.size == all.size
  } else {
    any row in possible { row.guard is none }
  }

  claim every at in 0..possible.size - 1 { possible[at].guard is not none }

  if rows.size > 0 {
    possible_rows_come_first(rows[..rows.size - 1], state, event)
  }
}

internal proof fn winning_row_is_possible<State: Key + Copy, Event: Key + Copy, Guard: Copy>(
  rows: [Row<State, Event, Guard>],
  state: State,
  event: Event,
  passes: fn(Guard) -> Bool,
) {
  claim every to: State {
    if leads_to(rows, state, event, passes, to) {
      any row in not_hidden(rows) { row.from == state and row.to == to }
    }
  }

  possible_rows_come_first(rows, state, event)
}

// In any context, an event that's sure of a group takes a step into it.
proof fn sure_event_has_step<State: Key + Copy, Event: Key + Copy, Guard: Copy>(
  group: SpecSet<State>,
  at: Int,
  rows: [Row<State, Event, Guard>],
  passes: fn(Guard) -> Bool,
) {
  require 0 <= at < not_hidden(rows).size, is_sure_of(group, not_hidden(rows)[at], not_hidden(rows))

  spec sure = not_hidden(rows)[at]

  claim any step: RouteStep<State, Event> {
    is_step(step, rows, sure.from, passes) and group.has(step.to)
  }

  possible_rows_come_first(rows, sure.from, sure.event)
  possible = rows_for(not_hidden(rows), sure.from, sure.event)
  winner = possible.find_where(row => not row.is_blocked(passes)) else return
  prove is_step(RouteStep { event: sure.event, to: possible[winner].to }, rows, sure.from, passes)
}

// The states outside a trap obey the rule for safe states, so every safe state is among them.
proof fn trap_has_no_safe_state<State: Key + Copy, Event: Key + Copy, Guard: Copy>(
  trap: SpecSet<State>,
  rows: [Row<State, Event, Guard>],
  state: State,
  finals: [State],
  passes: fn(Guard) -> Bool,
) {
  require is_trap(trap, rows, finals, passes), trap.has(state)

  claim not is_safe(state, not_hidden(rows), finals)

  possible = not_hidden(rows)
  outside = SpecSet.of(finals + possible.map(row => row.from)).difference(trap)
  prove every at in 0..possible.size {
    if is_sure_of(outside, possible[at], possible) { outside.has(possible[at].from) }
  } by {
    sure_event_has_step(outside, at, rows, passes)
  }

  // So this is a group that obeys the rule, and doesn't have the state.
  prove has_all(outside, finals)
    and has_sure_predecessors(outside, possible)
    and not outside.has(state)
}

internal proof fn safe_is_not_cut_off<State: Key + Copy, Event: Key + Copy, Guard: Copy>(
  rows: [Row<State, Event, Guard>],
  state: State,
  finals: [State],
  passes: fn(Guard) -> Bool,
) {
  claim if is_safe(state, not_hidden(rows), finals) { not is_cut_off(rows, state, finals, passes) }

  prove every trap: SpecSet<State> {
    if is_trap(trap, rows, finals, passes) and trap.has(state) {
      not is_safe(state, not_hidden(rows), finals)
    }
  } by {
    trap_has_no_safe_state(trap, rows, state, finals, passes)
  }
}
