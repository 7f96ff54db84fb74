// Finds the states that a machine never enters, and those where it can get stuck.
part of statetable

// A state is reached if it's a starting state, or a chain of possible rows leads to it from one.
// Every row that isn't hidden counts as possible. No state is in two of these lists.
pub data Survey<State> {
  // These are listed, but aren't reached.
  unreachable: List<State>,
  // These are reached and aren't final, and no chain of possible rows leads on to a final state.
  stuck: List<State>,
  // These are reached, and are neither stuck nor safe. A final state is safe. So is one with an
  // event that has a row with no guard, if all of that event's possible rows lead to states that
  // were already found safe.
  depends_on_guards: List<State>,
}

pub Survey<State: Shown> is Shown {
  fn text(self) -> Text {
    "unreachable: {@unreachable}, stuck: {@stuck}, depends on guards: {@depends_on_guards}"
  }
}

// Looks at where the rows can lead from `starts`, and whether they lead on to one of `finals`.
// States are reported once each, in the order of `states`. Those that aren't listed come last:
// starting states in their order, and then the rest as possible rows first lead to them.
pub fn Table.survey(self, states: [State], starts: [State], finals: [State]) -> Survey<State> {
  spec possible = not_hidden(@rows)
  spec order = states + starts + possible.map(row => row.to)

  claim every state: State {
    result.unreachable.has(state) == (states.has(state) and not is_reached(state, possible, starts))
  }

  claim every state: State {
    result.stuck.has(state)
      == (is_reached(state, possible, starts) and not leads_to_final(state, possible, finals))
  }

  claim every state: State {
    result.depends_on_guards.has(state)
      == (is_reached(state, possible, starts)
        and not result.stuck.has(state)
        and not is_safe(state, possible, finals))
  }

  claim result.unreachable == without_repeats(states.filter(state => result.unreachable.has(state)))
  claim result.stuck == without_repeats(order.filter(state => result.stuck.has(state)))
  claim result.depends_on_guards
    == without_repeats(order.filter(state => result.depends_on_guards.has(state)))
  claim terminates

  rows = possible_rows(@rows)
  reached = reached_states(rows, starts)
  can_finish = finishing_states(rows, finals)
  safe = @safe_states(rows, finals)

  candidates = states + starts + rows.map(row => row.to)
  proof reached_is_named(rows, starts)
  prove candidates == order
  Survey {
    unreachable: once_each_where(states, state => not reached.has(state)),
    stuck: once_each_where(candidates, state => reached.has(state) and not can_finish.has(state)),
    depends_on_guards: once_each_where(
      candidates,
      state => reached.has(state) and can_finish.has(state) and not safe.has(state),
    ),
  }
}

// The rows that aren't hidden, in the table's order.
fn possible_rows<State: Key + Copy, Event: Key + Copy, Guard: Copy>(
  rows: [Row<State, Event, Guard>],
) -> List<Row<State, Event, Guard>> {
  claim identical(result[..], not_hidden(rows))

  var has_fallback = Set<(State, Event)>()
  var possible = List<Row<State, Event, Guard>>()
  for at, row in rows {
    invariant identical(possible[..], not_hidden(rows[..at]))
    invariant every state: State, event: Event {
      has_fallback.has((state, event)) == (find_unguarded(rows[..at], state, event) is not none)
    }

    pair = (row.from, row.event)
    is_hidden = if row.guard is none { not has_fallback.add(pair) } else { has_fallback.has(pair) }
    if not is_hidden { possible.push(row) }
  }

  possible
}

fn reached_states<State: Key + Copy, Event: Key + Copy, Guard: Copy>(
  rows: [Row<State, Event, Guard>],
  starts: [State],
) -> Set<State> {
  claim every state: State { result.has(state) == is_reached(state, rows, starts) }

  rules = rows.map(row => Rule { needs: [row.from], gives: row.to })
  prove every group: SpecSet<State> { obeys(group, rules) == has_successors(group, rows) }
  spread(starts, rules)
}

fn finishing_states<State: Key + Copy, Event: Key + Copy, Guard: Copy>(
  rows: [Row<State, Event, Guard>],
  finals: [State],
) -> Set<State> {
  claim every state: State { result.has(state) == leads_to_final(state, rows, finals) }

  rules = rows.map(row => Rule { needs: [row.to], gives: row.from })
  prove every group: SpecSet<State> { obeys(group, rules) == has_predecessors(group, rows) }
  spread(finals, rules)
}

// An event that has a row with no guard is always accepted, but any of its possible rows may win.
fn Table.safe_states(self, rows: [Row<State, Event, Guard>], finals: [State]) -> Set<State> {
  proved require identical(rows, not_hidden(@rows))

  claim every state: State { result.has(state) == is_safe(state, rows, finals) }

  var rules = List<Rule<State>>()
  for at, row in rows {
    invariant every group: SpecSet<State> {
      obeys(group, rules) == every i in 0..at {
        if is_sure_of(group, rows[i], rows) { group.has(rows[i].from) }
      }
    }

    if row.guard is none {
      rivals = @possible_rows_for(row.from, row.event)
      rules.push(Rule { needs: rivals.map(rival => rival.to), gives: row.from })
    }
  }

  spread(finals, rules)
}

// The index has hidden rows too, but those are just the ones after the first with no guard.
fn Table.possible_rows_for(self, state: State, event: Event) -> [Row<State, Event, Guard>] {
  claim identical(result, rows_for(not_hidden(@rows), state, event))

  proof possible_rows_come_first(@rows, state, event)
  rows = look_up(@index, state, event)
  fallback = rows.find_where(row => row.guard is none) else return rows
  rows[..fallback + 1]
}

// Once all of the states in `needs` have been found, so is `gives`.
data Rule<State> { needs: List<State>, gives: State }

// Finds the seeds, and every state that the rules give from there. A rule waits for the first state
// that it lacks, and then carries on from that one, so the time grows only with the rules' sizes.
fn spread<State: Key + Copy>(seeds: [State], rules: [Rule<State>]) -> Set<State> {
  claim every state: State { result.has(state) == is_given(state, seeds, rules) }

  var found = Set.of(seeds)

  // `met` has how many of each rule's needs are behind it. The others hold positions in `rules`.
  var met = List.filled(rules.size, Size(0))
  var to_try = List.filled_by(rules.size, at => at)
  var waiting = Map<State, List<Size>>()
  while to_try.pop() is some(at) {
    invariant met.size == rules.size
    invariant every i, rule in rules { met[i] <= rule.needs.size }
    invariant every i in to_try { 0 <= i < rules.size }
    invariant every _, ats in waiting {
      every i in ats { i < rules.size }
    }

    invariant every seed in seeds { found.has(seed) }
    invariant every state: State {
      if found.has(state) { is_given(state, seeds, rules) }
    }

    invariant every i, rule in rules {
      every k, need in rule.needs {
        if k < met[i] { found.has(need) }
      }
    }

    // No rule is forgotten. Each has given its state, is still to be tried, or is waiting.
    invariant every i, rule in rules {
      found.has(rule.gives)
        or to_try.has(i)
        or (rule.needs.get(met[i]) is some(need)
          and not found.has(need)
          and waiting.get(need) is some(ats)
          and ats.has(i))
    }

    decreases (
      rules.count(rule => not found.has(rule.gives)),
      rules.sum(rule => rule.needs.size) - met.sum(),
      to_try.size,
    )

    rule = rules[at]
    if rule.needs.get(met[at]) is some(need) {
      if found.has(need) {
        met[at] += 1
        to_try.push(at)
      } else {
        waiting.get_or_insert(need, []).push(at)
      }
    } else if found.add(rule.gives) and waiting.get(rule.gives) is some(woken) {
      to_try.extend(woken)
    }
  }

  spec group = SpecSet.of(found.keys())
  prove every state: State { group.has(state) == found.has(state) }
  prove has_all(group, seeds) and obeys(group, rules)
  found
}

// The claims above are written in terms of these definitions, which read only the declared rows.
// To say that no other state is reached, or safe, they say that a state is so if it's in every
// group of states that obeys the rule.

// The rows that don't come after one with no guard for the same state and event.
pub spec fn not_hidden<State: Key + Copy, Event: Key + Copy, Guard: Copy>(
  rows: [Row<State, Event, Guard>],
) -> [Row<State, Event, Guard>] {
  last = rows.last() else return []
  earlier = rows[..rows.size - 1]
  if find_unguarded(earlier, last.from, last.event) is none {
    not_hidden(earlier) + [last]
  } else {
    not_hidden(earlier)
  }
}

pub spec fn has_all<State: Key + Copy>(group: SpecSet<State>, states: [State]) -> Bool {
  every state in states { group.has(state) }
}

pub spec fn has_successors<State: Key + Copy, Event: Key + Copy, Guard: Copy>(
  group: SpecSet<State>,
  rows: [Row<State, Event, Guard>],
) -> Bool {
  every row in rows {
    if group.has(row.from) { group.has(row.to) }
  }
}

pub spec fn has_predecessors<State: Key + Copy, Event: Key + Copy, Guard: Copy>(
  group: SpecSet<State>,
  rows: [Row<State, Event, Guard>],
) -> Bool {
  every row in rows {
    if group.has(row.to) { group.has(row.from) }
  }
}

// It's a starting state, or a chain of rows leads to it from one.
pub spec fn is_reached<State: Key + Copy, Event: Key + Copy, Guard: Copy>(
  state: State,
  rows: [Row<State, Event, Guard>],
  starts: [State],
) -> Bool {
  every group: SpecSet<State> {
    if has_all(group, starts) and has_successors(group, rows) { group.has(state) }
  }
}

// It's a final state, or a chain of rows leads from it to one.
pub spec fn leads_to_final<State: Key + Copy, Event: Key + Copy, Guard: Copy>(
  state: State,
  rows: [Row<State, Event, Guard>],
  finals: [State],
) -> Bool {
  every group: SpecSet<State> {
    if has_all(group, finals) and has_predecessors(group, rows) { group.has(state) }
  }
}

// The row has no guard, and every row for its state and event leads into the group.
pub spec fn is_sure_of<State: Key + Copy, Event: Key + Copy, Guard: Copy>(
  group: SpecSet<State>,
  row: Row<State, Event, Guard>,
  rows: [Row<State, Event, Guard>],
) -> Bool {
  row.guard is none and every other in rows_for(rows, row.from, row.event) { group.has(other.to) }
}

pub spec fn has_sure_predecessors<State: Key + Copy, Event: Key + Copy, Guard: Copy>(
  group: SpecSet<State>,
  rows: [Row<State, Event, Guard>],
) -> Bool {
  every row in rows {
    if is_sure_of(group, row, rows) { group.has(row.from) }
  }
}

pub spec fn is_safe<State: Key + Copy, Event: Key + Copy, Guard: Copy>(
  state: State,
  rows: [Row<State, Event, Guard>],
  finals: [State],
) -> Bool {
  every group: SpecSet<State> {
    if has_all(group, finals) and has_sure_predecessors(group, rows) { group.has(state) }
  }
}
