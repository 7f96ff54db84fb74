// Why a survey finds exactly the states that it should.
part of statetable

spec fn obeys<State: Key + Copy>(group: SpecSet<State>, rules: [Rule<State>]) -> Bool {
  every rule in rules {
    if has_all(group, rule.needs) { group.has(rule.gives) }
  }
}

// It's a seed, or the rules give it from there.
spec fn is_given<State: Key + Copy>(state: State, seeds: [State], rules: [Rule<State>]) -> Bool {
  every group: SpecSet<State> {
    if has_all(group, seeds) and obeys(group, rules) { group.has(state) }
  }
}

proof fn reached_is_named<State: Key + Copy, Event: Key + Copy, Guard: Copy>(
  rows: [Row<State, Event, Guard>],
  starts: [State],
) {
  claim every state: State {
    if is_reached(state, rows, starts) { starts.has(state) or rows.map(row => row.to).has(state) }
  }

  group = SpecSet.of(starts + rows.map(row => row.to))
  prove has_all(group, starts) and has_successors(group, rows)
}
