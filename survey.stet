// Finds the states that a machine never enters, and those where it can get stuck.
part of statetable

// A state is reached if it's a starting state, or a chain of possible rows leads to it from one.
// Every row that isn't hidden counts as possible. No state is in two of these lists.
pub data Survey<State> {
  // These are listed, but aren't reached.
  unreachable: List<State>,
  // These are reached and aren't final, and no chain of possible rows leads on to a final state.
  stuck: List<State>,
  // These are reached, and are neither stuck nor safe. A final state is safe. So is one with an
  // event that has a row with no guard, if all of that event's possible rows lead to states that
  // were already found safe.
  depends_on_guards: List<State>,
}

pub Survey<State: Shown> is Shown {
  fn text(self) -> Text {
    "unreachable: {@unreachable}, stuck: {@stuck}, depends on guards: {@depends_on_guards}"
  }
}

// Looks at where the rows can lead from `starts`, and whether they lead on to one of `finals`.
// States are reported once each, in the order of `states`. Those that aren't listed come last:
// starting states in their order, and then the rest as possible rows first lead to them.
pub fn Table.survey(self, states: [State], starts: [State], finals: [State]) -> Survey<State> {
  rows = possible_rows(@rows)
  reached = spread(starts, rows.map(row => Rule { needs: [row.from], gives: row.to }))
  can_finish = spread(finals, rows.map(row => Rule { needs: [row.to], gives: row.from }))
  safe = spread(finals, safety_rules(rows))

  in_order = Set.of(states + starts + rows.map(row => row.to)).keys()
  Survey {
    unreachable: Set.of(states).keys().filter(state => not reached.has(state)),
    stuck: in_order.filter(state => reached.has(state) and not can_finish.has(state)),
    depends_on_guards: in_order.filter(
      state => reached.has(state) and can_finish.has(state) and not safe.has(state)
    ),
  }
}

fn possible_rows<State: Key + Copy, Event: Key + Copy, Guard: Copy>(
  rows: [Row<State, Event, Guard>],
) -> List<Row<State, Event, Guard>> {
  hidden = Set.of(hidden_rows(rows).map(row => row.position))
  var possible = List<Row<State, Event, Guard>>()
  for position, row in rows {
    if not hidden.has(position) { possible.push(row) }
  }

  possible
}

// Once all of the states in `needs` have been found, so is `gives`.
data Rule<State> { needs: List<State>, gives: State }

// An event that has a row with no guard is always accepted, but any of its possible rows may win.
fn safety_rules<State: Key + Copy + Owned, Event: Key + Copy + Owned, Guard: Copy + Owned>(
  rows: [Row<State, Event, Guard>],
) -> List<Rule<State>> {
  table = Table.new(rows)
  rows.filter(row => row.guard is none).map(fallback => Rule {
    needs: look_up(table.index, fallback.from, fallback.event).map(row => row.to),
    gives: fallback.from,
  })
}

// Finds the seeds, and every state that the rules give from there. A rule waits for the first state
// that it lacks, and then carries on from that one, so the time grows only with the rules' sizes.
fn spread<State: Key + Copy>(seeds: [State], rules: [Rule<State>]) -> Set<State> {
  var found = Set.of(seeds)

  // `met` has how many of each rule's needs are behind it. The others hold positions in `rules`.
  var met = List.filled(rules.size, Size(0))
  var to_try = List.filled_by(rules.size, at => at)
  var waiting = Map<State, List<Size>>()
  while to_try.pop() is some(at) {
    rule = rules[at]
    if rule.needs.get(met[at]) is some(need) {
      if found.has(need) {
        met[at] += 1
        to_try.push(at)
      } else {
        waiting.get_or_insert(need, []).push(at)
      }
    } else if found.add(rule.gives) and waiting.get(rule.gives) is some(woken) {
      to_try.extend(woken)
    }
  }

  found
}
