// Finds the rows that repeat an earlier row's guard. That's apart from an audit, which has to work
// for guards that can't be compared.
part of statetable

// A row with the same state, event and guard as an earlier one, so that it's never taken.
// `position` is its place in the table's rows, from 0.
pub data RepeatedGuard<State, Event> {
  position: Int,
  from: State,
  event: Event,
  to: State,
  // The position of the first row with this state, event and guard.
  repeats: Int,
}

pub RepeatedGuard<State: Shown, Event: Shown> is Shown {
  fn text(self) -> Text {
    "{describe_row(@position, @from, @event, @to)}: repeats the guard of row {@repeats}"
  }
}

// Lists each row whose guard equals that of an earlier row for the same state and event, hidden or
// not, in the table's order. Only this call needs guards that can key a Map.
pub fn Table.repeated_guards<State: Key + Copy + Owned, Event: Key + Copy + Owned, Guard: Key + Copy + Owned>(
  self,
) -> List<RepeatedGuard<State, Event>> {
  claim lists_repeats(result, @rows)

  var first_rows = Map<(State, Event, Guard), Int>()
  var repeated = List<RepeatedGuard<State, Event>>()
  for position, row in @rows {
    invariant lists_repeats(repeated, @rows[..position])
    invariant every state: State, event: Event, guard: Guard {
      first_rows.get((state, event, guard)) == find_guarded(@rows[..position], state, event, guard)
    }

    guard = row.guard else continue
    key = (row.from, row.event, guard)
    if first_rows.get(key) is some(repeats) {
      repeated.push(RepeatedGuard {
        position,
        from: row.from,
        event: row.event,
        to: row.to,
        repeats,
      })
    } else {
      first_rows[key] = position
    }
  }

  repeated
}

// The claim above is written in terms of these definitions, which read only the declared rows.

// The position of the first row for this state and event that has this guard.
pub spec fn find_guarded<State: Key + Copy, Event: Key + Copy, Guard: Key + Copy>(
  rows: [Row<State, Event, Guard>],
  state: State,
  event: Event,
  guard: Guard,
) -> Int? {
  rows.find_where(row => row.from == state and row.event == event and row.guard == some(guard))
}

// The entries are exactly the rows that come after one with the same state, event and guard, in
// order, once each.
pub spec fn lists_repeats<State: Key + Copy, Event: Key + Copy, Guard: Key + Copy>(
  entries: [RepeatedGuard<State, Event>],
  rows: [Row<State, Event, Guard>],
) -> Bool {
  is_truthful = every entry in entries {
    rows.get(entry.position) is some(row)
      and (entry.from, entry.event, entry.to) == (row.from, row.event, row.to)
      and row.guard is some(guard)
      and find_guarded(rows, row.from, row.event, guard) == entry.repeats
      and entry.repeats < entry.position
  }

  is_complete = every at, row in rows {
    if row.guard is some(guard)
        and find_guarded(rows, row.from, row.event, guard) is some(first)
        and first < at {
      any entry in entries { entry.position == at }
    }
  }

  is_in_order = every i in 1..entries.size { entries[i - 1].position < entries[i].position }
  is_truthful and is_complete and is_in_order
}
