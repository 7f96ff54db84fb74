// Why a table's index matches its rows.
part of statetable

internal proof fn row_adds_its_event<State: Key + Copy, Event: Key + Copy, Guard: Copy>(
  rows: [Row<State, Event, Guard>],
) {
  require rows.size > 0

  spec last = rows[rows.size - 1]

  claim every state: State {
    earlier = events_of(rows[..rows.size - 1], state)
    events_of(rows, state)
      == if last.from == state and not earlier.has(last.event) {
        earlier + [last.event]
      } else {
        earlier
      }
  }
}

// Table's claim is about lookups. This says the same of the entries that a loop visits.
internal proof fn entries_match_rows<State: Key + Copy + Owned, Event: Key + Copy + Owned, Guard: Copy + Owned>(
  table: Table<State, Event, Guard>,
  state: State,
) {
  claim if table.index.get(state) is some(by_event) {
    every event, rows in by_event { identical(rows[..], rows_for(table.rows, state, event)) }
  }
}
