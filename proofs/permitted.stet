// Why no permitted event is listed twice.
part of statetable

// An event that has a row isn't ignored, so the two parts of a list of permitted events share none.
proof fn ignored_adds_no_repeats<State: Key + Copy, Event: Key + Copy, Guard: Copy>(
  by_rows: [Event],
  rows: [Row<State, Event, Guard>],
  ignored: [Event],
  state: State,
) {
  require has_no_repeats(by_rows)
  require every event in by_rows { rows_for(rows, state, event).size > 0 }

  claim has_no_repeats(by_rows + ignored_in(rows, ignored, state))
  claim every event: Event {
    ignored_in(rows, ignored, state).has(event) == is_ignored(rows, ignored, state, event)
  }
}
