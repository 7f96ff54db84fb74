// Why deleting the hidden rows changes no answer.
part of proved

// The lists are the same, or the first is a start of the second that has a row with no guard.
spec fn agree_up_to_fallback(kept: [Row<Int, Text, Int>], all: [Row<Int, Text, Int>]) -> Bool {
  kept.is_prefix_of(all) and (kept.size == all.size or any row in kept { row.guard is none })
}

proof fn possible_rows_agree(rows: [Row<Int, Text, Int>]) {
  claim every state: Int, event: Text {
    agree_up_to_fallback(rows_for(not_hidden(rows), state, event), rows_for(rows, state, event))
  } by {
    possible_rows_come_first(rows, state, event)
  }
}

// A hidden row is never the first to name its event.
proof fn possible_rows_name_same_events(rows: [Row<Int, Text, Int>]) {
  claim every state: Int { events_of(not_hidden(rows), state) == events_of(rows, state) }

  last = rows.last() else return
  earlier = rows[..rows.size - 1]
  possible_rows_name_same_events(earlier)
  row_adds_its_event(rows)
  row_adds_its_event(not_hidden(earlier) + [last])
}

// Rows that agree up to each fallback let the same events through.
proof fn same_events_pass(
  kept: [Row<Int, Text, Int>],
  all: [Row<Int, Text, Int>],
  state: Int,
  events: [Text],
  passing: Set<Int>,
) {
  require every event: Text {
    agree_up_to_fallback(rows_for(kept, state, event), rows_for(all, state, event))
  }

  claim events.filter(event => can_take(kept, state, event, guard => passing.has(guard)))
    == events.filter(event => can_take(all, state, event, guard => passing.has(guard)))

  last = events.last() else return
  same_events_pass(kept, all, state, events[..events.size - 1], passing)
  prove can_take(kept, state, last, guard => passing.has(guard))
    == rows_for(kept, state, last).any(row => not row.is_blocked(guard => passing.has(guard)))
  prove can_take(all, state, last, guard => passing.has(guard))
    == rows_for(all, state, last).any(row => not row.is_blocked(guard => passing.has(guard)))
}

// And they leave the same events with no row.
proof fn same_events_are_ignored(
  kept: [Row<Int, Text, Int>],
  all: [Row<Int, Text, Int>],
  ignored: [Text],
  state: Int,
  events: [Text],
) {
  require every event: Text {
    agree_up_to_fallback(rows_for(kept, state, event), rows_for(all, state, event))
  }

  claim events.filter(event => is_ignored(kept, ignored, state, event))
    == events.filter(event => is_ignored(all, ignored, state, event))

  last = events.last() else return
  same_events_are_ignored(kept, all, ignored, state, events[..events.size - 1])
  prove is_ignored(kept, ignored, state, last) == is_ignored(all, ignored, state, last)
}
