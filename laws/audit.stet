// What an audit, or a list of repeated guards, says about sending events.
part of proved

// An audit gives no false comfort: a pair that it doesn't report is accepted in every context.
pub fn unreported_pair_is_accepted(
  table: Table<Int, Text, Int>,
  states: [Int],
  events: [Text],
  state: Int,
  event: Text,
  passing: Set<Int>,
) -> Bool {
  require states.has(state) and events.has(event)

  claim result

  audit = table.audit(states, events)
  if audit.unhandled.has((state, event)) or audit.guarded_only.has((state, event)) { return true }
  _ = table.next(state, event, guard => passing.has(guard)) catch _ { return false }
  true
}

// With no unlisted row, no run of events strands a machine. Each step is any event, listed or not,
// and the guards that pass when it's sent.
pub fn machine_stays_listed(
  edit machine: Machine<Int, Text, Int>,
  states: [Int],
  events: [Text],
  steps: [(Text, Set<Int>)],
) {
  require states.has(machine.state), machine.table.audit(states, events).unlisted.is_empty()

  claim states.has(machine.state)

  for (event, passing) in steps {
    machine.send(event, guard => passing.has(guard)) catch _ {}
  }
}

// Deleting the rows that an audit calls hidden changes no next state, and no refusal.
pub fn hidden_rows_change_no_answer(
  table: Table<Int, Text, Int>,
  states: [Int],
  events: [Text],
  state: Int,
  event: Text,
  passing: Set<Int>,
) -> Bool {
  claim result

  trimmed = without_hidden_rows(table, states, events)
  answer(trimmed, state, event, passing) == answer(table, state, event, passing)
}

// Nor does it change which events are permitted, or their order.
pub fn hidden_rows_change_no_permitted(
  table: Table<Int, Text, Int>,
  states: [Int],
  events: [Text],
  state: Int,
  passing: Set<Int>,
) -> Bool {
  claim result

  trimmed = without_hidden_rows(table, states, events)
  proof same_events_pass(trimmed.rows, table.rows, state, events_of(table.rows, state), passing)
  proof same_events_are_ignored(
    trimmed.rows,
    table.rows,
    table.ignored,
    state,
    without_repeats(table.ignored),
  )
  prove ignored_in(trimmed.rows, trimmed.ignored, state)
    == ignored_in(table.rows, table.ignored, state)
  trimmed.permitted(state, guard => passing.has(guard))
    == table.permitted(state, guard => passing.has(guard))
}

// No event is ever taken by a row that's said to repeat a guard, so such a row is always a slip.
pub fn repeated_guard_never_wins(
  table: Table<Int, Text, Int>,
  state: Int,
  event: Text,
  passing: Set<Int>,
) -> Bool {
  claim result

  winner = table.rows.find_where(
    row => row.from == state
      and row.event == event
      and not (row.guard is some(guard) and not passing.has(guard))
  )

  table.repeated_guards().all(entry => entry.position != winner)
}

fn without_hidden_rows(
  table: Table<Int, Text, Int>,
  states: [Int],
  events: [Text],
) -> Table<Int, Text, Int> {
  claim every state: Int, event: Text {
    agree_up_to_fallback(rows_for(result.rows, state, event), rows_for(table.rows, state, event))
  }

  claim every state: Int {
    events_of(result.rows, state) == events_of(table.rows, state)
  }

  claim result.ignored == table.ignored

  hidden = table.audit(states, events).hidden
  var kept = List<Row<Int, Text, Int>>()
  for at, row in table.rows {
    invariant kept == not_hidden(table.rows[..at])

    prove hidden.any(entry => entry.position == at)
      == (find_unguarded(table.rows[..at], row.from, row.event) is not none)
    if not hidden.any(entry => entry.position == at) { kept.push(row) }
  }

  proof possible_rows_agree(table.rows)
  proof possible_rows_name_same_events(table.rows)
  Table.new(kept, table.ignored)
}
