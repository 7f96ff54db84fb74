// This file is only here for its proofs, and the package's users can't import it. A generic
// function is proved for the types and closures that it's given, so these calls supply some.
import ./statetable { Machine, Row, Table, entries_match_rows, rows_for }

// The proofs below assume that a table's index matches its rows, so that's proved for their types.
pub fn new(rows: [Row<Int, Text, Int>], state: Int) -> Machine<Int, Text, Int> {
  claim identical(result.table.rows[..], rows) and result.state == state

  Machine.new(Frozen.of(Table.new(rows)), state)
}

// Any context comes down to the set of guards that pass in it.
pub fn next(table: Table<Int, Text, Int>, state: Int, event: Text, passing: Set<Int>) -> Int {
  table.next(state, event, guard => passing.has(guard))
}

pub fn send(edit machine: Machine<Int, Text, Int>, event: Text, passing: Set<Int>) {
  machine.send(event, guard => passing.has(guard))
}

// An event is listed as permitted exactly when sending it in the same context succeeds.
pub fn permitted_agrees_with_send(
  edit machine: Machine<Int, Text, Int>,
  event: Text,
  passing: Set<Int>,
) -> Bool {
  claim result

  is_listed = machine.permitted(guard => passing.has(guard)).has(event)
  machine.send(event, guard => passing.has(guard)) catch _ { return not is_listed }
  is_listed
}

// An audit gives no false comfort: a pair that it doesn't report is accepted in every context.
pub fn unreported_pair_is_accepted(
  table: Table<Int, Text, Int>,
  states: [Int],
  events: [Text],
  state: Int,
  event: Text,
  passing: Set<Int>,
) -> Bool {
  require states.has(state) and events.has(event)

  claim result

  audit = table.audit(states, events)
  if audit.unhandled.has((state, event)) or audit.guarded_only.has((state, event)) { return true }
  _ = table.next(state, event, guard => passing.has(guard)) catch _ { return false }
  true
}

// With no unlisted row, no run of events strands a machine. Each step is any event, listed or not,
// and the guards that pass when it's sent.
pub fn machine_stays_listed(
  edit machine: Machine<Int, Text, Int>,
  states: [Int],
  events: [Text],
  steps: [(Text, Set<Int>)],
) {
  require states.has(machine.state), machine.table.audit(states, events).unlisted.is_empty()

  claim states.has(machine.state)

  for (event, passing) in steps {
    invariant states.has(machine.state) and identical(machine.table, (old machine).table)

    machine.send(event, guard => passing.has(guard)) catch _ {}
  }
}

// A claim can't name a closure's calls, but it can name this function's.
fn judge(guard: Int, passing: Set<Int>) -> Bool { passing.has(guard) }

// The guard is on one of these rows, and no row before that one passes.
spec fn is_in_turn(guard: Int, rows: [Row<Int, Text, Int>], passing: Set<Int>) -> Bool {
  at = rows.find_where(row => row.guard == guard) else return false
  every earlier in 0..at { rows[earlier].is_blocked(g => passing.has(g)) }
}

// How many of these rows have a guard, up to and including the first row that passes.
spec fn turn_count(rows: [Row<Int, Text, Int>], passing: Set<Int>) -> Int {
  winner = rows.find_where(row => not row.is_blocked(g => passing.has(g))) else return rows.size
  if rows[winner].guard is none { winner } else { winner + 1 }
}

// Taking an event judges no guard of another state or event, and none after the winning row.
pub fn send_judges_in_turn(edit machine: Machine<Int, Text, Int>, event: Text, passing: Set<Int>) {
  spec rows = rows_for((old machine).table.rows, (old machine).state, event)

  claim before judge(guard, _) { is_in_turn(guard, rows, passing) }
  claim judge.calls.size == turn_count(rows, passing)

  machine.send(event, guard => judge(guard, passing))
}

pub fn next_judges_in_turn(
  table: Table<Int, Text, Int>,
  state: Int,
  event: Text,
  passing: Set<Int>,
) -> Int {
  spec rows = rows_for(table.rows, state, event)

  claim before judge(guard, _) { is_in_turn(guard, rows, passing) }
  claim judge.calls.size == turn_count(rows, passing)

  table.next(state, event, guard => judge(guard, passing))
}

// Listing events judges only guards that sending some event would.
pub fn permitted_judges_in_turn(machine: Machine<Int, Text, Int>, passing: Set<Int>) -> List<Text> {
  claim before judge(guard, _) {
    any event: Text {
      is_in_turn(guard, rows_for(machine.table.rows, machine.state, event), passing)
    }
  }

  proof entries_match_rows(machine.table, machine.state)
  machine.permitted(guard => judge(guard, passing))
}

pub fn table_permitted_judges_in_turn(
  table: Table<Int, Text, Int>,
  state: Int,
  passing: Set<Int>,
) -> List<Text> {
  claim before judge(guard, _) {
    any event: Text {
      is_in_turn(guard, rows_for(table.rows, state, event), passing)
    }
  }

  proof entries_match_rows(table, state)
  table.permitted(state, guard => judge(guard, passing))
}
