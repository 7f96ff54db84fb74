// How the lists of permitted events agree with sending them, and which guards they judge.
part of proved

// An event is listed as permitted exactly when sending it in the same context succeeds.
pub fn permitted_agrees_with_send(
  edit machine: Machine<Int, Text, Int>,
  event: Text,
  passing: Set<Int>,
) -> Bool {
  claim result

  is_listed = machine.permitted(guard => passing.has(guard)).has(event)
  machine.send(event, guard => passing.has(guard)) catch _ { return not is_listed }
  is_listed
}

// The events that have a row that passes are exactly the permitted events that wouldn't be ignored,
// and are in the same order.
pub fn permitted_by_rows_drops_only_ignored(
  machine: Machine<Int, Text, Int>,
  passing: Set<Int>,
) -> List<Text> {
  spec table = machine.table
  spec permitted = machine.permitted(guard => passing.has(guard))

  claim result.is_prefix_of(permitted)
  claim every event: Text {
    result.has(event)
      == (permitted.has(event) and not is_ignored(table.rows, table.ignored, machine.state, event))
  }

  machine.permitted_by_rows(guard => passing.has(guard))
}

// Listing events judges only guards that sending some event would.
pub fn permitted_judges_in_turn(machine: Machine<Int, Text, Int>, passing: Set<Int>) -> List<Text> {
  claim before judge(guard, _) {
    is_judged_by_some_event(guard, machine.table.rows, machine.state, passing)
  }

  proof entries_match_rows(machine.table, machine.state)
  machine.permitted(guard => judge(guard, passing))
}

pub fn table_permitted_judges_in_turn(
  table: Table<Int, Text, Int>,
  state: Int,
  passing: Set<Int>,
) -> List<Text> {
  claim before judge(guard, _) { is_judged_by_some_event(guard, table.rows, state, passing) }

  table.permitted(state, guard => judge(guard, passing))
}

// So does listing just those that have a row that passes.
pub fn permitted_by_rows_judges_in_turn(
  machine: Machine<Int, Text, Int>,
  passing: Set<Int>,
) -> List<Text> {
  claim before judge(guard, _) {
    is_judged_by_some_event(guard, machine.table.rows, machine.state, passing)
  }

  proof entries_match_rows(machine.table, machine.state)
  machine.permitted_by_rows(guard => judge(guard, passing))
}

pub fn table_permitted_by_rows_judges_in_turn(
  table: Table<Int, Text, Int>,
  state: Int,
  passing: Set<Int>,
) -> List<Text> {
  claim before judge(guard, _) { is_judged_by_some_event(guard, table.rows, state, passing) }

  proof entries_match_rows(table, state)
  table.permitted_by_rows(state, guard => judge(guard, passing))
}

// Sending some event in this state would judge the guard.
spec fn is_judged_by_some_event(
  guard: Int,
  rows: [Row<Int, Text, Int>],
  state: Int,
  passing: Set<Int>,
) -> Bool {
  any event: Text { is_in_turn(guard, rows_for(rows, state, event), passing) }
}
