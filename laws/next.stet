// What sending an event does, and which guards it judges.
part of proved

// These two are here so that the claims of `next` and `send` are proved for any context.
pub fn next(table: Table<Int, Text, Int>, state: Int, event: Text, passing: Set<Int>) -> Int {
  table.next(state, event, guard => passing.has(guard))
}

pub fn send(edit machine: Machine<Int, Text, Int>, event: Text, passing: Set<Int>) {
  machine.send(event, guard => passing.has(guard))
}

// Where a state has a row for an event, the table answers as it would with no list to ignore.
pub fn list_never_overrules_a_row(
  table: Table<Int, Text, Int>,
  state: Int,
  event: Text,
  passing: Set<Int>,
) -> Bool {
  require table.rows.any(row => row.from == state and row.event == event)

  claim result

  answer(table, state, event, passing) == answer(Table.new(table.rows), state, event, passing)
}

// An event that's ignored succeeds and leaves the machine in its state, and no guard is judged.
pub fn ignored_event_does_nothing(
  edit machine: Machine<Int, Text, Int>,
  event: Text,
  passing: Set<Int>,
) {
  require machine.table.ignored.has(event)
  require not machine.table.rows.any(row => row.from == machine.state and row.event == event)

  claim succeeds and machine.state == (old machine).state
  claim judge never called

  machine.send(event, guard => judge(guard, passing))
}

// Taking an event judges no guard of another state or event, and none after the winning row.
pub fn send_judges_in_turn(edit machine: Machine<Int, Text, Int>, event: Text, passing: Set<Int>) {
  spec rows = rows_for((old machine).table.rows, (old machine).state, event)

  claim before judge(guard, _) { is_in_turn(guard, rows, passing) }
  claim judge.calls.size == turn_count(rows, passing)

  machine.send(event, guard => judge(guard, passing))
}

pub fn next_judges_in_turn(
  table: Table<Int, Text, Int>,
  state: Int,
  event: Text,
  passing: Set<Int>,
) -> Int {
  spec rows = rows_for(table.rows, state, event)

  claim before judge(guard, _) { is_in_turn(guard, rows, passing) }
  claim judge.calls.size == turn_count(rows, passing)

  table.next(state, event, guard => judge(guard, passing))
}

// How many of these rows have a guard, up to and including the first row that passes.
spec fn turn_count(rows: [Row<Int, Text, Int>], passing: Set<Int>) -> Int {
  winner = rows.find_where(row => not row.is_blocked(g => passing.has(g))) else return rows.size
  if rows[winner].guard is none { winner } else { winner + 1 }
}
