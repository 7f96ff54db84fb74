// Why the guards that a route judges are those of nearer states.
part of proved

// A search judges the rows that it looks up for a state and an event, and those are the state's
// own.
proof fn nearer_rows_are_in_table(
  rows: [Row<Int, Text, Int>],
  start: Int,
  targets: [Int],
  passing: Set<Int>,
) {
  claim every state: Int, event: Text {
    if is_nearer(state, rows, start, targets, g => passing.has(g)) {
      every row in rows_for(rows, state, event) {
        if row.guard is some(guard) { is_of_nearer_state(guard, rows, start, targets, passing) }
      }
    }
  }
}
