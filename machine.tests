test "a machine follows its table" {
  var doors = Machine.new(Frozen.of(door_table), :closed)
  doors.send(:press_open, check => check == :at_floor)
  expect doors.state == :open
  doors.send(:timer, _ => true)
  doors.send(:shut, _ => true)
  expect doors.state == :closed
}

test "a refused event changes nothing, and can be sent again" {
  var doors = Machine.new(Frozen.of(door_table), :open)
  expect doors.send(:shut, _ => true) fails Refusal { reason: :no_row, .. }
  expect doors.send(:timer, _ => false) fails Refusal {
    reason: :guards_failed([:doorway_clear]),
    ..,
  }

  expect doors.state == :open
  doors.send(:timer, _ => true)
  expect doors.state == :closing
}

test "machines that share a table move apart" {
  table = Frozen.of(door_table)
  var front = Machine.new(table, :closed)
  rear = Machine.new(table, :closed)
  front.send(:press_open, _ => true)
  expect front.state == :open and rear.state == :closed
}

test "a run of events agrees with reading every row" (
  rows: List<SmallRow>,
  ignored: List<Small>,
  attempts: List<Attempt>,
) {
  var machine = Machine.new(Frozen.of(Table.new(rows, ignored)), 0), state: Small = 0
  for attempt in attempts {
    match scan(rows, state, attempt.event, attempt.passing, ignored) {
      :moved(to) => {
        machine.send(attempt.event, guard => attempt.passing.has(guard))
        state = to
      }
      :refused(reason) => {
        expect machine.send(attempt.event, guard => attempt.passing.has(guard)) fails Refusal(
          refusal
        ) and refusal == Refusal { state, event: attempt.event, reason }
      }
    }

    expect machine.state == state
  }
}
