// Which row wins.

test "a row with no guard is always taken" {
  expect door_table.next(:closing, :press_open, _ => false) == :open
}

test "the first row that passes wins" {
  expect door_table.next(:closed, :press_open, _ => true) == :open
  expect door_table.next(:closed, :press_open, check => check == :override_key) == :jammed
}

test "a last row with no guard is a fallback" {
  expect door_table.next(:closing, :shut, _ => true) == :closed
  expect door_table.next(:closing, :shut, _ => false) == :open
}

test "a row with no guard hides the rows after it" {
  table = Table<Int, Text, Text>.new([
    Row { from: 0, event: "go", to: 1 },
    Row { from: 0, event: "go", guard: "ready", to: 2 },
  ])

  expect table.next(0, "go", _ => true) == 1
}

test "no guard is judged after the winning row, or for another event" {
  to = door_table.next(:closed, :press_open, check => check == :at_floor or panic("judged {check}"))
  expect to == :open
}

// Refusals.

test "a refusal says that no row applies" {
  expect door_table.next(:open, :shut, _ => true) fails Refusal {
    state: :open,
    event: :shut,
    reason: :no_row,
  }

  expect door_table.next(:jammed, :timer, _ => true) fails Refusal { reason: :no_row, .. }
  expect Table<Int, Int, Int>.new([]).next(0, 0, _ => true) fails Refusal { reason: :no_row, .. }
}

test "a refusal names every guard that failed, in the table's order" {
  expect door_table.next(:closed, :press_open, _ => false) fails Refusal {
    state: :closed,
    event: :press_open,
    reason: :guards_failed([:at_floor, :override_key]),
  }
}

test "a refusal reads as a sentence" {
  var refusal = Refusal<Door, Signal, Check> { state: :closed, event: :timer, reason: :no_row }
  expect "{refusal}" == "timer was refused in state closed: no row applies"
  refusal.reason = :guards_failed([:at_floor, :override_key])
  expect "{refusal}"
    == "timer was refused in state closed: these guards failed: [at_floor, override_key]"
}

test "a refusal quotes its guards but not its state or event, and names a guard for each row" {
  table = Table<Text, Text, Text>.new([
    Row { from: "in review", event: "approve", guard: "signed", to: "paid" },
    Row { from: "in review", event: "approve", guard: "small", to: "paid" },
    Row { from: "in review", event: "approve", guard: "signed", to: "held" },
  ])

  expect table.next("in review", "approve", _ => false) fails Refusal(refusal)
    and "{refusal}"
      == `approve was refused in state in review: these guards failed: ["signed", "small", "signed"]`
  expect table.next("in review", "ship", _ => false) fails Refusal(refusal)
    and "{refusal}" == "ship was refused in state in review: no row applies"
}

// Ignored events.

test "an ignored event succeeds and goes nowhere, unless the state has a row for it" {
  var doors = Machine.new(Frozen.of(timer_table), "closed")
  states = ["timer", "press", "timer", "timer"].map(event => {
    doors.send(event, _ => true)
    doors.state
  })

  expect states == ["closed", "open", "closed", "closed"]
}

test "an event that isn't in the list is still refused" {
  var doors = Machine.new(Frozen.of(timer_table), "open")
  expect doors.send("press", _ => true) fails Refusal { reason: :no_row, .. }
  expect doors.state == "open"
}

test "a table gives its list back, and an event in it is still refused if its guards fail" {
  table = Frozen.of(Table.new(text_door_rows, ignored: ["press", "timer", "press"]))
  expect table.ignored == ["press", "timer", "press"]

  var closed = Machine.new(table, "closed"), open = Machine.new(table, "open")
  expect closed.send("press", _ => false) fails Refusal { reason: :guards_failed(["at_floor"]), .. }
  open.send("press", guard => panic("judged {guard}"))
  expect closed.state == "closed" and open.state == "open"
}

test "an event that no row names is ignored in every state, even one with no rows" {
  table = Table.new(text_door_rows, ignored: ["ping"])
  state = each("closed", "open", "broken")
  expect table.next(state, "ping", guard => panic("judged {guard}")) == state
  expect table.next("closed", "timer", _ => true) fails Refusal { reason: :no_row, .. }
}

test "with an empty list, or with no list, nothing is ignored" {
  for table in [Table.new(text_door_rows, ignored: []), Table.new(text_door_rows)] {
    expect table.ignored == []
    expect table.next("closed", "timer", _ => true) fails Refusal { reason: :no_row, .. }
  }
}

// Generated tables.

test "the index agrees with reading every row" (
  rows: List<SmallRow>,
  ignored: List<Small>,
  passing: List<Small>,
) {
  table = Table.new(rows, ignored)
  expect table.ignored == ignored
  for state in 0..=2 {
    for event in 0..=2 {
      outcome: Outcome<Small, Small> = :moved(
        table.next(state, event, guard => passing.has(guard))
      ) catch refusal {
        :refused(refusal.reason)
      }

      expect outcome == scan(rows, state, event, passing, ignored)
    }
  }
}

test "taking an event judges only its own guards, up to the winning row" (
  rows: List<SmallRow>,
  ignored: List<Small>,
  passing: List<Small>,
) {
  table = Frozen.of(Table.new(numbered(rows), ignored))
  for state in 0..=2 {
    for event in 0..=2 {
      var machine = Machine.new(table, state)
      machine.send(event, at => judge_in_turn(at, rows, state, event, passing)) catch _ {}
      next = table.next(
        state,
        event,
        at => judge_in_turn(at, rows, state, event, passing),
      ) catch _ {
        state
      }

      expected = if scan(rows, state, event, passing) is :moved(to) { to } else { state }
      expect machine.state == expected and next == expected
    }
  }
}
