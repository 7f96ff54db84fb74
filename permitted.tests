import random

test "what's permitted depends on the context" {
  doors = Machine.new(Frozen.of(door_table), :closed)
  expect doors.permitted(_ => false) == []
  expect doors.permitted(check => check == :override_key) == [:press_open]
  expect doors.permitted(_ => true) == [:press_open]
}

test "permitted events are in the order of their first rows, even if those fail" {
  expect door_table.permitted(:closing, _ => false) == [:shut, :press_open]
}

test "a state with no rows permits nothing" {
  expect door_table.permitted(:jammed, _ => true) == []
}

test "ignored events are permitted, once each, after those that have rows" {
  table = Frozen.of(Table.new(text_door_rows, ignored: ["ping", "timer", "press", "ping"]))
  doors = Machine.new(table, "closed")
  expect doors.permitted(_ => true) == ["press", "ping", "timer"]
  expect doors.permitted(_ => false) == ["ping", "timer"]
  expect table.permitted("open", _ => false) == ["timer", "ping", "press"]
  expect table.permitted("broken", _ => false) == ["ping", "timer", "press"]
}

test "a menu can leave out ignored events, and keep a row that leads back to its own state" {
  rows = text_door_rows + [Row { from: "open", event: "ping", to: "open" }]
  table = Frozen.of(Table.new(rows, ignored: ["timer", "ping"]))
  doors = Machine.new(table, "closed")
  expect doors.permitted_by_rows(_ => true) == ["press"]
  expect doors.permitted_by_rows(_ => false) == []
  expect table.permitted_by_rows("open", _ => false) == ["timer", "ping"]
  expect table.permitted_by_rows("broken", _ => true) == []

  expect doors.permitted(_ => true) == ["press", "timer", "ping"]
  expect doors.permitted(_ => false) == ["timer", "ping"]
  expect table.permitted("open", _ => false) == ["timer", "ping"]
  expect table.permitted("broken", _ => true) == ["timer", "ping"]
}

// Generated tables.

test "the permitted events are those that can be sent, in order" (
  rows: List<SmallRow>,
  ignored: List<Small>,
  state: Small,
  passing: List<Small>,
) {
  machine = Machine.new(Frozen.of(Table.new(rows, ignored)), state)
  var accepted = List<Small>()
  for event in rows.filter(row => row.from == state).map(row => row.event) + ignored {
    var trial = copy machine
    trial.send(event, guard => passing.has(guard)) catch _ { continue }
    accepted.push_unique(event)
  }

  expect machine.permitted(guard => passing.has(guard)) == accepted
}

test "many permitted events keep the order of their first rows" (seed: u64) {
  var rng = random.new(seed)
  rows = draw_rows(edit rng)
  state = rng.below(wide_count)
  own_rows = rows.filter(row => row.from == state)
  var expected = List<Int>()
  for row in own_rows { expected.push_unique(row.event) }
  expected.retain(event => own_rows.any(row => row.event == event and row.guard != false))

  machine = Machine.new(Frozen.of(Table.new(rows)), state)
  expect machine.permitted(guard => guard) == expected
  expect machine.table.permitted(state, guard => guard) == expected
}

test "many ignored events are permitted in the order of their list" (seed: u64) {
  var rng = random.new(seed)
  rows = draw_rows(edit rng)
  ignored = draw_values(edit rng, 30)
  state = rng.below(wide_count)
  var expected = Table.new(rows).permitted(state, guard => guard)
  for event in ignored {
    if not rows.any(row => row.from == state and row.event == event) { expected.push_unique(event) }
  }

  expect Table.new(rows, ignored).permitted(state, guard => guard) == expected
}

test "listing events judges only the state's guards, up to each event's winning row" (
  rows: List<SmallRow>,
  ignored: List<Small>,
  passing: List<Small>,
) {
  table = Frozen.of(Table.new(numbered(rows), ignored))
  for state in 0..=2 {
    machine = Machine.new(table, state)
    expected = Table.new(rows, ignored).permitted(state, guard => passing.has(guard))
    expect machine.permitted(at => judge_in_turn(at, rows, state, rows[at].event, passing))
      == expected
    expect table.permitted(state, at => judge_in_turn(at, rows, state, rows[at].event, passing))
      == expected
  }
}

test "the events with a row that passes are the permitted ones that aren't ignored, judged in turn" (
  rows: List<SmallRow>,
  ignored: List<Small>,
  state: Small,
  passing: List<Small>,
) {
  expected = Table.new(rows, ignored)
    .permitted(state, guard => passing.has(guard))
    .filter(event => scan(rows, state, event, passing) is :moved(_))

  machine = Machine.new(Frozen.of(Table.new(numbered(rows), ignored)), state)
  expect machine.permitted_by_rows(at => judge_in_turn(at, rows, state, rows[at].event, passing))
    == expected
  expect machine.table.permitted_by_rows(
    state,
    at => judge_in_turn(at, rows, state, rows[at].event, passing),
  ) == expected
}
