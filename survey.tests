import random

const faulty_doors =
  Table.new(text_door_rows + [Row { from: "closed", event: "fault", to: "broken" }])

const door_states: List<Text> = ["closed", "open", "broken", "open"]

// The plain version, which reads every row again and again until it has found all that it can.
fn scan_survey(
  all_rows: [Row<Int, Int, Bool>],
  states: [Int],
  starts: [Int],
  finals: [Int],
) -> Survey<Int> {
  var rows = copy all_rows
  for row in reverse scan_hidden(all_rows) { _ = rows.remove(row.position) }

  var reached = copy starts, can_finish = copy finals, safe = copy finals
  for _ in 0..maze_size {
    for row in rows {
      if reached.has(row.from) { reached.push_unique(row.to) }
      if can_finish.has(row.to) { can_finish.push_unique(row.from) }
      rivals = rows.filter(other => other.from == row.from and other.event == row.event)
      if row.guard is none and rivals.all(rival => safe.has(rival.to)) {
        safe.push_unique(row.from)
      }
    }
  }

  var survey = Survey<Int> { unreachable: [], stuck: [], depends_on_guards: [] }
  for state in states + starts + rows.map(row => row.to) {
    if not reached.has(state) {
      if states.has(state) { survey.unreachable.push_unique(state) }
    } else if not can_finish.has(state) {
      survey.stuck.push_unique(state)
    } else if not safe.has(state) {
      survey.depends_on_guards.push_unique(state)
    }
  }

  survey
}

test "rows that leave a final state count like any others" {
  expect faulty_doors.survey(door_states, ["closed"], ["closed"])
    == Survey<Text> { unreachable: [], stuck: ["broken"], depends_on_guards: [] }
}

test "with no final states all that's reached is stuck, and with no starts nothing is reached" {
  expect faulty_doors.survey(door_states, ["closed"], [])
    == Survey<Text> { unreachable: [], stuck: ["closed", "open", "broken"], depends_on_guards: [] }
  expect faulty_doors.survey(door_states, [], ["closed"])
    == Survey<Text> { unreachable: ["closed", "open", "broken"], stuck: [], depends_on_guards: [] }
}

test "a starting state that isn't listed comes after the listed states" {
  expect faulty_doors.survey(door_states, ["lost", "closed"], ["closed"])
    == Survey<Text> { unreachable: [], stuck: ["broken", "lost"], depends_on_guards: [] }
}

test "other unlisted states are in the order of possible rows, even those that aren't reached" {
  table = Table<Text, Text, Text>.new([
    Row { from: "nowhere", event: "go", to: "d" },
    Row { from: "nowhere", event: "go", to: "b" },  // This one is hidden.
    Row { from: "b", event: "go", to: "c" },
    Row { from: "c", event: "go", to: "d" },
    Row { from: "a", event: "go", to: "b" },
  ])

  expect table.survey([], ["a"], [])
    == Survey<Text> { unreachable: [], stuck: ["a", "d", "c", "b"], depends_on_guards: [] }
}

test "a state is safe only if all of an event's possible rows lead to states already found safe" {
  expect circling_table.survey(["a", "b"], ["a"], ["b"])
    == Survey<Text> { unreachable: [], stuck: [], depends_on_guards: ["a"] }

  detour_table = Table<Text, Text, Text>.new([
    Row { from: "a", event: "go", guard: "g", to: "c" },
    Row { from: "a", event: "go", to: "b" },
    Row { from: "c", event: "go", to: "b" },
  ])

  expect detour_table.survey(["a", "b", "c"], ["a"], ["b"])
    == Survey<Text> { unreachable: [], stuck: [], depends_on_guards: [] }
}

test "a survey doesn't compare guards, so a row that repeats one is possible" {
  table = Table<Text, Text, Text>.new([
    Row { from: "a", event: "go", guard: "g", to: "b" },
    Row { from: "a", event: "go", guard: "g", to: "c" },
    Row { from: "a", event: "go", to: "b" },
  ])

  expect table.survey(["a", "b", "c"], ["a"], ["b"])
    == Survey<Text> { unreachable: [], stuck: ["c"], depends_on_guards: ["a"] }
}

test "an unpaid order has no route to shipped, but a survey says that it might still ship" {
  table = Table.new(payment_rows)
  expect table.route("placed", ["shipped"], _ => false) is none
  expect table.survey([], starts: ["placed"], finals: ["shipped"]).stuck == ["canceled"]
  expect table.survey([], starts: ["canceled"], finals: ["shipped"]).stuck == ["canceled"]
}

test "a survey prints on one line, even if its table's guards can't be compared or printed" {
  table = Table<Text, Text, fn(Int) -> Bool>.new([
    Row { from: "placed", event: "pay", guard: some(is_large(_)), to: "in\nreview" },
    Row { from: "placed", event: "pay", to: "paid" },
  ])

  survey = table.survey(["placed", "paid", "refunded"], ["placed"], ["paid"])
  expect survey != table.survey([], [], [])
  expect "{survey}"
    == `unreachable: ["refunded"], stuck: ["in\nreview"], depends on guards: ["placed"]`
}

test "a survey agrees with reading every row" (seed: u64) {
  var rng = random.new(seed)
  for _ in 0..10 {
    rows = draw_maze(edit rng)
    states = draw_states(edit rng, 10)
    starts = draw_states(edit rng, 3)
    finals = draw_states(edit rng, 3)
    expect Table.new(rows).survey(states, starts, finals)
      == scan_survey(rows, states, starts, finals)
  }
}

test "what a survey says holds for a machine in any run, and in every context" (
  rows: List<SmallRow>,
  start: Small,
  finals: List<Small>,
  attempts: List<Attempt>,
) {
  var machine = Machine.new(Frozen.of(Table.new(rows)), start), was_stuck = false
  survey = machine.table.survey([0, 1, 2], [start], finals)
  for attempt in attempts {
    was_stuck = was_stuck or survey.stuck.has(machine.state)
    if not was_stuck and not survey.depends_on_guards.has(machine.state) {
      expect machine.route(finals, guard => attempt.passing.has(guard)) is not none
    }

    machine.send(attempt.event, guard => attempt.passing.has(guard)) catch _ {}
    expect not survey.unreachable.has(machine.state)
    expect not (was_stuck and finals.has(machine.state))
  }
}
