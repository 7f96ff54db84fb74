import random

test "of equally short routes, the one whose event is permitted first wins" {
  table = Table<Text, Text, Text>.new([
    Row { from: "a", event: "x", guard: "g", to: "d" },
    Row { from: "a", event: "y", to: "b" },
    Row { from: "a", event: "x", to: "c" },
    Row { from: "b", event: "z", to: "e" },
    Row { from: "c", event: "z", to: "e" },
  ])

  expect as_tuples(table.route("a", ["e"], _ => false)) == some([("x", "c"), ("z", "e")])
  expect as_tuples(table.route("a", ["b", "c"], _ => false)) == some([("x", "c")])
  expect as_tuples(table.route("a", ["e"], _ => true)) == some([("y", "b"), ("z", "e")])
  expect table.route("a", ["c"], _ => true) is none
}

test "a route can't use a fallback while the guard before it passes" {
  expect circling_table.route("a", ["b"], _ => true) is none
  expect as_tuples(circling_table.route("a", ["b"], _ => false)) == some([("go", "b")])
}

test "a target has a route with no steps, even if it has no rows" {
  expect as_tuples(door_table.route(:jammed, [:open, :jammed], _ => true)) == some([])
  expect door_table.route(:jammed, [:open], _ => true) is none
}

test "a route can be compared and printed even if its table's guards can't" {
  table = Table<Text, Text, fn(Int) -> Bool>.new([
    Row { from: "placed", event: "pay", guard: some(is_large(_)), to: "in_review" },
    Row { from: "placed", event: "pay", to: "paid" },
    Row { from: "in_review", event: "approve", to: "paid" },
  ])

  route = table.route("placed", ["paid"], guard => guard(250_000)) else panic("no route")
  expect "{route}" == "[pay → in_review, approve → paid]"
  expect route != table.route("placed", ["paid"], guard => guard(1))
}

test "a route is the first run that reaches a target, and a machine can follow it" (seed: u64) {
  var rng = random.new(seed)
  table = Frozen.of(Table.new(draw_maze(edit rng)))
  targets = draw_states(edit rng, 3)
  for start in 0..maze_size {
    var machine = Machine.new(table, start)
    route = machine.route(targets, guard => guard)
    expect route == try_every_run(table, start, targets) and machine.state == start
    expect table.route(start, targets, guard => guard) == route

    for step in route else [] {
      machine.send(step.event, guard => guard)
      expect machine.state == step.to
    }
  }
}

// Which guards a route judges.

test "a route to cancel an order doesn't ask about its payment, whichever row comes first" {
  var rows = copy payment_rows
  if each(false, true) { rows.swap(0, 1) }
  machine = Machine.new(Frozen.of(Table.new(rows)), "placed")
  route = machine.route(["canceled"], guard => panic("judged {guard}"))
  expect as_tuples(route) == some([("cancel", "canceled")])
  expect machine.table.route("placed", ["canceled"], guard => panic("judged {guard}")) == route
}

test "a route of two steps judges no guard that's two steps away" {
  table = Table<Text, Text, Text>.new([
    Row { from: "a", event: "x", to: "b" },
    Row { from: "a", event: "y", to: "c" },
    Row { from: "b", event: "z", guard: "g", to: "d" },
    Row { from: "c", event: "z", to: "e" },
    Row { from: "d", event: "z", guard: "h", to: "f" },
    Row { from: "e", event: "z", guard: "h", to: "f" },
  ])

  expect as_tuples(table.route("a", ["e"], guard => guard == "g" or panic("judged {guard}")))
    == some([("y", "c"), ("z", "e")])
  expect as_tuples(table.route("a", ["e", "d"], guard => guard == "g" or panic("judged {guard}")))
    == some([("x", "b"), ("z", "d")])
}

test "finding a route judges only guards that sending would, in states that can be reached" (
  rows: List<SmallRow>,
  start: Small,
  targets: List<Small>,
  passing: List<Small>,
) {
  var reached: List<Small> = [start]
  for _ in 0..2 {
    for row in rows {
      if reached.has(row.from) and scan(rows, row.from, row.event, passing) is :moved(to) {
        reached.push_unique(to)
      }
    }
  }

  route = Table.new(numbered(rows)).route(start, targets, at => {
    row = rows[at]
    if not reached.has(row.from) { panic("judged row {at}, whose state can't be reached") }
    judge_in_turn(at, rows, row.from, row.event, passing)
  })

  expect route == Table.new(rows).route(start, targets, guard => passing.has(guard))
  expect (route is not none) == targets.any(target => reached.has(target))
}

test "finding a route judges no guard in a state that's as far away as its end" (seed: u64) {
  var rng = random.new(seed)
  rows = draw_maze(edit rng)
  table = Table.new(rows)

  // Each guard has its row's state in it, so that the judge can tell where it's being asked.
  located = Table.new(rows.map(row => Row<Int, Int, (Int, Bool)> {
    from: row.from,
    event: row.event,
    guard: row.guard.map(guard => (row.from, guard)),
    to: row.to,
  }))

  targets = draw_states(edit rng, 3)
  for start in 0..maze_size {
    expected = try_every_run(table, start, targets) else continue
    route = located.route(start, targets, ((state, guard)) => {
      run = try_every_run(table, start, [state]) else panic("judged {state}, which isn't reached")
      if run.size >= expected.size { panic("judged {state}, which is {run.size} steps away") }
      guard
    })

    expect route == expected
  }
}
