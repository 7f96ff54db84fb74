import random

type Amount = over(Int)

// The plain version, which searches the earlier rows for each row.
fn scan_repeats(rows: [Row<Int, Int, Bool>]) -> List<RepeatedGuard<Int, Int>> {
  var repeated = List<RepeatedGuard<Int, Int>>()
  for position, row in rows {
    if row.guard is none { continue }
    repeats =
      rows[..position].find_where(earlier => Row { ..earlier, to: row.to } == row) else continue
    repeated.push(RepeatedGuard { position, from: row.from, event: row.event, to: row.to, repeats })
  }

  repeated
}

test "a copied row is reported for repeating its guard, which an audit and a survey don't see" {
  table = Table<Text, Text, Text>.new([
    Row { from: "placed", event: "pay", guard: "large", to: "in_review" },
    Row { from: "placed", event: "pay", guard: "large", to: "held" },
    Row { from: "placed", event: "pay", to: "paid" },
    Row { from: "in_review", event: "approve", to: "paid" },
    Row { from: "held", event: "approve", to: "paid" },
  ])

  repeated = table.repeated_guards()
  expect repeated
    == [RepeatedGuard { position: 1, from: "placed", event: "pay", to: "held", repeats: 0 }]
  expect "{repeated[0]}" == `row 1 ("placed", "pay", "held"): repeats the guard of row 0`

  states: List<Text> = ["placed", "in_review", "held", "paid"]
  expect table.audit(states, ["pay", "approve"]).hidden == []
  expect table.survey(states, ["placed"], ["paid"])
    == Survey<Text> { unreachable: [], stuck: [], depends_on_guards: [] }
}

test "a row repeats the first with its state, event and guard, even if it's hidden" {
  table = Table<Text, Text, Text>.new([
    Row { from: "a", event: "go", guard: "h", to: "b" },
    Row { from: "a", event: "go", guard: "g", to: "b" },
    Row { from: "a", event: "stop", guard: "g", to: "a" },
    Row { from: "b", event: "go", guard: "g", to: "a" },
    Row { from: "a", event: "go", guard: "g", to: "b" },
    Row { from: "a", event: "go", to: "a" },
    Row { from: "a", event: "go", to: "b" },
    Row { from: "a", event: "go", guard: "g", to: "a" },
    Row { from: "a", event: "go", guard: "h", to: "a" },
  ])

  expect table.repeated_guards().map(row => (row.position, row.repeats)) == [(4, 1), (7, 1), (8, 0)]
}

test "a table of variants can be asked for repeated guards too" {
  expect door_table.repeated_guards() == []
  expect "{Table.new(door_table.rows + door_table.rows[3..]).repeated_guards()}"
    == "[row 6 (closed, press_open, jammed): repeats the guard of row 3]"
}

test "a guard that holds a number is only repeated by one with the same number" {
  table = Table<Text, Text, Amount>.new([
    Row { from: "placed", event: "pay", guard: :over(1000), to: "held" },
    Row { from: "placed", event: "pay", guard: :over(100), to: "in_review" },
    Row { from: "placed", event: "pay", guard: :over(1000), to: "paid" },
    Row { from: "placed", event: "pay", guard: :over(5000), to: "canceled" },
  ])

  expect table.repeated_guards()
    == [RepeatedGuard { position: 2, from: "placed", event: "pay", to: "paid", repeats: 0 }]
}

test "the repeated guards are those that a search of the earlier rows finds" (seed: u64) {
  var rng = random.new(seed)
  rows = draw_maze(edit rng) + draw_maze(edit rng)
  expect Table.new(rows).repeated_guards() == scan_repeats(rows)
}
