import random

// Row 3 hides the two rows after it. Row 1 repeats a guard, but isn't hidden.
const hiding_table = Table<Text, Text, Text>.new([
  Row { from: "a", event: "go", guard: "g", to: "b" },
  Row { from: "a", event: "go", guard: "g", to: "a" },
  Row { from: "b", event: "go", to: "a" },
  Row { from: "a", event: "go", to: "b" },
  Row { from: "a", event: "go", to: "b" },
  Row { from: "a", event: "go", guard: "h", to: "a" },
])

// The plain version, which searches the lists for each name.
fn scan_unlisted<Name: Equal + Copy, Guard>(
  rows: [Row<Name, Name, Guard>],
  states: [Name],
  events: [Name],
) -> List<UnlistedRow<Name, Name>> {
  entries = List.filled_by(rows.size, position => UnlistedRow {
    position,
    from: rows[position].from,
    event: rows[position].event,
    to: rows[position].to,
    is_from_unlisted: states.all(state => state != rows[position].from),
    is_event_unlisted: events.all(event => event != rows[position].event),
    is_to_unlisted: states.all(state => state != rows[position].to),
  })

  entries.filter(entry => entry.is_from_unlisted or entry.is_event_unlisted or entry.is_to_unlisted)
}

// The plain version, which sends each pair's event while every guard fails.
fn scan_audit<Name: Equal + Copy, Guard: Equal + Copy>(
  rows: [Row<Name, Name, Guard>],
  ignored: [Name],
  states: [Name],
  events: [Name],
) -> Audit<Name, Name> {
  var audit = Audit<Name, Name> { unhandled: [], guarded_only: [] }
  audit.unlisted = scan_unlisted(rows, states, events)
  audit.hidden = scan_hidden(rows)
  for event in ignored {
    if not events.has(event) { audit.unlisted_ignored.push_unique(event) }
  }

  for state in states {
    for event in events {
      match scan(rows, state, event, []) {
        :moved(_) => {}
        :refused(:no_row) => audit.unhandled.push_unique((state, event))
        :refused(:guards_failed(_)) => audit.guarded_only.push_unique((state, event))
      }
    }
  }

  audit
}

// What an audit reports.

test "an audit tells pairs with no row from pairs with only guarded rows" {
  audit = door_table.audit(Door.all, Signal.all)
  expect audit.unhandled == [
    (:closed, :timer),
    (:closed, :shut),
    (:open, :press_open),
    (:open, :shut),
    (:closing, :timer),
    (:jammed, :press_open),
    (:jammed, :timer),
    (:jammed, :shut),
  ]

  // (:closing, :shut) has a guarded row too, but its fallback covers it.
  expect audit.guarded_only == [(:closed, :press_open), (:open, :timer)]
}

test "an audit covers only the pairs that it's given, and reports a repeated pair once" {
  audit = door_table.audit([:open, :open], [:shut, :timer, :shut])
  expect audit.unhandled == [(:open, :shut)] and audit.guarded_only == [(:open, :timer)]

  for empty in [door_table.audit([], Signal.all), door_table.audit(Door.all, [])] {
    expect empty.unhandled == [] and empty.guarded_only == []
    expect empty.unlisted.map(row => row.position) == [0, 1, 2, 3, 4, 5]
  }
}

test "an audit reports a hidden row, and a next state that isn't listed" {
  table = Table<Text, Text, Text>.new([
    Row { from: "placed", event: "pay", to: "payed" },
    Row { from: "placed", event: "pay", guard: "large", to: "paid" },
    Row { from: "paid", event: "pay", to: "paid" },
  ])

  expect table.audit(["placed", "paid"], ["pay"]) == Audit {
    unhandled: [],
    guarded_only: [],
    unlisted: [
      UnlistedRow { position: 0, from: "placed", event: "pay", to: "payed", is_to_unlisted: true },
    ],
    hidden: [HiddenRow { position: 1, from: "placed", event: "pay", to: "paid", hidden_by: 0 }],
  }

  expect table.next("placed", "pay", _ => true) == "payed"
}

test "a row with two misspelled names is reported once, for both" {
  table = Table<Text, Text, Text>.new([Row { from: "plaecd", event: "pya", to: "paid" }])
  audit = table.audit(["placed", "paid", "placed"], ["pay"])
  expect audit == Audit {
    unhandled: [("placed", "pay"), ("paid", "pay")],
    guarded_only: [],
    unlisted: [
      UnlistedRow {
        position: 0,
        from: "plaecd",
        event: "pya",
        to: "paid",
        is_from_unlisted: true,
        is_event_unlisted: true,
      },
    ],
  }

  expect "{audit}".ends_with(`row 0 ("plaecd", "pya", "paid"): unlisted state, event`)
}

test "the first row with no guard hides the rest, but a repeated guard hides nothing" {
  expect hiding_table.audit(["a", "b"], ["go"]) == Audit {
    unhandled: [],
    guarded_only: [],
    hidden: [
      HiddenRow { position: 4, from: "a", event: "go", to: "b", hidden_by: 3 },
      HiddenRow { position: 5, from: "a", event: "go", to: "a", hidden_by: 3 },
    ],
  }
}

test "hidden rows are found whatever is listed, so a row can be both unlisted and hidden" {
  audit = hiding_table.audit([], [])
  expect audit.unhandled == [] and audit.guarded_only == []
  expect audit.unlisted.map(row => row.position) == [0, 1, 2, 3, 4, 5]
  expect audit.unlisted.all(
    row => row.is_from_unlisted and row.is_event_unlisted and row.is_to_unlisted
  )
  expect audit.hidden.map(row => (row.position, row.hidden_by)) == [(4, 3), (5, 3)]
}

// How it prints.

test "an audit that reports no row prints only its pairs" {
  table = Table<Door, Signal, Check>.new([
    Row { from: :open, event: :timer, guard: :at_floor, to: :open },
  ])
  audit = table.audit([:open], [:timer, :shut])
  expect "{audit}" == "unhandled: [(open, shut)], guarded only: [(open, timer)]"
}

test "an audit prints no more if every event to ignore is listed" {
  for table in [timer_table, Table.new(text_door_rows)] {
    expect "{table.audit(["closed", "open"], ["press", "timer"])}"
      == `unhandled: [("closed", "timer"), ("open", "press")], guarded only: [("closed", "press")]`
  }
}

test "a printed audit goes on to give each unlisted row, and which names aren't listed" {
  expect "{door_table.audit([:open], [:timer, :shut])}".lines() == [
    "unhandled: [(open, shut)], guarded only: [(open, timer)]",
    "row 0 (closed, press_open, open): unlisted state, event",
    "row 1 (open, timer, closing): unlisted next state",
    "row 2 (closing, shut, closed): unlisted state, next state",
    "row 3 (closed, press_open, jammed): unlisted state, event, next state",
    "row 4 (closing, press_open, open): unlisted state, event",
    "row 5 (closing, shut, open): unlisted state",
  ]
}

test "a printed audit goes on to give each hidden row, and the row that hides it" {
  expect "{hiding_table.audit(["a", "b"], ["go"])}".lines() == [
    "unhandled: [], guarded only: []",
    `row 4 ("a", "go", "b"): hidden by row 3`,
    `row 5 ("a", "go", "a"): hidden by row 3`,
  ]
}

test "a printed audit has a line for a misspelled event to ignore" {
  audit = Table.new(text_door_rows, ignored: ["timr"]).audit(["closed", "open"], ["press", "timer"])
  expect audit.unlisted_ignored == ["timr"]
  expect "{audit}".lines() == [
    `unhandled: [("closed", "timer"), ("open", "press")], guarded only: [("closed", "press")]`,
    `ignored event "timr": unlisted`,
  ]
}

test "unlisted events to ignore are printed after the rows, once each and in their list's order" {
  table = Table.new(text_door_rows, ignored: ["timr", "timer", "ping", "timr"])
  expect "{table.audit(["closed", "open"], ["press"])}".lines() == [
    `unhandled: [("open", "press")], guarded only: [("closed", "press")]`,
    `row 1 ("open", "timer", "closed"): unlisted event`,
    `ignored event "timr": unlisted`,
    `ignored event "timer": unlisted`,
    `ignored event "ping": unlisted`,
  ]
}

test "a printed audit gives its pairs, unlisted rows, hidden rows and events to ignore, in turn" {
  table = Table<Text, Text, Text>.new(
    [
      Row { from: "a", event: "go", to: "b" },
      Row { from: "a", event: "go", guard: "g", to: "a" },
      Row { from: "b", event: "go", guard: "g", to: "c" },
    ],
    ignored: ["tick", "stop"],
  )

  expect "{table.audit(["a", "b"], ["go", "stop"])}".lines() == [
    `unhandled: [("a", "stop"), ("b", "stop")], guarded only: [("b", "go")]`,
    `row 2 ("b", "go", "c"): unlisted next state`,
    `row 1 ("a", "go", "a"): hidden by row 0`,
    `ignored event "tick": unlisted`,
  ]
}

test "an event to ignore is quoted just as it is in a row's line" {
  doors = Table<Door, Signal, Check>.new([], ignored: [:timer])
  expect "{doors.audit([], [])}".lines()[1..] == ["ignored event timer: unlisted"]

  odd = Table<Int, Text, Int>.new([Row { from: 0, event: "[a\n\"] ", to: 0 }], ["[a\n\"] "])
  expect "{odd.audit([0], [])}".lines()[1..]
    == [`row 0 (0, "[a\n\"] ", 0): unlisted event`, `ignored event "[a\n\"] ": unlisted`]

  nested = Table<Int, List<List<Int>>, Int>.new([], ignored: [[[1]]])
  expect "{nested.audit([], [])}".lines()[1..] == ["ignored event [[1]]: unlisted"]
}

test "an audit can be compared and printed even if its table's guards can't" {
  table = Table<Text, Text, fn(Int) -> Bool>.new([
    Row { from: "placed", event: "pay", to: "paid" },
    Row { from: "placed", event: "pay", guard: some(is_large(_)), to: "paid " },
  ])

  audit = table.audit(["placed", "paid"], ["pay"])
  expect audit != table.audit([], [])
  expect "{audit}".lines() == [
    `unhandled: [("paid", "pay")], guarded only: []`,
    `row 1 ("placed", "pay", "paid "): unlisted next state`,
    `row 1 ("placed", "pay", "paid "): hidden by row 0`,
  ]
}

// Generated tables.

test "an audit lists what's refused when every guard fails, and the slips that a scan finds" (
  rows: List<SmallRow>,
  ignored: List<Small>,
  states: List<Small>,
  events: List<Small>,
) {
  expect Table.new(rows, ignored).audit(states, events) == scan_audit(rows, ignored, states, events)
}

test "an audit of many states and events keeps their order, and repeats no pair" (seed: u64) {
  var rng = random.new(seed)
  rows = draw_rows(edit rng)
  states = draw_values(edit rng, 20)
  events = draw_values(edit rng, 30)
  expect Table.new(rows).audit(states, events) == scan_audit(rows, [], states, events)
}

test "deleting the hidden rows changes no answer, and leaves none hidden" (
  rows: List<SmallRow>,
  ignored: List<Small>,
  passing: List<Small>,
) {
  table = Table.new(rows, ignored)
  var kept = copy rows
  for row in reverse table.audit([], []).hidden { _ = kept.remove(row.position) }

  trimmed = Table.new(kept, ignored)
  expect trimmed.audit([], []).hidden == []
  for state in 0..=2 {
    expect trimmed.permitted(state, guard => passing.has(guard))
      == table.permitted(state, guard => passing.has(guard))
    for event in 0..=2 {
      expect scan(kept, state, event, passing, ignored)
        == scan(rows, state, event, passing, ignored)
    }
  }
}
