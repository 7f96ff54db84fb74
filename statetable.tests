// What the parts' tests share, and then the tests that span several parts. Each part's own tests
// are beside it, as audit.tests is beside audit.stet, and can use everything that's declared here.
import random

// Tables that are written out.

// A lift's doors.
type Door = closed | open | closing | jammed
type Signal = press_open | timer | shut
type Check = at_floor | doorway_clear | override_key

const door_table = Table<Door, Signal, Check>.new([
  Row { from: :closed, event: :press_open, guard: :at_floor, to: :open },
  Row { from: :open, event: :timer, guard: :doorway_clear, to: :closing },
  Row { from: :closing, event: :shut, guard: :doorway_clear, to: :closed },
  Row { from: :closed, event: :press_open, guard: :override_key, to: :jammed },
  Row { from: :closing, event: :press_open, to: :open },
  Row { from: :closing, event: :shut, to: :open },
])

// The doors at their simplest, for the tests that need Text names to misspell or to see quoted.
const text_door_rows: List<Row<Text, Text, Text>> = [
  Row { from: "closed", event: "press", guard: "at_floor", to: "open" },
  Row { from: "open", event: "timer", to: "closed" },
]

const timer_table = Table.new(text_door_rows, ignored: ["timer"])

const circling_table = Table<Text, Text, Text>.new([
  Row { from: "a", event: "go", guard: "g", to: "a" },
  Row { from: "a", event: "go", to: "b" },
])

const payment_rows: List<Row<Text, Text, Text>> = [
  Row { from: "placed", event: "pay", to: "paid" },
  Row { from: "placed", event: "cancel", to: "canceled" },
  Row { from: "paid", event: "ship", guard: "paid_in_full", to: "shipped" },
]

// A guard that can't be compared or printed.
fn is_large(cents: Int) -> Bool { cents > 100_000 }

// Gives each step as its event and next state, which is shorter to write out.
fn as_tuples<State: Copy, Event: Copy>(
  route: List<RouteStep<State, Event>>?,
) -> List<(Event, State)>? {
  route.map(steps => steps.map(step => (step.event, step.to)))
}

// Tables that are generated.

// Generated tables have few values, so that their rows often share a state and an event.
type Small = Int where 0 <= it <= 2
type SmallRow = Row<Small, Small, Small>

// An event to send, and the guards that pass when it's sent.
data Attempt { event: Small, passing: List<Small> }

// Order needs more values than Small has. These are drawn from 40, unsorted and with repeats.
const wide_count = 40

fn draw_values(edit rng: random.Rng, count: Size) -> List<Int> {
  List.filled_by(count, _ => rng.below(wide_count))
}

fn draw_rows(edit rng: random.Rng) -> List<Row<Int, Int, Bool>> {
  List.filled_by(1000, _ => Row {
    from: rng.below(wide_count),
    event: rng.below(wide_count),
    guard: if rng.below(3) == 0 { none } else { some(rng.below(2) == 0) },
    to: 0,
  })
}

// Chains of rows need more states than Small has.
const maze_size = 7

fn draw_maze(edit rng: random.Rng) -> List<Row<Int, Int, Bool>> {
  List.filled_by(rng.below(30), _ => Row {
    from: rng.below(maze_size),
    event: rng.below(3),
    guard: if rng.below(2) == 0 { none } else { some(rng.below(2) == 0) },
    to: rng.below(maze_size),
  })
}

fn draw_states(edit rng: random.Rng, max_count: Size) -> List<Int> {
  List.filled_by(rng.below(max_count + 1), _ => rng.below(maze_size))
}

// Plain versions and judges, to check the package against.

type Outcome<State, Guard> = moved(State) | refused(Reason<Guard>)

// The plain version, which reads every row from the top.
fn scan<Name: Equal + Copy, Guard: Equal + Copy>(
  rows: [Row<Name, Name, Guard>],
  state: Name,
  event: Name,
  passing: [Guard],
  ignored: [Name] = [],
) -> Outcome<Name, Guard> {
  var failed = List<Guard>()
  for row in rows {
    if row.from != state or row.event != event { continue }
    guard = row.guard else return :moved(row.to)
    if passing.has(guard) { return :moved(row.to) }
    failed.push(guard)
  }

  if not failed.is_empty() { return :refused(:guards_failed(failed)) }
  if ignored.has(event) { :moved(state) } else { :refused(:no_row) }
}

// The plain version, which searches the earlier rows for each row.
fn scan_hidden<Name: Equal + Copy, Guard>(
  rows: [Row<Name, Name, Guard>],
) -> List<HiddenRow<Name, Name>> {
  var hidden = List<HiddenRow<Name, Name>>()
  for position, row in rows {
    hidden_by = rows[..position].find_where(
      earlier => earlier.from == row.from and earlier.event == row.event and earlier.guard is none
    ) else continue

    hidden.push(HiddenRow { position, from: row.from, event: row.event, to: row.to, hidden_by })
  }

  hidden
}

// The plain version, which tries every run of permitted events, shortest first and then in order.
fn try_every_run(
  table: Table<Int, Int, Bool>,
  start: Int,
  targets: [Int],
) -> List<RouteStep<Int, Int>>? {
  var runs: List<List<RouteStep<Int, Int>>> = [[]]
  for _ in 0..maze_size {
    var longer = List<List<RouteStep<Int, Int>>>()
    for run in runs {
      state = run.last()?.to else start
      if targets.has(state) { return run }
      for event in table.permitted(state, guard => guard) {
        to = table.next(state, event, guard => guard) catch _ { panic("{event} was refused") }
        longer.push(run + [RouteStep { event, to }])
      }
    }

    runs = longer
  }

  none
}

// Gives each guarded row its own position as its guard, so that a judge can tell the rows apart.
fn numbered(rows: [SmallRow]) -> List<Row<Small, Small, Int>> {
  List.filled_by(rows.size, at => {
    row = rows[at]
    Row { from: row.from, event: row.event, guard: row.guard.map(_ => Int(at)), to: row.to }
  })
}

// A judge can't keep a record of its calls, so this one panics if it's asked out of turn: about
// another state or event, or about a row that comes after one that passed.
fn judge_in_turn(at: Int, rows: [SmallRow], state: Small, event: Small, passing: [Small]) -> Bool {
  row = rows[at]
  if row.from != state or row.event != event { panic("judged row {at}, which doesn't apply") }
  if scan(rows[..at], state, event, passing) is :moved(_) {
    panic("judged row {at} after a winner")
  }

  row.guard is some(guard) and passing.has(guard)
}

// What the list of events to ignore leaves alone.

test "an audit's pairs, a route and a survey look only at rows" {
  table = Table.new(text_door_rows, ignored: ["timer", "ping"])
  expect table.audit(["closed", "open"], ["press", "timer"]) == Audit<Text, Text> {
    unhandled: [("closed", "timer"), ("open", "press")],
    guarded_only: [("closed", "press")],
    unlisted_ignored: ["ping"],
  }

  expect as_tuples(table.route("closed", ["open"], _ => true)) == some([("press", "open")])
  expect table.route("closed", ["open"], _ => false) is none
  expect table.survey(["closed", "open"], ["closed"], ["open"])
    == Survey<Text> { unreachable: [], stuck: [], depends_on_guards: ["closed"] }
}

test "the list makes no difference to an audit's other lists, a route or a survey" (seed: u64) {
  var rng = random.new(seed)
  rows = draw_maze(edit rng)
  plain = Table.new(rows)
  table = Table.new(rows, ignored: List.filled_by(rng.below(5), _ => rng.below(4)))
  states = draw_states(edit rng, 10)
  targets = draw_states(edit rng, 3)
  expect table.audit(states, [0, 1, 2]) == Audit {
    ..plain.audit(states, [0, 1, 2]),
    unlisted_ignored: if table.ignored.has(3) { [3] } else { [] },
  }

  for start in 0..maze_size {
    route = table.route(start, targets, guard => guard)
    expect route == plain.route(start, targets, guard => guard)
    expect route == try_every_run(table, start, targets)
    expect table.survey(states, [start], targets) == plain.survey(states, [start], targets)
  }
}

test "a table with no rows and an event to ignore can be asked anything" {
  table = Table<Text, Text, Text>.new([], ignored: ["ping"])
  expect table.permitted("a", _ => true) == ["ping"]
  expect table.permitted_by_rows("a", _ => true) == []
  expect table.route("a", ["b"], _ => true) is none
  expect table.repeated_guards() == []
  expect table.audit(["a", "b"], ["ping"])
    == Audit<Text, Text> { unhandled: [("a", "ping"), ("b", "ping")], guarded_only: [] }
  expect table.survey(["a", "b", "c"], ["b", "a"], ["b"])
    == Survey<Text> { unreachable: ["c"], stuck: ["a"], depends_on_guards: [] }
}

// Types that the proofs don't cover.

type Limit = below(F64) | above(F64)

data Call { floor: Int, is_urgent: Bool }

test "states may be tuples, and guards may hold numbers" {
  table = Table<(Text, Int), Text, Limit>.new([
    Row { from: ("floor", 1), event: "up", guard: :below(630.0), to: ("floor", 2) },
  ])

  expect table.next(("floor", 1), "up", limit => limit is :below(kg) and 80.5 < kg) == ("floor", 2)
}

// A guard that's NaN doesn't equal itself.
test "events may be records, and a repeated guard is named for each row, even if it's NaN" {
  nan = 0.0 / 0.0
  call = Call { floor: 2, is_urgent: false }
  table = Table<Text, Call, F64>.new([
    Row { from: "", event: call, guard: nan, to: "first" },
    Row { from: "", event: call, guard: nan, to: "second" },
  ])

  var machine = Machine.new(Frozen.of(table), "")
  expect machine.permitted(limit => limit > 0.0) == []
  expect machine.send(call, limit => limit > 0.0) fails Refusal {
    reason: :guards_failed(guards),
    ..,
  }
    and guards.size == 2
    and guards.all(guard => guard.is_nan())

  urgent = Call { ..call, is_urgent: true }
  expect machine.send(urgent, _ => true) fails Refusal { reason: :no_row, .. }
  expect table.audit([""], [call, urgent]) == Audit<Text, Call> {
    unhandled: [("", urgent)],
    guarded_only: [("", call)],
    unlisted: [
      UnlistedRow { position: 0, from: "", event: call, to: "first", is_to_unlisted: true },
      UnlistedRow { position: 1, from: "", event: call, to: "second", is_to_unlisted: true },
    ],
  }

  expect machine.permitted(limit => limit.is_nan()) == [call]
  machine.send(call, limit => limit.is_nan())
  expect machine.state == "first"
}

test "events can be listed, a route found and a survey made when guards are floats" {
  rows: List<Row<Text, Text, F64>> = [
    Row { from: "idle", event: "load", guard: 630.0, to: "ready" },
    Row { from: "idle", event: "alarm", to: "stopped" },
    Row { from: "ready", event: "go", guard: 500.0, to: "moving" },
  ]

  lift = Machine.new(Frozen.of(Table.new(rows, ignored: ["go"])), "idle")
  expect lift.permitted_by_rows(limit => 400.0 < limit) == ["load", "alarm"]
  expect as_tuples(lift.route(["moving"], limit => 400.0 < limit))
    == some([("load", "ready"), ("go", "moving")])

  expect lift.permitted_by_rows(limit => 600.0 < limit) == ["load", "alarm"]
  expect lift.route(["moving"], limit => 600.0 < limit) is none

  expect lift.permitted_by_rows(limit => 700.0 < limit) == ["alarm"]
  expect lift.permitted(limit => 700.0 < limit) == ["alarm", "go"]

  expect lift.table.survey(["idle", "ready", "moving", "stopped"], ["idle"], ["moving"])
    == Survey<Text> { unreachable: [], stuck: ["stopped"], depends_on_guards: ["idle", "ready"] }
}

test "a route and a survey print states that are tuples" {
  // A state is a floor, and whether the doors are open.
  table = Table<(Int, Bool), Text, Text>.new([
    Row { from: (1, true), event: "wait", to: (1, true) },
    Row { from: (1, true), event: "shut", to: (1, false) },
    Row { from: (1, false), event: "up", to: (2, false) },
    Row { from: (2, false), event: "open", guard: "level", to: (2, true) },
  ])

  route = table.route((1, true), [(2, true)], guard => guard == "level") else panic("no route")
  expect "{route}" == "[shut → (1, false), up → (2, false), open → (2, true)]"
  expect "{table.survey([(3, true), (2, false)], [(1, true)], [(2, true)])}"
    == "unreachable: [(3, true)], stuck: [], depends on guards: [(2, false), (1, true), (1, false)]"
}
