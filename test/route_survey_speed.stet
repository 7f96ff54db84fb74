// A route's or a survey's time grows only with the rows plus the given lists. Each table here has a
// million rows or more, so reading them again or searching a list for each state would take
// minutes.
import statetable { RouteStep, Row, Survey, Table }
import ./checks { expect_soon }

const length = 500_000

// Each call takes about a second or less.
const time_limit = 10s

// Each state has two events that lead to the next one.
fn search_chain(is_reversed: Bool) {
  var rows = List<Row<Int, Text, Int>>()
  for n in 0..length {
    rows.push(Row { from: n, event: "left", to: n + 1 })
    rows.push(Row { from: n, event: "right", to: n + 1 })
  }

  if is_reversed { rows.reverse() }
  table = Table.new(rows)
  event = if is_reversed { "right" } else { "left" }
  steps = List.filled_by(length, n => RouteStep<Int, Text> { event, to: n + 1 })
  expect_soon("route by {event}", time_limit, () => table.route(0, [length], _ => true) == steps)

  states = List.filled_by(length + 1, n => n)
  clean = Survey<Int> { unreachable: [], stuck: [], depends_on_guards: [] }
  expect_soon("survey by {event}", time_limit, () => table.survey(states, [0], [length]) == clean)

  // Long lists, of which none is reached.
  others = List.filled_by(length, n => -1 - n)
  expect_soon("no route", time_limit, () => table.route(0, others, _ => true) is none)
  expect_soon(
    "all stuck",
    time_limit,
    () => table.survey(others, states, others)
      == Survey { ..clean, unreachable: others, stuck: states },
  )
}

// One event of a hub has a guarded row for each state of a chain, and then as many with no guard.
// The chain's states are found safe one at a time, and the hub has to wait for them all.
fn search_hub() {
  var rows = List<Row<Int, Text, Int>>()
  for n in 1..length { rows.push(Row { from: 0, event: "go", guard: n, to: n }) }
  for _ in 1..length { rows.push(Row { from: 0, event: "go", to: 1 }) }
  for n in 2..length { rows.push(Row { from: n, event: "back", to: n - 1 }) }

  table = Table.new(rows)
  steps: List<RouteStep<Int, Text>> = [RouteStep { event: "go", to: 1 }]
  expect_soon("route from a hub", time_limit, () => table.route(0, [1], _ => false) == steps)
  clean = Survey<Int> { unreachable: [], stuck: [], depends_on_guards: [] }
  expect_soon("survey of a hub", time_limit, () => table.survey([], [0], [1]) == clean)
}

fn main() {
  search_chain(is_reversed: false)
  search_chain(is_reversed: true)
  search_hub()
}
