// A send mustn't slow down as a table gains states, or as a state gains events, whether it's
// accepted or refused. In large.stet each is only a thousand, which is quick to search one by one.
// Here each is half a million.
import statetable { Machine, Reason, Row, Table }

const spoke_count = 500_000

// The sends take under a second with hash lookups, and over a minute with a search.
const time_limit = 20s

data WrongState { spoke: Int }
data WrongRefusal { event: Int }
data WrongList { call: Text }
data TooSlow { spokes_done: Int }

// Sends an event while every guard fails.
fn expect_refusal(edit machine: Machine<Int, Int, Int>, event: Int, reason: Reason<Int>) {
  machine.send(event, _ => false) catch refusal {
    if refusal.reason == reason { return }
  }

  fail WrongRefusal { event }
}

fn main() {
  // State 0 is a hub, with a guarded event for each other state. Event 0 leads back to it.
  var rows = List<Row<Int, Int, Int>>()
  for spoke in 1..=spoke_count {
    rows.push(Row { from: 0, event: spoke, guard: spoke, to: spoke })
    rows.push(Row { from: spoke, event: 0, to: 0 })
  }

  var machine = Machine.new(Frozen.of(Table.new(rows)), 0)
  start = Clock.monotonic()
  for spoke in 1..=spoke_count {
    expect_refusal(edit machine, -spoke, :no_row)
    expect_refusal(edit machine, spoke, :guards_failed([spoke]))
    machine.send(spoke, _ => true)
    if machine.state != spoke { fail WrongState { spoke } }
    machine.send(0, _ => true)
    if Clock.monotonic() - start > time_limit { fail TooSlow { spokes_done: spoke } }
  }

  // Long lists keep their order too.
  spokes = List.filled_by(spoke_count, n => n + 1)
  if machine.permitted(_ => true) != spokes { fail WrongList { call: "permitted" } }
  events = spokes.reversed()
  if machine.table.audit([0, 1], events).unhandled != events.map(event => (1, event)) {
    fail WrongList { call: "audit" }
  }
}
