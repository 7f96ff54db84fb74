// A send mustn't slow down as a table gains states, or as a state gains events, whether it's
// accepted or refused. In dense_table_speed.stet each is only a thousand, which is quick to search
// one by one. Here each is half a million.
import statetable { Machine, Reason, Row, Table }
import ./checks { Deadline, expect_right }

const spoke_count = 500_000

// The sends take under a second with hash lookups, and over a minute with a search.
const time_limit = 20s

// Sends an event while every guard fails.
fn is_refused(edit machine: Machine<Int, Int, Int>, event: Int, reason: Reason<Int>) -> Bool {
  machine.send(event, _ => false) catch refusal { return refusal.reason == reason }
  false
}

fn main() {
  // State 0 is a hub, with a guarded event for each other state. Event 0 leads back to it.
  var rows = List<Row<Int, Int, Int>>()
  for spoke in 1..=spoke_count {
    rows.push(Row { from: 0, event: spoke, guard: spoke, to: spoke })
    rows.push(Row { from: spoke, event: 0, to: 0 })
  }

  var machine = Machine.new(Frozen.of(Table.new(rows)), 0)
  deadline = Deadline.new(time_limit)
  for spoke in 1..=spoke_count {
    expect_right("no row", is_refused(edit machine, -spoke, :no_row))
    expect_right("failed guard", is_refused(edit machine, spoke, :guards_failed([spoke])))
    machine.send(spoke, _ => true)
    reached = machine.state
    machine.send(0, _ => true)
    deadline.expect_in_time("send", reached == spoke)
  }

  // Long lists keep their order too.
  spokes = List.filled_by(spoke_count, n => n + 1)
  expect_right("permitted", machine.permitted(_ => true) == spokes)
  events = spokes.reversed()
  audit = machine.table.audit([0, 1], events)
  expect_right("audit", audit.unhandled == events.map(event => (1, event)))
}
