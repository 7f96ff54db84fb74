// Sending, listing permitted events and auditing mustn't read every row for each event, and
// machines must share their table. This one has half a million rows, so the first slip would take
// far too long, and the second would run out of memory.
import statetable { Machine, Row, Table }
import ./checks { expect_right }

const state_count = 1000
const event_count = 1000
const send_count = 1_000_001

fn main() {
  // Even events move on to the next state, and every other one of those has a guard.
  var rows = List<Row<Int, Int, Int>>()
  for from in 0..state_count {
    for event in 0..event_count by 2 {
      guard = if event % 4 == 0 { some(event) } else { none }
      rows.push(Row { from, event, guard, to: (from + 1) % state_count })
    }
  }

  table = Frozen.of(Table.new(rows))
  var machine = Machine.new(table, 0)
  for n in 0..send_count { machine.send(n * 2 % event_count, _ => true) }
  expect_right("send", machine.state == 1)

  // These would need terabytes if each had its own copy of the table.
  machines = List.filled_by(100_000, n => Machine.new(table, n % state_count))
  expect_right("permitted", machines.sum(each => each.permitted(_ => false).size) == 25_000_000)

  audit = table.audit(List.filled_by(state_count, n => n), List.filled_by(event_count, n => n))
  expect_right("pairs", audit.unhandled.size == 500_000 and audit.guarded_only.size == 250_000)
  expect_right("reported rows", audit.unlisted == [] and audit.hidden == [])
}
