// Runs every call on a table of half a million rows, where reading every row for each event would
// take far too long.
import statetable { Machine, Row, Table }

const state_count = 1000
const event_count = 1000
const send_count = 1_000_001

data WrongAnswer { call: Text }

fn main() {
  // Even events move on to the next state, and every other one of those has a guard.
  var rows = List<Row<Int, Int, Int>>()
  for from in 0..state_count {
    for event in 0..event_count by 2 {
      guard = if event % 4 == 0 { some(event) } else { none }
      rows.push(Row { from, event, guard, to: (from + 1) % state_count })
    }
  }

  table = Frozen.of(Table.new(rows))
  var machine = Machine.new(table, 0)
  for n in 0..send_count { machine.send(n * 2 % event_count, _ => true) }
  if machine.state != 1 { fail WrongAnswer { call: "send" } }

  // These would need terabytes if each had its own copy of the table.
  machines = List.filled_by(100_000, n => Machine.new(table, n % state_count))
  if machines.sum(each => each.permitted(_ => false).size) != 25_000_000 {
    fail WrongAnswer { call: "permitted" }
  }

  audit = table.audit(List.filled_by(state_count, n => n), List.filled_by(event_count, n => n))
  if audit.unhandled.size != 500_000 or audit.guarded_only.size != 250_000 {
    fail WrongAnswer { call: "audit" }
  }

  if audit.unlisted != [] or audit.hidden != [] { fail WrongAnswer { call: "audit" } }
}
