// A send mustn't slow down as the list of events to ignore grows, and nor may a route or
// `permitted_by_rows`. The list here has a million events, so searching it for each call or each
// state would take minutes. So would searching an audit's events for each one.
import statetable { Machine, Row, Table }

const ignored_count = 1_000_000
const chain_length = 100_000

// The whole run takes about a second.
const time_limit = 10s

data WrongAnswer { call: Text }
data TooSlow { call: Text }

fn main() {
  start = Clock.monotonic()
  rows: List<Row<Text, Text, Text>> = [
    Row { from: "closed", event: "press", guard: "at_floor", to: "open" },
    Row { from: "open", event: "timer", to: "closed" },
  ]

  ignored = List.filled_by(ignored_count, n => "ping {n}")
  var doors = Machine.new(Frozen.of(Table.new(rows, ignored)), "closed")
  for event in ignored {
    doors.send(event, _ => true)
    if doors.state != "closed" { fail WrongAnswer { call: "send" } }
    if Clock.monotonic() - start > time_limit { fail TooSlow { call: "send" } }
  }

  for _ in 0..ignored_count {
    if Clock.monotonic() - start > time_limit { fail TooSlow { call: "refused send" } }
    doors.send("timer", _ => true) catch refusal {
      if refusal.reason == :no_row { continue }
    }

    fail WrongAnswer { call: "refused send" }
  }

  for _ in 0..ignored_count {
    if doors.permitted_by_rows(_ => true) != ["press"] {
      fail WrongAnswer { call: "permitted_by_rows" }
    }

    if Clock.monotonic() - start > time_limit { fail TooSlow { call: "permitted_by_rows" } }
  }

  if doors.permitted(_ => false) != ignored { fail WrongAnswer { call: "permitted" } }

  chain = List.filled_by(chain_length, n => Row<Int, Text, Int> { from: n, event: "go", to: n + 1 })
  route = Table.new(chain, ignored).route(0, [chain_length], _ => true)
  if route?.size != chain_length { fail WrongAnswer { call: "route" } }
  if Clock.monotonic() - start > time_limit { fail TooSlow { call: "permitted or route" } }

  audit_start = Clock.monotonic()
  half = ignored_count / 2
  audit = doors.table.audit([], ignored[..half])
  if audit.unlisted_ignored != ignored[half..] or "{audit}".count("\n") != rows.size + half {
    fail WrongAnswer { call: "audit" }
  }

  if Clock.monotonic() - audit_start > time_limit { fail TooSlow { call: "audit" } }
}
