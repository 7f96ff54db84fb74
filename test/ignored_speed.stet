// A send mustn't slow down as the list of events to ignore grows, and nor may a route or
// `permitted_by_rows`. The list here has a million events, so searching it for each call or each
// state would take minutes. So would searching an audit's events for each one.
import statetable { Machine, Row, Table }
import ./checks { Deadline, expect_soon }

const ignored_count = 1_000_000
const chain_length = 100_000

// The whole run takes about a second.
const time_limit = 10s

type Doors = Machine<Text, Text, Text>

fn send_ignored_events(edit doors: Doors, ignored: [Text], deadline: Deadline) {
  for event in ignored {
    doors.send(event, _ => true)
    deadline.expect_in_time("send", doors.state == "closed")
  }
}

fn has_no_row(edit doors: Doors, event: Text) -> Bool {
  doors.send(event, _ => true) catch refusal { return refusal.reason == :no_row }
  false
}

fn send_refused_events(edit doors: Doors, deadline: Deadline) {
  for _ in 0..ignored_count {
    deadline.expect_in_time("refused send", has_no_row(edit doors, "timer"))
  }
}

fn list_events_by_rows(doors: Doors, deadline: Deadline) {
  for _ in 0..ignored_count {
    deadline.expect_in_time("permitted_by_rows", doors.permitted_by_rows(_ => true) == ["press"])
  }
}

fn list_permitted_events(doors: Doors, ignored: List<Text>, deadline: Deadline) {
  deadline.expect_in_time("permitted", doors.permitted(_ => false) == ignored)
}

fn route_along_chain(ignored: [Text], deadline: Deadline) {
  chain = List.filled_by(chain_length, n => Row<Int, Text, Int> { from: n, event: "go", to: n + 1 })
  route = Table.new(chain, ignored).route(0, [chain_length], _ => true)
  deadline.expect_in_time("route", route?.size == chain_length)
}

// The audit is given the first half of the events to ignore, and no states.
fn audit_ignored_events(doors: Doors, ignored: [Text]) {
  half = ignored_count / 2
  expect_soon("audit", time_limit, () => {
    audit = doors.table.audit([], ignored[..half])
    audit.unlisted_ignored == ignored[half..]
      and "{audit}".count("\n") == doors.table.rows.size + half
  })
}

fn main() {
  // All but the audit share this deadline, and so does making the tables.
  deadline = Deadline.new(time_limit)
  rows: List<Row<Text, Text, Text>> = [
    Row { from: "closed", event: "press", guard: "at_floor", to: "open" },
    Row { from: "open", event: "timer", to: "closed" },
  ]

  ignored = List.filled_by(ignored_count, n => "ping {n}")
  var doors = Machine.new(Frozen.of(Table.new(rows, ignored)), "closed")
  send_ignored_events(edit doors, ignored, deadline)
  send_refused_events(edit doors, deadline)
  list_events_by_rows(doors, deadline)
  list_permitted_events(doors, ignored, deadline)
  route_along_chain(ignored, deadline)
  audit_ignored_events(doors, ignored)
}
