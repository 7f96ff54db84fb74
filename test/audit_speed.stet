// An audit's time grows only with the rows plus the pairs. Each table here has a million rows, so
// searching the earlier rows or the given lists for each row would take minutes.
import statetable { Audit, HiddenRow, Row, Table, UnlistedRow }
import ./checks { expect_soon }

const row_count = 1_000_000

// Each audit takes under a second.
const time_limit = 10s

fn expect_audit(
  name: Str,
  rows: [Row<Text, Text, Int>],
  states: [Text],
  events: [Text],
  expected: Audit<Text, Text>,
) {
  table = Table.new(rows)
  expect_soon(name, time_limit, () => {
    audit = table.audit(states, events)
    audit == expected and "{audit}".count("\n") == audit.unlisted.size + audit.hidden.size
  })
}

// Every row is for one pair, and those before `fallback` have guards.
fn audit_one_pair(fallback: Int) {
  rows = List.filled_by(row_count, n => Row<Text, Text, Int> {
    from: "a",
    event: "go",
    guard: if n < fallback { some(n) } else { none },
    to: "a",
  })

  hidden = List.filled_by(row_count - fallback - 1, n => HiddenRow<Text, Text> {
    position: fallback + 1 + n,
    from: "a",
    event: "go",
    to: "a",
    hidden_by: fallback,
  })

  expected = Audit { unhandled: [], guarded_only: [], hidden }
  expect_audit("fallback at {fallback}", rows, ["a"], ["go"], expected)
}

// Every row has its own state and event. With one of the lists empty, there are no pairs.
fn audit_distinct_names() {
  names = List.filled_by(row_count, n => "{n}")
  rows = names.map(name => Row<Text, Text, Int> { from: name, event: name, to: name })
  for has_states in [true, false] {
    unlisted = List.filled_by(row_count, position => UnlistedRow {
      position,
      from: names[position],
      event: names[position],
      to: names[position],
      is_from_unlisted: not has_states,
      is_event_unlisted: has_states,
      is_to_unlisted: not has_states,
    })

    expected = Audit { unhandled: [], guarded_only: [], unlisted }
    if has_states {
      expect_audit("no events", rows, names, [], expected)
    } else {
      expect_audit("no states", rows, [], names, expected)
    }
  }
}

fn main() {
  audit_one_pair(0)
  audit_one_pair(row_count / 2)
  audit_distinct_names()
}
