// The time to find repeated guards grows only with the rows. Each table here has a million rows for
// one state and event, so comparing each guard with the earlier ones would take minutes.
import statetable { RepeatedGuard, Row, Table }
import ./checks { expect_soon }

const row_count = 1_000_000

// Each search takes under a second.
const time_limit = 10s

// The first `guard_count` rows have different guards, and the rest repeat those in turn.
fn find_repeats(guard_count: Int) {
  table = Table.new(List.filled_by(row_count, n => Row<Text, Text, Int> {
    from: "a",
    event: "go",
    guard: n % guard_count,
    to: "b",
  }))

  expected = List.filled_by(row_count - guard_count, n => RepeatedGuard<Text, Text> {
    position: guard_count + n,
    from: "a",
    event: "go",
    to: "b",
    repeats: n % guard_count,
  })

  expect_soon("{guard_count} guards", time_limit, () => table.repeated_guards() == expected)
}

fn main() {
  for guard_count in [row_count, row_count / 2, 1] { find_repeats(guard_count) }
}
