// The rules that take several calls to state, or that are about which guards a call judges. They're
// only here for their proofs, and the package's users can't import them.
//
// A generic function is proved for the types and closures that it's given, so these calls supply
// some. Any context comes down to `passing`, the set of guards that pass in it.
//
// Each file in laws/ has one subject's rules, and then its helpers. This one has what they share.
import ./statetable {
  Machine, Refusal, RouteStep, Row, Table, can_take, cut_off_run_misses, entries_match_rows,
  events_of, find_unguarded, possible_rows_come_first, row_adds_its_event, ignored_in, is_cut_off,
  is_ignored, is_nearer, is_reached, is_run, is_step, leads_to, leads_to_final, not_hidden,
  rows_for, safe_is_not_cut_off, state_after, winning_row_is_possible, without_repeats,
}

part laws/audit, laws/next, laws/permitted, laws/route, laws/survey
part proofs/hidden_rows, proofs/route_guards

// The proofs in laws/ assume that a table's index matches its rows, so that's proved for their
// types.
pub fn new(rows: [Row<Int, Text, Int>], ignored: [Text], state: Int) -> Machine<Int, Text, Int> {
  claim identical(result.table.rows[..], rows) and result.state == state
  claim result.table.ignored == ignored

  Machine.new(Frozen.of(Table.new(rows, ignored)), state)
}

type Answer = moved(Int) | refused(Refusal<Int, Text, Int>)

fn answer(table: Table<Int, Text, Int>, state: Int, event: Text, passing: Set<Int>) -> Answer {
  to = table.next(state, event, guard => passing.has(guard)) catch refusal {
    return :refused(refusal)
  }

  :moved(to)
}

// A claim can't name a closure's calls, but it can name this function's.
fn judge(guard: Int, passing: Set<Int>) -> Bool { passing.has(guard) }

// The guard is on one of these rows, and no row before that one passes.
spec fn is_in_turn(guard: Int, rows: [Row<Int, Text, Int>], passing: Set<Int>) -> Bool {
  at = rows.find_where(row => row.guard == guard) else return false
  every earlier in 0..at { rows[earlier].is_blocked(g => passing.has(g)) }
}
