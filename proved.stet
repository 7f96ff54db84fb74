// This file is only here for its proofs, and the package's users can't import it. A generic
// function is proved for the types and closures that it's given, so these calls supply some.
import ./statetable {
  Machine, Refusal, RouteStep, Row, Table, can_take, cut_off_run_misses, entries_match_rows,
  events_of, ignored_in, is_cut_off, is_ignored, is_nearer, is_reached, is_run, is_step, leads_to,
  leads_to_final, not_hidden, rows_for, safe_is_not_cut_off, state_after, winning_row_is_possible,
  without_repeats,
}

// The proofs below assume that a table's index matches its rows, so that's proved for their types.
pub fn new(rows: [Row<Int, Text, Int>], ignored: [Text], state: Int) -> Machine<Int, Text, Int> {
  claim identical(result.table.rows[..], rows) and result.state == state
  claim result.table.ignored == ignored

  Machine.new(Frozen.of(Table.new(rows, ignored)), state)
}

// Any context comes down to the set of guards that pass in it.
pub fn next(table: Table<Int, Text, Int>, state: Int, event: Text, passing: Set<Int>) -> Int {
  table.next(state, event, guard => passing.has(guard))
}

pub fn send(edit machine: Machine<Int, Text, Int>, event: Text, passing: Set<Int>) {
  machine.send(event, guard => passing.has(guard))
}

// An event is listed as permitted exactly when sending it in the same context succeeds.
pub fn permitted_agrees_with_send(
  edit machine: Machine<Int, Text, Int>,
  event: Text,
  passing: Set<Int>,
) -> Bool {
  claim result

  is_listed = machine.permitted(guard => passing.has(guard)).has(event)
  machine.send(event, guard => passing.has(guard)) catch _ { return not is_listed }
  is_listed
}

// The events that have a row that passes are exactly the permitted events that wouldn't be ignored,
// and are in the same order.
pub fn permitted_by_rows_drops_only_ignored(
  machine: Machine<Int, Text, Int>,
  passing: Set<Int>,
) -> List<Text> {
  spec table = machine.table
  spec permitted = machine.permitted(guard => passing.has(guard))

  claim result.is_prefix_of(permitted)
  claim every event: Text {
    result.has(event)
      == (permitted.has(event) and not is_ignored(table.rows, table.ignored, machine.state, event))
  }

  machine.permitted_by_rows(guard => passing.has(guard))
}

// An audit gives no false comfort: a pair that it doesn't report is accepted in every context.
pub fn unreported_pair_is_accepted(
  table: Table<Int, Text, Int>,
  states: [Int],
  events: [Text],
  state: Int,
  event: Text,
  passing: Set<Int>,
) -> Bool {
  require states.has(state) and events.has(event)

  claim result

  audit = table.audit(states, events)
  if audit.unhandled.has((state, event)) or audit.guarded_only.has((state, event)) { return true }
  _ = table.next(state, event, guard => passing.has(guard)) catch _ { return false }
  true
}

// With no unlisted row, no run of events strands a machine. Each step is any event, listed or not,
// and the guards that pass when it's sent.
pub fn machine_stays_listed(
  edit machine: Machine<Int, Text, Int>,
  states: [Int],
  events: [Text],
  steps: [(Text, Set<Int>)],
) {
  require states.has(machine.state), machine.table.audit(states, events).unlisted.is_empty()

  claim states.has(machine.state)

  for (event, passing) in steps {
    machine.send(event, guard => passing.has(guard)) catch _ {}
  }
}

// No event is ever taken by a row that's said to repeat a guard, so such a row is always a slip.
pub fn repeated_guard_never_wins(
  table: Table<Int, Text, Int>,
  state: Int,
  event: Text,
  passing: Set<Int>,
) -> Bool {
  claim result

  winner = table.rows.find_where(
    row => row.from == state
      and row.event == event
      and not (row.guard is some(guard) and not passing.has(guard))
  )

  table.repeated_guards().all(entry => entry.position != winner)
}

type Answer = moved(Int) | refused(Refusal<Int, Text, Int>)

fn answer(table: Table<Int, Text, Int>, state: Int, event: Text, passing: Set<Int>) -> Answer {
  to = table.next(state, event, guard => passing.has(guard)) catch refusal {
    return :refused(refusal)
  }

  :moved(to)
}

// Where a state has a row for an event, the table answers as it would with no list to ignore.
pub fn list_never_overrules_a_row(
  table: Table<Int, Text, Int>,
  state: Int,
  event: Text,
  passing: Set<Int>,
) -> Bool {
  require table.rows.any(row => row.from == state and row.event == event)

  claim result

  answer(table, state, event, passing) == answer(Table.new(table.rows), state, event, passing)
}

fn without_hidden_rows(
  table: Table<Int, Text, Int>,
  states: [Int],
  events: [Text],
) -> Table<Int, Text, Int> {
  claim every state: Int, event: Text {
    agree_up_to_fallback(rows_for(result.rows, state, event), rows_for(table.rows, state, event))
  }

  claim every state: Int {
    events_of(result.rows, state) == events_of(table.rows, state)
  }

  claim result.ignored == table.ignored

  hidden = table.audit(states, events).hidden
  var kept = List<Row<Int, Text, Int>>()
  for at, row in table.rows {
    invariant every state: Int, event: Text {
      agree_up_to_fallback(rows_for(kept, state, event), rows_for(table.rows[..at], state, event))
    }

    invariant every state: Int { events_of(kept, state) == events_of(table.rows[..at], state) }

    if not hidden.any(entry => entry.position == at) { kept.push(row) }
  }

  Table.new(kept, table.ignored)
}

// Deleting the rows that an audit calls hidden changes no next state, and no refusal.
pub fn hidden_rows_change_no_answer(
  table: Table<Int, Text, Int>,
  states: [Int],
  events: [Text],
  state: Int,
  event: Text,
  passing: Set<Int>,
) -> Bool {
  claim result

  trimmed = without_hidden_rows(table, states, events)
  answer(trimmed, state, event, passing) == answer(table, state, event, passing)
}

// Nor does it change which events are permitted, or their order.
pub fn hidden_rows_change_no_permitted(
  table: Table<Int, Text, Int>,
  states: [Int],
  events: [Text],
  state: Int,
  passing: Set<Int>,
) -> Bool {
  claim result

  trimmed = without_hidden_rows(table, states, events)
  proof same_events_pass(trimmed.rows, table.rows, state, events_of(table.rows, state), passing)
  proof same_events_are_ignored(
    trimmed.rows,
    table.rows,
    table.ignored,
    state,
    without_repeats(table.ignored),
  )
  prove ignored_in(trimmed.rows, trimmed.ignored, state)
    == ignored_in(table.rows, table.ignored, state)
  trimmed.permitted(state, guard => passing.has(guard))
    == table.permitted(state, guard => passing.has(guard))
}

// The lists are the same, or the first is a start of the second that has a row with no guard.
spec fn agree_up_to_fallback(kept: [Row<Int, Text, Int>], all: [Row<Int, Text, Int>]) -> Bool {
  kept.is_prefix_of(all) and (kept.size == all.size or any row in kept { row.guard is none })
}

// Rows that agree up to each fallback let the same events through.
proof fn same_events_pass(
  kept: [Row<Int, Text, Int>],
  all: [Row<Int, Text, Int>],
  state: Int,
  events: [Text],
  passing: Set<Int>,
) {
  require every event: Text {
    agree_up_to_fallback(rows_for(kept, state, event), rows_for(all, state, event))
  }

  claim events.filter(event => can_take(kept, state, event, guard => passing.has(guard)))
    == events.filter(event => can_take(all, state, event, guard => passing.has(guard)))

  last = events.last() else return
  same_events_pass(kept, all, state, events[..events.size - 1], passing)
  prove can_take(kept, state, last, guard => passing.has(guard))
    == rows_for(kept, state, last).any(row => not row.is_blocked(guard => passing.has(guard)))
  prove can_take(all, state, last, guard => passing.has(guard))
    == rows_for(all, state, last).any(row => not row.is_blocked(guard => passing.has(guard)))
}

// And they leave the same events with no row.
proof fn same_events_are_ignored(
  kept: [Row<Int, Text, Int>],
  all: [Row<Int, Text, Int>],
  ignored: [Text],
  state: Int,
  events: [Text],
) {
  require every event: Text {
    agree_up_to_fallback(rows_for(kept, state, event), rows_for(all, state, event))
  }

  claim events.filter(event => is_ignored(kept, ignored, state, event))
    == events.filter(event => is_ignored(all, ignored, state, event))

  last = events.last() else return
  same_events_are_ignored(kept, all, ignored, state, events[..events.size - 1])
  prove is_ignored(kept, ignored, state, last) == is_ignored(all, ignored, state, last)
}

// A claim can't name a closure's calls, but it can name this function's.
fn judge(guard: Int, passing: Set<Int>) -> Bool { passing.has(guard) }

// The guard is on one of these rows, and no row before that one passes.
spec fn is_in_turn(guard: Int, rows: [Row<Int, Text, Int>], passing: Set<Int>) -> Bool {
  at = rows.find_where(row => row.guard == guard) else return false
  every earlier in 0..at { rows[earlier].is_blocked(g => passing.has(g)) }
}

// How many of these rows have a guard, up to and including the first row that passes.
spec fn turn_count(rows: [Row<Int, Text, Int>], passing: Set<Int>) -> Int {
  winner = rows.find_where(row => not row.is_blocked(g => passing.has(g))) else return rows.size
  if rows[winner].guard is none { winner } else { winner + 1 }
}

// Taking an event judges no guard of another state or event, and none after the winning row.
pub fn send_judges_in_turn(edit machine: Machine<Int, Text, Int>, event: Text, passing: Set<Int>) {
  spec rows = rows_for((old machine).table.rows, (old machine).state, event)

  claim before judge(guard, _) { is_in_turn(guard, rows, passing) }
  claim judge.calls.size == turn_count(rows, passing)

  machine.send(event, guard => judge(guard, passing))
}

pub fn next_judges_in_turn(
  table: Table<Int, Text, Int>,
  state: Int,
  event: Text,
  passing: Set<Int>,
) -> Int {
  spec rows = rows_for(table.rows, state, event)

  claim before judge(guard, _) { is_in_turn(guard, rows, passing) }
  claim judge.calls.size == turn_count(rows, passing)

  table.next(state, event, guard => judge(guard, passing))
}

// An event that's ignored succeeds and leaves the machine in its state, and no guard is judged.
pub fn ignored_event_does_nothing(
  edit machine: Machine<Int, Text, Int>,
  event: Text,
  passing: Set<Int>,
) {
  require machine.table.ignored.has(event)
  require not machine.table.rows.any(row => row.from == machine.state and row.event == event)

  claim succeeds and machine.state == (old machine).state
  claim judge never called

  machine.send(event, guard => judge(guard, passing))
}

// Sending some event in this state would judge the guard.
spec fn is_judged_by_some_event(
  guard: Int,
  rows: [Row<Int, Text, Int>],
  state: Int,
  passing: Set<Int>,
) -> Bool {
  any event: Text { is_in_turn(guard, rows_for(rows, state, event), passing) }
}

// Listing events judges only guards that sending some event would.
pub fn permitted_judges_in_turn(machine: Machine<Int, Text, Int>, passing: Set<Int>) -> List<Text> {
  claim before judge(guard, _) {
    is_judged_by_some_event(guard, machine.table.rows, machine.state, passing)
  }

  proof entries_match_rows(machine.table, machine.state)
  machine.permitted(guard => judge(guard, passing))
}

pub fn table_permitted_judges_in_turn(
  table: Table<Int, Text, Int>,
  state: Int,
  passing: Set<Int>,
) -> List<Text> {
  claim before judge(guard, _) { is_judged_by_some_event(guard, table.rows, state, passing) }

  table.permitted(state, guard => judge(guard, passing))
}

// So does listing just those that have a row that passes.
pub fn permitted_by_rows_judges_in_turn(
  machine: Machine<Int, Text, Int>,
  passing: Set<Int>,
) -> List<Text> {
  claim before judge(guard, _) {
    is_judged_by_some_event(guard, machine.table.rows, machine.state, passing)
  }

  proof entries_match_rows(machine.table, machine.state)
  machine.permitted_by_rows(guard => judge(guard, passing))
}

pub fn table_permitted_by_rows_judges_in_turn(
  table: Table<Int, Text, Int>,
  state: Int,
  passing: Set<Int>,
) -> List<Text> {
  claim before judge(guard, _) { is_judged_by_some_event(guard, table.rows, state, passing) }

  proof entries_match_rows(table, state)
  table.permitted_by_rows(state, guard => judge(guard, passing))
}

// Sending a route's events in order succeeds at each step, visits the states that it gives, and
// ends in a target.
pub fn machine_follows_route(
  edit machine: Machine<Int, Text, Int>,
  targets: [Int],
  passing: Set<Int>,
) -> Bool {
  claim result

  spec start = machine.state
  steps = machine.route(targets, guard => passing.has(guard)) else return true
  for at, step in steps {
    invariant identical(machine.table, (old machine).table)
    invariant machine.state == state_after(steps, start, at)

    prove is_step(step, machine.table.rows, machine.state, guard => passing.has(guard))
    machine.send(step.event, guard => passing.has(guard)) catch _ { return false }
    if machine.state != step.to { return false }
  }

  targets.has(machine.state)
}

// If sending some events takes a machine to a target, there was a route with no more steps than
// that. So no run is shorter than a route, and "no route" means that none reaches a target.
pub fn no_run_beats_route(
  edit machine: Machine<Int, Text, Int>,
  targets: [Int],
  passing: Set<Int>,
  events: [Text],
) -> Bool {
  claim result

  spec start = machine.state
  spec rows = machine.table.rows
  route = machine.route(targets, guard => passing.has(guard))
  var run = List<RouteStep<Int, Text>>()
  for at, event in events {
    invariant identical(machine.table, (old machine).table)
    invariant run.size <= at and machine.state == state_after(run, start, run.size)
    invariant is_run(run, rows, start, guard => passing.has(guard))

    from = machine.state
    machine.send(event, guard => passing.has(guard)) catch _ { continue }
    if machine.state == from { continue }  // An ignored event isn't a step.
    step = RouteStep { event, to: machine.state }
    prove is_step(step, rows, from, guard => passing.has(guard))
    run.push(step)
  }

  proof cut_off_run_misses(run, rows, start, targets, guard => passing.has(guard))
  not targets.has(machine.state) or (route is some(steps) and steps.size <= events.size)
}

// The guard is on a row whose state can be reached, in fewer steps than any target.
spec fn is_of_nearer_state(
  guard: Int,
  rows: [Row<Int, Text, Int>],
  start: Int,
  targets: [Int],
  passing: Set<Int>,
) -> Bool {
  any row in rows {
    row.guard == guard and is_nearer(row.from, rows, start, targets, g => passing.has(g))
  }
}

// Finding a route judges only the guards of states that are nearer than every target. So it judges
// none in a state that's as far from the start as the route's end, or farther.
pub fn route_judges_nearer_states(
  table: Table<Int, Text, Int>,
  start: Int,
  targets: [Int],
  passing: Set<Int>,
) -> Bool {
  claim before judge(guard, _) {
    is_of_nearer_state(guard, table.rows, start, targets, passing)
  }

  table.route(start, targets, guard => judge(guard, passing)) is not none
}

pub fn machine_route_judges_nearer_states(
  machine: Machine<Int, Text, Int>,
  targets: [Int],
  passing: Set<Int>,
) -> Bool {
  claim before judge(guard, _) {
    is_of_nearer_state(guard, machine.table.rows, machine.state, targets, passing)
  }

  machine.route(targets, guard => judge(guard, passing)) is not none
}

// Whatever the events and contexts, a machine that begins in a starting state never enters an
// unreachable state, and never gets from a stuck state to a final one.
pub fn survey_holds_for_every_run(
  edit machine: Machine<Int, Text, Int>,
  states: [Int],
  starts: [Int],
  finals: [Int],
  steps: [(Text, Set<Int>)],
) -> Bool {
  require starts.has(machine.state)

  claim result

  spec rows = machine.table.rows
  survey = machine.table.survey(states, starts, finals)
  var was_stuck = survey.stuck.has(machine.state)
  for (event, passing) in steps {
    invariant is_reached(machine.state, not_hidden(rows), starts)
    invariant if was_stuck { not leads_to_final(machine.state, not_hidden(rows), finals) }

    proof winning_row_is_possible(rows, machine.state, event, guard => passing.has(guard))
    spec from = machine.state
    machine.send(event, guard => passing.has(guard)) catch _ {}
    prove machine.state == from
      or leads_to(rows, from, event, guard => passing.has(guard), machine.state)
    was_stuck = was_stuck or survey.stuck.has(machine.state)
  }

  not survey.unreachable.has(machine.state) and not (was_stuck and finals.has(machine.state))
}

// From any state that such a machine can enter and that the survey doesn't report, there's a route
// to a final state in every context.
pub fn unreported_state_has_route(
  edit machine: Machine<Int, Text, Int>,
  states: [Int],
  starts: [Int],
  finals: [Int],
  steps: [(Text, Set<Int>)],
  context: Set<Int>,
) -> Bool {
  require starts.has(machine.state)

  claim result

  spec rows = machine.table.rows
  survey = machine.table.survey(states, starts, finals)
  for (event, passing) in steps {
    invariant identical(machine.table, (old machine).table)
    invariant is_reached(machine.state, not_hidden(rows), starts)

    proof winning_row_is_possible(rows, machine.state, event, guard => passing.has(guard))
    machine.send(event, guard => passing.has(guard)) catch _ {}
  }

  proof safe_is_not_cut_off(rows, machine.state, finals, guard => context.has(guard))
  survey.stuck.has(machine.state)
    or survey.depends_on_guards.has(machine.state)
    or machine.route(finals, guard => context.has(guard)) is not none
}
