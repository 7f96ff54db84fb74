// What a route says about sending events, and which guards finding it judges.
part of proved

// Sending a route's events in order succeeds at each step, visits the states that it gives, and
// ends in a target.
pub fn machine_follows_route(
  edit machine: Machine<Int, Text, Int>,
  targets: [Int],
  passing: Set<Int>,
) -> Bool {
  claim result

  spec start = machine.state
  steps = machine.route(targets, guard => passing.has(guard)) else return true
  for at, step in steps {
    invariant identical(machine.table, (old machine).table)
    invariant machine.state == state_after(steps, start, at)

    prove is_step(step, machine.table.rows, machine.state, guard => passing.has(guard))
    machine.send(step.event, guard => passing.has(guard)) catch _ { return false }
    if machine.state != step.to { return false }
  }

  targets.has(machine.state)
}

// If sending some events takes a machine to a target, there was a route with no more steps than
// that. So no run is shorter than a route, and "no route" means that none reaches a target.
pub fn no_run_beats_route(
  edit machine: Machine<Int, Text, Int>,
  targets: [Int],
  passing: Set<Int>,
  events: [Text],
) -> Bool {
  claim result

  spec start = machine.state
  spec rows = machine.table.rows
  route = machine.route(targets, guard => passing.has(guard))
  var run = List<RouteStep<Int, Text>>()
  for at, event in events {
    invariant identical(machine.table, (old machine).table)
    invariant run.size <= at and machine.state == state_after(run, start, run.size)
    invariant is_run(run, rows, start, guard => passing.has(guard))

    from = machine.state
    machine.send(event, guard => passing.has(guard)) catch _ { continue }
    if machine.state == from { continue }  // An ignored event isn't a step.
    step = RouteStep { event, to: machine.state }
    prove is_step(step, rows, from, guard => passing.has(guard))
    run.push(step)
  }

  proof cut_off_run_misses(run, rows, start, targets, guard => passing.has(guard))
  not targets.has(machine.state) or (route is some(steps) and steps.size <= events.size)
}

// Finding a route judges only the guards of states that are nearer than every target. So it judges
// none in a state that's as far from the start as the route's end, or farther.
pub fn route_judges_nearer_states(
  table: Table<Int, Text, Int>,
  start: Int,
  targets: [Int],
  passing: Set<Int>,
) -> Bool {
  claim before judge(guard, _) {
    is_of_nearer_state(guard, table.rows, start, targets, passing)
  }

  proof nearer_rows_are_in_table(table.rows, start, targets, passing)
  table.route(start, targets, guard => judge(guard, passing)) is not none
}

pub fn machine_route_judges_nearer_states(
  machine: Machine<Int, Text, Int>,
  targets: [Int],
  passing: Set<Int>,
) -> Bool {
  claim before judge(guard, _) {
    is_of_nearer_state(guard, machine.table.rows, machine.state, targets, passing)
  }

  proof nearer_rows_are_in_table(machine.table.rows, machine.state, targets, passing)
  machine.route(targets, guard => judge(guard, passing)) is not none
}

// The guard is on a row whose state can be reached, in fewer steps than any target.
spec fn is_of_nearer_state(
  guard: Int,
  rows: [Row<Int, Text, Int>],
  start: Int,
  targets: [Int],
  passing: Set<Int>,
) -> Bool {
  opaque
  any row in rows {
    row.guard == guard and is_nearer(row.from, rows, start, targets, g => passing.has(g))
  }
}
