// What a survey says about every run of a machine.
part of proved

// Whatever the events and contexts, a machine that begins in a starting state never enters an
// unreachable state, and never gets from a stuck state to a final one.
pub fn survey_holds_for_every_run(
  edit machine: Machine<Int, Text, Int>,
  states: [Int],
  starts: [Int],
  finals: [Int],
  steps: [(Text, Set<Int>)],
) -> Bool {
  require starts.has(machine.state)

  claim result

  spec rows = machine.table.rows
  survey = machine.table.survey(states, starts, finals)
  var was_stuck = survey.stuck.has(machine.state)
  for (event, passing) in steps {
    invariant is_reached(machine.state, not_hidden(rows), starts)
    invariant if was_stuck { not leads_to_final(machine.state, not_hidden(rows), finals) }

    proof winning_row_is_possible(rows, machine.state, event, guard => passing.has(guard))
    spec from = machine.state
    machine.send(event, guard => passing.has(guard)) catch _ {}
    prove machine.state == from
      or leads_to(rows, from, event, guard => passing.has(guard), machine.state)
    was_stuck = was_stuck or survey.stuck.has(machine.state)
  }

  not survey.unreachable.has(machine.state) and not (was_stuck and finals.has(machine.state))
}

// From any state that such a machine can enter and that the survey doesn't report, there's a route
// to a final state in every context.
pub fn unreported_state_has_route(
  edit machine: Machine<Int, Text, Int>,
  states: [Int],
  starts: [Int],
  finals: [Int],
  steps: [(Text, Set<Int>)],
  context: Set<Int>,
) -> Bool {
  require starts.has(machine.state)

  claim result

  spec rows = machine.table.rows
  survey = machine.table.survey(states, starts, finals)
  for (event, passing) in steps {
    invariant identical(machine.table, (old machine).table)
    invariant is_reached(machine.state, not_hidden(rows), starts)

    proof winning_row_is_possible(rows, machine.state, event, guard => passing.has(guard))
    spec from = machine.state
    machine.send(event, guard => passing.has(guard)) catch _ {}
    prove machine.state == from
      or leads_to(rows, from, event, guard => passing.has(guard), machine.state)
  }

  proof safe_is_not_cut_off(rows, machine.state, finals, guard => context.has(guard))
  survey.stuck.has(machine.state)
    or survey.depends_on_guards.has(machine.state)
    or machine.route(finals, guard => context.has(guard)) is not none
}
