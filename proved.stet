// This file is only here for its proofs, and the package's users can't import it. A generic
// function is proved for the types and closures that it's given, so these calls supply some.
import ./statetable { Machine, Table }

// Any context comes down to the set of guards that pass in it.
pub fn next(table: Table<Int, Text, Int>, state: Int, event: Text, passing: Set<Int>) -> Int {
  table.next(state, event, guard => passing.has(guard))
}

pub fn send(edit machine: Machine<Int, Text, Int>, event: Text, passing: Set<Int>) {
  machine.send(event, guard => passing.has(guard))
}

// An event is listed as permitted exactly when sending it in the same context succeeds.
pub fn permitted_agrees_with_send(
  edit machine: Machine<Int, Text, Int>,
  event: Text,
  passing: Set<Int>,
) -> Bool {
  claim result

  is_listed = machine.permitted(guard => passing.has(guard)).has(event)
  machine.send(event, guard => passing.has(guard)) catch _ { return not is_listed }
  is_listed
}

// An audit gives no false comfort: a pair that it doesn't report is accepted in every context.
pub fn unreported_pair_is_accepted(
  table: Table<Int, Text, Int>,
  states: [Int],
  events: [Text],
  state: Int,
  event: Text,
  passing: Set<Int>,
) -> Bool {
  require states.has(state) and events.has(event)

  claim result

  audit = table.audit(states, events)
  if audit.unhandled.has((state, event)) or audit.guarded_only.has((state, event)) { return true }
  _ = table.next(state, event, guard => passing.has(guard)) catch _ { return false }
  true
}
