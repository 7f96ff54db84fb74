// Finds the shortest run of events that leads to a target.
part of statetable

// Sending `event` leads to the state `to`.
pub data RouteStep<State, Event> { event: Event, to: State }

pub RouteStep<State: Shown, Event: Shown> is Shown {
  fn text(self) -> Text { "{@event} → {@to}" }
}

// Returns the shortest run of events that leads from `state` to any of `targets`, if the context
// doesn't change on the way. It has no steps if `state` is a target, and is none if no target can
// be reached. Of two equally short runs, it's the one whose event comes first in `permitted` at the
// first step where they differ. It judges guards in states that are nearer than every target, so
// `passes` has to cope with those of states other than `state`.
pub fn Table.route(
  self,
  state: State,
  targets: [State],
  passes: pure fn(Guard) -> Bool uses nothing,
) -> List<RouteStep<State, Event>>? {
  claim if result is some(steps) { is_best_route(steps, @rows, state, targets, passes) }
  claim if result is none { is_cut_off(@rows, state, targets, passes) }
  claim terminates

  wanted = Set.of(targets)
  if wanted.has(state) { return [] }

  // The search is breadth first, and tries a state's events in the order of `permitted`. So each
  // state is first seen by its best route, and those with better routes are visited sooner.
  var visits: List<Visit<State, Event>> = [Visit { state, arrival: none }]
  var seen = Set.of([state])
  var at: Size = 0
  while at < visits.size {
    // The proof that this ends depends on how `is_under_way` words "no target has been seen".
    invariant is_under_way(visits, at, seen, @rows, state, targets, passes)
    decreases unseen_count(@rows, seen) + visits.size - at

    spec work_left = unseen_count(@rows, seen) + visits.size
    proof visit_is_nearer(visits, at, @rows, state, targets, passes)

    steps = @steps_from(visits[at].state, passes)
    for tried, step in steps {
      invariant is_under_way(visits, at, seen, @rows, state, targets, passes)
      invariant unseen_count(@rows, seen) + visits.size <= work_left

      proof step_can_be_visited(visits, at, steps, tried, @rows, state, passes)
      if not seen.add(step.to) { continue }
      visits.push(Visit { state: step.to, arrival: Arrival { from: at, event: step.event } })
      if wanted.has(step.to) {
        proof path_is_best(visits, visits.size - 1, @rows, state, targets, passes)
        return retrace(visits, visits.size - 1)
      }
    }

    proof visit_is_expanded(visits, at, steps, @rows, passes)
    at += 1
  }

  proof search_is_cut_off(visits, @rows, state, targets, passes)
  none
}

// Returns the route from the current state, as `Table.route` does. The machine doesn't move.
pub fn Machine.route(
  self,
  targets: [State],
  passes: pure fn(Guard) -> Bool uses nothing,
) -> List<RouteStep<State, Event>>? {
  claim if result is some(steps) { is_best_route(steps, @table.rows, @state, targets, passes) }
  claim if result is none { is_cut_off(@table.rows, @state, targets, passes) }
  claim terminates

  @table.route(@state, targets, passes)
}

// A state that a search has seen. Only the one that it began in has no arrival.
data Visit<State, Event> { state: State, arrival: Arrival<Event>? }

// `from` is the position of the earlier visit, whose state `event` leads on from.
data Arrival<Event> { from: Size, event: Event }

// Lists each permitted event that has a row, in order, with the state that it leads to. It asks
// `next`, so that a step goes just where sending its event would, and a refusal only means that the
// event isn't a step. Starting from `permitted_by_rows` would judge the guards twice, since that
// doesn't say where an event leads.
fn Table.steps_from(
  self,
  state: State,
  passes: pure fn(Guard) -> Bool uses nothing,
) -> List<RouteStep<State, Event>> {
  claim lists_steps(result, @rows, state, events_of(@rows, state), passes)

  by_event = @index.get(state) else return []
  var steps = List<RouteStep<State, Event>>()
  for at, event in by_event.keys() {
    invariant lists_steps(steps, @rows, state, events_of(@rows, state)[..at], passes)

    // The state has a row for this event, so the list of events to ignore makes no difference.
    prove not is_ignored(@rows, @ignored, state, event)
    proof next_event_is_listed(steps, @rows, state, at, passes)
    to = @next(state, event, passes) catch _ { continue }
    steps.push(RouteStep { event, to })
  }

  steps
}

// Follows the arrivals back from the visit at `end`, and returns their steps from the start. Each
// is from an earlier visit, so one pass finds them all.
fn retrace<State: Copy, Event: Copy>(
  visits: [Visit<State, Event>],
  end: Size,
) -> List<RouteStep<State, Event>> {
  proved require end < visits.size and leads_back(visits)
  claim result == path_to(visits, end)

  var steps = List<RouteStep<State, Event>>()
  var wanted = end
  for at, visit in reverse visits {
    invariant wanted < visits.size and (wanted < at or visits[wanted].arrival is none)
    invariant path_to(visits, wanted) + steps.reversed() == path_to(visits, end)

    if at == wanted and visit.arrival is some(arrival) {
      steps.push(RouteStep { event: arrival.event, to: visit.state })
      wanted = arrival.from
    }
  }

  steps.reverse()
  steps
}

// The claims above are written in terms of these definitions, which read only the declared rows.

// Sending the step's event from `state` succeeds, and leads to the step's state.
pub spec fn is_step<State: Key + Copy, Event: Key + Copy, Guard: Copy>(
  step: RouteStep<State, Event>,
  rows: [Row<State, Event, Guard>],
  state: State,
  passes: fn(Guard) -> Bool,
) -> Bool {
  opaque
  leads_to(rows, state, step.event, passes, step.to)
}

// Where a run from `start` is after `count` of its steps.
pub spec fn state_after<State: Key + Copy, Event: Key + Copy>(
  steps: [RouteStep<State, Event>],
  start: State,
  count: Int,
) -> State {
  if steps.get(count - 1) is some(step) { step.to } else { start }
}

pub spec fn is_run<State: Key + Copy, Event: Key + Copy, Guard: Copy>(
  steps: [RouteStep<State, Event>],
  rows: [Row<State, Event, Guard>],
  start: State,
  passes: fn(Guard) -> Bool,
) -> Bool {
  every at, step in steps { is_step(step, rows, state_after(steps, start, at), passes) }
}

// `a` is shorter than `b`, or is as short and has the earlier event where they first differ.
pub spec fn is_better<State: Key + Copy, Event: Key + Copy, Guard: Copy>(
  a: [RouteStep<State, Event>],
  b: [RouteStep<State, Event>],
  rows: [Row<State, Event, Guard>],
  start: State,
) -> Bool {
  a.size < b.size
    or (a.size == b.size and any at in 0..a.size {
      a[..at] == b[..at]
        and comes_before(a[at].event, b[at].event, events_of(rows, state_after(a, start, at)))
    })
}

// The steps are a run that ends in a target, and no such run is better.
pub spec fn is_best_route<State: Key + Copy, Event: Key + Copy, Guard: Copy>(
  steps: [RouteStep<State, Event>],
  rows: [Row<State, Event, Guard>],
  start: State,
  targets: [State],
  passes: fn(Guard) -> Bool,
) -> Bool {
  is_run(steps, rows, start, passes)
    and targets.has(state_after(steps, start, steps.size))
    and every other: List<RouteStep<State, Event>> {
      if is_run(other, rows, start, passes) and targets.has(state_after(other, start, other.size)) {
        not is_better(other, steps, rows, start)
      }
    }
}

// Some run ends in `state`, and is shorter than every run that ends in a target.
pub spec fn is_nearer<State: Key + Copy, Event: Key + Copy, Guard: Copy>(
  state: State,
  rows: [Row<State, Event, Guard>],
  start: State,
  targets: [State],
  passes: fn(Guard) -> Bool,
) -> Bool {
  opaque
  any run: List<RouteStep<State, Event>> {
    is_run(run, rows, start, passes)
      and state_after(run, start, run.size) == state
      and every other: List<RouteStep<State, Event>> {
        if is_run(other, rows, start, passes)
            and targets.has(state_after(other, start, other.size)) {
          run.size < other.size
        }
      }
  }
}

// `start` is in a group of states that has no target, and that no step leaves.
pub spec fn is_cut_off<State: Key + Copy, Event: Key + Copy, Guard: Copy>(
  rows: [Row<State, Event, Guard>],
  start: State,
  targets: [State],
  passes: fn(Guard) -> Bool,
) -> Bool {
  opaque
  any group: SpecSet<State> { group.has(start) and is_trap(group, rows, targets, passes) }
}

pub spec fn is_trap<State: Key + Copy, Event: Key + Copy, Guard: Copy>(
  group: SpecSet<State>,
  rows: [Row<State, Event, Guard>],
  targets: [State],
  passes: fn(Guard) -> Bool,
) -> Bool {
  (every target in targets { not group.has(target) })
    and every state: State, step: RouteStep<State, Event> {
      if group.has(state) and is_step(step, rows, state, passes) { group.has(step.to) }
    }
}
