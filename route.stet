// Finds the shortest run of events that leads to a target.
part of statetable

// Sending `event` leads to the state `to`.
pub data RouteStep<State, Event> { event: Event, to: State }

pub RouteStep<State: Shown, Event: Shown> is Shown {
  fn text(self) -> Text { "{@event} → {@to}" }
}

// Returns the shortest run of events that leads from `state` to any of `targets`, if the context
// doesn't change on the way. It has no steps if `state` is a target, and is none if no target can
// be reached. Of two equally short runs, it's the one whose event comes first in `permitted` at the
// first step where they differ.
pub fn Table.route(
  self,
  state: State,
  targets: [State],
  passes: pure fn(Guard) -> Bool uses nothing,
) -> List<RouteStep<State, Event>>? {
  wanted = Set.of(targets)

  // The search is breadth first, and tries a state's events in the order of `permitted`. So each
  // state is first seen by its best route, and those with better routes are visited sooner.
  var visits: List<Visit<State, Event>> = [Visit { state, arrival: none }]
  var seen = Set.of([state])
  var at: Size = 0
  while at < visits.size {
    if wanted.has(visits[at].state) { return retrace(visits, at) }
    for step in @steps_from(visits[at].state, passes) {
      if seen.add(step.to) {
        visits.push(Visit { state: step.to, arrival: Arrival { from: at, event: step.event } })
      }
    }

    at += 1
  }

  none
}

// Returns the route from the current state, as `Table.route` does. The machine doesn't move.
pub fn Machine.route(
  self,
  targets: [State],
  passes: pure fn(Guard) -> Bool uses nothing,
) -> List<RouteStep<State, Event>>? {
  @table.route(@state, targets, passes)
}

// A state that a search has seen. Only the one that it began in has no arrival.
data Visit<State, Event> { state: State, arrival: Arrival<Event>? }

// `from` is the position of the earlier visit, whose state `event` leads on from.
data Arrival<Event> { from: Size, event: Event }

// Lists each permitted event, in order, with the state that it leads to.
fn Table.steps_from(
  self,
  state: State,
  passes: fn(Guard) -> Bool,
) -> List<RouteStep<State, Event>> {
  by_event = @index.get(state) else return []
  var steps = List<RouteStep<State, Event>>()
  for event, rows in by_event {
    if rows.first_where(row => row.is_open(passes)) is some(row) {
      steps.push(RouteStep { event, to: row.to })
    }
  }

  steps
}

// Follows the arrivals back from the visit at `end`, and returns their steps from the start.
fn retrace<State: Copy, Event: Copy>(
  visits: [Visit<State, Event>],
  end: Size,
) -> List<RouteStep<State, Event>> {
  var steps = List<RouteStep<State, Event>>()
  var at = end
  while visits[at].arrival is some(arrival) {
    steps.push(RouteStep { event: arrival.event, to: visits[at].state })
    at = arrival.from
  }

  steps.reverse()
  steps
}
