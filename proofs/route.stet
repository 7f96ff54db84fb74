// Why a breadth-first search finds the best route.
part of statetable

// These are exactly the steps from `state` by one of `events`, in the order of the state's rows.
spec fn lists_steps<State: Key + Copy, Event: Key + Copy, Guard: Copy>(
  steps: [RouteStep<State, Event>],
  rows: [Row<State, Event, Guard>],
  state: State,
  events: [Event],
  passes: fn(Guard) -> Bool,
) -> Bool {
  opaque
  is_exact = every step: RouteStep<State, Event> {
    steps.has(step) == (events.has(step.event) and is_step(step, rows, state, passes))
  }

  is_exact and every j in 0..steps.size {
    every i in 0..j {
      comes_before(steps[i].event, steps[j].event, events_of(rows, state))
    }
  }
}

spec fn has_visit<State: Key + Copy, Event: Key + Copy>(
  visits: [Visit<State, Event>],
  state: State,
) -> Bool {
  any visit in visits { visit.state == state }
}

// Every step from one of the first `count` visits leads to a state that has been seen.
spec fn is_expanded<State: Key + Copy, Event: Key + Copy, Guard: Copy>(
  visits: [Visit<State, Event>],
  count: Int,
  rows: [Row<State, Event, Guard>],
  passes: fn(Guard) -> Bool,
) -> Bool {
  opaque
  0 <= count <= visits.size and every i in 0..count {
    every step: RouteStep<State, Event> {
      if is_step(step, rows, visits[i].state, passes) { has_visit(visits, step.to) }
    }
  }
}

// The visit is a step on from an earlier one. Any step from a visit before that one, or from that
// one by an earlier event, leads to a state that was already seen.
spec fn is_next_visit<State: Key + Copy, Event: Key + Copy, Guard: Copy>(
  visit: Visit<State, Event>,
  earlier: [Visit<State, Event>],
  rows: [Row<State, Event, Guard>],
  passes: fn(Guard) -> Bool,
) -> Bool {
  opaque
  arrival = visit.arrival else return false
  if arrival.from >= earlier.size { return false }
  from = earlier[arrival.from].state
  is_step(RouteStep { event: arrival.event, to: visit.state }, rows, from, passes)
    and is_expanded(earlier, arrival.from, rows, passes)
    and every step: RouteStep<State, Event> {
      if is_step(step, rows, from, passes)
          and comes_before(step.event, arrival.event, events_of(rows, from)) {
        has_visit(earlier, step.to)
      }
    }
}

spec fn leads_back<State: Copy, Event: Copy>(visits: [Visit<State, Event>]) -> Bool {
  every at, visit in visits {
    if visit.arrival is some(arrival) { arrival.from < at }
  }
}

spec fn is_search<State: Key + Copy, Event: Key + Copy, Guard: Copy>(
  visits: [Visit<State, Event>],
  rows: [Row<State, Event, Guard>],
  start: State,
  passes: fn(Guard) -> Bool,
) -> Bool {
  visits.size > 0
    and visits[0].state == start
    and visits[0].arrival is none
    and leads_back(visits)
    and every at in 1..visits.size { is_next_visit(visits[at], visits[..at], rows, passes) }
}

spec fn has_seen_visits<State: Key + Copy, Event: Key + Copy>(
  seen: Set<State>,
  visits: [Visit<State, Event>],
) -> Bool {
  every state: State { seen.has(state) == has_visit(visits, state) }
}

// What holds each time that a search comes to the visit at `at`.
spec fn is_under_way<State: Key + Copy, Event: Key + Copy, Guard: Copy>(
  visits: [Visit<State, Event>],
  at: Int,
  seen: Set<State>,
  rows: [Row<State, Event, Guard>],
  start: State,
  targets: [State],
  passes: fn(Guard) -> Bool,
) -> Bool {
  // Take care in rewording this. The proof that the search ends has been sensitive to it, and with
  // an equivalent wording it passed only with --thorough.
  has_seen_no_target = every target in targets { not seen.has(target) }

  at <= visits.size
    and is_search(visits, rows, start, passes)
    and has_seen_no_target
    and has_seen_visits(seen, visits)
    and is_expanded(visits, at, rows, passes)
}

// Each new visit lowers this, which is why a search ends.
spec fn unseen_count<State: Key + Copy, Event: Key + Copy, Guard: Copy>(
  rows: [Row<State, Event, Guard>],
  seen: Set<State>,
) -> Int {
  rows.count(row => not seen.has(row.to))
}

// The steps by which the search arrived at a visit.
spec fn path_to<State: Copy, Event: Copy>(
  visits: [Visit<State, Event>],
  at: Int,
) -> [RouteStep<State, Event>] {
  decreases max(at, 0)

  claim result.size <= max(at, 0)

  visit = visits.get(at) else return []
  arrival = visit.arrival else return []
  if arrival.from >= at { return [] }
  path_to(visits, arrival.from) + [RouteStep { event: arrival.event, to: visit.state }]
}

proof fn next_event_is_listed<State: Key + Copy, Event: Key + Copy, Guard: Copy>(
  steps: [RouteStep<State, Event>],
  rows: [Row<State, Event, Guard>],
  state: State,
  count: Int,
  passes: fn(Guard) -> Bool,
) {
  require 0 <= count < events_of(rows, state).size
  require lists_steps(steps, rows, state, events_of(rows, state)[..count], passes)

  spec events = events_of(rows, state)
  spec event = events[count]
  spec candidates = rows_for(rows, state, event)

  claim if candidates.find_where(row => not row.is_blocked(passes)) is some(at) {
    lists_steps(
      steps + [RouteStep { event, to: candidates[at].to }],
      rows,
      state,
      events[..count + 1],
      passes,
    )
  } else {
    lists_steps(steps, rows, state, events[..count + 1], passes)
  }

  prove every step in steps { comes_before(step.event, event, events) }
}

// The next step follows a row, and a visit to its state would keep the search in order.
proof fn step_can_be_visited<State: Key + Copy, Event: Key + Copy, Guard: Copy>(
  visits: [Visit<State, Event>],
  at: Size,
  steps: [RouteStep<State, Event>],
  tried: Int,
  rows: [Row<State, Event, Guard>],
  start: State,
  passes: fn(Guard) -> Bool,
) {
  require at < visits.size, 0 <= tried < steps.size
  require is_search(visits, rows, start, passes), is_expanded(visits, at, rows, passes)
  require lists_steps(steps, rows, visits[at].state, events_of(rows, visits[at].state), passes)
  require every i in 0..tried { has_visit(visits, steps[i].to) }

  spec visit = Visit {
    state: steps[tried].to,
    arrival: some(Arrival { from: at, event: steps[tried].event }),
  }

  claim any row in rows { row.to == steps[tried].to }
  claim is_search(visits + [visit], rows, start, passes)
  claim is_expanded(visits + [visit], at, rows, passes)

  prove steps.has(steps[tried]) and is_step(steps[tried], rows, visits[at].state, passes)
  prove is_next_visit(visit, visits, rows, passes)
}

proof fn visit_is_expanded<State: Key + Copy, Event: Key + Copy, Guard: Copy>(
  visits: [Visit<State, Event>],
  at: Size,
  steps: [RouteStep<State, Event>],
  rows: [Row<State, Event, Guard>],
  passes: fn(Guard) -> Bool,
) {
  require at < visits.size, is_expanded(visits, at, rows, passes)
  require lists_steps(steps, rows, visits[at].state, events_of(rows, visits[at].state), passes)
  require every step in steps { has_visit(visits, step.to) }

  claim is_expanded(visits, at + 1, rows, passes)
}

proof fn path_is_run<State: Key + Copy, Event: Key + Copy, Guard: Copy>(
  visits: [Visit<State, Event>],
  at: Int,
  rows: [Row<State, Event, Guard>],
  start: State,
  passes: fn(Guard) -> Bool,
) {
  require 0 <= at < visits.size, is_search(visits, rows, start, passes)
  decreases at

  claim is_run(path_to(visits, at), rows, start, passes)
  claim state_after(path_to(visits, at), start, path_to(visits, at).size) == visits[at].state

  arrival = visits[at].arrival else return
  path_is_run(visits, arrival.from, rows, start, passes)
}

// A run that's better than a visit's path ends in a state that was seen before that visit.
proof fn better_run_ends_sooner<State: Key + Copy, Event: Key + Copy, Guard: Copy>(
  visits: [Visit<State, Event>],
  at: Int,
  run: [RouteStep<State, Event>],
  rows: [Row<State, Event, Guard>],
  start: State,
  passes: fn(Guard) -> Bool,
) {
  require 0 <= at < visits.size, is_search(visits, rows, start, passes)
  require is_run(run, rows, start, passes), is_better(run, path_to(visits, at), rows, start)
  decreases at

  claim has_visit(visits[..at], state_after(run, start, run.size))

  arrival = visits[at].arrival else return
  last = run.last() else return
  before = run[..run.size - 1]
  path = path_to(visits, arrival.from)
  prove path_to(visits, at) == path + [RouteStep { event: arrival.event, to: visits[at].state }]
  prove is_next_visit(visits[at], visits[..at], rows, passes)
  prove is_run(before, rows, start, passes)
  prove is_step(last, rows, state_after(before, start, before.size), passes)
  if is_better(before, path, rows, start) {
    better_run_ends_sooner(visits, arrival.from, before, rows, start, passes)
    prove is_expanded(visits[..at], arrival.from, rows, passes)
  } else {
    path_is_run(visits, arrival.from, rows, start, passes)
    prove before == path
    prove comes_before(last.event, arrival.event, events_of(rows, visits[arrival.from].state))
  }
}

proof fn path_is_best<State: Key + Copy, Event: Key + Copy, Guard: Copy>(
  visits: [Visit<State, Event>],
  at: Int,
  rows: [Row<State, Event, Guard>],
  start: State,
  targets: [State],
  passes: fn(Guard) -> Bool,
) {
  require 0 <= at < visits.size, is_search(visits, rows, start, passes)
  require targets.has(visits[at].state), every i in 0..at { not targets.has(visits[i].state) }

  claim is_best_route(path_to(visits, at), rows, start, targets, passes)

  path_is_run(visits, at, rows, start, passes)
  prove every run: List<RouteStep<State, Event>> {
    if is_run(run, rows, start, passes) and is_better(run, path_to(visits, at), rows, start) {
      not targets.has(state_after(run, start, run.size))
    }
  } by {
    better_run_ends_sooner(visits, at, run, rows, start, passes)
  }
}

// A run that's no longer than the path to the next visit ends in a state that has been seen. So if
// none of those is a target, every target is farther away than that visit.
proof fn visit_is_nearer<State: Key + Copy, Event: Key + Copy, Guard: Copy>(
  visits: [Visit<State, Event>],
  at: Size,
  rows: [Row<State, Event, Guard>],
  start: State,
  targets: [State],
  passes: fn(Guard) -> Bool,
) {
  require at < visits.size <= Size.max_items()
  require is_search(visits, rows, start, passes), is_expanded(visits, at, rows, passes)
  require every visit in visits { not targets.has(visit.state) }

  claim is_nearer(visits[at].state, rows, start, targets, passes)

  path_is_run(visits, at, rows, start, passes)
  prove every run: List<RouteStep<State, Event>> {
    if is_run(run, rows, start, passes) and 0 < run.size <= path_to(visits, at).size {
      has_visit(visits, state_after(run, start, run.size))
    }
  } by {
    better_run_ends_sooner(visits, at, run[..run.size - 1], rows, start, passes)
  }
}

proof fn search_is_cut_off<State: Key + Copy, Event: Key + Copy, Guard: Copy>(
  visits: [Visit<State, Event>],
  rows: [Row<State, Event, Guard>],
  start: State,
  targets: [State],
  passes: fn(Guard) -> Bool,
) {
  require is_search(visits, rows, start, passes), is_expanded(visits, visits.size, rows, passes)
  require every visit in visits { not targets.has(visit.state) }

  claim is_cut_off(rows, start, targets, passes)

  group = SpecSet.of(visits.map(visit => visit.state))
  prove every state: State { group.has(state) == has_visit(visits, state) }
}

internal proof fn cut_off_run_misses<State: Key + Copy, Event: Key + Copy, Guard: Copy>(
  run: [RouteStep<State, Event>],
  rows: [Row<State, Event, Guard>],
  start: State,
  targets: [State],
  passes: fn(Guard) -> Bool,
) {
  require is_run(run, rows, start, passes)

  claim if is_cut_off(rows, start, targets, passes) {
    not targets.has(state_after(run, start, run.size))
  }

  prove every group: SpecSet<State> {
    if group.has(start) and is_trap(group, rows, targets, passes) {
      every count in 0..run.size + 1 { group.has(state_after(run, start, count)) }
    }
  }
}
