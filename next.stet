// Decides where an event leads from a state, or why it's refused.
part of statetable

// Says which event was refused, in which state, and why.
pub data Refusal<State, Event, Guard> { state: State, event: Event, reason: Reason<Guard> }

pub type Reason<Guard> =
  // The table has no row for this state and event, and doesn't ignore the event.
  | no_row
  // It has some, and every one's guard failed. These are the guards, in the table's order.
  | guards_failed(List<Guard>)

pub Refusal<State: Shown, Event: Shown, Guard: Shown> is Shown {
  fn text(self) -> Text { "{@event} was refused in state {@state}: {@reason}" }
}

pub Reason<Guard: Shown> is Shown {
  fn text(self) -> Text {
    match self {
      :no_row => "no row applies"
      :guards_failed(guards) => "these guards failed: {guards}"
    }
  }
}

// Returns the state that `event` leads to from `state`, by the first row that passes. Guards are
// judged in the table's order, and none is judged after that row. An ignored event leads to
// `state`.
pub fn Table.next(
  self,
  state: State,
  event: Event,
  passes: pure fn(Guard) -> Bool uses nothing,
) -> State fails Refusal<State, Event, Guard> {
  claim succeeds == @accepts(state, event, passes)
  claim if succeeds { @goes_to(state, event, passes, result) }
  claim if fails Refusal(refusal) { explains(refusal, @rows, state, event, passes) }

  // It never makes up a move, or gets past a guard that failed.
  claim if succeeds and not (is_ignored(@rows, @ignored, state, event) and result == state) {
    any row in @rows {
      row.from == state
        and row.event == event
        and row.to == result
        and not (row.guard is some(guard) and not passes(guard))
    }
  }

  rows = look_up(@index, state, event)
  prove can_take(@rows, state, event, passes) == rows.any(row => not row.is_blocked(passes))
  if rows.is_empty() {
    if @ignored_set.has(event) { return state }
    fail Refusal { state, event, reason: :no_row }
  }

  if rows.first_where(row => row.is_open(passes)) is some(row) { return row.to }
  fail Refusal { state, event, reason: :guards_failed(rows.filter_map(row => row.guard)) }
}

fn Row.is_open(self, passes: fn(Guard) -> Bool) -> Bool {
  if @guard is some(guard) { passes(guard) } else { true }
}

// The claims above are written in terms of these definitions, which read only the declared rows.

// The event is ignored in this state, or has a row that passes.
pub spec fn Table.accepts(self, state: State, event: Event, passes: fn(Guard) -> Bool) -> Bool {
  is_ignored(@rows, @ignored, state, event) or can_take(@rows, state, event, passes)
}

// An ignored event stays in `state`, and any other goes where its first row that passes leads.
pub spec fn Table.goes_to(
  self,
  state: State,
  event: Event,
  passes: fn(Guard) -> Bool,
  to: State,
) -> Bool {
  if is_ignored(@rows, @ignored, state, event) {
    to == state
  } else {
    leads_to(@rows, state, event, passes, to)
  }
}

// The event is in the list, and the state has no row for it.
pub spec fn is_ignored<State: Key + Copy, Event: Key + Copy, Guard: Copy>(
  rows: [Row<State, Event, Guard>],
  ignored: [Event],
  state: State,
  event: Event,
) -> Bool {
  ignored.has(event) and rows_for(rows, state, event).size == 0
}

pub spec fn Row.is_blocked(self, passes: fn(Guard) -> Bool) -> Bool {
  @guard is some(guard) and not passes(guard)
}

// Some row for this state and event passes.
pub spec fn can_take<State: Key + Copy, Event: Key + Copy, Guard: Copy>(
  rows: [Row<State, Event, Guard>],
  state: State,
  event: Event,
  passes: fn(Guard) -> Bool,
) -> Bool {
  any row in rows {
    row.from == state and row.event == event and not row.is_blocked(passes)
  }
}

// The first row for this state and event that passes has `to` as its next state.
pub spec fn leads_to<State: Key + Copy, Event: Key + Copy, Guard: Copy>(
  rows: [Row<State, Event, Guard>],
  state: State,
  event: Event,
  passes: fn(Guard) -> Bool,
  to: State,
) -> Bool {
  candidates = rows_for(rows, state, event)
  candidates.find_where(row => not row.is_blocked(passes)) is some(at) and candidates[at].to == to
}

pub spec fn explains<State: Key + Copy, Event: Key + Copy, Guard: Copy>(
  refusal: Refusal<State, Event, Guard>,
  rows: [Row<State, Event, Guard>],
  state: State,
  event: Event,
  passes: fn(Guard) -> Bool,
) -> Bool {
  candidates = rows_for(rows, state, event)
  refusal.state == state and refusal.event == event and match refusal.reason {
    :no_row => candidates.size == 0
    :guards_failed(guards) => guards.size == candidates.size > 0 and every at, guard in guards {
      identical(candidates[at].guard, some(guard)) and not passes(guard)
    }
  }
}
