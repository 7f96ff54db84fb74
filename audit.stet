// Finds the gaps and slips in a table, given lists of all its states and events.
part of statetable

// The gaps and slips in a table. No pair is in both lists of pairs.
pub data Audit<State, Event> {
  // These have no row, so they're always refused, unless the table ignores the event.
  unhandled: List<(State, Event)>,
  // These have rows, but every one has a guard. They're refused whenever all of those fail, and an
  // audit can't tell whether that can happen.
  guarded_only: List<(State, Event)>,
  // These rows name a state or an event that the audit wasn't given.
  unlisted: List<UnlistedRow<State, Event>> = [],
  // These come after a row with no guard for the same state and event, so they're never taken.
  // Guards aren't compared, so it takes `repeated_guards` to find a row that repeats one.
  hidden: List<HiddenRow<State, Event>> = [],
  // These are in the table's list of events to ignore, but the audit wasn't given them.
  unlisted_ignored: List<Event> = [],
}

// `position` is the row's place in the table's rows, from 0. Its guard is left out, so that an
// audit can be compared and printed even if guards can't.
pub data UnlistedRow<State, Event> {
  position: Int,
  from: State,
  event: Event,
  to: State,
  is_from_unlisted: Bool = false,
  is_event_unlisted: Bool = false,
  is_to_unlisted: Bool = false,
}

pub data HiddenRow<State, Event> {
  position: Int,
  from: State,
  event: Event,
  to: State,
  // The position of the first row with no guard for this state and event.
  hidden_by: Int,
}

// The pairs are on the first line, and each reported row or event to ignore has a line after it.
pub Audit<State: Shown, Event: Shown> is Shown {
  fn text(self) -> Text {
    var text = "unhandled: {@unhandled}, guarded only: {@guarded_only}"
    for row in @unlisted { text.add("\n{row}") }
    for row in @hidden { text.add("\n{row}") }
    for event in @unlisted_ignored { text.add("\nignored event {describe_name(event)}: unlisted") }
    text
  }
}

pub UnlistedRow<State: Shown, Event: Shown> is Shown {
  fn text(self) -> Text {
    var names = List<Str>()
    if @is_from_unlisted { names.push("state") }
    if @is_event_unlisted { names.push("event") }
    if @is_to_unlisted { names.push("next state") }
    "{describe_row(@position, @from, @event, @to)}: unlisted {names.join(", ")}"
  }
}

pub HiddenRow<State: Shown, Event: Shown> is Shown {
  fn text(self) -> Text {
    "{describe_row(@position, @from, @event, @to)}: hidden by row {@hidden_by}"
  }
}

fn describe_row<State: Shown, Event: Shown>(
  position: Int,
  from: State,
  event: Event,
  to: State,
) -> Text {
  // A tuple quotes any Text in it, so a stray space in a name can be seen.
  names: (read State, read Event, read State) = (from, event, to)
  "row {position} {names}"
}

// Prints a name as `describe_row` does. A tuple can't have just one part, but an array quotes its
// items in the same way.
fn describe_name<Name: Shown>(name: Name) -> Text {
  names: [read Name; 1] = [name]
  "{names}".trim_prefix("[").trim_suffix("]")
}

// Looks at every pair of one of `states` and one of `events`. Pairs are reported once each, in the
// order of `states` and then of `events`. Rows and events to ignore are reported from the whole
// table, in its order, so the lists should be complete.
pub fn Table.audit(self, states: [State], events: [Event]) -> Audit<State, Event> {
  claim result.covers(@rows, (state, event) => states.has(state) and events.has(event))
  claim pairs_follow(result.unhandled, without_repeats(states), without_repeats(events))
  claim pairs_follow(result.guarded_only, without_repeats(states), without_repeats(events))
  claim lists_unlisted(result.unlisted, @rows, states, events)
  claim lists_hidden(result.hidden, @rows)
  claim result.unlisted_ignored == without_repeats(@ignored).filter(event => not events.has(event))

  listed_states = once_each(states)
  listed_events = once_each(events)
  Audit {
    ..@audit_pairs(listed_states, listed_events),
    unlisted: unlisted_rows(@rows, listed_states, listed_events),
    hidden: hidden_rows(@rows),
    unlisted_ignored: @unlisted_ignored(listed_events),
  }
}

// Fills in just an audit's two lists of pairs, which come from one pass.
fn Table.audit_pairs(self, states: Set<State>, events: Set<Event>) -> Audit<State, Event> {
  spec state_order = states.keys()
  spec event_order = events.keys()

  claim result.covers(@rows, (state, event) => states.has(state) and events.has(event))
  claim pairs_follow(result.unhandled, state_order, event_order)
  claim pairs_follow(result.guarded_only, state_order, event_order)

  var audit = Audit<State, Event> { unhandled: [], guarded_only: [] }
  for i in 0..states.size {
    invariant audit.covers(@rows, (s, e) => state_order[..i].has(s) and event_order.has(e))
    invariant pairs_follow(audit.unhandled, state_order, event_order)
    invariant pairs_follow(audit.guarded_only, state_order, event_order)

    state = states.key_at(i)
    for j in 0..events.size {
      invariant audit.covers(
        @rows,
        (s, e) => (state_order[..i].has(s) and event_order.has(e))
          or (s == state and event_order[..j].has(e)),
      )

      invariant pairs_follow(audit.unhandled, state_order, event_order)
      invariant pairs_follow(audit.guarded_only, state_order, event_order)

      proof next_pair_follows(audit.unhandled, state_order, event_order, i, j)
      proof next_pair_follows(audit.guarded_only, state_order, event_order, i, j)
      event = events.key_at(j)
      rows = look_up(@index, state, event)
      if rows.is_empty() {
        audit.unhandled.push((state, event))
      } else if rows.all(row => row.guard is not none) {
        audit.guarded_only.push((state, event))
      }
    }
  }

  prove every state: State { state_order[..states.size].has(state) == states.has(state) }
  prove every event: Event { event_order.has(event) == events.has(event) }
  audit
}

fn unlisted_rows<State: Key + Copy, Event: Key + Copy, Guard: Copy>(
  rows: [Row<State, Event, Guard>],
  states: Set<State>,
  events: Set<Event>,
) -> List<UnlistedRow<State, Event>> {
  claim lists_unlisted(result, rows, states.keys(), events.keys())

  var unlisted = List<UnlistedRow<State, Event>>()
  for position, row in rows {
    is_from_unlisted = not states.has(row.from)
    is_event_unlisted = not events.has(row.event)
    is_to_unlisted = not states.has(row.to)
    if is_from_unlisted or is_event_unlisted or is_to_unlisted {
      unlisted.push(UnlistedRow {
        position,
        from: row.from,
        event: row.event,
        to: row.to,
        is_from_unlisted,
        is_event_unlisted,
        is_to_unlisted,
      })
    }
  }

  unlisted
}

fn hidden_rows<State: Key + Copy, Event: Key + Copy, Guard: Copy>(
  rows: [Row<State, Event, Guard>],
) -> List<HiddenRow<State, Event>> {
  claim lists_hidden(result, rows)

  var first_unguarded = Map<(State, Event), Int>()
  var hidden = List<HiddenRow<State, Event>>()
  for position, row in rows {
    invariant lists_hidden(hidden, rows[..position])
    invariant every state: State, event: Event {
      first_unguarded.get((state, event)) == find_unguarded(rows[..position], state, event)
    }

    pair = (row.from, row.event)
    if first_unguarded.get(pair) is some(hidden_by) {
      hidden.push(HiddenRow { position, from: row.from, event: row.event, to: row.to, hidden_by })
    } else if row.guard is none {
      first_unguarded[pair] = position
    }
  }

  hidden
}

fn Table.unlisted_ignored(self, events: Set<Event>) -> List<Event> {
  claim result == without_repeats(@ignored).filter(event => not events.has(event))

  var unlisted = List<Event>()
  for event in @ignored_set {
    if not events.has(event) { unlisted.push(event) }
  }

  unlisted
}

// The claims above are written in terms of these definitions, which read only the declared rows.

// The audit has exactly the gaps among the pairs that were asked about, each in the right list.
pub spec fn Audit.covers<State: Key + Copy, Event: Key + Copy, Guard: Copy>(
  self,
  rows: [Row<State, Event, Guard>],
  is_asked: fn(State, Event) -> Bool,
) -> Bool {
  every state: State, event: Event {
    candidates = rows_for(rows, state, event)
    all_guarded = candidates.size > 0 and every row in candidates { row.guard is not none }
    @unhandled.has((state, event)) == (is_asked(state, event) and candidates.size == 0)
      and @guarded_only.has((state, event)) == (is_asked(state, event) and all_guarded)
  }
}

// The pairs are in the order of `states` and then of `events`, and none is repeated.
pub spec fn pairs_follow<State: Key + Copy, Event: Key + Copy>(
  pairs: [(State, Event)],
  states: [State],
  events: [Event],
) -> Bool {
  opaque
  every j in 0..pairs.size {
    every i in 0..j {
      comes_before(pairs[i].0, pairs[j].0, states)
        or (pairs[i].0 == pairs[j].0 and comes_before(pairs[i].1, pairs[j].1, events))
    }
  }
}

// The entries are exactly the rows that name something that isn't listed, in order, once each.
pub spec fn lists_unlisted<State: Key + Copy, Event: Key + Copy, Guard: Copy>(
  entries: [UnlistedRow<State, Event>],
  rows: [Row<State, Event, Guard>],
  states: [State],
  events: [Event],
) -> Bool {
  is_truthful = every entry in entries {
    rows.get(entry.position) is some(row)
      and (entry.from, entry.event, entry.to) == (row.from, row.event, row.to)
      and entry.is_from_unlisted == not states.has(row.from)
      and entry.is_event_unlisted == not events.has(row.event)
      and entry.is_to_unlisted == not states.has(row.to)
      and (entry.is_from_unlisted or entry.is_event_unlisted or entry.is_to_unlisted)
  }

  is_complete = every at, row in rows {
    (states.has(row.from) and events.has(row.event) and states.has(row.to))
      or any entry in entries { entry.position == at }
  }

  is_in_order = every i in 1..entries.size { entries[i - 1].position < entries[i].position }
  is_truthful and is_complete and is_in_order
}

// The position of the first row for this state and event that has no guard.
pub spec fn find_unguarded<State: Key + Copy, Event: Key + Copy, Guard: Copy>(
  rows: [Row<State, Event, Guard>],
  state: State,
  event: Event,
) -> Int? {
  rows.find_where(row => row.from == state and row.event == event and row.guard is none)
}

// The entries are exactly the rows that come after one with no guard for the same state and event,
// in order, once each.
pub spec fn lists_hidden<State: Key + Copy, Event: Key + Copy, Guard: Copy>(
  entries: [HiddenRow<State, Event>],
  rows: [Row<State, Event, Guard>],
) -> Bool {
  is_truthful = every entry in entries {
    rows.get(entry.position) is some(row)
      and (entry.from, entry.event, entry.to) == (row.from, row.event, row.to)
      and find_unguarded(rows, row.from, row.event) == entry.hidden_by
      and entry.hidden_by < entry.position
  }

  is_complete = every at, row in rows {
    if find_unguarded(rows, row.from, row.event) is some(first) and first < at {
      any entry in entries { entry.position == at }
    }
  }

  is_in_order = every i in 1..entries.size { entries[i - 1].position < entries[i].position }
  is_truthful and is_complete and is_in_order
}
