// Keeps a current state beside a table, and asks the table what to do from there.
part of statetable

// A table and a current state. Only `send` changes the state.
pub type Machine<State: Key + Copy + Owned, Event: Key + Copy + Owned, Guard: Copy + Owned> {
  pub readonly table: Frozen<Table<State, Event, Guard>>,
  pub readonly state: State,
}
  // No method, even one that's added later, swaps the table or makes a move that no row declares.
  claim every method {
    identical(@table, old @table)
      and (@state == old @state
        or any row in @table.rows { row.from == old @state and row.to == @state })
  }

// Starts a machine in any state, such as one that was saved earlier. Machines that are given the
// same `Frozen.of(table)` share its memory.
pub fn Machine.new(
  take table: Frozen<Table<State, Event, Guard>>,
  take state: State,
) -> Machine<State, Event, Guard> {
  claim identical(result.table, old table) and result.state == old state

  Machine { table, state }
}

// Takes an event, by the first row that passes. If it's refused or ignored, nothing changes.
pub fn Machine.send(edit self, event: Event, passes: pure fn(Guard) -> Bool uses nothing)
    fails Refusal<State, Event, Guard> {
  claim succeeds == @table.accepts(old @state, event, passes)
  claim if succeeds { @table.goes_to(old @state, event, passes, @state) }
  claim if fails Refusal(refusal) { explains(refusal, @table.rows, @state, event, passes) }
  claim if fails or is_ignored(@table.rows, @table.ignored, old @state, event) {
    identical(self, old self)
  }

  claim identical(@table, old @table)

  @state = @table.next(@state, event, passes)
}

// Lists the events that `send` would accept now, in the same order as `Table.permitted`.
pub fn Machine.permitted(self, passes: pure fn(Guard) -> Bool uses nothing) -> List<Event> {
  claim @table.lists_permitted(result, @state, passes)

  @table.permitted(@state, passes)
}

// Lists the events that `send` would take by a row now, as `Table.permitted_by_rows` does.
pub fn Machine.permitted_by_rows(self, passes: pure fn(Guard) -> Bool uses nothing) -> List<Event> {
  claim @table.lists_permitted_by_rows(result, @state, passes)

  @table.permitted_by_rows(@state, passes)
}
