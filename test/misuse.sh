#!/bin/sh
# Some rules hold only because the compiler refuses a caller that would break them. Each case here
# is a small caller, which has to be refused with the expected error.
set -eu

mkdir -p tmp
caller=tmp/misuse.stet
trap 'rm -f "$caller"' EXIT
status=0

# Checks a caller whose body is $1, and leaves what the compiler said in $report.
check() {
  cat > "$caller" <<END
import statetable { Machine, Table }

pub port Sensor {
  is_clear() pure -> Bool
}

pub fn attempt(
  edit machine: Machine<Int, Int, Int>,
  edit table: Table<Int, Int, Int>,
  edit count: Int,
) {
  $1
}
END
  report=$(stet check "$caller" 2>&1)
}

complain() {
  printf '%s\n%s\n\n' "$1" "$report" >&2
  status=1
}

accepted() {
  check "$1" || complain "This should compile: $1"
}

refused() {
  if check "$2" || ! printf '%s\n' "$report" | grep -q "error: $1:"; then
    complain "This should be refused as $1: $2"
  fi
}

# A judge can read its context and do nothing else, or `permitted` and `send` could disagree.
for call in 'machine.send(0, ' '_ = machine.permitted(' \
  '_ = table.next(0, 0, ' '_ = table.permitted(0, ' \
  '_ = machine.permitted_by_rows(' '_ = table.permitted_by_rows(0, ' \
  '_ = machine.route([0], ' '_ = table.route(0, [0], '
do
  accepted "${call}_ => count > 1)"
  refused capture-edited "${call}_ => { count += 1; count > 1 })"
  refused effect-not-allowed "${call}_ => Clock.now().ms() % 2 == 0)"

  # `pure` alone would let this through. It takes `uses nothing`.
  refused effect-not-allowed "${call}_ => Sensor.is_clear())"
done

# Nor can it read the machine that's being moved, though it can read a value from before the call.
accepted 'state = machine.state; machine.send(0, _ => state == 0)'
refused edit-overlap 'machine.send(0, _ => machine.state == 0)'

# A caller can read a machine's state and table, but can't set them.
accepted 'count = machine.state + machine.table.rows.size'
refused private-field 'machine.state = 1'
refused private-field 'machine.table = Frozen.of(table)'

# A table never changes, or its index would no longer match its rows.
accepted 'count = table.rows.size'
refused private-field 'table.rows.clear()'
refused private-field 'table.index.clear()'
accepted 'count = table.ignored.size'
refused private-field 'table.ignored.clear()'
refused private-field 'table.ignored_set.clear()'

# Only `repeated_guards` needs guards that can key a Map.
accepted 'count = table.repeated_guards().size'
accepted 'count = Table<Int, Int, F64>.new([]).audit([], []).hidden.size'
refused unmet-trait 'count = Table<Int, Int, F64>.new([]).repeated_guards().size'

exit $status
