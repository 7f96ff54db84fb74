#!/bin/sh
# Only `send` changes a machine, and nothing changes a table. Machine's claim can't say all of that:
# it doesn't cover plain functions, and lets a method follow a row whatever its guard says. So this
# reads the package's interface, where a call has to say `edit` to change or lend what it's given.
set -eu

interface=$(stet doc statetable.stet --quiet)

# A trait's methods aren't listed, and could edit, so a line that gives either type a trait counts.
editors=$(printf '%s\n' "$interface" | grep -E '[( ]edit |^pub (Machine|Table)[< ]' | cut -d '(' -f 1)

if [ "$editors" != 'pub fn Machine.send' ]; then
  printf 'Only Machine.send should be able to edit, but these can:\n%s\n' "$editors" >&2
  exit 1
fi
