# statetable

A flat state machine for Stet programs, declared as a transition table.
