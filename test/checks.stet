// How the speed scripts check their answers and their time. It has no main, so it isn't a script.

pub data WrongAnswer { what: Text }
pub data TooSlow { what: Text }

pub fn expect_right(what: Str, is_right: Bool) {
  if not is_right { fail WrongAnswer { what } }
}

// A time limit that one answer or several have to keep between them.
pub type Deadline { start: MonotonicTime, limit: Duration }

pub fn Deadline.new(limit: Duration) -> Deadline { Deadline { start: Clock.monotonic(), limit } }

// A long loop calls this each time around, so that it fails at the limit, and not minutes later.
pub fn Deadline.expect_in_time(self, what: Str, is_right: Bool) {
  expect_right(what, is_right)
  if Clock.monotonic() - @start > @limit { fail TooSlow { what } }
}

// Gives one answer a time limit of its own.
pub fn expect_soon(what: Str, limit: Duration, is_right: fn() -> Bool) {
  deadline = Deadline.new(limit)
  deadline.expect_in_time(what, is_right())
}
