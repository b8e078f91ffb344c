// How the programs in this folder check their answers and their time.

pub data WrongAnswer { what: Text }
pub data TooSlow { what: Text }

pub fn check_answer(what: Str, is_right: Bool) {
  if not is_right { fail WrongAnswer { what } }
}

// Times one job, which has to end in less than the limit.
pub type Timer { what: Text, limit: Duration, started: MonotonicTime }

pub fn Timer.start(what: Str, limit: Duration) -> Timer {
  Timer { what, limit, started: Clock.monotonic() }
}

// Call this inside a job that could otherwise go on for minutes past its limit.
pub fn Timer.check(self) {
  if Clock.monotonic() - @started >= @limit { fail TooSlow { what: @what } }
}

// Prints how long the job took, and fails if that was too long.
pub fn Timer.finish(self) {
  Console.print("{@what} in {Clock.monotonic() - @started}")
  @check()
}
