// Times the cases of the scripts here, and reports on them.

pub type Stopwatch { case: Text, limit: Duration?, started: MonotonicTime }

pub type Failure = too_slow(Text, Duration) | wrong(Text, Text)

Failure is Shown {
  fn text(self) -> Text {
    match self {
      :too_slow(case, limit) => "{case}: it has to take less than {limit}"
      :wrong(case, answer) => "{case}: wrong answer: {answer}"
    }
  }
}

pub fn Stopwatch.start(case: Str, limit: Duration? = none) -> Stopwatch {
  Stopwatch { case, limit, started: Clock.monotonic() }
}

// Prints what the case found and how long that took, and fails if it reached its limit.
pub fn Stopwatch.stop(self, found: Str) {
  time = Clock.monotonic() - @started
  Console.print("{@case}: {found} in {time.ms()} ms")
  if @limit is some(limit) and time >= limit { fail Failure.too_slow(@case, limit) }
}

pub fn Stopwatch.wrong(self, answer: Str) -> Failure { :wrong(@case, answer) }
