// Fakes for your tests. A test that says `with verdicthooks` gets new ones, and an empty queue.

// A clock that stands still until the test calls `Clock.advance`. Call `run_due` after each step.
pub shared type ManualClock { pub readonly elapsed: Duration = 0s }

pub fn ManualClock.advance(edit self, time: Duration) {
  require time >= 0s

  @elapsed += time
}

pub ManualClock is Clock {
  fn now(self) -> Moment { Moment.epoch() + @elapsed }
  fn monotonic(self) -> MonotonicTime { MonotonicTime.distant_past() + @elapsed }
  fn monotonic_micros(self) -> Int { @elapsed.micros() }
}

with Clock = replaceable(ManualClock {}), Queue = new_queue()
