// How often an action is attempted, and how long it waits in between.

// The delay starts at `first_delay`, and doubles after each failure until it reaches `max_delay`.
// A failure may ask for a wait instead, which is kept within the same bounds.
// `max_attempts` counts the first attempt too, and `attempt_timeout` limits each one's waits. For
// no limit, set it to `forever`.
pub data Retry {
  max_attempts: Int = 5,
  first_delay: Duration = 1s,
  max_delay: Duration = forever,
  attempt_timeout: Duration = 10m,
} where max_attempts >= 1, 0s < first_delay <= max_delay, attempt_timeout > 0s

// Returns the delay that follows `previous`, which is 0s before the first retry. `wait` is what the
// failure asked for, if anything.
internal fn Retry.next_delay(self, previous: Duration, wait: Duration? = none) -> Duration {
  claim @first_delay <= result <= @max_delay
  claim result >= min(previous, @max_delay)
  claim if wait is none {
    if previous < @max_delay { result > previous } else { result == @max_delay }
  }

  claim if wait is none and previous == 0s { result == @first_delay }
  claim if wait is none and previous >= @first_delay {
    result == min(previous + previous, @max_delay)
  }

  // A wait is honored as far as it can be, and only the first delay or the previous one adds to it.
  claim if wait is some(asked) {
    min(asked, @max_delay) <= result <= max(asked, max(@first_delay, previous))
  }

  // Even a wait never makes a delay shorter than the one before.
  delay = if wait is some(asked) { max(asked, previous) } else { previous * 2 }
  delay.clamp(@first_delay, @max_delay)
}
