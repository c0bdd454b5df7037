// How often an action is attempted, and how long it waits in between.

// The delay starts at `first_delay`, and doubles after each failure until it reaches `max_delay`.
// `max_attempts` counts the first attempt too, and `attempt_timeout` limits each one's waits. For
// no limit, set it to `forever`.
pub data Retry {
  max_attempts: Int = 5,
  first_delay: Duration = 1s,
  max_delay: Duration = forever,
  attempt_timeout: Duration = 10m,
} where max_attempts >= 1, 0s < first_delay <= max_delay, attempt_timeout > 0s

// Returns the delay that follows `previous`, which is 0s before the first retry.
internal fn Retry.next_delay(self, previous: Duration) -> Duration {
  claim @first_delay <= result <= @max_delay
  claim if previous < @max_delay { result > previous } else { result == @max_delay }
  claim if previous == 0s { result == @first_delay }
  claim if previous >= @first_delay { result == min(previous + previous, @max_delay) }

  (previous * 2).clamp(@first_delay, @max_delay)
}
