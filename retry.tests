import sim
import tasks

fn first_delays(retry: Retry, count: Size) -> List<Duration> {
  var delay = 0s
  List.filled_by(count, _ => {
    delay = retry.next_delay(delay)
    delay
  })
}

test "delays double until they reach the longest" {
  expect first_delays(Retry {}, 4) == [1s, 2s, 4s, 8s]
  expect first_delays(Retry { first_delay: 3s, max_delay: 10s }, 4) == [3s, 6s, 10s, 10s]
  expect first_delays(Retry { first_delay: 5s, max_delay: 5s }, 2) == [5s, 5s]
}

test "delays never shrink, even where doubling would overflow" (retry: Retry) {
  delays = first_delays(retry, 100)
  expect delays.is_sorted() and delays.last() == retry.max_delay
}

test "by default an action gets 5 attempts of up to 10 minutes each" {
  expect Retry {}
    == Retry { max_attempts: 5, first_delay: 1s, max_delay: forever, attempt_timeout: 10m }
}

test "a retry that couldn't work panics when it's made" {
  sim.allow_panics(1)
  (max_attempts, first_delay, max_delay, attempt_timeout) =
    each((0, 1s, 1s, 1s), (1, 0s, 1s, 1s), (1, 2s, 1s, 1s), (1, 1s, 1s, 0s))
  expect tasks.isolated(() => Retry {
    max_attempts,
    first_delay,
    max_delay,
    attempt_timeout,
  }) fails tasks.StopReport { .. }
}

test "a wait replaces the doubled delay, within the first, the previous and the longest" {
  retry = Retry { first_delay: 10s, max_delay: 100s }
  expect [-forever, 0s, 9s, 11s, 100s, 101s, forever].map(wait => retry.next_delay(0s, wait))
    == [10s, 10s, 10s, 11s, 100s, 100s, 100s]
  expect [0s, 29s, 30s, 31s, 61s].map(wait => retry.next_delay(30s, wait))
    == [30s, 30s, 30s, 31s, 61s]
}
