fn first_delays(retry: Retry, count: Size) -> List<Duration> {
  var delay = 0s
  List.filled_by(count, _ => {
    delay = retry.next_delay(delay)
    delay
  })
}

test "delays double until they reach the longest" {
  expect first_delays(Retry {}, 4) == [1s, 2s, 4s, 8s]
  expect first_delays(Retry { first_delay: 3s, max_delay: 10s }, 4) == [3s, 6s, 10s, 10s]
  expect first_delays(Retry { first_delay: 5s, max_delay: 5s }, 2) == [5s, 5s]
}

test "delays never shrink, even where doubling would overflow" (retry: Retry) {
  delays = first_delays(retry, 100)
  expect delays.is_sorted() and delays.last() == retry.max_delay
}
