// Failures that ask for a wait.

import error
import json
import runs
import tasks
import verdicthooks { Hooks, PromotionRefused, Retry, RetryAfter, actions, check_promotion }
import ./helpers {
  Traffic, ask_for, be_busy, is_refused, numbers_called, report, run_due, succeed, undo_of,
}

with verdicthooks

const usual = Retry { first_delay: 10s }

test "a retry is due once the wait is over, and no sooner" {
  _ = report(retry: usual)
  run_due(() => ask_for(45s))
  expect undo_of() == "is retrying in 45s, attempts: 1 of 5, last error: rate limited"
  expect check_promotion("api-2.4") fails PromotionRefused { rollbacks: [undo], .. }
    and undo.next_attempt_in == 45s

  for step in [44s, 1s - 1us] {
    Clock.advance(step)
    run_due(succeed)
    expect Traffic.undo.calls.size == 1
  }

  Clock.advance(1us)
  run_due(succeed)
  expect numbers_called() == [1, 2] and not is_refused()
}

// Has each failure ask for its wait, if it has one, and returns the second of each attempt.
fn seconds_of_attempts(waits: [Duration?; 5]) -> List<Int> {
  _ = report(retry: usual)
  var seconds = List<Int>()
  for second in 0..1000 {
    wait = waits[min(seconds.size, 4)]
    run_due(() => if wait is some(time) { ask_for(time) } else { be_busy() })
    if Traffic.undo.calls.size > seconds.size { seconds.push(second) }
    Clock.advance(1s)
  }

  seconds
}

test "a wait may be later or sooner than the usual delay, and doubling goes on from it" {
  expect seconds_of_attempts([30s, 40s, none, none, none]) == [0, 30, 70, 150, 310]
}

test "a wait never makes a delay shorter than the one before" {
  expect seconds_of_attempts([60s, 20s, none, 0s, none]) == [0, 60, 120, 240, 360]
}

test "a wait counts as no more than the longest delay" {
  _ = report(retry: Retry { ..usual, max_delay: 60s })
  run_due(() => ask_for(1h))
  expect undo_of() == "is retrying in 60s, attempts: 1 of 5, last error: rate limited"

  Clock.advance(60s)
  run_due(be_busy)
  expect undo_of() == "is retrying in 60s, attempts: 2 of 5, last error: busy"
}

test "a wait counts as no less than the first delay, and doubling goes on from that" {
  _ = report(retry: Retry { ..usual, max_delay: 60s })
  wait = each(3s, 0s, -5s, -forever)
  run_due(() => ask_for(wait))
  expect undo_of() == "is retrying in 10s, attempts: 1 of 5, last error: rate limited"

  Clock.advance(10s)
  run_due(be_busy)
  expect undo_of() == "is retrying in 20s, attempts: 2 of 5, last error: busy"
}

test "a last attempt that asks for a wait is abandoned" {
  _ = report(retry: Retry { ..usual, max_attempts: 2 })
  run_due(() => ask_for(30s))
  Clock.advance(30s)
  run_due(() => ask_for(90s, "still limited"))
  for step in [0s, 90s, 24h] {
    Clock.advance(step)
    run_due(succeed)
    expect undo_of() == "is abandoned, attempts: 2 of 2, last error: still limited"
    expect actions()[0].next_attempt_in is none and is_refused() and Traffic.undo.calls.size == 2
  }
}

test "a wait is counted from the end of its attempt" {
  _ = report(retry: usual)
  run_due(() => {
    Clock.advance(20s)
    ask_for(45s)
  })

  expect actions()[0].next_attempt_in == 45s
}

test "a wait counts even if its attempt has timed out or been canceled" {
  (limit, why) = each((1h, "the attempt timed out"), (1m, "the attempt was canceled"))
  _ = report(retry: usual)
  tasks.limit_waits(limit, () => run_due(() => {
    _ = tasks.sleep(forever)
    ask_for(45s)
  }))

  expect undo_of() == "is retrying in 45s, attempts: 1 of 5, last error: {why}: rate limited"
}

test "the longest wait that there is doesn't overflow" {
  longest = Duration.from_seconds(Int.max_value())
  _ = report(retry: usual)
  _ = report("web-1.0", retry: Retry { ..usual, max_delay: longest })
  run_due(() => ask_for(longest))
  expect actions().filter_map(action => action.next_attempt_in) == [forever, longest]
  expect json.encode(actions()[0]).contains(`"next_attempt_in":1000000000,`)

  Clock.advance(forever - 1us)
  run_due(succeed)
  expect Traffic.undo.calls.size == 2 and is_refused()
}

test "a wait inside another kind of failure is ignored unless the action passes it on" {
  limited = error.with_retry_after(error.new(429, "rate limited"), 45s)
  runs.keeping(() => {
    var hooks = Hooks()
    hooks.on(:failed, :rollback, "as it was", _ => fail limited)
    hooks.on(:failed, :rollback, "passed on", _ => {
      fail RetryAfter { reason: "{limited}", wait: limited.wait() }
    })

    hooks.report("api-2.4", "10%", :failed)
    hooks.run_due()
  })

  expect actions().filter_map(action => action.next_attempt_in) == [1s, 45s]
}
