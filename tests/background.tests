// These tests use Stet's simulated time, since a runner that sleeps needs a clock that moves.

import cores
import error
import runs
import sim
import system { FakeDisk, FakeLog }
import tasks
import verdicthooks {
  Hooks, PromotionRefused, Queue, Receipt, Retry, actions, check_promotion, open_queue,
}
import ./helpers { ask_for, folder }
import ./time_helpers { StartLog, Starts, log_start, seconds_of_starts, starts_of }

with Queue = verdicthooks.new_queue(), Starts = StartLog {}

// The rollback takes a second, and works at its third attempt.
fn flaky_rollback(retry: Retry = Retry {}) -> Hooks {
  var hooks = Hooks()
  hooks.on(:failed, :rollback, "roll back", retry, attempt => {
    log_start(attempt)
    _ = tasks.sleep(1s)
    if attempt.number < 3 { fail error.other("busy") }
  })

  hooks
}

test "a sleeping runner wakes for each retry and each new verdict" {
  sim.set_max_delay(0ms)
  start = Clock.monotonic()
  runs.keeping(() => {
    hooks = flaky_rollback(Retry { first_delay: 10s })
    tasks.cancel_when(
      () => {
        _ = tasks.sleep(5s)
        hooks.report("api", "10%", :failed)
        _ = tasks.sleep(3s)
        hooks.report("web", "10%", :failed)
        _ = tasks.sleep(1h)
      },
      () => hooks.run_until_canceled(),
    )
  })

  expect seconds_of_starts("api", start) == [5, 16, 37]
  expect seconds_of_starts("web", start) == [8, 19, 40]
}

test "a runner wakes when a wait is over, on a queue that was saved a day ago"
    with Fs, Disk, FileInfo, FileControl = FakeDisk.new(), Log = FakeLog.new() {
  sim.set_max_delay(0ms)
  with Queue = open_queue(folder()) {
    _ = runs.keeping(() => Hooks().report("web-1.0", "10%", :pass))
  }

  _ = tasks.sleep(24h)
  start = Clock.monotonic()
  with Queue = open_queue(folder()) {
    runs.keeping(() => {
      var hooks = Hooks()
      hooks.on(:failed, :rollback, "undo", Retry { first_delay: 10s }, attempt => {
        log_start(attempt)
        if attempt.number == 1 { ask_for(30s) }
      })

      tasks.cancel_when(
        () => {
          _ = tasks.sleep(5s)
          hooks.report("api-2.4", "10%", :failed)
          _ = tasks.sleep(1h)
        },
        () => hooks.run_until_canceled(),
      )
    })

    expect seconds_of_starts("api-2.4", start) == [5, 35] and actions()[0].state is :done
  }
}

test "a runner that has been idle for a year still wakes, and a retry can be weeks away" {
  sim.set_max_delay(0ms)
  start = Clock.monotonic()
  runs.keeping(() => {
    hooks = flaky_rollback(Retry { first_delay: 14 * 24h })
    tasks.cancel_when(
      () => {
        _ = tasks.sleep(365 * 24h)
        hooks.report("api", "10%", :failed)
        _ = tasks.sleep(365 * 24h)
      },
      () => hooks.run_until_canceled(),
    )
  })

  expect starts_of("api").map(call => (call.time - start) / 24h) == [365, 379, 407]
}

test "a sleeping runner wakes for a retry that run_due left behind" {
  sim.set_max_delay(0ms)
  start = Clock.monotonic()
  runs.keeping(() => {
    hooks = flaky_rollback(Retry { first_delay: 10s })
    hooks.report("api", "10%", :failed)
    _ = tasks.all(
      () => hooks.run_due(),
      () => {
        _ = tasks.sleep(500ms)
        tasks.limit_waits(1h, () => hooks.run_until_canceled())
      },
    )
  })

  expect seconds_of_starts("api", start) == [0, 11, 32]
}

test "an announcement that hangs doesn't hold up a rollback" {
  runs.keeping(() => {
    var hooks = flaky_rollback()
    hooks.on(:degraded, :announcement, "hang", _ => { _ = tasks.sleep(forever) })
    hooks.report("api", "10%", :degraded)
    hooks.report("api", "10%", :failed)
    tasks.cancel_when(
      () => {
        _ = tasks.sleep(1m)
        expect actions().map(action => action.state) == [:running, :done]
        expect check_promotion("api") succeeds
      },
      () => hooks.run_until_canceled(),
    )
  })
}

test "a timeout keeps a hanging announcement from stalling a loop that calls run_due" {
  sim.set_max_delay(0ms)
  start = Clock.monotonic()
  runs.keeping(() => {
    var hooks = flaky_rollback()
    retry = Retry { max_attempts: 1, attempt_timeout: 1m }
    hooks.on(:failed, :announcement, "hang", retry, _ => { _ = tasks.sleep(forever) })
    hooks.report("api", "10%", :failed)
    for _ in 0..3 {
      hooks.run_due()
      _ = tasks.sleep(10s)
    }
  })

  // The first retry was due at 2 s, but the first call lasted until the announcement timed out.
  expect seconds_of_starts("api", start) == [0, 70, 81]
  expect check_promotion("api") succeeds
}

// A test's pool stops at 8,192 tasks whatever it's asked for, so test/hanging.stet goes past that.
test "a rollback starts however many announcements hang" {
  is_in_background = each(true, false)
  runs.keeping(() => {
    var hooks = Hooks()
    no_limit = Retry { attempt_timeout: forever }
    hooks.on(:degraded, :announcement, "hang", no_limit, _ => { _ = tasks.sleep(forever) })
    hooks.on(:failed, :rollback, "roll back", _ => {})
    for stage in 0..1_000 { hooks.report("api", "{stage}", :degraded) }
    hooks.report("api", "10%", :failed)
    tasks.cancel_when(
      () => {
        _ = tasks.sleep(1h)
        expect actions().count(action => action.state is :running) == 1_000
        expect check_promotion("api") succeeds
      },
      () => if is_in_background { hooks.run_until_canceled() } else { hooks.run_due() },
    )
  })
}

test "cores that report and run at once make each attempt once" {
  simulate(only: [], () => {
    receipts = cores.map([0, 1, 2], _ => runs.keeping(() => {
      hooks = flaky_rollback()
      receipt = hooks.report("api", "10%", :failed)
      tasks.limit_waits(1h, () => hooks.run_until_canceled())
      receipt
    }))

    expect receipts.count(receipt => receipt is :accepted) == 1
  })

  expect starts_of("api").map(call => call.number) == [1, 2, 3]
  expect check_promotion("api") succeeds
}

test "no promotion gets through while tasks are still rolling back" {
  simulate(only: [], () => runs.keeping(() => {
    hooks = flaky_rollback()
    hooks.report("api", "10%", :failed)
    tasks.cancel_when(
      () => {
        while tasks.sleep(500ms) is :woke {
          hooks.report("api", "10%", :failed)
          check_promotion("api") catch PromotionRefused(_) { continue }
          expect starts_of("api") is [_, _, third] and Clock.monotonic() - third.time >= 1s
          break
        }
      },
      () => tasks.each_index(2, _ => hooks.run_until_canceled()),
    )
  }))

  expect actions().size == 1
}

// An hour passes at each reading, as if the machine were very slow.
shared type HurriedClock { elapsed: Duration = 0s }

HurriedClock is Clock {
  fn now(self) -> Moment { Moment.epoch() + @elapsed }
  fn monotonic_micros(self) -> Int { @elapsed.micros() }

  fn monotonic(edit self) -> MonotonicTime {
    @elapsed += 1h
    MonotonicTime.distant_past() + @elapsed
  }
}

test "run_due leaves a retry that comes due during the call for the next one"
    with Clock = HurriedClock {} {
  runs.keeping(() => {
    var hooks = Hooks()
    hooks.on(:failed, :rollback, "roll back", _ => fail error.other("busy"))
    hooks.report("api", "10%", :failed)
    for calls in 1..=3 {
      hooks.run_due()
      expect actions()[0].attempts == calls and actions()[0].next_attempt_in == 0s
    }
  })
}
