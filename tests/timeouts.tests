// Actions that hang, on Stet's simulated time.

import runs
import sim
import tasks
import verdicthooks {
  Attempt, Channel, Hooks, Kind, PromotionRefused, Queue, Retry, State, Status, actions,
  check_promotion,
}
import ./time_helpers { StartLog, Starts, log_start, seconds_of_starts }

with Queue = verdicthooks.new_queue(), Starts = StartLog {}

fn hang(attempt: Attempt) {
  log_start(attempt)
  _ = tasks.sleep(forever)
}

fn hang_at_first(attempt: Attempt) {
  if attempt.number == 1 { hang(attempt) } else { log_start(attempt) }
}

// Reports a failure, and has `watch` look on while the background runner works.
fn report_and_watch(hooks: Hooks, watch: concurrent fn()) {
  sim.set_max_delay(0ms)
  hooks.report("api-2.4", "10%", :failed)
  tasks.cancel_when(watch, () => hooks.run_until_canceled())
}

test "by default a rollback that hangs times out after 10 minutes, and is retried" {
  start = Clock.monotonic()
  runs.keeping(() => {
    var hooks = Hooks()
    hooks.on(:failed, :rollback, "undo", attempt => hang_at_first(attempt))
    report_and_watch(hooks, () => {
      _ = tasks.sleep(9m + 59s)
      expect actions() is [Status { state: :running, attempts: 1, .. }]
      _ = tasks.sleep(7 * 24h)
      expect actions()
        is [Status { state: :done, attempts: 2, last_error: some("the attempt timed out"), .. }]
    })
  })

  expect seconds_of_starts("api-2.4", start) == [0, 601]
  expect check_promotion("api-2.4") succeeds
}

test "a rollback with no time limit is still at its first attempt a week later" {
  runs.keeping(() => {
    var hooks = Hooks()
    retry = Retry { attempt_timeout: forever }
    hooks.on(:failed, :rollback, "undo", retry, attempt => hang_at_first(attempt))
    report_and_watch(hooks, () => {
      _ = tasks.sleep(7 * 24h)
      expect actions() is [Status { state: :running, attempts: 1, last_error: none, .. }]
      expect check_promotion("api-2.4") fails PromotionRefused { .. }
    })
  })
}

test "an attempt's time limit applies to every kind of action" {
  kind = each(Kind.all)
  start = Clock.monotonic()
  runs.keeping(() => {
    var hooks = Hooks()
    hooks.on(
      :failed,
      kind,
      "hold",
      Retry { max_attempts: 2, attempt_timeout: 30s },
      attempt => hang(attempt),
    )
    report_and_watch(hooks, () => {
      // This looks in the middle of each second, from 0.5 s to 61.5 s.
      _ = tasks.sleep(500ms)
      for second in 0..=61 {
        expect actions()[0].state == match second {
          30 => State.retrying
          61 => :abandoned
          else => :running
        }

        if kind is :rollback {
          expect check_promotion("api-2.4") fails PromotionRefused { .. }
        } else {
          expect check_promotion("api-2.4") succeeds
        }

        _ = tasks.sleep(1s)
      }
    })
  })

  expect seconds_of_starts("api-2.4", start) == [0, 31]
  expect actions() is [Status { attempts: 2, last_error: some("the attempt timed out"), .. }]
}

test "an attempt may take as long as its timeout allows" {
  (retry, state) = each(
    (Retry {}, State.retrying),
    (Retry { attempt_timeout: forever }, State.done),
    (Retry { attempt_timeout: 31 * 24h }, State.done),
    (Retry { attempt_timeout: 29 * 24h }, State.retrying),
  )
  runs.keeping(() => {
    var hooks = Hooks()
    hooks.on(:failed, :rollback, "slow", retry, _ => { _ = tasks.sleep(30 * 24h) })
    hooks.report("api", "10%", :failed)
    hooks.run_due()
  })

  expect actions()[0].state == state
}

type SilentChannel {}

SilentChannel is Channel {
  fn post(self, _channel: Str, _message: Str, _key: Str) -> Channel.post {
    _ = tasks.sleep(forever)
    :canceled
  }
}

type Few = Int where 1 <= it <= 4

test "no action hangs for good unless it was registered with no time limit" (
  max_attempts: Few,
  delay_minutes: Few,
  is_in_background: Bool,
) with Channel = SilentChannel {} {
  retry = Retry { max_attempts, first_delay: 1m * delay_minutes }
  runs.keeping(() => {
    var hooks = Hooks()
    for kind in Kind.all {
      hooks.on(:failed, kind, "default {kind.name}", attempt => hang(attempt))
      hooks.on(:failed, kind, "adjusted {kind.name}", retry, attempt => hang(attempt))
    }

    hooks.announce(:failed, "#default")
    hooks.announce(:failed, "#adjusted", retry)
    hooks.report("api-2.4", "10%", :failed)
    tasks.limit_waits(2h, () => if is_in_background {
      hooks.run_until_canceled()
    } else {
      while tasks.sleep(1m) is :woke { hooks.run_due() }
    })
  })

  expect actions().map(action => action.state) == List.filled(8, :abandoned)
  expect actions().all(action => (action.last_error else "").starts_with("the attempt timed out"))
}
