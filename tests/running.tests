// How a runner makes attempts, and what counts as a failed one.

import error
import runs
import sim
import tasks
import verdicthooks { Hooks, PromotionRefused, Retry, Status, Verdict, actions, check_promotion }
import ./helpers { Broken, Traffic, answer_for, numbers_called }

with verdicthooks

fn hooks_with_rollback(retry: Retry, first_success: Int) -> Hooks {
  var hooks = Hooks()
  hooks.on(:failed, :rollback, "roll back", retry, attempt => {
    Traffic.undo(attempt)
    if attempt.number < first_success { fail error.other("refused try {attempt.number}") }
  })

  hooks
}

test "a rollback is retried after growing delays, and its success lifts the refusal" {
  runs.keeping(() => {
    hooks = hooks_with_rollback(Retry { max_delay: 3s }, first_success: 5)
    hooks.report("api", "10%", :failed)
    hooks.run_due()
    for failures, delay in [1s, 2s, 3s, 3s] {
      expect actions()[0].next_attempt_in == delay
      Clock.advance(delay - 1us)
      hooks.run_due()
      expect Traffic.undo.calls.size == failures + 1
      expect check_promotion("api") fails PromotionRefused { .. }

      Clock.advance(1us)
      hooks.run_due()
    }

    expect check_promotion("api") succeeds
    Clock.advance(24h)
    hooks.report("api", "10%", :failed)
    hooks.run_due()
    expect numbers_called() == [1, 2, 3, 4, 5]
  })
}

test "an abandoned rollback stays listed, and the refusal gives its last error" {
  runs.keeping(() => {
    hooks = hooks_with_rollback(Retry { max_attempts: 2 }, first_success: 3)
    for _ in 0..5 {
      hooks.report("api", "10%", :failed)
      hooks.run_due()
      Clock.advance(1h)
    }
  })

  expect Traffic.undo.calls.size == 2
  expect actions() is [Status { state: :abandoned, last_error: some("refused try 2"), .. }]

  expect answer_for("api")
    == `api can't be promoted: api at 10% (failed): rollback "roll back" is abandoned, `
      + "attempts: 2 of 2, last error: refused try 2"
}

test "a panic fails only its own attempt" {
  sim.allow_panics(1)
  runs.keeping(() => {
    var hooks = Hooks()
    hooks.on(:failed, :rollback, "buggy", _ => panic("a bug in the action"))
    hooks.on(:failed, :pause, "sound", _ => {})
    hooks.report("api", "10%", :failed)
    hooks.run_due()
  })

  expect actions().map(action => action.state) == [:retrying, :done]
  expect actions()[0].last_error == "the attempt panicked or was stopped"
}

test "an attempt isn't left running when the work around its runner is stopped" {
  sim.allow_panics(1)
  _ = tasks.isolated(() => runs.keeping(() => {
    var hooks = Hooks()
    hooks.on(:failed, :rollback, "slow", _ => { _ = tasks.sleep(1h) })
    hooks.report("api", "10%", :failed)
    _ = tasks.all(() => hooks.run_due(), () => if tasks.sleep(1s) is :woke { panic("a bug") })
  })) catch tasks.StopReport(_) {}

  expect actions() is [Status { state: :retrying, attempts: 1, .. }]
}

test "an action that returns after it was cut short hasn't succeeded" {
  runs.keeping(() => {
    var hooks = Hooks()
    hooks.on(:failed, :rollback, "a", Retry { attempt_timeout: 5s }, _ => { _ = tasks.sleep(1h) })
    hooks.on(:failed, :rollback, "b", _ => { _ = tasks.sleep(1h) })
    hooks.on(:failed, :rollback, "c", _ => if tasks.sleep(1h) is not :woke {
      fail error.other("no reply")
    })

    hooks.report("api", "10%", :failed)
    tasks.limit_waits(1m, () => hooks.run_due())
  })

  expect actions().all(action => action.state is :retrying)
  expect actions().filter_map(action => action.last_error)
    == ["the attempt timed out", "the attempt was canceled", "the attempt was canceled: no reply"]
}

test "a runner that's already canceled uses up no attempts" {
  runs.keeping(() => {
    hooks = hooks_with_rollback(Retry {}, first_success: 1)
    hooks.report("api", "10%", :failed)
    tasks.limit_waits(1s, () => {
      _ = tasks.sleep(1h)
      hooks.run_due()
    })
  })

  expect actions() is [Status { state: :queued, attempts: 0, .. }]
}

test "a runner that's canceled partway starts no more attempts" {
  runs.keeping(() => {
    var hooks = Hooks()
    hooks.on(:failed, :rollback, "slow", _ => { _ = tasks.sleep(1h) })
    hooks.report("api", "10%", :failed)
    tasks.cancel_when(
      () => {
        _ = tasks.sleep(1m)
        _ = hooks.report("web", "10%", :failed)
      },
      () => hooks.run_until_canceled(),
    )
  })

  expect actions().map(action => (action.state, action.attempts)) == [(:retrying, 1), (:queued, 0)]
}

test "verdicts whose actions share a name each run their own" {
  runs.keeping(() => {
    var hooks = Hooks()
    hooks.on(:degraded, :pause, "react", _ => {})
    hooks.on(:failed, :rollback, "react", _ => fail error.other("the rollback ran"))
    hooks.on(:pass, :announcement, "react", _ => fail error.other("the announcement ran"))
    for verdict in [Verdict.pass, :degraded, :failed] { hooks.report("api", "10%", verdict) }
    hooks.run_due()
  })

  expect actions().map(action => (action.verdict, action.state, action.last_error)) == [
    (:pass, :retrying, some("the announcement ran")),
    (:degraded, :done, none),
    (:failed, :retrying, some("the rollback ran")),
  ]
  expect check_promotion("api") fails PromotionRefused { .. }
}

test "an action that panics every time is abandoned at its limit" {
  sim.allow_panics(2)
  runs.keeping(() => {
    var hooks = Hooks()
    hooks.on(:failed, :rollback, "buggy", Retry { max_attempts: 2 }, _ => panic("a bug"))
    hooks.report("api", "10%", :failed)
    for _ in 0..4 {
      hooks.run_due()
      Clock.advance(1h)
    }
  })

  expect actions() is [Status { state: :abandoned, attempts: 2, .. }]
  expect check_promotion("api") fails PromotionRefused { .. }
}

test "each of many attempts calls the action once, and only the last one lifts the refusal" {
  runs.keeping(() => {
    hooks = hooks_with_rollback(Retry { max_attempts: 200, max_delay: 1m }, first_success: 200)
    hooks.report("api", "10%", :failed)
    for _ in 0..200 {
      expect check_promotion("api") fails PromotionRefused { .. }
      hooks.run_due()
      Clock.advance(1m)
    }
  })

  expect numbers_called() == List.filled_by(200, n => n + 1)
  expect check_promotion("api") succeeds
}

test "a failure counts whatever its text is, and all of that is kept" {
  why = each("", " ", "two\nlines", "größe".repeat(10_000))
  runs.keeping(() => {
    var hooks = Hooks()
    hooks.on(:failed, :rollback, "roll back", Retry { max_attempts: 1 }, _ => fail Broken { why })
    hooks.report("api", "10%", :failed)
    hooks.run_due()
  })

  expect actions()[0].state is :abandoned and actions()[0].last_error == why
}
