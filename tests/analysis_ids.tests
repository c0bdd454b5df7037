// One stage of a release may be analyzed many times, and an id tells the verdicts apart.

import error
import runs
import verdicthooks { Hooks, PromotionRefused, Retry, Status, actions, check_promotion }
import ./helpers { Traffic, attempts_made }

with verdicthooks

fn hooks_with_rollback() -> Hooks {
  var hooks = Hooks()
  hooks.on(:failed, :rollback, "shift traffic back", attempt => Traffic.undo(attempt))
  hooks
}

test "a stage that fails again is rolled back again, and refused until then" {
  runs.keeping(() => {
    hooks = hooks_with_rollback()
    expect hooks.report("api-2.4", "10%", :failed, "run-1") == :accepted
    hooks.run_due()
    expect check_promotion("api-2.4") succeeds

    expect hooks.report("api-2.4", "10%", :failed, "run-2") == :accepted
    expect check_promotion("api-2.4") fails PromotionRefused {
      rollbacks: [Status { analysis_id: some("run-2"), state: :queued, .. }],
      ..,
    }

    expect hooks.report("api-2.4", "10%", :failed, "run-1") == :duplicate
    expect hooks.report("api-2.4", "10%", :failed, "run-2") == :duplicate
    hooks.run_due()
  })

  attempts = attempts_made()
  expect attempts.map(attempt => (attempt.analysis_id, attempt.number))
    == [(some("run-1"), 1), (some("run-2"), 1)]
  expect attempts[0].key() != attempts[1].key()
  expect actions().map(action => action.state) == [:done, :done]
  expect check_promotion("api-2.4") succeeds
}

test "an empty id is the same as none, and other ids have to match exactly" {
  runs.keeping(() => {
    hooks = hooks_with_rollback()
    expect hooks.report("api-2.4", "10%", :failed) == :accepted
    expect hooks.report("api-2.4", "10%", :failed, "") == :duplicate
    expect hooks.report("api-2.4", "10%", :failed, "run-1") == :accepted
    expect hooks.report("api-2.4", "10%", :failed, "RUN-1") == :accepted
    hooks.run_due()
  })

  expect actions().map(action => action.analysis_id) == [none, some("run-1"), some("RUN-1")]
  expect attempts_made()[0].key() == "api-2.4/10%25/failed/shift%20traffic%20back"
}

test "a later analysis's rollback doesn't clear one that was abandoned" {
  runs.keeping(() => {
    var hooks = Hooks()
    hooks.on(:failed, :rollback, "shift traffic back", Retry { max_attempts: 1 }, attempt => {
      if attempt.analysis_id == "run-1" { fail error.other("busy") }
    })

    for id in ["run-1", "run-2"] {
      hooks.report("api-2.4", "10%", :failed, id)
      hooks.run_due()
    }
  })

  expect actions().map(action => action.state) == [:abandoned, :done]
  expect check_promotion("api-2.4") fails PromotionRefused {
    rollbacks: [
      Status { analysis_id: some("run-1"), state: :abandoned, last_error: some("busy"), .. },
    ],
    ..,
  }
}
