// One stage of a release may be analyzed many times, and an id tells the verdicts apart.

import runs
import verdicthooks { Attempt, Hooks, PromotionRefused, Status, actions, check_promotion }

with verdicthooks

port Traffic {
  shift_back(attempt: Attempt)
}

fn hooks_with_rollback() -> Hooks {
  var hooks = Hooks()
  hooks.on(:failed, :rollback, "shift traffic back", attempt => Traffic.shift_back(attempt))
  hooks
}

test "a stage that fails again is rolled back again, and refused until then" {
  runs.keeping(() => {
    hooks = hooks_with_rollback()
    expect hooks.report("api-2.4", "10%", :failed, "run-1") == :accepted
    hooks.run_due()
    expect check_promotion("api-2.4") succeeds

    expect hooks.report("api-2.4", "10%", :failed, "run-2") == :accepted
    expect check_promotion("api-2.4") fails PromotionRefused {
      rollbacks: [Status { state: :queued, .. }],
      ..,
    }

    expect hooks.report("api-2.4", "10%", :failed, "run-1") == :duplicate
    expect hooks.report("api-2.4", "10%", :failed, "run-2") == :duplicate
    hooks.run_due()
  })

  attempts = Traffic.shift_back.calls.map(call => call.args.attempt)
  expect attempts.map(attempt => attempt.number) == [1, 1]
  expect attempts[0].key() != attempts[1].key()
  expect actions().map(action => action.state) == [:done, :done]
  expect check_promotion("api-2.4") succeeds
}
