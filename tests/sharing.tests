// Different sets of hooks on one queue, on Stet's simulated time.

import runs
import sim
import tasks
import verdicthooks { Attempt, Hooks, PromotionRefused, Queue, Status, actions, check_promotion }

port Traffic {
  undo(attempt: Attempt)
}

with Queue = verdicthooks.new_queue()

fn hooks_with_undo() -> Hooks {
  var hooks = Hooks()
  hooks.on(:failed, :rollback, "undo", attempt => Traffic.undo(attempt))
  hooks
}

fn hooks_with_announcement(name: Str) -> Hooks {
  var hooks = Hooks()
  hooks.on(:failed, :announcement, name, _ => {})
  hooks
}

test "a runner leaves a rollback that it has no hook for to a runner that has" {
  name = each("say", "undo")
  sim.set_max_delay(0ms)
  runs.keeping(() => {
    hooks = hooks_with_undo()
    others = hooks_with_announcement(name)
    hooks.report("api-2.4", "10%", :failed)
    others.report("web-1.0", "10%", :failed)
    tasks.cancel_when(
      () => {
        _ = tasks.sleep(1us)
        expect actions()[1].state is :done
        _ = tasks.sleep(1h)
      },
      () => others.run_until_canceled(),
    )

    listed = actions()
    expect listed[0] is Status { state: :queued, attempts: 0, last_error: none, .. }
    expect check_promotion("api-2.4") fails PromotionRefused { .. }

    others.run_due()
    expect actions() == listed

    hooks.run_due()
  })

  expect Traffic.undo.calls.map(call => call.args.attempt.number) == [1]
  expect check_promotion("api-2.4") succeeds
}
