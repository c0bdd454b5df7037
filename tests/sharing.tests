// Different sets of hooks on one queue, on Stet's simulated time.

import cores
import error
import runs
import sim
import tasks
import verdicthooks { Hooks, Kind, PromotionRefused, Queue, Status, actions, check_promotion }
import ./helpers { hooks_with_undo, numbers_called }

with Queue = verdicthooks.new_queue()

fn hooks_with_announcement(name: Str) -> Hooks {
  var hooks = Hooks()
  hooks.on(:failed, :announcement, name, _ => {})
  hooks
}

test "hooks that lack a queued action leave it as it is" {
  runs.keeping(() => {
    hooks_with_undo().report("api", "10%", :failed)
    Hooks().run_due()
  })

  expect actions() is [Status { state: :queued, attempts: 0, last_error: none, .. }]
  expect check_promotion("api") fails PromotionRefused { .. }
}

test "an announcement can't stand in for a rollback that has the same name" {
  runs.keeping(() => {
    hooks = hooks_with_undo()
    hooks.report("api", "10%", :failed)

    hooks_with_announcement("undo").run_due()
    expect actions() is [Status { state: :queued, attempts: 0, last_error: none, .. }]
    expect check_promotion("api") fails PromotionRefused { .. }

    hooks.run_due()
  })

  expect numbers_called() == [1]
  expect check_promotion("api") succeeds
}

test "a runner leaves a rollback that it has no hook for to a runner that has" {
  name = each("say", "undo")
  sim.set_max_delay(0ms)
  runs.keeping(() => {
    hooks = hooks_with_undo()
    others = hooks_with_announcement(name)
    hooks.report("api-2.4", "10%", :failed)
    others.report("web-1.0", "10%", :failed)
    tasks.cancel_when(
      () => {
        _ = tasks.sleep(1us)
        expect actions()[1].state is :done
        _ = tasks.sleep(1h)
      },
      () => others.run_until_canceled(),
    )

    listed = actions()
    expect listed[0] is Status { state: :queued, attempts: 0, last_error: none, .. }
    expect check_promotion("api-2.4") fails PromotionRefused { .. }

    others.run_due()
    expect actions() == listed

    hooks.run_due()
  })

  expect numbers_called() == [1]
  expect check_promotion("api-2.4") succeeds
}

test "the first report of a verdict decides its actions, whichever hooks repeat it" {
  runs.keeping(() => {
    expect hooks_with_announcement("say").report("api-2.4", "10%", :failed, "run-1") == :accepted
    expect hooks_with_undo().report("api-2.4", "10%", :failed, "run-1") == :duplicate
  })

  expect actions().map(action => action.name) == ["say"]
}

test "an overdue action of other hooks doesn't keep a runner busy" {
  runs.keeping(() => {
    hooks_with_undo().report("api-2.4", "10%", :failed)
    others = hooks_with_announcement("say")
    tasks.cancel_when(
      () => {
        _ = tasks.sleep(1s)

        // A runner reads the clock each time that it looks for work.
        readings = Clock.monotonic.calls.size
        _ = tasks.sleep(1m)
        expect readings > 0 and Clock.monotonic.calls.size == readings
      },
      () => others.run_until_canceled(),
    )
  })
}

test "cores with different hooks each make just their own attempts" {
  simulate(only: [], () => {
    _ = cores.map(Kind.all, kind => runs.keeping(() => {
      var hooks = Hooks()
      hooks.on(:failed, kind, "react", attempt => {
        _ = tasks.sleep(1s)
        if attempt.number < 3 { fail error.other("the {kind.name} is busy") }
      })

      hooks.report("api-2.4", "10%", :failed, kind.name)
      tasks.limit_waits(1h, () => hooks.run_until_canceled())
    }))
  })

  expect actions().size == 3
  for action in actions() {
    expect action.state is :done and action.attempts == 3
    expect action.last_error == "the {action.kind.name} is busy"
  }
}
