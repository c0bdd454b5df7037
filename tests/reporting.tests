// Registering actions, and what a report of a verdict queues.

import runs
import verdicthooks { Hooks, NameTaken, PromotionRefused, Queue, Retry }

with Queue = verdicthooks.new_queue()

test "a verdict queues just its own actions, and runs none of them" {
  runs.keeping(() => {
    var hooks = Hooks()
    hooks.on(:failed, :rollback, "roll back", Retry { max_attempts: 9 }, _ => panic("it ran"))
    hooks.on(:degraded, :pause, "hold", _ => panic("it ran"))
    hooks.on(:failed, :pause, "hold", _ => panic("it ran"))
    expect hooks.report("api", "10%", :failed) == :accepted
    expect hooks.report("api", "10%", :failed) == :duplicate
    expect hooks.report("web", "10%", :degraded) == :accepted
    expect hooks.report("db", "10%", :pass) == :accepted
  })

  expect verdicthooks.actions().map(action => (action.release, action.name, action.max_attempts))
    == [("api", "roll back", 9), ("api", "hold", 5), ("web", "hold", 5)]
  expect verdicthooks.actions_of("web").size == 1
  expect verdicthooks.check_promotion("api") fails PromotionRefused { release: "api", .. }
  expect verdicthooks.check_promotion("web") succeeds
}

test "one verdict can't have two actions with the same name" {
  runs.keeping(() => {
    var hooks = Hooks()
    hooks.on(:failed, :rollback, "undo", _ => {})
    expect hooks.on(:failed, :pause, "undo", _ => {}) fails NameTaken {
      verdict: :failed,
      name: "undo",
    }
  })
}

test "names that differ at all are different releases and stages" {
  name = each("API-2.4", " api-2.4", "api-2.4 ", "api-2.4+build", "äpi-2.4", "")
  runs.keeping(() => {
    var hooks = Hooks()
    hooks.on(:failed, :rollback, "roll back", _ => {})
    expect hooks.report(name, name, :failed) == :accepted
    expect verdicthooks.check_promotion(name) fails PromotionRefused { .. }
    expect verdicthooks.check_promotion("api-2.4") succeeds
    expect verdicthooks.actions_of("api-2.4").is_empty()

    expect hooks.report("api-2.4", name, :failed) == :accepted
    expect hooks.report(name, "api-2.4", :failed) == :accepted
  })

  expect verdicthooks.actions_of(name).map(action => action.stage) == [name, "api-2.4"]
}

test "an action that's registered after a verdict isn't queued for it, even by a repeat" {
  runs.keeping(() => {
    var hooks = Hooks()
    expect hooks.report("api", "10%", :failed) == :accepted
    hooks.on(:failed, :rollback, "roll back", _ => {})
    expect hooks.report("api", "10%", :failed) == :duplicate
    expect hooks.report("api", "50%", :failed) == :accepted
  })

  expect verdicthooks.actions().map(action => action.stage) == ["50%"]
}
