const start = MonotonicTime.distant_past()

fn running_rollback(max_attempts: Int) -> Action {
  report = Report { release: "api-2.4", stage: "10%", verdict: :failed }
  plan = Plan { name: "shift traffic back", kind: :rollback, retry: Retry { max_attempts } }
  var action = Action(report, plan, start)
  action.start()
  action
}

test "each delay is counted from the failure before it" {
  var action = running_rollback(max_attempts: 3)
  action.finish(:failure("busy"), start + 10s)
  expect action.progress == :waiting(start + 11s)

  action.start()
  action.finish(:failure("busy"), start + 20s)
  expect action.progress == :waiting(start + 22s)
}

test "an action whose last attempt fails is abandoned with that error" {
  var action = running_rollback(max_attempts: 2)
  action.finish(:failure("busy"), start)
  action.start()
  action.finish(:failure("down"), start + 1s)
  expect action.progress is :abandoned and action.attempts == 2 and action.last_error == "down"
}

test "the last attempt can still succeed" {
  var action = running_rollback(max_attempts: 1)
  action.finish(:success, start)
  expect action.progress is :done and action.last_error is none
}
