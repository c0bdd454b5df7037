// Actions that hang, on Stet's simulated time.

import runs
import sim
import tasks
import verdicthooks { Hooks, PromotionRefused, Queue, Retry, Status, actions, check_promotion }

locked port Starts = StartLog { add, all }

type StartLog { times: List<MonotonicTime> = [] }

fn StartLog.add(edit self, time: MonotonicTime) { @times.push(time) }
fn StartLog.all(self) -> List<MonotonicTime> { @times }

with Queue = verdicthooks.new_queue(), Starts = StartLog {}

fn hang_if(condition: Bool) {
  Starts.add(Clock.monotonic())
  if condition { _ = tasks.sleep(forever) }
}

// Reports a failure, and has `watch` look on while the background runner works.
fn report_and_watch(hooks: Hooks, watch: concurrent fn()) {
  sim.set_max_delay(0ms)
  hooks.report("api-2.4", "10%", :failed)
  tasks.cancel_when(watch, () => hooks.run_until_canceled())
}

test "by default a rollback that hangs times out after 10 minutes, and is retried" {
  start = Clock.monotonic()
  runs.keeping(() => {
    var hooks = Hooks()
    hooks.on(:failed, :rollback, "undo", attempt => hang_if(attempt.number == 1))
    report_and_watch(hooks, () => {
      _ = tasks.sleep(9m + 59s)
      expect actions() is [Status { state: :running, attempts: 1, .. }]
      _ = tasks.sleep(7 * 24h)
      expect actions()
        is [Status { state: :done, attempts: 2, last_error: some("the attempt timed out"), .. }]
    })
  })

  expect Starts.all().map(time => time - start) == [0s, 10m + 1s]
  expect check_promotion("api-2.4") succeeds
}

test "a rollback with no time limit is still at its first attempt a week later" {
  runs.keeping(() => {
    var hooks = Hooks()
    retry = Retry { attempt_timeout: forever }
    hooks.on(:failed, :rollback, "undo", retry, attempt => hang_if(attempt.number == 1))
    report_and_watch(hooks, () => {
      _ = tasks.sleep(7 * 24h)
      expect actions() is [Status { state: :running, attempts: 1, last_error: none, .. }]
      expect check_promotion("api-2.4") fails PromotionRefused { .. }
    })
  })
}
