// Checks, on the real runtime, that a runner gets through its own actions while as many overdue
// rollbacks wait for other hooks. To time it, use an optimized build and pass a count.

import error
import runs
import verdicthooks { Hooks, Queue, State }

const default_count = 10_000

fn count_of(state: State) -> Int {
  verdicthooks.actions().count(action => action.state == state)
}

fn run_past_backlog(count: Int) {
  var hooks = Hooks(), others = Hooks()
  hooks.on(:failed, :rollback, "undo", _ => {})
  others.on(:failed, :announcement, "undo", _ => {})
  for run in 0..count { hooks.report("api", "10%", :failed, "run-{run}") }

  for run in 0..count {
    others.report("web", "10%", :failed, "run-{run}")
    others.run_due()
  }

  if count_of(:queued) != count or count_of(:done) != count {
    fail error.other("the runner didn't take just its own actions")
  }

  hooks.run_due()
  verdicthooks.check_promotion("api")
}

fn main() {
  count = if Env.args() is [word] {
    word.to_int() else fail error.other("the count has to be a number")
  } else {
    default_count
  }

  with Queue = verdicthooks.new_queue() { runs.keeping(() => run_past_backlog(count)) }
}
