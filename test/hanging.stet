// Checks, on the real runtime, that a rollback runs while many announcements hang.

import error
import runs
import tasks
import verdicthooks { Hooks, PromotionRefused, Queue }

const hanging_count = 10_000

fn wait_for_rollback() {
  while tasks.sleep(10ms) is :woke {
    verdicthooks.check_promotion("api") catch PromotionRefused(_) { continue }
    running = verdicthooks.actions().count(action => action.state is :running)
    if running != hanging_count { fail error.other("only {running} announcements are running") }
    return
  }

  fail error.other("the rollback never ran")
}

fn roll_back_behind_announcements(is_in_background: Bool) {
  var hooks = Hooks()
  hooks.on(:degraded, :announcement, "hang", _ => { _ = tasks.sleep(forever) })
  hooks.on(:failed, :rollback, "roll back", _ => {})
  for stage in 0..hanging_count { hooks.report("api", "{stage}", :degraded) }
  hooks.report("api", "10%", :failed)

  tasks.cancel_when(
    () => tasks.limit_waits(30s, () => wait_for_rollback()),
    () => if is_in_background { hooks.run_until_canceled() } else { hooks.run_due() },
  )
}

fn main() {
  for is_in_background in [true, false] {
    with Queue = verdicthooks.new_queue() {
      runs.keeping(() => roll_back_behind_announcements(is_in_background))
    }
  }
}
