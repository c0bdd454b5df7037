// Puts many releases through the queue, with three actions each, on the real clock. To time it, use
// an optimized build and pass a count such as 1000000. The default is small because a development
// build rechecks the whole IdMap each time that an action is added.

import error
import runs
import tasks
import verdicthooks { Hooks, PromotionRefused, Queue, Retry }

const default_count = 10_000

fn is_refused(release: Str) -> Bool {
  verdicthooks.check_promotion(release) catch PromotionRefused(_) { return true }
  false
}

fn refused_count(release_count: Int) -> Int {
  var count = 0
  for number in 0..release_count {
    if is_refused("release-{number}") { count += 1 }
  }

  count
}

fn run_releases(release_count: Int) {
  retry = Retry { max_attempts: 2, first_delay: 1ms }
  var hooks = Hooks()
  hooks.on(:failed, :rollback, "flaky", retry, attempt => {
    if attempt.number == 1 { fail error.other("busy") }
  })

  hooks.on(:failed, :pause, "slow", retry, _ => { _ = tasks.sleep(100ms) })
  hooks.on(:failed, :announcement, "broken", retry, _ => fail error.other("down"))

  for number in 0..2 * release_count { hooks.report("release-{number / 2}", "10%", :failed) }
  if refused_count(release_count) != release_count {
    fail error.other("a release wasn't held back")
  }

  hooks.run_due()
  _ = tasks.sleep(10ms)
  hooks.run_due()
  if refused_count(release_count) != 0 { fail error.other("a release is still held back") }

  actions = verdicthooks.actions()
  if actions.count(action => action.state is :done) != 2 * release_count
      or actions.count(action => action.state is :abandoned) != release_count {
    fail error.other("some actions didn't end as they should")
  }
}

fn main() {
  count = if Env.args() is [word] {
    word.to_int() else fail error.other("the count has to be a number")
  } else {
    default_count
  }

  with Queue = verdicthooks.new_queue() { runs.keeping(() => run_releases(count)) }
}
