// A canary fails. Its rollback works at the third attempt, and one announcement never gets through.

import error
import runs
import tasks
import verdicthooks { Attempt, Channel, Hooks, PromotionRefused, Queue, Retry }

type ConsoleChannel {}

ConsoleChannel is Channel {
  fn post(self, channel: Str, message: Str, _key: Str) -> Channel.post {
    if channel == "#old-team" { return :refused("the channel is archived") }
    Console.print("{channel}: {message}")
    :posted
  }
}

fn shift_traffic_back(attempt: Attempt) {
  if attempt.number < 3 { fail error.other("the load balancer is busy") }
  Console.print("Traffic is back on the release before {attempt.release}")
}

fn make_hooks() -> Hooks {
  retry = Retry { max_attempts: 3, first_delay: 200ms, attempt_timeout: 30s }
  var hooks = Hooks()
  hooks.on(:failed, :rollback, "shift traffic back", retry, attempt => shift_traffic_back(attempt))
  hooks.on(
    :degraded,
    :pause,
    "hold",
    retry,
    attempt => Console.print("{attempt.release} is paused"),
  )
  hooks.announce(:failed, "#releases", retry)
  hooks.announce(:failed, "#old-team", retry)
  hooks
}

fn try_to_promote(release: Str) {
  verdicthooks.check_promotion(release) catch PromotionRefused(refusal) {
    Console.print("{refusal}")
    return
  }

  Console.print("{release} may be promoted")
}

fn roll_out(hooks: Hooks) {
  hooks.report("api-2.4", "10%", :failed)
  hooks.report("api-2.4", "10%", :failed)  // This repeat queues nothing.
  try_to_promote("api-2.4")

  _ = tasks.sleep(1s)
  try_to_promote("api-2.4")
  for action in verdicthooks.actions() { Console.print("- {action}") }
}

fn main() {
  with Queue = verdicthooks.new_queue(), Channel = ConsoleChannel {} {
    runs.keeping(() => {
      hooks = make_hooks()
      tasks.cancel_when(() => roll_out(hooks), () => hooks.run_until_canceled())
    })
  }
}
