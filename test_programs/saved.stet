// The program that test/saved.sh runs and kills: `saved COMMAND FOLDER [RELEASES ATTEMPTS]`.

import error
import grants
import runs
import tasks
import verdicthooks { Hooks, Queue, Retry, State }

// Reports 100 releases, and hangs once all of their rollbacks have started.
fn hang() {
  var hooks = Hooks()
  hooks.on(:failed, :rollback, "undo", Retry { first_delay: 1h }, attempt => {
    if attempt.release == "release-100" { Log.line("hanging") }
    _ = tasks.sleep(1m)
  })

  for number in 1..=100 { hooks.report("release-{number}", "10%", :failed, "run-1") }
  hooks.run_due()
}

// Gives each release 100 rollbacks, and fails each of them this many times.
fn fill(release_count: Int, attempts: Int) {
  retry = Retry { max_attempts: attempts + 1, first_delay: 1us, max_delay: 1us }
  var hooks = Hooks()
  for number in 0..100 {
    hooks.on(:failed, :rollback, "undo {number}", retry, _ => fail error.other("busy"))
  }

  for number in 1..=release_count { hooks.report("release-{number}", "10%", :failed, "run-1") }
  for _ in 0..attempts { hooks.run_due() }
}

fn count() {
  actions = verdicthooks.actions()
  for state in State.all {
    total = actions.count(action => action.state == state)
    if total > 0 { Console.print("{total} {state.name}") }
  }
}

fn main() {
  [command, folder, ..] = Env.args() else fail error.other("give a command and a folder")
  numbers = Env.args()[2..].filter_map(word => word.to_int())
  with Queue = verdicthooks.open_queue(grants.writable("{folder}")) {
    runs.keeping(() => match (Str(command), numbers[..]) {
      ("hang", []) => hang()
      ("fill", [release_count, attempts]) => fill(release_count, attempts)
      ("count", []) => count()
      else => fail error.other("there's no such command")
    })
  }
}
