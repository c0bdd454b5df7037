# Release Verdict Hooks

This is a Stet package for teams that roll out releases in stages, and get a canary verdict for each stage: `:pass`, `:degraded` or `:failed`. You register the rollbacks, pauses and announcements that should follow each verdict. The package queues them when that verdict arrives, and runs them later with retries. It refuses to promote a release until all of its rollbacks have succeeded.

The queue is saved in a folder, so it outlasts a restart, a kill or a power cut.

## Using it

Run `stet add PATH acme/verdicthooks`, and write `may use files, Clock, Log, tasks` below its entry in package.stet. Put this in src/main.stet, and run `stet needs --fix` to let it edit ./verdicts.

```stet
import grants
import runs
import acme/verdicthooks { Attempt, Hooks, Queue, Retry }

// An action may wait and use any port. If it fails, it's retried.
fn roll_back(attempt: Attempt) { Console.print("rolling back {attempt.release}") }

fn promote(release: Str) {
  verdicthooks.check_promotion(release)  // This fails with PromotionRefused, which says why.
  Console.print("promoting {release}")
}

fn main() {
  with Queue = verdicthooks.open_queue(grants.writable("./verdicts")) {
    runs.keeping(() => {
      var hooks = Hooks()
      retry = Retry { max_attempts: 8, max_delay: 1m, attempt_timeout: 30s }
      hooks.on(:failed, :rollback, "shift traffic back", retry, attempt => roll_back(attempt))

      hooks.report("api-2.4", "10%", :failed, analysis_id: "run-1")
      promote("api-2.4") catch refusal { Console.print("{refusal}") }

      hooks.run_due()
      promote("api-2.4")
    })
  }
}
```

`stet run src/main.stet` prints:

```text
api-2.4 can't be promoted: api-2.4 at 10% (failed, analysis "run-1"): rollback "shift traffic back" is queued
rolling back api-2.4
promoting api-2.4
```

Run it again, and the report is a duplicate, so nothing is rolled back twice. Hooks aren't saved, so register them in each run. `runs.keeping` lets them keep your closures, and the `with` for `Queue`, or for any port that your actions use, goes outside it.

demo/main.stet also runs the actions in the background, and provides a channel.

| Call | What it does |
|-|-|
| `open_queue(folder)` | Opens the queue that's saved in a folder, until its `with` ends. A missing folder is created. |
| `new_queue()` | Makes a queue that's only in memory, which a restart forgets. It only needs `may use Clock, tasks`. |
| `hooks.on(verdict, kind, name, retry, run)` | Registers a `:rollback`, a `:pause` or an `:announcement`. `retry` is optional. |
| `hooks.announce(verdict, channel, retry)` | Registers an announcement that's posted through the `Channel` port, which you provide. |
| `hooks.report(release, stage, verdict, analysis_id)` | Queues the verdict's actions. It returns `:accepted`, or `:duplicate` if all four match an earlier report. |
| `hooks.run_due()` | Makes one attempt at each action that's due, and waits for them. |
| `hooks.run_until_canceled()` | Runs actions as they come due. Give it a task of its own. |
| `check_promotion(release)` | Fails with the rollbacks that hold the release back, at whatever stage. |
| `actions()`, `actions_of(release)` | List each action's state, attempts, time to its next attempt and last error. A `Status` can be printed or encoded as JSON. |

We call `run_due` and `run_until_canceled` *runners*. Tasks, cores and different sets of hooks can share one queue, and a runner only takes the actions for which it has a hook of the same verdict, name and kind.

In an HTTP server, `http.serve` takes the place of `runs.keeping`. Make the hooks where you add the routes, and call `run_until_canceled` from `router.background`. Put the `with` for `Queue` outside `cores.each` too, or the cores won't share one queue.

### Retries

By default, an action of any kind gets 5 attempts of up to 10 minutes each, and its delay starts at 1 s and doubles without limit. A `Retry` changes those numbers, and `attempt_timeout: forever` lifts the time limit. An action whose last attempt fails is *abandoned*.

If a service says when to come back, fail with `RetryAfter`. Its wait replaces the usual delay, and doubling goes on from there. Otherwise it's a failure like any other, and its `reason` is the last error.

```stet
import error
import acme/verdicthooks { Attempt, RetryAfter }

port Balancer {
  shift_back(release: Str) within 30s -> shifted | rate_limited(Duration)
}

fn shift_traffic_back(attempt: Attempt) {
  match Balancer.shift_back(attempt.release) {
    :shifted => {}

    // A wait counts even if the attempt has timed out or been canceled, so pass on a late one too.
    :rate_limited(wait) | :cut_short(:rate_limited(wait)) =>
      fail RetryAfter { reason: "rate limited", wait }

    else => fail error.other("the load balancer didn't answer in time")
  }
}
```

A `Channel` does the same by answering `:retry_after("rate limited", 60s)`. A wait counts as at least the action's `first_delay` and its previous delay, and as at most its `max_delay`. Nothing can bring a retry forward, so set `max_delay` if you don't trust the service's waits.

### Restarts and a failing disk

A report is saved, with all of its actions, before it's answered. An attempt is saved before its hook is called, and an outcome before it's listed or lifts a refusal.

Time that passes while the program is down counts toward a delay or a wait, so a program may open the queue each minute, call `run_due` and exit. An attempt that was running when the program died counts as failed, with "the program stopped during the attempt". Its next delay starts at the opening that finds it.

`open_queue` fails with `NotOpened` if the folder is in use, damaged or unreadable. It then loses nothing, and never starts empty instead. It only drops a last change that looks half written.

While the disk refuses writes, lists and promotion checks go on, but new work has to wait.

- A new report fails with `NotSaved` and queues nothing, so **make it again**. If it had a rollback, its release is refused until that same verdict is accepted. That refusal says that a verdict couldn't be saved, and its `rollbacks` is empty. **Closing the queue or restarting forgets it,** so repeat the report before you promote.
- No attempt starts. A runner logs the reason, and then `run_due` returns, while `run_until_canceled` tries again each second.
- An attempt that ends is listed as running until its outcome is saved. However a runner ends, it tries that once more. If the queue is closed before that works, the attempt counts as interrupted. So before you exit, look in `actions()` for any that's still running.

## Limits

Everyone should know these.

- **Give each analysis its own id.** Without ids, a second failure of a stage looks like a repeat of the first, so nothing is rolled back and the release may be promoted. An id is any text, and an empty one is the same as none. Each `Attempt` and `Status` has it as `analysis_id`.
- **Check the folder and the names.** A wrong folder, such as a relative one from another working folder, opens a new, empty queue that refuses nothing. Names and ids are compared exactly, so a stray space makes another release.
- **Make your actions safe to repeat,** or send `attempt.key()` as an idempotency key. An attempt that timed out or was interrupted may have worked, yet it's made again, or is abandoned if it was the last.
- **An abandoned rollback can't be cleared.** Its release stays refused, even if a later analysis passes or its rollback succeeds.
- A rollback holds back only its own release.
- `check_promotion` answers only for that moment, so call it just before each promotion.
- Only one program can have a folder open, even just to list actions or check a promotion.
- The first accepted report of a verdict decides its actions. So report verdicts through hooks that have all of the actions, or another set's rollback is never queued.
- An action that was queued before its hook was renamed isn't run until the old name is back, and nothing is logged. If it's a rollback, its release stays refused.
- One action that hangs keeps `run_due` from returning, and so holds up your next call. If you call it in a loop, give every action a short `attempt_timeout`.
- Canceling a runner fails the attempts that it's making, and they count toward their limits. So don't run one under a short deadline.

### Under load

- Actions that share a rate limit use up each other's attempts, even when each obeys its wait. With a service that takes one call in each period, 3 of 8 rollbacks with 5 attempts were abandoned.
- A runner starts everything that's due at once, so a large backlog can run out of open files or memory.
- A timeout only interrupts waits. An action that computes without waiting runs to its end, and holds up the others on its core.
- Each report takes one sync of the disk, and each attempt two. Meanwhile the queue is locked and that core runs nothing else, so a disk that hangs holds up lists and promotion checks too.
- Nothing is ever removed, from memory or the folder. The folder grows by about 100 bytes and the error's text for each attempt, and opening reads all of it. On our machine, 100,000 actions opened in 0.1 s with one attempt each, and in 1.1 s with 20 each.

### Rarer limits

- A wait inside an `error.Error` is ignored, unless you pass on its `wait()` in a `RetryAfter`. If a generic helper of yours hands actions to `on`, declare them as `fails RetryAfter | E`, since a bare `E` hides the wait.
- A saved queue reads the clock under its lock. So a program's own `Clock` that keeps shared state may build with `new_queue`, but not with `open_queue`.
- Time spent down is read from the clock, so one that's wrong at an opening can end a wait or a delay early. So can one that's set after the last save of a run.
- A saved queue needs a disk whose locks and syncs work. Deleting the file "lock" lets no other program in, unless that one has an earlier version of this package or is on another machine.
- A queue opens on a disk that refuses writes, unless it's new, a crash left its last change in doubt, or "lock" was deleted. If its files were read-only, it can't save until it's opened again, and its failures say so.
- If the disk refuses a change and then refuses to remove it too, a restart may find it. A report that failed is then a duplicate, with all of its actions, and a start counts as an interrupted attempt.
- Folders from earlier versions open as they did, but those versions may refuse a newer folder as damaged. One from before `RetryAfter` does once a wait is saved, and others may once the clock's jumps forward at a folder's openings add up to 1,000 years.
- There's no tool to repair a damaged queue. Back up and restore the whole folder, and only while it's closed.

## Testing your hooks

`with verdicthooks` gives a test an empty queue, a fake channel and a clock that only moves when you advance it.

```stet
import runs
import acme/verdicthooks { Channel, Hooks }

test "the announcement outlasts an outage" with verdicthooks {
  runs.keeping(() => {
    var hooks = Hooks()
    hooks.announce(:failed, "#releases")
    hooks.report("api-2.4", "10%", :failed)

    Channel.outage = "rate limited"
    hooks.run_due()
    expect verdicthooks.actions()[0].last_error == "rate limited"

    Channel.outage = none
    Clock.advance(1s)
    hooks.run_due()
    expect Channel.posts.size == 1
  })
}
```

If you set `Channel.outage_wait` too, each of the outage's refusals asks for that wait. `Clock.set` changes the time of day without any time passing.

To test a restart, add `Fs, Disk, FileInfo, FileControl = FakeDisk.new()` to the test's `with`, and open a queue twice, as tests/restarting.tests does. The end of a queue's `with` is as good as a kill, and `Disk.restart` adds a power cut.

## What's proved

Each queue keeps its records in a ledger, which makes each decision. These are proved of it.

- It refuses a promotion exactly when that release has a rollback that hasn't succeeded, and lists just those rollbacks.
- A new verdict queues each of its actions once, and a repeat changes nothing. Only the same verdict, with the same id, counts as a repeat.
- It never starts an action more often than its limit, before it's due, or after it has succeeded or been abandoned.
- A delay starts at `first_delay` and doubles, or is a wait that's been raised as "Retries" says. It's never over `max_delay`, or shorter than the one before.
- It gives a runner an action whenever one of that runner's own is due, passes none over for one that came due later, and changes no other. It tells a runner to sleep only until the first is due.
- An action is done only once an attempt has been recorded as a success, and abandoned only once its attempts are used up. It stays listed, with its last error.
- Each `Status` is true to its action. The full list has every action in order, and a release's list has just its own.

A queue in memory is proved to pass each call straight to the ledger. These are proved of a saved queue, within one run.

- Its lists and promotion checks are the ledger's, with one exception. Once a report with a rollback has failed, it refuses that release until the same verdict has been accepted.
- It only accepts a verdict once it has saved that verdict and all of its actions as one change. A report that fails queues nothing.
- It only starts and counts an attempt once it has saved that start, and only records an outcome once it has saved a change that has it.
- Asked to save the outcomes that the disk had refused, it leaves none unless a save fails again.
- A save only succeeds after a write of its change, and then a sync that the disk has confirmed.
- As it opens, restoring one change never takes back a verdict, a counted attempt or an outcome that an earlier one restored.
- Whatever the time of day was in earlier runs, its own clock has room for any delay that ends within 35,000 years of the opening. Rewinding that clock to make room leaves each action just as long to wait.

These are proved of the calls around the queue.

- `on` and `announce` register what they're given, and fail exactly when that verdict already has the name.
- `report` gives the queue your verdict, with just that verdict's actions. It, `check_promotion` and the lists return the queue's own answer.
- A runner asks the queue for the actions of just its own hooks. `run_due` only starts what was due at one reading of the clock.
- An attempt calls at most one hook, which is its own, and tells it the right release, stage, id and number. A success or a wait is only recorded if the hook reported it, and a wait that it reports is always passed to the queue.
- An announcement only posts to its own channel, and fails unless the channel says that it was posted. It asks for just the wait that the channel did.

No index, sum or lookup in the package can panic, apart from explicit checks that a finished attempt came from the same queue, that a runner has the hook for an action that it was given, and that a queue's file is under 2^56 bytes. A `Retry` is checked as it's made, and panics unless it has an attempt, a positive `first_delay` no longer than `max_delay`, and a positive timeout.

Each proof is about one call. It assumes that std keeps its own claims, and that the lock gives the queue to one caller at a time. None covers what your actions and providers do, and those about `on` cover only the closures that this project passes to it. Nothing checks that you call `check_promotion`, that each action has a runner, or that two hooks with the same verdict, name and kind do the same thing.

## What's only tested

- **Every rule that spans a restart.** That includes saving the right changes to the right file without harming earlier ones, restoring them after a kill or a power cut at any point, telling damage from a half-written change, and opening old folders.
- A saved queue gives its ledger every start and outcome, for the right action and at the right time. That includes time spent down, a clock that's often wrong and interrupted attempts.
- A hook runs your closure once for each attempt, under its time limit, and reports its success or its wait. A failure, a panic, a timeout or a cancel is recorded as a failed attempt.
- Runners keep asking for work, wake on time and otherwise stay idle. They start an action even while 10,000 others hang, outlast a failing disk, and try to save outcomes as they end.
- Tasks and cores can share a queue, only one program has a folder open, and a queue opens on a read-only disk.
- Actions that are due together, or overdue at a rewind, keep their order. So do a refusal and a release's list, which repeat none.
- The defaults, `Attempt.key`, the JSON of a `Status`, the wording of messages and the fakes are only tested too.

The tests compare the package with a plain model, in memory, across restarts and on a full disk, and with a worked-out timeline of every attempt on up to three cores. Others cut the power or refuse a write at each point of a run, and test/saved.sh kills a real process.
