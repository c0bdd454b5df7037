# Release Verdict Hooks

A Stet package for staged rollouts. You register rollback, pause and announcement actions for each canary verdict (`:pass`, `:degraded` or `:failed`). It queues them when a verdict arrives, runs them later with retries, and refuses to promote a release while any of its rollbacks is unfinished or has been abandoned, or couldn't be saved.

The queue is saved in a folder, so its accepted verdicts, their actions and their refusals outlast a restart, a kill or a power cut.

## Using it

Add it with `stet add PATH acme/verdicthooks`, and write `may use files, Clock, Log, tasks` below its entry in package.stet.

```stet
import grants
import runs
import acme/verdicthooks { Attempt, Hooks, Queue, Retry }

// An action may wait and use any port. If it fails, it's retried.
fn roll_back(attempt: Attempt) { Console.print("rolling back {attempt.release}") }

fn promote(release: Str) {
  verdicthooks.check_promotion(release)  // This fails with PromotionRefused, which says why.
  Console.print("promoting {release}")
}

fn main() {
  with Queue = verdicthooks.open_queue(grants.writable("./verdicts")) {
    runs.keeping(() => {
      var hooks = Hooks()
      retry = Retry { max_attempts: 8, max_delay: 1m, attempt_timeout: 30s }
      hooks.on(:failed, :rollback, "shift traffic back", retry, attempt => roll_back(attempt))

      hooks.report("api-2.4", "10%", :failed, analysis_id: "run-1")
      promote("api-2.4") catch refusal { Console.print("{refusal}") }

      hooks.run_due()
      promote("api-2.4")
    })
  }
}
```

Run it again, and the report is a duplicate, so nothing is rolled back twice. Hooks aren't saved, so register them in each run.

**Give each analysis its own id.** Without ids, a second failure of the same stage can't be told from a repeat of the first, so nothing is rolled back and the release may be promoted. An id is any text, and an empty one is the same as none. An action finds it in `attempt.analysis_id`, and a dashboard in `status.analysis_id`.

`runs.keeping` lets the hooks keep your closures. Put the `with` for `Queue`, and for any port that your actions use, outside it. In an HTTP server, `http.serve` takes its place: make the hooks where you add the routes, and call `run_until_canceled` from `router.background`. If the server uses `cores.each`, **put the `with` for `Queue` outside that too**. Otherwise only one core can open the folder. With `new_queue`, each would have its own queue, and one might promote a release that another refuses.

demo/main.stet also runs the actions in the background and provides a channel. Try it with `stet run demo/main.stet`.

| Call | What it does |
|-|-|
| `open_queue(folder)` | Opens the queue that's saved in a folder, which is created if it's missing. It's closed when its `with` ends. |
| `new_queue()` | Makes a queue that's only in memory, so **a restart forgets its actions and refusals**. It only needs `may use Clock, tasks`. |
| `hooks.on(verdict, kind, name, retry, run)` | Registers a `:rollback`, a `:pause` or an `:announcement`. `retry` is optional. |
| `hooks.announce(verdict, channel, retry)` | Registers an announcement that's posted through the `Channel` port, which you provide. |
| `hooks.report(release, stage, verdict, analysis_id)` | Queues the verdict's actions. It returns `:accepted`, or `:duplicate` if all four match an earlier report. `analysis_id` is optional. It fails with `NotSaved` if the disk refuses a new verdict. |
| `hooks.run_due()` | Makes one attempt at each of these hooks' actions that's due, and waits for them. |
| `hooks.run_until_canceled()` | Runs these hooks' actions as they come due. Give it a task of its own. |
| `check_promotion(release)` | Fails with the rollbacks that hold the release back, or says that a verdict couldn't be saved. Call it just before each promotion. |
| `actions()`, `actions_of(release)` | List each action's state, attempts, time to its next attempt and last error. A `Status` can be printed or encoded as JSON. |

By default an action gets 5 attempts of up to 10 minutes each, and its delay starts at 1 s and doubles. Set `attempt_timeout` to another limit, or to `forever` for none. An attempt that timed out may still have worked, so make your actions safe to repeat, or send `attempt.key()` as an idempotency key.

Tasks, cores and different sets of hooks can share one `Queue`. A runner only takes the actions for which it has a hook of the same verdict, name and kind. Any other waits, untouched, for a runner that has one, and if it's a rollback its release stays refused.

### When a service says to wait

Fail with `RetryAfter`, and the next attempt is due that long after this one ends, in place of the usual delay.

```stet
import error
import acme/verdicthooks { Attempt, RetryAfter }

port Balancer {
  shift_back(release: Str) within 30s -> shifted | rate_limited(Duration)
}

// Register this with `hooks.on`, like any other action.
fn shift_traffic_back(attempt: Attempt) {
  match Balancer.shift_back(attempt.release) {
    :shifted => {}

    // A wait counts even if the attempt has timed out or been canceled, so pass on a late one too.
    :rate_limited(wait) | :cut_short(:rate_limited(wait)) =>
      fail RetryAfter { reason: "rate limited", wait }

    else => fail error.other("the load balancer didn't answer in time")
  }
}
```

A `Channel` does the same by answering `:retry_after("rate limited", 60s)` in place of `:refused("rate limited")`. If your own code matches on `Channel.post`, give it an arm for that answer.

- A wait counts as at least the action's `first_delay` and its previous delay, so delays never shrink, and as at most its `max_delay`. **By default that's `forever`,** so set one if you don't trust the service's waits. Nothing can bring a retry forward.
- If the next failure gives no wait, it gets twice this delay, up to `max_delay`.
- Otherwise it's a failure like any other. `reason` is the last error, the attempt counts, and if it was the last, the action is abandoned.
- Only `RetryAfter` asks for a wait. One inside an `error.Error` is ignored unless you pass on its `wait()`. If a generic helper of yours hands actions to `on`, **declare them as `fails RetryAfter | E`**, since a bare `E` hides the wait and they get the usual delay.

### Restarts and a failing disk

- A report is saved, with all of its actions, before it's answered. An attempt is saved before its hook is called, and an outcome before it's listed or lifts a refusal.
- An attempt that was running when the program died has failed, with "the program stopped during the attempt". It counts toward the limit, and its next delay starts at the opening that finds it.
- Time that passes while the program is down counts toward a delay, even one that a service asked for, so a program may open the queue each minute, call `run_due` and exit. If the clock has been set back, a retry waits no longer than its whole delay.
- While the disk refuses writes, a new report fails and queues nothing, so **make it again**. No attempt starts, and one that ends stays listed as running until a runner can save its outcome. The reason is logged, `run_due` returns, and `run_until_canceled` tries again each second. Lists and promotion checks go on.
- A runner tries once more to save such outcomes as it returns or is canceled. If the disk works by then, none is left unsaved, and the program may exit.
- If a report that failed would have queued a rollback, its release is refused until that same verdict is reported again and accepted. Meanwhile the refusal says that a verdict couldn't be saved, its `rollbacks` is empty, and lists don't show the verdict. **A restart forgets this refusal,** and so does closing the queue and opening it again, so repeat the report before you promote.
- A queue that was closed normally opens on a disk that refuses writes, even one that's read-only, and still keeps other programs out. If its files were read-only, **it can't save until you close it and open it again**, and its reason for not saving says so.
- `open_queue` fails with `NotOpened`, which is `:in_use`, `:damaged` or `:disk`. It then loses nothing, and it never starts empty instead. Only a last change that looks half written is dropped.

### Limits

- A rollback holds back only its own release. Any other may still be promoted.
- `check_promotion` answers only for that moment. A verdict that arrives during the promotion doesn't stop it.
- For now an abandoned rollback can't be cleared. Its release stays refused, even if a later analysis passes or its rollback succeeds.
- The first accepted report of a verdict decides its actions, whichever hooks repeat it. So **report verdicts through hooks that have all of the actions**, or another set's rollback is never queued.
- If you call `run_due` in a loop, give every action a short `attempt_timeout`. One that hangs keeps the call from returning until it times out, and meanwhile no retry or new rollback starts. `run_until_canceled` doesn't have this problem.
- A timeout only interrupts waits. An action that computes without waiting runs to its end, and holds up the others on its core.
- Canceling a runner fails the attempts that it's making, and they count toward their limits, since they may have had their effect. So don't run one under a short deadline.

A saved queue has these too:

- Only one program can have the folder open, even just to list actions or check a promotion. It needs a disk whose locks and syncs work.
- "In use" means that a program has the folder open now, so deleting the file "lock" doesn't help. It lets no other program in, unless that one has an earlier version of this package or reaches the folder from another machine.
- Each report takes one sync of the disk, and each attempt two. Meanwhile the queue is locked and that core runs nothing else, so a disk that hangs holds up lists and promotion checks too.
- Nothing is ever removed. The folder grows by about 100 bytes and the error's text for each attempt, and opening reads all of it. On our machine, 100,000 actions opened in 0.1 s with one attempt each, and in 1.1 s with 20 each.
- An attempt that worked is made again if the program dies before its outcome is saved, or is abandoned if that was its last. So make your actions safe to repeat. **The same goes if the disk still refuses that outcome as the last runner ends,** and the queue is then closed. The runner returns normally, so before you exit, look in `actions()` for any that's still running.
- Time spent down is read from the clock, so **one that's wrong at an opening can end a wait or a delay early**. It never shortens one that begins after that opening.
- If the clock is set while the queue is open, and nothing is saved after that, the next opening takes the change for time spent down.
- After a crash, or if "lock" was deleted, opening may have to copy the queue's file, and fails if the disk refuses that.
- If the disk refuses a change and then refuses to remove it too, a restart may find it. A report that failed is then a duplicate, with all of its actions, and a start counts as an interrupted attempt.
- Folders from before `RetryAfter` open as they did. But once a wait is saved in a folder, a version from before then refuses it as damaged. So may any earlier version, once the clock's jumps forward at a folder's openings add up to 1,000 years.
- There's no tool to repair a damaged queue. Back up and restore the whole folder, and only while it's closed.

## Testing your hooks

`with verdicthooks` gives a test an empty queue, a fake channel and a clock that only moves when you advance it.

```stet
import acme/verdicthooks { Channel }

test "the announcement outlasts an outage" with verdicthooks {
  runs.keeping(() => {
    var hooks = Hooks()
    hooks.announce(:failed, "#releases")
    hooks.report("api-2.4", "10%", :failed)

    Channel.outage = "rate limited"
    hooks.run_due()
    expect verdicthooks.actions()[0].last_error == "rate limited"

    Channel.outage = none
    Clock.advance(1s)
    hooks.run_due()
    expect Channel.posts.size == 1
  })
}
```

Set `Channel.outage_wait` too, and each of the outage's refusals asks for that wait.

To test a restart, open a queue on std's fake disk. The end of its `with` is as good as a kill, and `Disk.restart` adds a power cut. `Clock.advance` lets time pass, and `Clock.set` changes only the time of day.

```stet
import error
import system { FakeDisk }

test "a retry's delay runs on while the program is down"
    with verdicthooks, Fs, Disk, FileInfo, FileControl = FakeDisk.new() {
  with Queue = verdicthooks.open_queue(grants.writable("./verdicts")) {
    runs.keeping(() => {
      var hooks = Hooks()
      hooks.on(:failed, :rollback, "undo", Retry { first_delay: 60s }, _ => fail error.other("busy"))
      hooks.report("api-2.4", "10%", :failed)
      hooks.run_due()
    })
  }

  Disk.restart(0)
  Clock.advance(20s)

  with Queue = verdicthooks.open_queue(grants.writable("./verdicts")) {
    expect verdicthooks.actions()[0].next_attempt_in == 40s
    expect verdicthooks.check_promotion("api-2.4") fails verdicthooks.PromotionRefused { .. }
  }
}
```

## What's proved

These are proved of the queue's ledger, which keeps the records and makes each decision. A queue in memory passes each call straight to it, and a saved queue does so for lists, and for promotion checks unless a verdict couldn't be saved. That a saved queue gives it every start and outcome, at the right time, is only tested.

- It refuses a promotion exactly when that release has a rollback, under any id, that hasn't succeeded. The refusal lists each such rollback, and no other action.
- A new verdict queues one action for each that it's given, and a repeated one changes nothing. A verdict only counts as a repeat if that same one was reported before, with the same id.
- It never starts an action more often than its limit, before it's due, or after it has succeeded or been abandoned.
- After a failure with no wait, the delay is `first_delay` for the first retry, and otherwise twice the one before, up to `max_delay`.
- After a failure with a wait, the delay is the longest of that wait, `first_delay` and the delay before, up to `max_delay`. So the retry isn't due until the wait or `max_delay` is over, and either way no delay is shorter than the one before.
- Asked for work by a runner, it only starts an action of that runner's hooks, and changes no other. It starts one whenever one is due, and passes none of them over for one that came due later.
- The time that it tells a runner to sleep until is when the first of that runner's own actions is due.
- An action is done only once an attempt has been recorded as a success, and abandoned only once its attempts are used up. It stays listed, with its last error.
- Each field of a `Status` is true to its action. The full list has every action in order, and a release's list has all of its actions and no others.

These are proved of a saved queue within one run. That a restart finds what was saved is only tested.

- It only accepts a verdict once it has saved that verdict and all of its actions as one change. A report that fails queues nothing.
- Once a report that would have queued a rollback has failed, it refuses that release until the same verdict has been accepted. It adds no other refusal to the ledger's.
- It only gives a runner an attempt once it has saved that start, and doesn't count one whose start it couldn't save.
- It only records an outcome once it has saved a change that has it. That this names the right action is only tested.
- Asked to save the outcomes that the disk had refused, it leaves none unless a save fails again. That each runner asks as it ends is only tested.
- A save only succeeds after a write of its change, and then a sync that the disk has confirmed.
- As it opens, restoring one change never takes back a verdict, a counted attempt or an outcome that an earlier one restored.
- Whatever the time of day was in earlier runs, its own clock has room for any delay that ends within 35,000 years of the opening. Rewinding that clock to make room leaves each action just as long to wait. That an opening rewinds it from the right time, and that overdue actions keep their order, is only tested.

These are proved of the calls around the queue:

- `on` and `announce` register the verdict, kind, name and retry that they're given, and fail exactly when that verdict already has the name.
- `report` gives the queue the release, stage, verdict and id unchanged, except that an empty id becomes none, with just that verdict's actions. It, `check_promotion`, `actions` and `actions_of` return the queue's own answer.
- An attempt calls at most one hook, which is the one with its verdict, name and kind, and tells it the right release, stage, id and number.
- An attempt is only recorded as a success if its hook reported one. If the hook reports a wait, that wait is recorded, even after a timeout or a cancel. No other wait is.
- Both runners give the queue the verdict, name and kind of each of their hooks, and of no others.
- One call of `run_due` only starts what was due at a single reading of the clock.
- An announcement only posts to its own channel, and a post fails unless the channel says that it was posted. It asks for a wait exactly when the channel did, with the same wait and reason.

No index, sum or lookup in the package can panic, apart from explicit checks that a finished attempt came from the same queue, that a runner has the hook for an action that the queue gave it, and that a saved queue's file is under 2^56 bytes.

### Where the proofs stop

- Each is about one call. They assume that std keeps its own claims, and that the lock gives one caller at a time the queue. Those about the calls around the queue leave out what your actions and providers do, such as calling the package again.
- The proofs about `on` cover the closures that this project passes to it. None of them looks inside a closure, or shows that the cleanup after a panic runs.
- If two sets of hooks share a queue, nothing checks that the one that reports has all of the actions, that each action has a runner, or that hooks with the same verdict, name and kind do the same thing.
- Nothing makes you call `check_promotion`, or keeps a new verdict from arriving just after it has answered.

### What's only tested

- That a hook runs your closure, or makes its post, once for each attempt, that a success is recorded as one, and that a failure, a panic, a timeout or a cancel is recorded as a failed attempt.
- That a hook reports the wait from your closure's `RetryAfter` or from a refused post, and takes no other failure for a wait.
- That an attempt's time limit applies to every kind of action, and is 10 minutes by default.
- That the runners keep asking for work, wake on time and otherwise stay idle, and that a runner starts an action while others hang in a wait. That's tried with 10,000 of them.
- That a save writes and syncs the right file, in a form that reads back, and that neither it nor the cleanup after a failed one harms an earlier save.
- That opening restores just what was there, after a kill or a power cut at any point, tells damage from a half-written change, and never drops a change that was saved whole. So the rules that span a restart are tested, and not proved. So is opening a folder from before `RetryAfter`.
- A saved queue's times, including waits, time spent down and a clock that's often wrong, its interrupted attempts, and how its runners outlast a failing disk.
- That only one program has a folder open, even once "lock" is deleted, and that a queue opens on a read-only disk.
- Sharing a queue among tasks and cores.
- The order of actions that are due together, and the order in a refusal or a release's list, where none is repeated.
- That `Attempt.key` tells actions apart, the JSON of a `Status`, the wording of messages, and the fakes.

The tests include comparisons with a plain model of two sets of hooks on one queue, in memory, across restarts and on a full disk, and with a worked-out timeline of every attempt on up to three cores. Others cut the power or refuse a write at each point of a run, and test/saved.sh kills a real process.

### What's checked at run time

A `Retry` is checked when it's made. It panics unless it has at least one attempt, a positive `first_delay` no longer than `max_delay`, and a positive timeout.
