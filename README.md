# Release Verdict Hooks

A Stet package for staged rollouts. You register rollback, pause and announcement actions for each canary verdict (`:pass`, `:degraded` or `:failed`). It queues them when a verdict arrives, runs them later with retries, and refuses to promote a release while any of its rollbacks is unfinished or has been abandoned.

For now the queue is in memory, so **a restart forgets its actions and refusals** until you report the verdicts again.

## Using it

Add it with `stet add PATH acme/verdicthooks`, and write `may use Clock, tasks` below its entry in package.stet.

```stet
import runs
import acme/verdicthooks { Attempt, Hooks, Queue, Retry }

// An action may wait and use any port. If it fails, it's retried.
fn roll_back(attempt: Attempt) { Console.print("rolling back {attempt.release}") }

fn promote(release: Str) {
  verdicthooks.check_promotion(release)  // This fails with PromotionRefused, which says why.
  Console.print("promoting {release}")
}

fn main() {
  with Queue = verdicthooks.new_queue() {
    runs.keeping(() => {
      var hooks = Hooks()
      retry = Retry { max_attempts: 8, max_delay: 1m, attempt_timeout: 30s }
      hooks.on(:failed, :rollback, "shift traffic back", retry, attempt => roll_back(attempt))

      hooks.report("api-2.4", "10%", :failed, analysis_id: "run-1")
      promote("api-2.4") catch refusal { Console.print("{refusal}") }

      hooks.run_due()
      promote("api-2.4")
    })
  }
}
```

**Give each analysis its own id.** Without ids, a second failure of the same stage can't be told from a repeat of the first, so nothing is rolled back and the release may be promoted. An id is any text, and an empty one is the same as none. An action finds it in `attempt.analysis_id`, and a dashboard in `status.analysis_id`.

`runs.keeping` lets the hooks keep your closures. Put the `with` for `Queue`, and for any port that your actions use, outside it. In an HTTP server, `http.serve` takes its place: make the hooks where you add the routes, and call `run_until_canceled` from `router.background`. If the server uses `cores.each`, **put the `with` for `Queue` outside that too**. Otherwise each core has its own queue, and one may promote a release that another refuses.

demo/main.stet also runs the actions in the background and provides a channel. Try it with `stet run demo/main.stet`.

| Call | What it does |
|-|-|
| `hooks.on(verdict, kind, name, retry, run)` | Registers a `:rollback`, a `:pause` or an `:announcement`. `retry` is optional. |
| `hooks.announce(verdict, channel, retry)` | Registers an announcement that's posted through the `Channel` port, which you provide. |
| `hooks.report(release, stage, verdict, analysis_id)` | Queues the verdict's actions. It returns `:accepted`, or `:duplicate` if all four match an earlier report. `analysis_id` is optional. |
| `hooks.run_due()` | Makes one attempt at each of these hooks' actions that's due, and waits for them. |
| `hooks.run_until_canceled()` | Runs these hooks' actions as they come due. Give it a task of its own. |
| `check_promotion(release)` | Fails with the rollbacks that hold the release back. Call it just before each promotion. |
| `actions()`, `actions_of(release)` | List each action's state, attempts, time to its next attempt and last error. A `Status` can be printed or encoded as JSON. |

By default an action gets 5 attempts of up to 10 minutes each, and its delay starts at 1 s and doubles. Set `attempt_timeout` to another limit, or to `forever` for none. An attempt that timed out may still have worked, so make your actions safe to repeat, or send `attempt.key()` as an idempotency key.

Tasks, cores and different sets of hooks can share one `Queue`. A runner only takes the actions for which it has a hook of the same verdict, name and kind. Any other waits, untouched, for a runner that has one, and if it's a rollback its release stays refused.

### Limits

- A rollback holds back only its own release. Any other may still be promoted.
- `check_promotion` answers only for that moment. A verdict that arrives during the promotion doesn't stop it.
- For now an abandoned rollback can't be cleared. Its release stays refused, even if a later analysis passes or its rollback succeeds.
- The first report of a verdict decides its actions, whichever hooks repeat it. So **report verdicts through hooks that have all of the actions**, or another set's rollback is never queued.
- If you call `run_due` in a loop, give every action a short `attempt_timeout`. One that hangs keeps the call from returning until it times out, and meanwhile no retry or new rollback starts. `run_until_canceled` doesn't have this problem.
- A timeout only interrupts waits. An action that computes without waiting runs to its end, and holds up the others on its core.
- Canceling a runner fails the attempts that it's making, and they count toward their limits, since they may have had their effect. So don't run one under a short deadline.

## Testing your hooks

`with verdicthooks` gives a test an empty queue, a fake channel and a clock that only moves when you advance it.

```stet
import acme/verdicthooks { Channel }

test "the announcement outlasts an outage" with verdicthooks {
  runs.keeping(() => {
    var hooks = Hooks()
    hooks.announce(:failed, "#releases")
    hooks.report("api-2.4", "10%", :failed)

    Channel.outage = "rate limited"
    hooks.run_due()
    expect verdicthooks.actions()[0].last_error == "rate limited"

    Channel.outage = none
    Clock.advance(1s)
    hooks.run_due()
    expect Channel.posts.size == 1
  })
}
```

## What's proved

These are proved of the queue, which keeps the records and makes each decision:

- It refuses a promotion exactly when that release has a rollback, under any id, that hasn't succeeded. The refusal lists each such rollback, and no other action.
- A new verdict queues one action for each that it's given, and a repeated one changes nothing. A verdict only counts as a repeat if that same one was reported before, with the same id.
- It never starts an action more often than its limit, before it's due, or after it has succeeded or been abandoned.
- The first retry is due after `first_delay`. Each later delay is twice the one before, up to `max_delay`, so it's never shorter.
- Asked for work by a runner, it only starts an action of that runner's hooks, and changes no other. It starts one whenever one is due, and passes none of them over for one that came due later.
- The time that it tells a runner to sleep until is when the first of that runner's own actions is due.
- An action is done only once an attempt has been recorded as a success, and abandoned only once its attempts are used up. It stays listed, with its last error.
- Each field of a `Status` is true to its action. The full list has every action in order, and a release's list has all of its actions and no others.

These are proved of the calls around the queue:

- `on` and `announce` register the verdict, kind, name and retry that they're given, and fail exactly when that verdict already has the name.
- `report` gives the queue the release, stage, verdict and id unchanged, except that an empty id becomes none, with just that verdict's actions. It, `check_promotion`, `actions` and `actions_of` return the queue's own answer.
- An attempt calls at most one hook, which is the one with its verdict, name and kind, and tells it the right release, stage, id and number. It's only recorded as a success if that hook reported one.
- Both runners give the queue the verdict, name and kind of each of their hooks, and of no others.
- One call of `run_due` only starts what was due at a single reading of the clock.
- An announcement only posts to its own channel, and a post fails unless the channel says that it was posted.

No index, sum or lookup in the package can panic, apart from explicit checks that a finished attempt came from the same queue, and that a runner has the hook for an action that the queue gave it.

### Where the proofs stop

- Each is about one call. They assume that std keeps its own claims, and that the lock gives one caller at a time the queue. Those about the calls around the queue leave out what your actions and providers do, such as calling the package again.
- The proofs about `on` cover the closures that this project passes to it. None of them looks inside a closure, or shows that the cleanup after a panic runs.
- If two sets of hooks share a queue, nothing checks that the one that reports has all of the actions, that each action has a runner, or that hooks with the same verdict, name and kind do the same thing.
- Nothing makes you call `check_promotion`, or keeps a new verdict from arriving just after it has answered.

### What's only tested

- That a hook runs your closure, or makes its post, once for each attempt, that a success is recorded as one, and that a failure, a panic, a timeout or a cancel is recorded as a failed attempt.
- That an attempt's time limit applies to every kind of action, and is 10 minutes by default.
- That the runners keep asking for work, wake on time and otherwise stay idle, and that a runner starts an action while others hang in a wait. That's tried with 10,000 of them.
- Sharing a queue among tasks and cores.
- The order of actions that are due together, and the order in a refusal or a release's list, where none is repeated.
- That `Attempt.key` tells actions apart, the JSON of a `Status`, the wording of messages, and the fakes.

The tests include comparisons with a plain model of two sets of hooks on one queue, and with a worked-out timeline of every attempt on up to three cores.

### What's checked at run time

A `Retry` is checked when it's made. It panics unless it has at least one attempt, a positive `first_delay` no longer than `max_delay`, and a positive timeout.
