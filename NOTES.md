# Notes

## Open questions
1. May `PromotionRefused` gain a field? A refusal for a verdict that couldn't be saved would then name that verdict, and list the release's rollbacks too. But a pattern that names both of today's fields would stop building, and programs are to need no change. So for now that refusal has an empty `rollbacks`, which no other has.

## Rules that must always hold
1. A release is never promoted while one of its rollbacks, under any analysis id, is unfinished or has failed for good. Only that and rule 13 hold it back.
2. A verdict with a given id queues each of its actions once, however often it's reported, and a new id always queues them afresh.
3. An action is never attempted more often than its limit allows, nor again once it has succeeded.
4. Each retry waits at least as long as the one before.
5. No action is lost: each one is attempted when it's due, by a runner that has its hook, until it succeeds or runs out of attempts.
6. An abandoned action stays listed, with its last error.
7. An action's attempts are only used by a runner that has its hook, which is one with the same verdict, name and kind.
8. A crash takes back nothing that a saved queue has answered or shown: no accepted verdict, counted attempt or outcome.
9. A restart of a saved queue never lets a refused release through before its rollbacks have succeeded. It does forget a refusal under rule 13.
10. However many restarts there are, no action of a saved queue is attempted past its limit, or again once it's been listed as done.
11. Once a failure with a wait is listed, that action isn't attempted again until the wait is over, up to its longest delay. But time spent down is read from the clock, so one that's wrong at an opening can end a wait early.
12. An action that never asks for a wait gets its first delay, and then twice the one before, up to its longest.
13. While a queue stays open, a release is never allowed if a verdict with a rollback was reported for it and hasn't been saved.
14. Two programs never both save to one folder, even if its "lock" is deleted.
15. No history of clock settings makes an open queue cut short a delay that began after it opened.

## Other rules
- Two reports are the same verdict only if their release, stage, verdict and analysis id all match. Names and ids are compared exactly.
- An action's key ends with its analysis id, and its printed status and JSON give the id. Without an id they leave that part out. An announcement's wording never has it.
- The first accepted report of a verdict decides its actions, whichever hooks repeat it. So verdicts must be reported through hooks that have all of the actions.
- A rollback holds back only its own release, at every stage.
- A promotion check answers only for that moment.
- A later verdict, even a pass, cancels no action and lifts no refusal.
- A release that has had no verdict may be promoted. A pause or an announcement never refuses one.
- An action that's registered after a verdict was reported isn't queued for it, even by a repeat.
- A verdict's actions need different names, and `announce` names its action after the channel.
- A runner's actions start in the order they come due, and then in the order they were registered and queued. None waits for another to end.
- A delay is counted from the end of the failed attempt, on the monotonic clock, and has no jitter.
- An action may fail with a wait, and a channel may refuse a post with one. That wait is the next delay, but is raised to the action's first delay and to the delay before it, and cut to its longest. Doubling goes on from the delay that results.
- A failure with a wait is otherwise like any other: its reason is the last error, it counts, and at the last attempt the action is abandoned.
- A wait counts even if its attempt has timed out or been canceled. The last error then says so before the reason, as for any failure.
- Only `RetryAfter` and a channel's `:retry_after` ask for a wait. One that std's `error.Error` carries is ignored unless the action passes it on.
- An attempt's time limit applies to every kind of action. It's 10 minutes, unless the action was registered with another or with none.
- An attempt has failed if it panics, or if a timeout or a cancel interrupts it, even if the action then returns normally. That counts toward the limit, even after a cancel, since it may have had its effect. A panic's message is logged, and isn't kept as the last error.
- A runner leaves an action that it has no hook for exactly as it is, and isn't delayed or kept busy by it. That action stays listed, and if it's a rollback, still refuses promotion.
- An action keeps the `Retry` that it was queued with, whichever set of hooks runs it.
- For now an abandoned rollback can't be cleared, so its release stays refused.
- A queue in memory writes no files, so a restart forgets its actions and refusals.
- Finished actions stay listed too, so memory grows with the number of verdicts.

### A saved queue
- Opening restores every accepted verdict, even one that queued nothing, and every action, in order, with its state, attempts, latest delay, last error and `Retry`. Hooks aren't saved, and lists and promotion checks don't need them.
- A report is answered once its verdict and all of its actions are saved, as one change. An attempt is saved as counted before its hook is called, and an outcome before it's listed or lifts a refusal.
- An attempt that was running when the program died has failed, with "the program stopped during the attempt". It counts once toward the limit, and its next delay is counted from the opening that finds it.
- The time that the program was down is the time of day at the opening less that of the last save. It counts toward every delay, and what came due meanwhile keeps its order. If it's negative, it counts as none, and delays go on from that opening.
- A wait is saved with its outcome, and outlasts a restart like any delay. Folders from before there were waits open with the same actions and times.
- While the queue is open, setting the clock moves nothing.
- A delay that would end more than 35,000 years after the opening may end then.
- While the disk refuses writes, a new report fails with the reason and queues nothing, and no attempt is made or counted. A repeat is still answered as a duplicate, and lists and promotion checks go on.
- If a report that fails would have queued a rollback, its release is refused, saying that a verdict couldn't be saved, until that same verdict is accepted. From then on its rollbacks decide. Lists don't show it.
- An attempt whose outcome can't be saved stays listed as running. Any runner saves that outcome later, even one without its hook, and its delay is still counted from the attempt's end.
- A runner tries once more to save every such outcome as it returns, is canceled or is stopped. So if the disk works by then, none is left unsaved.
- A runner logs why the disk refused, once until the reason changes or a write works. `run_due` returns, and a background runner tries again each second.
- A program whose "lock" is deleted carries on. That file says how much is known to have been saved whole, so the next opening is like one after a crash.
- Opening fails, and loses nothing, if the folder is open elsewhere, or if what's saved is unreadable or damaged. Only a last change that looks half written is dropped. A change that's known to have been saved whole never counts as that.
- A queue opens while the disk refuses writes, unless it's new or a crash left its last change in doubt. An interrupted attempt is then listed as running until its failure can be saved.
- A queue whose files were read-only as it opened keeps other programs out like any other. It saves nothing until it's opened again, and its reason for not saving says so.
- The time to save a change doesn't grow with the queue, and 100,000 actions open in a few seconds.
