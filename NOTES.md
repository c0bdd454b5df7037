# Notes

## Open questions
None.

## Rules that must always hold
1. A release is never promoted while one of its rollbacks, under any analysis id, is unfinished or has failed for good, and nothing else holds it back.
2. A verdict with a given id queues each of its actions once, however often it's reported, and a new id always queues them afresh.
3. An action is never attempted more often than its limit allows, nor again once it has succeeded.
4. Each retry waits at least as long as the one before.
5. No action is lost: each one is attempted when it's due, by a runner that has its hook, until it succeeds or runs out of attempts.
6. An abandoned action stays listed, with its last error.
7. An action's attempts are only used by a runner that has its hook, which is one with the same verdict, name and kind.

## Other rules
- Two reports are the same verdict only if their release, stage, verdict and analysis id all match. Names and ids are compared exactly.
- An action's key ends with its analysis id, and its printed status and JSON give the id. Without an id they leave that part out. An announcement's wording never has it.
- The first report of a verdict decides its actions, whichever hooks repeat it. So verdicts must be reported through hooks that have all of the actions.
- A rollback holds back only its own release, at every stage.
- A promotion check answers only for that moment.
- A later verdict, even a pass, cancels no action and lifts no refusal.
- A release that has had no verdict may be promoted. A pause or an announcement never refuses one.
- An action that's registered after a verdict was reported isn't queued for it, even by a repeat.
- A verdict's actions need different names, and `announce` names its action after the channel.
- A runner's actions start in the order they come due, and then in the order they were registered and queued. None waits for another to end.
- A delay is counted from the end of the failed attempt, on the monotonic clock, and has no jitter.
- An attempt's time limit applies to every kind of action. It's 10 minutes, unless the action was registered with another or with none.
- An attempt has failed if it panics, or if a timeout or a cancel interrupts it, even if the action then returns normally. That counts toward the limit, even after a cancel, since it may have had its effect. A panic's message is logged, and isn't kept as the last error.
- A runner leaves an action that it has no hook for exactly as it is, and isn't delayed or kept busy by it. That action stays listed, and if it's a rollback, still refuses promotion.
- An action keeps the `Retry` that it was queued with, whichever set of hooks runs it.
- For now an abandoned rollback can't be cleared, so its release stays refused.
- For now the queue stays in memory, so a restart forgets its actions and refusals.
- Finished actions stay listed too, so memory grows with the number of verdicts.
