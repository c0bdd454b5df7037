# Notes

## Rules that must always hold
1. A release is refused while one of its rollbacks, under any analysis id, is unfinished or has failed for good, and no restart of a saved queue changes that. While a queue stays open, a release is also refused if a verdict with a rollback was reported for it and hasn't been saved. Nothing else holds a release back.
2. A verdict with a given id queues each of its actions once, however often it's reported, and a new id always queues them afresh.
3. However many restarts a saved queue has, an action is never attempted past its limit, or again once it's been listed as done. Within one run, it's never attempted again once it has succeeded.
4. No action is lost. Each is attempted when it's due, and only by a runner that has a hook of its verdict, name and kind, until it succeeds or runs out of attempts. An abandoned one stays listed, with its last error.
5. Each retry waits at least as long as the one before. An action that never asks for a wait gets its first delay, and then twice the one before, up to its longest.
6. Once a failure with a wait is listed, that action isn't attempted again until the wait is over, up to its longest delay. A clock that's wrong at an opening can end a wait or a delay early, but no history of clock settings cuts short one that began after the queue opened.
7. A crash takes back nothing that a saved queue has answered or shown: no accepted verdict, counted attempt or outcome.
8. Two programs never both save to one folder, even if its "lock" is deleted.

## Other rules
- A verdict's actions need different names, and `announce` names its action after the channel.
- An action's key ends with its analysis id, and its printed status and JSON give the id. Without an id they leave that part out. An announcement's wording never has it.
- An action that's registered after a verdict was reported isn't queued for it, even by a repeat.
- A later verdict, even a pass, cancels no action and lifts no refusal.
- An action keeps the `Retry` that it was queued with, whichever set of hooks runs it.
- A runner's actions start in the order they come due, and then in the order they were registered and queued. None waits for another to end.
- A runner leaves an action that it has no hook for exactly as it is, and isn't delayed or kept busy by it.
- A delay is counted from the end of the failed attempt, and has no jitter. It's on the monotonic clock, so setting the time of day moves nothing while the queue is open.
- An attempt has failed if it panics, or if a timeout or a cancel interrupts it, even if the action then returns normally. A panic's message is logged, and isn't kept as the last error.
- If an action fails after a timeout or a cancel, its last error says so before the reason. A wait that it asks for still counts.

### A saved queue
- Opening restores every accepted verdict, even one that queued nothing, and every action, in order, with its state, attempts, latest delay, last error and `Retry`. Lists and promotion checks don't need its hooks.
- The time that the program was down is the time of day at the opening less that of the last save. What came due meanwhile keeps its order. If that time is negative, it counts as none, and delays go on from that opening.
- A delay that would end more than 35,000 years after the opening may end then.
- While the disk refuses writes, a repeat of an accepted verdict is still answered as a duplicate.
- Any runner saves an outcome that the disk had refused, even one without its hook. The next delay is still counted from the attempt's end.
- A runner logs why the disk refused once, until the reason changes or a write works.
- If the disk refuses writes at an opening, an interrupted attempt is listed as running until its failure can be saved.
- A program whose "lock" is deleted carries on. That file says how much is known to have been saved whole, so the next opening is like one after a crash.
- A change that's known to have been saved whole is never taken for a half-written one. If it's broken, the queue is damaged.
- The time to save a change doesn't grow with the queue, and 100,000 actions open in a few seconds.
