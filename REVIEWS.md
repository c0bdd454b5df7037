# Reviews

## 2027-01-07, at 410ebbe

I found one bug, which is rare, and none in ordinary use.

### Bug: a saved queue stops delaying retries after about 640 starts with the clock at 1970

This needs a machine that boots with its clock at 1970, and opens the queue before the clock is set. With a boot each day, it takes under two years.

- **Input,** with the fake clock and disk. Do this 650 times: set the clock to `Moment.epoch()`, and open and close the queue; then set it to `Moment.from_seconds(1_800_014_400)`, open the queue, report a new verdict, run its rollback and close. A day later, with the clock right, open it and report a failed verdict for api-2.4. Its rollback has 5 attempts and a first delay of 10 s, and fails with `RetryAfter { reason: "rate limited", wait: 45s }`. Call `run_due` once.
- **Right answer:** one call of the hook, and "is retrying in 45s, attempts: 1 of 5". NOTES.md's rule 11 says that the wait is kept, and README.md that `run_due` makes one attempt at each action.
- **What it did:** it made five calls with no time between them, and listed "is abandoned, attempts: 5 of 5". So the release is refused for good. After another restart, a plain failure with no wait went the same way.

### For the owner to decide

Each of these is as README.md or NOTES.md describes it, or outside what they promise. I saw each happen, and each could hurt a user.

A release gets through without its rollback:

1. With no analysis id, a stage that fails again after its rollback is a duplicate, and may be promoted. The id is optional, so this is the default.
2. If a verdict is first reported through hooks that lack the rollback, a repeat through hooks that have it is a duplicate, and the release may be promoted.
3. On a full disk, `report` of a failed verdict fails, and `check_promotion` then allows that release.
4. If the file "lock" is deleted while the queue is open, as someone might do on seeing "in use", a second program can open the folder. It accepted a failed verdict, and the first program still allowed that release. The first could then save nothing more, and said so. Without "lock", a queue whose last verdict was cut short also opens without it, and one whose file is gone opens empty, both with no warning.
5. If the open folder is moved aside and a copy is put in its place, later verdicts are accepted but go to the one that was moved. After a restart their releases may be promoted. README.md says to restore only while it's closed.

A release stays refused, with no way to clear it:

6. An abandoned rollback refuses its release even after a later analysis's rollback succeeds. One kill during the last attempt is enough to abandon it.
7. With the default `max_delay`, a wait of 1,800,000,000 s, which is a Unix time taken for a number of seconds, puts the retry 31 years away. A restart doesn't undo that.
8. If a rollback is renamed between two runs, the one that was queued under the old name is never run, and nothing is logged.

A retry comes at another time than the service asked for:

9. After a wait of 1 h, a wait of 20 s counts as 1 h. This is NOTES.md's first open question.
10. A generic helper that declares a bare `E` builds, and turns a wait of 45 s into the usual 1 s.
11. Setting the clock can end a wait early, despite the ticket's "must hold". A wait of 30 minutes was over after one minute, when one opening in between had the clock an hour slow. It was over at once when the clock was put forward an hour just before a restart.

### What else I tried

All of this behaved as documented. I used the package as an installed one, and through tests, and committed neither.

- Waits that were negative, `forever` or the largest Duration, from closures that also fail in other ways, from inside `tasks.all`, and across a real restart.
- Names that were empty, or had slashes, newlines, accents or the file's own signature, and a `Status` as JSON.
- 300 random kills of a real process, over 4,340 accepted verdicts. None was lost, and no attempt was made twice or past its limit.
- A queue's file that was cut short, removed, replaced or overwritten while open, or was a link out of its folder. With "lock" intact, each gave an error, at once or at the next opening. A link to the folder shares its lock.
- A backlog of 1,000 rollbacks on a disk with 5 ms syncs, and one of 20,000 on a fast disk. None timed out, and other tasks kept running.
- An HTTP server on three cores, with 20 reports of one verdict at once, actions that hang, panic or compute, and a shutdown during an attempt. It also served a folder of a million actions.

### What's called proved

In a scratch copy, each of these slips left all 152 claims proved, so I corrected README.md to say less. They aren't in the committed code.

- The journal never moves on after a save, so that the next save overwrites it and a cleanup cuts it off.
- A save syncs the lock in place of the queue's file, or writes a frame without its record.
- Opening ignores the note of how much was saved whole.
- A saved queue starts attempts an hour early, or saves a retry's outcome and never records it.
- A hook drops the wait from a `RetryAfter`, which loses a channel's wait too.
