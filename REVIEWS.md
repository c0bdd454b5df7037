# Reviews

## 2027-01-07, at 410ebbe

I found one bug, which is rare, and none in ordinary use.

### Bug: a saved queue stops delaying retries after about 640 starts with the clock at 1970

This needs a machine that boots with its clock at 1970, and opens the queue before the clock is set. With a boot each day, it takes under two years.

- **Input,** with the fake clock and disk. Do this 650 times: set the clock to `Moment.epoch()`, and open and close the queue; then set it to `Moment.from_seconds(1_800_014_400)`, open the queue, report a new verdict, run its rollback and close. A day later, with the clock right, open it and report a failed verdict for api-2.4. Its rollback has 5 attempts and a first delay of 10 s, and fails with `RetryAfter { reason: "rate limited", wait: 45s }`. Call `run_due` once.
- **Right answer:** one call of the hook, and "is retrying in 45s, attempts: 1 of 5". NOTES.md's rule 11 says that the wait is kept, and README.md that `run_due` makes one attempt at each action.
- **What it did:** it made five calls with no time between them, and listed "is abandoned, attempts: 5 of 5". So the release is refused for good. After another restart, a plain failure with no wait went the same way.

### For the owner to decide

Each of these is as README.md or NOTES.md describes it, or outside what they promise. I saw each happen, and each could hurt a user.

A release gets through without its rollback:

1. With no analysis id, a stage that fails again after its rollback is a duplicate, and may be promoted. The id is optional, so this is the default.
2. If a verdict is first reported through hooks that lack the rollback, a repeat through hooks that have it is a duplicate, and the release may be promoted.
3. On a full disk, `report` of a failed verdict fails, and `check_promotion` then allows that release.
4. If the file "lock" is deleted while the queue is open, as someone might do on seeing "in use", a second program can open the folder. It accepted a failed verdict, and the first program still allowed that release. The first could then save nothing more, and said so. Without "lock", a queue whose last verdict was cut short also opens without it, and one whose file is gone opens empty, both with no warning.
5. If the open folder is moved aside and a copy is put in its place, later verdicts are accepted but go to the one that was moved. After a restart their releases may be promoted. README.md says to restore only while it's closed.

A release stays refused, with no way to clear it:

6. An abandoned rollback refuses its release even after a later analysis's rollback succeeds. One kill during the last attempt is enough to abandon it.
7. With the default `max_delay`, a wait of 1,800,000,000 s, which is a Unix time taken for a number of seconds, puts the retry 31 years away. A restart doesn't undo that.
8. If a rollback is renamed between two runs, the one that was queued under the old name is never run, and nothing is logged.

A retry comes at another time than the service asked for:

9. After a wait of 1 h, a wait of 20 s counts as 1 h. This is NOTES.md's first open question.
10. A generic helper that declares a bare `E` builds, and turns a wait of 45 s into the usual 1 s.
11. Setting the clock can end a wait early, despite the ticket's "must hold". A wait of 30 minutes was over after one minute, when one opening in between had the clock an hour slow. It was over at once when the clock was put forward an hour just before a restart.

### What else I tried

All of this behaved as documented. I used the package as an installed one, and through tests, and committed neither.

- Waits that were negative, `forever` or the largest Duration, from closures that also fail in other ways, from inside `tasks.all`, and across a real restart.
- Names that were empty, or had slashes, newlines, accents or the file's own signature, and a `Status` as JSON.
- 300 random kills of a real process, over 4,340 accepted verdicts. None was lost, and no attempt was made twice or past its limit.
- A queue's file that was cut short, removed, replaced or overwritten while open, or was a link out of its folder. With "lock" intact, each gave an error, at once or at the next opening. A link to the folder shares its lock.
- A backlog of 1,000 rollbacks on a disk with 5 ms syncs, and one of 20,000 on a fast disk. None timed out, and other tasks kept running.
- An HTTP server on three cores, with 20 reports of one verdict at once, actions that hang, panic or compute, and a shutdown during an attempt. It also served a folder of a million actions.

### What's called proved

In a scratch copy, each of these slips left all 152 claims proved, so I corrected README.md to say less. They aren't in the committed code.

- The journal never moves on after a save, so that the next save overwrites it and a cleanup cuts it off.
- A save syncs the lock in place of the queue's file, or writes a frame without its record.
- Opening ignores the note of how much was saved whole.
- A saved queue starts attempts an hour early, or saves a retry's outcome and never records it.
- A hook drops the wait from a `RetryAfter`, which loses a channel's wait too.

## 2027-01-07, at 34ee276

This looks where the review above didn't. I found one small bug, which loses nothing and lets no release through. The code hasn't changed since that review, so its bug and its gaps are still open.

### Bug: a saved queue doesn't open on a disk that has become read-only

Linux often makes a disk read-only after an I/O error, so this is a usual way for one to refuse writes.

- **Input.** Open a new queue, report a failed verdict that queues a rollback, and close it normally. Make the folder and its two files read-only. Open it again, and call `actions()`.
- **Right answer:** it opens, and lists the rollback as queued. NOTES.md says "A queue opens while the disk refuses writes, unless it's new or a crash left its last change in doubt", and that lists and promotion checks then go on.
- **What it did:** `open_queue` failed with `the queue couldn't be opened: "lock": access is denied`. That was with `chattr +i`. When strace gave the error of a read-only disk in its place, the reason was "the disk is read-only". So a program that restarts then can list nothing, and can check no release. Once the files could be written, it opened with nothing lost.

### For the owner to decide

These go on from the list above. I saw each happen, and none breaks a rule in README.md or NOTES.md.

12. **SPEC.md says two things about which promotions are refused.** Its first sentence says "every promotion", and its third paragraph "for that release". The package follows the second, and NOTES.md doesn't list this as an open question. While the rollback of api-2.4 waited 10 minutes for a retry, api-2.5 could be promoted, and the old rollback ran after that. One that shifts traffic back would then take it from the good release.
13. **Actions that share a rate limit use up each other's attempts,** although each obeys its wait. A load balancer took one call each 45 s, and told the other callers when to come back. Eight releases failed together, with the default `Retry`. Their rollbacks all came back at the same moment each time, so five worked and three were abandoned. That's the harm that the ticket set out to end, and those three stay refused (gap 6).
14. **A runner starts everything that's due at once, and there's no way to limit that.** So a backlog can fail only because of its size. With a limit of 1,024 open files, 4,000 rollbacks that each ran `sleep 1` were given to `run_due` in a loop, and 1,558 were abandoned with "too many files are open". With 64 MB of memory, 2,037 of 20,000 rollbacks that only waited lost an attempt.
15. **A wrong folder or name allows a promotion, with no warning.** README.md's example opens "./verdicts". A program that did so from another working folder got a new, empty queue, which refuses nothing. There's no way to open only a queue that exists. Likewise "api-2.4" with a newline after it was allowed while api-2.4 was refused.
16. **One refused write can lose a success, in a program that calls `run_due` and exits.** The sync of a rollback's success failed once, and the disk worked from then on. That was logged, and `run_due` and the queue's `with` both ended normally. The next opening listed the rollback as retrying, with "the program stopped during the attempt". README.md only warns of this for a program that dies.

### What else I tried

All of this behaved as documented. I used the package as an installed one, and through tests, and committed neither.

- README.md's examples, as written, in a new project. Its tests passed, and the first example ran twice and passed `stet release`.
- Actions that run a child process, have time limits or cleanups of their own, overflow the stack, panic in a task that they started, or call `report`, `run_due` and `check_promotion` themselves.
- A runner that's stopped by a CPU limit, 300 times, or whose actions are stopped by the process's memory limit. No action was left running.
- SIGTERM during an attempt, and SIGKILL while an action's child process ran. The folder opened at once, and the attempt counted once.
- Two saved queues in one program, with a panic in one of them, and hooks that are registered in a loop.
- A fake disk that fails each call in turn, including opens and reads, and then loses power, in 14,821 runs. Some of the disks saved what they said they hadn't, showed freed blocks, garbled torn writes, synced like a Mac or couldn't sync folders. Nothing was taken back.
- The copy that opening makes after a crash, which kept the file's owner and mode.
- 300,000 actions waiting at once, 10,000 hooks on one verdict (2.4 s to run), and a file of 4.5 GB with errors of 100 MB (5.5 s to open). A backlog of 3,000 on a disk with 5 ms syncs had no timeouts under a limit of 1 s.
