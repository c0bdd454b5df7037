// A queue that outlasts its program. It saves each change before it makes it to a ledger, and
// opening makes the same changes again. saved_format.stet has those changes, and queue_clock.stet
// has the clock whose times this ledger is given. This module decides when to save, and what to do
// while the disk refuses.

import bytes
import grants
import idmap { Id }
import io
import tasks { Notify }
import ./action { Action, HookKey, Outcome, Plan, Report }
import ./journal { Journal, NotOpened }
import ./ledger { Ledger, PromotionRefused, Receipt, Started }
import ./queue_clock { QueueClock, Reading }
import ./saved_format { Change, Ending, Entry, Reporting, Rewinding, replay }
import ./status { Status }
import ./verdicthooks { Queue }

const backoff = 1s

// The disk refused a new verdict. Nothing has been queued, so report it again. If it has a
// rollback, its release is refused until then, or until the queue is closed.
pub data NotSaved { reason: io.Error }

NotSaved is Shown {
  fn text(self) -> Text { "the verdict couldn't be saved: {@reason}" }
}

internal locked type SavedQueue {
  ledger: Ledger,
  journal: Journal,
  clock: QueueClock,

  // Each release's verdicts that have a rollback, from when a save of one fails until one works.
  unsaved_verdicts: Map<Text, Set<Report>> = Map(),

  // The ledger still has these attempts as running.
  unsaved_outcomes: Map<Id<Action>, Ending> = Map(),

  // A background runner leaves the disk alone until this time, which is on the monotonic clock.
  backoff_end: MonotonicTime = MonotonicTime.distant_past(),
  logged_error: io.Error? = none,  // Why a runner's save last failed, unless one has worked since.
}
  claim every release, reports in @unsaved_verdicts {
    every report in reports {
      report.release == release and not @ledger.reported.has(report)
    }
  }

  claim every method except [record] { identical(@unsaved_verdicts, old @unsaved_verdicts) }

spec fn SavedQueue.is_unsaved(self, report: Report) -> Bool {
  @unsaved_verdicts.get(report.release) is some(reports) and reports.has(report)
}

internal fn open(take folder: grants.Writable) -> SavedQueue fails NotOpened {
  var ledger = Ledger(Notify.new())
  var last_save: Reading? = none
  file = journal.open(folder, record => {
    entry = bytes.try_decode<Entry>(record) else return false
    last_save = entry.reading()
    for change in entry.changes {
      if not replay(edit ledger, change) { return false }
    }

    true
  })

  clock = QueueClock.resume(last_save)
  if clock.unsaved_rewind is some(rewind) { ledger.rewind(rewind.from, rewind.to) }
  var queue = SavedQueue { ledger, journal: file, clock }

  // If the clock has been set back, later openings have to count from this one, or no time would
  // pass until it caught up. Should the disk refuse this, the next save or opening does the same.
  if queue.clock.was_set_back {
    queue.save([]) catch reason { queue.log_and_back_off(reason) }
  }

  queue.fail_interrupted()
  queue.flush_outcomes()
  queue
}

// Fails each attempt that the last program left running. That waits to be saved like any other
// outcome, so a later opening doesn't do it again.
fn SavedQueue.fail_interrupted(edit self) {
  outcome = Outcome.failure("the program stopped during the attempt")
  for position, action in @ledger.actions.values {
    if action.progress is not :running { continue }
    @unsaved_outcomes[@ledger.actions.id_at(position)] =
      Ending(position, action.attempts, outcome, @clock.start)
  }
}

// An opening's rewind goes first in the next save. It isn't saved sooner, so that just opening the
// queue never saves a jump forward.
fn SavedQueue.save(edit self, take changes: List<Change>) fails io.Error {
  claim succeeds == Journal.append returned _
  claim before Journal.append(_, record) {
    bytes.try_decode<Entry>(record) is some(entry)
      and entry.changes
        == if (old @clock).unsaved_rewind is some(rewind) {
          [Change.rewound(Rewinding(rewind))] + old changes
        } else {
          old changes
        }
  }

  if @clock.unsaved_rewind is some(rewind) { changes.insert(0, :rewound(Rewinding(rewind))) }
  @journal.append(bytes.encode(Entry(@clock.read(), changes)))
  @clock.mark_rewind_saved()
  @logged_error = none
}

// Saves these outcomes as one change, and only then gives them to the ledger.
fn SavedQueue.save_and_finish(edit self, endings: [(Id<Action>, Ending)]) fails io.Error {
  claim if fails { identical(@ledger, old @ledger) }
  claim before Ledger.finish(_, _, attempt, outcome, _) {
    any SavedQueue.save(_, changes) returned _ {
      any change in changes {
        change is :ended(ending) and ending.attempt == attempt and ending.outcome == outcome
      }
    }
  }

  @save(endings.map(((_, ending)) => :ended(ending)))
  for (id, ending) in endings {
    @ledger.finish(id, ending.attempt, ending.outcome, ending.time())
  }
}

// The queue logs this for its runners, so that a program with a queue in memory needs no log.
fn SavedQueue.log_and_back_off(edit self, reason: io.Error) {
  @backoff_end = Clock.monotonic() + backoff
  if @logged_error != reason {
    Log.line("verdicthooks: actions wait until the queue can be saved: {reason}")
  }

  @logged_error = reason
}

fn SavedQueue.has_unsaved_verdict(self, release: Str) -> Bool {
  claim result == any report: Report { report.release == release and @is_unsaved(report) }

  @unsaved_verdicts.get(release) is some(reports) and not reports.is_empty()
}

pub SavedQueue is Queue {
  fn record(edit self, report: Report, plans: [Plan], now: MonotonicTime) -> Receipt
      fails NotSaved {
    claim if fails { identical(@ledger, old @ledger) }

    // A verdict with a rollback is unsaved from a report of it that fails until it's in the ledger.
    claim if succeeds { @ledger.reported.has(report) }
    claim @is_unsaved(report)
      == (fails and ((old self).is_unsaved(report) or plans.any(plan => plan.kind is :rollback)))
    claim every other: Report {
      other == report or @is_unsaved(other) == (old self).is_unsaved(other)
    }

    claim if succeeds { (result is :duplicate) == (old @ledger).reported.has(report) }
    claim if succeeds and result is :accepted {
      Ledger.record(_, report, plans, _) returned :accepted
        and any SavedQueue.save(_, changes) returned _ {
          changes is [:reported(saved)] and saved.report == report and saved.plans == plans
        }
    }

    if @ledger.reported.has(report) { return :duplicate }

    time = @clock.from_monotonic(now)
    @save([:reported(Reporting(report, plans, time))]) catch reason {
      if plans.any(plan => plan.kind is :rollback) {
        @unsaved_verdicts.get_or_insert(report.release, Set()).add(report)
      }

      fail NotSaved { reason }
    }

    if edit @unsaved_verdicts.get(report.release) is some(reports) { reports.swap_remove(report) }
    @ledger.record(report, plans, time)
  }

  fn on_scheduled(self) -> Notify { @ledger.on_scheduled() }

  fn next_due(self, keys: [HookKey]) -> MonotonicTime? {
    if not @unsaved_outcomes.is_empty() { return @backoff_end }
    @ledger.next_due(keys).map(due => max(@clock.to_monotonic(due), @backoff_end))
  }

  fn start_next(edit self, keys: [HookKey], now: MonotonicTime) -> Started? {
    claim never uses Ledger.finish except [SavedQueue.save_and_finish]
    claim before Ledger.start_next(_, asked, _) { asked == keys }
    claim if result is some(started) {
      any SavedQueue.save(_, changes) returned _ {
        changes is [:started(position)] and position == @ledger.actions.position_of(started.id)
      }
    }

    // An attempt that isn't made isn't counted.
    claim if result is none { Ledger.start_next never called }

    // No attempt starts until those that have ended are saved.
    @flush_outcomes()
    if not @unsaved_outcomes.is_empty() { return none }

    time = @clock.from_monotonic(now)
    id = try @ledger.next_to_start(keys, time)
    @save([:started(@ledger.actions.position_of(id))]) catch reason {
      @log_and_back_off(reason)
      return none
    }

    @ledger.start_next(keys, time)
  }

  fn finish(edit self, id: Id<Action>, attempt: Int, outcome: Outcome, now: MonotonicTime) {
    claim never uses Ledger.finish except [SavedQueue.save_and_finish]
    claim before SavedQueue.save_and_finish(_, endings) {
      endings is [(ended, ending)]
        and ended == id
        and ending.attempt == attempt
        and ending.outcome == outcome
    }

    // As in the ledger, only an attempt's first outcome counts.
    action = @ledger.actions.get(id) else panic("the attempt was started by this queue")
    if not action.is_making(attempt) or @unsaved_outcomes.has(id) { return }

    position = @ledger.actions.position_of(id)
    ending = Ending(position, attempt, outcome, @clock.from_monotonic(now))
    @save_and_finish([(id, ending)]) catch reason {
      @log_and_back_off(reason)
      if @unsaved_outcomes.is_empty() { @ledger.on_scheduled().wake_all() }
      @unsaved_outcomes[id] = ending
    }
  }

  fn flush_outcomes(edit self) {
    claim @unsaved_outcomes.is_empty() or Journal.append failed _

    if @unsaved_outcomes.is_empty() { return }
    @save_and_finish(@unsaved_outcomes.map((id, ending) => (id, ending))) catch reason {
      @log_and_back_off(reason)
      return
    }

    @unsaved_outcomes = Map()
  }

  fn check_promotion(self, release: Str, now: MonotonicTime) fails PromotionRefused {
    claim if succeeds { Ledger.check_promotion(_, release, _) returned _ }
    claim if fails refusal {
      if @has_unsaved_verdict(release) {
        refusal.release == release and refusal.rollbacks.is_empty()
      } else {
        Ledger.check_promotion(_, release, _) failed refusal
      }
    }

    // A release is never let through while a verdict that would roll it back is missing.
    claim every report: Report {
      if succeeds and report.release == release { not @is_unsaved(report) }
    }

    if @has_unsaved_verdict(release) { fail PromotionRefused { release, rollbacks: [] } }
    @ledger.check_promotion(release, @clock.from_monotonic(now))
  }

  fn statuses(self, now: MonotonicTime) -> List<Status> {
    claim result == @ledger.statuses(@clock.from_monotonic(now))

    @ledger.statuses(@clock.from_monotonic(now))
  }

  fn statuses_of(self, release: Str, now: MonotonicTime) -> List<Status> {
    claim result == @ledger.statuses_of(release, @clock.from_monotonic(now))

    @ledger.statuses_of(release, @clock.from_monotonic(now))
  }
}
