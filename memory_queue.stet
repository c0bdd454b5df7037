// A queue that's only in memory, which is just a ledger behind a lock. The claims say that each
// operation is passed on, so that the ledger's own claims hold of it.

import idmap { Id }
import tasks { Notify }
import ./action { Action, HookKey, Outcome, Plan, Report }
import ./ledger { Ledger, PromotionRefused, Receipt, Started }
import ./status { Status }
import ./verdicthooks { Queue }

internal locked type MemoryQueue { ledger: Ledger }

internal fn MemoryQueue.new() -> MemoryQueue { MemoryQueue { ledger: Ledger(Notify.new()) } }

pub MemoryQueue is Queue {
  fn record(edit self, report: Report, plans: [Plan], now: MonotonicTime) -> Receipt {
    claim Ledger.record(_, report, plans, now) returned result

    @ledger.record(report, plans, now)
  }

  fn on_scheduled(self) -> Notify { @ledger.on_scheduled() }

  fn next_due(self, keys: [HookKey]) -> MonotonicTime? {
    claim result == @ledger.next_due(keys)

    @ledger.next_due(keys)
  }

  fn start_next(edit self, keys: [HookKey], now: MonotonicTime) -> Started? {
    claim Ledger.start_next(_, keys, now) returned result

    @ledger.start_next(keys, now)
  }

  fn finish(edit self, id: Id<Action>, attempt: Int, outcome: Outcome, now: MonotonicTime) {
    claim Ledger.finish(_, id, attempt, outcome, now) called

    @ledger.finish(id, attempt, outcome, now)
  }

  fn flush_outcomes(self) {}

  fn check_promotion(self, release: Str, now: MonotonicTime) fails PromotionRefused {
    claim if succeeds { Ledger.check_promotion(_, release, _) returned _ }
    claim if fails refusal { Ledger.check_promotion(_, release, now) failed refusal }

    @ledger.check_promotion(release, now)
  }

  fn statuses(self, now: MonotonicTime) -> List<Status> {
    claim result == @ledger.statuses(now)

    @ledger.statuses(now)
  }

  fn statuses_of(self, release: Str, now: MonotonicTime) -> List<Status> {
    claim result == @ledger.statuses_of(release, now)

    @ledger.statuses_of(release, now)
  }
}
