// A queue that's only in memory, which is just a ledger behind a lock.

import idmap { Id }
import tasks { Notify }
import ./action { Action, HookKey, Outcome, Plan, Report }
import ./ledger { Ledger, PromotionRefused, Receipt, Started }
import ./status { Status }
import ./verdicthooks { Queue }

internal locked type MemoryQueue { ledger: Ledger }

internal fn MemoryQueue.new() -> MemoryQueue { MemoryQueue { ledger: Ledger(Notify.new()) } }

pub MemoryQueue is Queue {
  fn record(edit self, report: Report, plans: [Plan], now: MonotonicTime) -> Receipt {
    @ledger.record(report, plans, now)
  }

  fn on_scheduled(self) -> Notify { @ledger.on_scheduled() }
  fn next_due(self, keys: [HookKey]) -> MonotonicTime? { @ledger.next_due(keys) }

  fn start_next(edit self, keys: [HookKey], now: MonotonicTime) -> Started? {
    @ledger.start_next(keys, now)
  }

  fn finish(edit self, id: Id<Action>, attempt: Int, outcome: Outcome, now: MonotonicTime) {
    @ledger.finish(id, attempt, outcome, now)
  }

  fn check_promotion(self, release: Str, now: MonotonicTime) fails PromotionRefused {
    @ledger.check_promotion(release, now)
  }

  fn statuses(self, now: MonotonicTime) -> List<Status> { @ledger.statuses(now) }

  fn statuses_of(self, release: Str, now: MonotonicTime) -> List<Status> {
    @ledger.statuses_of(release, now)
  }
}
