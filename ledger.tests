import ./action { Kind, Verdict }
import ./retry { Retry }

const start = MonotonicTime.distant_past()

fn plan(kind: Kind, max_attempts: Int = 2) -> Plan {
  Plan { name: kind.name, kind, retry: Retry { max_attempts } }
}

// The hooks of a runner that can run every such plan.
const keys: List<HookKey> =
  Verdict.all.flat_map(verdict => Kind.all.map(kind => HookKey { verdict, name: kind.name, kind }))

fn report(release: Str, stage: Str = "10%", verdict: Verdict = :failed) -> Report {
  Report { release, stage, verdict }
}

test "a verdict that's reported twice queues its actions once" {
  var ledger = Ledger(Notify.new())
  plans = [plan(:rollback), plan(:announcement)]
  expect ledger.record(report("api"), plans, start) == :accepted
  expect ledger.record(report("api"), plans, start + 1h) == :duplicate
  expect ledger.statuses(start).map(status => status.kind) == [:rollback, :announcement]
}

test "another release, stage or verdict isn't a duplicate" {
  var ledger = Ledger(Notify.new())
  for each in [report("api"), report("web"), report("api", "50%"), report("api", verdict: :pass)] {
    expect ledger.record(each, [plan(:announcement)], start) == :accepted
  }

  expect ledger.statuses(start).size == 4
  expect ledger.statuses_of("api", start).map(status => status.stage) == ["10%", "50%", "10%"]
  expect ledger.statuses_of("db", start).is_empty()
}

// Makes the next attempt, which has to be due, and returns its action's kind.
fn Ledger.attempt(edit self, now: MonotonicTime, outcome: Outcome) -> Kind {
  started = @start_next(keys, now) else panic("an attempt is due")
  @finish(started.id, started.action.attempts, outcome, now)
  started.action.plan.kind
}

test "actions that are due together start in the order they were queued" {
  var ledger = Ledger(Notify.new())
  kinds: List<Kind> = [:pause, :announcement, :rollback, :announcement, :pause]
  _ = ledger.record(report("api"), kinds.map(kind => plan(kind)), start)
  expect kinds.map(_ => ledger.attempt(start, :success)) == kinds
  expect ledger.next_due(keys) is none
}

test "a retry starts when it's due, and not after its limit" {
  var ledger = Ledger(Notify.new())
  _ = ledger.record(report("api"), [plan(:rollback, max_attempts: 2)], start)
  _ = ledger.attempt(start, :failure("busy"))
  expect ledger.next_due(keys) == start + 1s and ledger.start_next(keys, start + 1s - 1us) is none

  _ = ledger.attempt(start + 1s, :failure("down"))
  expect ledger.start_next(keys, MonotonicTime.distant_future()) is none
  expect ledger.statuses(start) is [Status { state: :abandoned, last_error: some("down"), .. }]
}

test "a second outcome for an attempt is ignored, even while the next one runs" {
  var ledger = Ledger(Notify.new())
  _ = ledger.record(report("api"), [plan(:rollback)], start)
  id = ledger.start_next(keys, start)?.id else panic("an attempt is due")
  ledger.finish(id, 1, :failure("busy"), start)
  ledger.finish(id, 1, :success, start)
  expect ledger.statuses(start)[0].state is :retrying

  _ = ledger.start_next(keys, start + 1s)
  ledger.finish(id, 1, :success, start + 1s)
  expect ledger.statuses(start)[0].state is :running
}

test "a release is refused until each of its rollbacks has succeeded" {
  var ledger = Ledger(Notify.new())
  _ = ledger.record(report("api", "10%"), [plan(:rollback)], start)
  _ = ledger.record(report("api", "50%"), [plan(:rollback)], start)
  _ = ledger.attempt(start, :failure("busy"))
  expect ledger.check_promotion("api", start) fails PromotionRefused {
    rollbacks: [Status { state: :retrying, .. }, Status { state: :queued, .. }],
    ..,
  }

  _ = ledger.attempt(start, :success)
  started = ledger.start_next(keys, start + 1s) else panic("the retry is due")
  expect ledger.check_promotion("api", start) fails PromotionRefused {
    rollbacks: [Status { state: :running, .. }],
    ..,
  }

  ledger.finish(started.id, 2, :success, start + 1s)
  expect ledger.check_promotion("api", start) succeeds
}

test "an abandoned rollback refuses its own release for good, even after a pass" {
  var ledger = Ledger(Notify.new())
  _ = ledger.record(report("api"), [plan(:rollback, max_attempts: 1)], start)
  _ = ledger.attempt(start, :failure("down"))
  _ = ledger.record(report("api", verdict: :pass), [], start)
  expect ledger.check_promotion("api", MonotonicTime.distant_future()) fails PromotionRefused { .. }
  expect ledger.check_promotion("web", start) succeeds
}

test "pauses and announcements don't hold a release back" {
  var ledger = Ledger(Notify.new())
  _ = ledger.record(report("api"), [plan(:pause, max_attempts: 1), plan(:announcement)], start)
  _ = ledger.attempt(start, :failure("down"))
  expect ledger.check_promotion("api", start) succeeds
}

test "a verdict with no actions leaves the other verdicts to be queued" {
  var ledger = Ledger(Notify.new())
  first = each(Verdict.all)
  _ = ledger.record(report("api", verdict: first), [], start)
  for verdict in Verdict.all {
    expect ledger.record(report("api", "10%", verdict), [plan(:rollback)], start)
      == if verdict == first { :duplicate } else { :accepted }
  }

  expect ledger.statuses(start).map(status => status.verdict)
    == Verdict.all.filter(verdict => verdict != first)
}

test "a refusal says why each of its rollbacks holds the release back" {
  var ledger = Ledger(Notify.new())
  _ = ledger.record(report("api", "10%"), [plan(:rollback), plan(:pause)], start)
  _ = ledger.record(report("api", "50%", :degraded), [plan(:rollback)], start)
  _ = ledger.attempt(start, :failure("busy"))

  expect ledger.check_promotion("api", start) fails refusal
    and "{refusal}"
      == `api can't be promoted: api at 10% (failed): rollback "rollback" is retrying in 1s, `
        + `attempts: 1 of 2, last error: busy; api at 50% (degraded): rollback "rollback" is queued`
}
