import ./action { Kind, Verdict }
import ./retry { Retry }

const start = MonotonicTime.distant_past()

fn plan(kind: Kind, max_attempts: Int = 2) -> Plan {
  Plan { name: kind.name, kind, retry: Retry { max_attempts } }
}

fn report(release: Str, stage: Str = "10%", verdict: Verdict = :failed) -> Report {
  Report { release, stage, verdict }
}

test "a verdict that's reported twice queues its actions once" {
  var ledger = Ledger()
  plans = [plan(:rollback), plan(:announcement)]
  expect ledger.record(report("api"), plans, start) == :accepted
  expect ledger.record(report("api"), plans, start + 1h) == :duplicate
  expect ledger.statuses(start).map(status => status.kind) == [:rollback, :announcement]
}

test "another release, stage or verdict isn't a duplicate" {
  var ledger = Ledger()
  for each in [report("api"), report("web"), report("api", "50%"), report("api", verdict: :pass)] {
    expect ledger.record(each, [plan(:announcement)], start) == :accepted
  }

  expect ledger.statuses(start).size == 4
  expect ledger.statuses_of("api", start).map(status => status.stage) == ["10%", "50%", "10%"]
  expect ledger.statuses_of("db", start).is_empty()
}
