// Whatever the clock said in earlier runs, an open queue keeps its delays.

import runs
import system { FakeDisk, FakeLog }
import verdicthooks { Hooks, Queue, Retry, open_queue }
import ./undo { Traffic, ask_for, be_busy, folder, report, run_due, succeed, undo_of }

with verdicthooks, Fs, Disk, FileInfo, FileControl = FakeDisk.new(), Log = FakeLog.new()

const noon = Moment.from_seconds(1_800_014_400)
const end_of_9999 = Moment.from_seconds(253_402_214_400)
const retry = Retry { first_delay: 10s }

fn report_pass(release: Str) {
  _ = runs.keeping(() => Hooks().report(release, "10%", :pass))
}

test "a wait is kept after 650 starts with the clock at 1970" {
  set_time_limit(120s)
  for number in 0..650 {
    Clock.set(Moment.epoch())
    _ = open_queue(folder())

    Clock.set(noon)
    with Queue = open_queue(folder()) {
      _ = report("release-{number}", retry: retry)
      run_due(succeed)
    }
  }

  Clock.advance(24h)
  with Queue = open_queue(folder()) {
    _ = report(retry: retry)
    run_due(() => ask_for(45s))
    expect Traffic.undo.calls.size == 650 + 1
    expect undo_of() == "is retrying in 45s, attempts: 1 of 5, last error: rate limited"
  }

  Clock.advance(20s)
  with Queue = open_queue(folder()) {
    expect undo_of() == "is retrying in 25s, attempts: 1 of 5, last error: rate limited"
  }
}

test "a delay is kept after 6 starts with the clock in the year 9999" {
  Clock.set(noon)
  with Queue = open_queue(folder()) {
    _ = report("web-1.0", retry: retry)
    run_due(succeed)
  }

  for number in 0..6 {
    Clock.set(end_of_9999)
    with Queue = open_queue(folder()) { report_pass("release-{number}") }

    Clock.set(noon)
    _ = open_queue(folder())
  }

  with Queue = open_queue(folder()) {
    _ = report(retry: retry)
    run_due(be_busy)
    expect Traffic.undo.calls.size == 1 + 1
    expect undo_of() == "is retrying in 10s, attempts: 1 of 5, last error: busy"
  }
}
