// How delays carry over from one run of a program to the next.

import system { FakeDisk, FakeLog }
import verdicthooks { ManualClock, Queue, Retry, open_queue }
import ./helpers {
  Traffic, ask_for, be_busy, folder, is_refused, releases_called, report, run_due, succeed, undo_of,
}
import ./time_helpers { noon }

with verdicthooks, Fs, Disk, FileInfo, FileControl = FakeDisk.new(), Log = FakeLog.new()

const three_attempts = Retry { max_attempts: 3, first_delay: 60s }

fn fail_at_noon() {
  Clock.set(noon)
  _ = report(retry: three_attempts)
  run_due(be_busy)
}

test "a delay runs on while the program is down, and the action keeps its retry settings" {
  with Queue = open_queue(folder()) { fail_at_noon() }

  changed = Retry { max_attempts: 9, first_delay: 1s }
  Clock.set(noon + 20s)
  with Queue = open_queue(folder()) {
    expect undo_of() == "is retrying in 40s, attempts: 1 of 3, last error: busy"
    Clock.advance(40s - 1us)
    run_due(changed, be_busy)
    expect Traffic.undo.calls.size == 1

    Clock.advance(1us)
    run_due(changed, be_busy)
    expect undo_of() == "is retrying in {120s}, attempts: 2 of 3, last error: busy"
  }

  Clock.set(noon + 1h)
  with Queue = open_queue(folder()) {
    expect undo_of() == "is retrying in 0s, attempts: 2 of 3, last error: busy"
    run_due(changed, be_busy)
  }

  with Queue = open_queue(folder()) {
    expect undo_of() == "is abandoned, attempts: 3 of 3, last error: busy" and is_refused()
  }
}

test "a wait runs on while the program is down, and doubling goes on from it" {
  Clock.set(noon)
  with Queue = open_queue(folder()) {
    _ = report(retry: Retry { first_delay: 10s })
    run_due(() => ask_for(5m))
  }

  Disk.restart(0)
  Clock.set(noon + 2m)
  with Queue = open_queue(folder()) {
    expect undo_of() == "is retrying in {3m}, attempts: 1 of 5, last error: rate limited"
    Clock.advance(3m)
    run_due(be_busy)
  }

  Clock.set(noon + 6m)
  with Queue = open_queue(folder()) {
    expect undo_of() == "is retrying in {9m}, attempts: 2 of 5, last error: busy"
  }
}

test "a run of waits carries over a restart, and doubling goes on from the last" {
  with Queue = open_queue(folder()) {
    _ = report(retry: Retry { first_delay: 10s })
    run_due(be_busy)
    Clock.advance(10s)
    run_due(() => ask_for(30s))
    Clock.advance(30s)
    run_due(() => ask_for(5m))
  }

  Clock.advance(2m)
  with Queue = open_queue(folder()) {
    expect undo_of() == "is retrying in {3m}, attempts: 3 of 5, last error: rate limited"
    Clock.advance(3m)
    run_due(be_busy)
    expect undo_of() == "is retrying in {10m}, attempts: 4 of 5, last error: busy"
  }
}

test "after the clock is set back, a retry waits its delay and a queued action is due" {
  with Queue = open_queue(folder()) {
    fail_at_noon()
    _ = report("web-1.0", retry: three_attempts)
  }

  Clock.set(noon - 1h)
  with Queue = open_queue(folder()) {
    expect undo_of() == "is retrying in {60s}, attempts: 1 of 3, last error: busy"
    expect verdicthooks.actions()[1].next_attempt_in == 0s and undo_of("web-1.0") == "is queued"
    run_due(be_busy)
    expect releases_called() == ["api-2.4", "web-1.0"]
  }
}

test "a program that runs briefly every 20 s makes its retries, even if the clock was set back" {
  with Queue = open_queue(folder()) { fail_at_noon() }

  Clock.set(each(noon, noon - 24h))
  var calls = List<Int>()
  for _ in 0..11 {
    with Queue = open_queue(folder()) { run_due(be_busy) }
    calls.push(Traffic.undo.calls.size)
    Clock.advance(20s)
  }

  expect calls == [1, 1, 1, 2, 2, 2, 2, 2, 2, 3, 3]
}

test "setting the clock moves nothing while the queue is open" {
  with Queue = open_queue(folder()) {
    fail_at_noon()
    Clock.set(noon + each(1h, -1h))
    _ = report("web-1.0")
    run_due(succeed)
    expect undo_of() == "is retrying in {60s}, attempts: 1 of 3, last error: busy"
  }

  Clock.advance(20s)
  with Queue = open_queue(folder()) {
    expect undo_of() == "is retrying in 40s, attempts: 1 of 3, last error: busy"
  }
}

test "what came due while the program was down runs in the order that it came due" {
  with Queue = open_queue(folder()) {
    fail_at_noon()
    _ = report("sooner", retry: Retry { first_delay: 10s })
    run_due(be_busy)
    Clock.advance(20s)
    _ = report("first")

    Clock.set(noon - 1h)
    _ = report("second")
  }

  Clock.set(noon + 24h)
  with Queue = open_queue(folder()) { run_due(succeed) }
  expect releases_called()[2..] == ["sooner", "first", "second", "api-2.4"]
}
