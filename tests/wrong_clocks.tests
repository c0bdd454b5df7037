// Whatever the clock said in earlier runs, an open queue keeps its delays.

import runs
import system { FakeDisk, FakeLog }
import verdicthooks { Hooks, NotSaved, Queue, Receipt, Retry, open_queue }
import ./disk_helpers { Fault, break_disk, die, mend_disk }
import ./helpers {
  Traffic, ask_for, be_busy, folder, numbers_called, releases_called, report, run_due, succeed,
  undo_of,
}
import ./time_helpers { end_of_9999, noon }

with verdicthooks, Fs, Disk, FileInfo, FileControl = FakeDisk.new(), Log = FakeLog.new()

const retry = Retry { first_delay: 10s }

fn report_pass(release: Str) -> ignorable Receipt {
  runs.keeping(() => Hooks().report(release, "10%", :pass))
}

test "a wait is kept after 650 starts with the clock at 1970" {
  set_time_limit(120s)
  for number in 0..650 {
    Clock.set(Moment.epoch())
    _ = open_queue(folder())

    Clock.set(noon)
    with Queue = open_queue(folder()) {
      _ = report("release-{number}", retry: retry)
      run_due(succeed)
    }
  }

  Clock.advance(24h)
  with Queue = open_queue(folder()) {
    _ = report(retry: retry)
    run_due(() => ask_for(45s))
    expect Traffic.undo.calls.size == 650 + 1
    expect undo_of() == "is retrying in 45s, attempts: 1 of 5, last error: rate limited"
  }

  Clock.advance(20s)
  with Queue = open_queue(folder()) {
    expect undo_of() == "is retrying in 25s, attempts: 1 of 5, last error: rate limited"
  }
}

test "a delay is kept after 6 starts with the clock in the year 9999" {
  Clock.set(noon)
  with Queue = open_queue(folder()) {
    _ = report("web-1.0", retry: retry)
    run_due(succeed)
  }

  for number in 0..6 {
    Clock.set(end_of_9999)
    with Queue = open_queue(folder()) { report_pass("release-{number}") }

    Clock.set(noon)
    _ = open_queue(folder())
  }

  with Queue = open_queue(folder()) {
    _ = report(retry: retry)
    run_due(be_busy)
    expect Traffic.undo.calls.size == 1 + 1
    expect undo_of() == "is retrying in 10s, attempts: 1 of 5, last error: busy"
  }
}

test "an attempt that's found interrupted in the year 9999 gets its delay, across a restart too" {
  stopped = "attempts: 1 of 5, last error: the program stopped during the attempt"
  Clock.set(noon)
  with Queue = open_queue(folder()) {
    _ = report(retry: retry)
    run_due(die)
  }

  Clock.set(end_of_9999)
  with Queue = open_queue(folder()) { expect undo_of() == "is retrying in 10s, {stopped}" }

  Clock.advance(4s)
  with Queue = open_queue(folder()) { expect undo_of() == "is retrying in 6s, {stopped}" }
}

test "a jump to the year 9999 is saved with the first change that the disk takes" {
  Clock.set(Moment.epoch())
  with Queue = open_queue(folder()) { report_pass("web-1.0") }

  Clock.set(noon)
  with Queue = open_queue(folder()) {
    _ = report(retry: retry)
    run_due(be_busy)
  }

  Clock.set(end_of_9999)
  with Queue = open_queue(folder()) {
    break_disk(each(Fault.all))
    expect report_pass("web-1.1") fails NotSaved { .. }
    mend_disk()
    expect report_pass("web-1.1") == :accepted
  }

  Clock.advance(4s)
  with Queue = open_queue(folder()) {
    expect undo_of() == "is retrying in 0s, attempts: 1 of 5, last error: busy"
    run_due(succeed)
    expect numbers_called() == [1, 2]
  }
}

test "a clock that's an hour slow at one opening ends a wait early" {
  Clock.set(noon)
  with Queue = open_queue(folder()) {
    _ = report(retry: retry)
    run_due(() => ask_for(30m))
  }

  Clock.set(noon - 1h)
  _ = open_queue(folder())

  Clock.set(noon + 1m)
  with Queue = open_queue(folder()) {
    expect undo_of() == "is retrying in 0s, attempts: 1 of 5, last error: rate limited"
  }
}

type Setting = earliest | epoch | noon | end_of_9999 | latest | other(Moment)

fn set_clock(setting: Setting) {
  Clock.set(match setting {
    :earliest => Moment.epoch() - 24h * 365 * 20_000
    :epoch => Moment.epoch()
    :noon => noon
    :end_of_9999 => end_of_9999
    :latest => Moment.epoch() + 24h * 365 * 20_000
    :other(moment) => moment
  })
}

table Wait | time: Duration {
  short    | 45s
  years    | 24h * 365 * 100
  ages     | 24h * 365 * 20_000
}

// A disk that's full as the queue opens may be mended before the program reports its verdict.
type Space = enough | full_at_first | full

data Program { at_opening: Setting, later: Setting?, space: Space, wait: Wait? }

type Programs = List<Program> where it.size <= 12

// A rollback that's waiting. Times are in microseconds, on a clock that can't run out.
data Pending { release: Text, due: i128 }

fn expect_due(pending: [Pending], now: i128) {
  for Pending { release, due } in pending {
    [status] = verdicthooks.actions_of(release) else panic("the release has one action")
    expect status.next_attempt_in is some(time) and time.micros() == max(due - now, 0)
  }
}

test "after any history of clocks, each retry is due just when it should be, and in order" (
  programs: Programs,
) {
  patient = Retry { max_attempts: 99, max_delay: Wait.ages.time }
  var pending = List<Pending>(), delays = Map<Text, Duration>(), saved: (Moment, i128)? = none
  for number, program in programs {
    set_clock(program.at_opening)
    Fs.fullness = if program.space is :enough or number == 0 { :not_full } else { :full }
    with Queue = open_queue(folder()) {
      var now: i128 = if saved is some((time_of_day, then)) {
        then + max(Clock.now() - time_of_day, 0s).micros()
      } else {
        0
      }

      expect_due(pending, now)
      if program.space is :full { continue }

      Fs.fullness = :not_full
      if program.later is some(setting) { set_clock(setting) }
      Clock.advance(1s)
      now += 1s.micros()
      _ = report("release-{number}", retry: patient)
      pending.push(Pending { release: "release-{number}", due: now })
      saved = (Clock.now(), now)

      wait = program.wait else continue
      earlier = Traffic.undo.calls.size
      expected = pending.filter(each => each.due <= now).sorted_by(each => each.due)
      run_due(() => ask_for(wait.time))
      expect releases_called()[earlier..] == expected.map(each => each.release)

      for edit each in pending {
        if each.due > now { continue }
        delays[each.release] = max(wait.time, delays.get(each.release) else 0s)
        each.due = now + delays[each.release].micros()
      }

      expect_due(pending, now)
    }
  }
}
