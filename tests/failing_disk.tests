// A disk that refuses writes, on Stet's simulated time.

import runs
import sim
import system { FakeDisk, FakeLog }
import tasks
import verdicthooks {
  Hooks, NotSaved, PromotionRefused, Queue, Retry, Status, actions, check_promotion, open_queue,
}
import ./disk_helpers { Fault, break_disk, faults_that_leave_nothing, mend_disk }
import ./helpers {
  Traffic, answer_for, ask_for, be_busy, folder, is_refused, numbers_called, report, run_due,
  succeed, undo_of,
}

with Fs, Disk, FileInfo, FileControl = FakeDisk.new(), Log = FakeLog.new()

test "nothing is answered, called or listed until it's saved" {
  fault = each(Fault.all)
  with Queue = open_queue(folder()) {
    break_disk(fault)
    expect report() fails NotSaved { .. }
    expect actions().is_empty()

    mend_disk()
    expect report() == :accepted

    break_disk(fault)
    run_due(succeed)
    expect Traffic.undo.calls.is_empty() and undo_of() == "is queued"
    expect report() == :duplicate and Log.lines.size == 1

    mend_disk()
    run_due(() => break_disk(fault))
    expect undo_of() == "is running, attempts: 1 of 5" and is_refused() and Log.lines.size == 2

    run_due(succeed)
    expect undo_of() == "is running, attempts: 1 of 5" and is_refused() and Log.lines.size == 2

    mend_disk()
    run_due(succeed)
    expect undo_of() == "is done, attempts: 1 of 5" and not is_refused()
    expect numbers_called() == [1]
  }

  Disk.restart(each(0..3))
  with Queue = open_queue(folder()) {
    expect undo_of() == "is done, attempts: 1 of 5" and not is_refused()
  }
}

test "a report's failure and a runner's log both give the reason" {
  with Queue = open_queue(folder()) {
    _ = report()
    break_disk(:full)
    expect report("web-1.0") fails failure
      and "{failure}" == `the verdict couldn't be saved: "queue": the disk is full`

    run_due(succeed)
    expect Log.lines.size == 1 and Log.lines[0].contains("the disk is full")
  }
}

test "a verdict that couldn't be saved holds its release back until it's accepted" {
  unsaved = "api-2.4 can't be promoted: a verdict couldn't be saved, and has to be reported again"
  with Queue = open_queue(folder()) {
    break_disk(each(Fault.all))
    expect report(id: "run-1") fails NotSaved { .. }
    expect actions().is_empty()
    expect answer_for("api-2.4") == unsaved and answer_for("web-1.0") == "allowed"

    mend_disk()
    expect answer_for("api-2.4") == unsaved

    expect report(id: "run-2") == :accepted and answer_for("api-2.4") == unsaved
    run_due(succeed)
    expect undo_of() == "is done, attempts: 1 of 5" and answer_for("api-2.4") == unsaved

    expect report(id: "run-1") == :accepted
    expect check_promotion("api-2.4") fails PromotionRefused {
      release: "api-2.4",
      rollbacks: [Status { name: "undo", analysis_id: some("run-1"), state: :queued, .. }],
    }

    run_due(succeed)
    expect answer_for("api-2.4") == "allowed"
  }
}

test "the refusal for an unsaved verdict lists no rollbacks, and an opening forgets it" {
  with Queue = open_queue(folder()) {
    expect report(id: "run-1") == :accepted
    break_disk(each(faults_that_leave_nothing))
    expect report(id: "run-2") fails NotSaved { .. }
    expect check_promotion("api-2.4") fails PromotionRefused { rollbacks: [], .. }
    expect answer_for("api-2.4").contains("a verdict couldn't be saved")
    expect undo_of() == "is queued"
    mend_disk()
  }

  with Queue = open_queue(folder()) {
    expect check_promotion("api-2.4") fails PromotionRefused {
      rollbacks: [Status { name: "undo", analysis_id: some("run-1"), .. }],
      ..,
    }

    run_due(succeed)
    expect answer_for("api-2.4") == "allowed"
  }
}

test "on a disk that refuses writes, a repeat or a verdict with no rollback holds nothing back" {
  with Queue = open_queue(folder()) {
    runs.keeping(() => {
      var hooks = Hooks()
      hooks.on(:failed, :rollback, "undo", _ => {})
      hooks.on(:degraded, :pause, "pause", _ => {})
      hooks.report("web-1.0", "10%", :failed)
      hooks.run_due()

      break_disk(each(Fault.all))
      expect hooks.report("web-1.0", "10%", :failed) == :duplicate
      expect hooks.report("api-2.4", "10%", :degraded) fails NotSaved { .. }
      expect hooks.report("api-2.4", "10%", :pass) fails NotSaved { .. }
      expect answer_for("api-2.4") == "allowed" and answer_for("web-1.0") == "allowed"
    })
  }
}

test "a report or a start that was refused isn't found by a restart" {
  with Queue = open_queue(folder()) {
    _ = report()
    break_disk(each(faults_that_leave_nothing))
    if each(true, false) {
      run_due(succeed)
    } else {
      expect report("web-1.0") fails NotSaved { .. }
    }
  }

  mend_disk()
  with Queue = open_queue(folder()) { expect actions().size == 1 and undo_of() == "is queued" }
}

test "a failure that's saved late keeps its error, and its delay runs from the attempt's end" {
  sim.set_max_delay(0ms)
  with Queue = open_queue(folder()) {
    _ = report(retry: Retry { first_delay: 60s })
    run_due(() => {
      break_disk(:full)
      be_busy()
    })

    _ = tasks.sleep(20s)
    mend_disk()
    runs.keeping(() => Hooks().run_due())
    expect undo_of() == "is retrying in 40s, attempts: 1 of 5, last error: busy"
  }
}

test "a wait that's saved late runs from the attempt's end too" {
  sim.set_max_delay(0ms)
  with Queue = open_queue(folder()) {
    _ = report()
    run_due(() => {
      break_disk(:full)
      ask_for(45s)
    })

    _ = tasks.sleep(20s)
    mend_disk()
    run_due(succeed)
    expect undo_of() == "is retrying in 25s, attempts: 1 of 5, last error: rate limited"
  }
}

test "background runners carry on by themselves once the disk works, and don't spin until then" {
  fault = each(Fault.all)
  is_start_refused = each(true, false)
  sim.set_max_delay(0ms)
  with Queue = open_queue(folder()) {
    _ = report()
    if is_start_refused { break_disk(fault) }
    runs.keeping(() => {
      var hooks = Hooks()
      hooks.on(:failed, :rollback, "undo", attempt => {
        Traffic.undo(attempt)
        _ = tasks.sleep(10s)
        if not is_start_refused { break_disk(fault) }
      })

      tasks.cancel_when(
        () => {
          _ = tasks.sleep(1m)
          readings = Clock.monotonic.calls.size
          _ = tasks.sleep(100s)
          expect Clock.monotonic.calls.size - readings <= 100 * 2 * 5
          expect is_refused() and Log.lines.size == 1

          mend_disk()
          _ = tasks.sleep(if is_start_refused { 12s } else { 2s })
          expect undo_of() == "is done, attempts: 1 of 5" and Traffic.undo.calls.size == 1

          idle = Clock.monotonic.calls.size
          _ = tasks.sleep(1h)
          expect Clock.monotonic.calls.size == idle
        },
        () => tasks.each_index(2, _ => hooks.run_until_canceled()),
      )
    })
  }
}

test "a success whose sync fails once is saved before its runner returns" {
  once = Retry { max_attempts: 1 }
  does_wait = each(true, false)
  with Queue = open_queue(folder()) {
    _ = report(retry: once)
    runs.keeping(() => {
      var hooks = Hooks()
      hooks.on(:failed, :rollback, "undo", once, _ => {
        if does_wait { _ = tasks.sleep(1s) }
        Fs.failing_syncs = 1
      })

      if each(true, false) {
        hooks.run_due()
      } else {
        tasks.cancel_when(
          () => {
            while Log.lines.is_empty() { _ = tasks.sleep(1ms) }
          },
          () => hooks.run_until_canceled(),
        )
      }
    })

    expect Log.lines.size == 1
  }

  with Queue = open_queue(folder()) {
    expect undo_of() == "is done, attempts: 1 of 1" and not is_refused()
  }
}

test "a success that's still unsaved as the queue is closed counts as an interrupted attempt" {
  with Queue = open_queue(folder()) {
    _ = report(retry: Retry { max_attempts: 1 })
    run_due(() => break_disk(each(faults_that_leave_nothing)))
    expect numbers_called() == [1] and undo_of() == "is running, attempts: 1 of 1"
  }

  mend_disk()
  with Queue = open_queue(folder()) {
    expect undo_of()
      == "is abandoned, attempts: 1 of 1, last error: the program stopped during the attempt"
    expect is_refused()
  }
}

type Tenths = Int where 0 <= it <= 4
type Runner = due | background
type Exit = is_canceled | times_out | is_stopped

// An attempt takes this long, and then the disk begins to refuse writes, or works again.
data Work { tenths: Tenths, does_succeed: Bool, then: Fault? }

type Backlog = List<Work> where 1 <= it.size <= 4

fn hooks_for(backlog: [Work]) -> Hooks {
  var hooks = Hooks()

  // This starts first, before the disk can refuse that, and keeps a runner going until it's ended.
  hooks.on(:failed, :pause, "hang", _ => { _ = tasks.sleep(1h) })
  for number, work in backlog {
    hooks.on(:failed, :rollback, "undo {number}", Retry { max_attempts: 1 }, _ => {
      if tasks.sleep(100ms * work.tenths) is not :woke { return }
      if work.then is some(fault) { break_disk(fault) } else { mend_disk() }
      if not work.does_succeed { be_busy() }
    })
  }

  hooks
}

fn run_for(time: Duration, hooks: Hooks, runner: Runner, exit: Exit) {
  match exit {
    :is_canceled => tasks.cancel_when(() => { _ = tasks.sleep(time) }, () => run(hooks, runner))
    :times_out => tasks.limit_waits(time, () => run(hooks, runner))
    :is_stopped => tasks.isolated(() => {
      _ = tasks.all(
        () => run(hooks, runner),
        () => {
          _ = tasks.sleep(time)
          panic("a bug beside the runner")
        },
      )
    }) catch tasks.StopReport(_) {}
  }
}

fn run(hooks: Hooks, runner: Runner) {
  if runner is :due { hooks.run_due() } else { hooks.run_until_canceled() }
}

test "however a runner ends, it leaves no outcome unsaved if the disk works by then" (
  backlog: Backlog,
  runner: Runner,
  exit: Exit,
  tenths: Tenths,
) {
  sim.set_max_delay(0ms)
  if exit is :is_stopped { sim.allow_panics(1) }
  end = 100ms * tenths + 50ms
  listed = with Queue = open_queue(folder()) {
    runs.keeping(() => {
      hooks = hooks_for(backlog)
      hooks.report("api-2.4", "10%", :failed)
      _ = tasks.all(
        () => run_for(end, hooks, runner, exit),
        () => {
          _ = tasks.sleep(end - 1ms)
          mend_disk()
        },
      )
    })

    actions()
  }

  expect listed.all(action => action.state is not :running)

  Disk.restart(0)
  with Queue = open_queue(folder()) {
    expect actions().map(action => (action.state, action.last_error))
      == listed.map(action => (action.state, action.last_error))
  }
}

test "an attempt that's canceled or panics is saved as failed" {
  sim.allow_panics(1)
  with Queue = open_queue(folder()) {
    _ = report()
    tasks.limit_waits(1m, () => run_due(() => { _ = tasks.sleep(1h) }))
    _ = report("web-1.0")
    run_due(() => panic("a bug"))
  }

  with Queue = open_queue(folder()) {
    expect actions().filter_map(action => action.last_error)
      == ["the attempt was canceled", "the attempt panicked or was stopped"]
  }
}

test "an idle background runner wakes to save an outcome that run_due couldn't" {
  sim.set_max_delay(0ms)
  with Queue = open_queue(folder()) {
    _ = report()
    runs.keeping(
      () => tasks.cancel_when(
        () => {
          run_due(() => {
            _ = tasks.sleep(5m)
            break_disk(:full)
          })

          expect is_refused()
          mend_disk()
          _ = tasks.sleep(2s)
          expect undo_of() == "is done, attempts: 1 of 5"
        },
        () => Hooks().run_until_canceled(),
      )
    )
  }
}
