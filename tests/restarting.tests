// Each `with Queue` block is one run of a program. The queue does nothing as it's closed, so the
// end of a block is as good as a kill.

import grants
import runs
import system { FakeDisk, FakeLog }
import verdicthooks {
  Hooks, Kind, NotOpened, NotSaved, PromotionRefused, Queue, Retry, Status, actions,
  check_promotion, open_queue,
}
import ./helpers {
  Broken, Traffic, ask_for, be_busy, folder, hooks_with_undo, is_refused, numbers_called, report,
  run_due, succeed, undo_of,
}

with verdicthooks, Fs, Disk, FileInfo, FileControl = FakeDisk.new()

fn hooks_of_each_kind() -> Hooks {
  var hooks = Hooks()
  for kind in Kind.all {
    hooks.on(:failed, kind, kind.name, _ => {})
  }

  hooks
}

test "a pending rollback outlasts a restart, and a finished one isn't run again" {
  with Queue = open_queue(folder()) { expect report() == :accepted }

  with Queue = open_queue(folder()) {
    expect check_promotion("api-2.4") fails PromotionRefused {
      rollbacks: [Status { name: "undo", state: :queued, attempts: 0, .. }],
      ..,
    }

    expect report() == :duplicate
    run_due(succeed)
    expect numbers_called() == [1]
  }

  with Queue = open_queue(folder()) {
    expect undo_of() == "is done, attempts: 1 of 5" and not is_refused()
    expect report() == :duplicate
    run_due(succeed)
    expect numbers_called() == [1]
    expect report(id: "run-2") == :accepted
  }
}

test "an action whose hook is renamed waits silently until the old name is back"
    with Log = FakeLog.new() {
  with Queue = open_queue(folder()) { expect report() == :accepted }

  with Queue = open_queue(folder()) {
    runs.keeping(() => {
      var hooks = Hooks()
      hooks.on(:failed, :rollback, "shift", attempt => Traffic.undo(attempt))
      hooks.run_due()
    })

    expect numbers_called().is_empty() and Log.lines.is_empty()
    expect undo_of() == "is queued" and is_refused()
  }

  with Queue = open_queue(folder()) {
    run_due(succeed)
    expect numbers_called() == [1] and not is_refused()
  }
}

test "another folder opens a new, empty queue, which refuses nothing" {
  with Queue = open_queue(folder()) {
    expect report() == :accepted
    with Queue = open_queue(grants.writable("elsewhere/queue")) {
      expect actions().is_empty() and not is_refused()
      expect report() == :accepted
    }

    expect is_refused()
  }
}

test "any retry settings come back, with the delay and the error" (retry: Retry, why: Text) {
  before = with Queue = open_queue(folder()) {
    _ = report(retry: retry)
    run_due(() => fail Broken { why })
    actions()
  }

  with Queue = open_queue(folder()) { expect actions() == before and before[0].last_error == why }
}

test "any wait comes back, with its reason" (retry: Retry, wait: Duration, why: Text) {
  before = with Queue = open_queue(folder()) {
    _ = report(retry: retry)
    run_due(() => ask_for(wait, why))
    actions()
  }

  with Queue = open_queue(folder()) { expect actions() == before and before[0].last_error == why }
}

test "a power cut during a report leaves all of its actions or none" {
  var was_answered = false
  with Queue = open_queue(folder()) {
    Disk.power_loss_after = each(0..8)
    was_answered = runs.keeping(() => {
      hooks_of_each_kind().report("api-2.4", "10%", :failed, "run-1") catch NotSaved(_) {
        return false
      }

      true
    })
  }

  Disk.restart(each(0..10))
  with Queue = open_queue(folder()) {
    kinds = actions().map(action => action.kind)
    expect kinds == [:rollback, :pause, :announcement] or (kinds.is_empty() and not was_answered)
    runs.keeping(() => {
      expect hooks_of_each_kind().report("api-2.4", "10%", :failed, "run-1")
        == if kinds.is_empty() { :accepted } else { :duplicate }
    })
  }
}

test "a verdict that queued nothing is still a duplicate after a restart" {
  release = "line\nbreak \"é"
  with Queue = open_queue(folder()) {
    runs.keeping(() => {
      expect Hooks().report(release, "10%", :pass, "run-1") == :accepted
    })
  }

  with Queue = open_queue(folder()) {
    runs.keeping(() => {
      var hooks = Hooks()
      hooks.announce(:pass, "#releases")
      expect hooks.report(release, "10%", :pass, "run-1") == :duplicate
    })

    expect actions().is_empty()
  }
}

test "a folder that's in use or damaged doesn't open, and loses nothing" {
  with Queue = open_queue(folder()) {
    runs.keeping(() => {
      hooks = hooks_with_undo()
      for number in 1..=100 { hooks.report("release-{number}", "10%", :failed, "run-1") }
    })

    expect open_queue(folder()) fails NotOpened.in_use
    expect open_queue(folder()) fails failure
      and "{failure}" == "the queue is in use: its folder is already open"

    Disk.kill_process()
    with Queue = open_queue(folder()) { expect actions().size == 100 }
  }

  at = Fs.files["state/queue/queue"].find_bytes("release-1") else panic("its name is saved")
  Fs.files["state/queue/queue"][at] ^= 1
  expect open_queue(folder()) fails NotOpened.damaged(_)
  expect open_queue(folder()) fails failure
    and "{failure}" == `the queue is damaged at byte 21 of its file "queue"`

  Fs.files["state/queue/queue"][at] ^= 1
  with Queue = open_queue(folder()) {
    expect actions().map(action => action.release) == List.filled_by(100, n => "release-{n + 1}")
    expect check_promotion("release-1") fails PromotionRefused { .. }
  }
}

test "a queue in memory writes no files" {
  runs.keeping(() => {
    hooks = hooks_of_each_kind()
    hooks.report("api-2.4", "10%", :failed)
    hooks.run_due()
  })

  expect actions().size == 3 and Fs.changes_tried == 0
}
