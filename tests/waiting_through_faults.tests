// The harm that a wait is there to prevent: a service is called again before the time that it gave.

import runs
import sim
import system { FakeDisk, FakeLog }
import tasks
import verdicthooks { Hooks, NotOpened, NotSaved, Queue, RetryAfter, actions, open_queue }
import ./helpers { folder }

// `promised` is the latest time that the queue has shown that it heard.
type Limiter { asked: Map<Text, Moment> = Map(), promised: Moment = Moment.epoch() }

locked port Service = Limiter { call, saw }

// Refuses every call, each for a reason of its own.
fn Limiter.call(edit self, number: Int, now: Moment) -> RetryAfter {
  expect now >= @promised
  refusal = RetryAfter { reason: "refusal {number}", wait: 15s * number }
  @asked[refusal.reason] = now + refusal.wait
  refusal
}

fn Limiter.saw(edit self, error: Str) {
  if @asked.get(error) is some(time) { @promised = max(@promised, time) }
}

with Service = Limiter {}, Fs, Disk, FileInfo, FileControl = FakeDisk.new(), Log = FakeLog.new()

fn look() {
  if actions().first()?.last_error is some(error) { Service.saw(error) }
}

// Two runners look for work every 10 s.
fn run_program() {
  queue = open_queue(folder()) catch NotOpened.disk(_) { return }
  with Queue = take queue {
    runs.keeping(() => {
      var hooks = Hooks()
      hooks.on(
        :failed,
        :rollback,
        "undo",
        attempt => fail Service.call(attempt.number, Clock.now()),
      )
      _ = hooks.report("api-2.4", "10%", :failed) catch NotSaved(_) { return }
      for _ in 0..4 {
        look()
        tasks.each_index(2, _ => hooks.run_due())
        look()
        _ = tasks.sleep(10s)
      }
    })
  }
}

test "no power cut or refused write lets an attempt in before a listed wait is over" {
  point = each(0..40)
  if each(true, false) { Fs.power_loss_after = point } else { Fs.failing_changes = [point] }
  run_program()

  Fs.failing_changes = []
  for seed in 0..6 {
    Disk.restart(seed)
    run_program()
  }

  with Queue = open_queue(folder()) {
    expect actions()[0].state is :abandoned and actions()[0].attempts == 5
  }
}
