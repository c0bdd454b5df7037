// Opening a queue that was closed normally, on a disk that has since stopped taking writes.

import file_details
import runs
import system { FakeDisk, FakeLog }
import verdicthooks {
  Hooks, NotOpened, NotSaved, PromotionRefused, Queue, actions, check_promotion, open_queue,
}
import ./undo { Traffic, folder, is_refused, report, run_due, succeed, undo_of }

with verdicthooks, Fs, Disk, FileInfo, FileControl = FakeDisk.new(), Log = FakeLog.new()

table Place | path: Path          | writable: Int | read_only: Int {
  directory | "state/queue"       | 0x1c0         | 0x140
  lock      | "state/queue/lock"  | 0x180         | 0x100
  records   | "state/queue/queue" | 0x180         | 0x100
}

fn make_read_only(places: [Place]) {
  for place in places { file_details.chmod(place.path, place.read_only) }
}

fn make_writable() {
  for place in Place.all { file_details.chmod(place.path, place.writable) }
}

test "a read-only queue opens, answers and keeps others out, and saves once it's opened again" {
  with Queue = open_queue(folder()) { expect report() == :accepted }

  make_read_only(Place.all)
  with Queue = open_queue(folder()) {
    expect undo_of() == "is queued" and is_refused()
    expect check_promotion("web-1.0") succeeds
    expect report() == :duplicate
    runs.keeping(() => {
      expect Hooks().report("web-1.0", "10%", :pass) fails failure
        and "{failure}".contains("open the queue again")
    })

    run_due(succeed)
    expect Traffic.undo.calls.is_empty()
    expect Log.lines.size == 1 and Log.lines[0].contains("open the queue again")

    make_writable()
    expect open_queue(folder()) fails NotOpened.in_use
  }

  with Queue = open_queue(folder()) { run_due(succeed) }
  expect Traffic.undo.calls.map(call => call.args.attempt.number) == [1]
}
