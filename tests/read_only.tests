// Opening a queue that was closed normally, on a disk that has since stopped taking writes.

import file_details
import io
import runs
import system { At, FakeDisk, FakeLog, FileAccess, OpenMode }
import verdicthooks {
  Hooks, NotOpened, NotSaved, PromotionRefused, Queue, actions, check_promotion, open_queue,
}
import ./disk_helpers { Fault, break_disk, mend_disk }
import ./helpers {
  Traffic, be_busy, folder, is_refused, numbers_called, report, run_due, succeed, undo_of,
}

with verdicthooks, Fs, Disk, FileInfo, FileControl = FakeDisk.new(), Log = FakeLog.new()

table Place | path: Path          | writable: Int | read_only: Int {
  directory | "state/queue"       | 0x1c0         | 0x140
  lock      | "state/queue/lock"  | 0x180         | 0x100
  records   | "state/queue/queue" | 0x180         | 0x100
}

fn make_read_only(places: [Place]) {
  for place in places { file_details.chmod(place.path, place.read_only) }
}

fn make_writable() {
  for place in Place.all { file_details.chmod(place.path, place.writable) }
}

test "a read-only queue opens, answers and keeps others out, and saves once it's opened again" {
  with Queue = open_queue(folder()) { expect report() == :accepted }

  make_read_only(Place.all)
  with Queue = open_queue(folder()) {
    expect undo_of() == "is queued" and is_refused()
    expect check_promotion("web-1.0") succeeds
    expect report() == :duplicate
    runs.keeping(() => {
      expect Hooks().report("web-1.0", "10%", :pass) fails failure
        and "{failure}".contains("open the queue again")
    })

    run_due(succeed)
    expect Traffic.undo.calls.is_empty()
    expect Log.lines.size == 1 and Log.lines[0].contains("open the queue again")

    make_writable()
    expect open_queue(folder()) fails NotOpened.in_use
  }

  with Queue = open_queue(folder()) { run_due(succeed) }
  expect numbers_called() == [1]
}

// The fake disk can only deny access, so this gives the error of one that's mounted read-only.
type ReadOnlyDisk {}

ReadOnlyDisk is Disk {
  fn open(self, at: At, mode: OpenMode, access: FileAccess) -> Disk.open {
    if mode is :read { Disk.open(at, mode, access) } else { :failed(:read_only) }
  }

  forward open_like, open_to_change, open_above, save_target, draft, draft_in_turn, draft_like
  forward create_to_replace, publish, copy_range, read_at, read_at_yielding, write_at, sync
  forward sync_yielding, resize, reserve, truncate_and_reopen, size, stat_file, lock, is_locked
  forward sync_parent, unlink, keep_open, free_space, close, real_path
}

test "on a disk that's mounted read-only, a queue opens, and a report says how to save" {
  with Queue = open_queue(folder()) { expect report() == :accepted }

  with Disk = ReadOnlyDisk {} {
    with Queue = open_queue(folder()) {
      expect undo_of() == "is queued" and is_refused()
      expect report("web-1.0") fails failure
        and "{failure}"
          == "the verdict couldn't be saved: "
            + `"queue (it was opened read-only, so open the queue again to save)": `
            + "the disk is read-only"
    }
  }
}

// An opening tries to save the failure of an attempt that was running, and a clock that's set back.
type Past = queued | done | retrying | running

test "however the disk refuses writes, a queue opens as it was left, and keeps others out" {
  (past, is_clock_set_back) = (each(Past.all), each(false, true))
  read_only_places = Place.all.filter(_ => each(false, true))
  faults = Fault.all.filter(_ => each(false, true))
  var was_refused = true
  with Queue = open_queue(folder()) {
    _ = report()
    match past {
      :queued => {}
      :done => run_due(succeed)
      :retrying => run_due(be_busy)
      :running => run_due(() => break_disk(:full))
    }

    was_refused = is_refused()
  }

  mend_disk()
  if is_clock_set_back { Clock.set(Clock.now() - 1h) }

  // Modes are changed first, while the disk still takes changes.
  make_read_only(read_only_places)
  for fault in faults { break_disk(fault) }
  with Queue = open_queue(folder()) {
    [status] = actions() else panic("there's one action")
    expect status.state.name == past.name or (past is :running and status.state is :retrying)
    expect is_refused() == was_refused and report() == :duplicate
    expect open_queue(folder()) fails NotOpened.in_use

    mend_disk()
    make_writable()
    expect open_queue(folder()) fails NotOpened.in_use
    _ = report("web-1.0") catch failure {
      expect "{failure}".contains("open the queue again")
      expect read_only_places.any(place => place is :lock | :records)
      expect check_promotion("web-1.0") fails PromotionRefused { .. }
    }

    io.remove("state/queue/lock")
    expect open_queue(folder()) fails NotOpened.in_use
  }

  with Queue = open_queue(folder()) { expect report("web-2.0") == :accepted }
}

// Earlier versions only locked the file "lock".
fn lock_as_before() -> io.File? {
  var place = folder()
  file = place.open("lock", :open_or_create, none)
  if Disk.lock(file.handle, 0, 1, :exclusive) is :done { file } else { none }
}

test "a program with an earlier version is kept out, and keeps this one out" {
  places: List<Place> = each([], copy Place.all[..])
  _ = open_queue(folder())
  make_read_only(places)
  with Queue = open_queue(folder()) {
    make_writable()
    expect lock_as_before() is none
  }

  _earlier = lock_as_before() else panic("the queue is closed")
  make_read_only(places)
  expect open_queue(folder()) fails NotOpened.in_use
}

test "a read-only folder doesn't open if it's new, or if nothing says how much was saved whole" {
  with Queue = open_queue(folder()) { _ = report() }
  io.remove("state/queue/lock")
  if each(true, false) { io.remove("state/queue/queue") }
  make_read_only([:directory])
  expect open_queue(folder()) fails NotOpened.disk(io.Error { reason: :denied, .. })
}
