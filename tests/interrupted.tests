// Attempts that were running when their program died.

import system { FakeDisk, FakeLog }
import verdicthooks { Queue, Retry, open_queue }
import ./disk_helpers { die }
import ./helpers {
  attempts_made, be_busy, folder, is_refused, numbers_called, report, run_due, succeed, undo_of,
}
import ./time_helpers { noon }

with verdicthooks, Fs, Disk, FileInfo, FileControl = FakeDisk.new(), Log = FakeLog.new()

const three_attempts = Retry { max_attempts: 3, first_delay: 60s }
const stopped = "last error: the program stopped during the attempt"

test "an interrupted attempt has failed, and is counted once" {
  Clock.set(noon)
  with Queue = open_queue(folder()) {
    _ = report(retry: Retry { max_attempts: 2, first_delay: 60s })
    run_due(die)
  }

  Clock.set(noon + 10m)
  with Queue = open_queue(folder()) {
    expect undo_of() == "is retrying in {60s}, attempts: 1 of 2, {stopped}"
  }

  Disk.restart(each(0..3))
  Clock.set(noon + 10m + 45s)
  with Queue = open_queue(folder()) {
    expect undo_of() == "is retrying in 15s, attempts: 1 of 2, {stopped}"
    Clock.advance(15s)
    run_due(die)
  }

  for _ in 0..2 {
    with Queue = open_queue(folder()) {
      Clock.advance(24h)
      run_due(succeed)
      expect undo_of() == "is abandoned, attempts: 2 of 2, {stopped}" and is_refused()
    }
  }

  expect numbers_called() == [1, 2]
  expect attempts_made()[0].key() == attempts_made()[1].key()
}

test "an interrupted attempt gets the delay that follows its last one" {
  with Queue = open_queue(folder()) {
    Clock.set(noon)
    _ = report(retry: three_attempts)
    run_due(be_busy)
    Clock.advance(60s)
    run_due(die)
  }

  Clock.set(noon + each(1h, -1h))
  with Queue = open_queue(folder()) {
    expect undo_of() == "is retrying in {120s}, attempts: 2 of 3, {stopped}"
  }
}

test "on a full disk, an interrupted attempt stays running until its failure is saved" {
  with Queue = open_queue(folder()) {
    _ = report(retry: three_attempts)
    run_due(die)
  }

  Fs.fullness = :full
  with Queue = open_queue(folder()) {
    run_due(succeed)
    expect undo_of() == "is running, attempts: 1 of 3" and is_refused()

    Clock.advance(20s)
    Fs.fullness = :not_full
    run_due(succeed)
    expect undo_of() == "is retrying in 40s, attempts: 1 of 3, {stopped}"
  }
}
