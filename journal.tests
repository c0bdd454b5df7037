import system { FakeDisk }

with Fs, Disk, FileInfo, FileControl = FakeDisk.new()

fn open_here() -> Journal { open(grants.writable("a/b"), _ => true) }

fn saved() -> List<Text> {
  var records = List<Text>()
  _ = open(grants.writable("a/b"), record => {
    records.push(record.utf8_lossy())
    true
  })

  records
}

fn save_all(records: [Text]) {
  var journal = open_here()
  for record in records { journal.append(record) }
}

test "records come back in order after a power cut" {
  save_all(["one", "two"])
  Disk.restart(each(0..5))
  save_all(["three"])
  Disk.restart(each(0..5))
  expect saved() == ["one", "two", "three"]
}

test "a journal can't be opened again until it's closed" {
  var journal = open_here()
  journal.append("one")
  expect saved() fails NotOpened.in_use

  journal.append("two")
  _ = take journal
  expect saved() == ["one", "two"]
}

test "a power cut at any point keeps what was appended, and at most the record under way" {
  records: List<Text> = ["one", "two".repeat(2_000), "three"]
  Disk.garbles_torn_writes = each(false, true)
  Disk.power_loss_after = each(0..25)
  var appended = 0
  {
    var journal = open_here()
    for record in records {
      journal.append(record)
      appended += 1
    }
  } catch _ {}

  Disk.restart(each(0..8))
  found = saved()
  expect appended <= found.size <= appended + 1 and found == records[..found.size]

  save_all(["four"])
  Disk.restart(0)
  expect saved() == found + ["four"]
}

test "a record that's refused is gone, even after a kill, and the next one is saved" {
  var journal = open_here()
  journal.append("one")
  fault = each(0..4)
  for _ in 0..each(1, 3) {
    match fault {
      0 => Fs.fullness = :filling
      1 => Fs.fullness = :full
      2 => Fs.failing_syncs = 1
      else => Fs.syncs_before_failure = 0
    }

    expect journal.append("refused".repeat(1_000)) fails io.Error { .. }
  }

  Fs.fullness = :not_full
  Fs.syncs_before_failure = none
  if each(true, false) {
    journal.append("two")
    Disk.restart(each(0..4))
    expect saved() == ["one", "two"]
  } else {
    Disk.kill_process()
    expect saved() == ["one"]
  }
}

test "a record that only reads back from memory is saved by the opening that finds it" {
  var journal = open_here()
  Fs.failing_syncs = 1
  expect journal.write_and_sync(frames.frame("one".repeat(5_000))) fails io.Error { .. }
  Disk.kill_process()

  save_all(["two"])
  Disk.restart(each(0..4))
  expect saved() == ["one".repeat(5_000), "two"]
}

test "a journal opens on a full disk" {
  save_all(["one"])
  Fs.fullness = :full
  expect saved() == ["one"]
}

test "a file that's cut short, emptied or changed is damaged, and is left as it is" {
  save_all(["one", "two"])
  whole = Fs.files["a/b/queue"]
  broken = each(copy whole[..whole.size - 1], [], whole[..whole.size - 1] + "x".bytes)
  Fs.files["a/b/queue"] = broken
  expect saved() fails NotOpened.damaged(_)
  expect Fs.files["a/b/queue"] == broken

  Fs.files["a/b/queue"] = whole
  expect saved() == ["one", "two"]
}

test "a file that's unreadable or has been removed isn't taken for an empty one" {
  save_all(["one"])
  Fs.denied = ["a/b/queue"]
  expect saved() fails NotOpened.disk(io.Error { reason: :denied, .. })

  Fs.denied = []
  expect saved() == ["one"]

  io.remove("a/b/queue")
  expect saved() fails NotOpened.disk(io.Error { reason: :missing, .. })
}

test "what's left of a half-written record is removed before the next one is added" {
  save_all(["one"])
  whole = Fs.files["a/b/queue"]
  Fs.files["a/b/queue"] = whole + frames.frame("half".repeat(100))[..200]
  save_all(["two"])
  expect Fs.files["a/b/queue"] == whole + frames.frame("two")
}
