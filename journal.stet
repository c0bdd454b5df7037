// A list of records in a folder, which one program at a time adds to. server/wal and io.Appender
// would do this, but a package can only use them if it's trusted with all of its program's rights.
//
// The file "queue" has the records. The file "lock" keeps other programs out, and notes how much of
// "queue" is confirmed, which means that a sync of it has succeeded. The note is written after that
// sync and isn't synced itself, so it may be behind or unreadable, but is never ahead.
//
// A file can be deleted while it's locked, so the folder itself is locked too. "lock" is still
// needed, since earlier versions only look there, and a folder's lock may not reach other machines.

import grants
import io
import system { Disk, FsError, Lock, OpenMode }
import ./frames { Damaged }

const records_name: Str = "queue"
const lock_name: Str = "lock"

// Why a saved queue couldn't be opened. `damaged` has the position of the damage in its file.
pub type NotOpened = in_use | damaged(Int) | disk(io.Error)

NotOpened is Shown {
  fn text(self) -> Text {
    match self {
      :in_use => "the queue is in use: its folder is already open"
      :damaged(at) => "the queue is damaged at byte {at} of its file \"{records_name}\""
      :disk(error) => "the queue couldn't be opened: {error}"
    }
  }
}

internal unique type Journal {
  locks: Locks,
  file: io.File,
  size: Size,             // This much of the file is confirmed.
  may_have_excess: Bool,  // A crash or a failed write may have left more than that.
  read_only: FsError?,    // If this is set, it's why a file could only be opened for reading.
}

// The folder and its file "lock", which stay locked for as long as they're open.
unique type Locks { folder: io.File, file: io.File }

// Opens the journal in `folder`, and creates either if it's missing. Each record is passed to
// `replay`, which says whether it made sense.
internal fn open(take folder: grants.Writable, replay: fn([u8]) -> Bool) -> Journal
    fails NotOpened {
  {
    make_folder(edit folder)
    (locks, lock_read_only) = take_locks(edit folder)
    size = restore(edit folder, locks.file, replay)
    (file, read_only) = open_or_read(edit folder, records_name, :write)

    // A half-written record may still follow the whole ones. Opening has to work on a disk that
    // refuses writes, so cutting that off is left to the first append.
    Journal { locks, file, size, may_have_excess: true, read_only: read_only else lock_read_only }
  } catch failure {
    match failure {
      NotOpened(reason) => fail reason
      Damaged(damage) => fail NotOpened.damaged(damage.at)
      io.Error(error) => fail NotOpened.disk(error)
    }
  }
}

fn make_folder(edit folder: grants.Writable) {
  // This syncs even a folder that's there, but one that has a queue was synced before it got that.
  folder.make_folders(".") catch error {
    if not (folder.readable.exists(records_name) catch _ { false }) { fail error }
  }
}

// If "lock" could only be opened for reading, this also returns why.
fn take_locks(edit folder: grants.Writable) -> (Locks, FsError?) {
  (file, read_only) = open_or_read(edit folder, lock_name, :open_or_create)
  lock_alone(file, if read_only is none { :exclusive } else { :shared })

  folder_lock = folder.open(".", :read, none)
  lock_alone(folder_lock, :shared)
  (Locks { folder: folder_lock, file }, read_only)
}

// Replays the whole records, sees that they're all confirmed, and returns where they end.
fn restore(edit folder: grants.Writable, lock: io.File, replay: fn([u8]) -> Bool) -> Size {
  confirmed = frames.checked_size_at(lock.read_all(), 0) else 0
  is_new = confirmed == 0 and not folder.readable.exists(records_name)
  contents = if is_new { copy frames.signature.bytes } else { folder.readable.read(records_name) }
  size = frames.read(contents, confirmed, replay)

  // Bytes whose sync failed still read back, but no later sync saves them. So a new copy is the
  // only way to be sure of records that aren't confirmed.
  if size > confirmed {
    folder.save(records_name, contents[..size])
    note_confirmed(lock, size)
  }

  size
}

// If the file may not be written, this opens it for reading instead, and also returns why.
fn open_or_read(edit folder: grants.Writable, name: Str, mode: OpenMode) -> (io.File, FsError?)
    fails io.Error {
  file = folder.open(name, mode, none) catch error {
    if error.reason is not :denied | :read_only { fail error }
    readable = folder.open(name, :read, none) catch _ { fail error }
    return (readable, error.reason)
  }

  (file, none)
}

// Fails unless this handle has the only lock. One that's only open for reading has to take a shared
// lock, so this then looks for another. Of two programs, the one that looks last sees the other's.
fn lock_alone(file: io.File, mode: Lock) {
  claim if succeeds {
    Disk.lock returned :done and last Disk.is_locked returned :unlocked
  }

  claim before Disk.is_locked(_, _, _) { Disk.lock returned :done }

  match Disk.lock(file.handle, 0, 1, mode) {
    :done => {}
    :failed(:busy) => fail NotOpened.in_use
    :failed(reason) => fail file.error(reason)
  }

  match Disk.is_locked(file.handle, 0, 1) {
    :unlocked => {}
    :locked => fail NotOpened.in_use
    :failed(reason) => fail file.error(reason)
  }
}

// Nothing is lost if this fails, since the next opening then makes a copy.
fn note_confirmed(lock: io.File, size: Size) {
  lock.write_at(0, frames.checked_size(size)) catch io.Error(_) {}
}

// Returns once the record would survive a power cut. It blocks and doesn't wait, so it can be
// called with the queue's lock held, and works in a canceled task.
internal fn Journal.append(edit self, record: [u8]) fails io.Error {
  claim if succeeds { last Disk.sync returned :done }
  claim before Disk.sync(_, _) {
    io.File.write_at(_, old @size, frames.frame(record)) returned _
  }

  claim if fails { @size == old @size }

  // A record that has been confirmed is never cut off.
  claim before Disk.truncate_and_reopen(_, size) { size == old @size }

  // The reason alone would mislead once the disk is mended, since these files stay read-only. An
  // io.Error has no message, so as in std's own errors, the advice is a note at the end of `path`.
  if @read_only is some(reason) {
    path = "{records_name} (it was opened read-only, so open the queue again to save)"
    fail io.Error { path, reason }
  }

  if @may_have_excess { @cut_excess() }

  frame = frames.frame(record)
  @write_and_sync(frame) catch error {
    // Otherwise a restart could find a record that was refused. If this fails too, it's tried again
    // before the next one.
    @may_have_excess = true
    @cut_excess() catch io.Error(_) {}
    fail error
  }

  @size = Size.of(@size + frame.size) else panic("no disk takes a file that large")
  note_confirmed(@locks.file, @size)
}

fn Journal.write_and_sync(self, frame: [u8]) fails io.Error {
  @file.write_at(@size, frame)
  if Disk.sync(@file.handle, false) is :failed(reason) { fail @file.error(reason) }
}

// This also replaces the handle, which refuses everything else once a sync has failed.
fn Journal.cut_excess(edit self) fails io.Error {
  match take Disk.truncate_and_reopen(@file.handle, @size) {
    :ok(handle) => @file = io.File.of(handle, records_name)
    :failed(reason) => fail @file.error(reason)
  }

  @may_have_excess = false
}
