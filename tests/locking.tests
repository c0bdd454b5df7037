// Only one program has a folder open, whatever is done to the files in it.

import io
import system { FakeDisk }
import verdicthooks { NotOpened, PromotionRefused, Queue, check_promotion, open_queue }
import ./helpers { folder, report, undo_of }

with verdicthooks, Fs, Disk, FileInfo, FileControl = FakeDisk.new()

test "deleting the lock lets no second program in, and the first carries on" {
  with Queue = open_queue(folder()) {
    expect report("web-1.0") == :accepted
    io.remove("state/queue/lock")
    expect open_queue(folder()) fails NotOpened.in_use
    expect report("api-2.4") == :accepted
  }

  with Queue = open_queue(folder()) {
    for release in ["web-1.0", "api-2.4"] {
      expect undo_of(release) == "is queued"
      expect check_promotion(release) fails PromotionRefused { .. }
    }
  }
}

type File = lock | queue
type Meddling = remove(File) | move_aside(File) | replace_with_copy(File) | try_to_open

fn path_of(file: File) -> Path { "state/queue/{file.name}" }

fn meddle(meddling: Meddling) {
  {
    match meddling {
      :remove(file) => io.remove(path_of(file))
      :move_aside(file) => io.rename(path_of(file), "state/queue/{file.name}.old")
      :replace_with_copy(file) => io.save(path_of(file), io.read(path_of(file)))
      :try_to_open => expect open_queue(folder()) fails NotOpened.in_use
    }
  } catch io.Error { reason: :missing, .. } {}
}

test "nothing that's done to an open folder's files lets a second program in" (
  is_new: Bool,
  meddlings: List<Meddling>,
) {
  if not is_new { _ = open_queue(folder()) }
  with Queue = open_queue(folder()) {
    for meddling in meddlings { meddle(meddling) }
    expect open_queue(folder()) fails NotOpened.in_use
  }
}

test "nothing that's done to the lock costs the program that has it a verdict" (choices: List<u8>) {
  meddlings: List<Meddling> = [
    :remove(:lock),
    :move_aside(:lock),
    :replace_with_copy(:lock),
    :try_to_open,
  ]
  with Queue = open_queue(folder()) {
    for number, choice in choices {
      meddle(meddlings[choice % 4])
      expect report("release-{number}") == :accepted
    }
  }

  Disk.restart(0)
  with Queue = open_queue(folder()) { expect verdicthooks.actions().size == choices.size }
}
