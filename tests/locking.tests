// Only one program has a folder open, whatever is done to the files in it.

import io
import system { FakeDisk }
import verdicthooks { NotOpened, PromotionRefused, Queue, check_promotion, open_queue }
import ./undo { folder, report, undo_of }

with verdicthooks, Fs, Disk, FileInfo, FileControl = FakeDisk.new()

test "deleting the lock lets no second program in, and the first carries on" {
  with Queue = open_queue(folder()) {
    expect report("web-1.0") == :accepted
    io.remove("state/queue/lock")
    expect open_queue(folder()) fails NotOpened.in_use
    expect report("api-2.4") == :accepted
  }

  with Queue = open_queue(folder()) {
    for release in ["web-1.0", "api-2.4"] {
      expect undo_of(release) == "is queued"
      expect check_promotion(release) fails PromotionRefused { .. }
    }
  }
}
