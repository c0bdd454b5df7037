// A folder that an earlier version of the package saved. Don't make its bytes afresh.

import codec
import system { FakeDisk }
import verdicthooks { Queue, open_queue }
import ./undo { Traffic, ask_for, be_busy, folder, is_refused, run_due, undo_of }

with verdicthooks, Fs, Disk, FileInfo, FileControl = FakeDisk.new()

const noon = Moment.from_seconds(1_800_014_400)

// This is from before a failure could have a wait. "undo" has a first delay of 10 s, and its first
// attempt failed with "busy" at noon.
fn restore_old_folder() {
  queue = "76657264696374686f6f6b7320717565756520310a65000000000000006be309f3230dd6ba833114874163ec"
    + "001e0010e7821a650661c15a7283502dad42796b8497077712d68b48be4572756e2d3143313025c0182f476170"
    + "692d322e3400a103df30503bc07044756e646fc0b7a484874aa85380d5b4f11a8096981e0080c6a47e8d03051b"
    + "0046c323150000000000000074447f60dafdea45833114874163ec001e0010e7821a650661c1c7db0028000000"
    + "00000000c9d313c3870e7cb5833114874163ec001e0010e7821a650661c10ba584ad428d64088145dd0001c16a"
    + "31446275737900"
  Fs.files["state/queue/queue"] = codec.from_hex(queue) else panic("it's hex")
  Fs.files["state/queue/lock"] = codec.from_hex("e700000000000000418f7055") else panic("it's hex")
}

test "an old folder opens with the same action and times" {
  restore_old_folder()
  Clock.set(noon + 4s)
  with Queue = open_queue(folder()) {
    expect undo_of() == "is retrying in 6s, attempts: 1 of 5, last error: busy" and is_refused()

    Clock.advance(6s)
    run_due(be_busy)
    expect undo_of() == "is retrying in 20s, attempts: 2 of 5, last error: busy"
  }
}

test "an action in an old folder can ask for a wait" {
  restore_old_folder()
  Clock.set(noon + 4s)
  with Queue = open_queue(folder()) {
    Clock.advance(6s)
    run_due(() => ask_for(45s))
  }

  Clock.set(noon + 15s)
  with Queue = open_queue(folder()) {
    expect undo_of() == "is retrying in 40s, attempts: 2 of 5, last error: rate limited"
  }
}
