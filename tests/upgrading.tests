// Folders that earlier versions of the package saved. Don't make their bytes afresh.

import codec
import system { FakeDisk }
import verdicthooks { Queue, open_queue }
import ./helpers { Traffic, ask_for, be_busy, folder, is_refused, report, run_due, undo_of }
import ./time_helpers { noon }

with verdicthooks, Fs, Disk, FileInfo, FileControl = FakeDisk.new()

// This is from before a failure could have a wait. "undo" has a first delay of 10 s, and its first
// attempt failed with "busy" at noon.
fn restore_old_folder() {
  queue = "76657264696374686f6f6b7320717565756520310a65000000000000006be309f3230dd6ba833114874163ec"
    + "001e0010e7821a650661c15a7283502dad42796b8497077712d68b48be4572756e2d3143313025c0182f476170"
    + "692d322e3400a103df30503bc07044756e646fc0b7a484874aa85380d5b4f11a8096981e0080c6a47e8d03051b"
    + "0046c323150000000000000074447f60dafdea45833114874163ec001e0010e7821a650661c1c7db0028000000"
    + "00000000c9d313c3870e7cb5833114874163ec001e0010e7821a650661c10ba584ad428d64088145dd0001c16a"
    + "31446275737900"
  restore(queue, lock: "e700000000000000418f7055")
}

fn restore(queue: Str, lock: Str) {
  Fs.files["state/queue/queue"] = codec.from_hex(queue) else panic("it's hex")
  Fs.files["state/queue/lock"] = codec.from_hex(lock) else panic("it's hex")
}

test "an old folder opens with the same action and times" {
  restore_old_folder()
  Clock.set(noon + 4s)
  with Queue = open_queue(folder()) {
    expect undo_of() == "is retrying in 6s, attempts: 1 of 5, last error: busy" and is_refused()

    Clock.advance(6s)
    run_due(be_busy)
    expect undo_of() == "is retrying in 20s, attempts: 2 of 5, last error: busy"
  }
}

test "an action in an old folder can ask for a wait" {
  restore_old_folder()
  Clock.set(noon + 4s)
  with Queue = open_queue(folder()) {
    Clock.advance(6s)
    run_due(() => ask_for(45s))
  }

  Clock.set(noon + 15s)
  with Queue = open_queue(folder()) {
    expect undo_of() == "is retrying in 40s, attempts: 2 of 5, last error: rate limited"
  }
}

// This has the same action and failure, but was first opened with the clock 10,000 years slow.
fn restore_aged_folder() {
  queue = "76657264696374686f6f6b7320717565756520310a660000000000000002644d2852add1d8833114874163ec"
    + "003fffef764525fd590461c15a7283502dad42796b8497077712d68b48be4572756e2d3143313025c0182f476170"
    + "692d322e3400a103df30503bc07044756e646fc0b7a484874aa85380d5b4f11a8096981e0080c6a47e8d03051b00"
    + "46c3231d00000000000000ae4044221ab3278a833114874163ec1f00005ec83f6260041e0010e7821a650661c1c7"
    + "db0038000000000000007dda654721ce39af833114874163ec1f00005ec83f6260041e0010e7821a650661c10ba5"
    + "84ad428d64088145dd1f00005ec83f62600401c16a31446275737900"
  restore(queue, lock: "0001000000000000429e2be4")
}

test "an old folder whose clock has jumped far opens with the same action and times" {
  restore_aged_folder()
  Clock.set(noon + 4s)
  with Queue = open_queue(folder()) {
    expect undo_of() == "is retrying in 6s, attempts: 1 of 5, last error: busy"
    _ = report("web-1.0")
  }

  Clock.advance(1s)
  with Queue = open_queue(folder()) {
    expect undo_of() == "is retrying in 5s, attempts: 1 of 5, last error: busy"
  }
}

// In this one the queue's clock had run out, so web-1.0's second attempt came at once, and before
// web-1.1's first. Both were abandoned, and then api-2.4 was reported at noon.
fn restore_worn_out_folder() {
  queue = "76657264696374686f6f6b7320717565756520310a660000000000000002644d2887757a37833114874163ec"
    + "003fffffffffffffff0761c15a7283502dad42796b8497077712d68b48be4572756e2d3143313025c0182f477765"
    + "622d312e3000a103df30503bc07044756e646fc0b7a484874aa85380d5b4f11a40420f1e0080c6a47e8d03021b00"
    + "46c3237500000000000000dfea7f7747d1c484833114874163ec1f00000000000000101e0010e7821a650661c15a"
    + "7283502dad42796b8497077712d68b48be4572756e2d3143313025c0182f477765622d312e311f00000000000000"
    + "10a103df30503bc07044756e646fc0b7a484874aa85380d5b4f11a40420f1e0080c6a47e8d03011b0046c3231d00"
    + "000000000000ae404422915cf02a833114874163ec1f00000000000000101e0010e7821a650661c1c7db00380000"
    + "00000000007dda65471ec6e8b9833114874163ec1f00000000000000101e0010e7821a650661c10ba584ad428d64"
    + "088145dd1f000000000000001001c16a314462757379001d00000000000000ae404422915cf02a833114874163ec"
    + "1f00000000000000101e0010e7821a650661c1c7db0038000000000000007dda6547003cfee1833114874163ec1f"
    + "00000000000000101e0010e7821a650661c10ba584ad428d64088145dd1f000000000000001002c16a3144627573"
    + "79001d00000000000000ae40442292df9bd8833114874163ec1f00000000000000101e0010e7821a650661c1c7db"
    + "0138000000000000007dda65471d45834b833114874163ec1f00000000000000101e0010e7821a650661c10ba584"
    + "ad428d64088145dd1f000000000000001001c16a314462757379017500000000000000dfea7f77cb34239e833114"
    + "874163ec1f00000000000000101e0010e7821a650661c15a7283502dad42796b8497077712d68b48be4572756e2d"
    + "3143313025c0182f476170692d322e341f0000000000000010a103df30503bc07044756e646fc0b7a484874aa853"
    + "80d5b4f11a8096981e0080c6a47e8d03051b0046c323"
  restore(queue, lock: "f4020000000000000c5844da")
}

test "an old folder whose clock had run out opens, and its retries wait again" {
  restore_worn_out_folder()
  Clock.set(noon)
  with Queue = open_queue(folder()) {
    expect undo_of("web-1.0") == "is abandoned, attempts: 2 of 2, last error: busy"
    expect undo_of("web-1.1") == "is abandoned, attempts: 1 of 1, last error: busy"
    expect undo_of() == "is queued"
    run_due(be_busy)
    expect undo_of() == "is retrying in 10s, attempts: 1 of 5, last error: busy"
  }

  Clock.advance(4s)
  with Queue = open_queue(folder()) {
    expect undo_of() == "is retrying in 6s, attempts: 1 of 5, last error: busy"
  }
}
