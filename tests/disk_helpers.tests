// Ways to make the fake disk refuse writes or kill its program, for the tests of a saved queue.

import system { FakeDisk }

with Fs, Disk, FileInfo, FileControl = FakeDisk.new()

pub type Fault = full | failing_syncs | failing_changes

// With `:failing_changes` the disk won't remove a refused change either, so a restart may find it.
pub const faults_that_leave_nothing: List<Fault> = [:full, :failing_syncs]

pub fn break_disk(fault: Fault) {
  match fault {
    :full => Fs.fullness = :full
    :failing_syncs => Fs.syncs_before_failure = 0
    :failing_changes => Fs.failing_changes = List.filled(1_000, 0)
  }
}

pub fn mend_disk() {
  Fs.fullness = :not_full
  Fs.syncs_before_failure = none
  Fs.failing_changes = []
}

// Nothing that this program does afterward reaches the disk.
pub fn die() { Disk.kill_process() }
