// The harm that must never happen to a saved queue, whatever the disk, the power and the clock do.

import clock { FakeClock }
import cores
import error
import runs
import sim
import system { FakeDisk, FakeLog }
import tasks
import verdicthooks {
  Hooks, NotOpened, NotSaved, PromotionRefused, Queue, Retry, Status, actions, check_promotion,
  open_queue,
}
import ./helpers { folder }

const releases: List<Text> = ["works", "flaky", "broken"]
const max_attempts = 3

// What the outside world has seen, which outlasts each program.
type Witness {
  accepted: Set<Text> = Set(),
  last_call: Map<Text, Int> = Map(),
  rolled_back: Set<Text> = Set(),
  listed: List<Status> = [],
}

locked port World = Witness { answered, called, saw, let_through }

fn Witness.answered(edit self, release: Str) { @accepted.add(release) }

// Returns whether the rollback works.
fn Witness.called(edit self, release: Str, number: Int) -> Bool {
  expect (@last_call.get(release) else 0) < number <= max_attempts
  expect not @listed.any(action => action.release == release and action.state is :done)
  @last_call[release] = number
  works = release == "works" or (release == "flaky" and number > 1)
  if works { @rolled_back.add(release) }
  works
}

fn Witness.saw(edit self, listed: [Status]) {
  for release in @accepted {
    expect listed.count(action => action.release == release) == 1
  }

  for action in listed {
    expect action.attempts >= (@last_call.get(action.release) else 0)
    expect action.state is not :done or @rolled_back.has(action.release)
  }

  expect listed.size >= @listed.size
  for index, earlier in @listed {
    action = listed[index]
    expect action.release == earlier.release and action.attempts >= earlier.attempts
    if earlier.state is :done | :abandoned { expect action == earlier }
    if earlier.state is :retrying and action.attempts == earlier.attempts {
      expect action.state is :retrying and action.last_error == earlier.last_error
    }
  }

  @listed = copy listed
}

fn Witness.let_through(self, release: Str, was_reported: Bool) {
  expect @rolled_back.has(release) or not (@accepted.has(release) or was_reported)
}

with World = Witness {}, Fs, Disk, FileInfo, FileControl = FakeDisk.new(), Log = FakeLog.new()

fn make_hooks() -> Hooks {
  var hooks = Hooks()
  hooks.on(:failed, :rollback, "undo", Retry { max_attempts }, attempt => {
    if not World.called(attempt.release, attempt.number) { fail error.other("busy") }
  })

  hooks
}

// `reported` has the releases that this program has reported as failed, whatever it was answered.
fn look(reported: [Text] = []) {
  World.saw(actions())
  for release in releases {
    check_promotion(release) catch PromotionRefused(_) { continue }
    World.let_through(release, reported.has(release))
  }
}

// Reports each release, and runs what's due after each. Only the disk may keep it from opening.
fn run_program() {
  queue = open_queue(folder()) catch NotOpened.disk(_) { return }
  with Queue = take queue {
    runs.keeping(() => {
      hooks = make_hooks()
      for index, release in releases {
        look(releases[..index])
        {
          hooks.report(release, "10%", :failed)
          World.answered(release)
        } catch NotSaved(_) {}

        look(releases[..index + 1])
        hooks.run_due()
        _ = tasks.sleep(2s)
      }

      look(releases)
    })
  }
}

// Once the disk works, nothing has been taken back, and every action reaches its end.
fn expect_recovery() {
  for _ in 0..3 { run_program() }
  with Queue = open_queue(folder()) {
    look()
    expect actions().size == 3 and actions().all(action => action.state is :done | :abandoned)
  }
}

type Soon = Int where 0 <= it <= 50
type Gap = Int where 0 <= it <= 12
type Refusals = List<Gap> where it.size <= 5
type Hours = Int where -2 <= it <= 2

// What one program meets. A power cut comes after `changes` changes to the disk, and has a seed.
data Trouble { refusals: Refusals, changes: Soon, power_cut: u8?, garbles: Bool, clock_jump: Hours }

type Troubles = List<Trouble> where it.size <= 6

test "no run of refusals, power cuts and clock changes takes anything back" (troubles: Troubles)
    with Clock = FakeClock.new() {
  for trouble in troubles {
    Fs.failing_changes = trouble.refusals
    Fs.power_loss_after = if trouble.power_cut is none { -1 } else { trouble.changes }
    Fs.garbles_torn_writes = trouble.garbles
    run_program()

    Fs.failing_changes = []
    if trouble.power_cut is some(seed) { Disk.restart(seed) }
    Clock.jump_after(0s, 1h * trouble.clock_jump)
  }

  expect_recovery()
}

test "a power cut at each point of a program takes nothing back" {
  Fs.power_loss_after = each(0..70)
  run_program()
  Disk.restart(each(0..4))
  expect_recovery()
}

test "a refusal at each point of a program takes nothing back, even after a power cut" {
  Fs.failing_changes = [each(0..70)] + List.filled(each(0..3), 0)
  run_program()
  Fs.failing_changes = []
  run_program()
  Disk.restart(0)
  expect_recovery()
}

// A simulation may also say that the lock is taken, as if another program had the folder open.
fn run_unless_in_use() {
  run_program() catch failure {
    expect failure is NotOpened(:in_use)
    expect Disk.lock.calls.last()?.result is some(:failed(:busy))
  }
}

test "simulated kills and disk faults take nothing back" {
  simulate(() => sim.with_crashes(run_unless_in_use))
  Disk.restart(Sim.below(4))
  expect_recovery()
}

test "a program that's refused the lock leaves the queue to the next one" {
  simulate(replay: "error(Disk.lock, 1, failed(busy))", run_unless_in_use)
  expect not Fs.files.has("state/queue/queue")
  expect_recovery()
}

test "no core is allowed a release once any has reported its failure, whatever the disk refuses" {
  with Queue = open_queue(folder()) {
    Fs.failing_changes = each([0], [0, 0, 0], [1, 2], [4, 0, 1])
    simulate(only: [], () => {
      _ = cores.map([0, 1, 2], _ => runs.keeping(() => {
        hooks = make_hooks()
        for index, release in releases {
          _ = hooks.report(release, "10%", :failed) catch NotSaved(_) {}
          for reported in releases[..index + 1] {
            expect check_promotion(reported) fails PromotionRefused { .. }
          }
        }
      }))
    })
  }
}

test "cores that share a saved queue make each attempt once, and save them in a sound order" {
  with Queue = open_queue(folder()) {
    simulate(only: [], () => {
      _ = cores.map([0, 1, 2], _ => runs.keeping(() => {
        hooks = make_hooks()
        for release in releases { hooks.report(release, "10%", :failed) }
        tasks.limit_waits(1h, () => hooks.run_until_canceled())
      }))
    })

    look()
  }

  with Queue = open_queue(folder()) {
    look()
    expect actions().map(action => (action.state, action.attempts))
      == [(:done, 1), (:done, 2), (:abandoned, 3)]
  }
}
