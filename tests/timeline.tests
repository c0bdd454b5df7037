// Runs generated verdicts in the background, on simulated time, and works out from NOTES.md alone
// when each attempt should have started and how each action should end.

import cores
import error
import runs
import sim
import tasks
import verdicthooks { Hooks, PromotionRefused, Queue, Retry, RetryAfter, State, Verdict }
import ./time_helpers { Start, StartLog, Starts, log_start }

type Few = Int where 1 <= it <= 3
type Seconds = Int where 0 <= it <= 4
type Wait = Int where 0 <= it <= 9

data Rollback {
  verdict: Verdict,
  max_attempts: Few,
  first_success: Few,
  first_delay_seconds: Few,
  work_seconds: Seconds,
  is_cut_short: Bool,        // If so, its timeout is 500 ms less than its work takes.
  wait_seconds: [Wait?; 3],  // What each attempt asks for, if it fails.
}

data Arrival { wait_seconds: Seconds, release: Few, verdict: Verdict }

type Rollbacks = List<Rollback> where 1 <= it.size <= 4
type Arrivals = List<Arrival> where 1 <= it.size <= 6

with Queue = verdicthooks.new_queue(), Starts = StartLog {}

fn Rollback.work(self) -> Duration { 1s + 1s * @work_seconds }

fn Rollback.timeout(self) -> Duration {
  if @is_cut_short { @work() - 500ms } else { forever }
}

fn Rollback.wait(self, number: Int) -> Duration? {
  if number < @first_success {
    @wait_seconds[number - 1].map(seconds => 1s * seconds)
  } else {
    none
  }
}

fn Rollback.works(self) -> Bool { not @is_cut_short and @first_success <= @max_attempts }

fn Rollback.attempts(self) -> Int {
  if @works() { @first_success } else { @max_attempts }
}

fn hooks_for(rollbacks: [Rollback]) -> Hooks {
  var hooks = Hooks()
  for index, rollback in rollbacks {
    retry = Retry {
      max_attempts: rollback.max_attempts,
      first_delay: 1s * rollback.first_delay_seconds,
      attempt_timeout: rollback.timeout(),
    }

    hooks.on(rollback.verdict, :rollback, "{index}", retry, attempt => {
      log_start(attempt)
      _ = tasks.sleep(rollback.work())
      if rollback.wait(attempt.number) is some(wait) { fail RetryAfter { reason: "limited", wait } }
      if attempt.number < rollback.first_success { fail error.other("busy") }
    })
  }

  hooks
}

// Reports each verdict at its time, and runs the actions until well after the last could end.
fn report_and_run(rollbacks: [Rollback], arrivals: [Arrival]) {
  runs.keeping(() => {
    hooks = hooks_for(rollbacks)
    tasks.cancel_when(
      () => {
        for arrival in arrivals {
          _ = tasks.sleep(1s * arrival.wait_seconds)
          hooks.report("{arrival.release}", "10%", arrival.verdict)
        }

        _ = tasks.sleep(1h)
      },
      () => hooks.run_until_canceled(),
    )
  })
}

fn expected_starts(
  rollbacks: [Rollback],
  arrivals: [Arrival],
  start: MonotonicTime,
) -> List<Start> {
  var starts = List<Start>(), arrived = start
  for at, arrival in arrivals {
    arrived += 1s * arrival.wait_seconds
    is_repeat = arrivals[..at].any(
      earlier => earlier.release == arrival.release and earlier.verdict == arrival.verdict
    )
    for index, rollback in rollbacks {
      if is_repeat or rollback.verdict != arrival.verdict { continue }
      var time = arrived, delay = 1s * rollback.first_delay_seconds
      for number in 1..=rollback.attempts() {
        starts.push(Start { release: "{arrival.release}", name: "{index}", number, time })
        if rollback.wait(number) is some(wait) {
          delay = max(delay, wait)
        } else if number > 1 {
          delay *= 2
        }

        time += min(rollback.work(), rollback.timeout()) + delay
      }
    }
  }

  starts
}

fn in_order(starts: [Start]) -> List<Start> {
  starts.sorted_by(start => (start.release[..], start.name[..], start.number))
}

fn expect_endings(rollbacks: [Rollback], arrivals: [Arrival]) {
  for action in verdicthooks.actions() {
    rollback = rollbacks[action.name.to_int() else panic("actions are named by their positions")]
    expect action.state == if rollback.works() { State.done } else { :abandoned }
    expect action.attempts == rollback.attempts()
  }

  for release in 1..=3 {
    is_held = arrivals.any(
      arrival => arrival.release == release
        and rollbacks.any(rollback => rollback.verdict == arrival.verdict and not rollback.works())
    )
    if is_held {
      expect verdicthooks.check_promotion("{release}") fails PromotionRefused { .. }
    } else {
      expect verdicthooks.check_promotion("{release}") succeeds
    }
  }
}

test "each attempt starts once, and just when it's due, however many cores share the queue" (
  rollbacks: Rollbacks,
  arrivals: Arrivals,
  core_count: Few,
) {
  sim.set_max_delay(0ms)
  start = Clock.monotonic()
  simulate(only: [], () => {
    _ = cores.map(List.filled(core_count, 0), _ => report_and_run(rollbacks, arrivals))
  })

  actual = in_order(Starts.all())
  expected = in_order(expected_starts(rollbacks, arrivals, start))
  expect actual.size == expected.size
  for index, due in expected {
    expect Start { ..actual[index], time: due.time } == due

    // An idle pool of workers pauses for 1 ms once it's woken, which delays the later attempts too.
    expect due.time <= actual[index].time <= due.time + 1ms * due.number
  }

  expect_endings(rollbacks, arrivals)
}
