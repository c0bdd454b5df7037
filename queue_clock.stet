// A saved queue's own clock, since one run's monotonic times mean nothing to another.
//
// It starts at `origin` when the folder is made. It follows the monotonic clock while the queue is
// open, and the time of day while it isn't, but only forward. So a time of day that's often wrong
// would run it to the end of its range, and an opening rewinds it if it's past `latest_start`.

internal const origin = MonotonicTime.distant_past()

const year = 24h * 365
const latest_start = origin + year * 1_000
const start_after_rewind = origin + year  // This leaves room before it for what's overdue.

// What the queue's clock and the time of day both said at one instant.
internal data Reading { time: MonotonicTime, time_of_day: Moment }

internal data Rewind { from: MonotonicTime, to: MonotonicTime } where to <= from

internal type QueueClock {
  pub readonly start: MonotonicTime,  // What this clock said as the queue was opened.
  monotonic_start: MonotonicTime,     // What the monotonic clock said then.
  pub readonly was_set_back: Bool,    // The time of day was then earlier than at the last save.
  pub readonly unsaved_rewind: Rewind?,
}
  claim @start <= latest_start

// Starts the clock from its reading at the last save, if there was one, plus the time spent down.
internal fn QueueClock.resume(last_save: Reading?) -> QueueClock {
  var time = origin, downtime = 0s
  if last_save is some(reading) {
    downtime = Clock.now() - reading.time_of_day
    time = reading.time + max(downtime, 0s)
  }

  rewind = if time > latest_start { Rewind { from: time, to: start_after_rewind } } else { none }
  QueueClock {
    start: rewind?.to else time,
    monotonic_start: Clock.monotonic(),
    was_set_back: downtime < 0s,
    unsaved_rewind: rewind,
  }
}

internal fn QueueClock.mark_rewind_saved(edit self) { @unsaved_rewind = none }

internal fn QueueClock.read(self) -> Reading {
  Reading { time: @from_monotonic(Clock.monotonic()), time_of_day: Clock.now() }
}

internal fn QueueClock.from_monotonic(self, monotonic: MonotonicTime) -> MonotonicTime {
  // Sums of times are clamped. But whatever earlier runs did, the queue's clock keeps pace, and has
  // room for the whole of any delay that ends within 35,000 years of the opening.
  claim every delay: Duration {
    elapsed = (monotonic - @monotonic_start).micros() + delay.micros()
    if monotonic >= @monotonic_start and delay >= 0s and elapsed <= 35_000 * year.micros() {
      (result + delay - @start).micros() == elapsed
    }
  }

  @start + (monotonic - @monotonic_start)
}

internal fn QueueClock.to_monotonic(self, time: MonotonicTime) -> MonotonicTime {
  @monotonic_start + (time - @start)
}
