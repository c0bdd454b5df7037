// Times of day that the tests set, and a log of when each attempt started.

import verdicthooks { Attempt }

pub const noon = Moment.from_seconds(1_800_014_400)  // This is on 15 January 2027.
pub const end_of_9999 = Moment.from_seconds(253_402_214_400)

pub data Start { release: Text, name: Text, number: Int, time: MonotonicTime }
pub data StartLog { starts: List<Start> = [] }

pub fn StartLog.add(edit self, start: Start) { @starts.push(start) }
pub fn StartLog.all(self) -> List<Start> { @starts }

pub locked port Starts = StartLog { add, all }

// A hook calls this as it begins.
pub fn log_start(attempt: Attempt) {
  Attempt { release, name, number, .. } = attempt
  Starts.add(Start { release, name, number, time: Clock.monotonic() })
}

pub fn starts_of(release: Str) -> List<Start> {
  Starts.all().filter(start => start.release == release)
}

// These are whole seconds, since an idle pool of workers pauses for 1 ms once it's woken.
pub fn seconds_of_starts(release: Str, since: MonotonicTime) -> List<Int> {
  starts_of(release).map(start => (start.time - since).seconds())
}
