// What a saved queue writes in its journal, and how opening makes those changes to a ledger again.
// So a change to the ledger's rules also changes what an old folder restores.

import bytes { Bytes }
import idmap { Id }
import ./action { Action, Outcome, Plan, Report }
import ./ledger { Ledger }
import ./queue_clock { Reading, Rewind, origin }

// One of the journal's records, which is saved whole or not at all. `saved_at` is no earlier than
// the other times in it, except a rewind's `from`.
internal data Entry is Bytes { saved_at: Duration, time_of_day: Moment, changes: List<Change> }

// An action is named by its position among all of them.
internal type Change = reported(Reporting) | started(Size) | ended(Ending) | rewound(Rewinding)

internal data Reporting { report: Report, plans: List<Plan>, at: Duration }
internal data Ending { position: Size, attempt: Int, outcome: Outcome, at: Duration }
internal data Rewinding { from: Duration, to: Duration } where to <= from

// A time on the queue's clock is saved as how old that clock then was. Only this module sees ages.
fn age_at(time: MonotonicTime) -> Duration { time - origin }
fn time_at(age: Duration) -> MonotonicTime { origin + age }

internal fn Entry.new(now: Reading, take changes: List<Change>) -> Entry {
  Entry { saved_at: age_at(now.time), time_of_day: now.time_of_day, changes }
}

internal fn Entry.reading(self) -> Reading {
  Reading { time: time_at(@saved_at), time_of_day: @time_of_day }
}

internal fn Reporting.new(report: Report, plans: [Plan], time: MonotonicTime) -> Reporting {
  Reporting { report, plans, at: age_at(time) }
}

internal fn Ending.new(
  position: Size,
  attempt: Int,
  outcome: Outcome,
  time: MonotonicTime,
) -> Ending {
  Ending { position, attempt, outcome, at: age_at(time) }
}

internal fn Ending.time(self) -> MonotonicTime { time_at(@at) }

internal fn Rewinding.new(rewind: Rewind) -> Rewinding {
  Rewinding { from: age_at(rewind.from), to: age_at(rewind.to) }
}

// Returns false if the change couldn't have been made to this ledger.
internal fn replay(edit ledger: Ledger, change: Change) -> Bool {
  // Whatever is in the folder, no change takes back what an earlier one restored.
  claim every report in (old ledger).reported { ledger.reported.has(report) }
  claim every id: Id<Action> {
    if (old ledger).actions.get(id) is some(earlier) {
      ledger.actions.get(id) is some(action)
        and if change is :rewound(_) {
          action.is_rescheduled(earlier)
        } else {
          action.follows(earlier)
        }
    }
  }

  match change {
    :reported(Reporting { report, plans, at }) =>
      ledger.record(report, plans, time_at(at)) is :accepted

    // An action is always the next in its own hook's schedule when it starts.
    :started(position) => {
      action = ledger.actions.values.get(position) else return false
      started = ledger.start_next([action.hook_key()], MonotonicTime.distant_future())
      started?.id == ledger.actions.id_at(position)
    }

    :ended(Ending { position, attempt, outcome, at }) => {
      action = ledger.actions.values.get(position) else return false
      if not action.is_making(attempt) { return false }
      ledger.finish(ledger.actions.id_at(position), attempt, outcome, time_at(at))
      true
    }

    :rewound(Rewinding { from, to }) => {
      ledger.rewind(time_at(from), time_at(to))
      true
    }
  }
}
