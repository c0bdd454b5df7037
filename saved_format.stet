// What a saved queue writes in its journal, and how opening makes those changes to a ledger again.
// So a change to the ledger's rules also changes what an old folder restores.

import bytes { Bytes }
import idmap { Id }
import ./action { Action, Outcome, Plan, Report }
import ./ledger { Ledger }

internal const origin = MonotonicTime.distant_past()

// One of the journal's records, which is saved whole or not at all. Each Duration in it is a time
// on the queue's clock, and `saved_at` is no earlier than the others, except a rewind's `from`.
internal data Entry is Bytes { saved_at: Duration, time_of_day: Moment, changes: List<Change> }

// An action is named by its position among all of them.
internal type Change = reported(Reporting) | started(Size) | ended(Ending) | rewound(Rewinding)

internal data Reporting { report: Report, plans: List<Plan>, at: Duration }
internal data Ending { position: Size, attempt: Int, outcome: Outcome, at: Duration }
internal data Rewinding { from: Duration, to: Duration } where to <= from

// Returns false if the change couldn't have been made to this ledger.
internal fn replay(edit ledger: Ledger, change: Change) -> Bool {
  // Whatever is in the folder, no change takes back what an earlier one restored.
  claim every report in (old ledger).reported { ledger.reported.has(report) }
  claim every id: Id<Action> {
    if (old ledger).actions.get(id) is some(earlier) {
      ledger.actions.get(id) is some(action)
        and if change is :rewound(_) {
          action.is_rescheduled(earlier)
        } else {
          action.follows(earlier)
        }
    }
  }

  match change {
    :reported(Reporting { report, plans, at }) =>
      ledger.record(report, plans, origin + at) is :accepted

    // An action is always the next in its own hook's schedule when it starts.
    :started(position) => {
      action = ledger.actions.values.get(position) else return false
      started = ledger.start_next([action.hook_key()], MonotonicTime.distant_future())
      started?.id == ledger.actions.id_at(position)
    }

    :ended(Ending { position, attempt, outcome, at }) => {
      action = ledger.actions.values.get(position) else return false
      if not action.is_making(attempt) { return false }
      ledger.finish(ledger.actions.id_at(position), attempt, outcome, origin + at)
      true
    }

    :rewound(Rewinding { from, to }) => {
      ledger.rewind(origin + from, origin + to)
      true
    }
  }
}
