// What many tests share: a folder, a rollback named "undo", and ways to look at what it did.

import error
import grants
import runs
import verdicthooks { Attempt, Hooks, Receipt, Retry, RetryAfter }

pub port Traffic {
  undo(attempt: Attempt)
}

pub fn attempts_made() -> List<Attempt> { Traffic.undo.calls.map(call => call.args.attempt) }
pub fn numbers_called() -> List<Int> { attempts_made().map(attempt => attempt.number) }
pub fn releases_called() -> List<Text> { attempts_made().map(attempt => attempt.release) }

pub fn hooks_with_undo() -> Hooks {
  var hooks = Hooks()
  hooks.on(:failed, :rollback, "undo", attempt => Traffic.undo(attempt))
  hooks
}

pub fn folder() -> grants.Writable { grants.writable("state/queue") }

pub fn report(release: Str = "api-2.4", id: Str = "run-1", retry: Retry = Retry {}) -> Receipt {
  runs.keeping(() => {
    var hooks = Hooks()
    hooks.on(:failed, :rollback, "undo", retry, _ => {})
    hooks.report(release, "10%", :failed, id)
  })
}

// Runs what's due, with a hook that calls `Traffic.undo` and then `act`.
pub fn run_due<E: Shown>(retry: Retry = Retry {}, act: concurrent fn() fails RetryAfter | E) {
  runs.keeping(() => {
    var hooks = Hooks()
    hooks.on(:failed, :rollback, "undo", retry, attempt => {
      Traffic.undo(attempt)
      act()
    })

    hooks.run_due()
  })
}

pub fn succeed() {}
pub fn be_busy() { fail error.other("busy") }
pub fn ask_for(wait: Duration, reason: Str = "rate limited") { fail RetryAfter { reason, wait } }

// A failure whose text is exactly `why`.
pub data Broken { why: Text }

Broken is Shown {
  fn text(self) -> Text { @why }
}

// Returns the status of a release's only action, as in "is done, attempts: 1 of 5".
pub fn undo_of(release: Str = "api-2.4") -> Text {
  [status] = verdicthooks.actions_of(release) else panic("the release has one action")
  "{status}".cut_text(`"undo" `).1 else panic("the action is named undo")
}

// Returns "allowed", or the text of the refusal.
pub fn answer_for(release: Str) -> Text {
  verdicthooks.check_promotion(release) catch refusal { return "{refusal}" }
  "allowed"
}

pub fn is_refused() -> Bool { answer_for("api-2.4") != "allowed" }
