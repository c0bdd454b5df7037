// One queued action, from its first attempt until it succeeds or is abandoned.

import ./retry { Retry }

pub type Verdict = pass | degraded | failed

// Only a rollback holds back a promotion.
pub type Kind = rollback | pause | announcement

// Tells one analysis of a stage from the next. An empty id is kept as none.
pub type AnalysisId = Text where not it.is_empty()

// A verdict on one stage of a release. Two reports that agree on all four are the same verdict.
internal data Report {
  release: Text,
  stage: Text,
  verdict: Verdict,
  analysis_id: AnalysisId? = none,
}

// What was registered for a verdict, apart from the code to run.
internal data Plan { name: Text, kind: Kind, retry: Retry }

// What a hook has to match in order to run an action.
internal data HookKey { verdict: Verdict, name: Text, kind: Kind }

// This is saved, so a wait has a case of its own, and old folders' failures read as they did.
internal type Outcome = success | failure(Text) | failure_with_wait(Text, Duration)

internal fn Outcome.error(self) -> Str? {
  match self {
    :success => none
    :failure(error) | :failure_with_wait(error, _) => error
  }
}

internal fn Outcome.wait(self) -> Duration? {
  claim every wait: Duration {
    (result == wait) == (self is :failure_with_wait(_, asked) and asked == wait)
  }

  if self is :failure_with_wait(_, wait) { wait } else { none }
}

// A waiting action holds the time when its next attempt is due.
internal type Progress = waiting(MonotonicTime) | running | done | abandoned

internal type Action {
  pub readonly report: Report,
  pub readonly plan: Plan,
  pub readonly progress: Progress,
  pub readonly attempts: Int = 0,     // This includes one that's running.
  pub readonly delay: Duration = 0s,  // The latest delay before a retry.
  pub readonly last_error: Text? = none,
}
  claim 0 <= @attempts <= @plan.retry.max_attempts
  claim if @progress is :waiting(_) { @attempts < @plan.retry.max_attempts }
  claim if @progress is :waiting(_) { (@attempts == 0) == (@last_error is none) }
  claim if @progress is not :waiting(_) { @attempts >= 1 }
  claim if @progress is :abandoned {
    @attempts == @plan.retry.max_attempts and @last_error is not none
  }

  claim @delay == 0s or @delay >= @plan.retry.first_delay
  claim @delay <= @plan.retry.max_delay
  claim every method except [reschedule] { @follows(old self) }

// Says how an action may change: it keeps its purpose, each start is counted, nothing is counted
// back, only an attempt can end it, and an end is final.
internal spec fn Action.follows(self, earlier: Action) -> Bool {
  @report == earlier.report
    and @plan == earlier.plan
    and @delay >= earlier.delay
    and match earlier.progress {
      :waiting(_) =>
        identical(self, earlier) or (@progress is :running and @attempts == earlier.attempts + 1)
      :running => @attempts == earlier.attempts
      :done | :abandoned => identical(self, earlier)
    }
}

// Says that nothing has changed, except perhaps when a waiting action is due.
internal spec fn Action.is_rescheduled(self, earlier: Action) -> Bool {
  @report == earlier.report
    and @plan == earlier.plan
    and @attempts == earlier.attempts
    and @delay == earlier.delay
    and @last_error == earlier.last_error
    and if earlier.progress is :waiting(_) {
      @progress is :waiting(_)
    } else {
      @progress == earlier.progress
    }
}

internal fn Action.new(take report: Report, take plan: Plan, now: MonotonicTime) -> Action {
  claim result.report == old report and result.plan == old plan
  claim result.progress == :waiting(now) and result.attempts == 0 and result.delay == 0s

  Action { report, plan, progress: :waiting(now) }
}

internal fn Action.hook_key(self) -> HookKey {
  HookKey { verdict: @report.verdict, name: @plan.name, kind: @plan.kind }
}

internal fn Action.blocks_promotion(self) -> Bool {
  @plan.kind is :rollback and @progress is not :done
}

internal fn Action.is_making(self, attempt: Int) -> Bool {
  @progress is :running and @attempts == attempt
}

internal fn Action.reschedule(edit self, due: MonotonicTime) {
  require @progress is :waiting(_)
  claim @is_rescheduled(old self) and @progress == :waiting(due)

  @progress = :waiting(due)
}

// An attempt is counted as it starts, since one that's interrupted may still have had its effect.
internal fn Action.start(edit self) {
  require @progress is :waiting(_)
  claim never panics
  claim @progress is :running and @attempts == old @attempts + 1
  claim @delay == old @delay and @last_error == old @last_error

  @attempts += 1
  @progress = :running
}

internal fn Action.finish(edit self, take outcome: Outcome, now: MonotonicTime) {
  require @progress is :running
  claim @attempts == old @attempts
  claim (@progress is :done) == (old outcome is :success)
  claim @last_error == match old outcome {
    :success => old @last_error
    :failure(error) | :failure_with_wait(error, _) => some(error)
  }

  claim if old outcome is not :success and @attempts < @plan.retry.max_attempts {
    @progress == :waiting(now + @delay)
      and @delay == @plan.retry.next_delay(old @delay, (old outcome).wait())
  }

  // A service that's failing is never called again without a pause.
  claim if @progress is :waiting(_) { @delay >= @plan.retry.first_delay }

  // Nor is one that has said when to come back, until then or until the longest delay is over.
  claim if old outcome is :failure_with_wait(_, wait) and @progress is :waiting(due) {
    due >= now + min(wait, @plan.retry.max_delay)
  }

  // A failure that asks for nothing gets the usual delay.
  claim if old outcome is :failure(_) and @progress is :waiting(_) {
    @delay
      == if old @delay == 0s {
        @plan.retry.first_delay
      } else {
        min(old @delay + old @delay, @plan.retry.max_delay)
      }
  }

  error = outcome.error() else {
    @progress = :done
    return
  }

  @last_error = error
  if @attempts == @plan.retry.max_attempts {
    @progress = :abandoned
  } else {
    @delay = @plan.retry.next_delay(@delay, outcome.wait())
    @progress = :waiting(now + @delay)
  }
}
