// What a dashboard shows of an action.

import json { Json }
import time
import ./action { Action, AnalysisId, Kind, Report, Verdict }

// An action is `queued` until its first attempt, and `retrying` between a failure and the next.
pub type State = queued | running | retrying | done | abandoned

pub data Status {
  release: Text,
  stage: Text,
  verdict: Verdict,
  analysis_id: AnalysisId? = none,
  name: Text,
  kind: Kind,
  state: State,
  attempts: Int,  // This includes one that's running.
  max_attempts: Int,
  next_attempt_in: time.Seconds?,  // This is none unless it's queued or retrying, and 0s if due.
  last_error: Text?,               // This is kept even if a later attempt succeeds.
}

pub Status is Json

Status is Shown {
  fn text(self) -> Text {
    var line = "{@release} at {@stage} ({@verdict.name}"
    if @analysis_id is some(id) { line += ", analysis \"{id}\"" }
    line += "): {@kind.name} \"{@name}\" is {@state.name}"
    if @state is :retrying and @next_attempt_in is some(delay) { line += " in {delay}" }
    if @attempts > 0 { line += ", attempts: {@attempts} of {@max_attempts}" }
    if @last_error is some(error) { line += ", last error: {error}" }
    line
  }
}

internal fn status_of(action: Action, now: MonotonicTime) -> Status {
  claim Report {
    release: result.release,
    stage: result.stage,
    verdict: result.verdict,
    analysis_id: result.analysis_id,
  } == action.report

  claim result.name == action.plan.name and result.kind == action.plan.kind
  claim result.attempts == action.attempts and result.max_attempts == action.plan.retry.max_attempts
  claim result.last_error == action.last_error

  claim (result.state is :queued) == (action.attempts == 0)
  claim (result.state is :running) == (action.progress is :running)
  claim (result.state is :done) == (action.progress is :done)
  claim (result.state is :abandoned) == (action.progress is :abandoned)
  claim if action.progress is :waiting(due) {
    result.next_attempt_in == if due > now { due - now } else { 0s }
  } else {
    result.next_attempt_in is none
  }

  // A dashboard never shows a retry or a lost cause without saying why.
  claim if result.state is :retrying | :abandoned { result.last_error is not none }

  Status {
    release: action.report.release,
    stage: action.report.stage,
    verdict: action.report.verdict,
    analysis_id: action.report.analysis_id,
    name: action.plan.name,
    kind: action.plan.kind,
    state: match action.progress {
      :waiting(_) => if action.attempts == 0 { :queued } else { :retrying }
      :running => :running
      :done => :done
      :abandoned => :abandoned
    },
    attempts: action.attempts,
    max_attempts: action.plan.retry.max_attempts,
    next_attempt_in: if action.progress is :waiting(due) { max(due - now, 0s) } else { none },
    last_error: action.last_error,
  }
}
