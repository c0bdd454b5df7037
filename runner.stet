// How `run_due` and `run_until_canceled` start an attempt, call its hook and record how it ended.

part of verdicthooks

spec fn Hooks.has(self, verdict: Verdict, name: Str, kind: Kind) -> Bool {
  @hooks.any(hook => hook.is_for(verdict, name) and hook.plan.kind == kind)
}

spec fn Hooks.has_exactly(self, keys: [HookKey]) -> Bool {
  every key: HookKey { keys.has(key) == @has(key.verdict, key.name, key.kind) }
}

fn Hooks.keys(self) -> List<HookKey> {
  claim @has_exactly(result)

  @hooks.map(hook => HookKey { verdict: hook.verdict, name: hook.plan.name, kind: hook.plan.kind })
}

fn Hooks.run_due_at(self, now: MonotonicTime) {
  // A retry that comes due during the call is left for the next one.
  claim before Queue.start_next(_, time) { time == now }
  claim never uses Queue.finish except [Hooks.make_attempt, end_as_stopped]

  // The queue only starts an action whose key it's given, so this uses no other runner's attempts.
  claim before Queue.start_next(keys, _) { @has_exactly(keys) }

  keys = @keys()
  _final_flush = FinalFlush {}
  tasks.workers(
    max_tasks: tasks.unlimited,
    () => if begin_attempt(keys, now) is some(running) { :ok(running) } else { :done },
    running => @make_attempt(running),
  )
}

// The program may exit as soon as a runner has ended, and an outcome that's still unsaved would
// then count as an interrupted attempt. So however a runner ends, the disk gets one more try.
unique type FinalFlush {} cleanup Queue.flush_outcomes()

fn begin_attempt_or_wait(keys: [HookKey]) -> tasks.Next<RunningAttempt> {
  claim before Queue.start_next(_, now) { Clock.monotonic returned now }

  if begin_attempt(keys, Clock.monotonic()) is some(running) { return :ok(running) }

  due = Queue.next_due(keys)
  timeout = if due is some(time) { max(time - Clock.monotonic(), 0s) } else { forever }
  _ = Queue.on_scheduled().wait_until(timeout, () => Queue.next_due(keys) != due)
  if tasks.is_canceled() { :done } else { :not_yet }
}

// A panic or a limit stops a task at once. Without the cleanup, its action would stay running
// forever.
unique type RunningAttempt { id: Id<Action>, attempt: Int, action: Action }
  cleanup end_as_stopped(id, attempt)

fn end_as_stopped(id: Id<Action>, attempt: Int) {
  claim before Queue.finish(_, _, outcome, _) { outcome is :failure(_) }

  end_attempt(id, attempt, :failure("the attempt panicked or was stopped"))
}

fn begin_attempt(keys: [HookKey], now: MonotonicTime) -> RunningAttempt? {
  claim before Queue.start_next(_, time) { time == now }
  claim Queue.start_next.calls.size <= 1
  claim every Queue.start_next(_) returned answer {
    if answer is some(started) {
      result is some(running)
        and running.id == started.id
        and running.action == started.action
        and running.attempt == started.action.attempts
    }
  }

  // A canceled task starts nothing, since that would use up an attempt that couldn't work.
  if tasks.is_canceled() { return none }
  started = try Queue.start_next(keys, now)
  RunningAttempt { id: started.id, attempt: started.action.attempts, action: started.action }
}

fn end_attempt(id: Id<Action>, attempt: Int, outcome: Outcome) {
  claim before Queue.finish(_, _, _, now) { Clock.monotonic returned now }

  Queue.finish(id, attempt, outcome, Clock.monotonic())
}

// Calls the hook for an attempt that has begun, and gives the queue its outcome.
fn Hooks.make_attempt(self, running: RunningAttempt) {
  claim Hooks.outcome_of.calls.size <= 1
  claim before Hooks.outcome_of(_, action) { action == running.action }
  claim before Queue.finish(id, attempt, outcome, _) {
    id == running.id and attempt == running.attempt and Hooks.outcome_of returned outcome
  }

  claim Queue.finish called

  end_attempt(running.id, running.attempt, @outcome_of(running.action))
}

// Calls the action's hook under its time limit. If that or a cancel interrupts it, it has failed.
fn Hooks.outcome_of(self, action: Action) -> Outcome {
  claim Hook.call.calls.size <= 1
  claim if result is :success { Hook.call returned :success }

  // Even a timeout or a cancel neither loses the hook's wait nor makes one up.
  claim any Hook.call(_) returned outcome { result.wait() == outcome.wait() }

  claim before Hook.call(_, attempt) {
    Report {
      release: attempt.release,
      stage: attempt.stage,
      verdict: attempt.verdict,
      analysis_id: attempt.analysis_id,
    } == action.report
      and attempt.name == action.plan.name
      and attempt.number == action.attempts
  }

  // Whichever hooks queued the action, only one that's registered as a rollback can complete a
  // rollback, and traffic is never rolled back in place of a pause or an announcement.
  claim if Hook.call called {
    @has(action.report.verdict, action.plan.name, action.plan.kind)
  }

  Report { release, stage, verdict, analysis_id } = action.report
  name = action.plan.name
  hook = @find(verdict, name) else panic("a runner has a hook for each action that it starts")
  if hook.plan.kind != action.plan.kind { panic("that hook is of the action's kind") }

  attempt = Attempt { release, stage, verdict, name, number: action.attempts, analysis_id }
  match tasks.within(action.plan.retry.attempt_timeout, () => hook.call(attempt)) {
    :whole(outcome) => outcome

    // An action that ignores an interrupted wait returns with its work half done.
    :cut_short(outcome) => {
      why = if tasks.is_canceled() { "the attempt was canceled" } else { "the attempt timed out" }
      match outcome {
        :success => :failure(why)
        :failure(error) => :failure("{why}: {error}")
        :failure_with_wait(error, wait) => :failure_with_wait("{why}: {error}", wait)
      }
    }
  }
}

// This is the only call of a hook's code, so that the claims above can speak of it.
fn Hook.call(self, attempt: Attempt) -> Outcome {
  // Otherwise a rollback could be listed as done because some other action had run.
  proved require @is_for(attempt.verdict, attempt.name)

  @code(attempt)
}
