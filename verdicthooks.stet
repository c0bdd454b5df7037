// Runs the actions that follow a canary verdict, with retries, and refuses to promote a release
// until its rollbacks have succeeded.
//
// `Hooks` holds the code to run, which can't be kept in shared state. `Queue` holds all the state,
// so that any task can check a promotion or list the actions while others run. How the actions
// are run is in runner.stet.

pub module

part runner

// A panic while the queue is being changed would end the whole program.
must only panic explicitly

import grants
import idmap { Id }
import tasks
import ./action { Action, HookKey, Outcome, Plan, Report }
import ./journal
import ./ledger { Started }
import ./memory_queue { MemoryQueue }
import ./retry
import ./saved_queue { SavedQueue }
import ./status

pub type Retry = retry.Retry
pub type Verdict = action.Verdict
pub type Kind = action.Kind
pub type AnalysisId = action.AnalysisId
pub type State = status.State
pub type Status = status.Status
pub type Receipt = ledger.Receipt
pub type PromotionRefused = ledger.PromotionRefused
pub type NotSaved = saved_queue.NotSaved
pub type NotOpened = journal.NotOpened

// Provide this once, around everything that uses the package, from `open_queue` or `new_queue`.
// Most operations are described at the `Ledger` method of that name.
pub port Queue {
  internal record(report: Report, plans: [Plan], now: MonotonicTime) -> Receipt fails NotSaved
  internal on_scheduled() readonly -> tasks.Notify
  internal next_due(keys: [HookKey]) readonly -> MonotonicTime?
  internal start_next(keys: [HookKey], now: MonotonicTime) -> Started?
  internal finish(id: Id<Action>, attempt: Int, outcome: Outcome, now: MonotonicTime)

  // Tries now to save each outcome that the disk has refused.
  internal flush_outcomes()

  internal check_promotion(release: Str, now: MonotonicTime) readonly fails PromotionRefused
  internal statuses(now: MonotonicTime) readonly -> List<Status>
  internal statuses_of(release: Str, now: MonotonicTime) readonly -> List<Status>
}

// Returns a queue that's only in memory, so a restart forgets it.
pub fn new_queue() -> MemoryQueue uses tasks { MemoryQueue() }

// Opens the queue that's saved in `folder`, which is created if it's missing. Nothing else can open
// it until this one's `with` ends. Hooks aren't saved, so register them again.
pub fn open_queue(take folder: grants.Writable) -> SavedQueue fails NotOpened
    uses files, Clock, tasks, Log {
  saved_queue.open(folder)
}

// Fails while any of the release's rollbacks is unfinished or has been abandoned, or a verdict that
// would have queued one couldn't be saved. Call it just before each promotion, since a new verdict
// may change the answer.
pub fn check_promotion(release: Str) fails PromotionRefused uses Queue, Clock {
  claim before Queue.check_promotion(asked, _) { asked == release }
  claim if succeeds { last Queue.check_promotion returned _ }
  claim if fails refusal { Queue.check_promotion failed refusal }

  Queue.check_promotion(release, Clock.monotonic())
}

// Lists every action, in the order they were queued.
pub fn actions() -> List<Status> uses Queue, Clock {
  claim any Queue.statuses(now) returned all { result == all and Clock.monotonic returned now }

  Queue.statuses(Clock.monotonic())
}

// Lists one release's actions, in the order they were queued.
pub fn actions_of(release: Str) -> List<Status> uses Queue, Clock {
  claim any Queue.statuses_of(asked, now) returned all {
    asked == release and result == all and Clock.monotonic returned now
  }

  Queue.statuses_of(release, Clock.monotonic())
}

// What an action is told each time that it runs. `number` is 1 the first time.
pub data Attempt {
  release: Text,
  stage: Text,
  verdict: Verdict,
  name: Text,
  number: Int,
  analysis_id: AnalysisId? = none,
}

// Returns a key that's the same for each attempt at an action, and differs between actions. An
// attempt that timed out may have worked, so send this to a service that can ignore a repeat.
pub fn Attempt.key(self) -> Text {
  var key =
    "{@release.percent_encode()}/{@stage.percent_encode()}/{@verdict.name}/{@name.percent_encode()}"
  if @analysis_id is some(id) { key += "/{id.percent_encode()}" }
  key
}

// An action fails with this to say when it should be tried again, as a service that limits its
// callers does. `wait` takes the place of the usual delay. It counts as no less than the action's
// `first_delay` or its previous delay, and no more than its `max_delay`.
pub data RetryAfter { reason: Text, wait: Duration }

RetryAfter is Shown {
  fn text(self) -> Text { @reason }
}

// The team's chat, which you provide if you call `Hooks.announce`. `key` is `Attempt.key`.
// `retry_after` is a refusal that also says when to come back, as `RetryAfter` does.
pub port Channel {
  post(channel: Str, message: Str, key: Str) within forever
    -> posted | refused(Text) | retry_after(reason: Text, wait: Duration)
}

data NotPosted { reason: Text }

NotPosted is Shown {
  fn text(self) -> Text { @reason }
}

// The actions that are registered for each verdict. Make one inside `runs.keeping`.
pub type Hooks { hooks: List<Hook> = [] }
  // A queued action finds its hook by its verdict and name, so no two hooks may share both.
  claim every second in 0..@hooks.size {
    every first in 0..second {
      not @hooks[first].is_for(@hooks[second].verdict, @hooks[second].plan.name)
    }
  }

type Hook { verdict: Verdict, plan: Plan, code: later fn(Attempt) -> Outcome }

spec fn Hook.is_for(self, verdict: Verdict, name: Str) -> Bool {
  @verdict == verdict and @plan.name == name
}

// Lists what's registered, apart from the code to run.
spec fn Hooks.registered(self) -> [(Verdict, Plan)] {
  @hooks.map(hook => (hook.verdict, hook.plan))
}

pub data NameTaken { verdict: Verdict, name: Text }

NameTaken is Shown {
  fn text(self) -> Text {
    "the verdict {@verdict.name} already has an action named \"{@name}\""
  }
}

pub fn Hooks.new() -> Hooks {
  claim result.registered().size == 0

  Hooks {}
}

// Registers `run` for every `verdict` that's reported from now on. An attempt succeeds if `run`
// returns. If it fails, the failure's text is kept as the action's last error. To choose the
// time of the next attempt too, fail with `RetryAfter`.
pub fn Hooks.on<E: Shown>(
  edit self,
  verdict: Verdict,
  kind: Kind,
  name: Str,
  retry: Retry = Retry {},
  run: concurrent fn(Attempt) fails RetryAfter | E,
) fails NameTaken {
  from run
  claim fails == (old @hooks).any(hook => hook.is_for(verdict, name))
  claim if fails { @registered() == (old self).registered() }
  claim if succeeds {
    @registered() == (old self).registered() + [(verdict, Plan { name, kind, retry })]
  }

  if @find(verdict, name) is not none { fail NameTaken { verdict, name } }
  @hooks.push(Hook {
    verdict,
    plan: Plan { name, kind, retry },
    code: attempt => {
      run(attempt) catch failure {
        return match failure {
          RetryAfter { reason, wait } => :failure_with_wait(reason, wait)
          else => :failure("{failure}")
        }
      }

      :success
    },
  })
}

// Registers an announcement that posts the verdict to a channel, and is named after that channel.
// For your own wording, use `on`.
pub fn Hooks.announce(edit self, verdict: Verdict, channel: Str, retry: Retry = Retry {})
    fails NameTaken uses Channel {
  claim fails == (old @hooks).any(hook => hook.is_for(verdict, channel))
  claim if fails { @registered() == (old self).registered() }
  claim if succeeds {
    @registered()
      == (old self).registered() + [(verdict, Plan { name: channel, kind: :announcement, retry })]
  }

  claim before post_verdict(to, _) { to == channel }
  claim never uses Channel except [post_verdict]

  @on(verdict, :announcement, channel, retry, attempt => post_verdict(channel, attempt))
}

fn post_verdict(channel: Str, attempt: Attempt) fails NotPosted | RetryAfter {
  claim Channel.post.calls.size == 1
  claim before Channel.post(to, _, key) { to == channel and key == attempt.key() }
  claim succeeds == Channel.post returned :posted

  // A wait is asked for exactly when the channel gave one.
  claim every Channel.post(_) returned answer {
    if answer is :retry_after(reason, wait) {
      fails RetryAfter(asked) and asked == RetryAfter { reason, wait }
    } else {
      never fails RetryAfter(_)
    }
  }

  message = "Canary verdict for {attempt.release} at {attempt.stage}: {attempt.verdict.name}"
  match Channel.post(channel, message, attempt.key()) {
    :posted => {}
    :refused(reason) => fail NotPosted { reason }
    :retry_after(reason, wait) => fail RetryAfter { reason, wait }
    :timed_out | :canceled | :malformed => fail NotPosted { reason: "the channel didn't answer" }
  }
}

fn Hooks.find(self, verdict: Verdict, name: Str) -> read Hook? {
  claim (result is none) == not @hooks.any(hook => hook.is_for(verdict, name))
  claim if result is some(hook) { hook.is_for(verdict, name) }

  @hooks.first_where(hook => hook.verdict == verdict and hook.plan.name == name)
}

// Queues the verdict's actions, without running them. If this stage of this release has already had
// the same verdict with the same `analysis_id`, it does nothing. So give each analysis its own id,
// or a second failure is taken for a repeat. An empty id is the same as none. It only fails if a
// saved queue's disk refuses the verdict.
pub fn Hooks.report(
  self,
  release: Str,
  stage: Str,
  verdict: Verdict,
  analysis_id: Str? = none,
) -> ignorable Receipt fails NotSaved uses Queue, Clock {
  claim Queue.record.calls.size == 1
  claim if succeeds { Queue.record returned result }
  claim if fails refusal { Queue.record failed refusal }
  claim before Queue.record(report, plans, now) {
    report.release == release
      and report.stage == stage
      and report.verdict == verdict
      and (report.analysis_id else "") == (analysis_id else "")
      and plans == @hooks.filter(hook => hook.verdict == verdict).map(hook => hook.plan)
      and Clock.monotonic returned now
  }

  plans = @hooks.filter_map(hook => if hook.verdict == verdict { hook.plan } else { none })
  report = Report { release, stage, verdict, analysis_id: AnalysisId.of(analysis_id else "") }
  Queue.record(report, plans, Clock.monotonic())
}

// Makes one attempt at each action that's due now and has a hook here, and returns when they have
// all ended. They run side by side, but one that hangs keeps this from returning until it times
// out, and so holds up the retries that your next call would make. Give each a short
// `attempt_timeout`, or use `run_until_canceled`. If a saved queue's disk refuses a write, that's
// logged, and the rest is left for the next call. It tries again to save outcomes as it returns.
pub fn Hooks.run_due(self) uses Queue, Clock, tasks {
  claim Hooks.run_due_at.calls.size == 1
  claim never uses Queue.start_next except [Hooks.run_due_at]
  claim before Hooks.run_due_at(_, now) { Clock.monotonic returned now }

  @run_due_at(Clock.monotonic())
}

// Runs each action that has a hook here as it comes due, until this task is canceled or reaches its
// deadline. Several tasks or cores may call this at once, and each attempt goes to one of them.
pub fn Hooks.run_until_canceled(self) uses Queue, Clock, tasks {
  claim never uses Queue.finish except [Hooks.make_attempt, end_as_stopped]

  // This neither uses another runner's attempts nor stays awake for them.
  claim before Queue.start_next(keys, _) { @has_exactly(keys) }
  claim before Queue.next_due(keys) { @has_exactly(keys) }

  keys = @keys()
  _final_flush = FinalFlush {}

  // With any limit, enough announcements that hang would keep a rollback from starting.
  tasks.workers(
    max_tasks: tasks.unlimited,
    () => begin_attempt_or_wait(keys),
    running => @make_attempt(running),
  )
}
