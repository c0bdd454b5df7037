// Compares the package with a plain list, written from SPEC.md and NOTES.md, through generated
// steps.

import error
import grants
import runs
import system { FakeDisk, FakeLog }
import tasks
import verdicthooks {
  Attempt, Hooks, Kind, NotSaved, PromotionRefused, Queue, Receipt, Retry, RetryAfter, State,
  Verdict,
}
import ./helpers { answer_for }

with verdicthooks, Fs, Disk, FileInfo, FileControl = FakeDisk.new(), Log = FakeLog.new()

// There are few of each, so that steps often name the same one. Some differ only in their case.
table Release | text: Str {
  api         | "api"
  upper_api   | "API"
  web         | "web"
}

table Stage    | text: Str {
  canary       | "canary"
  upper_canary | "Canary"
}

table Analysis | id: Text? {
  unnamed      | none
  empty        | ""
  first        | "run"
  upper_first  | "Run"
}

type Few = Int where 1 <= it <= 4
type Wait = Int where -1 <= it <= 18

data Registration {
  verdict: Verdict,
  kind: Kind,
  max_attempts: Few,
  first_success: Few,
  first_delay_seconds: Few,
  max_delay_factor: Few,
  wait_seconds: [Wait?; 4],  // What each attempt asks for, if it fails.
}

type Registrations = List<Registration> where 1 <= it.size <= 6

// Two sets of hooks share the queue, and each step uses one of them.
type Team = Int where 0 <= it <= 1
type Step = report(Release, Stage, Verdict, Analysis) | wait_and_run(Few) | run

// What makes two reports the same verdict.
type Identity = (Release, Stage, Verdict, Analysis)

data Job {
  release: Release,
  stage: Stage,
  analysis: Analysis,
  name: Text,
  registration: Registration,
  due: Int,
  delay: Int = 0,
  attempts: Int = 0,
  state: State = :queued,
  last_error: Text? = none,
}

// One run of the hook that this team registered at this position.
data Call { team: Team, hook: Int, attempt: Attempt }

type Model {
  now: Int = 0,
  is_disk_full: Bool = false,
  seen: List<Identity> = [],
  refused: List<Identity> = [],  // The disk refused these in this run, and each had a rollback.
  jobs: List<Job> = [],
  calls: List<Call> = [],
}

// Each verdict numbers its own actions, so different verdicts and teams use the same names.
fn name_at(all: [Registration], index: Int) -> Text {
  "Action {all[..index].count(earlier => earlier.verdict == all[index].verdict)}"
}

// Returns none if the report fails.
fn Model.report(
  edit self,
  release: Release,
  stage: Stage,
  verdict: Verdict,
  given: Analysis,
  all: [Registration],
) -> Receipt? {
  analysis = if given is :empty { Analysis.unnamed } else { given }
  if @seen.has((release, stage, verdict, analysis)) { return :duplicate }
  if @is_disk_full {
    if all.any(each => each.verdict == verdict and each.kind is :rollback) {
      @refused.push((release, stage, verdict, analysis))
    }

    return none
  }

  @seen.push((release, stage, verdict, analysis))
  for hook, registration in all {
    if registration.verdict != verdict { continue }
    @jobs.push(Job { release, stage, analysis, name: name_at(all, hook), registration, due: @now })
  }

  :accepted
}

fn Model.run(edit self, team: Team, all: [Registration], is_killed: Bool = false) {
  if @is_disk_full { return }
  for index in List.filled_by(@jobs.size, index => index).sorted_by(index => @jobs[index].due) {
    edit job = @jobs[index]
    if job.state is :done | :abandoned or job.due > @now { continue }
    rules = copy job.registration
    hook = List
        .filled_by(all.size, at => at)
        .find_where(
          at => all[at].verdict == rules.verdict
            and all[at].kind == rules.kind
            and name_at(all, at) == job.name
        )
      else continue

    job.attempts += 1
    attempt = Attempt {
      release: job.release.text,
      stage: job.stage.text,
      verdict: rules.verdict,
      name: job.name,
      number: job.attempts,
      analysis_id: job.analysis.id,
    }

    @calls.push(Call { team, hook, attempt })

    if is_killed {
      job.state = :running
      continue
    }

    // The code is the runner's, and the retry is the one that the action was queued with.
    if job.attempts >= all[hook].first_success {
      job.state = :done
      continue
    }

    job.fail_at(@now, "failure {job.attempts}", all[hook].wait_seconds[job.attempts - 1])
  }
}

fn Job.fail_at(edit self, now: Int, why: Str, wait: Int? = none) {
  @last_error = why
  @state = if @attempts == @registration.max_attempts { :abandoned } else { :retrying }
  first = @registration.first_delay_seconds
  longest = first * @registration.max_delay_factor
  if wait is some(seconds) {
    if seconds > @delay { @delay = seconds }
    if @delay < first { @delay = first }
  } else {
    @delay = if @attempts == 1 { first } else { @delay + @delay }
  }

  if @delay > longest { @delay = longest }
  @due = now + @delay
}

fn Model.restart(edit self, downtime_seconds: Int) {
  @now += downtime_seconds
  @refused = []
  for edit job in @jobs {
    if job.state is :running { job.fail_at(@now, "the program stopped during the attempt") }
  }
}

port Effects {
  happened(call: Call)
}

fn hooks_for(team: Team, registrations: [Registration], meanwhile: concurrent fn()) -> Hooks {
  from meanwhile

  var hooks = Hooks()
  for index, rules in registrations {
    first_delay = 1s * rules.first_delay_seconds
    max_delay = first_delay * rules.max_delay_factor
    retry = Retry { max_attempts: rules.max_attempts, first_delay, max_delay }
    hooks.on(rules.verdict, rules.kind, name_at(registrations, index), retry, attempt => {
      Effects.happened(Call { team, hook: index, attempt })
      meanwhile()
      if attempt.number >= rules.first_success { return }
      if rules.wait_seconds[attempt.number - 1] is some(seconds) {
        fail RetryAfter { reason: "failure {attempt.number}", wait: 1s * seconds }
      }

      fail error.other("failure {attempt.number}")
    })
  }

  hooks
}

fn expect_agreement(model: Model) {
  actions = verdicthooks.actions()
  expect actions.size == model.jobs.size
  for index, job in model.jobs {
    action = actions[index]
    expect action.release == job.release.text and action.stage == job.stage.text
    expect action.verdict == job.registration.verdict and action.analysis_id == job.analysis.id
    expect action.name == job.name and action.kind == job.registration.kind
    expect action.state == job.state and action.last_error == job.last_error
    expect action.attempts == job.attempts and action.max_attempts == job.registration.max_attempts
    expect action.next_attempt_in
      == if job.state is :queued | :retrying {
        some(1s * max(job.due - model.now, 0))
      } else {
        none
      }
  }

  expect Effects.happened.calls.map(call => call.args.call) == model.calls

  for release in Release.all {
    expect verdicthooks.actions_of(release.text)
      == actions.filter(each => each.release == release.text)
    is_held = model.jobs.any(
      job => job.release == release
        and job.registration.kind is :rollback
        and job.state is not :done
    )
    if model.refused.any(verdict => verdict.0 == release and not model.seen.has(verdict)) {
      expect answer_for(release.text).contains("a verdict couldn't be saved")
    } else if is_held {
      unfinished = actions.filter(
        each => each.release == release.text and each.kind is :rollback and each.state is not :done
      )
      expect verdicthooks.check_promotion(release.text) fails PromotionRefused {
        rollbacks: listed,
        ..,
      } and listed == unfinished
    } else {
      expect verdicthooks.check_promotion(release.text) succeeds
    }
  }
}

fn follow(teams: [Registrations; 2], steps: [(Team, Step)], edit model: Model) {
  runs.keeping(() => {
    sets = [hooks_for(0, teams[0], () => {}), hooks_for(1, teams[1], () => {})]
    for (team, step) in steps {
      hooks = sets[team]
      registrations = teams[team]
      if step is :report(release, stage, verdict, analysis) {
        if model.report(release, stage, verdict, analysis, registrations) is some(receipt) {
          expect hooks.report(release.text, stage.text, verdict, analysis.id) == receipt
        } else {
          expect hooks.report(release.text, stage.text, verdict, analysis.id) fails NotSaved { .. }
        }
      } else {
        seconds = if step is :wait_and_run(time) { time } else { 0 }
        Clock.advance(1s * seconds)
        model.now += seconds
        hooks.run_due()
        model.run(team, registrations)
      }

      expect_agreement(model)
    }
  })
}

test "the package agrees with a plain list" (teams: [Registrations; 2], steps: List<(Team, Step)>) {
  var model = Model {}
  follow(teams, steps, edit model)
}

// One run of a program. If it has a `last_runner`, it's killed during that team's attempts.
data Program { downtime_seconds: Downtime, steps: Steps, last_runner: Team? }

type Downtime = Int where 0 <= it <= 4
type Steps = List<(Team, Step)> where it.size <= 12
type Programs = List<Program> where it.size <= 8

test "a saved queue agrees with a plain list, across restarts" (
  teams: [Registrations; 2],
  programs: Programs,
) {
  var model = Model {}
  for index, program in programs {
    Disk.restart(index)
    Clock.advance(1s * program.downtime_seconds)
    model.restart(program.downtime_seconds)
    with Queue = verdicthooks.open_queue(grants.writable("queue")) {
      expect_agreement(model)
      follow(teams, program.steps, edit model)
      if program.last_runner is some(team) {
        runs.keeping(() => hooks_for(team, teams[team], die_once_all_have_started).run_due())
        model.run(team, teams[team], is_killed: true)
      }
    }
  }
}

// There are few of these, so that a verdict that was refused is often reported again.
table Move       | team: Team | step: Step {
  fail_api       | 0          | :report(:api, :canary, :failed, :first)
  fail_api_again | 0          | :report(:api, :canary, :failed, :upper_first)
  fail_web       | 0          | :report(:web, :canary, :failed, :first)
  degrade_web    | 0          | :report(:web, :canary, :degraded, :first)
  only_pause_api | 1          | :report(:api, :canary, :failed, :first)
  run            | 0          | :wait_and_run(1)
}

fn that_works(verdict: Verdict, kind: Kind) -> Registration {
  Registration {
    verdict,
    kind,
    max_attempts: 1,
    first_success: 1,
    first_delay_seconds: 1,
    max_delay_factor: 1,
    wait_seconds: [none; 4],
  }
}

test "a saved queue agrees with a plain list, on a disk that's full at times" (
  moves: List<(Bool, Move)>,
) {
  teams: [Registrations; 2] = [
    [that_works(:failed, :pause), that_works(:failed, :rollback), that_works(:degraded, :pause)],
    [that_works(:failed, :pause)],
  ]

  var model = Model {}
  with Queue = verdicthooks.open_queue(grants.writable("queue")) {
    for (is_disk_full, move) in moves {
      model.is_disk_full = is_disk_full
      Fs.fullness = if is_disk_full { :full } else { :not_full }
      follow(teams, [(move.team, move.step)], edit model)
    }
  }

  model.restart(0)
  with Queue = verdicthooks.open_queue(grants.writable("queue")) { expect_agreement(model) }
}

fn die_once_all_have_started() {
  _ = tasks.sleep(1s)
  Disk.kill_process()
}
