// Compares the package with a plain list, written from SPEC.md, through generated steps.

import error
import runs
import verdicthooks { Hooks, Kind, PromotionRefused, Retry, State, Verdict }

// There are few of each, so that steps often name the same one.
type Release = api | web
type Stage = canary | half
type Few = Int where 1 <= it <= 4

data Registration {
  verdict: Verdict,
  kind: Kind,
  max_attempts: Few,
  first_success: Few,
  first_delay_seconds: Few,
  max_delay_factor: Few,
}

type Registrations = List<Registration> where 1 <= it.size <= 6
type Step = report(Release, Stage, Verdict) | wait_and_run(Few) | run

data Job {
  release: Release,
  stage: Stage,
  name: Text,
  registration: Registration,
  due: Int,
  attempts: Int = 0,
  state: State = :queued,
  last_error: Text? = none,
}

type Model { now: Int = 0, seen: List<(Release, Stage, Verdict)> = [], jobs: List<Job> = [] }

fn Model.report(edit self, release: Release, stage: Stage, verdict: Verdict, all: [Registration]) {
  if @seen.has((release, stage, verdict)) { return }
  @seen.push((release, stage, verdict))
  for index, registration in all {
    if registration.verdict != verdict { continue }
    @jobs.push(Job { release, stage, name: "{index}", registration, due: @now })
  }
}

fn Model.run(edit self) {
  for edit job in @jobs {
    if job.state is :done | :abandoned or job.due > @now { continue }
    rules = copy job.registration
    job.attempts += 1
    if job.attempts >= rules.first_success {
      job.state = :done
      continue
    }

    job.last_error = "failure {job.attempts}"
    job.state = if job.attempts == rules.max_attempts { :abandoned } else { :retrying }
    factor = min(Int(2).pow(job.attempts - 1), rules.max_delay_factor)
    job.due = @now + rules.first_delay_seconds * factor
  }
}

port Effects {
  happened(key: Str)
}

fn hooks_for(registrations: [Registration]) -> Hooks {
  var hooks = Hooks()
  for index, rules in registrations {
    first_delay = 1s * rules.first_delay_seconds
    max_delay = first_delay * rules.max_delay_factor
    retry = Retry { max_attempts: rules.max_attempts, first_delay, max_delay }
    hooks.on(rules.verdict, rules.kind, "{index}", retry, attempt => {
      Effects.happened("{attempt.release} {attempt.stage} {attempt.name}")
      if attempt.number < rules.first_success { fail error.other("failure {attempt.number}") }
    })
  }

  hooks
}

fn expect_agreement(model: Model) {
  actions = verdicthooks.actions()
  expect actions.size == model.jobs.size
  for index, job in model.jobs {
    action = actions[index]
    expect action.release == job.release.name and action.stage == job.stage.name
    expect action.name == job.name and action.kind == job.registration.kind
    expect action.state == job.state and action.last_error == job.last_error
    expect action.attempts == job.attempts
    expect action.next_attempt_in
      == if job.state is :queued | :retrying {
        some(1s * max(job.due - model.now, 0))
      } else {
        none
      }

    key = "{job.release.name} {job.stage.name} {job.name}"
    expect Effects.happened.calls.count(call => call.args.key == key) == job.attempts
  }

  for release in Release.all {
    expect verdicthooks.actions_of(release.name)
      == actions.filter(each => each.release == release.name)
    is_held = model.jobs.any(
      job => job.release == release
        and job.registration.kind is :rollback
        and job.state is not :done
    )
    if is_held {
      expect verdicthooks.check_promotion(release.name) fails PromotionRefused { .. }
    } else {
      expect verdicthooks.check_promotion(release.name) succeeds
    }
  }
}

test "the package agrees with a plain list" (registrations: Registrations, steps: List<Step>)
    with verdicthooks {
  runs.keeping(() => {
    hooks = hooks_for(registrations)
    var model = Model {}
    for step in steps {
      if step is :report(release, stage, verdict) {
        hooks.report(release.name, stage.name, verdict)
        model.report(release, stage, verdict, registrations)
      } else {
        seconds = if step is :wait_and_run(time) { time } else { 0 }
        Clock.advance(1s * seconds)
        model.now += seconds
        hooks.run_due()
        model.run()
      }

      expect_agreement(model)
    }
  })
}
