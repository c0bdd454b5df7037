import json
import ./action { Plan }
import ./retry { Retry }

const start = MonotonicTime.distant_past()

fn queued_pause() -> Action {
  report = Report { release: "api-2.4", stage: "10%", verdict: :degraded }
  Action(report, Plan { name: "hold", kind: :pause, retry: Retry { first_delay: 5s } }, start)
}

test "a status says what's pending and why" {
  var action = queued_pause()
  expect "{status_of(action, start)}" == `api-2.4 at 10% (degraded): pause "hold" is queued`

  action.start()
  running = status_of(action, start)
  expect running.state is :running and running.next_attempt_in is none

  action.finish(:failure("busy"), start)
  expect "{status_of(action, start + 2s)}"
    == `api-2.4 at 10% (degraded): pause "hold" is retrying in 3s, attempts: 1 of 5, last error: busy`
  expect status_of(action, start + 1h).next_attempt_in == 0s
}

test "a status can be sent as JSON" {
  var action = queued_pause()
  action.start()
  action.finish(:failure("busy"), start)
  expect json.encode(status_of(action, start))
    == `{"release":"api-2.4","stage":"10%","verdict":"degraded","name":"hold","kind":"pause",`
      + `"state":"retrying","attempts":1,"max_attempts":5,"next_attempt_in":5,"last_error":"busy"}`
}

test "a status gives its analysis id, as text and as JSON" {
  report = Report { release: "api-2.4", stage: "10%", verdict: :failed, analysis_id: "run-1" }
  action = Action(report, Plan { name: "undo", kind: :rollback, retry: Retry {} }, start)
  status = status_of(action, start)
  expect "{status}" == `api-2.4 at 10% (failed, analysis "run-1"): rollback "undo" is queued`
  expect json.encode(status)
    == `{"release":"api-2.4","stage":"10%","verdict":"failed","analysis_id":"run-1","name":"undo",`
      + `"kind":"rollback","state":"queued","attempts":0,"max_attempts":5,"next_attempt_in":0}`
}

test "a status shows the verdict and the kind that its action has" {
  verdict = each(Verdict.all)
  kind = each(Kind.all)
  report = Report { release: "API-2.4", stage: "EU", verdict }
  action = Action(report, Plan { name: "Notify", kind, retry: Retry { max_attempts: 7 } }, start)
  expect status_of(action, start) == Status {
    release: "API-2.4",
    stage: "EU",
    verdict,
    name: "Notify",
    kind,
    state: :queued,
    attempts: 0,
    max_attempts: 7,
    next_attempt_in: 0s,
    last_error: none,
  }
}

test "the last error is still shown during a retry, and after it has worked" {
  var action = queued_pause()
  action.start()
  action.finish(:failure("busy"), start)
  action.start()
  expect "{status_of(action, start)}"
    == `api-2.4 at 10% (degraded): pause "hold" is running, attempts: 2 of 5, last error: busy`

  action.finish(:success, start)
  expect "{status_of(action, start)}"
    == `api-2.4 at 10% (degraded): pause "hold" is done, attempts: 2 of 5, last error: busy`
}
