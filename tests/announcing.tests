// Announcements, the channel that they're posted in, and the key that goes with each attempt.

import runs
import tasks
import verdicthooks { AnalysisId, Attempt, Channel, Hooks, Post, Retry, Verdict, actions }

with verdicthooks

test "an announcement is posted once the channel is back" {
  runs.keeping(() => {
    var hooks = Hooks()
    hooks.announce(:degraded, "#releases")
    hooks.report("api-2.4", "10%", :degraded)

    Channel.outage = "rate limited"
    hooks.run_due()
    expect Channel.posts.is_empty() and actions()[0].last_error == "rate limited"

    Channel.outage = none
    Clock.advance(1s)
    hooks.run_due()
  })

  expect actions()[0].state is :done
  expect Channel.posts == [
    Post {
      channel: "#releases",
      message: "Canary verdict for api-2.4 at 10%: degraded",
      key: "api-2.4/10%25/degraded/%23releases",
    },
  ]
}

test "an announcement waits as long as its channel says to" {
  runs.keeping(() => {
    var hooks = Hooks()
    hooks.announce(:failed, "#releases")
    hooks.report("api-2.4", "10%", :failed)

    Channel.outage = "rate limited"
    Channel.outage_wait = 60s
    hooks.run_due()
    expect actions()[0].next_attempt_in == 60s and actions()[0].last_error == "rate limited"

    Channel.outage = none
    Clock.advance(60s - 1us)
    hooks.run_due()
    expect Channel.posts.is_empty()

    Clock.advance(1us)
    hooks.run_due()
  })

  expect Channel.posts.size == 1 and actions()[0].state is :done and actions()[0].attempts == 2
}

// This only answers once it has been interrupted.
type LateChannel {}

LateChannel is Channel {
  fn post(self, _channel: Str, _message: Str, _key: Str) -> Channel.post {
    _ = tasks.sleep(forever)
    :retry_after("rate limited", 60s)
  }
}

test "a channel's wait counts even if the post has timed out or been canceled" {
  (limit, why) = each((1h, "the attempt timed out"), (1m, "the attempt was canceled"))
  with Channel = LateChannel {} {
    runs.keeping(() => {
      var hooks = Hooks()
      hooks.announce(:failed, "#releases")
      hooks.report("api-2.4", "10%", :failed)
      tasks.limit_waits(limit, () => hooks.run_due())
    })
  }

  expect actions()[0].next_attempt_in == 60s and actions()[0].last_error == "{why}: rate limited"
}

test "each verdict is posted in its own channels, with its release and stage" {
  runs.keeping(() => {
    var hooks = Hooks()
    hooks.announce(:pass, "#Releases")
    hooks.announce(:failed, "#Releases")
    hooks.announce(:failed, "#on-call")
    hooks.report("API-2.4", "EU", :pass)
    hooks.report("API-2.4", "50%", :degraded)
    hooks.report("web-7", "100%", :failed)
    hooks.run_due()
  })

  expect Channel.posts.map(post => (post.channel, post.message)) == [
    ("#Releases", "Canary verdict for API-2.4 at EU: pass"),
    ("#Releases", "Canary verdict for web-7 at 100%: failed"),
    ("#on-call", "Canary verdict for web-7 at 100%: failed"),
  ]
}

test "each analysis is announced in the same words, with its own key" {
  runs.keeping(() => {
    var hooks = Hooks()
    hooks.announce(:failed, "#releases")
    hooks.report("api-2.4", "10%", :failed, "run-1")
    hooks.report("api-2.4", "10%", :failed, "run/2")
    hooks.run_due()
  })

  message = "Canary verdict for api-2.4 at 10%: failed"
  expect Channel.posts == [
    Post { channel: "#releases", message, key: "api-2.4/10%25/failed/%23releases/run-1" },
    Post { channel: "#releases", message, key: "api-2.4/10%25/failed/%23releases/run%2F2" },
  ]
}

test "an announcement keeps to the retry that it was registered with" {
  runs.keeping(() => {
    var hooks = Hooks()
    hooks.announce(:failed, "#releases", Retry { max_attempts: 2, first_delay: 1m })
    hooks.report("api-2.4", "10%", :failed)
    Channel.outage = "rate limited"
    hooks.run_due()
    expect actions()[0].next_attempt_in == 1m

    for _ in 0..5 {
      Clock.advance(1h)
      hooks.run_due()
    }
  })

  expect Channel.post.calls.size == 2
  expect actions()[0].state is :abandoned and actions()[0].last_error == "rate limited"
  expect verdicthooks.check_promotion("api-2.4") succeeds
}

test "a post with no answer is tried again with the same key" {
  Channel.post.answer_next(each(:timed_out, :canceled, :malformed))
  runs.keeping(() => {
    var hooks = Hooks()
    hooks.announce(:pass, "#releases")
    hooks.report("api-2.4", "10%", :pass)
    hooks.run_due()
    expect actions()[0].state is :retrying

    Clock.advance(1s)
    hooks.run_due()
  })

  expect Channel.post.calls is [first, second] and first.args.key == second.args.key
}

test "a slash in a name can't give two actions the same key" {
  attempt = Attempt { release: "a/b", stage: "c", verdict: :pass, name: "n", number: 1 }
  expect attempt.key() != Attempt { ..attempt, release: "a", stage: "b/c" }.key()
}

test "two attempts have the same key exactly when they're at the same action" {
  first = Attempt { release: "api", stage: "eu", verdict: :pass, name: "undo", number: 1 }
  expect first.key() == Attempt { ..first, number: 2 }.key()

  names = ["a", "A", "", "/", "a/", "/a", "%2F", "pass/a", "a/pass"]
  var keys = Set<Text>()
  for release in names {
    for stage in names {
      for name in names {
        for verdict in Verdict.all {
          for id in names {
            analysis_id = AnalysisId.of(id)
            keys.add(Attempt { release, stage, verdict, name, number: 1, analysis_id }.key())
          }
        }
      }
    }
  }

  expect keys.size == names.size.pow(4) * Verdict.all.size
}

test "a verdict can't be announced twice in one channel, and the first registration stands" {
  runs.keeping(() => {
    var hooks = Hooks()
    hooks.announce(:pass, "#releases", Retry { max_attempts: 2 })
    hooks.announce(:failed, "#releases")

    expect hooks.announce(:pass, "#releases") fails taken
      and "{taken}" == `the verdict pass already has an action named "#releases"`
    _ = hooks.report("api", "10%", :pass)
  })

  expect actions().map(action => (action.kind, action.max_attempts)) == [(:announcement, 2)]
}
