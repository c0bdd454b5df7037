// Fakes for your tests. A test that says `with verdicthooks` gets new ones, and an empty queue.

// A clock that stands still until the test calls `Clock.advance`. Call `run_due` after each step.
pub shared type ManualClock { pub readonly elapsed: Duration = 0s, start: Moment = Moment.epoch() }

pub fn ManualClock.advance(edit self, time: Duration) {
  require time >= 0s

  @elapsed += time
}

// Sets the time of day, forward or back, without any time passing.
pub fn ManualClock.set(edit self, time: Moment) { @start = time - @elapsed }

pub ManualClock is Clock {
  fn now(self) -> Moment { @start + @elapsed }
  fn monotonic(self) -> MonotonicTime { MonotonicTime.distant_past() + @elapsed }
  fn monotonic_micros(self) -> Int { @elapsed.micros() }
}

pub data Post { channel: Text, message: Text, key: Text }

// A channel that lists what's posted in `Channel.posts`. It refuses every post for as long as
// `Channel.outage` holds a reason. Those refusals ask for `Channel.outage_wait`, if that's set.
pub shared type FakeChannel {
  pub readonly posts: List<Post> = [],
  pub outage: Text? = none,
  pub outage_wait: Duration? = none,
}

pub FakeChannel is Channel {
  fn post(edit self, channel: Str, message: Str, key: Str) -> Channel.post {
    if @outage is some(reason) {
      return if @outage_wait is some(wait) { :retry_after(reason, wait) } else { :refused(reason) }
    }

    @posts.push(Post { channel, message, key })
    :posted
  }
}

with Clock = replaceable(ManualClock {}), Channel = replaceable(FakeChannel {}), Queue = new_queue()
