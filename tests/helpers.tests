// What the tests of made-up traces share.

import quietpeer { Detector, Settings, Suspicion }

pub const eviction_score = 5000

// A peer whose heartbeats the test makes up, and a detector that knows it as "peer".
pub data TracedPeer {
  detector: Detector,
  // The number that its heartbeats now have.
  run: u64?,
  last_heard: Moment,
  // In how many of its gaps it has reached the eviction score.
  alarms: Int = 0,
}

// Returns a peer that has sent just one heartbeat.
pub fn TracedPeer.new(settings: Settings = Settings {}, run: u64? = none) -> TracedPeer {
  var peer = TracedPeer { detector: Detector.new(settings), run, last_heard: Moment.epoch() }
  peer.send()
  peer
}

// Returns a peer that has had 200 gaps of 1s.
pub fn TracedPeer.steady(settings: Settings = Settings {}, run: u64? = 1) -> TracedPeer {
  var peer = TracedPeer.new(settings, run)
  peer.beat(1s, 200)
  peer
}

pub fn TracedPeer.after(self, silence: Duration) -> Suspicion {
  @detector.suspicion("peer", @last_heard + silence) else panic("the peer is known")
}

// Looks at the score just as each heartbeat arrives, when it's at its highest.
pub fn TracedPeer.beat(edit self, gap: Duration, times: Int = 1) {
  for _ in 0..times {
    if @after(gap).score >= eviction_score { @alarms += 1 }
    @last_heard += gap
    @send()
  }
}

pub fn TracedPeer.play(edit self, gaps: [Duration]) {
  for gap in gaps { @beat(gap) }
}

// Plays a cycle again and again, and returns those in which the peer had an alarm. The first is 1.
pub fn TracedPeer.cycles_with_an_alarm(edit self, cycle: [Duration], times: Int) -> List<Int> {
  var alarmed = List<Int>()
  for number in 1..=times {
    before = @alarms
    @play(cycle)
    if @alarms > before { alarmed.push(number) }
  }

  alarmed
}

pub fn TracedPeer.restart(edit self, gap: Duration) {
  @run = @run.map(number => number + 1)
  @beat(gap)
}

// Changes the tiny delay, this far into the peer's silence.
pub fn TracedPeer.set_tiny_delay(edit self, tiny_delay: Duration, silence: Duration = 0s) {
  @detector.set_tiny_delay(tiny_delay, @last_heard + silence)
}

// Returns how long the peer's death would now take to notice, to a tenth of a second.
pub fn TracedPeer.time_to_notice(self) -> Duration {
  var silence = 0s
  while @after(silence).score < eviction_score { silence += 100ms }
  silence
}

fn TracedPeer.send(edit self) {
  if @run is none {
    @detector.heartbeat("peer", @last_heard)
  } else {
    @detector.heartbeat_with_run("peer", @last_heard, @run)
  }
}
