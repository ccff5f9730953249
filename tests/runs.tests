// Plays made-up traces from a peer whose heartbeats have run numbers.

import quietpeer { Detector, Settings, Suspicion }

// A detector that watches one peer, and the number that the peer now gives.
type Watch { detector: Detector, run: u64?, last_heard: Moment, alarms: Int = 0 }

// The peer begins with 200 gaps of 1s.
fn Watch.new(settings: Settings = Settings {}, run: u64? = 1) -> Watch {
  var watch = Watch { detector: Detector.new(settings), run, last_heard: Moment.epoch() }
  watch.detector.heartbeat_with_run("peer", Moment.epoch(), run)
  watch.beat(1s, 200)
  watch
}

fn Watch.after(self, silence: Duration) -> Suspicion {
  @detector.suspicion("peer", @last_heard + silence) else panic("the peer is known")
}

// Counts an alarm for each gap in which the peer reaches 5.
fn Watch.beat(edit self, gap: Duration, times: Int = 1) {
  for _ in 0..times {
    if @after(gap).score >= 5000 { @alarms += 1 }
    @last_heard += gap
    @detector.heartbeat_with_run("peer", @last_heard, @run)
  }
}

fn Watch.restart(edit self, gap: Duration) {
  @run = @run.map(number => number + 1)
  @beat(gap)
}

test "ten crashes in a row are counted, and aren't learned" {
  var watch = Watch.new()
  for _ in 0..10 {
    watch.restart(300s)
    watch.beat(1s, 5)
  }

  expect watch.alarms == 10
  expect watch.after(0s).restarts == 10
  expect watch.after(3500ms).score == 5000
}

test "a restart takes two numbers in a row that differ, and neither may have been ignored" {
  var watch = Watch.new()
  watch.detector.heartbeat_with_run("peer", watch.last_heard, 2)
  runs: List<u64?> = [1, none, 2]
  for run in runs {
    watch.run = run
    watch.beat(1s)
  }

  expect watch.after(0s).restarts == 0

  watch.run = 0
  watch.beat(1s)
  expect watch.after(0s).restarts == 1
}

test "ten outages in a row aren't learned" {
  var watch = Watch.new()
  watch.beat(360s, 10)
  watch.beat(1s, 10)
  expect watch.after(0s).restarts == 0
  expect watch.after(3500ms).score == 5000
}

test "an outage is longer than both the longest stall and four expected spacings" {
  (longest_stall, limit) = each((0s, 4s), (3s, 4s), (7s, 7s))
  var at_limit = Watch.new(Settings { longest_stall }), over = Watch.new(Settings { longest_stall })
  at_limit.beat(limit, 2)
  over.beat(limit + 1us, 2)
  expect at_limit.after(0s).longest_spacing == 2s
  expect over.after(0s).longest_spacing == 1s
}

test "a restart or an outage may be followed by a backlog" {
  var watch = Watch.new()
  if each(true, false) { watch.restart(10m) } else { watch.beat(10m) }
  watch.beat(each(1us, 300ms), 600)
  expect watch.after(0s).longest_spacing == 1s

  watch.beat(1s, 200)
  expect watch.alarms == 1
}
