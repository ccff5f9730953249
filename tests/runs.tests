// Plays made-up traces from a peer whose heartbeats have run numbers.

import quietpeer { Detector, Settings, Suspicion }

// A detector that watches one peer, and the number that the peer now gives.
type Watch { detector: Detector, run: u64?, last_heard: Moment, alarms: Int = 0 }

// The peer begins with 200 gaps of 1s.
fn Watch.new(settings: Settings = Settings {}, run: u64? = 1) -> Watch {
  var watch = Watch { detector: Detector.new(settings), run, last_heard: Moment.epoch() }
  watch.detector.heartbeat_with_run("peer", Moment.epoch(), run)
  watch.beat(1s, 200)
  watch
}

fn Watch.after(self, silence: Duration) -> Suspicion {
  @detector.suspicion("peer", @last_heard + silence) else panic("the peer is known")
}

// Counts an alarm for each gap in which the peer reaches 5.
fn Watch.beat(edit self, gap: Duration, times: Int = 1) {
  for _ in 0..times {
    if @after(gap).score >= 5000 { @alarms += 1 }
    @last_heard += gap
    @detector.heartbeat_with_run("peer", @last_heard, @run)
  }
}

fn Watch.restart(edit self, gap: Duration) {
  @run = @run.map(number => number + 1)
  @beat(gap)
}

test "ten crashes in a row are counted, and aren't learned" {
  var watch = Watch.new()
  for _ in 0..10 {
    watch.restart(300s)
    watch.beat(1s, 5)
  }

  expect watch.alarms == 10
  expect watch.after(0s).restarts == 10 and watch.after(0s).stall_allowance == 0s
  expect watch.after(3500ms).score == 5000
}

test "a restart takes two numbers in a row that differ, and neither may have been ignored" {
  var watch = Watch.new()
  watch.detector.heartbeat_with_run("peer", watch.last_heard, 2)
  runs: List<u64?> = [1, none, 2]
  for run in runs {
    watch.run = run
    watch.beat(1s)
  }

  expect watch.after(0s).restarts == 0

  watch.run = 0
  watch.beat(1s)
  expect watch.after(0s).restarts == 1
}

test "ten outages in a row aren't learned" {
  var watch = Watch.new()
  watch.beat(360s, 10)
  watch.beat(1s, 10)
  expect watch.after(0s).restarts == 0 and watch.after(0s).stall_allowance == 0s
  expect watch.after(3500ms).score == 5000
}

test "an outage is longer than both the longest stall and four expected spacings" {
  (longest_stall, limit) = each((0s, 4s), (3s, 4s), (7s, 7s))
  var at_limit = Watch.new(Settings { longest_stall }), over = Watch.new(Settings { longest_stall })
  at_limit.beat(limit, 2)
  over.beat(limit + 1us, 2)
  expect at_limit.after(0s).longest_spacing == 2s
  expect over.after(0s).longest_spacing == 1s
}

test "a restart or an outage may be followed by a backlog" {
  var watch = Watch.new()
  if each(true, false) { watch.restart(10m) } else { watch.beat(10m) }
  watch.beat(each(1us, 300ms), 600)
  expect watch.after(0s).longest_spacing == 1s

  watch.beat(1s, 200)
  expect watch.alarms == 1
}

// Each stall is followed by 200 gaps of 1s, so no two are ever in the window.
fn Watch.stall(edit self, lengths: [Duration]) {
  for length in lengths {
    @beat(length)
    @beat(1s, 200)
  }
}

fn Watch.stall_every_five_minutes(edit self, times: Int) {
  for _ in 0..times {
    @beat(6s)
    @beat(1s, 294)
  }
}

test "a stall of 6s every five minutes reaches 5 only the first two times" {
  var watch = Watch.new()
  watch.stall_every_five_minutes(2)
  expect watch.alarms == 2

  watch.stall_every_five_minutes(286)
  expect watch.alarms == 2
  expect watch.after(0s).longest_spacing == 1s and watch.after(0s).stall_allowance == 6s
  expect watch.after(6s).score == 0
  expect watch.after(8500ms).score == 5000
}

test "with no numbers, it reaches 5 every time" {
  var watch = Watch.new(run: none)
  watch.stall_every_five_minutes(288)
  expect watch.alarms == 288
}

test "the allowance is the second longest stall, and outlasts a restart" {
  var watch = Watch.new()
  watch.stall([30s, 20s])
  expect watch.after(0s).stall_allowance == 20s and watch.after(22500ms).score == 5000

  watch.restart(1s)
  expect watch.after(0s).stall_allowance == 20s and watch.after(22500ms).score == 5000
}

test "an outage and a stall give no allowance" {
  var watch = Watch.new()
  watch.stall([30001ms, 20s])
  expect watch.after(0s).stall_allowance == 0s and watch.after(3500ms).score == 5000
}

test "a stall is dropped only at a heartbeat, which needn't have a number" {
  var watch = Watch.new()
  watch.stall([6s])
  watch.beat(6s)
  watch.beat(1s, 3394)
  expect watch.after(each(0s, 24h)).stall_allowance == 6s

  if each(false, true) { watch.run = none }
  watch.beat(1s)
  expect watch.after(0s).stall_allowance == 0s
}

test "only the latest 16 stalls count" {
  var watch = Watch.new()
  watch.stall([9s, 8s] + List.filled(14, 5s))
  expect watch.after(0s).stall_allowance == 8s

  watch.stall([5s])
  expect watch.after(0s).stall_allowance == 5s
}

test "a stall scores at least 2, so a lost heartbeat is one" {
  (gap, allowance) = each((2s, 2s), (2s - 1us, 0s))
  var watch = Watch.new()
  watch.stall([gap, gap])
  expect watch.after(0s).stall_allowance == allowance
}

test "a stall that comes less than twice in the memory is never learned" {
  (between, alarms) = each((1797, 2), (1798, 6))
  var watch = Watch.new()
  for _ in 0..6 {
    watch.beat(6s)
    watch.beat(1s, between)
  }

  expect watch.alarms == alarms
}

test "a partition's shorter gaps are taken for stalls" {
  var watch = Watch.new()
  watch.stall([5m, 25s, 2m, 28s])
  expect watch.after(27500ms).score == 5000
}

test "a peer whose every gap is an outage stays a newcomer" {
  var detector = Detector.new(Settings {})
  for minute in 0..=100 {
    detector.heartbeat_with_run("peer", Moment.epoch() + minute * 1m, 1)
  }

  found = detector.suspicion("peer", Moment.epoch() + 100m + 9500ms)
  expect found?.is_newcomer == true and found?.score == 5000
}

test "forgetting a peer drops its stalls, its restarts and its number" {
  var watch = Watch.new()
  watch.restart(1s)
  watch.stall([6s, 6s])
  expect watch.detector.forget("peer")

  watch.detector.heartbeat_with_run("peer", watch.last_heard, 7)
  expect watch.after(0s).stall_allowance == 0s and watch.after(0s).restarts == 0
}
