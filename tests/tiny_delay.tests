// Changes the tiny delay of a detector that's in use.

import quietpeer { Detector, Settings, Suspicion }

// A detector that watches one peer, and the number that the peer now gives.
type Watch { detector: Detector, run: u64?, last_heard: Moment }

// The peer begins with 200 gaps of 1s.
fn Watch.new(settings: Settings = Settings {}, run: u64? = 1) -> Watch {
  var watch = Watch { detector: Detector.new(settings), run, last_heard: Moment.epoch() }
  watch.beat(0s)
  watch.beat(1s, 200)
  watch
}

fn Watch.beat(edit self, gap: Duration, times: Int = 1) {
  for _ in 0..times {
    @last_heard += gap
    @detector.heartbeat_with_run("peer", @last_heard, @run)
  }
}

fn Watch.after(self, silence: Duration) -> Suspicion {
  @detector.suspicion("peer", @last_heard + silence) else panic("the peer is known")
}

fn Watch.change(edit self, tiny_delay: Duration, silence: Duration = 0s) {
  @detector.set_tiny_delay(tiny_delay, @last_heard + silence)
}

test "a known peer keeps its rhythm, and gets the new slack" {
  var watch = Watch.new()
  watch.change(2s)
  watch.beat(1s)
  expect watch.after(3s) == Suspicion {
    score: 1000,
    silence: 3s,
    usual_spacing: 1s,
    longest_spacing: 1s,
    is_newcomer: false,
  }

  expect watch.after(11s).score == 5000
}

test "the last change is the one that counts" {
  var watch = Watch.new(Settings { tiny_delay: 2s })
  watch.change(3s)
  watch.change(100ms)
  watch.beat(1s)
  expect watch.after(3500ms).score == 5000
}

test "stalls and restarts outlast a change, and aren't judged again" {
  var watch = Watch.new()
  for _ in 0..2 {
    watch.beat(4s)
    watch.beat(1s, 200)
  }

  watch.run = 2
  watch.beat(1s)
  watch.change(2s)
  watch.beat(1s)
  expect watch.after(0s).stall_allowance == 4s and watch.after(0s).restarts == 1
  expect watch.after(4s).score == 0 and watch.after(14s).score == 5000
}

test "the new value decides what's a stall" {
  (gap, allowance) = each((4s, 0s), (5s, 5s))
  var watch = Watch.new()
  watch.change(2s)
  for _ in 0..2 {
    watch.beat(1s, 200)
    watch.beat(gap)
  }

  expect watch.after(0s).stall_allowance == allowance
}

test "the new value decides how far a long gap is cut down" {
  (is_changed, longest) = each((true, 5s), (false, 2s))
  var watch = Watch.new(run: none)
  if is_changed { watch.change(2s) }
  watch.beat(1s)
  watch.beat(20s, 2)
  expect watch.after(0s).longest_spacing == longest
}

test "a peer that joins later gets the new value" {
  var watch = Watch.new()
  watch.change(2s)
  watch.detector.heartbeat_with_run("second", watch.last_heard, 1)
  expect watch.detector.suspicion("second", watch.last_heard + 17s)?.score == 5000
}

test "a value under 1ms is refused, and changes nothing" {
  var watch = Watch.new()
  watch.change(2s)
  for bad in [999us, 0s, -1s] { expect watch.change(bad) fails :tiny_delay_under_1ms }
  watch.beat(1s)
  expect watch.after(11s).score == 5000

  watch.change(1ms)
  expect watch.after(3500ms).score == 5000
}

test "a raise helps at once a peer that isn't yet overdue" {
  var watch = Watch.new()
  watch.change(2s, silence: each(-1h, 0s, 1s))
  expect watch.after(3s).score == 1000
}

test "a raise holds a score where it is, until the new value gives more" {
  var watch = Watch.new()
  expect watch.after(2500ms).score == 3000

  watch.change(2s, silence: 2500ms)
  expect watch.after(each(2500ms, 3500ms, 7s)).score == 3000
  expect watch.after(9s).score == 4000 and watch.after(11s).score == 5000
}

test "a held score isn't given for a time before it was reached" {
  var watch = Watch.new()
  watch.change(2s, silence: 1h)
  expect watch.after(each(-1s, 0s, 1s)).score == 0
  expect watch.after(2s).score == 2000
}

test "a lower value counts at once, and taking it back doesn't lower the score" {
  var watch = Watch.new(Settings { tiny_delay: 2s })
  watch.change(100ms, silence: 3s)
  expect watch.after(3s).score == 4000

  watch.change(2s, silence: 3500ms)
  watch.change(1h, silence: each(0s, 2s, 4s))
  expect watch.after(3s).score == 4000 and watch.after(4s).score == 5000
}

test "any heartbeat ends a hold, unless it's ignored" {
  var watch = Watch.new()
  watch.change(2s, silence: 3s)
  watch.beat(0s)
  expect watch.after(3s).score == 4000

  (gap, run) = each((4s, 1), (4s, 2), (1h, 1))
  watch.run = u64(run)
  watch.beat(gap)
  expect watch.after(3s).score == 1000
}

test "the gap that ends a hold is judged by the new value" {
  var watch = Watch.new()
  watch.beat(4s)
  watch.change(2s, silence: 3s)
  watch.beat(4s)
  expect watch.after(0s).stall_allowance == 0s
}

test "a value that was replaced counts only until its change, even after a forecast" {
  var watch = Watch.new(Settings { tiny_delay: 2s })
  watch.change(100ms, silence: 60s)
  expect watch.after(1100ms).score == 200

  watch.change(2s, silence: 1100ms)
  expect watch.after(1100ms).score == 200 and watch.after(3500ms).score == 1250
  expect watch.after(6s).score == 2500 and watch.after(60s).score == 29_500
}
