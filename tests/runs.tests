// Plays made-up traces from a peer whose heartbeats have run numbers.

import quietpeer { Detector, Settings }
import ./helpers { TracedPeer }

test "ten crashes in a row are counted, and aren't learned" {
  var peer = TracedPeer.steady()
  for _ in 0..10 {
    peer.restart(300s)
    peer.beat(1s, 5)
  }

  expect peer.alarms == 10
  expect peer.after(0s).restarts == 10 and peer.after(0s).stall_allowance == 0s
  expect peer.after(3500ms).score == 5000
}

test "a restart takes two numbers in a row that differ, and neither may have been ignored" {
  var peer = TracedPeer.steady()
  peer.detector.heartbeat_with_run("peer", peer.last_heard, 2)
  runs: List<u64?> = [1, none, 2]
  for run in runs {
    peer.run = run
    peer.beat(1s)
  }

  expect peer.after(0s).restarts == 0

  peer.run = 0
  peer.beat(1s)
  expect peer.after(0s).restarts == 1
}

test "one late heartbeat from an old run counts as two more restarts" {
  var peer = TracedPeer.steady()
  runs: List<u64> = [2, 1, 2]
  for run in runs {
    peer.run = run
    peer.beat(1s)
  }

  expect peer.after(0s).restarts == 3
}

test "ten outages in a row aren't learned" {
  var peer = TracedPeer.steady()
  peer.beat(360s, 10)
  peer.beat(1s, 10)
  expect peer.after(0s).restarts == 0 and peer.after(0s).stall_allowance == 0s
  expect peer.after(3500ms).score == 5000
}

test "an outage is longer than both the longest stall and four expected spacings" {
  (longest_stall, limit) = each((0s, 4s), (3s, 4s), (7s, 7s))
  var at_limit = TracedPeer.steady(Settings { longest_stall })
  var over = TracedPeer.steady(Settings { longest_stall })
  at_limit.beat(limit, 2)
  over.beat(limit + 1us, 2)
  expect at_limit.after(0s).longest_spacing == 2s
  expect over.after(0s).longest_spacing == 1s
}

test "a restart or an outage may be followed by a backlog" {
  var peer = TracedPeer.steady()
  if each(true, false) { peer.restart(10m) } else { peer.beat(10m) }
  peer.beat(each(1us, 300ms), 600)
  expect peer.after(0s).longest_spacing == 1s

  peer.beat(1s, 200)
  expect peer.alarms == 1
}

// Each stall is followed by 200 gaps of 1s, so no two are ever in the window.
fn TracedPeer.stall(edit self, lengths: [Duration]) {
  for length in lengths {
    @beat(length)
    @beat(1s, 200)
  }
}

fn TracedPeer.stall_every_five_minutes(edit self, times: Int) {
  for _ in 0..times {
    @beat(6s)
    @beat(1s, 294)
  }
}

test "a stall of 6s every five minutes reaches 5 only the first two times" {
  var peer = TracedPeer.steady()
  peer.stall_every_five_minutes(2)
  expect peer.alarms == 2

  peer.stall_every_five_minutes(286)
  expect peer.alarms == 2
  expect peer.after(0s).longest_spacing == 1s and peer.after(0s).stall_allowance == 6s
  expect peer.after(6s).score == 0
  expect peer.after(8500ms).score == 5000
}

test "with no numbers, it reaches 5 every time" {
  var peer = TracedPeer.steady(run: none)
  peer.stall_every_five_minutes(288)
  expect peer.alarms == 288
}

test "the allowance is the second longest stall, and outlasts a restart" {
  var peer = TracedPeer.steady()
  peer.stall([30s, 20s])
  expect peer.after(0s).stall_allowance == 20s and peer.after(22500ms).score == 5000

  peer.restart(1s)
  expect peer.after(0s).stall_allowance == 20s and peer.after(22500ms).score == 5000
}

test "an outage and a stall give no allowance" {
  var peer = TracedPeer.steady()
  peer.stall([30001ms, 20s])
  expect peer.after(0s).stall_allowance == 0s and peer.after(3500ms).score == 5000
}

test "a stall is dropped only at a heartbeat, which needn't have a number" {
  var peer = TracedPeer.steady()
  peer.stall([6s])
  peer.beat(6s)
  peer.beat(1s, 3394)
  expect peer.after(each(0s, 24h)).stall_allowance == 6s

  if each(false, true) { peer.run = none }
  peer.beat(1s)
  expect peer.after(0s).stall_allowance == 0s
}

test "only the latest 16 stalls count" {
  var peer = TracedPeer.steady()
  peer.stall([9s, 8s] + List.filled(14, 5s))
  expect peer.after(0s).stall_allowance == 8s

  peer.stall([5s])
  expect peer.after(0s).stall_allowance == 5s
}

test "a stall scores at least 2, so a lost heartbeat is one" {
  (gap, allowance) = each((2s, 2s), (2s - 1us, 0s))
  var peer = TracedPeer.steady()
  peer.stall([gap, gap])
  expect peer.after(0s).stall_allowance == allowance
}

test "a stall that comes less than twice in the memory is never learned" {
  (between, alarms) = each((1797, 2), (1798, 6))
  var peer = TracedPeer.steady()
  for _ in 0..6 {
    peer.beat(6s)
    peer.beat(1s, between)
  }

  expect peer.alarms == alarms
}

test "stalls that the window learns too make a death far slower to notice" {
  var peer = TracedPeer.steady()
  for _ in 0..20 {
    peer.beat(30s)
    peer.beat(1s, 30)
  }

  expect peer.after(0s).longest_spacing == 30s and peer.after(0s).stall_allowance == 30s
  expect peer.after(176s).score < 5000 <= peer.after(176_100ms).score
}

test "a link that stalls often loses its allowance, and a stall that comes late then scores 10" {
  var peer = TracedPeer.steady()
  expect peer.cycles_with_an_alarm([6s] + List.filled(54, 1s), 120) == [1, 2]
  expect peer.after(0s).stall_allowance == 0s

  peer.beat(1s, 45)
  expect peer.after(6s).score == 10_000
}

test "eight lost heartbeats between stalls keep those from being learned, and seven don't" {
  (losses, last_alarm) = each((8, 10), (7, 2))
  calm = List.filled(151, 1s)
  cycle = [6s] + calm + List.filled(losses, 2s).flat_map(loss => [loss] + calm)

  var peer = TracedPeer.steady()
  expect peer.cycles_with_an_alarm(cycle, 10) == List.filled_by(last_alarm, at => at + 1)
  expect peer.alarms == last_alarm
}

test "a partition's shorter gaps are taken for stalls" {
  var peer = TracedPeer.steady()
  peer.stall([5m, 25s, 2m, 28s])
  expect peer.after(27500ms).score == 5000
}

test "a peer whose every gap is an outage stays a newcomer" {
  var detector = Detector.new(Settings {})
  for minute in 0..=100 {
    detector.heartbeat_with_run("peer", Moment.epoch() + minute * 1m, 1)
  }

  found = detector.suspicion("peer", Moment.epoch() + 100m + 9500ms)
  expect found?.is_newcomer == true and found?.score == 5000
}

test "forgetting a peer drops its stalls, its restarts and its number" {
  var peer = TracedPeer.steady()
  peer.restart(1s)
  peer.stall([6s, 6s])
  expect peer.detector.forget("peer")

  peer.detector.heartbeat_with_run("peer", peer.last_heard, 7)
  expect peer.after(0s).stall_allowance == 0s and peer.after(0s).restarts == 0
}
