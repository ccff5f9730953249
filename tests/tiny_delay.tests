// Changes the tiny delay of a detector that's in use.

import quietpeer { Settings, Suspicion }
import ./helpers { TracedPeer }

test "a known peer keeps its rhythm, and gets the new slack" {
  var peer = TracedPeer.steady()
  peer.set_tiny_delay(2s)
  peer.beat(1s)
  expect peer.after(3s) == Suspicion {
    score: 1000,
    silence: 3s,
    usual_spacing: 1s,
    longest_spacing: 1s,
    is_newcomer: false,
  }

  expect peer.after(11s).score == 5000
}

test "the last change is the one that counts" {
  var peer = TracedPeer.steady(Settings { tiny_delay: 2s })
  peer.set_tiny_delay(3s)
  peer.set_tiny_delay(100ms)
  peer.beat(1s)
  expect peer.after(3500ms).score == 5000
}

test "stalls and restarts outlast a change, and aren't judged again" {
  var peer = TracedPeer.steady()
  for _ in 0..2 {
    peer.beat(4s)
    peer.beat(1s, 200)
  }

  peer.run = 2
  peer.beat(1s)
  peer.set_tiny_delay(2s)
  peer.beat(1s)
  expect peer.after(0s).stall_allowance == 4s and peer.after(0s).restarts == 1
  expect peer.after(4s).score == 0 and peer.after(14s).score == 5000
}

test "the new value decides what's a stall" {
  (gap, allowance) = each((4s, 0s), (5s, 5s))
  var peer = TracedPeer.steady()
  peer.set_tiny_delay(2s)
  for _ in 0..2 {
    peer.beat(1s, 200)
    peer.beat(gap)
  }

  expect peer.after(0s).stall_allowance == allowance
}

test "the new value decides how far a long gap is cut down" {
  (is_changed, longest) = each((true, 5s), (false, 2s))
  var peer = TracedPeer.steady(run: none)
  if is_changed { peer.set_tiny_delay(2s) }
  peer.beat(1s)
  peer.beat(20s, 2)
  expect peer.after(0s).longest_spacing == longest
}

test "long gaps that came under a raised value leave a death slow to notice afterwards" {
  var peer = TracedPeer.steady(Settings { tiny_delay: 10s })
  peer.beat(20s, 2)
  peer.set_tiny_delay(100ms)
  expect peer.after(117_100ms).score < 5000 <= peer.after(117_200ms).score
}

test "a peer that joins later gets the new value" {
  var peer = TracedPeer.steady()
  peer.set_tiny_delay(2s)
  peer.detector.heartbeat_with_run("second", peer.last_heard, 1)
  expect peer.detector.suspicion("second", peer.last_heard + 17s)?.score == 5000
}

test "a value under 1ms is refused, and changes nothing" {
  var peer = TracedPeer.steady()
  peer.set_tiny_delay(2s)
  for bad in [999us, 0s, -1s] { expect peer.set_tiny_delay(bad) fails :tiny_delay_under_1ms }
  peer.beat(1s)
  expect peer.after(11s).score == 5000

  peer.set_tiny_delay(1ms)
  expect peer.after(3500ms).score == 5000
}

test "a raise helps at once a peer that isn't yet overdue" {
  var peer = TracedPeer.steady()
  peer.set_tiny_delay(2s, silence: each(-1h, 0s, 1s))
  expect peer.after(3s).score == 1000
}

test "a raise holds a score where it is, until the new value gives more" {
  var peer = TracedPeer.steady()
  expect peer.after(2500ms).score == 3000

  peer.set_tiny_delay(2s, silence: 2500ms)
  expect peer.after(each(2500ms, 3500ms, 7s)).score == 3000
  expect peer.after(9s).score == 4000 and peer.after(11s).score == 5000
}

test "a held score isn't given for a time before it was reached" {
  var peer = TracedPeer.steady()
  peer.set_tiny_delay(2s, silence: 1h)
  expect peer.after(each(-1s, 0s, 1s)).score == 0
  expect peer.after(2s).score == 2000
}

test "a lower value counts at once, and taking it back doesn't lower the score" {
  var peer = TracedPeer.steady(Settings { tiny_delay: 2s })
  peer.set_tiny_delay(100ms, silence: 3s)
  expect peer.after(3s).score == 4000

  peer.set_tiny_delay(2s, silence: 3500ms)
  peer.set_tiny_delay(1h, silence: each(0s, 2s, 4s))
  expect peer.after(3s).score == 4000 and peer.after(4s).score == 5000
}

test "any heartbeat ends a hold, unless it's ignored" {
  var peer = TracedPeer.steady()
  peer.set_tiny_delay(2s, silence: 3s)
  peer.beat(0s)
  expect peer.after(3s).score == 4000

  (gap, run) = each((4s, 1), (4s, 2), (1h, 1))
  peer.run = u64(run)
  peer.beat(gap)
  expect peer.after(3s).score == 1000
}

test "the gap that ends a hold is judged by the new value" {
  var peer = TracedPeer.steady()
  peer.beat(4s)
  peer.set_tiny_delay(2s, silence: 3s)
  peer.beat(4s)
  expect peer.after(0s).stall_allowance == 0s
}

test "a value that was replaced counts only until its change, even after a forecast" {
  var peer = TracedPeer.steady(Settings { tiny_delay: 2s })
  peer.set_tiny_delay(100ms, silence: 60s)
  expect peer.after(1100ms).score == 200

  peer.set_tiny_delay(2s, silence: 1100ms)
  expect peer.after(1100ms).score == 200 and peer.after(3500ms).score == 1250
  expect peer.after(6s).score == 2500 and peer.after(60s).score == 29_500
}
