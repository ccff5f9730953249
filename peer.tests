const tuning = Tuning {
  expected_spacing: 1s,
  tiny_delay: 100ms,
  window: 20,
  longest_stall: 30s,
  stall_memory: 1h,
}

fn Peer.beat(edit self, gap: Duration, times: Int = 1) {
  for _ in 0..times { @hear(@last_heard + gap, tuning) }
}

fn peer_beating(gap: Duration, times: Int) -> Peer {
  var peer = Peer.new(Moment.epoch(), tuning)
  peer.beat(gap, times)
  peer
}

test "a newcomer with fewer than two gaps is taken to have the expected spacing" {
  expect peer_beating(700ms, each(0, 1)).rhythm == Rhythm { usual: 1s, longest: 2s }
}

test "a newcomer is allowed a lost heartbeat, at its own pace or the expected one" {
  expect peer_beating(700ms, 9).rhythm == Rhythm { usual: 700ms, longest: 2s }
  expect peer_beating(3s, 9).rhythm == Rhythm { usual: 3s, longest: 6s }
}

test "a peer is judged by its own history from its tenth gap" {
  var peer = peer_beating(700ms, 9)
  expect peer.is_newcomer()

  peer.beat(700ms)
  expect not peer.is_newcomer()
  expect peer.rhythm == Rhythm { usual: 700ms, longest: 700ms }
}

test "old gaps slide out of the window" {
  var peer = peer_beating(1500ms, 20)
  peer.beat(1s, 18)
  expect peer.rhythm.longest == 1500ms

  peer.beat(1s)
  expect peer.rhythm == Rhythm { usual: 1s, longest: 1s }
  expect peer.gaps.size == 20
}

test "a duplicate or overtaken heartbeat changes nothing" {
  before = peer_beating(1s, 12)
  var peer = copy before
  peer.beat(each(0s, -1us, -1h))
  expect peer.last_heard == before.last_heard and peer.backlog_ends == before.backlog_ends
  expect peer.gaps == before.gaps and peer.rhythm == before.rhythm
}

test "there's no silence before the last heartbeat" {
  peer = peer_beating(1s, 12)
  expect peer.silence(Moment.epoch()) == 0s
  expect peer.score(Moment.epoch(), tuning) == 0
}

test "one outage leaves a punctual peer's rhythm as it was" {
  var peer = peer_beating(1s, 20)
  peer.beat(each(3s, 1h, 24h * 365))
  for _ in 0..25 {
    expect peer.rhythm == Rhythm { usual: 1s, longest: 1s }
    peer.beat(1s)
  }
}

test "a newcomer's outage isn't learned, even if it's the first gap" {
  var peer = peer_beating(1s, each(0..10))
  peer.beat(1h)
  for _ in 0..25 {
    expect peer.rhythm.usual == 1s and peer.rhythm.longest <= 2s
    peer.beat(1s)
  }
}

test "a newcomer's outages are cut down too" {
  var peer = peer_beating(1s, 3)
  peer.beat(each(5s, 1h), 2)
  expect peer.gaps == [1s, 1s, 1s, 5s, 5s]
  expect peer.rhythm == Rhythm { usual: 2s, longest: 5s }
}

test "a newcomer is allowed the longest spacing that it has shown" {
  var peer = peer_beating(1s, 7)
  peer.beat(4s, 2)
  expect peer.is_newcomer()
  expect peer.rhythm == Rhythm { usual: 1375ms, longest: 4s }
}

test "a fast peer's outage is cut down by the tiny delay" {
  var peer = peer_beating(20ms, 100)
  peer.beat(1h)
  expect peer.gaps.last() == 220ms
}

test "two outages teach no more than two lost heartbeats would" {
  var peer = peer_beating(1s, 20)
  for _ in 0..2 {
    peer.beat(each(2s, 1h))
    peer.beat(1s, 5)
  }

  expect peer.rhythm.longest == 2s
}

test "a peer that slows down from a second to a minute is learned within ten heartbeats" {
  var peer = peer_beating(1s, 20)
  peer.beat(1m, 10)
  expect peer.rhythm.longest == 1m

  peer.beat(1m, 20)
  expect peer.rhythm == Rhythm { usual: 1m, longest: 1m }
}

test "the backlog after an outage ends the silence, but doesn't become the rhythm" {
  var peer = peer_beating(1s, 20)
  peer.beat(10m)
  peer.beat(each(1us, 20ms, 400ms), 600)
  expect peer.silence(peer.last_heard) == 0s
  expect peer.rhythm.longest == 1s and 940ms < peer.rhythm.usual < 1s
}

test "a newcomer that begins with a burst is still a newcomer" {
  peer = peer_beating(1ms, 500)
  expect peer.is_newcomer()
  expect peer.rhythm.longest == 2s
}

test "heartbeats that always come in batches are judged by the gap between batches" {
  var peer = Peer.new(Moment.epoch(), tuning)
  for _ in 0..30 {
    peer.beat(3s)
    peer.beat(1ms, 50)
  }

  expect peer.rhythm.longest == 3s
}

test "a lone short gap counts toward the usual spacing" {
  var peer = Peer.new(Moment.epoch(), tuning)
  for _ in 0..20 {
    peer.beat(1900ms)
    peer.beat(100ms)
  }

  expect peer.rhythm.usual == (100ms * 10 + 1900ms * 9) / 19
}

test "a peer that really speeds up is learned" {
  var peer = peer_beating(1s, 20)
  peer.beat(20ms, 100)
  expect peer.rhythm == Rhythm { usual: 20ms, longest: 20ms }
}

test "a newcomer that's much faster than expected is learned" {
  peer = peer_beating(20ms, 100)
  expect peer.rhythm == Rhythm { usual: 20ms, longest: 20ms }
}

test "however many changes come in one silence, each tiny delay leaves one hold at most" {
  var peer = peer_beating(1s, 20)
  for minutes in 1..100 {
    peer.hold_score(100ms, peer.last_heard + 2s)
    peer.hold_score(2s, peer.last_heard + minutes * 1m)
  }

  expect peer.holds.size == 2
}
