// Plays made-up traces from a peer whose heartbeats have no run numbers.

import quietpeer { Settings }
import random
import ./helpers { TracedPeer, eviction_score }

fn peer_with(gaps: [Duration], settings: Settings = Settings {}) -> TracedPeer {
  var peer = TracedPeer.new(settings)
  peer.play(gaps)
  peer
}

type Link = lan | jittery | lossy | stalling

// Returns the gaps that are seen when a heartbeat is sent each second over a link. They arrive in
// order, so one that's held up holds up those behind it.
fn trace_over(link: Link, seconds: Int, seed: Int) -> List<Duration> {
  var rng = random.new(seed), gaps = List<Duration>(), last = 0s
  for second in 1..=seconds {
    if link is :lossy and rng.chance(0.2) { continue }

    delay = match link {
      :lan | :lossy => rng.below(5) * 1ms
      :jittery => rng.below(1500) * 1ms
      :stalling => if second % 30 == 0 { 5s + rng.below(2000) * 1ms } else { rng.below(50) * 1ms }
    }

    arrival = max(second * 1s + delay, last + 1ms)
    gaps.push(arrival - last)
    last = arrival
  }

  gaps
}

test "an hour on any link brings no false alarm, once its habits have been seen" {
  gaps = trace_over(each(Link.all), 3600, each(0..5))
  var peer = peer_with(gaps[..100])
  peer.alarms = 0
  peer.play(gaps[100..])
  expect peer.alarms == 0
}

// Returns how many of a 1s peer's stalls score 5, if one gap in each `period` is a stall.
fn alarms_at_stalls(stall: Duration, period: Int, stalls: Int, window: Int) -> Int {
  var peer = TracedPeer.new(Settings { window })
  for _ in 0..stalls { peer.play(List.filled(period - 1, 1s) + [stall]) }
  peer.alarms
}

test "a stall is learned only if it comes at least once in each half of the window" {
  window = each(30, 100, 101, 150, 300)
  expect alarms_at_stalls(6s, window / 2, 20, window) == 2
  expect alarms_at_stalls(6s, window / 2 + 1, 20, window) == 20
}

test "a stall of 6s each minute that loses its heartbeats needs a window of 110 gaps" {
  expect alarms_at_stalls(6s, 55, 1440, window: 100) == 1440
  expect alarms_at_stalls(6s, 55, 1440, window: 110) == 2
}

// A minute of a 1s peer that stalls for 6s. The five heartbeats that it held up are lost, or
// rushed.
const lost = [6s] + List.filled(54, 1s)
const rushed = [6s] + List.filled(5, 1ms) + [995ms] + List.filled(53, 1s)

// Returns the cycles in which a peer that began as a steady one scored 5.
fn cycles_with_an_alarm(
  cycle: [Duration],
  times: Int,
  settings: Settings = Settings {},
) -> List<Int> {
  var peer = TracedPeer.steady(settings, run: none)
  peer.cycles_with_an_alarm(cycle, times)
}

test "by default, a stall of 6s each minute scores 5 only the first two times" {
  expect cycles_with_an_alarm(each(lost, rushed), 1440) == [1, 2]
}

test "a window of 110 is too short for that stall if the held-up heartbeats come in a rush" {
  expect cycles_with_an_alarm(rushed, 1440, Settings { window: 110 }).size == 1440
}

// Returns the gaps from one stall to the next, in which a 1s peer sends `period` heartbeats. Any
// number of those that were held up arrive in a rush, and the rest are lost.
fn draw_cycle(period: Int, edit rng: random.Rng) -> List<Duration> {
  stall = 4 + rng.below(min(period - 4, 57))
  held = [0, rng.below(stall), stall - 1][rng.below(3)]
  lag = 1us + rng.below(10_000) * 1us
  [stall * 1s] + List.filled(held, lag) + [1s - held * lag] + List.filled(period - stall - 1, 1s)
}

test "by default, any stall that comes at least every 75s is learned within six" (seed: Int) {
  var rng = random.new(seed)
  cycle = draw_cycle(5 + rng.below(71), edit rng)
  expect cycles_with_an_alarm(cycle, 12).all(number => number <= 6)
}

// This is the advice in docs/scores.md.
test "a window of twice the heartbeats from stall to stall learns either kind" (seed: Int) {
  var rng = random.new(seed)
  period = 5 + rng.below(150)
  alarmed = cycles_with_an_alarm(draw_cycle(period, edit rng), 12, Settings { window: 2 * period })
  expect alarmed.all(number => number <= 6)
}

test "a longer stall takes more steps to learn" {
  window = each(100, 150)
  expect alarms_at_stalls(20s, window / 2, 20, window) == 4
  expect alarms_at_stalls(1m, window / 2, 20, window) == 6
}

test "a fixed timeout as quick as the detector is on a good link would evict the slow ones" {
  timeout = peer_with(trace_over(:lan, 3600, 0)).time_to_notice()
  expect timeout <= 3600ms
  expect trace_over(each(Link.lossy, Link.stalling), 3600, 0).count(gap => gap > timeout) > 10
}

test "a death on a bad link is still noticed within a minute" {
  expect peer_with(trace_over(each(Link.all), 3600, each(0..5))).time_to_notice() <= 1m
}

test "the usual spacing shows through jitter" {
  usual =
    peer_with(trace_over(each(Link.lan, Link.jittery), 600, each(0..5))).after(0s).usual_spacing
  expect 950ms <= usual <= 1050ms
}

test "the same silence counts for more on a good link" {
  seed = each(0..5)
  punctual = peer_with(trace_over(:lan, 600, seed))
  erratic = peer_with(trace_over(each(Link.jittery, Link.lossy, Link.stalling), 600, seed))
  for silence in [1100ms, 2s, 5s, 1m, 24h] {
    expect punctual.after(silence).score > erratic.after(silence).score
  }
}

// These gaps are plain, and meet the other conditions of the proof about a jittery peer.
test "a peer that's off by 300ms scores less than one that's off by 20ms" {
  punctual = peer_with(List.filled(75, 20ms).flat_map(off => [1s - off, 1s + off]))
  jittery = peer_with(List.filled(75, 300ms).flat_map(off => [1s - off, 1s + off]))
  silence = each(1021ms, 1300ms, 5s, 24h)
  expect punctual.after(silence).score > jittery.after(silence).score
}

test "a link that takes over a window to catch up after each stall is taken for a quick one" {
  (window, length) = each((100, 60), (150, 90))
  gaps =
    List.filled(20, length * 1s).flat_map(stall => [stall] + List.filled(2 * length - 2, 500ms))
  expect peer_with(gaps, Settings { window }).after(1750ms).score == eviction_score
}

test "a window that holds two stalls and their catching up shows the link to be erratic" {
  gaps = List.filled(20, 90s).flat_map(stall => [stall] + List.filled(178, 500ms))
  expect peer_with(gaps, Settings { window: 360 }).after(90s).score == 0
}

test "a heartbeat that's dated in the future hides a death until then" {
  var peer = peer_with(List.filled(200, 1s))
  peer.detector.heartbeat("peer", peer.last_heard + 1h)
  expect peer.after(1h).silence == 0s
  expect peer.after(1h + 3500ms).score == eviction_score
}

test "a copy of each heartbeat that arrives later halves the usual spacing" {
  (window, usual_ms) = each((100, 494), (150, 496))
  peer = peer_with(List.filled(100, 1ms).flat_map(lag => [1s - lag, lag]), Settings { window })
  expect peer.after(0s).usual_spacing.ms() == usual_ms
  expect peer.time_to_notice() == 4800ms
}

test "heartbeats that come ten at a time skew the usual spacing" {
  peer = peer_with(List.filled(200, 9991ms).flat_map(wait => [wait] + List.filled(9, 1ms)))
  expect peer.after(0s).usual_spacing.ms() == 4962
}

test "a tiny delay condemns nobody" {
  peer = peer_with(trace_over(each(Link.all), each(0, 1, 5, 20, 600), 0))
  expect peer.after(1100ms).score <= 200
}

// An outage takes the place of the gap that's set aside, so the peer's worst real gap may count.
test "after an outage, only gaps that were seen in good times are ordinary" {
  gaps = trace_over(each(Link.lan, Link.jittery), 450, each(0..3))
  var brief = peer_with(gaps[..300] + [30s]), long = peer_with(gaps[..300] + [24h * 30])

  for at in 300..gaps.size {
    expect gaps[..at].any(gap => gap >= long.after(0s).longest_spacing)
    expect long.time_to_notice() == brief.time_to_notice()
    brief.play([gaps[at]])
    long.play([gaps[at]])
  }
}

// These three come near the limits that are proved, so those can't be much tighter.
test "an outage makes a lost heartbeat ordinary, until that leaves the window" {
  (window, noticed) = each((100, 9475ms), (150, 9484ms))
  var peer = peer_with(List.filled(200, 1s) + [2s], Settings { window })
  expect peer.time_to_notice() == 3500ms

  peer.play([each(2s, 1h, 24h * 365)])
  expect peer.after(noticed - 1ms).score < eviction_score <= peer.after(noticed).score

  peer.play(List.filled(window - 2, 1s))
  expect peer.time_to_notice() == 9500ms
  peer.play([1s])
  expect peer.time_to_notice() == 3500ms
}

test "a very fast peer's second outage makes its death take over three times as long to notice" {
  var peer = peer_with(List.filled(2000, 1ms) + [1h])
  expect peer.after(500ms).score < eviction_score <= peer.after(501ms).score

  peer.play([1h])
  expect peer.time_to_notice() == 1700ms
}

test "a newcomer with nothing but two outages takes five times as long to notice" {
  expect peer_with([1h]).time_to_notice() == 9500ms
  expect peer_with([1h, 1h]).time_to_notice() == 47500ms
}

test "after an hour's outage, a punctual peer still scores exactly 5 after 3.5s" {
  peer = peer_with(List.filled(200, 1s) + [1h] + List.filled(10, 1s))
  expect peer.after(3500ms).score == eviction_score
}

test "the backlog after an outage brings no false alarm" {
  var peer = peer_with(trace_over(:lan, 200, 0))
  peer.play([1h])
  peer.play(List.filled(3600, each(1us, 5ms, 300ms)))
  peer.play(trace_over(:lan, 200, 1))
  expect peer.alarms == 1  // The outage itself.
}

test "a backlog has five minutes to drain, and is then taken for the peer's pace" {
  window = each(100, 150)
  var peer = peer_with(List.filled(200, 1s) + [1h] + List.filled(3000, 100ms), Settings { window })
  expect peer.after(0s).longest_spacing == 1s

  peer.play(List.filled(2 * window, 100ms))
  expect peer.after(0s).longest_spacing == 100ms

  peer.play(List.filled(200, 1s))
  expect peer.alarms == 3  // The outage, and the first two gaps at the old pace.
}

test "a backlog that a peer begins with is taken for its pace" {
  var peer = peer_with(List.filled(60, 100ms))
  for number in 1..=10 {
    score = peer.after(1s).score
    expect if number <= 2 { score == 9000 } else { score < eviction_score }
    peer.beat(1s)
  }
}

test "a peer that's much faster than expected stays a newcomer for about an expected spacing" {
  var peer = TracedPeer.new(Settings { expected_spacing: 60s }, each(none, 1))
  peer.beat(1s, 55)
  found = peer.after(9m + 30s)
  expect found.is_newcomer and found.usual_spacing == 60s and found.score == eviction_score
}

test "a newcomer that's faster than expected settles after a long outage" {
  var peer = TracedPeer.new(Settings { expected_spacing: 10s })
  peer.play(List.filled(5, 1s) + [24h] + List.filled(600, 1s))
  expect not peer.after(0s).is_newcomer
  expect peer.time_to_notice() == 3500ms
}

test "a peer that's repaired after a crash loop and a long outage is judged by its good pace" {
  var peer = peer_with(List.filled(200, 1s) + List.filled(24, 5m) + [48h])
  peer.play(List.filled(600, 1s))
  expect peer.after(0s).usual_spacing == 1s
  expect peer.time_to_notice() == 3500ms
}

test "an outage that ended hours ago doesn't keep a faster pace from being learned" {
  var peer = peer_with(List.filled(200, 1s) + [24h] + List.filled(7200, 1s))
  peer.play(List.filled(300, 200ms))
  expect peer.time_to_notice() == 700ms
}

test "a peer that dies after its first heartbeat is noticed" {
  expect TracedPeer.new().time_to_notice() == 9500ms
}

test "whatever came before, a score only rises until the next heartbeat" (
  gaps: List<Duration>,
  a: Duration,
  b: Duration,
) {
  peer = peer_with(gaps)
  expect peer.after(min(a, b)).score <= peer.after(max(a, b)).score
}

test "whatever came before, a steady peer is in the end judged by its present pace" (
  gaps_ms: List<u16>,
) {
  window = each(100, 150)
  var peer = peer_with(gaps_ms.map(ms => Int(ms) * 1ms), Settings { window })
  peer.play(List.filled(3 * window, 1s))
  expect peer.time_to_notice() == 3500ms
}

test "however long the gaps before, ten steady minutes are all that count" (gaps_ms: List<u32>) {
  var peer = TracedPeer.new(Settings { expected_spacing: each(1s, 10s, 24h) })
  peer.play(gaps_ms.map(ms => Int(ms) * 1ms) + List.filled(600, 1s))
  expect peer.after(3499ms).score < eviction_score <= peer.after(3500ms).score
}
