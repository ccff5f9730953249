// One peer's history: a sliding window of the gaps between its heartbeats.

must not panic

import ./rhythm { Gap, Rhythm, TinyDelay }

// A peer is a newcomer until its window has this many gaps.
pub const gaps_to_settle = 10

// The settings, once they've been checked.
pub data Tuning {
  expected_spacing: Duration where it > 0s,
  tiny_delay: TinyDelay,
  window: Int where it >= gaps_to_settle,
}

pub type Peer {
  pub readonly last_heard: Moment,
  // The oldest is first.
  pub readonly gaps: List<Gap>,
  // Worked out at each heartbeat, so that asking for a score needn't read the window.
  pub readonly rhythm: Rhythm,
}

// Returns a peer that has sent just one heartbeat.
pub fn Peer.new(first_heard: Moment, tuning: Tuning) -> Peer {
  Peer { last_heard: first_heard, gaps: [], rhythm: rhythm_of([], tuning) }
}

pub fn Peer.is_newcomer(self) -> Bool { @gaps.size < gaps_to_settle }

// A heartbeat that's no later than the last one is a duplicate, or was overtaken, and is ignored.
pub fn Peer.hear(edit self, at: Moment, tuning: Tuning) {
  if at <= @last_heard { return }

  @gaps.push(@rhythm.cut_down(at - @last_heard, tuning.tiny_delay))
  if @gaps.size > tuning.window { _ = @gaps.remove(0) }
  @rhythm = rhythm_of(@gaps, tuning)
  @last_heard = at
}

// A caller's threads may read the clock out of turn, so `now` may be before the last heartbeat.
pub fn Peer.silence(self, now: Moment) -> Gap { max(now - @last_heard, 0s) }

pub fn Peer.score(self, now: Moment, tuning: Tuning) -> Int {
  @rhythm.score(@silence(now), tuning.tiny_delay)
}

// A few even gaps don't show that a peer is punctual. So a newcomer is treated as one that's known
// to lose a heartbeat now and then.
fn rhythm_of(gaps: [Gap], tuning: Tuning) -> Rhythm {
  if gaps.size >= gaps_to_settle { return Rhythm.of(gaps) }

  expected = tuning.expected_spacing
  seen = if gaps.size >= 2 {
    Rhythm.of(gaps)
  } else {
    Rhythm { usual: expected, longest: expected }
  }

  Rhythm { usual: seen.usual, longest: max(seen.longest, max(seen.usual, expected) * 2) }
}
