// Learns the rhythm of each peer's heartbeats, and says how suspicious its silence is.
//
// The library reads no clock. Its caller passes each time in, and may count from any origin. All of
// one peer's times have to come from one clock that doesn't jump, but each peer may have its own.
// Only `reports` and `set_tiny_delay` apply one time to all peers.

pub module

// A panic would take the caller's daemon down with it.
must not panic

import ./peer { Peer, Tuning, is_held_peer, is_next_peer }
import ./rhythm { Gap }

export const min_window = peer.gaps_to_settle

pub data Settings {
  // How often peers are meant to send a heartbeat. It matters for newcomers, and in telling an
  // outage.
  expected_spacing: Duration = 1s,
  // A peer that's late by no more than this never scores more than one point, unless a higher
  // score is being held.
  tiny_delay: Duration = 100ms,
  // How many gaps between heartbeats are kept for each peer.
  window: Int = 150,
  // Within one run, a gap is an outage if it's longer than both this and four expected spacings.
  longest_stall: Duration = 30s,
  // How long a stall is remembered for, after it ends.
  stall_memory: Duration = 1h,
}

pub type BadSetting =
  | expected_spacing_not_positive
  | tiny_delay_under_1ms
  | window_too_small
  | longest_stall_negative
  | stall_memory_negative

pub data Suspicion {
  // In thousandths of a point. It's zero until the silence is longer than both `longest_spacing`
  // and `stall_allowance`.
  score: Int,
  // The time since the peer's last heartbeat.
  silence: Duration,
  // The mean of the gaps in its window, without the longest. Until it has two, it's the expected
  // spacing.
  usual_spacing: Duration,
  // The longest time between its heartbeats that counts as ordinary.
  longest_spacing: Duration,
  // True while it has too little history to be judged by that alone.
  is_newcomer: Bool,
  // Its second longest remembered stall, or zero if it has fewer than two.
  stall_allowance: Duration = 0s,
  // How many times its run number has changed since it became known.
  restarts: Int = 0,
}

pub data Report { name: List<u8>, suspicion: Suspicion }

// Names are bytes and not text, because a Go string needn't be UTF-8.
pub type Detector {
  tuning: Tuning,
  peers: Map<List<u8>, Peer>,
  // Whether the tiny delay was ever changed. It's for claims, and is never stored.
  was_changed: ProofOnly<Bool> = proof_only(false),
}
  claim every _, known in @peers { known.follows(@tuning) }
  claim every method except [set_tiny_delay] {
    @tuning == old @tuning and @was_changed == old @was_changed
  }
  claim @was_changed or every _, known in @peers { known.holds.is_empty() }

export fn default_settings() -> Settings { Settings {} }

export fn Detector.new(settings: Settings) -> Detector fails BadSetting {
  claim succeeds
    == (settings.expected_spacing > 0s
      and settings.tiny_delay >= 1ms
      and settings.window >= 10
      and settings.longest_stall >= 0s
      and settings.stall_memory >= 0s)
  claim if succeeds {
    result.settings() == settings and result.peers.is_empty() and not result.was_changed
  }

  Settings { expected_spacing, tiny_delay, window, longest_stall, stall_memory } = settings
  if expected_spacing <= 0s { fail :expected_spacing_not_positive }
  if tiny_delay < 1ms { fail :tiny_delay_under_1ms }
  if window < min_window { fail :window_too_small }
  if longest_stall < 0s { fail :longest_stall_negative }
  if stall_memory < 0s { fail :stall_memory_negative }

  Detector {
    tuning: Tuning { expected_spacing, tiny_delay, window, longest_stall, stall_memory },
    peers: Map(),
  }
}

// Changes the tiny delay for every peer, known or not. What's already remembered isn't judged
// again.
//
// A score never falls while the silence lasts, so what each peer had reached by `now` is held until
// it's heard from or the new value gives more. Give a time no earlier than any that was asked about
// since the last change.
export fn Detector.set_tiny_delay(edit self, tiny_delay: Duration, now: Moment) fails BadSetting {
  claim succeeds == (tiny_delay >= 1ms)
  claim if fails { identical(self, old self) }
  claim if succeeds {
    @settings() == Settings { ..(old self).settings(), tiny_delay }
  }

  // Each peer keeps all that it had, and only its holds may change.
  claim @peers.size == (old @peers).size
  claim if succeeds {
    every name: List<u8> {
      match (old @peers).get(name) {
        none => not @peers.has(name)
        some(before) => @peers.get(name) is some(known)
          and is_held_peer(before, known, old @tuning.tiny_delay, now)
      }
    }
  }

  if tiny_delay < 1ms { fail :tiny_delay_under_1ms }

  for _, edit known in @peers { known.hold_score(@tuning.tiny_delay, now) }
  @tuning.tiny_delay = tiny_delay
  @was_changed = proof_only(true)
}

// Records that a peer's heartbeat arrived, with its run number if it has one. A peer picks that
// afresh whenever it starts. Its first heartbeat makes it known.
export fn Detector.heartbeat_with_run(edit self, name: [u8], at: Moment, run: u64?) {
  claim @peers.get(name) is some(known) and match (old @peers).get(name) {
    none => identical(known, Peer.new(at, @tuning, run))
    some(before) if at <= before.last_heard => identical(known, before)
    some(before) =>
      known.last_heard == at and is_next_peer(before, known, at - before.last_heard, run, @tuning)
  }

  claim every other: List<u8> {
    other == name or identical(@peers.get(other), (old @peers).get(other))
  }

  if edit @peers.get(name) is some(known) {
    known.hear(at, @tuning, run)
  } else {
    @peers[name] = Peer.new(at, @tuning, run)
  }
}

// The same, for a heartbeat with no run number. It's for callers in Stet or C. Go never calls it,
// and passes none to `heartbeat_with_run`, so the claims on it in proved.stet hold for Go's calls
// too.
export fn Detector.heartbeat(edit self, name: [u8], at: Moment) {
  @heartbeat_with_run(name, at, none)
}

// Returns none if the peer isn't known.
export fn Detector.suspicion(self, name: [u8], now: Moment) -> Suspicion? {
  claim (result is none) == not @peers.has(name)
  claim if result is some(found) and @peers.get(name) is some(known) {
    found.silence == max(now - known.last_heard, 0s)
      and found.score == max(
        known.rhythm.score(found.silence, @tuning.tiny_delay, found.stall_allowance),
        known.held_score(now),
      )
      and found.usual_spacing == known.rhythm.usual
      and found.longest_spacing == known.rhythm.longest
      and found.is_newcomer == (known.gaps.size < 10)
      and found.stall_allowance == known.stalls.allowance()
      and found.restarts == known.restarts
  }

  suspicion_of(try @peers.get(name), now, @tuning)
}

// Returns a report on each known peer, in no particular order.
export fn Detector.reports(self, now: Moment) -> List<Report> {
  claim result.size == @peers.size
  claim every report in result { @suspicion(report.name, now) == report.suspicion }

  // A dead peer that was left out would never be evicted.
  claim every name, _ in @peers {
    any report in result { report.name == name }
  }

  @peers.map((name, known) => Report { name, suspicion: suspicion_of(known, now, @tuning) })
}

// Drops a peer and its history. Returns false if it wasn't known.
export fn Detector.forget(edit self, name: [u8]) -> Bool {
  claim result == (old @peers).has(name) and not @peers.has(name)
  claim every other: List<u8> {
    other == name or identical(@peers.get(other), (old @peers).get(other))
  }

  @peers.swap_remove(name) is not none
}

fn suspicion_of(known: Peer, now: Moment, tuning: Tuning) -> Suspicion {
  Suspicion {
    score: known.score(now, tuning),
    silence: known.silence(now),
    usual_spacing: known.rhythm.usual,
    longest_spacing: known.rhythm.longest,
    is_newcomer: known.is_newcomer(),
    stall_allowance: known.stalls.allowance(),
    restarts: known.restarts,
  }
}

// The settings that are in use.
pub spec fn Detector.settings(self) -> Settings {
  Settings {
    expected_spacing: @tuning.expected_spacing,
    tiny_delay: @tuning.tiny_delay,
    window: @tuning.window,
    longest_stall: @tuning.longest_stall,
    stall_memory: @tuning.stall_memory,
  }
}

internal spec fn Detector.tuning_in_use(self) -> Tuning { @tuning }

// Every gap between a peer's heartbeats since it became known, as the caller gave them, but for
// restarts and outages.
internal spec fn Detector.gaps_from(self, name: [u8]) -> [Gap] {
  if @peers.get(name) is some(known) { known.arrived } else { [] }
}

internal spec fn Detector.window_of(self, name: [u8]) -> [Gap] {
  if @peers.get(name) is some(known) { known.gaps } else { [] }
}

// Those of its gaps that were stalls.
internal spec fn Detector.stalls_from(self, name: [u8]) -> [Gap] {
  if @peers.get(name) is some(known) { known.stalls.ever } else { [] }
}

internal spec fn Detector.last_run_from(self, name: [u8]) -> u64? { (try @peers.get(name)).run }

internal spec fn Detector.has_had_a_number_from(self, name: [u8]) -> Bool {
  @peers.get(name) is some(known) and known.has_given_a_number
}

internal spec fn Detector.has_been_changed(self) -> Bool { @was_changed }

internal spec fn Detector.peer_named(self, name: [u8]) -> Peer? { @peers.get(name) }

// What a change of the tiny delay has kept a peer's score from falling under.
internal spec fn Detector.held_score(self, name: [u8], now: Moment) -> Int {
  if @peers.get(name) is some(known) { known.held_score(now) } else { 0 }
}

// True while that's more than the present tiny delay gives.
internal spec fn Detector.is_held(self, name: [u8], now: Moment) -> Bool {
  @peers.get(name) is some(known)
    and known.held_score(now) > known.score_under(@tuning.tiny_delay, now)
}

// This is by the present tiny delay. A held score may be 5 sooner.
internal spec fn Detector.time_to_notice(self, name: [u8]) -> Int {
  if @peers.get(name) is some(known) {
    known.rhythm.time_to_notice(@tuning.tiny_delay, known.stalls.allowance())
  } else {
    0
  }
}
