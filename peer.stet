// All that's known of one peer: a sliding window of the gaps between its heartbeats, its run number
// and restarts, its latest stalls, and any score that's held from an earlier tiny delay.
//
// This file has the code that runs. The terms that its claims use are in peer_spec.stet, and its
// lemmas are in proofs/peer.stet.
//
// hosts/go/cmd/watch/rules.go restates what's an outage, a stall and a backlog, and its tests fail
// if the two come to differ.

must not panic

part peer_spec, proofs/peer

import ./rhythm { Gap, Rhythm, TinyDelay, point }
import ./stalls { Stall, Stalls }

// A peer is a newcomer until its window has this many gaps.
pub const gaps_to_settle = 10

// A backlog looks just like a faster pace, and while it's skipped the peer is judged by its past.
// So however long an outage was, its backlog only gets this long to drain.
const longest_backlog = 5m

// The settings, once they've been checked.
pub data Tuning {
  expected_spacing: Duration where it > 0s,
  tiny_delay: TinyDelay,
  window: Int where it >= gaps_to_settle,
  longest_stall: Gap,
  stall_memory: Gap,
}

pub type GapKind = restart | outage | stall | ordinary

pub type Peer {
  pub readonly last_heard: Moment,
  // The run number of its last heartbeat, if that had one.
  pub readonly run: u64?,
  pub readonly restarts: Int = 0,
  // The oldest is first.
  pub readonly gaps: List<Gap>,
  // Worked out at each heartbeat, so that asking for a score needn't read the window.
  pub readonly rhythm: Rhythm,
  pub readonly stalls: Stalls,
  pub readonly holds: List<Hold> = [],
  // Until this time, heartbeats that were held up by an earlier gap may still be arriving.
  backlog_ends: Moment,
  // The rest are for claims, and are never stored.
  // Every gap since its first heartbeat, just as it came, but for restarts and outages.
  pub readonly arrived: ProofOnly<List<Gap>> = proof_only([]),
  pub readonly has_given_a_number: ProofOnly<Bool>,
}
  claim @has_given_a_number or (@run is none and @restarts == 0 and @stalls.kept.is_empty())

  // The count can't overflow, since each restart takes time.
  claim 0 <= @restarts <= @last_heard.micros() + (1 << 59)

  // A settled peer's rhythm is never stale.
  claim @gaps.size < gaps_to_settle or @rhythm == Rhythm.of(@gaps)

  // The window never holds more long gaps than really came.
  claim every normal: Gap {
    @gaps.count(gap => gap > normal) <= @arrived.count(gap => gap > normal)
  }

  // Each stall was one of those gaps.
  claim every length: Gap {
    @stalls.ever.count(gap => gap >= length) <= @arrived.count(gap => gap >= length)
  }

// Returns a peer that has sent just one heartbeat.
pub fn Peer.new(first_heard: Moment, tuning: Tuning, run: u64? = none) -> Peer {
  claim result.last_heard == first_heard and result.follows(tuning)
  claim result.gaps.is_empty() and result.arrived.is_empty()
  claim result.run == run and result.restarts == 0 and result.holds.is_empty()
  claim result.stalls.kept.is_empty() and result.stalls.ever.is_empty()
  claim result.has_given_a_number == (run is not none)

  Peer {
    last_heard: first_heard,
    run,
    gaps: [],
    rhythm: rhythm_of([], tuning),
    stalls: Stalls.new(),
    backlog_ends: first_heard + min(tuning.expected_spacing, longest_backlog),
    has_given_a_number: proof_only(run is not none),
  }
}

pub fn Peer.is_newcomer(self) -> Bool {
  claim result == (@gaps.size < 10)

  @gaps.size < gaps_to_settle
}

// Learns from a heartbeat. One that's no later than the last is a duplicate, or was overtaken, and
// is ignored.
pub fn Peer.hear(edit self, at: Moment, tuning: Tuning, run: u64? = none) {
  proved require @follows(tuning)

  spec since_last = max(at - old @last_heard, 0s)

  claim @follows(tuning)
  claim @last_heard == max(at, old @last_heard)
  claim if at <= old @last_heard { identical(self, old self) }
  claim if since_last > 0s { is_next_peer(old self, self, since_last, run, tuning) }

  // No one heartbeat, however late, makes a gap ordinary that's longer than all those before it.
  claim if not (old self).is_newcomer() {
    any gap in old @gaps { gap >= @rhythm.longest }
  }

  // Nor does it make the next death take much longer to notice.
  claim is_a_bounded_step(old self, @rhythm, since_last, tuning.tiny_delay)

  if at <= @last_heard { return }

  gap = at - @last_heard
  kind = @kind_of(gap, run, tuning)
  is_for_the_window = kind is :stall | :ordinary

  proof a_plain_gap_is_kept_whole(self, gap, tuning)
  if not @is_backlog(gap, at, tuning) {
    if is_for_the_window {
      @gaps.push(@rhythm.cut_down(gap, tuning.tiny_delay))
      if @gaps.size > tuning.window { _ = @gaps.remove(0) }
      proof sliding_is_a_bounded_step(old self, gap, @gaps, tuning)
      @rhythm = rhythm_of(@gaps, tuning)
      proof sliding_sets_no_record(
        old @gaps,
        (old self).rhythm.cut_down(gap, tuning.tiny_delay),
        @gaps,
      )
    }

    @backlog_ends = max(@backlog_ends, at + min(gap, longest_backlog))
  }

  prove if not @has_given_a_number {
    keeps_up(@arrived + [gap], @gaps, @backlog_ends - at, tuning.window)
  } by {
    hearing_keeps_up(old self, at, @gaps, @backlog_ends, tuning)
  }

  if kind is :restart { @restarts += 1 }
  if kind is :stall { @stalls.add(Stall { length: gap, ended: at }) }
  @stalls.drop_old(at, tuning.stall_memory)

  @last_heard = at
  @holds = []
  @run = run
  @arrived = proof_only(if is_for_the_window { @arrived + [gap] } else { @arrived })
  @has_given_a_number = proof_only(@has_given_a_number or run is not none)
}

// Returns the kind of a gap that ends with a heartbeat which has this run number.
pub fn Peer.kind_of(self, gap: Gap, run: u64?, tuning: Tuning) -> GapKind {
  spec is_one_run = run is not none and run == @run
  spec is_too_long =
    gap > tuning.longest_stall and gap.micros() > 4 * tuning.expected_spacing.micros()

  claim (result is :restart) == (@run is some(before) and run is some(after) and before != after)
  claim (result is :outage) == (is_one_run and is_too_long)
  claim (result is :stall)
    == (is_one_run and not is_too_long and @rhythm.score(gap, tuning.tiny_delay) >= 2000)

  if @run is none or run is none { return :ordinary }
  if run != @run { return :restart }
  if gap > max(tuning.longest_stall, tuning.expected_spacing * 4) { return :outage }
  if @rhythm.score(gap, tuning.tiny_delay) >= 2 * point { :stall } else { :ordinary }
}

// When a link recovers, it may deliver all that it held in a rush. Those gaps would flush the
// window, and the next normal one would then look like a death. So a run of short gaps is skipped,
// for as long as the gap that held it up lasted, or `longest_backlog` if that's less. A run that
// goes on longer is a new rhythm, and a lone short gap is just jitter.
fn Peer.is_backlog(self, gap: Gap, at: Moment, tuning: Tuning) -> Bool {
  previous = @gaps.last() else return false

  // A newcomer's usual spacing may have come from nothing but the start of this same backlog.
  pace = if @is_newcomer() { max(@rhythm.usual, tuning.expected_spacing) } else { @rhythm.usual }
  at <= @backlog_ends and max(gap, previous) < pace / 2
}

// A few even gaps don't show that a peer is punctual. So a newcomer is treated as one that's known
// to lose a heartbeat now and then.
fn rhythm_of(gaps: [Gap], tuning: Tuning) -> Rhythm {
  claim result.usual == if gaps.size < 2 { tuning.expected_spacing } else { Rhythm.of(gaps).usual }
  claim if gaps.size < 10 {
    result.longest >= max(result.usual, tuning.expected_spacing) * 2
  }

  // A gap that has come twice is ordinary, even from a newcomer.
  claim gaps.count(gap => gap > result.longest) <= 1

  // Nothing longer is, but for a newcomer's lost heartbeat.
  claim gaps.count(gap => gap >= result.longest) >= 2
    or (gaps.size < 10 and result.longest == max(result.usual, tuning.expected_spacing) * 2)

  if gaps.size >= gaps_to_settle { return Rhythm.of(gaps) }

  expected = tuning.expected_spacing
  seen = if gaps.size >= 2 {
    Rhythm.of(gaps)
  } else {
    Rhythm { usual: expected, longest: expected }
  }

  Rhythm { usual: seen.usual, longest: max(seen.longest, max(seen.usual, expected) * 2) }
}

// A caller's threads may read the clock out of turn, so `now` may be before the last heartbeat.
pub fn Peer.silence(self, now: Moment) -> Gap { max(now - @last_heard, 0s) }

pub fn Peer.score(self, now: Moment, tuning: Tuning) -> Int {
  max(@score_under(tuning.tiny_delay, now), @held_score(now))
}

pub fn Peer.score_under(self, tiny_delay: TinyDelay, now: Moment) -> Int {
  @rhythm.score(@silence(now), tiny_delay, @stalls.allowance())
}

// A score that a silence reached under an earlier tiny delay, and so mustn't fall from.
pub data Hold {
  score: Int where it > 0,
  // That delay. At an earlier time, no more is held than it gives.
  tiny_delay: TinyDelay,
}

// Whether it holds at least as much as the other at every time, so that the other needn't be kept.
pub fn Hold.covers(self, other: Hold) -> Bool {
  @score >= other.score and @tiny_delay <= other.tiny_delay
}

// Keeps what the silence has scored up to `now`, under a tiny delay that's about to be replaced.
pub fn Peer.hold_score(edit self, tiny_delay: TinyDelay, now: Moment) {
  claim is_held_peer(old self, self, tiny_delay, now)

  score = @score_under(tiny_delay, now)
  if score == 0 { return }

  new = Hold { score, tiny_delay }
  if @holds.any(hold => hold.covers(new)) { return }
  @holds.retain(hold => not new.covers(hold))
  @holds.push(new)
}

pub fn Peer.held_score(self, now: Moment) -> Int {
  claim result >= 0 and every hold in @holds { result >= @held_by(hold, now) }
  claim result == 0 or any hold in @holds { result == @held_by(hold, now) }

  var most = 0
  for hold in @holds { most = max(most, @held_by(hold, now)) }

  most
}

pub fn Peer.held_by(self, hold: Hold, now: Moment) -> Int {
  min(hold.score, @score_under(hold.tiny_delay, now))
}
