// The terms that the claims about a Peer use. None of this runs. Each says for itself what the code
// should do, so don't merge one with the code that it checks.

part of peer

// What each kind of gap does to a peer.
pub spec fn is_next_peer(before: Peer, after: Peer, gap: Gap, run: u64?, tuning: Tuning) -> Bool {
  kind = before.kind_of(gap, run, tuning)
  latest = if kind is :stall {
    (before.stalls.kept + [Stall { length: gap, ended: after.last_heard }]).last_items(16)
  } else {
    before.stalls.kept
  }

  after.run == run
    and after.holds.is_empty()
    and after.has_given_a_number == (before.has_given_a_number or run is not none)
    and after.restarts == before.restarts + Int(kind is :restart)
    and (kind is :stall or after.stalls.allowance() <= before.stalls.allowance())
    and after.stalls.kept
      == latest.filter(stall => after.last_heard - stall.ended <= tuning.stall_memory)
    and after.stalls.ever
      == if kind is :stall { before.stalls.ever + [gap] } else { before.stalls.ever }
    and if kind is :restart | :outage {
      after.arrived == before.arrived and after.gaps == before.gaps
    } else {
      after.arrived == before.arrived + [gap] and is_next_window(before, after.gaps, gap, tuning)
    }
}

// A gap is cut down, and slides into the window. Only a short one can be left out.
pub spec fn is_next_window(before: Peer, after: [Gap], gap: Gap, tuning: Tuning) -> Bool {
  remembered = before.rhythm.cut_down(gap, tuning.tiny_delay)
  is_short = gap == 0s
    or gap < before.rhythm.usual / 2
    or (before.gaps.size < 10 and gap < tuning.expected_spacing / 2)

  after == (before.gaps + [remembered]).last_items(tuning.window)
    or (is_short and after == before.gaps)
}

// A gap makes the next death take at most 5 times as long to notice, or 3.4 times if it's a settled
// peer's outage. The 3 microseconds come from halving an odd spacing. This leaves out the stall
// allowance.
pub spec fn is_a_bounded_step(
  before: Peer,
  after: Rhythm,
  gap: Gap,
  tiny_delay: TinyDelay,
) -> Bool {
  was = before.rhythm.time_to_notice(tiny_delay, 0s)
  now = after.time_to_notice(tiny_delay, 0s)
  now <= 5 * was + 3
    and if before.gaps.size >= 10 and gap >= before.rhythm.longest { 10 * now <= 34 * was }
}

// Only the holds change. They take in all that was scored up to `now`, and nothing that wasn't.
pub spec fn is_held_peer(before: Peer, after: Peer, tiny_delay: TinyDelay, now: Moment) -> Bool {
  reached = before.score_under(tiny_delay, now)

  identical(after, Peer { ..before, holds: after.holds })
    and if reached == 0 {
      after.holds == before.holds
    } else {
      new = Hold { score: reached, tiny_delay }
      (every kept in after.holds { kept == new or before.holds.has(kept) })
        and (any kept in after.holds { kept.covers(new) })
        and every hold in before.holds { after.holds.has(hold) or new.covers(hold) }
    }
}

// The rules of a Peer that depend on the settings, which its Detector holds.
pub spec fn Peer.follows(self, tuning: Tuning) -> Bool {
  @gaps.size <= tuning.window
    and @rhythm == rhythm_of(@gaps, tuning)
    and @is_never_cut_too_short(tuning)
    and has_no_outage(@stalls.kept, tuning)
    and (@has_given_a_number
      or keeps_up(@arrived, @gaps, @backlog_ends - @last_heard, tuning.window))
    and if is_plain(@arrived, tuning.expected_spacing) {
      @gaps == @arrived.last_items(tuning.window)
    }
}

// No gap is remembered as shorter than both the expected spacing and all those that came.
pub spec fn Peer.is_never_cut_too_short(self, tuning: Tuning) -> Bool {
  every shortest: Gap {
    if shortest <= tuning.expected_spacing and every gap in @arrived { gap >= shortest } {
      every gap in @gaps { gap >= shortest }
    }
  }
}

pub spec fn has_no_outage(kept: [Stall], tuning: Tuning) -> Bool {
  opaque

  every stall in kept {
    stall.length <= max(tuning.longest_stall, tuning.expected_spacing * 4)
  }
}

// In a spell with no gap over `normal`, the window can fall five minutes behind, counting the time
// that's left for a backlog. After that it takes in a gap at least once in each `2 * normal`.
pub spec fn keeps_up(arrived: [Gap], gaps: [Gap], backlog_left: Duration, window: Int) -> Bool {
  opaque

  0s <= backlog_left <= 5m and every normal: Gap {
    gaps_since_over(gaps, normal) >= window
      or time_since_over(arrived, normal) + backlog_left.micros()
        <= 5m.micros() + 2 * normal.micros() * gaps_since_over(gaps, normal)
  }
}

// How many gaps have come since the last one that was over `normal`.
pub spec fn gaps_since_over(gaps: [Gap], normal: Gap) -> Int {
  claim 0 <= result <= gaps.size
  claim if result == gaps.size {
    every gap in gaps { gap <= normal }
  }

  last = gaps.last() else return 0
  if last > normal { 0 } else { gaps_since_over(gaps[..gaps.size - 1], normal) + 1 }
}

// How long those gaps lasted, in microseconds.
pub spec fn time_since_over(gaps: [Gap], normal: Gap) -> Int {
  last = gaps.last() else return 0
  if last > normal {
    0
  } else {
    time_since_over(gaps[..gaps.size - 1], normal) + last.micros()
  }
}

// Gaps like these hold nothing that could be taken for an outage or a backlog.
pub spec fn is_plain(gaps: [Gap], expected_spacing: Duration) -> Bool {
  opaque

  every gap in gaps {
    expected_spacing / 2 <= gap <= expected_spacing * 4 and every other in gaps { gap < other * 2 }
  }
}
