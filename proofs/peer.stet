// Lemmas for the claims in peer.stet.

part of peer

proof fn sliding_is_a_bounded_step(before: Peer, gap: Gap, slid: [Gap], tuning: Tuning) {
  spec remembered = before.rhythm.cut_down(gap, tuning.tiny_delay)

  require before.rhythm == rhythm_of(before.gaps, tuning)
  require slid == before.gaps + [remembered]
    or (before.gaps.size >= 10 and slid == before.gaps[1..] + [remembered])

  claim is_a_bounded_step(before, rhythm_of(slid, tuning), gap, tuning.tiny_delay)

  rhythm = before.rhythm
  after = rhythm_of(slid, tuning)
  limit = rhythm.longest + rhythm.spread(tuning.tiny_delay) * 2

  // Only the gap that was set aside can be above the limit, so the second longest isn't.
  prove before.gaps.count(each => each > limit) <= 1
  prove slid.count(each => each > limit) <= 1
  prove if slid.size >= 2 { Rhythm.of(slid).longest <= limit }
  prove after.usual <= limit
  prove after.longest <= limit or (before.gaps.size < 10 and after.longest <= after.usual * 2)
  prove if before.gaps.size < 10 { rhythm.longest >= rhythm.usual * 2 }

  if before.gaps.size >= 10 and gap >= rhythm.longest {
    a_long_gap_never_lowers_the_mean(before.gaps, remembered, slid)
    prove after.usual >= rhythm.usual
  }
}

proof fn a_long_gap_never_lowers_the_mean(gaps: [Gap], long: Gap, slid: [Gap]) {
  require 2 <= gaps.size <= 1 << 48, slid.size <= 1 << 48
  require slid == gaps + [long] or slid == gaps[1..] + [long]
  require long >= Rhythm.of(gaps).longest

  claim Rhythm.of(slid).usual >= Rhythm.of(gaps).usual

  usual = Rhythm.of(gaps).usual.micros()
  if gaps.max() is some(top) and slid.max() is some(new_top) {
    kept = gaps.sum(gap => gap.micros()) - top.micros()
    new_kept = slid.sum(gap => gap.micros()) - new_top.micros()
    prove kept >= usual * (gaps.size - 1)
    if slid.size > gaps.size {
      // The mean gains a gap that's no shorter than itself.
      prove new_kept >= kept + usual
    } else {
      // The gap that the mean loses is no longer than the one that it gains.
      prove new_top == long or min(gaps[0], new_top) <= Rhythm.of(gaps).longest
    }
  }
}

proof fn hearing_keeps_up(
  before: Peer,
  at: Moment,
  gaps: [Gap],
  backlog_ends: Moment,
  tuning: Tuning,
) {
  require at > before.last_heard

  spec gap = at - before.last_heard
  spec remembered = before.rhythm.cut_down(gap, tuning.tiny_delay)
  spec was_left = before.backlog_ends - before.last_heard

  require keeps_up(before.arrived, before.gaps, was_left, tuning.window)
  require at <= backlog_ends <= max(before.backlog_ends, at + min(gap, 5m))
  require (gaps == before.gaps and backlog_ends == before.backlog_ends)
    or gaps == before.gaps + [remembered]
    or (before.gaps.size >= tuning.window and gaps == before.gaps[1..] + [remembered])

  claim keeps_up(before.arrived + [gap], gaps, backlog_ends - at, tuning.window) by {
    prove every normal: Gap {
      if before.gaps.size > 0 {
        gaps_since_over(before.gaps[1..], normal)
          == min(gaps_since_over(before.gaps, normal), before.gaps.size - 1)
      }
    } by {
      if before.gaps.size > 0 { dropping_the_oldest(before.gaps, normal) }
    }
  }
}

proof fn dropping_the_oldest(gaps: [Gap], normal: Gap) {
  require gaps.size > 0

  claim gaps_since_over(gaps[1..], normal) == min(gaps_since_over(gaps, normal), gaps.size - 1)

  if gaps.size > 1 { dropping_the_oldest(gaps[..gaps.size - 1], normal) }
}

proof fn a_plain_gap_is_kept_whole(before: Peer, gap: Gap, tuning: Tuning) {
  require before.follows(tuning)

  claim if is_plain(before.arrived + [gap], tuning.expected_spacing) {
    before.gaps == before.arrived.last_items(tuning.window)
      and before.rhythm.cut_down(gap, tuning.tiny_delay) == gap
      and gap >= before.rhythm.usual / 2
      and gap >= tuning.expected_spacing / 2
  }

  if is_plain(before.arrived + [gap], tuning.expected_spacing) {
    prove is_plain(before.arrived, tuning.expected_spacing)
    prove every other in before.gaps { gap < other * 2 and other < gap * 2 }
  }
}

proof fn sliding_sets_no_record(gaps: [Gap], new: Gap, slid: [Gap]) {
  require slid.size <= 1 << 48
  require slid == gaps + [new] or (gaps.size > 0 and slid == gaps[1..] + [new])

  claim if slid.size >= 2 {
    any gap in gaps { gap >= Rhythm.of(slid).longest }
  }
}
