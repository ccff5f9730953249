// The claims that compare calls, or that speak of the harm to avoid, in order of subject. Most
// claims about one call are on its function.

part proofs/proved

import ./peer {
  Hold, Peer, gaps_since_over, is_a_bounded_step, is_held_peer, is_next_window, is_plain,
  time_since_over,
}
import ./quietpeer { BadSetting, Detector, Suspicion }
import ./rhythm { Gap, Rhythm, TinyDelay }

// --- A heartbeat with no run number ---

pub fn a_heartbeat_ends_just_its_own_peers_silence(
  edit detector: Detector,
  name: [u8],
  at: Moment,
) {
  claim detector.peer_named(name) is some(known)
    and known.last_heard == max(at, (old detector).peer_named(name)?.last_heard else at)
  claim if (old detector).peer_named(name) is some(before) and at <= before.last_heard {
    identical(detector.peer_named(name), (old detector).peer_named(name))
  }

  claim detector.has_had_a_number_from(name) == (old detector).has_had_a_number_from(name)
  claim every other: List<u8> {
    other == name or identical(detector.peer_named(other), (old detector).peer_named(other))
  }

  detector.heartbeat(name, at)
}

pub fn a_heartbeats_gap_goes_to_the_window(edit detector: Detector, name: [u8], at: Moment) {
  // This ties what's claimed of a peer's past gaps to the times that the caller gave.
  claim detector.gaps_from(name) == match (old detector).peer_named(name) {
    some(before) if at > before.last_heard => before.arrived + [at - before.last_heard]
    else => (old detector).gaps_from(name)
  }

  claim if (old detector).peer_named(name) is some(before) and at > before.last_heard {
    detector.peer_named(name) is some(known)
      and is_next_window(before, known.gaps, at - before.last_heard, detector.tuning_in_use())
  }

  detector.heartbeat(name, at)
}

// However late it is, it makes no gap ordinary that's longer than all those before it. Nor does it
// make the next death take much longer to notice.
pub fn one_heartbeat_teaches_little(edit detector: Detector, name: [u8], at: Moment) {
  claim if (old detector).peer_named(name) is some(before) and not before.is_newcomer() {
    detector.peer_named(name) is some(known)
      and any gap in before.gaps { gap >= known.rhythm.longest }
  }

  claim if (old detector).peer_named(name) is some(before) {
    detector.peer_named(name) is some(known)
      and known.stalls.allowance() <= before.stalls.allowance()
      and is_a_bounded_step(
        before,
        known.rhythm,
        max(at - before.last_heard, 0s),
        detector.settings().tiny_delay,
      )
  }

  detector.heartbeat(name, at)
}

// --- What is reported ---

pub proof fn the_spacings_are_those_that_arrived(detector: Detector, name: [u8], now: Moment) {
  spec arrived = detector.gaps_from(name)
  spec recent = arrived.last_items(detector.settings().window)

  require arrived.size >= 2 and is_plain(arrived, detector.settings().expected_spacing)

  claim detector.suspicion(name, now) is some(found)
    and recent.max() is some(top)
    and found.usual_spacing.micros()
      == (recent.sum(gap => gap.micros()) - top.micros()) / (recent.size - 1)
    and found.is_newcomer == (arrived.size < 10)
    and recent.count(gap => gap > found.longest_spacing) <= 1
    and (found.is_newcomer or recent.count(gap => gap >= found.longest_spacing) >= 2)
}

// Nothing is held in a detector whose tiny delay has never been changed.
pub proof fn a_score_is_the_formulas_unless_it_is_held(
  detector: Detector,
  name: [u8],
  now: Moment,
) {
  claim if not detector.has_been_changed() {
    detector.held_score(name, now) == 0 and not detector.is_held(name, now)
  }

  claim if detector.suspicion(name, now) is some(found) {
    rhythm = Rhythm { usual: found.usual_spacing, longest: found.longest_spacing }
    found.score
      == if detector.is_held(name, now) {
        detector.held_score(name, now)
      } else {
        rhythm.score(found.silence, detector.settings().tiny_delay, found.stall_allowance)
      }
  }
}

// --- A score never falls while the silence lasts ---

pub proof fn a_score_never_falls(detector: Detector, name: [u8], earlier: Moment, later: Moment) {
  require earlier <= later

  claim if detector.suspicion(name, earlier) is some(first) {
    detector.suspicion(name, later) is some(second) and first.score <= second.score
  }

  if detector.peer_named(name) is some(known) { a_held_score_never_falls(known, earlier, later) }
}

// What was scored up to `now` is held, and no later change lowers what's held.
pub fn a_change_never_lowers_a_score(
  edit detector: Detector,
  tiny_delay: Duration,
  now: Moment,
  name: [u8],
  earlier: Moment,
  later: Moment,
) fails BadSetting {
  proved require earlier <= later

  claim detector.held_score(name, later) >= (old detector).held_score(name, earlier)
  claim if succeeds and earlier <= now and (old detector).suspicion(name, earlier) is some(first) {
    detector.held_score(name, later) >= first.score
      and detector.suspicion(name, later) is some(second)
      and second.score >= first.score
  }

  detector.set_tiny_delay(tiny_delay, now)
  proof if (old detector).peer_named(name) is some(before)
      and detector.peer_named(name) is some(after) {
    holding_adds_just_the_score(before, after, (old detector).settings().tiny_delay, now, earlier)
    a_held_score_never_falls(after, earlier, later)
  }
}

// --- The same silence counts for more from a punctual peer ---

pub proof fn silence_counts_for_more_from_the_punctual(
  punctual: Rhythm,
  erratic: Rhythm,
  punctual_allowance: Gap,
  erratic_allowance: Gap,
  silence: Gap,
  tiny_delay: TinyDelay,
) {
  require punctual.longest <= erratic.longest
  require punctual.longest - punctual.usual <= erratic.longest - erratic.usual
  require punctual_allowance <= erratic_allowance

  spec high = punctual.score(silence, tiny_delay, punctual_allowance)
  spec low = erratic.score(silence, tiny_delay, erratic_allowance)
  spec spread = punctual.spread(tiny_delay)
  spec lead = max(erratic.longest, erratic_allowance) - max(punctual.longest, punctual_allowance)

  claim high >= low
  claim if lead >= spread and high >= 1000 { high >= low + 1000 }
  claim if lead.micros() * 1000 >= spread.micros() and high > 0 { high > low }

  prove spread <= erratic.spread(tiny_delay)
}

// The same, from two peers' heartbeats to their scores. One peer's recent gaps are all from
// `shortest` to `longest`. The other's are no slower on average, but two of them are beyond that
// range by its width, and by `extra` more.
pub proof fn silence_counts_for_less_from_a_jittery_peer(
  detector: Detector,
  punctual: [u8],
  jittery: [u8],
  punctual_now: Moment,
  jittery_now: Moment,
  shortest: Gap,
  longest: Gap,
  extra: Gap,
) {
  spec settings = detector.settings()
  spec even = detector.gaps_from(punctual).last_items(settings.window)
  spec uneven = detector.gaps_from(jittery).last_items(settings.window)
  spec late = 2 * longest.micros() - shortest.micros() + extra.micros()

  require even.size >= 10 and is_plain(detector.gaps_from(punctual), settings.expected_spacing)
  require is_plain(detector.gaps_from(jittery), settings.expected_spacing)
  require every gap in even { shortest <= gap <= longest }
  require uneven.sum(gap => gap.micros()) <= uneven.size * longest.micros()
  require uneven.count(gap => gap.micros() >= late) >= 2

  claim if detector.suspicion(punctual, punctual_now) is some(high)
      and detector.suspicion(jittery, jittery_now) is some(low)
      and high.silence == low.silence
      and high.stall_allowance == 0s
      and not detector.is_held(jittery, jittery_now) {
    high.score >= low.score
      and if high.score > 0
          and extra.micros() * 1000 >= longest.micros() + settings.tiny_delay.micros() {
            high.score > low.score
          }
  }

  the_spacings_are_those_that_arrived(detector, punctual, punctual_now)
  the_spacings_are_those_that_arrived(detector, jittery, jittery_now)
  if detector.suspicion(punctual, punctual_now) is some(high)
      and detector.suspicion(jittery, jittery_now) is some(low) {
    prove shortest <= high.usual_spacing and high.longest_spacing <= longest
    prove low.usual_spacing <= longest
    prove low.longest_spacing.micros() >= late
    silence_counts_for_more_from_the_punctual(
      Rhythm { usual: high.usual_spacing, longest: high.longest_spacing },
      Rhythm { usual: low.usual_spacing, longest: low.longest_spacing },
      0s,
      low.stall_allowance,
      high.silence,
      settings.tiny_delay,
    )
  }
}

// The same for gaps that needn't be plain. The lossy peer's may be of any length above the pace.
pub proof fn silence_never_counts_for_more_from_a_lossy_peer(
  detector: Detector,
  punctual: [u8],
  lossy: [u8],
  punctual_now: Moment,
  lossy_now: Moment,
  pace: Gap,
) {
  require pace <= detector.settings().expected_spacing
  require every gap in detector.gaps_from(punctual) { gap == pace }
  require every gap in detector.gaps_from(lossy) { gap >= pace }

  claim if detector.suspicion(punctual, punctual_now) is some(high)
      and detector.suspicion(lossy, lossy_now) is some(low)
      and high.silence == low.silence
      and high.stall_allowance == 0s
      and not high.is_newcomer
      and not detector.is_held(lossy, lossy_now) {
    high.score >= low.score
  }

  if detector.suspicion(punctual, punctual_now) is some(high)
      and detector.suspicion(lossy, lossy_now) is some(low)
      and not high.is_newcomer {
    prove detector.gaps_from(punctual).count(gap => gap > pace) == 0
    prove high.longest_spacing <= pace
    prove high.usual_spacing >= pace
    prove low.usual_spacing >= pace
    silence_counts_for_more_from_the_punctual(
      Rhythm { usual: high.usual_spacing, longest: high.longest_spacing },
      Rhythm { usual: low.usual_spacing, longest: low.longest_spacing },
      0s,
      low.stall_allowance,
      high.silence,
      detector.settings().tiny_delay,
    )
  }
}

// --- A tiny delay condemns nobody, and a death is noticed ---

pub proof fn a_tiny_delay_condemns_nobody(detector: Detector, name: [u8], now: Moment) {
  claim if detector.suspicion(name, now) is some(found)
      and found.silence
        <= found.usual_spacing + max(detector.settings().tiny_delay, found.usual_spacing / 2) {
    found.score <= 1000 or detector.is_held(name, now)
  }
}

pub proof fn a_death_is_noticed(detector: Detector, name: [u8], now: Moment) {
  claim if detector.suspicion(name, now) is some(found)
      and found.silence.micros()
        >= max(found.longest_spacing, found.stall_allowance).micros()
          + 5 * found.longest_spacing.micros()
          + 5 * detector.settings().tiny_delay.micros() {
    found.score >= 5000
  }

  scores_5_after_time_to_notice(detector, name, now)
}

// This is what `time_to_notice` means.
pub proof fn scores_5_after_time_to_notice(detector: Detector, name: [u8], now: Moment) {
  claim if detector.suspicion(name, now) is some(found) {
    (found.score >= 5000)
      == (found.silence.micros() >= detector.time_to_notice(name)
        or detector.held_score(name, now) >= 5000)
  }

  if detector.peer_named(name) is some(known) {
    the_formula_gives_5_in_time(known, detector.settings().tiny_delay, now)
  }
}

// --- An outage doesn't leave the detector slow to notice the next ---

// This goes from the heartbeats to the score. The limit doesn't depend on whether there was an
// outage, nor on its length, nor on when it came.
pub proof fn a_death_is_noticed_in_time_despite_an_outage(
  detector: Detector,
  name: [u8],
  now: Moment,
  shortest: Gap,
  normal: Gap,
) {
  require shortest <= detector.settings().expected_spacing
  require every gap in detector.gaps_from(name) { gap >= shortest }
  require detector.gaps_from(name).count(gap => gap > normal) <= 1

  spec expected = detector.settings().expected_spacing.micros()
  spec margin = max(shortest.micros() / 2, detector.settings().tiny_delay.micros())

  claim if detector.suspicion(name, now) is some(found) {
    allowed = if found.is_newcomer { 2 * max(normal.micros(), expected) } else { normal.micros() }
    found.silence.micros()
        < max(allowed, found.stall_allowance.micros()) + 5 * (allowed - shortest.micros() + margin)
      or found.score >= 5000
  }

  if detector.suspicion(name, now) is some(found) {
    prove found.usual_spacing >= shortest
    prove found.longest_spacing.micros()
      <= if found.is_newcomer { 2 * max(normal.micros(), expected) } else { normal.micros() }
    scores_5_after_time_to_notice(detector, name, now)
  }
}

// This compares before and after. It holds for any history, even one whose window already has a
// long gap, which the outage then makes ordinary.
pub fn an_outage_delays_the_next_notice_by_a_bounded_step(
  edit detector: Detector,
  name: [u8],
  at: Moment,
) {
  spec was = (old detector).time_to_notice(name)

  claim detector.suspicion(name, at)?.score == 0

  // The 3 microseconds come from halving an odd spacing.
  claim if (old detector).suspicion(name, at) is some(before) and before.stall_allowance == 0s {
    detector.time_to_notice(name) <= 5 * was + 3
      and if not before.is_newcomer and before.silence >= before.longest_spacing {
        10 * detector.time_to_notice(name) <= 34 * was
      }
  }

  detector.heartbeat(name, at)
}

// Nothing that came before a spell of steady heartbeats can outlast it.
pub proof fn the_past_is_soon_forgotten(detector: Detector, name: [u8], now: Moment, normal: Gap) {
  require not detector.has_had_a_number_from(name)
  require time_since_over(detector.gaps_from(name), normal)
    > 5m.micros() + 2 * detector.settings().window * normal.micros()

  claim detector.suspicion(name, now) is some(found)
    and not found.is_newcomer
    and found.longest_spacing <= normal

  prove gaps_since_over(detector.window_of(name), normal) >= detector.settings().window
  prove detector.window_of(name).count(gap => gap > normal) == 0
}

// This holds after any history, and so for any number of them.
pub fn a_restart_or_an_outage_is_never_learned(
  edit detector: Detector,
  name: [u8],
  at: Moment,
  run: u64,
) {
  spec settings = (old detector).settings()
  spec limit = max(settings.longest_stall.micros(), 4 * settings.expected_spacing.micros())

  claim if (old detector).suspicion(name, at) is some(before)
      and (old detector).last_run_from(name) is some(last_run)
      and (run != last_run or before.silence.micros() > limit) {
    detector.suspicion(name, at) is some(after)
      and after.score == 0
      and after.usual_spacing == before.usual_spacing
      and after.longest_spacing == before.longest_spacing
      and after.stall_allowance <= before.stall_allowance
  }

  detector.heartbeat_with_run(name, at, run)
}

// --- The stall allowance ---

// Whatever is taken for a stall, an allowance also needs two gaps that really were as long.
pub proof fn an_allowance_takes_two_real_stalls(detector: Detector, name: [u8], now: Moment) {
  spec settings = detector.settings()

  claim if detector.suspicion(name, now) is some(found) and found.stall_allowance > 0s {
    detector.stalls_from(name).count(stall => stall >= found.stall_allowance) >= 2
      and detector.gaps_from(name).count(gap => gap >= found.stall_allowance) >= 2
      and found.stall_allowance <= max(settings.longest_stall, settings.expected_spacing * 4)
  }
}

// So for such a peer, each claim that speaks of an allowance says just the same without it.
pub proof fn a_peer_without_numbers_has_no_allowance(detector: Detector, name: [u8], now: Moment) {
  require not detector.has_had_a_number_from(name)

  claim if detector.suspicion(name, now) is some(found) {
    found.stall_allowance == 0s and found.restarts == 0
  }
}

// --- Changing the tiny delay ---

// A change that's refused changes nothing at all.
pub fn a_change_loses_no_history(edit detector: Detector, tiny_delay: Duration, now: Moment)
    fails BadSetting {
  claim if fails { identical(detector, old detector) }
  claim every name: List<u8>, at: Moment {
    match (old detector).suspicion(name, at) {
      none => detector.suspicion(name, at) is none
      some(before) => detector.suspicion(name, at) is some(after)
        and after == Suspicion { ..before, score: after.score }
    }
  }

  detector.set_tiny_delay(tiny_delay, now)
}

// A value that has been replaced has no say over any time after the change. So however the changes'
// dates are ordered, one adds nothing to what's held but the scores that were given up to its own.
pub fn a_replaced_value_counts_only_until_the_change(
  edit detector: Detector,
  tiny_delay: Duration,
  now: Moment,
  name: [u8],
  at: Moment,
) fails BadSetting {
  claim if succeeds and (old detector).suspicion(name, min(at, now)) is some(reached) {
    detector.held_score(name, at) == max(reached.score, (old detector).held_score(name, at))
  }

  detector.set_tiny_delay(tiny_delay, now)
  proof if (old detector).peer_named(name) is some(before)
      and detector.peer_named(name) is some(after) {
    holding_adds_just_the_score(before, after, (old detector).settings().tiny_delay, now, at)
    a_held_score_never_falls(before, min(at, now), at)
  }
}
