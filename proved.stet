// The rules in NOTES.md that compare calls, or that speak of the harm to avoid.

import ./peer { Peer, Tuning }
import ./quietpeer { Detector, Suspicion }
import ./rhythm { Gap, Rhythm, TinyDelay }

pub proof fn a_score_never_falls(detector: Detector, name: [u8], earlier: Moment, later: Moment) {
  require earlier <= later

  claim if detector.suspicion(name, earlier) is some(first) {
    detector.suspicion(name, later) is some(second) and first.score <= second.score
  }
}

pub proof fn silence_counts_for_more_from_the_punctual(
  punctual: Rhythm,
  erratic: Rhythm,
  silence: Gap,
  tiny_delay: TinyDelay,
) {
  require punctual.longest <= erratic.longest
  require punctual.longest - punctual.usual <= erratic.longest - erratic.usual

  spec high = punctual.score(silence, tiny_delay)
  spec low = erratic.score(silence, tiny_delay)
  spec spread = punctual.spread(tiny_delay)

  claim high >= low
  claim if erratic.longest - punctual.longest >= spread and high >= 1000 { high >= low + 1000 }

  prove spread <= erratic.spread(tiny_delay)
}

pub proof fn a_tiny_delay_condemns_nobody(detector: Detector, name: [u8], now: Moment) {
  claim if detector.suspicion(name, now) is some(found)
      and found.silence
        <= found.usual_spacing + max(detector.settings().tiny_delay, found.usual_spacing / 2) {
    found.score <= 1000
  }
}

pub proof fn a_death_is_noticed(detector: Detector, name: [u8], now: Moment) {
  claim if detector.suspicion(name, now) is some(found)
      and found.silence.micros()
        >= 6 * found.longest_spacing.micros() + 5 * detector.settings().tiny_delay.micros() {
    found.score >= 5000
  }
}

// This holds for as long as the outage is in the window, and not just on the heartbeat that ends
// it.
pub proof fn one_outage_is_never_ordinary(known: Peer, normal: Gap) {
  require not known.is_newcomer()
  require known.gaps.count(gap => gap > normal) <= 1

  claim known.rhythm.longest <= normal
}

// Rules 4 and 5, from the heartbeats to the score. The limit doesn't depend on whether there was an
// outage, nor on its length, nor on when it came.
pub proof fn a_death_is_noticed_in_time_despite_an_outage(
  detector: Detector,
  name: [u8],
  now: Moment,
  shortest: Gap,
  normal: Gap,
) {
  require shortest <= detector.settings().expected_spacing
  require every gap in detector.gaps_from(name) { gap >= shortest }
  require detector.gaps_from(name).count(gap => gap > normal) <= 1

  spec expected = detector.settings().expected_spacing.micros()
  spec margin = max(shortest.micros() / 2, detector.settings().tiny_delay.micros())

  claim if detector.suspicion(name, now) is some(found) {
    allowed = if found.is_newcomer { 2 * max(normal.micros(), expected) } else { normal.micros() }
    found.silence.micros() < allowed + 5 * (allowed - shortest.micros() + margin)
      or found.score >= 5000
  }

  if detector.suspicion(name, now) is some(found) {
    prove found.usual_spacing >= shortest
    prove found.longest_spacing.micros()
      <= if found.is_newcomer { 2 * max(normal.micros(), expected) } else { normal.micros() }
    scores_5_after_time_to_notice(detector, name, now)
  }
}

// How long a silence a peer needs in order to score 5, in microseconds.
pub spec fn time_to_notice(found: Suspicion, detector: Detector) -> Int {
  usual = found.usual_spacing.micros()
  longest = found.longest_spacing.micros()
  longest + 5 * (longest - usual + max(usual / 2, detector.settings().tiny_delay.micros()))
}

pub proof fn scores_5_after_time_to_notice(detector: Detector, name: [u8], now: Moment) {
  claim if detector.suspicion(name, now) is some(found) {
    (found.score >= 5000) == (found.silence.micros() >= time_to_notice(found, detector))
  }
}
