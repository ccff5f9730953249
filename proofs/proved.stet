// Lemmas for the claims in proved.stet.

part of proved

proof fn a_held_score_never_falls(known: Peer, earlier: Moment, later: Moment) {
  require earlier <= later

  claim known.held_score(earlier) <= known.held_score(later)
}

proof fn holding_adds_just_the_score(
  before: Peer,
  after: Peer,
  tiny_delay: TinyDelay,
  now: Moment,
  at: Moment,
) {
  require is_held_peer(before, after, tiny_delay, now)

  claim after.held_score(at)
    == max(before.held_score(at), before.score_under(tiny_delay, min(at, now)))

  less_delay_never_scores_less(before, tiny_delay, tiny_delay, min(at, now), max(at, now))
  prove every hold: Hold { after.held_by(hold, at) == before.held_by(hold, at) }
  prove every more: Hold, less: Hold {
    if more.covers(less) { before.held_by(more, at) >= before.held_by(less, at) }
  } by {
    if more.covers(less) {
      less_delay_never_scores_less(before, more.tiny_delay, less.tiny_delay, at, at)
    }
  }
}

proof fn less_delay_never_scores_less(
  known: Peer,
  less: TinyDelay,
  more: TinyDelay,
  earlier: Moment,
  later: Moment,
) {
  require less <= more, earlier <= later

  claim known.score_under(less, later) >= known.score_under(more, earlier)

  prove known.rhythm.spread(less) <= known.rhythm.spread(more)
}

proof fn the_formula_gives_5_in_time(known: Peer, tiny_delay: TinyDelay, now: Moment) {
  spec time_to_notice = known.rhythm.time_to_notice(tiny_delay, known.stalls.allowance())

  claim (known.score_under(tiny_delay, now) >= 5000)
    == (known.silence(now).micros() >= time_to_notice)
}
