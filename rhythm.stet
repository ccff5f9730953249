// The statistics: what a list of gaps between heartbeats says about a peer, and how suspicious a
// silence is in that light. Everything is in whole microseconds, so no rounding can make a score
// dip.

must not panic

pub type Gap = Duration where it >= 0s

// A delay that's never worth worrying about. It keeps a very regular peer's spread away from zero.
pub type TinyDelay = Duration where it >= 1ms

// A score is counted in thousandths of a point.
pub const point = 1000

pub data Rhythm {
  // The mean gap, without the longest.
  usual: Gap,
  // The longest gap that's ordinary for this peer.
  longest: Gap,
} where usual <= longest

// Sets the single longest gap aside, since it may have been an outage, and describes the rest.
// Setting more aside, as a median or a percentile does, would hide a slow link's occasional stalls.
pub fn Rhythm.of(gaps: [Gap]) -> Rhythm {
  require gaps.size >= 2

  // `longest` is the second longest gap.
  claim gaps.count(gap => gap > result.longest) <= 1
  claim gaps.count(gap => gap >= result.longest) >= 2

  // `usual` is the mean of all but the longest gap, rounded down.
  claim gaps.max() is some(top)
    and result.usual.micros() == (gaps.sum(gap => gap.micros()) - top.micros()) / (gaps.size - 1)
  claim any gap in gaps { gap <= result.usual }

  var set_aside: Gap = gaps[0], longest: Gap = 0s, total: i128 = 0
  for at in 1..gaps.size {
    // `set_aside` is the longest gap so far. The proof is much slower without the first line.
    invariant gaps[..at].count(gap => gap > set_aside) == 0
    invariant gaps[..at].count(gap => gap >= set_aside) >= 1
    invariant gaps[..at].count(gap => gap > longest) <= 1
    invariant total + set_aside.micros() == gaps[..at].sum(gap => gap.micros())

    // This is why the mean is never above `longest`.
    invariant 0 <= total <= (at - 1) * longest.micros()

    kept = min(gaps[at], set_aside)
    set_aside = max(gaps[at], set_aside)
    longest = max(longest, kept)
    total += kept.micros()
  }

  Rhythm { usual: Int(total / (gaps.size - 1)) * 1us, longest }
}

// Returns how much further silence earns one point: the peer's own lateness, plus a margin that
// even a perfectly punctual peer gets.
pub fn Rhythm.spread(self, tiny_delay: TinyDelay) -> Duration {
  claim result >= tiny_delay

  @longest - @usual + max(@usual / 2, tiny_delay)
}

// Returns how many spreads the silence has lasted beyond both the longest ordinary gap and the
// allowance for stalls, in thousandths.
pub fn Rhythm.score(self, silence: Gap, tiny_delay: TinyDelay, allowance: Gap = 0s) -> Int {
  spec earned = max(silence.micros() - max(@longest, allowance).micros(), 0) * point
  spec spread = @spread(tiny_delay).micros()

  claim result >= 0 and result * spread <= earned < (result + 1) * spread

  allowed = max(@longest, allowance)
  if silence <= allowed { return 0 }

  overdue = silence - allowed
  Int(i128(overdue.micros()) * point / @spread(tiny_delay).micros())
}

// How long a silence has to last in order to score five points, in microseconds.
pub spec fn Rhythm.time_to_notice(self, tiny_delay: TinyDelay, allowance: Gap) -> Int {
  margin = max(@usual.micros() / 2, tiny_delay.micros())
  max(@longest, allowance).micros() + 5 * (@longest.micros() - @usual.micros() + margin)
}

// Returns a gap as it should be remembered. A long one is cut down to the silence that scores two
// points, so its length teaches nothing. If long gaps keep coming, the limit rises with the rhythm,
// and so a peer that really has slowed down is learned in a few steps.
pub fn Rhythm.cut_down(self, gap: Gap, tiny_delay: TinyDelay) -> Gap {
  // A gap that scores under two points is kept whole, and no gap is remembered as scoring more.
  claim result <= gap and @score(result, tiny_delay) <= 2 * point
  claim result == gap or @score(result, tiny_delay) == 2 * point

  min(gap, @longest + @spread(tiny_delay) * 2)
}
