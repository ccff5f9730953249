// A peer's latest stalls. They're kept apart from its window, at their full length and for longer,
// so that a rare one can be allowed for without making every gap look erratic.

must not panic

import ./rhythm { Gap }

const most_kept = 16

pub data Stall { length: Gap, ended: Moment }

pub type Stalls {
  // The oldest is first.
  pub readonly kept: List<Stall> = [],
  // The length of every stall that was ever added. It's for claims, and is never stored.
  pub readonly ever: ProofOnly<List<Gap>> = proof_only([]),
}
  claim @kept.size <= 16

  // It never holds more long stalls than really came.
  claim every length: Gap {
    @kept.count(stall => stall.length >= length) <= @ever.count(each => each >= length)
  }

pub fn Stalls.new() -> Stalls { Stalls {} }

pub fn Stalls.add(edit self, stall: Stall) {
  claim @kept == (old @kept + [stall]).last_items(16)
  claim @ever == old @ever + [stall.length]

  if @kept.size == most_kept { _ = @kept.remove(0) }
  @kept.push(stall)
  @ever = proof_only(@ever + [stall.length])
}

pub fn Stalls.drop_old(edit self, now: Moment, memory: Gap) {
  claim @kept == (old @kept).filter(stall => now - stall.ended <= memory)
  claim @ever == old @ever
  claim @allowance() <= (old self).allowance()

  @kept.retain(stall => now - stall.ended <= memory)
}

// Returns the length of the second longest stall, or zero if there are fewer than two.
pub fn Stalls.allowance(self) -> Gap {
  claim @kept.count(stall => stall.length > result) <= 1
  claim result == 0s or @kept.count(stall => stall.length >= result) >= 2

  var longest: Gap = 0s, second: Gap = 0s
  for at, stall in @kept {
    invariant @kept[..at].count(each => each.length > longest) == 0
    invariant @kept[..at].count(each => each.length > second) <= 1
    invariant longest == 0s or @kept[..at].count(each => each.length >= longest) >= 1
    invariant second == 0s or @kept[..at].count(each => each.length >= second) >= 2

    second = max(second, min(stall.length, longest))
    longest = max(longest, stall.length)
  }

  second
}
