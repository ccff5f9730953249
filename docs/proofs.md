# The proofs in full

[README.md](../README.md#whats-proved) says in short what's proved and what's only tested. This page gives
the exact terms of each proof, in the words that [scores.md](scores.md) defines.

The proofs cover the Stet code, for any settings and any order of calls. They stop where Go begins.

**Run numbers**
- Each gap is of the kind that [the table of kinds](scores.md#run-numbers) gives, and just the restarts are counted. A heartbeat
  that's ignored changes nothing, whatever its number.
- A restart or an outage ends the silence. It leaves the window and both spacings as they were, and
  doesn't raise the allowance, however many have come before.
- Stalls are kept and dropped as is said there, and the allowance is the second longest that's kept.
- An allowance is never more than the second longest stall that the peer has had, nor more than
  `LongestStall` or four times `ExpectedSpacing`, whichever is more.
- A peer that has never given a number has no allowance and no restarts.

Unless a rule below says otherwise, it holds with or without run numbers, and a condition on a peer's
gaps is on all of them since it became known, not just those in its window. With run numbers, restarts
and outages don't count as gaps. So where a rule allows one outage, such a peer may have one stall, and
any number of restarts and outages.

**Changing the tiny delay**
- A change is accepted just when the value is at least 1ms, and leaves the other settings alone. One
  that's refused changes nothing.
- A change leaves each peer's window and stalls as they were, and all that's reported of it but the score.
- Each change has a date. A score that was given for that time or an earlier one never falls while the
  silence lasts, however many changes follow.
- A score is the formula's with the present `TinyDelay`, unless more is held. For any time, a change
  adds nothing to what's held but the peer's score for that time or the change's date, whichever is earlier.
  Any heartbeat that isn't ignored ends the hold, and nothing is held in a detector that's never been changed.

Go dates a change by the latest time that you asked about since the last one, for any peer. That's only
tested. If the date is in a peer's future, what's held can be a score that the peer hasn't reached yet,
so a raise may give it no slack until it's next heard from.

Below, `TinyDelay` means its present value.

**Settings and the window**
- Settings are accepted just when they're within their limits, and are kept as they were given.
- A gap enters the window whole if it scores under 2 when it ends, and otherwise as a silence that
  scores 2. That's by the formula with no allowance, so a gap that the allowance excused is cut down too.
- The oldest gap leaves a full window. No gap is skipped unless it's under half the usual spacing, or
  for a newcomer, half the expected one.
- Once a peer's window has 2 gaps, its usual spacing is their mean without the longest one. Its
  longest spacing is the window's second longest gap, or what a newcomer is given if that's more.
- Call a peer's gaps *plain* if each is less than twice every other, and is from half to four times
  `ExpectedSpacing`. Then none is cut down or skipped, so the window is just the last `Window` gaps
  that arrived. A single lost heartbeat is usually enough to break this.

**Scores**
- A peer's score never falls as time passes with no heartbeat from it. A heartbeat whose time is no
  later than its last one changes nothing, and nor does hearing from or forgetting another peer.
- A peer that's past its usual spacing by no more than `TinyDelay`, or by half that spacing, scores
  at most 1, unless a higher score is being held.
- Asking about all peers reports on each of them once, just as asking about it alone would.
- The library's Stet code never panics. Running out of memory ends the process, as it does in Go.

**Punctual and erratic peers,** under one `TinyDelay`, and unless the erratic one's score is being held
- For the same silence, a more erratic peer never scores more than a punctual one. More erratic means
  that none of its `longest`, its `longest - usual` and its allowance is smaller. If its
  `max(longest, allowance)` is greater by the punctual peer's spread, it scores at least 1 less, once
  the punctual one has reached 1.
- That it never scores more is proved from the two peers' heartbeats in two cases. In both, the
  punctual one is no longer a newcomer, and has no allowance.
  - Both have plain gaps. The punctual one's last `Window` gaps are all from `a` to `b`. The other's
    last `Window` average no more than `b`, but two of them are over `b` by at least `b - a`. If
    they're over by a further thousandth of `b + TinyDelay`, it scores less whenever the punctual one is
    above 0.
  - The punctual one's gaps are all the same, and no longer than `ExpectedSpacing`. The other's are
    never shorter than those, whatever it loses and however long its outages are.

**Outages and deaths**
- Any peer scores at least 5 once it's been silent for six times its longest spacing plus five times
  `TinyDelay`. An allowance adds as much as it's over the longest spacing.
- Once a peer is no longer a newcomer, no one heartbeat raises its longest spacing above every gap
  that was already in its window, so a single outage never sets it.
- Say that none of a peer's gaps has been under `a`, which is at most `ExpectedSpacing`, and that
  none but one outage has been over `b`. Then its death scores 5 within
  `b + 5 * (b - a + max(a / 2, TinyDelay))`, whenever the outage came and however long it was. For a
  newcomer, put twice `b` or twice `ExpectedSpacing`, whichever is more, in place of `b`. So with the
  defaults, a punctual 1s peer takes no more than 3.5s after an outage, or 9.5s as a newcomer. If a
  backlog followed the outage, `a` is near zero, and the proved limits are 6.5s and 12.5s. An allowance
  takes the place of the first `b`, if it's more.
- Whatever came before, a death just after an outage takes at most 3.4 times as long to score 5 as
  it would have just before. For a newcomer, or a heartbeat that isn't late, the limit is 5 times,
  plus 3µs of rounding. These limits are for one heartbeat. Later ones can add to the time. They
  don't hold for a stall with run numbers, which can set the allowance in one step, and they aren't
  proved for a peer that has an allowance. They leave out a held score, and a change of `TinyDelay`.
- No outage is held on to for long. Whatever came before, say that a peer has kept beating for more
  than `5 minutes + 2 * Window * b`, with no gap over `b` in that time. Then it isn't a newcomer, and its
  longest spacing is at most `b`. With the defaults, a punctual 1s peer is there in just over 10 minutes.
  This is only for a peer that has never given a number, since one that keeps restarting keeps its window.
