# How a peer is scored

This page gives the formula, what the detector learns from each kind of gap, and where that falls short.
A *gap* is the time between two of a peer's heartbeats, and its *window* is its latest gaps.
[README.md](../README.md#settings) lists the settings, and the figures here are for their defaults.

## The score

The longest gap in a peer's window is set aside. Of the rest, the mean is its *usual* spacing and
the largest is its *longest* spacing.

    spread = (longest - usual) + max(usual / 2, TinyDelay)
    score  = max(silence - max(longest, allowance), 0) / spread

The *allowance* is for stalls. It's zero without [run numbers](#run-numbers), and the rest of this
section is about a peer that gives none.

A score isn't a probability. 0 means that such a silence is ordinary for this peer, and **5 is a
good score to evict at**. With the default settings:

| Peer | Usual | Longest | Scores 1 after | Scores 5 after |
|-|-|-|-|-|
| Punctual | 1s | 1s | 1.5s | 3.5s |
| Erratic, or a newcomer | 1s | 2s | 3.5s | 9.5s |

- **Outages.** A gap is remembered as no longer than the silence that scores 2, and one such gap is
  set aside. But the gap that it displaces then counts as ordinary. So two long gaps within the
  window are a habit, and a lost heartbeat may be the first of them. A punctual 1s peer that has lost
  one heartbeat scores 5 after 3.5s, and after 9.48s once it has also had an outage, until the first
  of the two leaves the window. After ten crashes of 300s in a row, a death takes about 12 minutes.
- **Stalls that keep coming** on an otherwise punctual link are learned only if the last two are
  still in the window when the next begins. That takes a stall in every `Window / 2` gaps, which is
  75 by default. Even then it goes in steps: a 1s peer scores 5 at its first two stalls if they last
  6s, as when it stalls once a minute, or at its first six if they last a minute. **A rarer stall is
  never learned,** and scores 5 every time. For such a link, set `Window` to at least twice the most
  heartbeats that the peer *sends* from the start of one stall to the start of the next. That's enough
  whether the held-up ones are lost or arrive in a rush. For a 1s peer, that's 120 if it stalls once a
  minute, which the default covers, and 240 if it stalls every two minutes.
- **Backlogs.** A rush of held-up heartbeats ends the silence, but isn't learned as the rhythm. It has
  as long as the outage lasted to drain, but never over 5 minutes, which isn't a setting. After that
  it's taken for the peer's new pace, so the peer may score 5 when it goes back to its old one.
- **A backlog at the start.** If the daemon starts during a backlog, it takes that for the peer's pace.
  A 1s peer whose first 60 gaps are 100ms scores 9 at each of its first two gaps of 1s, and under 5 from
  then on.
- **A slow catch-up.** Whether a peer is punctual or erratic is judged by its window alone, so a link
  that takes longer than that to catch up needs a longer window. A 1s peer that keeps stalling for 90s
  and catching up at two a second looks punctual, and scores 5 after 1.75s. It sends 180 heartbeats
  from one stall to the next, so it needs a `Window` of 360, like any link whose stalls are that rare.
- **Duplicates.** A second copy of a heartbeat that arrives later counts as another heartbeat. If each
  of a 1s peer's comes twice, its usual spacing is about 0.5s, and it scores 5 after 4.8s.
- **Batches.** Heartbeats that come in batches skew the usual spacing, since most of each batch is taken
  for a backlog. If a 1s peer's come ten at a time, its usual spacing is about 5s.
- **Newcomers.** Until a peer has 10 gaps, its longest spacing is at least twice its usual or the
  expected one, whichever is more. Until it has 2, its usual spacing is the expected one.
- **A newcomer that's much faster than expected** looks like a backlog at first, so it stays a newcomer
  for longer. With an `ExpectedSpacing` of 60s, a 1s peer still is one after 55 gaps. Its usual spacing is
  given as 60s, and its death takes 9m30s to score 5. That's the price of giving the slowest peer's spacing.
  With run numbers, two gaps of 4 minutes also count as stalls then, and give it an allowance as long.

## Run numbers

From times alone, a stall and a crash look alike. So have each peer pick a number from 0 to 2^64 - 1
afresh whenever it starts, as with `rand.Uint64()`, and send that in every heartbeat:

```go
if err := detector.HeartbeatWithRun("ash", time.Now(), run); err != nil {
	return err
}
```

Each `Suspicion` then gives the peer's `StallAllowance`, and its `Restarts` since it became known.

Where a heartbeat and the one before it both have a number, the gap between them is the first of these
that fits. Any other gap is ordinary.

| Kind | When | What's learned |
|-|-|-|
| Restart | The numbers differ. | Nothing. The peer keeps its history. |
| Outage | It's longer than both `LongestStall` and four times `ExpectedSpacing`. | Nothing. |
| Stall | It scores 2 or more with no allowance. | It goes to the window, and is also remembered at its full length. |
| Ordinary | Otherwise. | It goes to the window. |

A peer keeps its latest 16 stalls. At each of its heartbeats, those that ended more than `StallMemory`
earlier are dropped. Its allowance is the second longest, or zero if it has fewer than two. So a 1s peer
that stalls for 6s every five minutes scores 5 at the first two stalls only, and from then on after 8.5s
of silence. After any number of crashes or outages, a punctual one still scores 5 after 3.5s.

What's said above of outages and stalls differs in these ways, and the rest still holds:

- **Restarts and outages never make a habit,** nor make a lost heartbeat ordinary. Either may still be
  followed by a backlog. But a link that keeps stalling for longer than `LongestStall` scores 5 every
  time, whatever the `Window`, and a peer whose very spacing is that long is never learned. Raise
  `LongestStall` for the first, and `ExpectedSpacing` for the second.
- **A stall is learned in one step,** at its second coming, and needs no longer `Window`. The price is
  that a death then takes longer to notice. An allowance of 30s makes that 32.5s for an otherwise
  punctual 1s peer, and lasts for up to `StallMemory`, and not just a window.
- **Stalls that come often are learned by the window too,** which widens the spread, so a death takes far
  longer than that. A 1s peer that stalls for 30s each minute ends with a longest spacing and an allowance
  of 30s, and scores 5 only after 176s.
- **A link that stalls often can lose its allowance,** since a gap that the window has learned is no longer
  a stall. A 1s peer that has stalled for 6s each minute for two hours has none. If its next stall comes
  45s late, that scores 10.
- **A stall that comes less than twice in `StallMemory` is still never learned.** The last two have to
  be remembered when the next begins, so by default that takes one about every half hour.
- **A partition's shorter gaps are taken for stalls,** since the peer hasn't restarted. Two of 25s give
  it an allowance of 25s.
- **A lost heartbeat can be a stall,** since it scores 2 from a perfectly punctual peer. Small stalls
  count toward the 16, and can push long ones out. Say that a 1s peer loses eight single heartbeats, about
  2.5 minutes apart, between one stall of 6s and the next. Then it scores 5 at every stall. With seven, it
  does at only the first two.
- **One late heartbeat from an old run counts as two more restarts,** so the numbers 1, 2, 1, 2 give three.
- A greater allowance counts as more erratic, as well as what's in the window.

Code from before run numbers compiles as it is, unless it lists the fields of `Settings` or `Suspicion`
by position. If it doesn't start from `DefaultSettings`, `LongestStall` and `StallMemory` are zero.

## Changing the tiny delay

To give every peer more slack while the network is congested, and to take it back afterwards:

```go
usual := detector.Settings().TinyDelay
if err := detector.SetTinyDelay(2 * time.Second); err != nil {
	return err
}

// Once the congestion is over:
if err := detector.SetTinyDelay(usual); err != nil {
	return err
}
```

In between, a punctual 1s peer scores 5 after 11s, and not 3.5s. The new value counts at once, for known
peers and new ones: in the score, in how far a long gap is cut down, and in what's a stall. Every peer
keeps its history, and what's already remembered isn't judged again. A value under 1ms gives
`ErrBadSetting`, and changes nothing.

- **A raise doesn't take back a score,** since a score never falls while the silence lasts. Each peer's
  is *held* at what it was at the latest time that you asked about since the last change, until the peer
  is heard from or the new value gives more. So a punctual 1s peer that scored 3 after 2.5s stays at 3
  until 7s, and scores 5 after 11s. One that has reached 5 stays condemned until it's heard from.
- That latest time is one for all peers. If it's in a peer's future, as it can be when each has its own
  clock, the old value goes on counting for that peer until then, or until its next heartbeat. It adds
  nothing after that time, whatever changes follow. A question that fails doesn't count as asking.
- **Lowering it can condemn a peer at once,** if it's in a silence that only the slack excused. Once that
  score has been asked for, raising the value again doesn't take it back.
- **Long gaps that came under a raised value were cut down less,** so two of them make a peer look erratic
  until one leaves the window. Say that a punctual 1s peer has two gaps of 20s under a `TinyDelay` of 10s.
  Back at 100ms, its death takes 117s to score 5, and not 3.5s.

In Stet, it's `detector.set_tiny_delay(2s, now)`, where you supply that latest time.

## What it costs

With 10,000 peers, a heartbeat took about 0.65 µs, asking about all of them 2 ms,
and each peer about 2.2 KB. A peer's stalls take up to 0.3 KB more. A change of `TinyDelay` took about 0.1 ms.
