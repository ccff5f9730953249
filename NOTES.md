# Notes

## Open questions
- What if a short pause loses a heartbeat before it reaches the socket, as a frozen machine might? That
  looks just like a loss on the link, which rule 14 says to learn, while rule 10 says that a pause is
  never taken for a stall. There's no way to know, so it's learned, and README.md gives that as a limit.
  No ticket says what's short. It's taken to be up to 1s, or `ExpectedSpacing` if that's more.

## Rules that must always hold
1. A peer's score never falls while its silence lasts, even if `TinyDelay` is raised. The new value
   counts at once, but a score that has been reached is *held*, until the peer is heard from or the new
   value gives more. Where a held score clashes with rule 2 or 3, this one wins.
2. The same silence counts for more from a punctual peer than from an erratic one. A greater stall
   allowance counts as more erratic.
3. A tiny delay condemns nobody.
4. One outage, however long, doesn't leave the detector slow to notice the next.
5. A peer that has died is noticed, even if it's a newcomer. `watch` evicts it, pause or no pause, and
   no more than half a second later than if its silence had begun when the pause ended. Pauses that
   keep coming don't put that off for ever.
6. What one peer does never changes another's score.
7. Neither the daemon's own pause nor slow output gets a peer evicted that kept its rhythm. But where
   repeated pauses make a live peer look just like a dead one, rule 5 wins, and it's evicted. It may
   also be evicted if one pause runs from one of its stalls to the next, and a full socket drops all of
   its heartbeats in between. README.md has the other limits.
8. Between heartbeats with run numbers, restarts and outages are never learned, however many there
   are: neither raises a peer's usual spacing, longest spacing or stall allowance.
9. The stall allowance is never more than the second longest stall that the peer has really had, so
   one alone never sets it.
10. The daemon's own pause is never taken for a stall or an outage, never hides a restart, and never
    makes the spread wider on account of a stall allowance.
11. A change of `TinyDelay` loses no history: each peer's usual spacing, longest spacing, stall
    allowance and restarts are just as they were before it.
12. A refused change changes nothing, and nor does a question that fails.
13. A detector that's never changed answers just as it did before changes were possible.
14. Short pauses in which no heartbeat is dropped or read late don't change what's learned of a peer.

## Other rules
- Two long gaps within the window are a habit, and a lost heartbeat may be the first of them. Each
  pair raises the peer's longest spacing only by a bounded step, however long they were.
- A backlog has 5 minutes at most, and that isn't a setting.
- Whether a peer is punctual or erratic (rule 2) is judged by its window and its stall allowance alone.
- A heartbeat that's dated in the future is believed, since the clock is the caller's.
- A heartbeat whose time is no later than that peer's last one is ignored, whatever its run number,
  and isn't an error.
- Asking about a time before a peer's last heartbeat gives a silence and a score of zero.
- A backlog is a run of gaps under half the usual spacing, or for a newcomer, half the expected one
  if that's more. Ordinary gaps in the middle of it don't end the time that it has to drain. So a peer
  that comes back from an hour's outage at over twice its old pace isn't learned for 5 minutes.
- A peer may begin with a backlog, which has the expected spacing to drain, or 5 minutes if that's less.
- Without run numbers, an outage enters the window. There it's the gap that's set aside, so the peer's
  worst real gap counts as ordinary until one of the two leaves. A death just after the outage can take
  up to 3.4 times as long to score 5 as one just before it, or 5 times for a newcomer.
- `watch` leaves its own pauses out of the silence that it prints, and out of the hour for which it
  remembers an evicted peer. Whatever it leaves out of a gap is left out of a stall's age too.
- A gap that `watch` can't measure doesn't count toward a newcomer's 10, unless it got the peer evicted,
  or holds a stall that `watch` listened to, or the peer began or ceased to give a run number.
- Of a stall that it can't measure, `watch` remembers only the longest stretch that it listened to
  without a break, and nothing if the whole gap, pause included, is long enough to have been an outage.
- A gap is judged by the `TinyDelay` that's in use when its closing heartbeat is reported, even if the
  peer's score was being held. Gaps and stalls that are already remembered aren't judged again.
- A closed detector refuses a change as closed, even if the value is bad too. Its settings still read back.
