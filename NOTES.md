# Notes

## Rules that must always hold
1. A peer's score never falls while its silence lasts, even if `TinyDelay` is raised. The new value
   counts at once, but a score that has been reached is *held*, until the peer is heard from or the new
   value gives more. Where a held score clashes with rule 2 or 3, this one wins.
2. The same silence counts for more from a punctual peer than from an erratic one. A greater stall
   allowance counts as more erratic.
3. A tiny delay condemns nobody.
4. A peer that has died is noticed, even if it's a newcomer.
5. One outage, however long, doesn't leave the detector slow to notice the next. Between heartbeats with
   run numbers, restarts and outages are never learned, however many there are: neither raises a peer's
   usual spacing, longest spacing or stall allowance.
6. The stall allowance is never more than the second longest stall that the peer has really had, so
   one alone never sets it.
7. What one peer does never changes another's score.
8. A change of `TinyDelay` loses no history: each peer's usual spacing, longest spacing, stall
   allowance and restarts are just as they were before it. A refused change changes nothing at all, and
   nor does a question that fails.
9. `watch`'s own pauses, which include slow output, count neither for a peer nor against it.
   - **The dead are still evicted,** no more than half a second later than if their silence had begun
     when the pause ended. Pauses that keep coming don't put that off for ever.
   - **A peer that kept its rhythm isn't.** But where repeated pauses make it look just like a dead one,
     it's evicted. It may also be if one pause runs from one of its stalls to the next, and a full socket
     drops all of its heartbeats in between. docs/watch.md has the other limits.
   - **A pause isn't learned.** It's never taken for a stall or an outage, never hides a restart, and
     never makes the spread wider on account of a stall allowance. Short pauses in which no heartbeat is
     dropped or read late don't change what's learned at all. But a heartbeat that a short pause keeps
     from reaching the socket is learned as the link's loss. Short is up to 1s, or `ExpectedSpacing` if
     that's more.

## Other rules
- A heartbeat that's ignored, because it's no later than that peer's last one, isn't an error.
- Asking about a time before a peer's last heartbeat gives a silence and a score of zero.
- A backlog is a run of gaps under half the usual spacing, or for a newcomer, half the expected one
  if that's more. Ordinary gaps in the middle of it don't end the time that it has to drain. So a peer
  that comes back from an hour's outage at over twice its old pace isn't learned for 5 minutes.
- A peer may begin with a backlog, which has the expected spacing to drain, or 5 minutes if that's less.
- A gap is judged by the `TinyDelay` that's in use when its closing heartbeat is reported, even if the
  peer's score was being held.
- A closed detector refuses a change as closed, even if the value is bad too. Its settings still read back.
- `watch` leaves its own pauses out of the silence that it prints, and out of the hour for which it
  remembers an evicted peer. Whatever it leaves out of a gap is left out of a stall's age too.
- A gap that `watch` can't measure doesn't count toward a newcomer's 10, unless it got the peer evicted,
  or holds a stall that `watch` listened to, or the peer began or ceased to give a run number.
- Of a stall that it can't measure, `watch` remembers only the longest stretch that it listened to
  without a break, and nothing if the whole gap, pause included, is long enough to have been an outage.
