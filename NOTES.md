# Notes

## Open questions
- Which of rules 7 and 5 should give way when they clash? If pauses keep coming, `watch` never runs for
  a whole spacing between them, and its socket can't hold one spacing's worth of heartbeats (it asks
  for room, but the system has a limit), then all of a live peer's may be dropped. That peer looks just
  like a dead one. Here it's evicted, since pauses mustn't put off an eviction for ever.

## Rules that must always hold
1. A peer's score never falls while its silence lasts.
2. The same silence counts for more from a punctual peer than from an erratic one.
3. A tiny delay condemns nobody.
4. One outage, however long, doesn't leave the detector slow to notice the next.
5. A peer that has died is noticed, even if it's a newcomer. `watch` evicts it, pause or no pause, and
   no more than half a second later than if its silence had begun when the pause ended. Pauses that
   keep coming don't put that off for ever.
6. What one peer does never changes another's score.
7. The daemon's own pause never gets a peer evicted that kept its rhythm.

## Other rules
- Two long gaps within the window are a habit, and a lost heartbeat may be the first of them. Each
  pair widens the peer's allowance only by a bounded step, however long they were.
- A backlog has 5 minutes at most, and that isn't a setting.
- Whether a peer is punctual or erratic (rule 2) is judged by its window alone.
- A heartbeat that's dated in the future is believed, since the clock is the caller's.
- A heartbeat whose time is no later than that peer's last one is ignored, and isn't an error.
- Asking about a time before a peer's last heartbeat gives a silence and a score of zero.
- A backlog is a run of gaps under half the usual spacing, or for a newcomer, half the expected one
  if that's more. Ordinary gaps in the middle of it don't end the time that it has to drain. So a peer
  that comes back from an hour's outage at over twice its old pace isn't learned for 5 minutes.
- A peer may begin with a backlog, which has the expected spacing to drain, or 5 minutes if that's less.
- While an outage is in the window, it's the gap that's set aside, so the peer's worst real gap
  counts as ordinary until one of the two leaves. A death just after the outage can take up to 3.4
  times as long to score 5 as one just before it, or 5 times for a newcomer.
- `watch` leaves its own pauses out of the silence that it prints, and out of the hour for which it
  remembers an evicted peer.
- A gap that a pause cuts doesn't count toward a newcomer's 10, unless it got the peer evicted.
