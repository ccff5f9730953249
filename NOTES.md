# Notes

## Open questions
- How many outages make a habit? The spec rules out learning from one. Here, a second within the
  window counts as a sign of a bad link, but each pair of them widens the peer's allowance only by a
  bounded step, however long they were. That only helps a link that stalls at least once in each
  half of the window.
- Does a lost heartbeat count as the first of those two? Here it does, since an outage is cut down
  to about that length. So a punctual 1s peer that lost one heartbeat scores 5 after 3.5s, but after
  9.48s once it has also had one outage. If that's too slow for rule 4, outages have to be kept apart
  from the other gaps, which is a change of design.
- Is 5 minutes the right limit for a backlog, and should it be a setting? A backlog can't be told from
  a faster pace, so a longer limit leaves a repaired peer judged by its bad past for longer. With this
  one, a 1s peer whose hour of backlog drains at ten a second scores 5 twice when that ends.
- Does rule 2 reach back beyond the window? Here it doesn't. Take a 1s peer that keeps stalling for a
  minute and then catching up at two a second. That fills the window with even gaps, so it scores 5
  after 1.75s, where a punctual peer takes 3.5s. Only a longer window would show it to be erratic.
- Should a heartbeat that's dated in the future be refused? Here it's believed, since the library has
  no clock. One that's an hour ahead hides the peer's death for that hour, unless it's forgotten.

## Rules that must always hold
1. A peer's score never falls while its silence lasts.
2. The same silence counts for more from a punctual peer than from an erratic one.
3. A tiny delay condemns nobody.
4. One outage, however long, doesn't leave the detector slow to notice the next.
5. A peer that has died is noticed, even if it's a newcomer.
6. What one peer does never changes another's score.

## Other rules
- A heartbeat whose time is no later than that peer's last one is ignored, and isn't an error.
- Asking about a time before a peer's last heartbeat gives a silence and a score of zero.
- A backlog is a run of gaps under half the usual spacing, or for a newcomer, half the expected one
  if that's more. Ordinary gaps in the middle of it don't end the time that it has to drain. So a peer
  that comes back from an hour's outage at over twice its old pace isn't learned for 5 minutes.
- A peer may begin with a backlog, which has the expected spacing to drain, or 5 minutes if that's less.
- While an outage is in the window, it's the gap that's set aside, so the peer's worst real gap
  counts as ordinary until one of the two leaves. A death just after the outage can take up to 3.4
  times as long to score 5 as one just before it, or 5 times for a newcomer.
- After a pause of its own, `watch` reads the heartbeats that are waiting before it counts the pause
  as silence. A peer can still be evicted if all of its heartbeats were dropped by a full socket.
