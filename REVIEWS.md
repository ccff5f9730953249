# Reviews

## 2027-01-06, at 2735520

Tried, with Go callers that aren't committed:
- 3,000 random runs of heartbeats, restarts and changes of `TinyDelay`, on one clock that only moves
  forward. Every score was the formula's, or the highest already given in that silence.
- The largest settings, times 145 years away, empty and 64 MB names, a million peers, and calls from
  thousands of short-lived threads. Nothing panicked, leaked or was slow.
- `watch` with odd datagrams, and with 2,000 single pauses on stalling links, in its tests' made-up time.
- The limits that README.md and NOTES.md name, as listed under "For the owner to decide".

All cases use the defaults, unless they say otherwise.

### Bugs

**1. One pause of `watch` gets a stalling link evicted twice, if it gives run numbers.**
- Input: `ash run=1` is sent at each whole second but the last five of each minute, so it has a 6s gap
  once a minute. At 70m50s, `watch` is paused for 75s. The socket drops nothing.
- Right answer: `ash` is evicted at its first two stalls only, as it is with no pause, or with the same
  pause and no run number. Rule 7 says that the daemon's own pause never evicts a peer that kept its
  rhythm. README.md's limit on cut stalls is for when *every* stall is cut, and for links that would be
  evicted without numbers too.
- What it did: it evicted `ash` again at 72m57.5s and 73m57.5s. Of 100 random single pauses after the
  first hour, 4 got this link evicted, 17 one that stalls every 70s, and 26 one that stalls every 75s.
  For that last, 35s from 70m50s is enough. Without numbers, none did.
- To see it in real time, run `watch -spacing 200ms -longest-stall 6s -stall-memory 40s`. Send
  `ash run=1` and `birch` every 200ms, leaving out the last five of each 60. Send SIGSTOP at 82s and
  SIGCONT at 97s. `ash` is evicted at 107.6s and 119.5s, and `birch` isn't.

**2. One pause of `watch` joins two stalls into a silence that evicts.** It takes unlucky timing.
- Input, in made-up time: 1,000 peers beat once a second with `run=1`, and the socket gets the room that
  `watch` asks for. One peer leaves out the last five beats of every five minutes, so it has an allowance
  of 6s. `watch` is paused once, from 897.2s to 1194.2s, and the socket overflows.
- Right answer: that peer stays a member, by rule 7. It kept its rhythm, and only *repeated* pauses are
  excused. Rule 5 doesn't call for an eviction until 8.5s after the pause, and it's heard within 5.8s.
- What it did: it evicted the peer at 1199.5s. With a pause 7s shorter, it didn't.

**3. After a question about the future, a `TinyDelay` that has been replaced can condemn a peer.**
- Input: start with a `TinyDelay` of 2s, and give `ash` 200 gaps of 1s, ending at time 0. Ask about it
  at 60s, as a forecast. Change to 100ms, and ask at 1.1s, which gives 0.2. Change back to 2s, and ask
  at 3.5s.
- Right answer: 1.25, which is what it gives without the forecast, or without the spell at 100ms. The
  ticket says that the last value accepted is the one that counts. README.md lets an old value go on
  counting only until the latest time that was asked about under it, which for 100ms is 1.1s.
- What it did: it gave 5 at 3.5s and 10 at 6s, as if the value were still 100ms.

### For the owner to decide

Each follows from a rule or a limit that's written down, but could hurt a user.

1. **A raise may not reach a silent peer when each peer has its own clock,** which is what README.md
   advises for pauses. Punctual `ash` has been silent for 0.5s when another peer, whose clock is 10s
   ahead, is asked about. After a raise to 2s, `ash` scores 5 at 3.5s, and not 1.25. Asking about an
   unknown name at that time does the same. The ticket says that the new value is for every known peer.
2. **Taking the slack back can condemn at once, and that can't be undone.** After 4s of silence, going
   from 2s to 100ms takes a punctual peer from 1.5 to 6. Once that's been asked, going back to 2s leaves
   it at 6. This is the cost of the open question in NOTES.md.
3. **A congested spell leaves deaths slow to notice.** Under a `TinyDelay` of 10s, a punctual peer with
   run numbers has two gaps of 20s. Back at 100ms, its death takes 117s to score 5, and not 3.5s, until
   one of them leaves the window.
4. **A link that stalls often loses its allowance,** since a gap that the window has learned no longer
   counts as a stall. With run numbers, one that has had a 6s gap every minute for two hours has none.
   If its next comes 45s late, it scores 5. A link that always stalls that much more rarely is safe.
   README.md says only that a stall is learned at its second coming.
5. **Lost heartbeats can keep a real stall from being learned.** A peer with run numbers has a 6s gap
   about every 21 minutes, and loses eight single heartbeats in between, 153s apart. It scores 5 at all
   of 72 stalls. With seven lost, it does at only the first two.
6. **Settled before, and still so.** Without run numbers, ten crashes of 300s make the next death take
   713s to notice. A backlog that drains for over 5 minutes gets a healthy peer condemned afterwards. One
   heartbeat that's dated a day ahead hides a death for that day.
