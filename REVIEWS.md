# Reviews

## 2027-01-06, at 2735520

Tried, with Go callers that aren't committed:
- 3,000 random runs of heartbeats, restarts and changes of `TinyDelay`, on one clock that only moves
  forward. Every score was the formula's, or the highest already given in that silence.
- The largest settings, times 145 years away, empty and 64 MB names, a million peers, and calls from
  thousands of short-lived threads. Nothing panicked, leaked or was slow.
- `watch` with odd datagrams, and with 2,000 single pauses on stalling links, in its tests' made-up time.
- The limits that README.md and NOTES.md name, as listed under "For the owner to decide".

All cases use the defaults, unless they say otherwise.

### Bugs

**1. One pause of `watch` gets a stalling link evicted twice, if it gives run numbers.**
- Input: `ash run=1` is sent at each whole second but the last five of each minute, so it has a 6s gap
  once a minute. At 70m50s, `watch` is paused for 75s. The socket drops nothing.
- Right answer: `ash` is evicted at its first two stalls only, as it is with no pause, or with the same
  pause and no run number. Rule 7 says that the daemon's own pause never evicts a peer that kept its
  rhythm. README.md's limit on cut stalls is for when *every* stall is cut, and for links that would be
  evicted without numbers too.
- What it did: it evicted `ash` again at 72m57.5s and 73m57.5s. Of 100 random single pauses after the
  first hour, 4 got this link evicted, 17 one that stalls every 70s, and 26 one that stalls every 75s.
  For that last, 35s from 70m50s is enough. Without numbers, none did.
- To see it in real time, run `watch -spacing 200ms -longest-stall 6s -stall-memory 40s`. Send
  `ash run=1` and `birch` every 200ms, leaving out the last five of each 60. Send SIGSTOP at 82s and
  SIGCONT at 97s. `ash` is evicted at 107.6s and 119.5s, and `birch` isn't.

**2. One pause of `watch` joins two stalls into a silence that evicts.** It takes unlucky timing.
- Input, in made-up time: 1,000 peers beat once a second with `run=1`, and the socket gets the room that
  `watch` asks for. One peer leaves out the last five beats of every five minutes, so it has an allowance
  of 6s. `watch` is paused once, from 897.2s to 1194.2s, and the socket overflows.
- Right answer: that peer stays a member, by rule 7. It kept its rhythm, and only *repeated* pauses are
  excused. Rule 5 doesn't call for an eviction until 8.5s after the pause, and it's heard within 5.8s.
- What it did: it evicted the peer at 1199.5s. With a pause 7s shorter, it didn't.

**3. After a question about the future, a `TinyDelay` that has been replaced can condemn a peer.**
- Input: start with a `TinyDelay` of 2s, and give `ash` 200 gaps of 1s, ending at time 0. Ask about it
  at 60s, as a forecast. Change to 100ms, and ask at 1.1s, which gives 0.2. Change back to 2s, and ask
  at 3.5s.
- Right answer: 1.25, which is what it gives without the forecast, or without the spell at 100ms. The
  ticket says that the last value accepted is the one that counts. README.md lets an old value go on
  counting only until the latest time that was asked about under it, which for 100ms is 1.1s.
- What it did: it gave 5 at 3.5s and 10 at 6s, as if the value were still 100ms.

### For the owner to decide

Each follows from a rule or a limit that's written down, but could hurt a user.

1. **A raise may not reach a silent peer when each peer has its own clock,** which is what README.md
   advises for pauses. Punctual `ash` has been silent for 0.5s when another peer, whose clock is 10s
   ahead, is asked about. After a raise to 2s, `ash` scores 5 at 3.5s, and not 1.25. Asking about an
   unknown name at that time does the same. The ticket says that the new value is for every known peer.
2. **Taking the slack back can condemn at once, and that can't be undone.** After 4s of silence, going
   from 2s to 100ms takes a punctual peer from 1.5 to 6. Once that's been asked, going back to 2s leaves
   it at 6. This is the cost of the open question in NOTES.md.
3. **A congested spell leaves deaths slow to notice.** Under a `TinyDelay` of 10s, a punctual peer with
   run numbers has two gaps of 20s. Back at 100ms, its death takes 117s to score 5, and not 3.5s, until
   one of them leaves the window.
4. **A link that stalls often loses its allowance,** since a gap that the window has learned no longer
   counts as a stall. With run numbers, one that has had a 6s gap every minute for two hours has none.
   If its next comes 45s late, it scores 5. A link that always stalls that much more rarely is safe.
   README.md says only that a stall is learned at its second coming.
5. **Lost heartbeats can keep a real stall from being learned.** A peer with run numbers has a 6s gap
   about every 21 minutes, and loses eight single heartbeats in between, 153s apart. It scores 5 at all
   of 72 stalls. With seven lost, it does at only the first two.
6. **Settled before, and still so.** Without run numbers, ten crashes of 300s make the next death take
   713s to notice. A backlog that drains for over 5 minutes gets a healthy peer condemned afterwards. One
   heartbeat that's dated a day ahead hides a death for that day.

## 2027-01-06, a second review, at f6b1982

The code hasn't changed since the review above, so its findings stand, and the numbers go on from there.

Tried, with Go callers that aren't committed:
- The real `watch` with up to 50,000 peers, with SIGSTOP, and with a slow reader of its output.
- `watch` in made-up time, with and without pauses, on jittery, lossy, duplicating and batching links,
  on backlogs, and on peers that change pace. That was about 8,000 pairs of runs.
- README.md's advice on `Window`, on 184 stalling links, and backlogs that drain unevenly. Both were fine.
- README.md's steps from a clean clone, and a caller in another module. Eight goroutines made, asked and
  forgot 2.4 million peers and detectors, under Go's strict cgo checks and its profiler. Nothing
  crashed, leaked or was lost.

All cases use the defaults, unless they say otherwise. Each bug was seen with the real `watch`, in real
time. None was found in the library itself.

### Bugs

**4. Slow output makes `watch` evict most of a healthy cluster.**
- Input: 10,000 peers each beat once a second, evenly spread, with datagrams such as
  `worker-00001.rack-07.cluster.example.internal run=1`. At 15s, nine in ten change to `run=2`. No peer
  ever misses a beat. The output is a pipe that's read 4 KB at a time, at 100 KB a second.
- Right answer: 9,000 restarts and no eviction, as with a fast reader, or a slower one at 40 KB a second.
  README.md names blocked output as a pause, and rule 7 says that a pause evicts no peer that kept its
  rhythm. README.md's limit on unseen pauses says only that they're learned as jitter.
- What it did: it evicted about 8,400 times by 30s, and about 850 of those were of peers that hadn't even
  restarted. At 130 KB a second, it was 9,728 times.
- It doesn't take a full socket, so rule 7's exception doesn't excuse it. In made-up time, with 200 such
  peers, nothing dropped and 25ms to print a line, there were 54 evictions. At 60ms a line, there were none.

**5. Short pauses that keep coming stop old stalls from being forgotten, so a death is noticed late.**
- Input: `ash` is sent at each whole second up to 339s, and then dies. In the first 80s only, it leaves
  out the last five of each 20. From 81s to 334s, `watch` is stopped for 0.2s, at 0.4s past each second,
  as a CPU limiter might do. No heartbeat is dropped or read late.
- Right answer: it's evicted after 3.5s of silence, as it is with no pauses. Its last 259 gaps were
  punctual, and the window holds 150. Rule 5 lets pauses add half a second. README.md's limit on keeping
  a longest spacing is for *long* pauses, and these couldn't have hidden a long gap.
- What it did: it took 27.1s. In made-up time, after ten stalls of 26s and then two punctual hours of
  such pauses, it took 152s and not 3.5s, with or without run numbers.
- It breaks rule 4 too. In made-up time, with `-spacing 30s`, no run numbers and a 0.2s pause every 30s,
  one lost heartbeat and one outage still counted 22 hours later. The death took 285s, and not 105s.

**6. A pause during an outage gets the peer evicted twice after it has recovered.**
- Input: `ash` is sent every second. Its link holds those from 20s on, and from 320s delivers them at
  ten a second until it has caught up. `watch` is stopped from 19.5s to 319.5s.
- Right answer: no eviction after 320s, as with no pause. README.md says that a backlog isn't learned as
  the rhythm, and has as long as the outage lasted to drain. This one takes 33s.
- What it did: it evicted `ash` at 353.9s and 354.6s, each after about 0.63s of silence, and printed
  `usual spacing 100ms`. It does the same with `run=1`. With run numbers, in made-up time, so did a
  pause that began 10s into the outage and ended 5s before its end.

**7. Short pauses that keep coming nearly double a lossy peer's usual spacing.**
- Input: `ash` is sent at each whole second up to 369s, but one in five is lost (2s, 7s and so on). From
  30s to 364s, `watch` is stopped as in bug 5.
- Right answer: its eviction gives a usual spacing of about 1.25s, which is its mean, after 8.9s of
  silence, as with no pauses. README.md says that a pause isn't learned.
- What it did: it printed `usual spacing 1.785s`, after 7.6s. In made-up time, a link that loses one in
  20 was given 1.946s and not 1.047s, after an hour of such pauses.

### For the owner to decide

7. **A caller that uses `go mod vendor` can't build.** After README.md's steps and that command,
   `go build` fails with `lib/quietpeer.h: No such file or directory`. README.md doesn't mention it.
8. **A stalling link's death can take far longer than README.md's 32.5s.** With run numbers and a 30s
   gap once a minute, it takes 176s to score 5, since the window learns those gaps too.
9. **Giving the slowest peer's `ExpectedSpacing`, as README.md advises, makes fast peers' deaths slow to
   notice.** At 60s, a punctual 1s peer is still a newcomer after 55 gaps, and takes 9m30s to score 5.
   Once it has settled, with run numbers, two outages of 4 minutes give it an allowance of 4 minutes.
10. **A daemon that starts during a backlog condemns a healthy peer.** If a peer's first 60 gaps are
    100ms, it scores 5 at each of its first two gaps of 1s.
11. **A link that delivers in batches gets the wrong usual spacing.** A 1s peer whose heartbeats come ten
    at a time, every 10s, is reported at 4.96s.
12. **One late heartbeat from the old run counts as two more restarts.** The numbers 1, 2, 1, 2 give 3.
13. **`watch`'s hour for an evicted peer runs from its last heartbeat.** With `-spacing 20m`, eviction
    takes 70 minutes. A peer that's back a minute later with a new number has already been forgotten, so
    it's printed as `joined`, with no restart.
