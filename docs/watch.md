# The sample daemon, and pauses

`watch` is a small membership daemon that takes each UDP datagram for a heartbeat. It believes any
datagram, so it isn't for an open network. [README.md](../README.md#try-the-sample-daemon) shows how to run it.

A datagram holds a peer's name, and may end in a [run number](scores.md#run-numbers), as in `ash run=7`.
`watch` prints a line when a peer joins, is evicted, is back or has restarted. It evicts at a score of 5,
and goes on remembering an evicted peer until that has been silent for an hour.

That hour runs from the peer's last heartbeat, and not from its eviction. With `-spacing 20m`, an eviction
takes 70 minutes, so the peer is forgotten at once. If it comes back with a new run number, it's printed
as `joined`, and not as `restarted`.

| Flag | What it sets |
|-|-|
| `-listen` | The UDP address, which is `127.0.0.1:7946` by default |
| `-spacing` | `ExpectedSpacing` |
| `-longest-stall` | `LongestStall` |
| `-stall-memory` | `StallMemory` |

## If your daemon is paused

A stop signal, a frozen machine or blocked output makes every peer look silent. Reading what's waiting
doesn't cure that, since a full socket drops heartbeats. So keep the pause from the detector, as
`watch` does. Its [listener.go](../hosts/go/cmd/watch/listener.go) takes steps 1 and 5,
[clocks.go](../hosts/go/cmd/watch/clocks.go) step 2, and [gap.go](../hosts/go/cmd/watch/gap.go) the rest.

1. **Notice it.** Read with a short deadline, and check the clock before you use any time. If it's
   well past when you should have run, you were paused. Do nothing slow between reads, since waits that
   are each too short to notice add up. `watch` listens for 0.1s, and then prints all of that round's lines.
2. **Leave it out of each peer's silence.** Keep a clock for each peer that stands still during a
   pause, and use that for its heartbeats and its `Suspicion`. Don't start the silence again, or hold
   off evictions for a while, since pauses that keep coming would then keep the dead for ever.
3. **Report a gap that you can still measure,** pause included, or old gaps would never leave the window.
   You can if neither of its heartbeats may have waited for over the usual spacing, and none was dropped
   between them. Take that to be so if the gap is under 1.5 times the usual spacing, or if each pause in
   it was *short* and didn't fill the socket. Short is up to 1s, or `ExpectedSpacing` if that's more. The
   socket wasn't full if nothing was waiting, or if Linux's count of its drops hasn't moved. Date a
   heartbeat that waited as near as it could have come to when it was due.
4. **Don't let any other be learned.** Two such gaps can make a punctual peer's death take 9.5s to
   notice. So unless it got the peer evicted, report one as no longer than the peer's `LongestSpacing`.
   If it's shorter than usual, or the peer is a newcomer, leave it out: set the peer's clock back to its
   last heartbeat.
5. **Make room in your socket** for a heartbeat from every peer, so that pauses which keep coming can't
   drop the same peers' each time. `watch` asks for 1 KB a peer, and at least 1 MB.
6. **With run numbers, mind what kind of gap you report.** Never leave out a heartbeat whose number has
   changed. Report as a stall only what you measured, or listened to without a break, and otherwise stay
   just under the silence that scores 2. Never use the allowance as a guess, since that would go to the
   window and widen the spread. Leave out a gap that may or may not have been an outage. That may have
   hidden a stall, so leave out the next gaps too, until one is at least halfway from the peer's usual
   spacing to its longest, or `Window / 2` have come.
7. **Allow for a backlog.** A gap that you shortened or left out may have been an outage. So take the
   longest that it could have been, up to 5 minutes, and subtract what you reported. For that long, leave
   out each gap that's under half the usual spacing and follows another such.

## Limits on pauses

With those steps, `watch` keeps a peer that keeps its rhythm, however long the pause is. It evicts a dead
one once it has listened to the usual length of silence, which is 3.5s for a punctual 1s peer. Short pauses
in which no heartbeat is dropped or read late don't change what it learns. There are limits:

- The socket may get less room than `watch` asks for, so on Linux check `net.core.rmem_max`. That only
  matters if pauses keep coming, and `watch` never runs for a whole spacing between them. Then a live
  peer whose heartbeats are all dropped can't be told from a dead one, and is evicted.
- A pause of under 0.15s may go unseen. It's then learned as jitter, so two of them can take a punctual
  1s peer from 3.5s to about 4.4s. It can also add that much to a stall. Unseen pauses count as silence,
  so if they leave `watch` too little time to read its socket, live peers may be evicted.
- Slow output is a pause like any other, so while there's much to print, a death takes longer to notice.
- A peer that's already known to have long gaps is taken to have had one wherever a gap can't be
  measured, or its window waits for the next, as in step 6. So while such pauses keep coming, it keeps its
  longest spacing, and its usual one can drift up toward that.
- A heartbeat may have waited if it's read within 1ms of a pause, or within 0.1s if another was waiting.
  Its gaps can then look more even than they were, by as much as the pause and 0.2s.
- Without Linux's count, a short pause in a busy cluster may always have dropped a heartbeat. While those
  keep coming, a peer that starts to lose heartbeats, or to stall, is learned only by being evicted.
- A heartbeat that a short pause keeps from reaching the socket at all is taken for the link's loss.
- A stall that can't be measured is remembered as shorter than it was, or not at all. If that leaves fewer
  than two whole ones in `StallMemory`, the link may be evicted again, as it would be without run numbers.
- A peer that goes to over twice its old pace just after a pause is taken to be draining a backlog. It
  isn't learned for about as long as the pause lasted, or 5 minutes if that's less.
- If one pause runs from one of a peer's stalls to the next, and a full socket drops all of its
  heartbeats in between, the two make one silence, and it may be evicted.
