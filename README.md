# Quiet Peer Detector

A library for a cluster daemon written in Go. Tell it whenever a peer's heartbeat arrives. It learns
each peer's rhythm, and says how suspicious a silence is. Sockets, the clock and the decision to
evict stay in Go.

## Build it and try it

You need Stet, Go 1.22 or later, and a C compiler for cgo.

    stet release quietpeer.stet --lib c -o hosts/go/lib
    cd hosts/go
    go test ./...
    go run ./cmd/watch

`watch` is a small membership daemon that takes each UDP datagram for a heartbeat. Send it some from
another bash shell, and it evicts `ash` about 3.5 seconds after they stop:

    for i in $(seq 15); do echo ash > /dev/udp/127.0.0.1/7946; sleep 1; done

## Call it

In your module's folder, with the path to this project in place of DIR:

    go mod edit -require quietpeer@v0.0.0 -replace quietpeer=DIR/hosts/go

Then `import "quietpeer"`. Any number of goroutines may share a detector.

```go
detector, err := quietpeer.New(quietpeer.DefaultSettings())
if err != nil {
	return err
}
defer detector.Close()

// Whenever a heartbeat arrives:
if err := detector.Heartbeat("ash", time.Now()); err != nil {
	return err
}

// Whenever you like:
all, err := detector.Suspicions(time.Now())
if err != nil {
	return err
}
for _, s := range all {
	if s.Score >= 5 {
		fmt.Println("evict", s.Peer, "whose usual spacing is", s.UsualSpacing)
	}
}
```

- `Suspicion(name, now)` asks about one peer. A peer is known from its first heartbeat, so to catch
  one that joins and never speaks, report its joining as a heartbeat.
- A peer is kept until you `Forget` it. Wait a while after evicting it, so that a link that stalls
  often can be learned.
- Pass times as `time.Now()` gave them, so that a jump in the wall clock does no harm. The clock is
  yours, so a heartbeat that's dated in the future is believed. It hides that peer's silence until
  then, unless you `Forget` the peer.
- The library can't know that your daemon was paused. [See below](#if-your-daemon-is-paused) for what to do.

| Setting | Default | Meaning |
|-|-|-|
| `ExpectedSpacing` | 1s | How often peers are meant to send. It's for newcomers, and for telling an outage. If peers differ, give the slowest. |
| `TinyDelay` | 100ms | A lateness that never scores more than 1. At least 1ms. It alone can be [changed later](#changing-the-tiny-delay). |
| `Window` | 150 | How many gaps are kept for each peer. At least 10. A heartbeat's cost grows with it. |
| `LongestStall` | 30s | With run numbers, a longer gap is an outage, if it's over four times `ExpectedSpacing` too. At least 0. |
| `StallMemory` | 1h | With run numbers, how long a stall is remembered for. At least 0. |

With the defaults and 10,000 peers, a heartbeat took about 0.65 µs, asking about all of them 2 ms,
and each peer about 2.2 KB. A peer's stalls take up to 0.3 KB more.

## The score

The longest gap in a peer's window is set aside. Of the rest, the mean is its *usual* spacing and
the largest is its *longest* spacing.

    spread = (longest - usual) + max(usual / 2, TinyDelay)
    score  = max(silence - max(longest, allowance), 0) / spread

The *allowance* is for stalls. It's zero without [run numbers](#run-numbers), and the rest of this
section is about a peer that gives none.

A score isn't a probability. 0 means that such a silence is ordinary for this peer, and **5 is a
good score to evict at**. With the default settings:

| Peer | Usual | Longest | Scores 1 after | Scores 5 after |
|-|-|-|-|-|
| Punctual | 1s | 1s | 1.5s | 3.5s |
| Erratic, or a newcomer | 1s | 2s | 3.5s | 9.5s |

- **Outages.** A gap is remembered as no longer than the silence that scores 2, and one such gap is
  set aside. But the gap that it displaces then counts as ordinary. So two long gaps within the
  window are a habit, and a lost heartbeat may be the first of them. A punctual 1s peer that has lost
  one heartbeat scores 5 after 3.5s, and after 9.48s once it has also had an outage, until the first
  of the two leaves the window.
- **Stalls that keep coming** on an otherwise punctual link are learned only if the last two are
  still in the window when the next begins. That takes a stall in every `Window / 2` gaps, which is
  75 by default. Even then it goes in steps: a 1s peer scores 5 at its first two stalls if they last
  6s, as when it stalls once a minute, or at its first six if they last a minute. **A rarer stall is
  never learned,** and scores 5 every time. For such a link, set `Window` to at least twice the most
  heartbeats that the peer *sends* from the start of one stall to the start of the next. That's enough
  whether the held-up ones are lost or arrive in a rush. For a 1s peer, that's 120 if it stalls once a
  minute, which the default covers, and 240 if it stalls every two minutes.
- **Backlogs.** A rush of held-up heartbeats ends the silence, but isn't learned as the rhythm. It has
  as long as the outage lasted to drain, but never over 5 minutes, which isn't a setting. After that
  it's taken for the peer's new pace, so the peer may score 5 when it goes back to its old one.
- **A slow catch-up.** Whether a peer is punctual or erratic is judged by its window alone, so a link
  that takes longer than that to catch up needs a longer window. A 1s peer that keeps stalling for 90s
  and catching up at two a second looks punctual, and scores 5 after 1.75s. It sends 180 heartbeats
  from one stall to the next, so it needs a `Window` of 360, like any link whose stalls are that rare.
- **Duplicates.** A second copy of a heartbeat that arrives later counts as another heartbeat. If each
  of a 1s peer's comes twice, its usual spacing is about 0.5s, and it scores 5 after 4.8s.
- **Newcomers.** Until a peer has 10 gaps, its longest spacing is at least twice its usual or the
  expected one, whichever is more. Until it has 2, its usual spacing is the expected one.

## Run numbers

From times alone, a stall and a crash look alike. So have each peer pick a number from 0 to 2^64 - 1
afresh whenever it starts, as with `rand.Uint64()`, and send that in every heartbeat:

```go
if err := detector.HeartbeatWithRun("ash", time.Now(), run); err != nil {
	return err
}
```

Each `Suspicion` then gives the peer's `StallAllowance`, and its `Restarts` since it became known.
`watch` takes the number from the end of a datagram, as in `ash run=7`, and prints `"ash" restarted`
when it changes. Its flags for the two settings are `-longest-stall` and `-stall-memory`.

Where a heartbeat and the one before it both have a number, the gap between them is the first of these
that fits. Any other gap is ordinary.

| Kind | When | What's learned |
|-|-|-|
| Restart | The numbers differ. | Nothing. The peer keeps its history. |
| Outage | It's longer than both `LongestStall` and four times `ExpectedSpacing`. | Nothing. |
| Stall | It scores 2 or more with no allowance. | It goes to the window, and is also remembered at its full length. |
| Ordinary | Otherwise. | It goes to the window. |

A peer keeps its latest 16 stalls. At each of its heartbeats, those that ended more than `StallMemory`
earlier are dropped. Its allowance is the second longest, or zero if it has fewer than two. So a 1s peer
that stalls for 6s every five minutes scores 5 at the first two stalls only, and from then on after 8.5s
of silence. After any number of crashes or outages, a punctual one still scores 5 after 3.5s.

What's said above of outages and stalls differs in these ways, and the rest still holds:

- **Restarts and outages never make a habit,** nor make a lost heartbeat ordinary. Either may still be
  followed by a backlog. But a link that keeps stalling for longer than `LongestStall` scores 5 every
  time, whatever the `Window`, and a peer whose very spacing is that long is never learned. Raise
  `LongestStall` for the first, and `ExpectedSpacing` for the second.
- **A stall is learned in one step,** at its second coming, and needs no longer `Window`. The price is
  that a death then takes longer to notice. With the defaults, an otherwise punctual 1s peer's can take
  32.5s. That lasts for up to `StallMemory`, and not just a window.
- **A stall that comes less than twice in `StallMemory` is still never learned.** The last two have to
  be remembered when the next begins, so by default that takes one about every half hour.
- **A partition's shorter gaps are taken for stalls,** since the peer hasn't restarted. Two of 25s give
  it an allowance of 25s.
- **A lost heartbeat can be a stall,** since it scores 2 from a perfectly punctual peer. Small stalls
  count toward the 16, and can push long ones out.
- A greater allowance counts as more erratic, as well as what's in the window.

Code from before run numbers compiles as it is, unless it lists the fields of `Settings` or `Suspicion`
by position. If it doesn't start from `DefaultSettings`, the two new settings are zero.

## Changing the tiny delay

To give every peer more slack while the network is congested, and to take it back afterwards:

```go
usual := detector.Settings().TinyDelay
if err := detector.SetTinyDelay(2 * time.Second); err != nil {
	return err
}

// Once the congestion is over:
if err := detector.SetTinyDelay(usual); err != nil {
	return err
}
```

In between, a punctual 1s peer scores 5 after 11s, and not 3.5s. The new value counts at once, for known
peers and new ones: in the score, in how far a long gap is cut down, and in what's a stall. Every peer
keeps its history, and what's already remembered isn't judged again. A value under 1ms gives
`ErrBadSetting`, and changes nothing. A change took about 0.1 ms with 10,000 peers.

- **A raise doesn't take back a score,** since a score never falls while the silence lasts. Each peer's
  is *held* at what it was at the latest time that you asked about since the last change, until the peer
  is heard from or the new value gives more. So a punctual 1s peer that scored 3 after 2.5s stays at 3
  until 7s, and scores 5 after 11s. One that has reached 5 stays condemned until it's heard from.
- That latest time is one for all peers. If it's in a peer's future, as it can be when each has its own
  clock, the old value goes on counting for that peer until then, or until its next heartbeat. It adds
  nothing after that time, whatever changes follow. A question that fails doesn't count as asking.
- **Lowering it can condemn a peer at once,** if it's in a silence that only the slack excused. And long
  gaps that came meanwhile were cut down less, so two of them make a peer look erratic until one leaves
  the window.

In Stet, it's `detector.set_tiny_delay(2s, now)`, where you supply that latest time.

## If your daemon is paused

A stop signal, a frozen machine or blocked output makes every peer look silent. Reading what's waiting
doesn't cure that, since a full socket drops heartbeats. So keep the pause from the detector, as
`watch` does in [its source](hosts/go/cmd/watch/main.go).

1. **Notice it.** Read with a short deadline, and check the clock before you use any time. If it's
   well past when you should have run, you were paused. Do nothing slow between reads, since waits that
   are each too short to notice add up. `watch` listens for 0.1s, and then prints all of that round's lines.
2. **Leave it out of each peer's silence.** Keep a clock for each peer that stands still during a
   pause, and use that for its heartbeats and its `Suspicion`. Don't start the silence again, or hold
   off evictions for a while, since pauses that keep coming would then keep the dead for ever.
3. **Report a gap that you can still measure,** pause included, or old gaps would never leave the window.
   You can if neither of its heartbeats may have waited for over the usual spacing, and none was dropped
   between them. Take that to be so if the gap is under 1.5 times the usual spacing, or if each pause in
   it was *short* and didn't fill the socket. Short is up to 1s, or `ExpectedSpacing` if that's more. The
   socket wasn't full if nothing was waiting, or if Linux's count of its drops hasn't moved. Date a
   heartbeat that waited as near as it could have come to when it was due.
4. **Don't let any other be learned.** Two such gaps can make a punctual peer's death take 9.5s to
   notice. So unless it got the peer evicted, report one as no longer than the peer's `LongestSpacing`.
   If it's shorter than usual, or the peer is a newcomer, leave it out: set the peer's clock back to its
   last heartbeat.
5. **Make room in your socket** for a heartbeat from every peer, so that pauses which keep coming can't
   drop the same peers' each time. `watch` asks for 1 KB a peer, and at least 1 MB.
6. **With run numbers, mind what kind of gap you report.** Never leave out a heartbeat whose number has
   changed. Report as a stall only what you measured, or listened to without a break, and otherwise stay
   just under the silence that scores 2. Never use the allowance as a guess, since that would go to the
   window and widen the spread. Leave out a gap that may or may not have been an outage. That may have
   hidden a stall, so leave out the next gaps too, until one is at least halfway from the peer's usual
   spacing to its longest, or `Window / 2` have come.
7. **Allow for a backlog.** A gap that you shortened or left out may have been an outage. So take the
   longest that it could have been, up to 5 minutes, and subtract what you reported. For that long, leave
   out each gap that's under half the usual spacing and follows another such.

`watch` then keeps a peer that keeps its rhythm, however long the pause is. It evicts a dead one once
it has listened to the usual length of silence, which is 3.5s for a punctual 1s peer. Short pauses in
which no heartbeat is dropped or read late don't change what it learns. There are limits:

- The socket may get less room than `watch` asks for, so on Linux check `net.core.rmem_max`. That only
  matters if pauses keep coming, and `watch` never runs for a whole spacing between them. Then a live
  peer whose heartbeats are all dropped can't be told from a dead one, and is evicted.
- A pause of under 0.15s may go unseen. It's then learned as jitter, so two of them can take a punctual
  1s peer from 3.5s to about 4.4s. It can also add that much to a stall. Unseen pauses count as silence,
  so if they leave `watch` too little time to read its socket, live peers may be evicted.
- Slow output is a pause like any other, so while there's much to print, a death takes longer to notice.
- A peer that's already known to have long gaps is taken to have had one wherever a gap can't be
  measured, or its window waits for the next, as in step 6. So while such pauses keep coming, it keeps its
  longest spacing, and its usual one can drift up toward that.
- A heartbeat may have waited if it's read within 1ms of a pause, or within 0.1s if another was waiting.
  Its gaps can then look more even than they were, by as much as the pause and 0.2s.
- Without Linux's count, a short pause in a busy cluster may always have dropped a heartbeat. While those
  keep coming, a peer that starts to lose heartbeats, or to stall, is learned only by being evicted.
- A heartbeat that a short pause keeps from reaching the socket at all is taken for the link's loss.
- A stall that can't be measured is remembered as shorter than it was, or not at all. If that leaves fewer
  than two whole ones in `StallMemory`, the link may be evicted again, as it would be without run numbers.
- A peer that goes to over twice its old pace just after a pause is taken to be draining a backlog. It
  isn't learned for about as long as the pause lasted, or 5 minutes if that's less.
- If one pause runs from one of a peer's stalls to the next, and a full socket drops all of its
  heartbeats in between, the two make one silence, and it may be evicted.

## What's proved

The proofs cover the Stet code, for any settings and any order of calls. They stop where Go begins.

**Run numbers**
- Each gap is of the kind that the table above gives, and just the restarts are counted. A heartbeat
  that's ignored changes nothing, whatever its number.
- A restart or an outage ends the silence. It leaves the window and both spacings as they were, and
  doesn't raise the allowance, however many have come before.
- Stalls are kept and dropped as is said above, and the allowance is the second longest that's kept.
- An allowance is never more than the second longest stall that the peer has had, nor more than
  `LongestStall` or four times `ExpectedSpacing`, whichever is more.
- A peer that has never given a number has no allowance and no restarts.

Unless a rule below says otherwise, it holds with or without run numbers, and a condition on a peer's
gaps is on all of them since it became known, not just those in its window. With run numbers, restarts
and outages don't count as gaps. So where a rule allows one outage, such a peer may have one stall, and
any number of restarts and outages.

**Changing the tiny delay**
- A change is accepted just when the value is at least 1ms, and leaves the other settings alone. One
  that's refused changes nothing.
- A change leaves each peer's window and stalls as they were, and all that's reported of it but the score.
- Each change has a date. A score that was given for that time or an earlier one never falls while the
  silence lasts, however many changes follow.
- A score is the formula's with the present `TinyDelay`, unless more is held. For any time, a change
  adds nothing to what's held but the peer's score for that time or the change's date, whichever is earlier.
  Any heartbeat that isn't ignored ends the hold, and nothing is held in a detector that's never been changed.

Go dates a change by the latest time that you asked about since the last one, for any peer. That's only
tested. If the date is in a peer's future, what's held can be a score that the peer hasn't reached yet,
so a raise may give it no slack until it's next heard from.

Below, `TinyDelay` means its present value.

**Settings and the window**
- Settings are accepted just when they're within their limits, and are kept as they were given.
- A gap enters the window whole if it scores under 2 when it ends, and otherwise as a silence that
  scores 2. That's by the formula with no allowance, so a gap that the allowance excused is cut down too.
- The oldest gap leaves a full window. No gap is skipped unless it's under half the usual spacing, or
  for a newcomer, half the expected one.
- Once a peer's window has 2 gaps, its usual spacing is their mean without the longest one. Its
  longest spacing is the window's second longest gap, or what a newcomer is given if that's more.
- Call a peer's gaps *plain* if each is less than twice every other, and is from half to four times
  `ExpectedSpacing`. Then none is cut down or skipped, so the window is just the last `Window` gaps
  that arrived. A single lost heartbeat is usually enough to break this.

**Scores**
- A peer's score never falls as time passes with no heartbeat from it. A heartbeat whose time is no
  later than its last one changes nothing, and nor does hearing from or forgetting another peer.
- A peer that's past its usual spacing by no more than `TinyDelay`, or by half that spacing, scores
  at most 1, unless a higher score is being held.
- Asking about all peers reports on each of them once, just as asking about it alone would.
- The library's Stet code never panics. Running out of memory ends the process, as it does in Go.

**Punctual and erratic peers,** under one `TinyDelay`, and unless the erratic one's score is being held
- For the same silence, a more erratic peer never scores more than a punctual one. More erratic means
  that none of its `longest`, its `longest - usual` and its allowance is smaller. If its
  `max(longest, allowance)` is greater by the punctual peer's spread, it scores at least 1 less, once
  the punctual one has reached 1.
- That it never scores more is proved from the two peers' heartbeats in two cases. In both, the
  punctual one is no longer a newcomer, and has no allowance.
  - Both have plain gaps. The punctual one's last `Window` gaps are all from `a` to `b`. The other's
    last `Window` average no more than `b`, but two of them are over `b` by at least `b - a`. If
    they're over by a further thousandth of `b + TinyDelay`, it scores less whenever the punctual one is
    above 0.
  - The punctual one's gaps are all the same, and no longer than `ExpectedSpacing`. The other's are
    never shorter than those, whatever it loses and however long its outages are.

**Outages and deaths**
- Any peer scores at least 5 once it's been silent for six times its longest spacing plus five times
  `TinyDelay`. An allowance adds as much as it's over the longest spacing.
- Once a peer is no longer a newcomer, no one heartbeat raises its longest spacing above every gap
  that was already in its window, so a single outage never sets it.
- Say that none of a peer's gaps has been under `a`, which is at most `ExpectedSpacing`, and that
  none but one outage has been over `b`. Then its death scores 5 within
  `b + 5 * (b - a + max(a / 2, TinyDelay))`, whenever the outage came and however long it was. For a
  newcomer, put twice `b` or twice `ExpectedSpacing`, whichever is more, in place of `b`. So with the
  defaults, a punctual 1s peer takes no more than 3.5s after an outage, or 9.5s as a newcomer. If a
  backlog followed the outage, `a` is near zero, and the proved limits are 6.5s and 12.5s. An allowance
  takes the place of the first `b`, if it's more.
- Whatever came before, a death just after an outage takes at most 3.4 times as long to score 5 as
  it would have just before. For a newcomer, or a heartbeat that isn't late, the limit is 5 times,
  plus 3µs of rounding. These limits are for one heartbeat. Later ones can add to the time. They
  don't hold for a stall with run numbers, which can set the allowance in one step, and they aren't
  proved for a peer that has an allowance. They leave out a held score, and a change of `TinyDelay`.
- No outage is held on to for long. Whatever came before, say that a peer has kept beating for more
  than `5 minutes + 2 * Window * b`, with no gap over `b` in that time. Then it isn't a newcomer, and its
  longest spacing is at most `b`. With the defaults, a punctual 1s peer is there in just over 10 minutes.
  This is only for a peer that has never given a number, since one that keeps restarting keeps its window.

## What's only tested

- Which short gaps are taken for a backlog, as after a restart or an outage. tests/model.tests compares
  every answer with a plain model's, under generated settings, heartbeats, run numbers and changes.
- How well it works: how links that are outside the two cases above compare, how few false alarms
  there are, and which stalls are learned. tests/traces.tests plays made-up traces of steady,
  jittery, lossy and stalling links, and tests/runs.tests some with run numbers. It hasn't been tried on
  a real cluster's traces. One erratic link is known to score more than a punctual one: the one with a
  slow catch-up, above.
- The default settings, and all of the Go code: how it passes settings and times, its locks, how it
  dates a change of `TinyDelay`, that it frees the library's memory, and the daemon's flags and
  decisions. Its pauses and slow output are tested on a made-up clock, and its pauses also by stopping the
  real program while 1,000 peers beat.

Speed and the memory for each peer were measured by hand.
