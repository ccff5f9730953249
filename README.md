# Quiet Peer Detector

This library tells a cluster daemon, written in Go, how worried to be when a server goes silent. It
takes the place of a fixed timeout, which either evicts healthy servers on a slow link or is slow to
notice dead ones on a good link.

Your daemon reports each heartbeat that arrives from a peer. The library learns that peer's rhythm, and
gives its silence a score whenever you ask. A score of 0 means that such a silence is ordinary for this
peer, and **5 is a good score to evict at**. A peer that beats punctually each second reaches 5 after 3.5
seconds of silence, and an erratic one gets longer. Sockets, the clock and the decision to evict stay in
your Go code.

## Run a first program

You need Stet, Go 1.22 or later, and a C compiler for cgo. First build the library, in this folder:

```sh
stet release quietpeer.stet --lib c -o hosts/go/lib
```

Then save this as main.go, in an empty folder of your own:

```go
package main

import (
	"fmt"
	"log"
	"time"

	"quietpeer"
)

func main() {
	detector, err := quietpeer.New(quietpeer.DefaultSettings())
	check(err)
	defer detector.Close()

	// For a minute, both peers send a heartbeat each second, but every other one of
	// far's is 600ms late. A real daemon would pass time.Now() as each one arrives.
	start := time.Now()
	for n := range 61 {
		sent := start.Add(time.Duration(n) * time.Second)
		delay := time.Duration(n%2) * 600 * time.Millisecond
		check(detector.Heartbeat("near", sent))
		check(detector.Heartbeat("far", sent.Add(delay)))
	}

	// Then both go quiet.
	for _, silence := range []time.Duration{2 * time.Second, 4 * time.Second, 8 * time.Second} {
		all, err := detector.Suspicions(start.Add(time.Minute + silence))
		check(err)
		for _, s := range all {
			decision := "keep"
			if s.Score >= 5 {
				decision = "evict"
			}
			fmt.Printf("after %v, %s scores %.1f (usual spacing %.1fs): %s\n",
				s.Silence, s.Peer, s.Score, s.UsualSpacing.Seconds(), decision)
		}
	}
}

func check(err error) {
	if err != nil {
		log.Fatal(err)
	}
}
```

Run it there, with the path to this project in place of DIR:

```sh
go mod init demo
go mod edit -require quietpeer@v0.0.0 -replace quietpeer=DIR/hosts/go
go run .
```

Both peers have been silent for just as long, but the punctual one is evicted first:

```text
after 2s, far scores 0.4 (usual spacing 1.0s): keep
after 2s, near scores 2.0 (usual spacing 1.0s): keep
after 4s, far scores 2.2 (usual spacing 1.0s): keep
after 4s, near scores 6.0 (usual spacing 1.0s): evict
after 8s, far scores 5.8 (usual spacing 1.0s): evict
after 8s, near scores 14.0 (usual spacing 1.0s): evict
```

## Try the sample daemon

`watch` is a small membership daemon that takes each UDP datagram for a heartbeat. Once the library is
built, start it from this folder:

```sh
cd hosts/go
go run ./cmd/watch
```

Send it some heartbeats from another bash shell, and it evicts `ash` about 3.5 seconds after they stop:

```sh
for i in $(seq 15); do echo ash > /dev/udp/127.0.0.1/7946; sleep 1; done
```

## What's proved

The scoring is written in Stet, whose compiler proves these rules for any settings and any order of
calls. The proofs stop where Go begins. [docs/proofs.md](docs/proofs.md) has their exact terms, and more.

- A peer's score never falls while its silence lasts. If you raise the `TinyDelay` setting, the score
  that it had reached at the time of the change is *held*.
- A peer that's late by no more than `TinyDelay` scores at most 1, unless a higher score is being held.
- For the same silence, a peer whose learned rhythm is more erratic never scores more than a punctual
  one, unless its score is being held.
- A peer that stays silent always reaches 5, within a time that follows from its rhythm and its stalls.
- One outage, however long, doesn't leave the library slow to notice the next. With the defaults, a 1s
  peer that's past its first ten gaps and has otherwise been punctual still reaches 5 within 3.5 seconds,
  or 6.5 if its held-up heartbeats came in a rush.
- If peers give run numbers, their restarts and outages are never learned, and it takes two real stalls
  for a peer to be allowed one.
- Hearing from one peer, or forgetting it, never changes another's score.
- Changing `TinyDelay` loses no peer's history.
- The Stet code never panics. Running out of memory ends the process, as it does in Go.

## What's only tested

- **How well it works is only tested, on made-up traces** of steady, jittery, lossy and stalling links.
  That covers how few false alarms there are, which stalls are learned, and that erratic heartbeats lead
  to an erratic rhythm, which is proved for just two kinds of link. One erratic link is known to score
  more than a punctual one: the one with a [slow catch-up](docs/scores.md#the-score). The library hasn't
  been tried on a real cluster's traces.
- **Which short gaps are taken for a rush of held-up heartbeats is only tested.** tests/model.tests
  compares every answer with a plain model's, under generated settings, heartbeats, run numbers and changes.
- **The default settings and all of the Go code are only tested.** That includes how it passes settings
  and times, its locks, the time that it gives for a change of `TinyDelay`, and that it frees the
  library's memory.
- **So is all of `watch`.** Its pauses and slow output are tested on a made-up clock, and its pauses also
  by stopping the real program while 1,000 peers beat.

[Speed and memory](docs/scores.md#what-it-costs) were measured by hand. `stet prove` checks the proofs,
and `stet test --scripts` runs all of the tests, including Go's.

## Use it in your daemon

- Any number of goroutines may share a detector.
- `Suspicions(now)` asks about all peers, and `Suspicion(name, now)` about one.
- A peer is known from its first heartbeat. To catch one that joins and never speaks, report its joining
  as a heartbeat.
- A peer is kept until you `Forget` it. Wait a while after evicting it, so that a link that stalls
  often can be learned.
- Pass times as `time.Now()` gave them, so that a jump in the wall clock does no harm.
- If you can, have each peer send a [run number](docs/scores.md#run-numbers) that it picks afresh whenever
  it starts, and pass that to `HeartbeatWithRun`. The library can then tell a stalled link from a crash.

### Settings

A *gap* is the time between two of a peer's heartbeats. A peer is a *newcomer* until ten have been learned.

| Setting | Default | Meaning |
|-|-|-|
| `ExpectedSpacing` | 1s | How often peers are meant to send. It's for newcomers, and for telling an outage. If peers differ, give the slowest. |
| `TinyDelay` | 100ms | A lateness that never scores more than 1. At least 1ms. It alone can be [changed later](docs/scores.md#changing-the-tiny-delay). |
| `Window` | 150 | How many gaps are kept for each peer. At least 10. A heartbeat's cost grows with it. |
| `LongestStall` | 30s | With run numbers, a longer gap is an outage, if it's over four times `ExpectedSpacing` too. At least 0. |
| `StallMemory` | 1h | With run numbers, how long a stall is remembered for. At least 0. |

## Limits

These are the main ones. [docs/scores.md](docs/scores.md) explains the score and gives the rest, and
[docs/watch.md](docs/watch.md) gives those of `watch`.

- The library can't know that your daemon was paused, so every peer then looks silent.
  [Keep the pause from it](docs/watch.md#if-your-daemon-is-paused), as `watch` does.
- The clock is yours, so a heartbeat that's dated in the future is believed. It hides that peer's silence
  until then, unless you `Forget` the peer.
- Without run numbers, two long gaps within the window are taken for a habit, which makes a death slower
  to notice. A stall that comes less often than once in 75 gaps is never learned.
- With run numbers, a link that keeps stalling is learned, but its death is slow to notice. If a 1s peer
  stalls for 30s each minute, that takes 176s.
- Even with run numbers, a stalling link can be condemned again. That happens if its stalls come often
  and then one comes late, or if it loses many single heartbeats between rare stalls.
- If the daemon starts during a rush of held-up heartbeats, it may take that for the peer's pace, and
  condemn the peer when it slows down.
- Long gaps that come while `TinyDelay` is raised leave a death slow to notice after it's lowered.
- A peer that's much faster than `ExpectedSpacing` stays a newcomer for longer, and its death is slow to
  notice meanwhile.
- Heartbeats that come in batches skew the usual spacing.
- One late heartbeat from an old run counts as two more restarts.
- `watch` forgets an evicted peer an hour after its last heartbeat, and not an hour after its eviction.
- After `go mod vendor`, your build fails until you copy the headers into the vendored package, with
  `cp DIR/hosts/go/lib/*.h vendor/quietpeer/lib/`.
