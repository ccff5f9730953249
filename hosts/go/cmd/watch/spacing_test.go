// The daemon's pauses don't change a peer's usual and longest spacings.

package main

import (
	"fmt"
	"math/rand"
	"slices"
	"strings"
	"testing"
	"time"

	"quietpeer"
)

func TestPausesDoNotMakeAPunctualPeerLookErratic(t *testing.T) {
	const death = 3 * time.Minute
	c := cluster{
		peers: 100, spacing: sec, room: 10, after: 2 * time.Minute,
		isSent: func(_ int, at time.Duration) bool { return at < death },
		pauses: []pause{{14 * sec, 3 * sec, inARead}},
	}
	for range 20 {
		c.pauses = append(c.pauses, pause{2510 * ms, 1370 * ms, inARead})
	}

	o := c.run(t)
	for peer := range c.peers {
		lastBeat := death - sec + time.Duration(peer)*10*ms
		if got := o.evictions[peer]; len(got) != 1 || (got[0]-lastBeat-3550*ms).Abs() > 51*ms {
			t.Fatalf("%d last beat at %v, and was evicted at %v, want 3.5s to 3.6s later", peer, lastBeat, got)
		}
	}
}

// Many heartbeats are read late or dropped, so gaps that can be measured follow those that can't.
func TestWhateverTheShortPausesAPunctualPeerStaysPunctual(t *testing.T) {
	longSimulation(t)
	forEachSeed(t, 40, func(t *testing.T, random *rand.Rand) {
		c := cluster{
			peers: 5, spacing: sec, room: oneOf(random, 1, 1000), countsDrops: oneOf(random, false, true),
			runAt: oneOf(random, nil, oneRun), after: 2 * sec,
		}
		for awake := 14 * sec; len(c.pauses) < 100; awake = 300*ms + under(random, 2*sec) {
			c.pauses = append(c.pauses, pause{awake, 160*ms + under(random, sec), anyPlace(random)})
		}
		c.run(t).wantPunctual(t)
	})
}

// With thousands of peers, recording a pause takes a while. That's no sign that the socket is empty.
func TestASlowStartAfterAPauseDoesNotGetLateReadsLearned(t *testing.T) {
	c := cluster{
		peers: 20, spacing: sec, room: 1000, setupTime: 2 * ms, after: 3 * sec,
		pauses: pausesEvery(3*sec, 14*sec, 400*ms, 5),
	}
	o := c.run(t)
	for _, s := range o.atTheEnd {
		if s.LongestSpacing > sec+3*ms {
			t.Fatalf("got %+v, want a longest spacing of 1s", s)
		}
	}
}

func TestShortPausesLeaveALossyPeersUsualSpacingAlone(t *testing.T) {
	t.Parallel()
	for _, pauses := range [][]pause{nil, pausesEvery(sec, 30400*ms, 200*ms, 335)} {
		cluster{
			spacing: sec, room: 1000, until: 390 * sec, pauses: pauses,
			trace: beats(sec, 369*sec, func(at time.Duration) bool { return at%(5*sec) != 2*sec }),
		}.runBothWays(t, func(t *testing.T, o outcome) {
			o.wantAshEvictedAt(t, 377900*ms)
			if got := o.lastLine(); !strings.HasSuffix(got, "usual spacing 1.248s\n") {
				t.Errorf("with %d pauses, got %q, want a usual spacing of 1.248s", len(pauses), got)
			}
		})
	}
}

// drawTrace returns a jittery 1s link's heartbeats. A rough one has losses, stalls, outages and rushes too.
func drawTrace(random *rand.Rand, isRough bool) []time.Duration {
	trace := []time.Duration{0}
	for range oneOf(random, 5, 12, 60, 200) {
		gap := sec
		if isRough && random.Intn(6) == 0 {
			gap = oneOf(random, 110*ms, 110*ms, 2*sec, 2*sec, 6*sec, 6*sec, 35*sec)
		}
		trace = append(trace, trace[len(trace)-1]+gap+time.Duration(random.Int63n(int64(200*ms)))-100*ms)
	}
	return trace
}

// drawPausesBetween returns pauses of under a second, each of which ends by some lead before a heartbeat.
func drawPausesBetween(random *rand.Rand, trace []time.Duration, lead time.Duration) (pauses []pause) {
	var woken time.Duration
	for i, next := range trace[1:] {
		for {
			began, length := max(woken, trace[i])+ms+under(random, 300*ms), under(random, oneOf(random, 300*ms, sec))
			if began+length+lead > next {
				break
			}
			pauses, woken = append(pauses, pause{began - woken, length, inARead}), began+length
		}
	}
	return pauses
}

// wantAshLearnedAsWithNoPause runs the cluster both with its pauses and without.
func (c cluster) wantAshLearnedAsWithNoPause(t *testing.T) {
	t.Helper()
	plain := c
	plain.pauses = nil
	want, got := plain.run(t).atTheEnd[0], c.run(t).atTheEnd[0]

	// Each reading of the made-up clock takes a microsecond.
	isNear := func(a, b time.Duration) bool { return (a - b).Abs() < 100*time.Microsecond }
	spacings := func(s quietpeer.Suspicion) []time.Duration {
		return []time.Duration{s.UsualSpacing, s.LongestSpacing, s.StallAllowance}
	}
	if !slices.EqualFunc(spacings(got), spacings(want), isNear) || got.Newcomer != want.Newcomer || got.Restarts != want.Restarts {
		t.Errorf("got %+v, want %+v", got, want)
	}
}

func TestShortPausesThatMissAPeersHeartbeatsDoNotChangeWhatIsLearned(t *testing.T) {
	t.Parallel()
	forEachSeed(t, 200, func(t *testing.T, random *rand.Rand) {
		c := cluster{
			peers: oneOf(random, 0, 5), spacing: sec, room: 1000, stallMemory: time.Minute,
			runAt: oneOf(random, nil, oneRun, func(_ int, at time.Duration) string { return fmt.Sprintf(" run=%d", at/(40*sec)) }),
		}

		// Where others' heartbeats were waiting, one that's read just after may have been too. And unless
		// the socket counts its drops, a long gap may be from one.
		lead := 2 * ms
		if c.peers > 0 {
			lead += roundLength
		}
		c.countsDrops = oneOf(random, false, true)
		c.trace = drawTrace(random, c.peers == 0 || c.countsDrops)
		c.pauses, c.until = drawPausesBetween(random, c.trace, lead), c.trace[len(c.trace)-1]+sec
		c.wantAshLearnedAsWithNoPause(t)
	})
}
