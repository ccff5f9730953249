// These tests check what the daemon learns of one peer's trace while it's paused, in made-up time.

package main

import (
	"fmt"
	"math/rand"
	"slices"
	"strings"
	"testing"
	"time"

	"quietpeer"
)

func TestALongPauseDoesNotGetAStallingLinkEvictedAgain(t *testing.T) {
	t.Parallel()
	cluster{
		spacing: sec, room: 1000, trace: stalling(time.Minute, 80*time.Minute), until: 80 * time.Minute,
		pauses: []pause{{70*time.Minute + 50*sec, 75 * sec, inARead}},
	}.runBothWays(t, func(t *testing.T, o outcome) { o.wantAshEvictedAt(t, 57500*ms, 117500*ms) })
}

// The stall memory is short, so that the link has only its window to go by.
func TestNoOnePauseGetsALearnedLinkEvicted(t *testing.T) {
	t.Parallel()
	forEachSeed(t, 120, func(t *testing.T, random *rand.Rand) {
		period := oneOf(random, 20*sec, 60*sec, 70*sec, 75*sec, 75*sec)
		began, length := 5*period+under(random, period), 160*ms+under(random, oneOf(random, sec, 10*sec, 100*sec, 400*sec))
		end := began + length + 4*period

		cluster{
			spacing: sec, room: oneOf(random, 1, 20, 1000), isFrozen: random.Intn(4) == 0,
			trace: stalling(period, end), until: end, stallMemory: 2 * period,
			pauses: []pause{{began, length, anyPlace(random)}},
		}.runBothWays(t, func(t *testing.T, o outcome) { o.wantAshEvictedAt(t, period-2500*ms, 2*period-2500*ms) })
	})
}

// Taking the pause for one of the link's stalls would spare it, but would learn from an outage.
func TestAnOutageThatAPauseHidesTeachesNothingOfAStallingLink(t *testing.T) {
	trace := slices.DeleteFunc(stalling(time.Minute, 290*sec), func(at time.Duration) bool { return 245*sec < at && at < 290*sec })
	before := cluster{spacing: sec, room: 1000, trace: trace, runAt: oneRun, until: 245500 * ms}
	after := before
	after.pauses, after.until = []pause{{245500 * ms, 44 * sec, inARead}}, 290500*ms
	if got, want := after.run(t).atTheEnd[0], before.run(t).atTheEnd[0]; got != want {
		t.Errorf("got %+v, want %+v", got, want)
	}
}

// These are ash alone, and ash among others that each pause keeps waiting. With the later first pause,
// each of its own heartbeats waits too.
func TestShortPausesLetOldStallsBeForgotten(t *testing.T) {
	t.Parallel()
	for _, peers := range []int{0, 10} {
		for _, first := range []time.Duration{81400 * ms, 81900 * ms} {
			cluster{
				peers: peers, spacing: sec, room: 1000, until: 350 * sec,
				trace:  beats(sec, 339*sec, func(at time.Duration) bool { return at >= 80*sec || at%(20*sec) < 15*sec }),
				pauses: pausesEvery(sec, first, 200*ms, 253),
			}.runBothWays(t, func(t *testing.T, o outcome) {
				last := 342500 * ms
				if o.cluster.runAt != nil {
					last = 347500 * ms
				}
				o.wantAshEvictedAt(t, 17500*ms, 37500*ms, last)

				_, printed, _ := strings.Cut(o.lastLine(), "usual spacing ")
				if usual, err := time.ParseDuration(strings.TrimSpace(printed)); err != nil || (usual-sec).Abs() > 10*ms {
					t.Errorf("got a usual spacing of %s", printed)
				}
			})
		}
	}
}

func TestShortPausesLetAnOutageBeForgotten(t *testing.T) {
	t.Parallel()
	const last = 3*time.Hour - 30*sec
	c := cluster{
		spacing: 30 * sec, room: 1000, until: last + 5*time.Minute,
		trace: beats(30*sec, last, func(at time.Duration) bool {
			return at != 10*time.Minute && (at <= 15*time.Minute || at >= 25*time.Minute)
		}),
		pauses: pausesEvery(30*sec, 25*time.Minute+10*sec, 200*ms, 305),
	}
	c.run(t).wantAshEvictedAt(t, 15*time.Minute+105*sec, last+105*sec)
}

// drawTrace returns a jittery 1s link's heartbeats. A rough one has losses, stalls, outages and rushes too.
func drawTrace(random *rand.Rand, isRough bool) []time.Duration {
	trace := []time.Duration{0}
	for range oneOf(random, 5, 12, 60, 200) {
		gap := sec
		if isRough && random.Intn(6) == 0 {
			gap = oneOf(random, 110*ms, 110*ms, 2*sec, 2*sec, 6*sec, 6*sec, 35*sec)
		}
		trace = append(trace, trace[len(trace)-1]+gap+time.Duration(random.Int63n(int64(200*ms)))-100*ms)
	}
	return trace
}

// drawPausesBetween returns pauses of under a second, each of which ends by some lead before a heartbeat.
func drawPausesBetween(random *rand.Rand, trace []time.Duration, lead time.Duration) (pauses []pause) {
	var woken time.Duration
	for i, next := range trace[1:] {
		for {
			began, length := max(woken, trace[i])+ms+under(random, 300*ms), under(random, oneOf(random, 300*ms, sec))
			if began+length+lead > next {
				break
			}
			pauses, woken = append(pauses, pause{began - woken, length, inARead}), began+length
		}
	}
	return pauses
}

// wantAshLearnedAsWithNoPause runs the cluster both with its pauses and without.
func (c cluster) wantAshLearnedAsWithNoPause(t *testing.T) {
	t.Helper()
	plain := c
	plain.pauses = nil
	want, got := plain.run(t).atTheEnd[0], c.run(t).atTheEnd[0]

	// Each reading of the made-up clock takes a microsecond.
	isNear := func(a, b time.Duration) bool { return (a - b).Abs() < 100*time.Microsecond }
	spacings := func(s quietpeer.Suspicion) []time.Duration {
		return []time.Duration{s.UsualSpacing, s.LongestSpacing, s.StallAllowance}
	}
	if !slices.EqualFunc(spacings(got), spacings(want), isNear) || got.Newcomer != want.Newcomer || got.Restarts != want.Restarts {
		t.Errorf("got %+v, want %+v", got, want)
	}
}

func TestShortPausesThatMissAPeersHeartbeatsDoNotChangeWhatIsLearned(t *testing.T) {
	t.Parallel()
	forEachSeed(t, 200, func(t *testing.T, random *rand.Rand) {
		c := cluster{
			peers: oneOf(random, 0, 5), spacing: sec, room: 1000, stallMemory: time.Minute,
			runAt: oneOf(random, nil, oneRun, func(_ int, at time.Duration) string { return fmt.Sprintf(" run=%d", at/(40*sec)) }),
		}

		// Where others' heartbeats were waiting, one that's read just after may have been too. And unless
		// the socket counts its drops, a long gap may be from one.
		lead := 2 * ms
		if c.peers > 0 {
			lead += roundLength
		}
		c.countsDrops = oneOf(random, false, true)
		c.trace = drawTrace(random, c.peers == 0 || c.countsDrops)
		c.pauses, c.until = drawPausesBetween(random, c.trace, lead), c.trace[len(c.trace)-1]+sec
		c.wantAshLearnedAsWithNoPause(t)
	})
}

func TestAPauseInAnOutageDoesNotGetItsBacklogLearned(t *testing.T) {
	cluster{
		spacing: sec, room: 1000, trace: heldUp(20*sec, 320*sec, 100*ms, 600*sec), until: 600 * sec,
		pauses: []pause{{19500 * ms, 300 * sec, inARead}},
	}.runBothWays(t, func(t *testing.T, o outcome) { o.wantAshEvictedAt(t) })
}

// A pause may cover any part of the outage or of its backlog. The peer dies soon after it has caught up.
func TestWhateverThePausesABacklogIsNotLearned(t *testing.T) {
	t.Parallel()
	forEachSeed(t, 150, func(t *testing.T, random *rand.Rand) {
		const from = 20 * sec
		outage, pace := oneOf(random, 25*sec, 100*sec, 300*sec), oneOf(random, ms, 20*ms, 100*ms, 250*ms)
		last := (from + outage*3/2).Truncate(sec)
		c := cluster{
			spacing: sec, room: oneOf(random, 1, 20, 1000), countsDrops: oneOf(random, false, true),
			trace: heldUp(from, from+outage, pace, last), until: last + 5*sec, after: 5 * sec,
		}

		awake := from - 5*sec + under(random, oneOf(random, 6*sec, outage*5/4))
		for range oneOf(random, 1, 1, 3) {
			length := 160*ms + oneOf(random, under(random, sec), under(random, outage), outage-under(random, 5*sec), outage+under(random, 5*sec))
			c.pauses = append(c.pauses, pause{awake, length, anyPlace(random)})
			awake = sec + under(random, 5*sec)
		}

		c.runBothWays(t, func(t *testing.T, o outcome) {
			got := slices.DeleteFunc(o.evictions[ash], func(at time.Duration) bool { return at < from+outage })
			if len(got) != 1 || got[0] < last || o.awake(last, got[0]) > 4500*ms {
				t.Errorf("ash died at %v, and since its outage was evicted at %v", last, got)
			}

			// The first gap of a backlog is learned even with no pause.
			if s := o.atTheEnd[0]; (s.UsualSpacing - sec).Abs() > 100*ms {
				t.Errorf("got %+v, want a usual spacing of about 1s", s)
			}
		})
	})
}

// The peer comes back from a 10 minute outage at ten times its old pace, and keeps to that. Once its
// five minutes are up, learning the new pace takes up to two windows of heartbeats.
func TestWhateverThePauseABacklogHasFiveMinutes(t *testing.T) {
	t.Parallel()
	const back = 620 * sec
	trace := beats(100*ms, back+330*sec, func(at time.Duration) bool { return at >= back || at < 20*sec && at%sec == 0 })
	for _, length := range []time.Duration{2 * sec, 450 * sec, 600 * sec} {
		for since, isLearned := range map[time.Duration]bool{295 * sec: false, 330 * sec: true} {
			cluster{
				spacing: sec, room: 1000, trace: trace, until: back + since, pauses: []pause{{19500 * ms, length, inARead}},
			}.runBothWays(t, func(t *testing.T, o outcome) {
				if usual := o.atTheEnd[0].UsualSpacing; isLearned && usual > 101*ms || !isLearned && usual < 900*ms {
					t.Errorf("with a pause of %v, got a usual spacing of %v after %v", length, usual, since)
				}
			})
		}
	}
}

// With thousands of peers, recording a pause takes a while. That's no sign that the socket is empty.
func TestASlowStartAfterAPauseDoesNotGetLateReadsLearned(t *testing.T) {
	c := cluster{
		peers: 20, spacing: sec, room: 1000, setupTime: 2 * ms, after: 3 * sec,
		pauses: pausesEvery(3*sec, 14*sec, 400*ms, 5),
	}
	o := c.run(t)
	for _, s := range o.atTheEnd {
		if s.LongestSpacing > sec+3*ms {
			t.Fatalf("got %+v, want a longest spacing of 1s", s)
		}
	}
}

// Many heartbeats are read late or dropped, so gaps that can be measured follow those that can't.
func TestWhateverTheShortPausesAPunctualPeerStaysPunctual(t *testing.T) {
	t.Parallel()
	forEachSeed(t, 40, func(t *testing.T, random *rand.Rand) {
		c := cluster{
			peers: 5, spacing: sec, room: oneOf(random, 1, 1000), countsDrops: oneOf(random, false, true),
			runAt: oneOf(random, nil, oneRun), after: 2 * sec,
		}
		for awake := 14 * sec; len(c.pauses) < 100; awake = 300*ms + under(random, 2*sec) {
			c.pauses = append(c.pauses, pause{awake, 160*ms + under(random, sec), anyPlace(random)})
		}
		c.run(t).wantPunctual(t)
	})
}

// An eviction at this spacing takes over an hour, so the peer is forgotten as soon as it's evicted.
func TestTheHourForAnEvictedPeerRunsFromItsLastHeartbeat(t *testing.T) {
	t.Parallel()
	const spacing, last, back = 20 * time.Minute, 5 * time.Hour, 6*time.Hour + 11*time.Minute
	c := cluster{
		spacing: spacing, room: 1000, until: back + sec,
		trace: append(beats(spacing, last, func(time.Duration) bool { return true }), back),
		runAt: func(_ int, at time.Duration) string {
			if at < back {
				return " run=1"
			}
			return " run=2"
		},
	}
	o := c.run(t)
	o.wantAshEvictedAt(t, 6*time.Hour+10*time.Minute)
	if !slices.EqualFunc(o.lines, []string{"joined", "evicted", "joined"}, strings.Contains) {
		t.Errorf("got %q, want ash to join, be evicted and join again", o.lines)
	}
}

func TestShortPausesLeaveALossyPeersUsualSpacingAlone(t *testing.T) {
	t.Parallel()
	for _, pauses := range [][]pause{nil, pausesEvery(sec, 30400*ms, 200*ms, 335)} {
		cluster{
			spacing: sec, room: 1000, until: 390 * sec, pauses: pauses,
			trace: beats(sec, 369*sec, func(at time.Duration) bool { return at%(5*sec) != 2*sec }),
		}.runBothWays(t, func(t *testing.T, o outcome) {
			o.wantAshEvictedAt(t, 377900*ms)
			if got := o.lastLine(); !strings.HasSuffix(got, "usual spacing 1.248s\n") {
				t.Errorf("with %d pauses, got %q, want a usual spacing of 1.248s", len(pauses), got)
			}
		})
	}
}
