// A link's stalls are learned and forgotten despite the daemon's pauses, and no pause is taken for one.

package main

import (
	"math/rand"
	"strings"
	"testing"
	"time"
)

// The link stalls for 6s each minute, so it's evicted twice even if the daemon is never paused.
func TestPausesDoNotKeepAStallingLinkFromBeingLearned(t *testing.T) {
	var often, always []pause
	for range 400 {
		often = append(often, pause{2700 * ms, 200 * ms, inARead})
		always = append(always, pause{730 * ms, 200 * ms, inARead})
	}

	for name, pauses := range map[string][]pause{
		"one hides a whole stall": {{290 * sec, 12 * sec, inARead}},
		"some cut every stall":    often,
		"some cut every gap":      append([]pause{{14 * sec, 200 * ms, inARead}}, always...),
	} {
		cluster{
			peers: 10, spacing: sec, room: 1, pauses: pauses, after: 4 * time.Minute,
			isSent: func(_ int, at time.Duration) bool { return at%time.Minute < 55*sec },
		}.runBothWays(t, func(t *testing.T, o outcome) {
			for peer := range o.cluster.peers {
				if got := o.evictions[peer]; len(got) > 2 || len(got) > 0 && got[len(got)-1] > 121*sec {
					t.Errorf("when %s, %d was evicted at %v", name, peer, got)
				}
			}
		})
	}
}

func TestALongPauseDoesNotGetAStallingLinkEvictedAgain(t *testing.T) {
	t.Parallel()
	cluster{
		spacing: sec, room: 1000, trace: stalling(time.Minute, 80*time.Minute), until: 80 * time.Minute,
		pauses: []pause{{70*time.Minute + 50*sec, 75 * sec, inARead}},
	}.runBothWays(t, func(t *testing.T, o outcome) { o.wantAshEvictedAt(t, 57500*ms, 117500*ms) })
}

// The stall memory is short, so that the link has only its window to go by.
func TestNoOnePauseGetsALearnedLinkEvicted(t *testing.T) {
	longSimulation(t)
	forEachSeed(t, 120, func(t *testing.T, random *rand.Rand) {
		period := oneOf(random, 20*sec, 60*sec, 70*sec, 75*sec, 75*sec)
		began, length := 5*period+under(random, period), 160*ms+under(random, oneOf(random, sec, 10*sec, 100*sec, 400*sec))
		end := began + length + 4*period

		cluster{
			spacing: sec, room: oneOf(random, 1, 20, 1000), isFrozen: random.Intn(4) == 0,
			trace: stalling(period, end), until: end, stallMemory: 2 * period,
			pauses: []pause{{began, length, anyPlace(random)}},
		}.runBothWays(t, func(t *testing.T, o outcome) { o.wantAshEvictedAt(t, period-2500*ms, 2*period-2500*ms) })
	})
}

// These are ash alone, and ash among others that each pause keeps waiting. With the later first pause,
// each of its own heartbeats waits too.
func TestShortPausesLetOldStallsBeForgotten(t *testing.T) {
	t.Parallel()
	for _, peers := range []int{0, 10} {
		for _, first := range []time.Duration{81400 * ms, 81900 * ms} {
			cluster{
				peers: peers, spacing: sec, room: 1000, until: 350 * sec,
				trace:  beats(sec, 339*sec, func(at time.Duration) bool { return at >= 80*sec || at%(20*sec) < 15*sec }),
				pauses: pausesEvery(sec, first, 200*ms, 253),
			}.runBothWays(t, func(t *testing.T, o outcome) {
				last := 342500 * ms
				if o.cluster.runAt != nil {
					last = 347500 * ms
				}
				o.wantAshEvictedAt(t, 17500*ms, 37500*ms, last)

				_, printed, _ := strings.Cut(o.lastLine(), "usual spacing ")
				if usual, err := time.ParseDuration(strings.TrimSpace(printed)); err != nil || (usual-sec).Abs() > 10*ms {
					t.Errorf("got a usual spacing of %s", printed)
				}
			})
		}
	}
}

func TestAnAllowanceOutlastsPausesInEveryStall(t *testing.T) {
	t.Parallel()
	c := cluster{
		peers: 2, spacing: sec, room: 1000, after: time.Minute, isSent: everyFiveMinutes, runAt: oneRun,
		pauses: []pause{{894600 * ms, 200 * ms, inARead}},
	}
	for range 15 {
		c.pauses = append(c.pauses, pause{5*time.Minute - 200*ms, 200 * ms, inARead})
	}

	o := c.run(t)
	if len(o.evictions[0]) != 2 || len(o.evictions[1]) != 2 {
		t.Errorf("got the evictions %v, want two of each peer", o.evictions)
	}
	o.wantNoAllowanceOver(t, 6*sec)
	o.wantPunctual(t)
}

func TestPausesDoNotWidenTheSpreadOfAPeerWithAnAllowance(t *testing.T) {
	for _, room := range []int{1, 1000} {
		c := cluster{
			peers: 3, spacing: sec, room: room, after: 5 * sec, isSent: everyFiveMinutes, runAt: oneRun,
			pauses: []pause{{13 * time.Minute, 3 * sec, inARead}},
		}
		for _, length := range []time.Duration{200 * ms, 1500 * ms, 5 * sec, 8 * sec, 40 * sec} {
			c.pauses = append(c.pauses, pause{2510 * ms, length, inARead})
		}

		o := c.run(t)
		o.wantPunctual(t)
		for _, s := range o.atTheEnd {
			if (s.StallAllowance - 6*sec).Abs() > ms {
				t.Errorf("got %+v, want an allowance of 6s", s)
			}
		}
	}
}

// Every heartbeat of peer 1 comes during a pause and is dropped, so it looks dead.
func TestPausesThatEvictALivePeerAreNoStall(t *testing.T) {
	c := cluster{peers: 2, spacing: sec, room: 1, after: 5 * sec, runAt: oneRun}
	for range 3 {
		c.pauses = append(c.pauses, pause{20400 * ms, 600 * ms, inARead})
		for range 40 {
			c.pauses = append(c.pauses, pause{400 * ms, 600 * ms, inARead})
		}
	}
	c.pauses[0].awake = 19900 * ms

	o := c.run(t)
	if len(o.evictions[1]) < 2 {
		t.Fatalf("got the evictions %v, want peer 1 to look dead at least twice", o.evictions)
	}
	o.wantNoAllowanceOver(t, 0)
}

func TestWhateverThePausesNoAllowanceIsOverTheSecondLongestRealStall(t *testing.T) {
	longSimulation(t)
	forEachSeed(t, 200, func(t *testing.T, random *rand.Rand) {
		// A gap of over 30s is an outage.
		var holes []hole
		var end, longest, second time.Duration
		for end = 15 * sec; len(holes) < 6; {
			length := time.Duration(oneOf(random, 1, 3, 5, 19, 29, 30, 45)) * sec
			holes = append(holes, hole{end, length})
			end += length + time.Duration(oneOf(random, 1, 2, 20))*sec
			if gap := length + sec; gap <= 30*sec {
				longest, second = max(longest, gap), max(second, min(longest, gap))
			}
		}

		c := cluster{
			peers: 4, spacing: sec, room: oneOf(random, 1, 1000), after: sec,
			isSent: sentOutside(holes...), runAt: oneRun,
		}
		for total := time.Duration(0); total < end; {
			awake := ms + under(random, oneOf(random, sec, 5*sec, 30*sec))
			length := 160*ms + under(random, oneOf(random, 100*ms, 3*sec, 30*sec))
			c.pauses = append(c.pauses, pause{awake, length, anyPlace(random)})
			total += awake + length
		}

		for _, c.countsDrops = range []bool{false, true} {
			c.run(t).wantNoAllowanceOver(t, second+ms)
		}
	})
}
