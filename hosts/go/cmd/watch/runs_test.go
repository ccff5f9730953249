// These tests pause the daemon, in made-up time, while its peers give run numbers.

package main

import (
	"fmt"
	"math/rand"
	"testing"
	"time"
)

// The peers are newcomers or settled, and their new numbers are waiting or dropped.
func TestAPauseHidesNoRestart(t *testing.T) {
	for _, began := range []time.Duration{3 * time.Second, 14 * time.Second} {
		for _, room := range []int{1, 1000} {
			for place := range places {
				c := cluster{
					peers: 5, spacing: time.Second, room: room, after: 3 * time.Second,
					pauses: []pause{{began, 6 * time.Second, place}},
					runAt: func(_ int, at time.Duration) string {
						if at < began {
							return " run=1"
						}
						return fmt.Sprint(" run=", 2+min(int((at-began)/(2*time.Second)), 2))
					},
				}
				o := c.run(t)

				// A run whose heartbeats were all dropped can't be counted.
				for peer, s := range o.atTheEnd {
					if s.Restarts != o.restarts[peer] || s.Restarts < 1 || room > 1 && s.Restarts != 3 {
						t.Errorf("with room for %d, got %+v, and %d were printed", room, s, o.restarts[peer])
					}
				}
			}
		}
	}
}

// The gap before a first number is one that would otherwise be left out, and the number with it.
func TestAPauseHidesNoChangeToOrFromHavingANumber(t *testing.T) {
	for want, runs := range [][]string{{" run=1", "", " run=2"}, {"", " run=1", " run=2"}} {
		c := cluster{
			peers: 1, spacing: time.Second, room: 1000, after: 3 * time.Second,
			pauses: []pause{{20500 * ms, 6 * time.Second, inARead}},
			runAt:  func(_ int, at time.Duration) string { return runs[min(max(at/time.Second-22, 0), 2)] },
		}
		o := c.run(t)
		o.wantPunctual(t)
		if got := o.atTheEnd[0].Restarts; got != want || o.restarts[0] != want {
			t.Errorf("with %q, got %d restarts, and %d were printed", runs, got, o.restarts[0])
		}
	}
}

// Every heartbeat of peer 1 comes during a pause and is dropped, so it looks dead.
func TestPausesThatEvictALivePeerAreNoStall(t *testing.T) {
	c := cluster{peers: 2, spacing: time.Second, room: 1, after: 5 * time.Second, runAt: oneRun}
	for range 3 {
		c.pauses = append(c.pauses, pause{20400 * ms, 600 * ms, inARead})
		for range 40 {
			c.pauses = append(c.pauses, pause{400 * ms, 600 * ms, inARead})
		}
	}
	c.pauses[0].awake = 19900 * ms

	o := c.run(t)
	if len(o.evictions[1]) < 2 {
		t.Fatalf("got the evictions %v, want peer 1 to look dead at least twice", o.evictions)
	}
	o.wantNoAllowanceOver(t, 0)
}

// The last two pauses leave under 30s of each outage to be listened to.
func TestAnOutageThatAPauseCutsIsNotLearned(t *testing.T) {
	for _, length := range []time.Duration{200 * ms, 20 * time.Second, 38 * time.Second} {
		c := cluster{
			peers: 5, spacing: time.Second, room: 1000, after: time.Minute, runAt: oneRun,
			isSent: sentOutside(hole{20 * time.Second, 40 * time.Second}, hole{80 * time.Second, 40 * time.Second}),
			pauses: []pause{{21 * time.Second, length, inARead}, {time.Minute - length, length, inARead}},
		}
		o := c.run(t)
		o.wantNoAllowanceOver(t, 0)
		o.wantPunctual(t)
	}
}

// The last heartbeat before each outage waits out a pause, and is read with only 11s of it to go.
func TestAnOutageThatBeginsDuringAPauseIsNotLearned(t *testing.T) {
	c := cluster{
		peers: 5, spacing: time.Second, room: 1000, after: time.Minute, runAt: oneRun,
		isSent: sentOutside(hole{20 * time.Second, 30 * time.Second}, hole{80 * time.Second, 30 * time.Second}),
		pauses: []pause{{18 * time.Second, 21 * time.Second, inARead}, {39 * time.Second, 21 * time.Second, inARead}},
	}
	o := c.run(t)
	o.wantNoAllowanceOver(t, 0)
	o.wantPunctual(t)
}

func TestAnAllowanceOutlastsPausesInEveryStall(t *testing.T) {
	t.Parallel()
	c := cluster{
		peers: 2, spacing: time.Second, room: 1000, after: time.Minute, isSent: everyFiveMinutes, runAt: oneRun,
		pauses: []pause{{894600 * ms, 200 * ms, inARead}},
	}
	for range 15 {
		c.pauses = append(c.pauses, pause{5*time.Minute - 200*ms, 200 * ms, inARead})
	}

	o := c.run(t)
	if len(o.evictions[0]) != 2 || len(o.evictions[1]) != 2 {
		t.Errorf("got the evictions %v, want two of each peer", o.evictions)
	}
	o.wantNoAllowanceOver(t, 6*time.Second)
	o.wantPunctual(t)
}

func TestPausesDoNotWidenTheSpreadOfAPeerWithAnAllowance(t *testing.T) {
	for _, room := range []int{1, 1000} {
		c := cluster{
			peers: 3, spacing: time.Second, room: room, after: 5 * time.Second, isSent: everyFiveMinutes, runAt: oneRun,
			pauses: []pause{{13 * time.Minute, 3 * time.Second, inARead}},
		}
		for _, length := range []time.Duration{200 * ms, 1500 * ms, 5 * time.Second, 8 * time.Second, 40 * time.Second} {
			c.pauses = append(c.pauses, pause{2510 * ms, length, inARead})
		}

		o := c.run(t)
		o.wantPunctual(t)
		for _, s := range o.atTheEnd {
			if (s.StallAllowance - 6*time.Second).Abs() > ms {
				t.Errorf("got %+v, want an allowance of 6s", s)
			}
		}
	}
}

func TestWhateverThePausesNoAllowanceIsOverTheSecondLongestRealStall(t *testing.T) {
	t.Parallel()
	forEachSeed(t, 200, func(t *testing.T, random *rand.Rand) {
		// A gap of over 30s is an outage.
		var holes []hole
		var end, longest, second time.Duration
		for end = 15 * time.Second; len(holes) < 6; {
			length := time.Duration(oneOf(random, 1, 3, 5, 19, 29, 30, 45)) * time.Second
			holes = append(holes, hole{end, length})
			end += length + time.Duration(oneOf(random, 1, 2, 20))*time.Second
			if gap := length + time.Second; gap <= 30*time.Second {
				longest, second = max(longest, gap), max(second, min(longest, gap))
			}
		}

		c := cluster{
			peers: 4, spacing: time.Second, room: oneOf(random, 1, 1000), after: time.Second,
			isSent: sentOutside(holes...), runAt: oneRun,
		}
		for total := time.Duration(0); total < end; {
			awake := ms + under(random, oneOf(random, time.Second, 5*time.Second, 30*time.Second))
			length := 160*ms + under(random, oneOf(random, 100*ms, 3*time.Second, 30*time.Second))
			c.pauses = append(c.pauses, pause{awake, length, anyPlace(random)})
			total += awake + length
		}

		for _, c.countsDrops = range []bool{false, true} {
			c.run(t).wantNoAllowanceOver(t, second+ms)
		}
	})
}
