// These tests pause the daemon, in made-up time, while its peers give run numbers.

package main

import (
	"fmt"
	"math/rand"
	"testing"
	"time"
)

func (c *cluster) wantNoAllowanceOver(t *testing.T, most time.Duration) {
	t.Helper()
	for _, s := range c.atTheEnd {
		if s.StallAllowance > most {
			t.Fatalf("got %+v, want an allowance of at most %v", s, most)
		}
	}
}

func (c *cluster) wantPunctual(t *testing.T) {
	t.Helper()
	for _, s := range c.atTheEnd {
		if (s.UsualSpacing-time.Second).Abs() > ms || (s.LongestSpacing-time.Second).Abs() > ms {
			t.Fatalf("got %+v, want both spacings to be 1s", s)
		}
	}
}

// The peers are newcomers or settled, and their new numbers are waiting or dropped.
func TestAPauseHidesNoRestart(t *testing.T) {
	for _, began := range []time.Duration{3 * time.Second, 14 * time.Second} {
		for _, room := range []int{1, 1000} {
			for place := range places {
				c := &cluster{
					peers: 5, spacing: time.Second, room: room, after: 3 * time.Second, isSent: sentOutside(),
					pauses: []pause{{began, 6 * time.Second, place}},
					runAt: func(_ int, at time.Duration) string {
						if at < began {
							return " run=1"
						}
						return fmt.Sprint(" run=", 2+min(int((at-began)/(2*time.Second)), 2))
					},
				}
				c.run(t)

				// A run whose heartbeats were all dropped can't be counted.
				for peer, s := range c.atTheEnd {
					if s.Restarts != c.restarts[peer] || s.Restarts < 1 || room > 1 && s.Restarts != 3 {
						t.Errorf("with room for %d, got %+v, and %d were printed", room, s, c.restarts[peer])
					}
				}
			}
		}
	}
}

// The gap before a first number is one that would otherwise be left out, and the number with it.
func TestAPauseHidesNoChangeToOrFromHavingANumber(t *testing.T) {
	for want, runs := range [][]string{{" run=1", "", " run=2"}, {"", " run=1", " run=2"}} {
		c := &cluster{
			peers: 1, spacing: time.Second, room: 1000, after: 3 * time.Second, isSent: sentOutside(),
			pauses: []pause{{20500 * ms, 6 * time.Second, inARead}},
			runAt:  func(_ int, at time.Duration) string { return runs[min(max(at/time.Second-22, 0), 2)] },
		}
		c.run(t)
		c.wantPunctual(t)
		if got := c.atTheEnd[0].Restarts; got != want || c.restarts[0] != want {
			t.Errorf("with %q, got %d restarts, and %d were printed", runs, got, c.restarts[0])
		}
	}
}

// Every heartbeat of peer 1 comes during a pause and is dropped, so it looks dead.
func TestPausesThatEvictALivePeerAreNoStall(t *testing.T) {
	c := &cluster{peers: 2, spacing: time.Second, room: 1, after: 5 * time.Second, isSent: sentOutside(), runAt: oneRun}
	for range 3 {
		c.pauses = append(c.pauses, pause{20400 * ms, 600 * ms, inARead})
		for range 40 {
			c.pauses = append(c.pauses, pause{400 * ms, 600 * ms, inARead})
		}
	}
	c.pauses[0].awake = 19900 * ms

	c.run(t)
	if len(c.evictions[1]) < 2 {
		t.Fatalf("got the evictions %v, want peer 1 to look dead at least twice", c.evictions)
	}
	c.wantNoAllowanceOver(t, 0)
}

// The last two pauses leave under 30s of each outage to be listened to.
func TestAnOutageThatAPauseCutsIsNotLearned(t *testing.T) {
	for _, length := range []time.Duration{200 * ms, 20 * time.Second, 38 * time.Second} {
		c := &cluster{
			peers: 5, spacing: time.Second, room: 1000, after: time.Minute, runAt: oneRun,
			isSent: sentOutside(hole{20 * time.Second, 40 * time.Second}, hole{80 * time.Second, 40 * time.Second}),
			pauses: []pause{{21 * time.Second, length, inARead}, {time.Minute - length, length, inARead}},
		}
		c.run(t)
		c.wantNoAllowanceOver(t, 0)
		c.wantPunctual(t)
	}
}

// The last heartbeat before each outage waits out a pause, and is read with only 11s of it to go.
func TestAnOutageThatBeginsDuringAPauseIsNotLearned(t *testing.T) {
	c := &cluster{
		peers: 5, spacing: time.Second, room: 1000, after: time.Minute, runAt: oneRun,
		isSent: sentOutside(hole{20 * time.Second, 30 * time.Second}, hole{80 * time.Second, 30 * time.Second}),
		pauses: []pause{{18 * time.Second, 21 * time.Second, inARead}, {39 * time.Second, 21 * time.Second, inARead}},
	}
	c.run(t)
	c.wantNoAllowanceOver(t, 0)
	c.wantPunctual(t)
}

func TestAnAllowanceOutlastsPausesInEveryStall(t *testing.T) {
	t.Parallel()
	c := &cluster{
		peers: 2, spacing: time.Second, room: 1000, after: time.Minute, isSent: everyFiveMinutes, runAt: oneRun,
		pauses: []pause{{894600 * ms, 200 * ms, inARead}},
	}
	for range 15 {
		c.pauses = append(c.pauses, pause{5*time.Minute - 200*ms, 200 * ms, inARead})
	}

	c.run(t)
	if len(c.evictions[0]) != 2 || len(c.evictions[1]) != 2 {
		t.Errorf("got the evictions %v, want two of each peer", c.evictions)
	}
	c.wantNoAllowanceOver(t, 6*time.Second)
	c.wantPunctual(t)
}

func TestPausesDoNotWidenTheSpreadOfAPeerWithAnAllowance(t *testing.T) {
	for _, room := range []int{1, 1000} {
		c := &cluster{
			peers: 3, spacing: time.Second, room: room, after: 5 * time.Second, isSent: everyFiveMinutes, runAt: oneRun,
			pauses: []pause{{13 * time.Minute, 3 * time.Second, inARead}},
		}
		for _, length := range []time.Duration{200 * ms, 1500 * ms, 5 * time.Second, 8 * time.Second, 40 * time.Second} {
			c.pauses = append(c.pauses, pause{2510 * ms, length, inARead})
		}

		c.run(t)
		c.wantPunctual(t)
		for _, s := range c.atTheEnd {
			if (s.StallAllowance - 6*time.Second).Abs() > ms {
				t.Errorf("got %+v, want an allowance of 6s", s)
			}
		}
	}
}

func TestWhateverThePausesNoAllowanceIsOverTheSecondLongestRealStall(t *testing.T) {
	t.Parallel()
	forEachSeed(t, 200, func(t *testing.T, random *rand.Rand) {
		// A gap of over 30s is an outage.
		var holes []hole
		var end, longest, second time.Duration
		for end = 15 * time.Second; len(holes) < 6; {
			length := time.Duration(oneOf(random, 1, 3, 5, 19, 29, 30, 45)) * time.Second
			holes = append(holes, hole{end, length})
			end += length + time.Duration(oneOf(random, 1, 2, 20))*time.Second
			if gap := length + time.Second; gap <= 30*time.Second {
				longest, second = max(longest, gap), max(second, min(longest, gap))
			}
		}

		c := &cluster{
			peers: 4, spacing: time.Second, room: oneOf(random, 1, 1000), after: time.Second,
			isSent: sentOutside(holes...), runAt: oneRun,
		}
		for total := time.Duration(0); total < end; {
			awake := ms + under(random, oneOf(random, time.Second, 5*time.Second, 30*time.Second))
			length := 160*ms + under(random, oneOf(random, 100*ms, 3*time.Second, 30*time.Second))
			c.pauses = append(c.pauses, pause{awake, length, anyPlace(random)})
			total += awake + length
		}

		counted := *c
		counted.countsDrops = true
		for _, c := range []*cluster{c, &counted} {
			c.run(t)
			c.wantNoAllowanceOver(t, second+ms)
		}
	})
}
