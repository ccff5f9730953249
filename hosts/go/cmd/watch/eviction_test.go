// However the daemon is paused, it evicts the dead in time, and nobody else.

package main

import (
	"math/rand"
	"testing"
	"time"
)

func TestWhateverThePausesJustTheDeadAreEvictedAndInTime(t *testing.T) {
	longSimulation(t)
	forEachSeed(t, 200, func(t *testing.T, random *rand.Rand) {
		c := cluster{peers: 12, spacing: oneOf(random, 100*ms, sec, 3*sec), room: oneOf(random, 1, 4, 12, 1000)}

		// The pauses begin while the peers are newcomers, or after they've settled.
		margin := max(c.spacing/2, 100*ms)
		awake, notice := 14*c.spacing+under(random, c.spacing), c.spacing+5*margin
		if random.Intn(4) == 0 {
			awake, notice = c.spacing+under(random, 9*c.spacing), 7*c.spacing+5*margin
		}

		// A peer can only be told from a dead one if the socket has room for it, or else the daemon
		// stays awake for a whole spacing.
		leastAwake := ms
		if c.room < c.peers {
			leastAwake += c.spacing
		}

		// Peers die just before a pause, as it begins, during it or just after it.
		c.deaths = map[int]time.Duration{}
		first, end := awake, time.Duration(0)
		for range oneOf(random, 1, 2, 5, 40) {
			length := 160*ms + under(random, oneOf(random, 100*ms, c.spacing, 10*c.spacing, 2000*c.spacing))
			c.pauses = append(c.pauses, pause{awake, length, anyPlace(random)})
			began := end + awake
			end, awake = began+length, leastAwake+under(random, oneOf(random, 10*ms, c.spacing, 5*c.spacing))
			if len(c.deaths) < 6 && random.Intn(len(c.pauses)) < 2 {
				death := oneOf(random, began-under(random, 3*c.spacing), began, began+under(random, length), end+under(random, c.spacing))
				c.deaths[random.Intn(c.peers)] = max(death, first-3*c.spacing, c.spacing)
			}
		}

		c.after = 2*notice + sec
		check := func(t *testing.T, o outcome) {
			o.wantOnlyDeaths(t, notice)
			o.wantNoAllowanceOver(t, 0)
		}
		c.runBothWays(t, check)

		c.countsDrops, c.runAt = true, oneOf(random, nil, oneRun)
		check(t, c.run(t))
	})
}

func TestPausesThatKeepComingDoNotPutOffAnEviction(t *testing.T) {
	for _, awake := range []time.Duration{5 * ms, 90 * ms, 500 * ms, 2 * sec} {
		for place := range places {
			c := cluster{peers: 3, spacing: sec, room: 3, pauses: []pause{{14 * sec, sec, place}}}
			for range 10 * sec / awake {
				c.pauses = append(c.pauses, pause{awake, 3 * sec, place})
			}
			c.deaths = map[int]time.Duration{0: 14 * sec}
			c.run(t).wantOnlyDeaths(t, 3500*ms)
		}
	}
}

func TestSeveralPausesInOneSilenceAreAllLeftOut(t *testing.T) {
	c := cluster{peers: 10, spacing: sec, room: 1, after: 4 * sec}
	for _, awake := range []time.Duration{14 * sec, 50 * ms, 150 * ms, 250 * ms} {
		c.pauses = append(c.pauses, pause{awake, 10 * sec, inARead})
	}
	c.deaths = map[int]time.Duration{5: 14 * sec}
	c.run(t).wantOnlyDeaths(t, 3500*ms)
}

// These pauses keep step with the heartbeats, so a full socket would always drop the same peers'.
func TestPausesInStepWithALargeClusterEvictOnlyTheDead(t *testing.T) {
	longSimulation(t)
	for _, each := range []pause{{500 * ms, 500 * ms, inARead}, {300 * ms, 2700 * ms, inARead}, {860 * ms, 140 * ms, inARead}} {
		for _, peers := range []int{1000, 3000} {
			c := cluster{peers: peers, spacing: sec, room: 256, maxRoom: 10_000, after: 4 * sec}
			c.pauses = []pause{{11 * sec, each.length, inARead}}
			for range 14 {
				c.pauses = append(c.pauses, each)
			}
			c.deaths = map[int]time.Duration{500: 11 * sec}
			c.run(t).wantOnlyDeaths(t, 3500*ms)
		}
	}
}
