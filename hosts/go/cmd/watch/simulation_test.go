package main

import (
	"math/rand"
	"testing"
	"time"
)

func TestWhateverThePausesJustTheDeadAreEvictedAndInTime(t *testing.T) {
	t.Parallel()
	forEachSeed(t, 200, func(t *testing.T, random *rand.Rand) {
		c := cluster{peers: 12, spacing: oneOf(random, 100*ms, time.Second, 3*time.Second), room: oneOf(random, 1, 4, 12, 1000)}

		// The pauses begin while the peers are newcomers, or after they've settled.
		margin := max(c.spacing/2, 100*ms)
		awake, notice := 14*c.spacing+under(random, c.spacing), c.spacing+5*margin
		if random.Intn(4) == 0 {
			awake, notice = c.spacing+under(random, 9*c.spacing), 7*c.spacing+5*margin
		}

		// A peer can only be told from a dead one if the socket has room for it, or else the daemon
		// stays awake for a whole spacing.
		leastAwake := ms
		if c.room < c.peers {
			leastAwake += c.spacing
		}

		// Peers die just before a pause, as it begins, during it or just after it.
		c.deaths = map[int]time.Duration{}
		first, end := awake, time.Duration(0)
		for range oneOf(random, 1, 2, 5, 40) {
			length := 160*ms + under(random, oneOf(random, 100*ms, c.spacing, 10*c.spacing, 2000*c.spacing))
			c.pauses = append(c.pauses, pause{awake, length, anyPlace(random)})
			began := end + awake
			end, awake = began+length, leastAwake+under(random, oneOf(random, 10*ms, c.spacing, 5*c.spacing))
			if len(c.deaths) < 6 && random.Intn(len(c.pauses)) < 2 {
				death := oneOf(random, began-under(random, 3*c.spacing), began, began+under(random, length), end+under(random, c.spacing))
				c.deaths[random.Intn(c.peers)] = max(death, first-3*c.spacing, c.spacing)
			}
		}

		c.after = 2*notice + time.Second
		check := func(t *testing.T, o outcome) {
			o.wantOnlyDeaths(t, notice)
			o.wantNoAllowanceOver(t, 0)
		}
		c.runBothWays(t, check)

		c.countsDrops, c.runAt = true, oneOf(random, nil, oneRun)
		check(t, c.run(t))
	})
}

func TestPausesThatKeepComingDoNotPutOffAnEviction(t *testing.T) {
	for _, awake := range []time.Duration{5 * ms, 90 * ms, 500 * ms, 2 * time.Second} {
		for place := range places {
			c := cluster{peers: 3, spacing: time.Second, room: 3, pauses: []pause{{14 * time.Second, time.Second, place}}}
			for range 10 * time.Second / awake {
				c.pauses = append(c.pauses, pause{awake, 3 * time.Second, place})
			}
			c.deaths = map[int]time.Duration{0: 14 * time.Second}
			c.run(t).wantOnlyDeaths(t, 3500*ms)
		}
	}
}

func TestSeveralPausesInOneSilenceAreAllLeftOut(t *testing.T) {
	c := cluster{peers: 10, spacing: time.Second, room: 1, after: 4 * time.Second}
	for _, awake := range []time.Duration{14 * time.Second, 50 * ms, 150 * ms, 250 * ms} {
		c.pauses = append(c.pauses, pause{awake, 10 * time.Second, inARead})
	}
	c.deaths = map[int]time.Duration{5: 14 * time.Second}
	c.run(t).wantOnlyDeaths(t, 3500*ms)
}

// These pauses keep step with the heartbeats, so a full socket would always drop the same peers'.
func TestPausesInStepWithALargeClusterEvictOnlyTheDead(t *testing.T) {
	t.Parallel()
	for _, each := range []pause{{500 * ms, 500 * ms, inARead}, {300 * ms, 2700 * ms, inARead}, {860 * ms, 140 * ms, inARead}} {
		for _, peers := range []int{1000, 3000} {
			c := cluster{peers: peers, spacing: time.Second, room: 256, maxRoom: 10_000, after: 4 * time.Second}
			c.pauses = []pause{{11 * time.Second, each.length, inARead}}
			for range 14 {
				c.pauses = append(c.pauses, each)
			}
			c.deaths = map[int]time.Duration{500: 11 * time.Second}
			c.run(t).wantOnlyDeaths(t, 3500*ms)
		}
	}
}

func TestPausesDoNotMakeAPunctualPeerLookErratic(t *testing.T) {
	const death = 3 * time.Minute
	c := cluster{
		peers: 100, spacing: time.Second, room: 10, after: 2 * time.Minute,
		isSent: func(_ int, at time.Duration) bool { return at < death },
		pauses: []pause{{14 * time.Second, 3 * time.Second, inARead}},
	}
	for range 20 {
		c.pauses = append(c.pauses, pause{2510 * ms, 1370 * ms, inARead})
	}

	o := c.run(t)
	for peer := range c.peers {
		lastBeat := death - time.Second + time.Duration(peer)*10*ms
		if got := o.evictions[peer]; len(got) != 1 || (got[0]-lastBeat-3550*ms).Abs() > 51*ms {
			t.Fatalf("%d last beat at %v, and was evicted at %v, want 3.5s to 3.6s later", peer, lastBeat, got)
		}
	}
}

// If a pause were learned as a long gap, the outage would be the second, and so make a habit.
func TestAPauseAndAnOutageDoNotSlowTheNextNotice(t *testing.T) {
	const outage, back, death = 30 * time.Second, 60 * time.Second, 70 * time.Second
	for _, room := range []int{1, 1000} {
		c := cluster{
			peers: 10, spacing: time.Second, room: room, after: time.Minute,
			isSent: func(_ int, at time.Duration) bool { return at < outage || back <= at && at < death },
			pauses: []pause{{14 * time.Second, 3300 * ms, inARead}},
		}
		o := c.run(t)
		for peer := range c.peers {
			if got := o.evictions[peer]; len(got) != 2 || got[0] < outage || got[1] > death+3600*ms {
				t.Fatalf("with room for %d, %d was evicted at %v", room, peer, got)
			}
		}
	}
}

// The link stalls for 6s each minute, so it's evicted twice even if the daemon is never paused.
func TestPausesDoNotKeepAStallingLinkFromBeingLearned(t *testing.T) {
	var often, always []pause
	for range 400 {
		often = append(often, pause{2700 * ms, 200 * ms, inARead})
		always = append(always, pause{730 * ms, 200 * ms, inARead})
	}

	for name, pauses := range map[string][]pause{
		"one hides a whole stall": {{290 * time.Second, 12 * time.Second, inARead}},
		"some cut every stall":    often,
		"some cut every gap":      append([]pause{{14 * time.Second, 200 * ms, inARead}}, always...),
	} {
		cluster{
			peers: 10, spacing: time.Second, room: 1, pauses: pauses, after: 4 * time.Minute,
			isSent: func(_ int, at time.Duration) bool { return at%time.Minute < 55*time.Second },
		}.runBothWays(t, func(t *testing.T, o outcome) {
			for peer := range o.cluster.peers {
				if got := o.evictions[peer]; len(got) > 2 || len(got) > 0 && got[len(got)-1] > 121*time.Second {
					t.Errorf("when %s, %d was evicted at %v", name, peer, got)
				}
			}
		})
	}
}
