// A pause of the daemon doesn't get an outage learned, nor the backlog that follows one.

package main

import (
	"math/rand"
	"slices"
	"testing"
	"time"
)

// If a pause were learned as a long gap, the outage would be the second, and so make a habit.
func TestAPauseAndAnOutageDoNotSlowTheNextNotice(t *testing.T) {
	const outage, back, death = 30 * sec, 60 * sec, 70 * sec
	for _, room := range []int{1, 1000} {
		c := cluster{
			peers: 10, spacing: sec, room: room, after: time.Minute,
			isSent: func(_ int, at time.Duration) bool { return at < outage || back <= at && at < death },
			pauses: []pause{{14 * sec, 3300 * ms, inARead}},
		}
		o := c.run(t)
		for peer := range c.peers {
			if got := o.evictions[peer]; len(got) != 2 || got[0] < outage || got[1] > death+3600*ms {
				t.Fatalf("with room for %d, %d was evicted at %v", room, peer, got)
			}
		}
	}
}

func TestShortPausesLetAnOutageBeForgotten(t *testing.T) {
	t.Parallel()
	const last = 3*time.Hour - 30*sec
	c := cluster{
		spacing: 30 * sec, room: 1000, until: last + 5*time.Minute,
		trace: beats(30*sec, last, func(at time.Duration) bool {
			return at != 10*time.Minute && (at <= 15*time.Minute || at >= 25*time.Minute)
		}),
		pauses: pausesEvery(30*sec, 25*time.Minute+10*sec, 200*ms, 305),
	}
	c.run(t).wantAshEvictedAt(t, 15*time.Minute+105*sec, last+105*sec)
}

// The last two pauses leave under 30s of each outage to be listened to.
func TestAnOutageThatAPauseCutsIsNotLearned(t *testing.T) {
	for _, length := range []time.Duration{200 * ms, 20 * sec, 38 * sec} {
		c := cluster{
			peers: 5, spacing: sec, room: 1000, after: time.Minute, runAt: oneRun,
			isSent: sentOutside(hole{20 * sec, 40 * sec}, hole{80 * sec, 40 * sec}),
			pauses: []pause{{21 * sec, length, inARead}, {time.Minute - length, length, inARead}},
		}
		o := c.run(t)
		o.wantNoAllowanceOver(t, 0)
		o.wantPunctual(t)
	}
}

// The last heartbeat before each outage waits out a pause, and is read with only 11s of it to go.
func TestAnOutageThatBeginsDuringAPauseIsNotLearned(t *testing.T) {
	c := cluster{
		peers: 5, spacing: sec, room: 1000, after: time.Minute, runAt: oneRun,
		isSent: sentOutside(hole{20 * sec, 30 * sec}, hole{80 * sec, 30 * sec}),
		pauses: []pause{{18 * sec, 21 * sec, inARead}, {39 * sec, 21 * sec, inARead}},
	}
	o := c.run(t)
	o.wantNoAllowanceOver(t, 0)
	o.wantPunctual(t)
}

// Taking the pause for one of the link's stalls would spare it, but would learn from an outage.
func TestAnOutageThatAPauseHidesTeachesNothingOfAStallingLink(t *testing.T) {
	trace := slices.DeleteFunc(stalling(time.Minute, 290*sec), func(at time.Duration) bool { return 245*sec < at && at < 290*sec })
	before := cluster{spacing: sec, room: 1000, trace: trace, runAt: oneRun, until: 245500 * ms}
	after := before
	after.pauses, after.until = []pause{{245500 * ms, 44 * sec, inARead}}, 290500*ms
	if got, want := after.run(t).atTheEnd[0], before.run(t).atTheEnd[0]; got != want {
		t.Errorf("got %+v, want %+v", got, want)
	}
}

func TestAPauseInAnOutageDoesNotGetItsBacklogLearned(t *testing.T) {
	cluster{
		spacing: sec, room: 1000, trace: heldUp(20*sec, 320*sec, 100*ms, 600*sec), until: 600 * sec,
		pauses: []pause{{19500 * ms, 300 * sec, inARead}},
	}.runBothWays(t, func(t *testing.T, o outcome) { o.wantAshEvictedAt(t) })
}

// A pause may cover any part of the outage or of its backlog. The peer dies soon after it has caught up.
func TestWhateverThePausesABacklogIsNotLearned(t *testing.T) {
	longSimulation(t)
	forEachSeed(t, 150, func(t *testing.T, random *rand.Rand) {
		const from = 20 * sec
		outage, pace := oneOf(random, 25*sec, 100*sec, 300*sec), oneOf(random, ms, 20*ms, 100*ms, 250*ms)
		last := (from + outage*3/2).Truncate(sec)
		c := cluster{
			spacing: sec, room: oneOf(random, 1, 20, 1000), countsDrops: oneOf(random, false, true),
			trace: heldUp(from, from+outage, pace, last), until: last + 5*sec, after: 5 * sec,
		}

		awake := from - 5*sec + under(random, oneOf(random, 6*sec, outage*5/4))
		for range oneOf(random, 1, 1, 3) {
			length := 160*ms + oneOf(random, under(random, sec), under(random, outage), outage-under(random, 5*sec), outage+under(random, 5*sec))
			c.pauses = append(c.pauses, pause{awake, length, anyPlace(random)})
			awake = sec + under(random, 5*sec)
		}

		c.runBothWays(t, func(t *testing.T, o outcome) {
			got := slices.DeleteFunc(o.evictions[ash], func(at time.Duration) bool { return at < from+outage })
			if len(got) != 1 || got[0] < last || o.awake(last, got[0]) > 4500*ms {
				t.Errorf("ash died at %v, and since its outage was evicted at %v", last, got)
			}

			// The first gap of a backlog is learned even with no pause.
			if s := o.atTheEnd[0]; (s.UsualSpacing - sec).Abs() > 100*ms {
				t.Errorf("got %+v, want a usual spacing of about 1s", s)
			}
		})
	})
}

// The peer comes back from a 10 minute outage at ten times its old pace, and keeps to that. Once its
// five minutes are up, learning the new pace takes up to two windows of heartbeats.
func TestWhateverThePauseABacklogHasFiveMinutes(t *testing.T) {
	longSimulation(t)
	const back = 620 * sec
	trace := beats(100*ms, back+330*sec, func(at time.Duration) bool { return at >= back || at < 20*sec && at%sec == 0 })
	for _, length := range []time.Duration{2 * sec, 450 * sec, 600 * sec} {
		for since, isLearned := range map[time.Duration]bool{295 * sec: false, 330 * sec: true} {
			cluster{
				spacing: sec, room: 1000, trace: trace, until: back + since, pauses: []pause{{19500 * ms, length, inARead}},
			}.runBothWays(t, func(t *testing.T, o outcome) {
				if usual := o.atTheEnd[0].UsualSpacing; isLearned && usual > 101*ms || !isLearned && usual < 900*ms {
					t.Errorf("with a pause of %v, got a usual spacing of %v after %v", length, usual, since)
				}
			})
		}
	}
}
