// However slow the daemon's output is, it evicts only the dead, and prints every line in order.

package main

import (
	"fmt"
	"math/rand"
	"slices"
	"strings"
	"testing"
	"time"
)

func nineInTenRestartAt15s(peer int, at time.Duration) string {
	if peer%10 != 0 && at >= 15*sec {
		return " run=2"
	}
	return " run=1"
}

// inBursts is like a full pipe, which takes several lines at once whenever it has been read from.
func inBursts(lines int, wait time.Duration) func(time.Duration) time.Duration {
	printed := 0
	return func(time.Duration) time.Duration {
		if printed++; printed%lines == 0 {
			return wait
		}
		return 0
	}
}

// With long names, 4 KB is 70 lines, and at 100 KB a second it takes 40ms.
func TestASlowPipeEvictsNobodyFromALargeCluster(t *testing.T) {
	longSimulation(t)
	c := cluster{
		peers: 10_000, spacing: sec, room: 256, maxRoom: 10_000, after: 30 * sec,
		runAt: nineInTenRestartAt15s, printTime: inBursts(70, 40*ms),
	}
	o := c.run(t)
	o.wantOnlyDeaths(t, 0)
	o.wantRestarts(t, 9000)
}

func TestSlowLinesEvictOnlyTheDead(t *testing.T) {
	for _, each := range []time.Duration{5 * ms, 25 * ms, 45 * ms, 60 * ms} {
		t.Run(each.String(), func(t *testing.T) {
			c := cluster{
				peers: 200, spacing: sec, room: 100_000, after: time.Minute, runAt: nineInTenRestartAt15s,
				printTime: func(at time.Duration) time.Duration {
					if at < 14*sec {
						return 0
					}
					return each
				},
			}
			c.deaths = map[int]time.Duration{100: 15 * sec}
			o := c.run(t)
			o.wantOnlyDeaths(t, 3500*ms)
			o.wantRestarts(t, 180)
		})
	}
}

// The lines come from joining, from up to half of the peers dying, and from waves of restarts.
func TestWhateverTheOutputsSpeedJustTheDeadAreEvictedAndAllIsPrintedInOrder(t *testing.T) {
	longSimulation(t)
	forEachSeed(t, 40, func(t *testing.T, random *rand.Rand) {
		slowest := oneOf(random, 10*ms, 50*ms, 50*ms, 150*ms)
		c := cluster{
			peers: oneOf(random, 20, 100), spacing: oneOf(random, 200*ms, sec), room: 1_000_000,
			printTime: oneOf(random,
				inBursts(1, slowest-ms), inBursts(3, slowest-ms),
				func(time.Duration) time.Duration { return under(random, slowest) }),
		}

		allLines := time.Duration(c.peers) * slowest
		settled, waves := allLines+15*c.spacing, time.Duration(random.Intn(4))
		notice := c.spacing + 5*max(c.spacing/2, 100*ms)
		c.after = settled + (waves+1)*(allLines+c.spacing) + 2*notice + sec

		c.deaths = map[int]time.Duration{}
		for range oneOf(random, 1, c.peers/2) {
			c.deaths[random.Intn(c.peers)] = settled + under(random, c.spacing)
		}

		var want []string
		runs := map[int]time.Duration{}
		c.runAt = func(peer int, at time.Duration) string {
			run := min(max(at-settled, 0)/c.spacing, waves)
			if before, isKnown := runs[peer]; !isKnown {
				want = append(want, fmt.Sprintf("\"%d\" joined\n", peer))
			} else if run != before {
				want = append(want, fmt.Sprintf("\"%d\" restarted\n", peer))
			}
			runs[peer] = run
			return fmt.Sprintf(" run=%d", run)
		}

		o := c.run(t)
		o.wantOnlyDeaths(t, notice)
		got := slices.DeleteFunc(o.lines, func(line string) bool { return strings.Contains(line, "evicted") })
		if !slices.Equal(got, want) {
			t.Errorf("got:\n%swant:\n%s", got, want)
		}
	})
}
