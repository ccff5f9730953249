// These tests slow the daemon's output down, in made-up time.

package main

import (
	"testing"
	"time"
)

func nineInTenRestartAt15s(peer int, at time.Duration) string {
	if peer%10 != 0 && at >= 15*time.Second {
		return " run=2"
	}
	return " run=1"
}

// inBursts is like a full pipe, which takes several lines at once whenever it has been read from.
func inBursts(lines int, wait time.Duration) func(time.Duration) time.Duration {
	printed := 0
	return func(time.Duration) time.Duration {
		if printed++; printed%lines == 0 {
			return wait
		}
		return 0
	}
}

func (c *cluster) wantRestarts(t *testing.T, want int) {
	t.Helper()
	got := 0
	for _, restarts := range c.restarts {
		got += restarts
	}
	if got != want {
		t.Errorf("%d restarts were printed, want %d", got, want)
	}
}

// With long names, 4 KB is 70 lines, and at 100 KB a second it takes 40ms.
func TestASlowPipeEvictsNobodyFromALargeCluster(t *testing.T) {
	t.Parallel()
	c := &cluster{
		peers: 10_000, spacing: time.Second, room: 256, maxRoom: 10_000, after: 30 * time.Second,
		runAt: nineInTenRestartAt15s, printTime: inBursts(70, 40*ms),
	}
	c.wantOnlyDeaths(t, nil, 0)
	c.wantRestarts(t, 9000)
}

func TestSlowLinesEvictOnlyTheDead(t *testing.T) {
	for _, each := range []time.Duration{5 * ms, 25 * ms, 45 * ms, 60 * ms} {
		t.Run(each.String(), func(t *testing.T) {
			c := &cluster{
				peers: 200, spacing: time.Second, room: 100_000, after: time.Minute, runAt: nineInTenRestartAt15s,
				printTime: func(at time.Duration) time.Duration {
					if at < 14*time.Second {
						return 0
					}
					return each
				},
			}
			c.wantOnlyDeaths(t, map[int]time.Duration{100: 15 * time.Second}, 3500*ms)
			c.wantRestarts(t, 180)
		})
	}
}
