// These tests check what the daemon learns of one peer's trace while it's paused, in made-up time.

package main

import (
	"slices"
	"testing"
	"time"
)

const sec = time.Second

// beats returns each multiple of the spacing that's sent, up to the last.
func beats(spacing, last time.Duration, isSent func(at time.Duration) bool) (trace []time.Duration) {
	for at := time.Duration(0); at <= last; at += spacing {
		if isSent(at) {
			trace = append(trace, at)
		}
	}
	return trace
}

// stalling is a 1s peer that leaves out the last five heartbeats of each period.
func stalling(period, last time.Duration) []time.Duration {
	return beats(sec, last, func(at time.Duration) bool { return at%period < period-5*sec })
}

// runBothWays runs a copy of the cluster with run numbers, and one without.
func (c cluster) runBothWays(t *testing.T, check func(t *testing.T, c *cluster)) {
	numbered := c
	numbered.runAt = oneRun
	t.Run("no numbers", func(t *testing.T) { c.run(t); check(t, &c) })
	t.Run("numbers", func(t *testing.T) { numbered.run(t); check(t, &numbered) })
}

// wantAshEvictedAt lets each eviction be up to half a second later.
func (c *cluster) wantAshEvictedAt(t *testing.T, want ...time.Duration) {
	t.Helper()
	isNear := func(got, want time.Duration) bool { return want <= got && got <= want+500*ms }
	if got := c.evictions[ash]; !slices.EqualFunc(got, want, isNear) {
		t.Errorf("ash was evicted at %v, want %v", got, want)
	}
}

func TestALongPauseDoesNotGetAStallingLinkEvictedAgain(t *testing.T) {
	t.Parallel()
	cluster{
		spacing: sec, room: 1000, trace: stalling(time.Minute, 80*time.Minute), until: 80 * time.Minute,
		pauses: []pause{{70*time.Minute + 50*sec, 75 * sec, inARead}},
	}.runBothWays(t, func(t *testing.T, c *cluster) { c.wantAshEvictedAt(t, 57500*ms, 117500*ms) })
}
