package main

import (
	"slices"
	"testing"
	"time"

	"quietpeer"
)

// An outcome is what the daemon did in one run of a cluster.
type outcome struct {
	cluster   cluster
	paused    [][2]time.Duration // When each pause, or each slow line, began and ended.
	lines     []string
	evictions map[int][]time.Duration
	restarts  map[int]int // How many were printed for each peer.
	atTheEnd  []quietpeer.Suspicion
}

func (o outcome) lastLine() string { return o.lines[len(o.lines)-1] }

// awake returns how long the daemon was running for, between two times.
func (o outcome) awake(from, to time.Duration) time.Duration {
	total := to - from
	for _, span := range o.paused {
		total -= max(min(span[1], to)-max(span[0], from), 0)
	}
	return total
}

// wantOnlyDeaths wants each peer that dies to be evicted once, by when the daemon has been awake for the
// time that a death takes to notice, and half a second more. No other may be.
func (o outcome) wantOnlyDeaths(t *testing.T, notice time.Duration) {
	t.Helper()
	for peer := range o.cluster.peers {
		got := o.evictions[peer]
		death, dies := o.cluster.deaths[peer]
		if !dies && len(got) > 0 {
			t.Fatalf("%d kept its rhythm, and was evicted at %v", peer, got)
		}
		if dies && (len(got) != 1 || got[0] < death || o.awake(death, got[0]) > notice+500*ms) {
			t.Fatalf("%d died at %v, and was evicted at %v", peer, death, got)
		}
	}
}

// wantAshEvictedAt lets each eviction be up to half a second later.
func (o outcome) wantAshEvictedAt(t *testing.T, want ...time.Duration) {
	t.Helper()
	isNear := func(got, want time.Duration) bool { return want <= got && got <= want+500*ms }
	if got := o.evictions[ash]; !slices.EqualFunc(got, want, isNear) {
		t.Errorf("ash was evicted at %v, want %v", got, want)
	}
}

func (o outcome) wantRestarts(t *testing.T, want int) {
	t.Helper()
	got := 0
	for _, restarts := range o.restarts {
		got += restarts
	}
	if got != want {
		t.Errorf("%d restarts were printed, want %d", got, want)
	}
}

func (o outcome) wantNoAllowanceOver(t *testing.T, most time.Duration) {
	t.Helper()
	for _, s := range o.atTheEnd {
		if s.StallAllowance > most {
			t.Fatalf("got %+v, want an allowance of at most %v", s, most)
		}
	}
}

func (o outcome) wantPunctual(t *testing.T) {
	t.Helper()
	for _, s := range o.atTheEnd {
		if (s.UsualSpacing-sec).Abs() > ms || (s.LongestSpacing-sec).Abs() > ms {
			t.Fatalf("got %+v, want both spacings to be 1s", s)
		}
	}
}
