// Who joins, is evicted, returns, restarts and is forgotten, when the daemon is never paused.

package main

import (
	"io"
	"slices"
	"strings"
	"testing"
	"time"

	"quietpeer"
)

// replay runs on a made-up clock, a second at a time, and returns what was printed.
func replay(t *testing.T, seconds int, isHeard func(second int) bool) string {
	detector := openDetector(t, quietpeer.DefaultSettings())

	var out strings.Builder
	members := newMembership(newPeerClocks(detector), &out)
	start := time.Now()
	for second := range seconds {
		now := start.Add(time.Duration(second) * sec)
		must(t, members.review(now))
		if isHeard(second) {
			must(t, members.heard("ash", now, &lag{}))
		}
	}
	return out.String()
}

const (
	joined    = "\"ash\" joined\n"
	evicted   = "\"ash\" evicted: score 6.0 after 4s of silence, usual spacing 1s\n"
	back      = "\"ash\" is back\n"
	restarted = "\"ash\" restarted\n"
)

func TestTraces(t *testing.T) {
	for _, trace := range []struct {
		name    string
		isHeard func(second int) bool
		want    string
	}{
		{"a steady peer stays", func(int) bool { return true }, joined},
		{"two lost heartbeats are forgiven", func(s int) bool { return s != 50 && s != 51 }, joined},
		{"a dead peer is evicted once", func(s int) bool { return s < 50 }, joined + evicted},
		{"a second outage is noticed as fast as the first",
			func(s int) bool { return s < 50 || 2000 <= s && s < 2005 }, joined + evicted + back + evicted},
		{"a link that keeps stalling is learned",
			func(s int) bool { return s%30 < 24 }, joined + evicted + back + evicted + back},
		{"a peer that's gone for an hour is forgotten",
			func(s int) bool { return s < 50 || s > 4000 }, joined + evicted + joined},
	} {
		t.Run(trace.name, func(t *testing.T) {
			if got := replay(t, 7200, trace.isHeard); got != trace.want {
				t.Errorf("got:\n%swant:\n%s", got, trace.want)
			}
		})
	}
}

func TestJustWhenAPeerIsEvictedAndForgotten(t *testing.T) {
	detector := openDetector(t, quietpeer.DefaultSettings())

	members, last := newMembership(newPeerClocks(detector), io.Discard), time.Now()
	for range 20 {
		last = last.Add(sec)
		must(t, members.heard("ash", last, &lag{}))
	}

	for _, step := range []struct {
		silence           time.Duration
		isMember, isKnown bool
	}{
		{3499 * ms, true, true},
		{3500 * ms, false, true},
		{time.Hour - ms, false, true},
		{time.Hour, false, false},
	} {
		must(t, members.review(last.Add(step.silence)))
		_, err := detector.Suspicion("ash", last)
		if members.isMember["ash"] != step.isMember || (err == nil) != step.isKnown {
			t.Errorf("got a member: %v, and the error %v, want %+v", members.isMember["ash"], err, step)
		}
	}
}

func TestWhichDatagramsHaveARunNumber(t *testing.T) {
	for datagram, want := range map[string]struct {
		peer  string
		value uint64
	}{
		"ash run=0":                       {"ash", 0},
		" ash run=7\n":                    {"ash", 7},
		"ash run=18446744073709551615":    {"ash", 1<<64 - 1},
		"ash run=00000000000000000000010": {"ash", 10},
		"ash  run=1":                      {"ash ", 1},
		"ash run=1 run=2":                 {"ash run=1", 2},
	} {
		if peer, run := parse(datagram); peer != want.peer || run != (runNumber{want.value, true}) {
			t.Errorf("%q gave %q and %v, want %v", datagram, peer, run, want)
		}
	}

	for _, name := range []string{
		"", "ash", "run=1", "ashrun=1", "ash\trun=1", "ash RUN=1", "ash run=", "ash run= 1", "ash run=+1", "ash run=-0",
		"ash run=1_0", "ash run=0x1", "ash run=٣", "ash run=1 run=x", "ash run=18446744073709551616",
	} {
		if peer, run := parse(" " + name + "\n"); peer != name || run != (runNumber{}) {
			t.Errorf("%q gave %q and %v, want it to be all name", name, peer, run)
		}
	}
}

func TestEachRestartIsPrinted(t *testing.T) {
	detector := openDetector(t, quietpeer.DefaultSettings())

	var out strings.Builder
	members, now := newMembership(newPeerClocks(detector), &out), time.Now()
	for _, datagram := range []string{"ash run=1", "ash run=1", "ash", "ash run=2", "ash run=0", "ash run=2"} {
		now = now.Add(sec)
		must(t, members.heard(datagram, now, &lag{}))
	}
	if want := joined + restarted + restarted; out.String() != want {
		t.Errorf("got:\n%swant:\n%s", out.String(), want)
	}
}

// An eviction at this spacing takes over an hour, so the peer is forgotten as soon as it's evicted.
func TestTheHourForAnEvictedPeerRunsFromItsLastHeartbeat(t *testing.T) {
	longSimulation(t)
	const spacing, last, back = 20 * time.Minute, 5 * time.Hour, 6*time.Hour + 11*time.Minute
	c := cluster{
		spacing: spacing, room: 1000, until: back + sec,
		trace: append(beats(spacing, last, func(time.Duration) bool { return true }), back),
		runAt: func(_ int, at time.Duration) string {
			if at < back {
				return " run=1"
			}
			return " run=2"
		},
	}
	o := c.run(t)
	o.wantAshEvictedAt(t, 6*time.Hour+10*time.Minute)
	if !slices.EqualFunc(o.lines, []string{"joined", "evicted", "joined"}, strings.Contains) {
		t.Errorf("got %q, want ash to join, be evicted and join again", o.lines)
	}
}
