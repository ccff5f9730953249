// What a made-up cluster is built from: pauses, run numbers and traces.

package main

import (
	"math/rand"
	"time"
)

// A place is where a pause finds the daemon. One in its own code comes between two readings of the
// clock.
type place int

const (
	inARead place = iota
	beforeTheClock
	afterTheClock
	places
	atWork // No pause is planned here, since printTime and setupTime say how long that takes.
)

func anyPlace(random *rand.Rand) place { return place(random.Intn(int(places))) }

// A pause begins when the daemon is next at its place, once it has been awake for long enough.
type pause struct {
	awake, length time.Duration
	place         place
}

// pausesEvery returns pauses in reads, which is where an idle daemon spends its time.
func pausesEvery(period, first, length time.Duration, count int) []pause {
	pauses := []pause{{first, length, inARead}}
	for len(pauses) < count {
		pauses = append(pauses, pause{period - length, length, inARead})
	}
	return pauses
}

func oneRun(int, time.Duration) string { return " run=1" }

// A hole is a time in which no heartbeat is sent, so a 1s peer's gap is a second longer.
type hole struct{ from, length time.Duration }

func sentOutside(holes ...hole) func(int, time.Duration) bool {
	return func(_ int, at time.Duration) bool {
		for _, h := range holes {
			if h.from <= at && at < h.from+h.length {
				return false
			}
		}
		return true
	}
}

// Each stall ends at a multiple of five minutes. After the first two, the allowance covers them.
func everyFiveMinutes(_ int, at time.Duration) bool { return at%(5*time.Minute) < 295*sec }

// beats returns each multiple of the spacing that's sent, up to the last.
func beats(spacing, last time.Duration, isSent func(at time.Duration) bool) (trace []time.Duration) {
	for at := time.Duration(0); at <= last; at += spacing {
		if isSent(at) {
			trace = append(trace, at)
		}
	}
	return trace
}

// stalling is a 1s peer that leaves out the last five heartbeats of each period.
func stalling(period, last time.Duration) []time.Duration {
	return beats(sec, last, func(at time.Duration) bool { return at%period < period-5*sec })
}

// heldUp is a 1s peer whose link holds its heartbeats for a time, and then delivers them at a faster pace
// until it has caught up.
func heldUp(from, to, pace, last time.Duration) []time.Duration {
	trace := beats(sec, last, func(time.Duration) bool { return true })
	for i, sent := range trace {
		if sent >= from {
			trace[i] = max(sent, to, trace[i-1]+pace)
		}
	}
	return trace
}
