package main

import (
	"time"

	"quietpeer"
)

// listener keeps the daemon's own pauses from a detector. The heartbeats that came during one were
// dropped or read late, so it mustn't count as silence, nor be learned as a peer's rhythm.
//
// The detector never compares one peer's times with another's, so each can have a clock of its own.
type listener struct {
	detector *quietpeer.Detector
	clocks   map[string]*peerClock
	// Until caughtUp, a heartbeat that's read may have been waiting ever since fellBehind.
	fellBehind, caughtUp time.Time
	// After a heartbeat that was read before this, the peer's next may have been dropped.
	dropsEnded time.Time
	// It's true from a pause until a read shows whether anything was waiting.
	isWaking bool
	// How many datagrams the socket had dropped, when it was last asked.
	dropped uint32
}

// peerClock stands still during a pause.
type peerClock struct {
	last   reading       // The peer's last heartbeat.
	told   time.Time     // This clock's time for it.
	paused time.Duration // How long the daemon has been paused for since.
	// Since then, the daemon's longest unbroken stretch of listening that has ended, and when the
	// present one began.
	longestEnded time.Duration
	stretchBegan time.Time
	// These are from the verdict on the gap that it closed.
	guessedWait time.Duration
	aftermath   aftermath
}

func (c *peerClock) at(now time.Time) time.Time { return c.told.Add(now.Sub(c.last.at) - c.paused) }

// longestStretch returns how long the peer has surely gone without a heartbeat.
// Stretches can't be added up, since one may have been dropped in the pause between them.
func (c *peerClock) longestStretch(now time.Time) time.Duration {
	return max(c.longestEnded, now.Sub(c.stretchBegan))
}

// advance moves the clock on to a heartbeat, or sets it back to the last if the gap is left out.
func (c *peerClock) advance(to reading, v verdict) {
	told := c.told
	if !v.report.isLeftOut {
		told = told.Add(v.report.length)
	}
	*c = peerClock{last: to, told: told, stretchBegan: to.at, guessedWait: v.closingWait, aftermath: v.aftermath}
}

func (l *listener) paused(from, to time.Time) {
	// A pause within a read may have begun up to a whole round before it's dated.
	earliest := from.Add(-reviewEvery)
	for _, clock := range l.clocks {
		clock.paused += to.Sub(from)
		clock.longestEnded, clock.stretchBegan = clock.longestStretch(earliest), to
	}

	if !from.Before(l.caughtUp) {
		l.fellBehind = earliest
	}
	l.caughtUp, l.isWaking = to.Add(reviewEvery), true

	// A machine that's frozen for long may lose heartbeats before they reach its socket.
	if to.Sub(from) > max(l.detector.Settings().ExpectedSpacing, shortPause) {
		l.dropsEnded = l.caughtUp
	}
}

// wokeToNothing records that a pause neither filled the socket nor made a heartbeat late.
func (l *listener) wokeToNothing(at time.Time) { l.caughtUp, l.isWaking = at, false }

// wokeToHeartbeats records that some were waiting. Then only the socket's count can rule out a drop.
func (l *listener) wokeToHeartbeats(dropped uint32, isKnown bool) {
	if !isKnown || dropped != l.dropped {
		l.dropsEnded = l.caughtUp
	}
	l.dropped, l.isWaking = dropped, false
}

func (l *listener) heartbeat(peer string, run runNumber, at time.Time) (isRestart bool, err error) {
	read := reading{at: at, run: run}
	if at.Before(l.caughtUp) {
		read.mostWait = at.Sub(l.fellBehind)
	}

	clock := l.clocks[peer]
	if clock == nil {
		l.clocks[peer] = &peerClock{last: read, told: at, stretchBegan: at}
		return false, l.tell(peer, run, at)
	}

	g := gap{
		opening:        clock.last,
		closing:        read,
		isCut:          clock.last.at.Before(l.caughtUp),
		mayHaveDrop:    clock.last.at.Before(l.dropsEnded),
		longestStretch: clock.longestStretch(at),
		openingWait:    clock.guessedWait,
		aftermath:      clock.aftermath,
	}
	var r rules
	if g.isDisturbed() {
		r.settings = l.detector.Settings()
		if r.peer, err = l.detector.Suspicion(peer, clock.at(at)); err != nil {
			return false, err
		}
	}

	v := g.decide(r)
	clock.advance(read, v)
	if v.report.isLeftOut {
		return false, nil
	}
	isRestart = g.opening.run.isGiven && run.isGiven && run != g.opening.run
	return isRestart, l.tell(peer, run, clock.told)
}

func (l *listener) tell(peer string, run runNumber, at time.Time) error {
	if run.isGiven {
		return l.detector.HeartbeatWithRun(peer, at, run.value)
	}
	return l.detector.Heartbeat(peer, at)
}

func (l *listener) suspicions(now time.Time) ([]quietpeer.Suspicion, error) {
	all, err := l.detector.Suspicions(now)
	if err != nil {
		return nil, err
	}

	for i, s := range all {
		if own := l.clocks[s.Peer].at(now); !own.Equal(now) {
			if all[i], err = l.detector.Suspicion(s.Peer, own); err != nil {
				return nil, err
			}
		}
	}
	return all, nil
}

func (l *listener) forget(peer string) error {
	delete(l.clocks, peer)
	return l.detector.Forget(peer)
}
