package main

import (
	"time"

	"quietpeer"
)

// listener keeps the daemon's own pauses from a detector. The heartbeats that came during one were
// dropped or read late, so it mustn't count as silence, nor be learned as a peer's rhythm.
//
// The detector never compares one peer's times with another's, so each can have a clock of its own.
type listener struct {
	detector *quietpeer.Detector
	clocks   map[string]*peerClock
	// Until this time, a heartbeat that's read may have been waiting since the last pause.
	caughtUp time.Time
}

// peerClock stands still during a pause.
type peerClock struct {
	heard  time.Time     // When the peer's last heartbeat was read.
	told   time.Time     // The time that the detector was given for that.
	paused time.Duration // How long the daemon has been paused for since.
	run    runNumber     // That heartbeat's number.
}

func (c *peerClock) at(now time.Time) time.Time { return c.told.Add(now.Sub(c.heard) - c.paused) }

func (l *listener) paused(from, to time.Time) {
	for _, clock := range l.clocks {
		clock.paused += to.Sub(from)
	}
	l.caughtUp = to.Add(reviewEvery)
}

func (l *listener) heartbeat(peer string, run runNumber, at time.Time) (isRestart bool, err error) {
	clock := l.clocks[peer]
	if clock == nil {
		l.clocks[peer] = &peerClock{heard: at, told: at, run: run}
		return false, l.tell(peer, run, at)
	}

	told := clock.at(at)
	if clock.heard.Before(l.caughtUp) {
		before, err := l.detector.Suspicion(peer, told)
		if err != nil {
			return false, err
		}
		told = clock.told.Add(gapToLearn(at.Sub(clock.heard), before))
	}

	// The detector would miss a change of number if it ignored this heartbeat.
	if earliest := clock.told.Add(time.Microsecond); run != clock.run && told.Before(earliest) {
		told = earliest
	}

	isRestart = run.isGiven && clock.run.isGiven && run != clock.run
	*clock = peerClock{heard: at, told: told, run: run}
	return isRestart, l.tell(peer, run, told)
}

func (l *listener) tell(peer string, run runNumber, at time.Time) error {
	if run.isGiven {
		return l.detector.HeartbeatWithRun(peer, at, run.value)
	}
	return l.detector.Heartbeat(peer, at)
}

// gapToLearn stands in for a gap whose true length a pause has hidden. The detector ignores a zero.
func gapToLearn(elapsed time.Duration, before quietpeer.Suspicion) time.Duration {
	// A silence that was real enough to evict for has to be learned, or it would do so every time.
	if before.Score >= evictAt {
		return before.Silence
	}

	// A newcomer's longest spacing is only an allowance, and a short gap comes from reading late.
	if before.Newcomer || elapsed <= before.UsualSpacing {
		return 0
	}

	// The pause may have hidden one of the peer's usual stalls, without which those would be
	// unlearned. This guess can't make a longer gap ordinary.
	return min(elapsed, before.LongestSpacing)
}

func (l *listener) suspicions(now time.Time) ([]quietpeer.Suspicion, error) {
	all, err := l.detector.Suspicions(now)
	if err != nil {
		return nil, err
	}

	for i, s := range all {
		if own := l.clocks[s.Peer].at(now); !own.Equal(now) {
			if all[i], err = l.detector.Suspicion(s.Peer, own); err != nil {
				return nil, err
			}
		}
	}
	return all, nil
}

func (l *listener) forget(peer string) error {
	delete(l.clocks, peer)
	return l.detector.Forget(peer)
}
