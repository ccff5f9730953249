package main

import (
	"time"

	"quietpeer"
)

// listener keeps the daemon's own pauses from a detector. The heartbeats that came during one were
// dropped or read late, so it mustn't count as silence, nor be learned as a peer's rhythm.
//
// The detector never compares one peer's times with another's, so each can have a clock of its own.
type listener struct {
	detector *quietpeer.Detector
	clocks   map[string]*peerClock
	// Until caughtUp, a heartbeat that's read may have been waiting ever since fellBehind.
	fellBehind, caughtUp time.Time
	// After a heartbeat that was read before this, the peer's next may have been dropped.
	dropsEnded time.Time
	// It's true from a pause until a read shows whether anything was waiting.
	isWaking bool
	// How many datagrams the socket had dropped, when it was last asked.
	dropped uint32
}

// peerClock stands still during a pause.
type peerClock struct {
	heard  time.Time     // When the peer's last heartbeat was read.
	waited time.Duration // How long it may have been waiting for.
	late   time.Duration // How long it's guessed to have waited for.
	told   time.Time     // The time that the detector was given for it.
	paused time.Duration // How long the daemon has been paused for since.
	run    runNumber     // That heartbeat's number.
	// Since then, the daemon's longest unbroken stretch of listening that has ended, and when the
	// present one began.
	longestStretch time.Duration
	stretchBegan   time.Time
	aftermath      aftermath
}

// aftermath makes up for a gap that the detector wasn't told in full, by leaving out some that follow it.
type aftermath struct {
	// The gap may have held one of the peer's usual stalls, without which the others would slide out of
	// the window too soon. So the window waits for the next long gap, for up to this many heartbeats.
	beatsToWait int
	// The gap may have been an outage, whose backlog has until this time to drain.
	backlogEnds time.Time
	wasShort    bool // Whether the last gap was short enough to be part of one.
}

func (a *aftermath) lasts(at time.Time) bool { return a.beatsToWait > 0 || at.Before(a.backlogEnds) }

// allowBacklog gives a backlog the time that the detector won't, since it only knows the gap as told.
func (a *aftermath) allowBacklog(at time.Time, told, longestPossible time.Duration) {
	if ends := at.Add(timeToDrain(longestPossible) - told); ends.After(a.backlogEnds) {
		a.backlogEnds = ends
	}
}

// filter returns what the detector should be told of a peer's next gap.
func (a *aftermath) filter(gap time.Duration, at time.Time, r rules) time.Duration {
	// As in the detector, a backlog is a run of short gaps, and a lone one is just jitter.
	isBacklog := a.wasShort && gap < r.backlogPace() && at.Before(a.backlogEnds)
	a.wasShort = gap < r.backlogPace()

	isWaiting := a.beatsToWait > 0 && !r.peer.Newcomer && gap < (r.peer.UsualSpacing+r.peer.LongestSpacing)/2
	if isBacklog || isWaiting {
		a.beatsToWait = max(a.beatsToWait-1, 0)
		return 0
	}
	a.beatsToWait = 0
	return gap
}

func (c *peerClock) at(now time.Time) time.Time { return c.told.Add(now.Sub(c.heard) - c.paused) }

// unbrokenSilence returns how long the peer has surely gone without a heartbeat, at its longest.
// Stretches can't be added up, since one may have been dropped in the pause between them.
func (c *peerClock) unbrokenSilence(now time.Time) time.Duration {
	return max(c.longestStretch, now.Sub(c.stretchBegan))
}

func (l *listener) paused(from, to time.Time) {
	// A pause within a read may have begun up to a whole round before it's dated.
	earliest := from.Add(-reviewEvery)
	for _, clock := range l.clocks {
		clock.paused += to.Sub(from)
		clock.longestStretch, clock.stretchBegan = clock.unbrokenSilence(earliest), to
	}

	if !from.Before(l.caughtUp) {
		l.fellBehind = earliest
	}
	l.caughtUp, l.isWaking = to.Add(reviewEvery), true

	// A machine that's frozen for long may lose heartbeats before they reach its socket.
	if to.Sub(from) > max(l.detector.Settings().ExpectedSpacing, shortPause) {
		l.dropsEnded = l.caughtUp
	}
}

// wokeToNothing records that a pause neither filled the socket nor made a heartbeat late.
func (l *listener) wokeToNothing(at time.Time) { l.caughtUp, l.isWaking = at, false }

// wokeToHeartbeats records that some were waiting. Then only the socket's count can rule out a drop.
func (l *listener) wokeToHeartbeats(dropped uint32, isKnown bool) {
	if !isKnown || dropped != l.dropped {
		l.dropsEnded = l.caughtUp
	}
	l.dropped, l.isWaking = dropped, false
}

func (l *listener) heartbeat(peer string, run runNumber, at time.Time) (isRestart bool, err error) {
	clock, next := l.clocks[peer], l.newClock(at, run)
	if clock == nil {
		first := next
		l.clocks[peer] = &first
		return false, l.tell(peer, run, at)
	}

	gap := at.Sub(clock.heard)
	if isCut := clock.heard.Before(l.caughtUp); isCut || clock.aftermath.lasts(at) {
		before, err := l.detector.Suspicion(peer, clock.at(at))
		if err != nil {
			return false, err
		}
		r := rules{peer: before, settings: l.detector.Settings()}
		if isCut {
			gap = l.gapToTell(clock, &next, r)
			clock.aftermath.allowBacklog(at, gap, clock.waited+at.Sub(clock.heard))
		}
		if run == clock.run {
			gap = clock.aftermath.filter(gap, at, r)
		}
	}

	// The detector would miss a change of number if it ignored this heartbeat.
	if run != clock.run {
		gap = max(gap, tick)
	}

	isRestart = run.isGiven && clock.run.isGiven && run != clock.run
	next.told, next.aftermath = clock.told.Add(gap), clock.aftermath
	*clock = next
	return isRestart, l.tell(peer, run, clock.told)
}

func (l *listener) newClock(heard time.Time, run runNumber) peerClock {
	clock := peerClock{heard: heard, told: heard, run: run, stretchBegan: heard}
	if heard.Before(l.caughtUp) {
		clock.waited = heard.Sub(l.fellBehind)
	}
	return clock
}

func (l *listener) tell(peer string, run runNumber, at time.Time) error {
	if run.isGiven {
		return l.detector.HeartbeatWithRun(peer, at, run.value)
	}
	return l.detector.Heartbeat(peer, at)
}

// gapToTell stands in for a gap that a pause has cut. The detector ignores a zero.
// Between run numbers, the length that's chosen also decides what kind of gap it's taken for.
func (l *listener) gapToTell(clock, next *peerClock, r rules) time.Duration {
	before, run := r.peer, next.run
	elapsed, silence, unbroken := next.heard.Sub(clock.heard), before.Silence, clock.unbrokenSilence(next.heard)
	ordinary, stall := gapToLearn(elapsed, before), r.shortestStall()

	if l.isWhole(clock, next, before.UsualSpacing) {
		// A heartbeat that waited is taken to have come as near as it could to when it was due. The next gap
		// is measured from then, so wrong guesses cancel out. None can make a longer gap ordinary.
		next.late = min(max(clock.late+elapsed-before.UsualSpacing, 0), next.waited)
		unbroken = max(unbroken, elapsed-next.waited)
		silence = max(silence, unbroken)
		ordinary = min(clock.late+elapsed-next.late, max(before.LongestSpacing, unbroken))
	} else if sinceDue := (clock.late + elapsed) % before.UsualSpacing; sinceDue <= next.waited {
		// This gap may hold any number of spacings, but the next still has to be measured from somewhere.
		next.late = sinceDue
	}

	switch {
	case run.isGiven != clock.run.isGiven && ordinary == 0:
		// The change can't be left out, and the gap will be learned, so this one teaches nothing new.
		return before.UsualSpacing
	case !run.isGiven || !clock.run.isGiven:
		return ordinary
	case run != clock.run || r.isOutage(silence):
		// Neither is learned, but the length says how long a backlog may take.
		return silence
	case r.isOutage(clock.waited + elapsed):
		// The pause may be all that there was, or it may have hidden the rest of an outage.
		clock.aftermath.beatsToWait = r.settings.Window / 2
		return 0
	case unbroken >= stall:
		return unbroken
	default:
		// It isn't known to be a stall. The window loses nothing, since it would cut one down anyway.
		return min(ordinary, stall-tick)
	}
}

// isWhole says whether a gap that a pause has cut can still be measured. Neither of its heartbeats may
// have waited long, and none may have been dropped between them.
func (l *listener) isWhole(clock, next *peerClock, usual time.Duration) bool {
	hasRoomForAnother := clock.late+next.heard.Sub(clock.heard) >= usual+usual/2
	return max(clock.waited, next.waited) <= usual && !(hasRoomForAnother && clock.heard.Before(l.dropsEnded))
}

// gapToLearn returns what the window should be given for a gap whose true length a pause has hidden.
func gapToLearn(elapsed time.Duration, before quietpeer.Suspicion) time.Duration {
	// A silence that was real enough to evict for has to be learned, or it would do so every time.
	if before.Score >= evictAt {
		return before.Silence
	}

	// A newcomer's longest spacing is only an allowance, and a short gap comes from reading late.
	if before.Newcomer || elapsed <= before.UsualSpacing {
		return 0
	}

	// The pause may have hidden one of the peer's usual stalls, without which those would be
	// unlearned. This guess can't make a longer gap ordinary. One as long as the stall allowance
	// could, and so would widen the spread.
	return min(elapsed, before.LongestSpacing)
}

func (l *listener) suspicions(now time.Time) ([]quietpeer.Suspicion, error) {
	all, err := l.detector.Suspicions(now)
	if err != nil {
		return nil, err
	}

	for i, s := range all {
		if own := l.clocks[s.Peer].at(now); !own.Equal(now) {
			if all[i], err = l.detector.Suspicion(s.Peer, own); err != nil {
				return nil, err
			}
		}
	}
	return all, nil
}

func (l *listener) forget(peer string) error {
	delete(l.clocks, peer)
	return l.detector.Forget(peer)
}
