package main

import (
	"time"

	"quietpeer"
)

// peerClocks keeps the daemon's own pauses from a detector. The heartbeats that came during one were
// dropped or read late, so it mustn't count as silence, nor be learned as a peer's rhythm.
//
// A score only depends on that peer's own times, so each can have a clock of its own.
type peerClocks struct {
	detector *quietpeer.Detector
	byPeer   map[string]*peerClock
}

func newPeerClocks(detector *quietpeer.Detector) *peerClocks {
	return &peerClocks{detector: detector, byPeer: map[string]*peerClock{}}
}

func (cs *peerClocks) leaveOut(p seenPause) {
	for _, clock := range cs.byPeer {
		clock.leaveOut(p)
	}
}

func (cs *peerClocks) heartbeat(peer string, read reading, lag *lag) (isRestart bool, err error) {
	clock := cs.byPeer[peer]
	if clock == nil {
		cs.byPeer[peer] = &peerClock{last: read, told: read.at, stretchBegan: read.at}
		return false, cs.tell(peer, read.run, read.at)
	}

	isRestart = clock.last.run.isGiven && read.run.isGiven && read.run != clock.last.run
	if !clock.isDisturbed(read.at, lag) {
		clock.advance(read, read.at.Sub(clock.last.at))
		return isRestart, cs.tell(peer, read.run, clock.told)
	}

	before, err := cs.detector.Suspicion(peer, clock.at(read.at))
	if err != nil {
		return false, err
	}
	g := clock.gapUntil(read, lag)
	v := g.decide(&rules{peer: before, settings: cs.detector.Settings()})
	clock.advance(read, v.report.length)
	clock.guessedWait, clock.aftermath = v.closingWait, v.aftermath
	if v.report.isLeftOut {
		return false, nil
	}
	return isRestart, cs.tell(peer, read.run, clock.told)
}

func (cs *peerClocks) tell(peer string, run runNumber, at time.Time) error {
	if run.isGiven {
		return cs.detector.HeartbeatWithRun(peer, at, run.value)
	}
	return cs.detector.Heartbeat(peer, at)
}

// suspicions reports on each peer by its own clock.
func (cs *peerClocks) suspicions(now time.Time) ([]quietpeer.Suspicion, error) {
	all, err := cs.detector.Suspicions(now)
	if err != nil {
		return nil, err
	}

	for i, s := range all {
		if own := cs.byPeer[s.Peer].at(now); !own.Equal(now) {
			if all[i], err = cs.detector.Suspicion(s.Peer, own); err != nil {
				return nil, err
			}
		}
	}
	return all, nil
}

func (cs *peerClocks) forget(peer string) error {
	delete(cs.byPeer, peer)
	return cs.detector.Forget(peer)
}

// peerClock stands still during a pause.
type peerClock struct {
	last   reading       // The peer's last heartbeat.
	told   time.Time     // This clock's time for it.
	paused time.Duration // How long the daemon has been paused for since.
	// Since then, the daemon's longest unbroken stretch of listening that has ended, and when the
	// present one began.
	longestEnded time.Duration
	stretchBegan time.Time
	// These are from the verdict on the last gap, if that was disturbed. The aftermath lasts beyond it.
	guessedWait time.Duration
	aftermath   aftermath
}

func (c *peerClock) at(now time.Time) time.Time { return c.told.Add(now.Sub(c.last.at) - c.paused) }

// longestStretch returns how long the peer has surely gone without a heartbeat.
// Stretches can't be added up, since one may have been dropped in the pause between them.
func (c *peerClock) longestStretch(now time.Time) time.Duration {
	return max(c.longestEnded, now.Sub(c.stretchBegan))
}

func (c *peerClock) leaveOut(p seenPause) {
	c.paused += p.length
	c.longestEnded, c.stretchBegan = c.longestStretch(p.earliestStart), p.ended
}

// isDisturbed says whether a pause has any bearing on the gap that ends now.
func (c *peerClock) isDisturbed(now time.Time, lag *lag) bool {
	return lag.cutsGapAfter(c.last.at) || c.aftermath.lasts(now)
}

func (c *peerClock) gapUntil(closing reading, lag *lag) gap {
	return gap{
		opening:        c.last,
		closing:        closing,
		betweenReads:   closing.at.Sub(c.last.at),
		isCut:          lag.cutsGapAfter(c.last.at),
		mayHaveDrop:    lag.mayHaveDroppedAfter(c.last.at),
		longestStretch: c.longestStretch(closing.at),
		openingWait:    c.guessedWait,
		aftermath:      c.aftermath,
	}
}

// advance dates a heartbeat by the length that's reported for its gap. So a gap that's left out sets the
// clock back to the heartbeat before.
func (c *peerClock) advance(to reading, reported time.Duration) {
	// The detector would miss a change of number if it ignored this heartbeat.
	if to.run != c.last.run {
		reported = max(reported, tick)
	}
	c.last, c.told, c.stretchBegan = to, c.told.Add(reported), to.at
	c.paused, c.longestEnded, c.guessedWait = 0, 0, 0
}
