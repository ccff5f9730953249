package main

import (
	"time"

	"quietpeer"
)

// listener keeps the daemon's own pauses from a detector. The heartbeats that came during one were
// dropped or read late, so it mustn't count as silence, nor be learned as a peer's rhythm.
//
// The detector never compares one peer's times with another's, so each can have a clock of its own.
type listener struct {
	detector *quietpeer.Detector
	clocks   map[string]*peerClock
	// Until this time, a heartbeat that's read may have been waiting since the last pause.
	caughtUp time.Time
}

// peerClock stands still during a pause. Pauses cut a peer's silence into spells.
type peerClock struct {
	heard      time.Time     // When its last heartbeat was read.
	told       time.Time     // The time that the detector was given for that.
	spellBegan time.Time     // That heartbeat, or the end of a later pause.
	earlier    time.Duration // The sum of the spells before this one,
	longest    time.Duration // and the longest of them.
}

func (c *peerClock) at(now time.Time) time.Time {
	return c.told.Add(c.earlier + now.Sub(c.spellBegan))
}

func (l *listener) paused(from, to time.Time) {
	for _, clock := range l.clocks {
		spell := from.Sub(clock.spellBegan)
		clock.spellBegan, clock.earlier, clock.longest = to, clock.earlier+spell, max(clock.longest, spell)
	}
	l.caughtUp = to.Add(reviewEvery)
}

func (l *listener) heartbeat(peer string, at time.Time) error {
	clock := l.clocks[peer]
	switch {
	case clock == nil:
		clock = &peerClock{told: at}
		l.clocks[peer] = clock
	case clock.heard.Before(l.caughtUp):
		rhythm, err := l.detector.Suspicion(peer, clock.told)
		if err != nil {
			return err
		}
		clock.told = clock.told.Add(clock.gapAcrossPause(at, rhythm))
	default:
		clock.told = clock.at(at)
	}

	*clock = peerClock{heard: at, told: clock.told, spellBegan: at}
	return l.detector.Heartbeat(peer, clock.told)
}

// gapAcrossPause returns what to learn from a gap whose true length a pause has hidden. If that's
// nothing it returns zero, which the detector ignores.
func (c *peerClock) gapAcrossPause(at time.Time, rhythm quietpeer.Suspicion) time.Duration {
	// The peer was surely silent for one whole spell, but for a round in which a pause began unseen.
	gap := max(c.longest, at.Sub(c.spellBegan)) - reviewEvery

	// The pause may have hidden one of its usual stalls, without which those would be unlearned. This
	// guess can't make a longer gap ordinary. A newcomer's longest spacing is itself just a guess.
	if !rhythm.Newcomer {
		gap = max(gap, min(at.Sub(c.heard), rhythm.LongestSpacing))
	}

	if gap <= rhythm.UsualSpacing {
		return 0
	}
	return gap
}

func (l *listener) suspicions(now time.Time) ([]quietpeer.Suspicion, error) {
	all, err := l.detector.Suspicions(now)
	if err != nil {
		return nil, err
	}

	for i, s := range all {
		if own := l.clocks[s.Peer].at(now); !own.Equal(now) {
			if all[i], err = l.detector.Suspicion(s.Peer, own); err != nil {
				return nil, err
			}
		}
	}
	return all, nil
}

func (l *listener) forget(peer string) error {
	delete(l.clocks, peer)
	return l.detector.Forget(peer)
}
