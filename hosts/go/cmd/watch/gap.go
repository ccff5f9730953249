// This file decides what the detector is told of a gap that a pause has disturbed. Begin at decide.
// It reads no clock, calls no detector and changes nothing, so all that it decides is in its verdict.

package main

import (
	"time"

	"quietpeer"
)

// A reading is what's known of one heartbeat when it's read.
type reading struct {
	at       time.Time
	run      runNumber
	mostWait time.Duration // The longest that it can have waited in the socket, because of a pause.
}

// A gap is all that's known of the time between two of a peer's heartbeats.
type gap struct {
	opening, closing reading
	betweenReads     time.Duration // From the reading of one to that of the other, pauses included.
	isCut            bool          // Whether a pause came in it, or may have held up either heartbeat.
	mayHaveDrop      bool          // Whether a pause may have dropped a heartbeat between the two.
	longestStretch   time.Duration // The longest part of it that the daemon listened to without a break.
	// These are from the verdict on the gap before.
	openingWait time.Duration
	aftermath   aftermath
}

// A report is what the detector is told of a gap: a length, or nothing at all.
type report struct {
	length    time.Duration // A gap that's left out has none.
	isLeftOut bool
}

var leftOut = report{isLeftOut: true}

// isUnder counts a gap that's left out as shorter than any other.
func (r report) isUnder(limit time.Duration) bool { return r.isLeftOut || r.length < limit }

// A verdict is all that's decided about a gap.
type verdict struct {
	report report
	// How long the closing heartbeat is guessed to have waited. The next gap is measured from before that.
	closingWait time.Duration
	aftermath   aftermath
}

// decide is for a gap that a pause has cut, or that's in the aftermath of one. Any other is reported as
// it was read.
func (g *gap) decide(r *rules) verdict {
	v := verdict{report: report{length: g.betweenReads}, aftermath: g.aftermath}
	if g.isCut {
		v = g.standIn(r)
	}

	// A change of number is never left out.
	if g.opening.run == g.closing.run {
		v.report, v.aftermath = v.aftermath.screen(v.report, g.closing.at, r)
	}
	return v
}

// standIn chooses what to report in place of a gap that a pause has cut. Between run numbers, the length
// that's chosen also decides what kind of gap the detector takes it for.
func (g *gap) standIn(r *rules) verdict {
	var e estimate
	if g.isMeasurable(&r.peer) {
		e = g.measure(&r.peer)
	} else {
		e = g.guess(&r.peer)
	}

	v := verdict{closingWait: e.closingWait, aftermath: g.aftermath}
	switch from, to := g.opening.run, g.closing.run; {
	case from.isGiven != to.isGiven && e.forWindow.isLeftOut:
		// The change can't be left out, and the gap will be learned, so this one teaches nothing new.
		v.report = report{length: r.peer.UsualSpacing}
	case !from.isGiven || !to.isGiven:
		v.report = e.forWindow
	case from != to || r.isOutage(e.totalSilence):
		// Neither a restart nor an outage is learned, but the length says how long a backlog may take.
		v.report = report{length: e.totalSilence}
	case r.isOutage(g.longestPossible()):
		// The pause may be all that there was, or it may have hidden the rest of an outage.
		v.report, v.aftermath.beatsToWait = leftOut, r.settings.Window/2
	case e.shortestPossible >= r.shortestStall():
		v.report = report{length: e.shortestPossible}
	case e.forWindow.isLeftOut:
		v.report = leftOut
	default:
		// It isn't known to be a stall. The window loses nothing, since it would cut one down anyway.
		v.report = report{length: min(e.forWindow.length, r.shortestStall()-tick)}
	}

	// The detector only gives a backlog time for the length that it's told, so the rest is made up here.
	ends := g.closing.at.Add(timeToDrain(g.longestPossible()) - v.report.length)
	if ends.After(v.aftermath.backlogEnds) {
		v.aftermath.backlogEnds = ends
	}
	return v
}

// An estimate is what can be said of the true length of a gap that a pause has cut.
type estimate struct {
	// The peer surely went this long without a heartbeat.
	shortestPossible time.Duration
	// This adds up the silence on both sides of each pause, though a heartbeat may have been dropped there.
	totalSilence time.Duration
	// What the window should learn, if it's an ordinary gap.
	forWindow   report
	closingWait time.Duration
}

// longestPossible is the gap's length if the opening heartbeat waited its longest, and the closing one didn't.
func (g *gap) longestPossible() time.Duration { return g.opening.mostWait + g.betweenReads }

// sinceOpening runs from when the opening heartbeat is guessed to have come until the closing one was read.
func (g *gap) sinceOpening() time.Duration { return g.openingWait + g.betweenReads }

// isMeasurable is true if neither heartbeat can have waited long, and none can have been dropped between them.
func (g *gap) isMeasurable(peer *quietpeer.Suspicion) bool {
	usual := peer.UsualSpacing
	hasRoomForAnother := g.sinceOpening() >= usual+usual/2
	return max(g.opening.mostWait, g.closing.mostWait) <= usual && !(hasRoomForAnother && g.mayHaveDrop)
}

// measure takes a heartbeat that waited to have come as near as it could to when it was due. The next gap
// is measured from then, so wrong guesses cancel out. None can make a longer gap ordinary.
func (g *gap) measure(peer *quietpeer.Suspicion) estimate {
	wait := min(max(g.sinceOpening()-peer.UsualSpacing, 0), g.closing.mostWait)
	shortest := max(g.longestStretch, g.betweenReads-g.closing.mostWait)
	length := min(g.sinceOpening()-wait, max(peer.LongestSpacing, shortest))
	return estimate{
		shortestPossible: shortest,
		totalSilence:     max(peer.Silence, shortest),
		// A coarse clock can give two reads the same time, and then there's no gap to learn.
		forWindow:   report{length: length, isLeftOut: length == 0},
		closingWait: wait,
	}
}

// guess is for a gap whose true length a pause has hidden.
func (g *gap) guess(peer *quietpeer.Suspicion) estimate {
	e := estimate{shortestPossible: g.longestStretch, totalSilence: peer.Silence}

	// This gap may hold any number of spacings, but the next still has to be measured from somewhere.
	if sinceDue := g.sinceOpening() % peer.UsualSpacing; sinceDue <= g.closing.mostWait {
		e.closingWait = sinceDue
	}

	switch {
	case peer.Score >= evictAt:
		// A silence that was real enough to evict for has to be learned, or it would do so every time.
		e.forWindow = report{length: peer.Silence}
	case peer.Newcomer || g.betweenReads <= peer.UsualSpacing:
		// A newcomer's longest spacing is only an allowance, and a short gap comes from reading late.
		e.forWindow = leftOut
	default:
		// The pause may have hidden one of the peer's usual stalls, without which those would be
		// unlearned. This guess can't make a longer gap ordinary. One as long as the stall allowance
		// could, and so would widen the spread.
		e.forWindow = report{length: min(g.betweenReads, peer.LongestSpacing)}
	}
	return e
}

// aftermath makes up for a gap that the detector wasn't told in full, by leaving out some that follow it.
type aftermath struct {
	// The gap may have held one of the peer's usual stalls, without which the others would slide out of
	// the window too soon. So the window waits for the next long gap, for up to this many heartbeats.
	beatsToWait int
	// The gap may have been an outage, whose backlog has until this time to drain.
	backlogEnds time.Time
	wasShort    bool // Whether the last gap was short enough to be part of one.
}

func (a *aftermath) lasts(at time.Time) bool { return a.beatsToWait > 0 || at.Before(a.backlogEnds) }

// screen returns the report as it should be passed on, and what remains of the aftermath.
func (a *aftermath) screen(proposed report, at time.Time, r *rules) (report, aftermath) {
	isShort := proposed.isUnder(r.backlogPace())
	isLong := !proposed.isUnder((r.peer.UsualSpacing + r.peer.LongestSpacing) / 2)
	rest := aftermath{backlogEnds: a.backlogEnds, wasShort: isShort}

	isBacklog := a.wasShort && isShort && at.Before(a.backlogEnds)
	isWaiting := a.beatsToWait > 0 && !r.peer.Newcomer && !isLong
	if isBacklog || isWaiting {
		rest.beatsToWait = max(a.beatsToWait-1, 0)
		return leftOut, rest
	}
	return proposed, rest
}
