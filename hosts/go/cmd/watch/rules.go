// To choose a length for a gap that a pause has hidden, watch has to know what the detector will make
// of it. The library doesn't say, so this file restates those of its rules that gap.go needs.
// rules_test.go tries each one against a real detector, on both sides of its limit, so a change to
// either copy fails there.

package main

import (
	"time"

	"quietpeer"
)

// tick is the detector's unit of time. It ignores a heartbeat that's in the same one as the peer's last.
const tick = time.Microsecond

// rules says what the detector will make of one peer's next gap.
type rules struct {
	peer     quietpeer.Suspicion // What the detector says of the peer just before that gap ends.
	settings quietpeer.Settings
}

// isOutage follows Peer.kind_of in peer.stet. It's for a gap within one run.
func (r *rules) isOutage(gap time.Duration) bool {
	return gap > r.settings.LongestStall && gap/4 > r.settings.ExpectedSpacing
}

// shortestStall returns the silence that scores 2 with no allowance. It follows Peer.kind_of, and
// Rhythm.spread in rhythm.stet.
func (r *rules) shortestStall() time.Duration {
	margin := max(r.peer.UsualSpacing/2, r.settings.TinyDelay).Truncate(tick)
	spread := r.peer.LongestSpacing - r.peer.UsualSpacing + margin
	return r.peer.LongestSpacing + 2*spread
}

// backlogPace follows Peer.is_backlog. A backlog is a run of gaps under this length, and a lone one is
// just jitter.
func (r *rules) backlogPace() time.Duration {
	if r.peer.Newcomer {
		return max(r.peer.UsualSpacing, r.settings.ExpectedSpacing) / 2
	}
	return r.peer.UsualSpacing / 2
}

// timeToDrain returns how long the backlog after a gap may last. It follows Peer.hear.
func timeToDrain(gap time.Duration) time.Duration { return min(gap, 5*time.Minute) }
