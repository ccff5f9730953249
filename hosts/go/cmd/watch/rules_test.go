// These tests keep rules.go in step with the library, by asking a real detector the same questions.

package main

import (
	"fmt"
	"testing"
	"time"

	"quietpeer"
)

// A probe is a peer with one run number, whose heartbeats go straight to a detector of its own.
type probe struct {
	t        *testing.T
	detector *quietpeer.Detector
	last     time.Time
}

// newProbe returns a peer that has had these gaps.
func newProbe(t *testing.T, settings quietpeer.Settings, gaps ...time.Duration) *probe {
	p := &probe{t: t, detector: openDetector(t, settings), last: time.Now()}
	p.beat(0)
	p.beat(gaps...)
	return p
}

func (p *probe) beat(gaps ...time.Duration) {
	for _, gap := range gaps {
		p.last = p.last.Add(gap)
		must(p.t, p.detector.HeartbeatWithRun("ash", p.last, 1))
	}
}

func (p *probe) rules() *rules {
	peer, err := p.detector.Suspicion("ash", p.last)
	must(p.t, err)
	return &rules{peer: peer, settings: p.detector.Settings()}
}

// learns says whether these gaps change what the detector knows of the peer.
func (p *probe) learns(gaps ...time.Duration) bool {
	before := p.rules().peer
	p.beat(gaps...)
	return p.rules().peer != before
}

func repeated(times int, gaps ...time.Duration) (all []time.Duration) {
	for range times {
		all = append(all, gaps...)
	}
	return all
}

func TestTheDetectorAgreesOnATick(t *testing.T) {
	p := newProbe(t, quietpeer.DefaultSettings())
	for range 10 {
		if p.beat(tick); p.rules().peer.Silence != 0 {
			t.Fatal("a heartbeat that came one tick after the last was ignored")
		}
	}
}

func TestTheDetectorAgreesOnWhatIsAnOutage(t *testing.T) {
	settings := quietpeer.DefaultSettings()
	for _, settings.LongestStall = range []time.Duration{0, 3 * sec, 7 * sec, 30 * sec} {
		for _, limit := range []time.Duration{3 * sec, 4 * sec, 7 * sec, 30 * sec} {
			for _, gap := range []time.Duration{limit, limit + tick} {
				p := newProbe(t, settings, repeated(20, sec)...)
				if isOutage := p.rules().isOutage(gap); isOutage == p.learns(gap, gap) {
					t.Errorf("with %+v, the detector doesn't agree that isOutage(%v) is %v", settings, gap, isOutage)
				}
			}
		}
	}
}

func TestTheDetectorAgreesOnTheShortestStall(t *testing.T) {
	for name, history := range map[string][]time.Duration{
		"punctual":         repeated(20, sec),
		"erratic":          repeated(10, 700*ms, 1300*ms),
		"fast":             repeated(200, 20*ms),
		"at an odd pace":   repeated(20, sec+tick),
		"still a newcomer": repeated(3, sec),
	} {
		for _, shortBy := range []time.Duration{0, tick} {
			t.Run(fmt.Sprint(name, ", short by ", shortBy), func(t *testing.T) {
				// After one sure stall, a second shows as an allowance.
				p := newProbe(t, quietpeer.DefaultSettings(), append(history, 30*sec)...)
				gap := p.rules().shortestStall() - shortBy
				p.beat(gap)
				if got := p.rules().peer.StallAllowance; (got == gap) != (shortBy == 0) {
					t.Errorf("after a gap of %v, got an allowance of %v", gap, got)
				}
			})
		}
	}
}

func TestTheDetectorAgreesOnTheBacklogPace(t *testing.T) {
	for name, history := range map[string][]time.Duration{
		"settled":           repeated(20, 600*ms),
		"a newcomer":        repeated(3, 600*ms),
		"a slower newcomer": repeated(5, 3*sec),
	} {
		for _, shortBy := range []time.Duration{0, tick} {
			t.Run(fmt.Sprint(name, ", short by ", shortBy), func(t *testing.T) {
				// The first gap of a backlog is learned, so it's the second that shows the rule. If the pace is
				// an odd number of ticks, the detector rounds its half down, and watch doesn't.
				p := newProbe(t, quietpeer.DefaultSettings(), append(history, time.Minute, ms)...)
				gap := p.rules().backlogPace().Truncate(tick) - shortBy
				if isLearned := p.learns(gap); isLearned != (shortBy == 0) {
					t.Errorf("a gap of %v was learned: %v", gap, isLearned)
				}
			})
		}
	}
}

func TestTheDetectorAgreesOnTheTimeToDrain(t *testing.T) {
	for _, outage := range []time.Duration{time.Minute, 5 * time.Minute, time.Hour} {
		p := newProbe(t, quietpeer.DefaultSettings(), append(repeated(20, sec), outage, 100*ms)...)
		if p.learns(repeated(int(timeToDrain(outage)/(100*ms))-1, 100*ms)...) || !p.learns(tick) {
			t.Errorf("after an outage of %v, the backlog didn't have just %v", outage, timeToDrain(outage))
		}
	}
}
