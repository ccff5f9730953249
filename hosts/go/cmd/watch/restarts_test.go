// A pause of the daemon hides no change of a peer's run number.

package main

import (
	"fmt"
	"testing"
	"time"
)

// The peers are newcomers or settled, and their new numbers are waiting or dropped.
func TestAPauseHidesNoRestart(t *testing.T) {
	for _, began := range []time.Duration{3 * sec, 14 * sec} {
		for _, room := range []int{1, 1000} {
			for place := range places {
				c := cluster{
					peers: 5, spacing: sec, room: room, after: 3 * sec,
					pauses: []pause{{began, 6 * sec, place}},
					runAt: func(_ int, at time.Duration) string {
						if at < began {
							return " run=1"
						}
						return fmt.Sprint(" run=", 2+min(int((at-began)/(2*sec)), 2))
					},
				}
				o := c.run(t)

				// A run whose heartbeats were all dropped can't be counted.
				for peer, s := range o.atTheEnd {
					if s.Restarts != o.restarts[peer] || s.Restarts < 1 || room > 1 && s.Restarts != 3 {
						t.Errorf("with room for %d, got %+v, and %d were printed", room, s, o.restarts[peer])
					}
				}
			}
		}
	}
}

// The gap before a first number is one that would otherwise be left out, and the number with it.
func TestAPauseHidesNoChangeToOrFromHavingANumber(t *testing.T) {
	for want, runs := range [][]string{{" run=1", "", " run=2"}, {"", " run=1", " run=2"}} {
		c := cluster{
			peers: 1, spacing: sec, room: 1000, after: 3 * sec,
			pauses: []pause{{20500 * ms, 6 * sec, inARead}},
			runAt:  func(_ int, at time.Duration) string { return runs[min(max(at/sec-22, 0), 2)] },
		}
		o := c.run(t)
		o.wantPunctual(t)
		if got := o.atTheEnd[0].Restarts; got != want || o.restarts[0] != want {
			t.Errorf("with %q, got %d restarts, and %d were printed", runs, got, o.restarts[0])
		}
	}
}
