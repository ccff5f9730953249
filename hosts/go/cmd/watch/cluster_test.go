// Most of the tests run the daemon in made-up time. A cluster says what happens to it, a simulation
// plays that out, and an outcome (outcome_test.go) says what the daemon did.

package main

import (
	"cmp"
	"context"
	"fmt"
	"math"
	"net"
	"os"
	"strings"
	"testing"
	"time"

	"quietpeer"
)

// ash is the number of the peer that follows a cluster's trace. It's the first in order of name.
const ash = -1

// A cluster is the daemon's peers, socket and machine. Running one doesn't change it.
type cluster struct {
	// The peers are numbered, and their heartbeats are spread evenly over the spacing.
	peers   int
	spacing time.Duration
	isSent  func(peer int, at time.Duration) bool   // If it's nil, each is sent.
	deaths  map[int]time.Duration                   // When some of them stop sending for good.
	trace   []time.Duration                         // When the heartbeats of one more peer, ash, arrive.
	runAt   func(peer int, at time.Duration) string // What follows the name, if anything.

	room        int  // How many heartbeats the socket holds. It drops any more.
	maxRoom     int  // How many it can be made to hold, if that's more.
	countsDrops bool // Whether the socket says how many it has dropped, as it does on Linux.

	pauses    []pause
	isFrozen  bool                                 // Whether what's sent during a pause is lost before it reaches the socket.
	printTime func(at time.Duration) time.Duration // How long a line takes, if it's begun at this time.
	setupTime time.Duration                        // How long the daemon's own work takes, before each round's first read.

	stallMemory time.Duration // Zero is for the default.
	until       time.Duration // It goes on for at least this long.
	after       time.Duration // And for at least this long after the last pause.
}

func (c *cluster) sends(peer int, at time.Duration) bool {
	death, dies := c.deaths[peer]
	return (!dies || at < death) && (c.isSent == nil || c.isSent(peer, at))
}

func (c cluster) run(t *testing.T) outcome {
	settings := quietpeer.DefaultSettings()
	settings.ExpectedSpacing = c.spacing
	settings.StallMemory = cmp.Or(c.stallMemory, settings.StallMemory)
	detector := openDetector(t, settings)

	ctx, stop := context.WithCancel(context.Background())
	defer stop()
	s := &simulation{
		cluster: c, start: time.Now(), stop: stop, pausesLeft: c.pauses, traceLeft: c.trace, room: c.room,
		outcome: outcome{cluster: c, evictions: map[int][]time.Duration{}, restarts: map[int]int{}},
	}
	must(t, serve(ctx, detector, s, s, system{now: s.now, dropCount: s.dropCount}))

	var err error
	s.outcome.atTheEnd, err = detector.Suspicions(s.start)
	must(t, err)
	return s.outcome
}

// runBothWays runs the cluster without run numbers, and then with them.
func (c cluster) runBothWays(t *testing.T, check func(t *testing.T, got outcome)) {
	numbered := c
	numbered.runAt = oneRun
	t.Run("no numbers", func(t *testing.T) { check(t, c.run(t)) })
	t.Run("numbers", func(t *testing.T) { check(t, numbered.run(t)) })
}

// A simulation is the daemon's clock, socket and output, partway through a run.
type simulation struct {
	net.PacketConn // It's nil, and stands for the methods that the daemon doesn't call.
	cluster        cluster
	outcome        outcome
	stop           func()

	start      time.Time
	clock      time.Duration
	woken      time.Duration // When the last pause ended.
	pausesLeft []pause
	traceLeft  []time.Duration
	beats      int // How many of the numbered peers' heartbeats have been due so far.

	deadline time.Duration
	waiting  []string
	room     int
	dropped  uint32
}

func (s *simulation) nextBeat() (peer int, at time.Duration) {
	at = math.MaxInt64
	if s.cluster.peers > 0 {
		peer, at = s.beats%s.cluster.peers, time.Duration(s.beats)*s.cluster.spacing/time.Duration(s.cluster.peers)
	}
	if len(s.traceLeft) > 0 && s.traceLeft[0] < at {
		return ash, s.traceLeft[0]
	}
	return peer, at
}

// passTo moves the clock on, or to the end of a pause that's due at this place by then.
func (s *simulation) passTo(until time.Duration, here place) {
	reached := until
	if len(s.pausesLeft) > 0 && s.pausesLeft[0].place == here && s.woken+s.pausesLeft[0].awake <= until {
		began := max(s.clock, s.woken+s.pausesLeft[0].awake)
		until = began + s.pausesLeft[0].length
		s.pausesLeft, s.woken = s.pausesLeft[1:], until
		s.outcome.paused = append(s.outcome.paused, [2]time.Duration{began, until})
		if reached = until; s.cluster.isFrozen {
			reached = began
		}
	}

	s.clock = until
	for peer, at := s.nextBeat(); at <= s.clock; peer, at = s.nextBeat() {
		if peer == ash {
			s.traceLeft = s.traceLeft[1:]
		} else {
			s.beats++
		}
		if at > reached || peer != ash && !s.cluster.sends(peer, at) {
			continue
		}

		if len(s.waiting) >= s.room {
			s.dropped++
		} else {
			datagram := fmt.Sprint(peer)
			if s.cluster.runAt != nil {
				datagram += s.cluster.runAt(peer, at)
			}
			s.waiting = append(s.waiting, datagram)
		}
	}
	if len(s.pausesLeft) == 0 && s.clock > max(s.woken+s.cluster.after, s.cluster.until) {
		s.stop()
	}
}

func (s *simulation) now() time.Time {
	s.passTo(s.clock+time.Microsecond, beforeTheClock)
	defer s.passTo(s.clock, afterTheClock)
	return s.start.Add(s.clock)
}

func (s *simulation) dropCount(net.PacketConn) (count uint32, isKnown bool) {
	if !s.cluster.countsDrops {
		return 0, false
	}
	return s.dropped, true
}

func (s *simulation) SetReadDeadline(deadline time.Time) error {
	s.deadline = deadline.Sub(s.start)
	s.passTo(s.clock+s.cluster.setupTime, atWork)
	return nil
}

// As on Linux, the size is doubled, and a small datagram takes 832 bytes of it.
func (s *simulation) SetReadBuffer(bytes int) error {
	if s.cluster.maxRoom > 0 {
		s.room = min(2*bytes/832, s.cluster.maxRoom)
	}
	return nil
}

func (s *simulation) ReadFrom(datagram []byte) (int, net.Addr, error) {
	for s.clock < s.deadline {
		if len(s.waiting) > 0 {
			size := copy(datagram, s.waiting[0])
			s.waiting = s.waiting[1:]
			s.passTo(s.clock, inARead)
			return size, nil, nil
		}
		_, next := s.nextBeat()
		s.passTo(min(next, s.deadline), inARead)
	}
	return 0, nil, os.ErrDeadlineExceeded
}

func (s *simulation) Write(line []byte) (int, error) {
	var peer int
	if _, err := fmt.Sscanf(string(line), `"%d"`, &peer); err != nil {
		panic(err)
	}

	s.outcome.lines = append(s.outcome.lines, string(line))
	if strings.Contains(string(line), "evicted") {
		s.outcome.evictions[peer] = append(s.outcome.evictions[peer], s.clock)
	} else if strings.Contains(string(line), "restarted") {
		s.outcome.restarts[peer]++
	}
	if s.cluster.printTime != nil {
		done := s.clock + s.cluster.printTime(s.clock)
		s.outcome.paused = append(s.outcome.paused, [2]time.Duration{s.clock, done})
		s.passTo(done, atWork)
	}
	return len(line), nil
}
