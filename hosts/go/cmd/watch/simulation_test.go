package main

import (
	"cmp"
	"context"
	"fmt"
	"math"
	"math/rand"
	"net"
	"os"
	"strings"
	"testing"
	"time"

	"quietpeer"
)

// ash is the number of the peer that follows a cluster's trace. It's the first in order of name.
const ash = -1

// cluster is the daemon's clock, socket and output, in made-up time. Its peers are numbered, and
// their heartbeats are spread evenly over the spacing.
type cluster struct {
	peers       int
	spacing     time.Duration
	isSent      func(peer int, at time.Duration) bool
	runAt       func(peer int, at time.Duration) string // What follows the name, if anything.
	room        int                                     // How many heartbeats the socket holds. It drops any more.
	maxRoom     int                                     // How many it can be made to hold, if that's more.
	pauses      []pause
	isFrozen    bool          // Whether what's sent during a pause is lost before it reaches the socket.
	countsDrops bool          // Whether the socket says how many it has dropped, as it does on Linux.
	after       time.Duration // How long to go on for after the last pause.
	// How long a line takes to print, if it's begun at this time.
	printTime   func(at time.Duration) time.Duration
	setupTime   time.Duration   // How long the daemon's own work takes, before each round's first read.
	trace       []time.Duration // When the heartbeats of one more peer, ash, arrive.
	until       time.Duration   // It goes on for at least this long.
	stallMemory time.Duration   // Zero is for the default.

	net.PacketConn
	start                  time.Time
	clock, deadline, woken time.Duration
	beats                  int // How many have been due so far.
	waiting                []string
	paused                 [][2]time.Duration
	dropped                uint32
	lines                  []string
	evictions              map[int][]time.Duration
	restarts               map[int]int
	atTheEnd               []quietpeer.Suspicion
	stop                   func()
}

func (c *cluster) run(t *testing.T) {
	settings := quietpeer.DefaultSettings()
	settings.ExpectedSpacing = c.spacing
	settings.StallMemory = cmp.Or(c.stallMemory, settings.StallMemory)
	detector := openDetector(t, settings)

	ctx, stop := context.WithCancel(context.Background())
	defer stop()
	c.start, c.evictions, c.stop = time.Now(), map[int][]time.Duration{}, stop
	c.restarts = map[int]int{}
	dropCount := func(net.PacketConn) (uint32, bool) { return c.dropped, c.countsDrops }
	must(t, serve(ctx, detector, c, c, system{now: c.now, dropCount: dropCount}))

	atTheEnd, err := detector.Suspicions(c.start)
	must(t, err)
	c.atTheEnd = atTheEnd
}

func (c *cluster) nextBeat() (peer int, at time.Duration) {
	at = math.MaxInt64
	if c.peers > 0 {
		peer, at = c.beats%c.peers, time.Duration(c.beats)*c.spacing/time.Duration(c.peers)
	}
	if len(c.trace) > 0 && c.trace[0] < at {
		return ash, c.trace[0]
	}
	return peer, at
}

// passTo moves the clock on, or to the end of a pause that's due at this place by then.
func (c *cluster) passTo(until time.Duration, here place) {
	reached := until
	if len(c.pauses) > 0 && c.pauses[0].place == here && c.woken+c.pauses[0].awake <= until {
		began := max(c.clock, c.woken+c.pauses[0].awake)
		until = began + c.pauses[0].length
		c.paused, c.pauses, c.woken = append(c.paused, [2]time.Duration{began, until}), c.pauses[1:], until
		if reached = until; c.isFrozen {
			reached = began
		}
	}

	c.clock = until
	for peer, at := c.nextBeat(); at <= c.clock; peer, at = c.nextBeat() {
		if peer == ash {
			c.trace = c.trace[1:]
		} else {
			c.beats++
		}
		if at > reached || peer != ash && !c.isSent(peer, at) {
			continue
		}

		if len(c.waiting) >= c.room {
			c.dropped++
		} else {
			datagram := fmt.Sprint(peer)
			if c.runAt != nil {
				datagram += c.runAt(peer, at)
			}
			c.waiting = append(c.waiting, datagram)
		}
	}
	if len(c.pauses) == 0 && c.clock > max(c.woken+c.after, c.until) {
		c.stop()
	}
}

func (c *cluster) now() time.Time {
	c.passTo(c.clock+time.Microsecond, beforeTheClock)
	defer c.passTo(c.clock, afterTheClock)
	return c.start.Add(c.clock)
}

func (c *cluster) SetReadDeadline(deadline time.Time) error {
	c.deadline = deadline.Sub(c.start)
	c.passTo(c.clock+c.setupTime, atWork)
	return nil
}

// As on Linux, the size is doubled, and a small datagram takes 832 bytes of it.
func (c *cluster) SetReadBuffer(bytes int) error {
	if c.maxRoom > 0 {
		c.room = min(2*bytes/832, c.maxRoom)
	}
	return nil
}

func (c *cluster) ReadFrom(datagram []byte) (int, net.Addr, error) {
	for c.clock < c.deadline {
		if len(c.waiting) > 0 {
			size := copy(datagram, c.waiting[0])
			c.waiting = c.waiting[1:]
			c.passTo(c.clock, inARead)
			return size, nil, nil
		}
		_, next := c.nextBeat()
		c.passTo(min(next, c.deadline), inARead)
	}
	return 0, nil, os.ErrDeadlineExceeded
}

func (c *cluster) Write(line []byte) (int, error) {
	var peer int
	if _, err := fmt.Sscanf(string(line), `"%d"`, &peer); err != nil {
		panic(err)
	}

	c.lines = append(c.lines, string(line))
	if strings.Contains(string(line), "evicted") {
		c.evictions[peer] = append(c.evictions[peer], c.clock)
	} else if strings.Contains(string(line), "restarted") {
		c.restarts[peer]++
	}
	if c.printTime != nil {
		done := c.clock + c.printTime(c.clock)
		c.paused = append(c.paused, [2]time.Duration{c.clock, done})
		c.passTo(done, atWork)
	}
	return len(line), nil
}

// awake returns how long the daemon was running for, between two times.
func (c *cluster) awake(from, to time.Duration) time.Duration {
	total := to - from
	for _, span := range c.paused {
		total -= max(min(span[1], to)-max(span[0], from), 0)
	}
	return total
}

// wantOnlyDeaths runs the cluster. Each peer that dies must be evicted once, by when the daemon has
// been awake for the time that a death takes to notice, and half a second more. No other may be.
func (c *cluster) wantOnlyDeaths(t *testing.T, deaths map[int]time.Duration, notice time.Duration) {
	t.Helper()
	c.isSent = func(peer int, at time.Duration) bool {
		death, dies := deaths[peer]
		return !dies || at < death
	}
	c.run(t)

	for peer := range c.peers {
		got := c.evictions[peer]
		death, dies := deaths[peer]
		if !dies && len(got) > 0 {
			t.Fatalf("%d kept its rhythm, and was evicted at %v", peer, got)
		}
		if dies && (len(got) != 1 || got[0] < death || c.awake(death, got[0]) > notice+500*ms) {
			t.Fatalf("%d died at %v, and was evicted at %v", peer, death, got)
		}
	}
}

func TestWhateverThePausesJustTheDeadAreEvictedAndInTime(t *testing.T) {
	t.Parallel()
	forEachSeed(t, 200, func(t *testing.T, random *rand.Rand) {
		c := &cluster{peers: 12, spacing: oneOf(random, 100*ms, time.Second, 3*time.Second), room: oneOf(random, 1, 4, 12, 1000)}

		// The pauses begin while the peers are newcomers, or after they've settled.
		margin := max(c.spacing/2, 100*ms)
		awake, notice := 14*c.spacing+under(random, c.spacing), c.spacing+5*margin
		if random.Intn(4) == 0 {
			awake, notice = c.spacing+under(random, 9*c.spacing), 7*c.spacing+5*margin
		}

		// A peer can only be told from a dead one if the socket has room for it, or else the daemon
		// stays awake for a whole spacing.
		leastAwake := ms
		if c.room < c.peers {
			leastAwake += c.spacing
		}

		// Peers die just before a pause, as it begins, during it or just after it.
		first, end, deaths := awake, time.Duration(0), map[int]time.Duration{}
		for range oneOf(random, 1, 2, 5, 40) {
			length := 160*ms + under(random, oneOf(random, 100*ms, c.spacing, 10*c.spacing, 2000*c.spacing))
			c.pauses = append(c.pauses, pause{awake, length, anyPlace(random)})
			began := end + awake
			end, awake = began+length, leastAwake+under(random, oneOf(random, 10*ms, c.spacing, 5*c.spacing))
			if len(deaths) < 6 && random.Intn(len(c.pauses)) < 2 {
				death := oneOf(random, began-under(random, 3*c.spacing), began, began+under(random, length), end+under(random, c.spacing))
				deaths[random.Intn(c.peers)] = max(death, first-3*c.spacing, c.spacing)
			}
		}

		c.after = 2*notice + time.Second
		numbered := *c
		numbered.runAt = oneRun
		counted := oneOf(random, *c, numbered)
		counted.countsDrops = true
		for _, c := range []*cluster{c, &numbered, &counted} {
			c.wantOnlyDeaths(t, deaths, notice)
			c.wantNoAllowanceOver(t, 0)
		}
	})
}

func TestPausesThatKeepComingDoNotPutOffAnEviction(t *testing.T) {
	for _, awake := range []time.Duration{5 * ms, 90 * ms, 500 * ms, 2 * time.Second} {
		for place := range places {
			c := &cluster{peers: 3, spacing: time.Second, room: 3, pauses: []pause{{14 * time.Second, time.Second, place}}}
			for range 10 * time.Second / awake {
				c.pauses = append(c.pauses, pause{awake, 3 * time.Second, place})
			}
			c.wantOnlyDeaths(t, map[int]time.Duration{0: 14 * time.Second}, 3500*ms)
		}
	}
}

func TestSeveralPausesInOneSilenceAreAllLeftOut(t *testing.T) {
	c := &cluster{peers: 10, spacing: time.Second, room: 1, after: 4 * time.Second}
	for _, awake := range []time.Duration{14 * time.Second, 50 * ms, 150 * ms, 250 * ms} {
		c.pauses = append(c.pauses, pause{awake, 10 * time.Second, inARead})
	}
	c.wantOnlyDeaths(t, map[int]time.Duration{5: 14 * time.Second}, 3500*ms)
}

// These pauses keep step with the heartbeats, so a full socket would always drop the same peers'.
func TestPausesInStepWithALargeClusterEvictOnlyTheDead(t *testing.T) {
	t.Parallel()
	for _, each := range []pause{{500 * ms, 500 * ms, inARead}, {300 * ms, 2700 * ms, inARead}, {860 * ms, 140 * ms, inARead}} {
		for _, peers := range []int{1000, 3000} {
			c := &cluster{peers: peers, spacing: time.Second, room: 256, maxRoom: 10_000, after: 4 * time.Second}
			c.pauses = []pause{{11 * time.Second, each.length, inARead}}
			for range 14 {
				c.pauses = append(c.pauses, each)
			}
			c.wantOnlyDeaths(t, map[int]time.Duration{500: 11 * time.Second}, 3500*ms)
		}
	}
}

func TestPausesDoNotMakeAPunctualPeerLookErratic(t *testing.T) {
	const death = 3 * time.Minute
	c := &cluster{
		peers: 100, spacing: time.Second, room: 10, after: 2 * time.Minute,
		isSent: func(_ int, at time.Duration) bool { return at < death },
		pauses: []pause{{14 * time.Second, 3 * time.Second, inARead}},
	}
	for range 20 {
		c.pauses = append(c.pauses, pause{2510 * ms, 1370 * ms, inARead})
	}

	c.run(t)
	for peer := range c.peers {
		lastBeat := death - time.Second + time.Duration(peer)*10*ms
		if got := c.evictions[peer]; len(got) != 1 || (got[0]-lastBeat-3550*ms).Abs() > 51*ms {
			t.Fatalf("%d last beat at %v, and was evicted at %v, want 3.5s to 3.6s later", peer, lastBeat, got)
		}
	}
}

// If a pause were learned as a long gap, the outage would be the second, and so make a habit.
func TestAPauseAndAnOutageDoNotSlowTheNextNotice(t *testing.T) {
	const outage, back, death = 30 * time.Second, 60 * time.Second, 70 * time.Second
	for _, room := range []int{1, 1000} {
		c := &cluster{
			peers: 10, spacing: time.Second, room: room, after: time.Minute,
			isSent: func(_ int, at time.Duration) bool { return at < outage || back <= at && at < death },
			pauses: []pause{{14 * time.Second, 3300 * ms, inARead}},
		}
		c.run(t)
		for peer := range c.peers {
			if got := c.evictions[peer]; len(got) != 2 || got[0] < outage || got[1] > death+3600*ms {
				t.Fatalf("with room for %d, %d was evicted at %v", room, peer, got)
			}
		}
	}
}

// The link stalls for 6s each minute, so it's evicted twice even if the daemon is never paused.
func TestPausesDoNotKeepAStallingLinkFromBeingLearned(t *testing.T) {
	var often, always []pause
	for range 400 {
		often = append(often, pause{2700 * ms, 200 * ms, inARead})
		always = append(always, pause{730 * ms, 200 * ms, inARead})
	}

	for name, pauses := range map[string][]pause{
		"one hides a whole stall": {{290 * time.Second, 12 * time.Second, inARead}},
		"some cut every stall":    often,
		"some cut every gap":      append([]pause{{14 * time.Second, 200 * ms, inARead}}, always...),
	} {
		c := &cluster{
			peers: 10, spacing: time.Second, room: 1, pauses: pauses, after: 4 * time.Minute,
			isSent: func(_ int, at time.Duration) bool { return at%time.Minute < 55*time.Second },
		}
		numbered := *c
		numbered.runAt = oneRun
		for _, c := range []*cluster{c, &numbered} {
			c.run(t)
			for peer := range c.peers {
				if got := c.evictions[peer]; len(got) > 2 || len(got) > 0 && got[len(got)-1] > 121*time.Second {
					t.Errorf("when %s, %d was evicted at %v (with numbers: %v)", name, peer, got, c.runAt != nil)
				}
			}
		}
	}
}
