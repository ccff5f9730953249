// Watch is a small membership daemon. Each UDP datagram that it gets is a heartbeat, and holds the
// sender's name and perhaps a run number, as in "ash run=7". It prints a line whenever a peer joins,
// is evicted, returns or restarts.
//
// It believes any datagram, so it's a demonstration, and isn't for an open network.
package main

import (
	"context"
	"errors"
	"flag"
	"fmt"
	"io"
	"log"
	"net"
	"os"
	"os/signal"
	"strconv"
	"strings"
	"time"

	"quietpeer"
)

const (
	reviewEvery = 100 * time.Millisecond
	evictAt     = 5.0
	// If the daemon runs later than this, it has been paused. Anything less is just jitter.
	mostLate = 50 * time.Millisecond
	// A pause is short if it's no longer than this, or than the expected spacing.
	shortPause = time.Second
	// A read that takes this long found nothing waiting.
	slowRead = time.Millisecond
	// An evicted peer's history is kept for a while, so that a link that keeps stalling is learned.
	forgetAfter = time.Hour
)

// membership makes the decisions that the library leaves to its caller.
type membership struct {
	listener  listener
	isMember  map[string]bool // It's false for an evicted peer that's still remembered.
	out       io.Writer
	now       func() time.Time
	dropCount func(net.PacketConn) (count uint32, isKnown bool)
}

func newMembership(detector *quietpeer.Detector, out io.Writer) *membership {
	return &membership{
		listener:  listener{detector: detector, clocks: map[string]*peerClock{}},
		isMember:  map[string]bool{},
		out:       out,
		now:       time.Now,
		dropCount: dropCount,
	}
}

// runNumber is the zero value for a heartbeat that has none.
type runNumber struct {
	value   uint64
	isGiven bool
}

// parse takes a datagram for all name, unless it ends in a valid run number.
func parse(datagram string) (peer string, run runNumber) {
	const mark = " run="
	text := strings.TrimSpace(datagram)
	if at := strings.LastIndex(text, mark); at >= 0 {
		if value, err := strconv.ParseUint(text[at+len(mark):], 10, 64); err == nil {
			return text[:at], runNumber{value, true}
		}
	}
	return text, runNumber{}
}

func (m *membership) heard(datagram string, at time.Time) error {
	peer, run := parse(datagram)
	isRestart, err := m.listener.heartbeat(peer, run, at)
	if err != nil {
		return err
	}

	if isMember, isKnown := m.isMember[peer]; !isKnown {
		fmt.Fprintf(m.out, "%q joined\n", peer)
	} else if !isMember {
		fmt.Fprintf(m.out, "%q is back\n", peer)
	}
	if isRestart {
		fmt.Fprintf(m.out, "%q restarted\n", peer)
	}
	m.isMember[peer] = true
	return nil
}

func (m *membership) review(now time.Time) error {
	all, err := m.listener.suspicions(now)
	if err != nil {
		return err
	}

	for _, s := range all {
		switch {
		case m.isMember[s.Peer] && s.Score >= evictAt:
			m.isMember[s.Peer] = false
			fmt.Fprintf(m.out, "%q evicted: score %.1f after %v of silence, usual spacing %v\n",
				s.Peer, s.Score, s.Silence.Round(time.Millisecond), s.UsualSpacing.Round(time.Millisecond))
		case !m.isMember[s.Peer] && s.Silence >= forgetAfter:
			delete(m.isMember, s.Peer)
			if err := m.listener.forget(s.Peer); err != nil {
				return err
			}
		}
	}
	return nil
}

// checkClock returns the time, and records a pause if that's well past when it was due. Every time
// that serve judges a peer by comes from here, so wherever a pause comes, it's known before that's used.
func (m *membership) checkClock(due time.Time) time.Time {
	now := m.now()
	if now.Sub(due) > mostLate {
		m.listener.paused(due, now)
	}
	return now
}

// makeRoom asks for a socket that holds a heartbeat from every peer. Otherwise pauses that keep
// coming could drop the same peers' heartbeats each time, and those would look just like the dead.
func (m *membership) makeRoom(socket net.PacketConn) {
	if buffered, ok := socket.(interface{ SetReadBuffer(bytes int) error }); ok {
		// A heartbeat takes about 1 KB there, and the usual default is under 1 MB. If the system won't
		// give this much, the daemon does what it can with what it has.
		_ = buffered.SetReadBuffer(max(len(m.isMember)<<10, 1<<20))
	}
}

// serve reads heartbeats and reviews the peers until the context ends.
func (m *membership) serve(ctx context.Context, socket net.PacketConn) error {
	// A round's lines are printed together at its end, where a slow output is seen as one pause. Between
	// reads, each wait could be too short to see, while the daemon fell ever further behind.
	held := &heldOutput{out: m.out}
	m.out = held
	defer held.flush()

	datagram := make([]byte, 1<<16)
	now := m.now()
	for ctx.Err() == nil {
		m.makeRoom(socket)
		now = m.checkClock(now)
		deadline := now.Add(reviewEvery)
		if err := socket.SetReadDeadline(deadline); err != nil {
			return err
		}

		for now.Before(deadline) {
			var began time.Time
			if m.listener.isWaking {
				began = m.now() // Recording the pause may have taken as long as a slow read.
			}

			// There's no telling when a pause began within a read, so it's dated from the deadline. Any
			// earlier, and pauses that kept coming could put off an eviction for ever.
			size, _, err := socket.ReadFrom(datagram)
			now = m.checkClock(deadline)
			if m.listener.isWaking {
				// A read that was itself paused is slow whether or not it had to wait.
				if now.Sub(began) >= slowRead && now.Sub(deadline) <= mostLate {
					m.listener.wokeToNothing(began)
				} else if err == nil {
					m.listener.wokeToHeartbeats(m.dropCount(socket))
				}
			}
			if errors.Is(err, os.ErrDeadlineExceeded) {
				break
			} else if err != nil {
				return err
			}
			if err := m.heard(string(datagram[:size]), now); err != nil {
				return err
			}
			now = m.checkClock(now)
		}

		if err := m.review(now); err != nil {
			return err
		}
		held.flush()
	}
	return nil
}

func run() error {
	settings := quietpeer.DefaultSettings()
	address := flag.String("listen", "127.0.0.1:7946", "the UDP address to listen on")
	flag.DurationVar(&settings.ExpectedSpacing, "spacing", settings.ExpectedSpacing, "how often peers are meant to send a heartbeat")
	flag.DurationVar(&settings.LongestStall, "longest-stall", settings.LongestStall, "the longest gap within a run that's learned, unless four spacings are longer")
	flag.DurationVar(&settings.StallMemory, "stall-memory", settings.StallMemory, "how long a stall is remembered for")
	flag.Parse()

	detector, err := quietpeer.New(settings)
	if err != nil {
		return err
	}
	defer detector.Close()

	socket, err := net.ListenPacket("udp", *address)
	if err != nil {
		return err
	}
	defer socket.Close()

	ctx, stop := signal.NotifyContext(context.Background(), os.Interrupt)
	defer stop()
	return newMembership(detector, os.Stdout).serve(ctx, socket)
}

func main() {
	if err := run(); err != nil {
		log.Fatal(err)
	}
}
