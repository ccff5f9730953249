// Watch is a small membership daemon. Each UDP datagram that it gets is a heartbeat, and holds the
// sender's name. It prints a line whenever a peer joins, is evicted or returns.
//
// It believes any datagram, so it's a demonstration, and isn't for an open network.
package main

import (
	"context"
	"errors"
	"flag"
	"fmt"
	"io"
	"log"
	"net"
	"os"
	"os/signal"
	"strings"
	"time"

	"quietpeer"
)

const (
	reviewEvery = 100 * time.Millisecond
	evictAt     = 5.0
	// If the daemon runs later than this, it has been paused. Anything less is just jitter.
	mostLate = 50 * time.Millisecond
	// An evicted peer's history is kept for a while, so that a link that keeps stalling is learned.
	forgetAfter = time.Hour
)

// membership makes the decisions that the library leaves to its caller.
type membership struct {
	listener listener
	isMember map[string]bool // It's false for an evicted peer that's still remembered.
	out      io.Writer
	now      func() time.Time
}

func newMembership(detector *quietpeer.Detector, out io.Writer) *membership {
	return &membership{
		listener: listener{detector: detector, clocks: map[string]*peerClock{}},
		isMember: map[string]bool{},
		out:      out,
		now:      time.Now,
	}
}

func (m *membership) heard(peer string, at time.Time) error {
	if err := m.listener.heartbeat(peer, at); err != nil {
		return err
	}

	if isMember, isKnown := m.isMember[peer]; !isKnown {
		fmt.Fprintf(m.out, "%q joined\n", peer)
	} else if !isMember {
		fmt.Fprintf(m.out, "%q is back\n", peer)
	}
	m.isMember[peer] = true
	return nil
}

func (m *membership) review(now time.Time) error {
	all, err := m.listener.suspicions(now)
	if err != nil {
		return err
	}

	for _, s := range all {
		switch {
		case m.isMember[s.Peer] && s.Score >= evictAt:
			m.isMember[s.Peer] = false
			fmt.Fprintf(m.out, "%q evicted: score %.1f after %v of silence, usual spacing %v\n",
				s.Peer, s.Score, s.Silence.Round(time.Millisecond), s.UsualSpacing.Round(time.Millisecond))
		case !m.isMember[s.Peer] && s.Silence >= forgetAfter:
			delete(m.isMember, s.Peer)
			if err := m.listener.forget(s.Peer); err != nil {
				return err
			}
		}
	}
	return nil
}

// checkClock returns the time, and records a pause if that's well past when it was due. It's the
// only way that serve reads the clock, so wherever a pause comes, it's known before a time is used.
func (m *membership) checkClock(due time.Time) time.Time {
	now := m.now()
	if now.Sub(due) > mostLate {
		m.listener.paused(due, now)
	}
	return now
}

// makeRoom asks for a socket that holds a heartbeat from every peer. Otherwise pauses that keep
// coming could drop the same peers' heartbeats each time, and those would look just like the dead.
func (m *membership) makeRoom(socket net.PacketConn) {
	if buffered, ok := socket.(interface{ SetReadBuffer(bytes int) error }); ok {
		// A heartbeat takes about 1 KB there, and the usual default is under 1 MB. If the system won't
		// give this much, the daemon does what it can with what it has.
		_ = buffered.SetReadBuffer(max(len(m.isMember)<<10, 1<<20))
	}
}

// serve reads heartbeats and reviews the peers until the context ends.
func (m *membership) serve(ctx context.Context, socket net.PacketConn) error {
	datagram := make([]byte, 1<<16)
	now := m.now()
	for ctx.Err() == nil {
		m.makeRoom(socket)
		now = m.checkClock(now)
		deadline := now.Add(reviewEvery)
		if err := socket.SetReadDeadline(deadline); err != nil {
			return err
		}

		for now.Before(deadline) {
			// There's no telling when a pause began within a read, so it's dated from the deadline. Any
			// earlier, and pauses that kept coming could put off an eviction for ever.
			size, _, err := socket.ReadFrom(datagram)
			now = m.checkClock(deadline)
			if errors.Is(err, os.ErrDeadlineExceeded) {
				break
			} else if err != nil {
				return err
			}
			if err := m.heard(strings.TrimSpace(string(datagram[:size])), now); err != nil {
				return err
			}
			now = m.checkClock(now)
		}

		if err := m.review(now); err != nil {
			return err
		}
	}
	return nil
}

func run() error {
	settings := quietpeer.DefaultSettings()
	address := flag.String("listen", "127.0.0.1:7946", "the UDP address to listen on")
	flag.DurationVar(&settings.ExpectedSpacing, "spacing", settings.ExpectedSpacing, "how often peers are meant to send a heartbeat")
	flag.Parse()

	detector, err := quietpeer.New(settings)
	if err != nil {
		return err
	}
	defer detector.Close()

	socket, err := net.ListenPacket("udp", *address)
	if err != nil {
		return err
	}
	defer socket.Close()

	ctx, stop := signal.NotifyContext(context.Background(), os.Interrupt)
	defer stop()
	return newMembership(detector, os.Stdout).serve(ctx, socket)
}

func main() {
	if err := run(); err != nil {
		log.Fatal(err)
	}
}
