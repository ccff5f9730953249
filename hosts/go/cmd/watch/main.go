// Watch is a small membership daemon. Each UDP datagram that it gets is a heartbeat, and holds the
// sender's name. It prints a line whenever a peer joins, is evicted or returns.
//
// It believes any datagram, so it's a demonstration, and isn't for an open network.
package main

import (
	"context"
	"errors"
	"flag"
	"fmt"
	"io"
	"log"
	"net"
	"os"
	"os/signal"
	"strings"
	"time"

	"quietpeer"
)

const (
	reviewEvery = 100 * time.Millisecond
	evictAt     = 5.0
	// An evicted peer's history is kept for a while, so that a link that keeps stalling is learned.
	forgetAfter = time.Hour
)

// membership makes the decisions that the library leaves to its caller.
type membership struct {
	detector *quietpeer.Detector
	isMember map[string]bool // It's false for an evicted peer that's still remembered.
	out      io.Writer
	now      func() time.Time
}

func newMembership(detector *quietpeer.Detector, out io.Writer) *membership {
	return &membership{detector: detector, isMember: map[string]bool{}, out: out, now: time.Now}
}

func (m *membership) heard(peer string, at time.Time) error {
	if err := m.detector.Heartbeat(peer, at); err != nil {
		return err
	}

	if isMember, isKnown := m.isMember[peer]; !isKnown {
		fmt.Fprintf(m.out, "%q joined\n", peer)
	} else if !isMember {
		fmt.Fprintf(m.out, "%q is back\n", peer)
	}
	m.isMember[peer] = true
	return nil
}

func (m *membership) review(now time.Time) error {
	all, err := m.detector.Suspicions(now)
	if err != nil {
		return err
	}

	for _, s := range all {
		switch {
		case m.isMember[s.Peer] && s.Score >= evictAt:
			m.isMember[s.Peer] = false
			fmt.Fprintf(m.out, "%q evicted: score %.1f after %v of silence, usual spacing %v\n",
				s.Peer, s.Score, s.Silence.Round(time.Millisecond), s.UsualSpacing.Round(time.Millisecond))
		case !m.isMember[s.Peer] && s.Silence >= forgetAfter:
			delete(m.isMember, s.Peer)
			if err := m.detector.Forget(s.Peer); err != nil {
				return err
			}
		}
	}
	return nil
}

// serve reads heartbeats and reviews the peers until the context ends.
func (m *membership) serve(ctx context.Context, socket net.PacketConn) error {
	datagram := make([]byte, 1<<16)
	for ctx.Err() == nil {
		deadline := m.now().Add(reviewEvery)
		if err := socket.SetReadDeadline(deadline); err != nil {
			return err
		}

		for {
			size, _, err := socket.ReadFrom(datagram)
			if errors.Is(err, os.ErrDeadlineExceeded) {
				break
			} else if err != nil {
				return err
			}
			if err := m.heard(strings.TrimSpace(string(datagram[:size])), m.now()); err != nil {
				return err
			}
		}

		// If the daemon was paused, it's now well past the deadline, and the heartbeats that came
		// meanwhile are still unread. So peers are only judged up to the deadline.
		if err := m.review(deadline); err != nil {
			return err
		}
	}
	return nil
}

func run() error {
	settings := quietpeer.DefaultSettings()
	address := flag.String("listen", "127.0.0.1:7946", "the UDP address to listen on")
	flag.DurationVar(&settings.ExpectedSpacing, "spacing", settings.ExpectedSpacing, "how often peers are meant to send a heartbeat")
	flag.Parse()

	detector, err := quietpeer.New(settings)
	if err != nil {
		return err
	}
	defer detector.Close()

	socket, err := net.ListenPacket("udp", *address)
	if err != nil {
		return err
	}
	defer socket.Close()

	ctx, stop := signal.NotifyContext(context.Background(), os.Interrupt)
	defer stop()
	return newMembership(detector, os.Stdout).serve(ctx, socket)
}

func main() {
	if err := run(); err != nil {
		log.Fatal(err)
	}
}
