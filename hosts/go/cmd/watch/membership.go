package main

import (
	"fmt"
	"io"
	"strconv"
	"strings"
	"time"
)

const (
	evictAt = 5.0
	// An evicted peer's history is kept until it has been silent for this long, so that a link that keeps
	// stalling is learned.
	forgetAfter = time.Hour
)

// membership makes the decisions that the library leaves to its caller, and prints them.
type membership struct {
	clocks   *peerClocks
	isMember map[string]bool // It's false for an evicted peer that's still remembered.
	out      io.Writer
}

func newMembership(clocks *peerClocks, out io.Writer) *membership {
	return &membership{clocks: clocks, isMember: map[string]bool{}, out: out}
}

// known counts the evicted peers that are still remembered, as well as the members.
func (m *membership) known() int { return len(m.isMember) }

// runNumber is the zero value for a heartbeat that has none.
type runNumber struct {
	value   uint64
	isGiven bool
}

// parse takes a datagram for all name, unless it ends in a valid run number.
func parse(datagram string) (peer string, run runNumber) {
	const mark = " run="
	text := strings.TrimSpace(datagram)
	if at := strings.LastIndex(text, mark); at >= 0 {
		if value, err := strconv.ParseUint(text[at+len(mark):], 10, 64); err == nil {
			return text[:at], runNumber{value, true}
		}
	}
	return text, runNumber{}
}

func (m *membership) heard(datagram string, at time.Time, lag *lag) error {
	peer, run := parse(datagram)
	isRestart, err := m.clocks.heartbeat(peer, reading{at: at, run: run, mostWait: lag.mostWait(at)}, lag)
	if err != nil {
		return err
	}

	if isMember, isKnown := m.isMember[peer]; !isKnown {
		fmt.Fprintf(m.out, "%q joined\n", peer)
	} else if !isMember {
		fmt.Fprintf(m.out, "%q is back\n", peer)
	}
	if isRestart {
		fmt.Fprintf(m.out, "%q restarted\n", peer)
	}
	m.isMember[peer] = true
	return nil
}

func (m *membership) review(now time.Time) error {
	all, err := m.clocks.suspicions(now)
	if err != nil {
		return err
	}

	for _, s := range all {
		switch {
		case m.isMember[s.Peer] && s.Score >= evictAt:
			m.isMember[s.Peer] = false
			fmt.Fprintf(m.out, "%q evicted: score %.1f after %v of silence, usual spacing %v\n",
				s.Peer, s.Score, s.Silence.Round(time.Millisecond), s.UsualSpacing.Round(time.Millisecond))
		case !m.isMember[s.Peer] && s.Silence >= forgetAfter:
			delete(m.isMember, s.Peer)
			if err := m.clocks.forget(s.Peer); err != nil {
				return err
			}
		}
	}
	return nil
}
