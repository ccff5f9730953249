// This file reads the socket, and notices when the daemon has been paused. It knows nothing of peers.

package main

import (
	"errors"
	"net"
	"os"
	"time"
)

const (
	// The daemon listens for this long, and then reviews its peers.
	roundLength = 100 * time.Millisecond
	// If the daemon runs later than this, it has been paused. Anything less is just jitter.
	mostLate = 50 * time.Millisecond
	// A pause is short if it's no longer than this, or than the expected spacing.
	shortPause = time.Second
	// A read that takes this long found nothing waiting.
	slowRead = time.Millisecond
)

// system is what the daemon asks of its machine. Tests make one up.
type system struct {
	now       func() time.Time
	dropCount func(net.PacketConn) (count uint32, isKnown bool)
}

var realSystem = system{now: time.Now, dropCount: dropCount}

// A seenPause lasted from when the daemon should have run until when it did.
type seenPause struct {
	length time.Duration
	ended  time.Time
	// A pause within a read may really have begun up to a whole round before it's dated.
	earliestStart time.Time
}

// lag is what pauses may have done to the heartbeats that reached the socket.
type lag struct {
	// Until caughtUp, a heartbeat that's read may have been waiting ever since fellBehind.
	fellBehind, caughtUp time.Time
	// After a heartbeat that was read before this, the peer's next may have been dropped.
	dropsEnded time.Time
}

// cutsGapAfter says whether a heartbeat that was read at this time may have waited, or a pause has come since.
func (l *lag) cutsGapAfter(read time.Time) bool { return read.Before(l.caughtUp) }

func (l *lag) mayHaveDroppedAfter(read time.Time) bool { return read.Before(l.dropsEnded) }

// mostWait returns the longest that a heartbeat which is read at this time can have waited.
func (l *lag) mostWait(read time.Time) time.Duration {
	if read.Before(l.caughtUp) {
		return read.Sub(l.fellBehind)
	}
	return 0
}

// listener reads datagrams from a socket, a round at a time.
type listener struct {
	socket       net.PacketConn
	system       system
	longestShort time.Duration // The longest pause that counts as short.
	onPause      func(seenPause)
	buffer       []byte

	now      time.Time // What the clock said when it was last checked.
	lag      lag
	isWaking bool   // It's true from a pause until a read shows whether anything was waiting.
	dropped  uint32 // How many datagrams the socket had dropped, when it was last asked.
}

func newListener(socket net.PacketConn, system system, expectedSpacing time.Duration, onPause func(seenPause)) *listener {
	return &listener{
		socket:       socket,
		system:       system,
		longestShort: max(expectedSpacing, shortPause),
		onPause:      onPause,
		buffer:       make([]byte, 1<<16),
		now:          system.now(),
	}
}

// makeRoom asks for a socket that holds a heartbeat from every peer. Otherwise pauses that keep
// coming could drop the same peers' heartbeats each time, and those would look just like the dead.
func (l *listener) makeRoom(peers int) {
	if buffered, ok := l.socket.(interface{ SetReadBuffer(bytes int) error }); ok {
		// A heartbeat takes about 1 KB there, and the usual default is under 1 MB. If the system won't
		// give this much, the daemon does what it can with what it has.
		_ = buffered.SetReadBuffer(max(peers<<10, 1<<20))
	}
}

// listen passes on each datagram that comes in one round, and returns the time at which that ended.
func (l *listener) listen(heard func(datagram string, at time.Time, lag *lag) error) (time.Time, error) {
	l.checkClock(l.now)
	deadline := l.now.Add(roundLength)
	if err := l.socket.SetReadDeadline(deadline); err != nil {
		return time.Time{}, err
	}

	for l.now.Before(deadline) {
		size, err := l.read(deadline)
		if errors.Is(err, os.ErrDeadlineExceeded) {
			break
		} else if err != nil {
			return time.Time{}, err
		}
		if err := heard(string(l.buffer[:size]), l.now, &l.lag); err != nil {
			return time.Time{}, err
		}
		l.checkClock(l.now)
	}
	return l.now, nil
}

// read reads one datagram into the buffer. After a pause, it also finds out what that did to the socket.
func (l *listener) read(deadline time.Time) (size int, err error) {
	var began time.Time
	if l.isWaking {
		began = l.system.now() // Recording the pause may have taken as long as a slow read.
	}

	// There's no telling when a pause began within a read, so it's dated from the deadline. Any
	// earlier, and pauses that kept coming could put off an eviction for ever.
	size, _, err = l.socket.ReadFrom(l.buffer)
	wasPaused := l.checkClock(deadline)

	if l.isWaking {
		// A read that was itself paused is slow whether or not it had to wait.
		if !wasPaused && l.now.Sub(began) >= slowRead {
			l.wokeToNothing(began)
		} else if err == nil {
			l.wokeToHeartbeats()
		}
	}
	return size, err
}

// checkClock reads the time, and records a pause if that's well past when it was due. Every time that a
// peer is judged by comes from here, so wherever a pause comes, it's known before that's used.
func (l *listener) checkClock(due time.Time) (wasPaused bool) {
	l.now = l.system.now()
	if l.now.Sub(due) <= mostLate {
		return false
	}
	l.pausedSince(due)
	return true
}

func (l *listener) pausedSince(due time.Time) {
	p := seenPause{length: l.now.Sub(due), ended: l.now, earliestStart: due.Add(-roundLength)}
	if !due.Before(l.lag.caughtUp) {
		l.lag.fellBehind = p.earliestStart
	}
	l.lag.caughtUp, l.isWaking = p.ended.Add(roundLength), true

	// A machine that's frozen for long may lose heartbeats before they reach its socket.
	if p.length > l.longestShort {
		l.lag.dropsEnded = l.lag.caughtUp
	}
	l.onPause(p)
}

// wokeToNothing records that a pause neither filled the socket nor made a heartbeat late.
func (l *listener) wokeToNothing(at time.Time) { l.lag.caughtUp, l.isWaking = at, false }

// wokeToHeartbeats records that some were waiting. Then only the socket's count can rule out a drop.
func (l *listener) wokeToHeartbeats() {
	dropped, isKnown := l.system.dropCount(l.socket)
	if !isKnown || dropped != l.dropped {
		l.lag.dropsEnded = l.lag.caughtUp
	}
	l.dropped, l.isWaking = dropped, false
}
