//go:build !simulated

// These tests run serve on the real clock, with a real socket or a made-up one.

package main

import (
	"context"
	"fmt"
	"net"
	"os"
	"strings"
	"sync"
	"testing"
	"time"

	"quietpeer"
)

// lines passes on each line that the daemon prints.
type lines chan string

func (l lines) Write(line []byte) (int, error) {
	l <- string(line)
	return len(line), nil
}

func TestOverARealSocket(t *testing.T) {
	settings := quietpeer.DefaultSettings()
	settings.ExpectedSpacing = 10 * ms
	detector := openDetector(t, settings)

	socket, err := net.ListenPacket("udp", "127.0.0.1:0")
	must(t, err)
	defer socket.Close()
	sender, err := net.Dial("udp", socket.LocalAddr().String())
	must(t, err)
	defer sender.Close()

	ctx, stop := context.WithTimeout(context.Background(), 30*sec)
	defer stop()
	printed, ended := make(lines, 10), make(chan error, 1)
	go func() { ended <- serve(ctx, detector, socket, printed, realSystem) }()

	await := func(prefix string) {
		select {
		case line := <-printed:
			if !strings.HasPrefix(line, prefix) {
				t.Fatalf("got %q, want %q", line, prefix)
			}
		case err := <-ended:
			t.Fatalf("the daemon ended with %v before it printed %q", err, prefix)
		}
	}
	for _, greeting := range []string{joined, back} {
		_, err := sender.Write([]byte("ash\n"))
		must(t, err)
		await(greeting)
		await(`"ash" evicted`)
	}

	stop()
	must(t, <-ended)
}

// slowOutput freezes the daemon at each line that it prints, as a full pipe would.
type slowOutput struct {
	strings.Builder
	meanwhile func()
}

func (s *slowOutput) Write(line []byte) (int, error) {
	s.meanwhile()
	time.Sleep(sec)
	return s.Builder.Write(line)
}

func TestAPauseEvictsNobodyWhoseHeartbeatIsWaiting(t *testing.T) {
	settings := quietpeer.DefaultSettings()
	settings.ExpectedSpacing = 10 * ms
	detector := openDetector(t, settings)

	socket, err := net.ListenPacket("udp", "127.0.0.1:0")
	must(t, err)
	defer socket.Close()
	sender, err := net.Dial("udp", socket.LocalAddr().String())
	must(t, err)
	defer sender.Close()
	beat := func() {
		_, err := sender.Write([]byte("ash"))
		must(t, err)
	}

	// The daemon stops after the review that follows its pause.
	ctx, stop := context.WithTimeout(context.Background(), 30*sec)
	defer stop()
	out := &slowOutput{meanwhile: func() { beat(); time.AfterFunc(sec+roundLength/2, stop) }}
	beat()
	must(t, serve(ctx, detector, socket, out, realSystem))
	if out.String() != joined {
		t.Errorf("got:\n%swant:\n%s", out, joined)
	}
}

// world is the daemon's socket and its output. ash beats in every round, and birch only once. The
// daemon is frozen at one step, where a step is the start or the end of any call that it makes here.
type world struct {
	net.PacketConn
	waiting        []string
	deadline       time.Time
	stepsToPause   int
	roundsSinceEnd int // The end is when the pause is over and somebody has been evicted.
	stop           func()
	printed        strings.Builder
}

func (w *world) step() {
	if w.stepsToPause--; w.stepsToPause == -1 {
		w.waiting = append(w.waiting, "ash")
		time.Sleep(2500 * ms)
	}
}

func (w *world) SetReadDeadline(deadline time.Time) error {
	w.step()
	defer w.step()
	w.deadline = deadline
	if w.stepsToPause < 0 && strings.Contains(w.printed.String(), "evicted") {
		if w.roundsSinceEnd++; w.roundsSinceEnd == 2 {
			w.stop()
		}
	}
	return nil
}

// Like a real socket, it reads nothing after its deadline, even if a datagram is waiting.
func (w *world) ReadFrom(datagram []byte) (int, net.Addr, error) {
	w.step()
	defer w.step()
	if len(w.waiting) == 0 || time.Now().After(w.deadline) {
		time.Sleep(time.Until(w.deadline))
		w.waiting = append(w.waiting, "ash")
		return 0, nil, os.ErrDeadlineExceeded
	}

	size := copy(datagram, w.waiting[0])
	w.waiting = w.waiting[1:]
	return size, nil, nil
}

func (w *world) Write(line []byte) (int, error) {
	w.step()
	defer w.step()
	return w.printed.Write(line)
}

func TestWhereverTheDaemonIsPausedOnlyTheDeadAreEvicted(t *testing.T) {
	// A silence scores 5 after 1.6s, or 2.2s for a newcomer, so the pause is enough to evict either.
	settings := quietpeer.Settings{ExpectedSpacing: roundLength, TinyDelay: 300 * ms, Window: 100}

	// These steps cover the first three rounds. They run side by side, since they mostly sleep.
	var group sync.WaitGroup
	for step := range 24 {
		group.Add(1)
		go func() {
			defer group.Done()
			t.Run(fmt.Sprint("step ", step), func(t *testing.T) {
				detector := openDetector(t, settings)

				ctx, stop := context.WithTimeout(context.Background(), 30*sec)
				defer stop()
				w := &world{waiting: []string{"ash", "birch"}, stepsToPause: step, stop: stop}
				must(t, serve(ctx, detector, w, w, realSystem))

				printed := w.printed.String()
				if strings.Count(printed, "evicted") != 1 || !strings.Contains(printed, `"birch" evicted`) {
					t.Errorf("got:\n%swant birch alone to be evicted", printed)
				}
			})
		}()
	}
	group.Wait()
}
