package main

import (
	"context"
	"io"
	"net"
	"strings"
	"testing"
	"time"

	"quietpeer"
)

// replay runs on a made-up clock, a second at a time, and returns what was printed.
func replay(t *testing.T, seconds int, isHeard func(second int) bool) string {
	detector := openDetector(t, quietpeer.DefaultSettings())

	var out strings.Builder
	members := newMembership(newPeerClocks(detector), &out)
	start := time.Now()
	for second := range seconds {
		now := start.Add(time.Duration(second) * time.Second)
		must(t, members.review(now))
		if isHeard(second) {
			must(t, members.heard("ash", now, &lag{}))
		}
	}
	return out.String()
}

const (
	joined    = "\"ash\" joined\n"
	evicted   = "\"ash\" evicted: score 6.0 after 4s of silence, usual spacing 1s\n"
	back      = "\"ash\" is back\n"
	restarted = "\"ash\" restarted\n"
)

func TestTraces(t *testing.T) {
	for _, trace := range []struct {
		name    string
		isHeard func(second int) bool
		want    string
	}{
		{"a steady peer stays", func(int) bool { return true }, joined},
		{"two lost heartbeats are forgiven", func(s int) bool { return s != 50 && s != 51 }, joined},
		{"a dead peer is evicted once", func(s int) bool { return s < 50 }, joined + evicted},
		{"a second outage is noticed as fast as the first",
			func(s int) bool { return s < 50 || 2000 <= s && s < 2005 }, joined + evicted + back + evicted},
		{"a link that keeps stalling is learned",
			func(s int) bool { return s%30 < 24 }, joined + evicted + back + evicted + back},
		{"a peer that's gone for an hour is forgotten",
			func(s int) bool { return s < 50 || s > 4000 }, joined + evicted + joined},
	} {
		t.Run(trace.name, func(t *testing.T) {
			if got := replay(t, 7200, trace.isHeard); got != trace.want {
				t.Errorf("got:\n%swant:\n%s", got, trace.want)
			}
		})
	}
}

func TestJustWhenAPeerIsEvictedAndForgotten(t *testing.T) {
	detector := openDetector(t, quietpeer.DefaultSettings())

	members, last := newMembership(newPeerClocks(detector), io.Discard), time.Now()
	for range 20 {
		last = last.Add(time.Second)
		must(t, members.heard("ash", last, &lag{}))
	}

	for _, step := range []struct {
		silence           time.Duration
		isMember, isKnown bool
	}{
		{3499 * time.Millisecond, true, true},
		{3500 * time.Millisecond, false, true},
		{time.Hour - time.Millisecond, false, true},
		{time.Hour, false, false},
	} {
		must(t, members.review(last.Add(step.silence)))
		_, err := detector.Suspicion("ash", last)
		if members.isMember["ash"] != step.isMember || (err == nil) != step.isKnown {
			t.Errorf("got a member: %v, and the error %v, want %+v", members.isMember["ash"], err, step)
		}
	}
}

func TestWhichDatagramsHaveARunNumber(t *testing.T) {
	for datagram, want := range map[string]struct {
		peer  string
		value uint64
	}{
		"ash run=0":                       {"ash", 0},
		" ash run=7\n":                    {"ash", 7},
		"ash run=18446744073709551615":    {"ash", 1<<64 - 1},
		"ash run=00000000000000000000010": {"ash", 10},
		"ash  run=1":                      {"ash ", 1},
		"ash run=1 run=2":                 {"ash run=1", 2},
	} {
		if peer, run := parse(datagram); peer != want.peer || run != (runNumber{want.value, true}) {
			t.Errorf("%q gave %q and %v, want %v", datagram, peer, run, want)
		}
	}

	for _, name := range []string{
		"", "ash", "run=1", "ashrun=1", "ash\trun=1", "ash RUN=1", "ash run=", "ash run= 1", "ash run=+1", "ash run=-0",
		"ash run=1_0", "ash run=0x1", "ash run=٣", "ash run=1 run=x", "ash run=18446744073709551616",
	} {
		if peer, run := parse(" " + name + "\n"); peer != name || run != (runNumber{}) {
			t.Errorf("%q gave %q and %v, want it to be all name", name, peer, run)
		}
	}
}

func TestEachRestartIsPrinted(t *testing.T) {
	detector := openDetector(t, quietpeer.DefaultSettings())

	var out strings.Builder
	members, now := newMembership(newPeerClocks(detector), &out), time.Now()
	for _, datagram := range []string{"ash run=1", "ash run=1", "ash", "ash run=2", "ash run=0", "ash run=2"} {
		now = now.Add(time.Second)
		must(t, members.heard(datagram, now, &lag{}))
	}
	if want := joined + restarted + restarted; out.String() != want {
		t.Errorf("got:\n%swant:\n%s", out.String(), want)
	}
}

// lines passes on each line that the daemon prints.
type lines chan string

func (l lines) Write(line []byte) (int, error) {
	l <- string(line)
	return len(line), nil
}

func TestOverARealSocket(t *testing.T) {
	settings := quietpeer.DefaultSettings()
	settings.ExpectedSpacing = 10 * time.Millisecond
	detector := openDetector(t, settings)

	socket, err := net.ListenPacket("udp", "127.0.0.1:0")
	must(t, err)
	defer socket.Close()
	sender, err := net.Dial("udp", socket.LocalAddr().String())
	must(t, err)
	defer sender.Close()

	ctx, stop := context.WithTimeout(context.Background(), 30*time.Second)
	defer stop()
	printed, ended := make(lines, 10), make(chan error, 1)
	go func() { ended <- serve(ctx, detector, socket, printed, realSystem) }()

	await := func(prefix string) {
		select {
		case line := <-printed:
			if !strings.HasPrefix(line, prefix) {
				t.Fatalf("got %q, want %q", line, prefix)
			}
		case err := <-ended:
			t.Fatalf("the daemon ended with %v before it printed %q", err, prefix)
		}
	}
	for _, greeting := range []string{joined, back} {
		_, err := sender.Write([]byte("ash\n"))
		must(t, err)
		await(greeting)
		await(`"ash" evicted`)
	}

	stop()
	must(t, <-ended)
}

// slowOutput freezes the daemon at each line that it prints, as a full pipe would.
type slowOutput struct {
	strings.Builder
	meanwhile func()
}

func (s *slowOutput) Write(line []byte) (int, error) {
	s.meanwhile()
	time.Sleep(time.Second)
	return s.Builder.Write(line)
}

func TestAPauseEvictsNobodyWhoseHeartbeatIsWaiting(t *testing.T) {
	settings := quietpeer.DefaultSettings()
	settings.ExpectedSpacing = 10 * time.Millisecond
	detector := openDetector(t, settings)

	socket, err := net.ListenPacket("udp", "127.0.0.1:0")
	must(t, err)
	defer socket.Close()
	sender, err := net.Dial("udp", socket.LocalAddr().String())
	must(t, err)
	defer sender.Close()
	beat := func() {
		_, err := sender.Write([]byte("ash"))
		must(t, err)
	}

	// The daemon stops after the review that follows its pause.
	ctx, stop := context.WithTimeout(context.Background(), 30*time.Second)
	defer stop()
	out := &slowOutput{meanwhile: func() { beat(); time.AfterFunc(time.Second+roundLength/2, stop) }}
	beat()
	must(t, serve(ctx, detector, socket, out, realSystem))
	if out.String() != joined {
		t.Errorf("got:\n%swant:\n%s", out, joined)
	}
}
