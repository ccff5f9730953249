//go:build unix && !simulated

// These tests run the whole program, in a process of its own and in real time.

package main

import (
	"bufio"
	"fmt"
	"net"
	"os"
	"os/exec"
	"slices"
	"strings"
	"sync"
	"syscall"
	"testing"
	"time"
)

func TestMain(m *testing.M) {
	if os.Getenv("QUIETPEER_BE_WATCH") != "" {
		main()
		return
	}
	os.Exit(m.Run())
}

type printedLine struct {
	text string
	at   time.Time
}

// daemon is a running watch.
type daemon struct {
	process *os.Process
	address net.Addr
	sender  net.PacketConn
	mutex   sync.Mutex
	lines   []printedLine
}

// startWatch returns once the daemon is listening, which it finds out with a peer named probe.
func startWatch(t *testing.T, flags ...string) *daemon {
	sender, err := net.ListenPacket("udp", "127.0.0.1:0")
	must(t, err)
	t.Cleanup(func() { sender.Close() })
	free, err := net.ListenPacket("udp", "127.0.0.1:0")
	must(t, err)
	must(t, free.Close())

	command := exec.Command(os.Args[0], append(flags, "-listen", free.LocalAddr().String())...)
	command.Env = append(os.Environ(), "QUIETPEER_BE_WATCH=1", "GORACE=halt_on_error=1")
	command.Stderr = os.Stderr
	out, err := command.StdoutPipe()
	must(t, err)
	must(t, command.Start())
	t.Cleanup(func() {
		defer time.AfterFunc(10*sec, func() { command.Process.Kill() }).Stop()
		command.Process.Signal(os.Interrupt)
		must(t, command.Wait())
	})

	d := &daemon{process: command.Process, address: free.LocalAddr(), sender: sender}
	go func() {
		for scanner := bufio.NewScanner(out); scanner.Scan(); {
			d.mutex.Lock()
			d.lines = append(d.lines, printedLine{scanner.Text(), time.Now()})
			d.mutex.Unlock()
		}
	}()

	for range 1000 {
		d.beat(t, "probe")
		time.Sleep(20 * ms)
		if len(d.printed(`"probe" joined`)) > 0 {
			return d
		}
	}
	t.Fatal("the daemon didn't start")
	return nil
}

func (d *daemon) beat(t *testing.T, peer string) {
	_, err := d.sender.WriteTo([]byte(peer), d.address)
	must(t, err)
}

// printed returns the lines so far that contain a text.
func (d *daemon) printed(text string) (found []printedLine) {
	d.mutex.Lock()
	defer d.mutex.Unlock()
	for _, line := range d.lines {
		if strings.Contains(line.text, text) {
			found = append(found, line)
		}
	}
	return found
}

func TestTheSpacingFlagIsObeyed(t *testing.T) {
	t.Parallel()
	quick, plain := startWatch(t, "-spacing", "100ms"), startWatch(t)
	sent := time.Now()
	quick.beat(t, "ash")
	plain.beat(t, "ash")
	time.Sleep(5 * sec)

	if got := quick.printed(`"ash" evicted`); len(got) != 1 {
		t.Errorf("with the flag, got %v, want one eviction", got)
	} else if took := got[0].at.Sub(sent); took < 1200*ms || took > 2*sec {
		t.Errorf("with the flag, ash was evicted after %v, want 1.2s to 2s", took)
	}
	if got := plain.printed(`"ash"`); len(got) != 1 || got[0].text != `"ash" joined` {
		t.Errorf("without the flag, got %v, want ash to join and stay", got)
	}
}

func TestAPeerThatCrashesIsEvictedAndThenRestarts(t *testing.T) {
	t.Parallel()
	d := startWatch(t)
	start := time.Now()
	for second := range 15 {
		time.Sleep(time.Until(start.Add(time.Duration(second) * sec)))
		d.beat(t, "ash run=1")
	}
	last := time.Now()
	time.Sleep(4500 * ms)
	for _, datagram := range []string{"ash run=2", "ash run=x", "ash run=18446744073709551616"} {
		d.beat(t, datagram)
	}
	time.Sleep(sec)

	got := d.printed(`"ash`)
	want := []string{
		`"ash" joined`, `"ash" evicted`, `"ash" is back`, `"ash" restarted`,
		`"ash run=x" joined`, `"ash run=18446744073709551616" joined`,
	}
	if !slices.EqualFunc(got, want, func(line printedLine, text string) bool { return strings.HasPrefix(line.text, text) }) {
		t.Fatalf("got %v, want %q", got, want)
	}
	if took := got[1].at.Sub(last); took < 3400*ms || took > 4*sec {
		t.Errorf("ash was evicted after %v, want about 3.5s", took)
	}
}

// The peer stalls three times, with a whole window between them, so only an allowance can
// spare it the third eviction.
func TestTheStallFlagsAreObeyed(t *testing.T) {
	t.Parallel()
	for flag, want := range map[string]int{"-stall-memory=1h": 2, "-stall-memory=1s": 3, "-longest-stall=1s": 3} {
		t.Run(flag, func(t *testing.T) {
			t.Parallel()
			d := startWatch(t, "-spacing", "5ms", flag)
			for _, stall := range []time.Duration{3 * sec, 3 * sec, 1500 * ms, 200 * ms} {
				for range 200 {
					d.beat(t, "ash run=1")
					time.Sleep(5 * ms)
				}
				time.Sleep(stall)
			}

			if got := d.printed(`"ash" is back`); len(got) != want {
				t.Errorf("got %v, want %d evictions", d.printed("ash"), want)
			}
		})
	}
}

// A thousand peers beat once a second, one in each millisecond, which soon fills a socket.
func TestAStopEvictsOnlyTheDeadFromALargeCluster(t *testing.T) {
	t.Parallel()
	for _, pause := range []time.Duration{3 * sec, 10 * sec} {
		t.Run(pause.String(), func(t *testing.T) {
			t.Parallel()
			const dead, stopAt = "peer-500", 14 * sec
			d := startWatch(t)
			start := time.Now()
			var resumed time.Time
			for beat := range int((stopAt + pause + 6*sec).Milliseconds()) {
				due := time.Duration(beat) * ms
				time.Sleep(time.Until(start.Add(due)))
				switch due {
				case stopAt:
					must(t, d.process.Signal(syscall.SIGSTOP))
				case stopAt + pause:
					must(t, d.process.Signal(syscall.SIGCONT))
					resumed = time.Now()
				}
				if peer := fmt.Sprint("peer-", beat%1000); peer != dead || due < stopAt {
					d.beat(t, peer)
				}
			}

			var evictions []printedLine
			for _, line := range d.printed("evicted") {
				if !strings.Contains(line.text, "probe") {
					evictions = append(evictions, line)
				}
			}
			if len(evictions) != 1 || !strings.Contains(evictions[0].text, dead) {
				t.Fatalf("got %d evictions, want %s alone: %v", len(evictions), dead, evictions[:min(len(evictions), 2)])
			}
			if took := evictions[0].at.Sub(resumed); took > 4*sec {
				t.Errorf("%s was evicted %v after the pause, want 4s at most", dead, took)
			}
		})
	}
}
