package quietpeer

import (
	"fmt"
	"os"
	"os/exec"
	"runtime/debug"
	"testing"
)

// runAlone runs the test again in a new process, where no memory that another test freed can hide a
// leak. It returns true in that process.
func runAlone(t *testing.T) bool {
	if os.Getenv("QUIETPEER_ALONE") != "" {
		return true
	}
	if _, err := os.Stat("/proc/self/statm"); err != nil {
		t.Skip("measuring memory needs Linux")
	}

	t.Parallel()
	child := exec.Command(os.Args[0], "-test.v", "-test.run=^"+t.Name()+"$")
	child.Env = append(os.Environ(), "QUIETPEER_ALONE=1")
	printed, err := child.CombinedOutput()
	t.Logf("%s", printed)
	wantError(t, err, nil)
	return false
}

// residentMB asks the system, since Go's own statistics leave out the library's memory.
func residentMB(t *testing.T) float64 {
	debug.FreeOSMemory()
	statm, err := os.ReadFile("/proc/self/statm")
	wantError(t, err, nil)

	var mapped, resident int
	_, err = fmt.Sscan(string(statm), &mapped, &resident)
	wantError(t, err, nil)
	return float64(resident*os.Getpagesize()) / 1e6
}

func wantNoGrowth(t *testing.T, warmUps, times int, work func()) {
	for range warmUps {
		work()
	}
	before := residentMB(t)
	for range times {
		work()
	}

	growth := residentMB(t) - before
	t.Logf("the process grew by %.1f MB", growth)
	if growth >= 20 {
		t.Error("want less than 20 MB")
	}
}

func hearAThousandPeers(t *testing.T, detector *Detector) {
	for i := range 1000 {
		name := fmt.Sprint("server-", i)
		for n := range 20 {
			if err := detector.Heartbeat(name, second(n)); err != nil {
				t.Fatal(err)
			}
		}
	}
}

func TestAskingAboutAllPeersKeepsNoMemory(t *testing.T) {
	if !runAlone(t) {
		return
	}

	detector := open(t)
	hearAThousandPeers(t, detector)
	wantNoGrowth(t, 100, 2000, func() {
		if all, err := detector.Suspicions(second(20)); err != nil || len(all) != 1000 {
			t.Fatalf("got %d peers and the error %v", len(all), err)
		}
	})
}

func TestCloseFreesADetectorsMemory(t *testing.T) {
	if !runAlone(t) {
		return
	}

	wantNoGrowth(t, 10, 200, func() {
		detector := open(t)
		hearAThousandPeers(t, detector)
		detector.Close()
	})
}
