// What tests of any kind share.

package main

import (
	"fmt"
	"math/rand"
	"testing"
	"time"

	"quietpeer"
)

const (
	ms  = time.Millisecond
	sec = time.Second
)

func must(t *testing.T, err error) {
	t.Helper()
	if err != nil {
		t.Fatal(err)
	}
}

// longSimulation begins a test that has one goroutine, and that the race detector would only make slow.
// test/hosts.sh passes -short along with -race, and runs such a test in its other pass.
func longSimulation(t *testing.T) {
	if testing.Short() {
		t.Skip("it's a long simulation")
	}
	t.Parallel()
}

// openDetector returns a detector that's closed when the test ends.
func openDetector(t *testing.T, settings quietpeer.Settings) *quietpeer.Detector {
	t.Helper()
	detector, err := quietpeer.New(settings)
	must(t, err)
	t.Cleanup(detector.Close)
	return detector
}

// forEachSeed runs a test once for each of the first seeds, so that a failure can be repeated.
func forEachSeed(t *testing.T, seeds int64, test func(t *testing.T, random *rand.Rand)) {
	for seed := range seeds {
		t.Run(fmt.Sprint("seed ", seed), func(t *testing.T) { test(t, rand.New(rand.NewSource(seed))) })
	}
}

func oneOf[T any](random *rand.Rand, choices ...T) T { return choices[random.Intn(len(choices))] }

func under(random *rand.Rand, limit time.Duration) time.Duration {
	return time.Duration(random.Int63n(int64(limit)))
}
