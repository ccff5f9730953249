package quietpeer_test

import (
	"fmt"
	"log"
	"time"

	"quietpeer"
)

func Example() {
	detector, err := quietpeer.New(quietpeer.DefaultSettings())
	if err != nil {
		log.Fatal(err)
	}
	defer detector.Close()

	// Both peers send a heartbeat each second, but every other one of far's is held up.
	start := time.Now()
	for n := range 61 {
		sent := start.Add(time.Duration(n) * time.Second)
		for peer, delay := range map[string]time.Duration{"near": 0, "far": time.Duration(n%2) * 600 * time.Millisecond} {
			if err := detector.Heartbeat(peer, sent.Add(delay)); err != nil {
				log.Fatal(err)
			}
		}
	}

	all, err := detector.Suspicions(start.Add(64 * time.Second))
	if err != nil {
		log.Fatal(err)
	}
	for _, s := range all {
		fmt.Printf("%s: silent for %v, usual spacing %.1fs, score %.1f\n", s.Peer, s.Silence, s.UsualSpacing.Seconds(), s.Score)
	}
	// Output:
	// far: silent for 4s, usual spacing 1.0s, score 2.2
	// near: silent for 4s, usual spacing 1.0s, score 6.0
}
