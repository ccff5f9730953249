package quietpeer_test

import (
	"fmt"
	"log"
	"time"

	"quietpeer"
)

func Example() {
	detector, err := quietpeer.New(quietpeer.DefaultSettings())
	if err != nil {
		log.Fatal(err)
	}
	defer detector.Close()

	// Both peers send a heartbeat each second, but every other one of far's is held up.
	start := time.Now()
	for n := range 61 {
		sent := start.Add(time.Duration(n) * time.Second)
		for peer, delay := range map[string]time.Duration{"near": 0, "far": time.Duration(n%2) * 600 * time.Millisecond} {
			if err := detector.Heartbeat(peer, sent.Add(delay)); err != nil {
				log.Fatal(err)
			}
		}
	}

	all, err := detector.Suspicions(start.Add(64 * time.Second))
	if err != nil {
		log.Fatal(err)
	}
	for _, s := range all {
		fmt.Printf("%s: silent for %v, usual spacing %.1fs, score %.1f\n", s.Peer, s.Silence, s.UsualSpacing.Seconds(), s.Score)
	}
	// Output:
	// far: silent for 4s, usual spacing 1.0s, score 2.2
	// near: silent for 4s, usual spacing 1.0s, score 6.0
}

func ExampleDetector_SetTinyDelay() {
	detector, err := quietpeer.New(quietpeer.DefaultSettings())
	if err != nil {
		log.Fatal(err)
	}
	defer detector.Close()

	last := time.Now()
	for n := -60; n <= 0; n++ {
		if err := detector.Heartbeat("ash", last.Add(time.Duration(n)*time.Second)); err != nil {
			log.Fatal(err)
		}
	}
	show := func(silence time.Duration) {
		s, err := detector.Suspicion("ash", last.Add(silence))
		if err != nil {
			log.Fatal(err)
		}
		fmt.Printf("tiny delay %v, silent for %v, score %v\n", detector.Settings().TinyDelay, s.Silence, s.Score)
	}

	// The raise comes in the middle of a silence, so the score is held and doesn't fall.
	show(2500 * time.Millisecond)
	if err := detector.SetTinyDelay(2 * time.Second); err != nil {
		log.Fatal(err)
	}
	show(4 * time.Second)
	show(11 * time.Second)
	// Output:
	// tiny delay 100ms, silent for 2.5s, score 3
	// tiny delay 2s, silent for 4s, score 3
	// tiny delay 2s, silent for 11s, score 5
}
