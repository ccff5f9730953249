package quietpeer

import (
	"math/rand"
	"sync"
	"sync/atomic"
	"testing"
	"time"
)

// openWithAsh returns a detector whose peer has had 200 gaps of 1s, which end at second(0).
func openWithAsh(t *testing.T) *Detector {
	detector := open(t)
	for n := -200; n <= 0; n++ {
		wantError(t, detector.HeartbeatWithRun("ash", second(n), 1), nil)
	}
	return detector
}

func wantScore(t *testing.T, detector *Detector, now time.Time, want float64) {
	t.Helper()
	if got, err := detector.Suspicion("ash", now); err != nil || got.Score != want {
		t.Errorf("got %v, %v, want a score of %v", got, err, want)
	}
}

func wantTinyDelay(t *testing.T, detector *Detector, tinyDelay time.Duration) {
	t.Helper()
	want := DefaultSettings()
	want.TinyDelay = tinyDelay
	if got := detector.Settings(); got != want {
		t.Errorf("got the settings %v, want %v", got, want)
	}
}

func TestANewTinyDelayIsUsedAndReadBack(t *testing.T) {
	detector := openWithAsh(t)
	wantError(t, detector.SetTinyDelay(2*time.Second), nil)
	wantTinyDelay(t, detector, 2*time.Second)
	wantScore(t, detector, second(3), 1)

	wantError(t, detector.HeartbeatWithRun("ash", second(1), 1), nil)
	wantScore(t, detector, second(1+3), 1)
	wantScore(t, detector, second(1+11), 5)
}

func TestABadTinyDelayIsRefusedAsByNew(t *testing.T) {
	detector := openWithAsh(t)
	wantError(t, detector.SetTinyDelay(2*time.Second), nil)
	for _, bad := range []time.Duration{time.Millisecond - 1, 999 * time.Microsecond, 0, -time.Second} {
		settings := DefaultSettings()
		settings.TinyDelay = bad
		_, want := New(settings)

		err := detector.SetTinyDelay(bad)
		wantError(t, err, ErrBadSetting)
		if err.Error() != want.Error() {
			t.Errorf("got the error %v, want %v", err, want)
		}
		wantTinyDelay(t, detector, 2*time.Second)
	}

	wantError(t, detector.HeartbeatWithRun("ash", second(1), 1), nil)
	wantScore(t, detector, second(1+11), 5)

	wantError(t, detector.SetTinyDelay(time.Millisecond), nil)
	detector.Close()
	wantError(t, detector.SetTinyDelay(2*time.Second), ErrClosed)
	wantTinyDelay(t, detector, time.Millisecond)
}

func TestARaiseHoldsTheLatestScoreThatWasGiven(t *testing.T) {
	for _, ask := range []func(*Detector, time.Time) error{
		func(d *Detector, now time.Time) error { _, err := d.Suspicion("ash", now); return err },
		func(d *Detector, now time.Time) error { _, err := d.Suspicions(now); return err },
	} {
		// Neither asking about an earlier time nor a refused change makes it forget that.
		detector := openWithAsh(t)
		wantError(t, ask(detector, second(3)), nil)
		wantError(t, ask(detector, second(2)), nil)
		wantError(t, detector.SetTinyDelay(0), ErrBadSetting)

		wantError(t, detector.SetTinyDelay(time.Hour), nil)
		wantError(t, detector.SetTinyDelay(2*time.Second), nil)
		wantScore(t, detector, second(3), 4)
		wantScore(t, detector, second(8), 4)
		wantScore(t, detector, second(11), 5)
	}
}

func TestAValueThatNobodyAskedUnderLeavesNoTrace(t *testing.T) {
	detector := openWithAsh(t)
	wantError(t, detector.SetTinyDelay(2*time.Second), nil)
	wantScore(t, detector, second(3), 1)

	wantError(t, detector.SetTinyDelay(time.Millisecond), nil)
	wantError(t, detector.SetTinyDelay(2*time.Second), nil)
	wantScore(t, detector, second(3), 1)
}

func TestAReplacedValueCondemnsNobodyAfterAForecast(t *testing.T) {
	detector := openWithAsh(t)
	wantError(t, detector.SetTinyDelay(2*time.Second), nil)
	wantScore(t, detector, second(60), 29.5)

	wantError(t, detector.SetTinyDelay(100*time.Millisecond), nil)
	wantScore(t, detector, second(1).Add(100*time.Millisecond), 0.2)

	wantError(t, detector.SetTinyDelay(2*time.Second), nil)
	wantScore(t, detector, second(3).Add(500*time.Millisecond), 1.25)
	wantScore(t, detector, second(6), 2.5)
	wantScore(t, detector, second(60), 29.5)
}

func TestAQuestionAboutAnUnknownPeerHoldsNoScore(t *testing.T) {
	detector := openWithAsh(t)
	_, err := detector.Suspicion("birch", second(3600))
	wantError(t, err, ErrUnknownPeer)

	wantError(t, detector.SetTinyDelay(2*time.Second), nil)
	wantScore(t, detector, second(4), 1.5)
}

// The times are in any order. Each score must be the present value's, or else the most that an earlier
// value gives up to a time that was answered for under it. Calls that fail count for nothing.
func TestAnOldValueCountsJustAsFarAsItWasAnsweredFor(t *testing.T) {
	tinyDelays := []time.Duration{100 * time.Millisecond, 700 * time.Millisecond, 2 * time.Second, 9 * time.Second}
	formula := func(tinyDelay time.Duration, silence int) float64 {
		overdue := time.Duration(max(silence-1, 0)) * time.Second
		return float64(1000*overdue/max(tinyDelay, time.Second/2)) / 1000
	}

	for seed := int64(0); seed < 300 && !t.Failed(); seed++ {
		random, detector := rand.New(rand.NewSource(seed)), openWithAsh(t)
		present, answered := tinyDelays[0], map[time.Duration]int{}
		for range 30 {
			now := random.Intn(2<<random.Intn(8)) - 1
			switch random.Intn(6) {
			case 0, 1:
				present = tinyDelays[random.Intn(len(tinyDelays))]
				wantError(t, detector.SetTinyDelay(present), nil)
			case 2:
				_, err := detector.Suspicion("birch", second(now))
				wantError(t, err, ErrUnknownPeer)
			case 3:
				_, err := detector.Suspicions(start.AddDate(200, 0, 0))
				wantError(t, err, ErrTimeRange)
				wantError(t, detector.SetTinyDelay(0), ErrBadSetting)
			default:
				answered[present] = max(answered[present], now)
				var want float64
				for tinyDelay, latest := range answered {
					want = max(want, formula(tinyDelay, min(now, latest)))
				}
				wantScore(t, detector, second(now), want)
			}
		}
	}
}

// The delays keep growing, so nearly every change would lower the score if it weren't held.
func TestNoScoreFallsWhileOthersChangeTheTinyDelay(t *testing.T) {
	detector := openWithAsh(t)
	var clock, raises atomic.Int64
	var group sync.WaitGroup
	keep := func(call func()) {
		group.Add(1)
		go func() {
			defer group.Done()
			for n := 0; n < 5000 && !t.Failed(); n++ {
				call()
			}
		}()
	}

	for range 2 {
		keep(func() {
			n := raises.Add(1)
			wantError(t, detector.SetTinyDelay(time.Duration(n+n%2*1000)*time.Millisecond), nil)
		})
		keep(func() {
			if got := detector.Settings().TinyDelay; got < time.Millisecond {
				t.Errorf("read back %v", got)
			}
		})
		keep(func() { wantError(t, detector.Heartbeat("birch", time.Now()), nil) })
	}
	for range 4 {
		var last float64
		keep(func() {
			got, err := detector.Suspicion("ash", second(int(clock.Add(1))))
			if err != nil || got.Score < last {
				t.Errorf("got %v, %v, after a score of %v", got, err, last)
			}
			last = got.Score
		})
	}
	group.Wait()

	// What's read back is what's in use.
	wantError(t, detector.Forget("ash"), nil)
	wantError(t, detector.Heartbeat("ash", start), nil)
	wantScore(t, detector, second(2).Add(5*(time.Second+detector.Settings().TinyDelay)), 5)
}
