package quietpeer

import (
	"errors"
	"fmt"
	"math"
	"slices"
	"strings"
	"sync"
	"testing"
	"time"
	"unsafe"
)

// The traces begin just before each Detector is made, so they cross its origin.
var start = time.Now().Add(-5 * time.Second)

func second(n int) time.Time { return start.Add(time.Duration(n) * time.Second) }

func open(t testing.TB) *Detector { return openWith(t, DefaultSettings()) }

func openWith(t testing.TB, settings Settings) *Detector {
	detector, err := New(settings)
	if err != nil {
		t.Fatal(err)
	}
	t.Cleanup(detector.Close)
	return detector
}

func wantError(t testing.TB, got, want error) {
	t.Helper()
	if !errors.Is(got, want) {
		t.Errorf("got the error %v, want %v", got, want)
	}
}

// punctual is what's reported of a peer that has settled at a spacing of exactly 1s.
func punctual(peer string, silence time.Duration, score float64) Suspicion {
	return Suspicion{Peer: peer, Score: score, Silence: silence, UsualSpacing: time.Second, LongestSpacing: time.Second}
}

func TestEveryFieldCrossesOver(t *testing.T) {
	detector := open(t)
	for n := 14; n <= 20; n += 2 {
		wantError(t, detector.Heartbeat("birch", second(n)), nil)
	}
	for n := 0; n <= 20; n++ {
		wantError(t, detector.Heartbeat("ash", second(n)), nil)
	}

	want := []Suspicion{
		{Peer: "ash", Score: 8, Silence: 5 * time.Second, UsualSpacing: time.Second, LongestSpacing: time.Second},
		{
			Peer: "birch", Score: 0.333, Silence: 5 * time.Second,
			UsualSpacing: 2 * time.Second, LongestSpacing: 4 * time.Second, Newcomer: true,
		},
	}
	if got, err := detector.Suspicions(second(25)); err != nil || !slices.Equal(got, want) {
		t.Errorf("got %v, %v, want %v", got, err, want)
	}
	if got, err := detector.Suspicion("birch", second(25)); err != nil || got != want[1] {
		t.Errorf("got %v, %v, want %v", got, err, want[1])
	}
}

func TestTheDefaultsAreThoseInTheReadme(t *testing.T) {
	want := Settings{
		ExpectedSpacing: time.Second,
		TinyDelay:       100 * time.Millisecond,
		Window:          150,
		LongestStall:    30 * time.Second,
		StallMemory:     time.Hour,
	}
	if got := DefaultSettings(); got != want {
		t.Errorf("got %v, want %v", got, want)
	}
}

// Each of these three settings is tried at its least, and well below and above its default.
func TestTheCallersSettingsAreUsed(t *testing.T) {
	for _, settings := range []Settings{
		{ExpectedSpacing: time.Microsecond, TinyDelay: time.Millisecond, Window: 10},
		{ExpectedSpacing: 1234 * time.Microsecond, TinyDelay: 5678 * time.Microsecond, Window: 37},
		{ExpectedSpacing: time.Hour, TinyDelay: 24 * time.Hour, Window: 5000},
	} {
		t.Run(fmt.Sprint(settings), func(t *testing.T) {
			detector, last, pace := openWith(t, settings), start, settings.ExpectedSpacing
			beat := func(gap time.Duration, times int) {
				for range times {
					last = last.Add(gap)
					wantError(t, detector.Heartbeat("ash", last), nil)
				}
			}
			after := func(silence time.Duration) Suspicion {
				found, err := detector.Suspicion("ash", last.Add(silence))
				wantError(t, err, nil)
				return found
			}

			if got := detector.Settings(); got != settings {
				t.Errorf("got the settings %v", got)
			}

			beat(0, 1)
			if got := after(0).UsualSpacing; got != pace {
				t.Errorf("a newcomer's usual spacing is %v, want %v", got, pace)
			}

			// Two long gaps count until the first of them leaves the window.
			beat(2*pace, 2)
			beat(pace, settings.Window-2)
			if got := after(0).LongestSpacing; got != 2*pace {
				t.Errorf("with a full window, the longest spacing is %v, want %v", got, 2*pace)
			}
			beat(pace, 1)
			if got := after(0).LongestSpacing; got != pace {
				t.Errorf("a gap later, the longest spacing is %v, want %v", got, pace)
			}

			if got := after(pace + settings.TinyDelay).Score; got != 1 {
				t.Errorf("a tiny delay scores %v, want 1", got)
			}
		})
	}
}

func TestEveryRunNumberCrossesOver(t *testing.T) {
	detector := open(t)
	for n, run := range []uint64{0, 1 << 32, 1 << 63, math.MaxUint64, math.MaxUint64, 0} {
		wantError(t, detector.HeartbeatWithRun("ash", second(n), run), nil)
	}

	// Having no number isn't the same as having 0.
	wantError(t, detector.Heartbeat("ash", second(6)), nil)
	wantError(t, detector.HeartbeatWithRun("ash", second(7), 5), nil)
	if got, err := detector.Suspicion("ash", second(7)); err != nil || got.Restarts != 4 {
		t.Errorf("got %v, %v, want 4 restarts", got, err)
	}
}

func TestTheCallersStallSettingsAreUsed(t *testing.T) {
	// Two stalls of 6s end 206s apart.
	for _, each := range []struct{ longestStall, memory, want time.Duration }{
		{6 * time.Second, 206 * time.Second, 6 * time.Second},
		{6*time.Second - 1, 206 * time.Second, 0},
		{6 * time.Second, 206*time.Second - 1, 0},
		{math.MaxInt64, math.MaxInt64, 6 * time.Second},
	} {
		settings := DefaultSettings()
		settings.LongestStall, settings.StallMemory = each.longestStall, each.memory
		detector := openWith(t, settings)
		for n := 0; n <= 412; n++ {
			if n%206 <= 200 {
				wantError(t, detector.HeartbeatWithRun("ash", second(n), 1), nil)
			}
		}

		if got, err := detector.Suspicions(second(412)); err != nil || got[0].StallAllowance != each.want {
			t.Errorf("with %v, got %v, %v, want an allowance of %v", settings, got, err, each.want)
		}
	}
}

func TestAnyStringIsAName(t *testing.T) {
	detector := open(t)
	names := []string{"", "a", "a\x00b", strings.Repeat("long", 1<<18), "ünï", "\xff\xfe"}
	for _, name := range names {
		wantError(t, detector.Heartbeat(name, start), nil)
	}

	all, err := detector.Suspicions(start)
	if err != nil || !slices.EqualFunc(all, names, func(s Suspicion, name string) bool { return s.Peer == name }) {
		t.Fatalf("got %d peers and the error %v, and not the names that went in", len(all), err)
	}

	for _, name := range names {
		wantError(t, detector.Forget(name), nil)
		wantError(t, detector.Forget(name), ErrUnknownPeer)
		_, err := detector.Suspicion(name, start)
		wantError(t, err, ErrUnknownPeer)
	}
	if all, err := detector.Suspicions(start); err != nil || len(all) != 0 {
		t.Errorf("got %v, %v, want no peers", all, err)
	}
}

func TestABadSettingIsNamed(t *testing.T) {
	for _, each := range []struct {
		field string
		spoil func(*Settings)
	}{
		{"ExpectedSpacing", func(s *Settings) { s.ExpectedSpacing = 0 }},
		{"ExpectedSpacing", func(s *Settings) { s.ExpectedSpacing = time.Microsecond - 1 }},
		{"TinyDelay", func(s *Settings) { s.TinyDelay = -time.Second }},
		{"TinyDelay", func(s *Settings) { s.TinyDelay = time.Millisecond - 1 }},
		{"Window", func(s *Settings) { s.Window = 9 }},
		{"LongestStall", func(s *Settings) { s.LongestStall = -1 }},
		{"StallMemory", func(s *Settings) { s.StallMemory = -1 }},
	} {
		settings := Settings{ExpectedSpacing: time.Second, TinyDelay: time.Second, Window: 100}
		each.spoil(&settings)
		_, err := New(settings)
		if !errors.Is(err, ErrBadSetting) || !strings.Contains(err.Error(), each.field) {
			t.Errorf("got %v, want an error about %s", err, each.field)
		}
	}
}

func TestTheRangeOfTimes(t *testing.T) {
	detector := open(t)
	wantError(t, detector.Heartbeat("ash", time.Time{}), ErrTimeRange)
	wantError(t, detector.Heartbeat("ash", start.AddDate(147, 0, 0)), ErrTimeRange)

	early, late := start.AddDate(-146, 0, 0), start.AddDate(146, 0, 0)
	wantError(t, detector.Heartbeat("ash", early), nil)
	if got, err := detector.Suspicion("ash", late); err != nil || got.Silence != late.Sub(early) {
		t.Errorf("got %v, %v, want a silence of 292 years", got, err)
	}
}

func TestASpacingTooLongForGoDoesNotWrap(t *testing.T) {
	detector := openWith(t, Settings{ExpectedSpacing: math.MaxInt64, TinyDelay: time.Second, Window: 100})
	wantError(t, detector.Heartbeat("ash", start), nil)

	want := time.Duration(math.MaxInt64).Truncate(time.Microsecond)
	if got, err := detector.Suspicion("ash", start); err != nil || got.LongestSpacing != want {
		t.Errorf("got %v, %v, want a longest spacing of %v", got, err, want)
	}
}

// afterClockJump returns what time.Now would have given at that instant, if the wall clock had
// jumped. Go has no call for that, so this takes the monotonic reading back by hand.
func afterClockJump(t *testing.T, instant time.Time, jump time.Duration) time.Time {
	jumped := instant.Add(jump)
	(*struct{ wall, monotonic int64 })(unsafe.Pointer(&jumped)).monotonic -= int64(jump)
	if jumped.Sub(instant) != 0 || jumped.Round(0).Sub(instant) != jump {
		t.Fatal("the layout of time.Time has changed")
	}
	return jumped
}

func TestAJumpInTheWallClockIsNoSilence(t *testing.T) {
	for _, jump := range []time.Duration{time.Hour, -time.Hour} {
		detector := open(t)
		wantError(t, detector.Heartbeat("ash", second(0)), nil)
		got, err := detector.Suspicion("ash", afterClockJump(t, second(1), jump))
		if err != nil || got.Silence != time.Second {
			t.Errorf("after a jump of %v, got %v, %v, want a silence of 1s", jump, got, err)
		}
	}
}

func TestAClosedDetectorRefusesEveryCallThatCanFail(t *testing.T) {
	detector := open(t)
	detector.Close()

	wantError(t, detector.Heartbeat("ash", start), ErrClosed)
	wantError(t, detector.HeartbeatWithRun("ash", start, 1), ErrClosed)
	wantError(t, detector.Forget("ash"), ErrClosed)
	wantError(t, detector.SetTinyDelay(0), ErrClosed)
	_, err := detector.Suspicion("ash", start)
	wantError(t, err, ErrClosed)
	_, err = detector.Suspicions(start)
	wantError(t, err, ErrClosed)
}

func TestGoroutinesShareADetector(t *testing.T) {
	detector := open(t)
	var group sync.WaitGroup
	for worker := range 8 {
		group.Add(1)
		go func() {
			defer group.Done()
			own := fmt.Sprint("own-", worker)
			for n := 0; n <= 500; n++ {
				wantError(t, detector.Heartbeat(own, second(n)), nil)
				wantError(t, detector.Heartbeat("shared", second(n)), nil)
				wantError(t, detector.Heartbeat(own+"-guest", second(n)), nil)
				_, err := detector.Suspicions(second(n))
				wantError(t, err, nil)
				wantError(t, detector.Forget(own+"-guest"), nil)
			}
		}()
	}
	group.Wait()

	all, err := detector.Suspicions(second(505))
	if err != nil || len(all) != 9 {
		t.Fatalf("got %v, %v, want 9 peers", all, err)
	}
	for _, got := range all {
		if want := punctual(got.Peer, 5*time.Second, 8); got != want {
			t.Errorf("got %v, want %v", got, want)
		}
	}
}

func TestCloseWhileOthersCall(t *testing.T) {
	detector := open(t)
	var busy, done sync.WaitGroup
	for worker := range 4 {
		busy.Add(1)
		done.Add(1)
		go func() {
			defer done.Done()
			busy.Done()
			var err error
			for n := 0; err == nil; n++ {
				if err = detector.Heartbeat(fmt.Sprint(worker), second(n)); err == nil {
					_, err = detector.Suspicions(second(n))
				}
			}
			wantError(t, err, ErrClosed)
		}()
	}
	busy.Wait()
	detector.Close()
	done.Wait()
}

// The race detector can't see into the library, and a goroutine that mixes calls is kept in order by
// the locks of the others. So each goroutine here makes one kind of call, which races with Close
// unless it takes the lock itself.
func TestEachCallTakesTheLock(t *testing.T) {
	detector := open(t)
	var busy, done sync.WaitGroup
	for _, call := range []func() error{
		func() error { return detector.Heartbeat("birch", time.Now()) },
		func() error { return detector.HeartbeatWithRun("birch", time.Now(), 1) },
		func() error { _, err := detector.Suspicion("birch", start); return err },
		func() error { _, err := detector.Suspicions(start); return err },
		func() error { return detector.Forget("birch") },
		func() error { return detector.SetTinyDelay(time.Second) },
	} {
		busy.Add(1)
		done.Add(1)
		go func() {
			defer done.Done()
			err := call()
			busy.Done()
			for err == nil || errors.Is(err, ErrUnknownPeer) {
				err = call()
			}
			wantError(t, err, ErrClosed)
		}()
	}
	busy.Wait()
	detector.Close()
	done.Wait()
}

func TestALargeCluster(t *testing.T) {
	detector := open(t)
	names := make([]string, 10_000)
	for i := range names {
		names[i] = fmt.Sprintf("server-%05d", i)
	}

	// Every hundredth peer dies ten seconds before the end.
	for n := 0; n <= 120; n++ {
		for i, name := range names {
			if i%100 != 0 || n <= 110 {
				if err := detector.Heartbeat(name, second(n)); err != nil {
					t.Fatal(err)
				}
			}
		}
	}

	all, err := detector.Suspicions(second(121))
	if err != nil || len(all) != len(names) {
		t.Fatalf("got %d peers and the error %v", len(all), err)
	}
	for i, got := range all {
		want := punctual(names[i], time.Second, 0)
		if i%100 == 0 {
			want.Score, want.Silence = 20, 11*time.Second
		}
		if got != want {
			t.Fatalf("got %v, want %v", got, want)
		}
	}
}
