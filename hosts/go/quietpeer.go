// Package quietpeer learns the rhythm of each peer's heartbeats, and says how suspicious its
// silence is. It opens no socket and evicts nobody, and every time that it judges is passed in.
//
// Pass times as time.Now returned them. Those carry a monotonic reading, so a jump in the wall
// clock can't look like an outage. Methods such as UTC and Round strip that reading.
//
// Each peer may have a clock of its own, such as one that leaves out the caller's pauses. Only
// Suspicions and SetTinyDelay apply one time to all peers.
package quietpeer

// #cgo LDFLAGS: ${SRCDIR}/lib/libquietpeer.a
// #include "lib/quietpeer.h"
import "C"

import (
	_ "embed"
	"errors"
	"fmt"
	"math"
	"slices"
	"strings"
	"sync"
	"sync/atomic"
	"time"
	"unsafe"
)

// Go's build cache doesn't look at an archive in LDFLAGS, but does notice when this changes.
//
//go:embed lib/libquietpeer.a
var _ string

var (
	ErrBadSetting  = errors.New("quietpeer: bad setting")
	ErrUnknownPeer = errors.New("quietpeer: unknown peer")
	ErrClosed      = errors.New("quietpeer: the detector is closed")
	// ErrTimeRange usually means that a time.Time was left at its zero value.
	ErrTimeRange = errors.New("quietpeer: the time is over 146 years from the present")
)

// Settings tunes a Detector. Start from DefaultSettings.
type Settings struct {
	// ExpectedSpacing is how often peers are meant to send a heartbeat. It matters for newcomers, and
	// in telling an outage.
	ExpectedSpacing time.Duration
	// TinyDelay is a lateness that never scores more than 1, unless a higher score is being held. It's
	// at least a millisecond. SetTinyDelay changes it on a Detector that's in use.
	TinyDelay time.Duration
	// Window is how many gaps between heartbeats are kept for each peer. It's at least 10.
	Window int
	// LongestStall is where outages begin. Between heartbeats with the same run number, a gap that's
	// longer than both this and four times ExpectedSpacing is never learned. It's at least zero.
	LongestStall time.Duration
	// StallMemory is how long a stall is remembered for, after it ends. It's at least zero.
	StallMemory time.Duration
}

// DefaultSettings suits peers that send a heartbeat every second.
func DefaultSettings() Settings {
	defaults := C.quietpeer_default_settings()
	return Settings{
		ExpectedSpacing: duration(defaults.expected_spacing),
		TinyDelay:       duration(defaults.tiny_delay),
		Window:          int(defaults.window),
		LongestStall:    duration(defaults.longest_stall),
		StallMemory:     duration(defaults.stall_memory),
	}
}

// A Suspicion says how worrying one peer's silence is, and what that's based on.
type Suspicion struct {
	Peer string
	// Score is 0 until Silence passes both LongestSpacing and StallAllowance, and then rises steadily.
	// After SetTinyDelay, it may be held level for a time.
	Score float64
	// Silence is the time since the peer's last heartbeat.
	Silence time.Duration
	// UsualSpacing is the mean of the gaps in its window, without the longest. Until it has two, it's
	// ExpectedSpacing.
	UsualSpacing time.Duration
	// LongestSpacing is the longest time between its heartbeats that counts as ordinary.
	LongestSpacing time.Duration
	// Newcomer is true while it has too little history to be judged by that alone.
	Newcomer bool
	// StallAllowance is its second longest remembered stall, or zero if it has fewer than two.
	StallAllowance time.Duration
	// Restarts is how many times its run number has changed since it became known.
	Restarts int
}

// A Detector keeps the recent history of a set of peers. Make one with New. Any number of
// goroutines may use it at once.
type Detector struct {
	settings Settings
	origin   time.Time // The library is given times as offsets from this.
	mutex    sync.RWMutex
	handle   *C.quietpeer_Detector // It's nil once closed.
	// asked is the latest moment that a score was asked for since TinyDelay was last set. A question
	// that fails doesn't count. It's atomic because those who ask share the lock.
	asked atomic.Int64
}

// earliest is a moment that no other is before, so no peer has a score then.
const earliest = math.MinInt64 / int64(time.Microsecond)

// New returns a Detector that knows no peers. Close it to free its memory.
func New(settings Settings) (*Detector, error) {
	result := C.quietpeer_Detector_new(&C.quietpeer_Settings{
		expected_spacing: micros(settings.ExpectedSpacing),
		tiny_delay:       micros(settings.TinyDelay),
		window:           C.int64_t(settings.Window),
		longest_stall:    micros(settings.LongestStall),
		stall_memory:     micros(settings.StallMemory),
	})
	union := unsafe.Pointer(&result.anon0)
	if result.kind != C.quietpeer_DetectorOrBadSetting_ok {
		return nil, badSetting(*(*C.quietpeer_BadSetting)(union))
	}

	handle := *(*C.quietpeer_Detector)(union)
	d := &Detector{settings: settings, origin: time.Now(), handle: &handle}
	d.asked.Store(earliest)
	return d, nil
}

func badSetting(which C.quietpeer_BadSetting) error {
	return fmt.Errorf("%w: %s", ErrBadSetting, settingRules[which])
}

var settingRules = map[C.quietpeer_BadSetting]string{
	C.quietpeer_BadSetting_expected_spacing_not_positive: "ExpectedSpacing must be at least 1µs",
	C.quietpeer_BadSetting_tiny_delay_under_1ms:          "TinyDelay must be at least 1ms",
	C.quietpeer_BadSetting_window_too_small:              fmt.Sprint("Window must be at least ", C.quietpeer_min_window),
	C.quietpeer_BadSetting_longest_stall_negative:        "LongestStall must not be negative",
	C.quietpeer_BadSetting_stall_memory_negative:         "StallMemory must not be negative",
}

// Settings returns what New was given, with the last TinyDelay that was accepted.
func (d *Detector) Settings() Settings {
	d.mutex.RLock()
	defer d.mutex.RUnlock()
	return d.settings
}

// SetTinyDelay changes TinyDelay for every peer, known or not, and keeps all of their history. A value
// that New would refuse gives the same error, and changes nothing.
//
// The new value counts at once, but a score never falls while the silence lasts. So each peer keeps
// the score that it had at the latest time that was asked about, until it's heard from or the new
// value gives more.
func (d *Detector) SetTinyDelay(tinyDelay time.Duration) error {
	d.mutex.Lock()
	defer d.mutex.Unlock()
	if d.handle == nil {
		return ErrClosed
	}

	result := C.quietpeer_Detector_set_tiny_delay(d.handle, micros(tinyDelay), C.quietpeer_Moment(d.asked.Load()))
	if result.kind != C.quietpeer_NothingOrBadSetting_ok {
		return badSetting(*(*C.quietpeer_BadSetting)(unsafe.Pointer(&result.anon0)))
	}

	d.settings.TinyDelay = tinyDelay
	d.asked.Store(earliest)
	return nil
}

// Heartbeat records that a peer's heartbeat arrived. Its first one makes it known. One that's no
// later than the peer's last is ignored.
func (d *Detector) Heartbeat(peer string, at time.Time) error {
	return d.heartbeat(peer, at, C.quietpeer_U64OrNone{})
}

// HeartbeatWithRun is Heartbeat for a heartbeat with a run number, which the peer picks afresh
// whenever it starts. That lets the Detector tell a stall, which it learns, from a restart or an
// outage, which it doesn't.
func (d *Detector) HeartbeatWithRun(peer string, at time.Time, run uint64) error {
	return d.heartbeat(peer, at, C.quietpeer_U64OrNone{is_some: true, value: C.uint64_t(run)})
}

func (d *Detector) heartbeat(peer string, at time.Time, run C.quietpeer_U64OrNone) error {
	d.mutex.Lock()
	defer d.mutex.Unlock()
	moment, err := d.moment(at)
	if err != nil {
		return err
	}

	C.quietpeer_Detector_heartbeat_with_run(d.handle, borrow(peer), moment, run)
	return nil
}

// Suspicion reports on one peer, or returns ErrUnknownPeer.
func (d *Detector) Suspicion(peer string, now time.Time) (Suspicion, error) {
	d.mutex.RLock()
	defer d.mutex.RUnlock()
	moment, err := d.moment(now)
	if err != nil {
		return Suspicion{}, err
	}

	found := C.quietpeer_Detector_suspicion(d.handle, borrow(peer), moment)
	if !found.is_some {
		return Suspicion{}, ErrUnknownPeer
	}
	d.noteAsked(moment)
	return suspicion(peer, found.value), nil
}

// Suspicions reports on every known peer, in order of name.
func (d *Detector) Suspicions(now time.Time) ([]Suspicion, error) {
	reports, err := d.reports(now)
	if err != nil {
		return nil, err
	}
	defer C.quietpeer_drop_ReportList(&reports)

	all := make([]Suspicion, reports.size)
	for i, report := range unsafe.Slice(reports.data, reports.size) {
		name := unsafe.Slice((*byte)(report.name.data), report.name.size)
		all[i] = suspicion(string(name), report.suspicion)
	}
	slices.SortFunc(all, func(a, b Suspicion) int { return strings.Compare(a.Peer, b.Peer) })
	return all, nil
}

// reports returns a copy, so that heartbeats needn't wait while it's converted and sorted.
func (d *Detector) reports(now time.Time) (C.quietpeer_ReportList, error) {
	d.mutex.RLock()
	defer d.mutex.RUnlock()
	moment, err := d.moment(now)
	if err != nil {
		return C.quietpeer_ReportList{}, err
	}

	d.noteAsked(moment)
	return C.quietpeer_Detector_reports(d.handle, moment), nil
}

// noteAsked dates the next SetTinyDelay. A time from its own caller wouldn't do, since another
// goroutine may be given a later score before it gets the lock. The caller holds the mutex.
func (d *Detector) noteAsked(moment C.quietpeer_Moment) {
	for {
		latest := d.asked.Load()
		if int64(moment) <= latest || d.asked.CompareAndSwap(latest, int64(moment)) {
			return
		}
	}
}

// Forget drops a peer and its history, or returns ErrUnknownPeer.
func (d *Detector) Forget(peer string) error {
	d.mutex.Lock()
	defer d.mutex.Unlock()
	if d.handle == nil {
		return ErrClosed
	}

	if !C.quietpeer_Detector_forget(d.handle, borrow(peer)) {
		return ErrUnknownPeer
	}
	return nil
}

// Close frees the Detector's memory. Settings still reads back, and Close may be called again, but
// every other method then returns ErrClosed.
func (d *Detector) Close() {
	d.mutex.Lock()
	defer d.mutex.Unlock()
	if d.handle != nil {
		C.quietpeer_drop_Detector(d.handle)
		d.handle = nil
	}
}

// moment converts a time for a call on the open handle. The caller holds the mutex.
func (d *Detector) moment(t time.Time) (C.quietpeer_Moment, error) {
	if d.handle == nil {
		return 0, ErrClosed
	}

	// Within this range, the time between any two moments fits in a time.Duration.
	offset := t.Sub(d.origin)
	if offset.Abs() > math.MaxInt64/2 {
		return 0, ErrTimeRange
	}
	return C.quietpeer_Moment(micros(offset)), nil
}

// micros rounds down on both sides of zero. That keeps whole gaps exact across the origin, and a
// negative setting negative.
func micros(d time.Duration) C.quietpeer_Duration {
	whole := d / time.Microsecond
	if d%time.Microsecond < 0 {
		whole--
	}
	return C.quietpeer_Duration(whole)
}

func suspicion(peer string, from C.quietpeer_Suspicion) Suspicion {
	return Suspicion{
		Peer:           peer,
		Score:          float64(from.score) / 1000,
		Silence:        duration(from.silence),
		UsualSpacing:   duration(from.usual_spacing),
		LongestSpacing: duration(from.longest_spacing),
		Newcomer:       bool(from.is_newcomer),
		StallAllowance: duration(from.stall_allowance),
		Restarts:       int(from.restarts),
	}
}

// duration stops at Go's limit of 292 years, which only a newcomer's doubled spacing can pass.
func duration(micros C.quietpeer_Duration) time.Duration {
	return min(time.Duration(micros), math.MaxInt64/time.Microsecond) * time.Microsecond
}

// borrow lends a string's bytes for one call. The library copies what it keeps.
func borrow(s string) C.quietpeer_Bytes {
	return C.quietpeer_Bytes{data: (*C.uint8_t)(unsafe.StringData(s)), size: C.size_t(len(s))}
}
