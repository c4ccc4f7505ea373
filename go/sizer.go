// Package linksizer shows how far behind a remote copy of some disks would fall, at several link
// speeds and copying intervals. Times are kept to the microsecond.
package linksizer

// #cgo LDFLAGS: ${SRCDIR}/lib/liblinksizer.a
// #include <stdlib.h>
// #include "lib/linksizer.h"
//
// // cgo can't link to a static constant.
// static int64_t default_max_gap(void) { return linksizer_default_max_gap; }
import "C"

import (
	"cmp"
	"embed"
	"fmt"
	"math"
	"runtime"
	"sync"
	"time"
	"unsafe"
)

// Go only knows of the files in lib/ that are embedded. So this makes a new build count as a change,
// and has go mod vendor copy them. The linker leaves the unused copy out of the program.
//
//go:embed lib
var _ embed.FS

// Config says what to compare. Every speed is tried with every interval.
type Config struct {
	// Start is when the agent began to watch. Its offset from UTC decides when midnight is.
	Start         time.Time
	Intervals     []time.Duration
	BitsPerSecond []int64

	// MaxBursts is the most bursts to name for one lag. Zero means 3.
	MaxBursts int

	// MaxGap is the furthest that time may jump in one step. Zero means 366 days. A wrong timestamp
	// within it is accepted, and true ones are then out of order, so set it as low as you can.
	MaxGap time.Duration

	// Limit is the most lag that's allowed, in whole microseconds. Zero means no limit.
	Limit time.Duration

	// Step is the unit in which speeds are sold, in bits per second. Zero means 1 Mbit/s.
	Step int64

	// Grace is how much earlier than the latest time given a write may be, in whole
	// microseconds. Zero means none. Writes are held for this long, and so is each day's report.
	Grace time.Duration
}

// A Write covers Length bytes from Offset. Disk is any number that the agent chooses.
type Write struct {
	Time                 time.Time
	Disk, Offset, Length int64
}

// A Sizer runs one study. Goroutines may share it, but their writes must still be in time order,
// to within Config.Grace. End it with Flush or Close, since the garbage collector doesn't free its
// memory.
type Sizer struct {
	mutex  sync.Mutex
	heap   *C.linksizer_Heap // This holds all of the library's memory, and is nil once closed.
	handle C.linksizer_Sizer
	zone   zone
}

// New begins a study.
func New(config Config) (*Sizer, error) {
	var intervals, speeds []C.int64_t
	for _, interval := range config.Intervals {
		if interval%time.Microsecond != 0 {
			return nil, configErrors[C.linksizer_BadConfig_intervals]
		}
		intervals = append(intervals, C.int64_t(interval.Microseconds()))
	}
	for _, speed := range config.BitsPerSecond {
		speeds = append(speeds, C.int64_t(speed))
	}
	if config.Limit%time.Microsecond != 0 {
		return nil, configErrors[C.linksizer_BadConfig_limit]
	}
	if config.Grace%time.Microsecond != 0 {
		return nil, configErrors[C.linksizer_BadConfig_grace]
	}

	var pinner runtime.Pinner
	defer pinner.Unpin()
	name, offset := config.Start.Zone()
	input := C.linksizer_Config{
		start:           micros(config.Start),
		utc_offset:      C.int64_t((time.Duration(offset) * time.Second).Microseconds()),
		intervals:       lend(&pinner, intervals),
		bits_per_second: lend(&pinner, speeds),
		max_bursts:      cmp.Or(C.int64_t(config.MaxBursts), C.linksizer_default_max_bursts),
		max_gap:         C.int64_t(config.MaxGap.Microseconds()),
		limit:           C.int64_t(config.Limit.Microseconds()),
		step:            cmp.Or(C.int64_t(config.Step), C.linksizer_default_step),
		grace:           C.int64_t(config.Grace.Microseconds()),
	}
	if config.MaxGap == 0 {
		input.max_gap = C.default_max_gap()
	}

	// The library keeps pointers to its heap, so that has to be in C's memory.
	s := &Sizer{
		heap: (*C.linksizer_Heap)(C.calloc(1, C.sizeof_linksizer_Heap)),
		zone: zone{time.FixedZone(name, offset)},
	}
	var result C.linksizer_SizerOrBadConfig
	if err := s.call(func() status { return C.linksizer_try_Sizer_new(s.heap, &input, &result) }); err != nil {
		return nil, err
	}
	if result.kind != C.linksizer_SizerOrBadConfig_ok {
		s.free()
		return nil, configErrors[*(*C.linksizer_BadConfig)(unsafe.Pointer(&result.anon0))]
	}
	s.handle = *(*C.linksizer_Sizer)(unsafe.Pointer(&result.anon0))
	return s, nil
}

// Push takes writes, each at most Config.Grace before the latest time given, and returns the days
// that ended at least Config.Grace before that time. If one is refused, none are taken, and the
// error is a *WriteError.
func (s *Sizer) Push(writes ...Write) ([]Day, error) {
	converted := make([]C.linksizer_Write, len(writes))
	for i, w := range writes {
		converted[i] = C.linksizer_Write{
			time: micros(w.Time), disk: C.int64_t(w.Disk), offset: C.int64_t(w.Offset), length: C.int64_t(w.Length),
		}
	}
	input := C.linksizer_WriteSlice{data: unsafe.SliceData(converted), size: C.size_t(len(converted))}

	s.mutex.Lock()
	defer s.mutex.Unlock()
	var result C.linksizer_DayListOrRefusal
	if err := s.call(func() status { return C.linksizer_try_Sizer_push(s.heap, &s.handle, input, &result) }); err != nil {
		return nil, err
	}
	if result.kind != C.linksizer_DayListOrRefusal_ok {
		refusal := (*C.linksizer_Refusal)(unsafe.Pointer(&result.anon0))
		return nil, &WriteError{Index: int(refusal.index), Err: reasons[refusal.reason]}
	}
	return s.takeDays((*C.linksizer_DayList)(unsafe.Pointer(&result.anon0)))
}

// Advance says that every write before now has been pushed, and returns the days that ended by
// then. Call it on a timer to get each day's report even if the disks are quiet. No write
// before now is accepted afterward, even within Config.Grace. It's never refused as out of order:
// if a write at now would be, it returns no days and changes nothing.
func (s *Sizer) Advance(now time.Time) ([]Day, error) {
	s.mutex.Lock()
	defer s.mutex.Unlock()
	var result C.linksizer_DayListOrReason
	if err := s.call(func() status { return C.linksizer_try_Sizer_advance(s.heap, &s.handle, micros(now), &result) }); err != nil {
		return nil, err
	}
	if result.kind != C.linksizer_DayListOrReason_ok {
		return nil, reasons[*(*C.linksizer_Reason)(unsafe.Pointer(&result.anon0))]
	}
	return s.takeDays((*C.linksizer_DayList)(unsafe.Pointer(&result.anon0)))
}

// Flush ends the study at the latest time that was pushed or advanced to, reports the days that
// haven't been returned and what's still unsent, and closes the Sizer.
func (s *Sizer) Flush() (Final, error) {
	s.mutex.Lock()
	defer s.mutex.Unlock()
	defer s.free()
	handle := s.handle // C may only be given a pointer to Go memory that holds no other pointers.
	var result C.linksizer_Final
	if err := s.call(func() status {
		return C.linksizer_try_Sizer_flush(s.heap, C.linksizer_SizerTaken{value: &handle}, &result)
	}); err != nil {
		return Final{}, err
	}
	return s.zone.final(result), nil
}

// Close abandons the study. It does nothing after Flush or an earlier Close.
func (s *Sizer) Close() {
	s.mutex.Lock()
	defer s.mutex.Unlock()
	s.free()
}

type status = C.linksizer_TryStatus

// call makes one call into the library. One that stops, as it would with no memory left, loses the
// whole heap, and so closes the Sizer.
func (s *Sizer) call(try func() status) error {
	if s.heap == nil {
		return ErrClosed
	}

	// Why a call stopped is kept by its thread.
	runtime.LockOSThread()
	defer runtime.UnlockOSThread()
	if try() != C.linksizer_RETURNED {
		defer s.free()
		return fmt.Errorf("%w: %s", ErrStopped, C.GoString(C.linksizer_stopped()))
	}
	return nil
}

func (s *Sizer) free() {
	if s.heap != nil {
		C.linksizer_free_heap(s.heap)
		C.free(unsafe.Pointer(s.heap))
		s.heap = nil
	}
}

// takeDays copies a result to Go's memory, and frees the library's.
func (s *Sizer) takeDays(list *C.linksizer_DayList) ([]Day, error) {
	if list.capacity == 0 {
		return nil, nil
	}
	days := s.zone.days(*list)
	return days, s.call(func() status { return C.linksizer_try_drop_DayList(s.heap, list) })
}

// lend lets the library read numbers in place, until the pinner is released. They're of a C type so
// that they can't be a caller's own slice, which may lie beside pointers and so make cgo panic.
func lend(pinner *runtime.Pinner, numbers []C.int64_t) C.linksizer_IntList {
	if len(numbers) == 0 {
		return C.linksizer_IntList{}
	}
	pinner.Pin(&numbers[0])
	return C.linksizer_IntList{data: &numbers[0], size: C.size_t(len(numbers))}
}

// micros converts a time. One that would overflow, and so might pass for a valid time, becomes one
// that the library refuses.
func micros(t time.Time) C.int64_t {
	if seconds := t.Unix(); seconds < 0 || seconds >= math.MaxInt64/1_000_000 {
		return -1
	}
	return C.int64_t(t.UnixMicro())
}
