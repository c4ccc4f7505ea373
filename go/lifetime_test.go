package linksizer

import (
	"errors"
	"strings"
	"sync"
	"testing"
	"time"
)

// Each of these makes a call that has to allocate, in a study that has one write at the start.
var calls = map[string]func(*Sizer) error{
	"Push":    func(s *Sizer) error { _, err := s.Push(Write{at("48:00"), 0, 0, 1}); return err },
	"Advance": func(s *Sizer) error { _, err := s.Advance(at("48:00")); return err },
	"Flush":   func(s *Sizer) error { _, err := s.Flush(); return err },
}

func started() *Sizer {
	sizer := must(New(copyEvery(hour, 8)))
	must(sizer.Push(Write{start, 0, 0, 1}))
	return sizer
}

func expectClosed(t *testing.T, sizer *Sizer) {
	t.Helper()
	expect(t, sizer.heap, nil)
	for _, call := range calls {
		expect(t, call(sizer), ErrClosed)
	}
	sizer.Close()
}

func TestFlushAndCloseEndTheStudy(t *testing.T) {
	flushed, closed := started(), started()
	must(flushed.Flush())
	expectClosed(t, flushed)
	closed.Close()
	expectClosed(t, closed)
}

func TestRunningOutOfMemoryLosesOnlyThatStudy(t *testing.T) {
	for name, call := range calls {
		sizer, other := started(), started()
		sizer.heap.limit = 1
		if err := call(sizer); !errors.Is(err, ErrStopped) || !strings.Contains(err.Error(), "Memory") {
			t.Errorf("%s: %v", name, err)
		}
		expectClosed(t, sizer)
		expect(t, must(other.Flush()).Backlogs[0].Links[0].UnsentBytes, 1)
	}
}

// A link that keeps up has nothing to remember, so neither reports nor batches may pile up.
func TestALongStudyHoldsNoMoreMemoryThanAShortOne(t *testing.T) {
	sizer := started()
	defer sizer.Close()
	runDays := func(from, to int) {
		for day := from; day < to; day += 2 {
			expect(t, len(must(sizer.Push(Write{start.AddDate(0, 0, day), 0, 0, 100}))), 1)
			expect(t, len(must(sizer.Advance(start.AddDate(0, 0, day+1)))), 1)
		}
	}
	runDays(1, 11)
	early := sizer.heap.size
	runDays(11, 20_001)
	expect(t, sizer.heap.size, early)
}

func TestEachCallWaitsForTheLock(t *testing.T) {
	waits := func(name string, call func(*Sizer) error) {
		sizer := started()
		defer sizer.Close()
		done := make(chan error, 1)
		sizer.mutex.Lock()
		go func() { done <- call(sizer) }()
		time.Sleep(50 * time.Millisecond)
		if len(done) > 0 {
			t.Errorf("%s ran during another call", name)
		}
		sizer.mutex.Unlock()
		expect(t, <-done, nil)
	}
	for name, call := range calls {
		waits(name, call)
	}
	waits("Close", func(s *Sizer) error { s.Close(); return nil })
}

// This is an agent whose timers call Advance while its other goroutines push.
func TestRacingCallersGetEachDayOnce(t *testing.T) {
	const days = 2000
	sizer := must(New(copyEvery(hour, 8)))
	var mutex sync.Mutex
	var reported, accepted, written [days + 1]int64
	var callers sync.WaitGroup
	for caller := range int64(8) {
		callers.Add(1)
		go func() {
			defer callers.Done()
			for day := range days + 1 {
				var ended []Day
				var err error
				now, length := start.AddDate(0, 0, day), caller%2
				if length == 0 {
					ended, err = sizer.Advance(now)
				} else {
					ended, err = sizer.Push(Write{now, caller, 0, length})
				}
				if err != nil {
					// Another caller got further ahead, which only refuses a write.
					expect(t, length > 0 && errors.Is(err, ErrOutOfOrder), true)
					continue
				}
				mutex.Lock()
				accepted[day] += length
				for _, report := range ended {
					number := report.Start.Sub(start) / (24 * hour)
					reported[number]++
					written[number] = report.WrittenBytes
				}
				mutex.Unlock()
			}
		}()
	}
	callers.Wait()

	for day := range days {
		expect(t, []int64{reported[day], written[day]}, []int64{1, accepted[day]})
	}
	expect(t, must(sizer.Flush()).LastDay.WrittenBytes, accepted[days])
}
