package linksizer

import (
	"sync"
	"testing"
	"time"
)

func TestAWriteMayBeLateByJustTheGrace(t *testing.T) {
	first := Write{after(2 * second), 1, 0, 60 * megabyte}
	days, _ := study(graceful(start), clock(12, 0), first, Write{after(0), 2, 0, 60 * megabyte})
	comparison := days[0].Comparisons[0]
	expect(t, []int64{comparison.ChangedBytes, comparison.Links[0].SentBytes}, []int64{120 * megabyte, 120 * megabyte})
	expect(t, comparison.Links[0].Worst, Peak{7 * minute, clock(9, 12), []Burst{{after(0), after(2 * second), 120 * megabyte, 0}}})

	sizer := must(New(graceful(start)))
	must(sizer.Push(first))
	expectRefusal(t, sizer, 0, ErrOutOfOrder, Write{after(-time.Microsecond), 2, 0, 60 * megabyte})
	must(sizer.Advance(clock(12, 0)))
	expect(t, must(sizer.Flush()).LastDay.Comparisons[0].Links[0].Worst.Lag, 5*minute+58*second)
}

func TestLatenessDoesNotAddUp(t *testing.T) {
	var writes []Write
	for disk := range int64(4) {
		writes = append(writes, Write{after(time.Duration(4-disk) * second), disk, 0, megabyte})
	}
	sizer := must(New(graceful(start)))
	expectRefusal(t, sizer, 3, ErrOutOfOrder, writes...)
	must(sizer.Push(writes[:3]...))
	final := must(sizer.Flush())
	link := final.Backlogs[0].Links[0]
	expect(t, []any{final.End, link.UnsentBytes, link.DrainTime}, []any{after(4 * second), int64(3 * megabyte), 4*minute + 59*second})
}

func TestNoGraceReachesBeforeTheStartOrAnAdvance(t *testing.T) {
	sizer := must(New(graceful(after(0))))
	must(sizer.Push(write(after(second), megabyte)))
	expectRefusal(t, sizer, 0, ErrOutOfOrder, write(after(-second/2), megabyte))
	must(sizer.Push(write(after(10*second), megabyte)))
	must(sizer.Advance(after(9 * second)))
	expectRefusal(t, sizer, 0, ErrOutOfOrder, write(after(8*second+second/2), megabyte))
	expectIdleAdvance(t, sizer, after(8*second+second/2))
	must(sizer.Push(write(after(9*second), megabyte)))
	final := must(sizer.Flush())
	expect(t, final.End, after(10*second))
	expect(t, []int64{final.LastDay.WrittenBytes, final.LastDay.Comparisons[0].ChangedBytes}, []int64{3 * megabyte, megabyte})
}

func TestAJumpIsMeasuredFromTheLatestTime(t *testing.T) {
	config := graceful(after(0))
	config.MaxGap = minute
	sizer := must(New(config))
	defer sizer.Close()
	for _, seconds := range []time.Duration{30, 28, 90} {
		must(sizer.Push(write(after(seconds*second), megabyte)))
	}
	expectRefusal(t, sizer, 0, ErrGapTooLong, write(after(150*second+time.Microsecond), megabyte))
}

func TestALateWriteCountsAgainstTheLimit(t *testing.T) {
	config := graceful(start)
	config.Limit = 30 * minute
	_, final := study(config, clock(12, 0), Write{after(2 * second), 1, 0, 1500 * megabyte}, Write{after(0), 2, 0, 1500 * megabyte})
	expectBreaches(t, final, Breaches{25 * minute, 0, 1, 25 * minute, clock(9, 35)})
	expect(t, final.Backlogs[0].Needed, Need{BitsPerSecond: 16e6})
}

func TestTheFlushReportsADayThatWasStillWaiting(t *testing.T) {
	midnight := clock(24, 0)
	sizer := must(New(graceful(start)))
	expect(t, must(sizer.Push(write(midnight.Add(second), 5), write(midnight.Add(-second), 7))), nil)
	final := must(sizer.Flush())

	inOrder := graceful(start)
	inOrder.Grace = 0
	days, _ := study(inOrder, final.End, write(midnight.Add(-second), 7), write(midnight.Add(second), 5))
	expect(t, append(final.Days, *final.LastDay), days)
	expect(t, []int64{days[0].WrittenBytes, days[1].WrittenBytes}, []int64{7, 5})
}

// Each disk has a collector, and they wait for each other only once a minute.
func TestRacingCollectorsGetTheReportsOfOneInOrder(t *testing.T) {
	const disks, minutes = 8, 20
	config := graceful(clock(23, 50))
	nth := func(n int, disk int64) Write {
		return Write{config.Start.Add(time.Duration(n) * second), disk, int64(n%70) * megabyte, megabyte + disk}
	}
	config.Grace = minute
	sizer := must(New(config))
	var days []Day
	var mutex sync.Mutex
	for m := range minutes {
		var collectors sync.WaitGroup
		for disk := range int64(disks) {
			collectors.Add(1)
			go func() {
				defer collectors.Done()
				for n := range 60 {
					ended := must(sizer.Push(nth(60*m+n, disk)))
					mutex.Lock()
					days = append(days, ended...)
					mutex.Unlock()
				}
			}()
		}
		collectors.Wait()
	}
	final := must(sizer.Flush())

	var writes []Write
	for n := range 60 * minutes * disks {
		writes = append(writes, nth(n/disks, int64(n%disks)))
	}
	config.Grace = 0
	wantDays, wantFinal := study(config, final.End, writes...)
	expect(t, append(days, *final.LastDay), wantDays)
	expect(t, final, wantFinal)
}
