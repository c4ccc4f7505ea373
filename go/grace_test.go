package linksizer

import (
	"sync"
	"testing"
	"time"
)

func TestAWriteMayBeLateByJustTheGrace(t *testing.T) {
	first := Write{at("09:05:02"), 1, 0, 60 * megabyte}
	config := copyEvery(10*minute, 8e6).withGrace(2 * second)
	days, _ := study(config, at("12:00"), first, Write{at("09:05"), 2, 0, 60 * megabyte})
	comparison := days[0].Comparisons[0]
	expect(t, []int64{comparison.ChangedBytes, comparison.Links[0].SentBytes}, []int64{120 * megabyte, 120 * megabyte})
	expect(t, comparison.Links[0].Worst, Peak{
		Lag:    7 * minute,
		At:     at("09:12"),
		Bursts: []Burst{{FirstWrite: at("09:05"), LastWrite: at("09:05:02"), Bytes: 120 * megabyte}},
	})

	sizer := must(New(config))
	must(sizer.Push(first))
	expectRefusal(t, sizer, 0, ErrOutOfOrder, Write{at("09:04:59.999999"), 2, 0, 60 * megabyte})
	must(sizer.Advance(at("12:00")))
	expect(t, must(sizer.Flush()).LastDay.Comparisons[0].Links[0].Worst.Lag, 5*minute+58*second)
}

func TestLatenessDoesNotAddUp(t *testing.T) {
	var writes []Write
	for disk := range int64(4) {
		writes = append(writes, Write{at("09:05:04").Add(-time.Duration(disk) * second), disk, 0, megabyte})
	}
	sizer := must(New(copyEvery(10*minute, 8e6).withGrace(2 * second)))
	expectRefusal(t, sizer, 3, ErrOutOfOrder, writes...)
	must(sizer.Push(writes[:3]...))
	final := must(sizer.Flush())
	link := final.Backlogs[0].Links[0]
	expect(t, []any{final.End, link.UnsentBytes, link.DrainTime}, []any{at("09:05:04"), int64(3 * megabyte), 4*minute + 59*second})
}

func TestNoGraceReachesBeforeTheStartOrAnAdvance(t *testing.T) {
	sizer := must(New(copyEvery(10*minute, 8e6).withStart(at("09:05")).withGrace(2 * second)))
	must(sizer.Push(write(at("09:05:01"), megabyte)))
	expectRefusal(t, sizer, 0, ErrOutOfOrder, write(at("09:04:59.5"), megabyte))
	must(sizer.Push(write(at("09:05:10"), megabyte)))
	must(sizer.Advance(at("09:05:09")))
	expectRefusal(t, sizer, 0, ErrOutOfOrder, write(at("09:05:08.5"), megabyte))
	expectIdleAdvance(t, sizer, at("09:05:08.5"))
	must(sizer.Push(write(at("09:05:09"), megabyte)))
	final := must(sizer.Flush())
	expect(t, final.End, at("09:05:10"))
	expect(t, []int64{final.LastDay.WrittenBytes, final.LastDay.Comparisons[0].ChangedBytes}, []int64{3 * megabyte, megabyte})
}

func TestAJumpIsMeasuredFromTheLatestTime(t *testing.T) {
	config := copyEvery(10*minute, 8e6).withStart(at("09:05")).withGrace(2 * second)
	config.MaxGap = minute
	sizer := must(New(config))
	defer sizer.Close()
	for _, clock := range []string{"09:05:30", "09:05:28", "09:06:30"} {
		must(sizer.Push(write(at(clock), megabyte)))
	}
	expectRefusal(t, sizer, 0, ErrGapTooLong, write(at("09:07:30.000001"), megabyte))
}

func TestALateWriteCountsAgainstTheLimit(t *testing.T) {
	config := copyEvery(10*minute, 8e6).withGrace(2 * second).withLimit(30 * minute)
	_, final := study(config, at("12:00"), Write{at("09:05:02"), 1, 0, 1500 * megabyte}, Write{at("09:05"), 2, 0, 1500 * megabyte})
	expectBreaches(t, final, Breaches{TimeOver: 25 * minute, Count: 1, Longest: 25 * minute, LongestStart: at("09:35")})
	expect(t, final.Backlogs[0].Needed, Need{BitsPerSecond: 16e6})
}

func TestTheFlushReportsADayThatWasStillWaiting(t *testing.T) {
	midnight := at("24:00")
	sizer := must(New(copyEvery(10*minute, 8e6).withGrace(2 * second)))
	expect(t, must(sizer.Push(write(midnight.Add(second), 5), write(midnight.Add(-second), 7))), nil)
	final := must(sizer.Flush())

	days, _ := study(copyEvery(10*minute, 8e6), final.End, write(midnight.Add(-second), 7), write(midnight.Add(second), 5))
	expect(t, append(final.Days, *final.LastDay), days)
	expect(t, []int64{days[0].WrittenBytes, days[1].WrittenBytes}, []int64{7, 5})
}

// Each disk has a collector, and they wait for each other only once a minute.
func TestRacingCollectorsGetTheReportsOfOneInOrder(t *testing.T) {
	const disks, minutes = 8, 20
	config := copyEvery(10*minute, 8e6).withStart(at("23:50")).withGrace(minute)
	nth := func(n int, disk int64) Write {
		return Write{config.Start.Add(time.Duration(n) * second), disk, int64(n%70) * megabyte, megabyte + disk}
	}
	sizer := must(New(config))
	var days []Day
	var mutex sync.Mutex
	for m := range minutes {
		var collectors sync.WaitGroup
		for disk := range int64(disks) {
			collectors.Add(1)
			go func() {
				defer collectors.Done()
				for n := range 60 {
					ended := must(sizer.Push(nth(60*m+n, disk)))
					mutex.Lock()
					days = append(days, ended...)
					mutex.Unlock()
				}
			}()
		}
		collectors.Wait()
	}
	final := must(sizer.Flush())

	var writes []Write
	for n := range 60 * minutes * disks {
		writes = append(writes, nth(n/disks, int64(n%disks)))
	}
	wantDays, wantFinal := study(config.withGrace(0), final.End, writes...)
	expect(t, append(days, *final.LastDay), wantDays)
	expect(t, final, wantFinal)
}
