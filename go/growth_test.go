package linksizer

import (
	"fmt"
	"math"
	"math/rand/v2"
	"testing"
	"time"
)

func TestNamingEveryBurstIsAsQuickAsNamingThree(t *testing.T) {
	// A day of writes at 12 Mbit/s on average, which puts some 20,000 bursts behind the link.
	var writes []Write
	random := rand.New(rand.NewPCG(1, 2))
	for n := range 86_400 {
		writes = append(writes, Write{start.Add(time.Duration(n) * second), 1, 0, 1 + random.Int64N(3e6)})
	}
	naming := func(maxBursts int) func() {
		return func() {
			sizer := must(New(Config{
				Start: start, Intervals: []time.Duration{second}, BitsPerSecond: []int64{10e6}, MaxBursts: maxBursts,
			}))
			must(sizer.Push(writes...))
			must(sizer.Flush())
		}
	}
	expectAsQuick(t, naming(math.MaxInt), naming(3))
}

// Each of these gives the length of the nth write of some traffic, in which a link that sends a
// megabyte for each write keeps up with the light ones.
var traffic = map[string]func(n int64) int64{
	"light":          func(n int64) int64 { return 1000 },
	"one long burst": func(n int64) int64 { return 2e6 },
	"equal bursts":   func(n int64) int64 { return 1 + n%2*4e6 },
	"growing bursts": func(n int64) int64 { return 1 + n%2*(4e6+n) },
	"fading bursts":  func(n int64) int64 { return 1 + n%2*(4e6-n) },
	"barely behind":  func(n int64) int64 { return 1 + n%2*2_000_100 },
	"recovering":     func(n int64) int64 { return 1 + n%2*(n/500%2)*(3e6+n) },
	"random":         func(n int64) int64 { return 1 + rand.New(rand.NewPCG(1, uint64(n))).Int64N(3e6) },
}

// pushTraffic begins a study with such a link, and pushes a write in each of its first intervals.
func pushTraffic(length func(int64) int64, count int64, interval time.Duration, maxBursts int) *Sizer {
	speed := int64(math.Ceil(8e6 / interval.Seconds()))
	return pushInto(Config{Start: start, Intervals: []time.Duration{interval}, BitsPerSecond: []int64{speed}, MaxBursts: maxBursts}, length, count)
}

func pushInto(config Config, length func(int64) int64, count int64) *Sizer {
	sizer, interval := must(New(config)), config.Intervals[0]
	var writes []Write
	for n := range count {
		writes = append(writes, Write{start.Add(time.Duration(n) * interval), 1, 0, length(n)})
		if len(writes) == 1000 || n == count-1 {
			must(sizer.Push(writes...))
			writes = writes[:0]
		}
	}
	return sizer
}

// However much a study has to remember, a write or a day mustn't take longer because of it.
func TestALongStudyIsAsQuickAsManyShortOnes(t *testing.T) {
	const short, many = 2500, 32
	for name, length := range traffic {
		for _, c := range []struct {
			interval  time.Duration
			maxBursts int
		}{{second, 1}, {second, 10_000}, {second, math.MaxInt}, {6 * hour, 3}} {
			t.Run(fmt.Sprint(name, c), func(t *testing.T) {
				runFor := func(count int64) { must(pushTraffic(length, count, c.interval, c.maxBursts).Flush()) }
				expectAsQuick(t, func() { runFor(many * short) }, func() {
					for range many {
						runFor(short)
					}
				})
			})
		}
	}
}

func TestDeliveredBatchesAreFreedBeforeMidnight(t *testing.T) {
	// A block is written every millisecond for a quarter of an hour, and each has soon arrived.
	sizer := pushTraffic(func(int64) int64 { return 4096 }, 900_000, time.Millisecond, 3)
	defer sizer.Close()
	if held := sizer.heap.size; held > 100_000 {
		t.Errorf("it holds %d bytes", held)
	}
}

// longestBacklog returns the most batches that the link of pushTraffic has undelivered at once.
func longestBacklog(length func(int64) int64, count int64, interval time.Duration) (most int) {
	micros := interval.Microseconds()
	var arrivals []int64
	var freeAt int64
	for n := range count {
		cut := (n + 1) * micros
		freeAt = max(freeAt, cut) + (length(n)*micros+1e6-1)/1e6
		arrivals = append(arrivals, freeAt)
		for arrivals[0] <= cut {
			arrivals = arrivals[1:]
		}
		most = max(most, len(arrivals))
	}
	return most
}

// At any time of day, a study holds little more than the batches that its link hasn't delivered.
func TestMemoryFollowsTheBacklog(t *testing.T) {
	const count = 50_000
	for name, length := range traffic {
		for _, interval := range []time.Duration{time.Microsecond, time.Millisecond, second, minute} {
			sizer := pushTraffic(length, count, interval, 3)
			most := longestBacklog(length, count, interval)

			// A batch takes 32 bytes. The queue may have just doubled, and the heap keeps what it outgrew.
			if held := int(sizer.heap.size); held > 10_000+3*32*most {
				t.Errorf("%s, every %v: it holds %d bytes, for a backlog of at most %d batches", name, interval, held, most)
			}
			sizer.Close()
		}
	}
}

// A link of this speed always keeps up, so where it's the only one, any growth comes from the needed speed.
const fastest = math.MaxInt64

// With a long limit and a fine step, all of these raise the needed speed again and again, and a link
// of that speed is seldom or never idle.
var risingTraffic = map[string]func(n int64) int64{
	"steady":  func(n int64) int64 { return 30e9 },
	"uneven":  func(n int64) int64 { return 30e9 + n*n%9973*1e3 },
	"growing": func(n int64) int64 { return 30e9 + n*1e6 },
}

func TestALongStudyIsAsQuickWhileTheNeededSpeedRises(t *testing.T) {
	const short, many = 1000, 32
	for name, length := range risingTraffic {
		for _, interval := range []time.Duration{second, 6 * hour, 7 * hour} {
			t.Run(fmt.Sprint(name, interval), func(t *testing.T) {
				config := copyEvery(interval, fastest).withLimit(1000 * interval).withStep(1)
				runFor := func(count int64) { must(pushInto(config, length, count).Flush()) }
				expectAsQuick(t, func() { runFor(many * short) }, func() {
					for range many {
						runFor(short)
					}
				})
			})
		}
	}
}

func TestALimitHoldsNoMemoryWhileTheNeededLinkIsOftenIdle(t *testing.T) {
	for _, name := range []string{"light", "equal bursts", "growing bursts", "fading bursts", "random"} {
		for _, config := range []Config{
			copyEvery(time.Millisecond, fastest).withLimit(2 * time.Millisecond).withStep(1),
			copyEvery(hour, fastest).withLimit(2 * hour).withStep(1),
			copyEvery(second, fastest).withLimit(1000 * second).withStep(1e9), // One step is ample.
			copyEvery(second, fastest).withLimit(second).withStep(1),          // No speed will do.
		} {
			with, without := pushInto(config, traffic[name], 50_000), pushInto(config.withLimit(0), traffic[name], 50_000)
			if with.heap.size > without.heap.size+2000 {
				t.Errorf("%s, with %+v: it holds %d bytes, against %d", name, config, with.heap.size, without.heap.size)
			}
			with.Close()
			without.Close()
		}
	}
}

// Each of these gives how late the nth write is, with a grace of some number of writes.
var lateness = map[string]func(n, grace int64) int64{
	"in order":      func(n, grace int64) int64 { return 0 },
	"one slow disk": func(n, grace int64) int64 { return n % 2 * grace },
	"backwards":     func(n, grace int64) int64 { return n % (grace / 2) * 2 },
	"scattered":     func(n, grace int64) int64 { return n * 1_000_003 % grace },
}

// pushLate pushes 10,000 writes a second, all in one call.
func pushLate(late func(n, grace int64) int64, grace, count int64) *Sizer {
	const pause = 100 * time.Microsecond
	sizer := must(New(copyEvery(second, 1e9).withGrace(time.Duration(grace) * pause)))
	from, writes := at("01:00"), make([]Write, count)
	for n := range count {
		writes[n] = Write{from.Add(time.Duration(n-late(n, grace)) * pause), 1, 0, 4096}
	}
	must(sizer.Push(writes...))
	return sizer
}

func TestALongGraceIsAsQuickAsAShortOne(t *testing.T) {
	for name, late := range lateness {
		t.Run(name, func(t *testing.T) {
			with := func(grace int64) func() { return func() { must(pushLate(late, grace, 300_000).Flush()) } }
			expectAsQuick(t, with(50_000), with(500))
		})
	}
}

func TestMemoryFollowsTheWritesWithinTheGrace(t *testing.T) {
	const grace, count = 5000, 300_000
	without := pushLate(lateness["in order"], 0, count)
	defer without.Close()
	for name, late := range lateness {
		// A write takes 32 bytes. The list may have just doubled, and the heap keeps what it outgrew.
		with := pushLate(late, grace, count)
		if with.heap.size > without.heap.size+4*32*grace {
			t.Errorf("%s: it holds %d bytes, against %d", name, with.heap.size, without.heap.size)
		}
		with.Close()
	}
}

func TestWithoutAGraceNoWriteIsHeld(t *testing.T) {
	few, many := pushLate(lateness["in order"], 0, 30_000), pushLate(lateness["in order"], 0, 300_000)
	defer few.Close()
	defer many.Close()
	expect(t, many.heap.size, few.heap.size)
}
