package linksizer

import (
	"math"
	"math/rand/v2"
	"testing"
	"time"
)

// expectAsQuick fails if a job takes more than four times as long as its baseline. It compares the
// best of a few tries, since a busy machine can hold up any one of them.
func expectAsQuick(t *testing.T, job, baseline func()) {
	t.Helper()
	timed := func(f func()) time.Duration {
		began := time.Now()
		f()
		return time.Since(began)
	}
	got, usual := Forever, Forever
	for range 5 {
		got, usual = min(got, timed(job)), min(usual, timed(baseline))
		if got <= 4*usual {
			return
		}
	}
	t.Errorf("took %v, against %v", got, usual)
}

func TestNamingEveryBurstIsAsQuickAsNamingThree(t *testing.T) {
	// A day of writes at 12 Mbit/s on average, which puts some 20,000 bursts behind the link.
	var writes []Write
	random := rand.New(rand.NewPCG(1, 2))
	for n := range 86_400 {
		writes = append(writes, Write{start.Add(time.Duration(n) * time.Second), 1, 0, 1 + random.Int64N(3e6)})
	}
	naming := func(maxBursts int) func() {
		return func() {
			sizer := must(New(Config{
				Start: start, Intervals: []time.Duration{time.Second}, BitsPerSecond: []int64{10e6}, MaxBursts: maxBursts,
			}))
			must(sizer.Push(writes...))
			must(sizer.Flush())
		}
	}
	expectAsQuick(t, naming(math.MaxInt), naming(3))
}
