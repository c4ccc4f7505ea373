package linksizer

import (
	"flag"
	"math/rand/v2"
	"testing"
	"time"
)

var writesPerDay = flag.Int("writes-per-day", 3_000_000, "the size of TestABusyDataCenter")

// Random block writes to 16 disks for three days, checked against a bitmap for each interval.
func TestABusyDataCenter(t *testing.T) {
	const days, disks, blocks, blockSize = 3, 16, 1 << 20, 4096
	config := Config{
		Start:         start,
		Intervals:     []time.Duration{second, 5 * minute, hour, 24 * hour},
		BitsPerSecond: []int64{1e3, 1e6, 2e6, 1e7, 1e8, 1e9}, // The first never catches up.
	}
	sizer := must(New(config))
	defer sizer.Close()

	// For each interval, this has the number of the last window that wrote to each block.
	lastWindow := make([][disks * blocks]int32, len(config.Intervals))
	var changed [days][4]int64
	var reports []Day
	var writes []Write
	var spent time.Duration
	random := rand.New(rand.NewPCG(1, 2))
	total := days * *writesPerDay
	for n := range total {
		elapsed := time.Duration(n) * (24 * hour / time.Duration(*writesPerDay))
		disk, block := random.Int64N(disks), random.Int64N(1<<random.IntN(21))
		writes = append(writes, Write{start.Add(elapsed), disk, block * blockSize, blockSize})
		for i, interval := range config.Intervals {
			if last, window := &lastWindow[i][disk*blocks+block], int32(elapsed/interval)+1; *last != window {
				*last = window
				changed[elapsed/(24*hour)][i] += blockSize
			}
		}
		if len(writes) == 10_000 || n == total-1 {
			began := time.Now()
			reports = append(reports, must(sizer.Push(writes...))...)
			spent += time.Since(began)
			writes = writes[:0]
		}
	}
	final := must(sizer.Flush())
	reports = append(reports, *final.LastDay)
	t.Logf("pushed %d writes in %v", total, spent)

	expect(t, len(reports), days)
	for i, backlog := range final.Backlogs {
		for j, leftover := range backlog.Links {
			var unsent int64
			for d, day := range reports {
				links := day.Comparisons[i].Links
				expect(t, day.Comparisons[i].ChangedBytes, changed[d][i])
				unsent += changed[d][i] - links[j].SentBytes
				expect(t, links[j].UnsentBytes, unsent)
				expect(t, j == 0 || links[j].Worst.Lag <= links[j-1].Worst.Lag, true)
			}
			expect(t, leftover.UnsentBytes, unsent)
		}
	}
}
