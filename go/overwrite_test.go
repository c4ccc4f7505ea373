package linksizer

import (
	"testing"
	"time"
)

func TestManyDisksThatOverwriteOneBlockTakeLittleMemory(t *testing.T) {
	sizer := must(New(Config{
		Start: clock(9, 0), Intervals: []time.Duration{5 * minute, 15 * minute, time.Hour, 4 * time.Hour}, BitsPerSecond: []int64{1e9},
	}))
	writes := make([]Write, 20_000)
	most := 0
	for n := range time.Duration(1000) {
		for disk := range writes {
			writes[disk] = Write{clock(9, 0).Add(n * 300 * time.Millisecond), int64(disk), 0, 4096}
		}
		must(sizer.Push(writes...))
		most = max(most, int(sizer.heap.size))
	}

	// The whole agent has to stay under 100 MB, and this leaves half of that for Go.
	if most > 50*megabyte {
		t.Errorf("it held %d bytes", most)
	}
	for _, comparison := range must(sizer.Flush()).LastDay.Comparisons {
		expect(t, comparison.ChangedBytes, 81_920_000)
	}
}
