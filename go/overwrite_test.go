package linksizer

import (
	"math/rand/v2"
	"testing"
	"time"
)

func TestManyDisksThatOverwriteOneBlockTakeLittleMemory(t *testing.T) {
	sizer := must(New(Config{
		Start: at("09:00"), Intervals: []time.Duration{5 * minute, 15 * minute, hour, 4 * hour}, BitsPerSecond: []int64{1e9},
	}))
	writes := make([]Write, 20_000)
	most := 0
	for n := range time.Duration(1000) {
		when := at("09:00").Add(n * 300 * time.Millisecond)
		for disk := range writes {
			writes[disk] = Write{when, int64(disk), 0, 4096}
		}
		must(sizer.Push(writes...))
		most = max(most, int(sizer.heap.size))
	}

	// The whole agent has to stay under 100 MB, and this leaves half of that for Go.
	if most > 50*megabyte {
		t.Errorf("it held %d bytes", most)
	}
	for _, comparison := range must(sizer.Flush()).LastDay.Comparisons {
		expect(t, comparison.ChangedBytes, 81_920_000)
	}
}

// Each of these gives the offset and length of a disk's nth write within some separate blocks, which
// begin 8,192 bytes apart.
var overwrites = map[string]func(n, blocks int64) (int64, int64){
	"in turn":   func(n, blocks int64) (int64, int64) { return n % blocks * 8192, 4096 },
	"backwards": func(n, blocks int64) (int64, int64) { return (blocks - 1 - n%blocks) * 8192, 4096 },
	"in part":   func(n, blocks int64) (int64, int64) { return n%blocks*8192 + n%3000, 1 + n%1000 },
	"growing":   func(n, blocks int64) (int64, int64) { return n%blocks*8192 + 4096 + n/blocks%4000, 1 },
	"at random": func(n, blocks int64) (int64, int64) {
		return rand.New(rand.NewPCG(1, uint64(n))).Int64N(blocks) * 8192, 4096
	},
}

// pushOverwrites has each disk write its blocks once, and then make some more writes.
func pushOverwrites(overwrite func(n, blocks int64) (int64, int64), disks, blocks, count int64) *Sizer {
	sizer := must(New(copyEvery(hour, 8)))
	var writes []Write
	for n := range blocks + count {
		offset, length := n*8192, int64(4096)
		if n >= blocks {
			offset, length = overwrite(n-blocks, blocks)
		}
		for disk := range disks {
			writes = append(writes, Write{start, disk, offset, length})
		}
		if len(writes) >= 1000 || n == blocks+count-1 {
			must(sizer.Push(writes...))
			writes = writes[:0]
		}
	}
	return sizer
}

func TestMemoryFollowsTheSeparateRanges(t *testing.T) {
	for name, overwrite := range overwrites {
		for _, disks := range []int64{1, 300} {
			for _, blocks := range []int64{1, 2, 3, 8, 40, 300} {
				with, without := pushOverwrites(overwrite, disks, blocks, 2500), pushOverwrites(overwrite, disks, blocks, 0)

				// A list may have doubled once more, and the heap keeps what it outgrew.
				if with.heap.size > 3*without.heap.size {
					t.Errorf("%s, %d disks of %d blocks: it holds %d bytes, against %d", name, disks, blocks, with.heap.size, without.heap.size)
				}
				with.Close()
				without.Close()
			}
		}
	}
}

// Saving that memory mustn't make a write go over all of its disk's ranges.
func TestOverwritingManyRangesIsAsQuickAsAFew(t *testing.T) {
	for name, overwrite := range overwrites {
		t.Run(name, func(t *testing.T) {
			among := func(blocks int64) func() {
				return func() { must(pushOverwrites(overwrite, 1, blocks, 300_000-blocks).Flush()) }
			}
			expectAsQuick(t, among(16_383), among(100))
		})
	}
}
