# Replication Link Sizer

A library for Go programs that helps you choose a link fast enough to keep remote copies of your disks current. You push in the times, positions and lengths of writes, and never their contents. For each day, copying interval and link speed, it reports the bytes sent, the worst lag and the bursts responsible.

At the end of each interval, the bytes that changed in it are queued as one batch, with overwrites merged. All disks share the link, which sends batches in order. **Lag** is the age of the oldest write whose batch hasn't wholly arrived, so it includes the wait for the interval to end.

## Try it
You need Stet, Go 1.24 or later, and a C compiler.

```sh
stet release linksizer.stet --lib c -o go/lib
cd go
go run ./cmd/linksize -intervals 5m,1h -mbps 50,1000 < cmd/linksize/testdata/trace.csv
```

Each line of a trace is `time,disk,offset,length`. The command prints a table for each day, and then this:

```text
Final flush at 2027-01-05 01:30:00
  interval  Mbit/s  unsent    drains in  worst lag overall  bursts responsible
  5m0s      50      6.2 GB    16m36s     2h35m0s            60.0 GB in 10m0s from Jan 4 22:40:00
  5m0s      1000    100.0 MB  5m1s       7m40s              20.0 GB in 0s from Jan 4 22:40:00
  1h0m0s    50      11.8 GB   31m36s     3h0m0s             60.0 GB in 10m0s from Jan 4 22:40:00
  1h0m0s    1000    100.0 MB  30m1s      1h0m12s            1.5 GB in 30m0s from Jan 4 09:00:00
```

## Use it in an agent
Build the library as above, and add its go/ folder to your module:

```sh
go mod edit -require linksizer@v0.0.0 -replace linksizer=PATH/TO/go
```

```go
package main

import (
	"fmt"
	"log"
	"time"

	"linksizer"
)

func main() {
	start := time.Date(2027, 1, 4, 23, 0, 0, 0, time.UTC)
	sizer, err := linksizer.New(linksizer.Config{
		Start:         start,
		Intervals:     []time.Duration{15 * time.Minute},
		BitsPerSecond: []int64{10e6, 100e6},
	})
	if err != nil {
		log.Fatal(err)
	}
	defer sizer.Close()

	// Push returns each day that has ended. So does Advance, for when the disks are quiet.
	days, err := sizer.Push(
		linksizer.Write{Time: start, Disk: 1, Offset: 0, Length: 9e9},
		linksizer.Write{Time: start.Add(time.Minute), Disk: 1, Offset: 0, Length: 9e9},
		linksizer.Write{Time: start.Add(time.Hour), Disk: 2, Offset: 0, Length: 4096},
	)
	if err != nil {
		log.Fatal(err)
	}
	for _, day := range days {
		for _, link := range day.Comparisons[0].Links {
			fmt.Println(link.BitsPerSecond, "bit/s sent", link.SentBytes, "and lagged by", link.Worst.Lag)
		}
	}

	final, err := sizer.Flush() // final.LastDay has the unfinished day.
	if err != nil {
		log.Fatal(err)
	}
	for _, link := range final.Backlogs[0].Links {
		fmt.Println(link.BitsPerSecond, "bit/s has", link.UnsentBytes, "unsent")
	}
}
```

```text
10000000 bit/s sent 3375000000 and lagged by 1h0m0s
100000000 bit/s sent 9000000000 and lagged by 27m0s
10000000 bit/s has 5625004096 unsent
100000000 bit/s has 4096 unsent
```

Writes must come in time order, across all disks. `go doc -all` in go/ describes every field and error, and NOTES.md has the finer rules.

With four intervals and six speeds, one core took in 150 million random writes at about 8 million a second. Memory grows with the separate ranges in each open interval, and with the batches that the slowest link hasn't delivered.

## What's proved
These hold for every call of the Stet library that returns.

- **An overwritten byte counts once.** A write marks just its own bytes on its own disk in the open interval, and an interval's batch counts each marked byte once. Where the intervals begin and end, and that every write reaches each of them, is only tested.
- **A faster link never shows a worse lag** for the same interval, in any day's report or in the final flush.
- **A link works out its lag exactly** as lag.stet defines it, and the queue that it reads loses no batch. If the link has unsent work, that lag is at least the age of its oldest undelivered batch. That each batch reaches the queue, and each lag the report, is only tested.
- **Unsent work carries across midnight.** In every day's report, carried plus changed bytes equal sent plus unsent bytes. Each day carries in exactly what the one before left, and the final flush reports exactly what its last day left. A flush with no last day is only tested.
- **A push is accepted exactly when its writes are valid,** and a push or an advance that's refused changes nothing.

## What's only tested
- Where days end, how much of a batch in flight counts as sent, drain times and bursts are compared with a slow model, in tests/model.tests.
- That no link beats its speed, and that splitting writes into different calls changes nothing, are tried on generated studies, in tests/rules.tests.
- The Go package and command have Go tests, which include concurrent callers and nine million writes. test/hosts.sh runs them.

Indexes and arithmetic are checked at run time. If a check ever fails, or an allocation does, the call returns `ErrStopped` and that study is lost.
