# Replication Link Sizer

This helps you choose a network link that's fast enough to keep remote copies of your disks current. You give it the times, positions and lengths of the writes to those disks, and never their contents. It tells you how far behind a copy would have fallen on each day, at each link speed and copying interval that you're considering, and which bursts of writes were responsible. If you say how far behind the copy may fall, it also tells you what speed to buy.

It's a library that an agent written in Go calls as the writes happen. It comes with a command, `linksize`, that studies a trace of writes from a file.

It assumes that the copy works like this. At the end of each **interval**, the bytes that changed in it are queued as one **batch**, with overwrites merged. All the disks share the link, which sends the batches in order. **Lag** is the age of the oldest write whose batch hasn't wholly arrived, which is what a disaster at that moment would lose. It includes the wait for the interval to end, so even the fastest link lags by up to one interval.

## Compare some links
You need Stet, Go 1.24 or later, and a C compiler. Build the library from this folder, and then go to the Go package, where all the other examples run.

```sh
stet release linksizer.stet --lib c -o go/lib
cd go
```

Each line of a trace is `time,disk,offset,length`, as in `2027-01-04T09:00:00+01:00,1,0,1000000000`. The offset and the length are in bytes. This command studies the sample trace with two intervals, at 50 and 1,000 Mbit/s:

```sh
go run ./cmd/linksize -intervals 5m,1h -mbps 50,1000 < cmd/linksize/testdata/trace.csv
```

It prints a table for each day, and then the **final flush**, which ends the study:

```text
Final flush at 2027-01-05 01:30:00
  interval  Mbit/s  unsent    drains in  worst lag overall  bursts responsible
  5m0s      50      6.2 GB    16m36s     2h35m0s            60.0 GB in 10m0s from Jan 4 22:40:00
  5m0s      1000    100.0 MB  5m1s       7m40s              20.0 GB in 0s from Jan 4 22:40:00
  1h0m0s    50      11.8 GB   31m36s     3h0m0s             60.0 GB in 10m0s from Jan 4 22:40:00
  1h0m0s    1000    100.0 MB  30m1s      1h0m12s            1.5 GB in 30m0s from Jan 4 09:00:00
```

The first row says that a 50 Mbit/s link that copies every 5 minutes still has 6.2 GB to send when the trace ends. It would **drain**, or finish sending that, in under 17 minutes. At its worst the copy is 2 hours and 35 minutes behind, because of the 60 GB that was written from 22:40.

## Find the speed to buy
Give a limit on lag with `-limit`. If speeds aren't sold in steps of 1 Mbit/s, give the step too, as in `-step 10`.

```sh
go run ./cmd/linksize -intervals 5m,1h -mbps 50,1000 -limit 2h -max-gap 24h < cmd/linksize/testdata/trace.csv
```

Each day then also shows its time over the limit, the breaches that began in it, and the speed needed so far. The output ends with this:

```text
Against the limit of 2h0m0s, over the whole study
  interval  Mbit/s  time over  in the drain  breaches  longest
  5m0s      50      35m0s      0s            1         35m0s from Jan 5 00:50:00
  5m0s      1000    0s         0s            0         -
  1h0m0s    50      1h0m0s     10m0s         1         1h0m0s from Jan 5 00:40:00
  1h0m0s    1000    0s         0s            0         -
  interval  needed     forced by
  5m0s      64 Mbit/s  60.0 GB in 10m0s from Jan 4 22:40:00
  1h0m0s    80 Mbit/s  60.0 GB in 10m0s from Jan 4 22:40:00

To stay within 2h0m0s, buy 64 Mbit/s and copy every 5m0s.
```

A **breach** is an unbroken stretch of lag above the limit. The **needed speed** is the least multiple of the step with no breach, including the drain after the study's end, whichever speeds you list. The bursts that force it are those that first put a link one step slower over the limit. If a write waits out the limit before its interval ends, no speed will do for that interval. The command says so, and still exits with 0.

The needed speed assumes that nothing is written after the study, so it may be too slow ever to keep up. So the flush also gives each interval's **keep-up speed**, in `Backlog.KeepUp`. That's the least multiple of the step that sends the whole study's changed bytes between its start and its end, or within one interval if that's longer. If the recommended speed is below its interval's keep-up speed, or that interval has none, the command warns you, and still exits with 0. A single large write shows this:

```sh
echo 2027-01-04T09:00:00Z,1,0,1500000000 | go run ./cmd/linksize -intervals 10m -limit 30m
```

```text
Warning: the disks changed faster than 10 Mbit/s. If that goes on, keeping up takes 20 Mbit/s.
To stay within 30m0s, buy 10 Mbit/s and copy every 10m0s.
```

The keep-up speed is only the study's average, so a study should cover a whole cycle of the site's work, such as a week with its backups.

## When to set a grace
Writes must come in time order, across all disks, unless you give a **grace**. Set one if yours can arrive slightly out of order, as they do when each disk has its own collector, and make it a little longer than the most that a collector falls behind. If your writes are already sorted, leave it at zero.

```sh
go run ./cmd/linksize -intervals 10m -mbps 8 -grace 2s < cmd/linksize/testdata/late.csv
```

That trace has three writes, of which the first is the latest. The output ends with this:

```text
Final flush at 2027-01-04 09:05:02
  interval  Mbit/s  unsent    drains in  worst lag overall  bursts responsible
  10m0s     8       180.0 MB  7m58s      8m0s               180.0 MB in 2s from Jan 4 09:05:00
```

A write may be up to the grace earlier than the latest time given, though never before the start or a time that you've advanced to. A late write counts at its own time, so the reports are those of the sorted writes. The command starts its study at the earliest write.

Don't make the grace longer than you need. Each write is held in memory for the grace, and each day's report waits that long after midnight, unless you advance to midnight first. The flush returns any days that were still waiting, in `Final.Days`. An advance closes all the time before it, so an agent that advances on a timer should pass the time less the grace. An advance that comes too late, to a time at which a write would be out of order, is accepted, returns no days and changes nothing. The agent's `Start` should be no later than any collector's first write.

## Use it in an agent
`go doc -all` describes every field and error of the Go package. To use it, add its folder to your own module. These commands do that for a new module, in a temporary folder:

```sh
library=$PWD
cd "$(mktemp -d)"
go mod init agent
go mod edit -require linksizer@v0.0.0 -replace linksizer="$library"
```

Save this program there as main.go, and run it with `go run .` to get the output below it.

```go
package main

import (
	"fmt"
	"log"
	"time"

	"linksizer"
)

func main() {
	start := time.Date(2027, 1, 4, 23, 0, 0, 0, time.UTC)
	sizer, err := linksizer.New(linksizer.Config{
		Start:         start,
		Intervals:     []time.Duration{15 * time.Minute},
		BitsPerSecond: []int64{10e6, 100e6},
		Limit:         30 * time.Minute,

		// Keep this short. A wrong date within it is accepted, and every true write is then refused
		// as out of order. While the disks are quiet, call Advance more often than this.
		MaxGap: 2 * time.Hour,
	})
	if err != nil {
		log.Fatal(err)
	}
	defer sizer.Close()

	// Push returns each day that has ended. So does Advance, for when the disks are quiet.
	days, err := sizer.Push(
		linksizer.Write{Time: start, Disk: 1, Offset: 0, Length: 9e9},
		linksizer.Write{Time: start.Add(time.Minute), Disk: 1, Offset: 0, Length: 9e9},
		linksizer.Write{Time: start.Add(time.Hour), Disk: 2, Offset: 0, Length: 4096},
	)
	if err != nil {
		log.Fatal(err)
	}
	for _, day := range days {
		for _, link := range day.Comparisons[0].Links {
			fmt.Println(link.BitsPerSecond, "bit/s sent", link.SentBytes, "and lagged by", link.Worst.Lag)
		}
	}

	// final.LastDay has the unfinished day. With a Grace, final.Days may have whole ones before it.
	final, err := sizer.Flush()
	if err != nil {
		log.Fatal(err)
	}
	for _, link := range final.Backlogs[0].Links {
		fmt.Println(link.BitsPerSecond, "bit/s has", link.UnsentBytes, "unsent")
	}
	if best := final.Recommendation; best != nil {
		fmt.Println("buy", best.BitsPerSecond, "bit/s and copy every", best.Interval)
	}
}
```

```text
10000000 bit/s sent 3375000000 and lagged by 1h0m0s
100000000 bit/s sent 9000000000 and lagged by 27m0s
10000000 bit/s has 5625004096 unsent
100000000 bit/s has 4096 unsent
buy 80000000 bit/s and copy every 15m0s
```

If you use `go mod vendor`, it copies the built library too, so run it again after each new build.

## Limits to know about
- **A wrong date can ruin a study.** Time may jump ahead by up to `MaxGap`, or `-max-gap` for the command. The default of 366 days would accept a write with next year's date, and every true write after that would be refused as out of order. No default can tell a wrong date from a quiet spell, so set it as short as you can.
- **One pause longer than `MaxGap` shuts out every later write,** until the agent advances through the pause in shorter steps. With a `MaxGap` of 2 hours and a last write at 09:00, a write or an advance at 12:00 is refused as too long a jump. Advance to 11:00 first, and the write is accepted.
- **A trace that's cut inside its last number is read as if it were whole.** If a last length of 60000000 is cut short to 60, that write counts as 60 bytes, and nothing warns you.
- **A study has no memory limit.** If one of the library's allocations fails, the call returns `ErrStopped` and that study is lost, while others carry on. But a system that's out of memory may kill the agent before an allocation fails.

NOTES.md has the finer rules, such as what happens in a tie or at midnight.

## What's proved
The library's core is written in Stet, whose compiler proves that these rules hold for every sequence of calls to it. The Go package around it, and the command, are only tested. The claims are in linksizer.stet and proved.stet, and they rest on reports.stet and refusals.stet.

SPEC.md's three rules are proved:

- **An overwritten byte counts once.** A day's changed bytes count each byte of each disk once for each interval that writes it, on the day that the interval first sees it.
- **A faster link never shows a worse lag** for the same interval, in any day's report or in the final flush.
- **Unsent work carries across midnight.** In every day's report, carried plus changed bytes equal sent plus unsent bytes. Each day carries in exactly what the one before left, and the flush reports exactly what's left, even if it has no last day.

So are these rules about the reports:

- **Every field of every report follows from the config and the accepted writes,** as writes.stet (intervals and distinct bytes), lag.stet (lag, bytes sent and drain time), blame.stet (bursts), limit.stet (breaches and the needed speed) and keep_up.stet (the keep-up speed) define it. That covers each interval and speed, in each day and in the final flush.
- **Each day is reported once,** by the first call after which no write can fall in it, with no gap or overlap. With no grace, that's the call that reaches its local midnight. The flush reports the rest.
- **No link beats its speed.** A day's sent bytes are at most what the speed allows in that time, rounded up to a byte.
- **No link looks up to date with work unsent.** If it has any at midnight, that day shows a lag. If it has any at the flush, its backlog shows a lag and a drain time that isn't zero.
- **Neither the split into calls nor lateness matters.** Two studies that have taken the same writes, in any order, and reached the same time, give the same days and the same flush. Their configs must be the same but for the grace, which only changes the call that returns a day.

These are proved for a study with a limit on lag:

- **The needed speed is exact.** Study the same writes again, with the same interval, first day and offset from UTC, at any multiple of the step. At the flush's needed speed or more, no day or flush shows a lag over the limit. At less, or if no speed would do, one does. This says nothing of later writes: after a short study, the needed speed can be below the rate at which the disks keep changing.
- **The keep-up speed shows a link that's too slow.** It's the least positive multiple of the step that sends the interval's changed bytes within the study's length. The recommended speed is below it, or there's none, exactly when that link couldn't send them in that time. Printing the warning is only tested.
- **A link has a breach exactly when it shows a lag over the limit,** in some day or in the flush.
- **A faster link never shows more time over the limit** for the same interval, in any day, in the drain or in all.
- **The days' times over the limit, and the drain's, add up** to the whole study's.
- **The recommendation is the interval with the lowest needed speed,** the shorter in a tie, and there's none only if no interval has one.

These are proved of the calls themselves:

- **A write is refused as out of order exactly when** it's before the start, before a time that was advanced to, or more than the grace before the latest time given. A time outside the years 1970 to 9999 is refused as a bad time instead.
- **An advance is never refused as out of order.** It never moves time back, or lets in a write that would have been refused as out of order. If a write at its time would be, it returns no days and changes nothing.
- **The only other refusals** are for a setting or a time that's out of range, a jump of more than `MaxGap`, a negative offset or length, and a write's end or a study's total bytes that wouldn't fit in 63 bits. Those are always refused.
- **A refused call changes nothing,** and gives a true reason. One bad write refuses its whole push, and the error names only the first bad one.
- **Every call ends,** and none overflows, indexes out of range or panics.

## What's only tested
- **The definitions are only tested to mean what this page and NOTES.md say.** The proofs tie the code to writes.stet, lag.stet, blame.stet, limit.stet and keep_up.stet, and would share a mistake in them. So tests/model.tests compares whole studies with a slow model that steps through time, with several intervals at once, late writes, any offset from UTC, and numbers that have to be rounded. tests/rules.tests tries the rules on large numbers, and on random late calls.
- **The default limits and step are only tested,** as are the constants in units.stet, such as the length of a day and the last year.
- **All the Go code is only tested,** since the proofs stop at the C interface. The tests cover the conversion of each field, the lock, callers that race, the places where an agent may keep its settings and writes, the freeing of memory, and nine million writes. They also cover the command, with its warning and how it finds its start, and they run this page's `linksize` commands and its agent.
- **Memory and speed are only tested.** The tests check that overwrites, delivered batches, reports and writes older than the grace don't pile up, and that a long backlog, a large `MaxBursts`, a rising needed speed or a long grace doesn't slow each write much. The rates below were only measured by hand.

To check it all, run `stet prove --thorough` and then `stet test --thorough --scripts` in the project's top folder. The second runs the Go tests too, through test/hosts.sh. AGENTS.md says what's in each file.

## Time and memory
With four intervals and six speeds, one core took in 150 million random writes at 5 to 8 million a second, depending on the machine. Memory grows with the separate ranges in each open interval, and with the batches that the slowest link hasn't delivered. Overwrites can make a range take a few times its 16 bytes, however many of them or disks there are. An interval that's longer than a day has its ranges counted again at each midnight.

With a limit, memory also grows with the batches since a link of the needed speed was last idle, and can reach a few times their 32 bytes each. Steady writes and a fine step can keep that link busy for the whole study. Time stays in proportion to the study's length while the needed speed rises, unless the step is near or below that speed divided by the interval's microseconds. That's 7 bit/s for 400 Mbit/s and a minute, but 10 kbit/s for 10 Gbit/s and a second. With so fine a step, each day on which the speed rises may go over all the batches since that link was idle.

Without a grace, no write or day is held back, so a study spends no time or memory on late writes. With one, memory also grows with the writes within it, and can reach a few times their 32 bytes each. Thousands of writes a second stay quick to study, in whatever order they come. The command also keeps the lines that it reads while it looks for the earliest write, which are those of the first grace. For six million writes at 5,000 a second, it took 2.3 s when they were sorted, 2.6 s with a grace of 2 seconds, and 4.6 s with a minute. With a grace longer than that whole trace, it took 5.2 s and 1.4 GB.
