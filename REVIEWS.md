# Reviews

## 2027-01-09, at 456a4c5
**No bug was found in the program.** README.md misled in a few places, which are listed last.

### What was tried
- 6,000 random studies through the Go package, against a new model written from NOTES.md. Every field of every day and flush matched, as did each refusal and the call that returned each day. They had late writes and advances, ties, midnights, offsets of almost a day, intervals from 1 µs to 50 hours, speeds from 1 bit/s to the largest, and petabyte writes.
- 1,500 shuffled traces with mixed offsets through `linksize -grace`. Each printed what the sorted trace does, or blamed the right line.
- Odd traces and options: a byte-order mark, a header, CR LF, a line cut short, an open quote, a leap second, the years 1970 and 9999, the largest write, and many ways to spell a duration or a speed. Each was read sensibly or refused with a message, but for the cut in 4 below.
- Eight racing collectors against the sorted writes, 120,000 short studies under constant garbage collection, 100,000 studies open at once, and README's example as a module of its own.
- Time and memory, for three million writes in six patterns of offsets, tied or reversed within a grace, half a million disks, an unlimited `MaxBursts`, and up to 35 million batches with a limit.

### For the owner to decide
The first three follow the rules as they're written, but could hurt a user.

1. **The speed to buy can be too slow ever to keep up.** Write 750 MB of new data each minute, which is 100 Mbit/s, for two hours from 09:00, with `-intervals 5m -limit 2h`. linksize says to buy 53 Mbit/s, and after ten such hours it says 85. The needed speed assumes that writing stops when the study does, and nothing warns that the link was still falling behind.
2. **Advancing on a timer, as README advises, is often refused.** With a grace of 2 s and 7,000 writes a second, `Advance(tick.Add(-grace))` with a ticker's own time gave `ErrOutOfOrder` for 173 of 199 ticks, since a write had come after the tick. With `time.Now()` none was refused in that run, though the same race is open. An advance within the first grace after `Start` is refused too. Nothing is lost, unless the agent stops at any error, as README's example does.
3. **A wrong year on the last line goes unnoticed.** `2027-01-04T09:05:00Z,1,0,9000000000` and then `2028-01-04T09:05:01Z,1,0,1`, with `-intervals 10m -mbps 8`, print 366 days and exit with 0. The flush shows 1 B unsent, where the true date would show 9 GB. README warns of the default `MaxGap`.
4. **A trace that's cut inside its last number is accepted.** A last line of `2027-01-04T09:05:00Z,1,0,60`, with no newline, counts as 60 bytes. CSV allows such a line, so refusing it has a cost too.
5. **Two known costs can reach a minute.** A steady 10 Gbit/s with 1 s intervals, a limit of 1 hour and a step of 1 kbit/s took 4, 14 and 55 s for 30, 60 and 120 days. With the default step, the first two took 1.2 and 2.4 s. And three million ranges in a year-long interval took 47 s to pass 360 quiet days.
6. **An agent that runs `go mod vendor` can't build.** It stops with "lib/linksizer.h: No such file or directory". README's way, with `-replace` alone, works.

### Where README.md misled
These are corrected in the next commit.

- It called the needed speed exact for "the same writes and interval". The claim also needs the same first midnight, and that matters. For 1,500 MB at 09:00 UTC, with `-intervals 1h -limit 65m`, it's 40 Mbit/s, but it's 6 if that time is written as `14:30:00+05:30`. It also didn't say that the proof covers no later writes, as in 1 above.
- It said that time stays in proportion "unless the step is as fine as a few bits a second". In 5 above it doesn't at 1 kbit/s. NOTES.md has the right threshold, and the ticket accepts the cost.
- "A push is refused for its first bad write alone" could be read as keeping the push's other writes. None are kept.

## 2027-01-09, again, at a378044
**One bug was found.** This review looked where the one above didn't: at how a caller's Go values cross into C, at other ways to build, and at the numbers that the command prints. It didn't check what README.md calls proved.

### The bug
**`New` panics on a valid config, if the speeds are a slice of an array in the caller's own struct.**

```go
var site = struct {
	Name   string
	Speeds [2]int64
}{"london", [2]int64{10e6, 100e6}}

func main() {
	_, err := linksizer.New(linksizer.Config{
		Start:         time.Date(2027, 1, 4, 0, 0, 0, 0, time.UTC),
		Intervals:     []time.Duration{10 * time.Minute},
		BitsPerSecond: site.Speeds[:],
	})
	fmt.Println(err)
}
```

- **The right answer** is a study, and `<nil>`. Every setting is in range, and nothing in README.md or `go doc` limits where the slice may come from. A copy of the same two speeds is accepted.
- **What it did:** the agent died with exit code 2 and `panic: runtime error: argument of cgo function has Go pointer to unpinned Go pointer`, at go/sizer.go:110. That was with Go 1.26.8 and no flags.
- It also panics if the struct is a local variable that `json.Unmarshal` filled from `{"Name":"london","Speeds":[10000000,100000000]}`. It doesn't for a local struct literal, a global array by itself, or a field of type `[]int64`. The command isn't affected.

### What else was tried
- 2,000 random traces through `linksize -limit`, against a new model. The flush's printed unsent bytes, drain time, worst lag overall, time over, needed speed and recommendation all matched, with their rounding.
- Calls from every depth of a growing goroutine stack, an empty push, changing the config's slices after `New`, and six callers racing to push, flush and close. No accepted byte was lost.
- Builds with `-race`, `checkptr`, `cgocheck2`, `-buildmode=pie`, `-trimpath` and static linking, and from a folder with a space in its name.
- Really running out of address space. That study got `ErrStopped`, and another carried on.
- A full output device, closed input, a folder as input, gzip, UTF-16, CR alone, and the command piped into itself. Each exits with 1 and a message. The same trace twice is refused, or within a grace doubles only the bytes written. A trace across a change of the clocks prints the same under four values of `TZ`.
- Time and memory, for disk numbers that differ only in their high bits, 60 intervals by 500 speeds, 240 days of steady writes with a limit, 200 days of backlog with 1,000 bursts named, and 150 million writes to a changing set of disks.

### For the owner to decide
These follow the rules as they're written. The six from the review above are still open.

1. **One pause longer than `MaxGap` shuts out every later write.** With README's `MaxGap` of 2 hours, write at 09:00 and resume at 12:00, as after a suspended machine. A day of writes and advances, one of each a minute, were then all refused. Advancing through the pause in short steps revives the study, but README.md doesn't say so. An agent that only logs its errors would flush a study that ended at 09:00.
2. **Overwrites do take memory when there are many disks.** 20,000 disks that each write one block, with intervals of 5m, 15m, 1h and 4h, peak at 16 MB. If each overwrites that block 1,000 times in the same five minutes, they peak at 1.5 GB, or about 18 kB for each disk and interval. README.md says that memory grows with the separate ranges, which are the same in both.
