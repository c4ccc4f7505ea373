# Notes

## Open questions
None.

## Rules that must always hold
1. A byte that's overwritten many times within one copying interval is counted exactly once.
2. For the same interval, a faster link never shows a worse lag.
3. No work is lost or made up: what's unsent at midnight is carried into the next day, and what's left at the end is reported by the final flush.
4. A link never sends more than its speed allows, and never looks up to date while it has unsent work.
5. A call that's refused changes nothing.
6. The reports depend only on the writes, and not on how the agent splits them into calls, or on the order in which they're accepted.
7. The needed speed is exact. The same writes, studied with that speed listed, never show a lag over the limit. One step slower, they do.
8. For the same interval, a faster link never shows more time over the limit.
9. The days' times over the limit, and the drain's, add up to the whole study's.
10. A write is refused as out of order just when it's before the study's start, before a time that the agent has advanced to, or more than the grace before the latest time given.
11. Without a grace, no write or day is held back, so a study spends no time or memory on late writes.
12. No valid setting or write crashes an agent, wherever the agent keeps it.
13. An advance is never refused as out of order, and never moves time back or lets in a write that would have been refused as out of order.
14. The command warns exactly when the link that it recommends is too slow to send the study's changed bytes within the study's length.

## Other rules
- Lag is the age of the oldest write that the remote copy lacks, which is what a disaster at that moment would lose. An interval's changes are sent when it ends, and count as copied only once all of them have arrived. So even an endless link lags by up to one interval.
- A burst is a run of adjacent intervals that each change more than the link can send in one interval. It's responsible for a lag if the link hasn't been idle since.
- All of a link's speed is usable. Protocol overhead, compression and latency are left to the caller, who passes the effective speed.
- Midnight is that of one fixed offset from UTC. Daylight saving time isn't followed, so every day has 24 hours, and after the clocks change a day ends at 01:00 or 23:00 local time.
- Without a grace, writes must come in order, across all disks.
- Time may jump by `MaxGap` from the latest time given, or from the start if there's none. That's 366 days unless the caller changes it. A wrong date within that is accepted, the days up to it are reported, and every true write after it is refused as out of order.
- Intervals are counted from the local midnight at or before the start, and include their beginning but not their end. One that doesn't divide a day runs on through midnight, and its bytes count as changed on the day that it first sees them.
- A write at midnight belongs to the new day. A batch that arrives at midnight belongs to the old one.
- Every day is reported, even one with no writes. Its worst lag is the worst reached during that day, so a backlog shows in each day that it lasts.
- A batch's sending time is rounded up to a microsecond, so intervals of only a few microseconds make a link look slower than it is. A byte in flight at midnight counts on the day that it arrives.
- A write of no bytes is accepted, and only moves time on. Unlike an advance, it can be refused as out of order.
- The flush ends the study at the latest time given. An open interval still runs to its usual end, which the drain time and the last lag include.
- Bursts are ranked by their excess over what the link can send, with the earlier first in a tie. A burst is only counted as far as the batch that had the worst lag. Where the link kept up, that batch alone is named, with no excess. A link that catches up just as an interval ends counts as idle.
- Times are kept to the microsecond, and any nanoseconds are dropped.
- Times must be in the years 1970 to 9999, and one that isn't is refused for that, even if it's also out of order. A study's total bytes must fit in 63 bits.
- linksize takes a `-bursts` or `-max-gap` of 0 to mean the default.
- linksize exits with 2 for a bad option, before it reads the trace. It stops with 1 at a bad line or an empty trace, having printed only the days that no write could still change.

### With a limit on lag
- The limit is in whole microseconds, and zero means none. The step is in whole bits per second, and zero means 1 Mbit/s. A negative or fractional one is refused, and a bad step is refused even with no limit.
- A lag equal to the limit is within it. A breach is an unbroken stretch above it, and two that touch are one.
- Each day gives a link's time over the limit, and the breaches that began in it. One that crosses midnight is counted once, and its time is split. One that begins at midnight belongs to the new day, and one that begins just as the study ends belongs to the drain.
- The flush gives the whole study's time over, its number of breaches and the longest, the earlier in a tie. These include the drain, whose share of the time is given too.
- An interval's needed speed is the least positive multiple of the step with no breach, drain included. The listed speeds have no bearing on it. Each day gives it as if nothing were written from that day's end on.
- The flush names the bursts that force the needed speed: those responsible for the lag of the first batch that would arrive over the limit on a link one step slower. If one step is enough, it names none.
- If no multiple of the step that fits in 63 bits would do, that interval has no speed and no bursts. That isn't an error.
- The recommendation is the interval with the lowest needed speed, the shorter in a tie, or none if no interval has one.
- The flush gives each interval's keep-up speed: the least positive multiple of the step that sends its changed bytes, for the whole study, within the study's length. That runs from the start to the end, and counts as one interval if it's shorter. If no multiple that fits in 63 bits would do, there's none. It doesn't depend on whether the interval has a needed speed, and has no bearing on the recommendation.
- Memory may also grow with the batches since a link of the needed speed was last idle, but not with the whole study. Time stays in proportion to the study's length, also when the needed speed keeps rising, unless the step is very fine.
- The needed speed stays exact, even where a very fine step costs more time. If a microsecond for each batch changes that speed, a day on which it rises goes over all the batches since its link was idle. That takes a step near or below the speed divided by the interval's microseconds, which is 7 bit/s for 400 Mbit/s and a minute.
- linksize prints speeds exactly, and rounds times over the limit as it does lags. It ends with the recommendation, and exits with 0 whether or not the limit can be met, or the link can keep up.
- If the recommended interval has no keep-up speed, the warning ends with "no speed will keep up". With no recommendation, there's no warning.

### With a grace
- The grace is in whole microseconds, and zero means none. A negative or fractional one is refused.
- The latest time given includes the earlier writes of the same push, and writes of no bytes. A late write or advance never moves it back.
- A late write counts at its own time, in that time's interval and day.
- So a day is reported once no write can still fall in it: when the latest time given is a whole grace past its midnight, or the agent advances to that midnight or later. The flush reports any whole days that were still waiting, before the unfinished one.
- An advance gets no grace after it. Even a late one rules out every write before it.
- Memory may also grow with the writes that are within the grace. Thousands of writes a second stay quick to study, in whatever order they come.
- linksize starts its study at the trace's earliest write, and the first line's offset from UTC decides when midnight is. The first line is never too long a jump, even if it's more than `-max-gap` after that start.
