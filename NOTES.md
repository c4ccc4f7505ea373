# Notes

## Open questions
SPEC.md is a short brief. These are the answers that the library gives until the owner says otherwise.

- **What is lag?** The age of the oldest write that the remote copy lacks, which is what a disaster at that moment would lose. An interval's changes are sent when it ends, and count as copied only once all of them have arrived. So even an endless link lags by up to one interval.
- **Whose midnight?** That of one fixed offset from UTC. Daylight saving time isn't followed, so every day has 24 hours, and after the clocks change a day ends at 01:00 or 23:00 local time.
- **May writes come out of order?** No. The agent merges its disks' writes by time, and an earlier one is refused. Counting it late would change intervals and days that were already reported.
- **How far may time jump?** By `MaxGap`, which is 366 days unless the caller changes it. That stops a timestamp that's centuries out, but not one with next year's date. Such a write is accepted, a year of empty days is reported, and every true write after it is refused as out of order. A shorter default would catch it, but would refuse a trace with a long quiet spell.
- **What is a burst?** A run of adjacent intervals that each change more than the link can send in one interval. It's responsible for a lag if the link hasn't been idle since.
- **How much of a link's speed is usable?** All of it. Protocol overhead, compression and latency are left to the caller, who passes the effective speed.

## Rules that must always hold
1. A byte that's overwritten many times within one copying interval is counted exactly once.
2. For the same interval, a faster link never shows a worse lag.
3. No work is lost or made up: what's unsent at midnight is carried into the next day, and what's left at the end is reported by the final flush.
4. A link never sends more than its speed allows, and never looks up to date while it has unsent work.
5. A call that's refused changes nothing.
6. The reports depend only on the writes, and not on how the agent splits them into calls.

## Other rules
- Intervals are counted from the local midnight at or before the start, and include their beginning but not their end. One that doesn't divide a day runs on through midnight, and its bytes count as changed on the day that it first sees them.
- A write at midnight belongs to the new day. A batch that arrives at midnight belongs to the old one.
- Every day is reported, even one with no writes. Its worst lag is the worst reached during that day, so a backlog shows in each day that it lasts.
- A batch's sending time is rounded up to a microsecond, so intervals of only a few microseconds make a link look slower than it is. A byte in flight at midnight counts on the day that it arrives.
- A write of no bytes is accepted, and only moves time on.
- The flush ends the study at the latest time given. An open interval still runs to its usual end, which the drain time and the last lag include.
- Bursts are ranked by their excess over what the link can send, with the earlier first in a tie. A burst is only counted as far as the batch that had the worst lag. Where the link kept up, that batch alone is named, with no excess. A link that catches up just as an interval ends counts as idle.
- Times are kept to the microsecond, and any nanoseconds are dropped.
- Times must be in the years 1970 to 9999, and a study's total bytes must fit in 63 bits.
- linksize takes a `-bursts` or `-max-gap` of 0 to mean the default.
- linksize exits with 2 for a bad option, before it reads the trace. It stops with 1 at a bad line or an empty trace, having printed only the days that had ended.
