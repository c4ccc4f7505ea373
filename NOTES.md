# Notes

## Open questions
None.

## Rules that must always hold
1. A byte that's overwritten many times within one copying interval is counted exactly once.
2. For the same interval, a faster link never shows a worse lag, or more time over the limit.
3. No work is lost or made up: what's unsent at midnight is carried into the next day, and what's left at the end is reported by the final flush.
4. A link never sends more than its speed allows, and never looks up to date while it has unsent work.
5. A call that's refused changes nothing.
6. The reports depend only on the writes, and not on how the agent splits them into calls, or on the order in which they're accepted.
7. The needed speed is exact, however fine the step. The same writes, studied with that speed listed, never show a lag over the limit. One step slower, they do.
8. The days' times over the limit, and the drain's, add up to the whole study's.
9. A write is refused as out of order just when it's before the study's start, before a time that the agent has advanced to, or more than the grace before the latest time given. That's the latest for any disk, and it counts advances, writes of no bytes and the earlier writes of the same push.
10. An advance is never refused as out of order, and never moves time back or lets in a write that would have been refused as out of order.
11. No valid setting or write crashes an agent, wherever the agent keeps it.
12. The command warns exactly when the link that it recommends is too slow to send the study's changed bytes within the study's length.

## Other rules
These are the ones that neither SPEC.md nor README.md gives.

### Settings and times
- The limit and the grace are in whole microseconds, and the step is in whole bits per second. A negative or fractional one is refused, and a bad step is refused even with no limit. Zero means no limit, no grace or the default step.
- Times are kept to the microsecond, and any nanoseconds are dropped.
- A jump is measured from the latest time given, or from the start if there's none. If a wrong date is within `MaxGap`, the days up to it are reported.
- A write of no bytes is accepted if its time is, and only moves time on.

### Days and intervals
- Midnight is that of one fixed offset from UTC. Daylight saving time isn't followed, so every day has 24 hours, and after the clocks change a day ends at 01:00 or 23:00 local time.
- Intervals are counted from the local midnight at or before the start, and include their beginning but not their end. One that doesn't divide a day runs on through midnight.
- A write at midnight belongs to the new day. A batch that arrives at midnight belongs to the old one, and a byte in flight at midnight counts on the day that it arrives.
- Every day is reported, even one with no writes. Its worst lag is the worst reached during that day, so a backlog shows in each day that it lasts.
- The flush ends the study at the latest time given. An open interval still runs to its usual end, which the drain time and the last lag include.

### Links and bursts
- All of a link's speed is usable. Protocol overhead, compression and latency are left to the caller, who passes the effective speed.
- A batch's sending time is rounded up to a microsecond, so intervals of only a few microseconds make a link look slower than it is.
- A burst is a run of adjacent intervals that each change more than the link can send in one interval. It's responsible for a lag if the link hasn't been idle since. A link that catches up just as an interval ends counts as idle.
- Bursts are ranked by their excess over what the link can send, with the earlier first in a tie. A burst is only counted as far as the batch that had the worst lag. Where the link kept up, that batch alone is named, with no excess.

### With a limit on lag
- A lag equal to the limit is within it, and two breaches that touch are one.
- A breach that crosses midnight is counted once, and its time is split. One that begins at midnight belongs to the new day, and one that begins just as the study ends belongs to the drain.
- The flush's time over, number of breaches and longest breach include the drain. The longest is the earlier in a tie.
- Each day gives the needed speed as if nothing were written from that day's end on. That speed is at least one step, and if one step is enough, no bursts force it.
- If no multiple of the step that fits in 63 bits would do, an interval has no needed speed and no bursts that force it, or no keep-up speed. That isn't an error, and an interval may have either speed without the other.

### The command
- The first line's offset from UTC decides when midnight is. That line is never too long a jump, even if it's more than `-max-gap` after the earliest write.
- A `-bursts` or `-max-gap` of 0 means the default.
- It exits with 2 for a bad option, before it reads the trace. It stops with 1 at a bad line or an empty trace, having printed only the days that no write could still change.
- With a limit, it prints speeds exactly, and rounds times over the limit as it does lags.
- If the recommended interval has no keep-up speed, the warning ends with "no speed will keep up". With no recommendation, there's no warning.
