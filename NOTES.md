# Notes

## Open questions
SPEC.md is a short brief. These are the answers that the library gives until the owner says otherwise.

- **What is lag?** The age of the oldest write that the remote copy lacks, which is what a disaster at that moment would lose. An interval's changes are sent when it ends, and count as copied only once all of them have arrived. So even an endless link lags by up to one interval.
- **Whose midnight?** That of one fixed offset from UTC. Daylight saving time isn't followed, so every day has 24 hours.
- **May writes come out of order?** No. The agent merges its disks' writes by time, and an earlier one is refused. Counting it late would change intervals and days that were already reported.
- **What is a burst?** A run of adjacent intervals that each change more than the link can send in one interval. It's responsible for a lag if the link hasn't been idle since.
- **How much of a link's speed is usable?** All of it. Protocol overhead, compression and latency are left to the caller, who passes the effective speed.

## Rules that must always hold
1. A byte that's overwritten many times within one copying interval is counted exactly once.
2. For the same interval, a faster link never shows a worse lag.
3. No work is lost or made up: what's unsent at midnight is carried into the next day, and what's left at the end is reported by the final flush.
4. A link never sends more than its speed allows, and never looks up to date while it has unsent work.
5. A call that's refused changes nothing.
6. The reports depend only on the writes, and not on how the agent splits them into calls.
