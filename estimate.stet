// Brackets the needed speed without going back over the batches.
//
// Steady writes raise the needed speed every day, while a link of that speed is never idle. Each
// sending time is rounded up, so the exact speed takes a replay of the whole backlog. But if times
// aren't rounded, adjacent batches can be summed, and each takes constant time on average. Such a
// link needs no more speed than a real one, and no less if it's charged a microsecond for each
// batch.

import ./changes { Batch }
import ./link { byte_time }
import ./units { AnyTime, ByteCount, LagLimit, Speed, Steps }

pub type Overhead = Int where 0 <= it <= 1

// Some adjacent batches, and the time from the first one's cut to the cut after the last, less
// their overhead. A link of `slow` steps or fewer can't send them in that time.
data Run { bytes: ByteCount, time: AnyTime, slow: Steps }

pub type Estimate {
  pub readonly overhead: Overhead,
  pub readonly limit: LagLimit,
  pub readonly step: Speed,
  pub readonly slow: Steps = 0,  // The most steps that are too slow for the batches so far.

  // What any faster link may still be busy with, apart from the last batch. Each run needs more
  // speed than the one before, so the faster a link is, the more of the first ones it has cleared.
  runs: Deque<Run> = Deque(),
  bytes: ByteCount = 0,  // These two are the runs' totals.
  time: AnyTime = 0,
  last_bytes: ByteCount = 0,
  last_cut: AnyTime = 0,
}

pub fn Estimate.new(overhead: Overhead, limit: LagLimit, step: Speed) -> Estimate {
  Estimate { overhead, limit, step }
}

// What `slow` would be with one more batch.
pub fn Estimate.slow_with(self, batch: Batch) -> Steps {
  deadline = batch.first_write + @limit
  var bytes = @bytes + @last_bytes + batch.bytes
  var time = deadline - (@last_cut - @time) - 2 * @overhead
  alone = too_slow_for(batch.bytes, deadline - batch.cut - @overhead, @step)
  var slow = max(max(@slow, alone), too_slow_for(bytes, time, @step))
  for run in @runs {
    if run.slow > slow { break }
    bytes -= run.bytes
    time -= run.time
    slow = max(slow, too_slow_for(bytes, time, @step))
  }

  slow
}

pub fn Estimate.add(edit self, batch: Batch) {
  @slow = @slow_with(batch)

  var run = run_of(@last_bytes, batch.cut - @last_cut - @overhead, @step)
  @bytes += run.bytes
  @time += run.time
  while @runs.last() is some(last) and last.slow >= run.slow {
    run = run_of(last.bytes + run.bytes, last.time + run.time, @step)
    @runs.pop_back()
  }

  @runs.push_back(run)
  while @runs.first() is some(first) and first.slow <= @slow {
    @bytes -= first.bytes
    @time -= first.time
    @runs.pop_front()
  }

  @last_bytes = batch.bytes
  @last_cut = batch.cut
}

fn run_of(bytes: ByteCount, time: AnyTime, step: Speed) -> Run {
  Run { bytes, time, slow: too_slow_for(bytes, time, step) }
}

// The most steps that can't send some bytes in some time, of those whose speed fits in an Int.
fn too_slow_for(bytes: ByteCount, time: Int, step: Speed) -> Steps {
  most = Int.max_value() / step
  if bytes == 0 { return 0 }
  if time <= 0 { return most }
  Int(min((i128(bytes) * byte_time - 1) / (i128(time) * step), most))
}
