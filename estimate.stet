// Brackets the needed speed without going back over the batches.
//
// Steady writes raise the needed speed every day, while a link of that speed is never idle. Each
// sending time is rounded up, so the exact speed takes a replay of the whole backlog. But if times
// aren't rounded, adjacent batches can be summed, and each takes constant time on average. Such a
// link needs no more speed than a real one, and no less if it's charged a microsecond for each
// batch.

part proofs/estimate

import ./changes { Batch }
import ./lag { arrival_of }
import ./limit { can_follow, last_cut, most_steps, too_slow, too_slow_divides }
import ./link { byte_time }
import ./units { AnyTime, ByteCount, LagLimit, Speed, Steps }
import ./writes { SpecBatch }

pub type Overhead = Int where 0 <= it <= 1

// Some adjacent batches, and the time from the first one's cut to the cut after the last, less
// their overhead. A link of `slow` steps or fewer can't send them in that time.
data Run { bytes: ByteCount, time: AnyTime, slow: Steps }

pub type Estimate {
  pub readonly overhead: Overhead,
  pub readonly limit: LagLimit,
  pub readonly step: Speed,
  pub readonly slow: Steps = 0,  // The most steps that are too slow for the batches so far.

  // What any faster link may still be busy with, apart from the last batch. Each run needs more
  // speed than the one before, so the faster a link is, the more of the first ones it has cleared.
  runs: Deque<Run> = Deque(),
  bytes: ByteCount = 0,  // These two are the runs' totals.
  time: AnyTime = 0,
  last_bytes: ByteCount = 0,
  last_cut: AnyTime = 0,

  pub readonly history: ProofOnly<List<SpecBatch>> = proof_only([]),
}
  claim @is_bound(@slow, @history)
  claim every batch in @history { batch.bytes >= 1 }
  claim @last_cut == last_cut(@history) and @time <= @last_cut
  claim @bytes + @last_bytes <= @history.sum(batch => batch.bytes) <= Int.max_value()
  claim @bytes == bytes_of(@runs.items()) and @time == time_of(@runs.items())
  claim are_rising(@runs.items(), @step)
  claim every steps in @slow + 1..=most_steps(@step) {
    work_left(@history, steps * @step, @overhead)
      == excess_of(@runs.items(), steps * @step) + byte_time * @last_bytes
  }

// With no overhead, the number is at most the true one, and with it, at least.
pub spec fn Estimate.is_bound(self, slow: Int, batches: [SpecBatch]) -> Bool {
  exact = too_slow(batches, @limit, @step)
  slow <= most_steps(@step) and if @overhead == 0 { slow <= exact } else { slow >= exact }
}

pub fn Estimate.new(overhead: Overhead, limit: LagLimit, step: Speed) -> Estimate {
  Estimate { overhead, limit, step }
}

// What `slow` would be with one more batch.
pub fn Estimate.slow_with(self, batch: Batch) -> Steps {
  proved require can_follow(@history, batch.to_spec())
  claim result >= @slow and @is_bound(result, @history + [batch.to_spec()])

  deadline = batch.first_write + @limit
  alone = too_slow_for(batch.bytes, deadline - batch.cut - @overhead, @step)
  proof alone_is_needed(self, batch, alone)
  var slow = max(@slow, alone)

  // The batch may also have to wait for the last one, and for the runs from `first` on.
  var bytes = @bytes + @last_bytes + batch.bytes, first = 0
  var time = deadline - (@last_cut - @time) - 2 * @overhead
  loop {
    decreases @runs.size - first
    invariant @spans(batch, first, bytes, time) and max(@slow, alone) <= slow <= most_steps(@step)

    // Any faster link clears the runs that have been passed.
    invariant every at in 0..first { @runs[at].slow <= slow }
    invariant if @overhead == 0 {
      slow <= too_slow(@history + [batch.to_spec()], @limit, @step)
    }

    waiting = too_slow_for(bytes, time, @step)
    proof runs_are_needed(self, batch, first, bytes, time, waiting)
    slow = max(slow, waiting)
    if first == @runs.size or @runs[first].slow > slow {
      prove @is_bound(slow, @history + [batch.to_spec()]) by {
        if slow < most_steps(@step) { runs_are_enough(self, batch, first, bytes, time, slow) }
      }

      return slow
    }

    bytes -= @runs[first].bytes
    time -= @runs[first].time
    first += 1
  }
}

pub fn Estimate.add(edit self, batch: Batch) {
  proved require can_follow(@history, batch.to_spec())
  claim @history == old @history + [batch.to_spec()]

  @slow = @slow_with(batch)
  run = run_of(@last_bytes, batch.cut - @last_cut - @overhead, @step)
  push_run(edit @runs, run, @step)
  @bytes += run.bytes
  @time += run.time
  @last_bytes = batch.bytes
  @last_cut = batch.cut
  @history = proof_only(@history + [batch.to_spec()])

  while @runs.first() is some(first) and first.slow <= @slow {
    decreases @runs.size
    invariant @bytes == bytes_of(@runs.items()) and @time == time_of(@runs.items())
    invariant @time <= @last_cut and @bytes + @last_bytes <= @history.sum(each => each.bytes)
    invariant are_rising(@runs.items(), @step)
    invariant every steps in @slow + 1..=most_steps(@step) {
      work_left(@history, steps * @step, @overhead)
        == excess_of(@runs.items(), steps * @step) + byte_time * @last_bytes
    }

    proof cleared_run_goes(@runs.items(), @step)
    @bytes -= first.bytes
    @time -= first.time
    @runs.pop_front()
  }
}

// Adds a run, joined to those before it that need as much speed. A link that clears those clears it
// too, so one can't be idle in between and then fall behind.
fn push_run(edit runs: Deque<Run>, added: Run, step: Speed) {
  proved require are_rising(runs.items(), step), added.is_right(step)
  proved require bytes_of(runs.items()) + added.bytes <= Int.max_value()
  proved require time_of(runs.items()) + added.time <= Int.max_value()
  claim are_rising(runs.items(), step)
  claim bytes_of(runs.items()) == bytes_of((old runs).items()) + added.bytes
  claim time_of(runs.items()) == time_of((old runs).items()) + added.time
  claim every steps in 1..=most_steps(step) {
    excess_of(runs.items(), steps * step) == left_after((old runs).items(), added, steps * step)
  }

  var run = added
  while runs.last() is some(last) and last.slow >= run.slow {
    decreases runs.size
    invariant bytes_of(runs.items()) + run.bytes == bytes_of((old runs).items()) + added.bytes
    invariant time_of(runs.items()) + run.time == time_of((old runs).items()) + added.time
    invariant every steps in 1..=most_steps(step) {
      left_after(runs.items(), run, steps * step)
        == left_after((old runs).items(), added, steps * step)
    }

    joined = run_of(last.bytes + run.bytes, last.time + run.time, step)
    proof joining_changes_nothing(runs.items(), run, joined, step)
    run = joined
    runs.pop_back()
  }

  proof rising_run_adds(runs.items(), run, step)
  runs.push_back(run)
}

fn run_of(bytes: ByteCount, time: AnyTime, step: Speed) -> Run {
  claim result.bytes == bytes and result.time == time and result.is_right(step)

  Run { bytes, time, slow: too_slow_for(bytes, time, step) }
}

// The most steps that can't send some bytes in some time, of those whose speed fits in an Int.
fn too_slow_for(bytes: ByteCount, time: Int, step: Speed) -> Steps {
  proved require bytes > 0 or time >= 0
  claim divides(result, bytes, time, step)

  most = Int.max_value() / step
  if bytes == 0 { return 0 }
  if time <= 0 { return most }
  Int(min((i128(bytes) * byte_time - 1) / (i128(time) * step), most))
}
