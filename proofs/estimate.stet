// Why summing runs of batches brackets the speed that limit.stet defines. Work is counted in bits
// times a million, so that a link does `speed` of it in each microsecond.

part of estimate

// What a link with no rounding has left to do at the last cut, including that batch.
spec fn work_left(batches: [SpecBatch], speed: Int, overhead: Int) -> Int {
  last = batches.last() else return 0
  earlier = batches[..batches.size - 1]
  time = last.cut - last_cut(earlier) - overhead
  max(work_left(earlier, speed, overhead) - time * speed, 0) + byte_time * last.bytes
}

spec fn excess(bytes: Int, time: Int, speed: Int) -> Int { byte_time * bytes - time * speed }

// Just the first `slow` steps can't send the bytes in the time.
spec fn divides(slow: Int, bytes: Int, time: Int, step: Int) -> Bool {
  slow <= most_steps(step) and every steps in 1..=most_steps(step) {
    (steps <= slow) == (excess(bytes, time, steps * step) > 0)
  }
}

spec fn Run.is_right(self, step: Int) -> Bool { divides(@slow, @bytes, @time, step) }

spec fn are_rising(runs: [Run], step: Int) -> Bool {
  (every run in runs { run.is_right(step) }) and every i in 0..runs.size {
    every j in 0..i { runs[j].slow < runs[i].slow }
  }
}

spec fn bytes_of(runs: [Run]) -> Int { runs.sum(run => Int(run.bytes)) }
spec fn time_of(runs: [Run]) -> Int { runs.sum(run => Int(run.time)) }

// What a link has left to do after some rising runs.
spec fn excess_of(runs: [Run], speed: Int) -> Int {
  claim result >= 0

  last = runs.last() else return 0
  excess_of(runs[..runs.size - 1], speed) + max(excess(last.bytes, last.time, speed), 0)
}

// The same, after one more run of any kind.
spec fn left_after(runs: [Run], run: Run, speed: Int) -> Int {
  max(excess_of(runs, speed) + excess(run.bytes, run.time, speed), 0)
}

// Rounding adds less than a microsecond to each batch.
proof fn rounding_is_bracketed(batches: [SpecBatch], speed: Int) {
  require speed >= 1, every batch in batches { batch.bytes >= 1 }

  spec real = (arrival_of(batches, speed) - last_cut(batches)) * speed
  claim work_left(batches, speed, 0) <= real <= work_left(batches, speed, 1) + speed

  if batches.last() is some(last) {
    earlier = batches[..batches.size - 1]
    rounding_is_bracketed(earlier, speed)
  }
}

// A link has no less left than the runs from any point on give it, and just that if it clears those
// before and none after.
proof fn excess_from(runs: [Run], first: Int, step: Int, steps: Int) {
  require 0 <= first <= runs.size, 1 <= steps <= most_steps(step)
  require every run in runs { run.is_right(step) }

  spec rest = excess(bytes_of(runs[first..]), time_of(runs[first..]), steps * step)
  claim excess_of(runs, steps * step) >= rest
  claim if every at, run in runs { (at < first) == (run.slow < steps) } {
    excess_of(runs, steps * step) == rest
  }

  if runs.last() is some(last) {
    prove last.is_right(step)
    excess_from(runs[..runs.size - 1], min(first, runs.size - 1), step, steps)
  }
}

proof fn cleared_run_goes(runs: [Run], step: Int) {
  require runs.size > 0, runs[0].is_right(step)
  claim every steps in runs[0].slow + 1..=most_steps(step) {
    excess_of(runs[1..], steps * step) == excess_of(runs, steps * step)
  }

  if runs.size > 1 { cleared_run_goes(runs[..runs.size - 1], step) }
}

proof fn joining_changes_nothing(runs: [Run], run: Run, joined: Run, step: Int) {
  require runs.size > 0, are_rising(runs, step), run.is_right(step)

  spec last = runs[runs.size - 1]

  require last.slow >= run.slow
  require joined.bytes == last.bytes + run.bytes, joined.time == last.time + run.time

  claim every steps in 1..=most_steps(step) {
    left_after(runs[..runs.size - 1], joined, steps * step) == left_after(runs, run, steps * step)
  } by {
    excess_from(runs, runs.size, step, steps)
  }
}

proof fn rising_run_adds(runs: [Run], run: Run, step: Int) {
  require are_rising(runs, step), run.is_right(step)
  require if runs.last() is some(last) { last.slow < run.slow }
  claim are_rising(runs + [run], step)
  claim every steps in 1..=most_steps(step) {
    excess_of(runs + [run], steps * step) == left_after(runs, run, steps * step)
  }
}

// What a link with no rounding still has to do at a batch's deadline, if it goes on working.
spec fn Estimate.overrun(self, batch: Batch, speed: Int) -> Int {
  work_left(@history + [batch.to_spec()], speed, @overhead)
    - (batch.first_write + @limit - batch.cut - @overhead) * speed
}

proof fn overrun_decides(estimate: Estimate, batch: Batch, steps: Int) {
  require batch.bytes >= 1, estimate.slow < steps <= most_steps(estimate.step)

  spec overrun = estimate.overrun(batch, steps * estimate.step)
  spec all = estimate.history + [batch.to_spec()]
  spec exact = too_slow(all, estimate.limit, estimate.step)
  claim if estimate.overhead == 0 and overrun > 0 { steps <= exact }
  claim if estimate.overhead == 1 and overrun <= 0 { steps > exact }

  rounding_is_bracketed(all, steps * estimate.step)
  too_slow_divides(estimate.history, estimate.limit, estimate.step, steps)
  too_slow_divides(all, estimate.limit, estimate.step, steps)
}

// The batch either finds the link idle, or waits for the last batch and the runs.
proof fn overrun_has_two_causes(estimate: Estimate, batch: Batch, steps: Int) {
  require estimate.slow < steps <= most_steps(estimate.step)

  spec speed = steps * estimate.step
  spec deadline = batch.first_write + estimate.limit - estimate.overhead
  claim estimate.overrun(batch, speed) == max(
    excess(batch.bytes, deadline - batch.cut, speed),
    excess_of(estimate.runs.items(), speed) + excess(
      estimate.last_bytes + batch.bytes,
      deadline - estimate.last_cut - estimate.overhead,
      speed,
    ),
  )
}

proof fn alone_is_needed(estimate: Estimate, batch: Batch, slow: Int) {
  require batch.bytes >= 1
  require divides(
    slow,
    batch.bytes,
    batch.first_write + estimate.limit - batch.cut - estimate.overhead,
    estimate.step,
  )
  claim if estimate.overhead == 0 {
    max(slow, estimate.slow)
      <= too_slow(estimate.history + [batch.to_spec()], estimate.limit, estimate.step)
  }

  if slow > estimate.slow {
    overrun_has_two_causes(estimate, batch, slow)
    overrun_decides(estimate, batch, slow)
  }
}

// These are what there is to send from one of the runs on, and the time until the batch's deadline.
spec fn Estimate.spans(self, batch: Batch, first: Int, bytes: Int, time: Int) -> Bool {
  0 <= first <= @runs.size
    and bytes == bytes_of(@runs.items()[first..]) + @last_bytes + batch.bytes
    and time
      == time_of(@runs.items()[first..]) + batch.first_write + @limit - @last_cut - 2 * @overhead
}

proof fn runs_are_needed(
  estimate: Estimate,
  batch: Batch,
  first: Int,
  bytes: Int,
  time: Int,
  slow: Int,
) {
  require batch.bytes >= 1, estimate.spans(batch, first, bytes, time)
  require divides(slow, bytes, time, estimate.step)
  claim if estimate.overhead == 0 and slow > estimate.slow {
    slow <= too_slow(estimate.history + [batch.to_spec()], estimate.limit, estimate.step)
  }

  if slow > estimate.slow {
    excess_from(estimate.runs.items(), first, estimate.step, slow)
    overrun_has_two_causes(estimate, batch, slow)
    overrun_decides(estimate, batch, slow)
  }
}

proof fn runs_are_enough(
  estimate: Estimate,
  batch: Batch,
  first: Int,
  bytes: Int,
  time: Int,
  slow: Int,
) {
  require batch.bytes >= 1, estimate.spans(batch, first, bytes, time)
  require estimate.slow <= slow < most_steps(estimate.step)
  require every at, run in estimate.runs.items() { (at < first) == (run.slow <= slow) }

  spec speed = (slow + 1) * estimate.step

  require excess(bytes, time, speed) <= 0
  require excess(
    batch.bytes,
    batch.first_write + estimate.limit - batch.cut - estimate.overhead,
    speed,
  ) <= 0

  claim if estimate.overhead == 1 {
    slow >= too_slow(estimate.history + [batch.to_spec()], estimate.limit, estimate.step)
  }

  excess_from(estimate.runs.items(), first, estimate.step, slow + 1)
  overrun_decides(estimate, batch, slow + 1)
}
