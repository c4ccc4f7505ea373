// What a limit on lag means, in terms of every batch since the study began. None of this runs.

import ./lag { arrival_of }
import ./need { Need }
import ./terms { Terms }
import ./writes { SpecBatch }

// The lag is over the limit from just after `start` until `end`.
pub spec data SpecBreach { start: Int, end: Int }

// The breaches up to some time, in order. A batch is the oldest one that the copy lacks from when
// the one before it arrives.
pub spec fn breaches_of(batches: [SpecBatch], speed: Int, limit: Int, until: Int) -> [SpecBreach] {
  last = batches.last() else return []
  if limit == 0 { return [] }
  earlier = batches[..batches.size - 1]
  with_stretch(
    breaches_of(earlier, speed, limit, until),
    max(arrival_of(earlier, speed), last.first_write + limit),
    min(arrival_of(batches, speed), until),
  )
}

// Adds a stretch of time over the limit, which may be empty or touch the last breach.
pub spec fn with_stretch(breaches: [SpecBreach], start: Int, end: Int) -> [SpecBreach] {
  if end <= start { return breaches }
  if breaches.last() is some(last) and last.end == start {
    return breaches[..breaches.size - 1] + [SpecBreach { start: last.start, end }]
  }

  breaches + [SpecBreach { start, end }]
}

pub spec fn time_in(breaches: [SpecBreach]) -> Int {
  breaches.sum(breach => breach.end - breach.start)
}

// The earlier one in a tie, or an empty one if there are none.
pub spec fn longest_of(breaches: [SpecBreach]) -> SpecBreach {
  last = breaches.last() else return SpecBreach { start: 0, end: 0 }
  best = longest_of(breaches[..breaches.size - 1])
  if last.end - last.start > best.end - best.start { last } else { best }
}

pub spec fn last_cut(batches: [SpecBatch]) -> Int { batches.last()?.cut else 0 }

// The batch could be a study's next one.
pub spec fn can_follow(batches: [SpecBatch], batch: SpecBatch) -> Bool {
  batch.bytes >= 1
    and batch.cut > last_cut(batches)
    and batches.sum(each => each.bytes) + batch.bytes <= Int.max_value()
}

// Every batch arrives within the limit.
pub spec fn is_within(batches: [SpecBatch], speed: Int, limit: Int) -> Bool {
  last = batches.last() else return true
  is_within(batches[..batches.size - 1], speed, limit)
    and arrival_of(batches, speed) <= last.first_write + limit
}

// The batches up to the first one that doesn't.
pub spec fn up_to_late(batches: [SpecBatch], speed: Int, limit: Int) -> [SpecBatch] {
  if batches.size == 0 { return [] }
  earlier = batches[..batches.size - 1]
  if is_within(earlier, speed, limit) { batches } else { up_to_late(earlier, speed, limit) }
}

// The needed speed is the least with no breach.
pub spec fn is_needed_speed(need: Need, batches: [SpecBatch], terms: Terms) -> Bool {
  (limit, step) = (terms.limit, terms.step)
  slow = too_slow(batches, limit, step)
  match need {
    :no_limit => limit == 0
    :impossible => limit != 0 and slow == most_steps(step)
    :speed(speed) => limit != 0 and slow < most_steps(step) and speed == (slow + 1) * step
  }
}

// The most steps of speed that are too slow, or 0 if none are.
pub spec fn too_slow(batches: [SpecBatch], limit: Int, step: Int) -> Int {
  slow_steps(batches, limit, step, most_steps(step))
}

// The same, found by counting down from some number of steps.
spec fn slow_steps(batches: [SpecBatch], limit: Int, step: Int, steps: Int) -> Int {
  decreases steps
  claim 0 <= result <= max(steps, 0)

  if steps <= 0 { return 0 }
  if not is_within(batches, steps * step, limit) { return steps }
  slow_steps(batches, limit, step, steps - 1)
}

// The steps in the fastest speed that's sold, and that a study could list.
pub spec fn most_steps(step: Int) -> Int {
  if step < 1 { 0 } else { Int.max_value() / step }
}

pub proof fn breaches_are_final(
  batches: [SpecBatch],
  speed: Int,
  limit: Int,
  until: Int,
  later: Int,
) {
  require arrival_of(batches, speed) <= until <= later
  claim breaches_of(batches, speed, limit, until) == breaches_of(batches, speed, limit, later)

  if batches.size > 0 {
    breaches_are_final(batches[..batches.size - 1], speed, limit, until, later)
  }
}

pub proof fn later_batches_add_no_breach(
  batches: [SpecBatch],
  at: Int,
  speed: Int,
  limit: Int,
  until: Int,
) {
  require 0 <= at < batches.size, until < arrival_of(batches[..at + 1], speed)
  claim breaches_of(batches, speed, limit, until)
    == breaches_of(batches[..at + 1], speed, limit, until)
  claim until < arrival_of(batches, speed)

  if at + 1 < batches.size {
    later_batches_add_no_breach(batches[..batches.size - 1], at, speed, limit, until)
  }
}

pub proof fn faster_is_within(batches: [SpecBatch], fast: Int, slow: Int, limit: Int) {
  require fast >= slow >= 1
  claim arrival_of(batches, fast) <= arrival_of(batches, slow)
  claim if is_within(batches, slow, limit) { is_within(batches, fast, limit) }

  if batches.size > 0 {
    faster_is_within(batches[..batches.size - 1], fast, slow, limit)
  }
}

// Nothing that's added later can undo a late batch.
pub proof fn lateness_stays(batches: [SpecBatch], count: Int, speed: Int, limit: Int) {
  require 0 <= count <= batches.size, not is_within(batches[..count], speed, limit)
  claim not is_within(batches, speed, limit)
  claim up_to_late(batches, speed, limit) == up_to_late(batches[..count], speed, limit)

  if count < batches.size {
    lateness_stays(batches[..batches.size - 1], count, speed, limit)
  }
}

// The steps that are too slow are just the first few.
pub proof fn too_slow_divides(batches: [SpecBatch], limit: Int, step: Int, steps: Int) {
  require step >= 1
  claim if 1 <= steps <= most_steps(step) {
    is_within(batches, steps * step, limit) == (steps > too_slow(batches, limit, step))
  }

  if 1 <= steps <= most_steps(step) {
    slow_steps_divide(batches, limit, step, most_steps(step), steps)
  }
}

proof fn slow_steps_divide(batches: [SpecBatch], limit: Int, step: Int, most: Int, steps: Int) {
  require step >= 1, 1 <= steps <= most
  decreases most
  claim is_within(batches, steps * step, limit) == (steps > slow_steps(batches, limit, step, most))

  faster_is_within(batches, most * step, steps * step, limit)
  if steps < most { slow_steps_divide(batches, limit, step, most - 1, steps) }
}

pub proof fn too_slow_only_rises(batches: [SpecBatch], batch: SpecBatch, limit: Int, step: Int) {
  require step >= 1
  claim too_slow(batches, limit, step) <= too_slow(batches + [batch], limit, step)

  slow = too_slow(batches, limit, step)
  too_slow_divides(batches, limit, step, slow)
}
