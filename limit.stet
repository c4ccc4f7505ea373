// What a limit on lag means, in terms of every batch since the study began. None of this runs.

import ./lag { arrival_of }
import ./writes { SpecBatch }

// The lag is over the limit from just after `start` until `end`.
pub spec data SpecBreach { start: Int, end: Int }

// The breaches up to some time, in order. A batch is the oldest one that the copy lacks from when
// the one before it arrives.
pub spec fn breaches_of(batches: [SpecBatch], speed: Int, limit: Int, until: Int) -> [SpecBreach] {
  last = batches.last() else return []
  if limit == 0 { return [] }
  earlier = batches[..batches.size - 1]
  with_stretch(
    breaches_of(earlier, speed, limit, until),
    max(arrival_of(earlier, speed), last.first_write + limit),
    min(arrival_of(batches, speed), until),
  )
}

// Adds a stretch of time over the limit, which may be empty or touch the last breach.
pub spec fn with_stretch(breaches: [SpecBreach], start: Int, end: Int) -> [SpecBreach] {
  if end <= start { return breaches }
  if breaches.last() is some(last) and last.end == start {
    return breaches[..breaches.size - 1] + [SpecBreach { start: last.start, end }]
  }

  breaches + [SpecBreach { start, end }]
}

pub spec fn time_in(breaches: [SpecBreach]) -> Int {
  breaches.sum(breach => breach.end - breach.start)
}

// The earlier one in a tie, or an empty one if there are none.
pub spec fn longest_of(breaches: [SpecBreach]) -> SpecBreach {
  last = breaches.last() else return SpecBreach { start: 0, end: 0 }
  best = longest_of(breaches[..breaches.size - 1])
  if last.end - last.start > best.end - best.start { last } else { best }
}

// Every batch arrives within the limit.
pub spec fn is_within(batches: [SpecBatch], speed: Int, limit: Int) -> Bool {
  last = batches.last() else return true
  is_within(batches[..batches.size - 1], speed, limit)
    and arrival_of(batches, speed) <= last.first_write + limit
}

// The batches up to the first one that doesn't.
pub spec fn up_to_late(batches: [SpecBatch], speed: Int, limit: Int) -> [SpecBatch] {
  if batches.size == 0 { return [] }
  earlier = batches[..batches.size - 1]
  if is_within(earlier, speed, limit) { batches } else { up_to_late(earlier, speed, limit) }
}

// The most steps of speed that are too slow, found by counting down from `steps`, or else 0.
pub spec fn slow_steps(batches: [SpecBatch], limit: Int, step: Int, steps: Int) -> Int {
  decreases steps
  claim 0 <= result <= max(steps, 0)

  if steps <= 0 { return 0 }
  if not is_within(batches, steps * step, limit) { return steps }
  slow_steps(batches, limit, step, steps - 1)
}

// The steps in the fastest speed that's sold, and that a study could list.
pub spec fn most_steps(step: Int) -> Int {
  if step < 1 { 0 } else { Int.max_value() / step }
}
