// Which bursts are responsible for a lag, and how they rank. None of this runs.

import ./lag { arrival_of, bytes_in }
import ./writes { SpecBatch }

// A Burst, in numbers that have no limit. `cut` is when its last interval ends.
pub spec data SpecBurst {
  first_write: Int,
  last_write: Int,
  bytes: Int,
  excess_bytes: Int,
  cut: Int,
}

// The bursts behind the last of the batches, in order of time: those since the link was last idle.
pub spec fn bursts_behind(batches: [SpecBatch], speed: Int, interval: Int) -> [SpecBurst] {
  last = batches.last() else return []
  earlier = batches[..batches.size - 1]
  has_waited = arrival_of(earlier, speed) > last.cut
  piled_up(
    bursts_behind(earlier, speed, interval),
    last,
    has_waited,
    interval,
    bytes_in(interval, speed),
  )
}

// What those bursts are once the link comes to one more batch.
pub spec fn piled_up(
  before: [SpecBurst],
  batch: SpecBatch,
  has_waited: Bool,
  interval: Int,
  capacity: Int,
) -> [SpecBurst] {
  opaque

  own = SpecBurst {
    first_write: batch.first_write,
    last_write: batch.last_write,
    bytes: batch.bytes,
    excess_bytes: max(batch.bytes - capacity, 0),
    cut: batch.cut,
  }

  if not has_waited { return [own] }
  if own.excess_bytes == 0 { return before }
  run = before.last() else return [own]
  if run.cut + interval != own.cut { return before + [own] }
  longer = SpecBurst {
    ..own,
    first_write: run.first_write,
    bytes: run.bytes + own.bytes,
    excess_bytes: run.excess_bytes + own.excess_bytes,
  }

  before[..before.size - 1] + [longer]
}

// The bursts with the most excess, largest first. Of two that tie, the earlier comes first.
pub spec fn largest(bursts: [SpecBurst], most: Int) -> [SpecBurst] {
  ranked(bursts)[..min(max(most, 0), bursts.size)]
}

pub spec fn ranked(bursts: [SpecBurst]) -> [SpecBurst] {
  claim result.size == bursts.size

  last = bursts.last() else return []
  inserted(ranked(bursts[..bursts.size - 1]), last)
}

pub spec fn inserted(bursts: [SpecBurst], added: SpecBurst) -> [SpecBurst] {
  at = bursts.count(burst => burst.excess_bytes >= added.excess_bytes)
  bursts[..at] + [added] + bursts[at..]
}

pub spec fn are_ranked(bursts: [SpecBurst]) -> Bool {
  every i in 0..bursts.size {
    every j in 0..i { bursts[j].excess_bytes >= bursts[i].excess_bytes }
  }
}

pub proof fn larger_ones_lead(bursts: [SpecBurst], excess: Int) {
  require are_ranked(bursts)

  spec count = bursts.count(burst => burst.excess_bytes >= excess)
  claim every at, burst in bursts { (burst.excess_bytes >= excess) == (at < count) }

  if bursts.size > 0 { larger_ones_lead(bursts[..bursts.size - 1], excess) }
}

pub proof fn ranking_sorts(bursts: [SpecBurst]) {
  claim are_ranked(ranked(bursts)) and is_permutation(ranked(bursts), bursts)

  if bursts.last() is some(last) {
    ranking_sorts(bursts[..bursts.size - 1])
    larger_ones_lead(ranked(bursts[..bursts.size - 1]), last.excess_bytes)
  }
}

// A burst that has dropped out of the largest can't come back, so it needn't be kept.
pub proof fn largest_are_enough(bursts: [SpecBurst], most: Int) {
  require bursts.size > 0

  spec earlier = bursts[..bursts.size - 1]
  spec last = bursts[bursts.size - 1]
  claim largest(bursts, most)
    == inserted(largest(earlier, most), last)[..min(max(most, 0), bursts.size)]

  ranking_sorts(earlier)
  larger_ones_lead(ranked(earlier), last.excess_bytes)
  larger_ones_lead(largest(earlier, most), last.excess_bytes)
}
