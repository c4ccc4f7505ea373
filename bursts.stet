// Finds the bursts of writes that put a link behind.

import ./changes { Batch }
import ./units { Interval }

// A run of adjacent intervals that each changed more than the link can send in one interval. Where
// the link kept up, it's just the one interval that was being copied, and has no excess.
pub data Burst {
  first_write: Int,
  last_write: Int,
  bytes: Int,
  excess_bytes: Int,  // What the link couldn't send at the pace that it was written.
}

// The bursts since a link was last idle. Nothing earlier can add to its lag.
pub type Pileup {
  interval: Interval,
  capacity: i128,  // The bytes that the link can send in one interval.
  max_bursts: Int,
  earlier: List<Burst> = [],  // Only the largest are kept, largest first.
  latest: Burst? = none,      // This one may still grow.
  latest_cut: Int = 0,
}

pub fn Pileup.new(interval: Interval, capacity: i128, max_bursts: Int) -> Pileup {
  Pileup { interval, capacity, max_bursts }
}

// Adds the link's next batch. `has_waited` says whether the link was still busy at the batch's cut.
pub fn Pileup.add(edit self, batch: Batch, has_waited: Bool) {
  excess_bytes = Int(max(batch.bytes - @capacity, 0))
  if not has_waited {
    @earlier.clear()
    @latest = none
  } else if excess_bytes == 0 {
    return
  }

  if edit @latest is some(burst) and batch.cut - @latest_cut == @interval {
    burst.last_write = batch.last_write
    burst.bytes += batch.bytes
    burst.excess_bytes += excess_bytes
  } else {
    @earlier = @largest()
    @latest = Burst {
      first_write: batch.first_write,
      last_write: batch.last_write,
      bytes: batch.bytes,
      excess_bytes,
    }
  }

  @latest_cut = batch.cut
}

// Returns the bursts that are responsible for the lag of the link's next batch, without adding it.
pub fn Pileup.largest_with(self, batch: Batch, has_waited: Bool) -> List<Burst> {
  var pileup = copy self
  pileup.add(batch, has_waited)
  pileup.largest()
}

// Returns the bursts with the most excess, largest first. Of two that tie, the earlier comes first.
fn Pileup.largest(self) -> List<Burst> {
  var bursts = copy @earlier
  if @latest is some(latest) {
    bursts.insert(bursts.count(burst => burst.excess_bytes >= latest.excess_bytes), latest)
  }

  if bursts.size > @max_bursts { _ = bursts.pop() }
  bursts
}
