// Finds the bursts of writes that put a link behind.

import ./blame { SpecBurst, inserted, largest, largest_are_enough, piled_up }
import ./changes { Batch }
import ./units { AnyTime, Interval }

// A run of adjacent intervals that each changed more than the link can send in one interval. Where
// the link kept up, it's just the one interval that was being copied, and has no excess.
pub data Burst {
  first_write: Int,
  last_write: Int,
  bytes: Int,
  excess_bytes: Int,  // What the link couldn't send at the pace that it was written.
}

spec fn Burst.matches(self, other: SpecBurst) -> Bool {
  @first_write == other.first_write
    and @last_write == other.last_write
    and @bytes == other.bytes
    and @excess_bytes == other.excess_bytes
}

pub spec fn all_match(bursts: [Burst], others: [SpecBurst]) -> Bool {
  bursts.size == others.size and every at, burst in bursts { burst.matches(others[at]) }
}

// The bursts since a link was last idle. Nothing earlier can add to its lag.
pub type Pileup {
  pub readonly interval: Interval,
  pub readonly capacity: i128,  // The bytes that the link can send in one interval.
  pub readonly max_bursts: Int,
  earlier: List<Burst> = [],  // Only the largest are kept, largest first.
  latest: Burst? = none,      // This one may still grow.
  latest_cut: AnyTime = 0,
  pub readonly all: ProofOnly<List<SpecBurst>> = proof_only([]),
}
  claim @capacity >= 0
  claim if @latest is some(latest) { 0 <= latest.excess_bytes <= latest.bytes }
  claim match @latest {
    some(latest) => @all.last() is some(last)
      and latest.matches(last)
      and @latest_cut == last.cut
      and all_match(@earlier, largest(@all[..@all.size - 1], @max_bursts))
    none => @all == [] and @earlier == []
  }

pub fn Pileup.new(interval: Interval, capacity: i128, max_bursts: Int) -> Pileup {
  proved require capacity >= 0

  Pileup { interval, capacity, max_bursts }
}

pub spec fn Pileup.latest_bytes(self) -> Int { @latest?.bytes else 0 }

// Adds the link's next batch. `has_waited` says whether the link was still busy at the batch's cut.
pub fn Pileup.add(edit self, batch: Batch, has_waited: Bool) {
  proved require @latest_bytes() + batch.bytes <= Int.max_value()
  claim @latest_bytes() <= (old self).latest_bytes() + batch.bytes
  spec after = piled_up(old @all, batch.to_spec(), has_waited, old @interval, old @capacity)
  claim @all == after

  excess_bytes = Int(max(batch.bytes - @capacity, 0))
  if not has_waited {
    @earlier.clear()
    @latest = none
    @all = proof_only([])
  } else if excess_bytes == 0 {
    return
  }

  if edit @latest is some(burst) and batch.cut - @latest_cut == @interval {
    burst.last_write = batch.last_write
    burst.bytes += batch.bytes
    burst.excess_bytes += excess_bytes
  } else {
    @earlier = @largest()
    @latest = Burst {
      first_write: batch.first_write,
      last_write: batch.last_write,
      bytes: batch.bytes,
      excess_bytes,
    }
  }

  @latest_cut = batch.cut
  @all = proof_only(after)
}

// Returns the bursts that are responsible for the lag of the link's next batch, without adding it.
pub fn Pileup.largest_with(self, batch: Batch, has_waited: Bool) -> List<Burst> {
  proved require @latest_bytes() + batch.bytes <= Int.max_value()
  spec after = piled_up(@all, batch.to_spec(), has_waited, @interval, @capacity)
  claim all_match(result, largest(after, @max_bursts))

  var pileup = copy self
  pileup.add(batch, has_waited)
  pileup.largest()
}

// Returns the bursts with the most excess, largest first. Of two that tie, the earlier comes first.
fn Pileup.largest(self) -> List<Burst> {
  claim all_match(result, largest(@all, @max_bursts))

  var bursts = copy @earlier
  if @latest is some(latest) {
    spec kept = largest(@all[..@all.size - 1], @max_bursts)
    proof largest_are_enough(@all, @max_bursts)
    proof matches_count_alike(bursts, kept, latest.excess_bytes)
    bursts.insert(bursts.count(burst => burst.excess_bytes >= latest.excess_bytes), latest)
  }

  if bursts.size > @max_bursts { _ = bursts.pop() }
  bursts
}

proof fn matches_count_alike(bursts: [Burst], others: [SpecBurst], excess: Int) {
  require all_match(bursts, others)
  claim bursts.count(burst => burst.excess_bytes >= excess)
    == others.count(burst => burst.excess_bytes >= excess)

  if bursts.size > 0 {
    matches_count_alike(bursts[..bursts.size - 1], others[..others.size - 1], excess)
  }
}
