// Finds the bursts of writes that put a link behind.

part proofs/bursts

import ./blame {
  SpecBurst, are_ranked, larger_ones_lead, largest, largest_are_enough, piled_up, ranked,
  ranking_sorts,
}
import ./changes { Batch }
import ./units { AnyTime, BurstLimit, ByteCount, Interval }

// A run of adjacent intervals that each changed more than the link can send in one interval. Where
// the link kept up, it's just the one interval that was being copied, and has no excess.
pub data Burst {
  first_write: Int,
  last_write: Int,
  bytes: Int,
  excess_bytes: ByteCount,  // What the link couldn't send at the pace that it was written.
}

spec fn Burst.matches(self, other: SpecBurst) -> Bool {
  @first_write == other.first_write
    and @last_write == other.last_write
    and @bytes == other.bytes
    and @excess_bytes == other.excess_bytes
}

pub spec fn all_match(bursts: [Burst], others: [SpecBurst]) -> Bool {
  bursts.size == others.size and every at, burst in bursts { burst.matches(others[at]) }
}

// The bursts since a link was last idle. Nothing earlier can add to its lag.
//
// A link can reach a new worst lag with every batch, and there may be many bursts to name. So they
// aren't ranked or copied each time. `mark` only notes how far they had got.
pub type Pileup {
  pub readonly interval: Interval,
  pub readonly capacity: i128,  // The bytes that the link can send in one interval.
  pub readonly max_bursts: BurstLimit,
  earlier: List<Burst> = [],  // It's cut back to the largest whenever it has twice `max_bursts`.
  latest: Burst? = none,      // This one may still grow.
  latest_cut: AnyTime = 0,

  // The bursts at the mark are the first `shared` of `earlier`, and then these.
  shared: Size = 0,
  unshared: List<Burst> = [],

  pub readonly all: ProofOnly<List<SpecBurst>> = proof_only([]),
  pub readonly marked: ProofOnly<List<SpecBurst>> = proof_only([]),  // `all`, as of the mark.
}
  claim @capacity >= 0
  claim if @latest is some(latest) { latest.excess_bytes <= latest.bytes }
  claim match @latest {
    some(latest) => @all.last() is some(last)
      and latest.matches(last)
      and @latest_cut == last.cut
      and stand_for(@earlier, @all[..@all.size - 1], @max_bursts)
    none => @all == [] and @earlier == []
  }
  claim @shared <= @earlier.size
    and stand_for(@earlier[..@shared] + @unshared, @marked, @max_bursts)

pub fn Pileup.new(interval: Interval, capacity: i128, max_bursts: BurstLimit) -> Pileup {
  proved require capacity >= 0

  Pileup { interval, capacity, max_bursts }
}

pub spec fn Pileup.latest_bytes(self) -> Int { @latest?.bytes else 0 }

// Adds the link's next batch. `has_waited` says whether the link was still busy at the batch's cut.
pub fn Pileup.add(edit self, batch: Batch, has_waited: Bool) {
  proved require @latest_bytes() + batch.bytes <= Int.max_value()
  claim @latest_bytes() <= (old self).latest_bytes() + batch.bytes
  spec after = piled_up(old @all, batch.to_spec(), has_waited, old @interval, old @capacity)
  claim @all == after

  excess_bytes = Int(max(batch.bytes - @capacity, 0))
  if not has_waited {
    @unshare()
    @earlier.clear()
    @latest = none
    @all = proof_only([])
  } else if excess_bytes == 0 {
    return
  }

  if @earlier.size / 2 >= @max_bursts {
    @unshare()
    proof largest_stay(specs(@earlier), @max_bursts)
    @earlier = largest_of(replace(edit @earlier, []), @max_bursts)
  }

  if edit @latest is some(burst) and batch.cut - @latest_cut == @interval {
    burst.last_write = batch.last_write
    burst.bytes += batch.bytes
    burst.excess_bytes += excess_bytes
  } else {
    if @latest is some(finished) {
      proof one_more_stands(@earlier, finished, @all, @max_bursts)
      @earlier.push(finished)
    }

    @latest = Burst {
      first_write: batch.first_write,
      last_write: batch.last_write,
      bytes: batch.bytes,
      excess_bytes,
    }
  }

  @latest_cut = batch.cut
  @all = proof_only(after)
}

// Remembers the bursts so far, whatever is added later.
pub fn Pileup.mark(edit self) {
  claim @marked == @all

  @shared = @earlier.size
  @unshared.clear()
  if @latest is some(latest) {
    proof one_more_stands(@earlier, latest, @all, @max_bursts)
    @unshared.push(latest)
  }

  @marked = proof_only(@all)
}

// Returns the largest of the bursts at the mark, and forgets the mark.
pub fn Pileup.take_marked(edit self) -> List<Burst> {
  claim all_match(result, largest(old @marked, @max_bursts)) and @marked == []

  @unshare()
  proof cuts_are_ignored(@marked)
  @marked = proof_only([])
  largest_of(replace(edit @unshared, []), @max_bursts)
}

// Returns the bursts that are responsible for the lag of the link's next batch, without adding it.
pub fn Pileup.largest_with(self, batch: Batch, has_waited: Bool) -> List<Burst> {
  proved require @latest_bytes() + batch.bytes <= Int.max_value()
  spec after = piled_up(@all, batch.to_spec(), has_waited, @interval, @capacity)
  claim all_match(result, largest(after, @max_bursts))

  var pileup = copy self
  pileup.add(batch, has_waited)
  pileup.mark()
  pileup.take_marked()
}

// Gives the mark its own copy of its bursts, so that `earlier` can be cleared or reordered.
fn Pileup.unshare(edit self) {
  if @shared == 0 { return }
  @unshared = @earlier[..@shared] + @unshared
  @shared = 0
}

// Returns the bursts with the most excess, largest first. Of two that tie, the earlier comes first.
fn largest_of(take bursts: List<Burst>, most: BurstLimit) -> List<Burst> {
  claim specs(result) == largest(specs(old bursts), most)

  bursts.sort_by_int(burst => -burst.excess_bytes)
  proof sorting_ranks(bursts, old bursts)
  bursts.truncate(most)
  bursts
}

// These may be fewer than `all`, and in another order, but they have the same largest.
spec fn stand_for(bursts: [Burst], all: [SpecBurst], most: Int) -> Bool {
  largest(specs(bursts), most) == largest(uncut(all), most)
}
