// Finds the speed that one interval needs in order to stay within the limit on lag.
//
// That speed can only rise as batches are added. A faster link is idle whenever a slower one is, so
// the batches from before the needed link was last idle can't matter again, and aren't kept.

import ./blame { bursts_behind, largest }
import ./bursts { Burst, Pileup, all_match }
import ./changes { Batch }
import ./estimate { Estimate }
import ./lag { arrival_of }
import ./limit { is_within, most_steps, slow_steps, up_to_late }
import ./link { Terms, capacity, send_time }
import ./units { AnyTime, BurstLimit, Interval, LagLimit, Speed, Steps }
import ./writes { SpecBatch }

// The least multiple of the step with no breach. It's impossible if no such speed fits in an Int.
pub type Need = no_limit | impossible | speed(Int)

pub spec fn Need.is_right(self, batches: [SpecBatch], limit: Int, step: Int) -> Bool {
  slow = slow_steps(batches, limit, step, most_steps(step))
  match self {
    :no_limit => limit == 0
    :impossible => limit != 0 and slow == most_steps(step)
    :speed(speed) => limit != 0 and slow < most_steps(step) and speed == (slow + 1) * step
  }
}

// The bursts are those that make a link one step slower late for the first time.
pub spec fn Need.is_forced_by(
  self,
  bursts: [Burst],
  batches: [SpecBatch],
  terms: Terms,
  step: Int,
) -> Bool {
  if self is :speed(speed) { explain(bursts, batches, terms, speed - step) } else { bursts == [] }
}

spec fn explain(bursts: [Burst], batches: [SpecBatch], terms: Terms, speed: Int) -> Bool {
  behind = bursts_behind(up_to_late(batches, speed, terms.limit), speed, terms.interval)
  if speed == 0 { bursts == [] } else { all_match(bursts, largest(behind, terms.max_bursts)) }
}

pub type Search {
  pub readonly interval: Interval,
  pub readonly max_bursts: BurstLimit,
  pub readonly limit: LagLimit,
  pub readonly step: Speed,
  slow: Steps = 0,  // This many steps are too slow. The link on trial has one more.
  pub readonly bursts: List<Burst> = [],  // What made that slower link late.
  kept: List<Batch> = [],  // The batches since the link on trial was last seen to be idle.
  free_at: AnyTime? = 0,  // When they'll all have arrived, or none if one is late.

  // Finding a new speed goes over all the kept batches, so it waits for them to double.
  settle_size: Int = 0,

  // These bracket the needed speed. They nearly always agree, and then a day needs no replay.
  low: Estimate,
  high: Estimate,

  pub readonly history: ProofOnly<List<SpecBatch>> = proof_only([]),
}

pub fn Search.new(
  interval: Interval,
  max_bursts: BurstLimit,
  limit: LagLimit,
  step: Speed,
) -> Search {
  (low, high) = (Estimate.new(0, limit, step), Estimate.new(1, limit, step))
  Search { interval, max_bursts, limit, step, low, high }
}

// Adds the batch of an interval that has ended.
pub fn Search.add(edit self, batch: Batch) {
  @history = proof_only(@history + [batch.to_spec()])
  :speed(speed) = @need() else return
  @low.add(batch)
  @high.add(batch)
  if @free_at is some(free_at) {
    if free_at <= batch.cut { @kept.clear() }
    @free_at = timely_arrival(batch, free_at, speed, @limit)
    @settle_size = 2 * (@kept.size + 1)
  }

  @kept.push(batch)
  if @kept.size >= @settle_size { @settle() }
}

// Returns the speed that's needed if nothing more is written. An open interval's batch may still
// grow, so it's counted but not kept.
pub fn Search.need_so_far(edit self, open: Batch?) -> Need {
  if @need() is not :speed(_) { return @need() }
  (low, high) = match open {
    some(batch) => (@low.slow_with(batch), @high.slow_with(batch))
    none => (@low.slow, @high.slow)
  }

  if low == high { return speed_above(low, @step) }

  @settle()
  if open is some(batch) and @need() is :speed(speed) and @free_at is some(free_at) {
    if timely_arrival(batch, free_at, speed, @limit) is none { return @finished(open).need() }
  }

  @need()
}

// Returns the search as it would end, with its `need` and `bursts` up to date.
pub fn Search.finished(self, open: Batch?) -> Search {
  var search = copy self
  if open is some(batch) { search.add(batch) }
  search.settle()
  search
}

// The speed on trial, which is the needed one unless a batch is late.
pub fn Search.need(self) -> Need {
  if @limit == 0 { :no_limit } else { speed_above(@slow, @step) }
}

fn speed_above(slow: Steps, step: Speed) -> Need {
  if slow >= Int.max_value() / step { :impossible } else { :speed((slow + 1) * step) }
}

// If a batch is late, raises the speed on trial to the least at which none is.
fn Search.settle(edit self) {
  if @free_at is not none or @need() is not :speed(_) { return }

  var slow = max(@slow + 1, @low.slow), most = Int(@high.slow)
  while slow < most {
    middle = most - (most - slow) / 2
    if replay(@kept, middle * @step, @limit) is none { slow = middle } else { most = middle - 1 }
  }

  if speed_above(slow, @step) is :speed(speed) and replay(@kept, speed, @limit) is some(timely) {
    @bursts = @blame(slow * @step)
    @kept.remove_range(0, timely.last_idle)
    @free_at = timely.free_at
  } else {
    @bursts = []
    @kept = []
  }

  @slow = slow
}

// Returns the bursts behind the first kept batch that's late at this speed.
fn Search.blame(self, speed: Speed) -> List<Burst> {
  var pileup = Pileup.new(@interval, capacity(@interval, speed), @max_bursts), free_at = 0
  for batch in @kept {
    pileup.add(batch, free_at > batch.cut)
    free_at = timely_arrival(batch, free_at, speed, @limit) else break
  }

  pileup.mark()
  pileup.take_marked()
}

// When the last of some batches arrived, and the last one that found the link idle.
data Replay { free_at: AnyTime = 0, last_idle: Size = 0 }

// Sends batches over a link that's idle at first. Returns none if one is late.
fn replay(batches: [Batch], speed: Speed, limit: LagLimit) -> Replay? {
  var timely = Replay {}
  for at, batch in batches {
    if timely.free_at <= batch.cut { timely.last_idle = at }
    timely.free_at = try timely_arrival(batch, timely.free_at, speed, limit)
  }

  timely
}

// When a batch arrives, or none if that's over the limit.
fn timely_arrival(batch: Batch, free_at: Int, speed: Speed, limit: LagLimit) -> AnyTime? {
  arrival = max(free_at, batch.cut) + send_time(batch.bytes, speed)
  if arrival <= batch.first_write + limit { Int(arrival) } else { none }
}
