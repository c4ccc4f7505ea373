// Finds the speed that one interval needs in order to stay within the limit on lag.
//
// That speed can only rise as batches are added. A faster link is idle whenever a slower one is, so
// the batches from before the needed link was last idle can't matter again, and aren't kept.

import ./blame { bursts_behind, largest }
import ./bursts { Burst, Pileup, all_match }
import ./changes { Batch }
import ./estimate { Estimate }
import ./lag { arrival_of, time_to_send }
import ./limit {
  can_follow, faster_is_within, is_needed_speed, is_within, lateness_stays, most_steps, too_slow,
  too_slow_divides, too_slow_only_rises, up_to_late,
}
import ./link { capacity, send_time }
import ./need { Need }
import ./terms { Terms }
import ./units { AnyTime, LagLimit, Speed, Steps }
import ./writes { SpecBatch }

// The bursts force the needed speed. They're those that first make a link one step slower late.
pub spec fn are_forcing(bursts: [Burst], needed: Need, batches: [SpecBatch], terms: Terms) -> Bool {
  :speed(speed) = needed else return bursts == []
  explain(bursts, batches, terms, speed - terms.step)
}

spec fn explain(bursts: [Burst], batches: [SpecBatch], terms: Terms, speed: Int) -> Bool {
  behind = bursts_behind(up_to_late(batches, speed, terms.limit), speed, terms.interval)
  if speed == 0 { bursts == [] } else { all_match(bursts, largest(behind, terms.max_bursts)) }
}

pub type Search {
  pub readonly terms: Terms,
  slow: Steps = 0,           // This many steps are too slow. The link on trial has one more.
  bursts: List<Burst> = [],  // What made that slower link late.
  kept: List<Batch> = [],    // The batches since the link on trial was last seen to be idle.
  free_at: AnyTime? = 0,     // When they'll all have arrived, or none if one is late.

  // Finding a new speed goes over all the kept batches, so it waits for them to double.
  settle_size: Int = 0,

  // These bracket the needed speed. They nearly always agree, and then a day needs no replay.
  low: Estimate,
  high: Estimate,

  pub readonly history: ProofOnly<List<SpecBatch>> = proof_only([]),
}
  claim @slow <= too_slow(@history, @terms.limit, @terms.step)
  claim @history.sum(batch => batch.bytes) <= Int.max_value()
  claim every batch in @history { batch.bytes >= 1 }
  claim @low.overhead == 0 and @low.limit == @terms.limit and @low.step == @terms.step
  claim @high.overhead == 1 and @high.limit == @terms.limit and @high.step == @terms.step
  claim @kept.size <= @history.size
  claim if not @is_running() { @bursts == [] }
  claim if @is_running() { explain(@bursts, @history, @terms, @slow * @terms.step) }
  claim if @is_running() { @low.history == @history and @high.history == @history }
  claim if @is_running() {
    every at, batch in @kept { batch.to_spec() == @history[@dropped() + at] }
  }
  claim if @is_running() {
    @history == [] or is_idle_at(@history, @dropped(), @speed(), @terms.limit)
  }
  claim if @is_running() {
    (@free_at is not none) == is_within(@history, @speed(), @terms.limit)
      and if @free_at is some(time) { time == arrival_of(@history, @speed()) }
  }

spec fn Search.is_running(self) -> Bool { @terms.limit != 0 and @slow < most_steps(@terms.step) }
spec fn Search.speed(self) -> Int { (@slow + 1) * @terms.step }
spec fn Search.dropped(self) -> Int { @history.size - @kept.size }

// One of the batches finds the link idle, and none before it was late.
spec fn is_idle_at(batches: [SpecBatch], at: Int, speed: Int, limit: Int) -> Bool {
  0 <= at < batches.size
    and is_within(batches[..at], speed, limit)
    and arrival_of(batches[..at], speed) <= batches[at].cut
}

// The batches so far, and an open interval's.
pub spec fn Search.with_open(self, open: Batch?) -> [SpecBatch] {
  if open is some(batch) { @history + [batch.to_spec()] } else { @history }
}

pub fn Search.new(terms: Terms) -> Search {
  low = Estimate.new(0, terms.limit, terms.step)
  high = Estimate.new(1, terms.limit, terms.step)
  Search { terms, low, high }
}

// Adds the batch of an interval that has ended.
pub fn Search.add(edit self, batch: Batch) {
  proved require can_follow(@history, batch.to_spec())
  claim @history == old @history + [batch.to_spec()]

  proof too_slow_only_rises(@history, batch.to_spec(), @terms.limit, @terms.step)
  proof too_slow_divides(@history, @terms.limit, @terms.step, @slow)
  need = @need()
  @history = proof_only(@history + [batch.to_spec()])
  :speed(speed) = need else return
  @low.add(batch)
  @high.add(batch)
  if @free_at is some(free_at) {
    if free_at <= batch.cut { @kept.clear() }
    @free_at = timely_arrival(batch, free_at, speed, @terms.limit)
    @settle_size = 2 * (@kept.size + 1)
  }

  @kept.push(batch)
  if @kept.size >= @settle_size { @settle() }
}

// Returns the speed that's needed if nothing more is written. An open interval's batch may still
// grow, so it's counted but not kept.
pub fn Search.need_so_far(edit self, open: Batch?) -> Need {
  proved require if open is some(batch) { can_follow(@history, batch.to_spec()) }
  claim is_needed_speed(result, @with_open(open), @terms) and @history == old @history

  if open is some(batch) {
    proof too_slow_only_rises(@history, batch.to_spec(), @terms.limit, @terms.step)
  }

  if @need() is not :speed(_) { return @need() }
  (low, high) = match open {
    some(batch) => (@low.slow_with(batch), @high.slow_with(batch))
    none => (@low.slow, @high.slow)
  }

  if low == high { return speed_above(low, @terms.step) }

  @settle()
  proof too_slow_divides(@with_open(open), @terms.limit, @terms.step, @slow + 1)
  if open is some(batch) and @need() is :speed(speed) and @free_at is some(free_at) {
    if timely_arrival(batch, free_at, speed, @terms.limit) is none { return @finish(open).0 }
  }

  @need()
}

// The same, with the bursts that force that speed.
pub fn Search.finish(self, open: Batch?) -> (Need, List<Burst>) {
  proved require if open is some(batch) { can_follow(@history, batch.to_spec()) }
  claim is_needed_speed(result.0, @with_open(open), @terms)
  claim are_forcing(result.1, result.0, @with_open(open), @terms)

  var search = copy self
  if open is some(batch) { search.add(batch) }
  search.settle()
  (search.need(), search.bursts)
}

// The speed on trial, which is the needed one unless a batch is late.
fn Search.need(self) -> Need {
  if @terms.limit == 0 { :no_limit } else { speed_above(@slow, @terms.step) }
}

fn speed_above(slow: Steps, step: Speed) -> Need {
  if slow >= Int.max_value() / step { :impossible } else { :speed((slow + 1) * step) }
}

// If a batch is late, raises the speed on trial to the least at which none is.
fn Search.settle(edit self) {
  claim @history == old @history
  claim if @terms.limit != 0 { @slow == too_slow(@history, @terms.limit, @terms.step) }
  claim if @is_running() { @free_at is not none }

  proof too_slow_divides(@history, @terms.limit, @terms.step, @slow + 1)
  if @free_at is not none or @need() is not :speed(_) { return }

  slow = @bisect()
  proof too_slow_divides(@history, @terms.limit, @terms.step, slow + 1)
  if speed_above(slow, @terms.step) is :speed(speed) and @replay(speed) is some(timely) {
    @bursts = @blame(slow * @terms.step)
    @kept.remove_range(0, timely.last_idle)
    @free_at = timely.free_at
  } else {
    @bursts = []
    @kept = []
  }

  @slow = slow
}

// Returns the most steps that are too slow, once the link on trial is.
fn Search.bisect(self) -> Steps {
  proved require @is_running(), @free_at is none
  claim result == too_slow(@history, @terms.limit, @terms.step) and result > @slow

  proof too_slow_divides(@history, @terms.limit, @terms.step, @slow + 1)
  var slow = max(@slow + 1, @low.slow), most = Int(@high.slow)
  while slow < most {
    decreases most - slow
    invariant @slow
      < slow
      <= too_slow(@history, @terms.limit, @terms.step)
      <= most
      <= most_steps(@terms.step)

    middle = most - (most - slow) / 2
    proof too_slow_divides(@history, @terms.limit, @terms.step, middle)
    if @replay(middle * @terms.step) is none { slow = middle } else { most = middle - 1 }
  }

  slow
}

// When the last of the kept batches arrived, and the last one that found the link idle.
data Replay { free_at: AnyTime = 0, last_idle: Size = 0 }

// Sends the kept batches over a faster link. Returns none if one is late.
fn Search.replay(self, speed: Speed) -> Replay? {
  proved require @is_running(), @free_at is none, speed >= @speed()
  claim (result is not none) == is_within(@history, speed, @terms.limit)
  claim if result is some(timely) {
    timely.free_at == arrival_of(@history, speed)
      and is_idle_at(@history, @dropped() + timely.last_idle, speed, @terms.limit)
  }

  proof faster_is_within(@history[..@dropped()], speed, @speed(), @terms.limit)
  var timely = Replay {}
  for at, batch in @kept {
    // The replay agrees with a link that had sent the dropped batches too.
    invariant @has_sent(at, speed, timely.free_at)

    proof one_more_is_sent(self, at, speed, timely.free_at)
    if timely.free_at <= batch.cut { timely.last_idle = at }
    timely.free_at = try timely_arrival(batch, timely.free_at, speed, @terms.limit)
  }

  timely
}

// Returns the bursts behind the first batch that's late at this speed.
fn Search.blame(self, speed: Speed) -> List<Burst> {
  proved require @is_running(), speed >= @speed(), not is_within(@history, speed, @terms.limit)
  claim explain(result, @history, @terms, speed)

  proof faster_is_within(@history[..@dropped()], speed, @speed(), @terms.limit)
  var pileup = Pileup.new(@terms.interval, capacity(@terms.interval, speed), @terms.max_bursts)
  var free_at = 0
  for at, batch in @kept {
    invariant @has_sent(at, speed, free_at)
    invariant pileup.latest_bytes() <= @history[..@dropped() + at].sum(each => each.bytes)
    invariant at == 0
      or pileup.all == bursts_behind(@history[..@dropped() + at], speed, @terms.interval)

    proof one_more_is_sent(self, at, speed, free_at)
    pileup.add(batch, free_at > batch.cut)
    prove pileup.all == bursts_behind(@history[..@dropped() + at + 1], speed, @terms.interval)
    free_at = timely_arrival(batch, free_at, speed, @terms.limit) else break
  }

  pileup.mark()
  pileup.take_marked()
}

// When a batch arrives, or none if that's over the limit.
fn timely_arrival(batch: Batch, free_at: Int, speed: Speed, limit: LagLimit) -> AnyTime? {
  arrival = max(free_at, batch.cut) + send_time(batch.bytes, speed)
  if arrival <= batch.first_write + limit { Int(arrival) } else { none }
}

// A replay has sent the first few kept batches, all of them in time.
spec fn Search.has_sent(self, count: Int, speed: Int, free_at: Int) -> Bool {
  0 <= count <= @kept.size
    and is_within(@history[..@dropped() + count], speed, @terms.limit)
    and if count == 0 {
      free_at == 0 and is_idle_at(@history, @dropped(), speed, @terms.limit)
    } else {
      free_at == arrival_of(@history[..@dropped() + count], speed)
    }
}

proof fn one_more_is_sent(search: Search, at: Int, speed: Int, free_at: Int) {
  require search.is_running(), at < search.kept.size, search.has_sent(at, speed, free_at)

  spec batch = search.kept[at]
  spec before = search.history[..search.dropped() + at]
  spec after = search.history[..search.dropped() + at + 1]
  spec arrival = max(free_at, batch.cut) + time_to_send(batch.bytes, speed)
  claim after == before + [batch.to_spec()] and arrival == arrival_of(after, speed)
  claim after.sum(each => each.bytes) <= Int.max_value()
  claim (free_at > batch.cut) == (arrival_of(before, speed) > batch.cut)
  claim is_within(after, speed, search.terms.limit)
    == (arrival <= batch.first_write + search.terms.limit)
  claim if arrival > batch.first_write + search.terms.limit {
    not is_within(search.history, speed, search.terms.limit)
      and up_to_late(search.history, speed, search.terms.limit) == after
  }

  if arrival > batch.first_write + search.terms.limit {
    lateness_stays(search.history, after.size, speed, search.terms.limit)
  }
}
