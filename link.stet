// One candidate link. It sends whole batches in order at a steady speed, each once its interval has
// ended.

import ./blame { bursts_behind, largest }
import ./breaches { Breach, Tally }
import ./bursts { Burst, Pileup, all_match }
import ./changes { Batch }
import ./lag {
  all_sent_after_arrival, are_in_order, arrival_of, bytes_in, lag_is_final,
  later_batches_are_no_worse, later_batches_are_unsent, no_lag_after_arrival, sent_by,
  sent_just_on_arrival, time_to_send, up_to_worst, worst_lag,
}
import ./limit { breaches_are_final, breaches_of, later_batches_add_no_breach, longest_of, time_in }
import ./queue { BatchNumber, Queue }
import ./terms { Terms }
import ./units { AnyTime, ByteCount, Speed, Time, second }
import ./writes { SpecBatch }

// How a link did over one period, which is usually a day.
pub data LinkReport {
  bits_per_second: Int,
  carried_bytes: Int,  // Unsent when the period began.
  sent_bytes: Int,
  unsent_bytes: Int,  // This includes the changes of an interval that's still open.
  worst: Peak,
  time_over: Int,  // How long the lag was over the limit. With no limit, there are no breaches.
  breaches_begun: Int,
}

// The greatest age of a write that the remote copy lacked, when it first got that old, and the
// bursts responsible. If the copy lacked nothing, the times are 0 and there are no bursts.
pub data Peak { lag: Int = 0, at: Int = 0, bursts: List<Burst> = [] }

// What a link still had to do at the final flush, and how that would go if nothing more were
// written.
pub data Leftover {
  bits_per_second: Int,
  unsent_bytes: Int,

  // This is none if the work would outlast the largest time, in some 290,000 years. The worst lag
  // and the breaches are then only as of that time.
  drain_time: Int?,
  worst: Peak,
  breaches: Breaches,
}

// A link's breaches of the limit over the whole study, including the drain.
pub data Breaches {
  time_over: Int,
  drain_time_over: Int,  // The part of that which comes after the study's end.
  count: Int,
  longest: Breach,  // The earlier in a tie. Its times are 0 if there's no breach.
}

// The peak is what lag.stet and blame.stet say of these batches, between two times.
pub spec fn Peak.is_right(
  self,
  batches: [SpecBatch],
  terms: Terms,
  speed: Int,
  from: Int,
  until: Int,
) -> Bool {
  @lag == worst_lag(batches, speed, from, until)
    and @blames(up_to_worst(batches, speed, from, until), terms, speed)
}

// The peak is that of the last of these batches.
spec fn Peak.blames(self, batches: [SpecBatch], terms: Terms, speed: Int) -> Bool {
  last = batches.last() else return @at == 0 and @bursts == []
  @at == last.first_write + @lag
    and all_match(@bursts, largest(bursts_behind(batches, speed, terms.interval), terms.max_bursts))
}

pub spec fn LinkReport.is_right(
  self,
  batches: [SpecBatch],
  terms: Terms,
  from: Int,
  until: Int,
) -> Bool {
  sent = sent_by(batches, @bits_per_second, until)
  before = breaches_of(batches, @bits_per_second, terms.limit, from)
  after = breaches_of(batches, @bits_per_second, terms.limit, until)
  @sent_bytes == sent - sent_by(batches, @bits_per_second, from)
    and @unsent_bytes == batches.sum(batch => batch.bytes) - sent
    and @worst.is_right(batches, terms, @bits_per_second, from, until)
    and @time_over == time_in(after) - time_in(before)
    and @breaches_begun == after.size - before.size
}

// The same for a flush at `end`.
pub spec fn Leftover.is_right(self, batches: [SpecBatch], terms: Terms, end: Int) -> Bool {
  arrival = arrival_of(batches, @bits_per_second)
  @unsent_bytes == batches.sum(batch => batch.bytes) - sent_by(batches, @bits_per_second, end)
    and @worst.is_right(batches, terms, @bits_per_second, end, Int.max_value())
    and @breaches.is_right(batches, @bits_per_second, terms.limit, end)
    and match @drain_time {
      some(time) => arrival <= Int.max_value() and time == max(arrival - end, 0)
      none => arrival > Int.max_value()
    }
}

spec fn Breaches.is_right(self, batches: [SpecBatch], speed: Int, limit: Int, end: Int) -> Bool {
  all = breaches_of(batches, speed, limit, Int.max_value())
  @time_over == time_in(all)
    and @drain_time_over == time_in(all) - time_in(breaches_of(batches, speed, limit, end))
    and @count == all.size
    and @longest.matches(longest_of(all))
}

pub type Link {
  pub readonly terms: ProofOnly<Terms>,
  pub readonly speed: Speed,
  pub readonly next: BatchNumber = 0,  // The first batch that hasn't wholly arrived.
  pub readonly free_at: AnyTime = 0,   // When the batch before that one arrived.
  delivered: ByteCount = 0,            // The bytes in the batches that have arrived.
  pileup: Pileup,                      // This too covers only the batches that have arrived.
  tally: Tally,                        // So does this.

  // The worst lag of the batches that have arrived since the last report, and when that was. The
  // pileup is marked there.
  lag: Int = 0,
  lag_at: Int = 0,

  // The time of the last report, and the totals then.
  pub readonly now: AnyTime = 0,
  pub readonly sent: ByteCount = 0,
  pub readonly unsent: ByteCount = 0,
  reported: Tally,
}
  claim @pileup.interval == @terms.interval and @pileup.max_bursts == @terms.max_bursts
  claim @tally.limit == @terms.limit
  claim @pileup.capacity == bytes_in(@pileup.interval, @speed)
  claim @pileup.latest_bytes() <= @delivered
  claim @tally.latest.end <= @free_at

// Sending a byte takes this many microseconds at one bit per second.
pub const byte_time = 8 * second

pub fn Link.new(terms: Terms, speed: Speed, start: Time) -> Link {
  Link {
    terms: proof_only(terms),
    speed,
    pileup: Pileup.new(terms.interval, capacity(terms.interval, speed), terms.max_bursts),
    tally: Tally.new(terms.limit),
    now: start,
    reported: Tally.new(terms.limit),
  }
}

// The link has delivered all the batches that arrive by its last report, and perhaps some more.
pub spec fn Link.follows(self, batches: [SpecBatch]) -> Bool {
  @next <= batches.size
    and @free_at == arrival_of(batches[..@next], @speed)
    and @delivered == batches[..@next].sum(batch => batch.bytes)
    and @sent == sent_by(batches, @speed, @now)
    and @pileup.all == bursts_behind(batches[..@next], @speed, @pileup.interval)
    and @lag == worst_lag(batches[..@next], @speed, @now, Int.max_value())
    and @has_marked(up_to_worst(batches[..@next], @speed, @now, Int.max_value()))
    and @tally.all == breaches_of(batches[..@next], @speed, @tally.limit, Int.max_value())
    and @reported.all == breaches_of(batches, @speed, @tally.limit, @now)
    and @waits_at(batches, @now)
}

// The worst lag is that of the last of these batches.
spec fn Link.has_marked(self, batches: [SpecBatch]) -> Bool {
  @pileup.marked == bursts_behind(batches, @speed, @pileup.interval)
    and @lag_at == if batches.last() is some(last) { last.first_write + @lag } else { 0 }
}

// The next batch, if there is one, arrives after `time`.
spec fn Link.waits_at(self, batches: [SpecBatch], time: Int) -> Bool {
  @next >= batches.size or arrival_of(batches[..@next + 1], @speed) > time
}

// A batch of later writes, or more writes in the last batch, can't change what has been reported.
pub proof fn new_batch_is_ahead(
  link: Link,
  before: [SpecBatch],
  closed: [SpecBatch],
  batch: SpecBatch,
) {
  require link.follows(before), link.now < batch.cut, link.free_at < batch.cut
  require (before == closed and batch.first_write >= link.now)
    or (before.last() is some(last)
      and before == closed + [last]
      and last.cut == batch.cut
      and last.first_write == batch.first_write)
  claim link.follows(closed + [batch])

  prove link.waits_at(closed + [batch], link.now)
}

// Delivers the batches that arrive by `until`. The next report can't be earlier than that.
pub fn Link.deliver(edit self, queue: Queue, until: Int) {
  proved require @follows(queue.history), queue.dropped <= @next, @free_at <= until
  claim @follows(queue.history) and @waits_at(queue.history, until)
  claim @next >= old @next and @free_at <= until

  while @next < queue.end() {
    invariant @follows(queue.history) and @next >= old @next and @free_at <= until
    invariant @pileup.latest_bytes() <= @delivered and @tally.latest.end <= @free_at

    batch = queue.batch(@next)
    arrival = @start_of(batch) + send_time(batch.bytes, @speed)
    if arrival > until { return }

    @pileup.add(batch, @free_at > batch.cut)
    @tally.add(batch.first_write, @free_at, Int(arrival))
    @next += 1
    @free_at = Int(arrival)
    @delivered += batch.bytes
    if @free_at - batch.first_write > @lag {
      @lag = @free_at - batch.first_write
      @lag_at = @free_at
      @pileup.mark()
    }
  }
}

// The report is right, and the link is ready for the next one or for the drain.
pub spec fn Link.has_run(self, before: Link, queue: Queue, until: Int, report: LinkReport) -> Bool {
  report.is_right(queue.history, @terms, before.now, until)
    and report.bits_per_second == @speed
    and report.carried_bytes == before.unsent
    and @follows(queue.history)
    and @free_at <= until == @now
    and @next >= before.next
    and @sent + @unsent == queue.total_bytes
    and (@unsent == 0) == (@next == queue.history.size)
    and @speed == before.speed
    and @terms == before.terms
}

// Runs the link from its last report to `until`.
pub fn Link.run(edit self, queue: Queue, until: Int) -> LinkReport {
  require until >= @now
  proved require @follows(queue.history), are_in_order(queue.history)
  proved require queue.dropped <= @next, @free_at <= until
  claim @has_run(old self, queue, until, result)

  @deliver(queue, until)
  proof lag_is_final(queue.history[..@next], @speed, @now, until, Int.max_value())
  proof no_lag_after_arrival(queue.history[..@next], @speed, until, Int.max_value())
  proof breaches_are_final(queue.history[..@next], @speed, @tally.limit, until, Int.max_value())
  var worst = Peak { lag: @lag, at: @lag_at, bursts: @pileup.take_marked() }, partly_sent = 0
  var tally = @tally

  // The batches behind the first unsent one have younger writes, so they can't be the worst yet.
  if @next < queue.end() {
    batch = queue.batch(@next)
    start = @start_of(batch)
    proof all_sent_after_arrival(queue.history[..@next], @speed, until)
    proof later_batches_are_unsent(queue.history, @next, @speed, until)
    proof sent_just_on_arrival(batch.bytes, @speed, until - start)
    proof later_batches_are_no_worse(queue.history, @next, @speed, @now, until)
    proof later_batches_add_no_breach(queue.history, @next, @speed, @tally.limit, until)
    if start < until { partly_sent = Int(capacity(until - start, @speed)) }
    tally.add(batch.first_write, @free_at, until)
    if until - batch.first_write > worst.lag {
      bursts = @pileup.largest_with(batch, @free_at > batch.cut)
      worst = Peak { lag: until - batch.first_write, at: until, bursts }
    }
  }

  sent = @delivered + partly_sent
  prove sent == sent_by(queue.history, @speed, until)
  prove tally.all == breaches_of(queue.history, @speed, @tally.limit, until)
  report = LinkReport {
    bits_per_second: @speed,
    carried_bytes: @unsent,
    sent_bytes: sent - @sent,
    unsent_bytes: queue.total_bytes - sent,
    worst,
    time_over: tally.time_over - @reported.time_over,
    breaches_begun: tally.count - @reported.count,
  }

  @lag = 0
  @lag_at = 0
  @now = until
  @sent = sent
  @unsent = report.unsent_bytes
  @reported = tally
  report
}

// When the link can begin to send its next batch.
fn Link.start_of(self, batch: Batch) -> Int { max(@free_at, batch.cut) }

// Returns what's unsent at the last report, and how sending it would go.
pub fn Link.drain(self, queue: Queue) -> Leftover {
  proved require @follows(queue.history), are_in_order(queue.history)
  proved require queue.dropped <= @next
  proved require @sent + @unsent == queue.total_bytes, @free_at <= @now
  claim result.is_right(queue.history, @terms, @now)
  claim result.bits_per_second == @speed

  var link = copy self
  report = link.run(queue, Int.max_value())
  Leftover {
    bits_per_second: @speed,
    unsent_bytes: @unsent,
    drain_time: if report.unsent_bytes == 0 { max(link.free_at - @now, 0) } else { none },
    worst: report.worst,
    breaches: Breaches {
      time_over: link.reported.time_over,
      drain_time_over: report.time_over,
      count: link.reported.count,
      longest: link.reported.longest,
    },
  }
}

// The microseconds that it takes to send some bytes, rounded up.
pub fn send_time(bytes: ByteCount, speed: Speed) -> i128 {
  claim result == time_to_send(bytes, speed)

  (i128(bytes) * byte_time + speed - 1) / speed
}

// The whole bytes that can be sent in some microseconds.
pub fn capacity(time: Int, speed: Speed) -> i128 { i128(time) * speed / byte_time }
