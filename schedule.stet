// One candidate copying interval, with a link for each candidate speed.

import ./average { keep_up_speed }
import ./bursts { Burst }
import ./byte_set { Extent }
import ./changes { Batch, Changes }
import ./keep_up { is_keep_up_speed }
import ./lag { are_in_order }
import ./limit { can_follow, is_needed_speed }
import ./link { Leftover, Link, LinkReport, new_batch_is_ahead }
import ./need { Need }
import ./queue { Queue }
import ./search { Search, are_forcing }
import ./terms { Terms }
import ./units { Speed, Time, max_time }
import ./writes {
  SpecBatch, Write, batches_of, cut_after, merging_adds_nothing, one_more_batch, same_interval,
}

// How the links compare for one interval, over one period.
pub data Comparison {
  interval: Int,
  changed_bytes: Int,  // What's left to send of the period's writes, once overwrites are merged.
  links: List<LinkReport>,
  needed: Need,  // This is as if nothing were written after the period.
}

// What each link still had to do at the final flush, for one interval, and the speeds that the
// whole study needs.
pub data Backlog {
  interval: Int,
  links: List<Leftover>,
  needed: Need,
  forced_by: List<Burst>,
  keep_up: Need,  // This sends all the changed bytes within the study's length.
}

// On each link, all the work that was carried in or added is either sent or unsent.
pub spec fn Comparison.balances(self) -> Bool {
  every link in @links {
    link.carried_bytes + @changed_bytes == link.sent_bytes + link.unsent_bytes
  }
}

// There's a report for each speed, in order, and it's right for these batches.
pub spec fn Comparison.is_right(
  self,
  speeds: [Int],
  terms: Terms,
  batches: [SpecBatch],
  from: Int,
  until: Int,
) -> Bool {
  @links.size == speeds.size and every at, link in @links {
    link.bits_per_second == speeds[at] and link.is_right(batches, terms, from, until)
  }
}

pub spec fn Backlog.is_right(
  self,
  speeds: [Int],
  terms: Terms,
  batches: [SpecBatch],
  end: Int,
) -> Bool {
  @links.size == speeds.size and every at, link in @links {
    link.bits_per_second == speeds[at] and link.is_right(batches, terms, end)
  }
}

pub type Schedule {
  pub readonly terms: Terms,
  pub readonly origin: Int,  // Each interval begins a whole number of intervals after this.
  open: Changes? = none,
  queue: Queue,
  pub readonly reported_at: Int,
  pub readonly reported_bytes: Int = 0,  // The queue's total at that time.
  links: List<Link>,
  search: Search,
  pub readonly now: ProofOnly<Int>,                 // The time of the last write or report.
  closed: ProofOnly<List<Write>> = proof_only([]),  // The writes before the open interval's.
}
  claim @links.size > 0 and every link in @links { link.terms == @terms }
  claim every link in @links { link.now == @reported_at and link.follows(@queue.history) }
  claim every link in @links { link.sent + link.unsent == @reported_bytes }
  claim 0 <= @reported_at <= @now and every link in @links { link.free_at <= @now }
  claim are_in_order(@queue.history)
  claim match @open {
    some(changes) => changes.first_write <= @now < changes.cut
      and every batch in @queue.history { batch.first_write <= changes.first_write }
    none => every batch in @queue.history { batch.first_write <= @now }
  }
  claim match @open {
    some(changes) => fill_interval(changes, @terms.interval, @origin) and every write in @closed {
      cut_after(write.time, @terms.interval, @origin) < changes.cut
    }
    none => every write in @closed { cut_after(write.time, @terms.interval, @origin) <= @now }
  }
  claim are_queued(batches_of(@closed, @terms.interval, @origin), @open, @queue, @reported_at)
  claim @search.terms == @terms and @search.history == batches_of(@closed, @terms.interval, @origin)
  claim every link in @links { @queue.dropped <= link.next }
  claim -max_time < @origin < max_time
  claim every write in @writes() { write.length >= 1 }
  claim @writes().sum(write => write.length) <= Int.max_value()

// The changes are those of some writes in one interval.
spec fn fill_interval(changes: Changes, interval: Int, origin: Int) -> Bool {
  changes.writes.size > 0
    and changes.writes[0].length >= 1
    and changes.writes[0].time == changes.first_write
    and every write in changes.writes { cut_after(write.time, interval, origin) == changes.cut }
}

// The queue has just these batches, and perhaps an early version of the open interval's.
spec fn are_queued(batches: [SpecBatch], open: Changes?, queue: Queue, reported_at: Int) -> Bool {
  queue.dropped <= batches.size
    and ((queue.history == batches and (open?.first_write else reported_at) >= reported_at)
      or (open is some(changes)
        and queue.history.last() is some(last)
        and last.cut == changes.cut
        and last.first_write == changes.first_write
        and queue.history == batches + [last]))
}

// Every write that was added, in order.
pub spec fn Schedule.writes(self) -> [Write] {
  if @open is some(changes) { @closed + changes.writes } else { @closed }
}

pub fn Schedule.new(terms: Terms, speeds: [Speed], origin: Int, start: Time) -> Schedule {
  proved require speeds.size > 0, -max_time < origin < max_time
  claim result.speeds() == speeds.map(speed => Int(speed)) and result.writes() == []
  claim result.terms == terms and result.origin == origin
  claim result.now == result.reported_at == start and result.reported_bytes == 0

  Schedule {
    terms,
    origin,
    queue: Queue.new(),
    reported_at: start,
    links: speeds.map(speed => Link.new(terms, speed, start)),
    search: Search.new(terms),
    now: proof_only(start),
  }
}

pub spec fn Schedule.batches(self) -> [SpecBatch] {
  batches_of(@writes(), @terms.interval, @origin)
}

pub spec fn Schedule.speeds(self) -> [Int] { @links.map(link => Int(link.speed)) }

// Nothing has been written since the last report.
pub spec fn Schedule.is_reported(self) -> Bool {
  @queue.history == @batches()
    and @queue.total_bytes == @reported_bytes
    and every link in @links { link.free_at <= @reported_at }
}

// Adds a write, which can't be earlier than the last write or report.
pub fn Schedule.add(edit self, time: Time, disk: Int, extent: Extent) {
  proved require time >= @now
  proved require @writes().sum(write => write.length) + extent.end - extent.start <= Int.max_value()
  claim @writes()
    == (old self).writes()
      + [Write { time, disk, offset: extent.start, length: extent.end - extent.start }]
  claim @now == time and @speeds() == (old self).speeds()

  if edit @open is some(changes) and time < changes.cut {
    proof same_interval(changes.writes[0].time, time, @terms.interval, @origin)
    changes.add(time, disk, extent)
    @now = proof_only(time)
    return
  }

  // A day can have millions of batches, so those that have arrived don't wait for its report.
  if @open is not none { @move_to(time) }
  cut = time + @terms.interval - (time - @origin).floor_mod(@terms.interval)
  var changes = Changes.new(time, cut)
  changes.add(time, disk, extent)
  @open = changes
  @now = proof_only(time)
}

// Queues the open interval's batch as far as it has got, closes that interval if it has ended by
// `time`, and delivers the batches that have arrived by then.
fn Schedule.move_to(edit self, time: Int) {
  proved require time >= @now
  claim @now == time and @queue.history == @batches()
  claim (@open is not none) == (old @open is some(changes) and time < changes.cut)
  claim @writes() == (old self).writes() and @speeds() == (old self).speeds()

  if @open is some(changes) {
    proof one_more_batch(@closed, changes.writes, changes.cut, @terms.interval, @origin)
    proof merging_adds_nothing(@closed + changes.writes, @terms.interval, @origin)
    proof merging_adds_nothing(@closed, @terms.interval, @origin)
    batch = changes.batch()
    prove every link in @links { link.follows(@search.history + [batch.to_spec()]) } by {
      new_batch_is_ahead(link, @queue.history, @search.history, batch.to_spec())
    }

    @queue.put(batch)
    if changes.cut <= time {
      @search.add(batch)
      @closed = proof_only(@closed + changes.writes)
      @open = none
    }
  }

  deliver(edit @links, edit @queue, time)
  prove if @open is not none { @links[0].next < @queue.history.size }
  @now = proof_only(time)
}

// Has each link deliver the batches that arrive by `until`, and frees those that none still needs.
fn deliver(edit links: List<Link>, edit queue: Queue, until: Int) {
  proved require every link in links {
    link.follows(queue.history) and queue.dropped <= link.next and link.free_at <= until
  }

  claim queue.history == old queue.history and queue.total_bytes == old queue.total_bytes
  claim links.size == (old links).size and every at, link in links {
    before = (old links)[at]
    link.follows(queue.history)
      and queue.dropped <= link.next
      and link.free_at <= until
      and link.speed == before.speed
      and link.terms == before.terms
      and link.now == before.now
      and link.sent == before.sent
      and link.unsent == before.unsent
  }

  var first_undelivered = queue.end()
  for edit link in links {
    link.deliver(queue, until)
    first_undelivered = min(first_undelivered, link.next)
  }

  queue.drop_before(first_undelivered)
}

// What a report says, and what it does to a schedule.
pub spec fn Schedule.has_reported(self, before: Schedule, until: Int, report: Comparison) -> Bool {
  report.balances()
    and report.interval == @terms.interval
    and report.is_right(@speeds(), @terms, @batches(), before.reported_at, until)
    and is_needed_speed(report.needed, @batches(), @terms)
    and report.changed_bytes == @reported_bytes - before.reported_bytes
    and @reported_bytes == @batches().sum(batch => batch.bytes)
    and @now == @reported_at == until
    and @is_reported()
    and @terms == before.terms
    and @origin == before.origin
    and @speeds() == before.speeds()
    and @writes() == before.writes()
}

// Reports on the time from the last report to `until`, which can't be earlier than the last write.
pub fn Schedule.report(edit self, until: Int) -> Comparison {
  proved require until >= @now
  claim @has_reported(old self, until, result)

  @move_to(until)
  links = run(edit @links, @queue, until)
  prove @speeds() == (old self).speeds()
  changed_bytes = @queue.total_bytes - @reported_bytes
  @reported_at = until
  @reported_bytes = @queue.total_bytes
  Comparison { interval: @terms.interval, changed_bytes, links, needed: @need_so_far() }
}

// Runs each link from its last report to `until`.
fn run(edit links: List<Link>, queue: Queue, until: Int) -> List<LinkReport> {
  proved require are_in_order(queue.history) and every link in links {
    link.follows(queue.history)
      and queue.dropped <= link.next
      and link.free_at <= until
      and link.now <= until
  }

  claim result.size == links.size == (old links).size
  claim every at, link in links { link.has_run((old links)[at], queue, until, result[at]) }

  var reports = List<LinkReport>()
  for edit link in links { reports.push(link.run(queue, until)) }
  reports
}

fn Schedule.need_so_far(edit self) -> Need {
  proved require @queue.history == @batches()
  claim is_needed_speed(result, @batches(), @terms)

  open = @open_batch()
  @search.need_so_far(open)
}

// The open interval's batch, as the last report counted it.
fn Schedule.open_batch(self) -> Batch? {
  proved require @queue.history == @batches()
  claim @search.with_open(result) == @batches()
  claim if result is some(batch) { can_follow(@search.history, batch.to_spec()) }

  if @open is some(changes) {
    proof one_more_batch(@closed, changes.writes, changes.cut, @terms.interval, @origin)
  }

  if @open is none { none } else { @queue.batch(@queue.end() - 1) }
}

// Returns what's unsent at the last report. An open interval still runs to its usual end, since
// cutting it short would make its lag look better than it would be. `length` is the study's.
pub fn Schedule.drain(self, length: Int) -> Backlog {
  proved require @is_reported()
  claim result.interval == @terms.interval
    and result.is_right(@speeds(), @terms, @batches(), @reported_at)
  claim is_needed_speed(result.needed, @batches(), @terms)
  claim are_forcing(result.forced_by, result.needed, @batches(), @terms)
  claim is_keep_up_speed(
    result.keep_up,
    @batches().sum(batch => batch.bytes),
    max(length, @terms.interval),
    @terms.limit,
    @terms.step,
  )

  links = @links.map(link => link.drain(@queue))
  (needed, forced_by) = @search.finish(@open_batch())
  keep_up =
    keep_up_speed(@queue.total_bytes, max(length, @terms.interval), @terms.limit, @terms.step)
  Backlog { interval: @terms.interval, links, needed, forced_by, keep_up }
}
