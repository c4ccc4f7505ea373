// Shows how far behind a remote copy of some disks would fall, at several link speeds.
//
// A time is a count of microseconds since 1970 in UTC, and a length of time is in microseconds too.

// A panic would lose the study, so every index and sum has to be proved safe.
must not panic

part proofs/linksizer

import ./config { BadConfig, Config }
import ./ledger { Ledger, are_between }
import ./reports { Day, Final, later_writes_leave_day, same_day_for_both, same_end_for_both }
import ./units { ByteCount, Grace, Time, max_time }
import ./waiting { Waiting }
import ./writes { Write, are_in_time_order, in_time_order }

pub type Reason = bad_time | out_of_order | gap_too_long | bad_range | too_many_bytes

// `index` is the position of the first write that's at fault.
pub data Refusal { index: Int, reason: Reason }

pub unique type Sizer {
  ledger: Ledger,
  waiting: Waiting,  // The writes after the ledger's time.
  grace: Grace,
  max_gap: Int,
  pub readonly now: Time,  // The latest time that the agent has given.

  // Every other count of bytes is at most this one, so none can overflow if it doesn't.
  written_ever: ByteCount = 0,

  pub readonly config: ProofOnly<Config>,
  pub readonly advanced_to: ProofOnly<Int>,  // The last advance that counted, or else the start.
}
  claim @config == @ledger.config and @max_gap == @config.max_gap and @grace == @config.grace
  claim @config.start <= @advanced_to <= @now
  claim @ledger.now == @settled()
  claim are_between(@waiting.writes(), @ledger.now + 1, @now)
  claim @written_ever == @ledger.writes_with(@waiting).sum(write => write.length)

  // A day is reported as soon as no write can fall in it, and no sooner.
  claim @day_start() <= @settled() < @config.midnight_after(@day_start())

// Every write that was accepted, except for those of no bytes, in order of time.
pub spec fn Sizer.writes(self) -> [Write] {
  claim are_in_time_order(result)
  claim every write in result { @config.start <= write.time <= @now and write.length > 0 }

  // The days so far are right, and so no write that's waiting could have changed them.
  claim every report in @days() { report.is_right(@config, result) } by {
    later_writes_leave_day(report, @config, @ledger.writes, in_time_order(@waiting.writes()))
  }

  @ledger.writes + in_time_order(@waiting.writes())
}

// No write can be earlier than this any more.
pub spec fn Sizer.settled(self) -> Int { max(@advanced_to, @now - @config.grace) }

// Every day that a call has returned, and the start of the next.
pub spec fn Sizer.days(self) -> [Day] { @ledger.days }
pub spec fn Sizer.day_start(self) -> Int { @ledger.day_start }

pub spec fn is_flush_of(final: Final, study: Sizer) -> Bool {
  final.is_right(study.config, study.writes(), study.day_start(), study.now)
}

export fn Sizer.new(config: Config) -> Sizer fails BadConfig {
  claim terminates
  claim succeeds == config.is_valid()
  claim if fails BadConfig(setting) { config.has_bad(setting) }
  claim if succeeds {
    result.config == config
      and result.writes() == []
      and result.days() == []
      and result.now == config.start
      and result.advanced_to == config.start
  }

  config.check()
  Sizer {
    ledger: Ledger.new(config),
    waiting: Waiting.new(),
    grace: config.grace,
    max_gap: config.max_gap,
    now: config.start,
    config: proof_only(config),
    advanced_to: proof_only(config.start),
  }
}

spec fn Sizer.accepts(self, writes: [Write]) -> Bool {
  @written_ever + writes.sum(write => write.length) <= Int.max_value()
    and every at in 0..writes.size { @may_follow(writes[at], @latest_before(writes, at)) }
}

spec fn Sizer.first_refuses(self, writes: [Write], at: Int) -> Bool {
  0 <= at < writes.size and @accepts(writes[..at]) and not @accepts(writes[..at + 1])
}

// Whether the reason is true of the write that's refused.
spec fn Sizer.explains(self, writes: [Write], refusal: Refusal) -> Bool {
  at = refusal.index
  write = writes.get(at) else return false
  @explains_time(refusal.reason, write.time, @latest_before(writes, at)) and match refusal.reason {
    :bad_range =>
      write.offset < 0 or write.length < 0 or write.offset + write.length > Int.max_value()
    :too_many_bytes => @written_ever + writes[..at + 1].sum(each => each.length) > Int.max_value()
    else => true
  }
}

// A reason about time is given just when it's true. A bad time is refused for that alone.
spec fn Sizer.explains_time(self, reason: Reason, time: Int, latest: Int) -> Bool {
  is_time = 0 <= time < max_time
  (reason is :bad_time) == (not is_time)
    and (reason is :out_of_order) == (is_time and @is_out_of_order(time, latest))
    and (reason is :gap_too_long) == (is_time and time > latest + @config.max_gap)
}

spec fn Sizer.is_out_of_order(self, time: Int, latest: Int) -> Bool {
  time < latest - @config.grace or time < @config.start or time < @advanced_to
}

// The latest time given, counting the writes of a push that come before the one at `at`.
spec fn Sizer.latest_before(self, writes: [Write], at: Int) -> Int {
  decreases at
  claim result >= @now

  if 0 < at <= writes.size {
    max(@latest_before(writes, at - 1), writes[at - 1].time)
  } else {
    @now
  }
}

spec fn Sizer.accepts_time(self, time: Int, latest: Int) -> Bool {
  0 <= time < max_time and not @is_out_of_order(time, latest) and time <= latest + @config.max_gap
}

spec fn Sizer.may_follow(self, write: Write, latest: Int) -> Bool {
  @accepts_time(write.time, latest)
    and write.offset >= 0
    and write.length >= 0
    and write.offset + write.length <= Int.max_value()
}

// Takes writes, each at most the grace before the latest time given, and returns the days in which
// no more can fall. If one is refused, none are taken.
export fn Sizer.push(edit self, writes: [Write]) -> List<Day> fails Refusal {
  claim terminates
  claim succeeds == (old self).accepts(writes)
  claim if fails Refusal(refusal) { (old self).first_refuses(writes, refusal.index) }
  claim if fails Refusal(refusal) { (old self).explains(writes, refusal) }
  claim if succeeds {
    is_permutation(@writes(), (old self).writes() + writes.filter(write => write.length > 0))
  }

  claim if succeeds { @now == (old self).latest_before(writes, writes.size) }
  claim @advanced_to == old @advanced_to
  claim if succeeds {
    @days() == (old self).days() + result and @config == old @config
  }

  claim if fails { identical(self, old self) }

  @check(writes)
  var days = List<Day>()
  for at, write in writes {
    invariant @now == (old self).latest_before(writes, at)
    invariant is_permutation(
      @ledger.writes_with(@waiting),
      (old @ledger).writes_with(old @waiting) + writes[..at].filter(each => each.length > 0),
    )
    invariant @written_ever == old @written_ever + writes[..at].sum(each => each.length)
    invariant @days() == (old self).days() + days

    prove writes[at + 1..].sum(each => each.length) >= 0
    prove @written_ever + write.length <= Int.max_value()
    prove @may_follow(write, @now)
    @add_write(write, edit days)
  }

  proof writes_are_all_there(old self)
  proof writes_are_all_there(self)
  prove writes[..writes.size] == writes
  days
}

// Adds one write of a push that has been checked.
inline fn Sizer.add_write(edit self, write: Write, edit days: List<Day>) {
  proved require @may_follow(write, @now) and @written_ever + write.length <= Int.max_value()
  claim @now == max(old @now, write.time) and @written_ever == old @written_ever + write.length
  claim @ledger.has_added(old @ledger, days, old days)
  claim is_permutation(
    @ledger.writes_with(@waiting),
    (old @ledger).writes_with(old @waiting) + if write.length > 0 { [write] } else { [] },
  )

  @now = max(@now, write.time)
  @written_ever += write.length
  if @grace == 0 {
    @ledger.move_to(@now, edit days)  // Nothing ever waits, and it's quicker not to look.
  } else {
    @ledger.catch_up(edit @waiting, max(@ledger.now, @now - @grace), edit days)
  }

  proof permutation_sum(
    @ledger.writes_with(@waiting),
    (old @ledger).writes_with(old @waiting),
    each => each.length,
  )
  prove @waiting.writes().sum(each => each.length) >= 0
  if write.length == 0 { return }
  if write.time == @ledger.now { @ledger.record(write) } else { @waiting.add(write) }
}

// Says that every write before `time` has been pushed, and returns the days that ended by then. A
// day is then reported on time even if the disks are quiet. If no write could be that early any
// more, this says nothing new, and changes nothing.
export fn Sizer.advance(edit self, time: Int) -> List<Day> fails Reason {
  claim terminates
  claim succeeds == (0 <= time < max_time and time <= old @now + old @config.max_gap)
  claim if fails Reason(reason) { (old self).explains_time(reason, time, old @now) }
  claim if fails Reason(reason) { reason is :bad_time | :gap_too_long }
  claim if succeeds { @now == max(old @now, time) }
  claim if succeeds {
    if (old self).is_out_of_order(time, old @now) {
      result == [] and identical(self, old self)
    } else {
      @advanced_to == time
    }
  }

  // It never lets in a write that would have been refused as out of order.
  claim every other: Int {
    if (old self).is_out_of_order(other, old @now) { @is_out_of_order(other, @now) }
  }

  claim if succeeds { is_permutation(@writes(), (old self).writes()) }
  claim if succeeds {
    @days() == (old self).days() + result and @config == old @config
  }

  claim if fails { identical(self, old self) }

  match @time_fault(time, @now) {
    some(:out_of_order) => return []
    some(reason) => fail reason
    none => {}
  }

  var days = List<Day>()
  @now = max(@now, time)
  @advanced_to = proof_only(time)
  @ledger.catch_up(edit @waiting, time, edit days)
  proof writes_are_all_there(old self)
  proof writes_are_all_there(self)
  days
}

// Ends the study at the latest time that was pushed or advanced to, and reports what's still
// unsent.
export fn Sizer.flush(take self) -> Final {
  claim terminates
  claim is_flush_of(result, old self)

  var ledger = take @ledger, waiting = take @waiting, days = List<Day>()
  ledger.catch_up(edit waiting, @now, edit days)
  spec settled = ledger
  proof writes_are_all_there(old self)
  prove waiting.writes() == []
  prove is_permutation(settled.writes, (old self).writes())
  final = ledger.finish(days)
  proof same_end_for_both(
    final,
    old @config,
    settled.writes,
    (old self).writes(),
    settled.day_start,
  )
  prove every report in final.days { report.is_right(old @config, (old self).writes()) } by {
    same_day_for_both(report, old @config, settled.writes, (old self).writes())
  }

  final
}

fn Sizer.check(self, writes: [Write]) fails Refusal {
  claim succeeds == @accepts(writes)
  claim if fails Refusal(refusal) { @first_refuses(writes, refusal.index) }
  claim if fails Refusal(refusal) { @explains(writes, refusal) }

  var latest = Int(@now), written = Int(@written_ever)
  for index, write in writes {
    invariant latest == @latest_before(writes, index)
    invariant written == @written_ever + writes[..index].sum(each => each.length)
    invariant every at in 0..index { @may_follow(writes[at], @latest_before(writes, at)) }

    if @time_fault(write.time, latest) is some(reason) { fail Refusal { index, reason } }
    if not write.has_valid_range() { fail Refusal { index, reason: :bad_range } }
    written = written.checked_add(write.length) else fail Refusal { index, reason: :too_many_bytes }
    latest = max(latest, write.time)
  }
}

fn Sizer.time_fault(self, time: Int, latest: Int) -> Reason? {
  proved require latest >= @now

  if Time.of(time) is none { return :bad_time }
  if time < max(@ledger.now, latest - @grace) { return :out_of_order }
  if time - latest > @max_gap { :gap_too_long } else { none }
}
