// Shows how far behind a remote copy of some disks would fall, at several link speeds.
//
// A caller makes a Sizer with `new`, gives it writes with `push` and the time with `advance`, and
// ends with `flush`. refusals.stet says which calls are refused, and ledger.stet counts the writes.
// Every report is claimed to be right, as reports.stet defines that, and proved.stet has the rules
// that follow.
//
// A time is a count of microseconds since 1970 in UTC, and a length of time is in microseconds too.

// A panic would lose the study, so every index and sum has to be proved safe.
must not panic

part refusals, proofs/linksizer

import ./config { BadConfig, Config }
import ./ledger { Ledger, are_between }
import ./reports { Day, Final, later_writes_leave_day, same_day_for_both, same_end_for_both }
import ./units { ByteCount, Grace, Time, max_time }
import ./waiting { Waiting }
import ./writes { Write, are_in_time_order, in_time_order }

// One study. It holds each write until no earlier one can come, and then gives it to its ledger.
pub unique type Sizer {
  ledger: Ledger,
  waiting: Waiting,  // The writes after the ledger's time.
  grace: Grace,
  max_gap: Int,
  pub readonly now: Time,  // The latest time that the agent has given.

  // Every other count of bytes is at most this one, so none can overflow if it doesn't.
  written_ever: ByteCount = 0,

  pub readonly config: ProofOnly<Config>,
  pub readonly advanced_to: ProofOnly<Int>,  // The last advance that counted, or else the start.
}
  claim @config == @ledger.config and @max_gap == @config.max_gap and @grace == @config.grace
  claim @config.start <= @advanced_to <= @now
  claim @ledger.now == @settled()
  claim are_between(@waiting.writes(), @ledger.now + 1, @now)
  claim @written_ever == @ledger.writes_with(@waiting).sum(write => write.length)

  // A day is reported as soon as no write can fall in it, and no sooner.
  claim @day_start() <= @settled() < @config.midnight_after(@day_start())

// Begins a study.
export fn Sizer.new(config: Config) -> Sizer fails BadConfig {
  claim terminates
  claim succeeds == config.is_valid()
  claim if fails BadConfig(setting) { config.has_bad(setting) }
  claim if succeeds {
    result.config == config
      and result.writes() == []
      and result.days() == []
      and result.now == config.start
      and result.advanced_to == config.start
  }

  config.check()
  Sizer {
    ledger: Ledger.new(config),
    waiting: Waiting.new(),
    grace: config.grace,
    max_gap: config.max_gap,
    now: config.start,
    config: proof_only(config),
    advanced_to: proof_only(config.start),
  }
}

// Takes writes, each at most the grace before the latest time given, and returns the days in which
// no more can fall. If one is refused, none are taken.
export fn Sizer.push(edit self, writes: [Write]) -> List<Day> fails Refusal {
  claim terminates
  claim succeeds == (old self).accepts(writes)
  claim if fails Refusal(refusal) { (old self).first_refuses(writes, refusal.index) }
  claim if fails Refusal(refusal) { (old self).explains(writes, refusal) }
  claim if succeeds {
    is_permutation(@writes(), (old self).writes() + writes.filter(write => write.length > 0))
  }

  claim if succeeds { @now == (old self).latest_before(writes, writes.size) }
  claim @advanced_to == old @advanced_to

  // The days that it returns join the study's, which `Sizer.writes` claims are all right.
  claim if succeeds {
    @days() == (old self).days() + result and @config == old @config
  }

  claim if fails { identical(self, old self) }

  @check(writes)
  var days = List<Day>()
  for at, write in writes {
    invariant @now == (old self).latest_before(writes, at)
    invariant is_permutation(
      @ledger.writes_with(@waiting),
      (old @ledger).writes_with(old @waiting) + writes[..at].filter(each => each.length > 0),
    )
    invariant @written_ever == old @written_ever + writes[..at].sum(each => each.length)
    invariant @days() == (old self).days() + days

    prove writes[at + 1..].sum(each => each.length) >= 0
    prove @written_ever + write.length <= Int.max_value()
    prove @may_follow(write, @now)
    @add_write(write, edit days)
  }

  proof writes_are_all_there(old self)
  proof writes_are_all_there(self)
  prove writes[..writes.size] == writes
  days
}

// Says that every write before `time` has been pushed, and returns the days that ended by then. A
// day is then reported on time even if the disks are quiet. If no write could be that early any
// more, this says nothing new, and changes nothing.
export fn Sizer.advance(edit self, time: Int) -> List<Day> fails Reason {
  claim terminates
  claim succeeds == (0 <= time < max_time and time <= old @now + old @config.max_gap)
  claim if fails Reason(reason) { (old self).explains_time(reason, time, old @now) }
  claim if fails Reason(reason) { reason is :bad_time | :gap_too_long }
  claim if succeeds { @now == max(old @now, time) }
  claim if succeeds {
    if (old self).is_out_of_order(time, old @now) {
      result == [] and identical(self, old self)
    } else {
      @advanced_to == time
    }
  }

  // It never lets in a write that would have been refused as out of order.
  claim every other: Int {
    if (old self).is_out_of_order(other, old @now) { @is_out_of_order(other, @now) }
  }

  claim if succeeds { is_permutation(@writes(), (old self).writes()) }
  claim if succeeds {
    @days() == (old self).days() + result and @config == old @config
  }

  claim if fails { identical(self, old self) }

  match @time_fault(time, @now) {
    some(:out_of_order) => return []
    some(reason) => fail reason
    none => {}
  }

  var days = List<Day>()
  @now = max(@now, time)
  @advanced_to = proof_only(time)
  @ledger.catch_up(edit @waiting, time, edit days)
  proof writes_are_all_there(old self)
  proof writes_are_all_there(self)
  days
}

// Ends the study at the latest time that was pushed or advanced to, and reports what's still
// unsent.
export fn Sizer.flush(take self) -> Final {
  claim terminates
  claim is_flush_of(result, old self)

  var ledger = take @ledger, waiting = take @waiting, days = List<Day>()
  ledger.catch_up(edit waiting, @now, edit days)
  spec settled = ledger
  proof writes_are_all_there(old self)
  prove waiting.writes() == []
  final = ledger.finish(days)
  proof same_end_for_both(
    final,
    old @config,
    settled.writes,
    (old self).writes(),
    settled.day_start,
  )
  prove every report in final.days { report.is_right(old @config, (old self).writes()) } by {
    same_day_for_both(report, old @config, settled.writes, (old self).writes())
  }

  final
}

// Adds one write of a push that has been checked.
inline fn Sizer.add_write(edit self, write: Write, edit days: List<Day>) {
  proved require @may_follow(write, @now) and @written_ever + write.length <= Int.max_value()
  claim @now == max(old @now, write.time) and @written_ever == old @written_ever + write.length
  claim @ledger.has_added(old @ledger, days, old days)
  claim is_permutation(
    @ledger.writes_with(@waiting),
    (old @ledger).writes_with(old @waiting) + if write.length > 0 { [write] } else { [] },
  )

  @now = max(@now, write.time)
  @written_ever += write.length
  if @grace == 0 {
    @ledger.move_to(@now, edit days)  // Nothing ever waits, and it's quicker not to look.
  } else {
    @ledger.catch_up(edit @waiting, max(@ledger.now, @now - @grace), edit days)
  }

  proof permutation_sum(
    @ledger.writes_with(@waiting),
    (old @ledger).writes_with(old @waiting),
    each => each.length,
  )
  prove @waiting.writes().sum(each => each.length) >= 0
  if write.length == 0 { return }
  if write.time == @ledger.now { @ledger.record(write) } else { @waiting.add(write) }
}

// Every write that was accepted, except for those of no bytes, in order of time.
pub spec fn Sizer.writes(self) -> [Write] {
  claim are_in_time_order(result)
  claim every write in result { @config.start <= write.time <= @now and write.length > 0 }

  // The days so far are right, and so no write that's waiting could have changed them.
  claim every report in @days() { report.is_right(@config, result) } by {
    later_writes_leave_day(report, @config, @ledger.writes, in_time_order(@waiting.writes()))
  }

  @ledger.writes + in_time_order(@waiting.writes())
}

// No write can be earlier than this any more.
pub spec fn Sizer.settled(self) -> Int { max(@advanced_to, @now - @config.grace) }

// Every day that a call has returned, and the start of the next.
pub spec fn Sizer.days(self) -> [Day] { @ledger.days }
pub spec fn Sizer.day_start(self) -> Int { @ledger.day_start }

// The report is right for a flush of this study.
pub spec fn is_flush_of(final: Final, study: Sizer) -> Bool {
  final.is_right(study.config, study.writes(), study.day_start(), study.now)
}
