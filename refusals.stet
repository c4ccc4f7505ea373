// Which calls a Sizer refuses, and why. The checks come first, and then the rules that they're
// proved to follow.

part of linksizer

pub type Reason = bad_time | out_of_order | gap_too_long | bad_range | too_many_bytes

// `index` is the position of the first write that's at fault.
pub data Refusal { index: Int, reason: Reason }

// Fails at the first write that would be refused, if each one before it were taken.
fn Sizer.check(self, writes: [Write]) fails Refusal {
  claim succeeds == @accepts(writes)
  claim if fails Refusal(refusal) { @first_refuses(writes, refusal.index) }
  claim if fails Refusal(refusal) { @explains(writes, refusal) }

  var latest = Int(@now), written = Int(@written_ever)
  for index, write in writes {
    invariant latest == @latest_before(writes, index)
    invariant written == @written_ever + writes[..index].sum(each => each.length)
    invariant every at in 0..index { @may_follow(writes[at], @latest_before(writes, at)) }

    if @time_fault(write.time, latest) is some(reason) { fail Refusal { index, reason } }
    if not write.has_valid_range() { fail Refusal { index, reason: :bad_range } }
    written = written.checked_add(write.length) else fail Refusal { index, reason: :too_many_bytes }
    latest = max(latest, write.time)
  }
}

fn Sizer.time_fault(self, time: Int, latest: Int) -> Reason? {
  proved require latest >= @now

  if Time.of(time) is none { return :bad_time }
  if time < max(@ledger.now, latest - @grace) { return :out_of_order }
  if time - latest > @max_gap { :gap_too_long } else { none }
}

spec fn Sizer.accepts(self, writes: [Write]) -> Bool {
  @written_ever + writes.sum(write => write.length) <= Int.max_value()
    and every at in 0..writes.size { @may_follow(writes[at], @latest_before(writes, at)) }
}

spec fn Sizer.first_refuses(self, writes: [Write], at: Int) -> Bool {
  0 <= at < writes.size and @accepts(writes[..at]) and not @accepts(writes[..at + 1])
}

// Whether the reason is true of the write that's refused.
spec fn Sizer.explains(self, writes: [Write], refusal: Refusal) -> Bool {
  at = refusal.index
  write = writes.get(at) else return false
  @explains_time(refusal.reason, write.time, @latest_before(writes, at)) and match refusal.reason {
    :bad_range =>
      write.offset < 0 or write.length < 0 or write.offset + write.length > Int.max_value()
    :too_many_bytes => @written_ever + writes[..at + 1].sum(each => each.length) > Int.max_value()
    else => true
  }
}

// A reason about time is given just when it's true. A bad time is refused for that alone.
spec fn Sizer.explains_time(self, reason: Reason, time: Int, latest: Int) -> Bool {
  is_time = 0 <= time < max_time
  (reason is :bad_time) == (not is_time)
    and (reason is :out_of_order) == (is_time and @is_out_of_order(time, latest))
    and (reason is :gap_too_long) == (is_time and time > latest + @config.max_gap)
}

spec fn Sizer.is_out_of_order(self, time: Int, latest: Int) -> Bool {
  time < latest - @config.grace or time < @config.start or time < @advanced_to
}

// The latest time given, counting the writes of a push that come before the one at `at`.
spec fn Sizer.latest_before(self, writes: [Write], at: Int) -> Int {
  decreases at
  claim result >= @now

  if 0 < at <= writes.size {
    max(@latest_before(writes, at - 1), writes[at - 1].time)
  } else {
    @now
  }
}

spec fn Sizer.accepts_time(self, time: Int, latest: Int) -> Bool {
  0 <= time < max_time and not @is_out_of_order(time, latest) and time <= latest + @config.max_gap
}

spec fn Sizer.may_follow(self, write: Write, latest: Int) -> Bool {
  @accepts_time(write.time, latest)
    and write.offset >= 0
    and write.length >= 0
    and write.offset + write.length <= Int.max_value()
}
