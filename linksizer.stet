// Shows how far behind a remote copy of some disks would fall, at several link speeds.
//
// A time is a count of microseconds since 1970 in UTC, and a length of time is in microseconds too.

import ./byte_set { Extent }
import ./config { BadConfig, Config }
import ./schedule { Backlog, Comparison, Schedule }
import ./units { ByteCount, Interval, Speed, Time, day, max_time }
import ./writes { Write }

// The report for one day, with a comparison for each interval, in the order of the config.
pub data Day {
  start: Int,
  end: Int,
  written_bytes: Int,  // Every write counts in full here.
  comparisons: List<Comparison>,
}

pub data Final {
  end: Int,
  last_day: Day?,  // The unfinished day. It's none if it has had neither time nor writes.
  backlogs: List<Backlog>,
}

// Within each of the day's comparisons, a faster link shows no worse a lag.
spec fn Day.faster_is_no_worse(self) -> Bool {
  every comparison in @comparisons { comparison.faster_is_no_worse() }
}

spec fn Day.balances(self) -> Bool {
  every comparison in @comparisons { comparison.balances() }
}

// These give bytes by interval, and then by link.
spec fn Day.carried(self) -> [[Int]] { @comparisons.map(comparison => comparison.carried()) }
spec fn Day.unsent(self) -> [[Int]] { @comparisons.map(comparison => comparison.unsent()) }
spec fn Final.unsent(self) -> [[Int]] { @backlogs.map(backlog => backlog.unsent()) }
spec fn Sizer.unsent(self) -> [[Int]] { @schedules.map(schedule => schedule.unsent()) }

// Each day carries in just what was unsent before it, and the last one leaves `after`.
spec fn carries_over(before: [[Int]], days: [Day], after: [[Int]]) -> Bool {
  last = days.last() else return after == before
  after == last.unsent() and carries_over(before, days[..days.size - 1], last.carried())
}

pub type Reason = bad_time | out_of_order | gap_too_long | bad_range | too_many_bytes

// `index` is the position of the first write that's at fault.
pub data Refusal { index: Int, reason: Reason }

pub unique type Sizer {
  schedules: List<Schedule>,
  max_gap: Int,
  now: Time,  // The latest time that the agent has given.
  day_start: Int,
  midnight: Int,  // When the current day will end.
  written_today: ByteCount = 0,

  // Every other count of bytes is at most this one, so none can overflow if it doesn't.
  written_ever: ByteCount = 0,

  // Every write that was accepted, except for those of no bytes.
  writes: ProofOnly<List<Write>> = proof_only([]),
}
  claim every schedule in @schedules { schedule.writes() == @writes }
  claim every write in @writes { write.time <= @now }

export fn Sizer.new(config: Config) -> Sizer fails BadConfig {
  config.check()
  origin = config.first_midnight()
  speeds = config.bits_per_second.map(speed => Speed(speed))
  Sizer {
    schedules: config.intervals.map(
      n => Schedule.new(Interval(n), origin, speeds, config.max_bursts, config.start)
    ),
    max_gap: config.max_gap,
    now: config.start,
    day_start: config.start,
    midnight: origin + day,
  }
}

spec fn Sizer.accepts(self, writes: [Write]) -> Bool {
  @written_ever + writes.sum(write => write.length) <= Int.max_value()
    and every at in 0..writes.size { may_follow(writes[at], @time_before(writes, at), @max_gap) }
}

spec fn Sizer.time_before(self, writes: [Write], at: Int) -> Int {
  if 0 < at <= writes.size { writes[at - 1].time } else { @now }
}

spec fn may_follow(write: Write, previous: Int, max_gap: Int) -> Bool {
  0 <= write.time < max_time
    and previous <= write.time <= previous + max_gap
    and write.offset >= 0
    and write.length >= 0
    and write.offset + write.length <= Int.max_value()
}

// Takes writes in order of time, and returns the days that ended at or before the last of them. If
// one is refused, none are taken.
export fn Sizer.push(edit self, writes: [Write]) -> List<Day> fails Refusal {
  claim succeeds == (old self).accepts(writes)
  claim if succeeds {
    @writes == old @writes + writes.filter(write => write.length > 0)
  }

  claim if succeeds {
    every report in result { report.faster_is_no_worse() and report.balances() }
  }

  claim if succeeds { carries_over((old self).unsent(), result, @unsent()) }
  claim if fails { identical(self, old self) }

  @check(writes)
  var days = List<Day>()
  for at, write in writes {
    invariant @now == (old self).time_before(writes, at)
    invariant @writes == old @writes + writes[..at].filter(each => each.length > 0)

    @move_to(write.time, edit days)
    if write.length > 0 { @record(write) }
  }

  days
}

// Says that every write before `time` has been pushed, and returns the days that ended by then. A
// day is then reported on time even if the disks are quiet.
export fn Sizer.advance(edit self, time: Int) -> List<Day> fails Reason {
  claim if succeeds {
    every report in result { report.faster_is_no_worse() and report.balances() }
  }

  claim if succeeds { carries_over((old self).unsent(), result, @unsent()) }
  claim if fails { identical(self, old self) }

  if time_fault(time, @now, @max_gap) is some(reason) { fail reason }
  var days = List<Day>()
  @move_to(time, edit days)
  days
}

// Ends the study at the latest time that was pushed or advanced to, and reports what's still
// unsent.
export fn Sizer.flush(take self) -> Final {
  claim if result.last_day is some(report) { report.faster_is_no_worse() and report.balances() }
  claim every backlog in result.backlogs { backlog.faster_is_no_worse() }
  claim if result.last_day is some(report) {
    carries_over((old self).unsent(), [report], result.unsent())
  }

  end = @now
  last_day = @end_day(end)
  is_empty = last_day.start == end and last_day.written_bytes == 0
  backlogs = @schedules.map(schedule => schedule.drain())
  Final { end, last_day: if is_empty { none } else { last_day }, backlogs }
}

fn Sizer.check(self, writes: [Write]) fails Refusal {
  claim succeeds == @accepts(writes)

  var previous = Int(@now), written = Int(@written_ever)
  for index, write in writes {
    invariant previous == @time_before(writes, index)
    invariant written == @written_ever + writes[..index].sum(each => each.length)
    invariant every at in 0..index { may_follow(writes[at], @time_before(writes, at), @max_gap) }

    if time_fault(write.time, previous, @max_gap) is some(reason) { fail Refusal { index, reason } }
    if not write.has_valid_range() { fail Refusal { index, reason: :bad_range } }
    written = written.checked_add(write.length) else fail Refusal { index, reason: :too_many_bytes }
    previous = write.time
  }
}

fn time_fault(time: Int, previous: Int, max_gap: Int) -> Reason? {
  if Time.of(time) is none { return :bad_time }
  if time < previous { return :out_of_order }
  if time - previous > max_gap { :gap_too_long } else { none }
}

fn Sizer.record(edit self, write: Write) {
  proved require write.time == @now
  claim @writes == old @writes + [write]

  extent = Extent { start: write.offset, end: write.offset + write.length }
  for edit schedule in @schedules { schedule.add(@now, write.disk, extent) }
  @written_today += write.length
  @written_ever += write.length
  @writes = proof_only(@writes + [write])
}

fn Sizer.move_to(edit self, time: Time, edit days: List<Day>) {
  proved require time >= @now

  while @midnight <= time {
    days.push(@end_day(@midnight))
    @midnight += day
  }

  @now = time
}

fn Sizer.end_day(edit self, end: Int) -> Day {
  claim result.faster_is_no_worse() and result.balances()
  claim result.carried() == (old self).unsent() and result.unsent() == @unsent()
  claim every schedule in @schedules { schedule.is_reported() }

  var comparisons = List<Comparison>()
  for edit schedule in @schedules { comparisons.push(schedule.report(end)) }
  report = Day { start: @day_start, end, written_bytes: @written_today, comparisons }
  @day_start = end
  @written_today = 0
  report
}
