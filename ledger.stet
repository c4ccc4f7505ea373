// Counts writes in order of time, and reports each day as it ends. It refuses nothing, since the
// Sizer has already checked each write.

import ./byte_set { Extent }
import ./config { Config }
import ./recommendation { recommend }
import ./reports { Day, Final, cover }
import ./schedule { Comparison, Schedule }
import ./terms { Terms }
import ./units { ByteCount, Speed, Time, day, max_time }
import ./waiting { Waiting }
import ./writes { Write, are_in_time_order, changed_bytes, no_bytes_since, writes_before }

pub type Ledger {
  schedules: List<Schedule>,
  start: Time,
  pub readonly now: Time,  // It can take no write before this.
  pub readonly day_start: Int,
  midnight: Int,  // When the current day will end.
  written_today: ByteCount = 0,
  pub readonly config: ProofOnly<Config>,
  pub readonly writes: ProofOnly<List<Write>> = proof_only([]),
  pub readonly days: ProofOnly<List<Day>> = proof_only([]),
}
  // The days so far are right, and so no later write could have changed them.
  claim every report in @days { report.is_right(@config, @writes) }
  claim every report in @days { report.is_whole(@config) and report.end <= @day_start }
  claim cover(@days, @config.start, @day_start)
  claim @config.is_valid() and are_in_time_order(@writes)
  claim @config.start == @start <= @day_start <= @now < @midnight
  claim @midnight == @config.midnight_after(@day_start)
  claim every write in @writes { @config.start <= write.time <= @now and write.length > 0 }
  claim @written_today
    == @writes.sum(write => write.length)
      - writes_before(@writes, @day_start).sum(write => write.length)
  claim are_for(@schedules, @config, @writes)
  claim every schedule in @schedules { schedule.now <= @now }
  claim are_reported_to(@schedules, @day_start, writes_before(@writes, @day_start))

// There's a schedule for each interval, with a link for each speed, and it has had these writes.
spec fn are_for(schedules: [Schedule], config: Config, writes: [Write]) -> Bool {
  schedules.size == config.intervals.size and every at, schedule in schedules {
    schedule.terms.interval == config.intervals[at]
      and schedule.terms.max_bursts == config.max_bursts
      and schedule.terms.limit == config.limit
      and schedule.terms.step == config.step
      and schedule.origin == config.origin()
      and schedule.speeds() == config.bits_per_second
      and schedule.writes() == writes
  }
}

spec fn are_reported_to(schedules: [Schedule], time: Int, writes: [Write]) -> Bool {
  every schedule in schedules {
    schedule.reported_at == time
      and schedule.reported_bytes == changed_bytes(writes, schedule.terms.interval, schedule.origin)
  }
}

pub fn Ledger.new(config: Config) -> Ledger {
  proved require config.is_valid()
  claim result.config == config and result.writes == [] and result.days == []
  claim result.now == result.day_start == config.start

  Ledger {
    schedules: schedules_for(config),
    start: config.start,
    now: config.start,
    day_start: config.start,
    midnight: config.first_midnight() + day,
    config: proof_only(config),
  }
}

fn schedules_for(config: Config) -> List<Schedule> {
  proved require config.is_valid()
  claim are_for(result, config, []) and are_reported_to(result, config.start, [])
  claim every schedule in result { schedule.now == config.start }

  origin = config.first_midnight()
  speeds = config.bits_per_second.map(speed => Speed(speed))
  config.intervals.map(interval => {
    terms = Terms {
      interval,
      max_bursts: config.max_bursts,
      limit: config.limit,
      step: config.step,
    }

    Schedule.new(terms, speeds, origin, config.start)
  })
}

// Counts a write at the ledger's own time.
pub fn Ledger.record(edit self, write: Write) {
  proved require write.time == @now and write.length > 0 and write.has_valid_range()
  proved require @writes.sum(each => each.length) + write.length <= Int.max_value()
  claim @writes == old @writes + [write]

  extent = Extent { start: write.offset, end: write.offset + write.length }
  for edit schedule in @schedules { schedule.add(@now, write.disk, extent) }
  @written_today += write.length
  @writes = proof_only(@writes + [write])
}

// Moves on to `time`, and adds the days that have ended to a list.
pub fn Ledger.move_to(edit self, time: Time, edit days: List<Day>) {
  proved require time >= @now
  claim @now == time and @has_added(old self, days, old days) and @writes == old @writes

  while @midnight <= time {
    decreases time - @midnight

    days.push(@end_day())
  }

  @now = time
}

// The days that have ended since `before` were added to a list that had the `earlier` ones.
pub spec fn Ledger.has_added(self, before: Ledger, days: [Day], earlier: [Day]) -> Bool {
  if days.size < earlier.size { return false }
  added = days[earlier.size..]
  days == earlier + added and @days == before.days + added and @config == before.config
}

fn Ledger.end_day(edit self) -> Day {
  proved require @midnight < max_time
  claim result.is_right(@config, @writes)
  claim result.start == old @day_start and result.end == old @midnight == @day_start == @now
  claim @days == old @days + [result]

  comparisons = compare(edit @schedules, @midnight)
  report = Day { start: @day_start, end: @midnight, written_bytes: @written_today, comparisons }
  @now = @midnight
  @day_start = @midnight
  @midnight += day
  @written_today = 0
  @days = proof_only(@days + [report])
  report
}

// Moves on to `time`, counting each write that's waiting until then at its own time.
pub fn Ledger.catch_up(edit self, edit waiting: Waiting, time: Time, edit days: List<Day>) {
  proved require time >= @now and are_between(waiting.writes(), @now, max_time - 1)
  proved require @writes_with(waiting).sum(write => write.length) <= Int.max_value()
  claim @now == time and @has_added(old self, days, old days)
  claim is_permutation(@writes_with(waiting), (old self).writes_with(old waiting))
  claim every write in waiting.writes() { time < write.time and (old waiting).writes().has(write) }

  loop {
    // Each write is either counted or still waiting.
    invariant is_permutation(@writes_with(waiting), (old self).writes_with(old waiting))
    invariant @writes_with(waiting).sum(write => write.length) <= Int.max_value()

    decreases waiting.writes().size

    spec held = waiting.writes()
    write = waiting.pop_by(time) else break
    prove are_between(waiting.writes() + [write], @now, max_time - 1)
    prove waiting.writes().sum(each => each.length) >= 0
    spec before = self
    @move_to(write.time, edit days)
    @record(write)
    prove is_permutation(@writes_with(waiting), before.writes + held)
  }

  @move_to(time, edit days)
}

pub spec fn Ledger.writes_with(self, waiting: Waiting) -> [Write] { @writes + waiting.writes() }

// The writes can be counted, and their times are in a range that includes both its ends.
pub spec fn are_between(writes: [Write], first: Int, last: Int) -> Bool {
  every write in writes {
    first <= write.time <= last and write.length > 0 and write.has_valid_range()
  }
}

// Ends the study at the ledger's time. `days` has the whole days that no call has returned yet.
pub fn Ledger.finish(take self, take days: List<Day>) -> Final {
  claim result.days == old days
  claim result.end == old @now and result.ends_right(old @config, old @writes, old @day_start)

  proof no_bytes_since(@writes, @day_start)
  prove if @written_today == 0 { writes_before(@writes, @day_start) == @writes }
  end = @now
  var schedules = take @schedules
  comparisons = compare(edit schedules, end)
  last_day = Day { start: @day_start, end, written_bytes: @written_today, comparisons }
  is_empty = last_day.start == end and last_day.written_bytes == 0
  backlogs = schedules.map(schedule => schedule.drain(end - @start))
  recommendation = recommend(backlogs)
  Final { end, days, last_day: if is_empty { none } else { last_day }, backlogs, recommendation }
}

// Reports on each interval, from its last report to `end`.
fn compare(edit schedules: List<Schedule>, end: Int) -> List<Comparison> {
  proved require every schedule in schedules { schedule.now <= end }
  claim result.size == schedules.size == (old schedules).size
  claim every at, comparison in result {
    schedules[at].has_reported((old schedules)[at], end, comparison)
  }

  var comparisons = List<Comparison>()
  for edit schedule in schedules { comparisons.push(schedule.report(end)) }
  comparisons
}
