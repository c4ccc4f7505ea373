// The reports that a study gives, and what makes each one right.

part proofs/reports

import ./config { Config }
import ./keep_up { is_keep_up_speed }
import ./limit { is_needed_speed }
import ./recommendation { Recommendation, is_best }
import ./schedule { Backlog, Comparison }
import ./search { are_forcing }
import ./terms { Terms }
import ./writes {
  Write, are_in_time_order, batches_of, changed_bytes, ties_are_irrelevant, writes_before,
}

// The report for one day, with a comparison for each interval, in the order of the config.
pub data Day {
  start: Int,
  end: Int,
  written_bytes: Int,  // Every write counts in full here.
  comparisons: List<Comparison>,
}

pub data Final {
  end: Int,
  days: List<Day>,  // The whole days that were still waiting for late writes.
  last_day: Day?,   // The unfinished day. It's none if it has had neither time nor writes.
  backlogs: List<Backlog>,
  recommendation: Recommendation?,  // It's none if no interval has a needed speed.
}

// The day's report is right for a study with these writes, of which it sees those before its
// midnight.
pub spec fn Day.is_right(self, config: Config, writes: [Write]) -> Bool {
  @is_right_for(
    config,
    writes_before(writes, @start),
    writes_before(writes, config.midnight_after(@start)),
  )
}

// `earlier` has the writes before the day, and `seen` has those and the day's own.
spec fn Day.is_right_for(self, config: Config, earlier: [Write], seen: [Write]) -> Bool {
  origin = config.origin()
  config.is_valid()
    and @written_bytes == seen.sum(write => write.length) - earlier.sum(write => write.length)
    and @comparisons.size == config.intervals.size
    and every at, comparison in @comparisons {
      interval = config.intervals[at]
      terms = Terms {
        interval,
        max_bursts: config.max_bursts,
        limit: config.limit,
        step: config.step,
      }

      batches = batches_of(seen, interval, origin)
      comparison.interval == interval
        and comparison.changed_bytes
          == changed_bytes(seen, interval, origin) - changed_bytes(earlier, interval, origin)
        and comparison.is_right(config.bits_per_second, terms, batches, @start, @end)
        and is_needed_speed(comparison.needed, batches, terms)
        and comparison.balances()
    }
}

pub spec fn Day.is_whole(self, config: Config) -> Bool {
  config.start <= @start and @end == config.midnight_after(@start)
}

// The report is right for a study with these writes, which ends at `end`, and whose days had been
// returned up to `from`.
pub spec fn Final.is_right(self, config: Config, writes: [Write], from: Int, end: Int) -> Bool {
  day_start = @days.last()?.end else from
  @end == end
    and cover(@days, from, day_start)
    and (every report in @days {
      report.is_whole(config) and report.end <= day_start and report.is_right(config, writes)
    })
    and config.start <= day_start <= @end < config.midnight_after(day_start)
    and @ends_right(config, writes, day_start)
}

// What it says after its whole days, which run up to `day_start`, is right for these writes.
pub spec fn Final.ends_right(self, config: Config, writes: [Write], day_start: Int) -> Bool {
  is_empty = day_start == @end and every write in writes { write.time < @end }
  last_day_is_right = match @last_day {
    some(report) => not is_empty
      and report.start == day_start
      and report.end == @end
      and report.is_right(config, writes)
    none => is_empty
  }

  config.is_valid()
    and last_day_is_right
    and is_best(@recommendation, @backlogs)
    and @backlogs.size == config.intervals.size
    and every at, backlog in @backlogs {
      interval = config.intervals[at]
      terms = Terms {
        interval,
        max_bursts: config.max_bursts,
        limit: config.limit,
        step: config.step,
      }

      batches = batches_of(writes, interval, config.origin())
      backlog.interval == interval
        and backlog.is_right(config.bits_per_second, terms, batches, @end)
        and is_needed_speed(backlog.needed, batches, terms)
        and are_forcing(backlog.forced_by, backlog.needed, batches, terms)
        and is_keep_up_speed(
          backlog.keep_up,
          changed_bytes(writes, interval, config.origin()),
          max(@end - config.start, interval),
          config.limit,
          config.step,
        )
    }
}

pub spec fn Final.all_days(self) -> [Day] {
  if @last_day is some(last) { @days + [last] } else { @days }
}

// The days run from one time to another, with no gap or overlap.
pub spec fn cover(days: [Day], from: Int, until: Int) -> Bool {
  until == (days.last()?.end else from) and every at, report in days {
    report.start == if at == 0 { from } else { days[at - 1].end }
  }
}
