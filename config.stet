// What a study compares. Times and lengths of time are in microseconds.

import ./units { Interval, LagLimit, Speed, Time, day, max_time }
import ./writes { cut_after }

pub data Config {
  start: Int,           // When the agent began to watch, counted from 1970 in UTC.
  utc_offset: Int = 0,  // How far local time is ahead of UTC. It decides when midnight is.
  intervals: List<Int>,
  bits_per_second: List<Int>,
  max_bursts: Int = default_max_bursts,  // The most bursts to name for one lag.

  // The furthest that time may jump in one step. Without this, one wild timestamp would produce
  // centuries of reports, and every true write after it would be refused as out of order.
  max_gap: Int = default_max_gap,

  limit: Int = 0,            // The most lag that's allowed, or 0 for no limit.
  step: Int = default_step,  // Speeds are sold in multiples of this many bits per second.

  grace: Int = 0,  // How much earlier than the latest time given a write may be.
}

export const default_max_bursts = 3
export const default_max_gap = 366 * day
export const default_step = 1_000_000

// The setting that's out of range.
pub type BadConfig =
  | start
  | utc_offset
  | intervals
  | speeds
  | max_bursts
  | max_gap
  | limit
  | step
  | grace

pub spec fn Config.is_valid(self) -> Bool {
  0 <= @start < max_time
    and @utc_offset.abs() < day
    and @intervals.size > 0
    and @bits_per_second.size > 0
    and @max_bursts >= 1
    and @max_gap >= 1
    and 0 <= @limit <= max_time
    and @step >= 1
    and @grace >= 0
    and (every interval in @intervals { 1 <= interval <= max_time })
    and every speed in @bits_per_second { speed >= 1 }
}

pub spec fn Config.has_bad(self, setting: BadConfig) -> Bool {
  match setting {
    :start => not 0 <= @start < max_time
    :utc_offset => @utc_offset.abs() >= day
    :intervals => @intervals.size == 0
      or any interval in @intervals { not 1 <= interval <= max_time }
    :speeds => @bits_per_second.size == 0 or any speed in @bits_per_second { speed < 1 }
    :max_bursts => @max_bursts < 1
    :max_gap => @max_gap < 1
    :limit => not 0 <= @limit <= max_time
    :step => @step < 1
    :grace => @grace < 0
  }
}

pub fn Config.check(self) fails BadConfig {
  claim succeeds == @is_valid()
  claim if fails BadConfig(setting) { @has_bad(setting) }

  if Time.of(@start) is none { fail :start }
  if not -day < @utc_offset < day { fail :utc_offset }
  if @intervals.is_empty() or @intervals.any(n => Interval.of(n) is none) { fail :intervals }
  if @bits_per_second.is_empty() or @bits_per_second.any(n => Speed.of(n) is none) { fail :speeds }
  if @max_bursts < 1 { fail :max_bursts }
  if @max_gap < 1 { fail :max_gap }
  if LagLimit.of(@limit) is none { fail :limit }
  if Speed.of(@step) is none { fail :step }
  if @grace < 0 { fail :grace }
}

// The local midnight that begins the first day.
pub fn Config.first_midnight(self) -> Int {
  proved require @is_valid()
  claim result == @origin()

  @start - (@start + @utc_offset).floor_mod(day)
}

// The first local midnight after `time`.
pub spec fn Config.midnight_after(self, time: Int) -> Int { cut_after(time, day, -@utc_offset) }

// The copying intervals are counted from this time.
pub spec fn Config.origin(self) -> Int { @midnight_after(@start) - day }
