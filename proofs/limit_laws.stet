// The steps behind what proved.stet says of a limit on lag.

part of proved

// A link's time over the limit, up to some time.
spec fn time_over(batches: [SpecBatch], speed: Int, limit: Int, until: Int) -> Int {
  time_in(breaches_of(batches, speed, limit, until))
}

proof fn last_batch_adds(batches: [SpecBatch], speed: Int, limit: Int, until: Int) {
  require batches.size > 0, limit != 0

  spec earlier = batches[..batches.size - 1]
  spec start = max(arrival_of(earlier, speed), batches[batches.size - 1].first_write + limit)
  claim time_over(batches, speed, limit, until)
    == time_over(earlier, speed, limit, until)
      + max(min(arrival_of(batches, speed), until) - start, 0)
}

// In the microsecond after `time`, the copy lacks a write that's older than the limit.
spec fn is_over(batches: [SpecBatch], speed: Int, limit: Int, time: Int) -> Bool {
  claim if result { time < arrival_of(batches, speed) }

  last = batches.last() else return false
  last.first_write + limit <= time < arrival_of(batches, speed)
    or is_over(batches[..batches.size - 1], speed, limit, time)
}

proof fn one_more_microsecond(batches: [SpecBatch], speed: Int, limit: Int, time: Int) {
  require are_in_order(batches), limit != 0, time >= 0
  claim time_over(batches, speed, limit, time + 1)
    == time_over(batches, speed, limit, time) + Int(is_over(batches, speed, limit, time))

  if batches.size > 0 {
    one_more_microsecond(batches[..batches.size - 1], speed, limit, time)
    last_batch_adds(batches, speed, limit, time)
  }
}

proof fn slower_is_over_too(batches: [SpecBatch], fast: Int, slow: Int, limit: Int, time: Int) {
  require fast >= slow >= 1
  claim if is_over(batches, fast, limit, time) { is_over(batches, slow, limit, time) }

  faster_is_within(batches, fast, slow, limit)
  if batches.size > 0 {
    slower_is_over_too(batches[..batches.size - 1], fast, slow, limit, time)
  }
}

proof fn faster_is_over_less(
  batches: [SpecBatch],
  fast: Int,
  slow: Int,
  limit: Int,
  from: Int,
  until: Int,
) {
  require are_in_order(batches), fast >= slow >= 1, 0 <= from <= until
  decreases until - from
  claim time_over(batches, fast, limit, until) - time_over(batches, fast, limit, from)
    <= time_over(batches, slow, limit, until) - time_over(batches, slow, limit, from)

  if from < until and limit != 0 {
    faster_is_over_less(batches, fast, slow, limit, from, until - 1)

    // The last microsecond counts for the slow link if it does for the fast one.
    one_more_microsecond(batches, fast, limit, until - 1)
    one_more_microsecond(batches, slow, limit, until - 1)
    slower_is_over_too(batches, fast, slow, limit, until - 1)
  }
}

proof fn time_over_needs_lag(batches: [SpecBatch], speed: Int, limit: Int, from: Int, until: Int) {
  require limit >= 1, from <= until

  spec lag = worst_lag(batches, speed, from, until)
  claim if is_within(batches, speed, limit) { lag <= limit }
  claim if lag <= limit {
    time_over(batches, speed, limit, until) == time_over(batches, speed, limit, from)
  }

  if batches.size > 0 {
    time_over_needs_lag(batches[..batches.size - 1], speed, limit, from, until)
  }
}

proof fn lateness_is_a_breach(batches: [SpecBatch], speed: Int, limit: Int) {
  require speed >= 1, 1 <= limit <= max_time
  require every batch in batches { batch.bytes >= 1 and batch.first_write < max_time }

  spec time = time_over(batches, speed, limit, Int.max_value())
  claim time >= 0 and (time == 0) == is_within(batches, speed, limit)
  claim (time == 0) == (breaches_of(batches, speed, limit, Int.max_value()) == [])

  if batches.last() is some(last) {
    earlier = batches[..batches.size - 1]
    lateness_is_a_breach(earlier, speed, limit)
  }
}

// A write either begins a batch, or adds to the last one.
proof fn last_write_begins_or_grows_a_batch(writes: [Write], interval: Int, origin: Int) {
  require writes.size > 0, are_in_time_order(writes), interval >= 1

  spec time = writes[writes.size - 1].time
  spec before = batches_of(writes[..writes.size - 1], interval, origin)
  spec after = batches_of(writes, interval, origin)
  claim after.last() is some(batch)
    and time < batch.cut
    and ((after == before + [batch] and batch.first_write == time)
      or (before.last() is some(last)
        and after == before[..before.size - 1] + [batch]
        and batch.cut == last.cut
        and batch.first_write == last.first_write
        and batch.bytes >= last.bytes))

  earlier = writes[..writes.size - 1]
  cut = cut_after(time, interval, origin)
  inside = earlier.filter(write => cut_after(write.time, interval, origin) == cut)
  outside = earlier.filter(write => cut_after(write.time, interval, origin) != cut)
  grown = inside + [writes[writes.size - 1]]
  prove after == batches_of(outside, interval, origin) + [batch_of(grown, cut)]
  if inside.size > 0 {
    previous = earlier[earlier.size - 1].time
    prove inside[0].time <= previous and cut_after(inside[0].time, interval, origin) == cut
    same_interval(inside[0].time, previous, interval, origin)
  }
}

proof fn batches_keep_order(writes: [Write], interval: Int, origin: Int) {
  require are_in_time_order(writes), interval >= 1, every write in writes { write.length > 0 }
  claim are_in_order(batches_of(writes, interval, origin))

  if writes.last() is some(last) {
    earlier = writes[..writes.size - 1]
    batches_keep_order(earlier, interval, origin)
    batches_come_from_writes(earlier, interval, origin, last.time + 1)
    last_write_begins_or_grows_a_batch(writes, interval, origin)
  }
}

// The writes from `midnight` on change no breach before it, and can't undo a late batch.
proof fn later_writes_come_later(
  writes: [Write],
  interval: Int,
  origin: Int,
  speed: Int,
  limit: Int,
  until: Int,
  midnight: Int,
) {
  require are_in_time_order(writes), interval >= 1, speed >= 1, limit >= 0, until <= midnight

  spec seen = batches_of(writes_before(writes, midnight), interval, origin)
  spec all = batches_of(writes, interval, origin)
  claim breaches_of(seen, speed, limit, until) == breaches_of(all, speed, limit, until)
  claim if is_within(all, speed, limit) { is_within(seen, speed, limit) }

  if writes.last() is some(last) and last.time >= midnight {
    earlier = writes[..writes.size - 1]
    later_writes_come_later(earlier, interval, origin, speed, limit, until, midnight)
    last_write_begins_or_grows_a_batch(writes, interval, origin)
    before = batches_of(earlier, interval, origin)
    prove writes_before(writes, midnight) == writes_before(earlier, midnight)
    prove breaches_of(before, speed, limit, until) == breaches_of(all, speed, limit, until)
    prove if is_within(all, speed, limit) { is_within(before, speed, limit) }
  } else {
    prove writes_before(writes, midnight) == writes
  }
}

// The batches of a whole study, for one of its intervals.
spec fn batches_in(study: Sizer, row: Int) -> [SpecBatch] {
  batches_of(study.writes(), study.config.intervals.get(row) else 1, study.config.origin())
}

spec fn is_one_of(report: Day, study: Sizer) -> Bool {
  report.is_right(study.config, study.writes())
    and 0 <= report.start <= report.end <= study.config.midnight_after(report.start)
}

// What one day says of one link is true of the whole study's batches too.
proof fn day_fits_study(report: Day, study: Sizer, row: Int, column: Int, limit: Int) {
  require is_one_of(report, study), has_link(study, row, column), limit >= 0

  spec batches = batches_in(study, row)
  spec speed = study.config.bits_per_second[column]
  spec time =
    time_over(batches, speed, limit, report.end) - time_over(batches, speed, limit, report.start)
  claim if limit == study.config.limit { time_over_in(report, row, column) == time }
  claim if limit >= 1 and is_within(batches, speed, limit) { lag_in(report, row, column) <= limit }
  claim if limit >= 1 and lag_in(report, row, column) <= limit { time == 0 }

  (interval, origin) = (study.config.intervals[row], study.config.origin())
  midnight = study.config.midnight_after(report.start)
  seen = batches_of(writes_before(study.writes(), midnight), interval, origin)
  later_writes_come_later(study.writes(), interval, origin, speed, limit, report.start, midnight)
  later_writes_come_later(study.writes(), interval, origin, speed, limit, report.end, midnight)
  prove lag_in(report, row, column) == worst_lag(seen, speed, report.start, report.end)
  if limit >= 1 {
    time_over_needs_lag(seen, speed, limit, report.start, report.end)
  }
}

// The same, for some days that run from the study's start to `end`.
proof fn days_fit_study(days: [Day], end: Int, study: Sizer, row: Int, column: Int, limit: Int) {
  require cover(days, study.config.start, end), every report in days { is_one_of(report, study) }
  require has_link(study, row, column), limit >= 0

  spec batches = batches_in(study, row)
  spec speed = study.config.bits_per_second[column]
  spec time = time_over(batches, speed, limit, end)
  spec look_within = every report in days { lag_in(report, row, column) <= limit }
  claim if limit == study.config.limit {
    days.sum(report => time_over_in(report, row, column)) == time
  }

  claim if limit >= 1 and is_within(batches, speed, limit) { look_within }
  claim if limit >= 1 and look_within { time == 0 }

  if days.last() is some(last) {
    days_fit_study(days[..days.size - 1], last.start, study, row, column, limit)
    day_fits_study(last, study, row, column, limit)
  } else {
    prove writes_before(study.writes(), end) == []
    later_writes_come_later(
      study.writes(),
      study.config.intervals[row],
      study.config.origin(),
      speed,
      limit,
      end,
      end,
    )
  }
}

proof fn all_days_cover(study: Sizer, final: Final) {
  require is_flush_of(final, study)
  claim cover(all_days(study, final), study.config.start, final.end)
  claim every report in all_days(study, final) { is_one_of(report, study) }
}

// The reports show a lag over a limit just if a batch arrives over it.
proof fn lateness_shows(study: Sizer, final: Final, row: Int, column: Int, limit: Int) {
  require is_flush_of(final, study), has_link(study, row, column), 1 <= limit <= max_time

  spec speed = study.config.bits_per_second[column]
  claim stays_within(study, final, row, column, limit)
    == is_within(batches_in(study, row), speed, limit)

  days_fit_study(all_days(study, final), final.end, study, row, column, limit)
  time_over_needs_lag(batches_in(study, row), speed, limit, final.end, Int.max_value())
  batches_come_from_writes(
    study.writes(),
    study.config.intervals[row],
    study.config.origin(),
    max_time,
  )
  lateness_is_a_breach(batches_in(study, row), speed, limit)
}
