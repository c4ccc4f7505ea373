// What follows for a caller from the claims of linksizer.stet, which say that each report is right.
// SPEC.md's three rules come first. Each holds of every study, since any study can be flushed.
//
// No rule here is worded with lag.stet, blame.stet, limit.stet or keep_up.stet, so these check
// those definitions too. A rule about which bytes changed does rely on writes.stet.

part proofs/limit_laws, proofs/spec_rules

import ./config { Config }
import ./keep_up { keep_up_divides, one_need_keeps_up }
import ./lag {
  are_in_order, arrival_of, backlog_shows, sent_by, speed_is_kept, unsent_work_shows, worst_lag,
}
import ./limit {
  breaches_of, faster_is_within, is_within, most_steps, time_in, too_slow, too_slow_divides,
}
import ./linksizer { Sizer, is_flush_of }
import ./recommendation { Recommendation }
import ./reports { Day, Final, cover, same_day_for_both, same_end_for_both }
import ./units { max_time }
import ./writes {
  SpecBatch, Write, are_in_time_order, batch_of, batches_come_from_writes, batches_of,
  changed_bytes, cut_after, distinct_bytes, is_written, same_interval, ties_are_irrelevant,
  writes_before,
}

// Rule 1. A byte that's overwritten many times within one copying interval is counted exactly once.
pub proof fn an_overwritten_byte_counts_once(study: Sizer, final: Final, row: Int) {
  require is_flush_of(final, study), has_link(study, row, 0)

  spec interval = study.config.intervals[row]
  spec origin = study.config.origin()
  claim every report in all_days(study, final) {
    earlier = writes_before(study.writes(), report.start)
    seen = writes_before(study.writes(), study.config.midnight_after(report.start))
    report.comparisons[row].changed_bytes
      == counted_once(seen, interval, origin) - counted_once(earlier, interval, origin)
  } by {
    day_counts_once(report, study, row)
  }

  all_days_cover(study, final)
}

// Each write adds just those of its bytes that no earlier write in its interval touched.
spec fn counted_once(writes: [Write], interval: Int, origin: Int) -> Int {
  last = writes.last() else return 0
  earlier = writes[..writes.size - 1]
  cut = cut_after(last.time, interval, origin)
  inside = earlier.filter(write => cut_after(write.time, interval, origin) == cut)
  bytes = range_list(last.offset, last.offset + last.length)
  counted_once(earlier, interval, origin)
    + bytes.count(byte => not is_written(inside, last.disk, byte))
}

// Rule 2. For the same interval, a faster link never shows a worse lag.
pub proof fn faster_lags_no_more(study: Sizer, final: Final, row: Int, fast: Int, slow: Int) {
  require is_flush_of(final, study), has_link(study, row, fast), has_link(study, row, slow)
  require study.config.bits_per_second[fast] >= study.config.bits_per_second[slow]
  claim every report in all_days(study, final) {
    links = report.comparisons[row].links
    links[fast].worst.lag <= links[slow].worst.lag
  } by {
    day_favors_faster(report, study, row, fast, slow)
  }

  spec leftovers = final.backlogs[row].links
  claim leftovers[fast].worst.lag <= leftovers[slow].worst.lag

  all_days_cover(study, final)
}

// Rule 3. Unsent work carries across midnight, and is reported at the final flush.
pub proof fn unsent_work_carries_over(study: Sizer, final: Final, row: Int, column: Int) {
  require is_flush_of(final, study), has_link(study, row, column)

  spec days = all_days(study, final)
  claim every at, report in days {
    comparison = report.comparisons[row]
    link = comparison.links[column]
    link.carried_bytes == unsent_after(days[..at], row, column)
      and link.carried_bytes + comparison.changed_bytes == link.sent_bytes + link.unsent_bytes
  } by {
    days_leave_unsent(days[..at], report.start, study, row, column)
    day_carries(report, study, row, column)
  }

  claim final.backlogs[row].links[column].unsent_bytes == unsent_after(days, row, column)

  all_days_cover(study, final)
  flush_has_unsent(study, final, row, column)
}

// What the last of some days says that a link left unsent. It's 0 before the first day.
spec fn unsent_after(days: [Day], row: Int, column: Int) -> Int {
  report = days.last() else return 0
  comparison = report.comparisons.get(row) else return 0
  comparison.links.get(column)?.unsent_bytes else 0
}

// A row is one of the study's intervals, and a column is one of its speeds.
spec fn has_link(study: Sizer, row: Int, column: Int) -> Bool {
  0 <= row < study.config.intervals.size and 0 <= column < study.config.bits_per_second.size
}

spec fn all_days(study: Sizer, final: Final) -> [Day] { study.days() + final.all_days() }

// No link beats its speed, or sends bytes that it doesn't have. The limit is rounded up, since a
// byte in flight at midnight counts on the day that it arrives.
spec fn keeps_to_speeds(report: Day) -> Bool {
  every comparison in report.comparisons {
    every link in comparison.links {
      link.sent_bytes >= 0
        and link.unsent_bytes >= 0
        and (link.sent_bytes - 1) * 8_000_000 < (report.end - report.start) * link.bits_per_second
    }
  }
}

// No link looks up to date while it has unsent work.
spec fn shows_unsent_work(report: Day) -> Bool {
  every comparison in report.comparisons {
    every link in comparison.links {
      if link.unsent_bytes > 0 { link.worst.lag > 0 }
    }
  }
}

pub proof fn no_day_looks_too_good(study: Sizer) {
  claim every report in study.days() { keeps_to_speeds(report) and shows_unsent_work(report) } by {
    day_is_honest(report, study)
  }
}

// The last day may end with a write that has no age yet. Its lag shows in the backlog.
pub proof fn no_flush_looks_too_good(study: Sizer, final: Final) {
  require is_flush_of(final, study)
  claim if final.last_day is some(report) { keeps_to_speeds(report) }
  claim every report in final.days { keeps_to_speeds(report) and shows_unsent_work(report) } by {
    day_is_honest(report, study)
  }

  claim every backlog in final.backlogs {
    every link in backlog.links {
      link.unsent_bytes >= 0
        and if link.unsent_bytes > 0 { link.worst.lag > 0 and link.drain_time != 0 }
    }
  } by {
    batches = batches_of(study.writes(), backlog.interval, study.config.origin())
    batches_come_from_writes(study.writes(), backlog.interval, study.config.origin(), final.end + 1)
    backlog_shows(batches, link.bits_per_second, final.end)
  }

  if final.last_day is some(report) { day_is_honest(report, study) }
}

// Two studies have the same config, except perhaps for the grace. They've taken the same writes, in
// any order, and reached the same time.
spec fn are_alike(a: Sizer, b: Sizer) -> Bool {
  b.config == Config { ..a.config, grace: b.config.grace }
    and is_permutation(a.writes(), b.writes())
    and a.now == b.now
}

// They give the same days and the same flush, whatever calls brought them there. So late writes
// count just as they would in order, with no grace. Only the call that returns a day may differ.
pub proof fn lateness_is_irrelevant(a: Sizer, b: Sizer, final_a: Final, final_b: Final) {
  require are_alike(a, b), is_flush_of(final_a, a), is_flush_of(final_b, b)
  claim a.days() + final_a.days == b.days() + final_b.days
  claim final_a == Final { ..final_b, days: final_a.days }

  (days_a, days_b) = (a.days() + final_a.days, b.days() + final_b.days)
  end_a = final_a.days.last()?.end else a.day_start()
  end_b = final_b.days.last()?.end else b.day_start()
  prove are_days_of(days_a, a, end_a)
  prove are_days_of(days_b, b, end_b)
  same_days(days_a, days_b, a, b, end_a, end_b, a.now)
  prove end_a == end_b
  same_end_for_both(final_a, a.config, a.writes(), b.writes(), end_a)
  end_ignores_grace(final_a, a.config, b.config, b.writes(), end_a)
  one_end_is_right(final_a, final_b, b.config, b.writes(), end_a)
}

// If the same times are still open to writes, as they are with no grace, even that's the same.
pub proof fn calls_are_irrelevant(a: Sizer, b: Sizer, final_a: Final, final_b: Final) {
  require are_alike(a, b), a.settled() == b.settled()
  claim a.days() == b.days()
  claim if is_flush_of(final_a, a) and is_flush_of(final_b, b) { final_a == final_b }

  same_days(a.days(), b.days(), a, b, a.day_start(), b.day_start(), a.settled())
  if is_flush_of(final_a, a) and is_flush_of(final_b, b) {
    lateness_is_irrelevant(a, b, final_a, final_b)
  }
}

// With no grace, nothing is held back: the flush has no whole day to report.
pub proof fn no_grace_holds_no_day(study: Sizer, final: Final) {
  require study.config.grace == 0
  claim study.settled() == study.now
  claim if is_flush_of(final, study) { final.days == [] }

  prove if is_flush_of(final, study) and final.days.size > 0 { final.days[0].end > study.now }
}

spec fn lag_in(report: Day, row: Int, column: Int) -> Int {
  comparison = report.comparisons.get(row) else return 0
  comparison.links.get(column)?.worst.lag else 0
}

spec fn time_over_in(report: Day, row: Int, column: Int) -> Int {
  comparison = report.comparisons.get(row) else return 0
  comparison.links.get(column)?.time_over else 0
}

// Neither a day nor the flush shows a lag over the limit for one link.
spec fn stays_within(study: Sizer, final: Final, row: Int, column: Int, limit: Int) -> Bool {
  backlog = final.backlogs.get(row) else return false
  link = backlog.links.get(column) else return false
  link.worst.lag <= limit
    and every report in all_days(study, final) { lag_in(report, row, column) <= limit }
}

// One study finds the needed speed. Another has the same writes and interval, and lists some
// multiple of the step. That link stays within the limit just if it has the needed speed or more.
pub proof fn needed_speed_is_exact(
  first: Sizer,
  first_final: Final,
  first_row: Int,
  second: Sizer,
  second_final: Final,
  row: Int,
  column: Int,
) {
  require is_flush_of(first_final, first), has_link(first, first_row, 0), first.config.limit > 0
  require is_flush_of(second_final, second), has_link(second, row, column)
  require is_permutation(first.writes(), second.writes())
  require first.config.origin() == second.config.origin()
  require first.config.intervals[first_row] == second.config.intervals[row]

  spec speed = second.config.bits_per_second[column]
  spec step = first.config.step

  require speed % step == 0

  claim stays_within(second, second_final, row, column, first.config.limit)
    == (first_final.backlogs[first_row].needed is :speed(needed) and speed >= needed)

  lateness_shows(second, second_final, row, column, first.config.limit)
  ties_are_irrelevant(
    first.writes(),
    second.writes(),
    second.config.intervals[row],
    second.config.origin(),
  )
  batches = batches_in(first, first_row)
  too_slow_divides(batches, first.config.limit, step, speed / step)
  prove 1 <= speed / step <= most_steps(step) and speed / step * step == speed
}

// The recommended link is too slow to send the study's changed bytes within the study's length just
// if its interval has a higher keep-up speed, or none.
pub proof fn too_slow_a_link_shows(study: Sizer, final: Final, best: Recommendation, row: Int) {
  require is_flush_of(final, study), final.recommendation == best
  require has_link(study, row, 0), study.config.intervals[row] == best.interval

  spec bytes = changed_bytes(study.writes(), best.interval, study.config.origin())
  spec length = max(study.now - study.config.start, best.interval)
  spec keep_up = final.backlogs[row].keep_up
  claim (best.bits_per_second * length < 8_000_000 * bytes)
    == (keep_up is :impossible or (keep_up is :speed(speed) and best.bits_per_second < speed))

  keep_up_divides(
    keep_up, bytes, length, study.config.limit, study.config.step, best.bits_per_second,
  )
}

// A link has a breach just if it shows a lag over the limit.
pub proof fn breaches_match_lags(study: Sizer, final: Final, row: Int, column: Int) {
  require is_flush_of(final, study), has_link(study, row, column), study.config.limit > 0
  claim (final.backlogs[row].links[column].breaches.count == 0)
    == stays_within(study, final, row, column, study.config.limit)

  lateness_shows(study, final, row, column, study.config.limit)
  batches_come_from_writes(
    study.writes(),
    study.config.intervals[row],
    study.config.origin(),
    max_time,
  )
  lateness_is_a_breach(
    batches_in(study, row),
    study.config.bits_per_second[column],
    study.config.limit,
  )
}

pub proof fn times_over_add_up(study: Sizer, final: Final, row: Int, column: Int) {
  require is_flush_of(final, study), has_link(study, row, column)

  spec whole = final.backlogs[row].links[column].breaches
  claim all_days(study, final).sum(report => time_over_in(report, row, column))
      + whole.drain_time_over
    == whole.time_over

  days_fit_study(all_days(study, final), final.end, study, row, column, study.config.limit)
}

// A faster link shows no more time over the limit in any day, in the drain, or in all.
pub proof fn faster_is_over_no_longer(study: Sizer, final: Final, row: Int, fast: Int, slow: Int) {
  require is_flush_of(final, study), has_link(study, row, fast), has_link(study, row, slow)

  spec speeds = study.config.bits_per_second
  spec links = final.backlogs[row].links
  spec limit = study.config.limit

  require speeds[fast] >= speeds[slow]

  claim links[fast].breaches.time_over <= links[slow].breaches.time_over
  claim links[fast].breaches.drain_time_over <= links[slow].breaches.drain_time_over
  claim every report in all_days(study, final) {
    time_over_in(report, row, fast) <= time_over_in(report, row, slow)
  } by {
    day_fits_study(report, study, row, fast, limit)
    day_fits_study(report, study, row, slow, limit)
    faster_is_over_less(
      batches_in(study, row),
      speeds[fast],
      speeds[slow],
      limit,
      report.start,
      report.end,
    )
  }

  batches = batches_in(study, row)
  all_days_cover(study, final)
  batches_keep_order(study.writes(), study.config.intervals[row], study.config.origin())
  days_fit_study([], study.config.start, study, row, fast, limit)
  days_fit_study([], study.config.start, study, row, slow, limit)
  faster_is_over_less(
    batches,
    speeds[fast],
    speeds[slow],
    limit,
    study.config.start,
    Int.max_value(),
  )
  faster_is_over_less(batches, speeds[fast], speeds[slow], limit, final.end, Int.max_value())
}

// These are a study's whole days, from its start to `end`.
spec fn are_days_of(days: [Day], study: Sizer, end: Int) -> Bool {
  cover(days, study.config.start, end) and every report in days {
    report.is_whole(study.config)
      and report.end <= end
      and report.is_right(study.config, study.writes())
  }
}

// Each list has the days that had ended by `time`.
proof fn same_days(
  days_a: [Day],
  days_b: [Day],
  a: Sizer,
  b: Sizer,
  end_a: Int,
  end_b: Int,
  time: Int,
) {
  require are_alike(a, b), are_days_of(days_a, a, end_a), are_days_of(days_b, b, end_b)
  require end_a <= time < a.config.midnight_after(end_a)
  require end_b <= time < b.config.midnight_after(end_b)
  claim days_a == days_b

  count = min(days_a.size, days_b.size)
  first_days_agree(days_a, days_b, a, b, end_a, end_b, count)

  // The longer list's next day would begin where the shorter ends, and so end after `time`.
  prove days_a.size == days_b.size by {
    prove if count < days_a.size { days_a[count].start == end_b }
    prove if count < days_b.size { days_b[count].start == end_a }
  }
}

proof fn first_days_agree(
  days_a: [Day],
  days_b: [Day],
  a: Sizer,
  b: Sizer,
  end_a: Int,
  end_b: Int,
  count: Int,
) {
  require are_alike(a, b), are_days_of(days_a, a, end_a), are_days_of(days_b, b, end_b)
  require 0 <= count <= min(days_a.size, days_b.size)
  decreases count
  claim days_a[..count] == days_b[..count]

  if count > 0 {
    first_days_agree(days_a, days_b, a, b, end_a, end_b, count - 1)
    same_day_for_both(days_a[count - 1], a.config, a.writes(), b.writes())
    day_ignores_grace(days_a[count - 1], a.config, b.config, b.writes())
    one_day_is_right(days_a[count - 1], days_b[count - 1], b.config, b.writes())
  }
}

proof fn day_ignores_grace(report: Day, a: Config, b: Config, writes: [Write]) {
  require b.is_valid(), b == Config { ..a, grace: b.grace }, report.is_right(a, writes)
  claim report.is_right(b, writes)
}

proof fn end_ignores_grace(final: Final, a: Config, b: Config, writes: [Write], day_start: Int) {
  require b.is_valid(), b == Config { ..a, grace: b.grace }, final.ends_right(a, writes, day_start)
  claim final.ends_right(b, writes, day_start)
}

proof fn one_end_is_right(a: Final, b: Final, config: Config, writes: [Write], day_start: Int) {
  require a.ends_right(config, writes, day_start), b.ends_right(config, writes, day_start)
  require config.is_valid(), a.end == b.end
  claim a == Final { ..b, days: a.days }

  if a.last_day is some(day_a) and b.last_day is some(day_b) {
    one_day_is_right(day_a, day_b, config, writes)
  }

  prove every at, backlog in a.backlogs { backlog.keep_up == b.backlogs[at].keep_up } by {
    one_need_keeps_up(
      backlog.keep_up,
      b.backlogs[at].keep_up,
      changed_bytes(writes, backlog.interval, config.origin()),
      max(a.end - config.start, backlog.interval),
      config.limit,
      config.step,
    )
  }

  prove every at, backlog in a.backlogs {
    every column, link in backlog.links { link == b.backlogs[at].links[column] }
  }
}

proof fn one_day_is_right(a: Day, b: Day, config: Config, writes: [Write]) {
  require a.is_right(config, writes), b.is_right(config, writes), a.start == b.start, a.end == b.end
  claim a == b

  prove every at, comparison in a.comparisons {
    every column, link in comparison.links { link == b.comparisons[at].links[column] }
  }
}

proof fn day_is_honest(report: Day, study: Sizer) {
  require report.is_right(study.config, study.writes()), report.start <= report.end

  spec midnight = study.config.midnight_after(report.start)
  claim keeps_to_speeds(report)
  claim if report.end == midnight { shows_unsent_work(report) }

  seen = writes_before(study.writes(), midnight)
  prove every comparison in report.comparisons {
    every link in comparison.links {
      link.sent_bytes >= 0
        and link.unsent_bytes >= 0
        and (link.sent_bytes - 1) * 8_000_000 < (report.end - report.start) * link.bits_per_second
        and if report.end == midnight and link.unsent_bytes > 0 { link.worst.lag > 0 }
    }
  } by {
    batches = batches_of(seen, comparison.interval, study.config.origin())
    batches_come_from_writes(seen, comparison.interval, study.config.origin(), midnight)
    speed_is_kept(batches, link.bits_per_second, report.start, report.end)
    unsent_work_shows(batches, link.bits_per_second, report.start, report.end)
  }
}
