// The steps behind SPEC.md's three rules, as proved.stet states them.

part of proved

proof fn batches_count_once(writes: [Write], interval: Int, origin: Int) {
  require are_in_time_order(writes), interval >= 1
  claim changed_bytes(writes, interval, origin) == counted_once(writes, interval, origin)

  if writes.last() is some(last) {
    earlier = writes[..writes.size - 1]
    batches_count_once(earlier, interval, origin)
    cut = cut_after(last.time, interval, origin)
    inside = earlier.filter(write => cut_after(write.time, interval, origin) == cut)
    outside = earlier.filter(write => cut_after(write.time, interval, origin) != cut)
    prove batches_of(writes, interval, origin)
      == batches_of(outside, interval, origin) + [batch_of(inside + [last], cut)]
    if inside.size > 0 {
      previous = earlier[earlier.size - 1].time
      prove inside[0].time <= previous and cut_after(inside[0].time, interval, origin) == cut
      same_interval(inside[0].time, previous, interval, origin)
      prove batches_of(earlier, interval, origin)
        == batches_of(outside, interval, origin) + [batch_of(inside, cut)]
    } else {
      prove outside == earlier
    }
  }
}

proof fn day_counts_once(report: Day, study: Sizer, row: Int) {
  require is_one_of(report, study), has_link(study, row, 0)

  spec interval = study.config.intervals[row]
  spec origin = study.config.origin()
  spec earlier = writes_before(study.writes(), report.start)
  spec seen = writes_before(study.writes(), study.config.midnight_after(report.start))
  claim report.comparisons[row].changed_bytes
    == counted_once(seen, interval, origin) - counted_once(earlier, interval, origin)

  batches_count_once(earlier, interval, origin)
  batches_count_once(seen, interval, origin)
}

proof fn day_favors_faster(report: Day, study: Sizer, row: Int, fast: Int, slow: Int) {
  require is_one_of(report, study), has_link(study, row, fast), has_link(study, row, slow)
  require study.config.bits_per_second[fast] >= study.config.bits_per_second[slow]

  spec links = report.comparisons[row].links
  claim links[fast].worst.lag <= links[slow].worst.lag
}

// What a link has sent by `until` doesn't depend on the writes from `midnight` on.
proof fn later_writes_are_unsent(
  writes: [Write],
  interval: Int,
  origin: Int,
  speed: Int,
  until: Int,
  midnight: Int,
) {
  require are_in_time_order(writes), interval >= 1, until <= midnight
  claim sent_by(batches_of(writes_before(writes, midnight), interval, origin), speed, until)
    == sent_by(batches_of(writes, interval, origin), speed, until)

  if writes.last() is some(last) and last.time >= midnight {
    earlier = writes[..writes.size - 1]
    later_writes_are_unsent(earlier, interval, origin, speed, until, midnight)
    last_write_begins_or_grows_a_batch(writes, interval, origin)
  } else {
    prove writes_before(writes, midnight) == writes
  }
}

// What a link hasn't sent by `time`, of the study's writes before `midnight`.
spec fn unsent_at(study: Sizer, row: Int, column: Int, time: Int, midnight: Int) -> Int {
  interval = study.config.intervals.get(row) else 1
  speed = study.config.bits_per_second.get(column) else 1
  changed_bytes(writes_before(study.writes(), midnight), interval, study.config.origin())
    - sent_by(batches_in(study, row), speed, time)
}

proof fn day_carries(report: Day, study: Sizer, row: Int, column: Int) {
  require is_one_of(report, study), has_link(study, row, column)

  spec midnight = study.config.midnight_after(report.start)
  spec comparison = report.comparisons[row]
  spec link = comparison.links[column]
  claim link.carried_bytes + comparison.changed_bytes == link.sent_bytes + link.unsent_bytes
  claim link.unsent_bytes == unsent_at(study, row, column, report.end, midnight)
  claim link.carried_bytes == unsent_at(study, row, column, report.start, report.start)

  (interval, origin) = (study.config.intervals[row], study.config.origin())
  speed = study.config.bits_per_second[column]
  later_writes_are_unsent(study.writes(), interval, origin, speed, report.start, midnight)
  later_writes_are_unsent(study.writes(), interval, origin, speed, report.end, midnight)
}

// Some whole days, from the study's start to `end`, leave what's unsent then.
proof fn days_leave_unsent(days: [Day], end: Int, study: Sizer, row: Int, column: Int) {
  require has_link(study, row, column)
  require match days.last() {
    some(last) => is_one_of(last, study) and last.is_whole(study.config) and last.end == end
    none => end == study.config.start
  }

  claim unsent_after(days, row, column) == unsent_at(study, row, column, end, end)

  if days.last() is some(last) {
    day_carries(last, study, row, column)
  } else {
    prove writes_before(study.writes(), end) == []
    later_writes_are_unsent(
      study.writes(),
      study.config.intervals[row],
      study.config.origin(),
      study.config.bits_per_second[column],
      end,
      end,
    )
  }
}

proof fn flush_has_unsent(study: Sizer, final: Final, row: Int, column: Int) {
  require is_flush_of(final, study), has_link(study, row, column)
  claim final.backlogs[row].links[column].unsent_bytes
    == unsent_after(all_days(study, final), row, column)

  if final.last_day is some(last) {
    prove writes_before(study.writes(), study.config.midnight_after(last.start)) == study.writes()
    day_carries(last, study, row, column)
  } else {
    prove writes_before(study.writes(), final.end) == study.writes()
    days_leave_unsent(all_days(study, final), final.end, study, row, column)
  }
}
