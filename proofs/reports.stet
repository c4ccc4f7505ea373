// Which changes to a study's writes leave its reports right.

part of reports

// A day's report doesn't depend on the order of writes at the same time.
pub proof fn same_day_for_both(report: Day, config: Config, a: [Write], b: [Write]) {
  require are_in_time_order(a), are_in_time_order(b), is_permutation(a, b)
  require report.is_right(config, a)
  claim report.is_right(config, b)

  same_before(config, a, b, report.start)
  same_before(config, a, b, config.midnight_after(report.start))
}

proof fn same_before(config: Config, a: [Write], b: [Write], time: Int) {
  require are_in_time_order(a), are_in_time_order(b), is_permutation(a, b)

  spec seen_a = writes_before(a, time)
  spec seen_b = writes_before(b, time)
  claim seen_a.sum(write => write.length) == seen_b.sum(write => write.length)
  claim every interval in config.intervals {
    batches_of(seen_a, interval, config.origin()) == batches_of(seen_b, interval, config.origin())
  } by {
    ties_are_irrelevant(seen_a, seen_b, interval, config.origin())
  }

  prove are_in_time_order(seen_a)
  prove are_in_time_order(seen_b)
}

pub proof fn later_writes_leave_day(report: Day, config: Config, writes: [Write], later: [Write]) {
  require report.is_right(config, writes), report.is_whole(config)
  require every write in later { write.time >= report.end }
  claim report.is_right(config, writes + later)

  prove writes_before(writes + later, report.start) == writes_before(writes, report.start)
  prove writes_before(writes + later, report.end) == writes_before(writes, report.end)
}

pub proof fn same_end_for_both(
  final: Final,
  config: Config,
  a: [Write],
  b: [Write],
  day_start: Int,
) {
  require are_in_time_order(a), are_in_time_order(b), is_permutation(a, b)
  require final.ends_right(config, a, day_start)
  claim final.ends_right(config, b, day_start)

  if final.last_day is some(report) { same_day_for_both(report, config, a, b) }
  prove every interval in config.intervals {
    batches_of(a, interval, config.origin()) == batches_of(b, interval, config.origin())
  } by {
    ties_are_irrelevant(a, b, interval, config.origin())
  }
}
