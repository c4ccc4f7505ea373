// The steps behind the claims of linksizer.stet.

part of linksizer

proof fn carrying_goes_on(
  before: [[Int]],
  first: [Day],
  between: [[Int]],
  second: [Day],
  after: [[Int]],
) {
  require carries_over(before, first, between), carries_over(between, second, after)
  claim carries_over(before, first + second, after)

  if second.last() is some(last) {
    carrying_goes_on(before, first, between, second[..second.size - 1], last.carried())
  }
}

proof fn adding_goes_on(a: Ledger, b: Ledger, c: Ledger, at_a: [Day], at_b: [Day], at_c: [Day]) {
  require b.has_added(a, at_b, at_a), c.has_added(b, at_c, at_b)
  claim c.has_added(a, at_c, at_a)

  carrying_goes_on(a.unsent(), at_b[at_a.size..], b.unsent(), at_c[at_b.size..], c.unsent())
}

proof fn writes_are_all_there(study: Sizer) {
  claim is_permutation(study.writes(), study.ledger.writes_with(study.waiting))
}

proof fn nothing_is_sent_in_no_time(comparison: Comparison) {
  require comparison.balances(), comparison.changed_bytes == 0
  require every link in comparison.links { link.sent_bytes == 0 }
  claim comparison.carried() == comparison.unsent()
}

// A day's report doesn't depend on the order of writes at the same time.
pub proof fn same_day_for_both(report: Day, config: Config, a: [Write], b: [Write]) {
  require are_in_time_order(a), are_in_time_order(b), is_permutation(a, b)
  require report.is_right(config, a)
  claim report.is_right(config, b)

  same_before(config, a, b, report.start)
  same_before(config, a, b, config.midnight_after(report.start))
}

proof fn same_before(config: Config, a: [Write], b: [Write], time: Int) {
  require are_in_time_order(a), are_in_time_order(b), is_permutation(a, b)

  spec seen_a = writes_before(a, time)
  spec seen_b = writes_before(b, time)
  claim seen_a.sum(write => write.length) == seen_b.sum(write => write.length)
  claim every interval in config.intervals {
    batches_of(seen_a, interval, config.origin()) == batches_of(seen_b, interval, config.origin())
  } by {
    ties_are_irrelevant(seen_a, seen_b, interval, config.origin())
  }

  prove are_in_time_order(seen_a)
  prove are_in_time_order(seen_b)
}

proof fn later_writes_leave_day(report: Day, config: Config, writes: [Write], later: [Write]) {
  require report.is_right(config, writes), report.is_whole(config)
  require every write in later { write.time >= report.end }
  claim report.is_right(config, writes + later)

  prove writes_before(writes + later, report.start) == writes_before(writes, report.start)
  prove writes_before(writes + later, report.end) == writes_before(writes, report.end)
}

pub proof fn same_end_for_both(
  final: Final,
  config: Config,
  a: [Write],
  b: [Write],
  day_start: Int,
) {
  require are_in_time_order(a), are_in_time_order(b), is_permutation(a, b)
  require final.ends_right(config, a, day_start)
  claim final.ends_right(config, b, day_start)

  if final.last_day is some(report) { same_day_for_both(report, config, a, b) }
  prove every interval in config.intervals {
    batches_of(a, interval, config.origin()) == batches_of(b, interval, config.origin())
  } by {
    ties_are_irrelevant(a, b, interval, config.origin())
  }
}
