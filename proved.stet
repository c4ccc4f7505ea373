// What follows for a caller from the claims of linksizer.stet, which say that each report is right.
// These rules are worded without lag.stet and writes.stet, so they check those definitions too.

import ./config { Config }
import ./lag { backlog_shows, speed_is_kept, unsent_work_shows }
import ./linksizer { Day, Final, Sizer }
import ./writes { Write, batches_come_from_writes, batches_of, writes_before }

// No link beats its speed, or sends bytes that it doesn't have. The limit is rounded up, since a
// byte in flight at midnight counts on the day that it arrives.
spec fn keeps_to_speeds(report: Day) -> Bool {
  every comparison in report.comparisons {
    every link in comparison.links {
      link.sent_bytes >= 0
        and link.unsent_bytes >= 0
        and (link.sent_bytes - 1) * 8_000_000 < (report.end - report.start) * link.bits_per_second
    }
  }
}

// No link looks up to date while it has unsent work.
spec fn shows_unsent_work(report: Day) -> Bool {
  every comparison in report.comparisons {
    every link in comparison.links {
      if link.unsent_bytes > 0 { link.worst.lag > 0 }
    }
  }
}

pub proof fn no_day_looks_too_good(study: Sizer) {
  claim every report in study.days { keeps_to_speeds(report) and shows_unsent_work(report) } by {
    day_is_honest(report, study)
  }
}

// The last day may end with a write that has no age yet. Its lag shows in the backlog.
pub proof fn no_flush_looks_too_good(study: Sizer, final: Final) {
  require final.is_right(study)
  claim if final.last_day is some(report) { keeps_to_speeds(report) }

  claim every backlog in final.backlogs {
    every link in backlog.links {
      link.unsent_bytes >= 0
        and if link.unsent_bytes > 0 { link.worst.lag > 0 and link.drain_time != 0 }
    }
  } by {
    batches = batches_of(study.writes, backlog.interval, study.config.origin())
    batches_come_from_writes(study.writes, backlog.interval, study.config.origin(), final.end + 1)
    backlog_shows(batches, link.bits_per_second, final.end)
  }

  if final.last_day is some(report) { day_is_honest(report, study) }
}

// Two studies that have taken the same writes and reached the same time have given the same
// reports, whatever calls brought them there.
pub proof fn calls_are_irrelevant(a: Sizer, b: Sizer, final_a: Final, final_b: Final) {
  require a.config == b.config, a.writes == b.writes, a.now == b.now
  claim a.days == b.days
  claim if final_a.is_right(a) and final_b.is_right(b) { final_a == final_b }

  count = min(a.days.size, b.days.size)
  first_days_agree(a, b, count)
  prove a.days.size == b.days.size by {
    prove if count < a.days.size { a.days[count].start == b.day_start }
    prove if count < b.days.size { b.days[count].start == a.day_start }
  }

  if final_a.is_right(a) and final_b.is_right(b) {
    if final_a.last_day is some(day_a) and final_b.last_day is some(day_b) {
      one_day_is_right(day_a, day_b, a.config, a.writes)
    }

    prove every at, backlog in final_a.backlogs {
      every column, link in backlog.links { link == final_b.backlogs[at].links[column] }
    }
  }
}

proof fn first_days_agree(a: Sizer, b: Sizer, count: Int) {
  require a.config == b.config, a.writes == b.writes, 0 <= count <= min(a.days.size, b.days.size)
  decreases count
  claim a.days[..count] == b.days[..count]

  if count > 0 {
    first_days_agree(a, b, count - 1)
    one_day_is_right(a.days[count - 1], b.days[count - 1], a.config, a.writes)
  }
}

proof fn one_day_is_right(a: Day, b: Day, config: Config, writes: [Write]) {
  require a.is_right(config, writes), b.is_right(config, writes), a.start == b.start, a.end == b.end
  claim a == b

  prove every at, comparison in a.comparisons {
    every column, link in comparison.links { link == b.comparisons[at].links[column] }
  }
}

proof fn day_is_honest(report: Day, study: Sizer) {
  require report.is_right(study.config, study.writes), report.start <= report.end

  spec midnight = study.config.midnight_after(report.start)
  claim keeps_to_speeds(report)
  claim if report.end == midnight { shows_unsent_work(report) }

  seen = writes_before(study.writes, midnight)
  prove every comparison in report.comparisons {
    every link in comparison.links {
      link.sent_bytes >= 0
        and link.unsent_bytes >= 0
        and (link.sent_bytes - 1) * 8_000_000 < (report.end - report.start) * link.bits_per_second
        and if report.end == midnight and link.unsent_bytes > 0 { link.worst.lag > 0 }
    }
  } by {
    batches = batches_of(seen, comparison.interval, study.config.origin())
    batches_come_from_writes(seen, comparison.interval, study.config.origin(), midnight)
    speed_is_kept(batches, link.bits_per_second, report.start, report.end)
    unsent_work_shows(batches, link.bits_per_second, report.start, report.end)
  }
}
